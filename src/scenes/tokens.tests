// Which tokens the server starts with, what each one opens, and that none leaks.
import server/scenarios { Peers, anonymous, kill, start, wait }
import server/two_worlds
import ../main {
  expect_refusal_of, log_setting, with_only, with_reviewers, with_server, with_story_findings,
}
import ./helpers/clients {
  ann, ann_token, ask_for_poll, auditor, auditor_token, bob, bob_token, decide, holder_of, move,
  reaches_log_end,
}
import ./helpers/fake_log { FakeLog, story }
import ./helpers/tables { saved_decisions }

with scenarios, Peers = FakeLog {}

// ## Settings

test "the server won't start without a token of 16 bytes" {
  token: Text? = each(none, "", "a".repeat(15))
  setting = token.map(short => "AUDITOR_TOKEN={short}") else "PLAIN=1"
  reason = if (token else "").is_empty() { "isn't set" } else { "under 16 bytes" }
  with_only([log_setting(), setting], autostart: false, () => {
    expect_refusal_of("AUDITOR_TOKEN", reason)
  })
}

test "a token of just 16 bytes will do" {
  token = "a".repeat(16)
  with_only([log_setting(), "AUDITOR_TOKEN={token}"], () => {
    expect holder_of(token).get("/status").status() == 200
  })
}

const hex_token: Str = "0123456789abcdef0123456789abcdef"

fn expect_token_is_refused() {
  expect_refusal_of("AUDITOR_TOKEN", secrets: [hex_token.first_bytes(16)])
}

test "the server won't start if the auditors' token has a stray newline or space" {
  (token, pairs) =
    each(("{hex_token}\n", ""), (" {hex_token}", ""), ("{hex_token} ", "ann:{hex_token}"))
  with_only([log_setting(), "AUDITOR_TOKEN={token}", "REVIEWERS={pairs}"], autostart: false, () => {
    expect_token_is_refused()
    start(["AUDITOR_TOKEN={hex_token}", "REVIEWERS="])
    wait(1s)
    expect holder_of(hex_token).get("/status").status() == 200
  })
}

// Each token is ann's with one more character, so one that's dropped on the way would make it hers.
test "whatever the auditors' token is, it only reads, or else the server won't start" {
  set_time_limit(120s)
  controls: List<Text> = [
    "\t",
    "\n",
    "\r",
    "\u{1}",
    "\u{b}",
    "\u{1f}",
    "\u{7f}",
    "\u{85}",
    "\u{9f}",
  ]
  others: List<Text> = [" ", "\"", ",", ":", "=", "\{", "}", "%20", "é", "\u{a0}", "\u{3000}"]
  all = controls + others
  extra = all[each(0..all.size)]
  at = each(0, 16, 32)
  token = "{hex_token[..at]}{extra}{hex_token[at..]}"
  with_only(
    [log_setting(), "AUDITOR_TOKEN={token}", "REVIEWERS=ann:{hex_token}"],
    autostart: false,
    () => {
      if controls.has(extra) or (extra == " " and at != 16) { return expect_token_is_refused() }
      start([])
      wait(1s)
      holder = holder_of(token)
      expect holder.get("/status").status() == 200
      expect decide(holder, [0], "open", "benign").status() == 403
      expect holder.post("/poll", "").status() == 403
      expect holder_of(hex_token).post("/poll", "").status() == 202
    },
  )
}

test "the reviewers may be left out, and one may have two tokens" {
  setting = each("PLAIN=1", "REVIEWERS=", "REVIEWERS=ann:{ann_token},ann:{bob_token}")
  with_server([setting], () => {
    expect auditor().get("/status").status() == 200
    for client in [ann(), bob()] {
      expect client.get("/status").status() == if setting.contains("ann") { 200 } else { 401 }
    }
  })
}

test "the server won't start with bad reviewers, and doesn't print their tokens" {
  bad: List<(Text, Text)> = [
    ("ann:short", "token 1 is under 16 bytes"),
    ("bob:{bob_token},ann:{ann_token.first_bytes(15)}", "token 2 is under 16 bytes"),
    ("{ann_token}:ann", "token 1 is under 16 bytes"),
    ("ann:{ann_token},bob:{ann_token}", "token 2 is repeated"),
    ("ann:{ann_token},ann:{ann_token}", "token 2 is repeated"),
    ("ann:{ann_token},bob:{auditor_token}", "token 2 is the same as AUDITOR_TOKEN"),
    ("{ann_token}", "pair 1 isn't"),
    (":{ann_token}", "pair 1 isn't"),
    ("\{ann:{ann_token}}", "pair 1 isn't"),
    ("ann:", "pair 1 isn't"),
    (" ", "pair 1 isn't"),
    ("ann: {ann_token}", "pair 1 isn't"),
    ("a\nn:{ann_token}", "pair 1 isn't"),
    ("ann:{ann_token},", "pair 2 isn't"),
    ("ann:{ann_token}, bob:{bob_token}", "pair 2 isn't"),
    ("\{\"{ann_token}\":\"a name that is as long as a token\"}", "pair 1 isn't"),
  ]

  (pairs, reason) = bad[each(0..bad.size)]
  with_server(["REVIEWERS={pairs}"], autostart: false, () => {
    expect_refusal_of("REVIEWERS", reason, [ann_token.first_bytes(15), bob_token, auditor_token])
  })
}

test "the server won't start if a reviewer's name has a brace or is over 255 bytes" {
  name: Text = copy each("a}n", "a\{n", "a".repeat(256))
  with_server(["REVIEWERS={name}:{hex_token}"], autostart: false, () => {
    expect_refusal_of("REVIEWERS", secrets: [hex_token])
  })
}

test "a reviewer's name may have 255 bytes, and a token may have a brace" {
  pairs: List<(Text, Text)> = [("a".repeat(255), hex_token), ("ann", "}{hex_token}")]
  (name, token) = pairs[each(0..pairs.size)]
  with_server(["REVIEWERS={name}:{token}"], () => ask_for_poll(holder_of(token)))
}

test "the reviewers may have a control character from beyond ASCII, but no request can" {
  control = each("\u{80}", "\u{85}", "\u{9f}")
  token = "{bob_token}{control}x"
  with_server(["REVIEWERS=a{control}n:{ann_token},bob:{token}"], () => {
    ask_for_poll(ann())
    expect holder_of(token).get("/status").status() == 401
  })
}

// ## Signing in

test "only the auditors' token opens the reports" {
  with_server(() => {
    stranger = holder_of("a guess at the token")
    for path in ["/status", "/findings.csv", "/decisions.csv"] {
      expect auditor().get(path).status() == 200
      expect anonymous().get(path).status() == 401
      expect stranger.get(path).status() == 401
    }
  })
}

test "a token that's nearly right is refused" {
  with_server(() => {
    for guess in [
      "",
      auditor_token.first_bytes(16),
      "{auditor_token}x",
      auditor_token.upper_ascii(),
    ] {
      stranger = holder_of(guess)
      for path in ["/status", "/findings.csv", "/decisions.csv"] {
        expect stranger.get(path).status() == 401
      }
    }
  })
}

test "a reviewer reads what an auditor does, but only with the exact token" {
  with_reviewers(() => {
    for path in ["/status", "/findings.csv", "/decisions.csv"] {
      for client in [auditor(), ann(), bob()] { expect client.get(path).status() == 200 }
      for guess in [
        "ann",
        "ann:{ann_token}",
        "{ann_token}x",
        ann_token.upper_ascii(),
        "longer token",
      ] {
        expect holder_of(guess).get(path).status() == 401
      }
    }
  })
}

test "only a reviewer decides, whatever the body is" {
  with_story_findings(() => {
    for body in [move([1], "open", "benign"), "?", " ".repeat(100_000)] {
      expect anonymous().post("/decisions", body).status() == 401
      expect holder_of("a guess at ann's token").post("/decisions", body).status() == 401
      expect auditor().post("/decisions", body).status() == 403
    }

    expect saved_decisions().is_empty()
  })
}

// ## Secrets

test "the token goes into no reply, log line, table or request to the log" {
  with_server(() => {
    since = scenarios.checkpoint()
    Peers.entries = ["pad 1 first-digest", "pad 1 second-digest"]
    expect reaches_log_end(2m)
    for path in ["/status", "/findings.csv", "/decisions.csv", "/healthz", "/nowhere"] {
      for client in [auditor(), anonymous()] { expect not client.get(path).contains(auditor_token) }
    }

    expect since.places_reached(auditor_token).is_empty()
    expect since.places_reached("second-digest") == [:peer("sql")]
  })
}

test "a reviewer's token goes into no reply, log line, table or request to the log" {
  with_story_findings(() => {
    since = scenarios.checkpoint()
    kill()
    start([])
    for _ in 0..2 {
      expect not decide(ann(), [1], "open", "benign", "a marked note").contains(ann_token)
    }

    for path in ["/status", "/findings.csv", "/decisions.csv", "/healthz", "/nowhere"] {
      for client in [ann(), auditor(), anonymous()] {
        expect not client.get(path).contains(ann_token)
      }
    }

    expect since.places_reached(ann_token).is_empty()
    expect since.places_reached("a marked note") == [:peer("sql")]
  })
}

test "without the token, nobody can tell whether anything was flagged" {
  two_worlds.run(
    scene => with_server(scene),
    worlds => {
      stranger = holder_of("a guess at the token")
      _ = worlds.secretly(owner: auditor(), outsiders: [stranger, anonymous()], () => {
        Peers.entries = story
        expect reaches_log_end(2m)
        auditor().get("/findings.csv")
      })
    },
  )
}
