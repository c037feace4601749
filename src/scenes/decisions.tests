// Reviewers deciding findings, by `POST /decisions`.
import sql
import tasks
import server/db
import server/scenarios { Peers, anonymous, kill, start }
import server/test_db
import ../main { with_reviewers, with_server, with_story_findings }
import ./helpers/clients {
  ann, auditor, bob, cells, decide, downloaded_decisions, downloaded_rows, filtered_positions,
  filtered_rows, is_refused, move, reaches_log_end, reviewers,
}
import ./helpers/fake_log { FakeLog, story, story_findings }
import ./helpers/tables { saved_decisions, saved_findings, while_locked }

with scenarios, Peers = FakeLog {}

test "a finding moves between any two states, but only from the one that it's in" {
  with_story_findings(() => {
    states = ["open", "benign", "confirmed"]
    var current = "open"[..], expected = List<Text>()
    for to in ["benign", "confirmed", "open", "confirmed", "benign", "open"] {
      for from in states {
        if from != current and from != to {
          expect is_refused(decide(bob(), [2], from, to), 409, 2)
        }
      }

      expect decide(ann(), [2], current, to).body == `{"decided":1}`
      expected.push("2 {current} {to} ann")
      current = to
    }

    expect saved_decisions() == expected and saved_findings() == story_findings
  })
}

test "a refusal names the lowest position with no finding, or else the lowest in another state" {
  with_story_findings(() => {
    expect decide(ann(), [5, 2], "open", "benign").int_at("decided") == 2
    expect is_refused(decide(bob(), [Int.max_value(), 4, 2, 3, 1], "open", "confirmed"), 404, 3)
    expect is_refused(decide(bob(), [5, 1, 2], "open", "confirmed"), 409, 2)
    expect is_refused(decide(bob(), [5, 1, 2], "benign", "confirmed"), 409, 1)
    expect saved_decisions() == ["2 open benign ann", "5 open benign ann"]
  })
}

test "a request that's sent again is refused, even with an idempotency key" {
  with_story_findings(() => {
    client = ann().with_header("idempotency-key", "0123456789abcdef")
    expect decide(client, [1], "open", "benign").status() == 200
    expect is_refused(decide(client, [1], "open", "benign"), 409, 1)
  })
}

test "any other body is refused" {
  with_story_findings(() => {
    good = move([1], "open", "benign")
    var bad: List<Text> = ["", "null", "[]", "\{}", "{good}x", good.first_bytes(good.size - 1)]
    for positions in [
      "[]",
      "[1,2,1]",
      "[-1]",
      "[1.5]",
      `["1"]`,
      "[null]",
      "1",
      "null",
      "[9223372036854775808]",
    ] {
      bad.push(good.replace("[1]", positions))
    }

    for state in [`"open"`, `"closed"`, `"Benign"`, `""`, "1", "null"] {
      bad.push(good.replace(`"benign"`, state))
    }

    for note in [
      `""`,
      `"a\u0000"`,
      `"\ud800"`,
      "1",
      "null",
      `"a","note":"b"`,
      `"a","reviewer":"bob"`,
    ] {
      bad.push(good.replace(`"seen"`, note))
    }

    bad.append([
      good.replace(`"from":"open",`, ""),
      move(List.filled_by(1001, at => at), "open", "benign"),
      move([1], "open", "benign", "{"é".repeat(500)}a"),
    ])

    for body in bad { expect ann().post("/decisions", body).status() == 400 }
    expect ann().call_with_bytes("POST", "/decisions", good.bytes.replace("seen", [0xff])).status()
      == 400
    expect ann().post("/decisions", good + " ".repeat(64 * 1024)).status() == 413
    expect saved_decisions().is_empty()
  })
}

test "the largest request is read, even if every byte of its note is escaped" {
  with_story_findings(() => {
    farthest = List.filled_by(1000, at => Int.max_value() - at)
    reply = decide(ann(), farthest, "confirmed", "benign", "\u{1}".repeat(1000))
    expect is_refused(reply, 404, Int.max_value() - 999)
  })
}

test "the database refuses a decision that's out of turn, and to change or remove one" {
  with_story_findings(() => {
    expect decide(ann(), [1], "open", "benign").status() == 200
    statements: [Sql; 7] = [
      "insert into decision values (1, 2, 'open', 'confirmed', 'bob', now(), 'stale')",
      "insert into decision values (2, 2, 'benign', 'confirmed', 'bob', now(), 'not open')",
      "insert into decision values (2, 2, 'open', 'open', 'bob', now(), 'no move')",
      "insert into decision values (2, 2, 'open', 'benign', '', now(), 'no name')",
      "insert into decision values (3, 2, 'open', 'benign', 'bob', now(), 'no finding')",
      "update decision set note = 'changed'",
      "delete from decision",
    ]

    with db.Pool = db.new_pool(), db.Db = test_db.of_scene() {
      for statement in statements { expect db.execute(db.unchecked(statement)) fails }
      _ = db.execute(
        db.unchecked("insert into decision values (1, 2, 'benign', 'open', 'bob', now(), 'fine')")
      )
    }

    expect saved_decisions() == ["1 open benign ann", "1 benign open bob"]
  })
}

// ## Working through the findings, from start to end

test "reviewers set backports aside, and go on deciding as the log grows" {
  Peers.entries = [
    "pad 1.9.0 A",
    "pad 2.0.0 B",
    "pad 1.9.2 C",
    "pad 1.9.1 D",
    "pad 1.10.0 E",
    "pad 2.0.0-rc.1 F",
    "pad 2.0.0 X",
    `"kind":"note"`,
    "@s/ink 3 G",
    "@s/ink 2.5 H",
  ]

  with_reviewers(() => {
    expect reaches_log_end(10s)
    expect cells(downloaded_rows(), [2, 0, 10, 9]) == [
      "2 regression open '1.9.0",
      "3 regression open",
      "4 regression open '1.9.2",
      "5 regression open",
      "6 changed_digest open",
      "7 unreadable open",
      "9 regression open",
    ]

    expect filtered_positions("backport=yes") == "2 4"
    expect filtered_positions("state=open&backport=no") == "3 5 6 7 9"
    expect filtered_positions("kind=regression&package=pad&start=4") == "4 5"
    expect filtered_positions("package=%40s%2Fink") == "9"
    expect filtered_rows("package=Pad").is_empty() and filtered_rows("start=99").is_empty()
    for query in [
      "state=closed", "start=-1", "package=", "color=red", "kind=regression&kind=unreadable",
    ] {
      expect auditor().get("/findings.csv?{query}").status() == 400
    }

    maintained = move([4, 2], "open", "benign", "1.x is maintained")
    expect anonymous().post("/decisions", maintained).status() == 401
    expect auditor().post("/decisions", maintained).status() == 403
    reply = ann().post("/decisions", maintained)
    expect reply.status() == 200 and reply.body == `{"decided":2}`
    expect is_refused(ann().post("/decisions", maintained), 409, 2)
    benign = filtered_rows("state=benign")
    expect cells(benign, [2, 11, 13]) == ["2 ann 1.x is maintained", "4 ann 1.x is maintained"]
    expect benign.all(row => row[12].starts_with("2027-03-01T09:")) and downloaded_rows().size == 7

    expect is_refused(decide(bob(), [3, 4], "open", "confirmed"), 409, 4)
    expect is_refused(decide(bob(), [10, 8, 4], "open", "confirmed"), 404, 8)
    expect decide(bob(), [3, 3], "open", "confirmed").status() == 400
    expect decide(bob(), [], "open", "confirmed").status() == 400
    expect decide(bob(), [3], "open", "confirmed", "").status() == 400
    expect decide(bob(), [3], "open", "open").status() == 400
    expect filtered_positions("state=open") == "3 5 6 7 9" and downloaded_decisions().size == 2

    expect decide(bob(), [4], "benign", "open", "=check this").status() == 200
    expect decide(ann(), [6], "open", "benign").status() == 200
    kill()
    start([])
    expect cells(downloaded_rows(), [2, 10, 11, 13])[2] == "4 open bob '=check this"
    expect cells(downloaded_decisions(), [0, 3, 5])
      == ["2 ann 1.x is maintained", "4 ann 1.x is maintained", "4 bob '=check this", "6 ann seen"]

    Peers.entries.append(["pad 1.9.2", "pad 1.9.1.1 J", "pad 2.0.0 Y"])
    expect reaches_log_end(1m)
    expect cells(filtered_rows("start=10"), [2, 0, 10, 5, 9])
      == ["11 regression open 6 '1.9.1", "12 changed_digest open 6"]
    expect cells(downloaded_rows(), [2, 9])[2] == "4 '1.9.2"

    // test/reviewers.py does this through two copies.
    wanted = [[3, 5], [5, 9]]
    replies = tasks.map_index(
      2,
      at => decide(if at == 0 { ann() } else { bob() }, wanted[at], "open", "confirmed"),
    )
    winner = if replies[0].status() == 200 { 0 } else { 1 }
    expect replies[winner].status() == 200 and is_refused(replies[1 - winner], 409, 5)
    expect filtered_positions("state=confirmed") == "{wanted[winner][0]} {wanted[winner][1]}"
    expect downloaded_decisions().size == 6
  })
}

// ## Decisions that race or fail

test "of reviewers who decide a finding at the same time, just one does" {
  set_time_limit(120s)
  with_story_findings(() => {
    wanted = [[1, 2], [5, 2], [2, 1]]
    replies = simulate(only: [], () => {
      tasks.map_index(
        3,
        at => decide(if at == 0 { ann() } else { bob() }, wanted[at], "open", "benign", "{at}"),
      )
    })

    winner = replies.find_where(reply => reply.status() == 200) else panic("one of them decides")
    expect replies.count(reply => reply.status() == 409) == 2
    expect cells(downloaded_decisions(), [0, 5])
      == wanted[winner].sorted().map(at => "{at} {winner}")
  })
}

test "whatever fails, a request is saved whole or not at all, and is kept if it got 200" {
  set_time_limit(5m)
  Peers.entries = story
  with_server([reviewers], () => {
    expect reaches_log_end(10s)
    expect decide(ann(), [2, 5], "open", "benign").status() == 200
    earlier = saved_decisions()
    reply = simulate(() => decide(bob(), [5, 2], "benign", "confirmed"))

    kill()
    start([])
    whole = [earlier[0], "2 benign confirmed bob", earlier[1], "5 benign confirmed bob"]
    saved = saved_decisions()
    match reply.end {
      :status(200) => expect saved == whole
      :status(400..=499) => expect false
      else => expect saved == whole or saved == earlier
    }

    // A reviewer who had no answer can safely ask again.
    expect decide(bob(), [5, 2], "benign", "confirmed").status()
      == if saved == whole { 409 } else { 200 }
    expect saved_decisions() == whole and saved_findings() == story_findings
  })
}

test "a lock on the cursor doesn't hold up a decision" {
  with_story_findings(() => {
    while_locked("lock table log_cursor", 5s, () => {
      asked = Clock.monotonic()
      expect decide(ann(), [1], "open", "benign").status() == 200 and Clock.monotonic() - asked < 1s
    })
  })
}
