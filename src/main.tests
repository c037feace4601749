// These tests run the real server beside an empty database, on a simulated network and clock.
import sql
import tasks
import server/db { Schema }
import server/scenarios {
  FakeResponse, Peers, anonymous, becomes_true, consistently, kill, peer_address, set_peer, start,
  wait,
}
import server/test_db
import ./sample_log
import ./scenes/helpers/clients {
  ann, ask_for_poll, auditor, auditor_token, bob, caught_up_at, cells, decide, downloaded_decisions,
  downloaded_rows, error_has, filtered_positions, filtered_rows, holder_of, is_refused, last_error,
  move, next_caught_up_at, next_position, polled_at, reaches_log_end, reviewers,
}
import ./scenes/helpers/fake_log {
  FakeLog, answer_next, busy_for, expect_requests_apart, story, story_findings,
}
import ./scenes/helpers/tables { queued_jobs, saved_decisions, saved_findings, while_locked }

with scenarios, Peers = FakeLog {}

const token_setting: Text = "AUDITOR_TOKEN={auditor_token}"

pub fn log_setting() -> Text { "LOG_URL={peer_address("log")}" }

// Runs `scene` beside a server that has the fake log, the auditors' token and `settings`. The
// database starts with `migrations` and then `inserts`, and the server runs any later migrations.
pub fn with_server(
  settings: [Str] = [],
  autostart: Bool = true,
  migrations: [db.Step] = database.Migrations.steps,
  inserts: [Sql] = [],
  scene: fn(),
) {
  log_url = log_setting()
  with_only([log_url[..], token_setting[..]] + settings, autostart, migrations, inserts, scene)
}

// This sets no log and no token, unless `settings` has them.
pub fn with_only(
  settings: [Str],
  autostart: Bool = true,
  migrations: [db.Step] = database.Migrations.steps,
  inserts: [Sql] = [],
  scene: fn(),
) {
  test_db.run(main, migrations, autostart, settings: settings, inserts: inserts, scene)
}

pub fn with_reviewers(scene: fn()) { with_server([reviewers, "POLL_INTERVAL=2s"], scene) }

// The findings are at 1, 2 and 5.
pub fn with_story_findings(scene: fn()) {
  Peers.entries = story
  with_reviewers(() => {
    expect reaches_log_end(10s)
    scene()
  })
}

// The service has caught up, and its next poll is an hour away.
pub fn with_hourly_polls(settings: [Str] = [], scene: fn()) {
  Peers.entries = ["pad 1.0.0 A"]
  with_server([reviewers[..], "POLL_INTERVAL=1h"] + settings, () => {
    expect becomes_true(5m, () => Peers.asked_at.size == 3)
    wait(10s)
    expect next_position() == 1
    scene()
  })
}

// Statements find these functions before Postgres's own, so the database's clock is `ahead` of the
// server's.
pub fn with_clocks_apart(ahead: Duration, settings: [Str], scene: fn()) {
  clock: Sql = """
    create function public.now() returns timestamptz language sql stable
      as 'select pg_catalog.now() + current_setting(''test.ahead'')::interval';
    create function public.clock_timestamp() returns timestamptz language sql
      as 'select pg_catalog.clock_timestamp() + current_setting(''test.ahead'')::interval'
    """

  options = "-c search_path=public,pg_catalog -c test.ahead={ahead.seconds()}s".percent_encode()
  database_url = "DATABASE_URL={test_db.url}&options={options}"
  with_server([database_url[..]] + settings, inserts: [clock], scene)
}

// ## Decisions

test "a finding moves between any two states, but only from the one that it's in" {
  with_story_findings(() => {
    states = ["open", "benign", "confirmed"]
    var current = "open"[..], expected = List<Text>()
    for to in ["benign", "confirmed", "open", "confirmed", "benign", "open"] {
      for from in states {
        if from != current and from != to {
          expect is_refused(decide(bob(), [2], from, to), 409, 2)
        }
      }

      expect decide(ann(), [2], current, to).body == `{"decided":1}`
      expected.push("2 {current} {to} ann")
      current = to
    }

    expect saved_decisions() == expected and saved_findings() == story_findings
  })
}

test "a refusal names the lowest position with no finding, or else the lowest in another state" {
  with_story_findings(() => {
    expect decide(ann(), [5, 2], "open", "benign").int_at("decided") == 2
    expect is_refused(decide(bob(), [Int.max_value(), 4, 2, 3, 1], "open", "confirmed"), 404, 3)
    expect is_refused(decide(bob(), [5, 1, 2], "open", "confirmed"), 409, 2)
    expect is_refused(decide(bob(), [5, 1, 2], "benign", "confirmed"), 409, 1)
    expect saved_decisions() == ["2 open benign ann", "5 open benign ann"]
  })
}

test "a request that's sent again is refused, even with an idempotency key" {
  with_story_findings(() => {
    client = ann().with_header("idempotency-key", "0123456789abcdef")
    expect decide(client, [1], "open", "benign").status() == 200
    expect is_refused(decide(client, [1], "open", "benign"), 409, 1)
  })
}

test "any other body is refused" {
  with_story_findings(() => {
    good = move([1], "open", "benign")
    var bad: List<Text> = ["", "null", "[]", "\{}", "{good}x", good.first_bytes(good.size - 1)]
    for positions in [
      "[]",
      "[1,2,1]",
      "[-1]",
      "[1.5]",
      `["1"]`,
      "[null]",
      "1",
      "null",
      "[9223372036854775808]",
    ] {
      bad.push(good.replace("[1]", positions))
    }

    for state in [`"open"`, `"closed"`, `"Benign"`, `""`, "1", "null"] {
      bad.push(good.replace(`"benign"`, state))
    }

    for note in [
      `""`,
      `"a\u0000"`,
      `"\ud800"`,
      "1",
      "null",
      `"a","note":"b"`,
      `"a","reviewer":"bob"`,
    ] {
      bad.push(good.replace(`"seen"`, note))
    }

    bad.append([
      good.replace(`"from":"open",`, ""),
      move(List.filled_by(1001, at => at), "open", "benign"),
      move([1], "open", "benign", "{"é".repeat(500)}a"),
    ])

    for body in bad { expect ann().post("/decisions", body).status() == 400 }
    expect ann().call_with_bytes("POST", "/decisions", good.bytes.replace("seen", [0xff])).status()
      == 400
    expect ann().post("/decisions", good + " ".repeat(64 * 1024)).status() == 413
    expect saved_decisions().is_empty()
  })
}

test "the largest request is read, even if every byte of its note is escaped" {
  with_story_findings(() => {
    farthest = List.filled_by(1000, at => Int.max_value() - at)
    reply = decide(ann(), farthest, "confirmed", "benign", "\u{1}".repeat(1000))
    expect is_refused(reply, 404, Int.max_value() - 999)
  })
}

test "the database refuses a decision that's out of turn, and to change or remove one" {
  with_story_findings(() => {
    expect decide(ann(), [1], "open", "benign").status() == 200
    statements: [Sql; 7] = [
      "insert into decision values (1, 2, 'open', 'confirmed', 'bob', now(), 'stale')",
      "insert into decision values (2, 2, 'benign', 'confirmed', 'bob', now(), 'not open')",
      "insert into decision values (2, 2, 'open', 'open', 'bob', now(), 'no move')",
      "insert into decision values (2, 2, 'open', 'benign', '', now(), 'no name')",
      "insert into decision values (3, 2, 'open', 'benign', 'bob', now(), 'no finding')",
      "update decision set note = 'changed'",
      "delete from decision",
    ]

    with db.Pool = db.new_pool(), db.Db = test_db.of_scene() {
      for statement in statements { expect db.execute(db.unchecked(statement)) fails }
      _ = db.execute(
        db.unchecked("insert into decision values (1, 2, 'benign', 'open', 'bob', now(), 'fine')")
      )
    }

    expect saved_decisions() == ["1 open benign ann", "1 benign open bob"]
  })
}

// ## Working through the findings, from start to end

test "reviewers set backports aside, and go on deciding as the log grows" {
  Peers.entries = [
    "pad 1.9.0 A",
    "pad 2.0.0 B",
    "pad 1.9.2 C",
    "pad 1.9.1 D",
    "pad 1.10.0 E",
    "pad 2.0.0-rc.1 F",
    "pad 2.0.0 X",
    `"kind":"note"`,
    "@s/ink 3 G",
    "@s/ink 2.5 H",
  ]

  with_reviewers(() => {
    expect reaches_log_end(10s)
    expect cells(downloaded_rows(), [2, 0, 10, 9]) == [
      "2 regression open '1.9.0",
      "3 regression open",
      "4 regression open '1.9.2",
      "5 regression open",
      "6 changed_digest open",
      "7 unreadable open",
      "9 regression open",
    ]

    expect filtered_positions("backport=yes") == "2 4"
    expect filtered_positions("state=open&backport=no") == "3 5 6 7 9"
    expect filtered_positions("kind=regression&package=pad&start=4") == "4 5"
    expect filtered_positions("package=%40s%2Fink") == "9"
    expect filtered_rows("package=Pad").is_empty() and filtered_rows("start=99").is_empty()
    for query in [
      "state=closed", "start=-1", "package=", "color=red", "kind=regression&kind=unreadable",
    ] {
      expect auditor().get("/findings.csv?{query}").status() == 400
    }

    maintained = move([4, 2], "open", "benign", "1.x is maintained")
    expect anonymous().post("/decisions", maintained).status() == 401
    expect auditor().post("/decisions", maintained).status() == 403
    reply = ann().post("/decisions", maintained)
    expect reply.status() == 200 and reply.body == `{"decided":2}`
    expect is_refused(ann().post("/decisions", maintained), 409, 2)
    benign = filtered_rows("state=benign")
    expect cells(benign, [2, 11, 13]) == ["2 ann 1.x is maintained", "4 ann 1.x is maintained"]
    expect benign.all(row => row[12].starts_with("2027-03-01T09:")) and downloaded_rows().size == 7

    expect is_refused(decide(bob(), [3, 4], "open", "confirmed"), 409, 4)
    expect is_refused(decide(bob(), [10, 8, 4], "open", "confirmed"), 404, 8)
    expect decide(bob(), [3, 3], "open", "confirmed").status() == 400
    expect decide(bob(), [], "open", "confirmed").status() == 400
    expect decide(bob(), [3], "open", "confirmed", "").status() == 400
    expect decide(bob(), [3], "open", "open").status() == 400
    expect filtered_positions("state=open") == "3 5 6 7 9" and downloaded_decisions().size == 2

    expect decide(bob(), [4], "benign", "open", "=check this").status() == 200
    expect decide(ann(), [6], "open", "benign").status() == 200
    kill()
    start([])
    expect cells(downloaded_rows(), [2, 10, 11, 13])[2] == "4 open bob '=check this"
    expect cells(downloaded_decisions(), [0, 3, 5])
      == ["2 ann 1.x is maintained", "4 ann 1.x is maintained", "4 bob '=check this", "6 ann seen"]

    Peers.entries.append(["pad 1.9.2", "pad 1.9.1.1 J", "pad 2.0.0 Y"])
    expect reaches_log_end(1m)
    expect cells(filtered_rows("start=10"), [2, 0, 10, 5, 9])
      == ["11 regression open 6 '1.9.1", "12 changed_digest open 6"]
    expect cells(downloaded_rows(), [2, 9])[2] == "4 '1.9.2"

    // test/reviewers.py does this through two copies.
    wanted = [[3, 5], [5, 9]]
    replies = tasks.map_index(
      2,
      at => decide(if at == 0 { ann() } else { bob() }, wanted[at], "open", "confirmed"),
    )
    winner = if replies[0].status() == 200 { 0 } else { 1 }
    expect replies[winner].status() == 200 and is_refused(replies[1 - winner], 409, 5)
    expect filtered_positions("state=confirmed") == "{wanted[winner][0]} {wanted[winner][1]}"
    expect downloaded_decisions().size == 6
  })
}

// ## Decisions that race or fail

test "of reviewers who decide a finding at the same time, just one does" {
  set_time_limit(120s)
  with_story_findings(() => {
    wanted = [[1, 2], [5, 2], [2, 1]]
    replies = simulate(only: [], () => {
      tasks.map_index(
        3,
        at => decide(if at == 0 { ann() } else { bob() }, wanted[at], "open", "benign", "{at}"),
      )
    })

    winner = replies.find_where(reply => reply.status() == 200) else panic("one of them decides")
    expect replies.count(reply => reply.status() == 409) == 2
    expect cells(downloaded_decisions(), [0, 5])
      == wanted[winner].sorted().map(at => "{at} {winner}")
  })
}

test "whatever fails, a request is saved whole or not at all, and is kept if it got 200" {
  set_time_limit(5m)
  Peers.entries = story
  with_server([reviewers], () => {
    expect reaches_log_end(10s)
    expect decide(ann(), [2, 5], "open", "benign").status() == 200
    earlier = saved_decisions()
    reply = simulate(() => decide(bob(), [5, 2], "benign", "confirmed"))

    kill()
    start([])
    whole = [earlier[0], "2 benign confirmed bob", earlier[1], "5 benign confirmed bob"]
    saved = saved_decisions()
    match reply.end {
      :status(200) => expect saved == whole
      :status(400..=499) => expect false
      else => expect saved == whole or saved == earlier
    }

    // A reviewer who had no answer can safely ask again.
    expect decide(bob(), [5, 2], "benign", "confirmed").status()
      == if saved == whole { 409 } else { 200 }
    expect saved_decisions() == whole and saved_findings() == story_findings
  })
}

test "a lock on the cursor doesn't hold up a decision" {
  with_story_findings(() => {
    while_locked("lock table log_cursor", 5s, () => {
      asked = Clock.monotonic()
      expect decide(ann(), [1], "open", "benign").status() == 200 and Clock.monotonic() - asked < 1s
    })
  })
}

// ## Asking for a poll

test "a reviewer's request has the log read to its end, and leaves the decisions alone" {
  set_time_limit(120s)
  with_hourly_polls(() => {
    Peers.entries.push("pad 1.0.0 B")
    expect anonymous().post("/poll", "").status() == 401
    expect holder_of("a guess at ann's token").post("/poll", "").status() == 401
    expect auditor().post("/poll", "").status() == 403
    expect ann().get("/poll").status() == 405
    expect ann().post("/poll", " ".repeat(1025)).status() == 413
    wait(10s)
    expect next_position() == 1 and Peers.asked_at.size == 3

    ask_for_poll()
    expect reaches_log_end(10s)
    expect cells(downloaded_rows(), [2, 0, 10, 5]) == ["1 changed_digest open 0"]

    wait(10s)
    expect decide(ann(), [1], "open", "confirmed").status() == 200
    earlier_poll = polled_at()
    ask_for_poll()
    expect becomes_true(10s, () => polled_at() > earlier_poll)
    expect auditor().get("/status").body
      == "\{\"next_position\":2,\"polled_at\":\"{polled_at()}\",\"last_error\":null,"
        + `"changed_position":null,"changed_at":null,"caught_up":true}`
    expect cells(downloaded_rows(), [2, 10]) == ["1 confirmed"]

    wait(10s)
    for patch in 0..=1198 { Peers.entries.push("ink 1.0.{patch} C") }
    Peers.entries.push("ink 1.0.7 D")
    ask_for_poll()
    expect reaches_log_end(1m) and next_position() == 1202
    expect saved_findings() == ["1 changed_digest 0", "1201 changed_digest 9"]

    wait(10s)
    Peers.entries.push("pad 0.9.0 E")
    ask_for_poll()
    kill()
    start([])
    expect reaches_log_end(1m) and next_position() == 1203
    expect saved_findings() == ["1 changed_digest 0", "1201 changed_digest 9", "1202 regression 1"]
    expect saved_decisions() == ["1 open confirmed ann"] and queued_jobs() == 1
  })
}

test "after a poll that was asked for, the next is a whole interval later" {
  set_time_limit(120s)
  with_hourly_polls(() => {
    wait(40m, jumps: 10)
    ask_for_poll()
    wait(10s)
    expect Peers.asked_at.size == 5
    wait(59m, jumps: 20)
    expect becomes_true(2m, () => Peers.asked_at.size > 5)
    expect 1h <= Peers.asked_at[5] - Peers.asked_at[4] <= 1h + 2s
  })
}

test "a request's body and idempotency key are ignored" {
  with_hourly_polls(() => {
    client = ann().with_header("idempotency-key", "0123456789abcdef")
    for body in ["\{}", "\{}", "?"] {
      Peers.entries.push("?")
      expect client.post("/poll", body).status() == 202 and reaches_log_end(2s)
      wait(10s)
    }
  })
}

test "a request is served wherever it falls in a poll that's under way" {
  set_time_limit(120s)
  with_hourly_polls(() => {
    Peers.delay_ms = 3000  // The log has made up its reply before this wait.
    ask_for_poll()
    wait(500ms + 1s * each(0..10))
    Peers.entries.push("pad 1.0.0 B")
    asked = Clock.monotonic()
    ask_for_poll(bob())
    expect Clock.monotonic() - asked < 1s
    if each(true, false) {
      scenarios.send_sigterm()
      start([])
    }

    expect reaches_log_end(20s) and saved_findings() == ["1 changed_digest 0"]
    expect_requests_apart(1s)
  })
}

test "requests during a poll are served by one more, unless the log is being read on anyway" {
  set_time_limit(120s)
  has_news = each(true, false)
  with_hourly_polls(() => {
    Peers.delay_ms = 3000
    for _ in 0..2 {
      earlier = Peers.asked_at.size
      if has_news { Peers.entries.push("?") }
      ask_for_poll()
      wait(1s)
      for client in [ann(), bob(), ann()] { ask_for_poll(client) }
      wait(1m)

      // A poll that finds nothing new makes two requests.
      expect Peers.asked_at.size - earlier == if has_news { 1 + 2 } else { 2 + 2 }
    }
  })
}

test "a request doesn't cut short the wait before a retry, which then serves it" {
  set_time_limit(120s)
  with_hourly_polls(() => {
    Peers.breaks_after = 0
    ask_for_poll()
    expect becomes_true(1m, () => Peers.asked_at.size == 3 + 6)
    Peers.breaks_after = 1000
    Peers.entries.push("pad 1.0.0 B")
    wait(2s)
    ask_for_poll()
    expect error_has("malformed")
    expect reaches_log_end(1m) and Peers.asked_at[9] - Peers.asked_at[8] >= 32s
  })
}

test "a request is served if a poll's old answer is saved after the database comes back" {
  set_time_limit(120s)
  with_hourly_polls(() => {
    Peers.delay_ms = 3000
    ask_for_poll()
    expect becomes_true(10s, () => Peers.asked_at.size == 5)
    set_peer("sql", :down)
    Peers.entries.push("pad 1.0.0 B")
    wait(each(5s, 1m))  // The second outlasts the lease.
    set_peer("sql", :ok)
    expect becomes_true(10s, () => ann().post("/poll", "").status() == 202)
    expect reaches_log_end(1m)
  })
}

test "a request is served if it comes while an empty batch is being saved" {
  with_hourly_polls(() => {
    while_locked("select next_position from log_cursor for update", 10s, () => {
      ask_for_poll()
      wait(5s)
      expect Peers.asked_at.size == 5
      Peers.entries.push("pad 1.0.0 B")
      asked = Clock.monotonic()
      ask_for_poll()
      expect Clock.monotonic() - asked < 1s
    })

    expect reaches_log_end(10s) and last_error() is none
    expect_requests_apart(1s)
  })
}

// ## Requests for a poll that race or fail

// Returns how long the log was at the latest request that got 202, or else `promised`.
fn grow_and_ask(size: Int, promised: Int) -> Int {
  Peers.entries = copy story[..size]
  if ann().post("/poll", "").end is :status(202) { size } else { promised }
}

test "whatever fails, a request that got 202 is served, and the same entries are flagged" {
  set_time_limit(5m)
  Peers.entries = copy story[..2]
  with_server([reviewers, "POLL_INTERVAL=1h", "LOG_REQUESTS_PER_MINUTE=600"], () => {
    wait(3s)
    expect decide(ann(), [1], "open", "confirmed").status() == 200
    Peers.delay_ms = 1000

    // The first request brings the poll forward, and the second comes during its last reply.
    promised = simulate(() => {
      first = grow_and_ask(2, 2)
      wait(1800ms)
      second = grow_and_ask(story.size, first)
      wait(1s)
      second
    })

    Peers.delay_ms = 0
    expect next_caught_up_at(10m) is some(position) and position >= promised

    // A reviewer who had no answer can safely ask again.
    ask_for_poll()
    expect reaches_log_end(10m)
    expect saved_findings() == story_findings and queued_jobs() == 1
    expect saved_decisions() == ["1 open confirmed ann"]
    expect_requests_apart(100ms)
  })
}

test "reviewers who ask at the same time all get 202, and leave one job" {
  set_time_limit(120s)
  is_under_way = each(true, false)
  with_hourly_polls(() => {
    Peers.delay_ms = 1000
    if is_under_way {
      ask_for_poll()
      expect becomes_true(5s, () => Peers.asked_at.size == 5)
    }

    Peers.entries.push("pad 1.0.0 B")
    replies = simulate(only: [], () => {
      tasks.map_index(4, at => (if at % 2 == 0 { ann() } else { bob() }).post("/poll", ""))
    })

    expect replies.all(reply => reply.status() == 202) and queued_jobs() == 1
    expect next_caught_up_at(10s) == some(2) and saved_findings() == ["1 changed_digest 0"]
    expect_requests_apart(1s)
  })
}

// ## Catching up

test "a sheet that's fetched once the status is caught up has a swap at the end of a backlog" {
  set_time_limit(120s)
  with_server([reviewers, "POLL_INTERVAL=1h"], () => {
    expect next_caught_up_at(5s) == some(0)
    for patch in 0..3000 { Peers.entries.push("ink 1.0.{patch} C") }
    Peers.entries.push("ink 1.0.7 D")
    wait(10s)
    expect caught_up_at() == some(0)

    ask_for_poll()
    expect next_caught_up_at(1m) == some(3001)
    expect cells(downloaded_rows(), [0, 2, 5]) == ["changed_digest 3000 7"]
  })
}

test "an empty page from before a request doesn't show the audit as caught up" {
  Peers.entries = ["pad 1.0.0 A"]
  Peers.scripted[2] = FakeResponse { body: sample_log.page([], 1, 1), delay_ms: 5000 }
  with_server([reviewers, "POLL_INTERVAL=1h"], () => {
    expect becomes_true(5s, () => Peers.asked_at.size == 3)
    Peers.entries.push("pad 1.0.0 B")
    ask_for_poll()
    expect next_caught_up_at(1m) == some(2) and saved_findings() == ["1 changed_digest 0"]
  })
}

// With the short interval, there's no wait for a request to cut short.
test "wherever a request falls, the status isn't caught up until the log has been examined" {
  set_time_limit(5m)
  Peers.entries = ["pad 1.0.0 A"]
  Peers.delay_ms = 1000
  interval = each("1s", "6s")
  with_server([reviewers, "POLL_INTERVAL={interval}", "LOG_REQUESTS_PER_MINUTE=30"], () => {
    expect next_caught_up_at(20s) == some(1)
    wait(700ms * each(0..15))
    Peers.entries.push("pad 1.0.0 B")
    ask_for_poll()
    expect caught_up_at() is none
    if each(true, false) {
      scenarios.send_sigterm()
      start([])
    }

    expect next_caught_up_at(1m) == some(2) and saved_findings() == ["1 changed_digest 0"]
  })
}

test "a request that comes between polls is served by just the next one" {
  set_time_limit(120s)
  Peers.entries = ["pad 1.0.0 A"]
  with_server([reviewers, "POLL_INTERVAL={each("1s", "1h")}", "LOG_REQUESTS_PER_MINUTE=6"], () => {
    expect next_caught_up_at(30s) == some(1)
    for _ in 0..2 {
      asked = Peers.asked_at.size
      for client in [ann(), bob()] { ask_for_poll(client) }
      expect next_caught_up_at(1m) == some(1) and Peers.asked_at.size == asked + 2
    }
  })
}

test "the status is caught up from a poll that finds nothing new, until one finds more or fails" {
  set_time_limit(120s)
  Peers.delay_ms = 2000
  with_server(["POLL_INTERVAL=1s"], () => {
    expect caught_up_at() is none
    expect next_caught_up_at(5s) == some(0)
    expect consistently(10s, () => caught_up_at() == some(0))

    Peers.entries = ["pad 1.0.0 A"]
    expect reaches_log_end(10s) and consistently(4s, () => caught_up_at() is none)
    expect next_caught_up_at(5s) == some(1)
    kill()
    start([])
    expect consistently(40s, () => caught_up_at() == some(1))

    match each(0..3) {
      0 => answer_next(FakeResponse { status: 500 })
      1 => answer_next(busy_for(6m))
      else => Peers.entries = ["pad 1.0.0 B"]
    }

    expect becomes_true(10s, () => last_error() is not none) and caught_up_at() is none
    Peers.entries = ["pad 1.0.0 A"]
    wait(6m, jumps: 10)
    expect next_caught_up_at(20s) == some(1)
  })
}

test "a log that grows during every poll is never shown as caught up" {
  Peers.entries = ["?"]
  with_server(() => {
    expect consistently(10s, () => {
      Peers.entries.push("?")
      caught_up_at() is none
    })
  })
}
