// Reviewers asking for a poll, by `POST /poll`.
import tasks
import server/scenarios { Peers, anonymous, becomes_true, kill, set_peer, start, wait }
import ../main { with_hourly_polls, with_server }
import ./helpers/clients {
  ann, ask_for_poll, auditor, bob, cells, decide, downloaded_rows, error_has, holder_of, last_error,
  next_caught_up_at, next_position, polled_at, reaches_log_end, reviewers,
}
import ./helpers/fake_log { FakeLog, expect_requests_apart, story, story_findings }
import ./helpers/tables { queued_jobs, saved_decisions, saved_findings, while_locked }

with scenarios, Peers = FakeLog {}

test "a reviewer's request has the log read to its end, and leaves the decisions alone" {
  set_time_limit(120s)
  with_hourly_polls(() => {
    Peers.entries.push("pad 1.0.0 B")
    expect anonymous().post("/poll", "").status() == 401
    expect holder_of("a guess at ann's token").post("/poll", "").status() == 401
    expect auditor().post("/poll", "").status() == 403
    expect ann().get("/poll").status() == 405
    expect ann().post("/poll", " ".repeat(1025)).status() == 413
    wait(10s)
    expect next_position() == 1 and Peers.asked_at.size == 3

    ask_for_poll()
    expect reaches_log_end(10s)
    expect cells(downloaded_rows(), [2, 0, 10, 5]) == ["1 changed_digest open 0"]

    wait(10s)
    expect decide(ann(), [1], "open", "confirmed").status() == 200
    earlier_poll = polled_at()
    ask_for_poll()
    expect becomes_true(10s, () => polled_at() > earlier_poll)
    expect auditor().get("/status").body
      == "\{\"next_position\":2,\"polled_at\":\"{polled_at()}\",\"last_error\":null,"
        + `"changed_position":null,"changed_at":null,"caught_up":true}`
    expect cells(downloaded_rows(), [2, 10]) == ["1 confirmed"]

    wait(10s)
    for patch in 0..=1198 { Peers.entries.push("ink 1.0.{patch} C") }
    Peers.entries.push("ink 1.0.7 D")
    ask_for_poll()
    expect reaches_log_end(1m) and next_position() == 1202
    expect saved_findings() == ["1 changed_digest 0", "1201 changed_digest 9"]

    wait(10s)
    Peers.entries.push("pad 0.9.0 E")
    ask_for_poll()
    kill()
    start([])
    expect reaches_log_end(1m) and next_position() == 1203
    expect saved_findings() == ["1 changed_digest 0", "1201 changed_digest 9", "1202 regression 1"]
    expect saved_decisions() == ["1 open confirmed ann"] and queued_jobs() == 1
  })
}

test "after a poll that was asked for, the next is a whole interval later" {
  set_time_limit(120s)
  with_hourly_polls(() => {
    wait(40m, jumps: 10)
    ask_for_poll()
    wait(10s)
    expect Peers.asked_at.size == 5
    wait(59m, jumps: 20)
    expect becomes_true(2m, () => Peers.asked_at.size > 5)
    expect 1h <= Peers.asked_at[5] - Peers.asked_at[4] <= 1h + 2s
  })
}

test "a request's body and idempotency key are ignored" {
  with_hourly_polls(() => {
    client = ann().with_header("idempotency-key", "0123456789abcdef")
    for body in ["\{}", "\{}", "?"] {
      Peers.entries.push("?")
      expect client.post("/poll", body).status() == 202 and reaches_log_end(2s)
      wait(10s)
    }
  })
}

// ## Requests that find a poll under way

test "a request is served wherever it falls in a poll that's under way" {
  set_time_limit(120s)
  with_hourly_polls(() => {
    Peers.delay_ms = 3000  // The log has made up its reply before this wait.
    ask_for_poll()
    wait(500ms + 1s * each(0..10))
    Peers.entries.push("pad 1.0.0 B")
    asked = Clock.monotonic()
    ask_for_poll(bob())
    expect Clock.monotonic() - asked < 1s
    if each(true, false) {
      scenarios.send_sigterm()
      start([])
    }

    expect reaches_log_end(20s) and saved_findings() == ["1 changed_digest 0"]
    expect_requests_apart(1s)
  })
}

test "requests during a poll are served by one more, unless the log is being read on anyway" {
  set_time_limit(120s)
  has_news = each(true, false)
  with_hourly_polls(() => {
    Peers.delay_ms = 3000
    for _ in 0..2 {
      earlier = Peers.asked_at.size
      if has_news { Peers.entries.push("?") }
      ask_for_poll()
      wait(1s)
      for client in [ann(), bob(), ann()] { ask_for_poll(client) }
      wait(1m)

      // A poll that finds nothing new makes two requests.
      expect Peers.asked_at.size - earlier == if has_news { 1 + 2 } else { 2 + 2 }
    }
  })
}

test "a request doesn't cut short the wait before a retry, which then serves it" {
  set_time_limit(120s)
  with_hourly_polls(() => {
    Peers.breaks_after = 0
    ask_for_poll()
    expect becomes_true(1m, () => Peers.asked_at.size == 3 + 6)
    Peers.breaks_after = 1000
    Peers.entries.push("pad 1.0.0 B")
    wait(2s)
    ask_for_poll()
    expect error_has("malformed")
    expect reaches_log_end(1m) and Peers.asked_at[9] - Peers.asked_at[8] >= 32s
  })
}

test "a request is served if a poll's old answer is saved after the database comes back" {
  set_time_limit(120s)
  with_hourly_polls(() => {
    Peers.delay_ms = 3000
    ask_for_poll()
    expect becomes_true(10s, () => Peers.asked_at.size == 5)
    set_peer("sql", :down)
    Peers.entries.push("pad 1.0.0 B")
    wait(each(5s, 1m))  // The second outlasts the lease.
    set_peer("sql", :ok)
    expect becomes_true(10s, () => ann().post("/poll", "").status() == 202)
    expect reaches_log_end(1m)
  })
}

test "a request is served if it comes while an empty batch is being saved" {
  with_hourly_polls(() => {
    while_locked("select next_position from log_cursor for update", 10s, () => {
      ask_for_poll()
      wait(5s)
      expect Peers.asked_at.size == 5
      Peers.entries.push("pad 1.0.0 B")
      asked = Clock.monotonic()
      ask_for_poll()
      expect Clock.monotonic() - asked < 1s
    })

    expect reaches_log_end(10s) and last_error() is none
    expect_requests_apart(1s)
  })
}

// ## Requests that race or fail

// Returns how long the log was at the latest request that got 202, or else `promised`.
fn grow_and_ask(size: Int, promised: Int) -> Int {
  Peers.entries = copy story[..size]
  if ann().post("/poll", "").end is :status(202) { size } else { promised }
}

test "whatever fails, a request that got 202 is served, and the same entries are flagged" {
  set_time_limit(5m)
  Peers.entries = copy story[..2]
  with_server([reviewers, "POLL_INTERVAL=1h", "LOG_REQUESTS_PER_MINUTE=600"], () => {
    wait(3s)
    expect decide(ann(), [1], "open", "confirmed").status() == 200
    Peers.delay_ms = 1000

    // The first request brings the poll forward, and the second comes during its last reply.
    promised = simulate(() => {
      first = grow_and_ask(2, 2)
      wait(1800ms)
      second = grow_and_ask(story.size, first)
      wait(1s)
      second
    })

    Peers.delay_ms = 0
    expect next_caught_up_at(10m) is some(position) and position >= promised

    // A reviewer who had no answer can safely ask again.
    ask_for_poll()
    expect reaches_log_end(10m)
    expect saved_findings() == story_findings and queued_jobs() == 1
    expect saved_decisions() == ["1 open confirmed ann"]
    expect_requests_apart(100ms)
  })
}

test "reviewers who ask at the same time all get 202, and leave one job" {
  set_time_limit(120s)
  is_under_way = each(true, false)
  with_hourly_polls(() => {
    Peers.delay_ms = 1000
    if is_under_way {
      ask_for_poll()
      expect becomes_true(5s, () => Peers.asked_at.size == 5)
    }

    Peers.entries.push("pad 1.0.0 B")
    replies = simulate(only: [], () => {
      tasks.map_index(4, at => (if at % 2 == 0 { ann() } else { bob() }).post("/poll", ""))
    })

    expect replies.all(reply => reply.status() == 202) and queued_jobs() == 1
    expect next_caught_up_at(10s) == some(2) and saved_findings() == ["1 changed_digest 0"]
    expect_requests_apart(1s)
  })
}
