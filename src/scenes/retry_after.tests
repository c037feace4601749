// Waiting for as long as the log's Retry-After asks.
import server/scenarios { FakeResponse, Peers, becomes_true, kill, start, wait }
import ../main { with_hourly_polls, with_server }
import ./helpers/clients {
  ask_for_poll, auditor, caught_up_at, error_has, last_error, next_caught_up_at, next_position,
  reaches_log_end, reviewers,
}
import ./helpers/fake_log { FakeLog, story }

with scenarios, Peers = FakeLog {}

test "the log's Retry-After is obeyed, even after a restart" {
  Peers.entries = story
  pause = each(90s, 1h)  // The second is longer than any of the queue's own waits.
  Peers.retry_after = "{pause.seconds()}"
  with_server(() => {
    wait(5s)
    expect auditor()
      .get("/status")
      .text_at("last_error")
      .contains(if pause == 1h { "pause" } else { "busy" })
    Peers.retry_after = none
    kill()
    start([])
    wait(pause - 1m, jumps: 10)
    expect reaches_log_end(10m)
    expect Peers.asked_at[1] - Peers.asked_at[0] >= pause
  })
}

test "a Retry-After of more than a day holds polling up for just a day" {
  set_time_limit(120s)
  Peers.entries = story
  Peers.retry_after = copy each("86401", "99999999999999999999999", "Fri, 01 Jan 2100 00:00:00 GMT")
  with_server(() => {
    wait(5s)
    Peers.retry_after = none
    if each(true, false) {
      kill()
      start([])
    }

    wait(24h - 1m, jumps: 10)
    expect reaches_log_end(2m)
    expect 24h <= Peers.asked_at[1] - Peers.asked_at[0] <= 24h + 5s
  })
}

test "a Retry-After that's shorter than the request limit's gap doesn't replace it" {
  Peers.retry_after = copy each("0", "1", "soon")
  with_server(["LOG_REQUESTS_PER_MINUTE=2"], () => {
    wait(2s)
    kill()  // The next process doesn't know when this one asked.
    start([])
    expect becomes_true(2m, () => Peers.asked_at.size == 2)
    expect Peers.asked_at[1] - Peers.asked_at[0] >= 30s
  })
}

test "a request doesn't cut short the log's Retry-After" {
  set_time_limit(120s)
  with_hourly_polls(() => {
    pause = each(90s, 10m)  // The queue keeps to the first, and the second is a job's own wait.
    Peers.retry_after = "{pause.seconds()}"
    Peers.entries.push("pad 1.0.0 B")
    ask_for_poll()
    wait(5s)
    Peers.retry_after = none
    why = last_error()
    kill()
    start([])
    ask_for_poll()
    expect why is not none and last_error() == why
    wait(pause - 10s, jumps: 10)
    expect reaches_log_end(1m)
    expect Peers.asked_at[4] - Peers.asked_at[3] >= pause
  })
}

test "a redirect isn't followed, and its Retry-After is ignored" {
  Peers.entries = ["pad 1.0.0 A"]
  Peers.scripted[0] = FakeResponse {
    status: 302,
    headers: [("location", "/entries?start=77&limit=1"), ("retry-after", "3600")],
  }

  with_server(["POLL_INTERVAL=1h"], () => {
    expect becomes_true(5s, () => error_has("302"))
    expect next_caught_up_at(10s) == some(1)
    expect Peers.asked_at[1] - Peers.asked_at[0] <= 5s and Peers.asked_for[1] == "start=0&limit=250"
    expect not Peers.asked_for.any(query => query.contains("start=77"))
  })
}

// ## An error reply that's cut off

fn cut_off_error(status: Int, retry_after: Duration) -> FakeResponse {
  headers: List<(Text, Text)> = [
    ("retry-after", "{retry_after.seconds()}"),
    ("content-length", "100"),
    ("connection", "close"),
  ]

  FakeResponse { status, headers, body: "slow" }
}

test "a cut-off reply's Retry-After is obeyed, even after a restart and a request for a poll" {
  set_time_limit(120s)
  (earlier, status) = each((2, 429), (2, 500), (0, 403))
  Peers.entries = ["pad 1.0.0 A"]
  Peers.scripted[earlier] = cut_off_error(status, 1h)
  with_server([reviewers, "POLL_INTERVAL=1h"], () => {
    wait(10s)
    expect error_has("pause")
    expect next_position() == min(earlier, 1) and caught_up_at() is none
    kill()
    start([])
    ask_for_poll()
    wait(59m, jumps: 20)
    expect becomes_true(2m, () => Peers.asked_at.size > earlier + 1)
    expect Peers.asked_at[earlier + 1] - Peers.asked_at[earlier] >= 1h
  })
}

test "a cut-off reply's Retry-After is obeyed if it's short enough for the queue to keep" {
  set_time_limit(120s)
  earlier = each(0, 2)
  Peers.entries = ["pad 1.0.0 A"]
  Peers.scripted[earlier] = cut_off_error(each(403, 429, 500), 90s)
  with_server(() => {
    wait(5s)
    kill()
    start([])
    expect becomes_true(3m, () => Peers.asked_at.size > earlier + 1)
    expect Peers.asked_at[earlier + 1] - Peers.asked_at[earlier] >= 90s
  })
}
