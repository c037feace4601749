// The gap between requests to the log, through restarts, outages and clocks that disagree.
import server/db
import server/scenarios { Peers, becomes_true, kill, set_peer, start, wait }
import server/test_db
import ../main { with_clocks_apart, with_hourly_polls, with_server }
import ./helpers/clients { ask_for_poll, next_position, reviewers }
import ./helpers/fake_log { FakeLog, expect_requests_apart, story }

with scenarios, Peers = FakeLog {}

test "the request limit holds through failures and restarts" {
  Peers.entries = story
  Peers.breaks_after = 1
  with_server(["LOG_REQUESTS_PER_MINUTE=6", "BATCH_SIZE=2", "POLL_INTERVAL=1s"], () => {
    for _ in 0..8 {
      wait(7s)
      kill()
      start([])
    }

    expect Peers.asked_at.size >= 4
    expect_requests_apart(10s)
  })
}

test "the request limit holds if the server stops in the middle of a request" {
  Peers.delay_ms = 25_000
  with_server(["LOG_REQUESTS_PER_MINUTE=1"], () => {
    wait(each(2s, 20s))
    if each(true, false) { kill() } else { scenarios.send_sigterm() }
    start([])
    expect becomes_true(5m, () => Peers.asked_at.size == 2)
    expect Peers.asked_at[1] - Peers.asked_at[0] >= 1m
  })
}

test "the request limit holds wherever a poll of three requests is stopped" {
  set_time_limit(120s)
  Peers.entries = story
  Peers.page_limit = 1
  stops_after = each(2, 3, 4)
  per_minute = each(1, 6)
  gap = 1m / per_minute
  with_server(["LOG_REQUESTS_PER_MINUTE={per_minute}"], () => {
    expect becomes_true(gap * 4, () => Peers.asked_at.size == stops_after)
    if each(true, false) { kill() } else { scenarios.send_sigterm() }
    start([])
    expect becomes_true(1m + gap * 6, () => next_position() >= 2)
    expect_requests_apart(gap)
  })
}

// The restart stands for another copy, which doesn't know when this one asked.
test "the request limit holds if a poll goes on without the database, and is then taken over" {
  set_time_limit(120s)
  Peers.entries = story
  Peers.page_limit = 1
  Peers.delay_ms = each(0, 9000, 25_000)
  per_minute = each(1, 6)
  gap = 1m / per_minute
  with_server(["LOG_REQUESTS_PER_MINUTE={per_minute}"], () => {
    lost_after = each(2, 3)
    expect becomes_true(3m, () => Peers.asked_at.size == lost_after)
    set_peer("sql", :down)
    last = each(lost_after + 1..5)
    _ = becomes_true(3m, () => Peers.asked_at.size == last)
    kill()
    set_peer("sql", :ok)
    start([])
    asked = Peers.asked_at.size
    expect becomes_true(4m, () => Peers.asked_at.size > asked)
    expect_requests_apart(gap)
  })
}

// ## The database's clock

test "the request limit holds through a restart if the database's clock is 10 seconds ahead" {
  with_clocks_apart(10s, ["LOG_REQUESTS_PER_MINUTE=2", "POLL_INTERVAL=1s"], () => {
    expect becomes_true(5s, () => Peers.asked_at.size == 1)
    scenarios.send_sigterm()
    start([])
    expect becomes_true(2m, () => Peers.asked_at.size == 2)
    expect Peers.asked_at[1] - Peers.asked_at[0] >= 30s
  })
}

test "every wait between requests is as long as it should be, whatever the database's clock says" {
  set_time_limit(120s)
  expected = each(30s, 2m, 10m)  // These are after a page of entries, an empty one and a refusal.
  if expected == 30s { Peers.entries = story }
  if expected == 10m { Peers.retry_after = "600" }
  with_clocks_apart(
    each(-1h, -10s, 10s, 1h),
    ["LOG_REQUESTS_PER_MINUTE=2", "POLL_INTERVAL=2m"],
    () => {
      wait(2s)
      kill()  // The next process doesn't know when this one asked.
      start([])
      wait(expected, jumps: 10)
      expect becomes_true(5s, () => Peers.asked_at.size == 2)
      expect expected <= Peers.asked_at[1] - Peers.asked_at[0] <= expected + 5s
    },
  )
}

// ## A poll that a reviewer asked for

test "a requested poll waits for just what's left of the gap, whatever the database's clock says" {
  set_time_limit(120s)
  settings = [reviewers[..], "POLL_INTERVAL=1h", "LOG_REQUESTS_PER_MINUTE=2"]
  with_clocks_apart(each(-1h, 0s, 1h), settings, () => {
    asked_after = each(10s, 40s)
    wait(asked_after)
    kill()  // The next process doesn't know when this one asked.
    start([])

    // Asking again and again neither hurries the poll nor puts it off.
    expect becomes_true(1m, () => {
      if Peers.asked_at.size == 1 { ask_for_poll() }
      Peers.asked_at.size > 1
    })

    expected = max(30s, asked_after)
    expect expected <= Peers.asked_at[1] - Peers.asked_at[0] <= expected + 2s
  })
}

test "the gap counts from the last poll, even if the job's transaction began before that" {
  with_hourly_polls(["LOG_REQUESTS_PER_MINUTE=2"], () => {
    with db.Pool = db.new_pool(), db.Db = test_db.of_scene() {
      _ = db.execute(db.unchecked("update st_call set added = added - 60000"))
    }

    kill()
    start([])
    ask_for_poll()
    expect becomes_true(30s, () => Peers.asked_at.size == 4)
    expect_requests_apart(30s)
  })
}
