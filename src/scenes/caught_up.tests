// When the status says `caught_up`, so that it's safe to fetch the sheet.
import server/scenarios { FakeResponse, Peers, becomes_true, consistently, kill, start, wait }
import ../main { with_server }
import ../sample_log
import ./helpers/clients {
  ann, ask_for_poll, bob, caught_up_at, cells, downloaded_rows, last_error, next_caught_up_at,
  reaches_log_end, reviewers,
}
import ./helpers/fake_log { FakeLog, answer_next, busy_for }
import ./helpers/tables { saved_findings }

with scenarios, Peers = FakeLog {}

test "the status is caught up from a poll that finds nothing new, until one finds more or fails" {
  set_time_limit(120s)
  Peers.delay_ms = 2000
  with_server(["POLL_INTERVAL=1s"], () => {
    expect caught_up_at() is none
    expect next_caught_up_at(5s) == some(0)
    expect consistently(10s, () => caught_up_at() == some(0))

    Peers.entries = ["pad 1.0.0 A"]
    expect reaches_log_end(10s) and consistently(4s, () => caught_up_at() is none)
    expect next_caught_up_at(5s) == some(1)
    kill()
    start([])
    expect consistently(40s, () => caught_up_at() == some(1))

    match each(0..3) {
      0 => answer_next(FakeResponse { status: 500 })
      1 => answer_next(busy_for(6m))
      else => Peers.entries = ["pad 1.0.0 B"]
    }

    expect becomes_true(10s, () => last_error() is not none) and caught_up_at() is none
    Peers.entries = ["pad 1.0.0 A"]
    wait(6m, jumps: 10)
    expect next_caught_up_at(20s) == some(1)
  })
}

test "a log that grows during every poll is never shown as caught up" {
  Peers.entries = ["?"]
  with_server(() => {
    expect consistently(10s, () => {
      Peers.entries.push("?")
      caught_up_at() is none
    })
  })
}

// ## After a request for a poll

test "a sheet that's fetched once the status is caught up has a swap at the end of a backlog" {
  set_time_limit(120s)
  with_server([reviewers, "POLL_INTERVAL=1h"], () => {
    expect next_caught_up_at(5s) == some(0)
    for patch in 0..3000 { Peers.entries.push("ink 1.0.{patch} C") }
    Peers.entries.push("ink 1.0.7 D")
    wait(10s)
    expect caught_up_at() == some(0)

    ask_for_poll()
    expect next_caught_up_at(1m) == some(3001)
    expect cells(downloaded_rows(), [0, 2, 5]) == ["changed_digest 3000 7"]
  })
}

test "an empty page from before a request doesn't show the audit as caught up" {
  Peers.entries = ["pad 1.0.0 A"]
  Peers.scripted[2] = FakeResponse { body: sample_log.page([], 1, 1), delay_ms: 5000 }
  with_server([reviewers, "POLL_INTERVAL=1h"], () => {
    expect becomes_true(5s, () => Peers.asked_at.size == 3)
    Peers.entries.push("pad 1.0.0 B")
    ask_for_poll()
    expect next_caught_up_at(1m) == some(2) and saved_findings() == ["1 changed_digest 0"]
  })
}

// With the short interval, there's no wait for a request to cut short.
test "wherever a request falls, the status isn't caught up until the log has been examined" {
  set_time_limit(5m)
  Peers.entries = ["pad 1.0.0 A"]
  Peers.delay_ms = 1000
  interval = each("1s", "6s")
  with_server([reviewers, "POLL_INTERVAL={interval}", "LOG_REQUESTS_PER_MINUTE=30"], () => {
    expect next_caught_up_at(20s) == some(1)
    wait(700ms * each(0..15))
    Peers.entries.push("pad 1.0.0 B")
    ask_for_poll()
    expect caught_up_at() is none
    if each(true, false) {
      scenarios.send_sigterm()
      start([])
    }

    expect next_caught_up_at(1m) == some(2) and saved_findings() == ["1 changed_digest 0"]
  })
}

test "a request that comes between polls is served by just the next one" {
  set_time_limit(120s)
  Peers.entries = ["pad 1.0.0 A"]
  with_server([reviewers, "POLL_INTERVAL={each("1s", "1h")}", "LOG_REQUESTS_PER_MINUTE=6"], () => {
    expect next_caught_up_at(30s) == some(1)
    for _ in 0..2 {
      asked = Peers.asked_at.size
      for client in [ann(), bob()] { ask_for_poll(client) }
      expect next_caught_up_at(1m) == some(1) and Peers.asked_at.size == asked + 2
    }
  })
}
