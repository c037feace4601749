// When the status says that polling has stalled, and when it doesn't.
import sql
import server/scenarios { Peers, consistently, kill, start, wait }
import ../main { with_hourly_polls, with_server }
import ./helpers/clients {
  ask_for_poll, auditor, caught_up_at, error_has, last_error, next_position, polled_at,
  reaches_log_end,
}
import ./helpers/fake_log { FakeLog, story }
import ./helpers/tables { saved_findings, while_locked }

with scenarios, Peers = FakeLog {}

test "a lock on the cursor shows as stalled, until it's released" {
  set_time_limit(120s)
  Peers.entries = ["pad 1.0 A"]
  with_server(["POLL_INTERVAL=1s"], () => {
    expect reaches_log_end(5s)
    while_locked("select next_position from log_cursor for update", 3m + 5s, () => {
      Peers.entries.push("pad 1.0 B")
      wait(3m)
      expect error_has("stalled") and next_position() == 1
    })

    expect reaches_log_end(1m)
    expect last_error() is none and saved_findings() == ["1 changed_digest 0"]
  })
}

fn prompt_status() -> Text {
  asked = Clock.monotonic()
  status = auditor().get("/status")
  expect status.status() == 200 and Clock.monotonic() - asked < 1s
  status.body
}

test "whatever blocks a poll, the status promptly says so from 2 minutes after it was due" {
  set_time_limit(120s)
  locks: [Sql; 6] = [
    "select next_position from log_cursor for update",
    "lock table log_cursor",
    "lock table last_entry",
    "lock table version_history",
    "lock table finding",
    "select key from st_call for update",
  ]

  lock = locks[each(0..locks.size)]
  Peers.entries = ["pad 1.0 A"]
  with_server(["POLL_INTERVAL=30s"], () => {
    wait(5s)  // The next poll is due in 25 to 30 seconds.
    healthy = prompt_status()
    expect next_position() == 1 and last_error() is none
    while_locked(lock, 4m, () => {
      Peers.entries.push("pad 1.0 B")
      wait(25s + 2m - 1s)
      expect prompt_status() == healthy
      wait(7s)
      expect prompt_status().contains("stalled") and caught_up_at() is none
      if each(true, false) {
        kill()
        start([])
      }

      wait(1m)
      expect prompt_status().contains("stalled") and next_position() == 1
    })

    expect reaches_log_end(1m)
    expect last_error() is none and saved_findings() == ["1 changed_digest 0"]
  })
}

test "whatever blocks a poll, a request is answered, and it stalls 2 minutes after the first" {
  set_time_limit(120s)
  locks: [Sql; 2] = ["select next_position from log_cursor for update", "lock table log_cursor"]
  with_hourly_polls(() => {
    wait(10m, jumps: 10)
    Peers.entries.push("pad 1.0.0 B")
    while_locked(locks[each(0..locks.size)], 2m + 10s, () => {
      began = Clock.monotonic()
      for waited in [0s, 20s, 1m + 58s, 2m + 2s] {
        wait(began + waited - Clock.monotonic())
        ask_for_poll()
        expect Clock.monotonic() - began < waited + 1s
        expect if waited < 2m { last_error() is none } else { error_has("stalled") }
      }
    })

    expect reaches_log_end(1m) and saved_findings() == ["1 changed_digest 0"]
  })
}

test "a long interval isn't a stall" {
  set_time_limit(120s)
  Peers.entries = ["pad 1.0 A"]
  with_server(["POLL_INTERVAL=1h"], () => {
    wait(5s)
    earlier_poll = polled_at()
    wait(59m, jumps: 10)
    expect consistently(70s, () => last_error() is none)
    expect polled_at() != earlier_poll
  })
}

test "a long backlog isn't a stall, even in short pages at the lowest request limit" {
  set_time_limit(120s)
  Peers.entries = story
  Peers.page_limit = each(1, 2)
  Peers.delay_ms = 2000
  with_server(["LOG_REQUESTS_PER_MINUTE=1"], () => {
    for _ in 0..200 {
      wait(2s)
      expect last_error() is none
    }

    expect 3 <= next_position()
  })
}

test "another error is shown in place of a stall" {
  Peers.breaks_after = 0
  with_server(() => {
    wait(3m)
    expect error_has("malformed") and not error_has("stalled")
  })
}
