// Reading the log to its end, a batch at a time, whatever gets in the way.
import server/scenarios {
  FakeResponse, Peers, becomes_true, consistently, kill, set_peer, start, wait,
}
import ../main { with_server }
import ../sample_log
import ./helpers/clients { auditor, last_error, next_caught_up_at, next_position, reaches_log_end }
import ./helpers/fake_log { FakeLog, story, story_findings }
import ./helpers/tables { queued_jobs, saved_findings }

with scenarios, Peers = FakeLog {}

test "a new audit starts at position 0" {
  with_server(() => { expect auditor().get("/status").int_at("next_position") == 0 })
}

test "the log is read to its end without waiting for the interval, even in short pages" {
  Peers.entries = story
  Peers.page_limit = 2
  with_server(() => {
    expect reaches_log_end(10s)
    expect saved_findings() == story_findings
  })
}

test "once it has caught up, it polls at the interval" {
  with_server(["POLL_INTERVAL=20s"], () => {
    wait(5s)
    Peers.entries = story
    expect consistently(10s, () => Peers.asked_at.size == 1)
    expect reaches_log_end(10s)
  })
}

test "a new interval applies once the poll that's already queued has run" {
  with_server(["POLL_INTERVAL=40s"], () => {
    expect next_caught_up_at(5s) == some(0)
    start(["POLL_INTERVAL=5s"])
    expect becomes_true(1m, () => Peers.asked_at.size == 3)
    expect 40s <= Peers.asked_at[1] - Peers.asked_at[0] <= 42s
    expect 5s <= Peers.asked_at[2] - Peers.asked_at[1] <= 7s
  })
}

test "a restart resumes at the cursor, with what earlier entries established" {
  Peers.entries = story
  with_server(["BATCH_SIZE=2"], () => {
    expect becomes_true(5s, () => next_position() == 2)
    kill()
    start([])
    expect reaches_log_end(30s)
    expect saved_findings() == story_findings and queued_jobs() == 1
  })
}

// ## Small pages

test "a log that has one entry in a page, or is asked for one, is audited to its end" {
  Peers.entries = ["pad 1.0 A", `"kind":"note"`, "pad 0.9 B"]
  has_short_pages = each(true, false)
  if has_short_pages { Peers.page_limit = 1 }
  with_server(["BATCH_SIZE={if has_short_pages { 500 } else { 1 }}"], () => {
    expect consistently(20s, () => last_error() is none)
    expect next_position() == 3 and saved_findings() == ["1 unreadable", "2 regression 0"]
  })
}

test "a log that can only send one entry at a time is audited to its end" {
  Peers.entries = story
  Peers.breaks_after = 1
  with_server(["BATCH_SIZE={each(1, 4)}"], () => {
    expect reaches_log_end(1m)
    expect saved_findings() == story_findings
  })
}

test "if large pages keep breaking off, it gets through in smaller ones" {
  Peers.entries = story
  Peers.breaks_after = 3
  with_server(["BATCH_SIZE=10"], () => {
    expect reaches_log_end(30s)
    expect saved_findings() == story_findings
  })
}

test "reading the last entry again costs few requests, and a large batch no higher limit" {
  set_time_limit(120s)
  batch_size = each(1, 2, 19, 20, 100)
  Peers.entries = List.filled(batch_size * 10, "?")
  Peers.breaks_after = max(batch_size, 20)
  with_server(["BATCH_SIZE={batch_size}"], () => {
    expect reaches_log_end(30s)
    expect Peers.asked_at.size == if batch_size < 20 { 10 } else { 11 }
  })
}

// ## Failures

test "the status says why polling is held up, until it recovers" {
  Peers.entries = story
  with_server(() => {
    set_peer("log", each(:status(500), :status(404), :down, :drop, :stall))
    Peers.entries.push("a 2 x")
    expect becomes_true(2m, () => auditor().get("/status").json_at("last_error") != "null")
    expect next_position() < Peers.entries.size

    set_peer("log", :ok)
    expect reaches_log_end(2m)
    expect auditor().get("/status").json_at("last_error") == "null"
    expect saved_findings() == story_findings
  })
}

test "a reply may take 28 seconds, but not 32" {
  Peers.entries = ["pad 1.0.0 A"]
  page = sample_log.page(Peers.entries, 0, 1)
  Peers.scripted[0] = FakeResponse { body: page, delay_ms: 32_000 }
  Peers.scripted[1] = FakeResponse { body: page, delay_ms: 28_000 }
  with_server(["POLL_INTERVAL=1h"], () => {
    expect becomes_true(35s, () => last_error() is not none)
    expect 29s <= Clock.now() - Peers.asked_at[0] <= 31s and next_position() == 0

    expect reaches_log_end(35s) and Clock.now() - Peers.asked_at[1] >= 28s
    expect Peers.asked_for[..2] == ["start=0&limit=500", "start=0&limit=250"]
  })
}

test "retries wait twice as long each time, up to 5 minutes" {
  set_time_limit(120s)
  Peers.breaks_after = 0
  with_server(["LOG_REQUESTS_PER_MINUTE=1"], () => {
    expect becomes_true(30m, () => Peers.asked_at.size == 6)
    for i, least in [1m, 2m, 4m, 5m, 5m] {
      expect least <= Peers.asked_at[i + 1] - Peers.asked_at[i] <= least + 2s
    }
  })
}

test "polling outlasts an outage of a week" {
  Peers.entries = story
  Peers.breaks_after = 0
  with_server(() => {
    wait(5s)
    wait(scenarios.day * 7, jumps: 5)
    Peers.breaks_after = 1000
    expect reaches_log_end(10m)
  })
}

test "a batch that would take over 30 seconds to save doesn't stop the audit" {
  Peers.entries = List.filled_by(100, at => "a 1.{at} x")
  with_server(() => {
    set_peer("sql", :slow(200ms))
    wait(2m)
    expect next_position() == 100
  })
}

test "however slow the database and large the batch, the audit gets through with every finding" {
  set_time_limit(120s)
  var expected = List<Text>()
  for package in 0..15 {
    at = Peers.entries.size
    for entry in story { Peers.entries.push("{package}{entry}") }
    Peers.entries.push("?")
    expected.append([
      "{at + 1} regression {at}",
      "{at + 2} changed_digest {at}",
      "{at + 5} changed_digest {at + 1}",
      "{at + 6} unreadable",
    ])
  }

  delay = each(20ms, 200ms, 1s)
  with_server(["BATCH_SIZE={each(25, 1000)}"], () => {
    set_peer("sql", :slow(delay))
    wait(10s + delay * 500)
    expect next_position() == Peers.entries.size
    set_peer("sql", :ok)
    expect saved_findings() == expected and queued_jobs() == 1
  })
}

// This runs many times, each with another crash, lost reply or outage of the log or the database.
test "whatever fails, each position is examined once" {
  set_time_limit(5m)
  with_server(["BATCH_SIZE=3", "POLL_INTERVAL=2s"], () => {
    simulate(() => {
      Peers.entries = story
      wait(5s)
    })

    expect reaches_log_end(10m)
    expect saved_findings() == story_findings and queued_jobs() == 1
  })
}
