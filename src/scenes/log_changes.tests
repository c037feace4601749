// A log that loses or changes an entry which was examined.
import server/scenarios {
  FakeResponse, Peers, becomes_true, consistently, kill, set_peer, start, wait,
}
import ../main { with_server }
import ./helpers/clients {
  auditor, caught_up_at, cells, downloaded_rows, error_has, last_error, latest_change,
  next_caught_up_at, next_position, polled_at, reaches_log_end, reports_change_at,
}
import ./helpers/fake_log { FakeLog, answer_next, busy_for, honest_log, story, story_findings }
import ./helpers/tables { saved_findings, while_locked }

with scenarios, Peers = FakeLog {}

// ## Noticing a change

test "a log that's cut short and grows again stops the audit, until it has the entry again" {
  set_time_limit(120s)
  Peers.entries = ["pad 1.0 A", "pad 2.0 B", "pad 3.0 C"]
  with_server(["POLL_INTERVAL=10s"], () => {
    wait(5s)
    expect next_position() == 3 and last_error() is none and saved_findings().is_empty()
    last_good_poll = polled_at()

    Peers.entries.truncate(2)
    wait(10s)
    expect reports_change_at(2) and next_position() == 3

    kill()
    Peers.entries.append(["pad 1.0 X", "pad 4.0 D"])
    asked = Peers.asked_at.size
    start([])
    expect consistently(1m, () => reports_change_at(2) and next_position() == 3)
    expect Peers.asked_at.size > asked and polled_at() == last_good_poll
    expect saved_findings().is_empty()

    Peers.entries[2] =
      `"digest": "C", "mirror":"b","version":"3.0","package":"pad","kind":"publish"`
    Peers.entries.push("pad 2.0 Y")
    expect reaches_log_end(5m)
    expect last_error() is none and saved_findings() == ["4 changed_digest 1"]

    Peers.entries[4] = "pad 2.0.0 Y"
    expect becomes_true(20s, () => reports_change_at(4))
    Peers.entries[4] = "pad 2.0 Y"
    expect becomes_true(20s, () => last_error() is none)
    expect next_position() == 5 and saved_findings() == ["4 changed_digest 1"]
  })
}

test "the audit goes on from its last entry exactly when the log still has it" {
  set_time_limit(120s)

  // The entries in a group are the same, and differ from those in every other.
  groups: List<List<Text>> = [
    ["a 1.0 x", `"by":"ann", "digest" : "\u0078","version":"1.0","package":"a","kind":"publish"`],
    ["A 1.0 x"],
    ["a 1.0.0 x"],
    ["a 1.0 X"],
    ["a 1.0", `"kind":"yank","package":"a","version":"1.0","digest":"x"`],
    ["b 1.0"],
    ["a 1.0+b"],
    ["?", "a nightly x"],
  ]

  was = each(0, 4, 7)
  now = each(0..groups.size)
  Peers.entries = ["z 1 x", groups[was][0]]
  Peers.page_limit = each(1, 1000)
  with_server(["POLL_INTERVAL=1s", "LOG_REQUESTS_PER_MINUTE=600"], () => {
    expect reaches_log_end(10s)
    var findings = saved_findings()
    Peers.entries = ["z 1 x", groups[now][groups[now].size - 1], "z 1 y"]
    wait(5s)
    if was == now {
      findings.push("2 changed_digest 0")
      expect next_position() == 3 and last_error() is none
    } else {
      expect next_position() == 2 and reports_change_at(1)
    }

    expect saved_findings() == findings
  })
}

// Each of these would be a finding if it were examined.
const forged_log: List<Text> = ["?", "?", "?", "?"]

test "between whichever requests the log is replaced, nothing of the new one is examined" {
  set_time_limit(120s)
  Peers.entries = honest_log
  Peers.page_limit = each(1, 2, 1000)
  Peers.replacement = copy forged_log[..each(0, 4)]
  Peers.replaced_after = each(1..7)
  with_server(["POLL_INTERVAL=1s"], () => {
    wait(20s)
    expect saved_findings().is_empty() and reports_change_at(next_position() - 1)
  })
}

test "between whichever requests the log is put back, nothing of the other one is examined" {
  set_time_limit(120s)
  Peers.entries = copy honest_log[..1]
  Peers.page_limit = each(1, 1000)
  with_server(["POLL_INTERVAL=10s"], () => {
    wait(5s)
    Peers.entries = forged_log
    Peers.replacement = honest_log
    Peers.replaced_after = Peers.asked_at.size + each(1..5)
    wait(1m)
    expect next_position() == 3 and last_error() is none and saved_findings().is_empty()
  })
}

test "a log that only grows has the same findings and no error, however it's paged" {
  set_time_limit(120s)
  Peers.page_limit = each(1, 2, 1000)
  settings = ["BATCH_SIZE={each(1, 2, 20)}", "POLL_INTERVAL=1s", "LOG_REQUESTS_PER_MINUTE=600"]
  with_server(settings.map(setting => setting[..]), () => {
    for size in [1, 2, 5, 6] {
      Peers.entries = copy story[..size]
      expect consistently(4s, () => last_error() is none)
      scenarios.send_sigterm()
      start([])
    }

    expect next_position() == 6 and saved_findings() == story_findings
  })
}

test "a change before the last entry goes unnoticed, and what was first examined still counts" {
  Peers.entries = ["pad 1.0.0 A", "ink 1.0.0 C"]
  with_server(["POLL_INTERVAL=1s"], () => {
    expect next_caught_up_at(5s) == some(2)
    Peers.entries = ["pad 1.0.0 B", "ink 1.0.0 C", "pad 1.0.0 B"]
    expect becomes_true(10s, () => caught_up_at() == some(3)) and latest_change() is none
    expect cells(downloaded_rows(), [0, 2, 4, 5, 7]) == ["changed_digest 2 B 0 A"]
  })
}

// ## The evidence of a change

test "a later failure or pause doesn't hide that the log has changed" {
  set_time_limit(120s)
  Peers.entries = ["pad 1.0.0 A", "pad 2.0.0 C"]
  with_server(["POLL_INTERVAL=1s"], () => {
    expect reaches_log_end(5s)
    Peers.entries.truncate(1)
    expect becomes_true(5s, () => last_error() == some("the log has changed at position 1"))

    answer_next(FakeResponse { status: 500 })
    expect becomes_true(5s, () => error_has("500")) and reports_change_at(1)
    answer_next(busy_for(24h))
    expect becomes_true(10s, () => error_has("pause")) and reports_change_at(1)

    asked = Peers.asked_at.size
    kill()
    start([])
    wait(2m)
    expect error_has("pause") and reports_change_at(1) and Peers.asked_at.size == asked
  })
}

test "a later stall is shown beside a change to the log" {
  set_time_limit(120s)
  Peers.entries = ["pad 1.0.0 A"]
  with_server(["POLL_INTERVAL=1s"], () => {
    expect reaches_log_end(5s)
    Peers.entries = []
    expect becomes_true(5s, () => reports_change_at(0))
    while_locked("lock table log_cursor", 3m, () => {
      wait(2m + 50s)
      expect error_has("stalled") and reports_change_at(0)
    })
  })
}

test "a change that's undone leaves its position and time in the status" {
  set_time_limit(120s)
  Peers.entries = ["pad 1.0.0 A"]
  with_server(["POLL_INTERVAL=1s"], () => {
    expect next_caught_up_at(5s) == some(1) and latest_change() is none
    answer_next(FakeResponse { status: 500 })
    expect becomes_true(5s, () => error_has("500")) and becomes_true(5s, () => last_error() is none)
    expect latest_change() is none

    changed_after = Clock.now()
    Peers.entries = ["pad 1.0.0 B"]
    expect becomes_true(5s, () => reports_change_at(0))
    expect latest_change() is some((0, at)) and changed_after <= at <= Clock.now()
    expect caught_up_at() is none

    Peers.entries = ["pad 1.0.0 A", "pad 2.0.0 C"]
    expect next_caught_up_at(10s) == some(2) and saved_findings().is_empty()
    some((0, first_at)) = latest_change() else panic("the change is still shown")
    kill()
    start([])
    wait(30s)
    expect latest_change() == some((0, first_at)) and last_error() is none

    Peers.entries.truncate(1)
    expect becomes_true(5s, () => reports_change_at(1))
    some((1, second_at)) = latest_change() else panic("the new change is shown")
    expect second_at > first_at

    // Each retry finds it again.
    expect becomes_true(5s, () => latest_change() is some((1, at)) and at > second_at)
  })
}

type Event = mended | refusal | bad_page | pause | restart | stall

fn Event.happen(self) {
  match self {
    :mended => Peers.entries = honest_log + ["a 4 x"]
    :refusal => answer_next(FakeResponse { status: 404 })
    :bad_page =>
      answer_next(FakeResponse { body: `{"entries":"the log has changed at position 2"}` })
    :pause => answer_next(busy_for(6m))
    :restart => {
      kill()
      start([])
    }
    :stall => while_locked("lock table log_cursor", 3m, () => wait(2m + 50s, jumps: 5))
  }
}

test "whatever happens next, the status shows a change exactly if there was one" {
  set_time_limit(5m)
  Peers.entries = honest_log
  with_server(["POLL_INTERVAL=5s"], () => {
    wait(3s)
    last_good_poll = polled_at()
    has_changed = each(true, false)
    if has_changed {
      Peers.entries[2] = "a 3 y"
      expect becomes_true(10s, () => reports_change_at(2))
    }

    for _ in 0..2 {
      each(Event.all).happen()
      for _ in 0..4 {
        status = auditor().get("/status")
        is_unmended = has_changed and status.text_at("polled_at") == last_good_poll
        expect status.json_at("last_error").count("the log has changed at position 2")
          == if is_unmended { 1 } else { 0 }
        expect latest_change().map(change => change.0) == if has_changed { some(2) } else { none }
        wait(2s)
      }
    }
  })
}

test "whatever fails, a change that the status has shown is still there once it's undone" {
  set_time_limit(5m)
  Peers.entries = honest_log
  with_server(["POLL_INTERVAL=4s"], () => {
    wait(6s)
    seen = simulate(() => {
      Peers.entries[2] = "a 3 y"
      wait(1s)
      auditor().get("/status")
    })

    Peers.entries = honest_log + ["a 4 x"]
    expect reaches_log_end(10m) and last_error() is none
    if seen.end is :status(200) and seen.contains("the log has changed") {
      expect latest_change() is some((2, _))
    }
  })
}

test "a change is kept even if the database is down when it's found, and it's then undone" {
  Peers.entries = honest_log
  with_server(["POLL_INTERVAL=5s"], () => {
    wait(4s)
    Peers.entries[2] = "a 3 y"
    Peers.delay_ms = 1000
    expect becomes_true(5s, () => Peers.asked_at.size == 4)
    set_peer("sql", :down)
    Peers.entries = honest_log + ["a 4 x"]
    wait(10s)
    set_peer("sql", :ok)
    wait(30s)
    expect next_position() == 4 and last_error() is none and latest_change() is some((2, _))
  })
}
