// Starting on the tables and the job that an older build left.
import sql
import server/db { Schema }
import server/jobs_sql
import server/scenarios { FakeResponse, Peers, becomes_true, consistently, kill, start, wait }
import server/test_db
import ../database
import ../main { with_server }
import ./helpers/clients {
  ann, ask_for_poll, auditor, caught_up_at, cells, decide, downloaded_rows, error_has, last_error,
  latest_change, next_position, reaches_log_end, reports_change_at, reviewers,
}
import ./helpers/fake_log { FakeLog, honest_log }
import ./helpers/tables { queued_jobs, while_locked }

with scenarios, Peers = FakeLog {}

// Returns an older build's migrations, which end just before the one that begins with `statement`.
fn migrations_before(statement: Str) -> List<db.Step> {
  steps = database.Migrations.steps
  at = steps.find_where(
    step => (step.statement().text_if_constant() else "").starts_with(statement)
  )
  copy steps[..at else panic("a migration begins with that")]
}

// An older build's jobs hold only text.
data OldBatches {}
OldBatches is jobs_sql.Queue<Text> { name = "batches" }

fn queue_as_older_build(delay: Duration, reason: Text) {
  with db.Pool = db.new_pool(), db.Db = test_db.of_scene() {
    due_at = Clock.now() + delay
    db.transaction(tx => OldBatches {}.add(edit tx, "log", reason, at: due_at))
  }
}

// ## Older tables

test "an older database carries on, and is protected once it has examined one more entry" {
  Peers.entries = honest_log
  older = migrations_before("create table last_entry")
  examined: Sql = "update log_cursor set next_position = 3"
  with_server(["POLL_INTERVAL=2s"], migrations: older, inserts: [examined], () => {
    expect consistently(5s, () => last_error() is none and next_position() == 3)
    Peers.entries.push("a 4 x")
    expect reaches_log_end(5s)
    Peers.entries[3] = "a 4 y"
    expect becomes_true(10s, () => reports_change_at(3))
  })
}

test "a finding from before there were decisions is open, and isn't a backport" {
  Peers.entries = ["pad 1.9.0 A", "pad 2.0.0 B", "pad 1.9.2 C", "pad 1.9.3 D"]
  examined: Sql = """
    update log_cursor set next_position = 3;
    insert into last_entry (position, package, version, digest) values (2, 'pad', '1.9.2', 'C');
    insert into version_history values
      ('pad', decode('03013103013902', 'hex'), 0, '1.9.0', 'A', false, true),
      ('pad', decode('03013202', 'hex'), 1, '2.0.0', 'B', false, true),
      ('pad', decode('03013103013903013202', 'hex'), 2, '1.9.2', 'C', false, true);
    insert into finding values (2, 'regression', 'pad', '1.9.2', 'C', 1, '2.0.0', 'B', null)
    """

  older = migrations_before("alter table finding add column backport_of")
  with_server(migrations: older, inserts: [examined], () => {
    expect reaches_log_end(10s)
    expect cells(downloaded_rows(), [2, 10, 9]) == ["2 open", "3 open '1.9.2"]
    expect decide(auditor(), [2], "open", "benign").status() == 403

    kill()
    start([reviewers])
    expect decide(ann(), [2], "open", "benign").status() == 200
  })
}

test "a change that an older build was showing outlasts the upgrade, and no other error is one" {
  has_changed = each(true, false)
  words = "the log has changed at position 2"
  failure = if has_changed { copy words } else { "the log's page is malformed: {words}" }
  Peers.entries = honest_log
  Peers.scripted[0] = FakeResponse { status: 500 }
  with_server(autostart: false, migrations: migrations_before("create table log_change"), () => {
    queue_as_older_build(0s, "")
    with db.Pool = db.new_pool(), db.Db = test_db.of_scene() {
      _ = db.execute("update st_call set tries = 1, last_error = {failure}")
    }

    start([])
    expect becomes_true(5s, () => Peers.asked_at.size == 1)
    expect becomes_true(1s, () => error_has("500")) and reports_change_at(2) == has_changed
    expect reaches_log_end(10s) and last_error() is none
    expect latest_change().map(change => change.0) == if has_changed { some(2) } else { none }
  })
}

// ## An older job

test "a job that an older build queued runs on time, and shows only its own reason" {
  set_time_limit(120s)
  reason: Text = copy each("", "the log asked for a pause of 10m")
  Peers.entries = honest_log
  Peers.delay_ms = 5000
  with_server(["POLL_INTERVAL=10m"], autostart: false, () => {
    queue_as_older_build(10m, reason)
    start([])
    wait(9m + 50s)
    expect caught_up_at() is none
    expect consistently(12s, () => (last_error() else "") == reason and next_position() == 0)
    expect reaches_log_end(10s) and last_error() is none and queued_jobs() == 1
  })
}

test "a job that an older build queued can stall" {
  set_time_limit(120s)
  with_server(autostart: false, () => {
    queue_as_older_build(1m, "")
    start([])
    while_locked("select next_position from log_cursor for update", 3m + 10s, () => {
      wait(3m + 5s)
      expect error_has("stalled")
    })
  })
}

test "a job that an older build queued is brought forward, unless it's a pause" {
  reason: Text = copy each("", "the log asked for a pause of 1h")
  Peers.entries = honest_log
  with_server([reviewers, "POLL_INTERVAL=1h"], autostart: false, () => {
    queue_as_older_build(1h, reason)
    start([])
    wait(5s)
    ask_for_poll()
    wait(10s)
    expect next_position() == if reason.is_empty() { 3 } else { 0 }
    expect (last_error() else "") == reason and queued_jobs() == 1
  })
}
