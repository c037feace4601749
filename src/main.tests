// These tests run the real server beside an empty database, on a simulated network and clock.
import sql
import server/db { Schema }
import server/scenarios { Peers, becomes_true, peer_address, wait }
import server/test_db
import ./scenes/helpers/clients { auditor_token, next_position, reaches_log_end, reviewers }
import ./scenes/helpers/fake_log { FakeLog, story }

with scenarios, Peers = FakeLog {}

const token_setting: Text = "AUDITOR_TOKEN={auditor_token}"

pub fn log_setting() -> Text { "LOG_URL={peer_address("log")}" }

// Runs `scene` beside a server that has the fake log, the auditors' token and `settings`. The
// database starts with `migrations` and then `inserts`, and the server runs any later migrations.
pub fn with_server(
  settings: [Str] = [],
  autostart: Bool = true,
  migrations: [db.Step] = database.Migrations.steps,
  inserts: [Sql] = [],
  scene: fn(),
) {
  log_url = log_setting()
  with_only([log_url[..], token_setting[..]] + settings, autostart, migrations, inserts, scene)
}

// This sets no log and no token, unless `settings` has them.
pub fn with_only(
  settings: [Str],
  autostart: Bool = true,
  migrations: [db.Step] = database.Migrations.steps,
  inserts: [Sql] = [],
  scene: fn(),
) {
  test_db.run(main, migrations, autostart, settings: settings, inserts: inserts, scene)
}

pub fn with_reviewers(scene: fn()) { with_server([reviewers, "POLL_INTERVAL=2s"], scene) }

// The findings are at 1, 2 and 5.
pub fn with_story_findings(scene: fn()) {
  Peers.entries = story
  with_reviewers(() => {
    expect reaches_log_end(10s)
    scene()
  })
}

// The service has caught up, and its next poll is an hour away.
pub fn with_hourly_polls(settings: [Str] = [], scene: fn()) {
  Peers.entries = ["pad 1.0.0 A"]
  with_server([reviewers[..], "POLL_INTERVAL=1h"] + settings, () => {
    expect becomes_true(5m, () => Peers.asked_at.size == 3)
    wait(10s)
    expect next_position() == 1
    scene()
  })
}

// Statements find these functions before Postgres's own, so the database's clock is `ahead` of the
// server's.
pub fn with_clocks_apart(ahead: Duration, settings: [Str], scene: fn()) {
  clock: Sql = """
    create function public.now() returns timestamptz language sql stable
      as 'select pg_catalog.now() + current_setting(''test.ahead'')::interval';
    create function public.clock_timestamp() returns timestamptz language sql
      as 'select pg_catalog.clock_timestamp() + current_setting(''test.ahead'')::interval'
    """

  options = "-c search_path=public,pg_catalog -c test.ahead={ahead.seconds()}s".percent_encode()
  database_url = "DATABASE_URL={test_db.url}&options={options}"
  with_server([database_url[..]] + settings, inserts: [clock], scene)
}
