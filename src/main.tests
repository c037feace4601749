// A scene runs the real server beside a database of its own, on a simulated network and clock. This
// file starts the server for them all, and has those about starting it. The rest are in scenes/.
import sql
import server/db { Schema }
import server/scenarios { Peers, anonymous, becomes_true, peer_address, set_peer, start, wait }
import server/test_db
import ./scenes/helpers/clients {
  auditor_token, error_has, next_position, reaches_log_end, reviewers,
}
import ./scenes/helpers/fake_log { FakeLog, story }

with scenarios, Peers = FakeLog {}

const token_setting: Text = "AUDITOR_TOKEN={auditor_token}"

pub fn log_setting() -> Text { "LOG_URL={peer_address("log")}" }

// Runs `scene` beside a server that has the fake log, the auditors' token and `settings`. The
// database starts with `migrations` and then `inserts`, and the server runs any later migrations.
pub fn with_server(
  settings: [Str] = [],
  autostart: Bool = true,
  migrations: [db.Step] = database.Migrations.steps,
  inserts: [Sql] = [],
  scene: fn(),
) {
  log_url = log_setting()
  with_only([log_url[..], token_setting[..]] + settings, autostart, migrations, inserts, scene)
}

// This sets no log and no token, unless `settings` has them.
pub fn with_only(
  settings: [Str],
  autostart: Bool = true,
  migrations: [db.Step] = database.Migrations.steps,
  inserts: [Sql] = [],
  scene: fn(),
) {
  test_db.run(main, migrations, autostart, settings: settings, inserts: inserts, scene)
}

// Runs the server, which has to exit at once with an error that names `setting`, and has `reason`
// but none of `secrets`.
pub fn expect_refusal_of(setting: Str, reason: Str = "", secrets: [Str] = []) {
  run = scenarios.start_command("")
  expect run.wait_for_exit(5s) == some(2)
  expect run.stderr().contains(setting) and run.stderr().contains(reason)
  for secret in secrets { expect not "{run.stdout()}{run.stderr()}".contains(secret) }
  expect Peers.asked_at.is_empty()
}

// ## Starting points that several files share

pub fn with_reviewers(scene: fn()) { with_server([reviewers, "POLL_INTERVAL=2s"], scene) }

// The findings are at 1, 2 and 5.
pub fn with_story_findings(scene: fn()) {
  Peers.entries = story
  with_reviewers(() => {
    expect reaches_log_end(10s)
    scene()
  })
}

// The service has caught up, and its next poll is an hour away.
pub fn with_hourly_polls(settings: [Str] = [], scene: fn()) {
  Peers.entries = ["pad 1.0.0 A"]
  with_server([reviewers[..], "POLL_INTERVAL=1h"] + settings, () => {
    expect becomes_true(5m, () => Peers.asked_at.size == 3)
    wait(10s)
    expect next_position() == 1
    scene()
  })
}

// Statements find these functions before Postgres's own, so the database's clock is `ahead` of the
// server's.
pub fn with_clocks_apart(ahead: Duration, settings: [Str], scene: fn()) {
  clock: Sql = """
    create function public.now() returns timestamptz language sql stable
      as 'select pg_catalog.now() + current_setting(''test.ahead'')::interval';
    create function public.clock_timestamp() returns timestamptz language sql
      as 'select pg_catalog.clock_timestamp() + current_setting(''test.ahead'')::interval'
    """

  options = "-c search_path=public,pg_catalog -c test.ahead={ahead.seconds()}s".percent_encode()
  database_url = "DATABASE_URL={test_db.url}&options={options}"
  with_server([database_url[..]] + settings, inserts: [clock], scene)
}

// ## Starting up

test "the server won't start without a log" {
  with_only([token_setting], autostart: false, () => expect_refusal_of("LOG_URL"))
}

test "the server won't start with a bad setting for polling" {
  setting = each(
    "BATCH_SIZE=0",
    "BATCH_SIZE=1001",
    "LOG_REQUESTS_PER_MINUTE=0",
    "LOG_REQUESTS_PER_MINUTE=60001",
    "POLL_INTERVAL=soon",
  )

  with_server([setting], autostart: false, () => expect_refusal_of(setting.cut('=').0))
}

test "the server is healthy while the log fails" {
  with_server(autostart: false, () => {
    set_peer("log", :status(500))
    start([])
    wait(1s)
    expect becomes_true(5s, () => error_has("500"))
    expect anonymous().get("/healthz").status() == 200
  })
}
