// A service that audits a package registry's transparency log. Any number of copies can share the
// database. NOTES.md has the rules that must always hold.

import settings
import system
import web
import server/config
import server/db { Db }
import server/http
import server/jobs_sql
import ./access
import ./database
import ./decisions
import ./ledger
import ./log_server { LogServer }
import ./poll_requests
import ./polling { Poller }
import ./reports
import ./status

// The audit's tables are written only a whole batch at a time, by the job that fetched it. All else
// that's written is a change to the log, a reviewer's decisions, and their requests for a poll.
claim never uses Db.write except [
  ledger.examine_batch,
  ledger.save_change,
  decisions.take_turn,
  decisions.save,
  poll_requests.note_request_before,
  poll_requests.note_request_during,
]

claim never uses ledger.examine_batch except [polling.Poller.save]
claim never uses ledger.save_change except [polling.Poller.fetch]
claim never uses decisions.save except [decisions.decide]

// A job is only taken out of the queue to be brought forward.
claim never uses jobs_sql.Queue.cancel except [poll_requests.bring_forward]

// Every route but the health check needs a token, and only a reviewer's can change anything.
claim before http.Router.adds(_, route, _) {
  if route.text == "POST /decisions" or route.text == "POST /poll" {
    route.entry is :staff
  } else {
    not route.writes and (route.entry is :credential or route.text == "GET /healthz")
  }
}

fn poller_from_settings() -> Poller {
  url = settings.url("LOG_URL") else fail config.invalid("LOG_URL", "it isn't set")
  per_minute = settings.int("LOG_REQUESTS_PER_MINUTE", min: 1, max: 60_000) else 60
  Poller {
    log: LogServer.new(web.site(url), per_minute),
    batch_size: settings.int("BATCH_SIZE", min: 1, max: 1000) else 500,
    interval: settings.duration("POLL_INTERVAL") else 1m,
  }
}

fn add_routes(edit router: http.Router<Text>, poller: Poller) {
  router.ignore_idempotency_keys()  // A repeat of a decision is refused by its `from`.
  status.add_routes(edit router, poller)
  reports.add_routes(edit router)
  decisions.add_routes(edit router)
  poll_requests.add_routes(edit router, poller.log)
  router.background(() => poller.run())
  router.health("/healthz", () => true)
}

// HOSTS lists the names that the server answers to, and DATABASE_URL names the database.
fn main() {
  system.private_file_modes()
  host = settings.host("HOST") else "127.0.0.1"
  port = settings.port("PORT") else 8080
  tokens = access.tokens_from_settings()
  poller = poller_from_settings()
  http_config = http.Config { max_body: 1024, staff_role: access.reviewer_role }

  // Check the settings first, since a migration can't be undone.
  http_config.validate(host)

  // Transactions behave as if they ran one at a time, across all copies of the server.
  var opened = db.open_from_settings(db.all_serializable())
  opened.migrate<database.Migrations>()

  with Db = opened {
    http.serve(
      host,
      port,
      http_config,
      request => access.sign_in(request, tokens),
      http.json_errors,
      router => add_routes(edit router, poller),
    )
  }
}
