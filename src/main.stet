// A service that audits a package registry's transparency log. Any number of copies can share the
// database. NOTES.md has the rules that must always hold.

import keys
import settings
import system
import server/config
import server/db { Db }
import server/http
import ./access
import ./database
import ./reports

fn add_routes(edit router: http.Router<Text>) {
  reports.add_routes(edit router)
  router.health("/healthz", () => true)
}

// HOSTS lists the names that the server answers to, and DATABASE_URL names the database.
fn main() {
  system.private_file_modes()
  host = settings.host("HOST") else "127.0.0.1"
  port = settings.port("PORT") else 8080
  token = Keys.get("AUDITOR_TOKEN") else fail config.invalid("AUDITOR_TOKEN", "it isn't set")
  if not keys.has_min_size(token, 16) {
    fail config.invalid("AUDITOR_TOKEN", "it's under 16 bytes, so it could be guessed")
  }

  http_config = http.Config { max_body: 1024 }  // No route takes a body.

  // Check the settings first, since a migration can't be undone.
  http_config.validate(host)

  // Transactions behave as if they ran one at a time, across all copies of the server.
  var opened = db.open_from_settings(db.all_serializable())
  opened.migrate<database.Migrations>()

  with Db = opened {
    http.serve(
      host,
      port,
      http_config,
      request => access.sign_in(request, token),
      http.json_errors,
      add_routes,
    )
  }
}
