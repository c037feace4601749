// The routes that auditors read.
import json { Json }
import server/db { Tx }
import server/http { SignedIn }
import server/verbs { Verbs }
import ./ledger
import ./polling

pub fn add_routes(edit router: http.Router<Text>) { router.query("GET /status", show_status) }

data Status { next_position: Int, polled_at: Moment?, last_error: Text? }
Status is Json { writes_null = true }

fn show_status(_: SignedIn<Text>, edit tx: Tx) -> Status {
  cursor = ledger.cursor(edit tx)
  Status {
    next_position: cursor.next_position,
    polled_at: cursor.polled_at,
    last_error: polling.last_error(edit tx),
  }
}
