// What the audit has established so far. Only this module reaches the audit's tables.
import sql { Row }
import server/db { Tx }
import server/row
import server/tables

// `polled_at` is when the last batch was saved, even an empty one.
pub data Cursor is Row { next_position: Int, polled_at: Moment? }
Cursor is tables.Shared { name = "log_cursor" }

pub fn cursor(edit tx: Tx) -> Cursor {
  row.required(tx.one<Cursor>("select next_position, polled_at from {Cursor.rows()}"))
}
