// The queue of polls. Once polling has started it always has one job, since the transaction that
// ends or cancels a job also adds the next.
import json { Json }
import sql { Row }
import server/db { Tx }
import server/jobs
import server/jobs_sql
import server/row
import ./ledger { Cursor }

// What a job holds. The poll itself goes by the ledger's cursor, so this is for the status, and for
// a reviewer's request, which has to know whether it may cut the job's wait short.
// - `due_at` is kept here too, since the queue forgets it once the job has begun.
// - `cursor` is a copy, which can be read while the ledger's is locked. It's never behind, since
//   the transaction that moves that one also queues the next job.
// - `pause_notice` is what the status says of a pause that the log asked for. It's empty unless the
//   job is waiting one out.
// - `is_caught_up` is whether the poll that queued it found nothing new, with no request to serve.
pub data Poll {
  due_at: Moment? = none,
  cursor: Cursor? = none,
  pause_notice: Text = "",
  is_caught_up: Bool = false,
}

pub Poll is Json {
  is_saved = true
  pause_notice as "reason"
}

pub fn Poll.is_paused(self) -> Bool { not @pause_notice.is_empty() }

pub data Batches {}

pub Batches is jobs_sql.Queue<Text> {
  name = "batches"
  Value = Poll
  fn read(saved: jobs.SavedJson) -> Poll { read_poll(saved.text()) }
}

const owner: Str = "log"

pub fn is_empty(edit tx: Tx) -> Bool { Batches {}.count_for(edit tx, owner) == 0 }

// Queues `poll` to run after `wait`, with a copy of the ledger's cursor.
pub fn add_after(edit tx: Tx, wait: Duration, poll: Poll) {
  due_at = now(edit tx) + wait
  add_at(edit tx, due_at, Poll { ..poll, cursor: ledger.cursor(edit tx) })
}

pub fn add_at(edit tx: Tx, due_at: Moment, poll: Poll) {
  Batches {}.add(edit tx, owner, Poll { ..poll, due_at }, at: due_at)
}

pub fn cancel(edit tx: Tx, job_id: Str) { Batches {}.cancel(edit tx, owner, job_id) }

// The queue goes by the database's clock, which may differ from this machine's.
pub fn now(edit tx: Tx) -> Moment { row.required(tx.one<Moment>("select clock_timestamp()")) }

// `due_at` is none once the job has begun.
pub data QueuedJob is Row {
  id: Text?,
  value: Text?,
  tries: Int?,
  last_error: Text?,
  added_at: Moment?,
  due_at: Moment?,
}

// There's only none until the first copy has started polling.
pub fn queued_job(edit tx: Tx) -> QueuedJob? {
  tx.one<QueuedJob>("select * from st_jobs where queue = 'batches' limit 1")
}

pub fn QueuedJob.poll(self) -> Poll { read_poll(row.required(@value)) }

// ## Allowing for an older build's job
// Such a job holds only its pause's notice, as plain text. So other modules get a job's cursor and
// due time from these functions, and not from the fields of its Poll.

fn read_poll(saved: Str) -> Poll {
  if saved.starts_with("\{") {
    json.decode_saved<Poll>(saved)
  } else {
    Poll { pause_notice: saved }
  }
}

pub fn cursor_of(edit tx: Tx, poll: Poll) -> Cursor { poll.cursor else ledger.cursor(edit tx) }

// Once an older build's job has begun, this supposes that it had waited for `idle_wait`.
pub fn due_time_of(job: QueuedJob, poll: Poll, idle_wait: Duration) -> Moment {
  poll.due_at else job.due_at else row.required(job.added_at) + idle_wait
}
