// A reviewer's request for a poll. It brings the queued job forward if it can, and otherwise leaves
// a note of whether it came before or during that job.
import json { Json }
import server/db { Tx }
import server/http { Accepted, Staff }
import server/jobs_sql
import server/row
import server/verbs { Verbs }
import ./log_server { LogServer }
import ./poll_queue { Poll, QueuedJob }

pub fn add_routes(edit router: http.Router<Text>, log: LogServer) {
  router.change("POST /poll", (_: Staff<Text>, edit tx: Tx) => {
    request_poll(edit tx, log)
    Accepted(Requested { requested: true })
  })
}

data Requested is Json { requested: Bool }

// Only the first of several requests has anything to write, so they don't keep conflicting.
fn request_poll(edit tx: Tx, log: LogServer) {
  // A job that has begun is left to run, and told of the request.
  claim if succeeds {
    last poll_queue.queued_job(_) returned found
      and if found is some(job) {
        if job.tries == some(0) {
          any bring_forward(_, waiting, _) returned _ { waiting == job }
        } else {
          bring_forward never called and any note_request_during(_, id) returned _ {
            job.id is some(its_id) and id == its_id
          }
        }
      }
  }

  job = poll_queue.queued_job(edit tx) else return
  if row.required(job.tries) == 0 {
    bring_forward(edit tx, job, log)
  } else {
    note_request_during(edit tx, row.required(job.id))
  }
}

// Replaces a job that's waiting out the interval with one that's due as soon as the log's limit
// allows. Either way, the audit no longer shows as caught up.
fn bring_forward(edit tx: Tx, job: QueuedJob, log: LogServer) {
  // The chain of jobs neither ends nor forks.
  claim if succeeds {
    poll_queue.add_at.calls.size == jobs_sql.Queue.cancel.calls.size
      and poll_queue.add_at.calls.size <= 1
  }

  // A poll is never put off, a pause is never cut short, and the gap between requests is kept.
  claim before poll_queue.add_at(_, due_at, _) {
    (job.due_at is some(was_due_at) and due_at < was_due_at)
      and (job.added_at is some(added_at) and due_at >= added_at + log.request_gap)
      and last QueuedJob.poll(_) returned poll
      and poll.pause_notice.is_empty()
  }

  // A job that says that the audit is caught up is replaced by one that doesn't, or gets a note.
  claim before poll_queue.add_at(_, _, next) { not next.is_caught_up }
  claim if succeeds {
    last QueuedJob.poll(_) returned poll
      and if poll.is_caught_up {
        poll_queue.add_at called or (job.id is some(id) and note_request_before(_, id) returned _)
      }
  }

  poll = job.poll()
  cursor = poll_queue.cursor_of(edit tx, poll)

  // `added_at` is when the job's transaction began. If that was an earlier request's, the last poll
  // may have ended after it.
  added_at = row.required(job.added_at)
  idle_since = max(added_at, cursor.polled_at else added_at)
  soonest = max(poll_queue.now(edit tx), idle_since + log.request_gap)
  if not poll.is_paused() and job.due_at is some(due_at) and soonest < due_at {
    poll_queue.cancel(edit tx, row.required(job.id))
    poll_queue.add_at(edit tx, soonest, Poll { cursor })
  } else if poll.is_caught_up {
    note_request_before(edit tx, row.required(job.id))
  }
}

// ## Notes of requests

// The job will serve the request itself, so this note is only for the status.
fn note_request_before(edit tx: Tx, job_id: Str) {
  tx.execute("""
    update poll_request set waiting_job_id = {job_id} where waiting_job_id is distinct from {job_id}
    """)
}

// A job that has begun may already have its answer, from before the request. Canceling it could
// break the log's limit, and many requests could keep every poll from ending. So it's left to run,
// and its save finds this. If the two transactions overlap, each writes what the other has read, so
// one of them is run again.
fn note_request_during(edit tx: Tx, job_id: Str) {
  tx.execute("update poll_request set job_id = {job_id} where job_id is distinct from {job_id}")
}

// Returns whether a request came after the job had begun, so that it may take another to serve it.
pub fn has_request_during(edit tx: Tx, job_id: Str) -> Bool {
  row.required(tx.one<Bool>("select exists (select 1 from poll_request where job_id = {job_id})"))
}

// This also counts a request that came while the job was waiting, which the job itself will serve.
pub fn has_request_before_or_during(edit tx: Tx, job_id: Str) -> Bool {
  row.required(
    tx.one<Bool>(
      "select exists (select 1 from poll_request where {job_id} in (job_id, waiting_job_id))"
    )
  )
}
