// `GET /status`, which says how far the audit has got, and what's holding it up.
import json { Json }
import server/db { Tx }
import server/http { SignedIn }
import server/row
import server/verbs { Verbs }
import ./ledger { Cursor, LogChange }
import ./poll_queue { Poll, QueuedJob }
import ./poll_requests
import ./polling { Poller }

pub fn add_routes(edit router: http.Router<Text>, poller: Poller) {
  router.query(
    "GET /status",
    (_: SignedIn<Text>, edit tx: Tx) => progress(edit tx, poller).status(),
  )
}

data Status {
  next_position: Int,
  polled_at: Moment?,
  last_error: Text?,
  changed_position: Int?,
  changed_at: Moment?,
  caught_up: Bool,
}

Status is Json { writes_null = true }

data Progress { cursor: Cursor, last_error: Text?, change: LogChange?, is_caught_up: Bool }

fn Progress.status(self) -> Status {
  Status {
    next_position: @cursor.next_position,
    polled_at: @cursor.polled_at,
    last_error: @last_error,
    changed_position: @change?.position,
    changed_at: @change?.found_at,
    caught_up: @is_caught_up,
  }
}

fn progress(edit tx: Tx, poller: Poller) -> Progress {
  // A change that was saved is always shown, and is an error until it's mended.
  claim if succeeds {
    last ledger.latest_change(_) returned saved
      and result.change == saved
      and if saved is some(change) and not change.is_mended { result.last_error is not none }
  }

  // It's never caught up while there's an error, or a request that the job has yet to serve.
  claim if succeeds and result.is_caught_up {
    result.last_error is none
      and (last QueuedJob.poll(_) returned poll and poll.is_caught_up)
      and (last poll_queue.queued_job(_) returned found
        and found is some(job)
        and job.id is some(id)
        and poll_requests.has_request_before_or_during(_, id) returned false)
  }

  change = ledger.latest_change(edit tx)
  job = poll_queue.queued_job(edit tx) else return Progress {
    cursor: ledger.cursor(edit tx),
    last_error: with_change(change, none),
    change,
    is_caught_up: false,
  }

  poll = job.poll()
  cursor = poll_queue.cursor_of(edit tx, poll)
  last_error = with_change(change, holdup(edit tx, job, poll, poller))
  is_caught_up = poll.is_caught_up
    and last_error is none
    and not poll_requests.has_request_before_or_during(edit tx, row.required(job.id))
  Progress { cursor, last_error, change, is_caught_up }
}

// Until it's mended, a change to the log comes before whatever else is holding polling up.
fn with_change(change: LogChange?, other_error: Text?) -> Text? {
  if change is not some(found) or found.is_mended { return other_error }
  changed = polling.describe_change(found.position).text()

  // A try that finds the change fails with these same words, and they shouldn't be shown twice.
  if other_error is some(later) and later != changed { "{changed}; {later}" } else { changed }
}

// Returns why the job is held up, if it is.
fn holdup(edit tx: Tx, job: QueuedJob, poll: Poll, poller: Poller) -> Text? {
  if job.last_error is some(failure) { return failure }

  gap = poller.log.request_gap
  due_at = poll_queue.due_time_of(job, poll, idle_wait: max(gap, poller.interval))
  if poll_queue.now(edit tx) - due_at >= stall_time(gap) {
    return "stalled: the poll that was due at {due_at} hasn't been saved"
  }

  if poll.is_paused() { poll.pause_notice } else { none }
}

// At one request a minute, the gaps between a poll's three requests take 2 minutes by themselves.
fn stall_time(request_gap: Duration) -> Duration { max(2m, request_gap * 2 + 30s) }
