// Polls the log. There's always one job in the queue: it fetches the batch at the cursor, and the
// transaction that saves that batch also queues the next job. A reviewer can cut its wait short.
import backoff
import error
import system
import tasks
import server/db { Tx }
import server/jobs
import server/jobs_sql { Queue }
import ./batch { Batch }
import ./ledger
import ./log_server { Changed, LogServer }
import ./poll_queue { Batches, Poll }
import ./poll_requests

pub type BatchSize = Int where 1 <= it <= 1000

// `interval` is the wait after a poll that finds nothing new.
pub data Poller { log: LogServer, batch_size: BatchSize, interval: Duration }

const longest_wait = 5m
const longest_pause = 24h
const small_batch = 20

type Answer = batch(Batch) | pause(Duration)
data Fetched { job_id: Text, answer: Answer }

// Runs until the server stops.
pub fn Poller.run(self) {
  db.transaction(tx => if poll_queue.is_empty(edit tx) {
    poll_queue.add_after(edit tx, 0s, Poll {})
  })

  // The client only counts this process's requests, and any copy may take the next job or retry.
  // So the queue keeps those a request's gap apart too. After a crash, the retry comes when the
  // lease ends, and some of the lease may be used up by the time that a request is sent.
  gap = @log.request_gap
  options = jobs.Options {
    waits: jobs.doubling(max(gap, 1s), longest_wait),
    give_up: :not_ever,
    lease: 20s + gap * 2,
    try_timeout: 2m + gap * 3,  // A poll makes up to three requests.
  }

  Batches {}.run(
    :one_peer,
    (_: Text, job: jobs.Job<Poll>) => Fetched {
      job_id: job.idempotency_key,
      answer: @fetch(job.earlier_tries),
    },
    (_: Text, edit tx: Tx, _: Poll, fetched: Fetched) => @save(
      edit tx,
      fetched.job_id,
      fetched.answer,
    ),
    options,
  )
}

fn Poller.fetch(self, earlier_tries: Int) -> Answer {
  // If there's a last entry, a batch only comes from a log that still has it.
  claim if succeeds and result is :batch(fetched) {
    last ledger.last_entry(_, _) returned found
      and if found is some(entry) {
        any LogServer.fetch_after(_, confirmed, _, _, _) returned next {
          confirmed == entry and next == fetched
        }
      }
  }

  // A change that's found goes to be saved, no other does, and it's only reported once it's saved.
  claim after LogServer.fetch_after(_, _, _, _, _) failed Changed(_) {
    keep_trying_to_save_change called
  }

  claim before ledger.save_change(_, position) {
    last ledger.last_entry(_, _) returned found
      and found is some(entry)
      and position == entry.position
      and LogServer.fetch_after failed Changed
  }

  claim before describe_change(position) { ledger.save_change(_, position) returned _ }

  (start, last_entry) = db.snapshot(tx => {
    cursor = ledger.cursor(edit tx)
    (cursor.next_position, ledger.last_entry(edit tx, cursor))
  }) catch e {
    fail error.other("stalled: the cursor can't be read: {e}")
  }

  // The entry that's read again counts toward the limit, since the log may refuse a higher one.
  // But that would slow a small batch down, so its first try asks for one more.
  limit = limit_after(earlier_tries, @batch_size)
  overlap_limit = if earlier_tries == 0 and limit < small_batch { limit + 1 } else { limit }
  fetched = {
    match last_entry {
      some(last) => @log.fetch_after(last, overlap_limit, limit, () => @wait_to_ask_again())
      none => @log.fetch(start, limit)
    }
  } catch failure {
    match failure {
      Changed(change) => {
        keep_trying_to_save_change(change.position)
        fail error.other(describe_change(change.position))
      }
      error.Error(e) => {
        // The queue obeys a short Retry-After, but would cut a longer one down to about its own
        // waits.
        if e.wait() > longest_wait { return :pause(min(e.wait(), longest_pause)) }
        fail e
      }
    }
  }

  :batch(fetched)
}

pub fn describe_change(position: Int) -> LogLine { "the log has changed at position {position}" }

// The log may be put back before it's asked again, so this keeps at it until the job's try is
// ended.
fn keep_trying_to_save_change(position: Int) {
  backoff.retry_any_failure(
    () => db.transaction(tx => ledger.save_change(edit tx, position)),
    max_attempts: system.no_limit,
    max_delay: 1s,
  )
}

fn Poller.wait_to_ask_again(self) {
  // The client counts from when it sent a request, but the log may not have had it until it
  // replied.
  if tasks.sleep(@log.request_gap) is not :woke { fail error.other("the poll was cut short") }

  // Without the database the lease isn't renewed, so another copy could ask right after this one.
  _ = db.snapshot(tx => poll_queue.now(edit tx))
}

// Each retry asks for half as much, so that a page that's too large or too slow can't stop the
// audit.
fn limit_after(earlier_tries: Int, batch_size: BatchSize) -> Int {
  var limit: Int = batch_size
  for _ in 0..min(earlier_tries, 10) { limit = limit.ceil_div(2) }
  limit
}

expect [0, 1, 2, 9, 10, 1_000_000].map(tries => limit_after(tries, 1000))
  == [1000, 500, 250, 2, 1, 1]

fn Poller.save(self, edit tx: Tx, job_id: Str, answer: Answer) {
  // A batch that fails part way fails the job, so that nothing of it is committed.
  claim if succeeds { ledger.examine_batch never failed }
  claim if succeeds and answer is :batch(fetched) {
    any ledger.examine_batch(_, examined) returned _ { examined == fetched }
  }

  // The chain of jobs neither ends nor forks, and leaves a gap between requests.
  claim if succeeds { poll_queue.add_after.calls.size == 1 }
  claim before poll_queue.add_after(_, wait, _) { wait >= @log.request_gap }

  // Unless the log asked for a pause, the next job only waits longer than that after an empty page
  // that no request came during. Then it waits the whole interval.
  claim before poll_queue.add_after(_, wait, next) {
    if answer is :batch(fetched) {
      next.pause_notice.is_empty()
        and if poll_requests.has_request_during(_, job_id) returned false {
          fetched.entries.is_empty() and wait == max(@log.request_gap, @interval)
        } else {
          wait == @log.request_gap
        }
    }
  }

  // The audit is caught up exactly after an empty page at the cursor that no request came during.
  claim before poll_queue.add_at(_, _, next) {
    next.is_caught_up
      == (answer is :batch(fetched)
        and fetched.entries.is_empty()
        and ledger.examine_batch returned true
        and poll_requests.has_request_during(_, job_id) returned false)
  }

  match answer {
    :pause(wait) => {
      next = Poll { pause_notice: "the log asked for a pause of {wait}" }
      poll_queue.add_after(edit tx, max(@log.request_gap, wait), next)
    }
    :batch(batch) => {
      // Only an empty page shows that the log has ended, since it may limit a page's size itself.
      is_at_end = ledger.examine_batch(edit tx, batch) and batch.entries.is_empty()
      is_caught_up = is_at_end and not poll_requests.has_request_during(edit tx, job_id)
      wait = max(@log.request_gap, if is_caught_up { @interval } else { 0s })
      poll_queue.add_after(edit tx, wait, Poll { is_caught_up })
    }
  }
}
