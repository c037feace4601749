// Polls the log. There's always one job in the queue: it fetches the batch at the cursor, and the
// transaction that saves that batch also queues the next job.
import server/db { Tx }
import server/jobs
import server/jobs_sql
import ./batch { Batch }
import ./ledger
import ./log_server { LogServer }

pub type BatchSize = Int where 1 <= it <= 1000

// `interval` is the wait after a poll that finds nothing new.
pub data Poller { log: LogServer, batch_size: BatchSize, interval: Duration }

// A job holds nothing, since the cursor says where it starts.
data Batches {}
Batches is jobs_sql.Queue<Text> { name = "batches" }

const owner: Str = "log"

// Runs until the server stops.
pub fn Poller.run(self) {
  db.transaction(tx => if Batches {}.count_for(edit tx, owner) == 0 { queue_next(edit tx, 0s) })

  // The client only counts this process's requests, and any copy may take the next job or retry.
  // So the queue keeps those a request's gap apart too. After a crash, the retry comes when the
  // lease ends, and some of the lease may be used up by the time that a request is sent.
  gap = @log.request_gap
  options = jobs.Options {
    waits: jobs.doubling(max(gap, 1s), 5m),
    give_up: :not_ever,
    lease: 20s + gap * 2,
  }

  Batches {}.run(
    :one_peer,
    (_: Text, job: jobs.Job<Text>) => @fetch(job.earlier_tries),
    (_: Text, edit tx: Tx, _: Text, batch: Batch) => @save(edit tx, batch),
    options,
  )
}

// Returns why polling is held up, or none if it isn't.
pub fn last_error(edit tx: Tx) -> Text? {
  tx.one<Text>(
    "select last_error from st_jobs where queue = 'batches' and last_error <> '' limit 1"
  )
}

fn queue_next(edit tx: Tx, wait: Duration) {
  Batches {}.add(edit tx, owner, "", at: Clock.now() + wait)
}

fn Poller.fetch(self, earlier_tries: Int) -> Batch {
  start = db.snapshot(tx => ledger.cursor(edit tx)).next_position
  @log.fetch(start, limit_after(earlier_tries, @batch_size))
}

// Each retry asks for half as much, so that a page that's too large or too slow can't stop the
// audit.
fn limit_after(earlier_tries: Int, batch_size: BatchSize) -> Int {
  var limit: Int = batch_size
  for _ in 0..min(earlier_tries, 10) { limit = limit.ceil_div(2) }
  limit
}

expect [0, 1, 2, 9, 10, 1_000_000].map(tries => limit_after(tries, 1000))
  == [1000, 500, 250, 2, 1, 1]

// A short page doesn't show that the log has ended, since the log may have a lower limit of its
// own.
fn Poller.save(self, edit tx: Tx, batch: Batch) {
  is_caught_up = ledger.examine_batch(edit tx, batch) and batch.entries.is_empty()
  queue_next(
    edit tx,
    if is_caught_up { max(@interval, @log.request_gap) } else { @log.request_gap },
  )
}
