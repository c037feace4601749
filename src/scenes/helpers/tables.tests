// Reads and locks the scene's database, behind the server's back.
import sql
import tasks
import server/db
import server/scenarios { Peers, wait }
import server/test_db
import ./fake_log { FakeLog }

with scenarios, Peers = FakeLog {}

pub fn saved_findings() -> List<Text> {
  test_db.rows(
    "select concat_ws(' ', position, kind, earlier_position) from finding order by position"
  ).filter_map(row => row[0])
}

pub fn saved_decisions() -> List<Text> {
  test_db.rows("""
    select concat_ws(' ', position, from_state, to_state, reviewer) from decision
    order by position, number
    """)
    .filter_map(row => row[0])
}

pub fn queued_jobs() -> Int { test_db.rows("select id from st_jobs").size }

// Runs `scene` while another connection holds the lock that `statement` takes, for `time`.
pub fn while_locked(statement: Sql, time: Duration, scene: fn()) {
  tasks.all(
    () => with db.Pool = db.new_pool(), db.Db = test_db.of_scene() {
      db.bulk_transaction(tx => {
        tx.execute(db.unchecked(statement))
        _ = tx.one<Int>("select 1")  // A write is only sent with the next read.
        _ = tasks.sleep(time)
      })
    },
    () => {
      wait(100ms)
      scene()
    },
  )
}
