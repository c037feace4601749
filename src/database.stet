// The tables.
import server/db

pub type Migrations {}

// At startup the server runs any of these that it hasn't run before. To change a table, add a step
// at the end, and never edit one that has run.
pub Migrations is db.Schema {
  steps = [
    // Another app has another id, so neither starts on the other's database.
    db.app_id("5bf7e0be4d0057db"),

    // This has one row. Every position before `next_position` has been examined, and no other has.
    db.step(
      "create_log_cursor",
      """
        create table log_cursor (
          is_only_row boolean primary key default true check (is_only_row),
          next_position bigint not null check (next_position >= 0),
          polled_at timestamptz);
        insert into log_cursor (next_position) values (0)
        """,
    ),
  ]
}
