// The tables.
import server/db
import server/db_rules
import server/jobs_sql

pub type Migrations {}

// At startup the server runs any of these that it hasn't run before. To change a table, add a step
// at the end, and never edit one that has run.
pub Migrations is db.Schema {
  steps = [
    // Another app has another id, so neither starts on the other's database.
    db.app_id("5bf7e0be4d0057db"),

    // This has one row. Every position before `next_position` has been examined, and no other has.
    db.step(
      "create_log_cursor",
      """
        create table log_cursor (
          is_only_row boolean primary key default true check (is_only_row),
          next_position bigint not null check (next_position >= 0),
          polled_at timestamptz);
        insert into log_cursor (next_position) values (0)
        """,
    ),

    // A row of version_history has its version's latest publication, unless it was only yanked.
    db.step(
      "create_version_history",
      """
        create table version_history (
          package text not null,
          version_key bytea not null,
          position bigint,
          version text,
          digest text,
          was_yanked boolean not null,
          is_standing boolean not null,
          primary key (package, version_key),
          check (num_nulls(position, version, digest) = 0
            or (num_nulls(position, version, digest) = 3 and not is_standing)));
        create index standing_versions on version_history (package, version_key) where is_standing
        """,
    ),
    db.step(
      "create_finding",
      """
        create table finding (
          position bigint primary key,
          kind text not null,
          package text,
          version text,
          digest text,
          earlier_position bigint check (earlier_position < position),
          earlier_version text,
          earlier_digest text,
          detail text,
          constraint names_both_entries check (kind = 'unreadable' or 0 = num_nulls(
            package, version, digest, earlier_position, earlier_version, earlier_digest)))
        """,
    ),
    db_rules.on_update(
      "cursor_never_goes_back",
      "log_cursor",
      "new.next_position >= old.next_position",
    ),
    db_rules.on_insert(
      "finding_is_behind_cursor",
      "finding",
      "exists (select 1 from log_cursor where next_position > new.position)",
    ),
    jobs_sql.create_calls_table,
    db_rules.on_update("finding_is_never_changed", "finding", "false"),
    db_rules.on_delete("finding_is_never_withdrawn", "finding", "false"),

    // This has at most one row. A yank has no digest, and an unreadable entry only its position.
    db.step(
      "create_last_entry",
      """
        create table last_entry (
          is_only_row boolean primary key default true check (is_only_row),
          position bigint not null,
          package text,
          version text,
          digest text)
        """,
    ),
    db.step("add_finding_backport_of", "alter table finding add column backport_of text"),

    // This has one row, with the number of the last request whose decisions were saved.
    db.step(
      "create_decision_counter",
      """
        create table decision_counter (
          is_only_row boolean primary key default true check (is_only_row),
          last_number bigint not null);
        insert into decision_counter (last_number) values (0)
        """,
    ),
    db.step(
      "create_decision",
      """
        create table decision (
          position bigint not null references finding,
          number bigint not null,
          from_state text not null,
          to_state text not null check (to_state in ('open', 'benign', 'confirmed')),
          reviewer text not null check (reviewer <> ''),
          decided_at timestamptz not null,
          note text not null,
          primary key (position, number),
          check (from_state <> to_state))
        """,
    ),
    db_rules.on_insert(
      "decision_follows_the_last",
      "decision",
      """
        new.from_state = coalesce((
          select to_state from decision where position = new.position and number <> new.number
          order by number desc limit 1), 'open')
        """,
    ),
    db_rules.on_update("decision_is_never_changed", "decision", "false"),
    db_rules.on_delete("decision_is_never_removed", "decision", "false"),

    // This has one row, with the latest job that had already begun when a reviewer asked for a
    // poll.
    db.step(
      "create_poll_request",
      """
        create table poll_request (
          is_only_row boolean primary key default true check (is_only_row),
          job_id text);
        insert into poll_request (job_id) values (null)
        """,
    ),

    // This has one row, from when a poll first finds the last entry missing or different.
    db.step(
      "create_log_change",
      """
        create table log_change (
          is_only_row boolean primary key default true check (is_only_row),
          position bigint not null,
          found_at timestamptz not null,
          is_mended boolean not null)
        """,
    ),
    db_rules.on_delete("log_change_is_never_cleared", "log_change", "false"),

    // An older build had a change only in its job's error, which doesn't say when that was.
    db.step(
      "keep_older_log_change",
      """
        insert into log_change (position, found_at, is_mended)
        select substring(last_error from '[0-9]+$')::bigint, now(), false from st_jobs
        where queue = 'batches' and last_error ~ '^the log has changed at position [0-9]+$'
        """,
    ),

    // This is the latest job that a request for a poll found waiting, and left as it was.
    db.step(
      "add_poll_request_waiting_job_id",
      "alter table poll_request add column waiting_job_id text",
    ),
  ]
}
