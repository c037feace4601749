// What the audit has established so far. Only this module reaches the audit's tables.
import json { Json }
import sql { Row }
import server/db { Tx }
import server/row
import server/tables
import ./batch { Batch, Entry }
import ./rules { Conflict, History, Neighbors, Publication }
import ./version { Version }

// `polled_at` is when the last batch was saved, even an empty one.
pub data Cursor is Row { next_position: Int, polled_at: Moment? }
pub Cursor is Json
Cursor is tables.Shared { name = "log_cursor" }

pub fn cursor(edit tx: Tx) -> Cursor {
  row.required(tx.one<Cursor>("select next_position, polled_at from {Cursor.rows()}"))
}

// The queue gives a save 30 seconds, and retries one that needs longer for ever, with the same
// batch. So this leaves time for the entry that's under way, and for the commit.
const time_per_batch = 10s

// Examines the batch's entries in order until its time is up, and moves the cursor past those, all
// in `tx`. The next job fetches the rest again. If the batch doesn't start at the cursor, as when
// another copy got there first, it does nothing and returns false.
pub fn examine_batch(edit tx: Tx, batch: Batch) -> Bool {
  // Entries are examined from the cursor on, once each and in order.
  claim lock_cursor.calls.size == 1
  claim if succeeds {
    any lock_cursor(_) returned at { result == (at == batch.start) }
  }

  claim before examine_entry(_, entry) {
    lock_cursor(_) returned batch.start
      and move_cursor never called
      and entry.position == batch.start + examine_entry.calls.size
      and entry == batch.entries[examine_entry.calls.size]
  }

  claim if succeeds { examine_entry never failed }

  // Then the cursor moves once, over just those.
  claim if succeeds {
    move_cursor.calls.size == if result { 1 } else { 0 }
  }

  claim before move_cursor(_, from, to) {
    from == batch.start and to == from + examine_entry.calls.size
  }

  // The entry that the next poll will confirm is the last of those.
  claim if succeeds {
    save_last_entry.calls.size == if examine_entry.calls.size > 0 { 1 } else { 0 }
  }

  claim before save_last_entry(_, entry) { last examine_entry(_, entry) returned _ }
  claim before examine_entry(_, _) { save_last_entry never called }

  // It only stops early if its time is up, and even then the audit has moved on.
  claim if succeeds and result and examine_entry.calls.size != batch.entries.size {
    examine_entry.calls.size > 0 and is_time_up returned true
  }

  began = Clock.monotonic()
  if lock_cursor(edit tx) != batch.start { return false }
  var end = batch.start
  for entry in batch.entries {
    examine_entry(edit tx, entry)
    end += 1
    if is_time_up(began) { break }
  }

  if end > batch.start {
    save_last_entry(edit tx, batch.entries[end - batch.start - 1])
  }

  move_cursor(edit tx, from: batch.start, to: end)
  mark_change_mended(edit tx)  // A batch only comes from a log that has the last entry.
  true
}

fn is_time_up(began: MonotonicTime) -> Bool { Clock.monotonic() - began >= time_per_batch }

// Returns the cursor's position. It's locked until the commit, so batches take turns.
fn lock_cursor(edit tx: Tx) -> Int {
  row.required(tx.one<Int>("select next_position from {Cursor.rows()} for update"))
}

fn move_cursor(edit tx: Tx, from: Int, to: Int) {
  tx.must_change("""
    update {Cursor.rows()} set next_position = {to}, polled_at = now() where next_position = {from}
    """)
}

fn examine_entry(edit tx: Tx, entry: Entry) {
  // The lookups see only what earlier entries saved.
  claim before history_of(_, _, _) { save_history never called }
  claim before highest_standing(_, _) { save_history never called }
  claim before standing_neighbors(_, _, _) { save_history never called }

  // The entry is added to its own version's history, and to no other.
  claim if succeeds {
    save_history.calls.size == if entry.content is :unreadable(_) { 0 } else { 1 }
  }

  claim before save_history(_, package, version, saved) {
    event_of(entry) is some((its_package, event))
      and package == its_package
      and version == event.version()
      and last history_of(_, package, version) returned earlier
      and saved == earlier.after(event)
  }

  // It has the finding that the rules call for, and no other.
  claim save_finding.calls.size <= 1
  claim if succeeds {
    match entry.content {
      :yank(_, _) => save_finding never called
      :unreadable(detail) => any save_finding(_, saved) returned _ {
        saved == Finding { position: entry.position, kind: :unreadable, detail }
      }
      :publish(package, version, digest) => {
        new = Publication { position: entry.position, version, digest }
        last history_of(_, package, version) returned history
          and last highest_standing(_, package) returned highest
          and match rules.judge(new, history, highest) {
            none => save_finding never called
            some(conflict) => any save_finding(_, saved) returned _ {
              saved.reports(package, new, conflict)
                and if conflict is :regression(_) {
                  last standing_neighbors(_, package, version) returned neighbors
                    and saved.backport_of == rules.backport_of(version, neighbors)?.text
                } else {
                  saved.backport_of is none
                }
            }
          }
      }
    }
  }

  position = entry.position
  match entry.content {
    :publish(package, version, digest) => {
      new = Publication { position, version, digest }
      history = history_of(edit tx, package, version)
      if rules.judge(new, history, highest_standing(edit tx, package)) is some(conflict) {
        backport_of = match conflict {
          :regression(_) =>
            rules.backport_of(version, standing_neighbors(edit tx, package, version))
          :changed_digest(_) => none
        }

        save_finding(edit tx, Finding.of_conflict(package, new, conflict, backport_of))
      }

      save_history(edit tx, package, version, history.after(:published(new)))
    }
    :yank(package, version) => {
      history = history_of(edit tx, package, version)
      save_history(edit tx, package, version, history.after(:yanked(version)))
    }
    :unreadable(detail) => save_finding(edit tx, Finding { position, kind: :unreadable, detail })
  }
}

spec fn event_of(entry: Entry) -> (Text, rules.Event)? {
  match entry.content {
    :publish(package, version, digest) =>
      (package, :published(Publication { position: entry.position, version, digest }))
    :yank(package, version) => (package, :yanked(version))
    :unreadable(_) => none
  }
}

// ## The last entry that was examined

data LastEntry is Row {
  position: Int,
  package: Text? = none,
  version: Text? = none,
  digest: Text? = none,
}

LastEntry is tables.Shared { name = "last_entry" }

// Returns the entry just before the cursor. That's none if nothing has been examined, or if it was
// examined by an older build, which didn't save it. An unreadable one has lost its detail.
pub fn last_entry(edit tx: Tx, cursor: Cursor) -> Entry? {
  found = try tx.one<LastEntry>(
    "select * from {LastEntry.rows()} where position = {cursor.next_position - 1}"
  )

  position = found.position
  package = found.package else return Entry { position, content: :unreadable("") }
  parsed = version.parse(found.version else "") else panic("only versions that parsed are saved")
  digest = found.digest else return Entry { position, content: :yank(package, parsed) }
  Entry { position, content: :publish(package, parsed, digest) }
}

fn save_last_entry(edit tx: Tx, entry: Entry) {
  position = entry.position
  last = match entry.content {
    :publish(package, version, digest) => LastEntry {
      position,
      package,
      version: version.text,
      digest,
    }
    :yank(package, version) => LastEntry { position, package, version: version.text }
    :unreadable(_) => LastEntry { position }
  }

  tx.execute("delete from {LastEntry.rows()}")
  tx.insert(LastEntry.rows(), last)
}

// ## A change to the log

// The latest time that a poll found the entry at `position` missing or different. It's mended once
// a batch has been saved since, even an empty one.
pub data LogChange is Row { position: Int, found_at: Moment, is_mended: Bool }
LogChange is tables.Shared { name = "log_change" }

pub fn latest_change(edit tx: Tx) -> LogChange? {
  tx.one<LogChange>("select * from {LogChange.rows()}")
}

pub fn save_change(edit tx: Tx, position: Int) {
  tx.execute("""
    insert into {LogChange.rows()} (position, found_at, is_mended) values ({position}, now(), false)
    on conflict (is_only_row) do update set
      position = excluded.position, found_at = excluded.found_at, is_mended = false
    """)
}

fn mark_change_mended(edit tx: Tx) {
  tx.execute("update {LogChange.rows()} set is_mended = true where not is_mended")
}

// ## Versions' histories

data HistoryRow is Row {
  position: Int?,
  version: Text?,
  digest: Text?,
  was_yanked: Bool,
  is_standing: Bool,
}

HistoryRow is tables.Shared { name = "version_history" }

fn HistoryRow.latest(self) -> Publication? {
  parsed = version.parse(try @version) else panic("only versions that parsed are saved")
  Publication { position: try @position, version: parsed, digest: try @digest }
}

fn history_of(edit tx: Tx, package: Str, version: Version) -> History {
  found = tx.one<HistoryRow>("""
    select * from {HistoryRow.rows()} where package = {package} and version_key = {version.key()}
    """)
    else return History {}

  History { latest: found.latest(), was_yanked: found.was_yanked, is_standing: found.is_standing }
}

fn highest_standing(edit tx: Tx, package: Str) -> Publication? {
  found = try tx.one<HistoryRow>("""
    select * from {HistoryRow.rows()} where package = {package} and is_standing
    order by version_key desc limit 1
    """)

  found.latest()
}

fn standing_neighbors(edit tx: Tx, package: Str, version: Version) -> Neighbors {
  key = version.key()
  nearest = tx.all<HistoryRow>("""
    (select * from {HistoryRow.rows()} where package = {package} and is_standing
      and version_key < {key} order by version_key desc limit 1)
    union all
    (select * from {HistoryRow.rows()} where package = {package} and is_standing
      and version_key > {key} order by version_key limit 1)
    """)
    .filter_map(found => found.latest()?.version)

  Neighbors {
    below: nearest.first_where(each => each.is_before(version)),
    above: nearest.first_where(each => version.is_before(each)),
  }
}

fn save_history(edit tx: Tx, package: Str, version: Version, history: History) {
  latest = history.latest
  tx.execute("""
    insert into {HistoryRow.rows()}
      (package, version_key, position, version, digest, was_yanked, is_standing)
    values ({package}, {version.key()}, {latest?.position}, {latest?.version.text}, {latest?.digest},
      {history.was_yanked}, {history.is_standing})
    on conflict (package, version_key) do update set
      position = excluded.position, version = excluded.version, digest = excluded.digest,
      was_yanked = excluded.was_yanked, is_standing = excluded.is_standing
    """)
}

// ## Findings

pub type FindingKind = regression | changed_digest | unreadable
pub FindingKind is Row

// An unreadable entry has only its position and a `detail`. The other kinds have both entries
// instead, and a regression may be the `backport_of` a version.
pub data Finding is Row {
  position: Int,
  kind: FindingKind,
  package: Text? = none,
  version: Text? = none,
  digest: Text? = none,
  earlier_position: Int? = none,
  earlier_version: Text? = none,
  earlier_digest: Text? = none,
  detail: Text? = none,
  backport_of: Text? = none,
}

Finding is tables.Shared { name = "finding" }

fn Finding.of_conflict(
  package: Str,
  new: Publication,
  conflict: Conflict,
  backport_of: Version?,
) -> Finding {
  (kind, earlier) = match conflict {
    :regression(earlier) => (FindingKind.regression, earlier)
    :changed_digest(earlier) => (FindingKind.changed_digest, earlier)
  }

  Finding {
    position: new.position,
    kind,
    package: copy package,
    version: new.version.text,
    digest: new.digest,
    earlier_position: earlier.position,
    earlier_version: earlier.version.text,
    earlier_digest: earlier.digest,
    backport_of: backport_of?.text,
  }
}

spec fn Finding.reports(self, package: Text, new: Publication, conflict: Conflict) -> Bool {
  @package == package
    and @position == new.position
    and @version == new.version.text
    and @digest == new.digest
    and match conflict {
      :regression(earlier) => @kind == :regression and @names_earlier(earlier)
      :changed_digest(earlier) => @kind == :changed_digest and @names_earlier(earlier)
    }
}

spec fn Finding.names_earlier(self, earlier: Publication) -> Bool {
  @earlier_position == earlier.position
    and @earlier_version == earlier.version.text
    and @earlier_digest == earlier.digest
}

fn save_finding(edit tx: Tx, finding: Finding) { tx.insert(Finding.rows(), finding) }

// Returns up to `limit` of the findings at positions from `start` up to `end`, in the log's order.
pub fn findings(start: Int, end: Int, limit: Int) -> List<Finding> {
  db.all<Finding>("""
    select * from {Finding.rows()} where position >= {start} and position < {end}
    order by position limit {limit}
    """)
}

// Returns those of `positions` that have a finding.
pub fn flagged_among(edit tx: Tx, positions: [Int]) -> Set<Int> {
  Set.of(tx.all<Int>("select position from {Finding.rows()} where position = any({positions})"))
}
