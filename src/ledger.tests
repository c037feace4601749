import error
import fake_net
import tasks
import server/db { Schema }
import server/test_db
import ./database { Migrations }
import ./sample_log

with fake_net.Network = test_db.network(),
  Net = fake_net.FakeNet {},
  test_db.TestDb = test_db.new(Migrations.steps),
  db.Pool = db.new_pool(),
  db.Db = test_db.of_scene()

// The database is only served while this runs `f`. A `with` in here wouldn't reach `f`, so that
// uses the file's own connection.
fn with_database<R: Copy + Owned>(f: fn() -> R) -> R { test_db.connect(_ => f()) }

test "these tests' transactions are serializable, as the server's are" {
  expect with_database(
    () => db.transaction(tx => tx.one<Text>("select current_setting('transaction_isolation')"))
  ) == some("serializable")
}

fn batch_of(log: [Text], start: Int, limit: Int) -> Batch {
  batch.parse(start, sample_log.page(log, start, limit))
}

fn saved_cursor() -> Int { db.snapshot(tx => cursor(edit tx)).next_position }

fn summary(finding: Finding) -> Text {
  match finding.earlier_position {
    some(earlier) => "{finding.position} {finding.kind} {earlier}"
    none => "{finding.position} {finding.kind}"
  }
}

fn saved_findings() -> List<Text> { findings(0, 1000, 1000).map(summary) }

// Returns each finding as its position, its kind and the earlier position.
fn audit(log: [Text], batch_size: Int) -> List<Text> {
  require batch_size > 0

  examine_log(log, batch_size).map(summary)
}

fn examine_log(log: [Text], batch_size: Int) -> List<Finding> {
  require batch_size > 0

  with_database(() => {
    for start in 0..log.size by batch_size {
      batch = batch_of(log, start, batch_size)
      expect db.transaction(tx => examine_batch(edit tx, batch))
    }

    expect saved_cursor() == log.size
    findings(0, 1000, 1000)
  })
}

fn check_audit(log: List<Text>, expected: List<Text>) {
  expect audit(log, each(1, 100)) == expected
}

// ## What's flagged

test "a regression names the highest version that stands" {
  check_audit(
    ["a 1.9 x", "a 1.10 x", "b 0.1 x", "a 1.2 x", "a 1.3 x", "a 1.10-rc x", "a 2-rc x", "a 2 x"],
    ["3 regression 1", "4 regression 1", "5 regression 1"],
  )
}

test "yanking the higher versions explains a regression, until one is published again" {
  check_audit(
    ["a 2 x", "a 3 x", "a 3", "a 1 x", "a 2", "a 1.1 x", "a 3 x", "a 1.2 x"],
    ["3 regression 0", "7 regression 6"],
  )
}

// The proofs say how keys sort, but it's Postgres that picks the highest.
test "the database finds the highest version, whatever the size and shape of its key" {
  ascending: List<Text> = [
    "1-2",
    "1-10",
    "1--",
    "1-Z",
    "1-a",
    "1-a.0",
    "1-a.a",
    "1-aa",
    "1",
    "1.0.1",
    "1.9",
    "1.10",
    "9".repeat(127),
    "1".repeat(128),
    "1".repeat(255),
  ]

  var log = ascending.map(version => "a {version} x"), expected = List<Text>()
  for at in List.filled_by(ascending.size, at => at).reversed() {
    expected.push("{log.size} regression {at}")
    log.push("a 0.{at} x")
    log.push("a {ascending[at]}")
  }

  check_audit(log, expected)
}

test "only an earlier yank of that exact version explains a changed digest" {
  check_audit(
    ["a 1.1 x", "a 1.10", "a 1.1-rc", "b 1.1", "a 1.1 y", "a 1.1", "a 1.1 z"],
    ["4 changed_digest 0"],
  )
}

test "one yank explains every later change" { check_audit(["a 1", "a 1 x", "a 1 y", "a 1 z"], []) }

test "a digest is compared with the latest, however the version is spelled" {
  check_audit(
    ["a 1.0 x", "a 2 x", "a 1.0 x", "a 1.0.0+b y", "a 1.0 y", "a 01.0 x"],
    ["3 changed_digest 2", "5 changed_digest 4"],
  )
}

// Each pair would be equal if case, accents or spaces were ignored, or if only its start was kept.
fn lookalikes() -> (Text, Text) {
  stem = "a".repeat(999)
  pairs: List<(Text, Text)> = [
    ("pad", "Pad"),
    ("é", "É"),
    ("é", "e\u{301}"),
    ("pad", "pad\t"),
    ("{stem}a", "{stem}b"),
  ]

  copy pairs[each(0..pairs.size)]
}

test "names that look alike are different packages" {
  (one, other) = lookalikes()
  check_audit(
    ["{one} 2 x", "{other} 1 x", "{other} 2 y", "{other} 2", "{one} 2 z", "{one} 1 y"],
    ["4 changed_digest 0", "5 regression 4"],
  )
}

test "digests that look alike are different" {
  (one, other) = lookalikes()
  check_audit(["a 1 {one}", "a 1 {other}", "a 1 {other}"], ["1 changed_digest 0"])
}

test "pre-releases that differ in case are different versions" {
  check_audit(["a 1-RC x", "a 1-rc y", "a 1-RC", "a 1-rc z"], ["3 changed_digest 1"])
}

test "an unreadable entry establishes nothing" {
  long = "d".repeat(1001)
  check_audit(
    ["a 1 x", "a 1 {long}", "a 3 {long}", "a 1 x", "a 2 x"],
    ["1 unreadable", "2 unreadable"],
  )
}

test "an unreadable entry is reported, and the audit goes on" {
  check_audit(
    ["a 1 x", "?", "a nightly x", "a 1 y"],
    ["1 unreadable", "2 unreadable", "3 changed_digest 0"],
  )
}

// ## Saving a batch

test "a batch that doesn't start at the cursor changes nothing" {
  log: List<Text> = ["a 1 x", "a 1 y", "a 1 z", "a 1 w"]
  with_database(() => {
    expect db.transaction(tx => examine_batch(edit tx, batch_of(log, 0, 2)))
    for start in [0, 1, 3] {
      expect not db.transaction(tx => examine_batch(edit tx, batch_of(log, start, 2)))
    }

    expect saved_cursor() == 2 and saved_findings() == ["1 changed_digest 0"]
  })
}

test "the last entry is kept by an empty batch, and ignored once an older build has passed it" {
  log: List<Text> = ["a 1 x", copy each("a 1.0+b y", "a 01")]
  with_database(() => {
    for start in [0, 2] {
      expect db.transaction(tx => examine_batch(edit tx, batch_of(log, start, 2)))
      expect db.snapshot(tx => last_entry(edit tx, cursor(edit tx)))
        == batch_of(log, 1, 1).entries[0]
    }

    db.transaction(tx => move_cursor(edit tx, 2, 3))
    expect db.snapshot(tx => last_entry(edit tx, cursor(edit tx))) is none
  })
}

test "when several copies save a batch at once, one of them does" {
  log: List<Text> = ["a 1 x", "a 1 y", "a 1 z"]
  with_database(() => {
    saved = simulate(only: [], () => {
      tasks.map_index(3, _ => db.transaction(tx => examine_batch(edit tx, batch_of(log, 0, 3))))
    })

    expect saved.count(was_saved => was_saved) == 1
    expect saved_cursor() == 3 and saved_findings() == ["1 changed_digest 0", "2 changed_digest 1"]
  })
}

// ## What the database refuses

test "the database refuses a finding without its cursor, and a cursor that goes back" {
  with_database(() => {
    early = Entry { position: 0, content: :unreadable("") }
    expect db.transaction(tx => examine_entry(edit tx, early)) fails error.Error { status: 500, .. }
    db.transaction(tx => move_cursor(edit tx, 0, 2))
    expect db.transaction(tx => move_cursor(edit tx, 2, 1)) fails error.Error { status: 500, .. }
    expect saved_cursor() == 2 and saved_findings().is_empty()
  })
}

test "the database refuses a conflict that doesn't name both entries" {
  with_database(() => {
    db.transaction(tx => move_cursor(edit tx, 0, 2))
    one_sided = Finding { position: 1, kind: :regression, package: "a", version: "1", digest: "x" }
    expect db.transaction(tx => save_finding(edit tx, one_sided)) fails error.Error {
      cause: :constraint("names_both_entries"),
      ..,
    }

    expect saved_findings().is_empty()
  })
}

test "the database refuses to repeat, change or withdraw a finding" {
  with_database(() => {
    expect db.transaction(tx => examine_batch(edit tx, batch_of(["a 1 x", "a 1 y"], 0, 2)))
    expect db.transaction(tx => save_finding(edit tx, Finding {
      position: 1,
      kind: :unreadable,
    })) fails error.Error { status: 409, .. }

    expect db.transaction(
      tx => tx.execute("update {Finding.rows()} set kind = 'regression'")
    ) fails error.Error { status: 500, .. }
    expect db.transaction(tx => tx.execute("delete from {Finding.rows()}")) fails error.Error {
      status: 500,
      ..,
    }

    expect saved_findings() == ["1 changed_digest 0"]
  })
}

test "the database refuses to clear a change to the log" {
  with_database(() => {
    db.transaction(tx => save_change(edit tx, 7))
    expect db.transaction(tx => tx.execute("delete from {LogChange.rows()}")) fails
    expect db.snapshot(tx => latest_change(edit tx))?.position == some(7)
  })
}

// ## A plain model, which rereads the whole log at each entry

type Package = a | b
type Digest = x | y

// These are in ascending order, and both spellings are the same version.
table Release | spelling: Str | other_spelling: Str {
  low         | "1.9"         | "1.9.0"
  candidate   | "1.10-rc"     | "1.10.0-rc+7"
  high        | "1.10"        | "1.010"
}

// A step with no digest is a yank.
data Step { package: Package, release: Release, is_respelled: Bool, digest: Digest? }

fn Step.entry(self) -> Text {
  spelling = if @is_respelled { @release.other_spelling } else { @release.spelling }
  if @digest is some(digest) { "{@package} {spelling} {digest}" } else { "{@package} {spelling}" }
}

fn model_finding(earlier: [Step], step: Step) -> Text? {
  digest = try step.digest
  same = earlier.filter(each => each.package == step.package and each.release == step.release)
  if earlier.find_last_where(each => same.has(each) and each.digest is not none) is some(at) {
    if earlier[at].digest == digest or same.any(each => each.digest is none) { return none }
    return "{earlier.size} changed_digest {at}"
  }

  for release in Release.all.reversed() {
    if Int(release) <= Int(step.release) { break }
    last = earlier.find_last_where(each => each.package == step.package and each.release == release)
    if last is some(at) and earlier[at].digest is not none {
      return "{earlier.size} regression {at}"
    }
  }

  none
}

type SmallBatch = Int where 1 <= it <= 8

test "the findings agree with a plain model, whatever the batch size" (
  steps: [Step; 16],
  batch_size: SmallBatch,
) {
  set_time_limit(120s)
  var expected = List<Text>()
  for at, step in steps {
    if model_finding(steps[..at], step) is some(finding) { expected.push(finding) }
  }

  expect audit(steps.map(step => step.entry()), batch_size) == expected
}

// ## Backports

// Returns each backport as its position, and the version that it's a backport of.
fn backports(log: [Text]) -> List<Text> {
  examine_log(log, 100).filter_map(finding => "{finding.position} {try finding.backport_of}")
}

test "a backport tops the versions that share its first two numbers, or else its first" {
  expect backports([
    "a 1.8.0 x", "a 1.9.0 x", "a 3 x", "a 1.8.2 x", "a 1.8.1 x", "a 1.7 x", "a 1.11 x", "a 1.10 x",
    "a 2 x",
  ]) == ["3 1.8.0", "6 1.9.0"]
}

test "a missing number counts as 0 in a line" {
  expect backports([
    "a 0 x", "a 1 x", "a 0.1 x", "a 1.1 x", "a 0.0.1 x", "a 1.0.1-rc x", "a 1.0.1 x", "a 1-rc x",
  ]) == ["2 0", "4 0", "5 1", "6 1.0.1-rc"]
}

test "a line has only its package's standing versions, spelled as last published" {
  expect backports([
    "a 1.1 x",
    "a 1.1.5 x",
    "a 2 x",
    "b 1.1.9 x",
    "a 01.1.0+b x",
    "a 1.1.5",
    "a 1.1.0.0",
    "a 1.01+c x",
    "a 1.1.1 x",
    "a 1.1.5 x",
    "a 1.1.2 x",
  ]) == ["8 1.01+c"]
}

test "a changed digest is never a backport" {
  expect backports(["a 1.0 x", "a 1.1 x", "a 2 x", "a 1.1 y"]).is_empty()
}

// This is a version of three numbers, which is written with or without its trailing zeros.
type Digit = Int where 0 <= it <= 2
data LineStep { numbers: [Digit; 3], is_candidate: Bool, is_short: Bool, is_yank: Bool }

fn LineStep.rank(self) -> (Int, Int, Int, Bool) {
  (@numbers[0], @numbers[1], @numbers[2], not @is_candidate)
}

fn LineStep.spelling(self) -> Text {
  full = @numbers.map(number => "{number}").join(".")
  release = if @is_short { full.trim_suffix(".0").trim_suffix(".0") } else { full[..] }
  if @is_candidate { "{release}-rc" } else { "{release}" }
}

fn model_backport(earlier: [LineStep], step: LineStep) -> Text? {
  var standing = List<LineStep>()
  for each in earlier {
    if not each.is_yank and each.rank() == step.rank() { return none }
    standing.retain(other => other.rank() != each.rank())
    if not each.is_yank { standing.push(each) }
  }

  if step.is_yank or standing.all(each => each.rank() < step.rank()) { return none }
  var line = standing.filter(each => each.numbers[..2] == step.numbers[..2])
  if line.is_empty() {
    line = standing.filter(each => each.numbers[0] == step.numbers[0])
  }

  highest = try line.max_by(each => each.rank())
  if highest.rank() < step.rank() { "{earlier.size} {highest.spelling()}" } else { none }
}

test "the backports agree with a plain model" (steps: [LineStep; 24]) {
  set_time_limit(120s)
  var log = List<Text>(), expected = List<Text>()
  for at, step in steps {
    log.push(if step.is_yank { "a {step.spelling()}" } else { "a {step.spelling()} x" })
    if model_backport(steps[..at], step) is some(backport) { expected.push(backport) }
  }

  expect backports(log) == expected
}
