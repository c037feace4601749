fn version(text: Str) -> Version { parse(text) else panic("the test's version is valid") }

test "versions sort in this order" {
  ascending: List<Text> = [
    "0-0",
    "0",
    "0.0.1",
    "0.9",
    "1.0.0-2",
    "1.0.0-10",
    "1.0.0--",
    "1.0.0-1a",
    "1.0.0-RC",
    "1.0.0-alpha",
    "1.0.0-alpha.1",
    "1.0.0-alpha.beta",
    "1.0.0-alpha-1",
    "1.0.0-beta",
    "1.0.0-beta.2",
    "1.0.0-beta.11",
    "1.0.0-rc.1",
    "1.0.0",
    "1.0.0.1-a",
    "1.0.0.1",
    "1.0.1",
    "1.9",
    "1.9.9",
    "1.10-rc",
    "1.10",
    "2",
    "9",
    "10",
    "9223372036854775807",
    "9223372036854775808",
    "9".repeat(254),
    "1" + "0".repeat(254),
  ]

  for i, a in ascending {
    for j, b in ascending { expect version(a).is_before(version(b)) == (i < j) }
  }
}

test "spellings of one version have one key" {
  for spelling in ["1", "1.0", "1.0.0", "01.00", "1.0+build.5", "1+a-b"] {
    expect version(spelling).key() == version("1").key() and version(spelling).text == spelling
  }

  expect version("1.0-rc.01+x").key() == version("1-rc.1").key()
}

test "what isn't a version is refused" {
  for text in [
    "",
    ".",
    "1.",
    ".1",
    "1..2",
    "v1",
    "1.x",
    "-1",
    "+1",
    "1-",
    "1-a.",
    "1-a..b",
    "1+",
    "1+a+b",
    " 1",
    "1\n",
    "1-é",
    "١",
    "1-a\u{0}",
  ] {
    expect parse(text) is none
  }

  expect parse("1".repeat(256)) is none
}

// Keys are saved, so this may only change along with a migration.
expect version("1.0.10-rc.2").key() == [3, 1, '1', 3, 0, 3, 2, '1', '0', 1, 4, 'r', 'c', 3, 1, '2']

// ## A plain model of the order

table SampleNumber | value: Int {
  zero             | 0
  one              | 1
  nine             | 9
  ten              | 10
  hundred          | 100
}

table SampleWord | spelling: Str {
  a              | "a"
  ab             | "ab"
  a1             | "a1"
  upper          | "B"
  dash           | "-"
}

type SampleLabel = number(SampleNumber) | word(SampleWord)
data Sample { major: SampleNumber, rest: List<SampleNumber>, labels: List<SampleLabel> }

fn Sample.values(self) -> List<Int> { [@major.value] + @rest.first_items(3).map(n => n.value) }

// Numbers come before words, and each among their own kind.
fn Sample.ranked_labels(self) -> List<(Bool, Int, Text)> {
  @labels.first_items(3).map(label => match label {
    :number(number) => (false, number.value, "")
    :word(word) => (true, 0, "{word.spelling}")
  })
}

fn Sample.version(self) -> Version {
  release = @values().map(value => "{value}").join(".")
  labels = @ranked_labels().map(((is_word, n, word)) => if is_word { copy word } else { "{n}" })
  version(if labels.is_empty() { release } else { "{release}-{labels.join(".")}" })
}

fn Sample.is_before(self, other: Sample) -> Bool {
  for at in 0..4 {
    (mine, theirs) = (@values().get(at) else 0, other.values().get(at) else 0)
    if mine != theirs { return mine < theirs }
  }

  if @labels.is_empty() { return false }
  other.labels.is_empty() or @ranked_labels() < other.ranked_labels()
}

test "the order agrees with a plain model" (a: Sample, b: Sample) {
  expect a.version().is_before(b.version()) == a.is_before(b)

  // Labels only count if the numbers are equal, which is rare by chance.
  relabeled = Sample { ..a, labels: b.labels }
  expect a.version().is_before(relabeled.version()) == a.is_before(relabeled)
}

test "any text is refused or kept as it's spelled" (text: Text) {
  if parse(text) is some(parsed) { expect parsed.text == text and not parsed.is_before(parsed) }
}
