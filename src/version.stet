// Version numbers, such as 1.10 or 2.0.0-rc.1+build5, and their order. That's the order of Semantic
// Versioning, but with any count of numbers, each of any size.
part lemmas/version

// A sort key has to fit in a Postgres index, and holds each number's size in one byte.
pub const max_bytes = 255

// A number's decimal digits, with no leading zeros. So 0 has none.
type Number = List<u8>
  where it.size <= max_bytes and it.all(digit => '0' <= digit <= '9') and it.first() != some('0')

type Word = List<u8> where not it.is_empty() and it.all(is_word_byte)

// One of the dotted parts of a pre-release, as "rc" and "1" are in 2.0-rc.1.
type Label = number(Number) | word(Word)

// `numbers` has no trailing zeros, so 1.0 and 1.0.0 differ only in their `text`.
pub type Version { pub readonly text: Text, numbers: List<Number>, prerelease: List<Label> }
  claim if @numbers.last() is some(last) { not last.is_empty() }

// Returns none if `text` isn't a version. What follows a + is ignored.
pub fn parse(text: Str) -> Version? {
  if text.size > max_bytes { return none }
  (ordered, build) = text.cut('+')
  (release, labels) = ordered.cut('-')
  if build is some(words) and not words.split('.').all(is_word) { return none }

  var numbers = List<Number>(), prerelease = List<Label>()
  for digits in release.split('.') { numbers.push(try parse_number(digits)) }
  while numbers.last() is some(last) and last.is_empty() { _ = numbers.pop() }
  if labels is some(dotted) {
    for label in dotted.split('.') { prerelease.push(try parse_label(label)) }
  }

  Version { text, numbers, prerelease }
}

fn parse_number(text: Str) -> Number? {
  if text.is_empty() { return none }
  Number.of(copy text.bytes[text.bytes.skip(0, "0")..])
}

fn parse_label(text: Str) -> Label? {
  if parse_number(text) is some(number) { return :number(number) }
  if is_word(text) { :word(copy text.bytes) } else { none }
}

fn is_word(text: Str) -> Bool { not text.is_empty() and text.bytes.all(is_word_byte) }
fn is_word_byte(byte: u8) -> Bool { byte.is_letter() or byte.is_digit() or byte == '-' }

pub fn Version.is_before(self, other: Version) -> Bool { @key().less(other.key()) }

// Each part of a key begins with one of these tags, so they're in the order that the parts sort in.
const prerelease_tag: u8 = 1
const release_tag: u8 = 2
const number_tag: u8 = 3
const word_tag: u8 = 4

// Returns bytes that sort as the versions do, so that the database can order them too. Two versions
// are the same if their keys are. Keys are saved, so changing them takes a migration.
pub fn Version.key(self) -> List<u8> {
  var key = @numbers.flat_map(number_key)
  key.push(if @prerelease.is_empty() { release_tag } else { prerelease_tag })
  key + @prerelease.flat_map(label_key)
}

// The size comes first, since the number with more digits is the larger.
fn number_key(number: Number) -> List<u8> { [number_tag, u8(number.size)] + number }

// A word needs no end mark, since the tag that follows it is below any byte of a longer word.
fn label_key(label: Label) -> List<u8> {
  match label {
    :number(number) => number_key(number)
    :word(word) => [word_tag] + word
  }
}

// ## What's proved of the order

pub proof fn order_is_total(a: Version, b: Version, c: Version) {
  claim a.is_before(b) or b.is_before(a) or a.key() == b.key()
  claim not (a.is_before(b) and b.is_before(a))
  claim if a.is_before(b) and b.is_before(c) { a.is_before(c) }
}

pub proof fn prerelease_comes_first(early: Version, release: Version) {
  require early.numbers == release.numbers
  require not early.prerelease.is_empty(), release.prerelease.is_empty()
  claim early.is_before(release)

  less_past(early.key(), release.key(), early.numbers.flat_map(number_key).size)
}

// The first numbers that differ decide, by their values, whatever follows them.
pub proof fn numbers_compare_as_numbers(a: Version, b: Version, at: Size) {
  require at < a.numbers.size, at < b.numbers.size, a.numbers[..at] == b.numbers[..at]
  require value_of_digits(a.numbers[at], 10) < value_of_digits(b.numbers[at], 10)
  claim a.is_before(b)

  (low, high) = (a.numbers[at], b.numbers[at])
  start = a.numbers[..at].flat_map(number_key).size
  key_holds_number(a, at)
  key_holds_number(b, at)
  digits_sort_by_value(low, high)
  less_past(a.key(), b.key(), start + 1)
  if low.size == high.size {
    less_before(a.key()[start + 2..], b.key()[start + 2..], low.size)
  }
}

// This covers 1.0 and 1.1, since trailing zeros are dropped.
pub proof fn more_numbers_come_later(a: Version, b: Version) {
  require a.numbers.size < b.numbers.size, a.numbers == b.numbers[..a.numbers.size]
  claim a.is_before(b)

  key_holds_number(b, a.numbers.size)
  less_past(a.key(), b.key(), a.numbers.flat_map(number_key).size)
}

// Numbers come before words. Among their own kind, numbers go by value and words by their bytes.
spec fn label_is_before(a: Label, b: Label) -> Bool {
  match (a, b) {
    (:number(low), :number(high)) => value_of_digits(low, 10) < value_of_digits(high, 10)
    (:word(low), :word(high)) => low.less(high)
    (:number(_), :word(_)) => true
    (:word(_), :number(_)) => false
  }
}

// Between two pre-releases of one release, the first labels that differ decide.
pub proof fn first_different_label_decides(a: Version, b: Version, at: Size) {
  require a.numbers == b.numbers
  require at < a.prerelease.size, at < b.prerelease.size, a.prerelease[..at] == b.prerelease[..at]
  require label_is_before(a.prerelease[at], b.prerelease[at])
  claim a.is_before(b)

  key_holds_label(a, at)
  key_holds_label(b, at)
  start = a.numbers.flat_map(number_key).size + 1 + a.prerelease[..at].flat_map(label_key).size
  a_rest = a.prerelease[at + 1..].flat_map(label_key)
  b_rest = b.prerelease[at + 1..].flat_map(label_key)
  labels_begin_with_tag(a.prerelease[at + 1..])
  label_keys_sort(a.prerelease[at], a_rest, b.prerelease[at], b_rest)
  prove a.key()[start..] == label_key(a.prerelease[at]) + a_rest
  prove b.key()[start..] == label_key(b.prerelease[at]) + b_rest
  less_past(a.key(), b.key(), start)
}

// So 1.0-rc comes before 1.0-rc.1.
pub proof fn more_labels_come_later(a: Version, b: Version) {
  require a.numbers == b.numbers, 0 < a.prerelease.size < b.prerelease.size
  require a.prerelease == b.prerelease[..a.prerelease.size]
  claim a.is_before(b)

  key_holds_label(b, a.prerelease.size)
  less_past(a.key(), b.key(), a.key().size)
}

// The ledger finds a version by its key. So a yank counts for just the version that it names, and
// no version is compared with another's digest.
pub proof fn only_same_version_has_same_key(a: Version, b: Version) {
  claim (a.key() == b.key()) == (a.numbers == b.numbers and a.prerelease == b.prerelease)

  if a.numbers != b.numbers {
    at = common_size(a.numbers, b.numbers)
    if at < a.numbers.size and at < b.numbers.size {
      digits_sort_by_value(a.numbers[at], b.numbers[at])
    }

    numbers_are_ordered(a, b, at)
    numbers_are_ordered(b, a, at)
  } else if a.prerelease != b.prerelease {
    at = common_size(a.prerelease, b.prerelease)
    if at < a.prerelease.size and at < b.prerelease.size {
      labels_can_be_compared(a.prerelease[at], b.prerelease[at])
    }

    labels_are_ordered(a, b, at)
    labels_are_ordered(b, a, at)
  }
}
