// Version numbers, such as 1.10 or 2.0.0-rc.1+build5, and their order. That's the order of Semantic
// Versioning, but with any count of numbers, each of any size.
part lemmas/version

// A sort key has to fit in a Postgres index, and holds each number's size in one byte.
pub const max_bytes = 255

// A number's decimal digits, with no leading zeros. So 0 has none.
type Number = List<u8>
  where it.size <= max_bytes and it.all(digit => '0' <= digit <= '9') and it.first() != some('0')

type Word = List<u8> where 1 <= it.size <= max_bytes and it.all(is_word_byte)

// One of the dotted parts of a pre-release, as "rc" and "1" are in 2.0-rc.1.
type Label = number(Number) | word(Word)

// `numbers` has no trailing zeros, so 1.0 and 1.0.0 differ only in their `text`.
pub type Version { pub readonly text: Text, numbers: List<Number>, prerelease: List<Label> }
  claim if @numbers.last() is some(last) { not last.is_empty() }
  claim @numbers.size <= max_bytes + 1, @prerelease.size <= max_bytes + 1

// Returns none if `text` isn't a version. What follows a + is ignored.
pub fn parse(text: Str) -> Version? {
  claim (result is not none) == is_version(text)
  claim if result is some(version) { version.text == text and version.is_read_from(text) }

  if text.size > max_bytes { return none }
  (ordered, build) = text.cut('+')
  (release, labels) = ordered.cut('-')
  if build is some(words) and not words.split('.').all(is_word) { return none }

  var numbers = List<Number>(), prerelease = List<Label>()
  spec written = written_numbers(text)
  for digits in release.split('.') {
    invariant numbers.size <= written.size and _rest.remaining() == written[numbers.size..]
    invariant every at, number in numbers {
      is_digits(written[at]) and value_of_digits(number, 10) == value_of_digits(written[at], 10)
    }

    numbers.push(try parse_number(digits))
  }

  while numbers.last() is some(last) and last.is_empty() {
    // Dropping a trailing zero changes no number, since a missing one counts as zero.
    invariant every at, digits in written { value_of_digits(digits, 10) == number_at(numbers, at) }

    _ = numbers.pop()
  }

  if labels is some(dotted) {
    spec words = written_labels(text)
    for label in dotted.split('.') {
      invariant prerelease.size <= words.size and _rest.remaining() == words[prerelease.size..]
      invariant every at, each in prerelease {
        is_label(words[at]) and each.is_read_from(words[at])
      }

      prerelease.push(try parse_label(label))
    }
  }

  Version { text, numbers, prerelease }
}

fn parse_number(text: Str) -> Number? {
  claim if text.size <= max_bytes { (result is not none) == is_digits(text) }
  claim if result is some(number) { value_of_digits(number, 10) == value_of_digits(text, 10) }

  if text.is_empty() { return none }
  proof leading_zeros_add_nothing(text, text.bytes.skip(0, "0"))
  Number.of(copy text.bytes[text.bytes.skip(0, "0")..])
}

fn parse_label(text: Str) -> Label? {
  require text.size <= max_bytes
  claim (result is not none) == is_label(text)
  claim if result is some(label) { label.is_read_from(text) }

  if parse_number(text) is some(number) { return :number(number) }
  if is_word(text) { :word(copy text.bytes) } else { none }
}

fn is_word(text: Str) -> Bool { not text.is_empty() and text.bytes.all(is_word_byte) }
fn is_word_byte(byte: u8) -> Bool { byte.is_letter() or byte.is_digit() or byte == '-' }

pub fn Version.is_before(self, other: Version) -> Bool { @key().less(other.key()) }

// Returns how many of their first two numbers the versions share, before any that differ.
pub fn Version.shared_numbers(self, other: Version) -> Int {
  claim 0 <= result <= 2
  claim (result >= 1) == (@major() == other.major())
  claim (result == 2) == (@major() == other.major() and @minor() == other.minor())

  proof digits_sort_by_value(@number(0), other.number(0))
  proof digits_sort_by_value(@number(1), other.number(1))
  if @number(0) != other.number(0) { 0 } else if @number(1) != other.number(1) { 1 } else { 2 }
}

fn Version.number(self, at: Size) -> Number { @numbers.get(at) else [] }

// Each part of a key begins with one of these tags, so they're in the order that the parts sort in.
const prerelease_tag: u8 = 1
const release_tag: u8 = 2
const number_tag: u8 = 3
const word_tag: u8 = 4

// Returns bytes that sort as the versions do, so that the database can order them too. Two versions
// are the same if their keys are. Keys are saved, so changing them takes a migration.
pub fn Version.key(self) -> List<u8> {
  claim never panics

  var key = @numbers.flat_map(number_key)
  key.push(if @prerelease.is_empty() { release_tag } else { prerelease_tag })
  key + @prerelease.flat_map(label_key)
}

// The size comes first, since the number with more digits is the larger.
fn number_key(number: Number) -> List<u8> { [number_tag, u8(number.size)] + number }

// A word needs no end mark, since the tag that follows it is below any byte of a longer word.
fn label_key(label: Label) -> List<u8> {
  match label {
    :number(number) => number_key(number)
    :word(word) => [word_tag] + word
  }
}

// ## What a version's text means

spec fn written_numbers(text: [u8]) -> [[u8]] { text.cut('+').0.cut('-').0.parts('.') }
spec fn written_labels(text: [u8]) -> [[u8]] { dotted_parts(text.cut('+').0.cut('-').1) }

spec fn dotted_parts(text: [u8]?) -> [[u8]] {
  if text is some(dotted) { dotted.parts('.') } else { [] }
}

spec fn is_digits(text: [u8]) -> Bool {
  text.size > 0 and every byte in text { byte is '0'..='9' }
}

spec fn is_label(text: [u8]) -> Bool {
  text.size > 0 and every byte in text { byte is '0'..='9' | 'a'..='z' | 'A'..='Z' | '-' }
}

spec fn is_version(text: [u8]) -> Bool {
  text.size <= 255
    and (every digits in written_numbers(text) { is_digits(digits) })
    and (every label in written_labels(text) { is_label(label) })
    and (every label in dotted_parts(text.cut('+').1) { is_label(label) })
}

// A version goes on with zeros after its last number.
spec fn number_at(numbers: [Number], at: Int) -> Int {
  if 0 <= at < numbers.size { value_of_digits(numbers[at], 10) } else { 0 }
}

pub spec fn Version.major(self) -> Int { number_at(@numbers, 0) }
pub spec fn Version.minor(self) -> Int { number_at(@numbers, 1) }

spec fn Version.is_read_from(self, text: [u8]) -> Bool {
  (numbers, labels) = (written_numbers(text), written_labels(text))
  @numbers.size <= numbers.size
    and (every at, digits in numbers { value_of_digits(digits, 10) == number_at(@numbers, at) })
    and @prerelease.size == labels.size
    and (every at, label in @prerelease { label.is_read_from(labels[at]) })
}

spec fn Label.is_read_from(self, text: [u8]) -> Bool {
  match self {
    :number(number) => is_digits(text) and value_of_digits(number, 10) == value_of_digits(text, 10)
    :word(word) => not is_digits(text) and word == text
  }
}

// ## What's proved of the order

pub proof fn order_is_total(a: Version, b: Version, c: Version) {
  claim a.is_before(b) or b.is_before(a) or a.key() == b.key()
  claim not (a.is_before(b) and b.is_before(a))
  claim if a.is_before(b) and b.is_before(c) { a.is_before(c) }
}

pub proof fn prerelease_comes_first(early: Version, release: Version) {
  require early.numbers == release.numbers
  require not early.prerelease.is_empty(), release.prerelease.is_empty()
  claim early.is_before(release)

  less_past(early.key(), release.key(), early.numbers.flat_map(number_key).size)
}

// The first numbers that differ decide, by their values, whatever follows them.
pub proof fn numbers_compare_as_numbers(a: Version, b: Version, at: Size) {
  require at < a.numbers.size, at < b.numbers.size, a.numbers[..at] == b.numbers[..at]
  require value_of_digits(a.numbers[at], 10) < value_of_digits(b.numbers[at], 10)
  claim a.is_before(b)

  (low, high) = (a.numbers[at], b.numbers[at])
  start = a.numbers[..at].flat_map(number_key).size
  key_holds_number(a, at)
  key_holds_number(b, at)
  digits_sort_by_value(low, high)
  less_past(a.key(), b.key(), start + 1)
  if low.size == high.size {
    less_before(a.key()[start + 2..], b.key()[start + 2..], low.size)
  }
}

// This covers 1.0 and 1.1, since trailing zeros are dropped.
pub proof fn more_numbers_come_later(a: Version, b: Version) {
  require a.numbers.size < b.numbers.size, a.numbers == b.numbers[..a.numbers.size]
  claim a.is_before(b)

  key_holds_number(b, a.numbers.size)
}

// So the versions that share their first number, or their first two, lie together in the order.
pub proof fn first_numbers_never_fall(a: Version, b: Version) {
  require not b.is_before(a)
  claim a.major() < b.major() or (a.major() == b.major() and a.minor() <= b.minor())

  at = common_size(a.numbers, b.numbers)
  numbers_are_ordered(b, a, at)
  digits_sort_by_value(a.number(0), b.number(0))
}

// Numbers come before words. Among their own kind, numbers go by value and words by their bytes.
spec fn label_is_before(a: Label, b: Label) -> Bool {
  match (a, b) {
    (:number(low), :number(high)) => value_of_digits(low, 10) < value_of_digits(high, 10)
    (:word(low), :word(high)) => low.less(high)
    (:number(_), :word(_)) => true
    (:word(_), :number(_)) => false
  }
}

// Between two pre-releases of one release, the first labels that differ decide.
pub proof fn first_different_label_decides(a: Version, b: Version, at: Size) {
  require a.numbers == b.numbers
  require at < a.prerelease.size, at < b.prerelease.size, a.prerelease[..at] == b.prerelease[..at]
  require label_is_before(a.prerelease[at], b.prerelease[at])
  claim a.is_before(b)

  key_holds_label(a, at)
  key_holds_label(b, at)
  start = a.numbers.flat_map(number_key).size + 1 + a.prerelease[..at].flat_map(label_key).size
  a_rest = a.prerelease[at + 1..].flat_map(label_key)
  b_rest = b.prerelease[at + 1..].flat_map(label_key)
  labels_begin_with_tag(a.prerelease[at + 1..])
  label_keys_sort(a.prerelease[at], a_rest, b.prerelease[at], b_rest)
  prove a.key()[start..] == label_key(a.prerelease[at]) + a_rest
  less_past(a.key(), b.key(), start)
}

// So 1.0-rc comes before 1.0-rc.1.
pub proof fn more_labels_come_later(a: Version, b: Version) {
  require a.numbers == b.numbers, 0 < a.prerelease.size < b.prerelease.size
  require a.prerelease == b.prerelease[..a.prerelease.size]
  claim a.is_before(b)
}

// The ledger finds a version by its key. So a yank counts for just the version that it names, and
// no version is compared with another's digest.
pub proof fn only_same_version_has_same_key(a: Version, b: Version) {
  claim (a.key() == b.key()) == (a.numbers == b.numbers and a.prerelease == b.prerelease)

  if a.numbers != b.numbers {
    at = common_size(a.numbers, b.numbers)
    if at < a.numbers.size and at < b.numbers.size {
      digits_sort_by_value(a.numbers[at], b.numbers[at])
    }

    numbers_are_ordered(a, b, at)
    numbers_are_ordered(b, a, at)
  } else if a.prerelease != b.prerelease {
    at = common_size(a.prerelease, b.prerelease)
    if at < a.prerelease.size and at < b.prerelease.size {
      labels_can_be_compared(a.prerelease[at], b.prerelease[at])
    }

    labels_are_ordered(a, b, at)
    labels_are_ordered(b, a, at)
  }
}

spec fn written_number(text: [u8], at: Int) -> Int {
  numbers = written_numbers(text)
  if 0 <= at < numbers.size { value_of_digits(numbers[at], 10) } else { 0 }
}

spec fn is_same_label(a: [u8], b: [u8]) -> Bool {
  if is_digits(a) and is_digits(b) {
    value_of_digits(a, 10) == value_of_digits(b, 10)
  } else {
    a == b
  }
}

// Two texts share a key exactly when they differ only in their builds, or in zeros that add
// nothing.
pub proof fn only_respellings_share_a_key(a: Version, a_text: [u8], b: Version, b_text: [u8]) {
  require a.is_read_from(a_text), b.is_read_from(b_text)

  spec count = max(written_numbers(a_text).size, written_numbers(b_text).size)
  spec a_labels = written_labels(a_text)
  spec b_labels = written_labels(b_text)
  claim (a.key() == b.key())
    == ((every at in 0..count { written_number(a_text, at) == written_number(b_text, at) })
      and a_labels.size == b_labels.size
      and every at, label in a_labels { is_same_label(label, b_labels[at]) })

  only_same_version_has_same_key(a, b)
  values_decide_numbers(a, b, count)
  prove every at in 0..min(a_labels.size, b_labels.size) {
    is_same_label(a_labels[at], b_labels[at]) == (a.prerelease[at] == b.prerelease[at])
  } by {
    texts_decide_label(a.prerelease[at], a_labels[at], b.prerelease[at], b_labels[at])
  }
}
