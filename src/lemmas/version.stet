// The lemmas behind the claims in src/version.stet.
part of version

// Returns how many items two lists start with in common.
spec fn common_size<T: Exact>(a: [T], b: [T]) -> Int {
  claim 0 <= result <= min(a.size, b.size) and identical(a[..result], b[..result])
  claim result == min(a.size, b.size) or not identical(a[result], b[result])

  if a.size == 0 or b.size == 0 or not identical(a[0], b[0]) { return 0 }
  1 + common_size(a[1..], b[1..])
}

proof fn numbers_are_ordered(a: Version, b: Version, at: Size) {
  require at <= a.numbers.size, at <= b.numbers.size, a.numbers[..at] == b.numbers[..at]
  claim if at < b.numbers.size
      and (at == a.numbers.size
        or value_of_digits(a.numbers[at], 10) < value_of_digits(b.numbers[at], 10)) {
    a.is_before(b)
  }

  if at < b.numbers.size {
    if at == a.numbers.size {
      more_numbers_come_later(a, b)
    } else if value_of_digits(a.numbers[at], 10) < value_of_digits(b.numbers[at], 10) {
      numbers_compare_as_numbers(a, b, at)
    }
  }
}

proof fn labels_are_ordered(a: Version, b: Version, at: Size) {
  require a.numbers == b.numbers
  require at <= a.prerelease.size, at <= b.prerelease.size, a.prerelease[..at] == b.prerelease[..at]
  claim if at < b.prerelease.size
      and not a.prerelease.is_empty()
      and (at == a.prerelease.size or label_is_before(a.prerelease[at], b.prerelease[at])) {
    a.is_before(b)
  }

  claim if b.prerelease.is_empty() and not a.prerelease.is_empty() { a.is_before(b) }

  if not a.prerelease.is_empty() {
    if b.prerelease.is_empty() { prerelease_comes_first(a, b) }
    if at < b.prerelease.size {
      if at == a.prerelease.size {
        more_labels_come_later(a, b)
      } else if label_is_before(a.prerelease[at], b.prerelease[at]) {
        first_different_label_decides(a, b, at)
      }
    }
  }
}

proof fn labels_can_be_compared(a: Label, b: Label) {
  claim a == b or label_is_before(a, b) or label_is_before(b, a)

  if a is :number(low) and b is :number(high) { digits_sort_by_value(low, high) }
}

proof fn labels_begin_with_tag(labels: [Label]) {
  claim labels.flat_map(label_key).size == 0 or labels.flat_map(label_key)[0] <= word_tag
}

proof fn label_keys_sort(a: Label, a_rest: [u8], b: Label, b_rest: [u8]) {
  require label_is_before(a, b), a_rest.size == 0 or a_rest[0] <= word_tag
  claim (label_key(a) + a_rest).less(label_key(b) + b_rest)

  if a is :number(low) and b is :number(high) { digits_sort_by_value(low, high) }
  if a is :word(low) and b is :word(high) {
    less_past(label_key(a) + a_rest, label_key(b) + b_rest, common_size(low, high) + 1)
  }
}

proof fn key_holds_label(version: Version, at: Size) {
  require at < version.prerelease.size

  spec labels = version.prerelease
  claim version.key()
    == version.numbers.flat_map(number_key)
      + [prerelease_tag]
      + labels[..at].flat_map(label_key)
      + label_key(labels[at])
      + labels[at + 1..].flat_map(label_key)

  prove labels == labels[..at] + [labels[at]] + labels[at + 1..]
  flat_map_join(labels[..at] + [labels[at]], labels[at + 1..], label_key)
}

proof fn key_holds_number(version: Version, at: Size) {
  require at < version.numbers.size

  spec front = version.numbers[..at].flat_map(number_key)
  spec number = version.numbers[at]
  claim version.key().starts_with(front + [number_tag, u8(number.size)] + number)

  prove version.numbers == version.numbers[..at] + [number] + version.numbers[at + 1..]
  flat_map_join(version.numbers[..at] + [number], version.numbers[at + 1..], number_key)
}

proof fn digits_sort_by_value(a: Number, b: Number) {
  claim (value_of_digits(a, 10) < value_of_digits(b, 10))
    == (a.size < b.size or (a.size == b.size and a.less(b)))
  claim (value_of_digits(a, 10) == value_of_digits(b, 10)) == (a == b)
  decreases a.size + b.size

  (a_front, b_front) = (a[..max(a.size - 1, 0)], b[..max(b.size - 1, 0)])
  if not a.is_empty() or not b.is_empty() { digits_sort_by_value(a_front, b_front) }
  if a.size == b.size {
    if a_front == b_front { less_past(a, b, a_front.size) } else { less_before(a, b, a_front.size) }
  }
}

proof fn leading_zeros_add_nothing(digits: [u8], zeros: Int) {
  require 0 <= zeros <= digits.size, every at in 0..zeros { digits[at] == '0' }
  claim value_of_digits(digits[zeros..], 10) == value_of_digits(digits, 10)
  decreases digits.size

  if digits.size > 0 {
    leading_zeros_add_nothing(digits[..digits.size - 1], min(zeros, digits.size - 1))
  }
}

proof fn values_decide_numbers(a: Version, b: Version, count: Int) {
  require a.numbers.size <= count, b.numbers.size <= count
  claim if (every at in 0..count { number_at(a.numbers, at) == number_at(b.numbers, at) }) {
    a.numbers == b.numbers
  }

  if a.numbers.size != b.numbers.size {
    longer = if a.numbers.size > b.numbers.size { a.numbers } else { b.numbers }
    digits_sort_by_value(longer[longer.size - 1], [])
  } else if a.numbers != b.numbers {
    at = common_size(a.numbers, b.numbers)
    digits_sort_by_value(a.numbers[at], b.numbers[at])
  }
}

proof fn texts_decide_label(a: Label, a_text: [u8], b: Label, b_text: [u8]) {
  require a.is_read_from(a_text), b.is_read_from(b_text)
  claim is_same_label(a_text, b_text) == (a == b)

  if a is :number(low) and b is :number(high) { digits_sort_by_value(low, high) }
}
