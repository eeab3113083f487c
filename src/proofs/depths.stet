// Why levels compare as their numbers do. Padded with zeros to one size, digits compare like text.
part of depths

spec fn has_only_digits(text: [u8]) -> Bool {
  every byte in text { '0' <= byte <= '9' }
}

spec fn is_trimmed_fraction(text: [u8]) -> Bool {
  has_only_digits(text) and (text.size == 0 or text[text.size - 1] != '0')
}

spec fn is_trimmed(level: Level) -> Bool {
  (size, whole, fraction) = level
  size == whole.size
    and has_only_digits(whole)
    and (size == 0 or whole[0] != '0')
    and is_trimmed_fraction(fraction)
}

spec fn is_level_of(level: Level, whole: [u8], fraction: [u8]) -> Bool {
  opaque

  is_trimmed(level)
    and whole == zeros(whole.size - level.0) + level.1
    and fraction == padded(level.2, fraction.size)
}

proof fn leading_zeros_add_nothing(count: Int, digits: [u8]) {
  claim value_of_digits(zeros(count) + digits, 10) == value_of_digits(digits, 10)
  decreases max(count, 0) + digits.size

  if digits.size > 0 {
    leading_zeros_add_nothing(count, digits[..digits.size - 1])
  } else if count > 0 {
    leading_zeros_add_nothing(count - 1, digits)
  }
}

proof fn trimming_keeps_value(level: Level, whole: [u8], fraction: [u8], places: Int) {
  require is_level_of(level, whole, fraction), fraction.size <= places
  claim scaled_parts(whole, fraction, places) == scaled_parts(level.1, level.2, places)
  claim is_trimmed(level) and level.2.size <= places

  leading_zeros_add_nothing(whole.size - level.0, level.1 + padded(level.2, places))
}

proof fn digits_compare_like_text(a: [u8], b: [u8]) {
  require a.size == b.size, has_only_digits(a), has_only_digits(b)
  claim (value_of_digits(a, 10) < value_of_digits(b, 10)) == a.less(b)
  claim (value_of_digits(a, 10) == value_of_digits(b, 10)) == (a == b)
  decreases a.size

  if a.size == 0 { return }
  last = a.size - 1
  digits_compare_like_text(a[..last], b[..last])
  if a[..last] == b[..last] { less_past(a, b, last) } else { less_before(a, b, last) }
}

proof fn padding_keeps_order(a: [u8], b: [u8], places: Int) {
  require is_trimmed_fraction(a), is_trimmed_fraction(b), a.size <= places, b.size <= places
  claim padded(a, places).less(padded(b, places)) == a.less(b)
  decreases places

  if places == 0 { return }
  rest_a = a[min(1, a.size)..]
  rest_b = b[min(1, b.size)..]
  padding_keeps_order(rest_a, rest_b, places - 1)
  prove padded(a, places)[1..] == padded(rest_a, places - 1)
  prove padded(b, places)[1..] == padded(rest_b, places - 1)
}

proof fn trimmed_levels_compare(a: Level, b: Level, places: Int) {
  require is_trimmed(a), is_trimmed(b), a.2.size <= places, b.2.size <= places
  claim (a < b) == (scaled_parts(a.1, a.2, places) < scaled_parts(b.1, b.2, places))

  digits_a = a.1 + padded(a.2, places)
  digits_b = b.1 + padded(b.2, places)
  wide_a = zeros(b.0 - a.0) + digits_a
  wide_b = zeros(a.0 - b.0) + digits_b
  leading_zeros_add_nothing(b.0 - a.0, digits_a)
  leading_zeros_add_nothing(a.0 - b.0, digits_b)
  digits_compare_like_text(wide_a, wide_b)

  // The first digit decides if the wholes differ in size. Otherwise they do, or else the fractions.
  if a.0 != b.0 {
    less_past(wide_a, wide_b, 0)
  } else if a.1 != b.1 {
    less_before(wide_a, wide_b, a.0)
  } else {
    less_past(wide_a, wide_b, a.0)
    padding_keeps_order(a.2, b.2, places)
  }
}
