// Reads depths, which compare exactly however many digits they have.
part proofs/depths

import ./numbers

// The number of digits before the point, those digits, and the ones after it, all without the zeros
// that add nothing. So levels compare as their numbers do, and a greater one is deeper.
pub type Level = (Size, [u8], [u8])

pub data Depth { written: Str, level: Level }

pub fn surface() -> Depth { Depth { written: "0", level: (0, "", "") } }

const zero = ascii_set("0")

pub fn parse(text: Str) -> Depth? {
  claim (result is not none) == is_written_as_depth(text)
  claim if result is some(depth) {
    depth.written == text and is_level_of(depth.level, whole_of(text), fraction_of(text))
  }

  number = try numbers.parse_loosely(text)
  whole = number.whole.trim_start_chars(zero)
  Depth { written: text, level: (whole.size, whole, number.fraction.trim_end_chars(zero)) }
}

pub proof fn levels_compare_by_value(a: Str, b: Str) {
  spec places = a.size + b.size
  claim if parse(a) is some(first) and parse(b) is some(second) {
    (first.level < second.level) == (scaled(a, places) < scaled(b, places))
  }

  first = parse(a) else return
  second = parse(b) else return
  trimming_keeps_value(first.level, whole_of(a), fraction_of(a), places)
  trimming_keeps_value(second.level, whole_of(b), fraction_of(b), places)
  trimmed_levels_compare(first.level, second.level, places)
}

// The terms that the claims use.

// The number times ten to the power of `places`, which is at least as many as it has.
spec fn scaled(text: [u8], places: Int) -> Int {
  scaled_parts(whole_of(text), fraction_of(text), places)
}

spec fn scaled_parts(whole: [u8], fraction: [u8], places: Int) -> Int {
  value_of_digits(whole + padded(fraction, places), 10)
}

spec fn whole_of(text: [u8]) -> [u8] { text[..text.find_where(byte => byte == '.') else text.size] }

spec fn fraction_of(text: [u8]) -> [u8] { text[min(whole_of(text).size + 1, text.size)..] }

spec fn padded(fraction: [u8], places: Int) -> [u8] { fraction + zeros(places - fraction.size) }

spec fn zeros(count: Int) -> [u8] { repeated_byte('0', max(count, 0)) }

// Without its point, if it has one, it's one or more digits.
spec fn is_written_as_depth(text: [u8]) -> Bool {
  is_digits(text) or any point in 0..text.size {
    text[point] == '.' and is_digits(text[..point] + text[point + 1..])
  }
}

spec fn is_digits(text: [u8]) -> Bool {
  text.size > 0 and every byte in text { '0' <= byte <= '9' }
}
