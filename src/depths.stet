// Reads depths, which compare exactly however many digits they have.

// The number of digits before the point, those digits, and the ones after it, all without the zeros
// that add nothing. So levels compare as their numbers do, and a greater one is deeper.
pub type Level = (Size, [u8], [u8])

pub data Depth { written: Str, level: Level }

pub fn surface() -> Depth { Depth { written: "0", level: (0, "", "") } }

const zero = ascii_set("0")

pub fn parse(text: Str) -> Depth? {
  claim (result is not none) == is_written_as_depth(text)
  claim if result is some(depth) { depth.written == text }

  (before_point, after_point) = text.bytes.cut('.')
  fraction = after_point else []
  if before_point.is_empty() and fraction.is_empty() { return none }
  if not are_digits(before_point) or not are_digits(fraction) { return none }
  whole = before_point.trim_start_chars(zero)
  Depth { written: text, level: (whole.size, whole, fraction.trim_end_chars(zero)) }
}

fn are_digits(text: [u8]) -> Bool { text.all(byte => byte.is_digit()) }

// Without its point, if it has one, it's one or more digits.
spec fn is_written_as_depth(text: [u8]) -> Bool {
  is_digits(text) or any point in 0..text.size {
    text[point] == '.' and is_digits(text[..point] + text[point + 1..])
  }
}

spec fn is_digits(text: [u8]) -> Bool {
  text.size > 0 and every byte in text { '0' <= byte <= '9' }
}
