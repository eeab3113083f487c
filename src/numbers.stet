// Judges numbers by their digits. Nothing here converts one to a float, which would lose its zeros.
//
// A plain number is an optional minus sign and digits, with at most one point, which has digits on
// both sides.

pub type Figures = Size where it >= 1

// The digits on each side of the point. `fraction` is empty if there's no point.
pub data Number { whole: [u8], fraction: [u8] }

fn parse(text: [u8]) -> Number? {
  (whole, fraction) = (text.strip_prefix("-") else text).cut('.')
  if not is_digit_run(whole) { return none }
  digits = fraction else return Number { whole, fraction: [] }
  if is_digit_run(digits) { Number { whole, fraction: digits } } else { none }
}

// One or more digits, and nothing else.
pub fn is_digit_run(text: [u8]) -> Bool {
  not text.is_empty() and text.all(byte => byte.is_digit())
}

pub fn has_decimal_places(text: [u8], places: Size) -> Bool {
  claim result == is_written_to_places(text, places)

  parse(text) is some(number) and number.fraction.size == places
}

// Leading zeros never count, and trailing zeros after a point always do. Those that end a whole
// number may only be holding its place, so they count if they're needed. Zero always passes.
pub fn has_significant_figures(text: [u8], figures: Figures) -> Bool {
  claim result == is_written_to_figures(text, figures)

  number = parse(text) else return false
  digits = concat([number.whole, number.fraction])
  digits_have_figures(digits, figures, may_pad: number.fraction.is_empty())
}

fn digits_have_figures(digits: [u8], figures: Figures, may_pad: Bool) -> Bool {
  claim result == shows_figures(digits, figures, may_pad)

  first = digits.find_where(digit => digit != '0') else return true
  if digits.size - first < figures { return false }
  extra = digits[first + figures..]
  extra.is_empty() or may_pad and extra.all(digit => digit == '0')
}

// As in 1.25E-3, which has two places. The one digit before the point is 0 only in zero itself.
pub fn is_scientific(text: [u8], places: Size) -> Bool {
  claim result == is_written_scientific(text, places)

  (mantissa, some(exponent)) = text.cut_in(exponent_letters) else return false
  number = parse(mantissa) else return false
  is_exponent(exponent)
    and number.fraction.size == places
    and number.whole.size == 1
    and (number.whole[0] != '0' or number.fraction.all(digit => digit == '0'))
}

// This fixes no format, so `+5`, `.5` and `5.` pass too, with or without an exponent.
pub fn is_number(text: [u8]) -> Bool {
  claim result == is_written_as_number(text)

  (mantissa, exponent) = text.cut_in(exponent_letters)
  if exponent is some(power) and not is_exponent(power) { return false }
  parse_loosely(unsigned(mantissa)) is not none
}

// Reads one or more digits, with at most one point before, among or after them.
pub fn parse_loosely(text: [u8]) -> Number? {
  (whole, after_point) = text.cut('.')
  fraction = after_point else []
  has_digits = if whole.is_empty() {
    is_digit_run(fraction)
  } else {
    is_digit_run(whole) and (fraction.is_empty() or is_digit_run(fraction))
  }

  if has_digits { Number { whole, fraction } } else { none }
}

const exponent_letters = ascii_set("Ee")

fn is_exponent(text: [u8]) -> Bool { is_digit_run(unsigned(text)) }

fn unsigned(text: [u8]) -> [u8] { text.strip_prefix("-") else text.strip_prefix("+") else text }

// The terms that the claims use. They share no code with the functions above.

pub spec fn is_written_to_places(text: [u8], places: Int) -> Bool {
  body = without_sign(text)
  if places == 0 { is_digits(body) } else { has_point_at(body, body.size - places - 1) }
}

pub spec fn is_written_to_figures(text: [u8], figures: Int) -> Bool {
  body = without_sign(text)
  if is_digits(body) { return shows_figures(body, figures, may_pad: true) }
  any point in 0..body.size {
    has_point_at(body, point)
      and shows_figures(body[..point] + body[point + 1..], figures, may_pad: false)
  }
}

pub spec fn is_written_scientific(text: [u8], places: Int) -> Bool {
  any letter in 0..text.size {
    has_exponent_at(text, letter) and is_mantissa(text[..letter], places)
  }
}

pub spec fn is_written_as_number(text: [u8]) -> Bool {
  is_free_form(text) or any letter in 0..text.size {
    has_exponent_at(text, letter) and is_free_form(text[..letter])
  }
}

// Without its sign and its point, if it has them, it's one or more digits.
spec fn is_free_form(text: [u8]) -> Bool {
  body = if text.size > 0 and text[0] is '+' | '-' { text[1..] } else { text }
  is_digits(body) or any point in 0..body.size {
    body[point] == '.' and is_digits(body[..point] + body[point + 1..])
  }
}

// One digit, and then the places. Only zero may start with 0.
spec fn is_mantissa(text: [u8], places: Int) -> Bool {
  body = without_sign(text)
  is_written_to_places(text, places)
    and body.size == (if places == 0 { 1 } else { places + 2 })
    and (body[0] != '0' or every byte in body { byte == '0' or byte == '.' })
}

spec fn has_exponent_at(text: [u8], letter: Int) -> Bool {
  0 <= letter < text.size - 1
    and text[letter] is 'E' | 'e'
    and is_digits(text[if text[letter + 1] is '+' | '-' { letter + 2 } else { letter + 1 }..])
}

spec fn without_sign(text: [u8]) -> [u8] {
  if text.size > 0 and text[0] == '-' { text[1..] } else { text }
}

spec fn is_digits(text: [u8]) -> Bool {
  text.size > 0 and every byte in text { '0' <= byte <= '9' }
}

spec fn has_point_at(text: [u8], point: Int) -> Bool {
  0 <= point < text.size
    and text[point] == '.'
    and is_digits(text[..point])
    and is_digits(text[point + 1..])
}

spec fn shows_figures(digits: [u8], figures: Int, may_pad: Bool) -> Bool {
  (every digit in digits { digit == '0' })
    or any first in 0..digits.size { has_figures_at(digits, first, figures, may_pad) }
}

// A run of `figures` digits starts at `first` with a digit other than 0. Only zeros come before it,
// and nothing comes after it, unless zeros may pad it.
spec fn has_figures_at(digits: [u8], first: Int, figures: Int, may_pad: Bool) -> Bool {
  0 <= first < first + figures <= digits.size
    and digits[first] != '0'
    and (may_pad or first + figures == digits.size)
    and every index in 0..digits.size { first <= index < first + figures or digits[index] == '0' }
}
