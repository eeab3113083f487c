// Dates, times and angles. The form of a date or a time is given by its column's unit.
import time
import ./numbers { is_digit_run }

// The unit is all or part of yyyy-mm-ddThh:mm:ss.sssZ(+hh:mm), as ISO 8601 has it.
pub fn is_date_time(text: Str, unit: Str) -> Bool {
  if unit.starts_with("hh") { return is_zoned_time(text, unit) }
  (date_unit, some(time_unit)) = unit.cut('T') else return is_date(text, unit)
  (date, some(clock)) = text.cut('T') else return false
  date_unit == "yyyy-mm-dd" and is_date(date, date_unit) and is_zoned_time(clock, time_unit)
}

// The first part has two digits or more, and no limit, since a test may run for days.
pub fn is_elapsed_time(text: Str, unit: Str) -> Bool {
  (first, some(rest)) = text.cut(':') else return false
  first.size >= 2 and is_digit_run(first) and match unit {
    "hh:mm" | "mm:ss" => is_below(rest, 60)
    "hh:mm:ss" =>
      rest.cut(':') is (minutes, some(seconds)) and is_below(minutes, 60) and is_below(seconds, 60)
    else => false
  }
}

// Degrees, minutes and seconds, as in -51:28:52.498.
pub fn is_angle(text: Str) -> Bool {
  (degrees, some(rest)) = text.trim_prefix("-").cut(':') else return false
  (minutes, some(seconds)) = rest.cut(':') else return false
  (whole, fraction) = seconds.cut('.')
  if fraction is some(digits) and not is_digit_run(digits) { return false }
  is_digit_run(degrees) and is_below(minutes, 60) and is_below(whole, 60)
}

fn is_date(text: Str, unit: Str) -> Bool {
  if text.size > "yyyy-mm-dd".size { return false }
  day = match unit {
    "yyyy" => "{text}-01-01"
    "yyyy-mm" => "{text}-01"
    "yyyy-mm-dd" => "{text}"
    else => return false
  }

  time.Date.read(day) is not none
}

const signs = ascii_set("+-")

// A unit with a zone takes Z for UTC, or an offset such as +01:00.
fn is_zoned_time(text: Str, unit: Str) -> Bool {
  clock_unit = unit.strip_suffix("Z(+hh:mm)")
    else unit.strip_suffix("+hh:mm")
    else unit.strip_suffix("Z")
    else return is_time_of_day(text, unit)
  if text.strip_suffix("Z") is some(clock) { return is_time_of_day(clock, clock_unit) }
  (clock, some(offset)) = text.cut_in(signs) else return false
  is_time_of_day(clock, clock_unit) and is_time_of_day(offset, "hh:mm")
}

fn is_time_of_day(text: Str, unit: Str) -> Bool {
  (clock_unit, fraction_unit) = unit.cut('.')
  (clock, fraction) = text.cut('.')
  fraction_fits = match (fraction_unit, fraction) {
    (none, none) => true
    (some(letters), some(digits)) => clock_unit == "hh:mm:ss"
      and is_digit_run(digits)
      and letters.size == digits.size
      and letters.bytes.all(letter => letter == 's')
    else => false
  }

  (hours, rest) = clock.cut(':')
  rest_fits = match clock_unit {
    "hh" => rest is none
    "hh:mm" | "hh:mm:ss" => is_elapsed_time(clock, clock_unit)
    else => false
  }

  is_below(hours, 24) and rest_fits and fraction_fits
}

// Exactly two digits, whose value is below the limit.
fn is_below(text: Str, limit: Int) -> Bool {
  text.size == 2 and text.parse_digits(10) is some(value) and value < limit
}
