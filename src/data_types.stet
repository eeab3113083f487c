// The types that a TYPE line can declare, and the values that each allows.
import ./numbers
import ./times

pub type DataType =
  | text
  | decimal_places(Size)
  | significant_figures(numbers.Figures)
  | scientific(Size)
  | number
  | date_time
  | elapsed_time
  | angle
  | yes_or_no

pub fn DataType.parse(code: Str) -> DataType? {
  claim every data_type: DataType { (result == data_type) == declares(code, data_type) }

  if count_before("DP", code) is some(places) { return :decimal_places(places) }
  if count_before("SCI", code) is some(places) { return :scientific(places) }
  if count_before("SF", code) is some(figures) {
    return :significant_figures(try numbers.Figures.of(figures))
  }

  match code {
    // Pick lists and record links refer to standard groups, so any text passes here.
    "X" | "XN" | "ID" | "PA" | "PT" | "PU" | "RL" => :text
    "U" | "MC" => :number
    "DT" => :date_time
    "T" => :elapsed_time
    "DMS" => :angle
    "YN" => :yes_or_no
    else => none
  }
}

fn count_before(suffix: Str, code: Str) -> Size? {
  claim every count: Size {
    (result == count) == is_count_and_suffix(code, count, suffix)
  }

  digits = try code.strip_suffix(suffix)
  Size.of(try digits.parse_digits(10))
}

// An empty value means that nothing was recorded, which every type allows.
pub fn DataType.allows(self, value: Str, unit: Str) -> Bool {
  claim result == fits(value, self, unit)

  value.is_empty() or match self {
    :text => true
    :decimal_places(places) => numbers.has_decimal_places(value, places)
    :significant_figures(figures) => numbers.has_significant_figures(value, figures)
    :scientific(places) => numbers.is_scientific(value, places)
    :number => numbers.is_number(value)
    :date_time => times.is_date_time(value, unit)
    :elapsed_time => times.is_elapsed_time(value, unit)
    :angle => times.is_angle(value)
    :yes_or_no => value is "Y" | "N" | "y" | "n"
  }
}

// Completes the sentence "This value isn't …".
pub fn DataType.describe(self, unit: Str) -> Text {
  match self {
    :text => "text"
    :decimal_places(places) => "a number with {places.with_noun("decimal place")}"
    :significant_figures(figures) => "a number with {figures.with_noun("significant figure")}"
    :scientific(places) => "in scientific notation with {places.with_noun("decimal place")}"
    :number => "a number"
    :date_time => "an ISO 8601 date or time in the form of its unit, \"{unit}\""
    :elapsed_time => "an elapsed time in the form of its unit, \"{unit}\""
    :angle => "an angle in degrees:minutes:seconds"
    :yes_or_no => "Y or N"
  }
}

// The terms that the claims use.

pub spec fn declares(code: Str, data_type: DataType) -> Bool {
  match data_type {
    :text => code is "X" | "XN" | "ID" | "PA" | "PT" | "PU" | "RL"
    :decimal_places(places) => is_count_and_suffix(code, places, "DP")
    :significant_figures(figures) => is_count_and_suffix(code, figures, "SF")
    :scientific(places) => is_count_and_suffix(code, places, "SCI")
    :number => code is "U" | "MC"
    :date_time => code == "DT"
    :elapsed_time => code == "T"
    :angle => code == "DMS"
    :yes_or_no => code == "YN"
  }
}

spec fn is_count_and_suffix(code: [u8], count: Int, suffix: [u8]) -> Bool {
  code.ends_with(suffix) and code[..code.size - suffix.size].parse_digits(10) == count
}

// For dates, times and angles this says only which check decides. Those checks are tested.
pub spec fn fits(value: Str, data_type: DataType, unit: Str) -> Bool {
  value == "" or match data_type {
    :text => true
    :decimal_places(places) => numbers.is_written_to_places(value, places)
    :significant_figures(figures) => numbers.is_written_to_figures(value, figures)
    :scientific(places) => numbers.is_written_scientific(value, places)
    :number => numbers.is_written_as_number(value)
    :date_time => times.is_date_time(value, unit)
    :elapsed_time => times.is_elapsed_time(value, unit)
    :angle => times.is_angle(value)
    :yes_or_no => value is "Y" | "N" | "y" | "n"
  }
}
