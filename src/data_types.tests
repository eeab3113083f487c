table Example | code: Str | unit: Str    | good: Str      | bad: Str {
  whole       | "0DP"     | ""           | "12"           | "12.0"
  places      | "2DP"     | "m"          | "1.50"         | "1.5"
  many        | "10DP"    | ""           | "0.0123456789" | "0.1"
  figures     | "2SF"     | "kPa"        | "0.050"        | "0.05"
  scientific  | "1SCI"    | "m/s"        | "2.5E-9"       | "2.50E-9"
  variable    | "U"       | ""           | "2.125"        | "<2"
  moisture    | "MC"      | "%"          | "23"           | "wet"
  date        | "DT"      | "yyyy-mm-dd" | "2026-03-05"   | "2026-02-30"
  elapsed     | "T"       | "hh:mm"      | "36:15"        | "36:75"
  angle       | "DMS"     | ""           | "51:28:52"     | "51.48"
  flag        | "YN"      | ""           | "Y"            | "Yes"
}

test "each code chooses its own check, and allows an empty value" {
  example = each(Example.all)
  data_type = DataType.parse(example.code) else panic("the code is known")
  expect data_type.allows(example.good, example.unit)
  expect data_type.allows("", example.unit)
  expect not data_type.allows(example.bad, example.unit)
}

expect DataType.parse(each("X", "XN", "ID", "PA", "PT", "PU", "RL")) == :text

expect DataType.parse(each("", "DP", "0SF", "-1DP", "2dp", "2 DP", "99999999999999999999DP"))
  is none

test "a fault says what its type requires" {
  example = each(Example.all)
  data_type = DataType.parse(example.code) else panic("the code is known")
  expect data_type.describe(example.unit) == match example {
    :whole => "a number with 0 decimal places"
    :places => "a number with 2 decimal places"
    :many => "a number with 10 decimal places"
    :figures => "a number with 2 significant figures"
    :scientific => "in scientific notation with 1 decimal place"
    :variable | :moisture => "a number"
    :date => `an ISO 8601 date or time in the form of its unit, "yyyy-mm-dd"`
    :elapsed => `an elapsed time in the form of its unit, "hh:mm"`
    :angle => "an angle in degrees:minutes:seconds"
    :flag => "Y or N"
  }
}
