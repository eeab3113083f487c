fn passing_figures(text: Str) -> List<Int> {
  [1, 2, 3, 4, 5].filter(figures => has_significant_figures(text, figures))
}

fn passing_places(text: Str) -> List<Int> {
  [0, 1, 2, 3].filter(places => has_decimal_places(text, places))
}

test "decimal places are counted as written" {
  expect passing_places("12") == [0]
  expect passing_places("1.5") == [1]
  expect passing_places("1.50") == [2]
  expect passing_places("-007.500") == [3]
}

test "leading zeros aren't significant" {
  expect passing_figures("0.0012") == [2]
  expect passing_figures("-0.05") == [1]
  expect passing_figures("012") == [2]
}

test "zeros between figures, or trailing after a point, are significant" {
  expect passing_figures("105") == [3]
  expect passing_figures("0.0120") == [3]
  expect passing_figures("10.0") == [3]
  expect passing_figures("100.00") == [5]
}

test "the zeros that end a whole number may or may not be significant" {
  expect passing_figures("1200") == [2, 3, 4]
  expect passing_figures("1020") == [3, 4]
  expect passing_figures("5") == [1]
}

test "zero passes as any number of figures" {
  expect passing_figures(each("0", "0.0", "-0.000")) == [1, 2, 3, 4, 5]
}

test "a number may have more digits than any machine number" {
  expect has_significant_figures("1" + "0".repeat(400), 1)
  expect not has_significant_figures("1" + "0".repeat(400) + "1", 1)
}

test "what isn't a plain number has no precision" {
  text = each("", "-", ".", ".5", "5.", "+5", "--5", " 5", "5 ", "1,5", "1.2.3", "1e3", "<5", "NaN")
  expect passing_places(text).is_empty() and passing_figures(text).is_empty()
}

// Writes each three-figure value at each scale, as a laboratory would.
test "a value that's rounded to three figures passes, and fails as two if it needs all three" {
  for value in 100..1000 {
    for places in 0..7 {
      scale = 10.pow(places)
      text = if places == 0 {
        "{value}"
      } else {
        "{value / scale}.{(value % scale).zero_pad(places)}"
      }

      expect has_significant_figures(text, 3) and not has_significant_figures(text, 4)
      expect has_significant_figures(text, 2) == (places == 0 and value % 10 == 0)
    }
  }
}

test "scientific notation has one digit, its places and an exponent" {
  expect is_scientific(each("1.25E-3", "-9.00e+12", "1.20E3", "0.00E0"), 2)
  expect is_scientific("4E5", 0)
  expect not is_scientific(each("1.2E3", "12.50E3", "0.25E3", "1.25", "1.25E", "1.25E+-3"), 2)
  expect not is_scientific(each("+1.25E3", ".25E3"), 2) and not is_scientific("4.E5", 0)
}

test "a number of any precision may have an exponent" {
  expect is_number(each("5", "-0.250", "1.5E-7", "12e3"))
  expect not is_number(each("", "abc", "1e", "e5", "1e1.5", "inf"))
}

test "a number of any precision may have a plus sign, or digits on just one side of its point" {
  expect is_number(each(".5", "5.", "+5", "+.5", "-.25", "1.e1", ".5E-3"))
  expect not is_number(each(".", "+", "-.", ".e3", "+e3", "1.2.", "..5", "+-5", "5+"))
}

// The summary sorts by `to_float`, so this also shows that it has a value for each of them.
test "a short text is a number exactly when the standard library can read it as one" {
  symbols: List<Text> = ["0", "+", "-", ".", "e", " "]
  var texts: List<Text> = [""]
  for _ in 0..7 {
    texts = texts.flat_map(text => symbols.map(symbol => "{text}{symbol}"))
    expect texts.first_where(text => is_number(text) != (text.to_float() is not none)) is none
  }
}
