fn level_of(text: Str) -> Level { parse(text)?.level else panic("{text} is a depth") }

test "a depth is digits with at most one point" {
  text = each("0", "12", "007.50", ".3", "5.")
  expect parse(text)?.written == text
}

test "a depth has no sign, exponent or space" {
  expect parse(each("", ".", "-1.00", "-0", "+5", "1e3", "1.2.", "..1", " 1", "1 ", "1,5")) is none
}

test "every way to write zero is the surface" {
  expect level_of(each("0", "0.", ".0", "000.000")) == surface().level
}

test "short depths compare as their values do" {
  parts: List<Text> = ["", "0", "1", "9", "00", "01", "09", "10", "19", "90"]
  var depths = List<(Text, Int)>()
  for whole in parts {
    for fraction in parts {
      hundredths = "{whole}{fraction.pad_end(2, '0')}".to_int() else panic("these are digits")
      if whole != "" or fraction != "" { depths.push(("{whole}.{fraction}", hundredths)) }
      if whole != "" and fraction == "" { depths.push((whole, hundredths)) }
    }
  }

  for (a, a_value) in depths {
    for (b, b_value) in depths { expect (level_of(a) < level_of(b)) == (a_value < b_value) }
  }
}

test "depths that are too long for a float still compare exactly" {
  zeros = "0".repeat(400)
  expect level_of("1") < level_of("1.{zeros}1")
  expect level_of("9".repeat(400)) < level_of("1{zeros}")
  expect level_of("1{zeros}0") < level_of("1{zeros}1")
  expect level_of("{zeros}4.2{zeros}") == level_of("4.2")
}
