import ./helpers { faults_in, header }

const rules = "group LOCA\nkey LOCA_ID"
const loca = header("LOCA", "LOCA_ID|LOCA_FDEP|LOCA_GL", units: "|m|m", types: "ID|2DP|3SF")

test "each value is judged by its own column's type" {
  expect faults_in(loca + "DATA|BH1|9.00|10.0\nDATA|BH2||\nDATA|BH3|10.0|9.000", rules) == [
    `line 7: LOCA_FDEP "10.0" isn't a number with 2 decimal places`,
    `line 7: LOCA_GL "9.000" isn't a number with 3 significant figures`,
  ]
}

test "an unknown type is one fault, and the other columns are still checked" {
  expect faults_in(loca.replace("2DP", "2D") + "DATA|BH1|9|9", rules) == [
    `line 4: LOCA_FDEP has the unknown type "2D"`,
    `line 5: LOCA_GL "9" isn't a number with 3 significant figures`,
  ]
}

test "values aren't judged by types that may belong to other columns" {
  expect faults_in(loca + "DATA|BH1|x", rules) == ["line 5: the line has 2 values for 3 headings"]
  expect faults_in(loca.replace("ID|2DP", "2DP") + "DATA|BH1|9.00|10.0", rules)
    == ["line 4: the line has 2 values for 3 headings"]
}

test "a loosely written number passes only under a type that fixes no format" {
  loose = header("LOCA", "LOCA_ID|LOCA_MC|LOCA_DP|LOCA_SF", types: "X|MC|1DP|1SF")
  rows = "DATA|a|+.5|.5|5\nDATA|b|.|0.5|5.\nDATA|c|+|+0.5|0.5\nDATA|d|.e3||\nDATA|e|1.2.||"
  expect faults_in(loose + rows, rules) == [
    `line 5: LOCA_DP ".5" isn't a number with 1 decimal place`,
    `line 6: LOCA_MC "." isn't a number`,
    `line 6: LOCA_SF "5." isn't a number with 1 significant figure`,
    `line 7: LOCA_MC "+" isn't a number`,
    `line 7: LOCA_DP "+0.5" isn't a number with 1 decimal place`,
    `line 8: LOCA_MC ".e3" isn't a number`,
    `line 9: LOCA_MC "1.2." isn't a number`,
  ]
}
