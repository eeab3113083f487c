import ./dictionary as dictionaries
import ./helpers { ags }

fn faults_in(shorthand: Str) -> List<Text> {
  rules = dictionaries.parse("group LOCA\nkey LOCA_ID")
  validate(ags(shorthand), rules).faults.map(fault => fault.describe())
}

const loca = "GROUP|LOCA\nHEADING|LOCA_ID|LOCA_FDEP|LOCA_GL\nUNIT||m|m\nTYPE|ID|2DP|3SF\n"

test "each value is judged by its own column's type" {
  expect faults_in(loca + "DATA|BH1|9.00|10.0\nDATA|BH2||\nDATA|BH3|10.0|9.000") == [
    `line 7: LOCA_FDEP "10.0" isn't a number with 2 decimal places`,
    `line 7: LOCA_GL "9.000" isn't a number with 3 significant figures`,
  ]
}

test "an unknown type is one fault, and the other columns are still checked" {
  expect faults_in(loca.replace("2DP", "2D") + "DATA|BH1|9|9") == [
    `line 4: LOCA_FDEP has the unknown type "2D"`,
    `line 5: LOCA_GL "9" isn't a number with 3 significant figures`,
  ]
}

test "values aren't judged by types that may belong to other columns" {
  expect faults_in(loca + "DATA|BH1|x") == ["line 5: the line has 2 values for 3 headings"]
  expect faults_in(loca.replace("ID|2DP", "2DP") + "DATA|BH1|9.00|10.0")
    == ["line 4: the line has 2 values for 3 headings"]
}
