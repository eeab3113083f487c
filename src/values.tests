import server/scenarios { CommandResult }
import ./fixtures { loca_entry }
import ./helpers { ags, faults_in, header }
import ./runs { expect_run, not_checked }

const rules = "group LOCA\nkey LOCA_ID"
const loca = header("LOCA", "LOCA_ID|LOCA_FDEP|LOCA_GL", units: "|m|m", types: "ID|2DP|3SF")

test "each value is judged by its own column's type" {
  expect faults_in(loca + "DATA|BH1|9.00|10.0\nDATA|BH2||\nDATA|BH3|10.0|9.000", rules) == [
    `line 7: LOCA_FDEP "10.0" isn't a number with 2 decimal places`,
    `line 7: LOCA_GL "9.000" isn't a number with 3 significant figures`,
  ]
}

test "an unknown type is one fault, and the other columns are still checked" {
  expect faults_in(loca.replace("2DP", "2D") + "DATA|BH1|9|9", rules) == [
    `line 4: LOCA_FDEP has the unknown type "2D"`,
    `line 5: LOCA_GL "9" isn't a number with 3 significant figures`,
  ]
}

test "values aren't judged by types that may belong to other columns" {
  expect faults_in(loca + "DATA|BH1|x", rules) == ["line 5: the line has 2 values for 3 headings"]
  expect faults_in(loca.replace("ID|2DP", "2DP") + "DATA|BH1|9.00|10.0", rules)
    == ["line 4: the line has 2 values for 3 headings"]
}

test "a loosely written number passes only under a type that fixes no format" {
  loose = header("LOCA", "LOCA_ID|LOCA_MC|LOCA_DP|LOCA_SF", types: "X|MC|1DP|1SF")
  rows = "DATA|a|+.5|.5|5\nDATA|b|.|0.5|5.\nDATA|c|+|+0.5|0.5\nDATA|d|.e3||\nDATA|e|1.2.||"
  expect faults_in(loose + rows, rules) == [
    `line 5: LOCA_DP ".5" isn't a number with 1 decimal place`,
    `line 6: LOCA_MC "." isn't a number`,
    `line 6: LOCA_SF "5." isn't a number with 1 significant figure`,
    `line 7: LOCA_MC "+" isn't a number`,
    `line 7: LOCA_DP "+0.5" isn't a number with 1 decimal place`,
    `line 8: LOCA_MC ".e3" isn't a number`,
    `line 9: LOCA_MC "1.2." isn't a number`,
  ]
}

test "numbers are judged as written, with their leading and trailing zeros" with scenarios {
  entries = loca_entry + """
    group TEST
      parent LOCA
      key LOCA_ID TEST_REF
    """
  file = """
    GROUP|LOCA
    HEADING|LOCA_ID|LOCA_FDEP
    UNIT||m
    TYPE|ID|2DP
    DATA|BH1|007.50

    GROUP|TEST
    HEADING|LOCA_ID|TEST_REF|TEST_SF|TEST_DP|TEST_SCI
    UNIT|||kPa||m/s
    TYPE|ID|X|3SF|0DP|1SCI
    DATA|BH1|a|0.0120|12|2.5E-9
    DATA|BH1|b|1200|-3|0.0e0
    DATA|BH1|c|0.0||-1.0E+3
    DATA|BH1|d|0.012|12.0|0.5E-9
    DATA|BH1|e|1201|1e3|2.50E-9
    """
  stdout = """
    Faults
      line 14: TEST_SF "0.012" isn't a number with 3 significant figures
      line 14: TEST_DP "12.0" isn't a number with 0 decimal places
      line 14: TEST_SCI "0.5E-9" isn't in scientific notation with 1 decimal place
      line 15: TEST_SF "1201" isn't a number with 3 significant figures
      line 15: TEST_DP "1e3" isn't a number with 0 decimal places
      line 15: TEST_SCI "2.50E-9" isn't in scientific notation with 1 decimal place

    Borehole BH1
      Location
        Line  Depth
           5  007.50 m

    {not_checked}
    6 faults found.

    """
  expect_run(ags(file), "", CommandResult { exit_code: 1, stdout }, entries)
}

test "a bad date, time, angle or flag is told the form that it needs" with scenarios {
  entries = """
    group LOCA
      key LOCA_ID
      show LOCA_STAR Started
      show LOCA_DURN
    """
  file = """
    GROUP|LOCA
    HEADING|LOCA_ID|LOCA_STAR|LOCA_DURN|LOCA_LAT|LOCA_FLAG
    UNIT||yyyy-mm-dd|hh:mm||
    TYPE|ID|DT|T|DMS|YN
    DATA|BH1|2024-02-29|36:15|-51:28:52.498|y
    DATA|BH2|2026-02-29|36:75|51.48|Yes
    """
  stdout = """
    Faults
      line 6: LOCA_STAR "2026-02-29" isn't an ISO 8601 date or time in the form of its unit, "yyyy-mm-dd"
      line 6: LOCA_DURN "36:75" isn't an elapsed time in the form of its unit, "hh:mm"
      line 6: LOCA_LAT "51.48" isn't an angle in degrees:minutes:seconds
      line 6: LOCA_FLAG "Yes" isn't Y or N

    Borehole BH1
      LOCA
        Line  Started     LOCA_DURN
           5  2024-02-29  36:15

    Borehole BH2
      LOCA
        Line  Started     LOCA_DURN
    !      6  2026-02-29  36:75      FAULTY

    {not_checked}
    4 faults found.

    """
  expect_run(ags(file), "", CommandResult { exit_code: 1, stdout }, entries)
}
