import server/scenarios { CommandResult }
import ./helpers { ags, faults_in, header }
import ./runs { expect_run, not_checked }

const rules = """
  group LOCA
    key LOCA_ID
  group SAMP
    parent LOCA
    key LOCA_ID SAMP_REF
  group LNMC
    parent SAMP
    key SPEC_REF
  """

// These rows start at line 5.
fn faults_in_samples(rows: Str) -> List<Text> {
  parents = header("LOCA", "LOCA_ID") + "DATA|BH\nDATA|BH1\nDATA|BH2"
  faults_in(header("SAMP", "LOCA_ID|SAMP_REF|SAMP_REM") + rows + "\n" + parents, rules)
}

test "every row with the same key is reported, whatever its other fields" {
  expect faults_in_samples("DATA|BH1|1|a\nDATA|BH1|2|a\nDATA|BH1|1|b\nDATA|BH1|1|c") == [
    `line 5: duplicate of line 8: both have LOCA_ID "BH1", SAMP_REF "1"`,
    `line 7: duplicate of line 5: both have LOCA_ID "BH1", SAMP_REF "1"`,
    `line 8: duplicate of line 5: both have LOCA_ID "BH1", SAMP_REF "1"`,
  ]
}

test "rows that share only part of a key aren't duplicates" {
  expect faults_in_samples("DATA|BH1|1|\nDATA|BH2|1|\nDATA|BH1|2|\nDATA|BH1||").is_empty()
}

test "key fields don't run together" {
  expect faults_in_samples("DATA|BH1|1|\nDATA|BH|11|").is_empty()
}

test "key fields are compared as written" {
  expect faults_in_samples("DATA|BH1|1.0|\nDATA|BH1|1.00|\nDATA|BH1|a|\nDATA|BH1|A|").is_empty()
}

test "a row of the wrong width has its key checked for spaces" {
  expect faults_in_samples("DATA|BH1|1 ") == [
    "line 5: the line has 2 values for 3 headings",
    `line 5: SAMP_REF "1 " begins or ends with a space`,
  ]
}

test "spaces are reported in the key's order, and not the columns'" {
  expect faults_in(header("LOCA", "B|A") + "DATA| b|a ", "group LOCA\nkey A B")
    == [`line 5: A "a " begins or ends with a space`, `line 5: B " b" begins or ends with a space`]
}

test "a tab isn't a space" { expect faults_in_samples("DATA|BH1|\t1\t|") == [] }

test "a space that ends a key is a fault, but not one inside it or in another column"
    with scenarios {
  file = """
    GROUP|LOCA
    HEADING|LOCA_ID|LOCA_FDEP
    UNIT||m
    TYPE|ID|2DP
    DATA|TP 1|3.00

    GROUP|GEOL
    HEADING|LOCA_ID|GEOL_TOP|GEOL_BASE|GEOL_DESC
    UNIT||m|m|
    TYPE|ID|2DP|2DP|X
    DATA|TP 1|0.00|3.00| Firm CLAY 

    GROUP|SAMP
    HEADING|LOCA_ID|SAMP_TOP|SAMP_REF|SAMP_BASE
    UNIT||m||m
    TYPE|ID|2DP|X|2DP
    DATA|TP 1|1.00|2|1.45
    DATA|TP 1|1.00|2 |1.45
    DATA|TP 1|2.00||
    """
  stdout = """
    Faults
      line 18: SAMP_REF "2 " begins or ends with a space

    Borehole TP 1
      Location
        Line  Depth
           5  3.00 m
      Soil layers
        Line  Top     Base
          11  0.00 m  3.00 m
      Samples
        Line  Top     Base
          17  1.00 m  1.45 m
    !     18  1.00 m  1.45 m  FAULTY
          19  2.00 m  -

    {not_checked}
    1 fault found.

    """
  expect_run(ags(file), "", CommandResult { exit_code: 1, stdout })
}

test "a key's spaces come after a line's faults of type, and before the rest" with scenarios {
  file = """
    GROUP|LOCA
    HEADING|LOCA_ID|LOCA_FDEP
    UNIT||m
    TYPE|ID|2DP
    DATA|BH1|3.00

    GROUP|SAMP
    HEADING|LOCA_ID|SAMP_TOP|SAMP_REF|SAMP_BASE
    UNIT||m||m
    TYPE|ID|2DP|X|2DP
    DATA| BH1|1.00| |1.5
    DATA|BH1|2.00| 3 |3.25
    DATA|BH1|2.00| 3 |

    GROUP|LNMC
    HEADING|LOCA_ID|SAMP_TOP|SAMP_REF|SPEC_DPTH|LNMC_MC
    UNIT||m||m|%
    TYPE|ID|2DP|X|2DP|2SF
    DATA|BH1|2.00|3|2.10|20
    """
  stdout = """
    Faults
      line 11: SAMP_BASE "1.5" isn't a number with 2 decimal places
      line 11: LOCA_ID " BH1" begins or ends with a space
      line 11: SAMP_REF " " begins or ends with a space
      line 11: no parent: no LOCA row has LOCA_ID " BH1"
      line 12: SAMP_REF " 3 " begins or ends with a space
      line 12: duplicate of line 13: both have LOCA_ID "BH1", SAMP_TOP "2.00", SAMP_REF " 3 "
      line 12: SAMP_BASE "3.25" is below the borehole's end, 3.00 m
      line 13: SAMP_REF " 3 " begins or ends with a space
      line 13: duplicate of line 12: both have LOCA_ID "BH1", SAMP_TOP "2.00", SAMP_REF " 3 "
      line 19: no parent: no SAMP row has LOCA_ID "BH1", SAMP_TOP "2.00", SAMP_REF "3"

    Borehole BH1
      Location
        Line  Depth
           5  3.00 m
      Soil layers: none
      Samples
        Line  Top     Base
    !     12  2.00 m  3.25 m  FAULTY
    !     13  2.00 m  -       FAULTY

    Rows that match no borehole
      Samples
        Line  Top     Base
    !     11  1.00 m  1.5 m  FAULTY

    {not_checked}
    10 faults found.

    """
  expect_run(ags(file), "", CommandResult { exit_code: 1, stdout })
}

test "empty key fields match each other, but missing ones don't" {
  expect faults_in_samples("DATA|BH1||a\nDATA|BH1||b").count(fault => fault.contains("duplicate"))
    == 2
  expect faults_in_samples("DATA|BH1\nDATA|BH1") == [
    "line 5: the line has 1 value for 3 headings",
    "line 6: the line has 1 value for 3 headings",
  ]
}

test "a duplicate is found across a repeated group whose columns have moved" {
  first = header("LOCA", "LOCA_ID|LOCA_REM") + "DATA|BH1|a\n"
  second = header("LOCA", "LOCA_REM|LOCA_ID") + "DATA|b|BH1\n"
  expect faults_in(first + second, rules) == [
    `line 5: duplicate of line 10: both have LOCA_ID "BH1"`,
    "line 6: group LOCA is repeated from line 1",
    `line 10: duplicate of line 5: both have LOCA_ID "BH1"`,
  ]
}

test "a missing key heading is a fault, and the rest of the key makes no duplicates" {
  without_reference = header("SAMP", "LOCA_ID") + "DATA|BH1\nDATA|BH1\n"
  expect faults_in(without_reference + header("LOCA", "LOCA_ID") + "DATA|BH1", rules)
    == ["line 1: the group has no heading SAMP_REF, which is part of its key"]
}

test "a group that isn't in the dictionary is a fault" {
  expect faults_in(header("GEOI", "LOCA_ID") + "DATA|BH1", rules) == [
    "file: it has no LOCA group",
    "line 1: GEOI isn't in the dictionary, so its rows aren't matched or summarized",
  ]
}

const boreholes = header("LOCA", "LOCA_ID") + "DATA|BH1\nDATA|BH2\n"
const samples = header("SAMP", "LOCA_ID|SAMP_REF") + "DATA|BH1|1\nDATA|BH2|2\nDATA|BH2|\n"

// These rows start at line 5. The columns aren't in the order that the parent has them.
fn faults_in_specimens(rows: Str) -> List<Text> {
  faults_in(header("LNMC", "SPEC_REF|SAMP_REF|LOCA_ID") + rows + "\n" + samples + boreholes, rules)
}

test "a parent may come before or after its child" {
  expect faults_in(each(boreholes + samples, samples + boreholes), rules).is_empty()
}

test "one parent has to match on its whole key" {
  expect faults_in_specimens("DATA|a|1|BH1\nDATA|b|2|BH1")
    == [`line 6: no parent: no SAMP row has LOCA_ID "BH1", SAMP_REF "2"`]
}

test "an empty field matches only an empty one in the parent" {
  expect faults_in_specimens("DATA|a||BH2\nDATA|b||BH1")
    == [`line 6: no parent: no SAMP row has LOCA_ID "BH1", SAMP_REF ""`]
}

test "without the parent's group, every row is an orphan" {
  expect faults_in(samples, rules).count(fault => fault.contains("no parent")) == 3
}

test "a parent with a fault of its own is still a parent" {
  expect faults_in(boreholes.replace("BH2", "BH2|extra") + samples, rules)
    == ["line 6: the line has 2 values for 1 heading"]
}

test "a child needs every heading of its parent's key" {
  expect faults_in(header("LNMC", "SPEC_REF|LOCA_ID") + "DATA|a|BH1\n" + samples + boreholes, rules)
    == ["line 1: the group has no heading SAMP_REF, which is part of its parent's key"]
}

const project = header("PROJ", "PROJ_ID") + "DATA|P1\n"
const project_entry = "group PROJ\nkey PROJ_ID\n"
const loca_under_project = "group LOCA\nparent PROJ\nkey LOCA_ID\n"

test "boreholes needn't name their project, whether or not the dictionary or the file has one" {
  expect faults_in(project + boreholes, project_entry + loca_under_project) == []
  expect faults_in(boreholes, each(project_entry, "") + loca_under_project) == []
}

test "a borehole that does name a project isn't matched against it" {
  file = project + header("LOCA", "LOCA_ID|PROJ_ID") + "DATA|BH1|P2"
  expect faults_in(file, project_entry + loca_under_project) == []
}

test "any other child of PROJ needs its project" {
  own_rules = project_entry + loca_under_project + "group NOTE\nparent PROJ\nkey PROJ_ID NOTE_REF"
  notes = header("NOTE", "PROJ_ID|NOTE_REF") + "DATA|P1|a\nDATA|P2|b\n"
  expect faults_in(notes + project + boreholes, own_rules)
    == [`line 6: no parent: no PROJ row has PROJ_ID "P2"`]
}

test "a borehole needs any other parent that it's given" {
  own_rules = "group SITE\nkey SITE_ID\ngroup LOCA\nparent SITE\nkey LOCA_ID"
  site = header("SITE", "SITE_ID") + "DATA|S1\n"
  expect faults_in(boreholes + site, own_rules)
    == ["line 1: the group has no heading SITE_ID, which is part of its parent's key"]
  expect faults_in(
    header("LOCA", "LOCA_ID|SITE_ID") + "DATA|BH1|S1\nDATA|BH2|S2\n" + site,
    own_rules,
  ) == [`line 6: no parent: no SITE row has SITE_ID "S2"`]
}
