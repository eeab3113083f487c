import server/scenarios { CommandResult }
import ./fixtures { loca_entry }
import ./helpers { ags, faults_in, header }
import ./runs { expect_run, not_checked }

test "a file with no borehole is told why, once" {
  rules = "group LOCA\nkey LOCA_ID"
  expect faults_in(each("", "\n", "\n\n"), rules) == ["file: it has no groups"]
  expect faults_in(header("LOCA", "LOCA_ID"), rules) == ["line 1: the group has no DATA line"]
  expect faults_in("DATA|BH1", rules) == [
    "file: it has no LOCA group",
    "line 1: a GROUP line is missing here, so the rows below are in no group",
  ]
}

test "a blank file fails, and has no summary" with scenarios {
  stdout = """
    Faults
      file: it has no groups

    {not_checked}
    1 fault found.

    """
  expect_run("\r\n\r\n", "", CommandResult { exit_code: 1, stdout }, loca_entry)
}

test "an export that stopped after PROJ fails" with scenarios {
  file = """
    GROUP|PROJ
    HEADING|PROJ_ID
    UNIT|
    TYPE|ID
    DATA|P104
    """
  stdout = """
    Faults
      file: it has no LOCA group

    {not_checked}
    1 fault found.

    """
  expect_run(ags(file), "", CommandResult { exit_code: 1, stdout })
}

test "a missing LOCA group follows the file's other faults, and precedes its lines'"
    with scenarios {
  file = """
    GROUP|PROJ
    HEADING|PROJ_ID
    UNIT|
    TYPE|ID
    DATA|P104

    GROUP|GEOL
    HEADING|LOCA_ID|GEOL_TOP|GEOL_BASE|GEOL_DESC
    UNIT||m|m|
    TYPE|ID|2DP|2DP|X
    DATA|BH1|0.00|12.00|CLAY
    """
  stdout = """
    Faults
      file: its lines end with LF, and not CR LF
      file: it has no LOCA group
      line 11: no parent: no LOCA row has LOCA_ID "BH1"

    Rows that match no borehole
      Soil layers
        Line  Top     Base
    !     11  0.00 m  12.00 m  FAULTY

    {not_checked}
    3 faults found.

    """
  expect_run(ags(file).replace("\r\n", "\n"), "", CommandResult { exit_code: 1, stdout })
}
