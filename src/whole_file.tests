// Runs the real main without --borehole, and compares all that it prints.
import server/scenarios { CommandResult }
import ./helpers { ags }
import ./runs { expect_run, not_checked }

test "an export that stopped after PROJ fails" with scenarios {
  file = """
    GROUP|PROJ
    HEADING|PROJ_ID
    UNIT|
    TYPE|ID
    DATA|P104
    """
  stdout = """
    Faults
      file: it has no LOCA group

    {not_checked}
    1 fault found.

    """
  expect_run(ags(file), "", CommandResult { exit_code: 1, stdout })
}

test "a missing LOCA group follows the file's other faults, and precedes its lines'"
    with scenarios {
  file = """
    GROUP|PROJ
    HEADING|PROJ_ID
    UNIT|
    TYPE|ID
    DATA|P104

    GROUP|GEOL
    HEADING|LOCA_ID|GEOL_TOP|GEOL_BASE|GEOL_DESC
    UNIT||m|m|
    TYPE|ID|2DP|2DP|X
    DATA|BH1|0.00|12.00|CLAY
    """
  stdout = """
    Faults
      file: its lines end with LF, and not CR LF
      file: it has no LOCA group
      line 11: no parent: no LOCA row has LOCA_ID "BH1"

    Rows that match no borehole
      Soil layers
        Line  Top     Base
    !     11  0.00 m  12.00 m  FAULTY

    {not_checked}
    3 faults found.

    """
  expect_run(ags(file).replace("\r\n", "\n"), "", CommandResult { exit_code: 1, stdout })
}

test "a space that ends a key is a fault, but not one inside it or in another column"
    with scenarios {
  file = """
    GROUP|LOCA
    HEADING|LOCA_ID|LOCA_FDEP
    UNIT||m
    TYPE|ID|2DP
    DATA|TP 1|3.00

    GROUP|GEOL
    HEADING|LOCA_ID|GEOL_TOP|GEOL_BASE|GEOL_DESC
    UNIT||m|m|
    TYPE|ID|2DP|2DP|X
    DATA|TP 1|0.00|3.00| Firm CLAY 

    GROUP|SAMP
    HEADING|LOCA_ID|SAMP_TOP|SAMP_REF|SAMP_BASE
    UNIT||m||m
    TYPE|ID|2DP|X|2DP
    DATA|TP 1|1.00|2|1.45
    DATA|TP 1|1.00|2 |1.45
    DATA|TP 1|2.00||
    """
  stdout = """
    Faults
      line 18: SAMP_REF "2 " begins or ends with a space

    Borehole TP 1
      Location
        Line  Depth
           5  3.00 m
      Soil layers
        Line  Top     Base
          11  0.00 m  3.00 m
      Samples
        Line  Top     Base
          17  1.00 m  1.45 m
    !     18  1.00 m  1.45 m  FAULTY
          19  2.00 m  -

    {not_checked}
    1 fault found.

    """
  expect_run(ags(file), "", CommandResult { exit_code: 1, stdout })
}

test "a key's spaces come after a line's faults of type, and before the rest" with scenarios {
  file = """
    GROUP|LOCA
    HEADING|LOCA_ID|LOCA_FDEP
    UNIT||m
    TYPE|ID|2DP
    DATA|BH1|3.00

    GROUP|SAMP
    HEADING|LOCA_ID|SAMP_TOP|SAMP_REF|SAMP_BASE
    UNIT||m||m
    TYPE|ID|2DP|X|2DP
    DATA| BH1|1.00| |1.5
    DATA|BH1|2.00| 3 |3.25
    DATA|BH1|2.00| 3 |

    GROUP|LNMC
    HEADING|LOCA_ID|SAMP_TOP|SAMP_REF|SPEC_DPTH|LNMC_MC
    UNIT||m||m|%
    TYPE|ID|2DP|X|2DP|2SF
    DATA|BH1|2.00|3|2.10|20
    """
  stdout = """
    Faults
      line 11: SAMP_BASE "1.5" isn't a number with 2 decimal places
      line 11: LOCA_ID " BH1" begins or ends with a space
      line 11: SAMP_REF " " begins or ends with a space
      line 11: no parent: no LOCA row has LOCA_ID " BH1"
      line 12: SAMP_REF " 3 " begins or ends with a space
      line 12: duplicate of line 13: both have LOCA_ID "BH1", SAMP_TOP "2.00", SAMP_REF " 3 "
      line 12: SAMP_BASE "3.25" is below the borehole's end, 3.00 m
      line 13: SAMP_REF " 3 " begins or ends with a space
      line 13: duplicate of line 12: both have LOCA_ID "BH1", SAMP_TOP "2.00", SAMP_REF " 3 "
      line 19: no parent: no SAMP row has LOCA_ID "BH1", SAMP_TOP "2.00", SAMP_REF "3"

    Borehole BH1
      Location
        Line  Depth
           5  3.00 m
      Soil layers: none
      Samples
        Line  Top     Base
    !     12  2.00 m  3.25 m  FAULTY
    !     13  2.00 m  -       FAULTY

    Rows that match no borehole
      Samples
        Line  Top     Base
    !     11  1.00 m  1.5 m  FAULTY

    {not_checked}
    10 faults found.

    """
  expect_run(ags(file), "", CommandResult { exit_code: 1, stdout })
}

test "a stray byte doesn't garble a borehole's name" with scenarios {
  file = """
    GROUP|LOCA
    HEADING|LOCA_ID|LOCA_FDEP|LOCA_REM
    UNIT||m|
    TYPE|ID|2DP|X
    DATA|BHÅ|6.50|Inclined at 5°
    """
  stdout = """
    Faults
      line 5: character 11 isn't ASCII

    Borehole BHÅ
      Location
        Line  Depth
    !      5  6.50 m  FAULTY
      Soil layers: none
      Samples: none

    {not_checked}
    1 fault found.

    """
  expect_run(ags(file).bytes.replace("°", [0xB0]), "", CommandResult { exit_code: 1, stdout })
}
