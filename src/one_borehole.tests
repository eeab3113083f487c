// Runs the real main with --borehole. boreholes.tests tries the rules behind it one at a time.
import system
import server/scenarios { CommandResult, run_command }
import ./fixtures { clean_file, example_dictionary, three_boreholes }
import ./helpers { ags }
import ./runs { expect_run, not_checked, with_files }

test "a clean file passes, and only the borehole is summarized" with scenarios {
  file = """
    GROUP|LOCA
    HEADING|LOCA_ID|LOCA_FDEP
    UNIT||m
    TYPE|ID|2DP
    DATA|BH1|12.00
    DATA|TP 1|3.00

    GROUP|GEOL
    HEADING|LOCA_ID|GEOL_TOP|GEOL_BASE
    UNIT||m|m
    TYPE|ID|2DP|2DP
    DATA|BH1|0.00|12.00
    DATA|TP 1|0.30|3.00
    DATA|TP 1|0.00|0.30

    GROUP|SAMP
    HEADING|LOCA_ID|SAMP_TOP|SAMP_REF|SAMP_BASE
    UNIT||m||m
    TYPE|ID|2DP|X|2DP
    DATA|BH1|1.00|1|1.45
    """
  stdout = """
    Borehole TP 1
      Location
        Line  Depth
           6  3.00 m
      Soil layers
        Line  Top     Base
          14  0.00 m  0.30 m
          13  0.30 m  3.00 m
      Samples: none

    {not_checked}
    No faults found.

    """
  expect_run(ags(file), "--borehole 'TP 1'", CommandResult { stdout })
}

test "the borehole's faults are listed, even in a group that isn't shown" with scenarios {
  stdout = """
    Faults
      line 5: gap: no GEOL row from 11.00 m to 12.00 m
      line 13: GEOL_BASE "4.2" isn't a number with 2 decimal places
      line 18: no parent: no LOCA row has LOCA_ID "bh1"
      line 32: LNMC_MC "21.4" isn't a number with 2 significant figures
      line 33: no parent: no SAMP row has LOCA_ID "BH1", SAMP_TOP "1.00", SAMP_REF "2"

    Borehole BH1
      Location
        Line  Depth
    !      5  12.00 m  FAULTY
      Soil layers
        Line  Top     Base
    !     13  0.00 m  4.2 m    FAULTY
          15  4.20 m  11.00 m
      Samples
        Line  Top     Base
          24  1.00 m  1.45 m

    Rows that match no borehole
      Soil layers
        Line  Top      Base
    !     18  11.00 m  12.00 m  FAULTY

    {not_checked}
    7 faults found, 5 listed.

    """
  expect_run(ags(three_boreholes), "--borehole BH1", CommandResult { exit_code: 1, stdout })
}

test "a file fails even if no fault is on the borehole's own rows" with scenarios {
  stdout = """
    Faults
      line 18: no parent: no LOCA row has LOCA_ID "bh1"

    Borehole BH2
      Location
        Line  Depth
           7  5.00 m
      Soil layers
        Line  Top     Base
          17  0.00 m  5.00 m
      Samples
        Line  Top     Base
          26  2.00 m  -

    Rows that match no borehole
      Soil layers
        Line  Top      Base
    !     18  11.00 m  12.00 m  FAULTY

    {not_checked}
    7 faults found, 1 listed.

    """
  expect_run(ags(three_boreholes), "-b BH2", CommandResult { exit_code: 1, stdout })
}

test "a duplicated borehole has both its rows, in any order of groups" with scenarios {
  file = """
    GROUP|SAMP
    HEADING|LOCA_ID|SAMP_TOP|SAMP_REF|SAMP_BASE
    UNIT||m||m
    TYPE|ID|2DP|X|2DP
    DATA|BH1|1.00|1|0.50

    GROUP|GEOL
    HEADING|LOCA_ID|GEOL_TOP|GEOL_BASE
    UNIT||m|m
    TYPE|ID|2DP|2DP
    DATA|BH1|0.00|5.00
    DATA|BH2|0.00|5.00
    DATA|BH1|4.00|8.00

    GROUP|LOCA
    HEADING|LOCA_ID|LOCA_FDEP
    UNIT||m
    TYPE|ID|2DP
    DATA|BH1|8.00
    DATA|BH2|5.00
    DATA|BH1|9.00

    GROUP|PROJ
    HEADING|PROJ_ID
    UNIT|
    TYPE|ID
    DATA|P1
    DATA|P1
    """
  stdout = """
    Faults
      line 5: SAMP_BASE "0.50" is above SAMP_TOP "1.00"
      line 11: overlaps the layer on line 13
      line 13: overlaps the layer on line 11
      line 19: duplicate of line 21: both have LOCA_ID "BH1"
      line 21: duplicate of line 19: both have LOCA_ID "BH1"
      line 27: duplicate of line 28: both have PROJ_ID "P1"
      line 28: duplicate of line 27: both have PROJ_ID "P1"

    Borehole BH1
      Location
        Line  Depth
    !     19  8.00 m  FAULTY
    !     21  9.00 m  FAULTY
      Soil layers
        Line  Top     Base
    !     11  0.00 m  5.00 m  FAULTY
    !     13  4.00 m  8.00 m  FAULTY
      Samples
        Line  Top     Base
    !      5  1.00 m  0.50 m  FAULTY

    {not_checked}
    7 faults found, 7 listed.

    """
  expect_run(ags(file), "-b BH1", CommandResult { exit_code: 1, stdout })
}

test "the last line has both counts even if every fault is listed" with scenarios {
  file = """
    GROUP|LOCA
    HEADING|LOCA_ID|LOCA_FDEP
    UNIT||m
    TYPE|ID|2DP
    DATA|BH1|4.00
    DATA|BH2|5.00

    GROUP|GEOL
    HEADING|LOCA_ID|GEOL_TOP|GEOL_BASE
    UNIT||m|m
    TYPE|ID|2DP|2DP
    DATA|BH1|0.00|4.00
    DATA|BH2|0.00|5.00

    GROUP|SAMP
    HEADING|LOCA_ID|SAMP_TOP|SAMP_REF|SAMP_BASE
    UNIT||m||m
    TYPE|ID|2DP|X|2DP
    DATA|BH2|1.00|1|

    GROUP|LNMC
    HEADING|LOCA_ID|SAMP_TOP|SAMP_REF|SPEC_DPTH|LNMC_MC
    UNIT||m||m|%
    TYPE|ID|2DP|X|2DP|2SF
    DATA|BH2|1.00|1|1.00|7
    """
  stdout = """
    Faults
      line 25: LNMC_MC "7" isn't a number with 2 significant figures

    Borehole BH2
      Location
        Line  Depth
           6  5.00 m
      Soil layers
        Line  Top     Base
          13  0.00 m  5.00 m
      Samples
        Line  Top     Base
          19  1.00 m  -

    {not_checked}
    1 fault found, 1 listed.

    """
  expect_run(ags(file), "-b BH2", CommandResult { exit_code: 1, stdout })
}

test "of two IDs, the last is used" with scenarios {
  with_files(clean_file, example_dictionary, () => {
    ran = run_command("-d dict -b BH1 -b BH2 site.ags")
    expect ran == run_command("-d dict -b BH2 site.ags") and ran.stdout.starts_with("Borehole BH2")
  })
}

test "an ID that no LOCA row has gets no report" with scenarios {
  stderr = "agscheck: no LOCA row has LOCA_ID \"bh1\"\n"
  expect_run(ags(three_boreholes), "--borehole bh1", CommandResult { exit_code: 2, stderr })
}

test "the option is refused if LOCA's key has two headings" with scenarios {
  rules = "group LOCA\nkey LOCA_ID LOCA_SITE\nshow LOCA_FDEP Depth"
  file = """
    GROUP|LOCA
    HEADING|LOCA_ID|LOCA_SITE|LOCA_FDEP
    UNIT|||m
    TYPE|ID|X|2DP
    DATA|BH1|North|4.00
    """
  stderr = "agscheck: --borehole needs LOCA's key to be one heading, not LOCA_ID LOCA_SITE\n"
  expect_run(ags(file), "-b BH1", CommandResult { exit_code: 2, stderr }, rules)
}

test "a faulty header still marks the rows, and ungrouped rows are counted" with scenarios {
  file = """
    GROUP|LOCA
    HEADING|LOCA_ID|LOCA_FDEP
    UNIT||m
    TYPE|ID|2DP
    DATA|BH1|12.00
    GROUP|GOEL
    HEADING|LOCA_ID|GEOL_TOP|GEOL_BASE
    UNIT||m|m
    TYPE|ID|2DP|2DP
    DATA|BH1|0.00|12.0
    GROUP|SAMP
    HEADING|LOCA_ID|SAMP_TOP|SAMP_REF
    UNIT||ft|
    TYPE|ID|2DP|X
    DATA|BH1|30.00|1
    """
  stdout = """
    Faults
      line 6: GOEL isn't in the dictionary, so its rows aren't matched or summarized
      line 10: GEOL_BASE "12.0" isn't a number with 2 decimal places
      line 11: the group has no column SAMP_TOP in m

    Borehole BH1
      Location
        Line  Depth
           5  12.00 m
      Soil layers: none found (see "Rows in no known group")
      Samples
        Line  Top       Base
    !     15  30.00 ft  ?     FAULTY HEADER, line 11

    Rows in no known group
    ! 1 row on line 10

    {not_checked}
    3 faults found, 3 listed.

    """
  expect_run(ags(file), "-b BH1", CommandResult { exit_code: 1, stdout })
}

test "a damaged row and a mistyped ID are listed, since they may be its own" with scenarios {
  file = """
    GROUP|LOCA
    HEADING|LOCA_ID|LOCA_FDEP
    UNIT||m
    TYPE|ID|2DP
    DATA|BH1|12.00
    DATA|BH2|6.50

    GROUP|GEOL
    HEADING|LOCA_ID|GEOL_TOP|GEOL_BASE|GEOL_DESC
    UNIT||m|m|
    TYPE|ID|2DP|2DP|X
    DATA|BH1|0.00|12.0|CLAY
    Data|BH2|0.00|6.50|SAND

    GROUP|SAMP
    HEADING|LOCA_ID|SAMP_TOP|SAMP_REF|SAMP_BASE
    UNIT||m||m
    TYPE|ID|2DP|X|2DP
    DATA|BH2|1.00|1|1.45

    GROUP|LNMC
    HEADING|LOCA_ID|SAMP_TOP|SAMP_REF|SPEC_DPTH|LNMC_MC
    UNIT||m||m|%
    TYPE|ID|2DP|X|2DP|2SF
    DATA|BH 2|1.00|1|1.10|20
    """
  stdout = """
    Faults
      line 13: the line doesn't start with GROUP, HEADING, UNIT, TYPE or DATA
      line 25: no parent: no SAMP row has LOCA_ID "BH 2", SAMP_TOP "1.00", SAMP_REF "1"

    Borehole BH2
      Location
        Line  Depth
           6  6.50 m
      Soil layers: none
      Samples
        Line  Top     Base
          19  1.00 m  1.45 m

    Rows that match no borehole
      Soil layers
        Line  Top  Base
    !     13  ?    ?     FAULTY

    {not_checked}
    3 faults found, 2 listed.

    """
  expect_run(ags(file), "-b BH2", CommandResult { exit_code: 1, stdout })
}

test "rows under a misspelled key heading or an unknown group are listed" with scenarios {
  file = """
    GROUP|LOCA
    HEADING|LOCA_ID|LOCA_FDEP
    UNIT||m
    TYPE|ID|2DP
    DATA|BH1|12.00
    DATA|BH2|6.50

    GROUP|SAMP
    HEADING|LOCA_1D|SAMP_TOP|SAMP_REF|SAMP_BASE
    UNIT||m||m
    TYPE|ID|2DP|X|2DP
    DATA|BH1|1.00|1|1.45
    DATA|BH2|2.00|1|

    GROUP|ISPT
    HEADING|LOCA_ID|ISPT_TOP
    UNIT||m
    TYPE|ID|2DP
    DATA|BH2|1.5
    """
  stdout = """
    Faults
      line 8: the group has no heading LOCA_ID, which is part of its key
      line 15: ISPT isn't in the dictionary, so its rows aren't matched or summarized
      line 19: ISPT_TOP "1.5" isn't a number with 2 decimal places

    Borehole BH1
      Location
        Line  Depth
           5  12.00 m
      Soil layers: none found (see "Rows in no known group")
      Samples: none found (see "Rows in no known group")

    Rows that match no borehole
      Samples
        Line  Top     Base
    !     12  1.00 m  1.45 m  FAULTY HEADER, line 8
    !     13  2.00 m  -       FAULTY HEADER, line 8

    Rows in no known group
    ! 1 row on line 19

    {not_checked}
    3 faults found, 3 listed.

    """
  expect_run(ags(file), "-b BH1", CommandResult { exit_code: 1, stdout })
}

test "faults in a header and in the whole file are listed" with scenarios {
  file = """
    GROUP|LOCA
    HEADING|LOCA_ID|LOCA_FDEP
    UNIT||m
    TYPE|ID|2DP
    DATA|BH1|12.00
    DATA|BH2|6.50

    GROUP|SAMP
    HEADING|LOCA_ID|SAMP_TOP|SAMP_REF|SAMP_BASE
    UNIT||m||m
    TYPE|ID|2DP|X|2DP
    DATA|BH1|1.00|1|1.45
    DATA|BH2|7.00|1|

    GROUP|LNMC
    HEADING|LOCA_ID|SAMP_TOP|SAMP_REF|SPEC_DPTH|LNMC_MC
    UNIT||m||m|%
    TYPE|ID|2DP|X|2DP|2FS
    DATA|BH1|1.00|1|1.10|abc
    """
  stdout = """
    Faults
      file: its lines end with LF, and not CR LF
      line 18: LNMC_MC has the unknown type "2FS"

    Borehole BH1
      Location
        Line  Depth
           5  12.00 m
      Soil layers: none
      Samples
        Line  Top     Base
          12  1.00 m  1.45 m

    {not_checked}
    3 faults found, 2 listed.

    """
  expect_run(ags(file).replace("\r\n", "\n"), "-b BH1", CommandResult { exit_code: 1, stdout })
}

const beyond_ascii = """
  GROUP|LOCA
  HEADING|LOCA_ID|LOCA_FDEP
  UNIT||m
  TYPE|ID|2DP
  DATA|BH1|12.00
  DATA|BHÅ|6.50

  GROUP|GEOL
  HEADING|LOCA_ID|GEOL_TOP|GEOL_BASE|GEOL_DESC
  UNIT||m|m|
  TYPE|ID|2DP|2DP|X
  DATA|BH1|0.00|12.00|CHALK dipping 5°
  DATA|BHÅ|0.00|6.50|SAND
  """

test "an ID is found however it, or another character, was saved" with scenarios {
  utf8 = ags(beyond_ascii).into_bytes()
  file = each(
    utf8,
    utf8.replace("°", [0xB0]),
    utf8.replace(`Å","6.50`, concat([[0xC5], `","6.50`])),
    utf8.replace("°", [0xB0]).replace("Å", [0xC5]),
  )
  stdout = """
    Faults
      line 6: character 11 isn't ASCII
      line 13: character 11 isn't ASCII

    Borehole BHÅ
      Location
        Line  Depth
    !      6  6.50 m  FAULTY
      Soil layers
        Line  Top     Base
    !     13  0.00 m  6.50 m  FAULTY
      Samples: none

    {not_checked}
    3 faults found, 2 listed.

    """

  // A script may have saved the ID as Latin-1, or taken it from the file.
  id = each("BHÅ", system.decode_file_name(['B', 'H', 0xC5]))
  expect_run(file, "-b {id}", CommandResult { exit_code: 1, stdout })
}

test "an ID is found in a file that's cut in the middle of a character" with scenarios {
  file = concat([ags(beyond_ascii).cut_text("°").0, "°".bytes[..1]])
  stdout = """
    Faults
      line 6: character 11 isn't ASCII

    Borehole BHÅ
      Location
        Line  Depth
    !      6  6.50 m  FAULTY
      Soil layers: none
      Samples: none

    {not_checked}
    4 faults found, 1 listed.

    """
  expect_run(file, "-b BHÅ", CommandResult { exit_code: 1, stdout })
}

test "a fault in the whole file fails each borehole, and is listed" with scenarios {
  with_files(clean_file.replace("\r\n", "\n"), example_dictionary, () => {
    ran = run_command("-d dict -b BH1 site.ags")
    fault = "file: its lines end with LF, and not CR LF"
    expect ran.exit_code == 1 and ran.stdout.starts_with("Faults\n  {fault}\n\nBorehole BH1\n")
    expect ran.stdout.ends_with("\n1 fault found, 1 listed.\n")
  })
}

test "a fault in another borehole fails this one, though it isn't listed" with scenarios {
  with_files(clean_file.replace("22.85", "22.8"), example_dictionary, () => {
    ran = run_command("-d dict -b BH1 site.ags")
    expect ran.exit_code == 1 and ran.stdout.starts_with("Borehole BH1\n")
    expect ran.stdout.ends_with("\n1 fault found, 0 listed.\n")
  })
}

test "an ID that's refused can't send control characters to the terminal" with scenarios {
  with_files(clean_file, example_dictionary, () => {
    ran = run_command("-d dict -b '\u{1B}[2J' site.ags")
    expect ran.exit_code == 2 and ran.stderr.contains("[2J") and not ran.stderr.has(0x1B)
  })
}
