// These cover blocks.stet, block_checks.stet and headers.stet too, which `gather` calls.
import server/scenarios { CommandResult }
import ./faults { in_line_order }
import ./fixtures { geol_entry, loca_entry }
import ./helpers { ags }
import ./lines as splitting
import ./runs { expect_run, not_checked }

const loca = "GROUP|LOCA\nHEADING|LOCA_ID|LOCA_FDEP\nUNIT||m\nTYPE|ID|2DP\nDATA|BH1|9.00\n"

fn groups_in(shorthand: Str) -> Groups {
  var found = List<Fault>()
  gather(splitting.read(ags(shorthand), edit found), edit found)
}

fn syntax_faults(shorthand: Str) -> List<Text> {
  var found = List<Fault>()
  _ = gather(splitting.read(ags(shorthand), edit found), edit found)
  in_line_order(found).map(fault => fault.describe())
}

test "a group has its columns and rows" {
  expect syntax_faults(loca).is_empty()
  row = groups_in(loca)["LOCA"].rows[0]
  expect row.line == 5 and row.values == ["BH1", "9.00"]
  expect row.header.lines == [1, 2, 3, 4]
  expect row.header.columns.map(column => "{column.heading} {column.unit}")
    == ["LOCA_ID ", "LOCA_FDEP m"]
}

test "a group needs every kind of line" {
  expect syntax_faults("GROUP|LOCA") == [
    "line 1: the group has no HEADING line",
    "line 1: the group has no UNIT line",
    "line 1: the group has no TYPE line",
    "line 1: the group has no DATA line",
  ]
}

test "header lines come once, in order" {
  expect syntax_faults("GROUP|LOCA\nHEADING|LOCA_ID\nTYPE|ID\nUNIT|\nDATA|BH1")
    == ["line 4: a UNIT line can't follow the group's TYPE line"]
  expect syntax_faults(loca + "TYPE|ID|1DP")
    == ["line 6: a TYPE line can't follow the group's DATA line"]
  expect syntax_faults(loca.replace("UNIT||m", "UNIT||m\nUNIT||ft"))
    == ["line 4: a UNIT line can't follow the group's UNIT line"]
}

test "every line is as wide as the headings" {
  expect syntax_faults(loca + "DATA|BH2\nDATA|BH3|1.00|x") == [
    "line 6: the line has 1 value for 2 headings",
    "line 7: the line has 3 values for 2 headings",
  ]

  short_units = loca.replace("UNIT||m", "UNIT|m")
  expect syntax_faults(short_units) == ["line 3: the line has 1 value for 2 headings"]
  expect groups_in(short_units)["LOCA"].headers[0].columns.all(column => column.unit == "")
}

test "names follow the format's rules" {
  expect syntax_faults(loca.replace("|LOCA\n", "|Loca|x\n")) == [
    "line 1: a GROUP line must have only a name",
    `line 1: group name "Loca" isn't 1 to 4 capital letters or digits`,
  ]

  expect syntax_faults(loca.replace("LOCA_FDEP", "LOCA_DEPTH"))
    == [`line 2: heading "LOCA_DEPTH" isn't 1 to 9 capital letters, digits or underscores`]
  expect syntax_faults(loca.replace("LOCA_FDEP", "LOCA_ID"))
    == ["line 2: heading LOCA_ID is repeated"]
  expect syntax_faults("GROUP|LOCA\nHEADING\nUNIT\nTYPE\nDATA")
    == ["line 2: the HEADING line has no headings"]
}

test "a repeated group is a fault, and keeps the rows of both" {
  expect syntax_faults(loca + loca) == ["line 6: group LOCA is repeated from line 1"]
  expect groups_in(loca + loca)["LOCA"].rows.map(row => row.line) == [5, 10]
}

test "a line of no known kind is kept as a row without values" {
  file = loca + "DATTA|BH2|1.00"
  expect syntax_faults(file)
    == ["line 6: the line doesn't start with GROUP, HEADING, UNIT, TYPE or DATA"]
  expect groups_in(file)["LOCA"].rows[1].values.is_empty()
}

test "rows whose GROUP line is missing don't join the group above" {
  file = loca + "\nHEADING|LOCA_ID|GEOL_TOP\nUNIT||m\nTYPE|ID|2DP\nDATA|BH1|0.00"
  expect syntax_faults(file)
    == ["line 7: a GROUP line is missing here, so the rows below are in no group"]
  expect groups_in(file)["LOCA"].rows.size == 1
}

test "each header of a repeated group marks its own rows" with scenarios {
  file = """
    GROUP|LOCA
    HEADING|LOCA_ID|LOCA_FDEP
    UNIT||m
    TYPE|ID|2DP
    DATA|BH1|9.00

    GROUP|GEOL
    HEADING|LOCA_ID|GEOL_TOP|GEOL_DESC
    TYPE|ID|2DP|X
    UNIT||m|
    DATA|BH1|0.00|FILL
    DATA|BH1|2.00|CLAY

    GROUP|GEOL
    HEADING|GEOL_TOP|LOCA_ID|GEOL_DESC|GEOL_DESC|geol_rem
    UNIT|m|
    TYPE|2DP|ID|X|X|X
    DATA|1.00|BH1|PEAT|SILT|
    DATA|2.00|BH1|SAND||
    """
  stdout = """
    Faults
      line 10: a UNIT line can't follow the group's TYPE line
      line 12: duplicate of line 19: both have LOCA_ID "BH1", GEOL_TOP "2.00"
      line 14: group GEOL is repeated from line 7
      line 15: heading GEOL_DESC is repeated
      line 15: heading "geol_rem" isn't 1 to 9 capital letters, digits or underscores
      line 16: the line has 2 values for 5 headings
      line 19: duplicate of line 12: both have LOCA_ID "BH1", GEOL_TOP "2.00"

    Borehole BH1
      Location
        Line  Depth
           5  9.00 m
      Soil layers
        Line  Top     Soil
    !     11  0.00 m  FILL  FAULTY HEADER, line 10
    !     18  1.00    PEAT  FAULTY HEADER, line 14
    !     12  2.00 m  CLAY  FAULTY
    !     19  2.00    SAND  FAULTY

    {not_checked}
    7 faults found.

    """
  expect_run(ags(file), "", CommandResult { exit_code: 1, stdout }, loca_entry + geol_entry)
}

test "rows that lose both their GROUP and HEADING lines join the group above" with scenarios {
  entries = loca_entry + geol_entry + """
    group SAMP
      parent LOCA
      key LOCA_ID SAMP_TOP SAMP_REF
      title Samples
      show SAMP_TOP Top
    """
  file = """
    GROUP|LOCA
    HEADING|LOCA_ID|LOCA_FDEP
    UNIT||m
    TYPE|ID|2DP
    DATA|BH1|9.00

    GROUP|GEOL
    HEADING|LOCA_ID|GEOL_TOP|GEOL_DESC
    UNIT||m|
    TYPE|ID|2DP|X
    DATA|BH1|0.00|CLAY

    UNIT||m|
    TYPE|ID|2DP|X
    DATA|BH1|1.00|U1
    """
  stdout = """
    Faults
      line 13: a UNIT line can't follow the group's DATA line
      line 14: a TYPE line can't follow the group's DATA line

    Borehole BH1
      Location
        Line  Depth
           5  9.00 m
      Soil layers
        Line  Top     Soil
    !     11  0.00 m  CLAY  FAULTY HEADER, line 13
    !     15  1.00 m  U1    FAULTY HEADER, line 13
      Samples: none

    {not_checked}
    2 faults found.

    """
  expect_run(ags(file), "", CommandResult { exit_code: 1, stdout }, entries)
}
