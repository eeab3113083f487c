import server/scenarios { CommandResult }
import ./dictionary as dictionaries
import ./helpers { ags, check_file, header }
import ./runs { expect_run, not_checked }

const rules = """
  group GEOL
    parent LOCA
    key LOCA_ID GEOL_TOP
    title Layers
    show GEOL_TOP Top
    show GEOL_DESC Soil
  group LOCA
    key LOCA_ID
    show LOCA_FDEP Depth
    show LOCA_STAR Started
  group PROJ
    key PROJ_ID
  """

// Lines 1 to 5.
const loca = """
  GROUP|LOCA
  HEADING|LOCA_ID|LOCA_FDEP|LOCA_STAR
  UNIT||m|yyyy-mm-dd
  TYPE|ID|2DP|DT
  DATA|BH1|12.00|2026-03-05

  """

const geol = header("GEOL", "LOCA_ID|GEOL_TOP|GEOL_DESC", units: "|m|", types: "ID|2DP|X")

fn summary_of(shorthand: Str) -> Text {
  write(check_file(ags(shorthand), rules), dictionaries.parse(rules))
}

// The summary's marked lines, with single spaces.
fn marked_in(shorthand: Str) -> List<Text> {
  summary_of(shorthand)
    .lines()
    .filter(line => line.starts_with("!"))
    .map(line => line.words().list().join(" "))
}

test "each borehole has its own rows, in order of depth" {
  layers = "DATA|BH1|10.00|CHALK\nDATA|BH1||FILL\nDATA|BH1|9.50|CLAY\n"
  expect summary_of(loca + "DATA|BH2||\n" + geol + layers) == """
    Borehole BH1
      LOCA
        Line  Depth    Started
           5  12.00 m  2026-03-05
      Layers
        Line  Top      Soil
          13  9.50 m   CLAY
          11  10.00 m  CHALK
          12  -        FILL

    Borehole BH2
      LOCA
        Line  Depth  Started
           6  -      -
      Layers: none


    """
}

test "a borehole whose key has two fields is told apart by both" with scenarios {
  entries = """
    group LOCA
      key LOCA_ID LOCA_SITE
      title Location
      show LOCA_FDEP Depth
    group SAMP
      parent LOCA
      key LOCA_ID LOCA_SITE SAMP_TOP
      title Samples
      show SAMP_TOP Top
    """
  file = """
    GROUP|SAMP
    HEADING|LOCA_SITE|LOCA_ID|SAMP_TOP
    UNIT|||m
    TYPE|X|ID|2DP
    DATA|1|BH1|10.00
    DATA|1|BH1|9.50
    DATA|11|BH1|1.00

    GROUP|LOCA
    HEADING|LOCA_ID|LOCA_SITE|LOCA_FDEP
    UNIT|||m
    TYPE|ID|X|2DP
    DATA|BH1|1|12.00
    DATA|BH|11|6.00
    """
  stdout = """
    Faults
      line 7: no parent: no LOCA row has LOCA_ID "BH1", LOCA_SITE "11"

    Borehole BH1, 1
      Location
        Line  Depth
          13  12.00 m
      Samples
        Line  Top
           6  9.50 m
           5  10.00 m

    Borehole BH, 11
      Location
        Line  Depth
          14  6.00 m
      Samples: none

    Rows that match no borehole
      Samples
        Line  Top
    !      7  1.00 m  FAULTY

    {not_checked}
    1 fault found.

    """
  expect_run(ags(file), "", CommandResult { exit_code: 1, stdout }, entries)
}

test "a row with a fault is marked, and its neighbors aren't" {
  expect marked_in(loca + geol + "DATA|BH1|0.00|FILL\nDATA|BH1|1.5|CLAY\nDATA|BH1|2.00|SAND")
    == ["! 11 1.5 m CLAY FAULTY"]
}

test "both rows of a duplicate are marked, under one borehole" {
  file = loca + "DATA|BH1|15.00|"
  expect marked_in(file) == ["! 5 12.00 m 2026-03-05 FAULTY", "! 6 15.00 m - FAULTY"]
  expect summary_of(file).count("Borehole") == 1
}

test "a fault in a header marks every row under it" {
  expect marked_in(loca + geol.replace("2DP", "2D") + "DATA|BH1|0|FILL\nDATA|BH1|1|CLAY")
    == ["! 10 0 m FILL FAULTY HEADER, line 9", "! 11 1 m CLAY FAULTY HEADER, line 9"]
}

test "a row that's cut short is marked under its borehole" {
  file = loca + geol + "DATA|BH1|0.00"
  expect marked_in(file) == ["! 10 0.00 m ? FAULTY"]
  expect not summary_of(file).contains("no borehole")
}

test "orphans and unreadable rows are listed apart" {
  expect summary_of(loca + geol + "DATA|BH9|0.00|FILL\nDAT|BH1|0.00|CLAY").ends_with("""
      Layers: none

    Rows that match no borehole
      Layers
        Line  Top     Soil
    !     10  0.00 m  FILL  FAULTY
    !     11  ?       ?     FAULTY


    """)
}

test "a file can't send control characters to the terminal" {
  expect not summary_of(loca.replace("BH1|12", "B\u{1B}[2J|\u{1B}[A\r12")).has(0x1B)
}

test "a doubled HEADING line marks the group's rows, and doesn't lose them" {
  headings = "HEADING|LOCA_ID|GEOL_TOP|GEOL_DESC\n"
  file = loca + geol.replace(headings, headings + headings) + "DATA|BH1|0.00|FILL"
  expect marked_in(file) == ["! 11 0.00 m FILL FAULTY HEADER, line 8"]
}

const two_layers = "DATA|BH1|0.00|CLAY\nDATA|BH1|4.20|CHALK\n"

test "layers under a misspelled or missing GROUP line are counted, and not said to be none" {
  // The blank line keeps the rows on lines 10 and 11.
  damaged = geol.replace("GROUP|GEOL", each("GROUP|GOEL", "GROUP|geol", "GROUP|", "GROUP", ""))
  expect summary_of(loca + damaged + two_layers).ends_with("""
      Layers: none found (see "Rows in no known group")

    Rows in no known group
    ! 2 rows on lines 10 to 11


    """)
}

test "each group with ungrouped rows has its own line, in the file's order, and they come last" {
  misspelled = geol.replace("GROUP|GEOL", "GROUP|GOEL")
  nameless = geol.replace("GROUP|GEOL", "")
  layer = "DATA|BH9|0.00|PEAT\n"
  file = [loca, misspelled, two_layers, nameless, layer, geol, layer, misspelled, layer].join("")
  expect summary_of(file + nameless + two_layers + layer).ends_with("""
    Rows that match no borehole
      Layers
        Line  Top     Soil
    !     21  0.00 m  PEAT  FAULTY

    Rows in no known group
    ! 2 rows on lines 10 to 11
    ! 1 row on line 16
    ! 1 row on line 26
    ! 3 rows on lines 31 to 33


    """)
}

test "ungrouped rows are counted even if the file has no borehole" {
  expect summary_of(loca.replace("GROUP|LOCA", "GROUP|LOCO") + "\nDAT|BH2||")
    == "Rows in no known group\n! 2 rows on lines 5 to 7\n\n"
}

test "an unknown group with no rows adds nothing to the summary" {
  expect summary_of(loca + geol.replace("GROUP|GEOL", "GROUP|ISPT")) == summary_of(loca)
}

test "a group that the dictionary names but doesn't show has no ungrouped rows" {
  project = "GROUP|PROJ\nHEADING|PROJ_ID\nUNIT|\nTYPE|ID\nDATA|P1"
  expect summary_of(loca + project).ends_with("  Layers: none\n\n")
}

test "numbers with no fixed format are unmarked and in order, however they're written" {
  layers = ["+5", "1.e1", "2.", ".5", "-.25"].map(top => "DATA|BH1|{top}|CLAY\n").join("")
  expect summary_of(loca + geol.replace("2DP", each("U", "MC")) + layers).ends_with("""
      Layers
        Line  Top     Soil
          14  -.25 m  CLAY
          13  .5 m    CLAY
          12  2. m    CLAY
          10  +5 m    CLAY
          11  1.e1 m  CLAY


    """)
}
