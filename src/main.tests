// These tests run the real main on a simulated machine.
import server/scenarios { CommandResult, run_command }
import ./fixtures { clean_file, example_dictionary, loca_entry, three_boreholes }
import ./helpers { ags }
import ./runs { expect_run, not_checked, with_files }

const faulty_file: [u8] = embed "../examples/faulty.ags"
const clean_report: Str = embed "../test/clean.out"
const faulty_report: Str = embed "../test/faulty.out"

test "a clean file is summarized, and the exit code is 0" with scenarios {
  expect_run(clean_file, "", CommandResult { stdout: clean_report }, example_dictionary)
}

test "faults are printed by line above the summary, and the exit code is 1" with scenarios {
  expected = CommandResult { exit_code: 1, stdout: faulty_report }
  expect_run(faulty_file, "", expected, example_dictionary)
}

test "without --borehole, the report is of the whole file" with scenarios {
  stdout = """
    Faults
      line 5: gap: no GEOL row from 11.00 m to 12.00 m
      line 13: GEOL_BASE "4.2" isn't a number with 2 decimal places
      line 16: gap: no GEOL row from 2.00 m to 2.50 m
      line 18: no parent: no LOCA row has LOCA_ID "bh1"
      line 25: SAMP_TOP "7.00" is below the borehole's end, 6.00 m
      line 32: LNMC_MC "21.4" isn't a number with 2 significant figures
      line 33: no parent: no SAMP row has LOCA_ID "BH1", SAMP_TOP "1.00", SAMP_REF "2"

    Borehole BH1
      Location
        Line  Depth
    !      5  12.00 m  FAULTY
      Soil layers
        Line  Top     Base
    !     13  0.00 m  4.2 m    FAULTY
          15  4.20 m  11.00 m
      Samples
        Line  Top     Base
          24  1.00 m  1.45 m

    Borehole BH10
      Location
        Line  Depth
           6  6.00 m
      Soil layers
        Line  Top     Base
          14  0.00 m  2.00 m
    !     16  2.50 m  6.00 m  FAULTY
      Samples
        Line  Top     Base
    !     25  7.00 m  -     FAULTY

    Borehole BH2
      Location
        Line  Depth
           7  5.00 m
      Soil layers
        Line  Top     Base
          17  0.00 m  5.00 m
      Samples
        Line  Top     Base
          26  2.00 m  -

    Rows that match no borehole
      Soil layers
        Line  Top      Base
    !     18  11.00 m  12.00 m  FAULTY

    {not_checked}
    7 faults found.

    """
  expect_run(ags(three_boreholes), "", CommandResult { exit_code: 1, stdout })
}

test "a fault's message can't send control characters to the terminal" with scenarios {
  with_files("\"GROUP\",\"\u{1B}[2J\"\r\n", example_dictionary, () => {
    report = run_command("-d dict site.ags").stdout
    expect report.contains("[2J") and not report.has(0x1B)
  })
}

test "the exit code is 2 if nothing could be checked" with scenarios {
  with_files("", example_dictionary, () => {
    expect run_command("-d dict x")
      == CommandResult { exit_code: 2, stderr: "agscheck: \"x\": no such file or folder\n" }
    expect run_command("-d x site.ags").exit_code == 2
    expect run_command("site.ags").exit_code == 2
  })
}

test "a dictionary with a mistake is refused, with exit code 2" with scenarios {
  stderr = "agscheck: dict: line 1: LOCA has no key\n"
  expect_run("", "", CommandResult { exit_code: 2, stderr }, "group LOCA")
}

test "a dictionary whose parents form a cycle is refused" with scenarios {
  entries = loca_entry + """
    group SAMP
      parent LNMC
      key LOCA_ID SAMP_TOP
    group LNMC
      parent SAMP
      key LOCA_ID SAMP_TOP
    """
  file = """
    GROUP|LOCA
    HEADING|LOCA_ID|LOCA_FDEP
    UNIT||m
    TYPE|ID|2DP
    DATA|BH1|9.00
    """
  stderr = "agscheck: dict: line 5: SAMP descends from itself\n"
  expect_run(ags(file), "", CommandResult { exit_code: 2, stderr }, entries)
}

test "a fault in the whole file makes the exit code 1, and marks no row" with scenarios {
  fault = "file: its lines end with LF, and not CR LF"
  summary = clean_report.replace("No faults found", "1 fault found")
  expected = CommandResult { exit_code: 1, stdout: "Faults\n  {fault}\n\n{summary}" }
  expect_run(clean_file.replace("\r\n", "\n"), "", expected, example_dictionary)
}
