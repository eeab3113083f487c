// These tests run the real main on a simulated machine.
import server/scenarios { CommandResult, run_command }
import ./fixtures { clean_file, example_dictionary }
import ./runs { expect_run, with_files }

const faulty_file: [u8] = embed "../examples/faulty.ags"
const clean_report: Str = embed "../test/clean.out"
const faulty_report: Str = embed "../test/faulty.out"

test "a clean file is summarized, and the exit code is 0" with scenarios {
  expect_run(clean_file, "", CommandResult { stdout: clean_report }, example_dictionary)
}

test "faults are printed by line above the summary, and the exit code is 1" with scenarios {
  expected = CommandResult { exit_code: 1, stdout: faulty_report }
  expect_run(faulty_file, "", expected, example_dictionary)
}

test "a fault's message can't send control characters to the terminal" with scenarios {
  with_files("\"GROUP\",\"\u{1B}[2J\"\r\n", example_dictionary, () => {
    report = run_command("-d dict site.ags").stdout
    expect report.contains("[2J") and not report.has(0x1B)
  })
}

test "the exit code is 2 if nothing could be checked" with scenarios {
  with_files("", example_dictionary, () => {
    expect run_command("-d dict x")
      == CommandResult { exit_code: 2, stderr: "agscheck: \"x\": no such file or folder\n" }
    expect run_command("-d x site.ags").exit_code == 2
    expect run_command("site.ags").exit_code == 2
  })
}

test "a dictionary with a mistake is refused, with exit code 2" with scenarios {
  stderr = "agscheck: dict: line 1: LOCA has no key\n"
  expect_run("", "", CommandResult { exit_code: 2, stderr }, "group LOCA")
}

test "a fault in the whole file makes the exit code 1, and marks no row" with scenarios {
  fault = "file: its lines end with LF, and not CR LF"
  summary = clean_report.replace("No faults found", "1 fault found")
  expected = CommandResult { exit_code: 1, stdout: "Faults\n  {fault}\n\n{summary}" }
  expect_run(clean_file.replace("\r\n", "\n"), "", expected, example_dictionary)
}

test "a fault in the whole file fails each borehole, and is listed" with scenarios {
  with_files(clean_file.replace("\r\n", "\n"), example_dictionary, () => {
    ran = run_command("-d dict -b BH1 site.ags")
    fault = "file: its lines end with LF, and not CR LF"
    expect ran.exit_code == 1 and ran.stdout.starts_with("Faults\n  {fault}\n\nBorehole BH1\n")
    expect ran.stdout.ends_with("\n1 fault found, 1 listed.\n")
  })
}

test "a fault in another borehole fails this one, though it isn't listed" with scenarios {
  with_files(clean_file.replace("22.85", "22.8"), example_dictionary, () => {
    ran = run_command("-d dict -b BH1 site.ags")
    expect ran.exit_code == 1 and ran.stdout.starts_with("Borehole BH1\n")
    expect ran.stdout.ends_with("\n1 fault found, 0 listed.\n")
  })
}

test "an ID that's refused can't send control characters to the terminal" with scenarios {
  with_files(clean_file, example_dictionary, () => {
    ran = run_command("-d dict -b '\u{1B}[2J' site.ags")
    expect ran.exit_code == 2 and ran.stderr.contains("[2J") and not ran.stderr.has(0x1B)
  })
}
