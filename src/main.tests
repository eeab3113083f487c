// These tests run the real main on a simulated machine.
import server/scenarios { CommandResult, run_command }

const site_dictionary: [u8] = embed "../examples/site.dict"
const clean_file: [u8] = embed "../examples/clean.ags"
const faulty_file: [u8] = embed "../examples/faulty.ags"
const clean_report: [u8] = embed "../test/clean.out"
const faulty_report: [u8] = embed "../test/faulty.out"

fn with_file(file: [u8], scene: fn()) {
  scenarios.run(
    main,
    autostart: false,
    files: [("site.ags", file), ("dict", site_dictionary), ("bad", "group LOCA")],
    scene,
  )
}

test "a clean file is summarized, and the exit code is 0" with scenarios {
  with_file(clean_file, () => {
    expect run_command("-d dict site.ags") == CommandResult { stdout: clean_report.utf8_lossy() }
  })
}

test "faults are printed by line above the summary, and the exit code is 1" with scenarios {
  with_file(faulty_file, () => {
    expect run_command("-d dict site.ags")
      == CommandResult { exit_code: 1, stdout: faulty_report.utf8_lossy() }
  })
}

test "a fault's message can't send control characters to the terminal" with scenarios {
  with_file("\"GROUP\",\"\u{1B}[2J\"\r\n", () => {
    report = run_command("-d dict site.ags").stdout
    expect report.contains("[2J") and not report.has(0x1B)
  })
}

test "the exit code is 2 if nothing could be checked" with scenarios {
  with_file("", () => {
    expect run_command("-d dict x")
      == CommandResult { exit_code: 2, stderr: "agscheck: \"x\": no such file or folder\n" }
    expect run_command("-d bad site.ags")
      == CommandResult { exit_code: 2, stderr: "agscheck: bad: line 1: LOCA has no key\n" }
    expect run_command("-d x site.ags").exit_code == 2
    expect run_command("site.ags").exit_code == 2
  })
}

test "a fault in the whole file makes the exit code 1, and marks no row" with scenarios {
  with_file(clean_file.replace("\r\n", "\n"), () => {
    fault = "file: its lines end with LF, and not CR LF"
    summary = clean_report.utf8_lossy().replace("No faults found", "1 fault found")
    expect run_command("-d dict site.ags")
      == CommandResult { exit_code: 1, stdout: "Faults\n  {fault}\n\n{summary}" }
  })
}

test "a fault in the whole file fails each borehole, and is listed" with scenarios {
  with_file(clean_file.replace("\r\n", "\n"), () => {
    ran = run_command("-d dict -b BH1 site.ags")
    fault = "file: its lines end with LF, and not CR LF"
    expect ran.exit_code == 1 and ran.stdout.starts_with("Faults\n  {fault}\n\nBorehole BH1\n")
    expect ran.stdout.ends_with("\n1 fault found, 1 listed.\n")
  })
}

test "a fault in another borehole fails this one, though it isn't listed" with scenarios {
  with_file(clean_file.replace("22.85", "22.8"), () => {
    ran = run_command("-d dict -b BH1 site.ags")
    expect ran.exit_code == 1 and ran.stdout.starts_with("Borehole BH1\n")
    expect ran.stdout.ends_with("\n1 fault found, 0 listed.\n")
  })
}

test "an ID that's refused can't send control characters to the terminal" with scenarios {
  with_file(clean_file, () => {
    ran = run_command("-d dict -b '\u{1B}[2J' site.ags")
    expect ran.exit_code == 2 and ran.stderr.contains("[2J") and not ran.stderr.has(0x1B)
  })
}
