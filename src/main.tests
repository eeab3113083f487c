// These tests run the real main on a simulated machine.
import server/scenarios { CommandResult, run_command }
import ./helpers { ags }

fn with_file(file: [u8], scene: fn()) {
  scenarios.run(
    main,
    autostart: false,
    files: [("site.ags", file), ("dict", "group LOCA\nkey LOCA_ID"), ("bad", "group LOCA")],
    scene,
  )
}

test "a fault is printed with its line, and the exit code is 1" with scenarios {
  with_file(ags("GROUP|LOCA\nHEADING|LOCA_ID\nUNIT|\nTYPE|ID\nDATA|BH1|9.00"), () => {
    expect run_command("-d dict site.ags")
      == CommandResult { exit_code: 1, stdout: "line 5: the line has 2 values for 1 heading\n" }
  })
}

test "the exit code is 2 if nothing could be checked" with scenarios {
  with_file("", () => {
    expect run_command("-d dict x")
      == CommandResult { exit_code: 2, stderr: "agscheck: \"x\": no such file or folder\n" }
    expect run_command("-d bad site.ags")
      == CommandResult { exit_code: 2, stderr: "agscheck: bad: line 1: LOCA has no key\n" }
    expect run_command("-d x site.ags").exit_code == 2
    expect run_command("site.ags").exit_code == 2
  })
}
