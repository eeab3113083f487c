// Helps a test to run the real main on one file, and compare all that it prints.
import server/scenarios { CommandResult, run_command }
import ./fixtures { short_dictionary }
import ./main

pub const not_checked =
  "Not checked: the standard dictionary, pick lists, record links and file attachments."

// Runs the scene on a simulated machine that has the file as site.ags, and the dictionary as dict.
pub fn with_files(file: [u8], rules: Str, scene: fn()) {
  scenarios.run(main.main, autostart: false, files: [("site.ags", file), ("dict", rules)], scene)
}

pub fn expect_run(
  file: [u8],
  options: Str,
  expected: CommandResult,
  rules: Str = short_dictionary,
) {
  with_files(file, rules, () => { expect run_command("-d dict {options} site.ags") == expected })
}
