// Helps a test to run the real main on one file, and compare all that it prints.
import server/scenarios { CommandResult, run_command }
import ./main

const site_dictionary = """
  group LOCA
    key LOCA_ID
    depth LOCA_FDEP
    title Location
    show LOCA_FDEP Depth
  group GEOL
    parent LOCA
    key LOCA_ID GEOL_TOP GEOL_BASE
    layers GEOL_TOP GEOL_BASE
    title Soil layers
    show GEOL_TOP Top
    show GEOL_BASE Base
  group SAMP
    parent LOCA
    key LOCA_ID SAMP_TOP SAMP_REF
    extent SAMP_TOP SAMP_BASE
    title Samples
    show SAMP_TOP Top
    show SAMP_BASE Base
  group LNMC
    parent SAMP
    key LOCA_ID SAMP_TOP SAMP_REF SPEC_DPTH
    extent SPEC_DPTH
  group PROJ
    key PROJ_ID
  """

pub const not_checked =
  "Not checked: the standard dictionary, pick lists, record links and file attachments."

pub fn expect_run(file: [u8], options: Str, expected: CommandResult, rules: Str = site_dictionary) {
  scenarios.run(main.main, autostart: false, files: [("site.ags", file), ("dict", rules)], () => {
    expect run_command("-d dict {options} site.ags") == expected
  })
}
