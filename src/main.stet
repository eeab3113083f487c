// The agscheck command. Only this module reads files or prints.
import cli
import io
import ./validation

// Checks an AGS 4.1 file.
data Options { file: cli.File }

Options is cli.Cli { file as "FILE" }

const exit_clean: u8 = 0
const exit_faults: u8 = 1
const exit_not_checked: u8 = 2
const exit_output_lost: u8 = 3

fn main() -> u8 {
  options = cli.read<Options>("agscheck") catch e { return cli.report(e) }
  file = io.read(options.file.path()) catch e {
    return io.report(exit_not_checked, "agscheck: {e}")
  }

  checked = validation.validate(file)
  report = checked.faults.map(fault => "{fault.describe()}\n").join("")
  io.with_stdout(add => add(report)) catch e {
    return io.report(exit_output_lost, "agscheck: the report is incomplete: {e}")
  }

  if checked.faults.is_empty() { exit_clean } else { exit_faults }
}
