// The agscheck command. Only this module reads files or prints.
import cli
import io
import system
import ./dictionary { Mistake }
import ./validation { Checked }

// Checks an AGS 4.1 file.
data Options {
  file: cli.File,
  dictionary: cli.File,  // names each group's parent, key and columns to summarize
}

Options is cli.Cli { file as "FILE", dictionary as "-d --dictionary" }

const exit_clean: u8 = 0
const exit_faults: u8 = 1
const exit_not_checked: u8 = 2
const exit_output_lost: u8 = 3

fn check_file(options: Options) -> Checked {
  rules = dictionary.parse(io.read_text(options.dictionary.path()))
  validation.validate(io.read(options.file.path()), rules)
}

fn report_error(exit_code: u8, message: Str) -> u8 {
  io.report(exit_code, "agscheck: {system.unquoted_line(message)}")
}

fn main() -> u8 {
  options = cli.read<Options>("agscheck") catch e { return cli.report(e) }
  checked = check_file(options) catch e {
    return report_error(exit_not_checked, match e {
      Mistake(mistake) => "{options.dictionary.text()}: {mistake.describe()}"
      io.Error(error) => "{error}"
    })
  }

  report = checked.faults.map(fault => "{fault.describe()}\n").join("")
  io.with_stdout(add => add(report)) catch e {
    return report_error(exit_output_lost, "the report is incomplete: {e}")
  }

  if checked.faults.is_empty() { exit_clean } else { exit_faults }
}
