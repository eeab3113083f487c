// The agscheck command. Only this module reads files or prints.
must not panic
must be proved

import cli
import io
import system
import ./boreholes
import ./dictionary { Mistake }
import ./lines
import ./report
import ./validation

// Checks an AGS 4.1 file, and summarizes its boreholes.
data Options {
  file: cli.File,
  dictionary: cli.File,  // names each group's parent, key and columns to summarize
  borehole: Text?,       // checks the whole file, but reports on this borehole alone
}

Options is cli.Cli {
  file as "FILE", dictionary as "-d --dictionary", borehole as "-b --borehole ID"
}

const exit_clean: u8 = 0
const exit_faults: u8 = 1
const exit_not_checked: u8 = 2
const exit_output_lost: u8 = 3

fn report_error(exit_code: u8, message: Str) -> u8 {
  io.report(exit_code, "agscheck: {system.unquoted_line(message)}")
}

// An ID is read as the file's values are, so that the same bytes always match.
fn read_id(typed: Str) -> Text { lines.read_characters(system.raw_name_bytes(typed)) }

fn main() -> u8 {
  // The report is of the file that was checked, and the exit code is 0 only if that has no faults.
  claim before report.write(checked, rules, _) {
    any validation.validate(_, used) returned found {
      identical(found, checked) and identical(used, rules)
    }
  }

  claim before validation.validate(file, _) {
    any io.read(_, _) returned bytes { bytes == file }
  }

  // The report is cut down just as the command line asks, and only to a borehole that's there.
  claim before report.write(_, _, id) {
    (any cli.read<Options>(_) returned given { given.borehole.map(typed => read_id(typed)) == id })
      and (id is none or boreholes.refusal returned none)
  }

  claim before boreholes.refusal(groups, rules, id) {
    (any cli.read<Options>(_) returned given { given.borehole.map(typed => read_id(typed)) == id })
      and any validation.validate(_, used) returned found {
        identical(found.groups, groups) and identical(used, rules)
      }
  }

  // A file that's checked gets its report and its verdict, unless the borehole is refused.
  claim if boreholes.refusal returned some(_) {
    result == 2 and io.printed() == "".bytes
  } else {
    every validation.validate(_, _) returned checked {
      result == 3 or result == if checked.faults.is_empty() { 0 } else { 1 }
    }
  }

  claim if result != 3 and not (boreholes.refusal returned some(_)) {
    after validation.validate(_, _) returned _ {
      any report.write(_, _, _) returned text { io.printed() == text.bytes }
    }
  }

  // Apart from --help, a file that wasn't checked never passes.
  claim if result == 0 { cli.report returned 0 or validation.validate returned _ }

  options = cli.read<Options>("agscheck") catch e { return cli.report(e) }
  rules = dictionary.parse(io.read_text(options.dictionary.path())) catch e {
    return report_error(exit_not_checked, match e {
      Mistake(mistake) => "{options.dictionary.text()}: {mistake.describe()}"
      io.Error(error) => "{error}"
    })
  }

  file = io.read(options.file.path()) catch e { return report_error(exit_not_checked, "{e}") }
  checked = validation.validate(file, rules)
  borehole = options.borehole.map(typed => read_id(typed))
  if borehole is some(id) and boreholes.refusal(checked.groups, rules, id) is some(reason) {
    return report_error(exit_not_checked, reason)
  }

  prove io.printed() == "".bytes
  io.with_stdout(add => add(report.write(checked, rules, borehole))) catch e {
    return report_error(exit_output_lost, "the report is incomplete: {e}")
  }

  if checked.faults.is_empty() { exit_clean } else { exit_faults }
}
