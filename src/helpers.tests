// What most tests need: ways to write a file, and to check one.
import ./dictionary
import ./fixtures { example_dictionary }
import ./report
import ./validation { Checked }

// Writes an AGS file from shorthand, in which "DATA|BH1|" stands for `"DATA","BH1",""`.
pub fn ags(shorthand: Str) -> Text {
  shorthand.lines()
    .map(line => if line.is_empty() { "\r\n" } else { "\"{line.replace("|", `","`)}\"\r\n" })
    .join("")
}

// The four lines of a group's header, in shorthand. By default, its columns are text with no unit.
pub fn header(name: Str, headings: Str, units: Str? = none, types: Str? = none) -> Text {
  bars = headings.count("|")
  no_units = "|".repeat(bars)
  all_text = "X" + "|X".repeat(bars)
  "GROUP|{name}\nHEADING|{headings}\nUNIT|{units else no_units}\nTYPE|{types else all_text}\n"
}

// A DATA line in shorthand for each of these rows, which spaces separate.
pub fn data_rows(rows: Str) -> Text { rows.words().map(row => "DATA|{row}\n").join("") }

// Here and below, `rules` is the text of a dictionary.
pub fn check_file(file: [u8], rules: Str) -> Checked {
  validation.validate(file, dictionary.parse(rules))
}

pub fn faults_in(shorthand: Str, rules: Str) -> List<Text> {
  check_file(ags(shorthand), rules).faults.map(fault => fault.describe())
}

pub fn report_on(file: [u8], rules: Str = example_dictionary, id: Str? = none) -> Text {
  report.write(check_file(file, rules), dictionary.parse(rules), id)
}
