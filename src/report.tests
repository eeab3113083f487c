// Tests of whole reports: against a model of the spec, and on damaged files.
import random
import ./fixtures { clean_file, example_dictionary, short_dictionary }
import ./groups { rows_of }
import ./helpers { ags, check_file, report_on }

data Listed { line: Int, borehole: Text?, is_marked: Bool }

const ungrouped_heading = "Rows in no known group\n"

// Reads the rows of the summary back from the printed report.
fn listed_rows(report: Str) -> List<Listed> {
  var rows = List<Listed>(), borehole: Text? = none
  for text in report.cut_text(ungrouped_heading).0.lines() {
    if text.strip_prefix("Borehole ") is some(name) { borehole = name }
    if text == "Rows that match no borehole" { borehole = none }
    if text.trim_prefix("!").words().first()?.to_int() is some(line) and not text[0].is_digit() {
      rows.push(Listed { line, borehole, is_marked: text.starts_with("!") })
    }
  }

  rows.sorted_by(row => row.line)
}

fn reported_lines(report: Str) -> Set<Int> {
  Set.of(report.lines().filter_map(text => (try text.strip_prefix("  line ")).cut(':').0.to_int()))
}

// Some of these would match if their fields were joined.
table Hole | text: Str {
  short    | "B"
  long     | "B1"
}

table Reference | text: Str {
  empty         | ""
  one           | "1"
  eleven        | "11"
}

table Depth | text: Str | is_valid: Bool {
  exact     | "1.50"    | true
  blank     | ""        | true
  rough     | "1.5"     | false
}

// A borehole, a sample from one, or a test on a sample.
table Kind | group: Str | key_size: Int {
  borehole | "LOCA"     | 1
  sample   | "SAMP"     | 2
  lab      | "LNMC"     | 3
}

data Record { kind: Kind, hole: Hole, sample: Reference, specimen: Reference, depth: Depth }

const model_dictionary = """
  group LOCA
    key HOLE
  group SAMP
    parent LOCA
    key HOLE SAMPLE
    show DEPTH
  group LNMC
    parent SAMP
    key HOLE SAMPLE SPECIMEN
    show DEPTH
  """

fn Record.agrees(self, other: Record, key_size: Int) -> Bool {
  @hole == other.hole
    and (key_size < 2 or @sample == other.sample)
    and (key_size < 3 or @specimen == other.specimen)
}

fn is_faulty(record: Record, records: [Record]) -> Bool {
  size = record.kind.key_size
  copies = records.count(other => other.kind == record.kind and record.agrees(other, size))
  has_parent =
    records.any(other => other.kind.key_size == size - 1 and record.agrees(other, size - 1))
  copies > 1 or (size > 1 and not has_parent) or not record.depth.is_valid
}

test "the faults and the summary match a model, in any order of groups" (
  first: Record,
  more: List<Record>,
) {
  records = [first] + more
  var lines = List<Text>(), expected = List<Listed>()
  for kind, members in records.group_by(record => record.kind) {
    lines.push("GROUP|{kind.group}")
    lines.extend(["HEADING|DEPTH|SPECIMEN|SAMPLE|HOLE", "UNIT|m|||", "TYPE|2DP|X|X|ID"])
    for record in members {
      Record { hole, sample, specimen, depth, .. } = record
      lines.push("DATA|{depth.text}|{specimen.text}|{sample.text}|{hole.text}")
      is_drilled = records.any(other => other.kind == :borehole and other.hole == hole)
      borehole: Text? = if is_drilled { hole.text } else { none }
      expected.push(Listed { line: lines.size, borehole, is_marked: is_faulty(record, records) })
    }
  }

  report = report_on(ags(lines.join("\n")), model_dictionary)
  expect listed_rows(report) == expected
  expect reported_lines(report)
    == Set.of(expected.filter(row => row.is_marked).map(row => row.line))
}

fn expect_faulty_rows_marked(report: Str) {
  faulty = reported_lines(report)
  for row in listed_rows(report) { expect row.is_marked or not faulty.has(row.line) }
}

test "a lost quote is a fault on its line, and no row that's listed for that line goes unmarked" {
  listed = listed_rows(report_on(clean_file)).map(row => row.line)
  for index, byte in clean_file {
    if byte != '"' { continue }
    line = clean_file[..index].count(earlier => earlier == '\n') + 1
    report = report_on(concat([clean_file[..index], clean_file[index + 1..]]))
    expect reported_lines(report).has(line)
    expect_faulty_rows_marked(report)
    if listed.has(line) { expect listed_rows(report).any(row => row.line == line) }
  }
}

test "without any one of its header lines, a group's rows are marked or ungrouped" {
  lines = clean_file.split_inclusive('\n')

  // The soil layers' header is on lines 14 to 17, so their rows move up to lines 17 to 20.
  lost = each(14..=17) - 1
  report = report_on((lines[..lost] + lines[lost + 1..]).join([]))
  expect listed_rows(report).all(row => row.is_marked == (17 <= row.line <= 20))
  expect not reported_lines(report).is_empty()
}

test "a damaged file still gets a report" (damage: List<(u16, u8?)>, cut_at: u16?) {
  var file = copy clean_file
  for (position, new_byte) in damage {
    index = Int(position) % clean_file.size
    file[index] = new_byte else '"'
  }

  if cut_at is some(size) { file.truncate(size) }
  report = report_on(file)
  expect report.ends_with(" found.\n")
  expect_faulty_rows_marked(report)
}

test "any bytes at all get a report" (file: List<u8>) {
  expect report_on(file).ends_with(" found.\n")
}

fn marked_lines(report: Str) -> List<Int> {
  listed_rows(report).filter(row => row.is_marked).map(row => row.line)
}

test "a row that the end of the file cuts short is marked, even if its quotes pair up" {
  // The description on line 21 was `MADE GROUND with 6" cobbles`.
  file = clean_file.cut_bytes(`" cobbles`).0
  expect marked_lines(report_on(file)) == [21]
}

test "among lines that end with CR LF, each row that doesn't is reported and marked" {
  report = report_on(clean_file.replace("SOIL\"\r", "SOIL\"").replace("CHALK\"\r", "CHALK\""))
  expect reported_lines(report) == Set.of([18, 20])
  expect marked_lines(report) == [18, 20]
}

// Goes by the file's own bytes, and not by the faults that were found.
fn expect_unmarked_rows_intact(file: [u8]) {
  rows = check_file(file, example_dictionary).groups.values().flat_map(group => group.rows)
  lines = file.split_inclusive('\n')

  // A file that was saved with LF throughout has a fault, but its rows are whole.
  ending = if file.contains("\r\n") { "\r\n" } else { "\n" }
  for listed in listed_rows(report_on(file)).filter(row => not row.is_marked) {
    row = rows.first_where(row => row.line == listed.line) else panic("a listed row was read")
    fields = row.values.map(value => ",\"{value.replace(`"`, `""`)}\"").join("")
    expect lines[row.line - 1].utf8_lossy() == "\"DATA\"{fields}{ending}"
    expect fields.is_ascii() and row.values.size == row.header.columns.size
  }
}

test "wherever a file is cut off or loses a byte, a row that's listed unmarked is intact" {
  file = clean_file.replace("\r\n", each("\r\n", "\n"))
  for index in 0..file.size {
    expect_unmarked_rows_intact(file[..index])
    expect_unmarked_rows_intact(concat([file[..index], file[index + 1..]]))
  }
}

const insertions: List<Text> = ["", `"`, ",", " ", "\n", "\r", "\r\n", "°"]

fn spliced(edit rng: random.Rng, file: [u8]) -> List<u8> {
  start = rng.below(file.size)
  end = min(start + rng.below(4), file.size)
  concat([file[..start], insertions[rng.below(insertions.size)], file[end..]])
}

test "however a file is spliced, a row that's listed unmarked is intact" (seed: u64) {
  var rng = random.new(seed), file = copy clean_file
  for _ in 0..10 {
    file = spliced(edit rng, file)
    expect_unmarked_rows_intact(file)
  }
}

test "however a file is spliced, each fault and row is in some borehole's report" (seed: u64) {
  var rng = random.new(seed), file = copy clean_file
  for _ in 0..5 {
    file = spliced(edit rng, file)
    whole = report_on(file)
    reports = rows_of(check_file(file, example_dictionary).groups, "LOCA")
      .filter_map(row => report_on(file, id: try row.value("LOCA_ID")))
    if reports.is_empty() { return }  // The damage has left no borehole to ask for.

    // Only the last line, which counts the faults that are listed, may differ.
    lines = whole.lines()
    printed = Set.of(reports.flat_map(report => report.lines().map(line => "{line}")))
    expect lines[..lines.size - 1].filter(line => not printed.has(line)) == []
  }
}

const header_lines: List<Text> = [
  "HEADING|HOLE|SAMPLE|DEPTH", "HEADING|SPECIMEN", "UNIT|||m", "TYPE|ID|X|2DP",
]

test "whatever header lines a group has, its rows are listed, and marked unless those are right" {
  boreholes = "GROUP|LOCA\nHEADING|HOLE\nUNIT|\nTYPE|ID\nDATA|B\n"
  right = [header_lines[0], header_lines[2], header_lines[3]].join("\n") + "\n"
  var headers: List<Text> = [""]
  for size in 0..=4 {
    for header in headers {
      file = ags("{boreholes}GROUP|SAMP\n{header}DATA|B|1|1.50\nDATA|B|2|2.50")
      rows = listed_rows(report_on(file, model_dictionary))
      is_wrong = header != right
      expect rows.map(row => (row.line, row.is_marked))
        == [(5, false), (7 + size, is_wrong), (8 + size, is_wrong)]
    }

    headers = headers.flat_map(header => header_lines.map(line => "{header}{line}\n"))
  }
}

// The lines of the file that are counted as ungrouped, if each group's rows are side by side.
fn counted_lines(report: Str) -> List<Int> {
  part = report.cut_text(ungrouped_heading).1 else return []
  part.cut_text("\n\n").0.lines().flat_map(text => {
    numbers = text.words().filter_map(word => word.to_int())
    lines = List.filled_by(numbers[0], index => numbers[1] + index)
    expect lines.last() == numbers.last()
    lines
  })
}

// What may stand in place of a GROUP line. None of these names a group that the dictionary has.
const wrong_group_lines: List<Text> = [
  "",
  `"GROUP"`,
  `"GROUP",""`,
  `"GROUP","GOEL"`,
  `"GROUP","geol"`,
  `"GROUP","GEOL "`,
]

test "whichever GROUP lines are wrong, their rows are counted, and no others" (seed: u64) {
  var rng = random.new(seed), file = "", is_wrong = false, expected = List<Int>()
  for index, line in clean_file.utf8_lossy().lines() {
    is_group = line.starts_with(`"GROUP"`)
    if is_group { is_wrong = rng.chance(0.3) }
    if is_wrong and line.starts_with(`"DATA"`) { expected.push(index + 1) }
    wrong = wrong_group_lines[rng.below(wrong_group_lines.size)]
    file.add(if is_group and is_wrong { "{wrong}\r\n" } else { "{line}\r\n" })
  }

  report = report_on(file)
  expect counted_lines(report) == expected
  expect listed_rows(report).map(row => row.line)
    == listed_rows(report_on(clean_file))
      .map(row => row.line)
      .filter(line => not expected.has(line))
  expect expected.is_empty() or not report.contains(": none\n")
}

test "the example dictionary checks the depths of boreholes, layers, samples and specimens" {
  expect marked_lines(report_on(clean_file.replace(`"0.00","6.50"`, `"0.10","6.00"`))) == [12, 21]
  expect marked_lines(report_on(clean_file.replace(`"0.00","0.30"`, `"0.00","0.40"`))) == [18, 19]
  expect marked_lines(report_on(clean_file.replace(`"1.00","2"`, `"13.00","2"`))) == [28]
  expect reported_lines(report_on(clean_file.replace(`"1.10"`, `"0.90"`))) == Set.of([34])
}

test "faults in depths are counted, and mark rows, as any others do" {
  file = ags("""
    GROUP|LOCA
    HEADING|LOCA_ID|LOCA_FDEP
    UNIT||m
    TYPE|ID|2DP
    DATA|BH1|10.00
    DATA|BH2|5.00
    DATA|BH2|8.00
    DATA|BH3|

    GROUP|GEOL
    HEADING|LOCA_ID|GEOL_TOP|GEOL_BASE
    UNIT||m|m
    TYPE|ID|2DP|2DP
    DATA|BH2|0.00|6.00
    DATA|BH3|0.50|40.00

    GROUP|SAMP
    HEADING|LOCA_ID|SAMP_TOP|SAMP_REF
    UNIT||ft|
    TYPE|ID|2DP|X
    DATA|BH1|30.00|1
    """)
  expect report_on(file, short_dictionary) == """
    Faults
      line 6: duplicate of line 7: both have LOCA_ID "BH2"
      line 7: duplicate of line 6: both have LOCA_ID "BH2"
      line 15: gap: no GEOL row from 0 m to 0.50 m
      line 17: the group has no column SAMP_TOP in m

    Borehole BH1
      Location
        Line  Depth
           5  10.00 m
      Soil layers: none
      Samples
        Line  Top       Base
    !     21  30.00 ft  ?     FAULTY HEADER, line 17

    Borehole BH2
      Location
        Line  Depth
    !      6  5.00 m  FAULTY
    !      7  8.00 m  FAULTY
      Soil layers
        Line  Top     Base
          14  0.00 m  6.00 m
      Samples: none

    Borehole BH3
      Location
        Line  Depth
           8  -
      Soil layers
        Line  Top     Base
    !     15  0.50 m  40.00 m  FAULTY
      Samples: none

    Not checked: the standard dictionary, pick lists, record links and file attachments.
    4 faults found.

    """
}
