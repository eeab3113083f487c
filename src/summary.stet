// Lists each borehole's rows, in the groups and columns that the dictionary chooses.
import printf
import unicode
import ./dictionary { Dictionary, SummaryColumn, borehole_group }
import ./faults { Fault, has_fault_at }
import ./groups { Row, rows_of }
import ./keys { Key, key_of }
import ./validation { Checked }

const faulty_mark = "!"

// One group's rows, by the key of their borehole. Those that match no borehole are under none.
data Section { title: Text, shown: List<SummaryColumn>, rows: Map<Key?, List<Row>> }

pub fn write(checked: Checked, dictionary: Dictionary) -> Text {
  borehole_key = dictionary.entry(borehole_group).key
  borehole_rows = rows_of(checked.groups, borehole_group)
  boreholes = Set.of(borehole_rows.filter_map(row => key_of(row, borehole_key)))
  sections = summarized_groups(dictionary).map(name => {
    entry = dictionary.entry(name)
    rows = rows_of(checked.groups, name).group_by(row => borehole_of(row, borehole_key, boreholes))
    Section { title: entry.title else name, shown: entry.shown, rows }
  })

  faulty = faulty_lines(checked.faults)
  var text = ""
  for borehole in boreholes {
    text.add("Borehole {printf.replace_control_chars(borehole.join(", "))}\n")
    for section in sections { text.add(section.write(borehole, faulty)) }
    text.add("\n")
  }

  unplaced = sections.filter_map(section => {
    if section.rows.has(none) { section.write(none, faulty) } else { none }
  })

  if not unplaced.is_empty() {
    text.add("Rows that match no borehole\n{unplaced.join("")}\n")
  }

  text
}

fn summarized_groups(dictionary: Dictionary) -> List<Text> {
  claim every name in result { dictionary.entries.has(name) }

  var names: List<Text> = [borehole_group]
  for name, entry in dictionary.entries {
    if not entry.shown.is_empty() { names.push_unique(name) }
  }

  names
}

fn borehole_of(row: Row, borehole_key: [Text], boreholes: Set<Key>) -> Key? {
  key = try key_of(row, borehole_key)
  if boreholes.has(key) { key } else { none }
}

fn faulty_lines(faults: [Fault]) -> Set<Int> {
  claim every line: Int { result.has(line) == has_fault_at(faults, line) }

  var lines = Set<Int>()
  for fault in faults {
    if fault.line is some(line) { lines.add(line) }
  }

  lines
}

fn Section.write(self, borehole: Key?, faulty: Set<Int>) -> Text {
  title = printf.replace_control_chars(@title)
  rows = @rows.get(borehole) else return "  {title}: none\n"

  var table_rows: List<List<Text>> = [["  ", "Line"] + @shown.map(column => column.label)]
  for row in rows.sorted_by(row => position(row, @shown)) {
    table_rows.push(cells(row, @shown, faulty))
  }

  "  {title}\n{unicode.format_table(table_rows, [:left, :right])}"
}

// Rows are listed by the number in their first column, which is usually a depth. The rest follow.
fn position(row: Row, shown: [SummaryColumn]) -> (Bool, F64) {
  if shown.first() is some(column) and row.value(column.heading)?.to_float() is some(number) {
    (false, number)
  } else {
    (true, 0.0)
  }
}

fn cells(row: Row, shown: [SummaryColumn], faulty: Set<Int>) -> List<Text> {
  // A fault in the header counts, since the row's values may be misread or unchecked.
  claim result.size > 0
    and (result[0] == faulty_mark)
      == (faulty.has(row.line) or any line in row.header.lines { faulty.has(line) })

  values = ["{row.line}"] + shown.map(column => cell(row, column.heading))
  if faulty.has(row.line) { return [faulty_mark] + values + ["FAULTY"] }
  line = row.header.lines.first_where(line => faulty.has(line)) else return [""] + values
  [faulty_mark] + values + ["FAULTY HEADER, line {line}"]
}

// The unit goes with each value, since a repeated group may change it.
fn cell(row: Row, heading: Str) -> Text {
  column = row.header.columns.first_where(column => column.heading == heading) else return "?"
  value = row.value(heading) else return "?"
  if value.is_empty() { return "-" }
  is_format = column.data_type is some(:date_time | :elapsed_time)
  if column.unit.is_empty() or is_format { value } else { "{value} {column.unit}" }
}
