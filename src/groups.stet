// Gathers lines into groups, and checks that each has its header and rows of the right width.
import ./data_types { DataType }
import ./faults { Fault }
import ./lines { Line }

// `data_type` is none only if the header has a fault.
pub data Column { heading: Text, unit: Text, data_type: DataType? }

// `line` is where the group starts. `lines` has that one, and each HEADING, UNIT and TYPE line.
pub data Header { line: Int, lines: List<Int>, columns: List<Column> }

// A damaged row may have more or fewer values than its header has columns.
pub data Row { line: Int, header: Frozen<Header>, values: List<Text> }

// Returns none if the header has no such heading, or the row ends before it.
pub fn Row.value(self, heading: Str) -> Str? {
  claim every i, column in @header.columns {
    if column.heading == heading and every j in 0..i { @header.columns[j].heading != heading } {
      if i < @values.size { result == @values[i] } else { result is none }
    }
  }

  claim if every column in @header.columns { column.heading != heading } { result is none }

  index = try @header.columns.find_where(column => column.heading == heading)
  try @values.get(index)
}

// A group has several headers only if the file repeats it, which is a fault.
pub data Group { headers: List<Frozen<Header>> = [], rows: List<Row> = [] }

// Rows that have no GROUP line above them are kept under an empty name.
pub type Groups = Map<Text, Group>

pub fn rows_of(groups: Groups, name: Str) -> [Row] {
  from groups
  claim if groups.has(name) { result == groups[name].rows } else { result.is_empty() }

  if groups.get(name) is some(group) { group.rows } else { [] }
}

// These are in the order that a group must have them.
table Descriptor | word: Str {
  group          | "GROUP"
  headings       | "HEADING"
  units          | "UNIT"
  types          | "TYPE"
  row            | "DATA"
}

fn descriptor_of(line: Line) -> Descriptor? {
  Descriptor.all.first_where(descriptor => descriptor.word == line.fields[0])
}

pub fn is_group_name(name: Str) -> Bool {
  1 <= name.size <= 4 and name.bytes.all(byte => byte is 'A'..='Z' | '0'..='9')
}

pub fn is_heading_name(name: Str) -> Bool {
  1 <= name.size <= 9 and name.bytes.all(byte => byte is 'A'..='Z' | '0'..='9' | '_')
}

pub fn gather(lines: [Line], edit faults: List<Fault>) -> Groups {
  if lines.is_empty() {
    faults.push(Fault { line: none, message: "it has no groups" })
  }

  var groups: Groups = Map(), start = 0
  while start < lines.size {
    block = first_block(lines[start..])
    add_block(edit groups, block, edit faults)
    start += block.size
  }

  groups
}

// Returns the lines of the first group. A second HEADING line ends it as a GROUP line does, so that
// the rows under a damaged GROUP line aren't taken for more rows of the group above.
fn first_block(lines: [Line]) -> [Line] {
  var has_headings = false
  for index, line in lines {
    descriptor = descriptor_of(line)
    if descriptor == :group and index > 0 or descriptor == :headings and has_headings {
      return lines[..index]
    }

    if descriptor == :headings { has_headings = true }
  }

  lines
}

fn add_block(edit groups: Groups, block: [Line], edit faults: List<Fault>) {
  require block.size > 0

  name = read_name(block[0], edit faults)
  edit group = groups.get_or_insert(name, Group {})
  if not name.is_empty() and group.headers.first() is some(first) {
    message = "group {name} is repeated from line {first.line}"
    faults.push(Fault { line: block[0].number, message })
  }

  check_order(block, edit faults)
  check_widths(block, edit faults)
  header = Frozen.of(read_header(block, edit faults))
  group.headers.push(header)
  for line in block {
    match descriptor_of(line) {
      some(:row) => group.rows.push(Row { line: line.number, header, values: line.fields[1..] })
      // This may have been meant as a row, so the summary has to show that one is missing.
      none => group.rows.push(Row { line: line.number, header, values: [] })
      some(:group | :headings | :units | :types) => {}
    }
  }
}

fn read_name(line: Line, edit faults: List<Fault>) -> Text {
  if descriptor_of(line) != :group {
    message = "a GROUP line is missing here, so the rows below are in no group"
    faults.push(Fault { line: line.number, message })
    return ""
  }

  name = line.fields.get(1) else ""
  if line.fields.size > 2 {
    faults.push(Fault { line: line.number, message: "a GROUP line must have only a name" })
  }

  if not is_group_name(name) {
    message = "group name \"{name}\" isn't 1 to 4 capital letters or digits"
    faults.push(Fault { line: line.number, message })
  }

  name
}

fn check_order(block: [Line], edit faults: List<Fault>) {
  require block.size > 0

  // Without a GROUP line, the block may only be stray text, for which one fault is enough.
  is_group = descriptor_of(block[0]) == :group
  for wanted in Descriptor.all {
    if is_group and first_line(block, wanted) is none {
      faults.push(Fault { line: block[0].number, message: "the group has no {wanted.word} line" })
    }
  }

  var furthest: Descriptor? = none
  for line in block {
    descriptor = descriptor_of(line) else {
      message = "the line doesn't start with GROUP, HEADING, UNIT, TYPE or DATA"
      faults.push(Fault { line: line.number, message })
      continue
    }

    if furthest is some(previous) and descriptor != :row and Int(descriptor) <= Int(previous) {
      message = "a {descriptor.word} line can't follow the group's {previous.word} line"
      faults.push(Fault { line: line.number, message })
    } else {
      furthest = descriptor
    }
  }
}

fn check_widths(block: [Line], edit faults: List<Fault>) {
  headings = first_line(block, :headings) else return
  for line in block {
    // A misquoted line has its fault already, and its fields can't be counted for sure.
    if line.is_misquoted or descriptor_of(line) is none | some(:group) { continue }
    if line.fields.size != headings.fields.size {
      found = (line.fields.size - 1).with_noun("value")
      wanted = (headings.fields.size - 1).with_noun("heading")
      faults.push(Fault { line: line.number, message: "the line has {found} for {wanted}" })
    }
  }
}

fn read_header(block: [Line], edit faults: List<Fault>) -> Header {
  require block.size > 0

  start = block[0].number
  var lines: List<Int> = [start]
  for line in block[1..] {
    if descriptor_of(line) is some(descriptor) and descriptor != :row { lines.push(line.number) }
  }

  headings = first_line(block, :headings) else return Header { line: start, lines, columns: [] }
  check_headings(headings, edit faults)

  units = line_under(headings, block, :units)
  types = line_under(headings, block, :types)
  var columns = List<Column>()
  for index in 1..headings.fields.size {
    heading = headings.fields[index]
    unit = if units is some(line) { line.fields[index] } else { "" }
    data_type = if types is some(line) {
      read_type(line, index, heading, edit faults)
    } else {
      none
    }

    columns.push(Column { heading, unit, data_type })
  }

  Header { line: start, lines, columns }
}

// Units or types that don't line up with the headings could belong to any column, so none is used.
fn line_under(headings: Line, block: [Line], wanted: Descriptor) -> read Line? {
  line = try first_line(block, wanted)
  if line.fields.size == headings.fields.size { line } else { none }
}

fn read_type(types: Line, index: Int, heading: Str, edit faults: List<Fault>) -> DataType? {
  require 0 <= index < types.fields.size

  code = types.fields[index]
  data_type = DataType.parse(code)
  if data_type is none {
    faults.push(Fault { line: types.number, message: "{heading} has the unknown type \"{code}\"" })
  }

  data_type
}

fn check_headings(line: Line, edit faults: List<Fault>) {
  if line.fields.size == 1 {
    faults.push(Fault { line: line.number, message: "the HEADING line has no headings" })
  }

  var seen = Set<Text>()
  for heading in line.fields[1..] {
    if not is_heading_name(heading) {
      message = "heading \"{heading}\" isn't 1 to 9 capital letters, digits or underscores"
      faults.push(Fault { line: line.number, message })
    } else if not seen.add(heading) {
      faults.push(Fault { line: line.number, message: "heading {heading} is repeated" })
    }
  }
}

fn first_line(block: [Line], wanted: Descriptor) -> read Line? {
  block.first_where(line => descriptor_of(line) == wanted)
}
