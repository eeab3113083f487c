// Reads a block's name and its columns, and reports the faults in them.
import ./blocks { Descriptor, descriptor_of, fields_after, first_line, is_data, values_on, word_on }
import ./data_types { DataType, declares }
import ./faults { Fault, has_fault_at }
import ./groups { Column, Header, is_group_name, is_heading_name }
import ./lines { Line }

pub fn read_name(line: Line, edit faults: List<Fault>) -> Text {
  claim result == name_on(line)
  claim (old faults).is_prefix_of(faults)
  claim result != "" or has_fault_at(faults, line.number)

  if descriptor_of(line) != :group {
    message = "a GROUP line is missing here, so the rows below are in no group"
    faults.push(Fault { line: line.number, message })
    return ""
  }

  name = line.fields.get(1) else ""
  if line.fields.size > 2 {
    faults.push(Fault { line: line.number, message: "a GROUP line must have only a name" })
  }

  if not is_group_name(name) {
    message = "group name \"{name}\" isn't 1 to 4 capital letters or digits"
    faults.push(Fault { line: line.number, message })
  }

  name
}

pub fn read_header(block: [Line], edit faults: List<Fault>) -> Header {
  require block.size > 0
  claim is_header_of(result, block)
  claim (old faults).is_prefix_of(faults)
  claim are_types_known_or_faulty(result.columns, block, faults)

  start = block[0].number
  var lines: List<Int> = [start]
  for index, line in block[1..] {
    invariant lines == [start] + header_lines(block[1..][..index])

    if descriptor_of(line) is some(descriptor) and descriptor != :row { lines.push(line.number) }
  }

  headings = first_line(block, :headings) else return Header { line: start, lines, columns: [] }
  check_headings(headings, edit faults)

  Header { line: start, lines, columns: read_columns(headings, block, edit faults) }
}

fn read_columns(headings: Line, block: [Line], edit faults: List<Fault>) -> List<Column> {
  claim are_columns_of(result, values_on(headings), block)
  claim (old faults).is_prefix_of(faults)
  claim are_types_known_or_faulty(result, block, faults)

  units = line_under(headings, block, :units)
  types = line_under(headings, block, :types)
  var columns = List<Column>()
  for index in 1..headings.fields.size {
    invariant columns.size == index - 1 and (old faults).is_prefix_of(faults)
    invariant if types is some(line) {
      has_fault_at(faults, line.number) or every column in columns { column.data_type is not none }
    }

    invariant every done, column in columns {
      is_column_of(column, done, values_on(headings), block)
    }

    heading = headings.fields[index]
    unit = if units is some(line) { line.fields[index] } else { "" }
    data_type = if types is some(line) {
      read_type(line, index, heading, edit faults)
    } else {
      none
    }

    columns.push(Column { heading, unit, data_type })
  }

  columns
}

// Units or types that don't line up with the headings could belong to any column, so none is used.
fn line_under(headings: Line, block: [Line], wanted: Descriptor) -> read Line? {
  line = try first_line(block, wanted)
  if line.fields.size == headings.fields.size { line } else { none }
}

fn read_type(types: Line, index: Int, heading: Str, edit faults: List<Fault>) -> DataType? {
  require 0 <= index < types.fields.size

  code = types.fields[index]
  data_type = DataType.parse(code)
  if data_type is none {
    faults.push(Fault { line: types.number, message: "{heading} has the unknown type \"{code}\"" })
  }

  data_type
}

fn check_headings(line: Line, edit faults: List<Fault>) {
  claim (old faults).is_prefix_of(faults)

  if line.fields.size == 1 {
    faults.push(Fault { line: line.number, message: "the HEADING line has no headings" })
  }

  var seen = Set<Text>()
  for heading in line.fields[1..] {
    if not is_heading_name(heading) {
      message = "heading \"{heading}\" isn't 1 to 9 capital letters, digits or underscores"
      faults.push(Fault { line: line.number, message })
    } else if not seen.add(heading) {
      faults.push(Fault { line: line.number, message: "heading {heading} is repeated" })
    }
  }
}

// The terms that the claims use.

pub spec fn name_on(line: Line) -> [u8] {
  if word_on(line) == "GROUP" and line.fields.size > 1 { line.fields[1] } else { "" }
}

pub spec fn is_header_of(header: Header, block: [Line]) -> Bool {
  block.size > 0
    and header.line == block[0].number
    and header.lines == [header.line] + header_lines(block[1..])
    and are_columns_of(header.columns, fields_after(block, "HEADING"), block)
}

spec fn header_lines(lines: [Line]) -> [Int] {
  lines.filter(line => not is_data(line)).map(line => line.number)
}

spec fn are_columns_of(columns: [Column], headings: [Text], block: [Line]) -> Bool {
  columns.size == headings.size
    and every index, column in columns { is_column_of(column, index, headings, block) }
}

spec fn is_column_of(column: Column, index: Int, headings: [Text], block: [Line]) -> Bool {
  units = fields_after(block, "UNIT")
  codes = fields_after(block, "TYPE")
  0 <= index < headings.size
    and column.heading == headings[index]
    and column.unit == (if units.size == headings.size { units[index] } else { "" })
    and every data_type: DataType {
      (column.data_type == data_type)
        == (codes.size == headings.size and declares(codes[index], data_type))
    }
}

spec fn are_types_known_or_faulty(columns: [Column], block: [Line], faults: [Fault]) -> Bool {
  fields_after(block, "TYPE").size != columns.size
    or (every column in columns { column.data_type is not none })
    or any line in block {
      word_on(line) == "TYPE" and has_fault_at(faults, line.number)
    }
}
