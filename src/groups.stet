// The groups of a file, with their headers and rows. gathering.stet builds them.
import ./data_types { DataType }
import ./faults { Fault, has_fault_at }

// `data_type` is none only if the header has a fault.
pub data Column { heading: Text, unit: Text, data_type: DataType? }

// `line` is where the group starts. `lines` has that one, and each HEADING, UNIT and TYPE line.
pub data Header { line: Int, lines: List<Int>, columns: List<Column> }

// A damaged row may have more or fewer values than its header has columns.
pub data Row { line: Int, header: Frozen<Header>, values: List<Text> }

// Returns none if the header has no such heading, or the row ends before it.
pub fn Row.value(self, heading: Str) -> Str? {
  from self
  claim every i, column in @header.columns {
    if column.heading == heading and every j in 0..i { @header.columns[j].heading != heading } {
      if i < @values.size { result == @values[i] } else { result is none }
    }
  }

  claim if every column in @header.columns { column.heading != heading } { result is none }

  @values[try @column_index(heading)]
}

// Looks only as far as the row goes, so that a short row costs little under a wide header.
pub fn Row.column_index(self, heading: Str) -> Size? {
  @header.columns.first_items(@values.size).find_where(column => column.heading == heading)
}

// A group has several headers only if the file repeats it, which is a fault.
pub data Group { headers: List<Frozen<Header>> = [], rows: List<Row> = [] }

// Rows that have no GROUP line above them are kept under an empty name.
pub type Groups = Map<Text, Group>

pub fn rows_of(groups: Groups, name: Str) -> [Row] {
  from groups
  claim if groups.has(name) { result == groups[name].rows } else { result.is_empty() }

  if groups.get(name) is some(group) { group.rows } else { [] }
}

pub fn is_group_name(name: Str) -> Bool {
  1 <= name.size <= 4 and name.bytes.all(byte => byte is 'A'..='Z' | '0'..='9')
}

pub fn is_heading_name(name: Str) -> Bool {
  1 <= name.size <= 9 and name.bytes.all(byte => byte is 'A'..='Z' | '0'..='9' | '_')
}

// The terms that the claims use.

// A fault in the header counts, since the row's values may be misread or unchecked.
pub spec fn is_faulty(row: Row, faults: [Fault]) -> Bool {
  has_fault_at(faults, row.line) or any line in row.header.lines { has_fault_at(faults, line) }
}

// The later checks pass over a row that isn't complete, so it has to have a fault already.
pub spec fn are_rows_complete_or_faulty(groups: Groups, faults: [Fault]) -> Bool {
  every name, group in groups {
    every row in group.rows {
      is_faulty(row, faults) or name != "" and is_complete(row, group)
    }
  }
}

pub spec fn do_all_have_rows(groups: Groups) -> Bool {
  every _, group in groups { group.rows.size > 0 }
}

// Any two rows that come from one line have the same values, so a line can't be two boreholes'.
pub spec fn do_same_line_rows_agree(groups: Groups) -> Bool {
  every _, group in groups {
    every _, other in groups {
      every a in group.rows {
        every b in other.rows {
          if a.line == b.line {
            every heading: Text { a.value(heading) == b.value(heading) }
          }
        }
      }
    }
  }
}

pub spec fn is_complete(row: Row, group: Group) -> Bool {
  (any header in group.headers { identical(header, row.header) })
    and row.header.lines.has(row.header.line)
    and has_typed_values(row)
}

pub spec fn has_typed_values(row: Row) -> Bool {
  row.values.size == row.header.columns.size
    and every column in row.header.columns { column.data_type is not none }
}
