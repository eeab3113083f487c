// Checks each value against the type of its column.
import ./data_types { fits }
import ./faults { Fault, has_fault_at }
import ./groups { Groups, Row }

pub fn check_all(groups: Groups) -> List<Fault> {
  claim every line: Int { has_fault_at(result, line) == has_bad_value_at(groups, line) }

  var faults = List<Fault>()
  for _, group in groups {
    invariant every line: Int {
      has_fault_at(faults, line) == any done, checked in groups {
        not _rest.has(done) and has_bad_row_at(checked.rows, line)
      }
    }

    faults.append(check_rows(group.rows))
  }

  faults
}

fn check_rows(rows: [Row]) -> List<Fault> {
  claim every line: Int { has_fault_at(result, line) == has_bad_row_at(rows, line) }

  var faults = List<Fault>()
  for row in rows { faults.append(row_faults(row)) }
  faults
}

fn row_faults(row: Row) -> List<Fault> {
  // There's one fault for each bad value, and it's on the row's line.
  claim result.size == range_list(0, row.values.size).count(index => is_bad_value(row, index))
  claim every line: Int {
    has_fault_at(result, line) == (line == row.line and has_bad_value(row))
  }

  // Such a row has its fault already, and its values may be in the wrong columns.
  if row.values.size != row.header.columns.size { return [] }

  var faults = List<Fault>()
  for index, column in row.header.columns {
    invariant faults.size == range_list(0, index).count(done => is_bad_value(row, done))

    value = row.values[index]
    if column.data_type is some(data_type) and not data_type.allows(value, column.unit) {
      message = "{column.heading} \"{value}\" isn't {data_type.describe(column.unit)}"
      faults.push(Fault { line: row.line, message })
    }
  }

  faults
}

// The terms that the claims use.

pub spec fn has_bad_value_at(groups: Groups, line: Int) -> Bool {
  any _, group in groups { has_bad_row_at(group.rows, line) }
}

spec fn has_bad_row_at(rows: [Row], line: Int) -> Bool {
  any row in rows { row.line == line and has_bad_value(row) }
}

spec fn has_bad_value(row: Row) -> Bool {
  any index in 0..row.values.size { is_bad_value(row, index) }
}

spec fn is_bad_value(row: Row, index: Int) -> Bool {
  columns = row.header.columns
  0 <= index < row.values.size
    and row.values.size == columns.size
    and columns[index].data_type is some(data_type)
    and not fits(row.values[index], data_type, columns[index].unit)
}
