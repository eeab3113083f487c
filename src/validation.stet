// Runs every check on a file.
import ./dictionary { Dictionary }
import ./faults { Fault, in_line_order }
import ./groups { Groups, Row }
import ./lines
import ./relations

pub data Checked { groups: Groups, faults: List<Fault> }

pub fn validate(file: [u8], dictionary: Dictionary) -> Checked {
  var found = List<Fault>()
  gathered = groups.gather(lines.read(file, edit found), edit found)
  for _, group in gathered {
    for row in group.rows { check_values(row, edit found) }
  }

  relations.check_all(gathered, dictionary, edit found)
  Checked { groups: gathered, faults: in_line_order(found) }
}

fn check_values(row: Row, edit found: List<Fault>) {
  // Such a row has its fault already, and its values may be in the wrong columns.
  if row.values.size != row.header.columns.size { return }

  for index, column in row.header.columns {
    value = row.values[index]
    if column.data_type is some(data_type) and not data_type.allows(value, column.unit) {
      message = "{column.heading} \"{value}\" isn't {data_type.describe(column.unit)}"
      found.push(Fault { line: row.line, message })
    }
  }
}
