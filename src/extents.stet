// Reads each row's depths. A row whose depths can't be trusted is set aside.
import ./depths { Depth }
import ./dictionary { DepthSetting }
import ./faults { Fault }
import ./groups { Header, Row }

// The depths of the row on `line`. One that's empty is none.
pub data Extent { line: Int, top: Depth?, base: Depth? }
  where if top is some(upper) and base is some(lower) { upper.level <= lower.level }

// Returns none if the row is set aside.
pub fn extent_of(row: Row, setting: DepthSetting) -> Extent? {
  from row

  if not is_readable(row, setting) or not cell_faults(row, setting).is_empty() { return none }
  top = depths.parse(cell(row, setting.top))
  base = depths.parse(cell(row, setting.base))
  Extent { line: row.line, top, base }
}

pub fn header_faults(header: Header, setting: DepthSetting) -> List<Fault> {
  missing_columns(header, setting)
    .map(heading => Fault { line: header.line, message: "the group has no column {heading} in m" })
}

// A row that isn't readable has a fault already, for its width or in its header.
pub fn row_faults(row: Row, setting: DepthSetting) -> List<Fault> {
  if is_readable(row, setting) { cell_faults(row, setting) } else { [] }
}

fn is_readable(row: Row, setting: DepthSetting) -> Bool {
  row.values.size == row.header.columns.size and missing_columns(row.header, setting).is_empty()
}

fn missing_columns(header: Header, setting: DepthSetting) -> List<Text> {
  var missing = List<Text>()
  if unit_of(header, setting.top) != "m" { missing.push(setting.top) }
  base = setting.base else return missing
  unit = unit_of(header, base)
  if unit != "m" and not (unit is none and setting.kind == :extent) { missing.push(base) }
  missing
}

fn unit_of(header: Header, heading: Str) -> Str? {
  from header

  header.columns.first_where(column => column.heading == heading)?.unit
}

fn cell_faults(row: Row, setting: DepthSetting) -> List<Fault> {
  var faults = List<Fault>()
  top = read_depth(row, setting.top, setting, edit faults)
  base_heading = setting.base else return faults
  base = read_depth(row, base_heading, setting, edit faults)
  if top is some(upper) and base is some(lower) and lower.level < upper.level {
    message = "{base_heading} \"{lower.written}\" is above {setting.top} \"{upper.written}\""
    faults.push(Fault { line: row.line, message })
  }

  faults
}

fn read_depth(row: Row, heading: Str, setting: DepthSetting, edit faults: List<Fault>) -> Depth? {
  from row

  text = cell(row, heading)
  depth = depths.parse(text)
  if depth is none and (not text.is_empty() or setting.kind == :layers) {
    faults.push(Fault { line: row.line, message: "{heading} \"{text}\" isn't a depth" })
  }

  depth
}

// An extent's base is empty if the setting or the header has no column for it.
fn cell(row: Row, heading: Str?) -> Str {
  from row

  if heading is some(name) and row.value(name) is some(text) { text } else { "" }
}
