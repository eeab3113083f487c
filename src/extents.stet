// Reads each row's depths. A row whose depths can't be trusted is set aside.
import ./depths { Depth }
import ./dictionary { DepthSetting }
import ./faults { Fault, has_fault_at }
import ./groups { Header, Row }

// The depths of the row on `line`. One that's empty is none.
pub data Extent { line: Int, top: Depth?, base: Depth? }
  where if top is some(upper) and base is some(lower) { upper.level <= lower.level }

// Returns none if the row is set aside.
pub fn extent_of(row: Row, setting: DepthSetting) -> Extent? {
  from row
  claim is_extent_of(result, row, setting)

  if not is_readable(row, setting) or not cell_faults(row, setting).is_empty() { return none }
  top = depths.parse(cell(row, setting.top))
  base = depths.parse(cell(row, setting.base))
  Extent { line: row.line, top, base }
}

pub fn header_faults(header: Header, setting: DepthSetting) -> List<Fault> {
  claim every line: Int {
    has_fault_at(result, line) == (line == header.line and lacks_column(header, setting))
  }

  missing_columns(header, setting)
    .map(heading => Fault { line: header.line, message: "the group has no column {heading} in m" })
}

// A row that isn't readable has a fault already, for its width or in its header.
pub fn row_faults(row: Row, setting: DepthSetting) -> List<Fault> {
  claim every line: Int {
    has_fault_at(result, line)
      == (line == row.line and not is_unread(row, setting) and has_bad_depths(row, setting))
  }

  if is_readable(row, setting) { cell_faults(row, setting) } else { [] }
}

fn is_readable(row: Row, setting: DepthSetting) -> Bool {
  row.values.size == row.header.columns.size and missing_columns(row.header, setting).is_empty()
}

fn missing_columns(header: Header, setting: DepthSetting) -> List<Text> {
  claim result.is_empty() == not lacks_column(header, setting)

  var missing = List<Text>()
  if unit_of(header, setting.top) != "m" { missing.push(setting.top) }
  base = setting.base else return missing
  unit = unit_of(header, base)
  if unit != "m" and not (unit is none and setting.kind == :extent) { missing.push(base) }
  missing
}

fn unit_of(header: Header, heading: Str) -> Str? {
  from header

  header.columns.first_where(column => column.heading == heading)?.unit
}

fn cell_faults(row: Row, setting: DepthSetting) -> List<Fault> {
  claim result.is_empty() == not has_bad_depths(row, setting)
  claim every fault in result { fault.line == row.line }

  var faults = List<Fault>()
  top = read_depth(row, setting.top, setting, edit faults)
  base_heading = setting.base else return faults
  base = read_depth(row, base_heading, setting, edit faults)
  if top is some(upper) and base is some(lower) and lower.level < upper.level {
    message = "{base_heading} \"{lower.written}\" is above {setting.top} \"{upper.written}\""
    faults.push(Fault { line: row.line, message })
  }

  faults
}

fn read_depth(row: Row, heading: Str, setting: DepthSetting, edit faults: List<Fault>) -> Depth? {
  from row

  text = cell(row, heading)
  depth = depths.parse(text)
  if depth is none and (not text.is_empty() or setting.kind == :layers) {
    faults.push(Fault { line: row.line, message: "{heading} \"{text}\" isn't a depth" })
  }

  depth
}

// An extent's base is empty if the setting or the header has no column for it.
fn cell(row: Row, heading: Str?) -> Str {
  from row

  if heading is some(name) and row.value(name) is some(text) { text } else { "" }
}

// The terms that the claims use.

pub spec fn is_extent_of(found: Extent?, row: Row, setting: DepthSetting) -> Bool {
  extent = found else return is_set_aside(row, setting)
  not is_set_aside(row, setting)
    and extent.line == row.line
    and extent.top == depth_in(row, setting.top)
    and extent.base == depth_in(row, setting.base)
    and if setting.kind == :layers { extent.top is not none and extent.base is not none }
}

pub spec fn depth_in(row: Row, heading: Text?) -> Depth? {
  opaque

  depths.parse(try row.value(try heading))
}

pub spec fn is_set_aside(row: Row, setting: DepthSetting) -> Bool {
  opaque

  is_unread(row, setting) or has_bad_depths(row, setting)
}

spec fn is_unread(row: Row, setting: DepthSetting) -> Bool {
  row.values.size != row.header.columns.size or lacks_column(row.header, setting)
}

spec fn lacks_column(header: Header, setting: DepthSetting) -> Bool {
  not is_in_meters(header, setting.top)
    or setting.base is some(base)
      and not is_in_meters(header, base)
      and (setting.kind != :extent or any column in header.columns { column.heading == base })
}

spec fn is_in_meters(header: Header, heading: Str) -> Bool {
  header.columns.find_where(column => column.heading == heading) is some(index)
    and header.columns[index].unit == "m"
}

spec fn has_bad_depths(row: Row, setting: DepthSetting) -> Bool {
  is_malformed(row, setting.top, setting)
    or setting.base is some(heading) and is_malformed(row, heading, setting)
    or depth_in(row, setting.top) is some(top)
      and depth_in(row, setting.base) is some(base)
      and base.level < top.level
}

spec fn is_malformed(row: Row, heading: Text, setting: DepthSetting) -> Bool {
  depth_in(row, heading) is none
    and (setting.kind == :layers or row.value(heading) is some(text) and text != "")
}
