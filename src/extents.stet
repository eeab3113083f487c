// Reads each row's depths. A row whose depths can't be trusted is set aside.
import ./depths { Depth }
import ./dictionary { DepthSetting }
import ./faults { Fault, has_fault_at }
import ./groups { Header, Row }

// The depths of the row on `line`. One that's empty is none. A borehole's base is its end.
pub data Extent { line: Int, top: Depth?, base: Depth? }
  where if top is some(upper) and base is some(lower) { upper.level <= lower.level }

// An empty top or base sets no limit.
pub fn Extent.holds(self, depth: Depth) -> Bool {
  is_above = @top is some(top) and depth.level < top.level
  is_below = @base is some(base) and depth.level > base.level
  not is_above and not is_below
}

// What a row has under one of the setting's headings. `depth` is none if the text isn't one.
data Cell { text: Str, depth: Depth? }

// Returns none if the row is set aside.
pub fn extent_of(row: Row, setting: DepthSetting) -> Extent? {
  from row
  claim is_extent_of(result, row, setting)

  if not is_readable(row, setting) { return none }
  top = read_cell(row, setting.top)
  base = read_cell(row, setting.base)
  if top.is_bad(setting) or base.is_bad(setting) or base.is_above(top) { return none }
  Extent { line: row.line, top: top.depth, base: base.depth }
}

pub fn header_faults(header: Header, setting: DepthSetting) -> List<Fault> {
  claim every line: Int {
    has_fault_at(result, line) == (line == header.line and lacks_column(header, setting))
  }

  missing_columns(header, setting)
    .map(heading => Fault { line: header.line, message: "the group has no column {heading} in m" })
}

// A row that isn't readable has a fault already, for its width or in its header.
pub fn row_faults(row: Row, setting: DepthSetting) -> List<Fault> {
  claim every line: Int {
    has_fault_at(result, line)
      == (line == row.line and not is_unread(row, setting) and has_bad_depths(row, setting))
  }

  claim every fault in result { fault.line == row.line }

  if not is_readable(row, setting) { return [] }
  top = read_cell(row, setting.top)
  base = read_cell(row, setting.base)
  var messages = List<Text>()
  if top.is_bad(setting) { messages.push("{top.describe(setting.top)} isn't a depth") }
  if base.is_bad(setting) { messages.push("{base.describe(setting.base)} isn't a depth") }
  if base.is_above(top) {
    messages.push("{base.describe(setting.base)} is above {top.describe(setting.top)}")
  }

  messages.map(message => Fault { line: row.line, message })
}

fn is_readable(row: Row, setting: DepthSetting) -> Bool {
  row.values.size == row.header.columns.size and missing_columns(row.header, setting).is_empty()
}

fn missing_columns(header: Header, setting: DepthSetting) -> List<Text> {
  claim result.is_empty() == not lacks_column(header, setting)

  var missing = List<Text>()
  if setting.top is some(top) and unit_of(header, top) != "m" { missing.push(top) }
  base = setting.base else return missing
  unit = unit_of(header, base)
  if unit != "m" and not (unit is none and setting.kind == :extent) { missing.push(base) }
  missing
}

fn unit_of(header: Header, heading: Str) -> Str? {
  from header

  header.columns.first_where(column => column.heading == heading)?.unit
}

// A cell is empty if the setting or the header has no column for it.
fn read_cell(row: Row, heading: Str?) -> Cell {
  from row

  text = if heading is some(name) and row.value(name) is some(value) { value } else { "" }
  Cell { text, depth: depths.parse(text) }
}

// Only a layer needs both of its depths.
fn Cell.is_bad(self, setting: DepthSetting) -> Bool {
  @depth is none and (not @text.is_empty() or setting.kind == :layers)
}

fn Cell.is_above(self, other: Cell) -> Bool {
  @depth is some(depth) and other.depth is some(other_depth) and depth.level < other_depth.level
}

// There's always a heading here, since a cell with none is empty, and so is never at fault.
fn Cell.describe(self, heading: Str?) -> Text { "{heading else ""} \"{@text}\"" }

// The terms that the claims use.

pub spec fn is_extent_of(found: Extent?, row: Row, setting: DepthSetting) -> Bool {
  extent = found else return is_set_aside(row, setting)
  not is_set_aside(row, setting)
    and extent.line == row.line
    and extent.top == depth_in(row, setting.top)
    and extent.base == depth_in(row, setting.base)
    and if setting.kind == :layers { extent.top is not none and extent.base is not none }
}

pub spec fn depth_in(row: Row, heading: Text?) -> Depth? {
  opaque

  depths.parse(try row.value(try heading))
}

pub spec fn is_set_aside(row: Row, setting: DepthSetting) -> Bool {
  opaque

  is_unread(row, setting) or has_bad_depths(row, setting)
}

spec fn is_unread(row: Row, setting: DepthSetting) -> Bool {
  row.values.size != row.header.columns.size or lacks_column(row.header, setting)
}

spec fn lacks_column(header: Header, setting: DepthSetting) -> Bool {
  setting.top is some(top) and not is_in_meters(header, top)
    or setting.base is some(base)
      and not is_in_meters(header, base)
      and (setting.kind != :extent or any column in header.columns { column.heading == base })
}

spec fn is_in_meters(header: Header, heading: Str) -> Bool {
  header.columns.find_where(column => column.heading == heading) is some(index)
    and header.columns[index].unit == "m"
}

spec fn has_bad_depths(row: Row, setting: DepthSetting) -> Bool {
  setting.top is some(upper) and is_malformed(row, upper, setting)
    or setting.base is some(lower) and is_malformed(row, lower, setting)
    or depth_in(row, setting.top) is some(top)
      and depth_in(row, setting.base) is some(base)
      and base.level < top.level
}

spec fn is_malformed(row: Row, heading: Text, setting: DepthSetting) -> Bool {
  depth_in(row, heading) is none
    and (setting.kind == :layers or row.value(heading) is some(text) and text != "")
}
