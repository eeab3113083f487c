// Checks that the depths make sense, in each group that has a depth setting.
import ./depths { Depth }
import ./dictionary { DepthSetting, Dictionary, borehole_group }
import ./extents { Extent, extent_of }
import ./faults { Fault }
import ./groups { Group, Groups, Row, rows_of }
import ./keys { Span }
import ./layers { End, Layer }

// How a group's rows match those of a group above it. `matches` has an item for each row of the
// lower group, and `extents` has one for each row of the upper.
type Links { matches: List<Span?>, extents: List<Extent?> }
  claim every found in @matches {
    if found is some(span) { span.first < @extents.size }
  }

// What a row's depths have to stay within.
type Limit = end | parent

// The faults on any one line are in the order that they're printed.
pub fn check_all(groups: Groups, dictionary: Dictionary) -> List<Fault> {
  var faults = List<Fault>()
  for name, entry in dictionary.entries {
    if entry.depths is some(setting) and groups.get(name) is some(group) {
      faults.append(check_group(groups, dictionary, name, group, setting))
    }
  }

  faults
}

fn check_group(
  groups: Groups,
  dictionary: Dictionary,
  name: Str,
  group: Group,
  setting: DepthSetting,
) -> List<Fault> {
  require dictionary.entries.has(name)

  var faults = reading_faults(group, setting)
  if setting.kind == :depth { return faults }

  found = group.rows.map(row => extent_of(row, setting))
  boreholes = link(group.rows, borehole_group, groups, dictionary)
  faults.append(limit_faults(found, setting, boreholes, :end))
  if dictionary.entry(name).parent is some(parent) and parent != borehole_group {
    parents = link(group.rows, parent, groups, dictionary)
    faults.append(limit_faults(found, setting, parents, :parent))
  }

  if setting.kind == :layers { faults.append(layer_faults(found, boreholes, name)) }
  faults
}

fn reading_faults(group: Group, setting: DepthSetting) -> List<Fault> {
  group.headers.flat_map(header => extents.header_faults(header, setting))
    + group.rows.flat_map(row => extents.row_faults(row, setting))
}

fn link(rows: [Row], upper_name: Str, groups: Groups, dictionary: Dictionary) -> Links {
  from groups
  require dictionary.entries.has(upper_name)

  upper_rows = rows_of(groups, upper_name)
  entry = dictionary.entry(upper_name)
  Links {
    matches: keys.find_matches(rows, upper_rows, entry.key),
    extents: upper_rows.map(row => extent_of(row, try entry.depths)),
  }
}

// Returns none unless exactly one row matches, and that has a depth setting and isn't set aside.
fn Links.only_extent(self, span: Span) -> Extent? {
  require span.first < @extents.size

  if span.first == span.last { @extents[span.first] } else { none }
}

fn limit_faults(
  found: [Extent?],
  setting: DepthSetting,
  links: Links,
  limit: Limit,
) -> List<Fault> {
  require found.size == links.matches.size

  var faults = List<Fault>()
  for index in 0..found.size {
    extent = found[index] else continue
    span = links.matches[index] else continue
    upper = links.only_extent(span) else continue
    if extent.top is some(top) and limit.breach(top, upper) is some(problem) {
      faults.push(Fault { line: extent.line, message: "{setting.top} {problem}" })
    }

    if setting.base is some(heading)
        and extent.base is some(base)
        and limit.breach(base, upper) is some(problem) {
      faults.push(Fault { line: extent.line, message: "{heading} {problem}" })
    }
  }

  faults
}

// `upper` has the depths of the borehole's row, or of the parent's.
fn Limit.breach(self, depth: Depth, upper: Extent) -> Text? {
  match self {
    :end => {
      end = try upper.top
      if depth.level <= end.level { return none }
      "\"{depth.written}\" is below the borehole's end, {end.written} m"
    }
    :parent => {
      is_above = upper.top is some(top) and depth.level < top.level
      is_below = upper.base is some(base) and depth.level > base.level
      if not is_above and not is_below { return none }
      "\"{depth.written}\" is outside its parent, on line {upper.line}"
    }
  }
}

fn layer_faults(found: [Extent?], boreholes: Links, name: Str) -> List<Fault> {
  require found.size == boreholes.matches.size

  all_indexes = List.filled_by(found.size, index => index)
  var faults = List<Fault>()
  for borehole, indexes in all_indexes.group_by(index => boreholes.matches[index]) {
    span = borehole else continue
    rows = indexes.map(index => layer_of(found[index]))
    faults.append(layers.check(rows, end_of(boreholes.only_extent(span)), name))
  }

  faults
}

fn layer_of(extent: Extent?) -> Layer? {
  Extent { line, top, base } = try extent
  Layer { line, top: try top, base: try base }
}

fn end_of(borehole: Extent?) -> End? {
  Extent { line, top, .. } = try borehole
  End { line, depth: try top }
}
