// Checks that the depths make sense, in each group that has a depth setting.
part proofs/depth_checks

import ./depths { Depth, Level }
import ./dictionary { DepthSetting, Dictionary, Entry, borehole_group }
import ./extents { Extent, depth_in, extent_of, is_extent_of, is_set_aside }
import ./faults { Fault, has_fault_at }
import ./groups { Group, Groups, Row, is_complete, rows_of }
import ./keys { Span, is_span_for, rows_match }
import ./layers { End, Layer, covers, is_drilled, overlap }

// How a group's rows match those of a group above it. `matches` has an item for each row of the
// lower group, and `upper_extents` has one for each row of the upper.
type Links { matches: List<Span?>, upper_extents: List<Extent?> }
  claim every matched in @matches {
    if matched is some(span) { span.first < @upper_extents.size }
  }

// What a row's depths have to stay within.
type Limit = end | parent

// The faults on any one line are in the order that they're printed.
pub fn check_all(groups: Groups, dictionary: Dictionary) -> List<Fault> {
  claim every name, entry in dictionary.entries {
    if entry.depths is some(setting) and groups.get(name) is some(group) {
      is_checked(group, setting, groups, dictionary, result)
    }
  }

  var faults = List<Fault>()
  for name, entry in dictionary.entries {
    invariant every done, checked in dictionary.entries {
      if not _rest.has(done)
          and checked.depths is some(setting)
          and groups.get(done) is some(group) {
        is_checked(group, setting, groups, dictionary, faults)
      }
    }

    if entry.depths is some(setting) and groups.get(name) is some(group) {
      faults.append(check_group(groups, dictionary, name, group, setting))
    }
  }

  faults
}

fn check_group(
  groups: Groups,
  dictionary: Dictionary,
  name: Str,
  group: Group,
  setting: DepthSetting,
) -> List<Fault> {
  require dictionary.entries.has(name)
  claim is_checked(group, setting, groups, dictionary, result)

  var faults = reading_faults(group, setting)
  if setting.kind == :depth { return faults }

  extents = group.rows.map(row => extent_of(row, setting))
  to_boreholes = link(group.rows, borehole_group, groups, dictionary)
  faults.append(limit_faults(extents, setting, to_boreholes, :end))
  if dictionary.entry(name).parent is some(parent) and parent != borehole_group {
    to_parents = link(group.rows, parent, groups, dictionary)
    faults.append(limit_faults(extents, setting, to_parents, :parent))
  }

  if setting.kind == :layers { faults.append(layer_faults(extents, to_boreholes, name)) }
  spec boreholes = rows_of(groups, borehole_group)
  spec entry = dictionary.entries[borehole_group]
  proof overlapping_rows_are_faulty(
    group.rows, setting, boreholes, entry, extents, to_boreholes, faults,
  )
  proof passing_rows_fit(group.rows, setting, boreholes, entry, extents, to_boreholes, faults)
  faults
}

fn reading_faults(group: Group, setting: DepthSetting) -> List<Fault> {
  claim if result.is_empty() {
    every row in group.rows {
      if is_complete(row, group) { not is_set_aside(row, setting) }
    }
  }

  group.headers.flat_map(header => extents.header_faults(header, setting))
    + group.rows.flat_map(row => extents.row_faults(row, setting))
}

fn link(rows: [Row], upper_name: Str, groups: Groups, dictionary: Dictionary) -> Links {
  from groups
  require dictionary.entries.has(upper_name)
  claim are_links_of(result, rows, rows_of(groups, upper_name), dictionary.entries[upper_name])

  upper_rows = rows_of(groups, upper_name)
  entry = dictionary.entry(upper_name)
  Links {
    matches: keys.find_matches(rows, upper_rows, entry.key),
    upper_extents: upper_rows.map(row => extent_of(row, try entry.depths)),
  }
}

// Returns none unless exactly one row matches, and that has a depth setting and isn't set aside.
fn Links.only_extent(self, span: Span) -> Extent? {
  require span.first < @upper_extents.size

  if span.first == span.last { @upper_extents[span.first] } else { none }
}

fn limit_faults(
  extents: [Extent?],
  setting: DepthSetting,
  links: Links,
  limit: Limit,
) -> List<Fault> {
  require extents.size == links.matches.size
  proved require every extent in extents {
    (setting.top is not none or extent?.top is none)
      and (setting.base is not none or extent?.base is none)
  }

  claim if limit == :end and result.is_empty() {
    every index in 0..extents.size { is_above_end(extents, links, index) }
  }

  var faults = List<Fault>()
  for index in 0..extents.size {
    extent = extents[index] else continue
    span = links.matches[index] else continue
    upper = links.only_extent(span) else continue
    if setting.top is some(heading)
        and extent.top is some(top)
        and limit.breach(top, upper) is some(problem) {
      faults.push(Fault { line: extent.line, message: "{heading} {problem}" })
    }

    if setting.base is some(heading)
        and extent.base is some(base)
        and limit.breach(base, upper) is some(problem) {
      faults.push(Fault { line: extent.line, message: "{heading} {problem}" })
    }
  }

  faults
}

// `upper` has the depths of the borehole's row, or of the parent's.
fn Limit.breach(self, depth: Depth, upper: Extent) -> Text? {
  match self {
    :end if upper.base is some(end) and depth.level > end.level =>
      "\"{depth.written}\" is below the borehole's end, {end.written} m"
    :parent if not upper.holds(depth) =>
      "\"{depth.written}\" is outside its parent, on line {upper.line}"
    :end | :parent => none
  }
}

// Here and below, `links` leads to the boreholes.
fn layer_faults(extents: [Extent?], links: Links, name: Str) -> List<Fault> {
  require extents.size == links.matches.size
  claim are_all_layers_checked(extents, links, result)

  var faults = List<Fault>()
  members = by_borehole(links.matches)
  for span, indexes in members {
    invariant every done, _ in members {
      if not _rest.has(done) { are_layers_checked(extents, links, done, faults) }
    }

    faults.append(borehole_faults(extents, links, span, indexes, name))
  }

  faults
}

fn by_borehole(matches: [Span?]) -> Map<Span, List<Size>> {
  claim every span, indexes in result { are_indexes_of(indexes, span, matches) }
  claim every matched in matches {
    if matched is some(span) { result.has(span) }
  }

  var members = Map<Span, List<Size>>()
  for index, matched in matches {
    invariant every span, indexes in members { are_indexes_of(indexes, span, matches[..index]) }
    invariant every done in matches[..index] {
      if done is some(span) { members.has(span) }
    }

    if matched is some(span) { members.get_or_insert(span, []).push(index) }
  }

  members
}

fn borehole_faults(
  extents: [Extent?],
  links: Links,
  span: Span,
  indexes: [Size],
  name: Str,
) -> List<Fault> {
  proved require extents.size == links.matches.size, are_indexes_of(indexes, span, links.matches)
  claim are_layers_checked(extents, links, span, result)

  rows = indexes.map(index => layer_of(extents[index]))
  layers.check(rows, end_of(links.only_extent(span)), name)
}

fn layer_of(extent: Extent?) -> Layer? {
  Extent { line, top, base } = try extent
  Layer { line, top: try top, base: try base }
}

fn end_of(borehole: Extent?) -> End? {
  Extent { line, base, .. } = try borehole
  End { line, depth: try base }
}

// The terms that the claims use. `boreholes` has LOCA's rows, and `entry` is LOCA's too.

pub spec fn is_checked(
  group: Group,
  setting: DepthSetting,
  groups: Groups,
  dictionary: Dictionary,
  faults: [Fault],
) -> Bool {
  boreholes = rows_of(groups, borehole_group)
  entry = dictionary.entries.get(borehole_group) else return false
  (if setting.kind == :layers {
    are_overlaps_faulty(group.rows, setting, boreholes, entry.key, faults)
  })
    and if faults.is_empty() {
      (every row in group.rows {
        if is_complete(row, group) { not is_set_aside(row, setting) }
      })
        and if setting.kind != :depth and are_all_usable(group.rows, setting, boreholes, entry) {
          fit_boreholes(group.rows, setting, boreholes, entry)
        }
    }
}

pub spec fn are_overlaps_faulty(
  rows: [Row],
  setting: DepthSetting,
  boreholes: [Row],
  key: [Text],
  faults: [Fault],
) -> Bool {
  every index, row in rows {
    if overlaps_another(rows, index, setting, boreholes, key) { has_fault_at(faults, row.line) }
  }
}

spec fn overlaps_another(
  rows: [Row],
  index: Int,
  setting: DepthSetting,
  boreholes: [Row],
  key: [Text],
) -> Bool {
  opaque

  row = rows.get(index) else return false
  (any borehole in boreholes { rows_match(row, borehole, key) }) and any at, other in rows {
    at != index
      and rows_match(row, other, key)
      and not is_set_aside(row, setting)
      and not is_set_aside(other, setting)
      and starts_above_base(row, other, setting)
      and starts_above_base(other, row, setting)
  }
}

spec fn starts_above_base(row: Row, other: Row, setting: DepthSetting) -> Bool {
  depth_in(row, setting.top) is some(top)
    and depth_in(other, setting.base) is some(base)
    and top.level < base.level
}

pub spec fn are_all_usable(
  rows: [Row],
  setting: DepthSetting,
  boreholes: [Row],
  entry: Entry,
) -> Bool {
  opaque

  (every row in rows { not is_set_aside(row, setting) })
    and (if entry.depths is some(ends) {
      every borehole in boreholes { not is_set_aside(borehole, ends) }
    })
    and every i, borehole in boreholes {
      every j, other in boreholes { i == j or not rows_match(borehole, other, entry.key) }
    }
}

pub spec fn fit_boreholes(
  rows: [Row],
  setting: DepthSetting,
  boreholes: [Row],
  entry: Entry,
) -> Bool {
  opaque

  every borehole in boreholes {
    every row in rows {
      if rows_match(row, borehole, entry.key)
          and entry.depths is some(ends)
          and depth_in(borehole, ends.base) is some(end) {
        not is_below(depth_in(row, setting.top), end)
          and not is_below(depth_in(row, setting.base), end)
          and if setting.kind == :layers {
            is_covered_once(borehole, end, rows, setting, entry.key)
          }
      }
    }
  }
}

spec fn is_below(given: Depth?, end: Depth) -> Bool {
  given is some(depth) and depth.level > end.level
}

spec fn is_covered_once(
  borehole: Row,
  end: Depth,
  rows: [Row],
  setting: DepthSetting,
  key: [Text],
) -> Bool {
  every level: Level {
    if is_drilled(level, end) {
      any i, row in rows {
        is_layer_at(row, borehole, level, setting, key) and every j, other in rows {
          j == i or not is_layer_at(other, borehole, level, setting, key)
        }
      }
    }
  }
}

spec fn is_layer_at(
  row: Row,
  borehole: Row,
  level: Level,
  setting: DepthSetting,
  key: [Text],
) -> Bool {
  rows_match(row, borehole, key)
    and depth_in(row, setting.top) is some(top)
    and depth_in(row, setting.base) is some(base)
    and top.level <= level < base.level
}
