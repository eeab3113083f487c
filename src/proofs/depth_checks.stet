// The depth rules in terms of the lists that the code builds, and the lemmas that lead from those
// back to the file's rows.
part of depth_checks

spec fn are_extents_of(found: [Extent?], rows: [Row], setting: DepthSetting) -> Bool {
  found.size == rows.size and every index, row in rows { is_extent_of(found[index], row, setting) }
}

spec fn are_links_of(links: Links, rows: [Row], upper_rows: [Row], entry: Entry) -> Bool {
  links.matches.size == rows.size
    and (every index, row in rows {
      is_span_for(links.matches[index], row, upper_rows, entry.key)
    })
    and if entry.depths is some(setting) { are_extents_of(links.extents, upper_rows, setting) }
}

spec fn are_indexes_of(indexes: [Size], span: Span, matches: [Span?]) -> Bool {
  indexes.size > 0
    and (every j in 0..indexes.size {
      every i in 0..j { indexes[i] < indexes[j] }
    })
    and (every index in indexes { index < matches.size and matches[index] == span })
    and every index, found in matches {
      if found == span {
        any member in indexes { member == index }
      }
    }
}

spec fn end_at(boreholes: Links, span: Span) -> Depth? {
  if span.first == span.last and span.first < boreholes.extents.size {
    boreholes.extents[span.first]?.base
  } else {
    none
  }
}

spec fn is_above_end(found: [Extent?], boreholes: Links, index: Int) -> Bool {
  if 0 <= index < found.size
      and index < boreholes.matches.size
      and found[index] is some(extent)
      and boreholes.matches[index] is some(span)
      and end_at(boreholes, span) is some(end) {
    not is_below(extent.top, end) and not is_below(extent.base, end)
  }
}

spec fn layer_at(found: [Extent?], boreholes: Links, span: Span, index: Int) -> Layer? {
  if 0 <= index < found.size
      and index < boreholes.matches.size
      and boreholes.matches[index] == span {
    layer_of(found[index])
  } else {
    none
  }
}

spec fn are_all_layers_checked(found: [Extent?], boreholes: Links, faults: [Fault]) -> Bool {
  every borehole in boreholes.matches {
    if borehole is some(span) { are_layers_checked(found, boreholes, span, faults) }
  }
}

spec fn are_layers_checked(
  found: [Extent?],
  boreholes: Links,
  span: Span,
  faults: [Fault],
) -> Bool {
  (every i in 0..found.size {
    every j in 0..found.size {
      if i != j
          and layer_at(found, boreholes, span, i) is some(a)
          and layer_at(found, boreholes, span, j) is some(b)
          and overlap(a, b) {
        has_fault_at(faults, a.line)
      }
    }
  }) and if faults.is_empty() { has_no_gap(found, boreholes, span) }
}

spec fn has_no_gap(found: [Extent?], boreholes: Links, span: Span) -> Bool {
  opaque

  if (every extent in found { layer_of(extent) is not none })
      and end_at(boreholes, span) is some(end) {
    every level: Level {
      if is_drilled(level, end) {
        any index in 0..found.size {
          layer_at(found, boreholes, span, index) is some(layer) and covers(layer, level)
        }
      }
    }
  }
}

proof fn spans_agree(rows: [Row], holes: [Row], entry: Entry, boreholes: Links) {
  require are_links_of(boreholes, rows, holes, entry)
  claim every i, row in rows {
    every j, other in rows {
      if boreholes.matches[i] is not none {
        rows_match(row, other, entry.key) == (boreholes.matches[i] == boreholes.matches[j])
      }
    }
  }
}

proof fn overlapping_rows_are_faulty(
  rows: [Row],
  setting: DepthSetting,
  holes: [Row],
  entry: Entry,
  found: [Extent?],
  boreholes: Links,
  faults: [Fault],
) {
  require are_extents_of(found, rows, setting), are_links_of(boreholes, rows, holes, entry)
  require if setting.kind == :layers { are_all_layers_checked(found, boreholes, faults) }
  claim if setting.kind == :layers { are_overlaps_faulty(rows, setting, holes, entry.key, faults) }

  spans_agree(rows, holes, entry, boreholes)
}

proof fn passing_rows_fit(
  rows: [Row],
  setting: DepthSetting,
  holes: [Row],
  entry: Entry,
  found: [Extent?],
  boreholes: Links,
  faults: [Fault],
) {
  require are_extents_of(found, rows, setting), are_links_of(boreholes, rows, holes, entry)
  require if setting.kind == :layers { are_all_layers_checked(found, boreholes, faults) }
  require if faults.is_empty() {
    every index in 0..found.size { is_above_end(found, boreholes, index) }
  }

  claim if faults.is_empty() and are_all_usable(rows, setting, holes, entry) {
    fit_boreholes(rows, setting, holes, entry)
  }

  if not faults.is_empty() or not are_all_usable(rows, setting, holes, entry) { return }
  ends = entry.depths else return
  prove every hole in holes {
    every index, row in rows {
      if rows_match(row, hole, entry.key) {
        boreholes.matches[index] is some(span)
          and end_at(boreholes, span) == depth_in(hole, ends.base)
      }
    }
  }

  prove every hole in holes {
    every index, row in rows {
      if setting.kind == :layers
          and rows_match(row, hole, entry.key)
          and depth_in(hole, ends.base) is some(end)
          and boreholes.matches[index] is not none {
        is_covered_once(hole, end, rows, setting, entry.key)
      }
    }
  } by {
    if depth_in(hole, ends.base) is some(end) and boreholes.matches[index] is some(span) {
      layers_cover_once(hole, end, rows, setting, entry.key, found, boreholes, span, faults)
    }
  }
}

proof fn layers_cover_once(
  hole: Row,
  end: Depth,
  rows: [Row],
  setting: DepthSetting,
  key: [Text],
  found: [Extent?],
  boreholes: Links,
  span: Span,
  faults: [Fault],
) {
  require setting.kind == :layers,
    are_extents_of(found, rows, setting),
    boreholes.matches.size == rows.size
  require every row in rows { not is_set_aside(row, setting) }
  require every index, row in rows {
    rows_match(row, hole, key) == (boreholes.matches[index] == span)
  }

  require end_at(boreholes, span) == end,
    faults.is_empty(),
    are_layers_checked(found, boreholes, span, faults)
  claim is_covered_once(hole, end, rows, setting, key)

  prove every extent in found { layer_of(extent) is not none }
  prove every level: Level {
    if is_drilled(level, end) {
      any row in rows { is_layer_at(row, hole, level, setting, key) }
    }
  }
}
