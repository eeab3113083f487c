// The depth rules in terms of the lists that the code builds, and the lemmas that lead from those
// back to the file's rows. Except in `are_links_of`, `links` leads to the boreholes.
part of depth_checks

spec fn are_extents_of(extents: [Extent?], rows: [Row], setting: DepthSetting) -> Bool {
  extents.size == rows.size
    and every index, row in rows { is_extent_of(extents[index], row, setting) }
}

spec fn are_links_of(links: Links, rows: [Row], upper_rows: [Row], entry: Entry) -> Bool {
  links.matches.size == rows.size
    and (every index, row in rows {
      is_span_for(links.matches[index], row, upper_rows, entry.key)
    })
    and if entry.depths is some(setting) {
      are_extents_of(links.upper_extents, upper_rows, setting)
    }
}

spec fn are_indexes_of(indexes: [Size], span: Span, matches: [Span?]) -> Bool {
  indexes.size > 0
    and (every j in 0..indexes.size {
      every i in 0..j { indexes[i] < indexes[j] }
    })
    and (every index in indexes { index < matches.size and matches[index] == span })
    and every index, matched in matches {
      if matched == span {
        any member in indexes { member == index }
      }
    }
}

spec fn end_at(links: Links, span: Span) -> Depth? {
  if span.first == span.last and span.first < links.upper_extents.size {
    links.upper_extents[span.first]?.base
  } else {
    none
  }
}

spec fn is_above_end(extents: [Extent?], links: Links, index: Int) -> Bool {
  if 0 <= index < extents.size
      and index < links.matches.size
      and extents[index] is some(extent)
      and links.matches[index] is some(span)
      and end_at(links, span) is some(end) {
    not is_below(extent.top, end) and not is_below(extent.base, end)
  }
}

spec fn layer_at(extents: [Extent?], links: Links, span: Span, index: Int) -> Layer? {
  if 0 <= index < extents.size and index < links.matches.size and links.matches[index] == span {
    layer_of(extents[index])
  } else {
    none
  }
}

spec fn are_all_layers_checked(extents: [Extent?], links: Links, faults: [Fault]) -> Bool {
  every matched in links.matches {
    if matched is some(span) { are_layers_checked(extents, links, span, faults) }
  }
}

spec fn are_layers_checked(extents: [Extent?], links: Links, span: Span, faults: [Fault]) -> Bool {
  (every i in 0..extents.size {
    every j in 0..extents.size {
      if i != j
          and layer_at(extents, links, span, i) is some(a)
          and layer_at(extents, links, span, j) is some(b)
          and overlap(a, b) {
        has_fault_at(faults, a.line)
      }
    }
  }) and if faults.is_empty() { has_no_gap(extents, links, span) }
}

spec fn has_no_gap(extents: [Extent?], links: Links, span: Span) -> Bool {
  opaque

  if (every extent in extents { layer_of(extent) is not none })
      and end_at(links, span) is some(end) {
    every level: Level {
      if is_drilled(level, end) {
        any index in 0..extents.size {
          layer_at(extents, links, span, index) is some(layer) and covers(layer, level)
        }
      }
    }
  }
}

proof fn spans_agree(rows: [Row], boreholes: [Row], entry: Entry, links: Links) {
  require are_links_of(links, rows, boreholes, entry)
  claim every i, row in rows {
    every j, other in rows {
      if links.matches[i] is not none {
        rows_match(row, other, entry.key) == (links.matches[i] == links.matches[j])
      }
    }
  }
}

proof fn overlapping_rows_are_faulty(
  rows: [Row],
  setting: DepthSetting,
  boreholes: [Row],
  entry: Entry,
  extents: [Extent?],
  links: Links,
  faults: [Fault],
) {
  require are_extents_of(extents, rows, setting), are_links_of(links, rows, boreholes, entry)
  require if setting.kind == :layers { are_all_layers_checked(extents, links, faults) }
  claim if setting.kind == :layers {
    are_overlaps_faulty(rows, setting, boreholes, entry.key, faults)
  }

  spans_agree(rows, boreholes, entry, links)
}

proof fn passing_rows_fit(
  rows: [Row],
  setting: DepthSetting,
  boreholes: [Row],
  entry: Entry,
  extents: [Extent?],
  links: Links,
  faults: [Fault],
) {
  require are_extents_of(extents, rows, setting), are_links_of(links, rows, boreholes, entry)
  require if setting.kind == :layers { are_all_layers_checked(extents, links, faults) }
  require if faults.is_empty() {
    every index in 0..extents.size { is_above_end(extents, links, index) }
  }

  claim if faults.is_empty() and are_all_usable(rows, setting, boreholes, entry) {
    fit_boreholes(rows, setting, boreholes, entry)
  }

  if not faults.is_empty() or not are_all_usable(rows, setting, boreholes, entry) { return }
  ends = entry.depths else return
  prove every borehole in boreholes {
    every index, row in rows {
      if rows_match(row, borehole, entry.key) {
        links.matches[index] is some(span) and end_at(links, span) == depth_in(borehole, ends.base)
      }
    }
  }

  prove every borehole in boreholes {
    every index, row in rows {
      if setting.kind == :layers
          and rows_match(row, borehole, entry.key)
          and depth_in(borehole, ends.base) is some(end)
          and links.matches[index] is not none {
        is_covered_once(borehole, end, rows, setting, entry.key)
      }
    }
  } by {
    if depth_in(borehole, ends.base) is some(end) and links.matches[index] is some(span) {
      layers_cover_once(borehole, end, rows, setting, entry.key, extents, links, span, faults)
    }
  }
}

proof fn layers_cover_once(
  borehole: Row,
  end: Depth,
  rows: [Row],
  setting: DepthSetting,
  key: [Text],
  extents: [Extent?],
  links: Links,
  span: Span,
  faults: [Fault],
) {
  require setting.kind == :layers,
    are_extents_of(extents, rows, setting),
    links.matches.size == rows.size
  require every row in rows { not is_set_aside(row, setting) }
  require every index, row in rows {
    rows_match(row, borehole, key) == (links.matches[index] == span)
  }

  require end_at(links, span) == end,
    faults.is_empty(),
    are_layers_checked(extents, links, span, faults)
  claim is_covered_once(borehole, end, rows, setting, key)

  prove every extent in extents { layer_of(extent) is not none }
  prove every level: Level {
    if is_drilled(level, end) {
      any row in rows { is_layer_at(row, borehole, level, setting, key) }
    }
  }
}
