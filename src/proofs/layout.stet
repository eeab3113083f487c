// What each step of `arrange` gives, and the lemmas that lead from those steps to its claims.
part of layout

spec fn are_keys_of(keys: Set<Key>, rows: [Row], headings: [Text]) -> Bool {
  (every key in keys {
    any row in rows { has_key(row, key, headings) }
  })
    and every row in rows {
      if rows_match(row, row, headings) {
        any key in keys { has_key(row, key, headings) }
      }
    }
}

spec fn is_under_key(row: Row, borehole: Key?, headings: [Text], boreholes: Set<Key>) -> Bool {
  if borehole is some(key) {
    boreholes.has(key) and has_key(row, key, headings)
  } else {
    every key in boreholes { not has_key(row, key, headings) }
  }
}

spec fn listed_under(by_borehole: Map<Key?, List<Listed>>, borehole: Key?) -> [Listed] {
  if by_borehole.has(borehole) { by_borehole[borehole] } else { [] }
}

spec fn is_marked_by(listed: Listed, faulty: Set<Int>) -> Bool {
  (listed.fault_line is not none)
    == (faulty.has(listed.row.line) or any line in listed.row.header.lines { faulty.has(line) })
}

spec fn is_split_right(split: Split, checked: Checked, headings: [Text]) -> Bool {
  borehole_rows = rows_of(checked.groups, borehole_group)
  every borehole: Key? {
    rows_in(listed_under(split.by_borehole, borehole))
        == rows_of(checked.groups, split.group)
          .filter(row => belongs_under(row, borehole, borehole_rows, headings))
      and are_marked_by(listed_under(split.by_borehole, borehole), checked.faults)
  }
}

spec fn is_listing_of(listing: Listing, group: Str, rows: [Listed]) -> Bool {
  listing.group == group
    and is_permutation(listing.rows, rows)
    and is_permutation(rows_in(listing.rows), rows_in(rows))
}

spec fn is_section_from(section: Section, splits: [Split]) -> Bool {
  section.listings.size == splits.size and every index, split in splits {
    is_listing_of(
      section.listings[index],
      split.group,
      listed_under(split.by_borehole, section.borehole),
    )
  }
}

// A row goes under the same borehole whether it's compared with LOCA's rows or with their keys.
proof fn keys_stand_for_rows(boreholes: Set<Key>, borehole_rows: [Row], headings: [Text]) {
  require are_keys_of(boreholes, borehole_rows, headings)
  claim every row: Row {
    every borehole: Key? {
      is_under_key(row, borehole, headings, boreholes)
        == belongs_under(row, borehole, borehole_rows, headings)
    }
  }
}

proof fn every_row_has_a_section(
  sections: [Section],
  boreholes: Set<Key>,
  borehole_rows: [Row],
  headings: [Text],
) {
  spec keys = sections.map(section => section.borehole)

  require are_keys_of(boreholes, borehole_rows, headings)
  require every borehole: Key? {
    keys.has(borehole) == (if borehole is some(key) { boreholes.has(key) })
  }

  claim every row: Row {
    any section in sections {
      belongs_under(row, section.borehole, borehole_rows, headings)
    }
  }

  // A row is under one of the keys, or under none, and each of those has a section.
  keys_stand_for_rows(boreholes, borehole_rows, headings)
  prove every row: Row {
    any section in sections {
      belongs_under(row, section.borehole, borehole_rows, headings)
    }
  } by {
    prove any borehole in keys { is_under_key(row, borehole, headings, boreholes) } by {
      row_is_under_a_key(row, headings, boreholes, keys)
    }
  }
}

proof fn row_is_under_a_key(row: Row, headings: [Text], boreholes: Set<Key>, keys: [Key?]) {
  require every borehole: Key? {
    keys.has(borehole) == (if borehole is some(key) { boreholes.has(key) })
  }

  claim any borehole in keys { is_under_key(row, borehole, headings, boreholes) }

  prove keys.has(none)
  prove every key in boreholes { keys.has(key) }
}

proof fn listings_are_right(
  sections: [Section],
  splits: [Split],
  checked: Checked,
  headings: [Text],
) {
  require every split in splits { is_split_right(split, checked, headings) }
  require every section in sections { is_section_from(section, splits) }
  claim every section in sections {
    section.listings.map(listing => listing.group) == splits.map(split => split.group)
  }

  claim every section in sections {
    every listing in section.listings {
      is_listing_for(listing, section.borehole, checked, headings)
    }
  }
}

proof fn counts_add_up(runs: [[Row]]) {
  claim every row: Row {
    runs.sum(run => run.count_of(row)) == runs.flat_map(run => run).count_of(row)
  }

  if runs.size > 0 { counts_add_up(runs[..runs.size - 1]) }
}
