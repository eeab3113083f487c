// Decides what the summary lists: which rows go under each borehole, which are marked, and which
// are only counted.
part proofs/layout

import ./dictionary { Dictionary, SummaryColumn, borehole_group }
import ./faults { Fault, has_fault_at }
import ./groups { Groups, Row, is_faulty, rows_of }
import ./keys { Key, key_of, rows_match }
import ./validation { Checked }

// `borehole` is none in the last part, which has the rows that match no borehole.
pub data Part { borehole: Key?, listings: List<Listing> }

// The rows that one group has in a part, in the order that they're printed.
pub data Listing { group: Text, title: Text, shown: List<SummaryColumn>, rows: List<Listed> }

// `fault_line` is the row's own line if that has a fault, or else the first such line of its
// header.
pub data Listed { row: read Row, fault_line: Int? }

pub fn arrange(checked: Checked, dictionary: Dictionary) -> List<Part> {
  from checked
  spec borehole_rows = rows_of(checked.groups, borehole_group)
  spec headings = dictionary.entries[borehole_group].key

  // Each row belongs under one part, and each part lists each summarized group once.
  claim result.all_distinct(part => part.borehole)
  claim every row: Row {
    any part in result { belongs_under(row, part.borehole, borehole_rows, headings) }
  }

  claim every part in result {
    part.listings.map(listing => listing.group) == summarized_groups(dictionary)
  }

  claim every part in result {
    every listing in part.listings { is_listing_for(listing, part.borehole, checked, headings) }
  }

  key = dictionary.entry(borehole_group).key
  boreholes = find_boreholes(rows_of(checked.groups, borehole_group), key)
  faulty = faulty_lines(checked.faults)
  proof places_agree(boreholes, borehole_rows, headings)

  names = summarized_groups(dictionary)
  sections = names.map(name => group_rows(rows_of(checked.groups, name), key, boreholes, faulty))
  all_places = places(boreholes)
  var parts = List<Part>()
  for done, place in all_places {
    invariant parts.size == done and every at, part in parts { part.borehole == all_places[at] }
    invariant every part in parts { part.listings.map(listing => listing.group) == names }
    invariant every part in parts {
      every listing in part.listings { is_listing_for(listing, part.borehole, checked, headings) }
    }

    var listings = List<Listing>()
    for index, name in names {
      invariant listings.map(listing => listing.group) == names[..index]
      invariant every listing in listings { is_listing_for(listing, place, checked, headings) }

      found: List<Listed> = if sections[index].get(place) is some(rows) { copy rows } else { [] }
      prove rows_in(found) == rows_of(checked.groups, name)
        .filter(row => belongs_under(row, place, borehole_rows, headings))
      prove identical(found, rows_at(sections[index], place))
        and are_marked_by(found, checked.faults)

      entry = dictionary.entry(name)
      listing = Listing {
        group: name,
        title: entry.title else name,
        shown: entry.shown,
        rows: in_order(found, entry.shown),
      }

      prove is_listing_for(listing, place, checked, headings)
      listings.push(listing)
    }

    parts.push(Part { borehole: place, listings })
  }

  prove every row: Row {
    any part in parts { belongs_under(row, part.borehole, borehole_rows, headings) }
  } by {
    prove any place in all_places { is_placed_at(row, place, headings, boreholes) } by {
      has_a_place(row, headings, boreholes, all_places)
    }
  }

  parts
}

// A row is ungrouped if it's in none of the dictionary's groups. Each header's rows make one run.
pub fn ungrouped_runs(groups: Groups, dictionary: Dictionary) -> List<[Row]> {
  from groups
  claim every run in result { run.size > 0 }

  // Each row of an unknown group is in the runs once, and no row of a known group is.
  claim every row: Row {
    result.sum(run => run.count_of(row))
      == groups.keys().sum(name => ungrouped_rows(groups, dictionary, name).count_of(row))
  }

  claim result.is_empty()
    == every name, group in groups { dictionary.entries.has(name) or group.rows.is_empty() }

  var runs = List<[Row]>()
  names = groups.keys()
  for done, name in names {
    invariant every row: Row {
      runs.sum(run => run.count_of(row))
        == names[..done].sum(each => ungrouped_rows(groups, dictionary, each).count_of(row))
    }

    if not dictionary.entries.has(name) { runs.append(by_header(rows_of(groups, name))) }
  }

  runs.sorted_by(run => run[0].line)
}

fn by_header(rows: [Row]) -> List<[Row]> {
  claim every run in result { run.size > 0 }
  claim result.is_empty() == rows.is_empty()
  claim every row: Row { result.sum(run => run.count_of(row)) == rows.count_of(row) }

  runs = rows.chunks_by(row => row.header.line)
  proof counts_add_up(runs)
  runs
}

fn summarized_groups(dictionary: Dictionary) -> List<Text> {
  claim result.all_distinct(name => name)
  claim every name: Text {
    result.has(name)
      == (dictionary.entries.get(name) is some(entry)
        and (name == borehole_group or entry.shown.size > 0))
  }

  var names: List<Text> = [borehole_group]
  for name, entry in dictionary.entries {
    if not entry.shown.is_empty() { names.push_unique(name) }
  }

  names
}

fn find_boreholes(rows: [Row], headings: [Text]) -> Set<Key> {
  claim are_keys_of(result, rows, headings)

  var boreholes = Set<Key>()
  for row in rows {
    if key_of(row, headings) is some(key) { boreholes.add(key) }
  }

  boreholes
}

fn places(boreholes: Set<Key>) -> List<Key?> {
  claim result.all_distinct(place => place)
  claim every place: Key? {
    result.has(place) == (if place is some(key) { boreholes.has(key) })
  }

  boreholes.keys().map(key => some(key)) + [none]
}

fn group_rows(
  rows: [Row],
  headings: [Text],
  boreholes: Set<Key>,
  faulty: Set<Int>,
) -> Map<Key?, List<Listed>> {
  from rows
  claim every place: Key? {
    rows_in(rows_at(result, place))
      == rows.filter(row => is_placed_at(row, place, headings, boreholes))
  }

  claim every place: Key? {
    every listed in rows_at(result, place) { is_marked_by(listed, faulty) }
  }

  var section = Map<Key?, List<Listed>>()
  for index, row in rows {
    invariant every place: Key? {
      rows_in(rows_at(section, place))
        == rows[..index].filter(done => is_placed_at(done, place, headings, boreholes))
    }

    invariant every place: Key? {
      every listed in rows_at(section, place) { is_marked_by(listed, faulty) }
    }

    section.get_or_insert(borehole_of(row, headings, boreholes), [])
      .push(Listed { row, fault_line: fault_line(row, faulty) })
  }

  section
}

fn in_order(take rows: List<Listed>, shown: [SummaryColumn]) -> List<Listed> {
  from rows
  claim is_permutation(result, old rows)
  claim is_permutation(rows_in(result), rows_in(old rows))

  rows.sorted_by(listed => position(listed.row, shown))
}

fn borehole_of(row: Row, headings: [Text], boreholes: Set<Key>) -> Key? {
  claim every place: Key? {
    (result == place) == is_placed_at(row, place, headings, boreholes)
  }

  key = try key_of(row, headings)
  if boreholes.has(key) { key } else { none }
}

fn faulty_lines(faults: [Fault]) -> Set<Int> {
  claim every line: Int { result.has(line) == has_fault_at(faults, line) }

  var lines = Set<Int>()
  for fault in faults {
    if fault.line is some(line) { lines.add(line) }
  }

  lines
}

fn fault_line(row: Row, faulty: Set<Int>) -> Int? {
  if faulty.has(row.line) { return row.line }
  row.header.lines.first_where(line => faulty.has(line))
}

// Rows are listed by the number in their first column, which is usually a depth. The rest follow.
fn position(row: Row, shown: [SummaryColumn]) -> (Bool, F64) {
  if shown.first() is some(column) and row.value(column.heading)?.to_float() is some(number) {
    (false, number)
  } else {
    (true, 0.0)
  }
}

// The terms that the claims use.

// The listing has the rows that belong there, once each, and marks just those that are faulty.
spec fn is_listing_for(listing: Listing, place: Key?, checked: Checked, headings: [Text]) -> Bool {
  borehole_rows = rows_of(checked.groups, borehole_group)
  expected = rows_of(checked.groups, listing.group)
    .filter(row => belongs_under(row, place, borehole_rows, headings))
  is_permutation(rows_in(listing.rows), expected) and are_marked_by(listing.rows, checked.faults)
}

spec fn ungrouped_rows(groups: Groups, dictionary: Dictionary, name: Str) -> [Row] {
  if dictionary.entries.has(name) { [] } else { rows_of(groups, name) }
}

spec fn rows_in(rows: [Listed]) -> [Row] { rows.map(listed => listed.row) }

spec fn are_marked_by(rows: [Listed], faults: [Fault]) -> Bool {
  every listed in rows {
    (listed.fault_line is not none) == is_faulty(listed.row, faults)
  }
}

spec fn belongs_under(row: Row, place: Key?, borehole_rows: [Row], headings: [Text]) -> Bool {
  has_borehole = any borehole in borehole_rows { rows_match(row, borehole, headings) }
  if place is some(key) { has_borehole and has_key(row, key, headings) } else { not has_borehole }
}

spec fn has_key(row: Row, key: [Text], headings: [Text]) -> Bool {
  key.size == headings.size
    and every index in 0..key.size { row.value(headings[index]) == key[index] }
}

spec fn are_keys_of(keys: Set<Key>, rows: [Row], headings: [Text]) -> Bool {
  (every key in keys {
    any row in rows { has_key(row, key, headings) }
  })
    and every row in rows {
      if rows_match(row, row, headings) {
        any key in keys { has_key(row, key, headings) }
      }
    }
}

spec fn is_placed_at(row: Row, place: Key?, headings: [Text], boreholes: Set<Key>) -> Bool {
  if place is some(key) {
    boreholes.has(key) and has_key(row, key, headings)
  } else {
    every key in boreholes { not has_key(row, key, headings) }
  }
}

spec fn rows_at(section: Map<Key?, List<Listed>>, place: Key?) -> [Listed] {
  if section.has(place) { section[place] } else { [] }
}

spec fn is_marked_by(listed: Listed, faulty: Set<Int>) -> Bool {
  (listed.fault_line is not none)
    == (faulty.has(listed.row.line) or any line in listed.row.header.lines { faulty.has(line) })
}
