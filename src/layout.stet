// Decides what the summary lists: which rows go under each borehole, which are marked, and which
// are only counted.
part proofs/layout

import ./dictionary { Dictionary, SummaryColumn, borehole_group }
import ./faults { Fault, has_fault_at }
import ./groups { Groups, Row, is_faulty, rows_of }
import ./keys { Key, key_of, rows_match }
import ./validation { Checked }

// What the summary has under one borehole's name. `borehole` is none in the last section, which has
// the rows that match no borehole.
pub data Section { borehole: Key?, listings: List<Listing> }

// The rows that one group has in a section, in the order that they're printed.
pub data Listing { group: Text, title: Text, shown: List<SummaryColumn>, rows: List<Listed> }

// `fault_line` is the row's own line if that has a fault, or else the first such line of its
// header.
pub data Listed { row: read Row, fault_line: Int? }

// One group's rows, by the borehole that each goes under.
data Split { group: Text, by_borehole: Map<Key?, List<Listed>> }

// In this module, `headings` names LOCA's key fields, and a Key has a borehole's values for them.
pub fn arrange(checked: Checked, dictionary: Dictionary) -> List<Section> {
  from checked
  spec borehole_rows = rows_of(checked.groups, borehole_group)
  spec headings = dictionary.entries[borehole_group].key

  // Each row belongs in one section, and each section lists each summarized group once.
  claim result.all_distinct(section => section.borehole)
  claim every row: Row {
    any section in result {
      belongs_under(row, section.borehole, borehole_rows, headings)
    }
  }

  claim every section in result {
    section.listings.map(listing => listing.group) == summarized_groups(dictionary)
  }

  claim every section in result {
    every listing in section.listings {
      is_listing_for(listing, section.borehole, checked, headings)
    }
  }

  boreholes = find_boreholes(checked.groups, dictionary)
  splits = split_groups(checked, dictionary, boreholes)
  var sections = List<Section>()
  for borehole in section_keys(boreholes) {
    listings = splits.map(split => {
      listing_of(split.group, split.by_borehole.get(borehole) else [], dictionary)
    })

    sections.push(Section { borehole, listings })
  }

  proof every_row_has_a_section(sections, boreholes, borehole_rows, headings)
  proof listings_are_right(sections, splits, checked, headings)
  sections
}

fn listing_of(group: Str, take rows: List<Listed>, dictionary: Dictionary) -> Listing {
  from rows
  require dictionary.entries.has(group)
  claim is_listing_of(result, group, old rows)

  entry = dictionary.entry(group)
  Listing {
    group,
    title: entry.title else group,
    shown: entry.shown,
    rows: in_order(rows, entry.shown),
  }
}

// A row is ungrouped if it's in none of the dictionary's groups. Each header's rows make one run.
pub fn ungrouped_runs(groups: Groups, dictionary: Dictionary) -> List<[Row]> {
  from groups
  claim every run in result { run.size > 0 }

  // Each row of an unknown group is in the runs once, and no row of a known group is.
  claim every row: Row {
    result.sum(run => run.count_of(row))
      == groups.keys().sum(name => ungrouped_rows(groups, dictionary, name).count_of(row))
  }

  claim result.is_empty()
    == every name, group in groups { dictionary.entries.has(name) or group.rows.is_empty() }

  var runs = List<[Row]>()
  names = groups.keys()
  for done, name in names {
    invariant every row: Row {
      runs.sum(run => run.count_of(row))
        == names[..done].sum(each => ungrouped_rows(groups, dictionary, each).count_of(row))
    }

    if not dictionary.entries.has(name) { runs.append(by_header(rows_of(groups, name))) }
  }

  runs.sorted_by(run => run[0].line)
}

fn by_header(rows: [Row]) -> List<[Row]> {
  claim every run in result { run.size > 0 }
  claim result.is_empty() == rows.is_empty()
  claim every row: Row { result.sum(run => run.count_of(row)) == rows.count_of(row) }

  runs = rows.chunks_by(row => row.header.line)
  proof counts_add_up(runs)
  runs
}

fn summarized_groups(dictionary: Dictionary) -> List<Text> {
  claim result.all_distinct(name => name)
  claim every name: Text {
    result.has(name)
      == (dictionary.entries.get(name) is some(entry)
        and (name == borehole_group or entry.shown.size > 0))
  }

  var names: List<Text> = [borehole_group]
  for name, entry in dictionary.entries {
    if not entry.shown.is_empty() { names.push_unique(name) }
  }

  names
}

fn find_boreholes(groups: Groups, dictionary: Dictionary) -> Set<Key> {
  claim are_keys_of(result, rows_of(groups, borehole_group), dictionary.entries[borehole_group].key)

  headings = dictionary.entry(borehole_group).key
  var boreholes = Set<Key>()
  for row in rows_of(groups, borehole_group) {
    if key_of(row, headings) is some(key) { boreholes.add(key) }
  }

  boreholes
}

fn section_keys(boreholes: Set<Key>) -> List<Key?> {
  claim result.all_distinct(borehole => borehole)
  claim every borehole: Key? {
    result.has(borehole) == (if borehole is some(key) { boreholes.has(key) })
  }

  boreholes.keys().map(key => some(key)) + [none]
}

fn split_groups(checked: Checked, dictionary: Dictionary, boreholes: Set<Key>) -> List<Split> {
  from checked
  proved require are_keys_of(
    boreholes,
    rows_of(checked.groups, borehole_group),
    dictionary.entries[borehole_group].key,
  )

  claim result.map(split => split.group) == summarized_groups(dictionary)
  claim every split in result {
    dictionary.entries.has(split.group)
      and is_split_right(split, checked, dictionary.entries[borehole_group].key)
  }

  headings = dictionary.entry(borehole_group).key
  faulty = faulty_lines(checked.faults)
  proof keys_stand_for_rows(boreholes, rows_of(checked.groups, borehole_group), headings)
  summarized_groups(dictionary).map(group => Split {
    group,
    by_borehole: split_rows(rows_of(checked.groups, group), headings, boreholes, faulty),
  })
}

fn split_rows(
  rows: [Row],
  headings: [Text],
  boreholes: Set<Key>,
  faulty: Set<Int>,
) -> Map<Key?, List<Listed>> {
  from rows
  claim every borehole: Key? {
    rows_in(listed_under(result, borehole))
      == rows.filter(row => is_under_key(row, borehole, headings, boreholes))
  }

  claim every borehole: Key? {
    every listed in listed_under(result, borehole) { is_marked_by(listed, faulty) }
  }

  var by_borehole = Map<Key?, List<Listed>>()
  for index, row in rows {
    invariant every borehole: Key? {
      rows_in(listed_under(by_borehole, borehole))
        == rows[..index].filter(done => is_under_key(done, borehole, headings, boreholes))
    }

    invariant every borehole: Key? {
      every listed in listed_under(by_borehole, borehole) { is_marked_by(listed, faulty) }
    }

    by_borehole.get_or_insert(borehole_of(row, headings, boreholes), [])
      .push(Listed { row, fault_line: fault_line(row, faulty) })
  }

  by_borehole
}

fn in_order(take rows: List<Listed>, shown: [SummaryColumn]) -> List<Listed> {
  from rows
  claim is_permutation(result, old rows)
  claim is_permutation(rows_in(result), rows_in(old rows))

  rows.sorted_by(listed => sort_key(listed.row, shown))
}

fn borehole_of(row: Row, headings: [Text], boreholes: Set<Key>) -> Key? {
  claim every borehole: Key? {
    (result == borehole) == is_under_key(row, borehole, headings, boreholes)
  }

  key = try key_of(row, headings)
  if boreholes.has(key) { key } else { none }
}

fn faulty_lines(faults: [Fault]) -> Set<Int> {
  claim every line: Int { result.has(line) == has_fault_at(faults, line) }

  var lines = Set<Int>()
  for fault in faults {
    if fault.line is some(line) { lines.add(line) }
  }

  lines
}

fn fault_line(row: Row, faulty: Set<Int>) -> Int? {
  if faulty.has(row.line) { return row.line }
  row.header.lines.first_where(line => faulty.has(line))
}

// Rows are listed by the number in their first column, which is usually a depth. The rest follow.
fn sort_key(row: Row, shown: [SummaryColumn]) -> (Bool, F64) {
  if shown.first() is some(column) and row.value(column.heading)?.to_float() is some(number) {
    (false, number)
  } else {
    (true, 0.0)
  }
}

// The terms that the claims use.

// The listing has the rows that belong there, once each, and marks just those that are faulty.
spec fn is_listing_for(
  listing: Listing,
  borehole: Key?,
  checked: Checked,
  headings: [Text],
) -> Bool {
  borehole_rows = rows_of(checked.groups, borehole_group)
  expected = rows_of(checked.groups, listing.group)
    .filter(row => belongs_under(row, borehole, borehole_rows, headings))
  is_permutation(rows_in(listing.rows), expected) and are_marked_by(listing.rows, checked.faults)
}

spec fn ungrouped_rows(groups: Groups, dictionary: Dictionary, name: Str) -> [Row] {
  if dictionary.entries.has(name) { [] } else { rows_of(groups, name) }
}

spec fn rows_in(rows: [Listed]) -> [Row] { rows.map(listed => listed.row) }

spec fn are_marked_by(rows: [Listed], faults: [Fault]) -> Bool {
  every listed in rows {
    (listed.fault_line is not none) == is_faulty(listed.row, faults)
  }
}

spec fn belongs_under(row: Row, borehole: Key?, borehole_rows: [Row], headings: [Text]) -> Bool {
  has_borehole = any other in borehole_rows { rows_match(row, other, headings) }
  if borehole is some(key) {
    has_borehole and has_key(row, key, headings)
  } else {
    not has_borehole
  }
}

spec fn has_key(row: Row, key: [Text], headings: [Text]) -> Bool {
  key.size == headings.size
    and every index in 0..key.size { row.value(headings[index]) == key[index] }
}
