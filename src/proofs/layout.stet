// Why every row has a place in the summary, and is counted once.
part of layout

proof fn places_agree(boreholes: Set<Key>, borehole_rows: [Row], headings: [Text]) {
  require are_keys_of(boreholes, borehole_rows, headings)
  claim every row: Row {
    every place: Key? {
      is_placed_at(row, place, headings, boreholes)
        == belongs_under(row, place, borehole_rows, headings)
    }
  }
}

proof fn has_a_place(row: Row, headings: [Text], boreholes: Set<Key>, all_places: [Key?]) {
  require every place: Key? {
    all_places.has(place) == (if place is some(key) { boreholes.has(key) })
  }

  claim any place in all_places { is_placed_at(row, place, headings, boreholes) }

  prove all_places.has(none)
  prove every key in boreholes { all_places.has(key) }
}

proof fn counts_add_up(runs: [[Row]]) {
  claim every row: Row {
    runs.sum(run => run.count_of(row)) == runs.flat_map(run => run).count_of(row)
  }

  if runs.size > 0 { counts_add_up(runs[..runs.size - 1]) }
}
