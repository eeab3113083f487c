// Cuts a report down to one borehole, by hiding only what is another's.
import ./dictionary { Dictionary, borehole_group }
import ./faults { Fault }
import ./groups { Groups, Row, do_same_line_rows_agree, rows_of }
import ./validation { Checked }

// Says why there can be no report on this borehole, or returns none if there can.
pub fn refusal(groups: Groups, dictionary: Dictionary, id: Str) -> Text? {
  claim (result is none)
    == any row in rows_of(groups, borehole_group) { names_borehole(row, dictionary, id) }

  key = dictionary.entry(borehole_group).key
  [heading] =
    key else return "--borehole needs {borehole_group}'s key to be one heading, not {key.join(" ")}"
  if rows_of(groups, borehole_group).any(row => row.value(heading) == id) { return none }
  "no {borehole_group} row has {heading} \"{id}\""
}

// Returns the faults that the borehole's report lists. One that's no borehole's may be this one's.
pub fn listed_faults(checked: Checked, dictionary: Dictionary, id: Str) -> List<Fault> {
  proved require do_same_line_rows_agree(checked.groups)

  // A fault is hidden only if it's another borehole's.
  claim result == checked.faults.filter(fault => {
    not (fault.line is some(line) and has_other_row_at(checked.groups, dictionary, id, line))
  })

  // An engineer who mends all that's listed leaves no fault on a row with their ID.
  claim every name, group in checked.groups {
    every row in group.rows {
      if dictionary.entries.has(name) and names_borehole(row, dictionary, id) {
        every fault in checked.faults { fault.line != row.line or result.has(fault) }
      }
    }
  }

  lines = lines_of_others(checked.groups, dictionary, id)
  checked.faults.filter(fault => not (fault.line is some(line) and lines.has(line)))
}

fn lines_of_others(groups: Groups, dictionary: Dictionary, id: Str) -> Set<Int> {
  claim every line: Int {
    result.has(line) == has_other_row_at(groups, dictionary, id, line)
  }

  [heading] = dictionary.entry(borehole_group).key else return Set()
  others = other_ids(rows_of(groups, borehole_group), heading, id)
  Set.of(dictionary.entries.keys().flat_map(name => {
    rows_of(groups, name).filter_map(row => {
      if row.value(heading) is some(other) and others.has(other) { row.line } else { none }
    })
  }))
}

fn other_ids(boreholes: [Row], heading: Str, id: Str) -> Set<Text> {
  claim every other: Text {
    result.has(other) == (other != id and any row in boreholes { row.value(heading) == other })
  }

  var ids = Set<Text>()
  for row in boreholes {
    if row.value(heading) is some(other) and other != id { ids.add(other) }
  }

  ids
}

// The terms that the claims use.

spec fn names_borehole(row: Row, dictionary: Dictionary, id: Str) -> Bool {
  key = dictionary.entries.get(borehole_group)?.key else return false
  key.size == 1 and row.value(key[0]) == id
}

spec fn has_other_row_at(groups: Groups, dictionary: Dictionary, id: Str, line: Int) -> Bool {
  any name in dictionary.entries.keys() {
    any row in rows_of(groups, name) {
      row.line == line and names_other_borehole(row, groups, dictionary, id)
    }
  }
}

spec fn names_other_borehole(row: Row, groups: Groups, dictionary: Dictionary, id: Str) -> Bool {
  key = dictionary.entries.get(borehole_group)?.key else return false
  key.size == 1
    and row.value(key[0]) is some(other)
    and other != id
    and any borehole in rows_of(groups, borehole_group) { borehole.value(key[0]) == other }
}
