// Picks out what belongs to one borehole, for a report that's cut down to it.
import ./dictionary { Dictionary, borehole_group }
import ./faults { Fault }
import ./groups { Groups, Row, rows_of }
import ./validation { Checked }

// Says why there can be no report on this borehole, or returns none if there can.
pub fn refusal(groups: Groups, dictionary: Dictionary, id: Str) -> Text? {
  key = dictionary.entry(borehole_group).key
  [heading] =
    key else return "--borehole needs {borehole_group}'s key to be one heading, not {key.join(" ")}"
  if rows_of(groups, borehole_group).any(row => has_id(row, key, id)) { return none }
  "no {borehole_group} row has {heading} \"{id}\""
}

// Returns the faults on the borehole's rows, in every group that the dictionary names.
pub fn faults_of(checked: Checked, dictionary: Dictionary, id: Str) -> List<Fault> {
  lines = lines_of(checked.groups, dictionary, id)
  checked.faults.filter(fault => fault.line is some(line) and lines.has(line))
}

fn lines_of(groups: Groups, dictionary: Dictionary, id: Str) -> Set<Int> {
  key = dictionary.entry(borehole_group).key
  var lines = Set<Int>()
  for name in dictionary.entries.keys() {
    for row in rows_of(groups, name) {
      if has_id(row, key, id) { lines.add(row.line) }
    }
  }

  lines
}

fn has_id(row: Row, key: [Text], id: Str) -> Bool { key is [heading] and row.value(heading) == id }
