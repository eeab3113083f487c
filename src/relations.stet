// The checks that need the dictionary. They run once the whole file has been read.
import ./dictionary { Dictionary }
import ./faults { Fault, has_fault_at }
import ./groups { Group, Groups, Row, rows_of }
import ./keys { rows_match }

pub fn check_all(groups: Groups, dictionary: Dictionary, edit faults: List<Fault>) {
  for name, group in groups {
    if name.is_empty() { continue }  // These rows are in no group, which is a fault already.
    entry = dictionary.entries.get(name) else {
      message = "{name} isn't in the dictionary, so its rows aren't matched or summarized"
      for header in group.headers { faults.push(Fault { line: header.line, message }) }
      continue
    }

    check_has_headings(group, entry.key, "its key", edit faults)
    faults.append(duplicate_faults(group.rows, entry.key))
    if entry.parent is some(parent) {
      link = dictionary.entry(parent).key
      others = link.filter(heading => not entry.key.has(heading))
      check_has_headings(group, others, "its parent's key", edit faults)
      faults.append(orphan_faults(group.rows, rows_of(groups, parent), parent, link))
    }
  }
}

fn check_has_headings(group: Group, headings: [Text], purpose: Str, edit faults: List<Fault>) {
  for header in group.headers {
    for heading in headings {
      if not header.columns.any(column => column.heading == heading) {
        message = "the group has no heading {heading}, which is part of {purpose}"
        faults.push(Fault { line: header.line, message })
      }
    }
  }
}

fn duplicate_faults(rows: [Row], key: [Text]) -> List<Fault> {
  // Every duplicate is reported, and nothing else is.
  claim every i, row in rows {
    if is_duplicate(rows, i, key) { has_fault_at(result, row.line) }
  }

  claim every fault in result {
    any i, row in rows { fault.line == row.line and is_duplicate(rows, i, key) }
  }

  var faults = List<Fault>()
  for index, found in keys.find_duplicates(rows, key) {
    other = found else continue
    row = rows[index]
    message = "duplicate of line {rows[other].line}: both have {describe_key(row, key)}"
    faults.push(Fault { line: row.line, message })
  }

  faults
}

// `key` is the parent's. A child that lacks one of those fields has a fault for that instead.
fn orphan_faults(children: [Row], parents: [Row], parent_name: Str, key: [Text]) -> List<Fault> {
  // Every orphan is reported, and nothing else is.
  claim every child in children {
    if is_orphan(child, parents, key) { has_fault_at(result, child.line) }
  }

  claim every fault in result {
    any child in children { fault.line == child.line and is_orphan(child, parents, key) }
  }

  var faults = List<Fault>()
  for index, has_parent in keys.find_parents(children, parents, key) {
    child = children[index]
    if has_parent or keys.key_of(child, key) is none { continue }
    message = "no parent: no {parent_name} row has {describe_key(child, key)}"
    faults.push(Fault { line: child.line, message })
  }

  faults
}

fn describe_key(row: Row, headings: [Text]) -> Text {
  headings.filter_map(heading => "{heading} \"{try row.value(heading)}\"").join(", ")
}

spec fn is_duplicate(rows: [Row], index: Int, key: [Text]) -> Bool {
  0 <= index < rows.size
    and any other, row in rows { other != index and rows_match(rows[index], row, key) }
}

spec fn is_orphan(child: Row, parents: [Row], key: [Text]) -> Bool {
  (every heading in key { child.value(heading) is not none })
    and every parent in parents { not rows_match(child, parent, key) }
}
