// Checks that the dictionary names each group, and then its rows' keys and their links to parents.
import ./dictionary { Dictionary }
import ./faults { Fault, has_fault_at }
import ./groups { Group, Groups, Row, rows_of }
import ./keys { rows_match }

pub fn check_all(groups: Groups, dictionary: Dictionary) -> List<Fault> {
  claim every line: Int {
    has_fault_at(result, line) == breaks_dictionary_at(groups, dictionary, line)
  }

  var faults = List<Fault>()
  for name, group in groups {
    invariant every line: Int {
      has_fault_at(faults, line) == any done, checked in groups {
        not _rest.has(done) and breaks_entry_at(groups, dictionary, done, checked, line)
      }
    }

    faults.append(check_group(groups, dictionary, name, group))
  }

  faults
}

fn check_group(groups: Groups, dictionary: Dictionary, name: Str, group: Group) -> List<Fault> {
  claim every line: Int {
    has_fault_at(result, line) == breaks_entry_at(groups, dictionary, name, group, line)
  }

  if name.is_empty() { return [] }  // These rows are in no group, which is a fault already.
  entry = dictionary.entries.get(name) else {
    message = "{name} isn't in the dictionary, so its rows aren't matched or summarized"
    return group.headers.map(header => Fault { line: header.line, message })
  }

  var faults = heading_faults(group, entry.key, "its key")
  faults.append(padding_faults(group.rows, entry.key))
  faults.append(duplicate_faults(group.rows, entry.key))
  if entry.parent is some(parent) {
    link = dictionary.entry(parent).key
    others = link.filter(heading => not entry.key.has(heading))
    faults.append(heading_faults(group, others, "its parent's key"))
    faults.append(orphan_faults(group.rows, rows_of(groups, parent), parent, link))
  }

  faults
}

fn heading_faults(group: Group, headings: [Text], purpose: Str) -> List<Fault> {
  claim every line: Int {
    has_fault_at(result, line) == lacks_heading_at(group, headings, line)
  }

  var faults = List<Fault>()
  for header in group.headers {
    for heading in headings {
      if not header.columns.any(column => column.heading == heading) {
        message = "the group has no heading {heading}, which is part of {purpose}"
        faults.push(Fault { line: header.line, message })
      }
    }
  }

  faults
}

fn padding_faults(rows: [Row], key: [Text]) -> List<Fault> {
  claim every line: Int {
    has_fault_at(result, line) == has_padded_key_at(rows, key, line)
  }

  var faults = List<Fault>()
  for row in rows {
    for heading in key {
      if row.value(heading) is some(value) and (value.starts_with(" ") or value.ends_with(" ")) {
        message = "{heading} \"{value}\" begins or ends with a space"
        faults.push(Fault { line: row.line, message })
      }
    }
  }

  faults
}

fn duplicate_faults(rows: [Row], key: [Text]) -> List<Fault> {
  // Every duplicate is reported, and nothing else is.
  claim every i, row in rows {
    if is_duplicate(rows, i, key) { has_fault_at(result, row.line) }
  }

  claim every fault in result {
    any i, row in rows { fault.line == row.line and is_duplicate(rows, i, key) }
  }

  var faults = List<Fault>()
  for index, found in keys.find_duplicates(rows, key) {
    other = found else continue
    row = rows[index]
    message = "duplicate of line {rows[other].line}: both have {describe_key(row, key)}"
    faults.push(Fault { line: row.line, message })
  }

  faults
}

// `key` is the parent's. A child that lacks one of those fields has a fault for that instead.
fn orphan_faults(children: [Row], parents: [Row], parent_name: Str, key: [Text]) -> List<Fault> {
  // Every orphan is reported, and nothing else is.
  claim every child in children {
    if is_orphan(child, parents, key) { has_fault_at(result, child.line) }
  }

  claim every fault in result {
    any child in children { fault.line == child.line and is_orphan(child, parents, key) }
  }

  var faults = List<Fault>()
  for index, matched in keys.find_matches(children, parents, key) {
    child = children[index]
    if matched is not none or keys.key_of(child, key) is none { continue }
    message = "no parent: no {parent_name} row has {describe_key(child, key)}"
    faults.push(Fault { line: child.line, message })
  }

  faults
}

fn describe_key(row: Row, headings: [Text]) -> Text {
  headings.filter_map(heading => "{heading} \"{try row.value(heading)}\"").join(", ")
}

// The terms that the claims use.

// The line starts a group that's unknown or lacks a key heading, or has a row with a padded key, a
// duplicate or no parent.
pub spec fn breaks_dictionary_at(groups: Groups, dictionary: Dictionary, line: Int) -> Bool {
  any name, group in groups { breaks_entry_at(groups, dictionary, name, group, line) }
}

// A group is judged by its own key, and against its own parent's rows on that parent's whole key.
spec fn breaks_entry_at(
  groups: Groups,
  dictionary: Dictionary,
  name: Str,
  group: Group,
  line: Int,
) -> Bool {
  if name == "" { return false }
  entry = dictionary.entries.get(name)
    else return any header in group.headers { header.line == line }
  lacks_heading_at(group, entry.key, line)
    or has_padded_key_at(group.rows, entry.key, line)
    or has_duplicate_at(group.rows, entry.key, line)
    or entry.parent is some(parent)
      and dictionary.entries.get(parent) is some(parent_entry)
      and (lacks_heading_at(group, parent_entry.key, line)
        or has_orphan_at(group.rows, rows_of(groups, parent), parent_entry.key, line))
}

spec fn lacks_heading_at(group: Group, headings: [Text], line: Int) -> Bool {
  any header in group.headers {
    header.line == line and any heading in headings {
      every column in header.columns { column.heading != heading }
    }
  }
}

spec fn has_padded_key_at(rows: [Row], key: [Text], line: Int) -> Bool {
  any row in rows {
    row.line == line and any heading in key {
      row.value(heading) is some(value)
        and (value.bytes.first() == ' ' or value.bytes.last() == ' ')
    }
  }
}

spec fn has_duplicate_at(rows: [Row], key: [Text], line: Int) -> Bool {
  any index, row in rows { row.line == line and is_duplicate(rows, index, key) }
}

spec fn has_orphan_at(children: [Row], parents: [Row], key: [Text], line: Int) -> Bool {
  any child in children { child.line == line and is_orphan(child, parents, key) }
}

spec fn is_duplicate(rows: [Row], index: Int, key: [Text]) -> Bool {
  0 <= index < rows.size
    and any other, row in rows { other != index and rows_match(rows[index], row, key) }
}

spec fn is_orphan(child: Row, parents: [Row], key: [Text]) -> Bool {
  (every heading in key { child.value(heading) is not none })
    and every parent in parents { not rows_match(child, parent, key) }
}
