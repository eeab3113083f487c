// The lemmas that lead from what each check reports to what `validate` claims of the whole file.
part of validation

proof fn unreported_rows_are_sound(
  groups: Groups,
  dictionary: Dictionary,
  syntax: [Fault],
  faults: [Fault],
) {
  require are_rows_complete_or_faulty(groups, syntax)
  require every line: Int {
    if has_fault_at(syntax, line)
        or has_bad_value_at(groups, line)
        or breaks_dictionary_at(groups, dictionary, line) {
      has_fault_at(faults, line)
    }
  }

  claim every name, group in groups {
    every index, row in group.rows {
      is_faulty(row, faults) or is_sound(groups, dictionary, name, index)
    }
  }

  prove every name, group in groups {
    every index, row in group.rows {
      if not is_faulty(row, faults) { is_sound(groups, dictionary, name, index) }
    }
  } by {
    passing_row_is_sound(groups, dictionary, name, group, index)
  }
}

proof fn passing_row_is_sound(
  groups: Groups,
  dictionary: Dictionary,
  name: Text,
  group: Group,
  index: Int,
) {
  require groups.has(name) and identical(groups[name], group) and 0 <= index < group.rows.size

  spec row = group.rows[index]

  require name != "" and is_complete(row, group)
  require not has_bad_value_at(groups, row.line)
  require not breaks_dictionary_at(groups, dictionary, row.line)
  require not breaks_dictionary_at(groups, dictionary, row.header.line)

  claim is_sound(groups, dictionary, name, index)

  // The checks pass over a row that lacks a key field. This one is as wide as its header, and a
  // header that lacked the heading would have a fault.
  prove dictionary.entries.has(name)
    and every heading in dictionary.entries[name].key { row.value(heading) is not none }
}

proof fn shown_rows_are_in_boreholes(groups: Groups, dictionary: Dictionary, faults: [Fault]) {
  require every name, group in groups {
    every index, row in group.rows {
      is_faulty(row, faults) or is_sound(groups, dictionary, name, index)
    }
  }

  claim if faults.is_empty() { are_shown_rows_in_boreholes(groups, dictionary) }

  if not faults.is_empty() { return }
  prove every name, entry in dictionary.entries {
    every index, row in rows_of(groups, name) {
      if not entry.shown.is_empty() { has_borehole(row, groups, dictionary) }
    }
  } by {
    parents_lead_to_borehole(groups, dictionary, name, index, dictionary.entries.size)
  }
}

// The row agrees with its parent on the borehole's key, and so on up to the borehole itself.
proof fn parents_lead_to_borehole(
  groups: Groups,
  dictionary: Dictionary,
  name: Text,
  index: Int,
  links: Int,
) {
  require every each_name, group in groups {
    every at in 0..group.rows.size { is_sound(groups, dictionary, each_name, at) }
  }

  require 0 <= index < rows_of(groups, name).size
  require leads_to_boreholes(dictionary.entries, name, links)
  claim has_borehole(rows_of(groups, name)[index], groups, dictionary)
  decreases links

  prove is_sound(groups, dictionary, name, index)

  if name == borehole_group { return }
  parent = dictionary.entries[name].parent else return
  prove every at in 0..rows_of(groups, parent).size {
    has_borehole(rows_of(groups, parent)[at], groups, dictionary)
  } by {
    parents_lead_to_borehole(groups, dictionary, parent, at, links - 1)
  }
}

proof fn depths_make_sense(
  groups: Groups,
  dictionary: Dictionary,
  depth_faults: [Fault],
  faults: [Fault],
) {
  require every name, entry in dictionary.entries {
    if entry.depths is some(setting) and groups.get(name) is some(group) {
      is_checked(group, setting, groups, dictionary, depth_faults)
    }
  }

  require every name, group in groups {
    every index, row in group.rows {
      is_faulty(row, faults)
        or is_sound(groups, dictionary, name, index) and is_complete(row, group)
    }
  }

  require depth_faults.size <= faults.size
  require every line: Int {
    if has_fault_at(depth_faults, line) { has_fault_at(faults, line) }
  }

  claim are_all_overlaps_faulty(groups, dictionary, faults)
  claim if faults.is_empty() { do_depths_fit(groups, dictionary) }
}
