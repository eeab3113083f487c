// Runs every check on a file.
part proofs/validation

import ./data_types { fits }
import ./depth_checks { are_all_usable, are_overlaps_faulty, fit_boreholes, is_checked }
import ./dictionary { Dictionary, borehole_group, leads_to_boreholes }
import ./faults { Fault, has_fault_at, in_line_order }
import ./gathering
import ./groups {
  Group, Groups, Row, do_all_have_rows, do_same_line_rows_agree, is_complete,
  are_rows_complete_or_faulty, is_faulty, rows_of,
}
import ./keys { rows_match }
import ./lines
import ./relations { breaks_dictionary_at }
import ./values { has_bad_value_at }

pub data Checked { groups: Groups, faults: List<Fault> }

pub fn validate(file: [u8], dictionary: Dictionary) -> Checked {
  claim terminates

  // No bad row reaches the client unreported, however the file is damaged.
  claim every name, group in result.groups {
    every index, row in group.rows {
      is_faulty(row, result.faults) or is_sound(result.groups, dictionary, name, index)
    }
  }

  // A file that passes has a borehole.
  claim if result.faults.is_empty() { rows_of(result.groups, "LOCA").size > 0 }

  // It has no row to summarize from a borehole that it doesn't have.
  claim if result.faults.is_empty() { are_shown_rows_in_boreholes(result.groups, dictionary) }

  // Nor has it a depth below a borehole's end, or one above that isn't in exactly one layer.
  claim if result.faults.is_empty() { do_depths_fit(result.groups, dictionary) }

  // Both of two overlapping layers are faulty.
  claim are_all_overlaps_faulty(result.groups, dictionary, result.faults)

  spec syntax = check_syntax(file)
  claim identical(result.groups, syntax.groups)
  claim do_same_line_rows_agree(result.groups)

  // Every fault that a check finds is in the list, once.
  spec depth_faults = depth_checks.check_all(syntax.groups, dictionary)
  claim is_permutation(
    result.faults,
    syntax.faults
      + check_has_boreholes(result.groups)
      + values.check_all(result.groups)
      + relations.check_all(result.groups, dictionary)
      + depth_faults,
  )

  // A line is faulty for these reasons, and no other.
  claim every line: Int {
    has_fault_at(result.faults, line)
      == (has_fault_at(syntax.faults, line)
        or has_bad_value_at(result.groups, line)
        or breaks_dictionary_at(result.groups, dictionary, line)
        or has_fault_at(depth_faults, line))
  }

  var checked = check_syntax(file)
  checked.faults.append(check_has_boreholes(checked.groups))
  checked.faults.append(values.check_all(checked.groups))
  checked.faults.append(relations.check_all(checked.groups, dictionary))
  checked.faults.append(depth_checks.check_all(checked.groups, dictionary))
  checked.faults = in_line_order(checked.faults)
  proof unreported_rows_are_sound(checked.groups, dictionary, syntax.faults, checked.faults)
  proof shown_rows_are_in_boreholes(checked.groups, dictionary, checked.faults)
  proof depths_make_sense(checked.groups, dictionary, depth_faults, checked.faults)
  checked
}

fn check_syntax(file: [u8]) -> Checked {
  claim are_rows_complete_or_faulty(result.groups, result.faults)
  claim do_same_line_rows_agree(result.groups)
  claim if result.faults.is_empty() { do_all_have_rows(result.groups) }

  // The groups are gathered from all of the file's lines.
  claim before lines.read(bytes, _) { bytes == file }
  claim before gathering.gather(given, _) {
    any lines.read(_, _) returned all { identical(given, all) }
  }

  claim any gathering.gather(_, _) returned gathered { identical(result.groups, gathered) }

  // No fault that either step finds is dropped.
  claim every lines.read(_, left) returned _ { left.is_prefix_of(result.faults) }
  claim every gathering.gather(_, left) returned _ { left == result.faults }

  var found = List<Fault>()
  gathered = gathering.gather(lines.read(file, edit found), edit found)
  Checked { groups: gathered, faults: found }
}

// A LOCA group with no rows has a fault in its syntax instead.
fn check_has_boreholes(groups: Groups) -> List<Fault> {
  claim result.is_empty() == groups.has("LOCA")
  claim every fault in result { fault.line is none }

  if groups.has(borehole_group) { return [] }
  message = if groups.is_empty() { "it has no groups" } else { "it has no {borehole_group} group" }
  [Fault { line: none, message }]
}

// The terms that the claims use.

// What a client may take for granted of a row that has no fault. It's written from the spec, and
// makes no exception for a row that a check passes over.
spec fn is_sound(groups: Groups, dictionary: Dictionary, name: Str, index: Int) -> Bool {
  rows = rows_of(groups, name)
  row = rows.get(index) else return false
  entry = dictionary.entries.get(name) else return false
  has_valid_values(row)
    and (every heading in entry.key { row.value(heading) is some(value) and is_unpadded(value) })
    and (every other in 0..rows.size {
      other == index or not rows_match(row, rows[other], entry.key)
    })
    and if entry.parent is some(parent) {
      dictionary.entries.get(parent) is some(parent_entry)
        and any candidate in rows_of(groups, parent) {
          rows_match(row, candidate, parent_entry.key)
        }
    }
}

// A space at either end can't be seen, so two keys that differ only by one would look the same.
spec fn is_unpadded(value: [u8]) -> Bool {
  value.size == 0 or value[0] != ' ' and value[value.size - 1] != ' '
}

spec fn has_valid_values(row: Row) -> Bool {
  row.values.size == row.header.columns.size and every index, column in row.header.columns {
    column.data_type is some(data_type) and fits(row.values[index], data_type, column.unit)
  }
}

spec fn are_shown_rows_in_boreholes(groups: Groups, dictionary: Dictionary) -> Bool {
  every name, entry in dictionary.entries {
    every row in rows_of(groups, name) {
      entry.shown.is_empty() or has_borehole(row, groups, dictionary)
    }
  }
}

spec fn has_borehole(row: Row, groups: Groups, dictionary: Dictionary) -> Bool {
  dictionary.entries.get(borehole_group) is some(entry)
    and any borehole in rows_of(groups, borehole_group) { rows_match(row, borehole, entry.key) }
}

spec fn do_depths_fit(groups: Groups, dictionary: Dictionary) -> Bool {
  borehole_entry = dictionary.entries.get(borehole_group) else return false
  every name, entry in dictionary.entries {
    if name != borehole_group
        and entry.depths is some(setting)
        and groups.get(name) is some(group) {
      fit_boreholes(group.rows, setting, rows_of(groups, borehole_group), borehole_entry)
        and are_all_usable(group.rows, setting, rows_of(groups, borehole_group), borehole_entry)
    }
  }
}

spec fn are_all_overlaps_faulty(groups: Groups, dictionary: Dictionary, faults: [Fault]) -> Bool {
  borehole_entry = dictionary.entries.get(borehole_group) else return false
  every name, entry in dictionary.entries {
    if entry.depths is some(setting)
        and setting.kind == :layers
        and groups.get(name) is some(group) {
      are_overlaps_faulty(
        group.rows,
        setting,
        rows_of(groups, borehole_group),
        borehole_entry.key,
        faults,
      )
    }
  }
}
