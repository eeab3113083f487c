// Runs every check on a file.
import ./dictionary { Dictionary }
import ./faults { Fault, has_fault_at, in_line_order }
import ./groups { Groups, are_rows_complete_or_faulty }
import ./lines
import ./relations { is_unmatched_at }
import ./values { has_bad_value_at }

pub data Checked { groups: Groups, faults: List<Fault> }

pub fn validate(file: [u8], dictionary: Dictionary) -> Checked {
  claim terminates
  spec syntax = check_syntax(file)
  claim identical(result.groups, syntax.groups)

  // Every fault that a check finds is in the list, once.
  claim is_permutation(
    result.faults,
    syntax.faults
      + values.check_all(result.groups)
      + relations.check_all(result.groups, dictionary),
  )

  // A line is faulty for these reasons, and no other.
  claim every line: Int {
    has_fault_at(result.faults, line)
      == (has_fault_at(syntax.faults, line)
        or has_bad_value_at(result.groups, line)
        or is_unmatched_at(result.groups, dictionary, line))
  }

  var checked = check_syntax(file)
  checked.faults.append(values.check_all(checked.groups))
  checked.faults.append(relations.check_all(checked.groups, dictionary))
  checked.faults = in_line_order(checked.faults)
  checked
}

fn check_syntax(file: [u8]) -> Checked {
  claim are_rows_complete_or_faulty(result.groups, result.faults)

  var found = List<Fault>()
  gathered = groups.gather(lines.read(file, edit found), edit found)
  Checked { groups: gathered, faults: found }
}
