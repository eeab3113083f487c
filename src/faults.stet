// What's wrong with a file. Every check adds to one list, which the report prints.

// `line` counts from 1. It's none for a fault of the whole file.
pub data Fault { line: Int?, message: Text }

pub fn Fault.describe(self) -> Text {
  if @line is some(line) { "line {line}: {@message}" } else { "file: {@message}" }
}

// Faults in the whole file come first. Those on one line keep their order.
pub fn in_line_order(faults: [Fault]) -> List<Fault> {
  claim is_permutation(result, faults)
  claim every line: Int { has_fault_at(result, line) == has_fault_at(faults, line) }
  claim every i in 1..result.size { (result[i - 1].line else 0) <= (result[i].line else 0) }

  faults.sorted_by(fault => fault.line else 0)
}

// The terms that the claims use.

pub spec fn has_fault_at(faults: [Fault], line: Int) -> Bool {
  any fault in faults { fault.line == line }
}
