// What's wrong with a file. Every check adds to one list, which the report prints.

// `line` counts from 1. It's none for a fault in the way that the whole file was saved.
pub data Fault { line: Int?, message: Text }

pub fn Fault.describe(self) -> Text {
  if @line is some(line) { "line {line}: {@message}" } else { "file: {@message}" }
}

// Faults in the whole file come first. Those on one line keep their order.
pub fn in_line_order(faults: [Fault]) -> List<Fault> {
  faults.sorted_by(fault => fault.line else 0)
}

pub spec fn has_fault_at(faults: [Fault], line: Int) -> Bool {
  any fault in faults { fault.line == line }
}
