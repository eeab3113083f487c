// Checks that a block has every kind of line, in order, and each as wide as its headings.
import ./blocks {
  Descriptor, descriptor_of, fields_after, first_line, has_line, is_data, values_on, word_on,
}
import ./faults { Fault, has_fault_at }
import ./lines { Line }

pub fn check_order(block: [Line], edit faults: List<Fault>) {
  require block.size > 0
  claim (old faults).is_prefix_of(faults)
  claim if word_on(block[0]) == "GROUP" {
    has_fault_at(faults, block[0].number)
      or every wanted in Descriptor.all { has_line(block, wanted.word) }
  }

  claim every line in block {
    if is_data(line) and word_on(line) != "DATA" { has_fault_at(faults, line.number) }
  }

  // Without a GROUP line, the block may only be stray text, for which one fault is enough.
  is_group = descriptor_of(block[0]) == :group
  for index, wanted in Descriptor.all {
    invariant if is_group and not has_fault_at(faults, block[0].number) {
      every done in Descriptor.all[..index] { has_line(block, done.word) }
    }

    if is_group and first_line(block, wanted) is none {
      faults.push(Fault { line: block[0].number, message: "the group has no {wanted.word} line" })
    }
  }

  var furthest: Descriptor? = none
  for line in block {
    descriptor = descriptor_of(line) else {
      message = "the line doesn't start with GROUP, HEADING, UNIT, TYPE or DATA"
      faults.push(Fault { line: line.number, message })
      continue
    }

    if furthest is some(previous) and descriptor != :row and Int(descriptor) <= Int(previous) {
      message = "a {descriptor.word} line can't follow the group's {previous.word} line"
      faults.push(Fault { line: line.number, message })
    } else {
      furthest = descriptor
    }
  }
}

pub fn check_widths(block: [Line], edit faults: List<Fault>) {
  claim (old faults).is_prefix_of(faults)
  claim if has_line(block, "HEADING") {
    every line in block {
      if word_on(line) is "TYPE" | "DATA"
          and values_on(line).size != fields_after(block, "HEADING").size {
        line.is_misquoted or has_fault_at(faults, line.number)
      }
    }
  }

  headings = first_line(block, :headings) else return
  for line in block {
    // A misquoted line has its fault already, and its fields can't be counted for sure.
    if line.is_misquoted or descriptor_of(line) is none | some(:group) { continue }
    if line.fields.size != headings.fields.size {
      found = (line.fields.size - 1).with_noun("value")
      wanted = (headings.fields.size - 1).with_noun("heading")
      faults.push(Fault { line: line.number, message: "the line has {found} for {wanted}" })
    }
  }
}
