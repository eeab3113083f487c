// The whole report: the faults, the summary, and last the verdict, which stays on the screen.
import printf
import ./dictionary { Dictionary }
import ./faults { Fault }
import ./summary
import ./validation { Checked }

pub fn write(checked: Checked, dictionary: Dictionary) -> Text {
  claim terminates

  // The faults that are printed are the ones that mark the summary.
  claim result.starts_with(
    write_faults(checked.faults).bytes + summary.write(checked, dictionary).bytes
  )

  // The verdict counts them all.
  claim if checked.faults.is_empty() {
    result.ends_with("No faults found.\n")
  } else {
    result.ends_with(checked.faults.size.with_noun("fault").bytes + " found.\n".bytes)
  }

  var text = write_faults(checked.faults)
  text.add(summary.write(checked, dictionary))
  text.add("Not checked: the standard dictionary, pick lists, record links and file attachments.\n")
  count = checked.faults.size
  text.add(if count == 0 { "No faults found.\n" } else { "{count.with_noun("fault")} found.\n" })
  text
}

fn write_faults(faults: [Fault]) -> Text {
  claim faults.is_empty()
    or result
      == "Faults\n".bytes + faults.flat_map(fault => write_fault(fault).into_bytes()) + "\n".bytes

  if faults.is_empty() { return "" }
  var text = "Faults\n"
  for fault in faults { text.add(write_fault(fault)) }
  text.add("\n")
  text
}

fn write_fault(fault: Fault) -> Text { "  {printf.replace_control_chars(fault.describe())}\n" }
