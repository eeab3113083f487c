// The whole report: the faults, the summary, and last the verdict, which stays on the screen.
import printf
import ./boreholes
import ./dictionary { Dictionary }
import ./faults { Fault }
import ./groups { do_same_line_rows_agree }
import ./summary
import ./validation { Checked }

// With an ID, the report is cut down to that borehole.
pub fn write(checked: Checked, dictionary: Dictionary, id: Str? = none) -> Text {
  proved require do_same_line_rows_agree(checked.groups)
  claim terminates

  // Every fault is printed, unless it's another borehole's. The whole file's mark the summary.
  spec printed = if id is some(wanted) {
    boreholes.listed_faults(checked, dictionary, wanted)
  } else {
    checked.faults
  }

  claim result.starts_with(
    write_faults(printed).bytes + summary.write(checked, dictionary, id).bytes
  )

  // The verdict counts them all.
  spec found = checked.faults.size.with_noun("fault").bytes
  claim if checked.faults.is_empty() {
    result.ends_with("No faults found.\n")
  } else if id is none {
    result.ends_with(found + " found.\n".bytes)
  } else {
    result.ends_with(
      found + " found, ".bytes + printed.size.with_commas().bytes + " listed.\n".bytes
    )
  }

  listed = id.map(wanted => boreholes.listed_faults(checked, dictionary, wanted))
  var text = write_faults(listed else checked.faults)
  text.add(summary.write(checked, dictionary, id))
  text.add("Not checked: the standard dictionary, pick lists, record links and file attachments.\n")
  text.add(write_verdict(checked.faults.size, listed?.size))
  text
}

fn write_verdict(found: Int, listed: Int?) -> Text {
  if found == 0 { return "No faults found.\n" }
  count = listed else return "{found.with_noun("fault")} found.\n"
  "{found.with_noun("fault")} found, {count.with_commas()} listed.\n"
}

fn write_faults(faults: [Fault]) -> Text {
  claim faults.is_empty()
    or result
      == "Faults\n".bytes + faults.flat_map(fault => write_fault(fault).into_bytes()) + "\n".bytes

  if faults.is_empty() { return "" }
  var text = "Faults\n"
  for fault in faults { text.add(write_fault(fault)) }
  text.add("\n")
  text
}

fn write_fault(fault: Fault) -> Text { "  {printf.replace_control_chars(fault.describe())}\n" }
