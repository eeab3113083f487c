// The whole report: the faults, the summary, and last the verdict, which stays on the screen.
import printf
import ./dictionary { Dictionary }
import ./summary
import ./validation { Checked }

pub fn write(checked: Checked, dictionary: Dictionary) -> Text {
  claim terminates

  var text = ""
  if not checked.faults.is_empty() {
    text.add("Faults\n")
    for fault in checked.faults {
      text.add("  {printf.replace_control_chars(fault.describe())}\n")
    }

    text.add("\n")
  }

  text.add(summary.write(checked, dictionary))
  text.add("Not checked: the standard dictionary, pick lists, record links and file attachments.\n")
  count = checked.faults.size
  text.add(if count == 0 { "No faults found.\n" } else { "{count.with_noun("fault")} found.\n" })
  text
}
