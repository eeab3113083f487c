// Runs every check on a file.
import ./dictionary { Dictionary }
import ./faults { Fault, in_line_order }
import ./groups { Groups }
import ./lines
import ./relations
import ./values

pub data Checked { groups: Groups, faults: List<Fault> }

pub fn validate(file: [u8], dictionary: Dictionary) -> Checked {
  claim terminates

  var found = List<Fault>()
  gathered = groups.gather(lines.read(file, edit found), edit found)
  found.append(values.check_all(gathered))
  found.append(relations.check_all(gathered, dictionary))
  Checked { groups: gathered, faults: in_line_order(found) }
}
