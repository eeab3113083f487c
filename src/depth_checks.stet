// Checks that the depths make sense, in each group that has a depth setting.
import ./dictionary { DepthSetting, Dictionary }
import ./extents
import ./faults { Fault }
import ./groups { Group, Groups }

// The faults on any one line are in the order that they're printed.
pub fn check_all(groups: Groups, dictionary: Dictionary) -> List<Fault> {
  var faults = List<Fault>()
  for name, entry in dictionary.entries {
    if entry.depths is some(setting) and groups.get(name) is some(group) {
      faults.append(reading_faults(group, setting))
    }
  }

  faults
}

fn reading_faults(group: Group, setting: DepthSetting) -> List<Fault> {
  group.headers.flat_map(header => extents.header_faults(header, setting))
    + group.rows.flat_map(row => extents.row_faults(row, setting))
}
