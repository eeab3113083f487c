// Finds the overlaps and gaps among one borehole's layers in one group.
import ./depths { Depth }
import ./faults { Fault }

pub data Layer { line: Int, top: Depth, base: Depth }

// A borehole's known end, and the line of its LOCA row.
pub data End { line: Int, depth: Depth }

pub fn in_order(layers: [Layer]) -> List<Layer> {
  layers.sorted_by(layer => (layer.top.level, layer.base.level, layer.line))
}

pub fn overlap_faults(layers: [Layer]) -> List<Fault> {
  // The layers before `first_open` end at or above this one's top, so no later one overlaps them.
  var faults = List<Fault>(), first_open = 0
  for index, layer in layers {
    while first_open < index and layers[first_open].base.level <= layer.top.level {
      first_open += 1
    }

    // If any later layer starts above this one's base, the very next does.
    other = layers.get(if first_open < index { first_open } else { index + 1 }) else continue
    if other.top.level < layer.base.level {
      faults.push(Fault { line: layer.line, message: "overlaps the layer on line {other.line}" })
    }
  }

  faults
}

pub fn gap_faults(layers: [Layer], end: End?, group: Str) -> List<Fault> {
  var faults = List<Fault>(), deepest = depths.surface()
  for index, layer in layers {
    if deepest.level < layer.top.level { faults.push(gap(layer.line, group, deepest, layer.top)) }

    // Even a first base of zero replaces the surface, since it's printed as written.
    if index == 0 or deepest.level < layer.base.level { deepest = layer.base }
  }

  if not layers.is_empty() and end is some(known) and deepest.level < known.depth.level {
    faults.push(gap(known.line, group, deepest, known.depth))
  }

  faults
}

fn gap(line: Int, group: Str, top: Depth, base: Depth) -> Fault {
  Fault { line, message: "gap: no {group} row from {top.written} m to {base.written} m" }
}
