// Finds the overlaps and gaps among one borehole's layers in one group.
import ./depths { Depth, Level }
import ./faults { Fault, has_fault_at }

pub data Layer { line: Int, top: Depth, base: Depth } where top.level <= base.level

// A borehole's known end, and the line of its LOCA row.
pub data End { line: Int, depth: Depth }

// A row that's set aside is none. It might have filled any gap.
pub fn check(rows: [Layer?], end: End?, group: Str) -> List<Fault> {
  claim every i, a in rows {
    every j, b in rows {
      if i != j and a is some(layer) and b is some(other) and overlap(layer, other) {
        has_fault_at(result, layer.line)
      }
    }
  }

  claim if result.is_empty() and rows.size > 0 and not rows.has(none) and end is some(known) {
    every level: Level {
      if is_drilled(level, known.depth) {
        any row in rows { row is some(layer) and covers(layer, level) }
      }
    }
  }

  kept = rows.filter_map(row => row)
  layers = in_order(kept)
  overlaps = overlap_faults(layers)

  // Sorting doesn't change which layers overlap.
  prove every i, layer in kept {
    if has_overlap(kept, i) { has_fault_at(overlaps, layer.line) }
  }

  if rows.has(none) { overlaps } else { overlaps + gap_faults(layers, end, group) }
}

fn in_order(layers: [Layer]) -> List<Layer> {
  claim is_permutation(result, layers) and are_in_order(result)

  layers.sorted_by(layer => (layer.top.level, layer.base.level, layer.line))
}

fn overlap_faults(layers: [Layer]) -> List<Fault> {
  proved require are_in_order(layers)

  // Every layer that overlaps another is reported, and nothing else is.
  claim every i, layer in layers {
    if has_overlap(layers, i) { has_fault_at(result, layer.line) }
  }

  claim every fault in result {
    any i, layer in layers { fault.line == layer.line and has_overlap(layers, i) }
  }

  var faults = List<Fault>(), first_open = 0
  for index, layer in layers {
    // The layers before `first_open` end too high to overlap any that's still to come.
    invariant every i in 0..first_open {
      every j in index..layers.size { layers[i].base.level <= layers[j].top.level }
    }

    invariant every fault in faults {
      any i, done in layers { fault.line == done.line and has_overlap(layers, i) }
    }

    while first_open < index and layers[first_open].base.level <= layer.top.level {
      invariant every i in 0..first_open { layers[i].base.level <= layer.top.level }

      first_open += 1
    }

    // If any later layer starts above this one's base, the very next does.
    first = if first_open < index { first_open } else { index + 1 }
    other = layers.get(first) else continue
    if other.top.level < layer.base.level {
      faults.push(Fault { line: layer.line, message: "overlaps the layer on line {other.line}" })
    }
  }

  faults
}

fn gap_faults(layers: [Layer], end: End?, group: Str) -> List<Fault> {
  claim if result.is_empty() and layers.size > 0 and end is some(known) {
    are_covering(layers, known.depth)
  }

  var faults = List<Fault>(), deepest = depths.surface()
  for index, layer in layers {
    invariant if faults.is_empty() { are_covering(layers, deepest) }

    if deepest.level < layer.top.level { faults.push(gap(layer.line, group, deepest, layer.top)) }

    // Even a first base of zero replaces the surface, since it's printed as written.
    if index == 0 or deepest.level < layer.base.level { deepest = layer.base }
  }

  if not layers.is_empty() and end is some(known) and deepest.level < known.depth.level {
    faults.push(gap(known.line, group, deepest, known.depth))
  }

  faults
}

fn gap(line: Int, group: Str, top: Depth, base: Depth) -> Fault {
  Fault { line, message: "gap: no {group} row from {top.written} m to {base.written} m" }
}

// The terms that the claims use.

pub spec fn overlap(a: Layer, b: Layer) -> Bool {
  a.top.level < b.base.level and b.top.level < a.base.level
}

// Where two layers meet, the depth belongs to the lower one.
pub spec fn covers(layer: Layer, level: Level) -> Bool {
  layer.top.level <= level < layer.base.level
}

pub spec fn is_drilled(level: Level, end: Depth) -> Bool {
  depths.surface().level <= level < end.level
}

spec fn has_overlap(layers: [Layer], index: Int) -> Bool {
  0 <= index < layers.size
    and any j, other in layers { j != index and overlap(layers[index], other) }
}

spec fn are_covering(layers: [Layer], end: Depth) -> Bool {
  every level: Level {
    if is_drilled(level, end) {
      any layer in layers { covers(layer, level) }
    }
  }
}

spec fn are_in_order(layers: [Layer]) -> Bool {
  every j in 0..layers.size {
    every i in 0..j {
      layers[i].top.level <= layers[j].top.level
        and (layers[i].top.level < layers[j].top.level
          or layers[i].base.level <= layers[j].base.level)
    }
  }
}
