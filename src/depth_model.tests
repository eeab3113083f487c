// A slow, plain model of the depth checks. It compares every pair of a drawn file's records, by
// their depths in centimeters, and shares no code with the program.
import random { Rng }
import ./faults { Fault }
import ./helpers { ags, check_file }

table Cell  | text: Str | cm: Int? {
  zero      | "0"       | 0
  long_zero | "0.00"    | 0
  half      | ".5"      | 50
  two       | "2"       | 200
  long_two  | "02.0"    | 200
  nine      | "9.05"    | 905
  ten       | "10."     | 1000
  long_ten  | "10.00"   | 1000
  twenty    | "20"      | 2000
  empty     | ""        | none
  signed    | "-2"      | none
  power     | "1e1"     | none
}

table Use | setting: Str | headings: Str {
  nothing | ""           | ""
  depth   | "depth"      | "TOP"
  point   | "extent"     | "TOP"
  extent  | "extent"     | "TOP BASE"
  layers  | "layers"     | "TOP BASE"
}

data Rule { name: Text, parent: Text?, use: Use }

// `cells` and `units` are by heading, and have nothing for a column that's missing.
data Record {
  line: Int,
  rule: Rule,
  hole: Int,
  reference: Int,
  cells: Map<Text, Cell>,
  units: Map<Text, Text>,
  has_right_width: Bool,
}

data Block { line: Int, rule: Rule, units: Map<Text, Text> }

data Site {
  rules: List<Rule>,
  blocks: List<Block> = [],
  records: List<Record> = [],
  lines: List<Text> = [],
}

fn pick<T: Copy>(edit rng: Rng, items: [T]) -> T { items[rng.below(items.size)] }

fn draw(edit rng: Rng, damage_rate: F64) -> Site {
  var rules: List<Rule> = [
    Rule { name: "LOCA", parent: none, use: if rng.chance(0.9) { :depth } else { :nothing } },
  ]
  for name in ["GEOL", "SAMP", "LNMC"] {
    parent = pick(edit rng, rules).name
    use = pick(edit rng, [Use.nothing, :point, :extent, :layers, :layers])
    rules.push(Rule { name, parent, use })
  }

  rng.shuffle(edit rules)
  var in_file = rules.filter(_ => rng.chance(0.9)) + rules.filter(_ => rng.chance(0.15))
  rng.shuffle(edit in_file)
  var site = Site { rules }
  for rule in in_file { site.add_block(edit rng, rule, damage_rate) }
  site
}

fn Site.add_block(edit self, edit rng: Rng, rule: Rule, damage_rate: F64) {
  var units = Map<Text, Text>()
  for heading in pick(edit rng, ["TOP BASE", "BASE TOP"]).words() {
    if rng.chance(damage_rate) { continue }
    units[heading] = if rng.chance(damage_rate) { pick(edit rng, ["ft", ""]) } else { "m" }
  }

  @blocks.push(Block { line: @lines.size + 1, rule, units })
  @lines.push("GROUP|{rule.name}")
  @add_line("HEADING|HOLE|REF", units.keys())
  @add_line("UNIT||", units.values())
  @add_line("TYPE|X|X", units.keys().map(_ => "{pick(edit rng, ["X", "U", "2DP"])}"))
  for _ in 0..rng.between(1, if rule.name == "LOCA" { 3 } else { 9 }) {
    choices = Cell.all.filter(cell => cell.cm is not none or rng.chance(damage_rate * 3.0))
    var pair = List.filled_by(2, _ => pick(edit rng, choices))
    if not rng.chance(damage_rate * 2.0) { pair.sort_by(cell => cell.cm else 200) }
    cells = Map.of(units.keys(), heading => (heading, pair[if heading == "TOP" { 0 } else { 1 }]))
    (hole, reference, has_right_width) = (rng.below(2), rng.below(3), not rng.chance(damage_rate))
    extra: List<Text> = if has_right_width { [] } else { ["0"] }
    @add_line("DATA|{hole}|{reference}", cells.values().map(cell => "{cell.text}") + extra)
    @records.push(Record {
      line: @lines.size,
      rule,
      hole,
      reference,
      cells,
      units,
      has_right_width,
    })
  }
}

fn Site.add_line(edit self, start: Str, rest: List<Text>) {
  @lines.push((["{start}"] + rest).join("|"))
}

fn Site.reported(self, with_depths: Bool) -> List<Fault> {
  var text = ""
  for Rule { name, parent, use } in @rules {
    text.add("group {name}\n")
    text.add(if parent is some(upper) { "parent {upper}\nkey HOLE REF\n" } else { "key HOLE\n" })
    if with_depths { text.add("{use.setting} {use.headings}\n") }
  }

  check_file(ags(@lines.join("\n")), text).faults
}

fn column_problems(use: Use, units: Map<Text, Text>) -> List<Text> {
  use.headings.words()
    .filter(heading => units.get(heading) != "m")
    .filter(heading => units.has(heading) or heading == "TOP" or use == :layers)
    .map(heading => "the group has no column {heading} in m")
}

fn Record.cell(self, heading: Str) -> Cell {
  if @rule.use.headings.words().has(heading) { @cells.get(heading) else :empty } else { :empty }
}

fn Record.quote(self, heading: Str) -> Text { "{heading} \"{@cell(heading).text}\"" }

fn is_above(a: Cell, b: Cell) -> Bool {
  a.cm is some(upper) and b.cm is some(lower) and upper < lower
}

fn Record.is_read(self) -> Bool {
  @has_right_width and column_problems(@rule.use, @units).is_empty()
}

fn Record.own_problems(self) -> List<Text> {
  if not @is_read() { return [] }
  if is_above(@cell("BASE"), @cell("TOP")) { return ["{@quote("BASE")} is above {@quote("TOP")}"] }
  @rule.use.headings.words()
    .filter(
      heading => @cell(heading).cm is none and (@cell(heading) != :empty or @rule.use == :layers)
    )
    .map(heading => "{@quote(heading)} isn't a depth")
}

fn Record.is_kept(self) -> Bool { @is_read() and @own_problems().is_empty() }

fn Site.in_hole(self, name: Str, hole: Int) -> List<Record> {
  @records.filter(record => record.rule.name == name and record.hole == hole)
}

fn Site.end_of(self, hole: Int) -> Cell {
  if @in_hole("LOCA", hole) is [only] and only.is_kept() { only.cell("TOP") } else { :empty }
}

fn Site.limit_problems(self, record: Record) -> List<Text> {
  end = @end_of(record.hole)
  below = ["TOP", "BASE"]
    .filter(heading => is_above(end, record.cell(heading)))
    .map(heading => "{record.quote(heading)} is below the borehole's end, {end.text} m")
  parent_name = record.rule.parent else return below
  parents = @in_hole(parent_name, record.hole).filter(other => other.reference == record.reference)
  if parent_name == "LOCA" or parents.size != 1 or not parents[0].is_kept() { return below }
  (top, base) = (parents[0].cell("TOP"), parents[0].cell("BASE"))
  outside = ["TOP", "BASE"]
    .filter(heading => is_above(record.cell(heading), top) or is_above(base, record.cell(heading)))
    .map(heading => "{record.quote(heading)} is outside its parent, on line {parents[0].line}")
  below + outside
}

fn Site.layer_faults(self, name: Str, hole: Int) -> List<Fault> {
  boreholes = @in_hole("LOCA", hole)
  all = @in_hole(name, hole)
  if boreholes.is_empty() or all.is_empty() { return [] }
  layers = all
    .filter(layer => layer.is_kept())
    .sorted_by(layer => (layer.cell("TOP").cm else 0, layer.cell("BASE").cm else 0, layer.line))
  var faults = layers.filter_map(layer => {
    first = try layers.first_where(other => {
      other.line != layer.line
        and is_above(layer.cell("TOP"), other.cell("BASE"))
        and is_above(other.cell("TOP"), layer.cell("BASE"))
    })

    Fault { line: layer.line, message: "overlaps the layer on line {first.line}" }
  })

  if layers.size < all.size { return faults }
  starts =
    layers.map(layer => (layer.line, layer.cell("TOP"))) + [(boreholes[0].line, @end_of(hole))]
  for index, (line, top) in starts {
    bases = layers[..index].map(layer => layer.cell("BASE"))
    deepest =
      bases.first_where(base => not bases.any(other => is_above(base, other))) else Cell.zero
    if is_above(deepest, top) {
      faults.push(Fault {
        line,
        message: "gap: no {name} row from {deepest.text} m to {top.text} m",
      })
    }
  }

  faults
}

fn Site.expected(self) -> List<Fault> {
  var faults = List<Fault>()
  for Block { line, rule, units } in @blocks {
    for message in column_problems(rule.use, units) { faults.push(Fault { line, message }) }
  }

  for record in @records {
    problems = if record.is_kept() { @limit_problems(record) } else { record.own_problems() }
    for message in problems { faults.push(Fault { line: record.line, message }) }
  }

  for rule in @rules.filter(rule => rule.use == :layers) {
    for hole in 0..2 { faults.append(@layer_faults(rule.name, hole)) }
  }

  faults
}

test "depth settings add just the model's faults, each after the others on its line" (seed: u64) {
  var rng = random.new(seed)
  for damage_rate in [0.0, 0.0, 0.02, 0.05, 0.05, 0.1, 0.1, 0.2] {
    site = draw(edit rng, damage_rate)
    expect site.reported(with_depths: true)
      == (site.reported(with_depths: false) + site.expected()).sorted_by(fault => fault.line else 0)
  }
}
