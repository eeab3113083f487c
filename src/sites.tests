// Draws a small site at random: a dictionary, and a file for it. model.tests checks its report.
import random { Rng }

// A group of the dictionary. Its key needn't have anything in common with its parent's.
pub data Rule { name: Text, parent: Text?, key: List<Text>, shown: List<Text> }

pub data Field { heading: Text, code: Text, unit: Text }

// The lines of one group. `line` is the first.
pub data Block { name: Text, line: Int, fields: List<Field>, records: List<Record> = [] }

// A DATA line, with its values by heading.
pub data Record { line: Int, values: Map<Text, Text> }

pub data Site { rules: List<Rule>, blocks: List<Block> = [], lines: List<Text> = [] }

// `fits` has the types that allow the text, apart from X, which allows any.
pub table Reading | text: Str    | fits: Str {
  whole           | "12"         | "0DP 2SF U"
  round           | "1200"       | "0DP 2SF 3SF U"
  one_place       | "1.5"        | "1DP 2SF U"
  two_places      | "1.50"       | "2DP 3SF U"
  small           | "-0.05"      | "2DP U"
  padded          | "09.50"      | "2DP 3SF U"
  short_power     | "1.5E-3"     | "1SCI U"
  long_power      | "1.50E3"     | "2SCI U"
  date            | "2026-03-05" | "DT"
  time            | "36:15"      | "T"
  angle           | "51:28:52"   | "DMS"
  flag            | "Y"          | "YN"
  words           | `6", wet`    | ""
}

const codes: List<Text> = [
  "0DP", "1DP", "2DP", "2SF", "3SF", "1SCI", "2SCI", "U", "DT", "T", "DMS", "YN", "X",
]

const key_headings: List<Text> = ["HOLE", "SAMPLE", "SPECIMEN"]
const value_headings: List<Text> = ["DEPTH", "RESULT"]

// Some of these would match if a key's fields were joined. The first is the commonest.
const key_values: List<Text> = ["A", "A", "A", "AA", "a", ""]

fn pick(edit rng: Rng, items: [Text]) -> Text { items[rng.below(items.size)] }

fn shuffled<T: Copy>(edit rng: Rng, items: [T]) -> List<T> {
  var result = copy items
  rng.shuffle(edit result)
  result
}

fn some_of(edit rng: Rng, items: [Text], most: Int) -> List<Text> {
  copy shuffled(edit rng, items)[..rng.between(1, most)]
}

pub fn draw(edit rng: Rng) -> Site {
  var site = Site { rules: draw_rules(edit rng) }

  // A group may be left out of the file, or repeated, and MISC isn't in the dictionary.
  var names = List<Text>()
  for rule in site.rules {
    if rng.chance(0.9) { names.push(rule.name) }
  }

  if names.is_empty() or rng.chance(0.3) { names.push(pick(edit rng, ["LOCA", "SAMP", "MISC"])) }
  for name in shuffled(edit rng, names) { site.add_block(edit rng, name) }
  site
}

fn draw_rules(edit rng: Rng) -> List<Rule> {
  var rules = List<Rule>()
  for name in ["LOCA", "SAMP", "LNMC"] {
    parent = rng.choice(rules)
    key = some_of(edit rng, key_headings, if name == "LOCA" { 2 } else { 3 })
    can_show = if parent is some(rule) {
      rules[0].key.all(part => rule.key.has(part))
    } else {
      true
    }

    var shown = List<Text>()
    if can_show and rng.chance(0.8) { shown = some_of(edit rng, value_headings + ["HOLE"], 3) }
    rules.push(Rule { name, parent: parent?.name, key, shown })
  }

  shuffled(edit rng, rules)
}

fn Site.add_block(edit self, edit rng: Rng, name: Str) {
  var fields = List<Field>()
  for heading in shuffled(edit rng, key_headings + value_headings) {
    code = if key_headings.has(heading) { "X" } else { pick(edit rng, codes) }
    unit = match code {
      "DT" => "yyyy-mm-dd"
      "T" => "hh:mm"
      else => pick(edit rng, ["", "m"])
    }

    fields.push(Field { heading, code, unit })
  }

  if rng.chance(0.15) { fields.truncate(fields.size - 1) }
  if rng.chance(0.5) { @lines.push("") }

  var block = Block { name, line: @lines.size + 1, fields }
  @lines.push(quoted(["GROUP", name]))
  @lines.push(quoted(["HEADING"] + fields.map(field => field.heading)))
  @lines.push(quoted(["UNIT"] + fields.map(field => field.unit)))
  @lines.push(quoted(["TYPE"] + fields.map(field => field.code)))
  for _ in 0..rng.between(1, 4) { block.records.push(@add_record(edit rng, fields)) }
  @blocks.push(block)
}

fn Site.add_record(edit self, edit rng: Rng, fields: [Field]) -> Record {
  var values = Map<Text, Text>()
  for field in fields { values[field.heading] = draw_value(edit rng, field) }
  @lines.push(quoted(["DATA"] + values.values()))
  Record { line: @lines.size, values }
}

// Most values fit their type, so that a row often has one fault or none.
fn draw_value(edit rng: Rng, field: Field) -> Text {
  if key_headings.has(field.heading) { return pick(edit rng, key_values) }
  must_fit = rng.chance(0.7)
  readings = Reading.all.filter(reading => not must_fit or reading.is_allowed_by(field.code))
  pick(edit rng, readings.map(reading => "{reading.text}") + [""])
}

pub fn Reading.is_allowed_by(self, code: Str) -> Bool { code == "X" or @fits.words().has(code) }

fn quoted(fields: [Text]) -> Text {
  fields.map(field => "\"{field.replace(`"`, `""`)}\"").join(",")
}

pub fn Site.file(self) -> Text { @lines.map(line => "{line}\r\n").join("") }

pub fn Site.dictionary(self) -> Text {
  var text = ""
  for rule in @rules {
    text.add("group {rule.name}\nkey {rule.key.join(" ")}\n")
    if rule.parent is some(parent) { text.add("parent {parent}\n") }
    for heading in rule.shown { text.add("show {heading}\n") }
  }

  text
}
