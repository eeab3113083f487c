// Draws a small site at random: a dictionary, and a file for it. model.tests checks its report.
import random { Rng }

// A group of the dictionary. Its key needn't have anything in common with its parent's.
pub data Rule { name: Text, parent: Text?, key: List<Text>, shown: List<Text> }

// A fault's message is recognized by these words.
pub table Problem | words: Str {
  bad_value       | "\" isn't "
  padded_key      | "begins or ends with a space"
  duplicate       | "duplicate of line"
  orphan          | "no parent"
  no_heading      | "has no heading"
  repeated        | "is repeated from"
  unknown_group   | "isn't in the dictionary"
  misquoted       | ": field "
  not_ascii       | "isn't ASCII"
  wrong_width     | "the line has"
  unknown_line    | "doesn't start with"
  unknown_type    | "unknown type"
  no_group        | "GROUP line is missing"
  no_line         | "the group has no"
  out_of_order    | "can't follow"
}

pub data Found { line: Int, problem: Problem }

// `code` and `unit` are empty if the header's damage has lost them.
pub data Field { heading: Text, code: Text, unit: Text }

// The lines of one group. `line` is the first, and `name` is empty if that isn't a GROUP line.
pub data Block { name: Text, line: Int, fields: List<Field>, records: List<Record> = [] }

// A DATA line, with the values that can still be read from it, by heading.
pub data Record { line: Int, values: Map<Text, Text>, has_right_width: Bool }

// `damage` has the faults in syntax that were put into `lines`.
pub data Site {
  rules: List<Rule>,
  damage_rate: F64,
  blocks: List<Block> = [],
  lines: List<Text> = [],
  damage: List<Found> = [],
}

type HeaderDamage =
  | no_group
  | no_units
  | no_types
  | short_units
  | short_types
  | unknown_type
  | swapped

type RowDamage = cut_short | too_long | misspelled

// `fits` has the types that allow the text, apart from X, which allows any.
pub table Reading | text: Str    | fits: Str {
  whole           | "12"         | "0DP 2SF U"
  round           | "1200"       | "0DP 2SF 3SF U"
  one_place       | "1.5"        | "1DP 2SF U"
  two_places      | "1.50"       | "2DP 3SF U"
  small           | "-0.05"      | "2DP U"
  padded          | "09.50"      | "2DP 3SF U"
  point_first     | ".5"         | "U"
  point_last      | "5."         | "U"
  plus            | "+5"         | "U"
  loose_power     | "+.5E1"      | "U"
  short_power     | "1.5E-3"     | "1SCI U"
  long_power      | "1.50E3"     | "2SCI U"
  date            | "2026-03-05" | "DT"
  time            | "36:15"      | "T"
  angle           | "51:28:52"   | "DMS"
  flag            | "Y"          | "YN"
  degrees         | "20°"        | ""
  words           | `6", wet`    | ""
}

const codes: List<Text> = [
  "0DP", "1DP", "2DP", "2SF", "3SF", "1SCI", "2SCI", "U", "DT", "T", "DMS", "YN", "X",
]

const key_headings: List<Text> = ["HOLE", "SAMPLE", "SPECIMEN"]
const value_headings: List<Text> = ["DEPTH", "RESULT"]

// Some of these would match if a key's fields were joined. The first is the commonest.
const key_values: List<Text> = ["A", "A", "A", "AA", "a", ""]

// These are rarer. Only the first list's begin or end with a space.
pub const padded_keys: List<Text> = ["A ", " A", " A ", " "]
const other_spaced_keys: List<Text> = ["A A", "A\u{A0}"]

fn pick(edit rng: Rng, items: [Text]) -> Text { items[rng.below(items.size)] }

fn shuffled<T: Copy>(edit rng: Rng, items: [T]) -> List<T> {
  var result = copy items
  rng.shuffle(edit result)
  result
}

fn some_of(edit rng: Rng, items: [Text], most: Int) -> List<Text> {
  copy shuffled(edit rng, items)[..rng.between(1, most)]
}

pub fn draw(edit rng: Rng, damage_rate: F64) -> Site {
  var site = Site { rules: draw_rules(edit rng), damage_rate }

  // A group may be missing from the file, or repeated, and MISC and GOEL aren't in the dictionary.
  var names = List<Text>()
  for rule in site.rules {
    if rng.chance(0.9) { names.push(rule.name) }
  }

  if names.is_empty() or rng.chance(0.3) { names.push(pick(edit rng, ["LOCA", "SAMP", "MISC"])) }
  while rng.chance(0.25) { names.push(pick(edit rng, ["MISC", "GOEL"])) }
  for name in shuffled(edit rng, names) { site.add_block(edit rng, name) }
  site
}

fn draw_rules(edit rng: Rng) -> List<Rule> {
  var rules = List<Rule>()
  for name in ["LOCA", "SAMP", "LNMC"] {
    parent = rng.choice(rules)
    key = some_of(edit rng, key_headings, if name == "LOCA" { 2 } else { 3 })
    can_show = if parent is some(rule) {
      rules[0].key.all(part => rule.key.has(part))
    } else {
      true
    }

    var shown = List<Text>()
    if can_show and rng.chance(0.8) { shown = some_of(edit rng, value_headings + ["HOLE"], 3) }
    rules.push(Rule { name, parent: parent?.name, key, shown })
  }

  // These groups don't descend from LOCA, so one may be its parent. So may a PROJ with no entry.
  var above = List<Rule>()
  for name in some_of(edit rng, ["PROJ", "SITE"], 2) {
    key = some_of(edit rng, key_headings, 2)
    above.push(Rule { name, parent: rng.choice(above)?.name, key, shown: [] })
  }

  if rng.chance(0.5) {
    rules[0].parent = pick(edit rng, above.map(rule => rule.name) + ["PROJ"])
  }

  shuffled(edit rng, rules + above)
}

fn draw_fields(edit rng: Rng) -> List<Field> {
  var fields = List<Field>()
  for heading in shuffled(edit rng, key_headings + value_headings) {
    code = if key_headings.has(heading) { "X" } else { pick(edit rng, codes) }
    unit = match code {
      "DT" => "yyyy-mm-dd"
      "T" => "hh:mm"
      else => pick(edit rng, ["", "m"])
    }

    fields.push(Field { heading, code, unit })
  }

  if rng.chance(0.15) { fields.truncate(fields.size - 1) }
  fields
}

fn Site.add_block(edit self, edit rng: Rng, name: Str) {
  if rng.chance(0.5) { @lines.push(pick(edit rng, ["", " "])) }
  fields = draw_fields(edit rng)
  var block = Block { name, line: @lines.size + 1, fields }
  @add_header(edit rng, edit block)
  for _ in 0..rng.between(1, 4) { block.records.push(@add_record(edit rng, fields)) }

  // A misspelled line isn't a DATA line.
  if not @lines[block.line - 1..].any(line => line.contains("DATA")) {
    if block.name != "" { @damage.push(Found { line: block.line, problem: :no_line }) }
  }

  @blocks.push(block)
}

// Takes from the block whatever a reader can no longer learn from its header.
fn Site.add_header(edit self, edit rng: Rng, edit block: Block) {
  damage = if rng.chance(@damage_rate) { rng.choice(HeaderDamage.all) } else { none }
  group: List<Text> = ["GROUP", block.name]
  headings = ["HEADING"] + block.fields.map(field => field.heading)
  units = ["UNIT"] + block.fields.map(field => field.unit)
  types = ["TYPE"] + block.fields.map(field => field.code)
  width = block.fields.size

  // Each line has the problem that's to be reported on it.
  lines: List<(List<Text>, Problem?)> = match damage {
    none => [(group, none), (headings, none), (units, none), (types, none)]
    some(:no_group) => [(headings, :no_group), (units, none), (types, none)]
    some(:no_units) => [(group, :no_line), (headings, none), (types, none)]
    some(:no_types) => [(group, :no_line), (headings, none), (units, none)]
    some(:short_units) => [
      (group, none),
      (headings, none),
      (units[..width], :wrong_width),
      (types, none),
    ]
    some(:short_types) => [
      (group, none),
      (headings, none),
      (units, none),
      (types[..width], :wrong_width),
    ]
    some(:unknown_type) => [
      (group, none),
      (headings, none),
      (units, none),
      (types[..width] + ["2D"], :unknown_type),
    ]
    some(:swapped) => [(group, none), (headings, none), (types, none), (units, :out_of_order)]
  }

  for (fields, problem) in lines { @add_line(edit rng, fields, problem) }

  if damage == :no_group { block.name = "" }
  if damage == :unknown_type { block.fields[width - 1].code = "" }
  for edit field in block.fields {
    if damage is some(:no_units | :short_units) { field.unit = "" }
    if damage is some(:no_types | :short_types) { field.code = "" }
  }
}

fn Site.add_record(edit self, edit rng: Rng, fields: [Field]) -> Record {
  damage = if rng.chance(@damage_rate) { rng.choice(RowDamage.all) } else { none }
  width = if damage == :cut_short { rng.below(fields.size) } else { fields.size }
  var values = Map<Text, Text>()
  for field in fields[..width] { values[field.heading] = draw_value(edit rng, field) }

  match damage {
    none => @add_line(edit rng, ["DATA"] + values.values(), none)
    some(:cut_short) => @add_line(edit rng, ["DATA"] + values.values(), :wrong_width)
    some(:too_long) => @add_line(edit rng, ["DATA"] + values.values() + ["A"], :wrong_width)
    some(:misspelled) => {
      @add_line(edit rng, ["DAT"] + values.values(), :unknown_line)
      values.clear()
    }
  }

  Record { line: @lines.size, values, has_right_width: damage is none }
}

// Any line may lose some quotes as well, which leaves its fields readable.
fn Site.add_line(edit self, edit rng: Rng, fields: [Text], problem: Problem?) {
  var text = quoted(fields)
  is_misquoted = rng.chance(@damage_rate / 3.0)
  if is_misquoted {
    without_first_quotes = fields[0] + text[fields[0].size + 2..]
    text = pick(edit rng, [without_first_quotes, text[..text.size - 1]])
  }

  @lines.push(text)
  line = @lines.size
  if is_misquoted { @damage.push(Found { line, problem: :misquoted }) }
  if not text.is_ascii() { @damage.push(Found { line, problem: :not_ascii }) }

  // A misquoted line's fields aren't counted.
  if problem is some(found) and not (is_misquoted and found == :wrong_width) {
    @damage.push(Found { line, problem: found })
  }
}

// Most values fit their type, so that a row often has one fault or none.
fn draw_value(edit rng: Rng, field: Field) -> Text {
  if key_headings.has(field.heading) {
    if rng.chance(0.1) { return pick(edit rng, padded_keys + other_spaced_keys) }
    return pick(edit rng, key_values)
  }

  must_fit = rng.chance(0.7)
  readings = Reading.all.filter(reading => not must_fit or reading.is_allowed_by(field.code))
  pick(edit rng, readings.map(reading => "{reading.text}") + [""])
}

pub fn Reading.is_allowed_by(self, code: Str) -> Bool { code == "X" or @fits.words().has(code) }

fn quoted(fields: [Text]) -> Text {
  fields.map(field => "\"{field.replace(`"`, `""`)}\"").join(",")
}

pub fn Site.file(self) -> Text { @lines.map(line => "{line}\r\n").join("") }

pub fn Site.dictionary(self) -> Text {
  var text = ""
  for rule in @rules {
    text.add("group {rule.name}\nkey {rule.key.join(" ")}\n")
    if rule.parent is some(parent) { text.add("parent {parent}\n") }
    for heading in rule.shown { text.add("show {heading}\n") }
  }

  text
}
