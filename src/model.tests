// A slow, plain model of the whole report. It works from a drawn site's records, and not from its
// text, and shares no code with the program.
import random
import ./boreholes
import ./dictionary
import ./report
import ./sites { Block, Field, Found, Problem, Reading, Record, Rule, Site }
import ./validation

fn rule_for(site: Site, name: Str) -> Rule? { site.rules.first_where(rule => rule.name == name) }

fn records_of(site: Site, name: Str) -> List<Record> {
  site.blocks.filter(block => block.name == name).flat_map(block => block.records)
}

fn agree(a: Record, b: Record, key: [Text]) -> Bool {
  key.all(heading => a.values.has(heading) and a.values.get(heading) == b.values.get(heading))
}

fn needed_parent(rule: Rule) -> Text? {
  if rule.name == "LOCA" and rule.parent == "PROJ" { none } else { rule.parent }
}

fn parent_key(site: Site, rule: Rule) -> List<Text> {
  site.rules.filter(other => needed_parent(rule) == other.name).flat_map(other => other.key)
}

fn header_problems(site: Site, block: Block) -> List<Problem> {
  if block.name == "" { return [] }
  var problems = List<Problem>()
  if site.blocks.any(other => other.name == block.name and other.line < block.line) {
    problems.push(:repeated)
  }

  rule = rule_for(site, block.name) else return problems + [:unknown_group]
  for heading in Set.of(rule.key + parent_key(site, rule)) {
    if not block.fields.any(field => field.heading == heading) { problems.push(:no_heading) }
  }

  problems
}

fn is_bad_value(value: Str, field: Field) -> Bool {
  if field.code is "" | "X" or value == "" { return false }
  if field.code is "DT" | "T" and field.unit == "" { return true }
  not Reading.all.any(reading => reading.text == value and reading.is_allowed_by(field.code))
}

fn record_problems(site: Site, block: Block, record: Record) -> List<Problem> {
  var problems = List<Problem>()
  for field in block.fields {
    if record.has_right_width and is_bad_value(record.values[field.heading], field) {
      problems.push(:bad_value)
    }
  }

  rule = rule_for(site, block.name) else return problems
  for heading, value in record.values {
    if rule.key.has(heading) and sites.padded_keys.has(value) { problems.push(:padded_key) }
  }

  if records_of(site, rule.name).count(other => agree(record, other, rule.key)) > 1 {
    problems.push(:duplicate)
  }

  link = parent_key(site, rule)
  if needed_parent(rule) is some(parent)
      and link.all(heading => record.values.has(heading))
      and not records_of(site, parent).any(other => agree(record, other, link)) {
    problems.push(:orphan)
  }

  problems
}

fn expected_faults(site: Site) -> List<Found> {
  var faults = copy site.damage
  for block in site.blocks {
    for problem in header_problems(site, block) { faults.push(Found { line: block.line, problem }) }
    for record in block.records {
      for problem in record_problems(site, block, record) {
        faults.push(Found { line: record.line, problem })
      }
    }
  }

  faults.sorted_by(fault => (fault.line, Int(fault.problem)))
}

fn expected_file_faults(site: Site) -> List<Text> {
  if site.blocks.any(block => block.name == "LOCA") { [] } else { ["file: it has no LOCA group"] }
}

// Returns none for a record that matches no borehole.
fn borehole_of(site: Site, record: Record) -> Text? {
  key = (try rule_for(site, "LOCA")).key
  if not records_of(site, "LOCA").any(borehole => agree(record, borehole, key)) { return none }
  key.map(heading => record.values[heading]).join(", ")
}

fn expected_row(rule: Rule, block: Block, record: Record, faults: [Found]) -> Text {
  cells = rule.shown.map(heading => {
    field = block.fields.first_where(field => field.heading == heading) else return "?"
    value = record.values.get(heading) else return "?"
    has_unit = field.unit != "" and field.code is not "DT" | "T"
    if value == "" { "-" } else if has_unit { "{value} {field.unit}" } else { "{value}" }
  })

  row = "{record.line} {cells.join(" ")}"
  if faults.any(fault => fault.line == record.line) { return "! {row} FAULTY" }
  fault =
    faults.first_where(fault => block.line <= fault.line < block.records[0].line) else return row
  "! {row} FAULTY HEADER, line {fault.line}"
}

// Returns no lines if the borehole has no rows in this group.
fn expected_table(site: Site, rule: Rule, borehole: Text?, faults: [Found]) -> List<Text> {
  var rows = List<(F64, Text)>()
  for block in site.blocks.filter(block => block.name == rule.name) {
    for record in block.records.filter(record => borehole_of(site, record) == borehole) {
      first = record.values.get(rule.shown.first() else "") else ""
      rows.push((first.to_float() else F64.infinity(), expected_row(rule, block, record, faults)))
    }
  }

  if rows.is_empty() { return [] }
  [rule.name, "Line {rule.shown.join(" ")}"] + rows.sorted_by(row => row.0).map(row => row.1)
}

fn expected_ungrouped(site: Site) -> List<Text> {
  site.blocks.filter(block => rule_for(site, block.name) is none).map(block => {
    match block.records {
      [only] => "! 1 row on line {only.line}"
      all => "! {all.size} rows on lines {all[0].line} to {all[all.size - 1].line}"
    }
  })
}

fn expected_summary(site: Site, faults: [Found], id: Str?) -> List<Text> {
  rules = site.rules.filter(rule => rule.name == "LOCA")
    + site.rules.filter(rule => rule.name != "LOCA" and not rule.shown.is_empty())
  ungrouped = expected_ungrouped(site)
  nothing = if ungrouped.is_empty() { "none" } else { `none found (see "Rows in no known group")` }
  var lines = List<Text>()
  for borehole in Set.of(records_of(site, "LOCA").filter_map(record => borehole_of(site, record))) {
    if id is some(wanted) and borehole != wanted { continue }
    lines.push("Borehole {borehole}")
    for rule in rules {
      rows = expected_table(site, rule, borehole, faults)
      lines.append(if rows.is_empty() { ["{rule.name}: {nothing}"] } else { rows })
    }
  }

  unmatched = rules.flat_map(rule => expected_table(site, rule, none, faults))
  if not unmatched.is_empty() { lines.append(["Rows that match no borehole"] + unmatched) }

  if not ungrouped.is_empty() { lines.append(["Rows in no known group"] + ungrouped) }
  lines
}

// The lines of the records in these groups that have the ID, if LOCA's key is one heading.
fn lines_with_id(site: Site, names: [Text], id: Str) -> List<Int> {
  some([heading]) = rule_for(site, "LOCA")?.key else return []
  names
    .flat_map(name => records_of(site, name))
    .filter(record => record.values.get(heading) == id)
    .map(record => record.line)
}

fn expected_listed(site: Site, faults: [Found], id: Str?) -> List<Found> {
  wanted = id else return faults
  hidden = records_of(site, "LOCA")
    .filter_map(record => borehole_of(site, record))
    .filter(other => other != wanted)
    .flat_map(other => lines_with_id(site, site.rules.map(rule => rule.name), other))
  faults.filter(fault => not hidden.has(fault.line))
}

fn read_fault(text: Str) -> Found? {
  number = (try text.strip_prefix("  line ")).cut(':').0
  problem = Problem.all.first_where(problem => text.contains(problem.words))
    else panic("the model knows no such fault: {text}")
  Found { line: try number.to_int(), problem }
}

fn with_single_spaces(line: Str) -> Text { line.words().list().join(" ") }

fn expect_report_matches(site: Site, id: Str? = none) {
  rules = dictionary.parse(site.dictionary())
  checked = validation.validate(site.file(), rules)
  if id is some(wanted) {
    is_refused = boreholes.refusal(checked.groups, rules, wanted) is not none
    expect is_refused == lines_with_id(site, ["LOCA"], wanted).is_empty()
    if is_refused { return }
  }

  printed = report.write(checked, rules, id)
  faults = expected_faults(site)
  listed = expected_listed(site, faults, id)

  found = printed.lines().filter_map(line => read_fault(line))
  expect found.map(fault => fault.line).is_sorted()
  expect found.sorted_by(fault => (fault.line, Int(fault.problem))) == listed

  of_file = expected_file_faults(site)
  total = of_file.size + faults.size
  rest =
    printed.lines().filter(line => line != "" and line != "Faults" and read_fault(line) is none)
  expect rest[..rest.size - 2].map(line => with_single_spaces(line))
    == (of_file + expected_summary(site, faults, id)).map(line => with_single_spaces(line))
  expect rest[rest.size - 1]
    == if total == 0 {
      "No faults found."
    } else if id is none {
      "{total.with_noun("fault")} found."
    } else {
      "{total.with_noun("fault")} found, {of_file.size + listed.size} listed."
    }
}

test "every fault and every cell matches the model, whatever the keys, columns and types" (
  seed: u64,
) {
  var rng = random.new(seed)
  for _ in 0..5 {
    expect_report_matches(sites.draw(edit rng, damage_rate: 0.0))
  }
}

test "a report matches the model when headers and rows are damaged too" (seed: u64) {
  var rng = random.new(seed)
  for _ in 0..5 {
    expect_report_matches(sites.draw(edit rng, damage_rate: 0.25))
  }
}

test "each borehole's report matches the model, and any other ID is refused" (seed: u64) {
  set_time_limit(120s)
  var rng = random.new(seed)
  for damage_rate in [0.0, 0.25] {
    site = sites.draw(edit rng, damage_rate)
    for id in ["A", "AA", "a", "", "A "] { expect_report_matches(site, id) }
  }
}
