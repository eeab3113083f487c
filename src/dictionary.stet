// Reads the engineer's dictionary, which has an entry like this for each group:
//
//     group GEOL
//       parent LOCA
//       key LOCA_ID GEOL_TOP GEOL_BASE
//       layers GEOL_TOP GEOL_BASE
//       title Soil layers
//       show GEOL_TOP Top
//       show GEOL_DESC Description
import ./groups { is_group_name, is_heading_name }

// The group that has a row for each borehole, in every AGS 4 file.
pub const borehole_group = "LOCA"

const project_group = "PROJ"

pub data SummaryColumn { heading: Text, label: Text }

pub table DepthKind | expected: Str {
  depth             | "one heading, for the borehole's end"
  extent            | "the heading of a top, and optionally of a base"
  layers            | "the headings of a top and a base"
}

// `top` and `base` are headings. A borehole has only a base, which is its end.
pub data DepthSetting { line: Int, kind: DepthKind, top: Text?, base: Text? }
  where (top is none) == (kind == :depth) and (base is not none or kind == :extent)

pub data Entry {
  line: Int,  // where its `group` setting is
  parent: Text? = none,
  key: List<Text> = [],
  title: Text? = none,
  shown: List<SummaryColumn> = [],
  depths: DepthSetting? = none,
}

pub type Dictionary { pub readonly entries: Map<Text, Entry> }
  claim @entries.has(borehole_group)

  // No check can ask a borehole to name its project.
  claim @entries[borehole_group].parent != "PROJ"

  claim every name, entry in @entries { is_usable(@entries, name, entry) }
  claim every name, entry in @entries {
    entry.shown.is_empty() or leads_to_boreholes(@entries, name, @entries.size)
  }

  claim every name, entry in @entries { are_depths_allowed(@entries, name, entry) }

// For the boreholes' group, or a name that the dictionary itself gives.
pub fn Dictionary.entry(self, name: Str) -> read Entry {
  from self
  require @entries.has(name)

  @entries[name]
}

pub data Mistake { line: Int?, message: Text }

pub fn Mistake.describe(self) -> Text {
  if @line is some(line) { "line {line}: {@message}" } else { @message }
}

pub fn parse(text: Str) -> Dictionary {
  claim terminates

  var entries = Map<Text, Entry>()
  for index, written in text.trim_prefix("\u{FEFF}").lines() {
    line = index + 1
    words = written.cut('#').0.words().list()
    setting = words.first() else continue
    if setting == "group" {
      name = group_name(words[1..], line)
      if entries.has(name) { fail Mistake { line, message: "group {name} is repeated" } }
      entries[name] = Entry { line }
    } else if entries.is_empty() {
      fail Mistake { line, message: "expected `group` and a name" }
    } else {
      entries.value_at(entries.size - 1).set(setting, words[1..], line)
    }
  }

  edit boreholes = entries.get(borehole_group) else fail Mistake {
    line: none,
    message: "there's no group {borehole_group}, for the boreholes",
  }

  // The standard dictionary has this link, but a file holds one project, which no borehole names.
  if boreholes.parent == project_group { boreholes.parent = none }

  for name, entry in entries { check_entry(entries, name, entry) }
  for name, entry in entries { check_summary(entries, name, entry) }
  for name, entry in entries { check_depths(entries, name, entry) }
  Dictionary { entries }
}

fn Entry.set(edit self, setting: Str, words: [Str], line: Int) {
  match setting {
    "parent" if @parent is none => @parent = group_name(words, line)
    "key" if @key.is_empty() => @key = key_fields(words, line)
    "title" if @title is none => @title = title_of(words, line)
    "show" => @shown.push(summary_column(words, line))
    "depth" => @set_depths(:depth, words, line)
    "extent" => @set_depths(:extent, words, line)
    "layers" => @set_depths(:layers, words, line)
    "parent" | "key" | "title" => fail Mistake {
      line,
      message: "the group already has a {setting}",
    }
    else => fail Mistake {
      line,
      message: "`{setting}` isn't group, parent, key, title, show, depth, extent or layers",
    }
  }
}

fn Entry.set_depths(edit self, kind: DepthKind, words: [Str], line: Int) {
  if @depths is some(earlier) {
    fail Mistake { line, message: "the group already has `{earlier.kind.name}`" }
  }

  has_right_count = match kind {
    :depth => words.size == 1
    :extent => words.size is 1 | 2
    :layers => words.size == 2
  }

  if not has_right_count { fail Mistake { line, message: "expected {kind.expected}" } }
  first = heading_name(words[0], line)
  second = words.get(1).map(word => heading_name(word, line))
  if second == first {
    fail Mistake { line, message: "`{kind.name}` repeats a heading" }
  }

  @depths = match kind {
    :depth => DepthSetting { line, kind, top: none, base: first }
    :extent | :layers => DepthSetting { line, kind, top: first, base: second }
  }
}

fn group_name(words: [Str], line: Int) -> Text {
  if words is [name] and is_group_name(name) { return name }
  fail Mistake { line, message: "expected one group name, of 1 to 4 capital letters or digits" }
}

fn heading_name(word: Str, line: Int) -> Text {
  if is_heading_name(word) { return word }
  fail Mistake { line, message: "`{word}` isn't 1 to 9 capital letters, digits or underscores" }
}

fn key_fields(words: [Str], line: Int) -> List<Text> {
  if words.is_empty() {
    fail Mistake { line, message: "expected the headings of the key" }
  }

  key = words.map(word => heading_name(word, line))
  if Set.of(key).size < key.size { fail Mistake { line, message: "the key repeats a heading" } }
  key
}

fn title_of(words: [Str], line: Int) -> Text {
  if words.is_empty() { fail Mistake { line, message: "expected a title" } }
  words.join(" ")
}

fn summary_column(words: [Str], line: Int) -> SummaryColumn {
  first = words.first() else fail Mistake { line, message: "expected a heading to show" }
  heading = heading_name(first, line)
  SummaryColumn { heading, label: if words.size > 1 { words[1..].join(" ") } else { heading } }
}

fn check_entry(entries: Map<Text, Entry>, name: Str, entry: Entry) {
  claim if succeeds { is_usable(entries, name, entry) }

  line = entry.line
  if entry.key.is_empty() { fail Mistake { line, message: "{name} has no key" } }
  parent = entry.parent else return
  if not entries.has(parent) {
    fail Mistake { line, message: "{name}'s parent {parent} isn't in the dictionary" }
  }

  if parent == name or is_own_ancestor(entries, name) {
    fail Mistake { line, message: "{name} descends from itself" }
  }
}

fn is_own_ancestor(entries: Map<Text, Entry>, name: Str) -> Bool {
  claim result == descends_from(entries, name, name, entries.size)

  var ancestor = name
  for done in 0..entries.size {
    invariant descends_from(entries, name, name, entries.size)
      == descends_from(entries, ancestor, name, entries.size - done)

    ancestor = entries.get(ancestor)?.parent else return false
    if ancestor == name { return true }
  }

  false
}

fn check_summary(entries: Map<Text, Entry>, name: Str, entry: Entry) {
  require entries.has(borehole_group)
  claim if succeeds {
    entry.shown.is_empty() or leads_to_boreholes(entries, name, entries.size)
  }

  if name == borehole_group { return }
  line = entry.line
  if entry.shown.is_empty() {
    if entry.title is none { return }
    fail Mistake { line, message: "{name} has a title, but shows no columns" }
  }

  check_links(entries, name, line, "show {name} under a borehole")
}

fn check_depths(entries: Map<Text, Entry>, name: Str, entry: Entry) {
  require entries.has(borehole_group)
  claim if succeeds { are_depths_allowed(entries, name, entry) }

  DepthSetting { line, kind, .. } = entry.depths else return
  if name == borehole_group {
    if kind == :depth { return }
    fail Mistake { line, message: "{name} can have `depth`, but not `{kind.name}`" }
  }

  if kind == :depth {
    fail Mistake { line, message: "only {borehole_group} can have `depth`" }
  }

  check_links(entries, name, line, "check the depths of the group on line {entry.line}")
}

// A row is placed by the borehole's key fields, so each link from the row up to its borehole has to
// check them.
fn check_links(entries: Map<Text, Entry>, name: Str, line: Int, purpose: Str) {
  require entries.has(borehole_group), name != borehole_group
  claim if succeeds { leads_to_boreholes(entries, name, entries.size) }

  needed = entries[borehole_group].key
  var child = name
  for done in 0..entries.size {
    invariant leads_to_boreholes(entries, name, entries.size)
      == leads_to_boreholes(entries, child, entries.size - done)

    parent = entries.get(child)?.parent else break
    link = entries.get(parent) else break
    if not needed.all(heading => link.key.has(heading)) { break }
    if parent == borehole_group { return }
    child = parent
  }

  message = "to {purpose}, {child} needs a parent whose key has {needed.join(" ")}"
  fail Mistake { line, message }
}

// The terms that the claims use.

// With no key, every row would match every other. In a cycle, rows could vouch for each other, or
// for themselves.
spec fn is_usable(entries: Map<Text, Entry>, name: Str, entry: Entry) -> Bool {
  entry.key.size > 0
    and if entry.parent is some(parent) {
      entries.has(parent)
        and parent != name
        and not descends_from(entries, name, name, entries.size)
    }
}

spec fn are_depths_allowed(entries: Map<Text, Entry>, name: Str, entry: Entry) -> Bool {
  setting = entry.depths else return true
  (setting.kind == :depth) == (name == borehole_group)
    and leads_to_boreholes(entries, name, entries.size)
}

// The ancestor is at most this many links above the group.
spec fn descends_from(entries: Map<Text, Entry>, name: Str, ancestor: Str, links: Int) -> Bool {
  decreases links

  links > 0
    and entries.get(name)?.parent is some(parent)
    and (parent == ancestor or descends_from(entries, parent, ancestor, links - 1))
}

// The boreholes are at most this many links above the group, and each link checks their whole key.
pub spec fn leads_to_boreholes(entries: Map<Text, Entry>, name: Str, links: Int) -> Bool {
  decreases links

  if name == borehole_group { return true }
  links > 0
    and entries.get(name)?.parent is some(parent)
    and entries.has(parent)
    and entries.has(borehole_group)
    and (every heading in entries[borehole_group].key { entries[parent].key.has(heading) })
    and leads_to_boreholes(entries, parent, links - 1)
}
