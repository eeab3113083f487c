// Reads the engineer's dictionary, which has an entry like this for each group:
//
//     group GEOL
//       parent LOCA
//       key LOCA_ID GEOL_TOP GEOL_BASE
import ./groups { is_group_name, is_heading_name }

// `line` is that of the entry's `group` setting.
pub data Entry { line: Int, parent: Text? = none, key: List<Text> = [] }

// Every entry has a key, and a parent that's in the dictionary if it has one.
pub type Dictionary { pub readonly entries: Map<Text, Entry> }

pub data Mistake { line: Int, message: Text }

pub fn parse(text: Str) -> Dictionary {
  var entries = Map<Text, Entry>()
  for index, written in text.trim_prefix("\u{FEFF}").lines() {
    line = index + 1
    words = written.cut('#').0.words().list()
    setting = words.first() else continue
    if setting == "group" {
      name = group_name(words[1..], line)
      if entries.has(name) { fail Mistake { line, message: "group {name} is repeated" } }
      entries[name] = Entry { line }
    } else if entries.is_empty() {
      fail Mistake { line, message: "expected `group` and a name" }
    } else {
      entries.value_at(entries.size - 1).set(setting, words[1..], line)
    }
  }

  for name, entry in entries { check_entry(entries, name, entry) }
  Dictionary { entries }
}

fn Entry.set(edit self, setting: Str, words: [Str], line: Int) {
  match setting {
    "parent" if @parent is none => @parent = group_name(words, line)
    "key" if @key.is_empty() => @key = key_fields(words, line)
    "parent" | "key" => fail Mistake { line, message: "the group already has a {setting}" }
    else => fail Mistake { line, message: "`{setting}` isn't group, parent or key" }
  }
}

fn group_name(words: [Str], line: Int) -> Text {
  if words is [name] and is_group_name(name) { return name }
  fail Mistake { line, message: "expected one group name, of 1 to 4 capital letters or digits" }
}

fn heading_name(word: Str, line: Int) -> Text {
  if is_heading_name(word) { return word }
  fail Mistake { line, message: "`{word}` isn't 1 to 9 capital letters, digits or underscores" }
}

fn key_fields(words: [Str], line: Int) -> List<Text> {
  if words.is_empty() {
    fail Mistake { line, message: "expected the headings of the key" }
  }

  key = words.map(word => heading_name(word, line))
  if Set.of(key).size < key.size { fail Mistake { line, message: "the key repeats a heading" } }
  key
}

fn check_entry(entries: Map<Text, Entry>, name: Str, entry: Entry) {
  line = entry.line
  if entry.key.is_empty() { fail Mistake { line, message: "{name} has no key" } }
  parent = entry.parent else return
  if not entries.has(parent) {
    fail Mistake { line, message: "{name}'s parent {parent} isn't in the dictionary" }
  }

  if is_own_ancestor(entries, name) {
    fail Mistake { line, message: "{name} descends from itself" }
  }
}

// Rows in such a cycle could vouch for each other, or for themselves.
fn is_own_ancestor(entries: Map<Text, Entry>, name: Str) -> Bool {
  var ancestor = name
  for _ in 0..entries.size {
    ancestor = entries.get(ancestor)?.parent else return false
    if ancestor == name { return true }
  }

  false
}
