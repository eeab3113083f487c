const loca = "group LOCA\n  key LOCA_ID\n"

fn mistake_in(text: Str) -> Text {
  _ = parse(text) catch mistake { return mistake.describe() }
  "none"
}

test "an entry has its parent and key, and may come before that parent" {
  entries = parse("group GEOL\n  parent LOCA\n  key LOCA_ID GEOL_TOP\n\n" + loca).entries
  expect entries["GEOL"].parent == "LOCA" and entries["GEOL"].key == ["LOCA_ID", "GEOL_TOP"]
  expect entries["LOCA"].parent is none
}

test "comments, tabs, CR LF and a byte-order mark are allowed" {
  entries = parse("\u{FEFF}# Site 4\r\ngroup LOCA # holes\r\n\tkey\tLOCA_ID\r\n").entries
  expect entries["LOCA"].key == ["LOCA_ID"]
}

test "a malformed line is refused" {
  expect mistake_in("key LOCA_ID") == "line 1: expected `group` and a name"
  expect mistake_in(each("group", "group loca", "group LOCA GEOL"))
    == "line 1: expected one group name, of 1 to 4 capital letters or digits"
  expect mistake_in("group LOCA\nkey") == "line 2: expected the headings of the key"
  expect mistake_in("group LOCA\nkey A, B")
    == "line 2: `A,` isn't 1 to 9 capital letters, digits or underscores"
  expect mistake_in(loca + "keys A")
    == "line 3: `keys` isn't group, parent, key, title, show, depth, extent or layers"
  expect mistake_in(loca + "title") == "line 3: expected a title"
  expect mistake_in(loca + "show") == "line 3: expected a heading to show"
}

test "nothing may be given twice" {
  expect mistake_in(loca + loca) == "line 3: group LOCA is repeated"
  expect mistake_in(loca + "key LOCA_GL") == "line 3: the group already has a key"
  expect mistake_in(loca + "parent A\nparent B") == "line 4: the group already has a parent"
  expect mistake_in(loca + "parent PROJ\nparent B") == "line 4: the group already has a parent"
  expect mistake_in(loca + "title A\ntitle B") == "line 4: the group already has a title"
  expect mistake_in("group LOCA\nkey A A") == "line 2: the key repeats a heading"
}

test "every group needs a key" { expect mistake_in("group LOCA") == "line 1: LOCA has no key" }

test "a parent has to be another group that leads to no cycle" {
  expect mistake_in(loca + "parent SITE") == "line 1: LOCA's parent SITE isn't in the dictionary"
  expect mistake_in(loca + "group NOTE\nkey K\nparent PROJ")
    == "line 3: NOTE's parent PROJ isn't in the dictionary"
  expect mistake_in(loca + "parent LOCA") == "line 1: LOCA descends from itself"
  expect mistake_in(loca + "parent A\ngroup A\nkey K\nparent B\ngroup B\nkey K\nparent A")
    == "line 4: A descends from itself"
}

test "under LOCA, `parent PROJ` is the same as no parent" {
  rest = each("", "group PROJ\nkey PROJ_ID", "group PROJ\nparent LOCA\nkey PROJ_ID")
  expect parse("{loca}parent PROJ\n{rest}") == parse("{loca}\n{rest}")
}

test "a column is shown under its label, or else its heading" {
  entry =
    parse(loca + "title Hole details\nshow LOCA_FDEP Final depth\nshow LOCA_GL").entries["LOCA"]
  expect entry.title == "Hole details"
  expect entry.shown.map(column => "{column.heading}={column.label}")
    == ["LOCA_FDEP=Final depth", "LOCA_GL=LOCA_GL"]
}

test "the boreholes need an entry" {
  expect mistake_in(each("", "group PROJ\nkey PROJ_ID"))
    == "there's no group LOCA, for the boreholes"
}

test "a group is shown only if its rows are tied to a borehole" {
  expect mistake_in(loca + "group GEOL\nparent LOCA\nkey GEOL_TOP\nshow GEOL_TOP") == "none"
  expect mistake_in(loca + "group GEOL\nkey LOCA_ID\nshow GEOL_TOP")
    == "line 3: to show GEOL under a borehole, GEOL needs a parent whose key has LOCA_ID"
  expect mistake_in(loca + "group A\nparent B\nkey K\nshow K\ngroup B\nparent LOCA\nkey K")
    == "line 3: to show A under a borehole, A needs a parent whose key has LOCA_ID"
  expect mistake_in(loca + "group GEOL\nparent LOCA\nkey GEOL_TOP\ntitle Soil")
    == "line 3: GEOL has a title, but shows no columns"
}

test "a group isn't shown unless every link above it checks the borehole too" {
  shown = loca + "group LNMC\nparent SAMP\nkey K\nshow K\ngroup SAMP\nkey LOCA_ID SAMP_ID\n"
  refusal = "line 3: to show LNMC under a borehole, SAMP needs a parent whose key has LOCA_ID"
  expect mistake_in(shown + "parent LOCA") == "none"
  expect mistake_in(shown) == refusal
  expect mistake_in(shown + "parent BOX\ngroup BOX\nparent LOCA\nkey BOX_ID") == refusal
}

const geol = loca + "group GEOL\nparent LOCA\nkey LOCA_ID\n"

test "a group's depths are named by `depth`, `extent` or `layers`" {
  expect parse(loca).entries["LOCA"].depths is none
  expect parse(loca + "depth END").entries["LOCA"].depths
    == DepthSetting { line: 3, kind: :depth, top: none, base: "END" }
  expect parse(geol + "extent TOP").entries["GEOL"].depths
    == DepthSetting { line: 6, kind: :extent, top: "TOP", base: none }
  expect parse(geol + "extent TOP BASE").entries["GEOL"].depths
    == DepthSetting { line: 6, kind: :extent, top: "TOP", base: "BASE" }
  expect parse(geol + "layers TOP BASE").entries["GEOL"].depths
    == DepthSetting { line: 6, kind: :layers, top: "TOP", base: "BASE" }
}

test "a depth setting needs the right number of different headings" {
  expect mistake_in(loca + each("depth", "depth A B"))
    == "line 3: expected one heading, for the borehole's end"
  expect mistake_in(geol + each("extent", "extent A B C"))
    == "line 6: expected the heading of a top, and optionally of a base"
  expect mistake_in(geol + each("layers", "layers A", "layers A B C"))
    == "line 6: expected the headings of a top and a base"
  expect mistake_in(geol + each("extent a", "layers A a"))
    == "line 6: `a` isn't 1 to 9 capital letters, digits or underscores"
  expect mistake_in(geol + "extent A A") == "line 6: `extent` repeats a heading"
  expect mistake_in(geol + "layers A A") == "line 6: `layers` repeats a heading"
}

test "a group has at most one depth setting" {
  expect mistake_in(loca + "depth A\ndepth B") == "line 4: the group already has `depth`"
  expect mistake_in(geol + "layers A B\n" + each("extent A B", "layers C D", "depth A"))
    == "line 7: the group already has `layers`"
}

test "`depth` is for the boreholes, and the other two for the groups below them" {
  expect mistake_in(geol + "depth A") == "line 6: only LOCA can have `depth`"

  kind = each("extent", "layers")
  expect mistake_in("{loca}{kind} A B") == "line 3: LOCA can have `depth`, but not `{kind}`"

  tests = "{loca}group LNMC\nparent SAMP\nkey K\n{kind} A B\ngroup SAMP\n"
  refusal = "line 6: to check the depths of the group on line 3"
  expect mistake_in(tests + "key LOCA_ID\nparent LOCA") == "none"
  expect mistake_in(tests + "key LOCA_ID") == "{refusal}, SAMP needs a parent whose key has LOCA_ID"
  expect mistake_in(tests + "key K\nparent LOCA")
    == "{refusal}, LNMC needs a parent whose key has LOCA_ID"
}

type KeySize = Int where 1 <= it <= 20

// `parent` chooses among the groups above, so there's no cycle.
data Drawn { key_size: KeySize, parent: u8? }

test "each group keeps its own parent and its whole key" (drawn: List<Drawn>) {
  var text: Text = loca, names: List<Text> = ["LOCA"], expected = List<(Text?, List<Text>)>()
  for index, group in drawn {
    key = List.filled_by(group.key_size, field => "K{field}_{index}")
    parent = group.parent.map(choice => copy names[Int(choice) % names.size])
    text.add("group G{index}\nkey {key.join(" ")}\n")
    if parent is some(name) { text.add("parent {name}\n") }
    names.push("G{index}")
    expected.push((parent, key))
  }

  entries = parse(text).entries
  expect entries.keys() == names
  expect names[1..].map(name => (entries[name].parent, entries[name].key)) == expected
}
