const loca = "group LOCA\n  key LOCA_ID\n"

fn mistake_in(text: Str) -> Text {
  _ = parse(text) catch mistake { return "{mistake.line}: {mistake.message}" }
  "none"
}

test "an entry has its parent and key, and may come before that parent" {
  entries = parse("group GEOL\n  parent LOCA\n  key LOCA_ID GEOL_TOP\n\n" + loca).entries
  expect entries["GEOL"].parent == "LOCA" and entries["GEOL"].key == ["LOCA_ID", "GEOL_TOP"]
  expect entries["LOCA"].parent is none
}

test "comments, tabs, CR LF and a byte-order mark are allowed" {
  entries = parse("\u{FEFF}# Site 4\r\ngroup LOCA # holes\r\n\tkey\tLOCA_ID\r\n").entries
  expect entries["LOCA"].key == ["LOCA_ID"]
}

test "a malformed line is refused" {
  expect mistake_in("key LOCA_ID") == "1: expected `group` and a name"
  expect mistake_in(each("group", "group loca", "group LOCA GEOL"))
    == "1: expected one group name, of 1 to 4 capital letters or digits"
  expect mistake_in("group LOCA\nkey") == "2: expected the headings of the key"
  expect mistake_in("group LOCA\nkey A, B")
    == "2: `A,` isn't 1 to 9 capital letters, digits or underscores"
  expect mistake_in(loca + "keys A").starts_with("3: `keys` isn't group, ")
}

test "nothing may be given twice" {
  expect mistake_in(loca + loca) == "3: group LOCA is repeated"
  expect mistake_in(loca + "key LOCA_GL") == "3: the group already has a key"
  expect mistake_in(loca + "parent A\nparent B") == "4: the group already has a parent"
  expect mistake_in("group LOCA\nkey A A") == "2: the key repeats a heading"
}

test "every group needs a key" { expect mistake_in("group LOCA") == "1: LOCA has no key" }

test "a parent has to be another group that leads to no cycle" {
  expect mistake_in(loca + "parent PROJ") == "1: LOCA's parent PROJ isn't in the dictionary"
  expect mistake_in(loca + "parent LOCA") == "1: LOCA descends from itself"
  expect mistake_in(loca + "parent A\ngroup A\nkey K\nparent B\ngroup B\nkey K\nparent A")
    == "4: A descends from itself"
}
