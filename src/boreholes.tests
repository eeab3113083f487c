import ./dictionary as dictionaries
import ./helpers { ags, check_file, header }

// No group is shown, and NOTE doesn't descend from LOCA.
const rules = """
  group LOCA
    key HOLE
  group SAMP
    parent LOCA
    key HOLE REF
  group LNMC
    parent SAMP
    key HOLE REF
  group NOTE
    key REF
  """

// Lines 1 to 6.
const loca = header("LOCA", "HOLE", types: "ID") + "DATA|BH1\nDATA|TP 1\n"

// A header under which a row has a fault unless its REF is a whole number.
fn numbered(name: Str) -> Text { header(name, "REF|HOLE", types: "0DP|ID") }

fn listed_lines(file: Str, id: Str) -> List<Int?> {
  listed_faults(check_file(file, rules), dictionaries.parse(rules), id).map(fault => fault.line)
}

fn refusal_of(shorthand: Str, id: Str, text: Str = rules) -> Text? {
  refusal(check_file(ags(shorthand), text).groups, dictionaries.parse(text), id)
}

test "a row's faults are hidden only if it has another borehole's ID, as written" {
  rows = "DATA|a|BH1\nDATA|b|BH10\nDATA|c|bh1\nDATA|d|BH1 \nDATA|e|TP 1\nDATA|BH1|"
  file = ags(loca + numbered("SAMP") + rows)
  expect listed_lines(file, "BH1") == [11, 12, 12, 13, 13, 14, 14, 14, 16, 16]
  expect listed_lines(file, "TP 1") == [12, 12, 13, 13, 14, 14, 14, 15, 16, 16]
}

test "a lab test whose sample is missing has all its faults listed" {
  expect listed_lines(ags(loca + numbered("LNMC") + "DATA|a|BH1"), "BH1") == [11, 11]
}

test "a row is another borehole's in any group that the dictionary names, and in no other" {
  named = ags(loca + numbered("NOTE") + "DATA|a|BH1")
  expect listed_lines(named, "BH1") == [11]
  expect listed_lines(named, "TP 1") == []

  unknown = ags(loca + numbered(each("MISC", "")) + "DATA|a|BH1")
  expect listed_lines(unknown, each("BH1", "TP 1")) == [7, 11]
}

test "a damaged row is another borehole's only if its ID can still be read" {
  rows = "DATA|1|BH1|extra\nDATA|BH1\nDAT|2|BH1"
  file = ags(loca + numbered("SAMP") + rows) + "\"DATA\",3,BH1\r\n"
  expect listed_lines(file, "BH1") == [11, 12, 13, 14]
  expect listed_lines(file, "TP 1") == [12, 13]
}

test "a fault in a header or in the whole file is listed for every borehole" {
  file = ags(loca + numbered("SAMP").replace("0DP", "0D") + "DATA|1|BH1")
  expect listed_lines(file.replace("\r\n", "\n"), each("BH1", "TP 1")) == [none, 10]
}

test "a faulty LOCA row is another borehole, and so is one with an empty ID" {
  file = ags(loca + "DATA|BH2|extra\nDATA|\n" + numbered("SAMP") + "DATA|a|BH2\nDATA|b|")
  expect listed_lines(file, "BH1") == []
  expect listed_lines(file, "BH2") == [7, 13]
  expect listed_lines(file, "") == [14]
}

test "an ID is refused unless a LOCA row has it, as written" {
  file = loca + numbered("SAMP") + "DATA|1|BH7"
  expect refusal_of(file, each("BH1", "TP 1")) is none
  id = each("BH7", "bh1", "BH1 ", "BH", "TP1", "")
  expect refusal_of(file, id) == "no LOCA row has HOLE \"{id}\""
}

test "a faulty LOCA row still gives its ID, and so does an empty one" {
  expect refusal_of(loca + "DATA|BH1\nDATA|BH2|extra\nDATA|", each("BH1", "BH2", "")) is none
}

test "every ID is refused if LOCA's key has two headings" {
  expect refusal_of(
    numbered("LOCA") + "DATA|1|BH1",
    each("BH1", "BH1, 1"),
    "group LOCA\nkey HOLE REF",
  ) == "--borehole needs LOCA's key to be one heading, not HOLE REF"
}
