import ./dictionary as dictionaries
import ./helpers { ags }
import ./validation as validating

// No group is shown, and NOTE doesn't descend from LOCA.
const dictionary_text = """
  group LOCA
    key HOLE
  group SAMP
    parent LOCA
    key HOLE REF
  group LNMC
    parent SAMP
    key HOLE REF
  group NOTE
    key REF
  """

// Lines 1 to 6.
const loca = "GROUP|LOCA\nHEADING|HOLE\nUNIT|\nTYPE|ID\nDATA|BH1\nDATA|TP 1\n"

// Four lines. A row under it has a fault unless its REF is a whole number.
fn header(name: Str) -> Text { "GROUP|{name}\nHEADING|REF|HOLE\nUNIT||\nTYPE|0DP|ID\n" }

fn listed_lines(file: Str, id: Str) -> List<Int?> {
  rules = dictionaries.parse(dictionary_text)
  faults_of(validating.validate(file, rules), rules, id).map(fault => fault.line)
}

fn refusal_of(shorthand: Str, id: Str, text: Str = dictionary_text) -> Text? {
  rules = dictionaries.parse(text)
  refusal(validating.validate(ags(shorthand), rules).groups, rules, id)
}

test "a row's faults are left out only if it has another borehole's ID, as written" {
  rows = "DATA|a|BH1\nDATA|b|BH10\nDATA|c|bh1\nDATA|d|BH1 \nDATA|e|TP 1\nDATA|BH1|"
  file = ags(loca + header("SAMP") + rows)
  expect listed_lines(file, "BH1") == [11, 12, 12, 13, 13, 14, 14, 14, 16, 16]
  expect listed_lines(file, "TP 1") == [12, 12, 13, 13, 14, 14, 14, 15, 16, 16]
}

test "a lab test whose sample is missing has all its faults listed" {
  expect listed_lines(ags(loca + header("LNMC") + "DATA|a|BH1"), "BH1") == [11, 11]
}

test "a row is another borehole's in any group that the dictionary names, and in no other" {
  named = ags(loca + header("NOTE") + "DATA|a|BH1")
  expect listed_lines(named, "BH1") == [11]
  expect listed_lines(named, "TP 1") == []

  unknown = ags(loca + header(each("MISC", "")) + "DATA|a|BH1")
  expect listed_lines(unknown, each("BH1", "TP 1")) == [7, 11]
}

test "a damaged row is another borehole's only if its ID can still be read" {
  rows = "DATA|1|BH1|extra\nDATA|BH1\nDAT|2|BH1"
  file = ags(loca + header("SAMP") + rows) + "\"DATA\",3,BH1\r\n"
  expect listed_lines(file, "BH1") == [11, 12, 13, 14]
  expect listed_lines(file, "TP 1") == [12, 13]
}

test "a fault in a header or in the whole file is listed for every borehole" {
  file = ags(loca + header("SAMP").replace("0DP", "0D") + "DATA|1|BH1")
  expect listed_lines(file.replace("\r\n", "\n"), each("BH1", "TP 1")) == [none, 10]
}

test "a faulty LOCA row is another borehole, and so is one with an empty ID" {
  file = ags(loca + "DATA|BH2|extra\nDATA|\n" + header("SAMP") + "DATA|a|BH2\nDATA|b|")
  expect listed_lines(file, "BH1") == []
  expect listed_lines(file, "BH2") == [7, 13]
  expect listed_lines(file, "") == [14]
}

test "an ID is refused unless a LOCA row has it, as written" {
  file = loca + header("SAMP") + "DATA|1|BH7"
  expect refusal_of(file, each("BH1", "TP 1")) is none
  id = each("BH7", "bh1", "BH1 ", "BH", "TP1", "")
  expect refusal_of(file, id) == "no LOCA row has HOLE \"{id}\""
}

test "a faulty LOCA row still gives its ID, and so does an empty one" {
  expect refusal_of(loca + "DATA|BH1\nDATA|BH2|extra\nDATA|", each("BH1", "BH2", "")) is none
}

test "every ID is refused if LOCA's key has two headings" {
  expect refusal_of(
    header("LOCA") + "DATA|1|BH1",
    each("BH1", "BH1, 1"),
    "group LOCA\nkey HOLE REF",
  ) == "--borehole needs LOCA's key to be one heading, not HOLE REF"
}
