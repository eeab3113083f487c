import ./helpers { data_rows, faults_in, header }

const rules = """
  group LOCA
    key ID
    depth END
  group GEOL
    parent LOCA
    key ID TOP BASE
    layers TOP BASE
  group BKFL
    parent LOCA
    key ID TOP
    layers TOP BASE
  group SAMP
    parent LOCA
    key ID TOP
    extent TOP BASE
  group LNMC
    parent SAMP
    key ID TOP SPEC
    extent SPEC
  """

// Each group has four lines of header, and no blank line follows it.
fn one_depth(name: Str, heading: Str, rows: Str) -> Text {
  header(name, "ID|{heading}", units: "|m", types: "ID|U") + data_rows(rows)
}

fn two_depths(name: Str, headings: Str, rows: Str) -> Text {
  header(name, "ID|{headings}", units: "|m|m", types: "ID|U|U") + data_rows(rows)
}

fn loca(rows: Str) -> Text { one_depth("LOCA", "END", rows) }
fn geol(rows: Str) -> Text { two_depths("GEOL", "TOP|BASE", rows) }
fn samp(rows: Str) -> Text { two_depths("SAMP", "TOP|BASE", rows) }
fn lnmc(rows: Str) -> Text { two_depths("LNMC", "TOP|SPEC", rows) }

test "a depth column has to be there, in m" {
  expect faults_in(each(one_depth("LOCA", "GL", "A|9"), loca("A|9").replace("|m", "|M")), rules)
    == ["line 1: the group has no column END in m"]
  expect faults_in(loca("A|9") + one_depth("BKFL", "TOP", "A|1"), rules)
    == ["line 6: the group has no column BASE in m"]
}

test "the rows under a header with a wrong unit aren't judged" {
  expect faults_in(loca("A|9") + samp("A|-1|2 A|3|2 A|30|31").replace("|m", "|ft"), rules)
    == ["line 6: the group has no column TOP in m", "line 6: the group has no column BASE in m"]
}

test "each header of a repeated group is judged by itself" {
  expect faults_in(loca("A|9") + samp("A|3|2").replace("m|m", "m|") + samp("A|5|4"), rules) == [
    "line 6: the group has no column BASE in m",
    "line 11: group SAMP is repeated from line 6",
    `line 15: BASE "4" is above TOP "5"`,
  ]
}

test "an extent's base column may be missing, and any of its depths or an end may be empty" {
  expect faults_in(loca("A|9") + one_depth("SAMP", "TOP", "A|1"), rules) == []
  expect faults_in(loca("A|9 B|") + samp("A|1| A||2 B||"), rules) == []
}

test "a depth has no sign or exponent, and a layer needs both of its own" {
  expect faults_in(loca("A|+9") + geol("A|-1.00|") + samp("A|5|1e0"), rules) == [
    `line 5: END "+9" isn't a depth`,
    `line 10: TOP "-1.00" isn't a depth`,
    `line 10: BASE "" isn't a depth`,
    `line 15: BASE "1e0" isn't a depth`,
  ]
}

test "a base may equal its top, but not be above it" {
  expect faults_in(loca("A|20") + samp("A|4.20|4.2 A|10|9.50"), rules)
    == [`line 11: BASE "9.50" is above TOP "10"`]
}

test "a row of the wrong width has no depths to judge" {
  expect faults_in(loca("A|9") + geol("A|-1 A|30|20|"), rules) == [
    "line 10: the line has 2 values for 3 headings",
    "line 11: the line has 4 values for 3 headings",
  ]
}

test "on one line, a depth's fault follows the others" {
  expect faults_in(loca("A|9") + samp("B|x|"), rules) == [
    `line 10: TOP "x" isn't a number`,
    `line 10: no parent: no LOCA row has ID "B"`,
    `line 10: TOP "x" isn't a depth`,
  ]
}

test "each depth is compared with its borehole's end, and then with its parent" {
  samples = samp("A|1.00|1.45 A|2.80|3.25 A|12.00|12.5").replace("|U", "|2DP")
  specimens = lnmc("A|1.00|11.10 A|1.00|0.90 A|2.80|2.90 A|1.10|2.00")
  expect faults_in(loca("A|3.00") + samples + specimens, rules) == [
    `line 11: BASE "3.25" is below the borehole's end, 3.00 m`,
    `line 12: BASE "12.5" isn't a number with 2 decimal places`,
    `line 12: TOP "12.00" is below the borehole's end, 3.00 m`,
    `line 12: BASE "12.5" is below the borehole's end, 3.00 m`,
    `line 17: SPEC "11.10" is below the borehole's end, 3.00 m`,
    `line 17: SPEC "11.10" is outside its parent, on line 10`,
    `line 18: SPEC "0.90" is outside its parent, on line 10`,
    `line 20: no parent: no SAMP row has ID "A", TOP "1.10"`,
  ]
}

test "a depth may be right at a limit, and an empty top or base sets none" {
  specimens = lnmc("A|1|1.0 A|1|1.450 A|1| A|9|11 A||0 A||3.1")
  expect faults_in(specimens + samp("A|1|1.45 A|9| A||3 A|12|12.0") + loca("A|12.00"), rules)
    == [`line 10: SPEC "3.1" is outside its parent, on line 17`]
}

test "an end is known only from a single LOCA row that isn't set aside" {
  boreholes = loca(each("A|5 A|8", "A|5 A|-8", "A|", "A|+5", "A|5|"))
  expect faults_in(boreholes + samp("A|30|31"), rules) == faults_in(boreholes, rules)
}

test "a parent sets limits only if it's the single match, and isn't set aside" {
  parents = loca("A|9") + samp(each("A|1|2 A|1|3", "A|1|2 A|1|0", "A|1|0", "A|1|2|"))
  expect faults_in(parents + lnmc("A|1|5"), rules) == faults_in(parents, rules)
}

test "a row is compared with its parent even if they match no borehole" {
  expect faults_in(loca("A|9") + samp("B|1|2") + lnmc("B|1|30"), rules) == [
    `line 10: no parent: no LOCA row has ID "B"`,
    `line 15: SPEC "30" is outside its parent, on line 10`,
  ]
}

test "layers that fill their borehole pass, in any order and however they're written" {
  expect faults_in(geol("A|4.20|12 A|0|.3 A|12.0|12.0 A|0.30|4.2") + loca("A|12.00 B|20.00"), rules)
    == []
}

test "an overlap comes before a gap, and gaps at the end are in the dictionary's order" {
  backfill = two_depths("BKFL", "TOP|BASE", "A|0.00|14.00")
  expect faults_in(loca("A|15.00") + backfill + geol("A|9.50|13.00 A|0.30|4.50 A|4.20|9.00"), rules)
    == [
      "line 5: gap: no GEOL row from 13.00 m to 15.00 m",
      "line 5: gap: no BKFL row from 14.00 m to 15.00 m",
      "line 15: gap: no GEOL row from 9.00 m to 9.50 m",
      "line 16: overlaps the layer on line 17",
      "line 16: gap: no GEOL row from 0 m to 0.30 m",
      "line 17: overlaps the layer on line 16",
    ]
}

test "a layer that overlaps several names the first in order, and leaves no gap between them" {
  expect faults_in(loca("A|10.00") + geol("A|5.00|6.00 A|2.00|3.00 A|0.00|10.00"), rules) == [
    "line 10: overlaps the layer on line 12",
    "line 11: overlaps the layer on line 12",
    "line 12: overlaps the layer on line 11",
  ]
}

test "a gap is found however thin it is" {
  expect faults_in(loca("A|2.00") + geol("A|0|1 A|1.000000000000000000001|2"), rules)
    == ["line 11: gap: no GEOL row from 1 m to 1.000000000000000000001 m"]
}

test "a layer with no thickness overlaps only one that it's inside" {
  expect faults_in(loca("A|4") + geol("A|0|2 A|2|4 A|2|2 A|2.0|2.0 A|0|0"), rules) == []
  expect faults_in(loca("A|4") + geol("A|0|4 A|0|0 A|2|2"), rules)
    == ["line 10: overlaps the layer on line 12", "line 12: overlaps the layer on line 10"]
}

test "a gap starts at the first in order of the deepest bases, as that's written" {
  expect faults_in(loca("A|5") + geol("A|2|2.00 A|1|2.0 A|0|0.00"), rules) == [
    "line 5: gap: no GEOL row from 2.0 m to 5 m",
    "line 11: gap: no GEOL row from 0.00 m to 1 m",
  ]
}

test "a row that's set aside hides its own borehole's gaps, but not its other faults" {
  start = loca("A|10 B|2") + geol(each("A|3|1", "A|-1|", "A|20"))
  expect faults_in(start + "DATA|A|5|14\nDATA|A|4|6\nDATA|B|1|2", rules)
      .filter(fault => not fault.starts_with("line 11"))
    == [
      `line 12: BASE "14" is below the borehole's end, 10 m`,
      "line 12: overlaps the layer on line 13",
      "line 13: overlaps the layer on line 12",
      "line 14: gap: no GEOL row from 0 m to 1 m",
    ]
}

test "layers that match no borehole aren't compared" {
  expect faults_in(loca("A|9") + geol("B|1|3 B|2|4"), rules)
    == [`line 10: no parent: no LOCA row has ID "B"`, `line 11: no parent: no LOCA row has ID "B"`]
}

test "a borehole with no known end still has gaps above its deepest base" {
  boreholes = loca(each("A|5 A|80", "A|", "A|-50"))
  expect faults_in(geol("A|0.50|40") + boreholes, rules)
    == ["line 5: gap: no GEOL row from 0 m to 0.50 m"] + faults_in(geol("A|0|1") + boreholes, rules)
}

test "layers overlap across the parts of a repeated group" {
  expect faults_in(geol("A|1|3") + loca("A|3") + geol("A|0|2"), rules) == [
    "line 5: overlaps the layer on line 15",
    "line 11: group GEOL is repeated from line 1",
    "line 15: overlaps the layer on line 5",
  ]
}
