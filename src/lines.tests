import server/scenarios { CommandResult }
import ./fixtures { geol_entry, loca_entry }
import ./helpers { ags }
import ./runs { expect_run, not_checked }

fn line_faults(file: [u8]) -> List<Text> {
  var found = List<Fault>()
  _ = read(file, edit found)
  found.map(fault => fault.describe())
}

fn fields_of(file: [u8]) -> List<Text> {
  var found = List<Fault>()
  read(file, edit found)[0].fields
}

table Piece | text: Str {
  letter    | "a"
  comma     | ","
  quote     | `"`
  space     | " "
}

test "quoted fields read back as they were written" (first: List<Piece>, more: List<List<Piece>>) {
  values = ([first] + more).map(pieces => pieces.map(piece => piece.text).join(""))
  line = values.map(value => "\"{value.replace(`"`, `""`)}\"").join(",") + "\r\n"
  expect fields_of(line) == values
  expect line_faults(line).is_empty()
}

test "a line with no fault is just what its fields would be written as" (pieces: List<Piece>) {
  line = "\"{pieces.map(piece => piece.text).join("")}\"\r\n"
  rewritten = fields_of(line).map(value => "\"{value.replace(`"`, `""`)}\"").join(",") + "\r\n"
  expect line_faults(line).is_empty() == (rewritten == line)
}

test "a misquoted line is reported once, and its fields are recovered" {
  expect line_faults("DATA,BH1\r\n") == ["line 1: field 1 isn't in double quotes"]
  expect fields_of("DATA,BH1") == ["DATA", "BH1"]
  expect line_faults("\"DATA\",\r\n") == ["line 1: field 2 isn't in double quotes"]
  expect line_faults("\"DATA\",\"BH1\r\n") == ["line 1: field 2 has no closing quote"]
  expect fields_of(`"DATA","BH1`) == ["DATA", "BH1"]
  expect line_faults(`"DATA","6" casing","x"` + "\r\n")
    == ["line 1: field 2 has a quote that isn't doubled, or text after its closing quote"]
  expect fields_of(`"DATA","6" casing","x"`) == ["DATA", `6" casing`, "x"]
}

test "blank lines are skipped, but counted" {
  var found = List<Fault>()
  expect read("\r\n\"a\"\r\n  \r\n\"b\"\r\n", edit found).map(line => line.number) == [2, 4]
  expect found.is_empty()
}

test "LF throughout is one fault, and any other wrong ending is a fault on its line" {
  cut_short = "line 3: the line has no CR LF at its end, so the file may be cut short"
  expect line_faults("\"a\"\r\n\"b\"\n\"c\"")
    == ["line 2: the line ends with LF, and not CR LF", cut_short]
  expect line_faults("\"a\"\n\"b\"\n") == ["file: its lines end with LF, and not CR LF"]
  expect line_faults("\"a\"\n\"b\"\n\"c\"")
    == ["file: its lines end with LF, and not CR LF", cut_short]
  expect line_faults("").is_empty()
}

test "a byte-order mark is reported and skipped" {
  file = concat([[0xEF, 0xBB, 0xBF], "\"GROUP\"\r\n"])
  expect line_faults(file) == ["file: it starts with a byte-order mark"]
  expect fields_of(file) == ["GROUP"]
}

test "rows with bad quotes or endings are still read, and are marked" with scenarios {
  start = """
    GROUP|LOCA
    HEADING|LOCA_ID|LOCA_FDEP
    UNIT||m
    TYPE|ID|2DP
    DATA|BH1|9.00

    GROUP|GEOL
    HEADING|LOCA_ID|GEOL_DESC|GEOL_TOP
    UNIT|||m
    TYPE|ID|X|2DP
    """
  file = concat([
    "\u{FEFF}",
    ags(start),
    `"DATA","BH1","6"" FILL, wet","0.00"` + "\r\n",
    `"DATA","BH1","6" FILL","1.00"` + "\r\n",
    `"DATA","BH1",CLAY,"2.00"` + "\r\n",
    `"DATA","BH1","SAND","3.00"` + "\n",
    `"DATA","BH1","CHALK","4.0`,
  ])
  stdout = """
    Faults
      file: it starts with a byte-order mark
      line 12: field 3 has a quote that isn't doubled, or text after its closing quote
      line 13: field 3 isn't in double quotes
      line 14: the line ends with LF, and not CR LF
      line 15: the line has no CR LF at its end, so the file may be cut short
      line 15: field 4 has no closing quote
      line 15: GEOL_TOP "4.0" isn't a number with 2 decimal places

    Borehole BH1
      Location
        Line  Depth
           5  9.00 m
      Soil layers
        Line  Top     Soil
          11  0.00 m  6" FILL, wet
    !     12  1.00 m  6" FILL       FAULTY
    !     13  2.00 m  CLAY          FAULTY
    !     14  3.00 m  SAND          FAULTY
    !     15  4.0 m   CHALK         FAULTY

    {not_checked}
    7 faults found.

    """
  expect_run(file, "", CommandResult { exit_code: 1, stdout }, loca_entry + geol_entry)
}

test "only printable ASCII and tabs are allowed" {
  expect line_faults("\"a\tb\"\r\n").is_empty()
  expect line_faults("\"20°\"\r\n") == ["line 1: character 4 isn't ASCII"]
  expect line_faults("\"a\rb\"\r\n") == ["line 1: character 3 is a control character"]
}

test "bytes that aren't UTF-8 stay different from each other" {
  expect fields_of(['"', 0xE8, '"', ',', '"', 0xE9, '"']) == ["è", "é"]
}

test "a stray byte doesn't garble a borehole's name" with scenarios {
  file = """
    GROUP|LOCA
    HEADING|LOCA_ID|LOCA_FDEP|LOCA_REM
    UNIT||m|
    TYPE|ID|2DP|X
    DATA|BHÅ|6.50|Inclined at 5°
    """
  stdout = """
    Faults
      line 5: character 11 isn't ASCII

    Borehole BHÅ
      Location
        Line  Depth
    !      5  6.50 m  FAULTY
      Soil layers: none
      Samples: none

    {not_checked}
    1 fault found.

    """
  expect_run(ags(file).bytes.replace("°", [0xB0]), "", CommandResult { exit_code: 1, stdout })
}

// Values are built from these. Side by side, some of the broken ones make a whole character.
const fragments: List<List<u8>> = [
  ['A'],
  [','],
  ['"'],
  [0xC3, 0x85],              // Å in UTF-8
  [0xC5],                    // Å in Latin-1
  [0xB0],                    // ° in Latin-1
  [0xC3],                    // the start of a character
  [0xE2, 0x82, 0xAC],        // €
  [0xE2, 0x82],              // € cut short
  [0xF0, 0x9F, 0xAA, 0xA8],  // a character of four bytes
  [0xF0, 0x9F, 0xAA],        // the same, cut short
  [0xEF, 0xBB, 0xBF],        // a byte-order mark
  [0xC0, 0xA2],              // a quote in too many bytes
  [0xED, 0xA0, 0x80],        // a surrogate
  [0xF4, 0x90, 0x80, 0x80],  // past the last character
  [0xFF],
]

fn value_from(picks: [u8]) -> List<u8> {
  picks.flat_map(pick => fragments[Int(pick) % fragments.size])
}

fn quoted(value: [u8]) -> List<u8> { concat([`"`, value.replace(`"`, `""`), `"`]) }

// Takes the longest start that's valid UTF-8, or else one byte as Latin-1, and goes on from there.
fn expected_reading(value: [u8]) -> Text {
  if value.is_empty() { return "" }
  for size in reverse 1..=value.size {
    if value[..size].utf8() is some(text) { return text + expected_reading(value[size..]) }
  }

  Text.from_latin1(value[..1]) + expected_reading(value[1..])
}

test "valid UTF-8 reads as UTF-8 wherever it is, and any other byte as Latin-1" {
  for first in fragments {
    for second in fragments {
      for third in fragments {
        value = first + second + third
        expect fields_of(quoted(value)) == [expected_reading(value)]
        expect line_faults(concat([quoted(value), "\r\n"])).is_empty() == value.is_ascii()
      }
    }
  }
}

test "a value reads as it would alone, whatever bytes the others have" (
  picks: List<(List<u8>, List<u8>)>,
) {
  rows = picks.map(((left, right)) => (quoted(value_from(left)), quoted(value_from(right))))
  file = rows.flat_map(((left, right)) => concat([left, ",", right, "\r\n"]))
  var found = List<Fault>()
  expect read(file, edit found).map(line => line.fields)
    == rows.map(((left, right)) => fields_of(left) + fields_of(right))
}

test "every short line has a fault unless it's exactly what its fields would be written as" {
  var texts: List<Text> = [""]
  for _ in 0..6 {
    texts = texts.flat_map(text => Piece.all.map(piece => text + piece.text))
    for text in texts.filter(text => not text.is_blank()) {
      rewritten = fields_of(text).map(value => "\"{value.replace(`"`, `""`)}\"").join(",")
      expect line_faults(text + "\r\n").is_empty() == (rewritten == text)
    }
  }
}
