// Splits a file into lines, and each line into its quoted, comma-separated fields.
import ./faults { Fault, has_fault_at }

// If a line is misquoted, its fields are a best guess.
pub data Line { number: Int, fields: List<Text>, is_misquoted: Bool } where fields.size > 0

table Misquote | message: Str {
  unquoted     | "isn't in double quotes"
  unclosed     | "has no closing quote"
  stray_quote  | "has a quote that isn't doubled, or text after its closing quote"
}

// `rest` is what follows the field's comma, and is none for the last field of a line.
data Field { value: Text, misquote: Misquote?, rest: Str? }

// Returns the lines that aren't blank.
pub fn read(file: [u8], edit faults: List<Fault>) -> List<Line> {
  claim (old faults).is_prefix_of(faults)
  claim are_misquotes_reported(result, faults)
  claim are_in_order(result)

  text = decode(file, edit faults)
  check_line_endings(text, edit faults)
  number_lines(text.lines(), edit faults)
}

fn number_lines(texts: [Str], edit faults: List<Fault>) -> List<Line> {
  claim (old faults).is_prefix_of(faults)
  claim are_misquotes_reported(result, faults)
  claim are_in_order(result)

  // Damage to one line doesn't lose or renumber another, or put a fault on it.
  claim result.map(line => line.number)
    == range_list(0, texts.size)
      .filter(index => not texts[index].is_blank())
      .map(index => index + 1)
  claim every fault in faults[(old faults).size..] {
    fault.line is some(number)
      and 1 <= number <= texts.size
      and (not is_printable(texts[number - 1])
        or any line in result { line.number == number and line.is_misquoted })
  }

  claim every index, text in texts { is_printable(text) or has_fault_at(faults, index + 1) }

  var lines = List<Line>()
  for index, line in texts {
    number = index + 1
    check_characters(line, number, edit faults)
    if not line.is_blank() { lines.push(split_fields(line, number, edit faults)) }
  }

  lines
}

fn decode(file: [u8], edit faults: List<Fault>) -> Text {
  after_mark = file.strip_prefix([0xEF, 0xBB, 0xBF])
  if after_mark is not none {
    faults.push(Fault { line: none, message: "it starts with a byte-order mark" })
  }

  read_characters(after_mark else file)
}

// Only ASCII is allowed, but the rest has to be read too. A byte that isn't part of a UTF-8
// character is read as Latin-1, since replacing such bytes would make different keys match.
pub fn read_characters(bytes: [u8]) -> Text {
  claim if bytes.utf8() is some(text) { result == text }

  if bytes.utf8() is some(text) { return text }  // This is only for speed.

  var text = "", at = 0
  while at < bytes.size {
    (character, size) = bytes.decode_char(at) else (Char(bytes[at]), 1)
    text.push_char(character)
    at += size
  }

  text
}

// An editor changes every line ending at once, so LF throughout is one fault for the whole file.
// Any other wrong ending is a fault on its line, which may have been cut short.
fn check_line_endings(text: Str, edit faults: List<Fault>) {
  claim (old faults).is_prefix_of(faults)

  is_lf_throughout = text.has('\n') and not text.contains("\r\n")
  if is_lf_throughout {
    faults.push(Fault { line: none, message: "its lines end with LF, and not CR LF" })
  }

  for index, line in text.split_inclusive('\n') {
    if not line.ends_with("\n") {
      message = "the line has no CR LF at its end, so the file may be cut short"
      faults.push(Fault { line: index + 1, message })
    } else if not is_lf_throughout and not line.ends_with("\r\n") {
      faults.push(Fault { line: index + 1, message: "the line ends with LF, and not CR LF" })
    }
  }
}

fn check_characters(line: Str, number: Int, edit faults: List<Fault>) {
  claim (old faults).is_prefix_of(faults)
  claim faults.size == (old faults).size + if is_printable(line) { 0 } else { 1 }
  claim is_printable(line) or faults[faults.size - 1].line == number

  // Everything before the first such byte is ASCII, so its index is also its column.
  index = line.bytes.find_where(byte => byte is not ' '..='~' | '\t') else return
  problem = if line[index] < 128 { "is a control character" } else { "isn't ASCII" }
  faults.push(Fault { line: number, message: "character {index + 1} {problem}" })
}

// Reports only the line's first misquoted field, since the others often follow from it.
fn split_fields(line: Str, number: Int, edit faults: List<Fault>) -> Line {
  claim (old faults).is_prefix_of(faults)
  claim result.number == number
  claim result.is_misquoted == (faults.size > (old faults).size)
  claim every fault in faults[(old faults).size..] { fault.line == number }

  var fields = List<Text>(), is_misquoted = false, unread = line
  loop {
    Field { value, misquote, rest } = read_field(unread)
    fields.push(value)
    if misquote is some(problem) and not is_misquoted {
      is_misquoted = true
      faults.push(Fault { line: number, message: "field {fields.size} {problem.message}" })
    }

    unread = rest else return Line { number, fields, is_misquoted }
  }
}

// A quote closes a field only before a comma or the end of the line. That way a stray one, as in
// 6" casing, leaves the later fields in their columns.
fn read_field(text: Str) -> Field {
  var unread = text.strip_prefix(`"`) else {
    (bare, rest) = text.cut(',')
    return Field { value: bare, misquote: :unquoted, rest }
  }

  var value = "", misquote: Misquote? = none
  loop {
    (before, after) = unread.cut('"')
    value.add(before)
    unread = after else return Field { value, misquote: misquote else :unclosed, rest: none }
    if unread.is_empty() or unread.starts_with(",") {
      return Field { value, misquote, rest: unread.strip_prefix(",") }
    }

    value.push('"')
    if unread.strip_prefix(`"`) is some(later) { unread = later } else { misquote = :stray_quote }
  }
}

// The terms that the claims use.

pub spec fn are_misquotes_reported(lines: [Line], faults: [Fault]) -> Bool {
  every line in lines {
    if line.is_misquoted { has_fault_at(faults, line.number) }
  }
}

pub spec fn are_in_order(lines: [Line]) -> Bool {
  every j in 0..lines.size {
    every i in 0..j { lines[i].number < lines[j].number }
  }
}

spec fn is_printable(text: [u8]) -> Bool {
  every byte in text { byte == 9 or 32 <= byte <= 126 }
}
