// Splits a file's lines into blocks, one for each time that a group appears.
import ./lines { Line }

// The word that starts a line. These are in the order that a group must have them.
pub table Descriptor | word: Str {
  group              | "GROUP"
  headings           | "HEADING"
  units              | "UNIT"
  types              | "TYPE"
  row                | "DATA"
}

pub fn descriptor_of(line: Line) -> Descriptor? {
  claim every descriptor: Descriptor {
    (result == descriptor) == (line.fields[0] == descriptor.word)
  }

  Descriptor.all.first_where(descriptor => descriptor.word == line.fields[0])
}

// A block is a GROUP line, if there is one, and the lines that belong to it.
pub fn split_blocks(lines: [Line]) -> List<[Line]> {
  claim result.flat_map(block => block) == lines
  claim every block in result { is_block(block) }
  claim every index in 1..result.size {
    result[index].size > 0 and is_ended_by(result[index - 1], result[index][0])
  }

  var blocks = List<[Line]>(), start = 0
  while start < lines.size {
    invariant if blocks.size > 0 and start < lines.size {
      is_ended_by(blocks[blocks.size - 1], lines[start])
    }

    block = first_block(lines[start..])
    blocks.push(block)
    start += block.size
  }

  blocks
}

// Returns the lines of the first group. Once it has headings and a row, another HEADING line ends
// it as a GROUP line does, so that the rows under a damaged GROUP line aren't taken for more of its
// own.
fn first_block(lines: [Line]) -> [Line] {
  require lines.size > 0
  claim result.is_prefix_of(lines) and is_block(result)
  claim result.size == lines.size or is_ended_by(result, lines[result.size])

  var has_headings = false, has_rows = false
  for index, line in lines {
    invariant has_headings == has_line(lines[..index], "HEADING")
    invariant has_rows == has_data(lines[..index])

    descriptor = descriptor_of(line)
    if descriptor == :group and index > 0 or descriptor == :headings and has_headings and has_rows {
      return lines[..index]
    }

    if descriptor == :headings { has_headings = true }
    if descriptor is none | some(:row) { has_rows = true }
  }

  lines
}

pub fn first_line(block: [Line], wanted: Descriptor) -> read Line? {
  claim if result is some(line) {
    values_on(line) == fields_after(block, wanted.word)
  } else {
    fields_after(block, wanted.word).size == 0
  }

  block.first_where(line => descriptor_of(line) == wanted)
}

// The terms that the claims use.

pub spec fn word_on(line: Line) -> [u8] {
  if line.fields.size > 0 { line.fields[0] } else { "" }
}

pub spec fn values_on(line: Line) -> [Text] {
  if line.fields.size > 0 { line.fields[1..] } else { [] }
}

// A line of no known kind counts as data.
pub spec fn is_data(line: Line) -> Bool {
  word_on(line) is not "GROUP" | "HEADING" | "UNIT" | "TYPE"
}

pub spec fn has_line(block: [Line], word: Str) -> Bool {
  any line in block { word_on(line) == word }
}

// The other fields of the first line that starts with this word.
pub spec fn fields_after(block: [Line], word: Str) -> [Text] {
  index = block.find_where(line => word_on(line) == word) else return []
  values_on(block[index])
}

spec fn is_block(block: [Line]) -> Bool {
  block.size > 0 and every index in 1..block.size { not is_ended_by(block[..index], block[index]) }
}

spec fn is_ended_by(block: [Line], next: Line) -> Bool {
  word_on(next) == "GROUP"
    or word_on(next) == "HEADING" and has_line(block, "HEADING") and has_data(block)
}

spec fn has_data(block: [Line]) -> Bool {
  any line in block { is_data(line) }
}
