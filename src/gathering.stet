// Gathers a file's lines into groups, a block at a time.
part proofs/gathering

import ./block_checks { check_order, check_widths }
import ./blocks { descriptor_of, fields_after, is_data, split_blocks, values_on, word_on }
import ./faults { Fault, has_fault_at }
import ./groups {
  Group, Groups, Header, Row, are_rows_complete_or_faulty, do_all_have_rows,
  do_same_line_rows_agree, has_typed_values, is_faulty, rows_of,
}
import ./headers { is_header_of, name_on, read_header, read_name }
import ./lines { Line, are_in_order, are_misquotes_reported }

pub fn gather(lines: [Line], edit faults: List<Fault>) -> Groups {
  proved require are_misquotes_reported(lines, faults), are_in_order(lines)
  claim (old faults).is_prefix_of(faults)
  claim are_rows_complete_or_faulty(result, faults)
  claim do_same_line_rows_agree(result)
  claim lines.is_empty() or result.size > 0
  claim if faults.is_empty() { do_all_have_rows(result) }
  spec expected = split_blocks(lines)

  // A group has a row for each line of data in the blocks with its name, in order, and no others.
  claim every name: Text {
    lines_of(rows_of(result, name)) == data_lines(expected, name)
  }

  // A row has its line's values, and its own block's header.
  claim every _, group in result {
    every row in group.rows {
      any block in expected { is_row_of(row, block) }
    }
  }

  var groups: Groups = Map()
  blocks = split_blocks(lines)
  for index, block in blocks {
    invariant every later in blocks { are_misquotes_reported(later, faults) }
    invariant index == 0 or groups.size > 0
    invariant if faults.is_empty() { do_all_have_rows(groups) }
    invariant every name: Text {
      lines_of(rows_of(groups, name)) == data_lines(blocks[..index], name)
    }

    invariant every _, group in groups {
      every row in group.rows {
        any done in blocks { is_row_of(row, done) }
      }
    }

    add_block(edit groups, block, edit faults)
  }

  proof blocks_share_no_line(blocks)
  proof same_line_rows_agree(groups, blocks)
  groups
}

fn add_block(edit groups: Groups, block: [Line], edit faults: List<Fault>) {
  require block.size > 0
  proved require are_misquotes_reported(block, faults), are_rows_complete_or_faulty(groups, faults)
  claim (old faults).is_prefix_of(faults)
  claim are_rows_complete_or_faulty(groups, faults)
  claim groups.size > 0
  claim if faults.is_empty() and do_all_have_rows(old groups) { do_all_have_rows(groups) }
  claim every name: Text {
    lines_of(rows_of(groups, name))
      == lines_of(rows_of(old groups, name)) + data_lines_in(block, name)
  }

  claim every name, group in groups {
    every row in group.rows {
      is_row_of(row, block)
        or (old groups).get(name) is some(before)
          and any kept in before.rows { identical(kept, row) }
    }
  }

  name = read_name(block[0], edit faults)
  edit group = groups.get_or_insert(name, Group {})
  if not name.is_empty() and group.headers.first() is some(first) {
    message = "group {name} is repeated from line {first.line}"
    faults.push(Fault { line: block[0].number, message })
  }

  (header, rows) = read_block(block, edit faults)
  group.headers.push(header)

  // Appending to an empty list would hold a large group's rows twice.
  if group.rows.is_empty() { group.rows = rows } else { group.rows.append(rows) }
}

fn read_block(block: [Line], edit faults: List<Fault>) -> (Frozen<Header>, List<Row>) {
  require block.size > 0
  proved require are_misquotes_reported(block, faults)
  claim (old faults).is_prefix_of(faults)
  claim is_header_of(result.0, block)
  claim lines_of(result.1) == block.filter(line => is_data(line)).map(line => line.number)
  claim every row in result.1 { identical(row.header, result.0) and is_row_of(row, block) }
  claim if word_on(block[0]) == "GROUP" {
    every row in result.1 { is_faulty(row, faults) or has_typed_values(row) }
  }

  claim if word_on(block[0]) == "GROUP" and faults.is_empty() { result.1.size > 0 }

  check_order(block, edit faults)
  check_widths(block, edit faults)
  header = Frozen.of(read_header(block, edit faults))
  prove every line in block {
    if not is_data(line) { header.lines.has(line.number) }
  }

  prove are_misquotes_reported(block, faults)
  prove if word_on(block[0]) == "GROUP"
      and every line in header.lines { not has_fault_at(faults, line) } {
    fields_after(block, "TYPE").size == header.columns.size
  }

  (header, read_rows(block, header))
}

fn read_rows(block: [Line], header: Frozen<Header>) -> List<Row> {
  claim lines_of(result) == block.filter(line => is_data(line)).map(line => line.number)
  claim every row in result {
    row.header == header and any line in block { is_read_from(row, line) }
  }

  var rows = List<Row>()
  for line in block {
    match descriptor_of(line) {
      some(:row) => rows.push(Row { line: line.number, header, values: line.fields[1..] })
      // This may have been meant as a row, so the summary has to show that one is missing.
      none => rows.push(Row { line: line.number, header, values: [] })
      some(:group | :headings | :units | :types) => {}
    }
  }

  rows
}

// The terms that the claims use.

spec fn lines_of(rows: [Row]) -> [Int] { rows.map(row => row.line) }

spec fn data_lines(blocks: [[Line]], name: [u8]) -> [Int] {
  last = blocks.last() else return []
  data_lines(blocks[..blocks.size - 1], name) + data_lines_in(last, name)
}

spec fn data_lines_in(block: [Line], name: [u8]) -> [Int] {
  if block.size == 0 or name_on(block[0]) != name { return [] }
  block.filter(line => is_data(line)).map(line => line.number)
}

spec fn is_row_of(row: Row, block: [Line]) -> Bool {
  is_header_of(row.header, block) and any line in block { is_read_from(row, line) }
}

spec fn is_read_from(row: Row, line: Line) -> Bool {
  is_data(line)
    and row.line == line.number
    and if word_on(line) == "DATA" { row.values == values_on(line) } else { row.values.size == 0 }
}
