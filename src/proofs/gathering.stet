// Why rows on the same line agree. A line is in one block, and so is read under one header.
part of gathering

spec fn is_each_line_in_one_place(blocks: [[Line]]) -> Bool {
  every i, block in blocks {
    every j, other in blocks {
      every m, a in block {
        every n, b in other {
          if a.number == b.number { i == j and m == n }
        }
      }
    }
  }
}

proof fn blocks_share_no_line(blocks: [[Line]]) {
  spec lines = blocks.flat_map(block => block)

  require are_in_order(lines)

  claim is_each_line_in_one_place(blocks)
  claim every block in blocks {
    every line in block {
      lines.size > 0 and line.number <= lines[lines.size - 1].number
    }
  }

  if blocks.size > 0 { blocks_share_no_line(blocks[..blocks.size - 1]) }
}

proof fn same_line_rows_agree(groups: Groups, blocks: [[Line]]) {
  require is_each_line_in_one_place(blocks)
  require every _, group in groups {
    every row in group.rows {
      any block in blocks { is_row_of(row, block) }
    }
  }

  claim do_same_line_rows_agree(groups)
}
