// Why the cells that are found in blocks are the parts between the row's separators.
part of cells

spec fn is_stop(byte: u8) -> Bool { byte == '\n' or byte == '\r' or byte == stopper }

// The block has the separators in its 64 bytes that come before `end`.
spec fn is_block(block: Block, text: [u8], separator: u8, index: Int, end: Int) -> Bool {
  block.cells_before == column_at(text, separator, 64 * index) and every k in 0..64 {
    has_bit(block.separators, k) == (64 * index + k < end and text.get(64 * index + k) == separator)
  }
}

// The blocks have all the separators in a row of `count` cells.
pub spec fn Cells.is_split(self, text: [u8], separator: u8) -> Bool {
  @text_size < text.size
    and is_stop(text[@text_size])
    and (every at in 0..@text_size { not is_stop(text[at]) })
    and column_at(text, separator, @text_size) + 1 == @count
    and @blocks.size == @text_size / 64 + 1
    and every index, block in @blocks { is_block(block, text, separator, index, @text_size) }
}

spec fn Cells.is_blank_after(self, text: [u8], separator: u8, last_filled: Int) -> Bool {
  last_filled < max(@text_size, 1)
    and every at in last_filled + 1..@text_size { text.get(at) == separator }
}

proof fn block_is_counted(
  block: Block,
  text: [u8],
  separator: u8,
  index: Int,
  end: Int,
  size: Int,
) {
  require index >= 0, is_block(block, text, separator, index, end), 0 <= size <= 64
  require size == min(end - 64 * index, 64)
  claim every k in 0..65 {
    block.cells_before + rank(block.separators, k)
      == column_at(text, separator, 64 * index + min(k, size))
  }
}

// The separator that ends this column is at `at`, in any text that the blocks are right for.
spec fn Cells.is_separator(self, column: Int, at: Int) -> Bool {
  every text: List<u8> {
    every separator: u8 {
      if @is_split(text, separator) and column + 1 < @count {
        0 <= at < @text_size and text[at] == separator and column_at(text, separator, at) == column
      }
    }
  }
}

proof fn separator_is_found(cells: Cells, column: Size, index: Int, rest: u64) {
  require 0 <= index < cells.blocks.size

  spec block = cells.blocks[index]

  require is_rest(block.separators, rest, max(column - block.cells_before, 0))
  require (index == 0 and column < rank(block.separators, 64))
    or (block.cells_before <= column
      and (index + 1 == cells.blocks.size or column < cells.blocks[index + 1].cells_before))

  claim cells.is_separator(column, 64 * index + rest.trailing_zeros())

  at = 64 * index + rest.trailing_zeros()
  drop_lowest(block.separators, rest, max(column - block.cells_before, 0))
  prove every text: List<u8> {
    every separator: u8 {
      if cells.is_split(text, separator) and column + 1 < cells.count {
        0 <= at < cells.text_size
          and text[at] == separator
          and column_at(text, separator, at) == column
      }
    }
  } by {
    block_is_counted(
      block,
      text,
      separator,
      index,
      cells.text_size,
      min(cells.text_size - 64 * index, 64),
    )
    prove rest.trailing_zeros() < 64 and has_bit(block.separators, rest.trailing_zeros())
  }
}

proof fn is_between_separators(
  cells: Cells,
  text: List<u8>,
  separator: u8,
  column: Size,
  start: Int,
  end: Int,
) {
  require cells.is_split(text, separator), column < cells.count
  require if column == 0 { start == 0 } else { cells.is_separator(column - 1, start - 1) }
  require if column + 1 == cells.count {
    end == cells.text_size
  } else {
    cells.is_separator(column, end)
  }

  claim 0 <= start <= end <= cells.text_size
    and cells.parts(text, separator).get(column) == some(text[start..end])

  if end < start { columns_grow(text, separator, end, start - 1) }

  is_the_part(text, separator, cells.text_size, start, end)
}
