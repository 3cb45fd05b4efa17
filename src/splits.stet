// Where a row's cells are, in terms that suit a proof about the positions of its bytes.
// `is_the_part` ties them to the parts that `split` would yield.

// The column that the byte at this offset is in, which is how many separators are before it.
pub spec fn column_at(text: [u8], separator: u8, at: Int) -> Int {
  claim 0 <= result <= max(at, 0)

  if at <= 0 {
    0
  } else {
    column_at(text, separator, at - 1) + Int(text.get(at - 1) == separator)
  }
}

pub proof fn columns_grow(text: [u8], separator: u8, at: Int, later: Int) {
  require 0 <= at <= later
  claim column_at(text, separator, at) + Int(at < later and text.get(at) == separator)
    <= column_at(text, separator, later)
}

pub spec fn starts_cell(text: [u8], separator: u8, at: Int) -> Bool {
  at == 0 or text.get(at - 1) == separator
}

// Where a column's cell starts, in the first `size` bytes.
pub spec fn start_of(text: [u8], separator: u8, column: Int, size: Int) -> Int {
  claim 0 <= result <= max(size, 0)
  claim if 0 <= column <= column_at(text, separator, size) {
    starts_cell(text, separator, result) and column_at(text, separator, result) == column
  }

  if size <= 0 { return 0 }
  if column_at(text, separator, size - 1) < column {
    size
  } else {
    start_of(text, separator, column, size - 1)
  }
}

pub proof fn counts_parts(text: [u8], separator: u8, size: Int) {
  require 0 <= size <= text.size
  decreases size
  claim text[..size].parts(separator).size == column_at(text, separator, size) + 1

  start = start_of(text, separator, column_at(text, separator, size), size)

  if start > 0 {
    prove text[..size] == text[..start - 1] + [separator] + text[start..size]
    counts_parts(text, separator, start - 1)
  }
}

// The bytes in start..end are a whole cell of the row that's in the first `size`.
pub proof fn is_the_part(text: [u8], separator: u8, size: Int, start: Int, end: Int) {
  require 0 <= start <= end <= size <= text.size, starts_cell(text, separator, start)
  require every at in start..end { text[at] != separator }
  require end == size or text[end] == separator
  claim text[..size].parts(separator).get(column_at(text, separator, start))
    == some(text[start..end])

  if start > 0 {
    prove text[..size] == text[..start - 1] + [separator] + text[start..size]
    counts_parts(text, separator, start - 1)
  }
}
