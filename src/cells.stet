// Splits a simple row of CSV, and looks up its cells sixteen at a time. A simple row ends in LF or
// CR LF, and has no other CR and no quote.
//
// It finds the separators in each block of 64 bytes, copies the 16 bytes after each, and then works
// on the copies in vectors. So no branch depends on how long a cell is, or on what's in it.
import masks
import ./answer_tables {
  Hash, Key, Table, Tables, code_shift, each_byte, fold, home_slot, key_bits, word_count,
}
import ./bits { below_lowest_bit, highest_bit }
import ./form { Code, no_answer }
import ./ranks { count_is_rank, drop_lowest, is_rest, rank, rank_grows }
import ./splits { column_at, columns_grow, counts_parts, is_the_part, start_of, starts_cell }

part proofs/rows

const block_size = 64
const lanes = 16

// A row's text has to be followed by `stopper`, and then by any bytes up to this many in all.
pub const padding = block_size + 32
pub const stopper: u8 = '"'

// This many cells are copied from each block without counting them. Most blocks have fewer.
const usual_cells = 18

// How each column's cells are looked up. A large table is seldom in the cache, so its slot is only
// prefetched, and the cell is missed. By the time that it's looked for again, the slot has come.
pub type Columns { lanes: List<Hashes> = [], large: List<(Size, Hash)> = [] }

// The hashes of sixteen columns.
type Hashes {
  multipliers: [u32; lanes] = [0; lanes],
  shifts: [u32; lanes] = [0; lanes],
  first_slots: [u32; lanes] = [0; lanes],
}

// `table_of` says which table each column has, if it has one.
pub fn Columns.new(tables: [Table], table_of: [Size?]) -> Columns {
  var columns = Columns { lanes: List.filled(table_of.size.ceil_div(lanes), Hashes {}) }
  for column, position in table_of {
    table = tables[position else continue]
    if table.is_large {
      columns.large.push((column, table.hash))
      continue
    }

    edit hashes = columns.lanes[column / lanes]
    hashes.multipliers[column % lanes] = table.hash.multiplier
    hashes.shifts[column % lanes] = table.hash.shift
    hashes.first_slots[column % lanes] = table.hash.first_slot
  }

  columns
}

// `cells_before` counts the separators in the row's earlier blocks.
type Block { separators: u64, cells_before: Int }

// The keys of sixteen cells, the words of their home slots, and a bit for each that's missed.
type Keys { lows: [u64; lanes], highs: [u64; lanes], words: [u16; lanes], missed: u16 = 0 }

// The latest row. A cell that isn't in its home slot is *missed*, and has no answer.
pub type Cells {
  pub readonly codes: List<Code>,
  pub readonly used: Size = 0,  // The cells from this one on are empty.
  pub readonly count: Size,
  text_size: Size = 0,
  blocks: List<Block> = [],
  starts: List<[u64; 2]>,  // The first 16 bytes of each cell.
  keys: List<Keys>,
}

pub fn Cells.new(count: Size) -> Cells {
  Cells {
    codes: List.filled(count.round_up(lanes), no_answer),
    count,
    starts: List.filled(count + 2 * block_size, [0, 0]),
    keys: List.filled(count.ceil_div(lanes), Keys {
      lows: [0; lanes],
      highs: [0; lanes],
      words: [0; lanes],
    }),
  }
}

// The latest row is the first `size` bytes of the text, and is one line.
pub spec fn Cells.is_row(self, text: [u8], size: Int) -> Bool {
  @text_size < size <= text.size
    and (text[@text_size..size] == "\n".bytes or text[@text_size..size] == "\r\n".bytes)
    and every byte in text[..@text_size] { not is_stop(byte) }
}

// The latest row's cells, given the same text as `read` was.
pub spec fn Cells.parts(self, text: [u8], separator: u8) -> [[u8]] {
  text[..min(@text_size, text.size)].parts(separator)
}

// Reads the row at the start of `text`, and returns its size with its line ending. Returns none if
// it isn't simple, is a blank line, or has the wrong number of cells.
pub simd fn Cells.read(edit self, text: [u8], tables: Tables, columns: Columns) -> Size? {
  claim if result is some(size) { @is_split(text, tables.separator) and @is_row(text, size) }

  last_filled = try @find_separators(text, tables.separator)
  ending = if text[@text_size] == '\r' { 2 } else { 1 }
  if @text_size == 0 or text[@text_size + ending - 1] != '\n' { return none }

  used_before = @used
  @copy_starts(text, tables.separator, last_filled)
  @make_keys(tables.separator, columns.lanes)
  for (column, hash) in columns.large {
    if column >= @used { break }
    tables.prefetch(hash, @key(column))
  }

  @look_up(tables.words[..word_count])
  for at in @used.round_up(lanes)..used_before by lanes { @codes[at..at + lanes].fill(no_answer) }
  @text_size + ending
}

// Scans as far as a line break or a quote. If that has the right number of cells, it returns the
// offset of the last byte that's in one, or 0 if they're all empty.
inline fn Cells.find_separators(edit self, text: [u8], separator: u8) -> Size? {
  claim if result is some(last_filled) {
    @is_split(text, separator) and @is_blank_after(text, separator, last_filled)
  }

  @blocks.clear()
  var at: Size = 0, cells_before = 0, filled_at: Size = 0, filled: u64 = 1
  loop {
    invariant at == 64 * @blocks.size
      and at <= text.size
      and cells_before == column_at(text, separator, at)
    invariant every done, block in @blocks { is_block(block, text, separator, done, at) }
    invariant every earlier in 0..at { not is_stop(text[earlier]) }
    invariant filled != 0 and filled_at + filled.bit_width() - 1 < max(at, 1)
    invariant every later in filled_at + filled.bit_width()..at { text[later] == separator }

    Scan { size, separators, others } = scan(text[at..at + block_size], separator)
    spec end = at + size
    @blocks.push(Block { separators, cells_before })
    proof block_is_counted(@blocks[@blocks.size - 1], text, separator, @blocks.size - 1, end, size)
    proof count_is_rank(separators)
    cells_before += separators.count_ones()
    proof if others != 0 { highest_bit(others) }
    filled_at = if others != 0 { at } else { filled_at }
    filled = if others != 0 { others } else { filled }
    if size < block_size {
      @text_size = at + size
      return if cells_before + 1 == @count { filled_at + filled.bit_width() - 1 } else { none }
    }

    at += block_size
  }
}

// A block's first `size` bytes are in the row, and each is either a separator or one of the others.
type Scan { size: Size, separators: u64, others: u64 }

inline fn scan(block: [u8], separator: u8) -> Scan {
  require block.size == block_size
  claim result.size == 64 or (result.size < 64 and is_stop(block[result.size]))
  claim every k in 0..64 {
    has_bit(result.separators, k) == (k < result.size and block[k] == separator)
      and has_bit(result.others, k) == (k < result.size and block[k] != separator)
      and (k >= result.size or not is_stop(block[k]))
  }

  stops = masks.bitmask_x64(k => (block[k] == '\n') | (block[k] == '\r') | (block[k] == stopper))
  in_row = (stops -% 1) & ~stops
  proof below_lowest_bit(stops)
  separators = masks.bitmask_x64(k => block[k] == separator) & in_row
  Scan { size: stops.trailing_zeros(), separators, others: in_row & ~separators }
}

// Copies the start of each cell, as far as the one that has the byte at `last_filled`.
inline fn Cells.copy_starts(edit self, text: [u8], separator: u8, last_filled: Size) {
  for half in 0..2 { @starts[0][half] = text.load_le64(8 * half) }

  last_block = last_filled >> 6
  last_separators = @blocks[last_block].separators
  @blocks[last_block].separators &= (u64(1) << (last_filled & 63)) - 1
  var used: Size = 1
  for at, block in @blocks[..last_block + 1] {
    bytes = text[block_size * at..block_size * at + padding]
    edit starts = @starts[used..used + 2 * block_size]
    var rest = block.separators
    used += rest.count_ones()
    for cell in 0..usual_cells { copy_next(bytes, edit rest, edit starts[cell]) }

    var copied = usual_cells
    while rest != 0 {
      edit more = starts[copied..copied + 8]
      for cell in 0..8 { copy_next(bytes, edit rest, edit more[cell]) }
      copied += 8
    }
  }

  @blocks[last_block].separators = last_separators

  // The rest of the last sixteen are empty cells.
  edit spare = @starts[used..used + lanes]
  for cell in 0..lanes {
    for half in 0..2 { spare[cell][half] = each_byte *% u64(separator) }
  }

  @used = used
}

// Copies what follows the first of the separators, and drops that one. If there are none, it copies
// something that's never used.
inline fn copy_next(bytes: [u8], edit separators: u64, edit start: [u64; 2]) {
  at = separators.trailing_zeros() + 1
  for half in 0..2 { start[half] = bytes.load_le64(at + 8 * half) }
  separators &= separators -% 1
}

// The key of a long cell has more bytes than any slot's, and the key of the row's last cell has its
// line break, so they're both missed.
inline fn Cells.make_keys(edit self, separator: u8, hashes: [Hashes]) {
  separators = each_byte *% u64(separator)
  for at, edit keys in @keys[..@used.ceil_div(lanes)] {
    starts = @starts[lanes * at..][..lanes]
    var lows = [u64(0); lanes], highs = [u64(0); lanes], folded = [u32(0); lanes]
    for k in 0..lanes {
      (low, high) = (starts[k][0] ^ separators, starts[k][1] ^ separators)
      (low_zeros, high_zeros) = (zero_bytes(low), zero_bytes(high))
      lows[k] = low & (low_zeros ^ (low_zeros -% 1))
      highs[k] = if low_zeros == 0 { high & (high_zeros ^ (high_zeros -% 1)) } else { 0 }
    }

    for k in 0..lanes { folded[k] = fold(lows[k], highs[k]) }
    for k in 0..lanes { keys.lows[k] = lows[k] }
    for k in 0..lanes { keys.highs[k] = highs[k] }
    hash = hashes[at]
    for k in 0..lanes {
      folded[k] = home_slot(folded[k], hash.multipliers[k], hash.shifts[k]) +% hash.first_slots[k]
    }

    // There are only 1 << 15 slots, so nothing is lost by wrapping.
    for k in 0..lanes { keys.words[k] = u16.wrap(folded[k] <<% 1) }
  }
}

// The lowest bit of the result is the top bit of the word's first zero byte.
inline fn zero_bytes(word: u64) -> u64 { (word -% each_byte) & ~word & (each_byte << 7) }

inline fn Cells.look_up(edit self, words: [u64]) {
  require words.size == word_count

  for at, edit keys in @keys[..@used.ceil_div(lanes)] {
    var slots = [[u64(0); 2]; lanes]
    for k in 0..lanes {
      word = Int(keys.words[k])
      for half in 0..2 { slots[k][half] = words[word + half] }
    }

    // A code has 16 bits, so the next bit up can say that the cell was missed.
    var found = [u32(0); lanes]
    for k in 0..lanes {
      difference = (slots[k][0] ^ keys.lows[k]) | ((slots[k][1] & key_bits) ^ keys.highs[k])
      found[k] = if difference == 0 { u32(slots[k][1] >> code_shift) } else { 1 << 16 }
    }

    edit codes = @codes[lanes * at..][..lanes]
    for k in 0..lanes { codes[k] = found[k] & 0xffff }
    keys.missed = masks.bitmask_x16(k => found[k] > 0xffff)
  }
}

// Replaces the code of each cell that was missed, in order, with what `find` returns. That's given
// these cells, the column and its key.
pub inline fn Cells.find_missed<E>(edit self, find: fn(Cells, Size, Key) -> Code fails E) {
  for at in 0..@used.ceil_div(lanes) {
    var missed = @keys[at].missed
    while missed != 0 {
      column = lanes * at + missed.trailing_zeros()
      @codes[column] = find(self, column, @key(column))
      missed &= missed - 1
    }
  }
}

inline fn Cells.key(self, column: Size) -> Key {
  keys = @keys[column / lanes]
  Key { low: keys.lows[column % lanes], high: keys.highs[column % lanes] }
}

// Returns a cell of the latest row, given the same text as `read` was.
pub inline fn Cells.cell(self, text: [u8], column: Size) -> [u8] {
  from text
  claim every separator: u8 {
    if @is_split(text, separator) and column < @count {
      @parts(text, separator).get(column) == some(result)
    }
  }

  start = if column == 0 { 0 } else { @separator_after(column - 1) + 1 }
  end = if column + 1 == @count { @text_size } else { @separator_after(column) }
  prove every separator: u8 {
    if @is_split(text, separator) and column < @count {
      start <= end <= text.size and @parts(text, separator).get(column) == some(text[start..end])
    }
  } by {
    is_between_separators(self, text, separator, column, start, end)
  }

  text[start..end]
}

inline fn Cells.separator_after(self, column: Size) -> Size {
  claim @is_separator(column, result)

  var at = 0
  if column >= @blocks[0].separators.count_ones() {
    at = @blocks.partition_point(block => block.cells_before <= column) - 1
  }

  block = @blocks[at]
  var rest = block.separators
  for dropped in 0..column - block.cells_before {
    invariant is_rest(block.separators, rest, dropped)

    proof drop_lowest(block.separators, rest, dropped)
    rest &= rest -% 1
  }

  proof count_is_rank(@blocks[0].separators)
  proof separator_is_found(self, column, at, rest)
  block_size * at + rest.trailing_zeros()
}
