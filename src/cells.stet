// Splits a simple row of CSV, and looks up its cells sixteen at a time. A simple row ends in LF or
// CR LF, and has no other CR and no quote.
//
// It finds the separators in each block of 64 bytes, copies the 16 bytes after each, and then works
// on the copies in vectors. So no branch depends on how long a cell is, or on what's in it.
import masks
import ./answer_tables {
  Hash, Key, Table, Tables, code_shift, each_byte, fold, has_slot_at, home_is_true, home_slot,
  home_word, key_bits, word_count,
}
import ./bits { below_lowest_bit, highest_bit }
import ./form { Code, no_answer }
import ./ranks { count_is_rank, drop_lowest, is_rest, rank, rank_grows }
import ./splits { column_at, columns_grow, counts_parts, is_the_part, start_of, starts_cell }

part proofs/rows, proofs/lookups

const block_size = 64
const lanes = 16

// A row's text has to be followed by `stopper`, and then by any bytes up to this many in all.
pub const padding = block_size + 32
pub const stopper: u8 = '"'

// This many cells are copied from each block without counting them. Most blocks have fewer.
const usual_cells = 18

// How each column's cells are looked up. A large table is seldom in the cache, so its slot is only
// prefetched, and the cell is missed. By the time that it's looked for again, the slot has come.
pub type Columns { lanes: List<Hashes> = [], large: List<(Size, Hash)> = [] }

// The hashes of sixteen columns.
type Hashes {
  multipliers: [u32; lanes] = [0; lanes],
  shifts: [u32; lanes] = [0; lanes],
  first_slots: [u32; lanes] = [0; lanes],
}

// `table_of` says which table each column has, if it has one.
pub fn Columns.new(tables: [Table], table_of: [Size?]) -> Columns {
  claim every column, position in table_of {
    if position is some(at) { at < tables.size and result.suits(column, tables[at].hash) }
  }

  var columns = Columns { lanes: List.filled(table_of.size.ceil_div(lanes), Hashes {}) }
  for column, position in table_of {
    invariant every later in column..table_of.size { columns.has_no_hash(later) }

    table = tables[position else continue]
    if table.is_large {
      columns.large.push((column, table.hash))
      continue
    }

    edit hashes = columns.lanes[column / lanes]
    hashes.multipliers[column % lanes] = table.hash.multiplier
    hashes.shifts[column % lanes] = table.hash.shift
    hashes.first_slots[column % lanes] = table.hash.first_slot
  }

  columns
}

// `cells_before` counts the separators in the row's earlier blocks.
type Block { separators: u64, cells_before: Int }

// The keys of sixteen cells, the words of their home slots, and a bit for each that's missed.
type Keys { lows: [u64; lanes], highs: [u64; lanes], words: [u16; lanes], missed: u16 = 0 }

// The latest row. A cell that isn't in its home slot is *missed*, and has no answer. The codes
// from `used` on are left over from earlier rows.
pub type Cells {
  pub readonly codes: List<Code>,
  pub readonly used: Size = 0,  // The cells from this one on are empty.
  pub readonly count: Size,
  text_size: Size = 0,
  blocks: List<Block> = [],
  starts: List<[u64; 2]>,  // The first 16 bytes of each cell.
  keys: List<Keys>,
}

pub fn Cells.new(count: Size) -> Cells {
  Cells {
    codes: List.filled(count.round_up(lanes), no_answer),
    count,
    starts: List.filled(count + 2 * block_size, [0, 0]),
    keys: List.filled(count.ceil_div(lanes), Keys {
      lows: [0; lanes],
      highs: [0; lanes],
      words: [0; lanes],
    }),
  }
}

// The latest row is the first `size` bytes of the text, and is one line.
pub spec fn Cells.is_row(self, text: [u8], size: Int) -> Bool {
  @text_size < size <= text.size
    and (text[@text_size..size] == "\n".bytes or text[@text_size..size] == "\r\n".bytes)
    and every byte in text[..@text_size] { not is_stop(byte) }
}

// Each cell is empty if it's from `used` on. Otherwise it has its own key, and is either missed or
// has the code that's with that key in its home slot.
pub spec fn Cells.has_looked_up(self, text: [u8], tables: Tables, columns: Columns) -> Bool {
  parts = @parts(text, tables.separator)
  parts.size == @count
    and @used <= @count
    and every column, cell in parts { @is_looked_up(column, cell, tables, columns) }
}

// The latest row's cells, given the same text as `read` was.
pub spec fn Cells.parts(self, text: [u8], separator: u8) -> [[u8]] {
  text[..min(@text_size, text.size)].parts(separator)
}

// Reads the row at the start of `text`, and returns its size with its line ending. Returns none if
// it isn't simple, is a blank line, or has the wrong number of cells.
pub simd fn Cells.read(edit self, text: [u8], tables: Tables, columns: Columns) -> Size? {
  claim if result is some(size) { @is_split(text, tables.separator) and @is_row(text, size) }
  claim if result is not none { @has_looked_up(text, tables, columns) }

  proved require tables.separator != '\r' and tables.separator != '\n'

  last_filled = try @find_separators(text, tables.separator)
  ending = if text[@text_size] == '\r' { 2 } else { 1 }
  if @text_size == 0 or text[@text_size + ending - 1] != '\n' { return none }

  @copy_starts(text, tables.separator, last_filled)
  @make_keys(tables.separator, columns.lanes)
  for (column, hash) in columns.large {
    if column >= @used { break }
    tables.prefetch(hash, @key(column))
  }

  @look_up(tables.words[..word_count])
  proof counts_parts(text, tables.separator, @text_size)
  prove every column in 0..@count {
    @is_looked_up(column, @parts(text, tables.separator)[column], tables, columns)
  } by {
    start = start_of(text, tables.separator, column, @text_size)
    if start <= last_filled {
      columns_grow(text, tables.separator, start, last_filled)
      key_is_the_cells(self, text, tables.separator, start, @key(column), @starts[column])
    } else {
      columns_grow(text, tables.separator, last_filled, start - 1)
      is_the_part(text, tables.separator, @text_size, start, start)
    }
  }

  @text_size + ending
}

// Scans as far as a line break or a quote. If that has the right number of cells, it returns the
// offset of the last byte that's in one, or 0 if they're all empty.
inline fn Cells.find_separators(edit self, text: [u8], separator: u8) -> Size? {
  claim if result is some(last_filled) {
    @is_split(text, separator) and @is_blank_after(text, separator, last_filled)
  }

  @blocks.clear()
  var at: Size = 0, cells_before = 0, filled_at: Size = 0, filled: u64 = 1
  loop {
    invariant at == 64 * @blocks.size
      and at <= text.size
      and cells_before == column_at(text, separator, at)
    invariant every done, block in @blocks { is_block(block, text, separator, done, at) }
    invariant every earlier in 0..at { not is_stop(text[earlier]) }
    invariant filled != 0 and filled_at + filled.bit_width() - 1 < max(at, 1)
    invariant every later in filled_at + filled.bit_width()..at { text[later] == separator }

    Scan { size, separators, others } = scan(text[at..at + block_size], separator)
    spec end = at + size
    @blocks.push(Block { separators, cells_before })
    proof block_is_counted(@blocks[@blocks.size - 1], text, separator, @blocks.size - 1, end, size)
    proof count_is_rank(separators)
    cells_before += separators.count_ones()
    proof if others != 0 { highest_bit(others) }
    filled_at = if others != 0 { at } else { filled_at }
    filled = if others != 0 { others } else { filled }
    if size < block_size {
      @text_size = at + size
      return if cells_before + 1 == @count { filled_at + filled.bit_width() - 1 } else { none }
    }

    at += block_size
  }
}

// A block's first `size` bytes are in the row, and each is either a separator or one of the others.
type Scan { size: Size, separators: u64, others: u64 }

inline fn scan(block: [u8], separator: u8) -> Scan {
  require block.size == block_size
  claim result.size == 64 or (result.size < 64 and is_stop(block[result.size]))
  claim every k in 0..64 {
    has_bit(result.separators, k) == (k < result.size and block[k] == separator)
      and has_bit(result.others, k) == (k < result.size and block[k] != separator)
      and (k >= result.size or not is_stop(block[k]))
  }

  stops = masks.bitmask_x64(k => (block[k] == '\n') | (block[k] == '\r') | (block[k] == stopper))
  in_row = (stops -% 1) & ~stops
  proof below_lowest_bit(stops)
  separators = masks.bitmask_x64(k => block[k] == separator) & in_row
  Scan { size: stops.trailing_zeros(), separators, others: in_row & ~separators }
}

// Copies the start of each cell, as far as the one that has the byte at `last_filled`.
inline fn Cells.copy_starts(edit self, text: [u8], separator: u8, last_filled: Size) {
  proved require @is_split(text, separator) and last_filled <= @text_size
  claim @blocks == old @blocks and @used == column_at(text, separator, last_filled) + 1
  claim have_starts(@starts, text, separator, last_filled)

  copy_start(text, 0, edit @starts[0])

  last_block = last_filled >> 6
  last_separators = @blocks[last_block].separators
  @blocks[last_block].separators = below(last_separators, u8(last_filled & 63))
  var used: Size = 1
  for at, block in @blocks[..last_block + 1] {
    invariant used == column_at(text, separator, min(64 * at, last_filled)) + 1

    spec before = @starts
    bytes = text[block_size * at..block_size * at + padding]
    copy_block(bytes, block.separators, edit @starts[used..used + 2 * block_size])
    proof block_is_copied(block, text, separator, at, last_filled, before, @starts)
    used += block.separators.count_ones()
  }

  @blocks[last_block].separators = last_separators

  edit spare = @starts[used..used + lanes]
  for cell in 0..lanes {
    for half in 0..2 { spare[cell][half] = each_byte *% u64(separator) }
  }

  @used = used
}

inline fn below(bits: u64, end: u8) -> u64 {
  require end < 64
  claim every at in 0..64 { has_bit(result, at) == (at < end and has_bit(bits, at)) }

  bits & ((u64(1) << end) - 1)
}

// Copies what follows each of a block's separators, and then some things that are never used.
inline fn copy_block(bytes: [u8], separators: u64, edit starts: [[u64; 2]]) {
  require bytes.size == padding, starts.size == 2 * block_size
  claim have_copies(starts, bytes, separators, 64)

  var rest = separators
  for cell in 0..usual_cells {
    invariant is_rest(separators, rest, cell) and have_copies(starts, bytes, separators, cell)

    proof drop_lowest(separators, rest, cell)
    copy_next(bytes, edit rest, edit starts[cell])
  }

  var copied = usual_cells
  while rest != 0 {
    invariant copied >= 0
      and is_rest(separators, rest, copied)
      and have_copies(starts, bytes, separators, copied)

    spec before = starts
    edit more = starts[copied..copied + 8]
    for cell in 0..8 {
      invariant every k in 0..64 {
        if has_bit(separators, k) and copied <= rank(separators, k) < copied + cell {
          is_copy(more[rank(separators, k) - copied], bytes, k + 1)
        }
      }

      proof drop_lowest(separators, rest, copied + cell)
      copy_next(bytes, edit rest, edit more[cell])
    }

    copied += 8
  }
}

// Copies what follows the first of the separators, and drops that one.
inline fn copy_next(bytes: [u8], edit separators: u64, edit start: [u64; 2]) {
  claim is_copy(start, bytes, (old separators).trailing_zeros() + 1)
  claim separators == old separators & (old separators -% 1)

  copy_start(bytes, separators.trailing_zeros() + 1, edit start)
  separators &= separators -% 1
}

inline fn copy_start(bytes: [u8], at: Size, edit start: [u64; 2]) {
  claim is_copy(start, bytes, at)

  for half in 0..2 { start[half] = bytes.load_le64(at + 8 * half) }
  proof loaded_word_has_bytes(bytes, at)
}

// The key of a long cell has more bytes than any slot's, and the key of the row's last cell has its
// line break, so they're both missed.
inline fn Cells.make_keys(edit self, separator: u8, hashes: [Hashes]) {
  claim @used.ceil_div(lanes) <= @keys.size
  claim every at in 0..@used.ceil_div(lanes) { are_keys(@keys[at], @starts, at, separator, hashes) }

  for at, edit keys in @keys[..@used.ceil_div(lanes)] {
    make_sixteen(@starts[lanes * at..][..lanes], separator, hashes[at], edit keys)
  }
}

inline fn make_sixteen(starts: [[u64; 2]], separator: u8, hash: Hashes, edit keys: Keys) {
  require starts.size == lanes
  claim every k in 0..lanes {
    keys.key(k) == key_from(starts[k], separator) and keys.has_home(k, hash)
  }

  var lows = [u64(0); lanes], highs = [u64(0); lanes], folded = [u32(0); lanes]
  for k in 0..lanes {
    key = key_from(starts[k], separator)
    lows[k] = key.low
    highs[k] = key.high
  }

  for k in 0..lanes { folded[k] = fold(lows[k], highs[k]) }
  for k in 0..lanes { keys.lows[k] = lows[k] }
  for k in 0..lanes { keys.highs[k] = highs[k] }
  for k in 0..lanes {
    folded[k] = home_slot(folded[k], hash.multipliers[k], hash.shifts[k]) +% hash.first_slots[k]
  }

  // There are only 1 << 15 slots, so nothing is lost by wrapping.
  for k in 0..lanes { keys.words[k] = u16.wrap(folded[k] <<% 1) }
}

// Makes the key of the cell that starts with these 16 bytes.
inline fn key_from(start: [u64; 2], separator: u8) -> Key {
  separators = each_byte *% u64(separator)
  (low, high) = (start[0] ^ separators, start[1] ^ separators)
  Key { low: up_to_zero(low), high: if zero_bytes(low) == 0 { up_to_zero(high) } else { 0 } }
}

// Clears the bytes after the first that's zero.
inline fn up_to_zero(word: u64) -> u64 { word & (zero_bytes(word) ^ (zero_bytes(word) -% 1)) }

// The lowest bit of the result is the top bit of the word's first zero byte.
inline fn zero_bytes(word: u64) -> u64 { (word -% each_byte) & ~word & (each_byte << 7) }

inline fn Cells.look_up(edit self, words: [u64]) {
  require words.size == word_count
  claim @keys.size == old @keys.size
  claim every at in 0..min(@used.ceil_div(lanes), @keys.size) {
    @keys[at] == Keys { ..(old @keys)[at], missed: @keys[at].missed }
      and are_found(@keys[at], @codes, at, words)
  }

  for at in 0..@used.ceil_div(lanes) {
    edit keys = @keys[at]
    keys.missed = look_up_sixteen(keys, words, edit @codes[lanes * at..][..lanes])
  }
}

// Returns a bit for each cell that's missed.
inline fn look_up_sixteen(keys: Keys, words: [u64], edit codes: [Code]) -> u16 {
  require words.size == word_count, codes.size == lanes
  claim every k in 0..lanes {
    has_bit(result, k) or has_slot_at(words, keys.words[k], keys.key(k), codes[k])
  }

  var slots = [[u64(0); 2]; lanes]
  for k in 0..lanes {
    word = Int(keys.words[k])
    for half in 0..2 { slots[k][half] = words[word + half] }
  }

  prove every k in 0..lanes {
    slots[k][0] == words[keys.words[k]] and slots[k][1] == words[Int(keys.words[k]) + 1]
  }

  var found = [u32(0); lanes]
  for k in 0..lanes { found[k] = code_in(slots[k], keys.key(k)) }
  for k in 0..lanes { codes[k] = found[k] & 0xffff }
  masks.bitmask_x16(k => found[k] > 0xffff)
}

// A code has 16 bits, so the next bit up can say that the slot is another key's.
inline fn code_in(slot: [u64; 2], key: Key) -> u32 {
  claim result > 0xffff
    or (slot[0] == key.low
      and slot[1] & key_bits == key.high
      and slot[1] >> code_shift == result & 0xffff)

  difference = (slot[0] ^ key.low) | ((slot[1] & key_bits) ^ key.high)
  if difference == 0 { u32(slot[1] >> code_shift) } else { 1 << 16 }
}

// Returns the first column from `from` on whose cell was missed.
pub inline fn Cells.next_missed(self, from: Size) -> Size? {
  claim if result is some(column) { from <= column < @used }
  claim every column in from..(result else @used) { not @is_missed(column) }

  var wanted = u64.max_value() <<% (from % lanes)
  for at in from / lanes..@used.ceil_div(lanes) {
    invariant every k in 0..lanes { has_bit(wanted, k) == (lanes * at + k >= from) }
    invariant every column in from..lanes * at { not @is_missed(column) }

    missed = u64(@keys[at].missed) & wanted
    if missed != 0 {
      column = lanes * at + missed.trailing_zeros()
      return if column < @used { column } else { none }
    }

    wanted = u64.max_value()
  }

  none
}

pub inline fn Cells.key(self, column: Size) -> Key { @keys[column / lanes].key(column % lanes) }

inline fn Keys.key(self, k: Size) -> Key { Key { low: @lows[k], high: @highs[k] } }

// Returns a cell of the latest row, given the same text as `read` was.
pub inline fn Cells.cell(self, text: [u8], column: Size) -> [u8] {
  from text
  claim every separator: u8 {
    if @is_split(text, separator) and column < @count {
      @parts(text, separator).get(column) == some(result)
    }
  }

  start = if column == 0 { 0 } else { @separator_after(column - 1) + 1 }
  end = if column + 1 == @count { @text_size } else { @separator_after(column) }
  prove every separator: u8 {
    if @is_split(text, separator) and column < @count {
      start <= end <= text.size and @parts(text, separator).get(column) == some(text[start..end])
    }
  } by {
    is_between_separators(self, text, separator, column, start, end)
  }

  text[start..end]
}

inline fn Cells.separator_after(self, column: Size) -> Size {
  claim @is_separator(column, result)

  var at = 0
  if column >= @blocks[0].separators.count_ones() {
    at = @blocks.partition_point(block => block.cells_before <= column) - 1
  }

  block = @blocks[at]
  var rest = block.separators
  for dropped in 0..column - block.cells_before {
    proof drop_lowest(block.separators, rest, dropped)
    rest &= rest -% 1
  }

  proof count_is_rank(@blocks[0].separators)
  proof separator_is_found(self, column, at, rest)
  block_size * at + rest.trailing_zeros()
}
