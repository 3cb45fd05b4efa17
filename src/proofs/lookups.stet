// Why a cell that isn't missed has its own code.
part of cells

// Copying the cells' starts

spec fn is_copy(start: [u64; 2], text: [u8], at: Int) -> Bool {
  opaque
  0 <= at and at + 16 <= text.size and every k in 0..8 {
    byte_of(start[0], k) == text[at + k] and byte_of(start[1], k) == text[at + 8 + k]
  }
}

// What follows each of the first `count` separators has been copied.
spec fn have_copies(starts: [[u64; 2]], bytes: [u8], separators: u64, count: Int) -> Bool {
  every k in 0..64 {
    if has_bit(separators, k) and rank(separators, k) < count {
      rank(separators, k) < starts.size and is_copy(starts[rank(separators, k)], bytes, k + 1)
    }
  }
}

// Each cell that starts by offset `last` has been copied.
spec fn have_starts(starts: [[u64; 2]], text: [u8], separator: u8, last: Int) -> Bool {
  every at in 0..last + 1 {
    if starts_cell(text, separator, at) {
      column_at(text, separator, at) < starts.size
        and is_copy(starts[column_at(text, separator, at)], text, at)
    }
  }
}

proof fn block_is_copied(
  block: Block,
  text: [u8],
  separator: u8,
  index: Int,
  end: Int,
  before: [[u64; 2]],
  starts: [[u64; 2]],
) {
  require 0 <= 64 * index <= end,
    64 * index + padding <= text.size,
    is_block(block, text, separator, index, end)

  spec used = column_at(text, separator, 64 * index) + 1
  spec bytes = text[64 * index..64 * index + padding]
  spec next = min(64 * index + 64, end)

  require used + 128 <= starts.size,
    starts.size == before.size,
    every at in 0..used { starts[at] == before[at] }
  require have_starts(before, text, separator, 64 * index),
    have_copies(starts[used..used + 128], bytes, block.separators, 64)

  claim have_starts(starts, text, separator, next)
  claim used + rank(block.separators, 64) == column_at(text, separator, next) + 1

  block_is_counted(block, text, separator, index, end, next - 64 * index)
  prove every at in 0..next + 1 {
    if starts_cell(text, separator, at) {
      column_at(text, separator, at) < starts.size
        and is_copy(starts[column_at(text, separator, at)], text, at)
    }
  }
}

// Making their keys

spec fn Keys.has_home(self, k: Int, hash: Hashes) -> Bool {
  0 <= k < lanes
    and @words[k] == home_word(@key(k), hash.multipliers[k], hash.shifts[k], hash.first_slots[k])
}

spec fn are_keys(keys: Keys, starts: [[u64; 2]], at: Int, separator: u8, hashes: [Hashes]) -> Bool {
  0 <= at < hashes.size and lanes * at + lanes <= starts.size and every k in 0..lanes {
    keys.key(k) == key_from(starts[lanes * at + k], separator) and keys.has_home(k, hashes[at])
  }
}

proof fn clears_after_zero(word: u64, k: u8) {
  require k < 8,
    every earlier in 0..8 {
      if earlier < k { byte_of(up_to_zero(word), earlier) != 0 }
    }

  claim byte_of(up_to_zero(word), k) == byte_of(word, k)
  claim if k == 7 and byte_of(word, 7) != 0 { zero_bytes(word) == 0 } by bits
}

// As far as its first zero, a key has the text's bytes.
proof fn key_has_the_bytes(start: [u64; 2], text: [u8], at: Int, separator: u8, k: Int) {
  spec key = key_from(start, separator)

  require is_copy(start, text, at), 0 <= k < 16, every earlier in 0..k { key.byte(earlier) != 0 }

  claim at + k < text.size and key.byte(k) == text[at + k] ^ separator

  separators = each_byte *% u64(separator)
  (low, high) = (start[0] ^ separators, start[1] ^ separators)
  xors_each_byte(start[0], separator)
  xors_each_byte(start[1], separator)
  prove every earlier in 0..min(k, 8) { byte_of(up_to_zero(low), earlier) != 0 } by {
    prove key.byte(earlier) != 0
  }

  clears_after_zero(low, u8(min(k, 7)))
  if k >= 8 {
    prove key.high == up_to_zero(high)

    clears_after_zero(high, u8(k - 8))
  }
}

proof fn xor_is_undone(byte: u8, other: u8, mask: u8) {
  claim if byte ^ mask == other ^ mask { byte == other } by bits
}

proof fn xors_each_byte(word: u64, byte: u8) {
  claim every k in 0..8 {
    byte_of(word ^ (each_byte *% u64(byte)), k) == byte_of(word, k) ^ byte
  } by bits
}

proof fn key_is_the_cells(
  cells: Cells,
  text: [u8],
  separator: u8,
  at: Int,
  key: Key,
  start: [u64; 2],
) {
  require cells.is_split(text, separator), separator != '\r', separator != '\n'
  require text[cells.text_size] == '\n'
    or (text[cells.text_size] == '\r' and text.get(cells.text_size + 1) == '\n')
  require 0 <= at <= cells.text_size, starts_cell(text, separator, at)
  require is_copy(start, text, at), key == key_from(start, separator)

  spec found = cells.parts(text, separator).get(column_at(text, separator, at))
  claim if found is some(cell) { key.is_only_for(cell, separator) }

  prove every other: List<u8> {
    if key.is_for(other, separator) and not other.has('\n') { found == some(other) }
  } by {
    end = at + other.size
    prove every k in 0..other.size { key.byte(k) != 0 }
    prove every k in 0..other.size + 1 {
      at + k < text.size and text[at + k] == (if k < other.size { other[k] } else { separator })
    } by {
      key_has_the_bytes(start, text, at, separator, k)
      wanted = if k < other.size { other[k] } else { separator }
      prove key.byte(k) == wanted ^ separator
      xor_is_undone(text[at + k], wanted, separator)
    }

    is_the_part(text, separator, cells.text_size, at, end)
  }
}

// Looking them up

spec fn are_found(keys: Keys, codes: [Code], at: Int, words: [u64]) -> Bool {
  0 <= at and lanes * at + lanes <= codes.size and every k in 0..lanes {
    has_bit(keys.missed, k) or has_slot_at(words, keys.words[k], keys.key(k), codes[lanes * at + k])
  }
}

pub spec fn Cells.is_missed(self, column: Int) -> Bool {
  column >= 0 and @keys.get(column / lanes) is some(keys) and has_bit(keys.missed, column % lanes)
}

spec fn Columns.home(self, column: Int, key: Key) -> u16 {
  if not 0 <= column < lanes * @lanes.size { return 0 }
  (hash, k) = (@lanes[column / lanes], column % lanes)
  home_word(key, hash.multipliers[k], hash.shifts[k], hash.first_slots[k])
}

pub spec fn Cells.is_looked_up(
  self,
  column: Size,
  cell: [u8],
  tables: Tables,
  columns: Columns,
) -> Bool {
  if column >= @used { return cell.is_empty() }
  column < min(lanes * @keys.size, @codes.size)
    and @key(column).is_only_for(cell, tables.separator)
    and (@is_missed(column)
      or has_slot_at(
        tables.words,
        columns.home(column, @key(column)),
        @key(column),
        @codes[column],
      ))
}

spec fn Columns.has_no_hash(self, column: Int) -> Bool {
  0 <= column < lanes * @lanes.size
    and @lanes[column / lanes].multipliers[column % lanes] == 0
    and @lanes[column / lanes].first_slots[column % lanes] == 0
}

// The column's cells are looked up by this hash, or else only an empty one is found.
pub spec fn Columns.suits(self, column: Int, hash: Hash) -> Bool {
  @has_no_hash(column)
    or (0 <= column < lanes * @lanes.size
      and @lanes[column / lanes].multipliers[column % lanes] == hash.multiplier
      and @lanes[column / lanes].shifts[column % lanes] == hash.shift
      and @lanes[column / lanes].first_slots[column % lanes] == hash.first_slot)
}

pub proof fn found_code_is_true(
  cells: Cells,
  column: Size,
  cell: [u8],
  tables: Tables,
  columns: Columns,
  table: Table,
) {
  require cells.is_looked_up(column, cell, tables, columns),
    column < cells.used,
    not cells.is_missed(column)
  require tables.holds(table), columns.suits(column, table.hash)
  claim table.has_key(cells.key(column), cells.codes[column], tables.separator)

  key = cells.key(column)
  prove if columns.has_no_hash(column) { columns.home(column, key) == 0 }
}
