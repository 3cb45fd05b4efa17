// What the keys and the slots mean.
part of answer_tables

pub spec fn Key.byte(self, k: Int) -> u8 {
  if 0 <= k < 8 { byte_of(@low, k) } else if 8 <= k < 16 { byte_of(@high, k - 8) } else { 0 }
}

pub spec fn Key.is_for(self, cell: [u8], separator: u8) -> Bool {
  cell.size <= max_key_size and every k in 0..16 {
    if k < cell.size {
      cell[k] != separator and @byte(k) == cell[k] ^ separator
    } else {
      @byte(k) == 0
    }
  }
}

// No other cell has this key, leaving aside any that has a line break.
pub spec fn Key.is_only_for(self, cell: [u8], separator: u8) -> Bool {
  opaque
  every other: List<u8> {
    if @is_for(other, separator) and not other.has('\n') { other == cell }
  }
}

proof fn key_has_one_cell(key: Key, cell: [u8], separator: u8) {
  require key.is_for(cell, separator)
  claim key.is_only_for(cell, separator)

  prove every other: List<u8> {
    if key.is_for(other, separator) { other == cell }
  }
}

// The key is that of a cell that has this code.
pub spec fn Table.has_key(self, key: Key, code: Int, separator: u8) -> Bool {
  opaque
  (key == Key { low: 0, high: 0 } and code == no_answer) or any at, answer in @answers {
    key.is_for(answer.bytes, separator)
      and not answer.bytes.has('\n')
      and is_in_group(@groups, at, code - 1)
  }
}

pub proof fn key_gives_code(table: Table, key: Key, code: Int, cell: [u8], separator: u8) {
  require table.has_key(key, code, separator), key.is_only_for(cell, separator)
  claim is_code_of(table.answers, table.groups, cell, code)
}

spec fn Table.has_entry(self, slot: Key, separator: u8) -> Bool {
  @has_key(Key { low: slot.low, high: slot.high & key_bits }, slot.high >> code_shift, separator)
}

spec fn Table.is_true_slot(self, words: [u64], slot: Int, separator: u8) -> Bool {
  0 <= slot
    and 2 * slot + 1 < words.size
    and @has_entry(Key { low: words[2 * slot], high: words[2 * slot + 1] }, separator)
}

spec fn Table.has_true_slots(self, words: [u64], separator: u8) -> Bool {
  every slot in Int(@hash.first_slot)..@hash.first_slot + @hash.slot_count() {
    @is_true_slot(words, slot, separator)
  }
}

proof fn empty_slot_is_true(table: Table, words: [u64], slot: Int, separator: u8) {
  require 0 <= slot, 2 * slot + 1 < words.size, words[2 * slot] == 0, words[2 * slot + 1] == 0
  claim table.is_true_slot(words, slot, separator)
}

// The slot that starts at this word has the key and the code.
pub spec fn has_slot_at(words: [u64], word: Int, key: Key, code: Int) -> Bool {
  0 <= word
    and word + 1 < words.size
    and words[word] == key.low
    and words[word + 1] & key_bits == key.high
    and words[word + 1] >> code_shift == code
}

pub spec fn home_word(key: Key, multiplier: u32, shift: u32, first_slot: u32) -> u16 {
  u16.wrap((home_slot(fold(key.low, key.high), multiplier, shift) +% first_slot) <<% 1)
}

// A key's home is among its table's slots, and a multiplier of 0 leads to the first empty slot.
pub proof fn home_is_true(tables: Tables, table: Table, key: Key, word: u16, code: Int) {
  require tables.holds(table), has_slot_at(tables.words, word, key, code)
  require word == 0
    or word == home_word(key, table.hash.multiplier, table.hash.shift, table.hash.first_slot)
  claim table.has_key(key, code, tables.separator)

  unfold tables.holds(table)
  empty_slot_is_true(table, tables.words, 0, tables.separator)
}
