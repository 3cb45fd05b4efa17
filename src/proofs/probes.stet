// Why every answer is found: no slot between its home and its own is free.
part of answer_tables

// A search that starts at `home` comes to `slot` before it comes to `end`.
spec fn is_on_the_way(home: Int, slot: Int, end: Int) -> Bool {
  if home <= end { home <= slot < end } else { slot >= home or slot < end }
}

spec fn Hash.word_in(self, words: [u64], slot: Int, half: Int) -> u64 {
  words.get(2 * (@first_slot + slot) + half) else 0
}

spec fn Hash.has_clear_way(self, words: [u64], key: Key, end: Int) -> Bool {
  every slot in 1..@slot_count() {
    if is_on_the_way(@home_of(key), slot, end) { @word_in(words, slot, 0) != 0 }
  }
}

spec fn Hash.leads_to(self, words: [u64], key: Key, slot: Int) -> Bool {
  @word_in(words, slot, 0) == key.low
    and @word_in(words, slot, 1) & key_bits == key.high
    and @has_clear_way(words, key, slot)
}

spec fn Hash.can_find(self, words: [u64], key: Key) -> Bool {
  opaque
  key.low != 0 and any slot in 0..@slot_count() { @leads_to(words, key, slot) }
}

spec fn Key.without_code(self) -> Key { Key { low: @low, high: @high & key_bits } }

spec fn Table.has_every_answer(self, words: [u64], separator: u8) -> Bool {
  every answer in @answers {
    @others.has(answer)
      or (answer.size <= max_key_size
        and key_of(answer, separator) is some(key)
        and @hash.can_find(words, key))
  }
}

proof fn earlier_table_is_kept(before: Tables, tables: Tables, table: Table) {
  require before.holds(table),
    tables.separator == before.separator,
    tables.slots_used >= before.slots_used
  require every at in 0..2 * before.slots_used { tables.words[at] == before.words[at] }
  claim tables.holds(table)

  prove every key: Key {
    if table.hash.can_find(before.words, key) { table.hash.can_find(tables.words, key) }
  }
}
