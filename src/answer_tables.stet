// Hash tables from the text of a cell to its code, laid out so that many cells can be looked up at
// once. A slot is two words, which hold both an answer and its code.
import ./form { Code, code_of, no_answer }
import ./groups { are_firsts, is_in_group }

part proofs/slots, proofs/probes

// The bytes of a short cell, each XORed with the separator, and then zeros. So no byte of the cell
// is zero, and the key of an empty cell is the same as an empty slot.
pub data Key { low: u64, high: u64 }

// Whether the key has the whole of a cell, and that's ASCII.
pub inline fn Key.is_short_ascii(self) -> Bool {
  ((@low | @high) & 0x8080_8080_8080_8080) | (@high >> 56) == 0
}

pub const each_byte: u64 = 0x0101_0101_0101_0101

const max_key_size = 14
pub const code_shift = 48  // A slot has its code above its key.
pub const key_bits: u64 = (1 << code_shift) - 1

// Where a question's slots are, and how a key picks one. The default is a table with no answers.
pub data Hash { multiplier: u32 = 0, shift: u32 = 31, first_slot: u32 = 0 } where 1 <= shift <= 31

pub inline fn fold(low: u64, high: u64) -> u32 {
  sum = low +% high
  u32.wrap(sum) +% u32.wrap(sum >> 29)
}

pub inline fn home_slot(folded: u32, multiplier: u32, shift: u32) -> u32 {
  (folded *% multiplier) >> (shift & 31)
}

// An answer whose home slot is taken is in the next free one. `others` has those that fit no slot.
pub type Table {
  pub readonly hash: Hash,
  pub readonly is_large: Bool = false,
  others: Map<Text, Code>,
  pub readonly answers: ProofOnly<List<Text>>,
  pub readonly groups: ProofOnly<List<Size>>,
}

// The cell is empty and has no code, or it's one of the answers and has the code of its group.
pub spec fn is_code_of(answers: [Text], groups: [Size], cell: [u8], code: Int) -> Bool {
  (cell.is_empty() and code == no_answer)
    or any at, answer in answers { answer.bytes == cell and is_in_group(groups, at, code - 1) }
}

// Any u16 is the position of a slot's first word, or at least is in range, so reading a slot needs
// no guard. There are more words than that takes, because a list of a megabyte or more is given
// fresh pages, and those that aren't used then cost nothing.
const slot_capacity = 1 << 15
pub const word_count = 1 << 17

pub type Tables { pub readonly separator: u8, pub readonly words: List<u64>, slots_used: Size = 2 }
  where 2 <= slots_used <= slot_capacity
  claim @words.size == word_count
  claim every at, word in @words {
    if at < 4 or at >= 2 * @slots_used { word == 0 }
  }

// Each of the table's answers can be found, and whatever is found has the right code.
pub spec fn Tables.holds(self, table: Table) -> Bool {
  opaque
  table.hash.first_slot + table.hash.slot_count() <= @slots_used
    and table.has_true_slots(@words, @separator)
    and table.has_every_answer(@words, @separator)
    and every answer, code in table.others {
      is_code_of(table.answers, table.groups, answer.bytes, code)
    }
}

pub fn Tables.new(separator: u8) -> Tables {
  claim result.separator == separator

  Tables { separator, words: List.filled(word_count, 0) }
}

// `groups` has the first answer of each group.
pub fn Tables.add(edit self, answers: [Text], groups: [Size]) -> Table {
  proved require are_firsts(groups, answers.size)
  claim @holds(result) and result.answers == answers and result.groups == groups
  claim @separator == old @separator
  claim every earlier: Table {
    if (old self).holds(earlier) { @holds(earlier) }
  } by {
    earlier_table_is_kept(old self, self, earlier)
  }

  var table = Table {
    hash: Hash {},
    others: Map(),
    answers: proof_only(answers),
    groups: proof_only(groups),
  }

  var slots = List<Key>(), folded = List<u32>(), group = 0
  slots.reserve(answers.size)
  folded.reserve(answers.size)
  has_room = @slots_used + (1 << fewest_bits(answers.size)) <= slot_capacity
  spec empty = table
  for at, answer in answers {
    invariant every slot in slots { empty.has_entry(slot, @separator) }
    invariant every other, code in table.others { is_code_of(answers, groups, other.bytes, code) }
    invariant folded.size == slots.size and every each, slot in slots {
      slot.low != 0 and folded[each] == fold(slot.low, slot.high & key_bits)
    }

    invariant every done in answers[..at] {
      table.others.has(done)
        or any slot in slots { key_of(done, @separator) == slot.without_code() }
    }

    if groups.get(group + 1) == at { group += 1 }
    prove is_in_group(groups, at, group)
    code = code_of(group)
    if has_room
        and not answer.has('\n')
        and key_of(answer, @separator) is some(key)
        and key.low != 0 {
      slot = key.with_code(u16(code))
      slots.push(slot)
      folded.push(fold(key.low, key.high))
    } else {
      table.others[answer] = code
    }
  }

  if not slots.is_empty() {
    table.is_large = slots.size > max_perfect_keys
    table.hash = Hash {
      ..choose_hash(folded, slot_capacity - @slots_used),
      first_slot: u32(@slots_used),
    }

    @slots_used += table.hash.slot_count()
  }

  prove every slot in slots { table.has_entry(slot, @separator) }
  prove every slot in Int(table.hash.first_slot)..table.hash.first_slot + table.hash.slot_count() {
    table.is_true_slot(@words, slot, @separator)
  } by {
    empty_slot_is_true(table, @words, slot, @separator)
  }

  if not slots.is_empty() { fill_slots(table, slots, folded, @separator, edit @words) }
  table
}

// Returns the two words of a slot.
inline fn Key.with_code(self, code: u16) -> Key {
  proved require @byte(14) == 0 and @byte(15) == 0
  claim result.low == @low and result.high & key_bits == @high and result.high >> code_shift == code

  Key { low: @low, high: @high | (u64(code) << code_shift) }
}

fn fill_slots(table: Table, slots: [Key], folded: [u32], _separator: u8, edit words: [u64]) {
  proved require every slot in slots { table.has_entry(slot, _separator) }
  proved require table.has_true_slots(words, _separator)
  proved require folded.size == slots.size and every at, slot in slots {
    slot.low != 0 and folded[at] == fold(slot.low, slot.high & key_bits)
  }

  claim table.has_true_slots(words, _separator)
  claim every slot in slots { table.hash.can_find(words, slot.without_code()) }
  claim every at, word in words {
    table.hash.word_of(0) <= at < table.hash.word_of(table.hash.slot_count())
      or word == (old words)[at]
  }

  hash = table.hash
  for at, slot in slots {
    var free = Int(home_slot(folded[at], hash.multiplier, hash.shift))
    while free == 0 or words[hash.word_of(free)] != 0 {
      invariant 0 <= free < hash.slot_count()
        and hash.has_clear_way(words, slot.without_code(), free)

      free = hash.next_slot(free)
    }

    words[hash.word_of(free)] = slot.low
    words[hash.word_of(free) + 1] = slot.high
  }
}

inline fn Hash.home_of(self, key: Key) -> Int {
  claim 0 <= result < @slot_count()

  Int(home_slot(fold(key.low, key.high), @multiplier, @shift))
}

fn Hash.slot_count(self) -> Int { 1 << (32 - Int(@shift)) }
fn Hash.word_of(self, slot: Int) -> Int { 2 * (Int(@first_slot) + slot) }

fn Hash.next_slot(self, slot: Int) -> Int {
  claim if 0 <= slot < @slot_count() {
    result == if slot + 1 == @slot_count() { 0 } else { slot + 1 }
  }

  (slot + 1) & (@slot_count() - 1)
}

const max_perfect_keys = 256

// Looks for a hash that gives each key a slot of its own, in as small a table as it can. With many
// keys that's hopeless, and it takes the best of a few, in a table that's at most half full.
fn choose_hash(folded: [u32], room: Size) -> Hash {
  fewest = fewest_bits(folded.size)
  (most, tries) = if folded.size > max_perfect_keys { (fewest, 6) } else { (fewest + 3, 24) }
  var best = Hash {}, best_collisions = folded.size + 1, multiplier: u32 = 0x9e37_79b1
  for bits in fewest..=most {
    if 1 << bits > room { break }

    shift = u32(32 - bits)
    var taken_in_try = List.filled(1 << bits, u8(0))
    for attempt in 1..=u8(tries) {
      multiplier = (multiplier *% 1_664_525 +% 1_013_904_222) | 1
      taken_in_try[0] = attempt  // This is an empty cell's slot.
      collisions = folded.count(key => {
        replace(edit taken_in_try[home_slot(key, multiplier, shift)], attempt) == attempt
      })

      if collisions < best_collisions {
        (best, best_collisions) = (Hash { multiplier, shift }, collisions)
      }

      if collisions == 0 { return best }
    }
  }

  best
}

fn fewest_bits(key_count: Size) -> Int { u64(2 * key_count + 1).bit_width() }

// Returns none if the cell isn't exactly one of the table's answers, and isn't empty either.
pub fn Tables.find(self, table: Table, cell: [u8]) -> Code? {
  claim if result is none { not cell.is_empty() }
  claim if @holds(table) and result is none {
    every answer in table.answers { answer.bytes != cell }
  }

  claim if @holds(table) and result is some(code) {
    is_code_of(table.answers, table.groups, cell, code)
  }

  if cell.is_empty() { return no_answer }

  if key_of(cell, @separator) is some(key) and @find_key(table, key) is some(code) {
    proof key_has_one_cell(key, cell, @separator)
    proof if @holds(table) { key_gives_code(table, key, code, cell, @separator) }
    return code
  }

  if table.others.is_empty() { none } else { try table.others.get(try cell.utf8()) }
}

pub inline fn Tables.prefetch(self, hash: Hash, key: Key) {
  @words.prefetch(hash.word_of(hash.home_of(key)))
}

// Only looks in the slots.
pub inline fn Tables.find_key(self, table: Table, key: Key) -> Code? {
  claim if @holds(table) and result is some(code) { table.has_key(key, code, @separator) }
  claim if table.hash.can_find(@words, key) { result is not none }

  hash = table.hash
  var slot = hash.home_of(key)
  loop {
    invariant 0 <= slot < hash.slot_count()
    invariant every end in 0..hash.slot_count() {
      if hash.leads_to(@words, key, end) {
        slot == end or is_on_the_way(hash.home_of(key), slot, end)
      }
    }

    (low, high) = (@words[hash.word_of(slot)], @words[hash.word_of(slot) + 1])
    if low == key.low and high & key_bits == key.high { return Code(high >> code_shift) }
    if low == 0 and slot != 0 { return none }
    slot = hash.next_slot(slot)
  }
}

fn key_of(cell: [u8], separator: u8) -> Key? {
  claim if result is some(key) { key.is_for(cell, separator) }

  if cell.size > max_key_size or cell.has(separator) { return none }

  middle = min(cell.size, 8)
  Key { low: word_of_key(cell[..middle], separator), high: word_of_key(cell[middle..], separator) }
}

inline fn word_of_key(bytes: [u8], separator: u8) -> u64 {
  require bytes.size <= 8
  claim every k in 0..8 {
    byte_of(result, k) == if k < bytes.size { bytes[k] ^ separator } else { 0 }
  }

  if bytes.is_empty() { return 0 }
  xor_first_bytes(bytes.load_le64_padded(), separator, u8(bytes.size))
}

inline fn xor_first_bytes(word: u64, byte: u8, count: u8) -> u64 {
  require 1 <= count <= 8
  claim every k in 0..8 {
    byte_of(result, k) == byte_of(word, k) ^ (if k < count { byte } else { 0 })
  } by bits

  word ^ ((each_byte *% u64(byte)) >> (64 - 8 * count))
}
