// Hash tables from the text of a cell to its code, laid out so that many cells can be looked up at
// once. A slot is two words, which hold both an answer and its code.
import ./form { Code, code_of, no_answer }

// The bytes of a short cell, each XORed with the separator, and then zeros. So no byte of the cell
// is zero, and the key of an empty cell is the same as an empty slot.
pub data Key { low: u64, high: u64 }

// Whether the key has the whole of a cell, and that's ASCII.
pub inline fn Key.is_short_ascii(self) -> Bool {
  ((@low | @high) & 0x8080_8080_8080_8080) | (@high >> 56) == 0
}

pub const each_byte: u64 = 0x0101_0101_0101_0101

const max_key_size = 14
pub const code_shift = 48  // A slot has its code above its key.
pub const key_bits: u64 = (1 << code_shift) - 1

// Where a question's slots are, and how a key picks one. The default is a table with no answers.
pub data Hash { multiplier: u32 = 0, shift: u32 = 31, first_slot: u32 = 0 }

pub inline fn fold(low: u64, high: u64) -> u32 {
  sum = low +% high
  u32.wrap(sum) +% u32.wrap(sum >> 29)
}

pub inline fn home_slot(folded: u32, multiplier: u32, shift: u32) -> u32 {
  (folded *% multiplier) >> (shift & 31)
}

// An answer whose home slot is taken is in the next free one. `others` has those that fit no slot.
pub type Table {
  pub readonly hash: Hash,
  pub readonly is_large: Bool = false,
  others: Map<Text, Code>,
}

// Any u16 is the position of a slot's first word, or at least is in range, so reading a slot needs
// no guard. There are more words than that takes, because a list of a megabyte or more is given
// fresh pages, and those that aren't used then cost nothing.
const slot_capacity = 1 << 15
pub const word_count = 1 << 17

pub type Tables { pub readonly separator: u8, pub readonly words: List<u64>, slots_used: Size = 2 }

pub fn Tables.new(separator: u8) -> Tables {
  Tables { separator, words: List.filled(word_count, 0) }
}

// `groups` has the first answer of each group.
pub fn Tables.add(edit self, answers: [Text], groups: [Size]) -> Table {
  var slots = List<Key>(), folded = List<u32>(), others = Map<Text, Code>(), group = 0
  slots.reserve(answers.size)
  folded.reserve(answers.size)
  has_room = @slots_used + (1 << fewest_bits(answers.size)) <= slot_capacity
  for at, answer in answers {
    if groups.get(group + 1) == at { group += 1 }
    code = code_of(group)
    if has_room and @key_of(answer) is some(key) {
      slots.push(Key { low: key.low, high: key.high | (u64(code) << code_shift) })
      folded.push(fold(key.low, key.high))
    } else {
      others[answer] = code
    }
  }

  if slots.is_empty() { return Table { hash: Hash {}, others } }

  hash = Hash { ..choose_hash(folded, slot_capacity - @slots_used), first_slot: u32(@slots_used) }
  @slots_used += hash.slot_count()
  for at, slot in slots {
    var free = Int(home_slot(folded[at], hash.multiplier, hash.shift))
    while free == 0 or @words[hash.word_of(free)] != 0 { free = hash.next_slot(free) }
    @words[hash.word_of(free)] = slot.low
    @words[hash.word_of(free) + 1] = slot.high
  }

  Table { hash, is_large: slots.size > max_perfect_keys, others }
}

inline fn Hash.home_of(self, key: Key) -> Int {
  Int(home_slot(fold(key.low, key.high), @multiplier, @shift))
}

fn Hash.slot_count(self) -> Int { 1 << (32 - Int(@shift)) }
fn Hash.word_of(self, slot: Int) -> Int { 2 * (Int(@first_slot) + slot) }
fn Hash.next_slot(self, slot: Int) -> Int { (slot + 1) & (@slot_count() - 1) }

const max_perfect_keys = 256

// Looks for a hash that gives each key a slot of its own, in as small a table as it can. With many
// keys that's hopeless, and it takes the best of a few, in a table that's at most half full.
fn choose_hash(folded: [u32], room: Size) -> Hash {
  fewest = fewest_bits(folded.size)
  (most, tries) = if folded.size > max_perfect_keys { (fewest, 6) } else { (fewest + 3, 24) }
  var best = Hash {}, best_collisions = folded.size + 1, multiplier: u32 = 0x9e37_79b1
  for bits in fewest..=most {
    if 1 << bits > room { break }

    shift = u32(32 - bits)
    var taken_in_try = List.filled(1 << bits, u8(0))
    for attempt in 1..=u8(tries) {
      multiplier = (multiplier *% 1_664_525 +% 1_013_904_222) | 1
      taken_in_try[0] = attempt  // This is an empty cell's slot.
      collisions = folded.count(key => {
        replace(edit taken_in_try[home_slot(key, multiplier, shift)], attempt) == attempt
      })

      if collisions < best_collisions {
        (best, best_collisions) = (Hash { multiplier, shift }, collisions)
      }

      if collisions == 0 { return best }
    }
  }

  best
}

fn fewest_bits(key_count: Size) -> Int { u64(2 * key_count + 1).bit_width() }

// Returns none if the cell isn't exactly one of the table's answers, and isn't empty either.
pub fn Tables.find(self, table: Table, cell: [u8]) -> Code? {
  if cell.is_empty() { return no_answer }

  if @key_of(cell) is some(key) and @find_key(table.hash, key) is some(code) { return code }
  if table.others.is_empty() { none } else { try table.others.get(try cell.utf8()) }
}

pub inline fn Tables.prefetch(self, hash: Hash, key: Key) {
  @words.prefetch(hash.word_of(hash.home_of(key)))
}

// Only looks in the slots.
pub inline fn Tables.find_key(self, hash: Hash, key: Key) -> Code? {
  var slot = hash.home_of(key)
  loop {
    (low, high) = (@words[hash.word_of(slot)], @words[hash.word_of(slot) + 1])
    if low == key.low and high & key_bits == key.high { return Code(high >> code_shift) }
    if low == 0 and slot != 0 { return none }
    slot = hash.next_slot(slot)
  }
}

fn Tables.key_of(self, cell: [u8]) -> Key? {
  if cell.size > max_key_size or cell.has(@separator) { return none }

  middle = min(cell.size, 8)
  Key { low: @word_of_key(cell[..middle]), high: @word_of_key(cell[middle..]) }
}

inline fn Tables.word_of_key(self, bytes: [u8]) -> u64 {
  if bytes.is_empty() { return 0 }
  bytes.load_le64_padded() ^ ((each_byte *% u64(@separator)) >> (64 - 8 * bytes.size))
}
