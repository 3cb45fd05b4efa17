// Sets of bits in words, and the facts about them that the proofs share.

// How a loop over a word's set bits finds the next one, and drops it.
pub proof fn lowest_bit(word: u64) {
  require word != 0
  claim has_bit(word, word.trailing_zeros()) by bits
  claim every at in 0..64 {
    has_bit(word & (word - 1), at) == (has_bit(word, at) and at != word.trailing_zeros())
  } by bits
}

pub proof fn below_lowest_bit(word: u64) {
  spec lowest = word.trailing_zeros()
  claim lowest == 64 or has_bit(word, lowest) by bits
  claim every at in 0..64 {
    has_bit((word -% 1) & ~word, at) == (at < lowest) and not (at < lowest and has_bit(word, at))
  } by bits
}

pub proof fn highest_bit(word: u64) {
  require word != 0
  claim has_bit(word, word.bit_width() - 1) by bits
  claim every at in 0..64 {
    if has_bit(word, at) { at < word.bit_width() }
  } by bits
}

// Bit `at` of a list of words is set, counting from the lowest bit of the first.
pub spec fn has(words: [u64], at: Int) -> Bool {
  0 <= at < 64 * words.size and has_bit(words[at / 64], at % 64)
}

// Returns a position's bit within its word.
pub inline fn bit(at: Size) -> u64 { u64(1) << (at & 63) }

pub inline fn contains(words: [u64], at: Size) -> Bool {
  claim result == has(words, at)

  words[at >> 6] & bit(at) != 0
}

pub inline fn add(edit words: [u64], at: Size) {
  claim at < 64 * words.size
  claim every other in 0..64 * words.size {
    has(words, other) == (other == at or has(old words, other))
  }

  words[at >> 6] |= bit(at)
}

// Returns true if that adds anything.
pub inline fn add_all(edit set: [u64], other: [u64]) -> Bool {
  require other.size == set.size
  claim every at in 0..64 * set.size { has(set, at) == (has(old set, at) or has(other, at)) }
  claim result or set == old set

  var added: u64 = 0
  for word, bits in other {
    added |= bits & ~set[word]
    set[word] |= bits
  }

  added != 0
}

pub spec fn share(set: [u64], other: [u64]) -> Bool {
  opaque
  any member in 0..64 * set.size { has(set, member) and has(other, member) }
}

pub inline fn overlaps(set: [u64], other: [u64]) -> Bool {
  claim result == share(set, other)

  var common: u64 = 0
  for word, bits in set { common |= bits & other[word] }

  common != 0
}

// Tests that the sets share a member that isn't in `excluded`.
pub inline fn overlaps_outside(set: [u64], other: [u64], excluded: [u64]) -> Bool {
  claim if result {
    any member in 0..64 * set.size {
      has(set, member) and has(other, member) and not has(excluded, member)
    }
  }

  var common: u64 = 0
  for word, bits in set { common |= bits & other[word] & ~excluded[word] }

  common != 0
}

// Returns the set's first member that isn't in `excluded`.
pub inline fn first_outside(set: [u64], excluded: [u64]) -> Size? {
  claim if result is some(member) { has(set, member) and not has(excluded, member) }
  claim if result is none { is_within(set, excluded) }

  for word, bits in set {
    rest = bits & ~excluded[word]
    if rest != 0 { return 64 * word + rest.trailing_zeros() }
  }

  none
}

pub spec fn is_within(set: [u64], other: [u64]) -> Bool {
  every member in 0..64 * set.size {
    if has(set, member) { has(other, member) }
  }
}

pub inline fn complement(set: [u64]) -> List<u64> {
  claim result.size == set.size and every at in 0..64 * set.size { has(result, at) != has(set, at) }

  set.map(bits => ~bits)
}

pub inline fn is_empty(set: [u64]) -> Bool { set.all(bits => bits == 0) }

// Tests that the set has exactly one member.
pub inline fn is_single(set: [u64]) -> Bool {
  claim if result { has_at_most_one(set) }

  var count = 0
  for word, bits in set {
    invariant count >= 0
      and if count == 0 {
        every done in 0..word { set[done] == 0 }
      }

    invariant if count == 1 { has_at_most_one(set[..word]) }

    if bits != 0 {
      count += if bits & (bits - 1) == 0 { 1 } else { 2 }
    }

    proof if bits != 0 { lowest_bit(bits) }
  }

  count == 1
}

pub spec fn has_at_most_one(set: [u64]) -> Bool {
  every at in 0..64 * set.size {
    every other in 0..64 * set.size {
      if has(set, at) and has(set, other) { at == other }
    }
  }
}

pub inline fn first_member(set: [u64]) -> Size {
  claim has(set, result)

  word = set.find_where(bits => bits != 0) else panic("no set is empty")
  64 * word + set[word].trailing_zeros()
}

// Returns the set's first member that's at least `from`.
pub inline fn first_from(set: [u64], from: Size) -> Size? {
  var wanted = u64.max_value() <<% (from & 63)
  for word in from >> 6..set.size {
    if set[word] & wanted != 0 { return 64 * word + (set[word] & wanted).trailing_zeros() }
    wanted = u64.max_value()
  }

  none
}

pub inline fn each_member(set: [u64], visit: fn(Size)) {
  for word, bits in set {
    var rest = bits
    while rest != 0 {
      visit(64 * word + rest.trailing_zeros())
      rest &= rest - 1
    }
  }
}

// Adds the set's members to the end of a list.
pub inline fn list_members(set: [u64], edit members: List<Size>) {
  spec start = old members.size
  claim members.size >= start and members[..start] == old members
  claim lists(members[start..], set)

  for word, bits in set {
    var rest = bits
    while rest != 0 {
      invariant lists_part(members[start..], set, word, rest)
      invariant every at in 0..64 {
        if has_bit(rest, at) { has_bit(bits, at) }
      }

      members.push(64 * word + rest.trailing_zeros())
      rest &= rest - 1
    }
  }
}

// `members` has each of the set's members once.
pub spec fn lists(members: [Size], set: [u64]) -> Bool { lists_part(members, set, set.size, 0) }

// The same for the words before `word`, and for that word's members that aren't in `rest`.
spec fn lists_part(members: [Size], set: [u64], word: Int, rest: u64) -> Bool {
  members.all_distinct(member => member)
    and (every member in members { is_listed(set, word, rest, member) })
    and every at in 0..64 * set.size {
      if is_listed(set, word, rest, at) {
        any member in members { member == at }
      }
    }
}

spec fn is_listed(set: [u64], word: Int, rest: u64, at: Int) -> Bool {
  has(set, at) and (at / 64 < word or (at / 64 == word and not has_bit(rest, at % 64)))
}
