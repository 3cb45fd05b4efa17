// Sets of bits in words, and the facts about them that the proofs share.

// How a loop over a word's set bits finds the next one, and drops it.
pub proof fn lowest_bit(word: u64) {
  require word != 0
  claim has_bit(word, word.trailing_zeros()) by bits
  claim every at in 0..64 {
    has_bit(word & (word - 1), at) == (has_bit(word, at) and at != word.trailing_zeros())
  } by bits
}

// Bit `at` of a list of words is set, counting from the lowest bit of the first.
pub spec fn has(words: [u64], at: Int) -> Bool {
  0 <= at < 64 * words.size and has_bit(words[at / 64], at % 64)
}

pub inline fn add(edit words: [u64], at: Size) {
  claim at < 64 * words.size
  claim every other in 0..64 * words.size {
    has(words, other) == (other == at or has(old words, other))
  }

  words[at >> 6] |= u64(1) << (at & 63)
}
