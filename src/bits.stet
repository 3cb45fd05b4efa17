// Facts about the bits of a word, for the proofs.

// How a loop over a word's set bits finds the next one, and drops it.
pub proof fn lowest_bit(word: u64) {
  require word != 0
  claim has_bit(word, word.trailing_zeros()) by bits
  claim every at in 0..64 {
    has_bit(word & (word - 1), at) == (has_bit(word, at) and at != word.trailing_zeros())
  } by bits
}
