// Facts about counting a word's set bits, and about dropping them one at a time.
import ./bits { lowest_bit }

// How many of the bits below `at` are set.
pub spec fn rank(word: u64, at: Int) -> Int {
  claim 0 <= result <= max(at, 0)

  if at <= 0 { 0 } else { rank(word, at - 1) + Int(has_bit(word, at - 1)) }
}

pub proof fn rank_grows(word: u64, at: Int, later: Int) {
  require 0 <= at <= later
  claim rank(word, at) + Int(at < later and has_bit(word, at)) <= rank(word, later)
}

pub proof fn count_is_rank(word: u64) { claim word.count_ones() == rank(word, 64) }

// `rest` is the word without its lowest `dropped` set bits.
pub spec fn is_rest(word: u64, rest: u64, dropped: Int) -> Bool {
  every at in 0..64 {
    has_bit(rest, at) == (has_bit(word, at) and rank(word, at) >= dropped)
  }
}

proof fn has_each_rank(word: u64, wanted: Int, end: Int) {
  require 0 <= wanted < rank(word, end), end <= 64
  claim any at in 0..end { has_bit(word, at) and rank(word, at) == wanted }

  if wanted < rank(word, end - 1) { has_each_rank(word, wanted, end - 1) }
}

pub proof fn drop_lowest(word: u64, rest: u64, dropped: Int) {
  require is_rest(word, rest, dropped), dropped >= 0
  claim is_rest(word, rest & (rest -% 1), dropped + 1)
  claim (rest == 0) == (rank(word, 64) <= dropped)
  claim every at in 0..64 {
    (has_bit(word, at) and rank(word, at) == dropped) == (at == rest.trailing_zeros())
  }

  prove every at in 0..64 {
    if has_bit(word, at) { rank(word, at) < rank(word, 64) }
  } by {
    rank_grows(word, at, 64)
  }

  if rank(word, 64) > dropped { has_each_rank(word, dropped, 64) }
  if rest == 0 { return }
  lowest_bit(rest)
  lowest = rest.trailing_zeros()

  prove every at in lowest + 1..64 { rank(word, at) > rank(word, lowest) }

  prove rank(word, lowest) == dropped
}
