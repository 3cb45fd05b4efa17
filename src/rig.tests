// The checker's parts, set up for tests that call them one at a time, with no limit on effort.
import ./completion { Search }
import ./effort { Effort }
import ./form { Code }
import ./packed { Packed }
import ./questionnaire { Questionnaire }
import ./sieve { Doubts, Sieve }
import ./tails { Tails, find_tails }

pub data Rig { packed: Packed, sieve: Sieve, search: Search }

pub fn Rig.new(questionnaire: Questionnaire, has_tails: Bool = false) -> Rig {
  packed = Packed.new(questionnaire)
  tails = if has_tails { find_tails(packed) } else { Tails.only_empty(packed) }
  Rig { sieve: Sieve.new(questionnaire, packed, tails), search: Search.new(packed), packed }
}

pub fn Rig.all_doubts(self, codes: [Code]) -> Doubts {
  var doubts = Doubts.new(@sieve), effort = Effort.unlimited()
  @sieve.find_all_doubts(codes, edit doubts, edit effort)
  doubts
}

pub fn Rig.find_conflict(edit self, doubts: Doubts) -> List<Size>? {
  var effort = Effort.unlimited()
  @search.find_conflict(@packed, doubts.rules, doubts.open, edit effort)
}

// `doubts` are what a shortcut has left of a form's. They have to lead to a conflict just if all of
// its doubts do, and to the same one unless the search guesses.
pub fn Rig.expect_same_verdict(edit self, doubts: Doubts, codes: [Code]) {
  found = @find_conflict(doubts)
  has_guessed = @search.has_guessed
  expected = @find_conflict(@all_doubts(codes))
  expect (found is none) == (expected is none)
  expect has_guessed or found == expected
}
