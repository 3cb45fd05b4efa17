// Sets aside most of a form's blanks when it has many that aren't in a tail.
//
// Each blank gets a stand-in answer, and any that's in a rule that's still live is made blank
// again. Once no live rule mentions a stand-in, those that are left keep all of their own rules
// whatever else is chosen, just as a harmless blank's answer does.
import ./coded { adds_to }
import ./effort { Effort }
import ./form { Code, no_answer }
import ./packed { Packed }
import ./sieve { Doubts, Sieve }

// Each round can spread the blanks one rule further, and a long chain is quicker to search.
const max_rounds = 6

// Finds a form's doubts, as `Sieve.find_doubts` does, and leaves the form with the stand-ins that
// it kept in `filled`. Returns false if it gives up.
pub simd fn find_doubts(
  sieve: Sieve,
  packed: Packed,
  codes: [Code],
  used: Size,
  edit filled: [Code],
  edit doubts: Doubts,
  edit effort: Effort,
) -> Bool {
  require sieve.stand_ins.size == codes.size, filled.size == codes.size
  proved require sieve.is_sound()
  claim if sieve.accepts(codes, used) { sieve.accepts(filled, used) and adds_to(filled, codes) }
  claim if result and sieve.accepts(codes, used) and doubts.rules.is_empty() {
    sieve.coded.can_complete(filled, [])
  }

  for at, code in codes {
    filled[at] = if code == no_answer { sieve.stand_ins[at] } else { code }
  }

  for _ in 0..max_rounds {
    sieve.find_doubts(filled, used, edit doubts, edit effort)
    var is_settled = true
    for rule in doubts.rules {
      for question in packed.questions_of[rule] {
        effort.count(2)
        if filled[question] != codes[question] {
          (filled[question], is_settled) = (no_answer, false)
        }
      }
    }

    if is_settled { return true }
  }

  false
}
