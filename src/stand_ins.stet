// Sets aside most of a form's blanks when it has many that aren't in a tail.
//
// Each blank gets a stand-in answer, and any that's in a rule that's still live is made blank
// again. Once no live rule mentions a stand-in, those that are left keep all of their own rules
// whatever else is chosen, just as a harmless blank's answer does.
import ./form { Code, no_answer }
import ./packed { Packed }
import ./sieve { Doubts, Sieve }

// Each round can spread the blanks one rule further, and a long chain is quicker to search.
const max_rounds = 6

// Finds a form's doubts, as `Sieve.find_doubts` does. Returns false if it gives up.
pub simd fn find_doubts(
  sieve: Sieve,
  packed: Packed,
  stand_ins: [Code],
  codes: [Code],
  used: Size,
  edit doubts: Doubts,
) -> Bool {
  require stand_ins.size == codes.size
  proved require sieve.is_sound()

  var filled = copy codes
  for at, edit code in filled {
    code = if code == no_answer { stand_ins[at] } else { code }
  }

  for _ in 0..max_rounds {
    sieve.find_doubts(filled, used, edit doubts)
    var is_settled = true
    for rule in doubts.rules {
      packed.each_question(rule, question => {
        if filled[question] != codes[question] {
          (filled[question], is_settled) = (no_answer, false)
        }
      })
    }

    if is_settled { return true }
  }

  false
}
