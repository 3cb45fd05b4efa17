// Sets aside most of a form's blanks when it has many that aren't in a tail.
//
// Each blank gets a stand-in answer, and any that's in a rule that's still live is made blank
// again. Once no live rule mentions a stand-in, those that are left keep all of their own rules
// whatever else is chosen, just as a harmless blank's answer does.
part of draft

// Each round can spread the blanks one rule further, and a long chain is quicker to search.
const max_rounds = 6

// Starts a draft of the form, with the stand-ins that it can keep. Returns false if it gives up,
// and the draft then has to be started in another way.
simd fn Draft.start_with_stand_ins(
  edit self,
  sieve: Sieve,
  packed: Packed,
  codes: [Code],
  used: Size,
  edit effort: Effort,
) -> Bool {
  require sieve.stand_ins.size == codes.size, @codes.size == codes.size
  proved require sieve.is_sound()
  claim if sieve.accepts(codes, used) { sieve.accepts(@codes, @used) and adds_to(@codes, codes) }
  claim if result and sieve.accepts(codes, used) { @is_sound(sieve) }

  @used = used
  for at, code in codes {
    @codes[at] = if code == no_answer { sieve.stand_ins[at] } else { code }
  }

  for _ in 0..max_rounds {
    sieve.find_doubts(@codes, @used, edit @doubts, edit effort)
    var is_settled = true
    for rule in @doubts.rules {
      for question in packed.questions_of[rule] {
        effort.count(2)
        if @codes[question] != codes[question] {
          (@codes[question], is_settled) = (no_answer, false)
        }
      }
    }

    if is_settled { return true }
  }

  false
}
