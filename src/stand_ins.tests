import random
import ./completion { Search }
import ./effort { Effort }
import ./form { code_of }
import ./samples
import ./tails { find_tails }

test "whatever the stand-ins are, the doubts lead to the same verdict as all the rules" (
  seed: u64,
) {
  var rng = random.new(seed), effort = Effort.unlimited()
  household = samples.random_household(edit rng)
  packed = Packed.new(household.questionnaire)
  sieve = Sieve.new(household.questionnaire, packed, find_tails(packed))
  var doubts = Doubts.new(sieve), search = Search.new(packed)
  for _ in 0..10 {
    form = samples.form_of(household.random_form(edit rng), packed)
    var stand_ins = List.filled(form.codes.size, no_answer)
    for question, groups in packed.groups {
      allowed = samples.group_of(packed, question, household.allowed[question])
      stand_ins[question] = code_of(if rng.chance(0.9) { allowed } else { rng.below(groups.size) })
    }

    var filled = List.filled(form.codes.size, no_answer)
    if not find_doubts(
      sieve,
      packed,
      stand_ins,
      form.codes,
      form.used,
      edit filled,
      edit doubts,
      edit effort,
    ) {
      continue
    }

    found = search.find_conflict(packed, doubts.rules, doubts.open, edit effort)
    has_guessed = search.has_guessed
    sieve.find_all_doubts(form.codes, edit doubts, edit effort)
    expected = search.find_conflict(packed, doubts.rules, doubts.open, edit effort)
    expect (found is none) == (expected is none)
    expect has_guessed or found == expected
  }
}
