import random
import ./rig { Rig }
import ./samples
import ./sieve { replace_stand_ins }

test "whatever the stand-ins are, the doubts lead to the same verdict as all the rules" (
  seed: u64,
) {
  var rng = random.new(seed), effort = Effort.unlimited()
  household = samples.random_household(edit rng)
  var rig = Rig.new(household.questionnaire, has_tails: true)
  var draft = Draft.new(rig.sieve, rig.packed)
  for _ in 0..10 {
    form = samples.form_of(household.random_form(edit rng), rig.packed)
    var stand_ins = List.filled(form.codes.size, no_answer)
    for question, groups in rig.packed.groups {
      allowed = samples.group_of(rig.packed, question, household.allowed[question])
      stand_ins[question] = code_of(if rng.chance(0.9) { allowed } else { rng.below(groups.size) })
    }

    replace_stand_ins(edit rig.sieve, stand_ins)
    if draft.start_with_stand_ins(rig.sieve, rig.packed, form.codes, form.used, edit effort) {
      rig.expect_same_verdict(draft.doubts, form.codes)
    }
  }
}
