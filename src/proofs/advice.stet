// Why the advice is enough, and is as cheap as it can be.
part of checker

spec fn is_recorded(coded: Coded, form: Form, question: Size) -> Bool {
  form.unlisted.has(question)
    or (question < min(coded.groups.size, form.codes.size) and form.codes[question] != no_answer)
}

// The set has all the unlisted answers, and no blank.
spec fn is_a_start(coded: Coded, form: Form, changed: [Size]) -> Bool {
  (every question in form.unlisted { changed.has(question) })
    and every question in changed { is_recorded(coded, form, question) }
}

// No set that costs less than this is enough.
spec fn needs(coded: Coded, form: Form, cost: Int) -> Bool {
  every changed: List<Size> {
    if coded.is_enough(form, changed) { total_cost(changed, form.confirmed) >= cost }
  }
}

// The two lists have just the set's questions, and as many are referred as are confirmed.
spec fn divides(asked: [Size], referred: [Size], changed: [Size], form: Form) -> Bool {
  referred.size == count_referred(changed, form.confirmed)
    and asked.size == count_asked(changed, form.confirmed)
    and (every question in changed { asked.has(question) or referred.has(question) })
    and every question in asked + referred { changed.has(question) }
}

spec fn is_divided(asked: [Size], referred: [Size], form: Form) -> Bool {
  (every question in asked { not has(form.confirmed, question) })
    and every question in referred { has(form.confirmed, question) }
}

spec fn is_best(coded: Coded, form: Form, limit: Size, found: Advice?) -> Bool {
  advice = found else return is_over(coded, form, limit)
  changed = advice.asked + advice.referred
  advice.asked.size <= limit
    and changed.size <= Size.max_items()
    and is_a_start(coded, form, changed)
    and coded.is_enough(form, changed)
    and needs(coded, form, changed.size + referral_cost * advice.referred.size)
}

// A set can only keep within the limit by referring more answers than it must.
spec fn is_over(coded: Coded, form: Form, limit: Size) -> Bool {
  every changed: List<Size> {
    if coded.is_enough(form, changed) and count_asked(changed, form.confirmed) <= limit {
      any other: List<Size> {
        coded.is_enough(form, other)
          and count_referred(other, form.confirmed) < count_referred(changed, form.confirmed)
      }
    }
  }
}

spec fn is_cheapest(question: Size, conflict: [Size], form: Form) -> Bool {
  not has(form.confirmed, question) or every other in conflict { has(form.confirmed, other) }
}

// None of the conflict's questions is blank, and every set that's enough has one of them.
spec fn is_binding(coded: Coded, form: Form, conflict: [Size]) -> Bool {
  (every question in conflict { is_recorded(coded, form, question) })
    and every changed: List<Size> {
      if coded.is_enough(form, changed) {
        any question in conflict { changed.has(question) }
      }
    }
}

spec fn are_conflicts(coded: Coded, form: Form, conflicts: [List<Size>]) -> Bool {
  (every conflict in conflicts { is_binding(coded, form, conflict) })
    and every question in form.unlisted { conflicts.has([question]) }
}

// `codes` is the form's, except that some of the questions in `changed` may have no answer.
spec fn is_erased(codes: [Code], recorded: [Code], changed: [Size]) -> Bool {
  codes.size == recorded.size and every question, code in codes {
    code == recorded[question] or (code == no_answer and changed.has(question))
  }
}

proof fn conflict_is_binding(coded: Coded, form: Form, codes: [Code], conflict: [Size]) {
  require coded.is_conflict(codes, conflict), adds_to(form.codes, codes)
  claim is_binding(coded, form, conflict)
}

proof fn unlisted_are_needed(coded: Coded, form: Form, limit: Size) {
  require coded.accepts(form)
  claim needs(coded, form, total_cost(form.unlisted, form.confirmed))
  claim if count_asked(form.unlisted, form.confirmed) > limit { is_over(coded, form, limit) }

  prove every changed: List<Size> {
    if coded.is_enough(form, changed) {
      count_referred(changed, form.confirmed) >= count_referred(form.unlisted, form.confirmed)
        and count_asked(changed, form.confirmed) >= count_asked(form.unlisted, form.confirmed)
    }
  } by {
    subset_is_no_dearer(form.unlisted, changed, form.confirmed)
  }
}

proof fn one_more_is_needed(coded: Coded, form: Form, conflict: [Size], cheapest: Size) {
  require coded.accepts(form),
    coded.is_conflict(form.codes, conflict),
    is_cheapest(cheapest, conflict, form)

  spec cost = total_cost(form.unlisted + [cheapest], form.confirmed)
  claim needs(coded, form, cost)

  prove every changed: List<Size> {
    if coded.is_enough(form, changed) { total_cost(changed, form.confirmed) >= cost }
  } by {
    prove every question in conflict {
      if changed.has(question) { total_cost(changed, form.confirmed) >= cost }
    } by {
      subset_is_no_dearer(form.unlisted + [question], changed, form.confirmed)
    }
  }
}

// If nothing beats `best`, it's a cheapest set, or else all of those ask too many questions.
proof fn cheapest_set_decides(coded: Coded, form: Form, best: List<Size>, limit: Size) {
  require coded.is_enough(form, best),
    needs(coded, form, room_under(best, form.confirmed, limit) + 1)
  claim if count_asked(best, form.confirmed) > limit {
    is_over(coded, form, limit)
  } else {
    needs(coded, form, total_cost(best, form.confirmed))
  }
}

proof fn divided_set_is_best(
  coded: Coded,
  form: Form,
  best: List<Size>,
  advice: Advice,
  limit: Size,
) {
  require divides(advice.asked, advice.referred, best, form), advice.asked.size <= limit
  require is_a_start(coded, form, best), coded.is_enough(form, best)
  require needs(coded, form, total_cost(best, form.confirmed))
  claim is_best(coded, form, limit, advice)

  changed = advice.asked + advice.referred
  prove every question in best { changed.has(question) }
}

// Every set that's enough covers the known conflicts, so it costs as much as their cheapest cover.
proof fn cover_is_needed(coded: Coded, form: Form, conflicts: [List<Size>], cost: Int) {
  require are_conflicts(coded, form, conflicts), takes_at_least(conflicts, form.confirmed, cost)
  claim needs(coded, form, cost)
}

proof fn advice_means_the_same(coded: Coded, recorded: [Entry], form: Form) {
  require coded.is_valid()
  claim every changed: List<Size> {
    if coded.is_read_as(recorded, form) {
      can_mend(coded.questionnaire, recorded, changed) == coded.is_enough(form, changed)
    }
  } by {
    means_the_same(coded, recorded, form, changed)
  }
}

proof fn blank_form_decides(coded: Coded, blank: Form, conflict: List<Size>?) {
  require coded.is_valid(), blank.codes.size >= coded.groups.size, blank.unlisted.is_empty()
  require every code in blank.codes { code == no_answer }
  require if conflict is some(questions) {
    coded.is_conflict(blank.codes, questions)
  } else {
    coded.can_complete(blank.codes, [])
  }

  claim (conflict is none) == any filled: List<Size> { is_consistent(coded.questionnaire, filled) }

  recorded = range_list(0, coded.groups.size).map(_ => Entry.blank)
  means_the_same(coded, recorded, blank, [])
}
