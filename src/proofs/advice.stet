// Why the advice is enough, and is as cheap as it can be.
part of checker

spec fn is_recorded(coded: Coded, form: Form, question: Size) -> Bool {
  form.unlisted.has(question)
    or (question < min(coded.groups.size, form.codes.size) and form.codes[question] != no_answer)
}

// The set has all the unlisted answers, and no blank.
spec fn is_a_start(coded: Coded, form: Form, asked: [Size]) -> Bool {
  (every question in form.unlisted { asked.has(question) })
    and every question in asked { is_recorded(coded, form, question) }
}

// No set that costs less than this is enough.
spec fn needs(coded: Coded, form: Form, cost: Int) -> Bool {
  every changed: List<Size> {
    if coded.is_enough(form, changed) { total_cost(changed, form.confirmed) >= cost }
  }
}

// The advice refers the set's confirmed questions, and asks the others.
spec fn divides(advice: Advice, changed: [Size], form: Form) -> Bool {
  advice.referred == changed.filter(question => has(form.confirmed, question))
    and advice.asked == changed.filter(question => not has(form.confirmed, question))
}

spec fn is_best(coded: Coded, form: Form, limit: Size, found: Advice?) -> Bool {
  advice = found else return is_over(coded, form, limit)
  advice.asked.size <= limit and any changed: List<Size> {
    divides(advice, changed, form)
      and is_a_start(coded, form, changed)
      and coded.is_enough(form, changed)
      and needs(coded, form, total_cost(changed, form.confirmed))
  }
}

// A set can only keep within the limit by referring more answers than it must.
spec fn is_over(coded: Coded, form: Form, limit: Size) -> Bool {
  every changed: List<Size> {
    if coded.is_enough(form, changed) and count_asked(changed, form.confirmed) <= limit {
      any other: List<Size> {
        coded.is_enough(form, other)
          and count_referred(other, form.confirmed) < count_referred(changed, form.confirmed)
      }
    }
  }
}

spec fn is_cheapest(question: Size, conflict: [Size], form: Form) -> Bool {
  not has(form.confirmed, question) or every other in conflict { has(form.confirmed, other) }
}

// None of the conflict's questions is blank, and every set that's enough has one of them.
spec fn is_binding(coded: Coded, form: Form, conflict: [Size]) -> Bool {
  (every question in conflict { is_recorded(coded, form, question) }) and every asked: List<Size> {
    if coded.is_enough(form, asked) {
      any question in conflict { asked.has(question) }
    }
  }
}

spec fn are_conflicts(coded: Coded, form: Form, conflicts: [List<Size>]) -> Bool {
  (every conflict in conflicts { is_binding(coded, form, conflict) })
    and every question in form.unlisted { conflicts.has([question]) }
}

// `codes` is the form's, except that some of the questions in `asked` may have no answer.
spec fn is_erased(codes: [Code], recorded: [Code], asked: [Size]) -> Bool {
  codes.size == recorded.size and every question, code in codes {
    code == recorded[question] or (code == no_answer and asked.has(question))
  }
}

proof fn conflict_is_binding(coded: Coded, form: Form, codes: [Code], conflict: [Size]) {
  require coded.is_conflict(codes, conflict), adds_to(form.codes, codes)
  claim is_binding(coded, form, conflict)
}

proof fn unlisted_are_needed(coded: Coded, form: Form) {
  require coded.accepts(form)
  claim needs(coded, form, form.unlisted.size)

  prove every asked: List<Size> {
    if coded.is_enough(form, asked) { asked.size >= form.unlisted.size }
  } by {
    pigeonhole(form.unlisted, question => question, asked)
  }
}

proof fn one_more_is_needed(coded: Coded, form: Form, conflict: [Size]) {
  require coded.accepts(form), coded.is_conflict(form.codes, conflict)
  claim needs(coded, form, form.unlisted.size + 1)

  prove every asked: List<Size> {
    if coded.is_enough(form, asked) { asked.size > form.unlisted.size }
  } by {
    pigeonhole(form.unlisted, question => question, asked)
  }
}

proof fn cover_is_needed(coded: Coded, form: Form, conflicts: [List<Size>], cost: Int) {
  require are_conflicts(coded, form, conflicts), takes_at_least(conflicts, form.confirmed, cost)
  claim needs(coded, form, cost)
}

proof fn advice_means_the_same(coded: Coded, recorded: [Entry], form: Form) {
  require coded.is_valid()
  claim every asked: List<Size> {
    if coded.is_read_as(recorded, form) {
      can_mend(coded.questionnaire, recorded, asked) == coded.is_enough(form, asked)
    }
  } by {
    means_the_same(coded, recorded, form, asked)
  }
}

proof fn blank_form_decides(coded: Coded, blank: Form, conflict: List<Size>?) {
  require coded.is_valid(), blank.codes.size >= coded.groups.size, blank.unlisted.is_empty()
  require every code in blank.codes { code == no_answer }
  require if conflict is some(questions) {
    coded.is_conflict(blank.codes, questions)
  } else {
    coded.can_complete(blank.codes, [])
  }

  claim (conflict is none) == any filled: List<Size> { is_consistent(coded.questionnaire, filled) }

  recorded = range_list(0, coded.groups.size).map(_ => Entry.blank)
  means_the_same(coded, recorded, blank, [])
}
