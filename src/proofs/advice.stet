// Why the advice is enough, and is as short as it can be.
part of checker

spec fn is_recorded(coded: Coded, form: Form, question: Size) -> Bool {
  form.unlisted.has(question)
    or (question < min(coded.groups.size, form.codes.size) and form.codes[question] != no_answer)
}

// The set has all the unlisted answers, and no blank.
spec fn is_a_start(coded: Coded, form: Form, asked: [Size]) -> Bool {
  (every question in form.unlisted { asked.has(question) })
    and every question in asked { is_recorded(coded, form, question) }
}

// No set of fewer than `count` questions is enough.
spec fn needs(coded: Coded, form: Form, count: Int) -> Bool {
  every asked: List<Size> {
    if coded.is_enough(form, asked) { asked.size >= count }
  }
}

spec fn is_best(coded: Coded, form: Form, limit: Size, found: List<Size>?) -> Bool {
  asked = found else return needs(coded, form, limit + 1)
  asked.size <= limit
    and is_a_start(coded, form, asked)
    and coded.is_enough(form, asked)
    and needs(coded, form, asked.size)
}

// None of the conflict's questions is blank, and every set that's enough has one of them.
spec fn is_binding(coded: Coded, form: Form, conflict: [Size]) -> Bool {
  (every question in conflict { is_recorded(coded, form, question) }) and every asked: List<Size> {
    if coded.is_enough(form, asked) {
      any question in conflict { asked.has(question) }
    }
  }
}

spec fn are_conflicts(coded: Coded, form: Form, conflicts: [List<Size>]) -> Bool {
  (every conflict in conflicts { is_binding(coded, form, conflict) })
    and every question in form.unlisted { conflicts.has([question]) }
}

// `codes` is the form's, except that some of the questions in `asked` may have no answer.
spec fn is_erased(codes: [Code], recorded: [Code], asked: [Size]) -> Bool {
  codes.size == recorded.size and every question, code in codes {
    code == recorded[question] or (code == no_answer and asked.has(question))
  }
}

proof fn conflict_is_binding(coded: Coded, form: Form, codes: [Code], conflict: [Size]) {
  require coded.is_conflict(codes, conflict), adds_to(form.codes, codes)
  claim is_binding(coded, form, conflict)
}

proof fn unlisted_are_needed(coded: Coded, form: Form) {
  require coded.accepts(form)
  claim needs(coded, form, form.unlisted.size)

  prove every asked: List<Size> {
    if coded.is_enough(form, asked) { asked.size >= form.unlisted.size }
  } by {
    pigeonhole(form.unlisted, question => question, asked)
  }
}

proof fn one_more_is_needed(coded: Coded, form: Form, conflict: [Size]) {
  require coded.accepts(form), coded.is_conflict(form.codes, conflict)
  claim needs(coded, form, form.unlisted.size + 1)

  prove every asked: List<Size> {
    if coded.is_enough(form, asked) { asked.size > form.unlisted.size }
  } by {
    pigeonhole(form.unlisted, question => question, asked)
  }
}

proof fn cover_is_needed(coded: Coded, form: Form, conflicts: [List<Size>], count: Int) {
  require are_conflicts(coded, form, conflicts), takes_at_least(conflicts, [], count)
  claim needs(coded, form, count)
}

proof fn advice_means_the_same(coded: Coded, recorded: [Entry], form: Form) {
  require coded.is_valid()
  claim every asked: List<Size> {
    if coded.is_read_as(recorded, form) {
      can_mend(coded.questionnaire, recorded, asked) == coded.is_enough(form, asked)
    }
  } by {
    means_the_same(coded, recorded, form, asked)
  }
}

proof fn blank_form_decides(coded: Coded, blank: Form, conflict: List<Size>?) {
  require coded.is_valid(), blank.codes.size >= coded.groups.size, blank.unlisted.is_empty()
  require every code in blank.codes { code == no_answer }
  require if conflict is some(questions) {
    coded.is_conflict(blank.codes, questions)
  } else {
    coded.can_complete(blank.codes, [])
  }

  claim (conflict is none) == any filled: List<Size> { is_consistent(coded.questionnaire, filled) }

  recorded = range_list(0, coded.groups.size).map(_ => Entry.blank)
  means_the_same(coded, recorded, blank, [])
}
