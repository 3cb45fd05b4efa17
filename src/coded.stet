// What it means to mend a form, said again in terms of codes, which are all that the checker sees.
// `means_the_same` proves that nothing is lost on the way.
import ./entry { Entry }
import ./form { Code, Form, no_answer }
import ./groups { are_alike, are_firsts, are_groups, is_in_group }
import ./mended { can_mend, is_consistent, keeps_others }
import ./questionnaire { Questionnaire }

// A questionnaire, and the first answer of each group, for each question.
pub spec data Coded { questionnaire: Questionnaire, groups: List<List<Size>> }

pub spec fn Coded.is_valid(self) -> Bool {
  opaque
  @questionnaire.is_well_formed() and are_groups(@questionnaire, @groups)
}

// The form has the right code for each of the recorded answers. It's the reader's job to see to it.
pub spec fn Coded.is_read_as(self, recorded: [Entry], form: Form) -> Bool {
  recorded.size == @groups.size and @accepts(form) and every question, entry in recorded {
    form.unlisted.has(question) == (entry is :unlisted)
      and if entry is :answer(answer) {
        @has_code(question, answer, form.codes[question])
      } else {
        form.codes[question] == no_answer
      }
  }
}

pub spec fn Coded.has_code(self, question: Int, answer: Int, code: Int) -> Bool {
  0 <= question < min(@groups.size, @questionnaire.questions.size)
    and answer < @questionnaire.questions[question].answers.size
    and is_in_group(@groups[question], answer, code - 1)
}

// The form is one that could have been read.
pub spec fn Coded.accepts(self, form: Form) -> Bool {
  @are_codes(form.codes)
    and (every question in form.used..@groups.size { form.codes[question] == no_answer })
    and form.unlisted.all_distinct(question => question)
    and every question in form.unlisted {
      question < @groups.size and form.codes[question] == no_answer
    }
}

pub spec fn Coded.are_codes(self, codes: [Code]) -> Bool {
  codes.size >= @groups.size
    and every question in 0..@groups.size { codes[question] <= @groups[question].size }
}

// This answer to the question fails to meet one of the rule's conditions.
pub spec fn Coded.is_escape(self, rule: Int, question: Int, code: Int) -> Bool {
  opaque
  0 <= rule < @questionnaire.rules.size
    and 0 <= question < @groups.size
    and 1 <= code <= @groups[question].size
    and any condition in @questionnaire.rules[rule].conditions {
      condition.question == question
        and condition.is_met_by.get(@groups[question][code - 1]) == false
    }
}

// A code for each question. One that no answer has says that any answer would do.
pub spec data Choice { codes: List<Int> }

pub spec fn Choice.with_code(self, question: Int, code: Int) -> Choice {
  if 0 <= question < @codes.size {
    Choice { codes: @codes.with_item_at(question, code) }
  } else {
    self
  }
}

pub spec fn Coded.keeps(self, rule: Int, choice: Choice) -> Bool {
  any question in 0..choice.codes.size { @is_escape(rule, question, choice.codes[question]) }
}

pub spec fn Coded.allows(self, choice: Choice) -> Bool {
  choice.codes.size == @groups.size
    and every rule in 0..@questionnaire.rules.size { @keeps(rule, choice) }
}

// The choice has every answer in `codes`, except for the questions in `changed`.
pub spec fn Choice.agrees_with(self, codes: [Code], changed: [Size]) -> Bool {
  @codes.size <= codes.size and every question in 0..@codes.size {
    codes[question] == no_answer or changed.has(question) or @codes[question] == codes[question]
  }
}

pub spec fn Coded.can_complete(self, codes: [Code], changed: [Size]) -> Bool {
  opaque
  any choice: Choice { @allows(choice) and choice.agrees_with(codes, changed) }
}

// These questions all have answers in `codes`, and no consistent form has all of those answers.
pub spec fn Coded.is_conflict(self, codes: [Code], questions: [Size]) -> Bool {
  opaque
  (every question in questions {
    question < min(@groups.size, codes.size) and codes[question] != no_answer
  })
    and every choice: Choice {
      if @allows(choice) {
        any question in questions { choice.codes[question] != codes[question] }
      }
    }
}

// `filled` has every answer that `codes` has.
pub spec fn adds_to(filled: [Code], codes: [Code]) -> Bool {
  filled.size == codes.size and every at, code in codes { code == no_answer or filled[at] == code }
}

// Erasing an answer can't stop a form from being completed, and nor can letting it change.
pub proof fn fewer_answers_can_be_completed(
  coded: Coded,
  filled: [Code],
  codes: [Code],
  changed: [Size],
) {
  require coded.can_complete(filled, []), filled.size == codes.size
  require every at, code in codes { code == no_answer or changed.has(at) or filled[at] == code }
  claim coded.can_complete(codes, changed)
}

pub spec fn Coded.is_enough(self, form: Form, changed: [Size]) -> Bool {
  (every question in form.unlisted { changed.has(question) }) and @can_complete(form.codes, changed)
}

pub proof fn means_the_same(coded: Coded, recorded: [Entry], form: Form, changed: [Size]) {
  require coded.is_valid(), coded.is_read_as(recorded, form)
  claim can_mend(coded.questionnaire, recorded, changed) == coded.is_enough(form, changed)

  prove every filled: List<Size> {
    if is_consistent(coded.questionnaire, filled) and keeps_others(recorded, changed, filled) {
      coded.is_enough(form, changed)
    }
  } by {
    answers_have_codes(coded, recorded, form, changed, filled)
  }

  prove every choice: Choice {
    if coded.is_enough(form, changed)
        and coded.allows(choice)
        and choice.agrees_with(form.codes, changed) {
      can_mend(coded.questionnaire, recorded, changed)
    }
  } by {
    codes_have_answers(coded, recorded, form, changed, choice)
  }
}

spec fn group_of(firsts: [Size], answer: Int) -> Int {
  claim if firsts.size > 0 and firsts[0] <= answer { is_in_group(firsts, answer, result) }

  if firsts.size <= 1 or firsts[firsts.size - 1] <= answer { return firsts.size - 1 }
  group_of(firsts[..firsts.size - 1], answer)
}

proof fn answers_have_codes(
  coded: Coded,
  recorded: [Entry],
  form: Form,
  changed: [Size],
  filled: [Size],
) {
  require coded.is_valid(), coded.is_read_as(recorded, form)
  require is_consistent(coded.questionnaire, filled), keeps_others(recorded, changed, filled)
  claim coded.is_enough(form, changed)

  choice = Choice {
    codes: range_list(0, filled.size).map(at => group_of(coded.groups[at], filled[at]) + 1),
  }

  prove every rule in 0..coded.questionnaire.rules.size { coded.keeps(rule, choice) }
}

// The answer that a code stands for: the recorded one if that has the code, or its group's first.
spec fn answer_for(coded: Coded, question: Int, code: Int, entry: Entry) -> Size {
  if entry is :answer(answer) and coded.has_code(question, answer, code) { return answer }
  firsts = coded.groups.get(question) else return 0
  firsts.get(code - 1) else 0
}

proof fn codes_have_answers(
  coded: Coded,
  recorded: [Entry],
  form: Form,
  changed: [Size],
  choice: Choice,
) {
  require coded.is_valid(), coded.is_read_as(recorded, form), coded.is_enough(form, changed)
  require coded.allows(choice), choice.agrees_with(form.codes, changed)
  claim can_mend(coded.questionnaire, recorded, changed)

  filled =
    range_list(0, recorded.size).map(at => answer_for(coded, at, choice.codes[at], recorded[at]))

  // Any answer in a group escapes the same rules as the group's first.
  prove every at, rule in coded.questionnaire.rules {
    any condition in rule.conditions {
      filled.get(condition.question) is some(answer) and condition.is_met_by.get(answer) == false
    }
  } by {
    prove coded.keeps(at, choice)
  }
}
