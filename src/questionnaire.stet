// What the census asks, which combinations of answers it rules out, and what it means to mend a
// form. It's all written plainly, since the packed code's results are checked against it.
//
// Questions, answers and rules are referred to by their positions in these lists.

pub data Questionnaire { questions: List<Question>, rules: List<Rule> }

pub data Question { name: Text, answers: List<Text> }

// A combination of answers that can't happen. A form breaks the rule if it meets every condition.
// No two of the conditions are about the same question.
pub data Rule { name: Text, conditions: List<Condition> }

// `is_met_by` has an item for each of the question's answers.
pub data Condition { question: Size, is_met_by: List<Bool> }

// What a form has for one question. An unlisted answer is one that the question doesn't offer.
pub type Entry = blank | answer(Size) | unlisted

// Tests that `filled` has an answer to every question and breaks no rule, and that it only departs
// from the form at its blanks and at the questions in `asked`.
pub fn Questionnaire.is_mended(self, form: [Entry], asked: [Size], filled: [Size]) -> Bool {
  claim result == (is_consistent(self, filled) and keeps_others(form, asked, filled))

  if filled.size != @questions.size or form.size != filled.size { return false }
  for at, question in @questions {
    if filled[at] >= question.answers.size { return false }
    is_kept = match form[at] {
      :blank => true
      :answer(recorded) => recorded == filled[at]
      :unlisted => false
    }

    if not is_kept and not asked.has(at) { return false }
  }

  @rules.all(rule => rule.conditions.any(condition => condition.is_escaped_by(filled)))
}

fn Condition.is_escaped_by(self, filled: [Size]) -> Bool {
  @question < filled.size and @is_met_by.get(filled[@question]) == false
}

// Every question has one of its own answers, and every rule has a condition that isn't met.
pub spec fn is_consistent(questionnaire: Questionnaire, filled: [Size]) -> Bool {
  filled.size == questionnaire.questions.size
    and (every at, question in questionnaire.questions { filled[at] < question.answers.size })
    and every rule in questionnaire.rules {
      any condition in rule.conditions {
        filled.get(condition.question) is some(answer) and condition.is_met_by.get(answer) == false
      }
    }
}

// Whatever was recorded for a question that isn't asked again is still there.
pub spec fn keeps_others(form: [Entry], asked: [Size], filled: [Size]) -> Bool {
  form.size == filled.size and every at, entry in form {
    asked.has(at) or entry is :blank or (entry is :answer(recorded) and recorded == filled[at])
  }
}
