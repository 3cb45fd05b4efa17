// What it means to mend a form, in terms of the unpacked rules and the answers as they were
// recorded. The checker's claims are stated in these words, and use none of the program's
// shortcuts.
import ./entry { Entry }
import ./questionnaire { Condition, Questionnaire }

// Some answers to the questions in `asked`, and to the blanks, make the whole form consistent.
pub spec fn can_mend(questionnaire: Questionnaire, form: [Entry], asked: [Size]) -> Bool {
  any filled: List<Size> {
    is_consistent(questionnaire, filled) and keeps_others(form, asked, filled)
  }
}

// No set of fewer than `count` questions would mend the form.
pub spec fn needs_at_least(questionnaire: Questionnaire, form: [Entry], count: Int) -> Bool {
  every asked: List<Size> {
    if can_mend(questionnaire, form, asked) { asked.size >= count }
  }
}

// Every question has one of its own answers, and every rule has a condition that isn't met.
pub spec fn is_consistent(questionnaire: Questionnaire, filled: [Size]) -> Bool {
  filled.size == questionnaire.questions.size
    and (every at, question in questionnaire.questions { filled[at] < question.answers.size })
    and every rule in questionnaire.rules {
      any condition in rule.conditions {
        filled.get(condition.question) is some(answer) and condition.is_met_by.get(answer) == false
      }
    }
}

// Whatever was recorded for a question that isn't asked again is still there.
pub spec fn keeps_others(form: [Entry], asked: [Size], filled: [Size]) -> Bool {
  form.size == filled.size and every at, entry in form {
    asked.has(at) or entry is :blank or (entry is :answer(recorded) and recorded == filled[at])
  }
}

// Tests that `filled` has an answer to every question and breaks no rule, and that it only departs
// from the form at its blanks and at the questions in `asked`. Only tests call it, to try
// the definitions above on examples and to check the plain version.
pub fn is_mended(
  questionnaire: Questionnaire,
  form: [Entry],
  asked: [Size],
  filled: [Size],
) -> Bool {
  claim result == (is_consistent(questionnaire, filled) and keeps_others(form, asked, filled))

  if filled.size != questionnaire.questions.size or form.size != filled.size { return false }
  for at, question in questionnaire.questions {
    if filled[at] >= question.answers.size { return false }
    is_kept = match form[at] {
      :blank => true
      :answer(recorded) => recorded == filled[at]
      :unlisted => false
    }

    if not is_kept and not asked.has(at) { return false }
  }

  questionnaire.rules.all(rule => rule.conditions.any(condition => is_escaped(condition, filled)))
}

fn is_escaped(condition: Condition, filled: [Size]) -> Bool {
  condition.question < filled.size and condition.is_met_by.get(filled[condition.question]) == false
}
