// What it means to mend a form, in terms of the unpacked rules and the answers as they were
// recorded. The checker's claims are stated in these words, and use none of the program's
// shortcuts. A set that's called `changed` has both the questions to ask and the answers to refer.
import ./bits { has }
import ./entry { Entry }
import ./questionnaire { Condition, Questionnaire }

// Some answers to the questions in `changed`, and to the blanks, make the whole form consistent.
pub spec fn can_mend(questionnaire: Questionnaire, form: [Entry], changed: [Size]) -> Bool {
  any filled: List<Size> {
    is_consistent(questionnaire, filled) and keeps_others(form, changed, filled)
  }
}

// Of the answers that a set changes, the confirmed ones are referred, and the others are asked
// again. `confirmed` has a bit for each question.
pub spec fn count_referred(changed: [Size], confirmed: [u64]) -> Int {
  changed.count(question => has(confirmed, question))
}

pub spec fn count_asked(changed: [Size], confirmed: [u64]) -> Int {
  changed.size - count_referred(changed, confirmed)
}

// No set that would mend the form refers fewer answers, or refers as many and asks fewer.
pub spec fn needs_at_least(
  questionnaire: Questionnaire,
  form: [Entry],
  confirmed: [u64],
  referred: Int,
  asked: Int,
) -> Bool {
  every changed: List<Size> {
    if can_mend(questionnaire, form, changed) {
      count_referred(changed, confirmed) > referred
        or (count_referred(changed, confirmed) == referred
          and count_asked(changed, confirmed) >= asked)
    }
  }
}

// A set can only mend the form with `limit` questions asked by referring more answers than it must.
pub spec fn needs_more_than(
  questionnaire: Questionnaire,
  form: [Entry],
  confirmed: [u64],
  limit: Int,
) -> Bool {
  every changed: List<Size> {
    if can_mend(questionnaire, form, changed) and count_asked(changed, confirmed) <= limit {
      any other: List<Size> {
        can_mend(questionnaire, form, other)
          and count_referred(other, confirmed) < count_referred(changed, confirmed)
      }
    }
  }
}

// Every question has one of its own answers, and every rule has a condition that isn't met.
pub spec fn is_consistent(questionnaire: Questionnaire, filled: [Size]) -> Bool {
  filled.size == questionnaire.questions.size
    and (every at, question in questionnaire.questions { filled[at] < question.answers.size })
    and every rule in questionnaire.rules {
      any condition in rule.conditions {
        filled.get(condition.question) is some(answer) and condition.is_met_by.get(answer) == false
      }
    }
}

// Whatever was recorded for a question that isn't in `changed` is still there.
pub spec fn keeps_others(form: [Entry], changed: [Size], filled: [Size]) -> Bool {
  form.size == filled.size and every at, entry in form {
    changed.has(at) or entry is :blank or (entry is :answer(recorded) and recorded == filled[at])
  }
}

// Tests that `filled` has an answer to every question and breaks no rule, and that it only departs
// from the form at its blanks and at the questions in `changed`. Only tests call it, to try
// the definitions above on examples and to check the plain version.
pub fn is_mended(
  questionnaire: Questionnaire,
  form: [Entry],
  changed: [Size],
  filled: [Size],
) -> Bool {
  claim result == (is_consistent(questionnaire, filled) and keeps_others(form, changed, filled))

  if filled.size != questionnaire.questions.size or form.size != filled.size { return false }
  for at, question in questionnaire.questions {
    if filled[at] >= question.answers.size { return false }
    is_kept = match form[at] {
      :blank => true
      :answer(recorded) => recorded == filled[at]
      :unlisted => false
    }

    if not is_kept and not changed.has(at) { return false }
  }

  questionnaire.rules.all(rule => rule.conditions.any(condition => is_escaped(condition, filled)))
}

fn is_escaped(condition: Condition, filled: [Size]) -> Bool {
  condition.question < filled.size and condition.is_met_by.get(filled[condition.question]) == false
}
