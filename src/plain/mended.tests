// What it means to mend a form. The plain version checks each of its results against this.
import ../entry { Entry }
import ../questionnaire { Condition, Question, Questionnaire, Rule }

// Tests that `filled` has an answer to every question and breaks no rule, and that it only departs
// from the form at its blanks and at the questions in `asked`.
pub fn is_mended(
  questionnaire: Questionnaire,
  form: [Entry],
  asked: [Size],
  filled: [Size],
) -> Bool {
  claim result == (is_consistent(questionnaire, filled) and keeps_others(form, asked, filled))

  if filled.size != questionnaire.questions.size or form.size != filled.size { return false }
  for at, question in questionnaire.questions {
    if filled[at] >= question.answers.size { return false }
    is_kept = match form[at] {
      :blank => true
      :answer(recorded) => recorded == filled[at]
      :unlisted => false
    }

    if not is_kept and not asked.has(at) { return false }
  }

  questionnaire.rules.all(rule => rule.conditions.any(condition => condition.is_escaped_by(filled)))
}

fn Condition.is_escaped_by(self, filled: [Size]) -> Bool {
  @question < filled.size and @is_met_by.get(filled[@question]) == false
}

// Every question has one of its own answers, and every rule has a condition that isn't met.
pub spec fn is_consistent(questionnaire: Questionnaire, filled: [Size]) -> Bool {
  filled.size == questionnaire.questions.size
    and (every at, question in questionnaire.questions { filled[at] < question.answers.size })
    and every rule in questionnaire.rules {
      any condition in rule.conditions {
        filled.get(condition.question) is some(answer) and condition.is_met_by.get(answer) == false
      }
    }
}

// Whatever was recorded for a question that isn't asked again is still there.
pub spec fn keeps_others(form: [Entry], asked: [Size], filled: [Size]) -> Bool {
  form.size == filled.size and every at, entry in form {
    asked.has(at) or entry is :blank or (entry is :answer(recorded) and recorded == filled[at])
  }
}

fn no_married_child() -> Questionnaire {
  Questionnaire {
    questions: [
      Question { name: "age", answers: Frozen.of(["child", "adult"]) },
      Question { name: "married", answers: Frozen.of(["no", "yes"]) },
    ],
    rules: [
      Rule {
        name: "a child isn't married",
        conditions: [
          Condition { question: 0, is_met_by: [true, false] },
          Condition { question: 1, is_met_by: [false, true] },
        ],
      },
    ],
  }
}

const married_child: List<Entry> = [:answer(0), :answer(1)]

test "a form is mended by changing an answer that's asked again, or by filling a blank" {
  expect is_mended(no_married_child(), married_child, [0], [1, 1])
  expect is_mended(no_married_child(), married_child, [1], [0, 0])
  expect is_mended(no_married_child(), [:blank, :answer(1)], [], [1, 1])
  expect is_mended(no_married_child(), [:unlisted, :answer(1)], [0], [1, 1])
}

test "a form that still breaks a rule isn't mended" {
  expect not is_mended(no_married_child(), married_child, [0, 1], [0, 1])
}

test "an answer that isn't asked again can't change" {
  expect not is_mended(no_married_child(), married_child, [1], [1, 1])
  expect not is_mended(no_married_child(), [:unlisted, :answer(1)], [], [1, 1])
}

test "every question needs one of its own answers" {
  expect not is_mended(no_married_child(), married_child, [0, 1], [1, 2])
  expect not is_mended(no_married_child(), married_child, [0, 1], [1])
}
