// The plain version of the searches, which tries every form that there is. It's written from
// SPEC.md, and calls none of the program's functions.
import ./entry { Entry }
import ./questionnaire { Questionnaire }

pub fn consistent_forms(questionnaire: Questionnaire) -> List<List<Size>> {
  var forms: List<List<Size>> = [[]]
  for question in questionnaire.questions {
    forms = forms.flat_map(form => List.filled_by(question.answers.size, answer => form + [answer]))
  }

  forms.filter(form => not questionnaire.rules.any(rule => {
    rule.conditions.all(condition => condition.is_met_by[form[condition.question]])
  }))
}

// Returns the questions whose recorded answers would have to change. A blank has none to change.
pub fn changes(form: [Entry], filled: [Size]) -> List<Size> {
  var changed = List<Size>()
  for question, entry in form {
    if entry != :blank and entry != :answer(filled[question]) { changed.push(question) }
  }

  changed
}
