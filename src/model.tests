// The plain version of the searches, which tries every form that there is. It's written from
// SPEC.md, and calls none of the program's functions.
import ./entry { Entry }
import ./questionnaire { Questionnaire }

pub fn consistent_forms(questionnaire: Questionnaire) -> List<List<Size>> {
  var forms: List<List<Size>> = [[]]
  for question in questionnaire.questions {
    forms = forms.flat_map(form => List.filled_by(question.answers.size, answer => form + [answer]))
  }

  forms.filter(form => not questionnaire.rules.any(rule => {
    rule.conditions.all(condition => condition.is_met_by[form[condition.question]])
  }))
}

// Returns the questions whose recorded answers would have to change. A blank has none to change.
pub fn changes(form: [Entry], filled: [Size]) -> List<Size> {
  var changed = List<Size>()
  for question, entry in form {
    if entry != :blank and entry != :answer(filled[question]) { changed.push(question) }
  }

  changed
}

pub data Mending { referred: List<Size>, asked: List<Size> }

// Of all the sets of answers whose change would mend the form, returns those with the fewest
// confirmed answers, and of those, the ones with the fewest others.
pub fn best_mendings(consistent: [List<Size>], form: [Entry], confirmed: [Size]) -> List<Mending> {
  var all = consistent.map(filled => {
    changed = changes(form, filled)
    Mending {
      referred: changed.filter(at => confirmed.has(at)),
      asked: changed.filter(at => not confirmed.has(at)),
    }
  })

  fewest_referred = all.map(each => each.referred.size).min()
  all.retain(each => each.referred.size == fewest_referred)
  fewest_asked = all.map(each => each.asked.size).min()
  all.filter(each => each.asked.size == fewest_asked)
}
