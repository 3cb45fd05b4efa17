// Finds the fewest questions to ask again.
//
// Any set that mends a form has a question from each of its conflicts, so no set is cheaper than
// the cheapest cover of the conflicts that are known. If that cover mends the form, it's the
// answer. If not, trying it shows a new conflict, and the search goes round again.
import ../entry { Entry }
import ../questionnaire { Questionnaire }
import ./completion { complete }
import ./cover { cheapest_cover, confirmed_price, price_of }
import ../mended { is_consistent, is_mended, keeps_others }
import ./packed { Packed }
import ./rules_file

pub type Checker { pub readonly questionnaire: Questionnaire, packed: Packed }

// Returns none if the rules allow no form at all, when even a blank one would be a contradiction.
pub fn Checker.new(take questionnaire: Questionnaire) -> Checker? {
  packed = Packed.new(questionnaire)
  blank_form = List.filled(questionnaire.questions.size, Entry.blank)
  if complete(packed, blank_form, []) is :conflict(_) { return none }
  Checker { questionnaire, packed }
}

// `changed` is in order, and is empty if the form is consistent. `filled` shows that it's enough.
// Each question in `changed` is in at least one of the `conflicts`. Those that are confirmed are
// referred, and the others are asked again.
pub data Advice { changed: List<Size>, filled: List<Size>, conflicts: List<List<Size>> = [] }

// Returns none if the form needs more than `limit` questions asked again.
pub fn Checker.advise(self, form: [Entry], confirmed: [Size], limit: Size) -> Advice? {
  // The questions admit a consistent form that keeps every other recorded answer. This holds
  // because the result is checked on every call. That no smaller set does is only tested.
  claim if result is some(found) {
    is_consistent(@questionnaire, found.filled) and keeps_others(form, found.changed, found.filled)
  }

  advice = try search(@packed, form, confirmed, limit)
  if not is_mended(@questionnaire, form, advice.changed, advice.filled) {
    panic("the packed search disagrees with the plain rules")
  }

  advice
}

// `questions` are those whose recorded answers can't stand together.
pub data Reason { kind: ReasonKind, questions: List<Size> }

// An implied conflict breaks one rule or another, whatever answers the other questions have.
pub type ReasonKind = unlisted | broken_rule(Size) | implied

// Lists the form's unlisted answers and the rules that it breaks outright. For each one to change
// that's in none of those, it adds the smallest known conflict.
pub fn Checker.reasons(self, form: [Entry], advice: Advice) -> List<Reason> {
  var reasons = List<Reason>()
  for question, entry in form {
    if entry is :unlisted {
      reasons.push(Reason { kind: :unlisted, questions: [question] })
    }
  }

  possible = @packed.possible_answers(form, [])
  for rule, is_kept in @packed.kept_rules(possible) {
    if not is_kept and @packed.standing(rule, possible) is :broken {
      reasons.push(Reason { kind: :broken_rule(rule), questions: @packed.escaping_questions(rule) })
    }
  }

  for question in advice.changed {
    if reasons.any(reason => reason.questions.has(question)) { continue }
    candidates = advice.conflicts.filter(conflict => conflict.has(question))
    questions = candidates.min_by(each => each.size) else panic("only a conflict adds a question")
    reasons.push(Reason { kind: :implied, questions })
  }

  reasons
}

fn search(packed: Packed, form: [Entry], confirmed: [Size], limit: Size) -> Advice? {
  var conflicts = List<List<Size>>()
  for question, entry in form {
    if entry is :unlisted { conflicts.push([question]) }
  }

  // From here on, only sets whose price is at most `room` are of any use.
  var best: Advice? = none, room = confirmed_price * confirmed.size + limit
  while room >= 0 and cheapest_cover(conflicts, confirmed, room) is some(cheapest) {
    advice = mend(packed, form, confirmed, cheapest, edit conflicts)
    price = price_of(advice.changed, confirmed)
    if price <= room {
      (referred, asked) = (price / confirmed_price, price % confirmed_price)
      room = confirmed_price * referred + min(asked - 1, limit)
      best = if asked <= limit { advice } else { none }
    }

    if room < price_of(cheapest, confirmed) { break }
  }

  Advice { ..try best, conflicts }
}

// Adds questions to `changed` until they mend the form, and notes each conflict on the way. Finding
// a cheapest cover is the slow part, so it pays to collect many conflicts before doing it again.
fn mend(
  packed: Packed,
  form: [Entry],
  confirmed: [Size],
  take changed: List<Size>,
  edit conflicts: List<List<Size>>,
) -> Advice {
  loop {
    match complete(packed, form, changed) {
      :filled(filled) => return Advice { changed: changed.sorted(), filled }
      :conflict(questions) => {
        others = questions.filter(question => not confirmed.has(question))
        candidates = if others.is_empty() { questions[..] } else { others[..] }
        busiest = candidates.max_by(question => conflicts.count(other => other.has(question)))
          else panic("the rules allow some form, so a conflict has a question")
        changed.push(busiest)
        conflicts.push(questions)
      }
    }
  }
}

test "the advice for a form that breaks a rule is checked" {
  rules = "question a: 0..1\nquestion b: 0..1\nforbid it: a = 0; b = 0"
  checker = Checker.new(rules_file.parse(rules)) else panic("these rules allow some form")
  expect checker.advise([:answer(0), :answer(0)], [], 2)?.changed == [0]
}
