// Random questionnaires and forms for the tests.
import random { Rng }
import ./bits
import ./entry { Entry }
import ./form { Form, code_of }
import ./packed { Packed }
import ./questionnaire { Condition, Question, Questionnaire, Rule }

// `small` has few enough forms to try them all. `wide` is the same questionnaire with each answer
// split into several that the rules treat alike, so that its fields cross words.
// `meanings[question][answer]` is the answer of `small` that one of `wide` stands for.
pub data Sample { small: Questionnaire, wide: Questionnaire, meanings: List<List<Size>> }

pub fn random_sample(edit rng: Rng, max_questions: Int = 7) -> Sample {
  sizes = List.filled_by(rng.between(max_questions / 2, max_questions), _ => {
    [1, 2, 2, 3, 3, 3, 4, 4][rng.below(8)]
  })

  // So many rules would seldom allow any form, so most samples drop those that one form breaks.
  var rules = List.filled_by(rng.below(8 * sizes.size), _ => random_rule(edit rng, sizes))
  if rng.chance(0.9) {
    allowed = sizes.map(size => rng.below(size))
    rules.retain(rule => rule.conditions.any(each => not each.is_met_by[allowed[each.question]]))
  }

  small = Questionnaire { questions: sizes.map(size => question_with(size)), rules }
  meanings = sizes.map(size => random_meanings(edit rng, size))
  wide = Questionnaire {
    questions: meanings.map(answers => question_with(answers.size)),
    rules: small.rules.map(rule => widened(rule, meanings)),
  }

  Sample { small, wide, meanings }
}

fn question_with(size: Size) -> Question {
  Question { name: "question", answers: Frozen.of(List.filled_by(size, answer => "{answer}")) }
}

fn random_rule(edit rng: Rng, sizes: [Int]) -> Rule {
  count = min(sizes.size, if rng.chance(0.03) { 1 } else { [2, 2, 2, 3, 3, 4][rng.below(6)] })
  var conditions = List<Condition>()
  for question in rng.sample(List.filled_by(sizes.size, at => at), count) {
    var is_met_by = List.filled_by(sizes[question], _ => rng.chance(0.25))
    is_met_by[rng.below(is_met_by.size)] = true
    conditions.push(Condition { question, is_met_by })
  }

  Rule { name: "rule", conditions }
}

fn random_meanings(edit rng: Rng, size: Size) -> List<Size> {
  extra = [0, 0, rng.below(20), 64 - size, rng.below(200)][rng.below(5)]
  var meanings: List<Size> = List.filled_by(size, answer => answer)
  for _ in 0..extra { meanings.push(rng.below(size)) }
  if rng.chance(0.5) { meanings.sort() } else { rng.shuffle(edit meanings) }
  meanings
}

fn widened(rule: Rule, meanings: [List<Size>]) -> Rule {
  conditions = rule.conditions.map(condition => Condition {
    question: condition.question,
    is_met_by: meanings[condition.question].map(meaning => condition.is_met_by[meaning]),
  })

  Rule { name: rule.name, conditions }
}

// Returns a form for `wide`.
pub fn Sample.random_form(self, edit rng: Rng) -> List<Entry> {
  blank_share = [0.0, 0.0, 0.2, 0.4, 0.7][rng.below(5)]
  @meanings.map(answers => {
    if rng.chance(blank_share) {
      Entry.blank
    } else if rng.chance(0.03) {
      Entry.unlisted
    } else {
      Entry.answer(rng.below(answers.size))
    }
  })
}

// Returns the form for `small` that a form for `wide` stands for.
pub fn Sample.narrowed(self, form: [Entry]) -> List<Entry> {
  List.filled_by(form.size, at => {
    if form[at] is :answer(answer) { Entry.answer(@meanings[at][answer]) } else { form[at] }
  })
}

pub fn group_of(packed: Packed, question: Size, answer: Size) -> Size {
  packed.groups[question].partition_point(first => first <= answer) - 1
}

// Confirms none, some or all of the questions, whether or not they have answers.
pub fn random_confirmed(edit rng: Rng, question_count: Size) -> List<Size> {
  share = [0.0, 0.2, 0.5, 0.5, 0.8, 1.0][rng.below(6)]
  List.filled_by(question_count, at => Size(at)).filter(_ => rng.chance(share))
}

pub fn form_of(entries: [Entry], packed: Packed, confirmed: [Size] = []) -> Form {
  var form = Form.blank(entries.size)
  for question in confirmed { bits.add(edit form.confirmed, question) }
  for question, entry in entries {
    match entry {
      :blank => {}
      :unlisted => form.unlisted.push(question)
      :answer(answer) => {
        form.codes[question] = code_of(group_of(packed, question, answer))
        form.used = question + 1
      }
    }
  }

  form
}

// A questionnaire that has the same questions and rules for each of several places, and more rules
// that tie each place to earlier ones. It's too large to try all its forms, but allows `allowed`.
pub data Household { questionnaire: Questionnaire, allowed: List<Size> }

pub fn random_household(edit rng: Rng) -> Household {
  person = List.filled_by(rng.between(2, 12), _ => [1, 2, 2, 3, 3, 4, 6, 9][rng.below(8)])
  within = List.filled_by(rng.below([3, 8, 40][rng.below(3)] * person.size), _ => {
    random_rule(edit rng, person)
  })

  var sizes = List<Int>(), rules = List<Rule>()
  for _ in 0..rng.between(1, 8) {
    for rule in within {
      conditions =
        rule.conditions.map(each => { Condition { ..each, question: each.question + sizes.size } })

      rules.push(Rule { name: rule.name, conditions })
    }

    sizes.extend(person)
    for _ in 0..rng.below(8) { rules.push(random_rule(edit rng, sizes)) }
  }

  allowed = sizes.map(size => Size(rng.below(size)))
  rules.retain(rule => rule.conditions.any(each => not each.is_met_by[allowed[each.question]]))
  if rng.chance(0.3) { rng.shuffle(edit rules) }
  questions = sizes.map(size => question_with(size))
  Household { questionnaire: Questionnaire { questions, rules }, allowed }
}

// Returns the allowed form with a few slips, some blanks, and often nothing in its last places.
pub fn Household.random_form(self, edit rng: Rng) -> List<Entry> {
  blank_share = [0.0, 0.05, 0.2, 0.6][rng.below(4)]
  var form =
    @allowed.map(answer => if rng.chance(blank_share) { Entry.blank } else { :answer(answer) })
  for _ in 0..rng.below(6) {
    at = rng.below(form.size)
    answer = rng.below(@questionnaire.questions[at].answers.size)
    form[at] = if rng.chance(0.1) { :unlisted } else { :answer(answer) }
  }

  if rng.chance(0.7) { form[rng.below(form.size)..].fill(:blank) }
  form
}
