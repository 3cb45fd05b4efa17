import random
import ./entry { Entry }
import ./model
import ./plain/checker as plain
import ./rules_file
import ./sample_tables
import ./samples

fn checker_for(rules: Str) -> Checker {
  Checker.new(rules_file.parse(rules)) else panic("these rules allow some form")
}

fn Checker.advice_within(self, entries: [Entry], limit: Size, confirmed: [Size] = []) -> Advice? {
  var workspace = Workspace.new(self, Effort.unlimited())
  @advise(samples.form_of(entries, @packed, confirmed), limit, edit workspace)
}

fn Checker.full_advice(self, form: [Entry], confirmed: [Size] = []) -> Advice {
  @advice_within(form, form.size, confirmed) else panic("asking every question is enough")
}

const family = """
  question age: child, adult
  question married: no, yes
  question school: primary, none
  question relation: child, spouse
  forbid a child isn't married: age = child; married = yes
  forbid only children are at primary school: age = adult; school = primary
  forbid a spouse is married: relation = spouse; married = no
  """

test "a consistent form needs nothing, and nor does a blank one" {
  checker = checker_for(family)
  expect checker.full_advice([:answer(1), :answer(1), :answer(1), :answer(1)]).asked == []
  expect checker.full_advice([:blank, :blank, :blank, :blank]).asked == []
}

test "a question isn't enough if changing it would break another rule" {
  checker = checker_for(family)
  expect checker.full_advice([:answer(0), :answer(1), :answer(0), :answer(0)]).asked == [1]
  expect checker.full_advice([:answer(0), :answer(1), :answer(1), :answer(1)]).asked == [0]
  expect checker.full_advice([:answer(0), :answer(1), :answer(0), :answer(1)]).asked.size == 2
}

test "an unlisted answer is asked again" {
  expect checker_for(family).full_advice([:blank, :blank, :unlisted, :blank]).asked == [2]
}

test "the advice is as short as the model's, and the model can mend the form with it" (seed: u64) {
  var rng = random.new(seed)
  sample = samples.random_sample(edit rng)
  consistent = model.consistent_forms(sample.small)
  expect (Checker.new(sample.wide) is none) == consistent.is_empty()
  checker = Checker.new(sample.wide) else return
  for _ in 0..10 {
    form = sample.random_form(edit rng)
    recorded = sample.narrowed(form)
    enough = consistent.map(filled => model.changes(recorded, filled))
    asked = checker.full_advice(form).asked
    expect enough.has(asked)
    expect enough.all(other => other.size >= asked.size)

    limit = rng.below(form.size + 1)
    match checker.advice_within(form, limit) {
      some(advice) =>
        expect enough.has(advice.asked) and advice.asked.size == asked.size and asked.size <= limit
      none => expect asked.size > limit
    }
  }
}

test "a confirmed answer is only referred if no other questions would do" {
  checker = checker_for(family)
  young_spouse: List<Entry> = [:answer(0), :answer(1), :answer(1), :answer(1)]
  expect checker.full_advice(young_spouse, [0]) is Advice { asked: [1, 3], referred: [], .. }
  expect checker.full_advice(young_spouse, [0, 1]) is Advice { asked: [], referred: [0], .. }
  expect checker.full_advice([:unlisted, :blank, :unlisted, :blank], [2, 3])
    is Advice { asked: [0], referred: [2], .. }

  // Referring the age would keep within this limit.
  expect checker.advice_within(young_spouse, 1, [0]) is none
}

test "with confirmed answers, the advice is one of the model's best, whatever the limit" (
  seed: u64,
) {
  var rng = random.new(seed)
  sample = samples.random_sample(edit rng)
  consistent = model.consistent_forms(sample.small)
  checker = Checker.new(sample.wide) else return
  for _ in 0..10 {
    form = sample.random_form(edit rng)
    confirmed = samples.random_confirmed(edit rng, form.size)
    advice = checker.full_advice(form, confirmed)
    best = model.best_mendings(consistent, sample.narrowed(form), confirmed)
    expect best.has(model.Mending { referred: advice.referred, asked: advice.asked })

    limit = rng.below(form.size + 1)
    expect checker.advice_within(form, limit, confirmed)
      == if advice.asked.size <= limit { some(advice) } else { none }
  }
}

test "confirming a blank changes nothing, not even the effort" (seed: u64) {
  var rng = random.new(seed)
  sample = samples.random_sample(edit rng, max_questions: 20)
  checker = Checker.new(sample.wide) else return
  form = sample.random_form(edit rng)
  confirmed = samples.random_confirmed(edit rng, form.size)
  results = [confirmed, confirmed.filter(at => form[at] != :blank)].map(questions => {
    var workspace = Workspace.new(checker, Effort.unlimited())
    advice = checker.advise(samples.form_of(form, checker.packed, questions), 4, edit workspace)
    (advice, workspace.effort)
  })

  expect results[0].0 == results[1].0 and results[0].1 == results[1].1
}

test "each reason is true, no broken rule is left out, and each question has a reason" (seed: u64) {
  var rng = random.new(seed)
  sample = samples.random_sample(edit rng)
  consistent = model.consistent_forms(sample.small)
  checker = Checker.new(sample.wide) else return
  form = sample.random_form(edit rng)
  recorded = sample.narrowed(form)
  advice = checker.full_advice(form, samples.random_confirmed(edit rng, form.size))
  reasons = advice.reasons
  expect (advice.asked + advice.referred).all(
    question => reasons.any(reason => reason.questions.has(question))
  )
  for reason in reasons {
    expect consistent.all(filled => {
      model.changes(recorded, filled).any(question => reason.questions.has(question))
    })
  }

  for at, rule in sample.small.rules {
    is_broken = rule.conditions.all(condition => match recorded[condition.question] {
      :answer(answer) => condition.is_met_by[answer]
      :blank | :unlisted => not condition.is_met_by.has(false)
    })

    expect is_broken == reasons.any(reason => reason.kind == :broken_rule(at))
  }
}

test "erasing an answer saves at most one question, and never costs one" (seed: u64) {
  var rng = random.new(seed)
  sample = samples.random_sample(edit rng, max_questions: 30)
  checker = Checker.new(sample.wide) else return
  var form = sample.random_form(edit rng)
  var before = checker.full_advice(form).asked.size
  for question in 0..form.size {
    form[question] = :blank
    asked = checker.full_advice(form).asked
    expect before - 1 <= asked.size <= before
    expect asked.all(at => form[at] != :blank)
    before = asked.size
  }

  expect before == 0
}

// The plain version fills in each form, and checks that against the unpacked rules.
fn expect_plain_advice(
  questionnaire: Questionnaire,
  forms: [List<Entry>],
  limit: Size,
  confirmed: [Size] = [],
) {
  plain_checker = plain.Checker.new(questionnaire)
  expect (Checker.new(questionnaire) is none) == (plain_checker is none)
  expected = plain_checker else return
  checker = Checker.new(questionnaire) else return
  var workspace = Workspace.new(checker, Effort.unlimited())
  for entries in forms {
    advice =
      checker.advise(samples.form_of(entries, checker.packed, confirmed), limit, edit workspace)
    expect advice.map(found => "{(found.asked + found.referred).sorted()} {found.reasons}")
      == expected.advise(entries, confirmed, limit)
        .map(found => "{found.changed} {expected.reasons(entries, found)}")
  }
}

test "a tangled form gets just the plain version's advice" (seed: u64) {
  var rng = random.new(seed)
  sample = samples.random_sample(edit rng, max_questions: 20)
  forms = List.filled_by(6, _ => sample.random_form(edit rng))
  expect_plain_advice(sample.wide, forms, rng.below(20))
  confirmed = samples.random_confirmed(edit rng, sample.meanings.size)
  expect_plain_advice(sample.wide, forms, rng.below(20), confirmed)
}

test "a household gets just the plain version's advice" (seed: u64) {
  var rng = random.new(seed)
  household = samples.random_household(edit rng)
  forms = List.filled_by(10, _ => household.random_form(edit rng))
  expect_plain_advice(household.questionnaire, forms, rng.below(12))
  confirmed = samples.random_confirmed(edit rng, household.allowed.size)
  expect_plain_advice(household.questionnaire, forms, rng.below(12), confirmed)
}

// It takes about 100 units to test one of these rules once.
test "a form under a lookup table or a sum takes a few passes over its rules at most" (seed: u64) {
  var rng = random.new(seed)
  table = sample_tables.random_table(edit rng, 1600)
  checker = Checker.new(table.questionnaire) else panic("these rules allow some form")
  for _ in 0..20 {
    form = table.random_form(edit rng)
    enough = table.consistent.map(filled => model.changes(form, filled))
    effort_per_rule = if enough.has([]) { 100 } else { 2000 }
    var workspace = Workspace.new(checker, Effort.of(effort_per_rule * checker.packed.rule_count))
    advice = checker.advise(samples.form_of(form, checker.packed), form.size, edit workspace)
      else panic("asking every question is enough")
    expect enough.has(advice.asked) and enough.all(other => other.size >= advice.asked.size)
  }
}

test "a form under a lookup table or a sum gets just the plain version's advice" (seed: u64) {
  var rng = random.new(seed)
  table = sample_tables.random_table(edit rng, rng.between(70, 400))
  forms = List.filled_by(6, _ => table.random_form(edit rng))
  expect_plain_advice(
    table.questionnaire,
    forms,
    rng.below(6),
    samples.random_confirmed(edit rng, 6),
  )
}
