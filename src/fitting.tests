import random
import ./entry { Entry }
import ./form { Form }
import ./questionnaire { Questionnaire }
import ./rig { Rig }
import ./rules_file
import ./samples

// Tries all of a form's blanks, however few rules they have. Returns its codes and doubts then.
fn fitted(rig: Rig, form: Form) -> (List<Code>, Doubts) {
  var codes = copy form.codes, doubts = Doubts.new(rig.sieve), effort = Effort.unlimited()
  rig.sieve.find_doubts(codes, form.used, edit doubts, edit effort)
  open = copy doubts.open
  _ = fill_blanks(rig.sieve, rig.packed, open, form.used, edit codes, edit doubts, edit effort)
  (codes, doubts)
}

test "a cluster that can't be filled stays blank, and doesn't hold up another" {
  rules = """
    question a: 0..1
    question b: 0..1
    question c: 0..1
    question d: 0..1
    forbid it: a = 0; b = 0..1
    forbid it: a = 1; b = 0..1
    forbid it: c = 0; d = 0..1
    forbid it: c = 0..1; d = 0
    forbid it: c = 0; d = 1
    """
  rig = Rig.new(rules_file.parse(rules))
  (filled, _) = fitted(rig, Form.blank(4))
  expect filled[..4] == [no_answer, no_answer, 2, 2]
}

fn expect_safe_fits(questionnaire: Questionnaire, forms: [List<Entry>]) {
  var rig = Rig.new(questionnaire, has_tails: true)
  for entries in forms {
    form = samples.form_of(entries, rig.packed)
    (filled, doubts) = fitted(rig, form)
    for rule in doubts.rules {
      for each in questionnaire.rules[rule].conditions {
        expect filled[each.question] == form.codes[each.question]
      }
    }

    rig.expect_same_verdict(doubts, form.codes)
  }
}

test "whatever is filled in keeps its rules, and the rest lead to the same verdict" (seed: u64) {
  var rng = random.new(seed)
  sample = samples.random_sample(edit rng, max_questions: 20)
  expect_safe_fits(sample.wide, List.filled_by(10, _ => sample.random_form(edit rng)))
  household = samples.random_household(edit rng)
  expect_safe_fits(
    household.questionnaire,
    List.filled_by(10, _ => household.random_form(edit rng)),
  )
}
