import random
import ./entry { Entry }
import ./questionnaire { Questionnaire }
import ./rig { Rig }
import ./rules_file
import ./samples

// Tries all of a form's blanks, however few rules they have.
fn fitted(rig: Rig, form: Form) -> Draft {
  var draft = Draft { codes: form.codes, used: form.used, doubts: Doubts.new(rig.sieve) }
  var effort = Effort.unlimited()
  rig.sieve.find_doubts(form.codes, form.used, edit draft.doubts, edit effort)
  draft.fit_clusters(rig.sieve, rig.packed, copy draft.doubts.open, edit effort)
  draft
}

test "a cluster that can't be filled stays blank, and doesn't hold up another" {
  rules = """
    question a: 0..1
    question b: 0..1
    question c: 0..1
    question d: 0..1
    forbid it: a = 0; b = 0..1
    forbid it: a = 1; b = 0..1
    forbid it: c = 0; d = 0..1
    forbid it: c = 0..1; d = 0
    forbid it: c = 0; d = 1
    """
  rig = Rig.new(rules_file.parse(rules))
  expect fitted(rig, Form.blank(4)).codes[..4] == [no_answer, no_answer, 2, 2]
}

fn expect_safe_fits(questionnaire: Questionnaire, forms: [List<Entry>]) {
  var rig = Rig.new(questionnaire, has_tails: true)
  for entries in forms {
    form = samples.form_of(entries, rig.packed)
    draft = fitted(rig, form)
    for rule in draft.doubts.rules {
      for each in questionnaire.rules[rule].conditions {
        expect draft.codes[each.question] == form.codes[each.question]
      }
    }

    rig.expect_same_verdict(draft.doubts, form.codes)
  }
}

test "whatever is filled in keeps its rules, and the rest lead to the same verdict" (seed: u64) {
  var rng = random.new(seed)
  sample = samples.random_sample(edit rng, max_questions: 20)
  expect_safe_fits(sample.wide, List.filled_by(10, _ => sample.random_form(edit rng)))
  household = samples.random_household(edit rng)
  expect_safe_fits(
    household.questionnaire,
    List.filled_by(10, _ => household.random_form(edit rng)),
  )
}
