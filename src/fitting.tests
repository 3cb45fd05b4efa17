import random
import ./completion { Search }
import ./entry { Entry }
import ./questionnaire { Questionnaire }
import ./rules_file
import ./samples
import ./tails { Tails, find_tails }

// Returns the codes that a form has once its blanks have been tried.
fn filled_in(rules: Str, entries: [Entry]) -> List<Code> {
  questionnaire = rules_file.parse(rules)
  packed = Packed.new(questionnaire)
  sieve = Sieve.new(questionnaire, packed, Tails.only_empty(packed))
  var form = samples.form_of(entries, packed), doubts = Doubts.new(sieve)
  var effort = Effort.unlimited()
  sieve.find_doubts(form.codes, form.used, edit doubts, edit effort)
  _ = fill_blanks(
    sieve,
    packed,
    copy doubts.open,
    form.used,
    edit form.codes,
    edit doubts,
    edit effort,
  )
  form.codes[..entries.size]
}

test "a cluster that can't be filled stays blank, and doesn't hold up another" {
  rules = """
    question a: 0..1
    question b: 0..1
    question c: 0..1
    question d: 0..1
    forbid it: a = 0; b = 0..1
    forbid it: a = 1; b = 0..1
    forbid it: c = 0; d = 0..1
    forbid it: c = 0..1; d = 0
    forbid it: c = 0; d = 1
    """
  expect filled_in(rules, List.filled(4, Entry.blank)) == [no_answer, no_answer, 2, 2]
}

fn expect_same_verdict(questionnaire: Questionnaire, forms: [List<Entry>]) {
  packed = Packed.new(questionnaire)
  sieve = Sieve.new(questionnaire, packed, find_tails(packed))
  var doubts = Doubts.new(sieve), search = Search.new(packed), effort = Effort.unlimited()
  for entries in forms {
    form = samples.form_of(entries, packed)
    var filled = copy form.codes
    sieve.find_doubts(filled, form.used, edit doubts, edit effort)
    _ = fill_blanks(
      sieve,
      packed,
      copy doubts.open,
      form.used,
      edit filled,
      edit doubts,
      edit effort,
    )
    for rule in doubts.rules {
      for each in questionnaire.rules[rule].conditions {
        expect filled[each.question] == form.codes[each.question]
      }
    }

    found = search.find_conflict(packed, doubts.rules, doubts.open, edit effort)
    has_guessed = search.has_guessed
    sieve.find_all_doubts(form.codes, edit doubts, edit effort)
    expected = search.find_conflict(packed, doubts.rules, doubts.open, edit effort)
    expect (found is none) == (expected is none)
    expect has_guessed or found == expected
  }
}

test "whatever is filled in keeps its rules, and the rest lead to the same verdict" (seed: u64) {
  var rng = random.new(seed)
  sample = samples.random_sample(edit rng, max_questions: 20)
  expect_same_verdict(sample.wide, List.filled_by(10, _ => sample.random_form(edit rng)))
  household = samples.random_household(edit rng)
  expect_same_verdict(
    household.questionnaire,
    List.filled_by(10, _ => household.random_form(edit rng)),
  )
}
