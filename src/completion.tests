import random
import ./entry { Entry }
import ./form { no_answer }
import ./model
import ./questionnaire { Questionnaire }
import ./rig { Rig }
import ./rules_file
import ./samples

type Outcome = filled(List<Size>) | conflict(List<Size>)

// The open questions are those that have no usable answer, and those in `changed`.
fn complete(questionnaire: Questionnaire, entries: [Entry], changed: [Size]) -> Outcome {
  var rig = Rig.new(questionnaire), codes = samples.form_of(entries, rig.packed).codes
  for question in changed { codes[question] = no_answer }
  if rig.find_conflict(rig.all_doubts(codes)) is some(questions) { return :conflict(questions) }

  :filled(List.filled_by(entries.size, question => {
    if entries[question] is :answer(answer) and not changed.has(question) { return answer }
    rig.packed.groups[question][rig.search.chosen_group(rig.packed, question)]
  }))
}

fn complete_text(rules: Str, form: [Entry], changed: [Size] = []) -> Outcome {
  complete(rules_file.parse(rules), form, changed)
}

const spouses = """
  question age: child, adult
  question relation: head, spouse
  question married: no, yes
  question sex: female, male
  forbid a child isn't married: age = child; married = yes
  forbid a spouse is married: relation = spouse; married = no
  """

test "a blank gets an answer that the rules allow" {
  expect complete_text(spouses, [:blank, :answer(1), :blank, :answer(1)]) == :filled([1, 1, 1, 1])
}

test "answers conflict if they leave a blank with no answer" {
  form: List<Entry> = [:answer(0), :answer(1), :blank, :answer(1)]
  expect complete_text(spouses, form) == :conflict([0, 1])
  expect complete_text(spouses, form, changed: [1]) == :filled([0, 0, 0, 1])
}

test "a question is guessed again if a failed guess leaves it several answers" {
  var rules = "question a: 0..2\nquestion b: 0..1\nquestion c: 0..1\nforbid it: a = 1; b = 0\n"
  for (b, c) in [(0, 0), (0, 1), (1, 0), (1, 1)] {
    rules.add("forbid it: a = 0; b = {b}; c = {c}\n")
  }

  expect complete_text(rules, [:blank, :blank, :blank]) == :filled([1, 1, 0])
}

// Retrying each guess in turn would take 2^200 tries.
test "guesses that have no part in a conflict aren't retried" {
  var rules = ""
  for at in 0..203 { rules.add("question q{at}: 0..1\n") }
  for (a, b) in [(0, 0), (0, 1), (1, 0), (1, 1)] {
    rules.add("forbid it: q200 = {a}; q201 = {b}; q202 = 1\n")
  }

  expect complete_text(rules, List.filled(202, Entry.blank) + [:answer(1)]) == :conflict([202])
}

test "a filled form is consistent, and no consistent form has a conflict's answers" (seed: u64) {
  var rng = random.new(seed)
  sample = samples.random_sample(edit rng)
  consistent = model.consistent_forms(sample.small)
  for _ in 0..10 {
    form = sample.random_form(edit rng)
    changed = [rng.below(form.size), rng.below(form.size)][..rng.below(3)].map(at => Size(at))
    is_open = List.filled_by(form.size, at => changed.has(at) or form[at] is not :answer(_))
    match complete(sample.wide, form, changed) {
      :filled(filled) => {
        expect consistent.has(List.filled_by(form.size, at => sample.meanings[at][filled[at]]))
        expect model.changes(form, filled).all(question => is_open[question])
      }
      :conflict(questions) => {
        expect not questions.any(question => is_open[question])
        recorded = sample.narrowed(form)
        expect consistent.all(other => questions.any(at => recorded[at] != :answer(other[at])))
      }
    }
  }
}

// Many rules on few questions, each of which rules out little, make the search guess wrongly often.
test "a blank form is filled just if the rules allow some form" (seed: u64) {
  var rng = random.new(seed), rules = ""
  for at in 0..9 { rules.add("question q{at}: 0..1\n") }
  for _ in 0..rng.between(30, 55) {
    chosen = rng.sample(List.filled_by(9, at => at), 3)
    rules.add("forbid it: {chosen.map(at => "q{at} = {rng.below(2)}").join(";")}\n")
  }

  consistent = model.consistent_forms(rules_file.parse(rules))
  match complete_text(rules, List.filled(9, Entry.blank)) {
    :filled(filled) => expect consistent.has(filled)
    :conflict(questions) => expect questions.is_empty() and consistent.is_empty()
  }
}

test "a conflict isn't accepted for a form that left one of its questions blank, or escapes it" {
  questionnaire = rules_file.parse(spouses)
  packed = Packed.new(questionnaire)
  var search = Search.new(packed), effort = Effort.unlimited()
  conflict = search.find_conflict(packed, [0, 1], [2], edit effort) else panic("no answer would do")
  expect conflict == [0, 1] and search.rules_out(packed, conflict, [1, 2, no_answer, 1])
  expect not search.rules_out(packed, conflict, [1, no_answer, no_answer, 1])
  expect not search.rules_out(packed, conflict, [2, 2, no_answer, 1])
}
