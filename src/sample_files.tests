// Random pairs of files for the tests. They favor what real files seldom have.
import random { Rng }
import unicode
import ./entry { Entry }
import ./questionnaire { Question, Questionnaire }
import ./samples

pub data Files { rules: Text, forms: List<u8> }

// A column that isn't a question's is called "note", or "seen" if it lists confirmed questions.
pub fn random_files(edit rng: Rng, max_rows: Int = 12, has_confirmed: Bool = false) -> Files {
  sample = samples.random_sample(edit rng, max_questions: [4, 7, 20, 40][rng.below(4)])
  var questionnaire = copy sample.wide
  questionnaire.rules.truncate(60)
  for at, edit question in questionnaire.questions {
    question = Question {
      name: "q{at}",
      answers: Frozen.of(random_answers(edit rng, question.answers.size)),
    }
  }

  forms = List.filled_by(rng.below(max_rows), _ => sample.random_form(edit rng))
  var bytes = forms_text(edit rng, questionnaire.questions, forms, has_confirmed).into_bytes()
  if rng.chance(0.15) {
    damage: [u8; 6] = ['"', '\r', '\n', 0xe3, 0x80, 0]
    bytes.insert(bytes.size - rng.below(bytes.size / 2 + 1), damage[rng.below(damage.size)])
  }

  Files { rules: rules_text(questionnaire), forms: bytes }
}

// Their lengths are on both sides of a word and of two words, and some differ only at the end.
const stems: List<Text> = [
  "",
  "",
  "",
  "0",
  "n\u{e3}o ",
  "solteir",
  "fundamental ",
  "ensino m\u{e9}dio ",
  "fifteen  bytes ",
  "5\" ",
  "a|b",
  "an answer that is longer than a whole block of the sixty-four bytes ",
]

pub fn random_answers(edit rng: Rng, count: Size) -> List<Text> {
  stem = stems[rng.below(stems.size)]
  is_mixed = rng.chance(0.3)
  List.filled_by(count, at => "{if is_mixed { stems[rng.below(stems.size)] } else { stem }}{at}")
}

pub fn rules_text(questionnaire: Questionnaire) -> Text {
  var text = ""
  for question in questionnaire.questions {
    text.add("question {question.name}: {question.answers.join(", ")}\n")
  }

  for at, rule in questionnaire.rules {
    conditions = rule.conditions.map(condition => {
      question = questionnaire.questions[condition.question]
      var met = List<Str>()
      for answer, is_met in condition.is_met_by {
        if is_met { met.push(question.answers[answer]) }
      }

      "{question.name} = {met.join(", ")}"
    })

    text.add("forbid rule\u{202e} {at}: {conditions.join("; ")}\n")
  }

  text
}

fn forms_text(
  edit rng: Rng,
  questions: [Question],
  forms: [List<Entry>],
  has_confirmed: Bool,
) -> Text {
  // A column is a question's position, or none if it's to be ignored.
  var columns: List<Size?> = List.filled_by(questions.size, at => Size(at))
  if rng.chance(0.3) { rng.shuffle(edit columns) }
  for _ in 0..[0, 1, 1, 3][rng.below(4)] {
    columns.insert(if rng.chance(0.6) { 0 } else { rng.below(columns.size + 1) }, none)
  }

  var confirmed_at: Size? = none
  if has_confirmed {
    at = if rng.chance(0.5) { columns.size } else { rng.between(1, columns.size) }
    columns.insert(at, none)
    confirmed_at = at
  }

  separator = [",", ",", ";", "\t", "|"][rng.below(5)]
  ending = ["\n", "\n", "\r\n"][rng.below(3)]
  oddness = [0.0, 0.01, 0.1][rng.below(3)]
  var header = columns.map(column => if column is some(at) { questions[at].name } else { "note" })
  if confirmed_at is some(at) { header[at] = "seen" }
  var text = ["", "", "\u{feff}", "\n"][rng.below(4)] + header.join(separator)
  for form in forms {
    used = if rng.chance(0.5) { columns.size } else { rng.below(columns.size + 1) }
    var cells = List<Text>.filled(columns.size, "")
    for at, column in columns[..used] {
      cell = if at == confirmed_at {
        random_list(edit rng, questions)
      } else {
        random_cell(edit rng, questions, form, column)
      }

      cells[at] = written(edit rng, cell, separator, oddness)
    }

    if rng.chance(oddness) { _ = cells.pop() }
    if rng.chance(oddness) { cells.push("") }
    if rng.chance(oddness) { text.add(ending) }
    text.add("{ending}{cells.join(separator)}")
  }

  text + [ending, ending, "", "\n\n"][rng.below(4)]
}

const notes: List<Text> = [
  "",
  "7",
  " casa 12",
  "S\u{e3}o Jo\u{e3}o",
  "\u{feff}x",
  "a\u{1b}[2J",
  "-",
  "0\u{0}",
  "fundamental",
]

fn random_cell(edit rng: Rng, questions: [Question], form: [Entry], column: Size?) -> Text {
  at = column else return notes[rng.below(notes.size)]
  match form[at] {
    :blank => ""
    :answer(answer) => questions[at].answers[answer]
    :unlisted => ["", questions[at].answers[0]][rng.below(2)] + notes[rng.below(notes.size)]
  }
}

fn random_list(edit rng: Rng, questions: [Question]) -> Text {
  var items = samples.random_confirmed(edit rng, questions.size).map(at => questions[at].name)
  if rng.chance(0.2) { items.push(notes[rng.below(notes.size)]) }
  if rng.chance(0.2) { items = items + items + [" "] }
  rng.shuffle(edit items)
  items.join(["; ", ";", "\u{a0};"][rng.below(3)])
}

fn written(edit rng: Rng, cell: Str, separator: Str, oddness: F64) -> Text {
  odd_ways = [" {cell}", "{cell}\u{a0}", unicode.nfd(cell), "{cell}\n", "\n\n{cell}\n{separator}\n"]
  text = if rng.chance(oddness) { odd_ways[rng.below(odd_ways.size)][..] } else { cell }
  needs_quotes = text.has('"') or text.has('\n') or text.contains(separator)
  if needs_quotes or rng.chance(oddness / 4.0) { "\"{text.replace("\"", "\"\"")}\"" } else { text }
}
