// Reads the cell that lists a form's confirmed questions, such as `age; work`.
import unicode
import ./bits { add, has }
import ./layout { Problem, is_blank, normalized, spellings, trimmed }
import ./questionnaire { Question }

// Why the column that the user named can't list the confirmed questions.
pub table Unfit | message: Str {
  missing       | "there's no such column"
  repeated      | "there's more than one such column"
  first         | "that column names the forms"
  question      | "that column is a question's"
}

pub type Confirmations {
  pub readonly column: Size,
  by_name: Map<List<u8>, Size>,
  pub readonly offered: ProofOnly<List<Question>>,
}
  claim every name, at in @by_name { at < @offered.size and @offered[at].name.bytes == name }

pub fn Confirmations.new(name: Str, header: [Text], questions: [Question]) -> Confirmations {
  claim if succeeds { result.offered == questions and result.column < header.size }

  wanted = normalized(name)
  names = header.map(cell => normalized(cell))
  column = names.find(wanted) else fail Problem.unfit_column(name, :missing)
  if names[column + 1..].has(wanted) { fail Problem.unfit_column(name, :repeated) }
  if column == 0 { fail Problem.unfit_column(name, :first) }
  if questions.any(question => question.name == wanted) {
    fail Problem.unfit_column(name, :question)
  }

  var by_name = Map<List<u8>, Size>()
  for at, question in questions { by_name[copy question.name.bytes] = at }
  Confirmations { column, by_name, offered: proof_only(questions) }
}

// Sets the bits of the cell's questions. Returns the first item that isn't one, if any.
pub fn Confirmations.read(self, cell: [u8], edit confirmed: [u64]) -> Text? {
  proved require are_named(confirmed, [], @offered)
  claim if succeeds and result is none { are_named(confirmed, cell.parts(';'), @offered) }

  if cell.is_empty() { return none }

  for item in cell.split(';') {
    name = trimmed(item) else fail Problem.not_utf8
    if name.is_empty() { continue }

    // Few names need normalizing, which is slow.
    question = @by_name.get(name.bytes) else @by_name.get(unicode.nfc(name).bytes) else return name
    add(edit confirmed, question)
  }

  none
}

// Each item is blank or names a question whose bit is set, and no other bit is set.
pub spec fn are_named(confirmed: [u64], items: [[u8]], questions: [Question]) -> Bool {
  (every item in items {
    is_blank(item)
      or any at in 0..questions.size { has(confirmed, at) and is_name(item, questions[at]) }
  })
    and every at, question in questions {
      if has(confirmed, at) {
        any item in items { is_name(item, question) }
      }
    }
}

spec fn is_name(item: [u8], question: Question) -> Bool { spellings(item).has(question.name.bytes) }
