// Reads the cell that lists a form's confirmed questions, such as `age; work`.
import unicode
import ./bits { add }
import ./layout { Problem, normalized, trimmed }
import ./questionnaire { Question }

// Why the column that the user named can't list the confirmed questions.
pub table Unfit | message: Str {
  missing       | "there's no such column"
  repeated      | "there's more than one such column"
  first         | "that column names the forms"
  question      | "that column is a question's"
}

pub type Confirmations { pub readonly column: Size, by_name: Map<List<u8>, Size> }

pub fn Confirmations.new(name: Str, header: [Text], questions: [Question]) -> Confirmations {
  wanted = normalized(name)
  names = header.map(cell => normalized(cell))
  column = names.find(wanted) else fail Problem.unfit_column(name, :missing)
  if names[column + 1..].has(wanted) { fail Problem.unfit_column(name, :repeated) }
  if column == 0 { fail Problem.unfit_column(name, :first) }
  if questions.any(question => question.name == wanted) {
    fail Problem.unfit_column(name, :question)
  }

  var by_name = Map<List<u8>, Size>()
  for at, question in questions { by_name[copy question.name.bytes] = at }
  Confirmations { column, by_name }
}

// Sets the bits of just the cell's questions. Returns the first item that isn't one, if any.
pub fn Confirmations.read(self, cell: [u8], edit confirmed: [u64]) -> Text? {
  confirmed.fill(0)
  if cell.is_empty() { return none }

  for item in cell.split(';') {
    name = trimmed(item) else fail Problem.not_utf8
    if name.is_empty() { continue }

    // Few names need normalizing, which is slow.
    question = @by_name.get(name.bytes) else @by_name.get(unicode.nfc(name).bytes) else return name
    add(edit confirmed, question)
  }

  none
}
