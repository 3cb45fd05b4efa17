// Reads forms from CSV: a header, and then a row for each form. The first column names the form.
// Each question needs a column with its name, and other columns are ignored.
import csv
import unicode
import ../entry { Entry }
import ../questionnaire { Question }

// A problem that stops the reading.
pub type Problem =
  | no_header
  | joined_header(first_line: Size, last_line: Size)
  | missing_column(Text)
  | repeated_column(Text)
  | unfit_column(Text, reason: Text)
  | bad_csv(csv.ParseError, row_line: Size)

pub fn Problem.message(self) -> Text {
  match self {
    :no_header => "there's no header row"
    :joined_header(first, last) =>
      "quotes join lines {first} to {last}, so there may be forms inside the header"
    :missing_column(name) => "there's no column for the question \"{name}\""
    :repeated_column(name) => "there's more than one column for the question \"{name}\""
    :unfit_column(name, reason) => "\"{name}\" can't list the confirmed questions, since {reason}"
    :bad_csv(error, row_line) => {
      stop = "line {error.line}: {error.kind.message()}, so checking stopped here"
      if row_line == error.line { stop } else { "{stop}, in a row that starts on line {row_line}" }
    }
  }
}

// A form has an entry for each question. A row with the wrong number of cells isn't read as one,
// since its answers may be in the wrong columns. Nor is one that may be several forms.
pub type Row =
  | form(List<Entry>, confirmed: List<Size>)
  | misshapen(cells: Size, expected: Size)
  | joined(last_line: Size)
  | confirms_unknown(Text)

pub type Reader {
  rows: csv.Reader,
  separator: u8,
  header_size: Size,
  columns: List<Column>,
  confirmed_at: Size?,
}

// Where one question's cell is in a row, and the position of each of the question's answers.
type Column { name: Text, position: Size, answers: Map<Text, Size> }

pub fn Reader.new(text: Str, questions: [Question], confirmed_column: Text?) -> Reader {
  separator = separator_of(text, questions)
  var rows = csv.reader(text, separator)
  if not advance(edit rows) { fail Problem.no_header }
  if joined_until(rows, separator, rows.row.size) is some(last_line) {
    fail Problem.joined_header(rows.line, last_line)
  }

  header = rows.row.map(name => normalized(name))
  var columns = List<Column>()
  for question in questions {
    position = header.find(question.name) else fail Problem.missing_column(question.name)
    if header[position + 1..].has(question.name) { fail Problem.repeated_column(question.name) }

    var answers = Map<Text, Size>()
    for at, answer in question.answers { answers[answer] = at }
    columns.push(Column { name: question.name, position, answers })
  }

  confirmed_at = confirmed_column.map(name => {
    at = header.find(normalized(name))
      else fail Problem.unfit_column(name, "there's no such column")
    if header.count(other => other == header[at]) > 1 {
      fail Problem.unfit_column(name, "there's more than one such column")
    }

    if at == 0 {
      fail Problem.unfit_column(name, "that column names the forms")
    }

    if columns.any(column => column.position == at) {
      fail Problem.unfit_column(name, "that column is a question's")
    }

    at
  })

  Reader { rows, separator, header_size: header.size, columns, confirmed_at }
}

// Returns the first with which the header names the most questions, and then has the most cells.
fn separator_of(text: Str, questions: [Question]) -> csv.Separator {
  var best: csv.Separator = ',', best_score = (0, 0)
  separators: List<csv.Separator> = [',', ';', '\t', '|']
  for separator in separators {
    var rows = csv.reader(text, separator)
    _ = rows.next() catch _ { continue }
    named = questions.count(question => rows.row.any(cell => normalized(cell) == question.name))
    if (named, rows.row.size) > best_score {
      (best, best_score) = (separator, (named, rows.row.size))
    }
  }

  best
}

pub fn Reader.next_row(edit self) -> Row? {
  if not advance(edit @rows) { return none }

  if joined_until(@rows, @separator, @header_size) is some(last_line) { return :joined(last_line) }
  if @rows.row.size != @header_size { return :misshapen(@rows.row.size, @header_size) }

  form = @columns.map(column => column.entry(@rows.row[column.position]))
  at = @confirmed_at else return :form(form, [])
  var confirmed = List<Size>()
  for item in @rows.row[at].split(';') {
    name = normalized(item)
    if name.is_empty() { continue }
    question = @columns.find_where(column => column.name == name)
      else return :confirms_unknown(unicode.trim(item))
    if form[question] != :blank { confirmed.push_unique(question) }
  }

  :form(form, confirmed)
}

// Returns the latest row's last line, if it has several and the separators of two rows.
fn joined_until(rows: csv.Reader, separator: u8, width: Size) -> Size? {
  inside = rows.row.join("")
  separators = rows.row.size - 1 + inside.bytes.count(byte => byte == separator)
  if not inside.has('\n') or separators < 2 * (width - 1) { return none }
  rows.line + inside.count("\n")
}

// These describe the latest row, just as it was recorded.
pub fn Reader.line(self) -> Size { @rows.line }
pub fn Reader.last_line(self) -> Size { @rows.line + @rows.row.join("").count("\n") }
pub fn Reader.form_name(self) -> Str { @rows.row[0] }
pub fn Reader.recorded(self, question: Size) -> Str { @rows.row[@columns[question].position] }

fn Column.entry(self, cell: Str) -> Entry {
  if cell.is_empty() { return :blank }
  if @answers.get(cell) is some(answer) { return :answer(answer) }

  // Few cells get this far, and normalizing is slow.
  tidied = normalized(cell)
  if tidied.is_empty() { return :blank }
  if @answers.get(tidied) is some(answer) { :answer(answer) } else { :unlisted }
}

// Names and answers are in this form when they come from the rules file.
fn normalized(cell: Str) -> Text { unicode.nfc(unicode.trim(cell)) }

fn advance(edit rows: csv.Reader) -> Bool {
  rows.next() catch error { fail Problem.bad_csv(error, rows.line) }
}
