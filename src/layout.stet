// Reads the header of a file of forms, which says where each question's answers are. The first
// column names the form. Each question needs a column with its name. Another may list the
// confirmed questions, and the rest are ignored.
import csv
import unicode
import ./answer_tables { Key, Table, Tables, is_code_of, key_gives_code }
import ./cells { Cells, Columns, found_code_is_true }
import ./confirmations { Confirmations, Unfit }
import ./form { Code, no_answer }
import ./groups { are_firsts }
import ./questionnaire { Question }
import ./source { Buffer, Source }

// A problem that stops the reading.
pub type Problem =
  | not_utf8
  | no_header
  | joined_header(first_line: Size, last_line: Size)
  | missing_column(Text)
  | repeated_column(Text)
  | unfit_column(Text, Unfit)
  | bad_csv(csv.ParseError, row_line: Size)

pub fn Problem.message(self) -> Text {
  match self {
    :not_utf8 => "save this file as UTF-8"
    :no_header => "there's no header row"
    :joined_header(first, last) =>
      "quotes join lines {first} to {last}, so there may be forms inside the header"
    :missing_column(name) => "there's no column for the question \"{name}\""
    :repeated_column(name) => "there's more than one column for the question \"{name}\""
    :unfit_column(name, unfit) =>
      "\"{name}\" can't list the confirmed questions, since {unfit.message}"
    :bad_csv(error, row_line) => {
      start = if row_line < error.line { ", in a row that starts on line {row_line}" } else { "" }
      "line {error.line}: {error.kind.message()}, so checking stopped here{start}"
    }
  }
}

// Turns a problem that a reader found into one whose line is counted from the top of the file.
pub fn Problem.after(self, first_line: Size) -> Problem {
  :bad_csv(error, row_line) = self else return self
  :bad_csv(csv.ParseError { ..error, line: first_line + error.line }, first_line + row_line)
}

pub type Layout {
  pub readonly separator: csv.Separator,
  pub readonly header_bytes: Size,
  pub readonly header_lines: Size,
  pub readonly columns: List<Size>,     // For each question, its column.
  pub readonly questions: List<Size?>,  // For each column, its question.
  pub readonly is_in_order: Bool,       // Whether the questions' columns are in order, with no gap.
  pub readonly confirmations: Confirmations?,
  pub readonly tables: Tables,
  pub readonly lookups: Columns,
  distinct_tables: List<Table>,
  table_of: List<Size>,  // For each question, which of those it has.
  pub readonly offered: ProofOnly<List<Question>>,
  pub readonly groups: ProofOnly<List<List<Size>>>,
}
  claim @columns.size == @offered.size and @tables.separator == @separator
  claim have_tables(@offered, @groups, @tables, @distinct_tables, @table_of)
  claim are_inverses(@columns, @questions)
  claim if @confirmations is some(found) {
    found.offered == @offered and found.column < @questions.size
  }
  claim if @is_in_order {
    every question, column in @columns { column == @columns[0] + question }
  }
  claim every question, column in @columns {
    @lookups.suits(column, @distinct_tables[@table_of[question]].hash)
  }

spec fn are_inverses(columns: [Size], questions: [Size?]) -> Bool {
  (every question, column in columns { column < questions.size and questions[column] == question })
    and every column, found in questions {
      if found is some(question) { columns.get(question) == column }
    }
}

pub spec fn divide_answers(groups: [List<Size>], questions: [Question]) -> Bool {
  groups.size == questions.size
    and every at, firsts in groups { are_firsts(firsts, questions[at].answers.size) }
}

// Each question has a table of its own answers.
spec fn have_tables(
  questions: [Question],
  groups: [List<Size>],
  tables: Tables,
  distinct: [Table],
  table_of: [Size],
) -> Bool {
  table_of.size == questions.size == groups.size and every at, question in questions {
    distinct.get(table_of[at]) is some(table)
      and tables.holds(table)
      and table.answers == question.answers
      and table.groups == groups[at]
  }
}

// `groups` has the first answer of each group, for each question.
pub fn Layout.new(
  text: Str,
  questions: [Question],
  groups: [List<Size>],
  confirmed_column: Text? = none,
) -> Layout {
  proved require divide_answers(groups, questions)
  claim if succeeds { result.offered == questions and result.groups == groups }

  separator = find_separator(text, questions)
  var rows = csv.reader(text, separator)
  if not (rows.next() catch error { fail Problem.bad_csv(error, rows.line) }) {
    fail Problem.no_header
  }

  var header_bytes = 0
  for _ in 1..rows.line {
    header_bytes += text.bytes[header_bytes..].find_or_end('\n') + 1
  }

  header_bytes += row_size(text.bytes[header_bytes..]) else text.size - header_bytes
  header = text.bytes[..header_bytes]
  last_line = rows.line + rows.row.sum(cell => cell.count("\n"))
  if last_line > rows.line and has_room_for_two_rows(header, separator, rows.row.size) {
    fail Problem.joined_header(rows.line, last_line)
  }

  columns = find_columns(rows.row, questions)
  confirmations = confirmed_column.map(name => Confirmations.new(name, rows.row, questions))
  var tables = Tables.new(separator)
  (distinct_tables, table_of) = add_tables(questions, groups, edit tables)
  question_at = questions_by_column(columns, rows.row.size)

  Layout {
    separator,
    header_bytes,
    header_lines: header.count(byte => byte == '\n'),
    is_in_order: columns == List.filled_by(columns.size, question => columns[0] + question),
    columns,
    questions: question_at,
    confirmations,
    tables,
    lookups: Columns.new(distinct_tables, question_at.map(at => at.map(each => table_of[each]))),
    distinct_tables,
    table_of,
    offered: proof_only(questions),
    groups: proof_only(groups),
  }
}

const separators: List<csv.Separator> = [',', ';', '\t', '|']

// Returns the one with which the header names the most questions, and then has the most cells. The
// rows have no say, since they may be of the wrong length, or full of another separator.
fn find_separator(text: Str, questions: [Question]) -> csv.Separator {
  separators.max_by(separator => {
    var rows = csv.reader(text, separator)
    _ = rows.next() catch _ { return (0, 0) }
    names = Set.of(rows.row.map(cell => normalized(cell)))
    (questions.count(question => names.has(question.name)), rows.row.size)
  }) else panic("there are separators")
}

fn find_columns(header: [Text], questions: [Question]) -> List<Size> {
  claim if succeeds {
    result.size == questions.size and every at, column in result {
      column < header.size and normalized(header[column]) == questions[at].name
    }
  }

  // A name that's repeated has no column.
  var columns = Map<Text, Size?>()
  for column, cell in header {
    invariant every known, found in columns {
      if found is some(at) { at < column and normalized(header[at]) == known }
    }

    name = normalized(cell)
    columns[name] = if columns.has(name) { none } else { column }
  }

  questions.map(question => {
    column = columns.get(question.name) else fail Problem.missing_column(question.name)
    column else fail Problem.repeated_column(question.name)
  })
}

fn questions_by_column(columns: [Size], count: Size) -> List<Size?> {
  claim are_inverses(columns, result)

  var questions: List<Size?> = List.filled(count, none)
  for question, column in columns {
    if questions[column] is not none { panic("no two questions have the same name") }
    questions[column] = question
  }

  questions
}

// A household's places ask the same questions, which share a table so that it stays in the cache.
fn add_tables(
  questions: [Question],
  groups: [List<Size>],
  edit tables: Tables,
) -> (List<Table>, List<Size>) {
  proved require divide_answers(groups, questions)
  claim have_tables(questions, groups, tables, result.0, result.1)
  claim tables.separator == old tables.separator

  var distinct = List<Table>()
  var table_of = List<Size>()
  var latest = Map<(Text, Size, List<Size>), Size>()
  for at, question in questions {
    invariant have_tables(questions[..at], groups[..at], tables, distinct, table_of)
    invariant every key, earlier in latest { earlier < at and groups[earlier] == key.2 }
    invariant tables.separator == old tables.separator

    edit similar =
      latest.get_or_insert((question.answers[0], question.answers.size, groups[at]), at)
    if similar < at and questions[similar].answers == question.answers {
      table_of.push(table_of[similar])
    } else {
      similar = at
      table_of.push(distinct.size)
      distinct.push(tables.add(question.answers, groups[at]))
    }
  }

  (distinct, table_of)
}

inline fn Layout.table(self, question: Size) -> read Table {
  claim question < @offered.size and question < @groups.size and @tables.holds(result)
  claim result.answers == @offered[question].answers and result.groups == @groups[question]

  @distinct_tables[@table_of[question]]
}

// Returns the code for a question's cell, if its key is all that it takes to find that.
pub inline fn Layout.code_of_key(self, question: Size, key: Key) -> Code? {
  claim every cell: List<u8> {
    if result is some(code) and key.is_only_for(cell, @separator) {
      @has_code(question, cell, code)
    }
  }

  @tables.find_key(@table(question), key)
}

// Returns the code for a question's cell, or none if it has an answer that isn't listed.
pub fn Layout.code_of(self, question: Size, cell: [u8]) -> Code? {
  claim if succeeds and result is some(code) { @has_code(question, cell, code) }
  claim if succeeds and result is none { @is_unlisted(question, cell) }

  table = @table(question)
  if @tables.find(table, cell) is some(code) { return code }

  // Few cells get this far, and normalizing is slow.
  text = trimmed(cell) else fail Problem.not_utf8
  @tables.find(table, text) else @tables.find(table, unicode.nfc(text))
}

// Returns none if the cell isn't UTF-8.
pub fn trimmed(cell: [u8]) -> Str? { unicode.trim(try cell.utf8()) }

// Some spelling of the cell is empty and has no code, or is an answer and has its group's code.
pub spec fn Layout.has_code(self, question: Size, cell: [u8], code: Int) -> Bool {
  offered = @offered.get(question) else return false
  groups = @groups.get(question) else return false
  any spelling in spellings(cell) { is_code_of(offered.answers, groups, spelling, code) }
}

pub spec fn Layout.is_unlisted(self, question: Size, cell: [u8]) -> Bool {
  offered = @offered.get(question) else return false
  not is_blank(cell) and every answer in offered.answers { not spellings(cell).has(answer.bytes) }
}

// A cell is taken as it's written, or else without the spaces around it, or else normalized too.
pub spec fn spellings(cell: [u8]) -> [[u8]] {
  claim result.size > 0 and result[0] == cell

  if cell.size > 1 << 48 { return [cell] }
  text = trimmed(cell) else return [cell]
  [cell, text.bytes, unicode.nfc_spec(text.bytes)]
}

pub spec fn is_blank(cell: [u8]) -> Bool {
  any spelling in spellings(cell) { spelling.is_empty() }
}

// A cell that the vectors didn't miss has its code.
pub proof fn found_cell_has_code(layout: Layout, cells: Cells, question: Size, cell: [u8]) {
  require question < layout.columns.size

  spec column = layout.columns[question]

  require cells.is_looked_up(column, cell, layout.tables, layout.lookups)

  claim if column >= cells.used { layout.has_code(question, cell, no_answer) }
  claim if column < cells.used and not cells.is_missed(column) {
    layout.has_code(question, cell, cells.codes[column])
  }

  table = layout.distinct_tables[layout.table_of[question]]
  if column < cells.used and not cells.is_missed(column) {
    found_code_is_true(cells, column, cell, layout.tables, layout.lookups, table)
  }
}

// Names and answers are in this form when they come from the rules file.
pub fn normalized(cell: Str) -> Text { unicode.nfc(unicode.trim(cell)) }

// Returns enough of the file for `Layout.new`: as far as the first row that isn't blank.
pub fn first_rows(source: Source) -> Text {
  var buffer = Buffer.new(0), size = 0
  loop {
    if row_size(buffer.unread()[size..]) is some(more) {
      size += more
      if not buffer.unread()[size - more..size].utf8_lossy().is_blank() { break }
    } else if not buffer.refill(source, 32 << 10) {
      size = buffer.unread().size
      break
    }
  }

  buffer.unread()[..size].utf8() else fail Problem.not_utf8
}

// Tests for the separators of two rows that have `width` cells each. Those inside quotes count too.
pub fn has_room_for_two_rows(text: [u8], separator: u8, width: Size) -> Bool {
  text.count(byte => byte == separator) >= 2 * (width - 1)
}

const quote_or_line_break = ascii_set("\"\n")

// Returns the size of the first row, which ends with an LF that's outside quotes. A quote in the
// middle of a cell is a mistake, and isn't taken to open one, or the row could be the whole file.
pub fn row_size(text: [u8]) -> Size? {
  var at = 0, is_quoted = false
  loop {
    at += try text[at..].find_in(quote_or_line_break)
    if text[at] == '"' {
      is_quoted = not is_quoted and (at == 0 or may_precede_quote(text[at - 1]))
    } else if not is_quoted {
      return at + 1
    }

    at += 1
  }
}

// That's any separator, the first of two quotes, or the end of a byte-order mark.
fn may_precede_quote(byte: u8) -> Bool { byte is ',' | ';' | '\t' | '|' | '"' | 0xbf }
