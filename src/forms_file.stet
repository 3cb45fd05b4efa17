// Reads the rows under the header as forms. Nearly all are simple, and are read by Cells. The rest
// go to the csv library.
import csv
import ./cells { Cells }
import ./form { Code, Form, no_answer }
import ./layout { Layout, Problem, found_cell_has_code, has_room_for_two_rows, row_size }
import ./reading { are_confirmed_in, has_read, has_read_before, has_read_cell }
import ./source { Buffer, Source }

// A row with the wrong number of cells isn't read as a form, since its answers may be in the wrong
// columns. Nor is one whose quotes may have joined several forms, as two ditto marks do.
pub type Row =
  | form
  | misshapen(cells: Size, expected: Size, last_line: Size)
  | joined(last_line: Size)
  | confirms_unknown(item: Text)

// Lines are counted from where the reader started, so the first is 0.
pub type Reader {
  pub readonly form: Form,      // The latest row, if that was a form.
  pub readonly line: Size = 0,  // Where the latest row starts.
  pub readonly next_line: Size = 0,
  buffer: Buffer,
  buffer_size: Size,
  end: Size,
  cells: Cells,
  simple_size: Size = 0,       // A simple row stays unread in the buffer until the next one.
  other_row: List<Text> = [],  // The latest row, if it wasn't simple.
}
  claim @form.has_used_right()

// The latest row's cells. Those of a simple row are the parts between its separators.
pub spec fn Reader.row(self, layout: Layout) -> [[u8]] {
  if @simple_size > 0 {
    @cells.parts(@buffer.rest(), layout.separator)
  } else {
    @other_row.map(cell => cell.bytes)
  }
}

// It reads the rows that start at offsets in start..end. A row has to start at `start`, unless
// `skip_line` is called first.
pub fn Reader.new(layout: Layout, start: Size, end: Size, buffer_size: Size) -> Reader {
  Reader {
    form: Form.blank(layout.columns.size),
    buffer: Buffer.new(start),
    buffer_size,
    end,
    cells: Cells.new(layout.questions.size),
  }
}

// Moves past the next line break, or as far as the end. The line isn't counted.
pub fn Reader.skip_line(edit self, source: Source) {
  while @buffer.position() < @end and @refill(source) {
    found = @buffer.unread().find('\n')
    @buffer.skip(found.map(at => at + 1) else @buffer.unread().size)
    if found is not none { return }
  }
}

// Returns the offset after the latest row.
pub fn Reader.position(self) -> Size { @buffer.position() + @simple_size }

pub fn Reader.next_row(edit self, layout: Layout, source: Source) -> Row? {
  require @cells.count == layout.questions.size
  claim if succeeds and result == :form {
    has_read(@form, @row(layout), layout)
      and are_confirmed_in(@form.confirmed, @row(layout), layout)
  }

  @buffer.skip(replace(edit @simple_size, 0))
  while @buffer.position() < min(@end, source.size()) {
    @line = @next_line
    if @cells.read(@buffer.padded(), layout.tables, layout.lookups) is some(size) {
      (@simple_size, @next_line) = (size, @line + 1)
      take_simple_row(@cells, @buffer.padded(), layout, edit @form)
      return @read_confirmations(layout)
    }

    size = row_size(@buffer.unread())
    if size is none and @refill(source) { continue }
    if @read_other_row(size else @buffer.unread().size, layout) is some(row) { return row }
  }

  none
}

// The last row may run past the end, so it reads a little more.
fn Reader.refill(edit self, source: Source) -> Bool {
  @buffer.refill(source, min(@buffer_size, @end - @buffer.position() + 2048))
}

inline fn take_simple_row(cells: Cells, text: [u8], layout: Layout, edit form: Form) {
  spec row = cells.parts(text, layout.separator)
  proved require cells.is_split(text, layout.separator) and cells.count == layout.questions.size
  proved require cells.has_looked_up(text, layout.tables, layout.lookups) and form.has_used_right()
  claim form.has_used_right()
  claim if succeeds { has_read(form, row, layout) }

  copy_codes(cells, layout, edit form)
  form.unlisted.clear()
  prove every question, column in layout.columns {
    (column < cells.used and cells.is_missed(column)) or has_read_cell(question, form, row, layout)
  } by {
    found_cell_has_code(layout, cells, question, row[column])
  }

  var from: Size = 0
  while cells.next_missed(from) is some(column) {
    invariant form.has_used_right() and has_read_before(from, form, row, layout)

    invariant every question, own in layout.columns {
      (from <= own < cells.used and cells.is_missed(own))
        or has_read_cell(question, form, row, layout)
    }

    from = column + 1
    key = cells.key(column)
    question = layout.questions[column] else {
      if key.is_short_ascii() or cells.cell(text, column).utf8() is not none { continue }
      fail Problem.not_utf8
    }

    code = layout.code_of_key(question, key) else layout.code_of(question, cells.cell(text, column))
    record(question, code, edit form)
  }

  prove has_read(form, row, layout)
  if not layout.is_in_order {
    spec before = form.unlisted
    form.unlisted.sort()
    prove every question in before { form.unlisted.has(question) }
    prove every question in form.unlisted { before.has(question) }
  }

  form.trim_used()
}

// Gives each question the code of its cell, even if that was missed.
inline fn copy_codes(cells: Cells, layout: Layout, edit form: Form) {
  proved require form.has_used_right()
  require form.codes.size >= layout.columns.size
  claim form.has_used_right() and every question, column in layout.columns {
    question < form.codes.size
      and if column < cells.used {
        question < form.used and cells.codes.get(column) == form.codes[question]
      } else {
        form.codes[question] == no_answer
      }
  }

  if layout.is_in_order {
    first = layout.columns[0]
    used = (cells.used - first).clamp(0, layout.columns.size)
    form.codes[..used].copy_from(cells.codes[first..first + used])
    form.codes[used..max(form.used, used)].fill(no_answer)
    form.used = used
  } else {
    form.used = form.codes.size
    for question, column in layout.columns {
      form.codes[question] = if column < cells.used { cells.codes[column] } else { no_answer }
    }
  }
}

// A question that has no code has an unlisted answer.
inline fn record(question: Size, code: Code?, edit form: Form) {
  if code is none { form.unlisted.push(question) }
  form.codes[question] = code else no_answer
}

// Returns none for a blank line.
fn Reader.read_other_row(edit self, size: Size, layout: Layout) -> Row? {
  proved require @simple_size == 0
  claim @simple_size == 0
  claim if succeeds and result == :form {
    has_read(@form, @row(layout), layout)
      and are_confirmed_in(@form.confirmed, @row(layout), layout)
  }

  text = @buffer.unread()[..size].utf8() else fail Problem.not_utf8
  is_blank_line = text == "\n" or text == "\r\n"
  var rows = csv.reader_with_blank_lines(text, layout.separator)
  _ = rows.next() catch error {
    fail Problem.bad_csv(csv.ParseError { ..error, line: @line + error.line - 1 }, @line)
  }

  last_line = @line + text.trim_suffix("\n").count("\n")
  is_joined =
    last_line > @line and has_room_for_two_rows(text, layout.separator, layout.questions.size)
  @other_row = rows.row
  @next_line += text.count("\n")
  @buffer.skip(size)
  if is_blank_line { return none }
  if is_joined { return :joined(last_line) }
  if @other_row.size != layout.questions.size {
    return :misshapen(@other_row.size, layout.questions.size, last_line)
  }

  take_other_row(@other_row, layout, edit @form)
  @read_confirmations(layout)
}

// This comes after the row's answers have been read.
inline fn Reader.read_confirmations(edit self, layout: Layout) -> Row {
  proved require has_read(@form, @row(layout), layout)
  proved require if @simple_size > 0 {
    @cells.is_split(@buffer.rest(), layout.separator) and @cells.count == layout.questions.size
  }

  claim if succeeds and result == :form {
    has_read(@form, @row(layout), layout)
      and are_confirmed_in(@form.confirmed, @row(layout), layout)
  }

  @form.confirmed.fill(0)
  confirmations = layout.confirmations else return :form
  column = confirmations.column
  cell = if @simple_size > 0 {
    @cells.cell(@buffer.padded(), column)
  } else {
    @other_row[column].bytes
  }

  unknown = confirmations.read(cell, edit @form.confirmed) else return :form
  :confirms_unknown(unknown)
}

fn take_other_row(cells: [Text], layout: Layout, edit form: Form) {
  spec row = cells.map(cell => cell.bytes)
  claim form.has_used_right()
  claim if succeeds { has_read(form, row, layout) }

  form.unlisted.clear()
  form.used = form.codes.size
  for question, column in layout.columns {
    invariant every earlier in form.unlisted { earlier < question }
    invariant every done in 0..question { has_read_cell(done, form, row, layout) }

    record(question, layout.code_of(question, cells[column]), edit form)
  }

  form.trim_used()
}

// Returns a cell of the latest row, just as it was recorded. It's valid UTF-8.
pub fn Reader.recorded(self, column: Size) -> [u8] {
  if @simple_size > 0 { @cells.cell(@buffer.padded(), column) } else { @other_row[column].bytes }
}
