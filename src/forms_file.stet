// Reads the rows under the header as forms. Nearly all are simple, and are read by Cells. The rest
// go to the csv library.
import csv
import ./cells { Cells }
import ./form { Form, no_answer }
import ./layout { Layout, Problem, row_size }
import ./source { Buffer, Source }

// A row with the wrong number of cells isn't read as a form, since its answers may be in the wrong
// columns.
pub type Row = form | misshapen(cells: Size, expected: Size)

// Lines are counted from where the reader started, so the first is 0.
pub type Reader {
  pub readonly form: Form,      // The latest row, if that was a form.
  pub readonly line: Size = 0,  // Where the latest row starts.
  pub readonly next_line: Size = 0,
  buffer: Buffer,
  buffer_size: Size,
  end: Size,
  cells: Cells,
  simple_size: Size = 0,       // A simple row stays unread in the buffer until the next one.
  other_row: List<Text> = [],  // The latest row, if it wasn't simple.
}

// It reads the rows that start at offsets in start..end. A row has to start at `start`, unless
// `skip_line` is called first.
pub fn Reader.new(layout: Layout, start: Size, end: Size, buffer_size: Size) -> Reader {
  Reader {
    form: Form.blank(layout.columns.size),
    buffer: Buffer.new(start),
    buffer_size,
    end,
    cells: Cells.new(layout.questions.size),
  }
}

// Moves past the next line break, or as far as the end. The line isn't counted.
pub fn Reader.skip_line(edit self, source: Source) {
  while @buffer.position() < @end and @refill(source) {
    found = @buffer.unread().find('\n')
    @buffer.skip(found.map(at => at + 1) else @buffer.unread().size)
    if found is not none { return }
  }
}

// Returns the offset after the latest row.
pub fn Reader.position(self) -> Size { @buffer.position() + @simple_size }

pub fn Reader.next_row(edit self, layout: Layout, source: Source) -> Row? {
  @buffer.skip(replace(edit @simple_size, 0))
  while @buffer.position() < min(@end, source.size()) {
    @line = @next_line
    if @cells.read(@buffer.padded(), layout.tables, layout.lookups) is some(size) {
      (@simple_size, @next_line) = (size, @line + 1)
      @take_simple_row(layout)
      return :form
    }

    size = row_size(@buffer.unread())
    if size is none and @refill(source) { continue }
    if @read_other_row(size else @buffer.unread().size, layout) is some(row) { return row }
  }

  none
}

// The last row may run past the end, so it reads a little more.
fn Reader.refill(edit self, source: Source) -> Bool {
  @buffer.refill(source, min(@buffer_size, @end - @buffer.position() + 2048))
}

inline fn Reader.take_simple_row(edit self, layout: Layout) {
  count = layout.columns.size
  if layout.is_in_order {
    first = layout.columns[0]
    used = (@cells.used - first).clamp(0, count)
    @form.codes[..used].copy_from(@cells.codes[first..first + used])
    @form.codes[used..max(@form.used, used)].fill(no_answer)
    @form.used = used
  } else {
    for question, column in layout.columns {
      @form.codes[question] = if column < @cells.used { @cells.codes[column] } else { no_answer }
    }
  }

  @form.unlisted.clear()
  text = @buffer.padded()
  var from: Size = 0
  while @cells.next_missed(from) is some(column) {
    from = column + 1
    key = @cells.key(column)
    question = layout.questions[column] else {
      if key.is_short_ascii() or @cells.cell(text, column).utf8() is not none { continue }
      fail Problem.not_utf8
    }

    code =
      layout.code_of_key(question, key) else layout.code_of(question, @cells.cell(text, column))
    if code is none { @form.unlisted.push(question) }
    @form.codes[question] = code else no_answer
  }

  if not layout.is_in_order {
    @form.unlisted.sort()
    @form.count_used()
  }
}

// Returns none for a blank line.
fn Reader.read_other_row(edit self, size: Size, layout: Layout) -> Row? {
  text = @buffer.unread()[..size].utf8() else fail Problem.not_utf8
  is_blank_line = text == "\n" or text == "\r\n"
  var rows = csv.reader_with_blank_lines(text, layout.separator)
  _ = rows.next() catch error {
    fail Problem.bad_csv(csv.ParseError { ..error, line: @line + error.line - 1 })
  }

  @other_row = rows.row
  @next_line += text.count("\n")
  @buffer.skip(size)
  if is_blank_line { return none }
  if @other_row.size != layout.questions.size {
    return :misshapen(@other_row.size, layout.questions.size)
  }

  @form.unlisted.clear()
  for question, column in layout.columns {
    code = layout.code_of(question, @other_row[column])
    if code is none { @form.unlisted.push(question) }
    @form.codes[question] = code else no_answer
  }

  @form.count_used()
  :form
}

// Returns a cell of the latest row, just as it was recorded. It's valid UTF-8.
pub fn Reader.recorded(self, column: Size) -> [u8] {
  if @simple_size > 0 { @cells.cell(@buffer.padded(), column) } else { @other_row[column].bytes }
}
