// Checks the forms in a file on every core, and prints the report in order.
//
// The file is cut into pieces, and each has the rows that start in it. A core guesses that its
// piece's first row starts after a line break, which is wrong if that's inside quotes. So a piece's
// report is only used if the rows before it ended where it began. If they didn't, or if the piece
// was slow or had a problem, it's checked again in its turn.
import cores
import io
import ./checker { Checker, Workspace }
import ./effort { Effort, TooSlow }
import ./forms_file { Reader, Row }
import ./layout { Layout, Problem }
import ./questionnaire { Questionnaire }
import ./report { Report, Totals }
import ./source { Source }

// These don't change the report. A piece may take about a quarter of a second's effort.
pub data Sizes { piece: Size = 512 << 10, buffer: Size = 64 << 10, effort: Size = 50_000_000 }

// A form that needs more than `limit` questions is just flagged.
pub data Job { questionnaire: Questionnaire, checker: Checker, limit: Size, sizes: Sizes }

// The rows from offset `start` to `end`.
type Piece { start: Size, end: Size, line_count: Size, report: Report }

// The rows before `position` have been reported.
type Progress { position: Size, line: Size, totals: Totals = Totals {} }

fn Progress.new(layout: Layout) -> Progress {
  Progress { position: layout.header_bytes, line: layout.header_lines + 1 }
}

// Returns what's to be printed for the next piece.
fn Progress.add(edit self, take piece: Piece) -> List<u8> {
  text = piece.report.take_text(@line)
  (@position, @line) = (piece.end, @line + piece.line_count)
  @totals.add(piece.report.totals)
  text
}

pub fn Job.check_text(self, take text: Text) -> Totals {
  layout = Layout.new(text, @questionnaire.questions, @checker.packed.groups)
  source = Source.memory(text.into_bytes())
  progress = cores.fold(
    @piece_starts(layout, source),
    :in_order,
    Progress.new(layout),
    from => (from, @guess_piece(from, layout, source)),
    (edit progress, take result) => {
      (from, guessed) = take result
      piece = if take guessed is some(found) and found.start == progress.position {
        found
      } else {
        @print_patiently(progress.position, from + @sizes.piece, progress.line, layout, source)
      }

      print(progress.add(piece))
    },
  )

  progress.totals
}

fn print(text: [u8]) {
  if not text.is_empty() { io.write_stdout(text) }
}

fn Job.piece_starts(self, layout: Layout, source: Source) -> List<Size> {
  count = (source.size() - layout.header_bytes).ceil_div(@sizes.piece)
  List.filled_by(count, at => layout.header_bytes + at * @sizes.piece)
}

// Returns none if the piece is slow or has a problem, which may just be because the guess is wrong.
fn Job.guess_piece(self, from: Size, layout: Layout, source: Source) -> Piece? {
  {
    var reader = Reader.new(layout, from - 1, from + @sizes.piece, @sizes.buffer)
    reader.skip_line(source)
    @check_rows(edit reader, layout, source, Effort.of(@sizes.effort), (edit _) => {})
  } catch _ {
    return none
  }
}

// Prints each form's lines at once, so that a slow form doesn't hold back the earlier ones'
// results.
fn Job.print_patiently(
  self,
  start: Size,
  end: Size,
  line: Size,
  layout: Layout,
  source: Source,
) -> Piece {
  var reader = Reader.new(layout, start, end, @sizes.buffer)
  @check_rows(
    edit reader,
    layout,
    source,
    Effort.unlimited(),
    (edit report) => print(report.take_text(line)),
  ) catch failure {
    match failure {
      Problem(problem) => fail problem.after(line)
      io.Error(error) => fail error
      TooSlow(_) => panic("the effort is unlimited")
    }
  }
}

inline fn Job.check_rows<E>(
  self,
  edit reader: Reader,
  layout: Layout,
  source: Source,
  effort: Effort,
  after_row: fn(edit Report) fails E,
) -> Piece {
  start = reader.position()
  var workspace = Workspace.new(@checker, effort), report = Report.new()
  while reader.next_row(layout, source) is some(row) {
    @check_row(row, reader, layout, edit workspace, edit report)
    after_row(edit report)
  }

  Piece { start, end: reader.position(), line_count: reader.next_line, report }
}

inline fn Job.check_row(
  self,
  row: Row,
  reader: Reader,
  layout: Layout,
  edit workspace: Workspace,
  edit report: Report,
) {
  match row {
    :misshapen(cells, expected) => report.add_misshapen(reader, cells, expected)
    :form => match @checker.advise(reader.form, @limit, edit workspace) {
      some(advice) if advice.asked.is_empty() => report.add_consistent()
      some(advice) => report.add_advice(reader, advice, @questionnaire, layout.columns)
      none => report.add_over_limit(reader, @limit)
    }
  }
}
