// Cuts a file of forms into pieces that can be checked on different cores.
//
// Each piece has the rows that start in it. A core guesses that its piece's first row starts after
// a line break, which is wrong if that's inside quotes. So a guess is only used if the rows before
// it ended where it began. If they didn't, or if the piece was slow or had a problem, it has to be
// checked again in its turn.
import io
import ./checker { Workspace }
import ./effort { Budget, TooSlow }
import ./forms_file { Reader }
import ./job { Job }
import ./layout { Layout }
import ./report { Report }
import ./source { Source }

// These don't change the report. A piece may take about a quarter of a second's effort.
pub data Sizes { piece: Size = 512 << 10, buffer: Size = 48 << 10, effort: Size = 250_000_000 }

pub type Pieces { job: read Job, layout: read Layout, source: read Source, sizes: Sizes }
  claim @job.suits(@layout)

pub fn Pieces.new(job: Job, layout: Layout, source: Source, sizes: Sizes) -> Pieces {
  proved require job.suits(layout)

  Pieces { job, layout, source, sizes }
}

pub fn Pieces.starts(self) -> List<Size> {
  count = (@source.size() - @layout.header_bytes).ceil_div(@sizes.piece)
  List.filled_by(count, at => @layout.header_bytes + at * @sizes.piece)
}

// The rows from offset `start` to `end`.
pub data Piece { start: Size, end: Size, line_count: Size, report: Report }

// A core's try at the piece that ends at `end`. It has no result if the piece was slow or had a
// problem, which may just be because the guess was wrong.
pub type Guess { pub readonly end: Size, piece: Piece? }

pub fn Guess.piece_at(take self, position: Size) -> Piece? {
  if @piece?.start == position { @piece } else { none }
}

pub fn Pieces.guess(self, from: Size) -> Guess {
  end = from + @sizes.piece
  piece = {
    var reader = @reader(from - 1, end)
    reader.skip_line(@source)
    @check_unless_slow(reader)
  } catch _ {
    return Guess { end, piece: none }
  }

  Guess { end, piece }
}

pub fn Pieces.reader(self, start: Size, end: Size) -> Reader {
  Reader.new(@layout, start, end, @sizes.buffer)
}

// Fails if the piece is slow. All its forms together get no more than one form's allowance, so none
// that would be given up by itself gets a result here.
pub inline fn Pieces.check_unless_slow(self, take reader: Reader) -> Piece {
  units = min(@sizes.effort, @job.allowance else @sizes.effort)
  @check_rows(edit reader, :per_piece(units), after_row: (edit _) => {})
}

// Gives each form its own allowance, however long the piece then takes.
pub fn Pieces.check_even_if_slow(
  self,
  take reader: Reader,
  after_row: fn(edit Report) fails io.Error,
) -> Piece {
  budget = if @job.allowance is some(units) { Budget.per_form(units) } else { :unlimited }
  @check_rows(edit reader, budget, after_row) catch TooSlow(_) {
    panic("the piece has no budget of its own")
  }
}

inline fn Pieces.check_rows(
  self,
  edit reader: Reader,
  budget: Budget,
  after_row: fn(edit Report) fails io.Error,
) -> Piece {
  start = reader.position()
  var workspace = Workspace.new(@job.checker, budget.first_effort()), report = Report.new()
  while reader.next_row(@layout, @source) is some(row) {
    @job.check_row(row, reader, @layout, budget, edit workspace, edit report)
    after_row(edit report)
  }

  Piece { start, end: reader.position(), line_count: reader.next_line, report }
}
