// Checks a file's pieces on every core, and puts their reports in order.
//
// A file that isn't UTF-8 gets no report at all. So either the whole text is read before anything
// is printed, or the file is read as it's checked and the report is held until the end. The second
// way takes far less time and memory, and falls back on the first if anything is out of the
// ordinary.
import cores
import io
import ./job { Job }
import ./layout { Layout, Problem, first_rows }
import ./output { Delivery, Output, print_unless_held }
import ./pieces { Piece, Pieces, Sizes }
import ./source { Source }

// The rows before `position` have been reported, and the next starts on `line`.
type Progress { position: Size, line: Size, output: Output }

fn Progress.new(layout: Layout) -> Progress {
  Progress { position: layout.header_bytes, line: layout.header_lines + 1, output: Output.new() }
}

fn Progress.add(edit self, take piece: Piece) {
  @output.add(take piece.report, @line)
  (@position, @line) = (piece.end, @line + piece.line_count)
}

// Checks a text that has been read whole.
pub fn check_in_memory(job: Job, take text: Text, sizes: Sizes, delivery: Delivery) -> Output {
  layout = job.layout_of(text)
  source = Source.memory(text.into_bytes())
  pieces = Pieces.new(job, layout, source, sizes)
  done = cores.fold(
    pieces.starts(),
    :in_order,
    Progress.new(layout),
    from => pieces.guess(from),
    (edit progress, take guess) => {
      end = guess.end
      var piece =
        guess.piece_at(progress.position) else check_in_turn(pieces, progress, end, delivery)
      print_unless_held(edit piece.report, progress.line, delivery)
      progress.add(piece)
    },
  )

  take done.output
}

// Checks the rows from where `progress` has got to, as far as `end`. Each form's lines can be
// printed at once, so that a slow form doesn't hold back the earlier ones' results.
fn check_in_turn(pieces: Pieces, progress: Progress, end: Size, delivery: Delivery) -> Piece {
  pieces.check_even_if_slow(
    pieces.reader(progress.position, end),
    after_row: (edit report) => print_unless_held(edit report, progress.line, delivery),
  ) catch Problem(problem) {
    fail problem.after(progress.line)
  }
}

// Reads the file as it's checked, and holds the whole report. Returns none if the file has to be
// checked in memory instead. That's if it's small, isn't a regular file, changes meanwhile, or has
// a problem, a slow form or a very long report.
pub fn try_to_check_from_disk(job: Job, path: Path, sizes: Sizes) -> Output? {
  {
    stat = try io.stat(path)
    if stat.kind != :file or stat.size <= sizes.piece { return none }
    output = check_from_disk(job, Source.file(io.open(path), Size(stat.size)), sizes)
    if io.stat(path) == stat { output } else { none }
  } catch _ {
    none
  }
}

data ReportTooLong {}

fn check_from_disk(job: Job, source: Source, sizes: Sizes) -> Output {
  layout = job.layout_of(first_rows(source))
  pieces = Pieces.new(job, layout, source, sizes)
  done = cores.fold(
    pieces.starts(),
    :in_order,
    Progress.new(layout),
    from => pieces.guess(from),
    (edit progress, take guess) => {
      end = guess.end
      piece = guess.piece_at(progress.position)
        else pieces.check_unless_slow(pieces.reader(progress.position, end))
      progress.add(piece)
      if progress.output.held_bytes > source.size() { fail ReportTooLong {} }
    },
  )

  take done.output
}
