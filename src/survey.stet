// Checks the forms in a file on every core, and puts the report in order.
//
// The file is cut into pieces, and each has the rows that start in it. A core guesses that its
// piece's first row starts after a line break, which is wrong if that's inside quotes. So a piece's
// report is only used if the rows before it ended where it began. If they didn't, or if the piece
// was slow or had a problem, it's checked again in its turn.
//
// A file that isn't UTF-8 gets no report at all. So either the whole text is read before anything
// is printed, or the file is read as it's checked and the report is held until the end. The second
// way takes far less time and memory, and falls back on the first if anything is out of the
// ordinary.
import cores
import io
import ./bits { has }
import ./checker { Checker, Workspace }
import ./effort { Effort, TooSlow }
import ./entry { Entry }
import ./forms_file { Reader, Row }
import ./layout { Layout, Problem, first_rows }
import ./mended { can_mend, is_consistent, needs_at_least, needs_more_than }
import ./questionnaire { Question, Questionnaire }
import ./reading { are_listed, are_written, codes_are_as_written, has_read }
import ./report { Report, Totals }
import ./source { Source }

// These don't change the report. A piece may take about a quarter of a second's effort.
pub data Sizes { piece: Size = 512 << 10, buffer: Size = 48 << 10, effort: Size = 250_000_000 }

// A form that needs more than `limit` questions is just flagged, and one that takes more effort
// than `allowance` is given up.
pub type Job {
  questions: List<Question>,
  rule_names: List<Text>,
  checker: Checker,
  confirmed_column: Text?,
  limit: Size,
  allowance: Size?,
  sizes: Sizes,
}
  claim @questions == @checker.packed.coded.questionnaire.questions

// Returns none if the rules allow no form at all. With no `limit`, no form is just flagged, and
// with no `allowance`, none is given up. Loading the rules has no allowance.
pub fn Job.new(
  take questionnaire: Questionnaire,
  take confirmed_column: Text?,
  limit: Size?,
  allowance: Size?,
  sizes: Sizes,
) -> Job? {
  claim (result is not none) == any filled: List<Size> { is_consistent(questionnaire, filled) }
  claim if result is some(job) {
    identical(job.checker.packed.coded.questionnaire, questionnaire)
      and job.limit == (limit else questionnaire.questions.size)
      and job.allowance == allowance
  }

  checker = try Checker.new(questionnaire)
  rule_names = questionnaire.rules.map(rule => rule.name)
  questions = take questionnaire.questions
  Job {
    rule_names,
    checker,
    confirmed_column,
    limit: limit else questions.size,
    allowance,
    questions,
    sizes,
  }
}

// The rows from offset `start` to `end`.
type Piece { start: Size, end: Size, line_count: Size, report: Report }

// A core's try at the piece that ends at `end`. It has no result if the piece was slow or had a
// problem, which may just be because the guess was wrong.
type Guess { end: Size, piece: Piece? }

fn Guess.piece_at(take self, position: Size) -> Piece? {
  if @piece?.start == position { @piece } else { none }
}

// The rows before `position` have been reported.
type Progress {
  position: Size,
  line: Size,
  totals: Totals = Totals {},
  held: List<List<u8>> = [],
  held_bytes: Size = 0,
}

fn Progress.new(layout: Layout) -> Progress {
  Progress { position: layout.header_bytes, line: layout.header_lines + 1 }
}

// Returns what's to be printed for the next piece.
fn Progress.add(edit self, take piece: Piece) -> List<u8> {
  text = piece.report.take_text(@line)
  (@position, @line) = (piece.end, @line + piece.line_count)
  @totals.add(piece.report.totals)
  text
}

// The end of a check. `held` has the forms' lines that haven't been printed, in order.
pub type Outcome { pub readonly totals: Totals, held: List<List<u8>> }

fn Progress.finish(take self) -> Outcome { Outcome { totals: @totals, held: take @held } }

// Passes the rest of the report to `add`: the lines that were held, and then the summary.
pub fn Outcome.write(self, add: fn([u8]) fails io.Error) {
  for text in @held { add(text) }
  add("{@totals.summary()}\n")
}

// Prints nothing. Returns none if the file has to go to `check_text`. That's if it's small, isn't
// a regular file, changes meanwhile, or has a problem, a slow form or a very long report.
pub fn Job.check_file(self, path: Path) -> Outcome? {
  progress = {
    stat = try io.stat(path)
    if stat.kind != :file or stat.size <= @sizes.piece { return none }
    source = Source.file(io.open(path), Size(stat.size))
    checked = @check_quietly(source)
    if io.stat(path) != stat { return none }
    checked
  } catch _ {
    return none
  }

  progress.finish()
}

data ReportTooLong {}

fn Job.check_quietly(self, source: Source) -> Progress {
  layout = @layout_of(first_rows(source))
  starts = @piece_starts(layout, source)
  cores.fold(
    starts,
    :in_order,
    Progress.new(layout),
    from => @guess_piece(from, layout, source),
    (edit progress, take guess) => {
      end = guess.end
      piece = guess.piece_at(progress.position) else {
        var reader = Reader.new(layout, progress.position, end, @sizes.buffer)
        @check_quickly(edit reader, layout, source)
      }

      text = progress.add(piece)
      progress.held_bytes += text.size
      if progress.held_bytes > source.size() { fail ReportTooLong {} }
      progress.held.push(text)
    },
  )
}

spec fn Job.suits(self, layout: Layout) -> Bool {
  layout.offered == @questions and layout.groups == @checker.packed.groups
}

fn Job.layout_of(self, text: Str) -> Layout {
  claim if succeeds { @suits(result) }

  Layout.new(text, @questions, @checker.packed.groups, @confirmed_column)
}

// Tests that the source starts as the forms of any round do, with a column for each question.
pub fn Job.finds_header(self, source: Source) -> Bool {
  _ = Layout.new(first_rows(source), @questions, @checker.packed.groups) catch Problem(_) {
    return false
  }

  true
}

// Prints the forms' lines as it goes, unless `is_quiet`, in which case they're all held.
pub fn Job.check_text(self, take text: Text, is_quiet: Bool) -> Outcome {
  layout = @layout_of(text)
  source = Source.memory(text.into_bytes())
  progress = cores.fold(
    @piece_starts(layout, source),
    :in_order,
    Progress.new(layout),
    from => @guess_piece(from, layout, source),
    (edit progress, take guess) => {
      end = guess.end
      piece = guess.piece_at(progress.position)
        else @check_in_turn(progress.position, end, progress.line, layout, source, is_quiet)
      lines = progress.add(piece)
      if is_quiet { progress.held.push(lines) } else { print(lines) }
    },
  )

  progress.finish()
}

pub fn print(text: [u8]) {
  if not text.is_empty() { io.write_stdout(text) }
}

fn Job.piece_starts(self, layout: Layout, source: Source) -> List<Size> {
  count = (source.size() - layout.header_bytes).ceil_div(@sizes.piece)
  List.filled_by(count, at => layout.header_bytes + at * @sizes.piece)
}

fn Job.guess_piece(self, from: Size, layout: Layout, source: Source) -> Guess {
  proved require @suits(layout)

  end = from + @sizes.piece
  piece = {
    var reader = Reader.new(layout, from - 1, end, @sizes.buffer)
    reader.skip_line(source)
    @check_quickly(edit reader, layout, source)
  } catch _ {
    return Guess { end, piece: none }
  }

  Guess { end, piece }
}

// Fails if the piece is slow. All its forms together get no more than one form's allowance, so none
// that would be given up in its turn gets a result here.
inline fn Job.check_quickly(self, edit reader: Reader, layout: Layout, source: Source) -> Piece {
  proved require @suits(layout)

  units = min(@sizes.effort, @allowance else @sizes.effort)
  @check_rows(
    edit reader,
    layout,
    source,
    Effort.of(units),
    allowance: none,
    after_row: (edit _) => {},
  )
}

// Unless `is_quiet`, it prints each form's lines at once, so that a slow form doesn't hold back the
// earlier ones' results.
fn Job.check_in_turn(
  self,
  start: Size,
  end: Size,
  line: Size,
  layout: Layout,
  source: Source,
  is_quiet: Bool,
) -> Piece {
  proved require @suits(layout)

  var reader = Reader.new(layout, start, end, @sizes.buffer)
  @check_rows(
    edit reader,
    layout,
    source,
    Effort.unlimited(),
    @allowance,
    (edit report) => if not is_quiet { print(report.take_text(line)) },
  ) catch failure {
    match failure {
      Problem(problem) => fail problem.after(line)
      io.Error(error) => fail error
      TooSlow(_) => panic("the effort is unlimited")
    }
  }
}

// Each form gets its own `allowance`, if there is one. If not, they all share `effort`, and it
// fails when that runs out.
inline fn Job.check_rows(
  self,
  edit reader: Reader,
  layout: Layout,
  source: Source,
  effort: Effort,
  allowance: Size?,
  after_row: fn(edit Report) fails io.Error,
) -> Piece {
  proved require @suits(layout)

  start = reader.position()
  var workspace = Workspace.new(@checker, effort), report = Report.new()
  while reader.next_row(layout, source) is some(row) {
    @check_row(row, reader, layout, allowance, edit workspace, edit report)
    after_row(edit report)
  }

  Piece { start, end: reader.position(), line_count: reader.next_line, report }
}

inline fn Job.check_row(
  self,
  row: Row,
  reader: Reader,
  layout: Layout,
  allowance: Size?,
  edit workspace: Workspace,
  edit report: Report,
) {
  spec cells = reader.row(layout)
  spec confirmed = reader.form.confirmed
  spec rules = @checker.packed.coded.questionnaire
  proved require @suits(layout)
    and if row is :form {
      has_read(reader.form, cells, layout) and are_listed(confirmed, cells, layout)
    }

  // Every row is counted, and only as consistent if what's written in it can be completed.
  claim if succeeds { report.totals.count() == (old report.totals).count() + 1 }
  claim if report.totals.consistent != old report.totals.consistent {
    row is :form and any recorded: List<Entry> {
      are_written(recorded, cells, layout) and can_mend(rules, recorded, [])
    }
  }

  // And a form is only held back if what's written in it can't be, or if it's given up.
  claim if succeeds
      and row is :form
      and report.totals.consistent == old report.totals.consistent
      and Report.add_given_up never called {
    any recorded: List<Entry> {
      are_written(recorded, cells, layout) and not can_mend(rules, recorded, [])
    }
  }

  // Each form starts with its whole allowance, whatever the earlier ones took.
  claim before Checker.advise(_, _, _, given) {
    if allowance is some(units) { given.effort == Effort.of(units) }
  }

  // A form is only given up once that has run out. It then counts as not checked, and gets no set.
  claim before Report.add_given_up(_, _) { allowance is not none and Checker.advise failed _ }

  claim if succeeds and Checker.advise failed _ {
    report.totals.not_checked == old report.totals.not_checked + 1
  }

  // The report is given a best set that mends this row, or a limit that no such set is within.
  claim before Report.add_advice(_, _, advice, _, _, _) {
    any recorded: List<Entry> {
      are_written(recorded, cells, layout)
        and can_mend(rules, recorded, advice.asked + advice.referred)
        and needs_at_least(rules, recorded, confirmed, advice.referred.size, advice.asked.size)
    }
  }

  // It's never told to ask a question that the row confirms, or to refer one that it doesn't.
  claim before Report.add_advice(_, _, advice, _, _, _) {
    are_listed(confirmed, cells, layout)
      and (every question in advice.asked { not has(confirmed, question) })
      and every question in advice.referred { has(confirmed, question) }
  }

  claim before Report.add_over_limit(_, _, limit) {
    limit == @limit and any recorded: List<Entry> {
      are_written(recorded, cells, layout) and needs_more_than(rules, recorded, confirmed, limit)
    }
  }

  proof if row is :form {
    codes_are_as_written(reader.form, cells, layout, @checker.packed.coded)
  }

  match row {
    :misshapen(cells, expected, last_line) =>
      report.add_misshapen(reader, cells, expected, last_line)
    :joined(last_line) => report.add_joined(reader, last_line)
    :confirms_unknown(item) => report.add_unknown_item(reader, item)
    :form => {
      if allowance is some(units) { workspace.effort = Effort.of(units) }
      verdict = @checker.advise(reader.form, @limit, edit workspace) catch too_slow {
        if allowance is none { fail too_slow }
        report.add_given_up(reader)
        return
      }

      match verdict {
        some(advice) if advice.is_empty() => report.add_consistent()
        some(advice) => report.add_advice(reader, advice, @questions, @rule_names, layout.columns)
        none => report.add_over_limit(reader, @limit)
      }
    }
  }
}
