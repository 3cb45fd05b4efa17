// Takes a report a piece at a time, and either prints its lines or holds them in memory.
import io
import ./report { Report, Totals }

pub type Output {
  pub readonly is_holding: Bool,
  pub readonly totals: Totals = Totals {},
  pub readonly held_bytes: Size = 0,
  held: List<List<u8>> = [],
}

pub fn Output.printing() -> Output { Output { is_holding: false } }
pub fn Output.holding() -> Output { Output { is_holding: true } }

// Adds the report on the next piece, which starts on `first_line` of the file.
pub fn Output.add(edit self, take report: Report, first_line: Size) {
  @totals.add(report.totals)
  text = report.take_text(first_line)
  if @is_holding {
    @held_bytes += text.size
    @held.push(text)
  } else {
    print(text)
  }
}

// Prints what an unfinished piece has reported so far, so that it needn't wait for a slow form. If
// lines are being held, it leaves them in the report.
pub fn Output.print_early(self, edit report: Report, first_line: Size) {
  if not @is_holding { print(report.take_text(first_line)) }
}

// Passes what hasn't been printed to `add`: any lines that were held, and then the summary.
pub fn Output.write_rest(self, add: fn([u8]) fails io.Error) {
  for text in @held { add(text) }
  add("{@totals.summary()}\n")
}

pub fn Output.print_rest(self) { @write_rest(print) }

fn print(text: [u8]) {
  if not text.is_empty() { io.write_stdout(text) }
}
