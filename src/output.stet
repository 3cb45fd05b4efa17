// Takes a report a piece at a time, and either prints its lines or holds them in memory.
import io
import ./report { Report, Totals }

// Whether the forms' lines are printed as soon as they're known, or are all held until the end.
pub type Delivery = printed | held

// Prints the lines that a piece has so far, and takes them out of its report. The piece starts on
// `first_line` of the file.
pub fn print_unless_held(edit report: Report, first_line: Size, delivery: Delivery) {
  if delivery is :printed { print(report.take_text(first_line)) }
}

// The totals so far, and the lines that haven't been printed, in order.
pub type Output {
  pub readonly totals: Totals = Totals {},
  pub readonly held_bytes: Size = 0,
  held: List<List<u8>> = [],
}

pub fn Output.new() -> Output { Output {} }

// Counts the next piece's forms, and holds any lines that are left in its report.
pub fn Output.add(edit self, take report: Report, first_line: Size) {
  @totals.add(report.totals)
  text = report.take_text(first_line)
  @held_bytes += text.size
  @held.push(text)
}

// Passes what hasn't been printed to `add`: any lines that were held, and then the summary.
pub fn Output.write_rest(self, add: fn([u8]) fails io.Error) {
  for text in @held { add(text) }
  add("{@totals.summary()}\n")
}

pub fn Output.print_rest(self) { @write_rest(print) }

fn print(text: [u8]) {
  if not text.is_empty() { io.write_stdout(text) }
}
