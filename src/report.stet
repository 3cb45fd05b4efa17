// Words the results for the census team.
import printf
import ./checker { Advice }
import ./forms_file { Reader }
import ./questionnaire { Question }

pub data Totals {
  consistent: Size = 0,
  to_revisit: Size = 0,
  to_refer: Size = 0,
  not_checked: Size = 0,
}

// What's wrong with some rows. A consistent form is only counted. The text has gaps for the rows'
// line numbers, since a reader that starts in the middle of the file doesn't know them.
pub type Report {
  pub readonly totals: Totals = Totals {},
  text: List<u8> = [],
  gaps: List<Gap> = [],
}

type Gap { at: Size, line: Size }

pub fn Report.new() -> Report { Report {} }

pub fn Report.add_misshapen(edit self, row: Reader, cells: Size, expected: Size, last_line: Size) {
  @totals.not_checked += 1
  @add_heading(row)
  @text.extend("not checked: it has {cells.with_noun("cell")}, not {expected}")
  if last_line > row.line {
    @text.extend(", on ")
    @add_line_range(row.line, last_line)
  }

  @text.push('\n')
}

pub fn Report.add_joined(edit self, row: Reader, last_line: Size) {
  @totals.not_checked += 1
  @add_heading(row)
  @text.extend("not checked: quotes join ")
  @add_line_range(row.line, last_line)
  @text.extend(", which may be separate forms\n")
}

pub fn Report.add_unknown_item(edit self, row: Reader, item: Str) {
  @totals.not_checked += 1
  @add_heading(row)
  @add_line((edit line) => line.extend("not checked: it confirms {item}, which isn't a question"))
}

pub fn Report.add_given_up(edit self, row: Reader) {
  @totals.not_checked += 1
  @add_heading(row)
  @text.extend("not checked: it takes too long, so try it with --patient\n")
}

pub fn Report.add_over_limit(edit self, row: Reader, limit: Size) {
  @totals.to_revisit += 1
  @add_heading(row)
  @text.extend("needs more than {limit.with_noun("question")} asked again\n")
}

pub inline fn Report.add_consistent(edit self) { @totals.consistent += 1 }

// `columns` has each question's column.
pub fn Report.add_advice(
  edit self,
  row: Reader,
  advice: Advice,
  questions: [Question],
  rule_names: [Text],
  columns: [Size],
) {
  if advice.asked.is_empty() { @totals.to_refer += 1 } else { @totals.to_revisit += 1 }
  @add_list(row, "ask again: ", advice.asked, questions)
  @add_list(row, "refer: ", advice.referred, questions)
  for reason in advice.reasons {
    @add_line((edit line) => {
      line.extend("  ")
      line.extend(match reason.kind {
        :unlisted => "not one of the listed answers"
        :broken_rule(rule) => rule_names[rule][..]
        :implied => "the rules together forbid"
      })

      line.extend(": ")
      for at, question in reason.questions {
        if at > 0 { line.extend("; ") }
        line.extend(questions[question].name)
        line.extend(" = ")
        line.extend(row.recorded(columns[question]))
        if row.form.is_confirmed(question) { line.extend(" (confirmed)") }
      }
    })
  }
}

// A line with nothing to list is left out.
inline fn Report.add_list(
  edit self,
  row: Reader,
  label: Str,
  listed: [Size],
  questions: [Question],
) {
  if listed.is_empty() { return }

  @add_heading(row)
  @add_line((edit line) => {
    for at, question in listed {
      line.extend(if at == 0 { label } else { "; " })
      line.extend(questions[question].name)
    }
  })
}

fn Report.add_heading(edit self, row: Reader) {
  start = @text.size
  @text.extend(row.recorded(0).trim_start())
  @make_safe_from(start)
  @text.extend(if @text.size > start { " (line " } else { "(line " })
  @add_line_number(row.line)
  @text.extend("): ")
}

fn Report.add_line_number(edit self, line: Size) { @gaps.push(Gap { at: @text.size, line }) }

fn Report.add_line_range(edit self, first: Size, last: Size) {
  @text.extend("lines ")
  @add_line_number(first)
  @text.extend(" to ")
  @add_line_number(last)
}

inline fn Report.add_line(edit self, write: fn(edit List<u8>)) {
  start = @text.size
  write(edit @text)
  @make_safe_from(start)
  @text.push('\n')
}

// Replaces the control characters in the end of the text.
fn Report.make_safe_from(edit self, start: Size) {
  // Printable ASCII and Latin-1's accented letters, which start with 0xc3, need no closer look.
  doubtful =
    @text[start..].count(byte => (byte < ' ') | (byte == 0x7f) | (byte == 0xc2) | (byte > 0xc3))
  if doubtful == 0 { return }

  safe = printf.replace_control_chars(@text[start..].utf8_lossy())
  @text.truncate(start)
  @text.extend(safe)
}

// Removes and returns the text so far. `first_line` is the number of the line where the reader
// started.
pub fn Report.take_text(edit self, first_line: Size) -> List<u8> {
  var out = List<u8>(), from = 0
  if @gaps.last() is some(last) {
    out.reserve(@text.size + @gaps.size * (u64(first_line + last.line).ilog10() + 1))
  }

  for gap in @gaps {
    out.extend(@text[from..gap.at])
    out.extend_number(first_line + gap.line, 10)
    from = gap.at
  }

  out.extend(@text[from..])
  @text.clear()
  @gaps.clear()
  out
}

pub spec fn Totals.count(self) -> Int { @consistent + @to_revisit + @to_refer + @not_checked }

pub fn Totals.add(edit self, other: Totals) {
  claim @count() == (old self).count() + other.count()
    and @consistent == old @consistent + other.consistent

  @consistent += other.consistent
  @to_revisit += other.to_revisit
  @to_refer += other.to_refer
  @not_checked += other.not_checked
}

pub fn Totals.summary(self) -> Text {
  count = @consistent + @to_revisit + @to_refer + @not_checked
  referred = if @to_refer > 0 { ", {@to_refer} to refer" } else { "" }
  skipped = if @not_checked > 0 { ", {@not_checked} not checked" } else { "" }
  "{count.with_noun("form")}: {@consistent} consistent, {@to_revisit} to revisit{referred}{skipped}"
}

// Tests that the line is some check's summary.
pub fn is_summary(line: Str) -> Bool {
  (_, some(counts)) = line.cut_text(": ") else return false
  var totals = Totals {}
  for item in counts.split_text(", ") {
    (digits, some(label)) = item.cut(' ') else return false
    count = Size.of(digits.parse_digits(10) else return false) else return false
    match label {
      "consistent" => totals.consistent = count
      "to revisit" => totals.to_revisit = count
      "to refer" => totals.to_refer = count
      "not checked" => totals.not_checked = count
      else => return false
    }
  }

  line == totals.summary()
}

pub fn Totals.exit_code(self) -> u8 {
  claim (result == 0) == (@to_revisit == 0 and @to_refer == 0 and @not_checked == 0)

  if @not_checked > 0 { 2 } else if @to_revisit > 0 or @to_refer > 0 { 1 } else { 0 }
}
