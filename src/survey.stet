// Checks the forms in a file, and prints the report.
import io
import ./checker { Checker, Workspace }
import ./effort { Effort }
import ./forms_file { Reader, Row }
import ./layout { Layout, Problem }
import ./questionnaire { Questionnaire }
import ./report { Report, Totals }
import ./source { Source }

// A form that needs more than `limit` questions is just flagged.
pub data Job { questionnaire: Questionnaire, checker: Checker, limit: Size }

const buffer_size = 64 << 10

// Each form's lines are written at once, so that a slow form doesn't hold back the earlier ones'.
pub fn Job.check(self, take text: Text) -> Totals {
  layout = Layout.new(text, @questionnaire.questions, @checker.packed.groups)
  source = Source.memory(text.into_bytes())
  first_line = layout.header_lines + 1
  var reader = Reader.new(layout, layout.header_bytes, source.size(), buffer_size)
  var workspace = Workspace.new(@checker, Effort.unlimited())
  var report = Report.new(), out = List<u8>()
  loop {
    row = reader.next_row(layout, source) catch Problem(problem) { fail problem.after(first_line) }
    @check_row(row else break, reader, layout, edit workspace, edit report) catch _ {
      panic("the effort is unlimited")
    }

    report.move_text(first_line, edit out)
    if not out.is_empty() { io.write_stdout(out) }
    out.clear()
  }

  report.totals
}

inline fn Job.check_row(
  self,
  row: Row,
  reader: Reader,
  layout: Layout,
  edit workspace: Workspace,
  edit report: Report,
) {
  match row {
    :misshapen(cells, expected) => report.add_misshapen(reader, cells, expected)
    :form => match @checker.advise(reader.form, @limit, edit workspace) {
      some(advice) if advice.asked.is_empty() => report.add_consistent()
      some(advice) => report.add_advice(reader, advice, @questionnaire, layout.columns)
      none => report.add_over_limit(reader, @limit)
    }
  }
}
