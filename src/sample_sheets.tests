// A random sample as tidy files, for tests that need to know what each form's result should be. Its
// questions are called q0, q1 and so on, and its forms f0, f1 and so on.
import ./entry { Entry }
import ./sample_files
import ./samples { Sample }

pub data Sheet { rules: Text, header: Text, rows: List<Text> }

pub fn Sheet.new(sample: Sample, forms: [List<Entry>]) -> Sheet {
  var questionnaire = copy sample.wide
  for at, edit question in questionnaire.questions { question.name = "q{at}" }
  Sheet {
    rules: sample_files.rules_text(questionnaire),
    header: "id,{questionnaire.questions.map(question => question.name).join(",")}",
    rows: List.filled_by(forms.size, at => "f{at},{forms[at].map(cell_for).join(",")}"),
  }
}

fn cell_for(entry: Entry) -> Text {
  match entry {
    :blank => ""
    :answer(answer) => "{answer}"
    :unlisted => "?"
  }
}

pub fn Sheet.with_column(take self, name: Str, cells: [Text]) -> Sheet {
  @header.add(",{name}")
  for at, edit row in @rows { row.add(",{cells[at]}") }
  self
}

// The last row has no line break.
pub fn Sheet.forms(self) -> Text { "{@header}\n{@rows.join("\n")}" }

pub fn Sheet.form_alone(self, at: Size) -> Text { "{@header}\n{@rows[at]}" }

// Lists questions as a report does, or a cell of confirmations.
pub fn names_of(questions: [Size]) -> Text { questions.map(at => "q{at}").join("; ") }
