// Checks each form in turn, and words the results for the census team.
import printf
import ./checker { Checker }
import ./forms_file { Reader }

pub data Totals { consistent: Size = 0, to_revisit: Size = 0, not_checked: Size = 0 }

// Prints what's wrong with each form as it's found. A consistent form is only counted.
pub fn check_forms(checker: Checker, edit forms: Reader, print: fn(Str)) -> Totals {
  var totals = Totals {}
  while forms.next_row() is some(row) {
    match row {
      :misshapen(cells, expected) => {
        totals.not_checked += 1
        print(heading(forms, "not checked: it has {cells.with_noun("cell")}, not {expected}"))
      }
      :form(form) => {
        asked = checker.advise(form).asked
        if asked.is_empty() {
          totals.consistent += 1
          continue
        }

        totals.to_revisit += 1
        names = asked.map(question => checker.questionnaire.questions[question].name)
        print(heading(forms, "ask again: {names.join("; ")}"))
      }
    }
  }

  totals
}

fn heading(forms: Reader, verdict: Str) -> Text {
  printf.replace_control_chars("{forms.form_name()} (line {forms.line()}): {verdict}".trim_start())
}

pub fn Totals.summary(self) -> Text {
  count = @consistent + @to_revisit + @not_checked
  skipped = if @not_checked > 0 { ", {@not_checked} not checked" } else { "" }
  "{count.with_noun("form")}: {@consistent} consistent, {@to_revisit} to revisit{skipped}"
}

pub fn Totals.exit_code(self) -> u8 {
  claim (result == 0) == (@to_revisit == 0 and @not_checked == 0)

  if @not_checked > 0 { 2 } else if @to_revisit > 0 { 1 } else { 0 }
}
