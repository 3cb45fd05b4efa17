// Checks each form in turn, and words the results for the census team.
import printf
import ../questionnaire { Questionnaire }
import ./checker { Checker, Reason }
import ./forms_file { Reader }

pub data Totals { consistent: Size = 0, to_revisit: Size = 0, not_checked: Size = 0 }

// Prints what's wrong with each form as it's found. A consistent form is only counted.
pub fn check_forms<E>(
  checker: Checker,
  edit forms: Reader,
  limit: Size,
  print: fn(Str) fails E,
) -> Totals {
  var totals = Totals {}
  while forms.next_row() is some(row) {
    match row {
      :misshapen(cells, expected) => {
        totals.not_checked += 1
        (first, last) = (forms.line(), forms.last_line())
        lines = if first == last { "" } else { ", on lines {first} to {last}" }
        print(
          heading(forms, "not checked: it has {cells.with_noun("cell")}, not {expected}{lines}")
        )
      }
      :joined(last_line) => {
        totals.not_checked += 1
        lines = "lines {forms.line()} to {last_line}"
        print(heading(forms, "not checked: quotes join {lines}, which may be separate forms"))
      }
      :form(form) => match checker.advise(form, limit) {
        some(advice) if advice.asked.is_empty() => totals.consistent += 1
        some(advice) => {
          totals.to_revisit += 1
          names = advice.asked.map(question => checker.questionnaire.questions[question].name)
          print(heading(forms, "ask again: {names.join("; ")}"))
          for reason in checker.reasons(form, advice) {
            print(explanation(reason, checker.questionnaire, forms))
          }
        }
        none => {
          totals.to_revisit += 1
          print(heading(forms, "needs more than {limit.with_noun("question")} asked again"))
        }
      }
    }
  }

  totals
}

fn heading(forms: Reader, verdict: Str) -> Text {
  printf.replace_control_chars("{forms.form_name()} (line {forms.line()}): {verdict}".trim_start())
}

fn explanation(reason: Reason, questionnaire: Questionnaire, forms: Reader) -> Text {
  label = match reason.kind {
    :unlisted => "not one of the listed answers"
    :broken_rule(rule) => questionnaire.rules[rule].name[..]
    :implied => "the rules together forbid"
  }

  answers = reason.questions.map(at => "{questionnaire.questions[at].name} = {forms.recorded(at)}")
  printf.replace_control_chars("  {label}: {answers.join("; ")}")
}

pub fn Totals.summary(self) -> Text {
  count = @consistent + @to_revisit + @not_checked
  skipped = if @not_checked > 0 { ", {@not_checked} not checked" } else { "" }
  "{count.with_noun("form")}: {@consistent} consistent, {@to_revisit} to revisit{skipped}"
}

pub fn Totals.exit_code(self) -> u8 {
  claim (result == 0) == (@to_revisit == 0 and @not_checked == 0)

  if @not_checked > 0 { 2 } else if @to_revisit > 0 { 1 } else { 0 }
}
