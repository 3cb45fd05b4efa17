// Checks each form in turn, and words the results for the census team.
import printf
import ../questionnaire { Questionnaire }
import ./checker { Checker, Reason }
import ./forms_file { Reader }

pub data Totals {
  consistent: Size = 0,
  to_revisit: Size = 0,
  to_refer: Size = 0,
  not_checked: Size = 0,
}

// Prints what's wrong with each form as it's found. A consistent form is only counted.
pub fn check_forms<E>(
  checker: Checker,
  edit forms: Reader,
  limit: Size,
  print: fn(Str) fails E,
) -> Totals {
  var totals = Totals {}
  while forms.next_row() is some(row) {
    match row {
      :misshapen(cells, expected) => {
        totals.not_checked += 1
        (first, last) = (forms.line(), forms.last_line())
        lines = if first == last { "" } else { ", on lines {first} to {last}" }
        print(
          heading(forms, "not checked: it has {cells.with_noun("cell")}, not {expected}{lines}")
        )
      }
      :joined(last_line) => {
        totals.not_checked += 1
        lines = "lines {forms.line()} to {last_line}"
        print(heading(forms, "not checked: quotes join {lines}, which may be separate forms"))
      }
      :confirms_unknown(item) => {
        totals.not_checked += 1
        print(heading(forms, "not checked: it confirms {item}, which isn't a question"))
      }
      :form(form, confirmed) => match checker.advise(form, confirmed, limit) {
        some(advice) if advice.changed.is_empty() => totals.consistent += 1
        some(advice) => {
          var asked = List<Text>(), referred = List<Text>()
          for question in advice.changed {
            name = checker.questionnaire.questions[question].name
            if confirmed.has(question) { referred.push(name) } else { asked.push(name) }
          }

          if asked.is_empty() { totals.to_refer += 1 } else { totals.to_revisit += 1 }
          if not asked.is_empty() { print(heading(forms, "ask again: {asked.join("; ")}")) }
          if not referred.is_empty() { print(heading(forms, "refer: {referred.join("; ")}")) }
          for reason in checker.reasons(form, advice) {
            print(explanation(reason, checker.questionnaire, forms, confirmed))
          }
        }
        none => {
          totals.to_revisit += 1
          print(heading(forms, "needs more than {limit.with_noun("question")} asked again"))
        }
      }
    }
  }

  totals
}

fn heading(forms: Reader, verdict: Str) -> Text {
  printf.replace_control_chars("{forms.form_name()} (line {forms.line()}): {verdict}".trim_start())
}

fn explanation(
  reason: Reason,
  questionnaire: Questionnaire,
  forms: Reader,
  confirmed: [Size],
) -> Text {
  label = match reason.kind {
    :unlisted => "not one of the listed answers"
    :broken_rule(rule) => questionnaire.rules[rule].name[..]
    :implied => "the rules together forbid"
  }

  answers = reason.questions.map(at => {
    mark = if confirmed.has(at) { " (confirmed)" } else { "" }
    "{questionnaire.questions[at].name} = {forms.recorded(at)}{mark}"
  })

  printf.replace_control_chars("  {label}: {answers.join("; ")}")
}

pub fn Totals.summary(self) -> Text {
  count = @consistent + @to_revisit + @to_refer + @not_checked
  referred = if @to_refer > 0 { ", {@to_refer} to refer" } else { "" }
  skipped = if @not_checked > 0 { ", {@not_checked} not checked" } else { "" }
  "{count.with_noun("form")}: {@consistent} consistent, {@to_revisit} to revisit{referred}{skipped}"
}

pub fn Totals.exit_code(self) -> u8 {
  claim (result == 0) == (@to_revisit == 0 and @to_refer == 0 and @not_checked == 0)

  if @not_checked > 0 { 2 } else if @to_revisit + @to_refer > 0 { 1 } else { 0 }
}
