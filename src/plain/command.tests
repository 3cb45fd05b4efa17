// This folder has a second, untuned version of the check. It gains each rule that the program does,
// but has no allowance of work and no --out. The tests compare the two, down to which of several
// smallest sets is printed.
//
// Don't tune it. It shares just these with the program, so it can't show a mistake in them: the
// types in entry.stet and questionnaire.stet, the definitions in mended.stet, and
// `occupied_fields`, which is proved to match a scan of one bit at a time. Don't share any more.
import server/scenarios { CommandResult }
import ./checker { Checker }
import ./forms_file
import ./report
import ./rules_file

// Returns what `boatcheck rules forms` should do, for files that have these contents.
pub fn run(rules: Str, forms: [u8], max: Size?, confirmed_column: Text? = none) -> CommandResult {
  questionnaire = rules_file.parse(rules) catch mistake {
    return refusal("rules: line {mistake.line}: {mistake.problem.message()}")
  }

  limit = max else questionnaire.questions.size
  if questionnaire.questions.is_empty() { return refusal("rules: there are no questions") }
  checker =
    Checker.new(questionnaire) else return refusal("rules: no form could keep all the rules")
  text = forms.utf8() else return refusal("forms: save this file as UTF-8")

  var stdout = ""
  totals = {
    var reader = forms_file.Reader.new(text, checker.questionnaire.questions, confirmed_column)
    report.check_forms(checker, edit reader, limit, line => stdout.add("{line}\n"))
  } catch problem {
    return CommandResult { ..refusal("forms: {problem.message()}"), stdout }
  }

  CommandResult { exit_code: totals.exit_code(), stdout: "{stdout}{totals.summary()}\n" }
}

fn refusal(message: Str) -> CommandResult {
  CommandResult { exit_code: 2, stderr: "boatcheck: {message}\n" }
}
