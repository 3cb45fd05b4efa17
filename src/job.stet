// The rules and options of one check, and the verdict that they give each row.
import ./bits { has }
import ./checker { Checker, Workspace }
import ./effort { Budget, Effort }
import ./entry { Entry }
import ./forms_file { Reader, Row }
import ./layout { Layout }
import ./mended { can_mend, is_consistent, needs_at_least, needs_more_than }
import ./questionnaire { Question, Questionnaire }
import ./reading { are_confirmed_in, are_written, codes_are_as_written, has_read }
import ./report { Report }

// A form that needs more than `limit` questions is just flagged, and one that takes more effort
// than `allowance` is given up.
pub type Job {
  pub readonly questions: List<Question>,
  rule_names: List<Text>,
  pub readonly checker: Checker,
  confirmed_column: Text?,
  limit: Size,
  pub readonly allowance: Size?,  // There's none with --patient.
}
  claim @questions == @checker.packed.coded.questionnaire.questions

// Returns none if the rules allow no form at all. With no `limit`, no form is just flagged, and
// with no `allowance`, none is given up. Loading the rules has no allowance.
pub fn Job.new(
  take questionnaire: Questionnaire,
  take confirmed_column: Text?,
  limit: Size?,
  allowance: Size?,
) -> Job? {
  claim (result is not none) == any filled: List<Size> { is_consistent(questionnaire, filled) }
  claim if result is some(job) {
    identical(job.checker.packed.coded.questionnaire, questionnaire)
      and job.limit == (limit else questionnaire.questions.size)
      and job.allowance == allowance
  }

  checker = try Checker.new(questionnaire)
  rule_names = questionnaire.rules.map(rule => rule.name)
  questions = take questionnaire.questions
  Job {
    rule_names,
    checker,
    confirmed_column,
    limit: limit else questions.size,
    allowance,
    questions,
  }
}

pub spec fn Job.suits(self, layout: Layout) -> Bool {
  layout.offered == @questions and layout.groups == @checker.packed.groups
}

pub fn Job.layout_of(self, text: Str) -> Layout {
  claim if succeeds { @suits(result) }

  Layout.new(text, @questions, @checker.packed.groups, @confirmed_column)
}

// Adds the verdict on the row that was just read. It only fails if a whole piece has one budget.
pub inline fn Job.check_row(
  self,
  row: Row,
  reader: Reader,
  layout: Layout,
  budget: Budget,
  edit workspace: Workspace,
  edit report: Report,
) {
  spec cells = reader.row(layout)
  spec confirmed = reader.form.confirmed
  spec rules = @checker.packed.coded.questionnaire
  proved require @suits(layout)
    and if row is :form {
      has_read(reader.form, cells, layout) and are_confirmed_in(confirmed, cells, layout)
    }

  // Every row is counted, and only as consistent if what's written in it can be completed.
  claim if succeeds { report.totals.count() == (old report.totals).count() + 1 }
  claim if report.totals.consistent != old report.totals.consistent {
    row is :form and any recorded: List<Entry> {
      are_written(recorded, cells, layout) and can_mend(rules, recorded, [])
    }
  }

  // And a form is only held back if what's written in it can't be, or if it's given up.
  claim if succeeds
      and row is :form
      and report.totals.consistent == old report.totals.consistent
      and Report.add_given_up never called {
    any recorded: List<Entry> {
      are_written(recorded, cells, layout) and not can_mend(rules, recorded, [])
    }
  }

  // Each form starts with its whole allowance, whatever the earlier ones took.
  claim before Checker.advise(_, _, _, given) {
    if budget is :per_form(units) { given.effort == Effort.of(units) }
  }

  // A form is only given up once that has run out. It then counts as not checked, and gets no set.
  claim before Report.add_given_up(_, _) { budget is :per_form(_) and Checker.advise failed _ }

  claim if succeeds and Checker.advise failed _ {
    report.totals.not_checked == old report.totals.not_checked + 1
  }

  // The report is given a best set that mends this row, or a limit that no such set is within.
  claim before Report.add_advice(_, _, advice, _, _, _) {
    any recorded: List<Entry> {
      are_written(recorded, cells, layout)
        and can_mend(rules, recorded, advice.asked + advice.referred)
        and needs_at_least(rules, recorded, confirmed, advice.referred.size, advice.asked.size)
    }
  }

  // It's never told to ask a question that the row confirms, or to refer one that it doesn't.
  claim before Report.add_advice(_, _, advice, _, _, _) {
    are_confirmed_in(confirmed, cells, layout)
      and (every question in advice.asked { not has(confirmed, question) })
      and every question in advice.referred { has(confirmed, question) }
  }

  claim before Report.add_over_limit(_, _, limit) {
    limit == @limit and any recorded: List<Entry> {
      are_written(recorded, cells, layout) and needs_more_than(rules, recorded, confirmed, limit)
    }
  }

  proof if row is :form {
    codes_are_as_written(reader.form, cells, layout, @checker.packed.coded)
  }

  match row {
    :misshapen(cells, expected, last_line) =>
      report.add_misshapen(reader, cells, expected, last_line)
    :joined(last_line) => report.add_joined(reader, last_line)
    :confirms_unknown(item) => report.add_unknown_item(reader, item)
    :form => {
      if budget is :per_form(units) { workspace.effort = Effort.of(units) }
      verdict = @checker.advise(reader.form, @limit, edit workspace) catch too_slow {
        if budget is not :per_form(_) { fail too_slow }
        report.add_given_up(reader)
        return
      }

      match verdict {
        some(advice) if advice.is_empty() => report.add_consistent()
        some(advice) => report.add_advice(reader, advice, @questions, @rule_names, layout.columns)
        none => report.add_over_limit(reader, @limit)
      }
    }
  }
}
