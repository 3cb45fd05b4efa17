// boatcheck RULES FORMS [--confirmed COLUMN] [--max N] [--patient]
//
// Checks census forms against impossible combinations of answers, and names the fewest questions to
// ask again. It exits with 0 if every form is consistent, with 1 if there are questions to ask or
// answers to refer, and with 2 if something couldn't be read, checked or written.
import cli
import io
import system
import ./layout { Problem }
import ./rules_file
import ./survey { Job, Sizes }

// The recorded answers are never altered: files are only read, and no other program is run.
claim never uses files except [files.read]
claim never uses programs

// The effort that each form may take, which is worth one or two seconds of one core.
const form_allowance = 1_500_000_000

// Checks the census forms in the CSV file FORMS against the questions and forbidden combinations in
// RULES, and names the fewest questions to ask again.
data Options {
  rules: cli.File,
  forms: cli.File,
  confirmed: Text?,  // keep the answers to the questions that COLUMN lists, as in "age; work"
  max: Size?,        // just flag a form that needs more than N questions, which is quicker
  patient: Bool,     // never give up on a form, however long it takes
}

Options is cli.Cli {
  rules as "RULES", forms as "FORMS", confirmed as "--confirmed COLUMN", max as "--max N"
}

type BadInput { path: Path, message: Text }

fn read_text(path: Path) -> Text {
  io.read_text(path) catch e {
    message = if e.reason is :not_utf8 { Problem.not_utf8.message() } else { "{e.reason}" }
    fail BadInput { path, message }
  }
}

fn load_job(options: Options, sizes: Sizes, allowance: Size) -> Job {
  path = options.rules.path()
  questionnaire = rules_file.parse(read_text(path)) catch rules_file.Mistake(mistake) {
    fail BadInput { path, message: "line {mistake.line}: {mistake.problem.message()}" }
  }

  if questionnaire.questions.is_empty() {
    fail BadInput { path, message: "there are no questions" }
  }

  Job.new(
    questionnaire,
    options.confirmed,
    options.max,
    if options.patient { none } else { allowance },
    sizes,
  ) else fail BadInput { path, message: "no form could keep all the rules" }
}

fn run(options: Options, sizes: Sizes, allowance: Size) -> u8 {
  job = load_job(options, sizes, allowance)
  path = options.forms.path()
  outcome = (job.check_file(path) else job.check_text(read_text(path))) catch Problem(problem) {
    fail BadInput { path, message: problem.message() }
  }

  outcome.write(survey.print)
  outcome.totals.exit_code()
}

fn main() -> u8 { run_command_line(Sizes {}) }

fn run_command_line(sizes: Sizes, allowance: Size = form_allowance) -> u8 {
  options = cli.read<Options>("boatcheck") catch e { return cli.report(e) }
  run(options, sizes, allowance) catch failure {
    message = match failure {
      BadInput(bad) => "{bad.path.display()}: {bad.message}"
      io.Error(error) => "the report is incomplete: {error.reason}"
    }

    io.report(2, "boatcheck: {system.unquoted_line(message)}")
  }
}
