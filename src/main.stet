// boatcheck RULES FORMS [--confirmed COLUMN] [--max N] [--patient] [--out FILE]
//
// Checks census forms against impossible combinations of answers, and names the fewest questions to
// ask again. It exits with 0 if every form is consistent, with 1 if there are questions to ask or
// answers to refer, and with 2 if something couldn't be read, checked or written.
import cli
import io
import system
import ./earlier_report { may_replace }
import ./job { Job }
import ./layout { Problem }
import ./output { Delivery, Output }
import ./pieces { Sizes }
import ./rules_file
import ./survey

// The only way to write a file is to replace it whole, in `run`, and no other program is run.
claim never uses files except [files.read, io.save_with]
claim never uses io.save_with except [run]
claim never uses programs

// The effort that each form may take, which is worth one or two seconds of one core.
const form_allowance = 1_500_000_000

// Checks the census forms in the CSV file FORMS against the questions and forbidden combinations in
// RULES, and names the fewest questions to ask again.
data Options {
  rules: cli.File,
  forms: cli.File,
  confirmed: Text?,  // keep the answers to the questions that COLUMN lists, as in "age; work"
  max: Size?,        // just flag a form that needs more than N questions, which is quicker
  patient: Bool,     // never give up on a form, however long it takes
  out: cli.File?,    // save the report in FILE, and print only its summary
}

Options is cli.Cli {
  rules as "RULES",
  forms as "FORMS",
  confirmed as "--confirmed COLUMN",
  max as "--max N",
  out as "--out FILE"
}

type BadInput { path: Path, message: Text }
type NotSaved { path: Path, reason: Text }

fn read_text(path: Path) -> Text {
  io.read_text(path) catch e {
    message = if e.reason is :not_utf8 { Problem.not_utf8.message() } else { "{e.reason}" }
    fail BadInput { path, message }
  }
}

fn load_job(options: Options, allowance: Size) -> Job {
  path = options.rules.path()
  questionnaire = rules_file.parse(read_text(path)) catch rules_file.Mistake(mistake) {
    fail BadInput { path, message: "line {mistake.line}: {mistake.problem.message()}" }
  }

  if questionnaire.questions.is_empty() {
    fail BadInput { path, message: "there are no questions" }
  }

  Job.new(
    questionnaire,
    options.confirmed,
    options.max,
    if options.patient { none } else { allowance },
  ) else fail BadInput { path, message: "no form could keep all the rules" }
}

// With --out, the whole report is held. Otherwise some of it may have been printed.
fn check_forms(job: Job, options: Options, sizes: Sizes) -> Output {
  path = options.forms.path()
  if survey.try_to_check_from_disk(job, path, sizes) is some(held) { return held }

  delivery: Delivery = if options.out is none { :printed } else { :held }
  survey.check_in_memory(job, read_text(path), sizes, delivery) catch Problem(problem) {
    fail BadInput { path, message: problem.message() }
  }
}

// Replaces the file at `path` with the whole report, or leaves it as it was.
fn save_report(output: Output, job: Job, path: Path, rules: Path, forms: Path) {
  not_a_report = "this file isn't an earlier report"
  {
    if io.is_same_file(path, forms) { fail NotSaved { path, reason: "this file has the forms" } }
    if io.is_same_file(path, rules) { fail NotSaved { path, reason: "this file has the rules" } }
    if not may_replace(path, job) { fail NotSaved { path, reason: not_a_report } }
  } catch io.Error(error) {
    fail NotSaved { path, reason: "{not_a_report} that can be read: {error.reason}" }
  }

  io.save_with(path, add => output.write_rest(add)) catch error {
    fail NotSaved { path, reason: "{error.reason}" }
  }
}

fn run(options: Options, sizes: Sizes, allowance: Size) -> u8 {
  // The recorded answers are never altered, and nor are the rules.
  claim before io.save_with(path) {
    io.is_same_file(path, options.forms.path()) returned false
      and io.is_same_file(path, options.rules.path()) returned false
  }

  // Nor is any other file, unless it's empty or an earlier report.
  claim before io.save_with(path) { may_replace(path, _) returned true }

  // Nothing is saved without --out, or if the check stops with an error.
  claim before io.save_with(_) { options.out is not none and check_forms returned _ }

  // With --out, nothing is printed or called a success until the report has been saved.
  claim never uses Stdout except [io.write_stdout]
  claim before io.write_stdout(_) { options.out is none or io.save_with returned _ }
  claim if succeeds and options.out is not none { io.save_with returned _ }

  job = load_job(options, allowance)
  output = check_forms(job, options, sizes)
  if options.out is some(out) {
    save_report(output, job, out.path(), options.rules.path(), options.forms.path())
    io.write_stdout("{output.totals.summary()}\n") catch error {
      return io.report(
        2,
        "boatcheck: the report is saved, but no summary was printed: {error.reason}",
      )
    }
  } else {
    output.print_rest()
  }

  output.totals.exit_code()
}

fn main() -> u8 { run_command_line(Sizes {}) }

fn run_command_line(sizes: Sizes, allowance: Size = form_allowance) -> u8 {
  options = cli.read<Options>("boatcheck") catch e { return cli.report(e) }
  run(options, sizes, allowance) catch failure {
    message = match failure {
      BadInput(bad) => "{bad.path.display()}: {bad.message}"
      NotSaved(bad) => "{bad.path.display()}: the report can't be saved: {bad.reason}"
      io.Error(error) => "the report is incomplete: {error.reason}"
    }

    io.report(2, "boatcheck: {system.unquoted_line(message)}")
  }
}
