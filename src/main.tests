// These tests run the real main on a simulated machine.
import random
import sim
import server/scenarios {
  check_all_or_nothing, check_concurrent, set_disk_fault, CommandResult, DiskFault, main_host,
  read_file, read_file_bytes, run_command, write_file,
}
import ./model
import ./plain/command as plain
import ./plain/report { Totals }
import ./sample_files
import ./sample_sheets { Sheet, names_of }
import ./samples

pub const sample_rules: [u8] = embed "../sample/rules.txt"
pub const sample_forms: [u8] = embed "../sample/forms.csv"
pub const second_round: [u8] = embed "../sample/second_round.csv"

pub const child_rules = """
  question age: 0..120
  question married: no, yes
  forbid a child isn't married: age = 0..13; married = yes
  """

pub const river_rules = """
  question age: 0..120
  question status: single, married
  question work: none, fishing
  forbid a child has never married: age = 0..13; status = married
  forbid work is only recorded from 10: age = 0..9; work = fishing
  """

pub fn with_tool(scene: fn()) { scenarios.run(main, autostart: false, scene) }

// With main's own sizes, a test's file would be one piece, and none of its forms would be slow. A
// smaller scale lets a few rows take the same paths as a census.
pub data Scale { sizes: Sizes, allowance: Size = form_allowance }

pub fn with_tool_at(scale: Scale, scene: fn()) {
  scenarios.run(() => run_command_line(scale.sizes, scale.allowance), autostart: false, scene)
}

// A piece has a few rows, and the buffer is refilled within it.
pub const small_pieces = Scale { sizes: Sizes { piece: 200, buffer: 70 } }

// A row spans several pieces, so they start inside cells, quotes and line breaks.
pub const tiny_pieces = Scale { sizes: Sizes { piece: 5, buffer: 3 } }

// A piece has a row or two, and so little effort that some are checked again in their turn.
pub const slow_pieces = Scale { sizes: Sizes { piece: 97, buffer: 50, effort: 20_000 } }

// The pieces are as short, and many of the random forms use up their allowance.
pub const small_allowance = Scale { sizes: Sizes { piece: 97, buffer: 50 }, allowance: 2000 }

pub fn check(rules_text: [u8], forms_text: [u8], options: Str = "") -> CommandResult {
  write_file("rules", rules_text)
  write_file("forms", forms_text)
  run_command("rules forms {options}")
}

pub fn refusal(message: Str) -> CommandResult {
  CommandResult { exit_code: 2, stderr: "boatcheck: {message}\n" }
}

test "the sample gets README's report, and its forms are left as they were" with scenarios {
  stdout = """
    house 1/2 (line 3): ask again: age
      a child has never married: age = 4; marital status = married
      secondary school starts at 13: age = 4; schooling = secondary
      work is only recorded from 10: age = 4; work = fishing
    house 2/1 (line 5): ask again: sex
      only women give birth: sex = male; children born = 2
    house 3/1 (line 6): ask again: can read
      the rules together forbid: can read = no; work = teaching
    house 3/2 (line 7): ask again: marital status
      not one of the listed answers: marital status = maried
    6 forms: 2 consistent, 4 to revisit

    """
  with_tool(() => {
    expect check(sample_rules, sample_forms) == CommandResult { exit_code: 1, stdout }
    expect read_file("forms")?.bytes == sample_forms
  })
}

test "the sample's second round gets README's report" with scenarios {
  stdout = """
    house 2/1 (line 5): refer: sex
      only women give birth: sex = male (confirmed); children born = 2 (confirmed)
    house 3/1 (line 6): ask again: work
      the rules together forbid: can read = no (confirmed); work = teaching
    6 forms: 4 consistent, 1 to revisit, 1 to refer

    """
  with_tool(() => {
    expect check(sample_rules, second_round, "--confirmed confirmed")
      == CommandResult { exit_code: 1, stdout }
  })
}

test "consistent forms are only counted" with scenarios {
  with_tool(() => {
    expect check(child_rules, "id,age,married\na,14,yes\nb,9,\nc,,\n")
      == CommandResult { stdout: "3 forms: 3 consistent, 0 to revisit\n" }
    expect check(child_rules, "id,age,married\n")
      == CommandResult { stdout: "0 forms: 0 consistent, 0 to revisit\n" }
  })
}

test "--max flags the forms that need more questions than that" with scenarios {
  forms = "id,age,married\na,200,maybe\nb,200,no\n"
  stdout = """
    a (line 2): needs more than 1 question asked again
    b (line 3): ask again: age
      not one of the listed answers: age = 200
    2 forms: 0 consistent, 2 to revisit

    """
  with_tool(() => {
    expect check(child_rules, forms, "--max 1") == CommandResult { exit_code: 1, stdout }
    expect check(child_rules, forms, "--max -1").exit_code == 2
  })
}

test "the sample's report is the plain version's" with scenarios {
  expected = plain.run(sample_rules.utf8_lossy(), sample_forms, none)
  with_tool(() => { expect check(sample_rules, sample_forms) == expected })
}

fn expect_plain_report(seed: u64, max_rows: Int, has_confirmed: Bool = false) {
  var rng = random.new(seed)
  files = sample_files.random_files(edit rng, max_rows, has_confirmed)
  max = if rng.chance(0.3) { Size.of(rng.below(4)) } else { none }
  column: Text? = if has_confirmed { "seen" } else { none }
  var options = ""
  if column is some(name) { options.add(" --confirmed {name}") }
  if max is some(limit) { options.add(" --max {limit}") }
  expect check(files.rules, files.forms, options)
    == plain.run(files.rules, files.forms, max, column)
}

test "any files get the plain version's report" (seed: u64) with scenarios {
  with_tool(() => expect_plain_report(seed, max_rows: 12))
}

test "files that are read a piece at a time get the plain version's report" (seed: u64)
    with scenarios {
  with_tool_at(small_pieces, () => expect_plain_report(seed, max_rows: 50))
}

test "files with slow pieces get the plain version's report" (seed: u64) with scenarios {
  with_tool_at(slow_pieces, () => expect_plain_report(seed, max_rows: 50))
}

// Returns what's printed after the headings of a form that's mended in this way.
fn verdicts_for(mending: model.Mending, limit: Int) -> List<Text> {
  if mending.asked.size > limit {
    return ["needs more than {limit.with_noun("question")} asked again"]
  }

  var verdicts = List<Text>()
  if mending.asked.size > 0 { verdicts.push("ask again: {names_of(mending.asked)}") }
  if mending.referred.size > 0 { verdicts.push("refer: {names_of(mending.referred)}") }
  verdicts
}

// `best` has the model's best mendings for each of a sheet's forms. Returns the totals that the
// report should then have.
fn expect_best_verdicts(report: Str, best: [List<model.Mending>], limit: Int) -> Totals {
  var totals = Totals {}
  for at, mendings in best {
    printed = report.lines().filter_map(line => line.strip_prefix("f{at} (line {at + 2}): "))
    expect mendings.any(mending => verdicts_for(mending, limit) == printed.map(line => "{line}"))
    match (mendings[0].asked.size, mendings[0].referred.size) {
      (0, 0) => totals.consistent += 1
      (0, _) => totals.to_refer += 1
      else => totals.to_revisit += 1
    }
  }

  totals
}

// The plain version shares this program's way of reading rules and wording a report, and no proof
// covers those. The model shares neither.
test "the printed questions are one of the model's smallest sets" (seed: u64) with scenarios {
  var rng = random.new(seed)
  sample = samples.random_sample(edit rng, max_questions: 5)
  consistent = model.consistent_forms(sample.small)
  forms = List.filled_by(12, _ => sample.random_form(edit rng))
  sheet = Sheet.new(sample, forms)
  limit = rng.below(6)
  with_tool_at(small_pieces, () => {
    result = check(sheet.rules, "{sheet.forms()}\n", "--max {limit}")
    if consistent.is_empty() {
      expect result == refusal("rules: no form could keep all the rules")
      return
    }

    best = forms.map(form => model.best_mendings(consistent, sample.narrowed(form), []))
    to_revisit = expect_best_verdicts(result.stdout, best, limit).to_revisit
    expect result.stdout.ends_with(
      "12 forms: {12 - to_revisit} consistent, {to_revisit} to revisit\n"
    )
    expect result.exit_code == if to_revisit > 0 { 1 } else { 0 }
  })
}

test "any jumble of quotes and line breaks is read as the plain version reads it" (seed: u64)
    with scenarios {
  var rng = random.new(seed)
  var forms = ["id,age,married\n", "\"id\";age;married", ""][rng.below(3)] + ""
  bits = [
    ",",
    ",",
    "\"",
    "\"\"",
    "\n",
    "\n",
    "\r\n",
    "\r",
    ";",
    "9",
    "yes",
    "a,9,yes\n",
    "\u{feff}",
  ]
  for _ in 0..rng.below(30) { forms.add(bits[rng.below(bits.size)]) }
  with_tool_at(tiny_pieces, () => {
    expect check(child_rules, forms) == plain.run(child_rules, forms, none)
  })
}

const given_up = "not checked: it takes too long, so try it with --patient"

// Returns what's printed about the form with this name, after its line number.
fn result_for(name: Str, report: Str) -> List<Text> {
  lines = report.lines()
  start = lines.find_where(line => line.starts_with("{name} (line ")) else return []
  var found: List<Text> = [lines[start].cut_text("): ").1 else panic("a heading ends so")]
  for line in lines[start + 1..] {
    if line.starts_with("{name} (line ") {
      found.push(line.cut_text("): ").1 else panic("a heading ends so"))
    } else if line.starts_with("  ") {
      found.push(line)
    } else {
      break
    }
  }

  found
}

test "a form is given up or gets its patient result, just as if it were alone" (seed: u64)
    with scenarios {
  var rng = random.new(seed)
  sample = samples.random_sample(edit rng, max_questions: 12)
  forms = List.filled_by(8, _ => sample.random_form(edit rng))
  sheet = Sheet.new(sample, forms).with_column("note", List<Text>.filled(forms.size, "x"))
  limit = Size(rng.below(8))
  with_tool_at(small_allowance, () => {
    patient = check(sheet.rules, sheet.forms(), "--patient --max {limit}")
    expect patient == plain.run(sheet.rules, sheet.forms(), limit)
    if patient == refusal("rules: no form could keep all the rules") { return }

    together = check(sheet.rules, sheet.forms(), "--max {limit}")
    var totals = Totals {}
    for at in 0..forms.size {
      found = result_for("f{at}", together.stdout)
      alone = check(sheet.rules, sheet.form_alone(at), "--max {limit}")
      expect found == result_for("f{at}", alone.stdout)
      if found == [given_up] {
        totals.not_checked += 1
      } else {
        expect found == result_for("f{at}", patient.stdout)
        if found.is_empty() { totals.consistent += 1 } else { totals.to_revisit += 1 }
      }
    }

    expect together.stdout.ends_with("{totals.summary()}\n")
    expect together.exit_code == totals.exit_code()
  })
}

// The last row has no line break, so it's read in the other way.
test "a form costs the same in the last row, even with a note after its blanks" with scenarios {
  names = List.filled_by(small_allowance.allowance, at => "q{at}")
  rules_text = names.map(name => "question {name}: no, yes\nforbid it: {name} = yes").join("\n")
  row = "a,yes{",".repeat(names.size)}a note"
  slow_row = "b,{"yes,".repeat(20)}{"no,".repeat(names.size - 20)}"
  forms = "id,{names.join(",")},note\n{row}\n{slow_row}\n{row}"
  stdout = """
    a (line 2): ask again: q0
      it: q0 = yes
    b (line 3): {given_up}
    a (line 4): ask again: q0
      it: q0 = yes
    3 forms: 0 consistent, 2 to revisit, 1 not checked

    """
  with_tool_at(small_allowance, () => {
    expect check(rules_text, forms) == CommandResult { exit_code: 2, stdout }
  })
}

const village_rules = """
  question age: 0..120
  question sex: female, male
  question relation: head, spouse, child
  question status: single, married
  question born: 0..20
  question reads: yes, no
  question schooling: none, primary, secondary
  question work: none, fishing, teaching
  forbid a child has never married: age = 0..13; status = married
  forbid a spouse is married: relation = spouse; status != married
  forbid only women give birth: sex = male; born != 0
  forbid secondary school starts at 13: age = 0..12; schooling = secondary
  forbid later schooling takes reading: reads = no; schooling = secondary
  forbid work is only recorded from 10: age = 0..9; work != none
  forbid a teacher has been to secondary school: work = teaching; schooling != secondary
  """

test "a confirmed answer isn't asked again, even if that takes more questions" with scenarios {
  forms = """
    person,age,sex,relation,status,born,reads,schooling,work,confirmed
    A,4,female,child,married,0,yes,secondary,fishing,
    B,4,female,child,married,0,yes,secondary,fishing,age
    C,40,female,head,married,2,yes,primary,fishing,age; work
    D,29,female,head,married,1,no,,teaching,reads
    E,4,,spouse,married,,,,,age

    """
  stdout = """
    A (line 2): ask again: age
      a child has never married: age = 4; status = married
      secondary school starts at 13: age = 4; schooling = secondary
      work is only recorded from 10: age = 4; work = fishing
    B (line 3): ask again: status; schooling; work
      a child has never married: age = 4 (confirmed); status = married
      secondary school starts at 13: age = 4 (confirmed); schooling = secondary
      work is only recorded from 10: age = 4 (confirmed); work = fishing
    D (line 5): ask again: work
      the rules together forbid: reads = no (confirmed); work = teaching
    E (line 6): ask again: relation; status
      a child has never married: age = 4 (confirmed); status = married
      the rules together forbid: age = 4 (confirmed); relation = spouse
    5 forms: 1 consistent, 4 to revisit

    """
  with_tool(() => {
    expect check(village_rules, forms, "--confirmed confirmed")
      == CommandResult { exit_code: 1, stdout }
  })
}

test "without --confirmed, a column of confirmed questions is ignored" with scenarios {
  forms = """
    person,age,sex,relation,status,born,reads,schooling,work,confirmed
    A,4,female,child,married,0,yes,primary,fishing,age
    B,40,female,head,married,2,yes,primary,fishing,agee

    """
  stdout = """
    A (line 2): ask again: age
      a child has never married: age = 4; status = married
      work is only recorded from 10: age = 4; work = fishing
    2 forms: 1 consistent, 1 to revisit

    """
  with_tool(() => {
    expect check(village_rules, forms) == CommandResult { exit_code: 1, stdout }
  })
}

test "confirmed answers that clash or aren't listed are referred" with scenarios {
  forms = """
    person,age,sex,relation,status,born,reads,schooling,work,confirmed
    A,4,female,child,married,0,yes,primary,fishing,age; status
    B,40,female,head,maried,2,yes,primary,fishing,status

    """
  stdout = """
    A (line 2): refer: age
      a child has never married: age = 4 (confirmed); status = married (confirmed)
      work is only recorded from 10: age = 4 (confirmed); work = fishing
    B (line 3): refer: status
      not one of the listed answers: status = maried (confirmed)
    2 forms: 0 consistent, 0 to revisit, 2 to refer

    """
  with_tool(() => {
    expect check(village_rules, forms, "--confirmed confirmed")
      == CommandResult { exit_code: 1, stdout }
  })
}

test "--max counts only the questions to ask again" with scenarios {
  forms = """
    person,age,sex,relation,status,born,reads,schooling,work,confirmed
    A,4,female,child,married,0,yes,primary,fishing,age
    B,4,female,child,married,0,yes,primary,fishing,status
    C,4,male,child,married,2,yes,primary,fishing,age; status; born
    D,4,femal,child,married,0,yes,primary,fishing,age; sex; status; work
    E,4,femal,child,married,0,yes,primary,fishing,age; sex

    """
  stdout = """
    A (line 2): needs more than 1 question asked again
    B (line 3): ask again: age
      a child has never married: age = 4; status = married (confirmed)
      work is only recorded from 10: age = 4; work = fishing
    C (line 4): ask again: sex
    C (line 4): refer: age
      a child has never married: age = 4 (confirmed); status = married (confirmed)
      only women give birth: sex = male; born = 2 (confirmed)
      work is only recorded from 10: age = 4 (confirmed); work = fishing
    D (line 5): refer: age; sex
      not one of the listed answers: sex = femal (confirmed)
      a child has never married: age = 4 (confirmed); status = married (confirmed)
      work is only recorded from 10: age = 4 (confirmed); work = fishing (confirmed)
    E (line 6): needs more than 1 question asked again
    5 forms: 0 consistent, 4 to revisit, 1 to refer

    """
  with_tool(() => {
    expect check(village_rules, forms, "--confirmed confirmed --max 1")
      == CommandResult { exit_code: 1, stdout }
  })
}

test "confirmations' order, repeats and blanks don't matter, but an unknown item does"
    with scenarios {
  forms = """
    person;j\u{e1} visto;age;sex;relation;status;born;reads;schooling;work
    A;" born ;; age;born;";38;male;head;married;2;yes;primary;fishing
    B;"age; status";;female;child;married;0;yes;primary;fishing
    C;"age; agee; Work";40;female;head;married;2;yes;primary;fishing
    D;work;40;female;head;married;2;yes;primary;fishin
    E;"schooling; work";29;female;head;married;1;no;;teaching

    """
  stdout = """
    A (line 2): ask again: sex
      only women give birth: sex = male; born = 2 (confirmed)
    C (line 4): not checked: it confirms agee, which isn't a question
    D (line 5): refer: work
      not one of the listed answers: work = fishin (confirmed)
    E (line 6): ask again: reads
      the rules together forbid: reads = no; work = teaching (confirmed)
    5 forms: 1 consistent, 2 to revisit, 1 to refer, 1 not checked

    """
  with_tool(() => {
    expect check(village_rules, forms.replace("\n", "\r\n"), "--confirmed 'j\u{e1} visto'")
      == CommandResult { exit_code: 2, stdout }
  })
}

test "any files with confirmed questions get the plain version's report" (seed: u64)
    with scenarios {
  with_tool_at(slow_pieces, () => expect_plain_report(seed, max_rows: 20, has_confirmed: true))
}

test "what's asked and referred is one of the model's best sets" (seed: u64) with scenarios {
  var rng = random.new(seed)
  sample = samples.random_sample(edit rng, max_questions: 6)
  consistent = model.consistent_forms(sample.small)
  if consistent.is_empty() { return }

  forms = List.filled_by(12, _ => sample.random_form(edit rng))
  confirmed = forms.map(form => samples.random_confirmed(edit rng, form.size))
  sheet = Sheet.new(sample, forms).with_column("seen", confirmed.map(each => names_of(each)))
  best = List.filled_by(forms.size, at => {
    model.best_mendings(consistent, sample.narrowed(forms[at]), confirmed[at])
  })

  limit = rng.below(6)
  with_tool_at(small_pieces, () => {
    result = check(sheet.rules, "{sheet.forms()}\n", "--confirmed seen --max {limit}")
    totals = expect_best_verdicts(result.stdout, best, limit)
    expect result.stdout.ends_with("{totals.summary()}\n")
    expect result.exit_code == totals.exit_code()
  })
}

test "the column of --confirmed and its items are compared as other names are" with scenarios {
  accented_rules = "question rela\u{e7}\u{e3}o: chefe, filho"
  forms =
    "id,j\u{e1} visto ,rela\u{e7}\u{e3}o\na,\u{a0}relac\u{327}a\u{303}o ;,pai\nb, x\u{1b}[2J ;y,\n"
  stdout = """
    a (line 2): refer: rela\u{e7}\u{e3}o
      not one of the listed answers: rela\u{e7}\u{e3}o = pai (confirmed)
    b (line 3): not checked: it confirms x\u{fffd}[2J, which isn't a question
    2 forms: 0 consistent, 0 to revisit, 1 to refer, 1 not checked

    """
  with_tool(() => {
    expect check(accented_rules, forms, "--confirmed ' ja\u{301} visto'")
      == CommandResult { exit_code: 2, stdout }
  })
}

test "a column that can't list the confirmed questions is refused" with scenarios {
  forms = "id,age,married,seen, seen\na,9,yes,,\n"
  with_tool(() => {
    for (column, reason) in [
      ("revisited", "there's no such column"),
      ("seen", "there's more than one such column"),
      ("id", "that column names the forms"),
      ("married", "that column is a question's"),
    ] {
      expect check(child_rules, forms, "--confirmed {column}")
        == refusal("forms: \"{column}\" can't list the confirmed questions, since {reason}")
    }
  })
}

test "confirmations are within a form's allowance, and have no say in another's result" (seed: u64)
    with scenarios {
  var rng = random.new(seed)
  sample = samples.random_sample(edit rng, max_questions: 12)
  forms = List.filled_by(8, _ => sample.random_form(edit rng))
  lists = List.filled_by(forms.size, at => {
    if at % 2 == 0 { names_of(samples.random_confirmed(edit rng, forms[at].size)) } else { "" }
  })

  sheet = Sheet.new(sample, forms).with_column("seen", lists)
  with_tool_at(small_allowance, () => {
    patient = check(sheet.rules, sheet.forms(), "--confirmed seen --patient")
    expect patient == plain.run(sheet.rules, sheet.forms(), none, "seen")

    together = check(sheet.rules, sheet.forms(), "--confirmed seen")
    for at, list in lists {
      found = result_for("f{at}", together.stdout)
      options = if list.is_empty() { "" } else { "--confirmed seen" }
      expect found == result_for("f{at}", check(sheet.rules, sheet.form_alone(at), options).stdout)
      expect found == [given_up] or found == result_for("f{at}", patient.stdout)
    }
  })
}
