// These tests run the real main on a simulated machine.
import random
import sim
import server/scenarios {
  check_all_or_nothing, check_concurrent, set_disk_fault, CommandResult, DiskFault, main_host,
  read_file, read_file_bytes, run_command, write_file,
}
import ./model
import ./plain/command as plain
import ./plain/report { Totals }
import ./sample_files
import ./sample_sheets { Sheet, names_of }
import ./samples

pub const sample_rules: [u8] = embed "../sample/rules.txt"
pub const sample_forms: [u8] = embed "../sample/forms.csv"
pub const second_round: [u8] = embed "../sample/second_round.csv"

pub const child_rules = """
  question age: 0..120
  question married: no, yes
  forbid a child isn't married: age = 0..13; married = yes
  """

pub fn with_tool(scene: fn()) { scenarios.run(main, autostart: false, scene) }

// With main's own sizes, a test's file would be one piece, and none of its forms would be slow. A
// smaller scale lets a few rows take the same paths as a census.
pub data Scale { sizes: Sizes, allowance: Size = form_allowance }

pub fn with_tool_at(scale: Scale, scene: fn()) {
  scenarios.run(() => run_command_line(scale.sizes, scale.allowance), autostart: false, scene)
}

// A piece has a few rows, and the buffer is refilled within it.
pub const small_pieces = Scale { sizes: Sizes { piece: 200, buffer: 70 } }

// A row spans several pieces, so they start inside cells, quotes and line breaks.
pub const tiny_pieces = Scale { sizes: Sizes { piece: 5, buffer: 3 } }

// A piece has a row or two, and so little effort that some are checked again in their turn.
pub const slow_pieces = Scale { sizes: Sizes { piece: 97, buffer: 50, effort: 20_000 } }

// The pieces are as short, and many of the random forms use up their allowance.
pub const small_allowance = Scale { sizes: Sizes { piece: 97, buffer: 50 }, allowance: 2000 }

pub fn check(rules_text: [u8], forms_text: [u8], options: Str = "") -> CommandResult {
  write_file("rules", rules_text)
  write_file("forms", forms_text)
  run_command("rules forms {options}")
}

pub fn refusal(message: Str) -> CommandResult {
  CommandResult { exit_code: 2, stderr: "boatcheck: {message}\n" }
}

test "the sample gets README's report, and its forms are left as they were" with scenarios {
  stdout = """
    house 1/2 (line 3): ask again: age
      a child has never married: age = 4; marital status = married
      secondary school starts at 13: age = 4; schooling = secondary
      work is only recorded from 10: age = 4; work = fishing
    house 2/1 (line 5): ask again: sex
      only women give birth: sex = male; children born = 2
    house 3/1 (line 6): ask again: can read
      the rules together forbid: can read = no; work = teaching
    house 3/2 (line 7): ask again: marital status
      not one of the listed answers: marital status = maried
    6 forms: 2 consistent, 4 to revisit

    """
  with_tool(() => {
    expect check(sample_rules, sample_forms) == CommandResult { exit_code: 1, stdout }
    expect read_file("forms")?.bytes == sample_forms
  })
}

test "the sample's second round gets README's report" with scenarios {
  stdout = """
    house 2/1 (line 5): refer: sex
      only women give birth: sex = male (confirmed); children born = 2 (confirmed)
    house 3/1 (line 6): ask again: work
      the rules together forbid: can read = no (confirmed); work = teaching
    6 forms: 4 consistent, 1 to revisit, 1 to refer

    """
  with_tool(() => {
    expect check(sample_rules, second_round, "--confirmed confirmed")
      == CommandResult { exit_code: 1, stdout }
  })
}

test "consistent forms are only counted" with scenarios {
  with_tool(() => {
    expect check(child_rules, "id,age,married\na,14,yes\nb,9,\nc,,\n")
      == CommandResult { stdout: "3 forms: 3 consistent, 0 to revisit\n" }
    expect check(child_rules, "id,age,married\n")
      == CommandResult { stdout: "0 forms: 0 consistent, 0 to revisit\n" }
  })
}

test "--max flags the forms that need more questions than that" with scenarios {
  forms = "id,age,married\na,200,maybe\nb,200,no\n"
  stdout = """
    a (line 2): needs more than 1 question asked again
    b (line 3): ask again: age
      not one of the listed answers: age = 200
    2 forms: 0 consistent, 2 to revisit

    """
  with_tool(() => {
    expect check(child_rules, forms, "--max 1") == CommandResult { exit_code: 1, stdout }
    expect check(child_rules, forms, "--max -1").exit_code == 2
  })
}

test "a row that can't be checked doesn't pass, or hold up the others" with scenarios {
  stdout = """
    a\u{fffd}[2J (line 2): not checked: it has 2 cells, not 3
    (line 3): ask again: age
      a child isn't married: age = 13; married = yes
    2 forms: 0 consistent, 1 to revisit, 1 not checked

    """
  with_tool(() => {
    expect check(child_rules, "id,age,married\na\u{1b}[2J,9\n,13,yes\n")
      == CommandResult { exit_code: 2, stdout }
  })
}

test "a short row among names with commas doesn't hide a file's semicolons" with scenarios {
  forms = "name;age;married\nSilva, Ana\nSouza, Rui;9;yes\nLima, Eva;40;no\n"
  stdout = """
    Silva, Ana (line 2): not checked: it has 1 cell, not 3
    Souza, Rui (line 3): ask again: age
      a child isn't married: age = 9; married = yes
    3 forms: 1 consistent, 1 to revisit, 1 not checked

    """
  with_tool(() => {
    expect check(child_rules, forms) == CommandResult { exit_code: 2, stdout }
  })
}

test "commas in the name of a column don't hide a file's semicolons" with scenarios {
  with_tool(() => {
    expect check(
      child_rules,
      "town, river, house, person;age;married\nTefe, Solimoes, 2, 1;30;yes\n",
    ) == CommandResult { stdout: "1 form: 1 consistent, 0 to revisit\n" }
  })
}

test "bad rules are refused before any form is blamed" with scenarios {
  forms = "id,age,married\na,9,yes\n"
  with_tool(() => {
    expect check("", forms) == refusal("rules: there are no questions")
    expect check("{child_rules}\nforbid it: agee = 1", forms)
      == refusal(`rules: line 4: there's no question "agee" above this line`)
    expect check("{child_rules}\nforbid it: married = no\nforbid it: age = 14..120", forms)
      == refusal("rules: no form could keep all the rules")
  })
}

test "a range in a rule takes in a decimal answer" with scenarios {
  wage_rules = """
    question age: 0..120
    question wages: 0, 0.5, 1, 1.5, 2, 3
    forbid a child earns little: age = 0..9; wages = 1..3
    """
  stdout = """
    a (line 2): ask again: age
      a child earns little: age = 4; wages = 1.5
    2 forms: 1 consistent, 1 to revisit

    """
  with_tool(() => {
    expect check(wage_rules, "id,age,wages\na,4,1.5\nb,4,0.5\n")
      == CommandResult { exit_code: 1, stdout }
  })
}

const pension_questions = """
  question age: <1, 1..64, 65+, unknown
  question married: yes, no
  question pension: yes, no

  """

test "a range doesn't leave out a baby or a pensioner in silence" with scenarios {
  header = "id,age,married,pension\n"
  with_tool(() => {
    expect check(
      "{pension_questions}forbid child: age = 0..13; married = yes",
      "{header}a,<1,yes,no\n",
    )
      == refusal(
        `rules: line 4: "<1" isn't a number, so 0..13 leaves it out: list it too, or change the range`
      )
    expect check(
      """
        {pension_questions}forbid child: age = <1, 1..13; married = yes
        forbid young: age != 60..120; pension = yes
        """,
      "{header}a,65+,yes,yes\n",
    )
      == refusal(
        `rules: line 5: "65+" isn't a number, so 60..120 leaves it out: list it too, or change the range`
      )
  })
}

test "a comma in a number doesn't change a rule" with scenarios {
  tax_rules = """
    question income: 0..2000
    question tax: yes, no
    forbid low: income = 0..1,500; tax = yes
    """
  message = `put a space after the comma in "0..1,500", or write the number without it`
  with_tool(() => {
    expect check(tax_rules, "id,income,tax\na,1200,yes\n") == refusal("rules: line 3: {message}")
  })
}

test "a name or a comment may have a comma between digits, and a condition may list 65+"
    with scenarios {
  listing_rules = """
    # Printed 1,500 times.
    {pension_questions}forbid child: age = <1, 1..13; married = yes
    forbid edits 4,5: age != 60..120, 65+, unknown; pension = yes
    """
  forms = "id,age,married,pension\na,<1,yes,yes\nb,65+,yes,yes\nc,unknown,yes,yes\nd,60,no,yes\n"
  stdout = """
    a (line 2): ask again: age
      child: age = <1; married = yes
      edits 4,5: age = <1; pension = yes
    4 forms: 3 consistent, 1 to revisit

    """
  with_tool(() => {
    expect check(listing_rules, forms) == CommandResult { exit_code: 1, stdout }
  })
}

test "rules whose lines end in a lone CR aren't taken for one question" with scenarios {
  lines = [
    "question sex: male, female, other",
    "question births: none, some",
    "forbid only women give birth: sex = male; births = some",
  ]
  with_tool(() => {
    expect check(lines.join("\r"), "id,sex,births\na,male,some\n")
      == refusal("rules: line 1: save this file with lines that end in LF or CR LF")
  })
}

test "a forms file that can't be read is refused" with scenarios {
  with_tool(() => {
    expect check(child_rules, "id,age\n")
      == refusal(`forms: there's no column for the question "married"`)
    expect check(child_rules, ['n', 0xe3, 'o']) == refusal("forms: save this file as UTF-8")
    expect check(child_rules, "id,age,married\na,9,no\nb,\"9,yes\n")
      == refusal("forms: line 3: a quote isn't closed, so checking stopped here")
    expect run_command("rules missing") == refusal("missing: no such file or folder")
  })
}

test "the sample's report is the plain version's" with scenarios {
  expected = plain.run(sample_rules.utf8_lossy(), sample_forms, none)
  with_tool(() => { expect check(sample_rules, sample_forms) == expected })
}

fn expect_plain_report(seed: u64, max_rows: Int, has_confirmed: Bool = false) {
  var rng = random.new(seed)
  files = sample_files.random_files(edit rng, max_rows, has_confirmed)
  max = if rng.chance(0.3) { Size.of(rng.below(4)) } else { none }
  column: Text? = if has_confirmed { "seen" } else { none }
  var options = ""
  if column is some(name) { options.add(" --confirmed {name}") }
  if max is some(limit) { options.add(" --max {limit}") }
  expect check(files.rules, files.forms, options)
    == plain.run(files.rules, files.forms, max, column)
}

test "any files get the plain version's report" (seed: u64) with scenarios {
  with_tool(() => expect_plain_report(seed, max_rows: 12))
}

test "files that are read a piece at a time get the plain version's report" (seed: u64)
    with scenarios {
  with_tool_at(small_pieces, () => expect_plain_report(seed, max_rows: 50))
}

test "files with slow pieces get the plain version's report" (seed: u64) with scenarios {
  with_tool_at(slow_pieces, () => expect_plain_report(seed, max_rows: 50))
}

// Returns what's printed after the headings of a form that's mended in this way.
fn verdicts_for(mending: model.Mending, limit: Int) -> List<Text> {
  if mending.asked.size > limit {
    return ["needs more than {limit.with_noun("question")} asked again"]
  }

  var verdicts = List<Text>()
  if mending.asked.size > 0 { verdicts.push("ask again: {names_of(mending.asked)}") }
  if mending.referred.size > 0 { verdicts.push("refer: {names_of(mending.referred)}") }
  verdicts
}

// `best` has the model's best mendings for each of a sheet's forms. Returns the totals that the
// report should then have.
fn expect_best_verdicts(report: Str, best: [List<model.Mending>], limit: Int) -> Totals {
  var totals = Totals {}
  for at, mendings in best {
    printed = report.lines().filter_map(line => line.strip_prefix("f{at} (line {at + 2}): "))
    expect mendings.any(mending => verdicts_for(mending, limit) == printed.map(line => "{line}"))
    match (mendings[0].asked.size, mendings[0].referred.size) {
      (0, 0) => totals.consistent += 1
      (0, _) => totals.to_refer += 1
      else => totals.to_revisit += 1
    }
  }

  totals
}

// The plain version shares this program's way of reading rules and wording a report, and no proof
// covers those. The model shares neither.
test "the printed questions are one of the model's smallest sets" (seed: u64) with scenarios {
  var rng = random.new(seed)
  sample = samples.random_sample(edit rng, max_questions: 5)
  consistent = model.consistent_forms(sample.small)
  forms = List.filled_by(12, _ => sample.random_form(edit rng))
  sheet = Sheet.new(sample, forms)
  limit = rng.below(6)
  with_tool_at(small_pieces, () => {
    result = check(sheet.rules, "{sheet.forms()}\n", "--max {limit}")
    if consistent.is_empty() {
      expect result == refusal("rules: no form could keep all the rules")
      return
    }

    best = forms.map(form => model.best_mendings(consistent, sample.narrowed(form), []))
    to_revisit = expect_best_verdicts(result.stdout, best, limit).to_revisit
    expect result.stdout.ends_with(
      "12 forms: {12 - to_revisit} consistent, {to_revisit} to revisit\n"
    )
    expect result.exit_code == if to_revisit > 0 { 1 } else { 0 }
  })
}

test "a file that stops being UTF-8 far from its start gets no report" with scenarios {
  forms =
    "id,age,married\n" + "a form with a long name,9,yes\n".repeat(40) + "b,20,no\n".repeat(400)
  with_tool_at(small_pieces, () => {
    for (before, after) in [
      ("", ",9,no\n"),
      ("a,", ",no\n"),
      ("a,9,", "\n"),
      ("", "\n"),
      ("a\"\"\n", ""),
    ] {
      expect check(child_rules, concat([forms, before, [0xe3], after]))
        == refusal("forms: save this file as UTF-8")
    }
  })
}

test "a file that's saved again during the check isn't mixed with its old self" with scenarios {
  first = "id,age,married\n" + "a,9,yes\nb,20,no\n".repeat(40)
  second = "id,age,married\n" + each("c,30,no\n".repeat(20), "d,200,no\n".repeat(100))
  operation = each(1..=30)
  with_tool_at(small_pieces, () => {
    write_file("rules", child_rules)
    write_file("forms", first)
    (result, saved) = sim.pause_at_file_operation(
      operation,
      1m,
      () => run_command("rules forms"),
      _ => write_file("forms", second),
    )

    if operation == 30 { expect saved is none }  // So no operation was left out.
    expect result == plain.run(child_rules, first, none)
      or result == plain.run(child_rules, second, none)
  })
}

test "any jumble of quotes and line breaks is read as the plain version reads it" (seed: u64)
    with scenarios {
  var rng = random.new(seed)
  var forms = ["id,age,married\n", "\"id\";age;married", ""][rng.below(3)] + ""
  bits = [
    ",",
    ",",
    "\"",
    "\"\"",
    "\n",
    "\n",
    "\r\n",
    "\r",
    ";",
    "9",
    "yes",
    "a,9,yes\n",
    "\u{feff}",
  ]
  for _ in 0..rng.below(30) { forms.add(bits[rng.below(bits.size)]) }
  with_tool_at(tiny_pieces, () => {
    expect check(child_rules, forms) == plain.run(child_rules, forms, none)
  })
}

const river_rules = """
  question age: 0..120
  question status: single, married
  question work: none, fishing
  forbid a child has never married: age = 0..13; status = married
  forbid work is only recorded from 10: age = 0..9; work = fishing
  """

test "two ditto marks don't hide a married child" with scenarios {
  forms = """
    person,age,status,work,village
    1,40,married,fishing,Tef\u{e9}
    2,38,married,fishing,"
    3,4,married,fishing,"
    4,30,single,none,Coari

    """
  stdout = """
    2 (line 3): not checked: quotes join lines 3 to 4, which may be separate forms
    3 forms: 2 consistent, 0 to revisit, 1 not checked

    """
  with_tool(() => {
    expect check(river_rules, forms) == CommandResult { exit_code: 2, stdout }
  })
}

test "the rows after joined lines are still checked" with scenarios {
  forms = """
    person;village;age;status;work
    1;Tef\u{e9};40;married;fishing
    2;";4;married;fishing
    3;Coari;4;married;fishing
    4;";30;single;none
    5;Coari;4;married;fishing

    """
  stdout = """
    2 (line 3): not checked: quotes join lines 3 to 5, which may be separate forms
    5 (line 6): ask again: age
      a child has never married: age = 4; status = married
      work is only recorded from 10: age = 4; work = fishing
    3 forms: 1 consistent, 1 to revisit, 1 not checked

    """
  with_tool(() => {
    expect check(river_rules, forms.replace("\n", "\r\n")) == CommandResult { exit_code: 2, stdout }
  })
}

test "a note is only refused if it has several lines and two forms' separators" with scenarios {
  forms = """
    person,age,status,work,note
    1,4,married,fishing,"nets, hooks, lines,
    a; b; c; d; e"
    2,40,married,fishing,"nets, hooks, lines,
    traps, canoe"
    3,40,married,fishing,"a, b, c, d, e, f, g"

    """
  stdout = """
    1 (line 2): ask again: age
      a child has never married: age = 4; status = married
      work is only recorded from 10: age = 4; work = fishing
    2 (line 4): not checked: quotes join lines 4 to 5, which may be separate forms
    3 forms: 1 consistent, 1 to revisit, 1 not checked

    """
  with_tool(() => {
    expect check(river_rules, forms) == CommandResult { exit_code: 2, stdout }
  })
}

test "joined lines with the wrong number of cells get just one message" with scenarios {
  forms = """
    person,village,age,status,work,river
    1,"Boca do
    Acre",40
    2,",38,married,fishing,Purus
    3,Coari,4,married,fishing,"
    """
  stdout = """
    1 (line 2): not checked: it has 3 cells, not 6, on lines 2 to 3
    2 (line 4): not checked: quotes join lines 4 to 5, which may be separate forms
    2 forms: 0 consistent, 0 to revisit, 2 not checked

    """
  with_tool(() => {
    expect check(river_rules, forms) == CommandResult { exit_code: 2, stdout }
  })
}

test "ditto marks in short rows don't hide the full row between them" with scenarios {
  forms = "id,age,married,village,river\na,\"\nb,4,yes,Coari,Purus\nc,\"\nd,4\n"
  stdout = """
    a (line 2): not checked: it has 2 cells, not 5, on lines 2 to 4
    d (line 5): not checked: it has 2 cells, not 5
    2 forms: 0 consistent, 0 to revisit, 2 not checked

    """
  with_tool(() => {
    expect check(child_rules, forms) == CommandResult { exit_code: 2, stdout }
  })
}

fn joined_header(lines: Str) -> CommandResult {
  refusal("forms: quotes join lines {lines}, so there may be forms inside the header")
}

test "a ditto mark in the header doesn't hide forms" with scenarios {
  forms = """
    person,age,status,work,"
    A,4,married,fishing,Coari
    B,4,married,fishing,"
    C,40,married,fishing,Tef\u{e9}

    """
  with_tool_at(tiny_pieces, () => {
    expect check(river_rules, forms) == joined_header("1 to 3")
    expect check(river_rules, "\u{feff}\r\n{forms.replace("\n", "\r\n")}")
      == joined_header("2 to 4")
    expect check(child_rules, "id,\",age,married\na,\",4,yes") == joined_header("1 to 2")
  })
}

test "a header is only refused if it has several lines and two rows' separators" with scenarios {
  passed = CommandResult { stdout: "1 form: 1 consistent, 0 to revisit\n" }
  with_tool(() => {
    expect check(child_rules, "\"town, river,\nhouse\",age,married\na,9,no\n")
      == joined_header("1 to 2")
    expect check(child_rules, "\"town, river\nhouse\",age,married\na,9,no\n") == passed
    expect check(child_rules, "\n\"town, river, house\",age,married\na,9,no\n") == passed
  })
}

// The owner accepts this limit, and README.md gives it.
test "a header can hide a form whose ditto mark is in an earlier column" with scenarios {
  forms = "id,age,married,village,\"\na,4,yes,\",Purus\n"
  stdout = """
    b (line 3): not checked: it has 5 cells, not 6
    1 form: 0 consistent, 0 to revisit, 1 not checked

    """
  with_tool(() => {
    expect check(child_rules, forms)
      == CommandResult { stdout: "0 forms: 0 consistent, 0 to revisit\n" }
    expect check(child_rules, "{forms}b,30,no,Coari,Purus\n")
      == CommandResult { exit_code: 2, stdout }
  })
}

// The owner accepts these two limits, and README.md gives them.
test "ditto marks can hide a full row beside a short one, or under a header that hides one"
    with scenarios {
  forms = each(
    "id,age,married,village,river\na,40,yes,\"\nb,4,yes,\",Purus\n",
    "id,age,married,village,\"\na,4,yes,\",Purus\nb,40,yes,Coari,\"\nc,4,yes,\",Purus\n",
  )
  with_tool(() => {
    expect check(child_rules, forms)
      == CommandResult { stdout: "1 form: 1 consistent, 0 to revisit\n" }
  })
}

test "a third ditto mark doesn't hide the lines between the first two" with scenarios {
  forms = """
    id,village,age,married,river
    a,",40,yes,Purus
    b,Coari,4,yes,Purus
    c,",40,yes,"

    """
  message = "line 4: a quote isn't closed, so checking stopped here, in a row that starts on line 2"
  with_tool(() => {
    expect check(child_rules, forms) == refusal("forms: {message}")
  })
}

// Every form is a married child's, so a line that the team isn't told about has vanished.
test "wherever the ditto marks are, each line is checked or is said not to be" (seed: u64)
    with scenarios {
  var rng = random.new(seed)
  separator = [",", ";", "\t", "|"][rng.below(4)]
  ending = ["\n", "\r\n"][rng.below(2)]
  (width, count) = (rng.between(3, 5), rng.between(1, 20))
  ditto_share = [0.03, 0.1, 0.3][rng.below(3)]
  var forms = ["id", "age", "married", "village", "river"][..width].join(separator)
  for _ in 0..count {
    cells = ["a", "4", "yes", "Coari", "Purus"][..width].map(cell => {
      if rng.chance(ditto_share) { `"` } else { cell }
    })

    forms.add(ending + cells.join(separator))
  }

  if rng.chance(0.5) { forms.add(ending) }
  with_tool_at(slow_pieces, () => {
    expect lines_named(check(child_rules, forms), count + 1) == List.filled_by(count, at => at + 2)
  })
}

// If checking stopped, that names every line from there to `last_line`.
fn lines_named(result: CommandResult, last_line: Int) -> List<Int> {
  var named = List<Int>()
  for line in result.stdout.lines() {
    first = number_after(line, "(line ") else continue
    for number in first..=(number_after(line, "join lines {first} to ") else first) {
      named.push(number)
    }
  }

  stop = number_after(result.stderr, "starts on line ") else number_after(result.stderr, "line ")
  if stop is some(first) {
    for number in first..=last_line { named.push(number) }
  }

  named
}

fn number_after(text: Str, words: Str) -> Int? {
  rest = try text.cut_text(words).1
  rest[..rest.skip(0, ascii_set("0123456789"))].to_int()
}

test "a last row with no line break is trusted" with scenarios {
  with_tool(() => {
    expect check(river_rules, "person,age,status,work\n1,40,married,fishing\n2,4,single,")
      == CommandResult { stdout: "2 forms: 2 consistent, 0 to revisit\n" }
  })
}

const given_up = "not checked: it takes too long, so try it with --patient"

// Returns what's printed about the form with this name, after its line number.
fn result_for(name: Str, report: Str) -> List<Text> {
  lines = report.lines()
  start = lines.find_where(line => line.starts_with("{name} (line ")) else return []
  var found: List<Text> = [lines[start].cut_text("): ").1 else panic("a heading ends so")]
  for line in lines[start + 1..] {
    if line.starts_with("{name} (line ") {
      found.push(line.cut_text("): ").1 else panic("a heading ends so"))
    } else if line.starts_with("  ") {
      found.push(line)
    } else {
      break
    }
  }

  found
}

test "a form is given up or gets its patient result, just as if it were alone" (seed: u64)
    with scenarios {
  var rng = random.new(seed)
  sample = samples.random_sample(edit rng, max_questions: 12)
  forms = List.filled_by(8, _ => sample.random_form(edit rng))
  sheet = Sheet.new(sample, forms).with_column("note", List<Text>.filled(forms.size, "x"))
  limit = Size(rng.below(8))
  with_tool_at(small_allowance, () => {
    patient = check(sheet.rules, sheet.forms(), "--patient --max {limit}")
    expect patient == plain.run(sheet.rules, sheet.forms(), limit)
    if patient == refusal("rules: no form could keep all the rules") { return }

    together = check(sheet.rules, sheet.forms(), "--max {limit}")
    var totals = Totals {}
    for at in 0..forms.size {
      found = result_for("f{at}", together.stdout)
      alone = check(sheet.rules, sheet.form_alone(at), "--max {limit}")
      expect found == result_for("f{at}", alone.stdout)
      if found == [given_up] {
        totals.not_checked += 1
      } else {
        expect found == result_for("f{at}", patient.stdout)
        if found.is_empty() { totals.consistent += 1 } else { totals.to_revisit += 1 }
      }
    }

    expect together.stdout.ends_with("{totals.summary()}\n")
    expect together.exit_code == totals.exit_code()
  })
}

// The last row has no line break, so it's read in the other way.
test "a form costs the same in the last row, even with a note after its blanks" with scenarios {
  names = List.filled_by(small_allowance.allowance, at => "q{at}")
  rules_text = names.map(name => "question {name}: no, yes\nforbid it: {name} = yes").join("\n")
  row = "a,yes{",".repeat(names.size)}a note"
  slow_row = "b,{"yes,".repeat(20)}{"no,".repeat(names.size - 20)}"
  forms = "id,{names.join(",")},note\n{row}\n{slow_row}\n{row}"
  stdout = """
    a (line 2): ask again: q0
      it: q0 = yes
    b (line 3): {given_up}
    a (line 4): ask again: q0
      it: q0 = yes
    3 forms: 0 consistent, 2 to revisit, 1 not checked

    """
  with_tool_at(small_allowance, () => {
    expect check(rules_text, forms) == CommandResult { exit_code: 2, stdout }
  })
}

const village_rules = """
  question age: 0..120
  question sex: female, male
  question relation: head, spouse, child
  question status: single, married
  question born: 0..20
  question reads: yes, no
  question schooling: none, primary, secondary
  question work: none, fishing, teaching
  forbid a child has never married: age = 0..13; status = married
  forbid a spouse is married: relation = spouse; status != married
  forbid only women give birth: sex = male; born != 0
  forbid secondary school starts at 13: age = 0..12; schooling = secondary
  forbid later schooling takes reading: reads = no; schooling = secondary
  forbid work is only recorded from 10: age = 0..9; work != none
  forbid a teacher has been to secondary school: work = teaching; schooling != secondary
  """

test "a confirmed answer isn't asked again, even if that takes more questions" with scenarios {
  forms = """
    person,age,sex,relation,status,born,reads,schooling,work,confirmed
    A,4,female,child,married,0,yes,secondary,fishing,
    B,4,female,child,married,0,yes,secondary,fishing,age
    C,40,female,head,married,2,yes,primary,fishing,age; work
    D,29,female,head,married,1,no,,teaching,reads
    E,4,,spouse,married,,,,,age

    """
  stdout = """
    A (line 2): ask again: age
      a child has never married: age = 4; status = married
      secondary school starts at 13: age = 4; schooling = secondary
      work is only recorded from 10: age = 4; work = fishing
    B (line 3): ask again: status; schooling; work
      a child has never married: age = 4 (confirmed); status = married
      secondary school starts at 13: age = 4 (confirmed); schooling = secondary
      work is only recorded from 10: age = 4 (confirmed); work = fishing
    D (line 5): ask again: work
      the rules together forbid: reads = no (confirmed); work = teaching
    E (line 6): ask again: relation; status
      a child has never married: age = 4 (confirmed); status = married
      the rules together forbid: age = 4 (confirmed); relation = spouse
    5 forms: 1 consistent, 4 to revisit

    """
  with_tool(() => {
    expect check(village_rules, forms, "--confirmed confirmed")
      == CommandResult { exit_code: 1, stdout }
  })
}

test "without --confirmed, a column of confirmed questions is ignored" with scenarios {
  forms = """
    person,age,sex,relation,status,born,reads,schooling,work,confirmed
    A,4,female,child,married,0,yes,primary,fishing,age
    B,40,female,head,married,2,yes,primary,fishing,agee

    """
  stdout = """
    A (line 2): ask again: age
      a child has never married: age = 4; status = married
      work is only recorded from 10: age = 4; work = fishing
    2 forms: 1 consistent, 1 to revisit

    """
  with_tool(() => {
    expect check(village_rules, forms) == CommandResult { exit_code: 1, stdout }
  })
}

test "confirmed answers that clash or aren't listed are referred" with scenarios {
  forms = """
    person,age,sex,relation,status,born,reads,schooling,work,confirmed
    A,4,female,child,married,0,yes,primary,fishing,age; status
    B,40,female,head,maried,2,yes,primary,fishing,status

    """
  stdout = """
    A (line 2): refer: age
      a child has never married: age = 4 (confirmed); status = married (confirmed)
      work is only recorded from 10: age = 4 (confirmed); work = fishing
    B (line 3): refer: status
      not one of the listed answers: status = maried (confirmed)
    2 forms: 0 consistent, 0 to revisit, 2 to refer

    """
  with_tool(() => {
    expect check(village_rules, forms, "--confirmed confirmed")
      == CommandResult { exit_code: 1, stdout }
  })
}

test "--max counts only the questions to ask again" with scenarios {
  forms = """
    person,age,sex,relation,status,born,reads,schooling,work,confirmed
    A,4,female,child,married,0,yes,primary,fishing,age
    B,4,female,child,married,0,yes,primary,fishing,status
    C,4,male,child,married,2,yes,primary,fishing,age; status; born
    D,4,femal,child,married,0,yes,primary,fishing,age; sex; status; work
    E,4,femal,child,married,0,yes,primary,fishing,age; sex

    """
  stdout = """
    A (line 2): needs more than 1 question asked again
    B (line 3): ask again: age
      a child has never married: age = 4; status = married (confirmed)
      work is only recorded from 10: age = 4; work = fishing
    C (line 4): ask again: sex
    C (line 4): refer: age
      a child has never married: age = 4 (confirmed); status = married (confirmed)
      only women give birth: sex = male; born = 2 (confirmed)
      work is only recorded from 10: age = 4 (confirmed); work = fishing
    D (line 5): refer: age; sex
      not one of the listed answers: sex = femal (confirmed)
      a child has never married: age = 4 (confirmed); status = married (confirmed)
      work is only recorded from 10: age = 4 (confirmed); work = fishing (confirmed)
    E (line 6): needs more than 1 question asked again
    5 forms: 0 consistent, 4 to revisit, 1 to refer

    """
  with_tool(() => {
    expect check(village_rules, forms, "--confirmed confirmed --max 1")
      == CommandResult { exit_code: 1, stdout }
  })
}

test "confirmations' order, repeats and blanks don't matter, but an unknown item does"
    with scenarios {
  forms = """
    person;j\u{e1} visto;age;sex;relation;status;born;reads;schooling;work
    A;" born ;; age;born;";38;male;head;married;2;yes;primary;fishing
    B;"age; status";;female;child;married;0;yes;primary;fishing
    C;"age; agee; Work";40;female;head;married;2;yes;primary;fishing
    D;work;40;female;head;married;2;yes;primary;fishin
    E;"schooling; work";29;female;head;married;1;no;;teaching

    """
  stdout = """
    A (line 2): ask again: sex
      only women give birth: sex = male; born = 2 (confirmed)
    C (line 4): not checked: it confirms agee, which isn't a question
    D (line 5): refer: work
      not one of the listed answers: work = fishin (confirmed)
    E (line 6): ask again: reads
      the rules together forbid: reads = no; work = teaching (confirmed)
    5 forms: 1 consistent, 2 to revisit, 1 to refer, 1 not checked

    """
  with_tool(() => {
    expect check(village_rules, forms.replace("\n", "\r\n"), "--confirmed 'j\u{e1} visto'")
      == CommandResult { exit_code: 2, stdout }
  })
}

test "any files with confirmed questions get the plain version's report" (seed: u64)
    with scenarios {
  with_tool_at(slow_pieces, () => expect_plain_report(seed, max_rows: 20, has_confirmed: true))
}

test "what's asked and referred is one of the model's best sets" (seed: u64) with scenarios {
  var rng = random.new(seed)
  sample = samples.random_sample(edit rng, max_questions: 6)
  consistent = model.consistent_forms(sample.small)
  if consistent.is_empty() { return }

  forms = List.filled_by(12, _ => sample.random_form(edit rng))
  confirmed = forms.map(form => samples.random_confirmed(edit rng, form.size))
  sheet = Sheet.new(sample, forms).with_column("seen", confirmed.map(each => names_of(each)))
  best = List.filled_by(forms.size, at => {
    model.best_mendings(consistent, sample.narrowed(forms[at]), confirmed[at])
  })

  limit = rng.below(6)
  with_tool_at(small_pieces, () => {
    result = check(sheet.rules, "{sheet.forms()}\n", "--confirmed seen --max {limit}")
    totals = expect_best_verdicts(result.stdout, best, limit)
    expect result.stdout.ends_with("{totals.summary()}\n")
    expect result.exit_code == totals.exit_code()
  })
}

test "the column of --confirmed and its items are compared as other names are" with scenarios {
  accented_rules = "question rela\u{e7}\u{e3}o: chefe, filho"
  forms =
    "id,j\u{e1} visto ,rela\u{e7}\u{e3}o\na,\u{a0}relac\u{327}a\u{303}o ;,pai\nb, x\u{1b}[2J ;y,\n"
  stdout = """
    a (line 2): refer: rela\u{e7}\u{e3}o
      not one of the listed answers: rela\u{e7}\u{e3}o = pai (confirmed)
    b (line 3): not checked: it confirms x\u{fffd}[2J, which isn't a question
    2 forms: 0 consistent, 0 to revisit, 1 to refer, 1 not checked

    """
  with_tool(() => {
    expect check(accented_rules, forms, "--confirmed ' ja\u{301} visto'")
      == CommandResult { exit_code: 2, stdout }
  })
}

test "a column that can't list the confirmed questions is refused" with scenarios {
  forms = "id,age,married,seen, seen\na,9,yes,,\n"
  with_tool(() => {
    for (column, reason) in [
      ("revisited", "there's no such column"),
      ("seen", "there's more than one such column"),
      ("id", "that column names the forms"),
      ("married", "that column is a question's"),
    ] {
      expect check(child_rules, forms, "--confirmed {column}")
        == refusal("forms: \"{column}\" can't list the confirmed questions, since {reason}")
    }
  })
}

test "confirmations are within a form's allowance, and have no say in another's result" (seed: u64)
    with scenarios {
  var rng = random.new(seed)
  sample = samples.random_sample(edit rng, max_questions: 12)
  forms = List.filled_by(8, _ => sample.random_form(edit rng))
  lists = List.filled_by(forms.size, at => {
    if at % 2 == 0 { names_of(samples.random_confirmed(edit rng, forms[at].size)) } else { "" }
  })

  sheet = Sheet.new(sample, forms).with_column("seen", lists)
  with_tool_at(small_allowance, () => {
    patient = check(sheet.rules, sheet.forms(), "--confirmed seen --patient")
    expect patient == plain.run(sheet.rules, sheet.forms(), none, "seen")

    together = check(sheet.rules, sheet.forms(), "--confirmed seen")
    for at, list in lists {
      found = result_for("f{at}", together.stdout)
      options = if list.is_empty() { "" } else { "--confirmed seen" }
      expect found == result_for("f{at}", check(sheet.rules, sheet.form_alone(at), options).stdout)
      expect found == [given_up] or found == result_for("f{at}", patient.stdout)
    }
  })
}
