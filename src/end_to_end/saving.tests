// What --out saves, and which files it may replace.
import file_details
import io
import random
import server/scenarios {
  check_all_or_nothing, check_concurrent, set_disk_fault, CommandResult, DiskFault, main_host,
  read_file, read_file_bytes, run_command, write_file,
}
import ../main {
  check, child_rules, refusal, sample_forms, sample_rules, second_round, small_allowance,
  small_pieces, with_tool, with_tool_at, work_rules,
}
import ../plain/command as plain
import ../plain/report { Totals }
import ../sample_files

const district_rules = """
  question age: 0..120
  question sex: female, male
  question status: single, married
  question born: 0..20
  question work: none, fishing
  forbid a child has never married: age = 0..13; status = married
  forbid work is only recorded from 10: age = 0..9; work != none

  """

const district_forms = """
  person,age,sex,status,born,work
  A,41,female,married,3,fishing
  B,4,male,married,0,fishing
  C,9,female,,,

  """

const district_report = """
  B (line 3): ask again: age
    a child has never married: age = 4; status = married
    work is only recorded from 10: age = 4; work = fishing
  3 forms: 2 consistent, 1 to revisit

  """

const work_forms = "id,age,married,work\na,40,yes,fishing\nb,4,yes,fishing\n"

const not_a_report = "this file isn't an earlier report"

fn not_saved(path: Str, reason: Str) -> CommandResult {
  refusal("{path}: the report can't be saved: {reason}")
}

// A simulated machine starts with the folder "data".
fn file_names() -> List<Text> { main_host().run_function(() => io.list_names(".")) }

test "--out saves the report, and prints only its summary" with scenarios {
  with_tool(() => {
    expect file_names() == ["data"]
    expect check(district_rules, district_forms, "--out report.txt")
      == CommandResult { exit_code: 1, stdout: "3 forms: 2 consistent, 1 to revisit\n" }
    expect read_file("report.txt") == district_report
    expect file_names() == ["data", "forms", "report.txt", "rules"]
  })
}

test "a report is saved even if every form is consistent" with scenarios {
  stdout = "1 form: 1 consistent, 0 to revisit\n"
  with_tool(() => {
    write_file("rules", district_rules)
    write_file("forms", "person,age,sex,status,born,work\nA,41,female,married,3,fishing\n")
    expect run_command("--out report.txt rules forms") == CommandResult { stdout }
    expect read_file("report.txt") == stdout
  })
}

test "a report is saved even if some forms weren't checked" with scenarios {
  saved = """
    B (line 3): needs more than 0 questions asked again
    D (line 5): not checked: it has 3 cells, not 6
    4 forms: 2 consistent, 1 to revisit, 1 not checked

    """
  stdout = "4 forms: 2 consistent, 1 to revisit, 1 not checked\n"
  with_tool(() => {
    expect check(
      district_rules,
      "{district_forms}D,30,male\n",
      "--max 0 --patient --out report.txt",
    ) == CommandResult { exit_code: 2, stdout }
    expect read_file("report.txt") == saved
  })
}

test "a second round's report replaces the first's" with scenarios {
  forms = """
    person,age,sex,status,born,work,confirmed
    A,41,female,married,3,fishing,
    B,4,male,married,0,fishing,age
    C,4,female,married,0,none,age; status

    """
  with_tool(() => {
    write_file("lists/report.txt", district_report)
    expect check(district_rules, forms, "--confirmed confirmed --out lists/report.txt")
      == CommandResult { exit_code: 1, stdout: "3 forms: 1 consistent, 1 to revisit, 1 to refer\n" }
    expect read_file("lists/report.txt")
      == plain.run(district_rules, forms, none, "confirmed").stdout
  })
}

test "a longer report of another kind, with CR LF, is replaced whole" with scenarios {
  had = """
    x (line 2): refer: age
      not one of the listed answers: age = 130 (confirmed)
    y (line 3): not checked: it has 2 cells, not 5
    1,200 forms: 1198 consistent, 0 to revisit, 1 to refer, 1 not checked

    """
  saved = """
    b (line 3): ask again: age
      child: age = 4; married = yes
      too young to work: age = 4; work = fishing
    2 forms: 1 consistent, 1 to revisit

    """
  with_tool(() => {
    write_file("report.txt", had.replace("\n", "\r\n"))
    expect check(work_rules, work_forms, "--out report.txt")
      == CommandResult { exit_code: 1, stdout: "2 forms: 1 consistent, 1 to revisit\n" }
    expect read_file("report.txt") == saved
  })
}

// Returns what --out should print, and what its file should then hold, given what's printed
// without the option. Only a check that stops has an error.
fn when_saved(printed: CommandResult, had: Text?) -> (CommandResult, Text?) {
  if not printed.stderr.is_empty() { return (CommandResult { ..printed, stdout: "" }, had) }

  summary = printed.stdout.lines().last() else panic("a report ends with its summary")
  (CommandResult { ..printed, stdout: "{summary}\n" }, printed.stdout)
}

fn expect_saved_as_printed(seed: u64) {
  var rng = random.new(seed)
  has_confirmed = rng.chance(0.5)
  files = sample_files.random_files(edit rng, 30, has_confirmed)
  var options = ""
  if has_confirmed { options.add(" --confirmed seen") }
  if rng.chance(0.3) { options.add(" --max {rng.below(4)}") }
  if rng.chance(0.3) { options.add(" --patient") }
  had: Text? = if rng.chance(0.5) { district_report.repeat(rng.below(50)) } else { none }
  if had is some(text) { write_file("report.txt", text) }

  printed = check(files.rules, files.forms, options)
  result = run_command("rules forms{options} --out report.txt")
  expect (result, read_file("report.txt")) == when_saved(printed, had)
}

test "any files' saved report is the one that would have been printed" (seed: u64) with scenarios {
  with_tool_at(small_pieces, () => expect_saved_as_printed(seed))
}

test "the saved report is the printed one even if some forms are slow, or are given up" (seed: u64)
    with scenarios {
  with_tool_at(small_allowance, () => expect_saved_as_printed(seed))
}

test "a report that can't be saved gets an error that names its file" with scenarios {
  with_tool(() => {
    expect check(district_rules, district_forms, "--out lists/report.txt")
      == not_saved("lists/report.txt", "no such file or folder")
    expect file_names() == ["data", "forms", "rules"]

    write_file("lists/notes.txt", "Leave at noon.\n")
    expect run_command("rules forms --out lists")
      == not_saved("lists", "{not_a_report} that can be read: it's a folder")
    expect read_file("lists/notes.txt") == "Leave at noon.\n"
  })
}

test "a check that stops shows only its error, and leaves the file of --out as it was"
    with scenarios {
  forms = "{district_forms}D,30,ma\"le,single,0,none\n"
  had = each(none, "the last round's list\n")
  with_tool(() => {
    if had is some(text) { write_file("report.txt", text) }
    printed = check(district_rules, forms)
    expect printed.stdout.starts_with("B (line 3)") and printed.stderr.contains("quote")
    expect run_command("rules forms --out report.txt") == CommandResult { ..printed, stdout: "" }
    expect run_command("rules missing --out report.txt")
      == refusal("missing: no such file or folder")
    expect check("", district_forms, "--out report.txt") == refusal("rules: there are no questions")
    expect read_file("report.txt") == had
  })
}

test "a full or failing disk gets no summary, and leaves the last report" with scenarios {
  (fault, reason) =
    each((DiskFault.full, "the disk is full"), (DiskFault.error, "the system reported an error"))
  with_tool(() => {
    write_file("rules", sample_rules)
    write_file("forms", sample_forms)
    write_file("report.txt", district_report)
    set_disk_fault(fault)
    expect run_command("rules forms --out report.txt") == not_saved("report.txt", reason)
    set_disk_fault(:ok)
    expect read_file("report.txt") == district_report
    expect file_names() == ["data", "forms", "report.txt", "rules"]
  })
}

// The report is long enough to take several writes.
test "no crash, power cut or failing disk leaves a part of a report" with scenarios {
  has_old_report = each(false, true)
  with_tool(() => {
    write_file("rules", child_rules)
    write_file("forms", "id,age,married\n" + "{"a long name ".repeat(400)},9,yes\n".repeat(30))
    if has_old_report { write_file("report.txt", district_report) }
    check_all_or_nothing("rules forms --out report.txt")
  })
}

test "two checks that save to one file leave the whole of one report" with scenarios {
  with_tool(() => {
    write_file("rules", sample_rules)
    write_file("forms", sample_forms)
    write_file("later", second_round)
    check_concurrent(
      "rules forms --out report.txt",
      "rules later --confirmed confirmed --out report.txt",
    )
  })
}

test "the report never replaces the forms or the rules, under any name" with scenarios {
  input = each("forms", "rules")
  with_tool(() => {
    write_file("rules", district_rules)
    write_file("forms", district_forms)
    main_host().run_function(() => {
      io.make_folders("lists")
      file_details.make_symlink("forms", "link to forms")
      file_details.make_symlink("rules", "link to rules")
      file_details.make_hard_link("forms", "also forms")
      file_details.make_hard_link("rules", "also rules")
    })

    for out in [input, "./{input}", "lists/../{input}", "link to {input}", "also {input}"] {
      expect run_command("rules forms --out '{out}'") == not_saved(out, "this file has the {input}")
    }

    expect run_command("'link to rules' 'link to forms' --out {input}")
      == not_saved(input, "this file has the {input}")
    expect read_file("forms") == district_forms and read_file("rules") == district_rules
  })
}

test "a report doesn't replace an earlier round's forms" with scenarios {
  first = "id,age,married\na,40,yes\nb,30,no\n"
  second = "id,age,married,confirmed\na,40,yes,married\n"
  with_tool(() => {
    write_file("first.csv", first)
    expect check(child_rules, second, "--confirmed confirmed --out first.csv")
      == not_saved("first.csv", not_a_report)
    expect read_file("first.csv") == first
    expect run_command("rules first.csv")
      == CommandResult { stdout: "2 forms: 2 consistent, 0 to revisit\n" }
  })
}

test "a report replaces no file of forms or rules, whatever it has in it" (seed: u64)
    with scenarios {
  var rng = random.new(seed)
  files = sample_files.random_files(edit rng)
  cut = files.forms[..rng.between(1, files.forms.size)]
  with_tool(() => {
    for had in [files.forms[..], cut, files.rules.bytes, concat([district_report, files.forms])] {
      write_file("kept", had)
      expect check(district_rules, district_forms, "--out kept") == not_saved("kept", not_a_report)
      expect read_file_bytes("kept") == had
    }
  })
}

test "forms that have had a report added to their end aren't replaced" with scenarios {
  had = district_forms.replace(",", each(",", ";")) + district_report
  second = "person,age,sex,status,born,work,seen\nA,41,female,married,3,fishing,age\n"
  with_tool(() => {
    write_file("kept", had)
    expect check(district_rules, second, "--confirmed seen --out kept")
      == not_saved("kept", not_a_report)
    expect read_file("kept") == had
  })
}

test "forms that have had just a summary added to their end aren't replaced" with scenarios {
  had = "id;age;married;work\na;40;yes;fishing\n1 form: 1 consistent, 0 to revisit\n"
  with_tool(() => {
    write_file("first.csv", had)
    expect check(work_rules, work_forms, "--out first.csv") == not_saved("first.csv", not_a_report)
    expect read_file("first.csv") == had
  })
}

// The owner accepts this limit, and README.md gives it.
test "forms that end in a report are replaced if their header is another's, or is unreadable"
    with scenarios {
  header = each("id,age,married", "\"person,age,sex,status,born,work")
  with_tool(() => {
    write_file("first.csv", "{header}\n{district_report}")
    expect check(district_rules, district_forms, "--out first.csv").exit_code == 1
    expect read_file("first.csv") == district_report
  })
}

test "a file is replaced just if it's empty or ends with a summary, of any kind" (seed: u64)
    with scenarios {
  var rng = random.new(seed)
  counts = List.filled_by(4, _ => Size([0, 0, 1, 27, 5_000_000][rng.below(5)]))
  summary = Totals {
    consistent: counts[0],
    to_revisit: counts[1],
    to_refer: counts[2],
    not_checked: counts[3],
  }.summary()

  above = district_report.repeat(rng.below(4))
  ending = ["\n", "\r\n", ""][rng.below(3)]
  other_lines = [
    summary[..summary.size - 1],
    "a,{summary}",
    "{" ".repeat(rng.between(1, 500))}{summary}",
    "{summary},",
    "{summary}\nLeave at noon.",
  ]
  with_tool(() => {
    for had in ["", above, above + summary + ending] {
      write_file("report.txt", had)
      expect check(district_rules, district_forms, "--out report.txt").exit_code == 1
      expect read_file("report.txt") == district_report
    }

    for had in other_lines.map(line => above + line + ending) + ["\n", "\u{feff}"] {
      write_file("report.txt", had)
      expect run_command("rules forms --out report.txt") == not_saved("report.txt", not_a_report)
      expect read_file("report.txt") == had
    }
  })
}

test "a file that can't be read isn't replaced" with scenarios {
  with_tool(() => {
    write_file("report.txt", district_report)
    main_host().edit_disk((edit disk) => { disk.denied = ["report.txt"] })
    expect check(district_rules, district_forms, "--out report.txt")
      == not_saved("report.txt", "{not_a_report} that can be read: access is denied")
    main_host().edit_disk((edit disk) => { disk.denied = [] })
    expect read_file("report.txt") == district_report
  })
}
