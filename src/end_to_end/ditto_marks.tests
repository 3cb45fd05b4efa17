// Two ditto marks look like one quoted cell, and so can join several forms into one row.
import random
import server/scenarios { CommandResult }
import ../main {
  check, child_rules, refusal, river_rules, slow_pieces, tiny_pieces, with_tool, with_tool_at,
}

test "two ditto marks don't hide a married child" with scenarios {
  forms = """
    person,age,status,work,village
    1,40,married,fishing,Tef\u{e9}
    2,38,married,fishing,"
    3,4,married,fishing,"
    4,30,single,none,Coari

    """
  stdout = """
    2 (line 3): not checked: quotes join lines 3 to 4, which may be separate forms
    3 forms: 2 consistent, 0 to revisit, 1 not checked

    """
  with_tool(() => {
    expect check(river_rules, forms) == CommandResult { exit_code: 2, stdout }
  })
}

test "the rows after joined lines are still checked" with scenarios {
  forms = """
    person;village;age;status;work
    1;Tef\u{e9};40;married;fishing
    2;";4;married;fishing
    3;Coari;4;married;fishing
    4;";30;single;none
    5;Coari;4;married;fishing

    """
  stdout = """
    2 (line 3): not checked: quotes join lines 3 to 5, which may be separate forms
    5 (line 6): ask again: age
      a child has never married: age = 4; status = married
      work is only recorded from 10: age = 4; work = fishing
    3 forms: 1 consistent, 1 to revisit, 1 not checked

    """
  with_tool(() => {
    expect check(river_rules, forms.replace("\n", "\r\n")) == CommandResult { exit_code: 2, stdout }
  })
}

test "a note is only refused if it has several lines and two forms' separators" with scenarios {
  forms = """
    person,age,status,work,note
    1,4,married,fishing,"nets, hooks, lines,
    a; b; c; d; e"
    2,40,married,fishing,"nets, hooks, lines,
    traps, canoe"
    3,40,married,fishing,"a, b, c, d, e, f, g"

    """
  stdout = """
    1 (line 2): ask again: age
      a child has never married: age = 4; status = married
      work is only recorded from 10: age = 4; work = fishing
    2 (line 4): not checked: quotes join lines 4 to 5, which may be separate forms
    3 forms: 1 consistent, 1 to revisit, 1 not checked

    """
  with_tool(() => {
    expect check(river_rules, forms) == CommandResult { exit_code: 2, stdout }
  })
}

test "joined lines with the wrong number of cells get just one message" with scenarios {
  forms = """
    person,village,age,status,work,river
    1,"Boca do
    Acre",40
    2,",38,married,fishing,Purus
    3,Coari,4,married,fishing,"
    """
  stdout = """
    1 (line 2): not checked: it has 3 cells, not 6, on lines 2 to 3
    2 (line 4): not checked: quotes join lines 4 to 5, which may be separate forms
    2 forms: 0 consistent, 0 to revisit, 2 not checked

    """
  with_tool(() => {
    expect check(river_rules, forms) == CommandResult { exit_code: 2, stdout }
  })
}

test "ditto marks in short rows don't hide the full row between them" with scenarios {
  forms = "id,age,married,village,river\na,\"\nb,4,yes,Coari,Purus\nc,\"\nd,4\n"
  stdout = """
    a (line 2): not checked: it has 2 cells, not 5, on lines 2 to 4
    d (line 5): not checked: it has 2 cells, not 5
    2 forms: 0 consistent, 0 to revisit, 2 not checked

    """
  with_tool(() => {
    expect check(child_rules, forms) == CommandResult { exit_code: 2, stdout }
  })
}

test "a third ditto mark doesn't hide the lines between the first two" with scenarios {
  forms = """
    id,village,age,married,river
    a,",40,yes,Purus
    b,Coari,4,yes,Purus
    c,",40,yes,"

    """
  message = "line 4: a quote isn't closed, so checking stopped here, in a row that starts on line 2"
  with_tool(() => {
    expect check(child_rules, forms) == refusal("forms: {message}")
  })
}

// Every form is a married child's, so a line that the team isn't told about has vanished.
test "wherever the ditto marks are, each line is checked or is said not to be" (seed: u64)
    with scenarios {
  var rng = random.new(seed)
  separator = [",", ";", "\t", "|"][rng.below(4)]
  ending = ["\n", "\r\n"][rng.below(2)]
  (width, count) = (rng.between(3, 5), rng.between(1, 20))
  ditto_share = [0.03, 0.1, 0.3][rng.below(3)]
  var forms = ["id", "age", "married", "village", "river"][..width].join(separator)
  for _ in 0..count {
    cells = ["a", "4", "yes", "Coari", "Purus"][..width].map(cell => {
      if rng.chance(ditto_share) { `"` } else { cell }
    })

    forms.add(ending + cells.join(separator))
  }

  if rng.chance(0.5) { forms.add(ending) }
  with_tool_at(slow_pieces, () => {
    expect lines_named(check(child_rules, forms), count + 1) == List.filled_by(count, at => at + 2)
  })
}

// If checking stopped, that names every line from there to `last_line`.
fn lines_named(result: CommandResult, last_line: Int) -> List<Int> {
  var named = List<Int>()
  for line in result.stdout.lines() {
    first = number_after(line, "(line ") else continue
    for number in first..=(number_after(line, "join lines {first} to ") else first) {
      named.push(number)
    }
  }

  stop = number_after(result.stderr, "starts on line ") else number_after(result.stderr, "line ")
  if stop is some(first) {
    for number in first..=last_line { named.push(number) }
  }

  named
}

fn number_after(text: Str, words: Str) -> Int? {
  rest = try text.cut_text(words).1
  rest[..rest.skip(0, ascii_set("0123456789"))].to_int()
}

fn joined_header(lines: Str) -> CommandResult {
  refusal("forms: quotes join lines {lines}, so there may be forms inside the header")
}

test "a ditto mark in the header doesn't hide forms" with scenarios {
  forms = """
    person,age,status,work,"
    A,4,married,fishing,Coari
    B,4,married,fishing,"
    C,40,married,fishing,Tef\u{e9}

    """
  with_tool_at(tiny_pieces, () => {
    expect check(river_rules, forms) == joined_header("1 to 3")
    expect check(river_rules, "\u{feff}\r\n{forms.replace("\n", "\r\n")}")
      == joined_header("2 to 4")
    expect check(child_rules, "id,\",age,married\na,\",4,yes") == joined_header("1 to 2")
  })
}

test "a header is only refused if it has several lines and two rows' separators" with scenarios {
  passed = CommandResult { stdout: "1 form: 1 consistent, 0 to revisit\n" }
  with_tool(() => {
    expect check(child_rules, "\"town, river,\nhouse\",age,married\na,9,no\n")
      == joined_header("1 to 2")
    expect check(child_rules, "\"town, river\nhouse\",age,married\na,9,no\n") == passed
    expect check(child_rules, "\n\"town, river, house\",age,married\na,9,no\n") == passed
  })
}

// The owner accepts this limit, and README.md gives it.
test "a header can hide a form whose ditto mark is in an earlier column" with scenarios {
  forms = "id,age,married,village,\"\na,4,yes,\",Purus\n"
  stdout = """
    b (line 3): not checked: it has 5 cells, not 6
    1 form: 0 consistent, 0 to revisit, 1 not checked

    """
  with_tool(() => {
    expect check(child_rules, forms)
      == CommandResult { stdout: "0 forms: 0 consistent, 0 to revisit\n" }
    expect check(child_rules, "{forms}b,30,no,Coari,Purus\n")
      == CommandResult { exit_code: 2, stdout }
  })
}

// The owner accepts these two limits, and README.md gives them.
test "ditto marks can hide a full row beside a short one, or under a header that hides one"
    with scenarios {
  forms = each(
    "id,age,married,village,river\na,40,yes,\"\nb,4,yes,\",Purus\n",
    "id,age,married,village,\"\na,4,yes,\",Purus\nb,40,yes,Coari,\"\nc,4,yes,\",Purus\n",
  )
  with_tool(() => {
    expect check(child_rules, forms)
      == CommandResult { stdout: "1 form: 1 consistent, 0 to revisit\n" }
  })
}
