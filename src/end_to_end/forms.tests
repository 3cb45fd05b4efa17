// How the command reads the forms, and which files and rows it refuses.
import sim
import server/scenarios { CommandResult, run_command, write_file }
import ../main {
  check, child_rules, refusal, river_rules, small_pieces, with_tool, with_tool_at, work_rules,
}
import ../plain/command as plain

test "names and answers are compared exactly, apart from spaces and accents" with scenarios {
  rules = "question m\u{ea}s: 01..12\nquestion l\u{ea}: sim, n\u{e3}o\n"
  forms = """
    \u{feff}ficha\tle\u{302}\tnota\t m\u{ea}s
    a\t na\u{303}o \tx, y; z\t07
    b\tSim\t\t7
    c\t \t\t12

    """
  stdout = """
    b (line 3): ask again: m\u{ea}s; l\u{ea}
      not one of the listed answers: m\u{ea}s = 7
      not one of the listed answers: l\u{ea} = Sim
    3 forms: 2 consistent, 1 to revisit

    """
  with_tool(() => {
    expect check(rules, forms.replace("\n", "\r\n")) == CommandResult { exit_code: 1, stdout }
  })
}

test "a short row among names with commas doesn't hide a file's semicolons" with scenarios {
  forms = "name;age;married\nSilva, Ana\nSouza, Rui;9;yes\nLima, Eva;40;no\n"
  stdout = """
    Silva, Ana (line 2): not checked: it has 1 cell, not 3
    Souza, Rui (line 3): ask again: age
      a child isn't married: age = 9; married = yes
    3 forms: 1 consistent, 1 to revisit, 1 not checked

    """
  with_tool(() => {
    expect check(child_rules, forms) == CommandResult { exit_code: 2, stdout }
  })
}

test "commas in the name of a column don't hide a file's semicolons" with scenarios {
  with_tool(() => {
    expect check(
      child_rules,
      "town, river, house, person;age;married\nTefe, Solimoes, 2, 1;30;yes\n",
    ) == CommandResult { stdout: "1 form: 1 consistent, 0 to revisit\n" }
  })
}

test "a row that can't be checked doesn't pass, or hold up the others" with scenarios {
  stdout = """
    a\u{fffd}[2J (line 2): not checked: it has 2 cells, not 3
    (line 3): ask again: age
      a child isn't married: age = 13; married = yes
    2 forms: 0 consistent, 1 to revisit, 1 not checked

    """
  with_tool(() => {
    expect check(child_rules, "id,age,married\na\u{1b}[2J,9\n,13,yes\n")
      == CommandResult { exit_code: 2, stdout }
  })
}

test "a last row with no line break is trusted" with scenarios {
  with_tool(() => {
    expect check(river_rules, "person,age,status,work\n1,40,married,fishing\n2,4,single,")
      == CommandResult { stdout: "2 forms: 2 consistent, 0 to revisit\n" }
  })
}

// README.md gives these limits.
test "nothing warns of no forbid line, of two forms with one name, or of an empty row"
    with scenarios {
  rules = "question age: 0..120\nquestion married: yes, no\n"
  with_tool(() => {
    expect check(rules, "id,age,married\na,4,yes\n\na,4,yes\n,,\n")
      == CommandResult { stdout: "3 forms: 3 consistent, 0 to revisit\n" }
  })
}

test "a header with two columns for one question is refused" with scenarios {
  with_tool(() => {
    expect check(work_rules, "id,age,married,work,married\na,40,yes,fishing,no\n")
      == refusal(`forms: there's more than one column for the question "married"`)
  })
}

test "a forms file that can't be read is refused" with scenarios {
  with_tool(() => {
    expect check(child_rules, "id,age\n")
      == refusal(`forms: there's no column for the question "married"`)
    expect check(child_rules, ['n', 0xe3, 'o']) == refusal("forms: save this file as UTF-8")
    expect check(child_rules, "id,age,married\na,9,no\nb,\"9,yes\n")
      == refusal("forms: line 3: a quote isn't closed, so checking stopped here")
    expect run_command("rules missing") == refusal("missing: no such file or folder")
  })
}

test "a file that stops being UTF-8 far from its start gets no report" with scenarios {
  forms =
    "id,age,married\n" + "a form with a long name,9,yes\n".repeat(40) + "b,20,no\n".repeat(400)
  with_tool_at(small_pieces, () => {
    for (before, after) in [
      ("", ",9,no\n"),
      ("a,", ",no\n"),
      ("a,9,", "\n"),
      ("", "\n"),
      ("a\"\"\n", ""),
    ] {
      expect check(child_rules, concat([forms, before, [0xe3], after]))
        == refusal("forms: save this file as UTF-8")
    }
  })
}

test "a file that's saved again during the check isn't mixed with its old self" with scenarios {
  first = "id,age,married\n" + "a,9,yes\nb,20,no\n".repeat(40)
  second = "id,age,married\n" + each("c,30,no\n".repeat(20), "d,200,no\n".repeat(100))
  operation = each(1..=30)
  with_tool_at(small_pieces, () => {
    write_file("rules", child_rules)
    write_file("forms", first)
    (result, saved) = sim.pause_at_file_operation(
      operation,
      1m,
      () => run_command("rules forms"),
      _ => write_file("forms", second),
    )

    if operation == 30 { expect saved is none }  // So no operation was left out.
    expect result == plain.run(child_rules, first, none)
      or result == plain.run(child_rules, second, none)
  })
}
