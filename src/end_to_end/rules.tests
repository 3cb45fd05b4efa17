// How the command reads the rules, and which it refuses.
import server/scenarios { CommandResult }
import ../main { check, child_rules, refusal, with_tool }

test "bad rules are refused before any form is blamed" with scenarios {
  forms = "id,age,married\na,9,yes\n"
  with_tool(() => {
    expect check("", forms) == refusal("rules: there are no questions")
    expect check("{child_rules}\nforbid it: agee = 1", forms)
      == refusal(`rules: line 4: there's no question "agee" above this line`)
    expect check("{child_rules}\nforbid it: married = no\nforbid it: age = 14..120", forms)
      == refusal("rules: no form could keep all the rules")
  })
}

test "rules that allow no form are refused, so a blank form isn't blamed" with scenarios {
  rules = "{child_rules}\nforbid single: married = no\nforbid grown: age = 14..120\n"
  with_tool(() => {
    expect check(rules, "id,age,married\na,,\n")
      == refusal("rules: no form could keep all the rules")
  })
}

test "rules whose lines end in a lone CR aren't taken for one question" with scenarios {
  lines = [
    "question sex: male, female, other",
    "question births: none, some",
    "forbid only women give birth: sex = male; births = some",
  ]
  with_tool(() => {
    expect check(lines.join("\r"), "id,sex,births\na,male,some\n")
      == refusal("rules: line 1: save this file with lines that end in LF or CR LF")
  })
}

test "a range in a rule takes in a decimal answer" with scenarios {
  wage_rules = """
    question age: 0..120
    question wages: 0, 0.5, 1, 1.5, 2, 3
    forbid a child earns little: age = 0..9; wages = 1..3
    """
  stdout = """
    a (line 2): ask again: age
      a child earns little: age = 4; wages = 1.5
    2 forms: 1 consistent, 1 to revisit

    """
  with_tool(() => {
    expect check(wage_rules, "id,age,wages\na,4,1.5\nb,4,0.5\n")
      == CommandResult { exit_code: 1, stdout }
  })
}

test "a range that two rules share names the same decimal answers in both" with scenarios {
  wage_rules = """
    question age: 0..120
    question wages: 0, 0.5, 1, 1.5, 3, 3.5
    question work: none, fishing
    forbid a child earns little: age = 0..9; wages = 1..3
    forbid wages take work: work = none; wages = 1..3
    """
  stdout = """
    b (line 3): ask again: wages
      a child earns little: age = 4; wages = 1.5
      wages take work: wages = 1.5; work = none
    3 forms: 2 consistent, 1 to revisit

    """
  with_tool(() => {
    expect check(wage_rules, "id|age|wages|work\na|4|0.5|none\nb|4|1.5|none\nc|4|3.5|none\n")
      == CommandResult { exit_code: 1, stdout }
  })
}

test "a range doesn't guess whether a dot marks decimals or thousands" with scenarios {
  tax_rules = """
    question income: 0, 500, 2.500
    question tax: yes, no
    forbid low: income = 0..1000; tax = yes
    """
  message = `the dot in "2.500" could mark decimals or thousands, so list the answers in 0..1000`
  with_tool(() => {
    expect check(tax_rules, "id,income,tax\na,2.500,yes\n") == refusal("rules: line 3: {message}")
  })
}

const pension_questions = """
  question age: <1, 1..64, 65+, unknown
  question married: yes, no
  question pension: yes, no

  """

test "a range doesn't leave out a baby or a pensioner in silence" with scenarios {
  header = "id,age,married,pension\n"
  with_tool(() => {
    expect check(
      "{pension_questions}forbid child: age = 0..13; married = yes",
      "{header}a,<1,yes,no\n",
    )
      == refusal(
        `rules: line 4: "<1" isn't a number, so 0..13 leaves it out: list it too, or change the range`
      )
    expect check(
      """
        {pension_questions}forbid child: age = <1, 1..13; married = yes
        forbid young: age != 60..120; pension = yes
        """,
      "{header}a,65+,yes,yes\n",
    )
      == refusal(
        `rules: line 5: "65+" isn't a number, so 60..120 leaves it out: list it too, or change the range`
      )
  })
}

test "a comma in a number doesn't change a rule" with scenarios {
  tax_rules = """
    question income: 0..2000
    question tax: yes, no
    forbid low: income = 0..1,500; tax = yes
    """
  message = `put a space after the comma in "0..1,500", or write the number without it`
  with_tool(() => {
    expect check(tax_rules, "id,income,tax\na,1200,yes\n") == refusal("rules: line 3: {message}")
  })
}

test "a name or a comment may have a comma between digits, and a condition may list 65+"
    with scenarios {
  listing_rules = """
    # Printed 1,500 times.
    {pension_questions}forbid child: age = <1, 1..13; married = yes
    forbid edits 4,5: age != 60..120, 65+, unknown; pension = yes
    """
  forms = "id,age,married,pension\na,<1,yes,yes\nb,65+,yes,yes\nc,unknown,yes,yes\nd,60,no,yes\n"
  stdout = """
    a (line 2): ask again: age
      child: age = <1; married = yes
      edits 4,5: age = <1; pension = yes
    4 forms: 3 consistent, 1 to revisit

    """
  with_tool(() => {
    expect check(listing_rules, forms) == CommandResult { exit_code: 1, stdout }
  })
}
