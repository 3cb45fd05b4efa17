// A second round, in which --confirmed names a column of answers that are to be kept.
import server/scenarios { CommandResult }
import ../main { check, child_rules, refusal, with_tool }

const village_rules = """
  question age: 0..120
  question sex: female, male
  question relation: head, spouse, child
  question status: single, married
  question born: 0..20
  question reads: yes, no
  question schooling: none, primary, secondary
  question work: none, fishing, teaching
  forbid a child has never married: age = 0..13; status = married
  forbid a spouse is married: relation = spouse; status != married
  forbid only women give birth: sex = male; born != 0
  forbid secondary school starts at 13: age = 0..12; schooling = secondary
  forbid later schooling takes reading: reads = no; schooling = secondary
  forbid work is only recorded from 10: age = 0..9; work != none
  forbid a teacher has been to secondary school: work = teaching; schooling != secondary
  """

test "a confirmed answer isn't asked again, even if that takes more questions" with scenarios {
  forms = """
    person,age,sex,relation,status,born,reads,schooling,work,confirmed
    A,4,female,child,married,0,yes,secondary,fishing,
    B,4,female,child,married,0,yes,secondary,fishing,age
    C,40,female,head,married,2,yes,primary,fishing,age; work
    D,29,female,head,married,1,no,,teaching,reads
    E,4,,spouse,married,,,,,age

    """
  stdout = """
    A (line 2): ask again: age
      a child has never married: age = 4; status = married
      secondary school starts at 13: age = 4; schooling = secondary
      work is only recorded from 10: age = 4; work = fishing
    B (line 3): ask again: status; schooling; work
      a child has never married: age = 4 (confirmed); status = married
      secondary school starts at 13: age = 4 (confirmed); schooling = secondary
      work is only recorded from 10: age = 4 (confirmed); work = fishing
    D (line 5): ask again: work
      the rules together forbid: reads = no (confirmed); work = teaching
    E (line 6): ask again: relation; status
      a child has never married: age = 4 (confirmed); status = married
      the rules together forbid: age = 4 (confirmed); relation = spouse
    5 forms: 1 consistent, 4 to revisit

    """
  with_tool(() => {
    expect check(village_rules, forms, "--confirmed confirmed")
      == CommandResult { exit_code: 1, stdout }
  })
}

test "confirmed answers that clash or aren't listed are referred" with scenarios {
  forms = """
    person,age,sex,relation,status,born,reads,schooling,work,confirmed
    A,4,female,child,married,0,yes,primary,fishing,age; status
    B,40,female,head,maried,2,yes,primary,fishing,status

    """
  stdout = """
    A (line 2): refer: age
      a child has never married: age = 4 (confirmed); status = married (confirmed)
      work is only recorded from 10: age = 4 (confirmed); work = fishing
    B (line 3): refer: status
      not one of the listed answers: status = maried (confirmed)
    2 forms: 0 consistent, 0 to revisit, 2 to refer

    """
  with_tool(() => {
    expect check(village_rules, forms, "--confirmed confirmed")
      == CommandResult { exit_code: 1, stdout }
  })
}

test "--max counts only the questions to ask again" with scenarios {
  forms = """
    person,age,sex,relation,status,born,reads,schooling,work,confirmed
    A,4,female,child,married,0,yes,primary,fishing,age
    B,4,female,child,married,0,yes,primary,fishing,status
    C,4,male,child,married,2,yes,primary,fishing,age; status; born
    D,4,femal,child,married,0,yes,primary,fishing,age; sex; status; work
    E,4,femal,child,married,0,yes,primary,fishing,age; sex

    """
  stdout = """
    A (line 2): needs more than 1 question asked again
    B (line 3): ask again: age
      a child has never married: age = 4; status = married (confirmed)
      work is only recorded from 10: age = 4; work = fishing
    C (line 4): ask again: sex
    C (line 4): refer: age
      a child has never married: age = 4 (confirmed); status = married (confirmed)
      only women give birth: sex = male; born = 2 (confirmed)
      work is only recorded from 10: age = 4 (confirmed); work = fishing
    D (line 5): refer: age; sex
      not one of the listed answers: sex = femal (confirmed)
      a child has never married: age = 4 (confirmed); status = married (confirmed)
      work is only recorded from 10: age = 4 (confirmed); work = fishing (confirmed)
    E (line 6): needs more than 1 question asked again
    5 forms: 0 consistent, 4 to revisit, 1 to refer

    """
  with_tool(() => {
    expect check(village_rules, forms, "--confirmed confirmed --max 1")
      == CommandResult { exit_code: 1, stdout }
  })
}

test "without --confirmed, a column of confirmed questions is ignored" with scenarios {
  forms = """
    person,age,sex,relation,status,born,reads,schooling,work,confirmed
    A,4,female,child,married,0,yes,primary,fishing,age
    B,40,female,head,married,2,yes,primary,fishing,agee

    """
  stdout = """
    A (line 2): ask again: age
      a child has never married: age = 4; status = married
      work is only recorded from 10: age = 4; work = fishing
    2 forms: 1 consistent, 1 to revisit

    """
  with_tool(() => {
    expect check(village_rules, forms) == CommandResult { exit_code: 1, stdout }
  })
}

test "confirmations' order, repeats and blanks don't matter, but an unknown item does"
    with scenarios {
  forms = """
    person;j\u{e1} visto;age;sex;relation;status;born;reads;schooling;work
    A;" born ;; age;born;";38;male;head;married;2;yes;primary;fishing
    B;"age; status";;female;child;married;0;yes;primary;fishing
    C;"age; agee; Work";40;female;head;married;2;yes;primary;fishing
    D;work;40;female;head;married;2;yes;primary;fishin
    E;"schooling; work";29;female;head;married;1;no;;teaching

    """
  stdout = """
    A (line 2): ask again: sex
      only women give birth: sex = male; born = 2 (confirmed)
    C (line 4): not checked: it confirms agee, which isn't a question
    D (line 5): refer: work
      not one of the listed answers: work = fishin (confirmed)
    E (line 6): ask again: reads
      the rules together forbid: reads = no; work = teaching (confirmed)
    5 forms: 1 consistent, 2 to revisit, 1 to refer, 1 not checked

    """
  with_tool(() => {
    expect check(village_rules, forms.replace("\n", "\r\n"), "--confirmed 'j\u{e1} visto'")
      == CommandResult { exit_code: 2, stdout }
  })
}

test "the column of --confirmed and its items are compared as other names are" with scenarios {
  accented_rules = "question rela\u{e7}\u{e3}o: chefe, filho"
  forms =
    "id,j\u{e1} visto ,rela\u{e7}\u{e3}o\na,\u{a0}relac\u{327}a\u{303}o ;,pai\nb, x\u{1b}[2J ;y,\n"
  stdout = """
    a (line 2): refer: rela\u{e7}\u{e3}o
      not one of the listed answers: rela\u{e7}\u{e3}o = pai (confirmed)
    b (line 3): not checked: it confirms x\u{fffd}[2J, which isn't a question
    2 forms: 0 consistent, 0 to revisit, 1 to refer, 1 not checked

    """
  with_tool(() => {
    expect check(accented_rules, forms, "--confirmed ' ja\u{301} visto'")
      == CommandResult { exit_code: 2, stdout }
  })
}

test "a column that can't list the confirmed questions is refused" with scenarios {
  forms = "id,age,married,seen, seen\na,9,yes,,\n"
  with_tool(() => {
    for (column, reason) in [
      ("revisited", "there's no such column"),
      ("seen", "there's more than one such column"),
      ("id", "that column names the forms"),
      ("married", "that column is a question's"),
    ] {
      expect check(child_rules, forms, "--confirmed {column}")
        == refusal("forms: \"{column}\" can't list the confirmed questions, since {reason}")
    }
  })
}
