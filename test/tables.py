#!/usr/bin/env python3
"""Runs the built program, $PROGRAM, on rules that spell out a table, one row at a time.

The limits are for a program from `stet build`, and --timed holds it to them. Without that option
they're longer and a district is smaller, since `stet test` makes a much slower build.
"""
import sys

from program import advice_in, report_on, text_of

SLACK, DISTRICT = (1, 100_000) if "--timed" in sys.argv else (5, 15_000)
SHORT_LIMIT, LIMIT = 2 * SLACK, 10 * SLACK  # In seconds.

PERSON = [
    "question age: 0..120",
    "question married: yes, no",
    "question work: none, fishing",
    "forbid child: age = 0..13; married = yes",
    "forbid too young to work: age = 0..9; work != none",
]


def state_of(town, count=5_570):
    return (town - 1) * 27 // count + 1


def towns(count=5_570):
    return ["question state: 1..27", f"question town: 1..{count}"] + [
        f"forbid place: town = {town}; state != {state_of(town, count)}"
        for town in range(1, count + 1)
    ]


def forms_with_no_town():
    rows = [
        "id,age,married,work,state,town",
        "a,40,yes,fishing,,",
        "b,4,yes,fishing,,",
        "c,40,yes,none,1,1",
        "d,40,no,none,27,",
        "e,40,no,none,,5570",
    ] + ["f,40,yes,none,,"] * 95
    report = [
        "b (line 3): ask again: age",
        "  child: age = 4; married = yes",
        "  too young to work: age = 4; work = fishing",
        "100 forms: 99 consistent, 1 to revisit",
    ]
    files = text_of(PERSON + towns()), text_of(rows)
    printed = report_on("100 forms with no town", *files, timeout=SHORT_LIMIT)
    assert printed == text_of(report), printed


def hours(main="main", other="other", total="total"):
    """Returns the sum's rules, without its questions."""
    return [
        f"forbid hours: {main} = {a}; {other} = {b}"
        + (f"; {total} != {a + b}" if a + b <= 98 else "")
        for a in range(99)
        for b in range(99)
    ]


def questions(*names):
    return [f"question {name}: 0..98" for name in names]


def totals_without_parts():
    rows = ["id,main,other,total", "a,30,10,40", "b,70,30,50", "c,30,,40", "d,,,"]
    rows += ["f,30,10,40" if at % 5 else f"f,,,{at % 99}" for at in range(99_996)]
    report = [
        "b (line 3): ask again: main",
        "  hours: main = 70; other = 30",
        "100,000 forms: 99999 consistent, 1 to revisit",
    ]
    files = text_of(questions("main", "other", "total") + hours()), text_of(rows)
    printed = report_on("100,000 forms, a fifth with just a total", *files, timeout=LIMIT)
    assert printed == text_of(report), printed


def a_district(title, rules, header, kinds):
    """A third of the forms go through the `kinds`, which say whether they're consistent."""
    first = next(iter(kinds))
    forms = [list(kinds)[at // 3 % len(kinds)] if at % 3 == 0 else first for at in range(DISTRICT)]
    rows = [f"id,{header}"] + [f"{at},{form}" for at, form in enumerate(forms)]
    report = report_on(title, text_of(rules), text_of(rows), timeout=LIMIT)
    mistaken = {str(at) for at, form in enumerate(forms) if not kinds[form]}
    assert advice_in(report, len(forms)).keys() == mistaken


def every_kind_of_blank():
    regions = ["question region: 1..3"]
    regions += [f"forbid it: state = {at + 1}; region != {at // 9 + 1}" for at in range(27)]
    a_district(
        "a district's towns",
        towns() + regions + PERSON,
        "region,state,town,age,married,work",
        {
            "3,27,5570,40,yes,none": True,
            ",,,40,yes,none": True,
            "3,,,40,yes,none": True,
            ",14,,40,yes,none": True,
            ",,3000,40,yes,none": True,
            ",,,4,yes,none": False,
            "1,,5570,40,yes,none": False,
            ",1,5570,40,yes,none": False,
        },
    )

    sums = questions("all", "home", "total", "other", "main")
    sums += hours("main", "other", "total") + hours("total", "home", "all")
    a_district(
        "a district's sums",
        PERSON + sums,
        "main,other,total,home,all,age,married,work",
        {
            "30,10,40,5,45,40,yes,none": True,
            ",,,,45,40,yes,none": True,
            ",,,,,40,yes,none": True,
            ",10,,,45,40,yes,none": True,
            ",,40,,,4,yes,none": False,
            ",,50,,45,40,yes,none": False,
            "30,10,41,5,46,40,yes,none": False,
        },
    )


def many_other_blanks():
    """So many blanks are first given stand-ins."""
    names = [f"q{at}" for at in range(40)]
    rules = [f"question {name}: no, yes" for name in names]
    for answer in ["no", "yes"]:
        rules += [f"forbid it: {a} = {answer}; {b} = {answer}" for a, b in zip(names, names[1:])]

    blanks = "," * len(names)
    a_district(
        "a district's towns, among many other blanks",
        rules + towns() + PERSON,
        ",".join([*names, "state,town,age,married,work"]),
        {
            "no,yes," * 20 + "1,1,40,yes,none": True,
            f"{blanks},,40,yes,none": True,
            f"{blanks}27,,40,yes,none": True,
            f"{blanks},,4,yes,none": False,
        },
    )


def totals_that_no_parts_suit():
    rules = PERSON + questions("main", "other", "total") + hours()
    rules.append("forbid it: work = fishing; main = 0..9")
    rows = ["id,age,married,work,main,other,total"]
    rows += [f"{at},40,yes,fishing,,,{at % 20}" for at in range(2_000)]
    files = text_of(rules), text_of(rows)
    report = report_on("1,000 totals that no parts suit", *files, timeout=LIMIT)
    assert advice_in(report, 2_000).keys() == {str(at) for at in range(2_000) if at % 20 < 10}


def many_villages():
    files = text_of(towns(20_000)), "id,state,town\na,,\n"
    printed = report_on("a table of 20,000 places", *files, exit_code=0, timeout=LIMIT)
    assert printed == "1 form: 1 consistent, 0 to revisit\n", printed


forms_with_no_town()
totals_without_parts()
every_kind_of_blank()
many_other_blanks()
totals_that_no_parts_suit()
many_villages()
