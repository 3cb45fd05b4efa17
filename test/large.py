#!/usr/bin/env python3
"""Runs the built program, $PROGRAM, on large inputs whose answers are known, and times it."""
import hashlib
import random
import re
import select
import subprocess
import time
from pathlib import Path

import census
from program import advice_in, listed_in, prepare, report_on

SAMPLE_RULES = (Path(__file__).parent.parent / "sample/rules.txt").read_text()
QUESTIONS = re.findall(r"^question (.*?):", SAMPLE_RULES, re.MULTILINE)

# People under the sample's rules. Those with mistakes have all their smallest sets, found by hand.
CONSISTENT = [
    "41,female,head,married,3,yes,primary,fishing",
    "9,female,child,,,,,",
    "67,male,parent,widowed,0,no,none,farming",
    ",,spouse,,2,,,teaching",
    ",,,,,,,",
]
MISTAKEN = {
    "4,male,spouse,married,0,yes,secondary,fishing": [{"age"}],
    "9,female,spouse,,0,yes,primary,none": [{"age"}, {"relation to head"}],
    "29,female,head,married,1,no,,teaching": [{"can read"}, {"work"}],
    "5,male,child,single,2,no,university,none": [{"children born", "schooling"}],
}


def check(title, rules, header, rows):
    forms = "\n".join([",".join(["id", *header]), *rows])
    return advice_in(report_on(title, "\n".join(rules), forms), len(rows))


def district():
    rules, forms, miskeyed = census.make()
    report = report_on("a district's census", rules, forms)

    # Each form was consistent until it was miskeyed.
    for form, asked in advice_in(report, len(miskeyed)).items():
        assert len(asked) <= miskeyed[int(form[1:])], (form, asked)

    # This is the report from before the program was tuned, so it also pins the choice among ties.
    assert hashlib.sha256(report.encode()).hexdigest().startswith("ac82612d13cecd0f")
    expect_saved(rules, forms, report)
    later_rounds(rules, forms, report)


def expect_saved(rules, forms, report):
    summary = report_on("  saved in a file", rules, forms, "--out", "report")
    assert Path("report").read_bytes() == report.encode()
    assert summary == report.splitlines(keepends=True)[-1]


def long_report(form_count=200_000):
    """The report is longer than the forms, so they're read whole."""
    forms = f"id,{','.join(QUESTIONS)}\n" + f"a,{next(iter(MISTAKEN))}\n" * form_count
    report = report_on(f"{form_count:,} forms to revisit", SAMPLE_RULES, forms)
    assert len(report) > len(forms) and report.count("ask again: age\n") == form_count
    expect_saved(SAMPLE_RULES, forms, report)


def later_rounds(rules, forms, first_report):
    """Every answer that's asked again turns out to have been right."""
    header, *lines = forms.splitlines()
    names, rows = header.split(","), {line.split(",", 1)[0]: line for line in lines}
    flagged = listed_in(first_report, "ask again")
    confirmed = {form: set() for form in flagged}
    asked = {}
    for title in ["nothing confirmed", "a second round", "a third round"]:
        for form, questions in asked.items():
            confirmed[form] |= questions
        noted = [row + "," + "; ".join(confirmed.get(form, [])) for form, row in rows.items()]
        report = report_on(title, rules, "\n".join([f"{header},ok", *noted]), "--confirmed", "ok")
        assert asked or report == first_report

        asked, referred = listed_in(report, "ask again"), listed_in(report, "refer")
        assert asked.keys() | referred.keys() == flagged.keys()
        assert not any(questions & confirmed[form] for form, questions in asked.items())
        assert all(questions <= confirmed[form] for form, questions in referred.items())

        erased = [header]
        for form in flagged:
            changed = asked.get(form, set()) | referred.get(form, set())
            cells = zip(names, rows[form].split(","))
            erased.append(",".join("" if name in changed else cell for name, cell in cells))
        report_on("  without what it lists", rules, "\n".join(erased), exit_code=0)


def confirmed_household(people=1_000):
    """Each person's clash can be settled in two ways, and the better also suits the river."""
    questions, rules, confirmed = ["river"], [], []
    for at in range(people):
        questions += [f"a{at}", f"b{at}", f"c{at}"]
        confirmed += [f"a{at}", f"b{at}"]
        for pair in [(f"a{at}", f"b{at}"), (f"b{at}", f"c{at}"), (f"a{at}", "river")]:
            rules.append("forbid it: {} = yes; {} = yes".format(*pair))

    rules = "\n".join([f"question {name}: no, yes" for name in questions] + rules)
    forms = f"id,{','.join(questions)},ok\nh,{'yes,' * len(questions)}{';'.join(confirmed)}\n"
    report = report_on(f"{people:,} answers to refer", rules, forms, "--confirmed", "ok")
    assert listed_in(report, "ask again") == {"h": {"river"}}
    assert listed_in(report, "refer") == {"h": {f"b{at}" for at in range(people)}}


def households(form_count=50_000, people=40):
    name = re.compile(rf"\b({'|'.join(QUESTIONS)})(?=:| !?=)")
    rules = [name.sub(rf"\1 {person}", SAMPLE_RULES) for person in range(people)]
    header = [f"{question} {person}" for person in range(people) for question in QUESTIONS]

    # Everyone in the first household has a mistake, and elsewhere one person in a hundred does.
    rng = random.Random(1)
    mistaken = list(MISTAKEN)
    forms = [
        [rng.choice(mistaken if rng.random() < share else CONSISTENT) for _ in range(people)]
        for share in [1] + [0.01] * (form_count - 1)
    ]
    rows = [f"{at},{','.join(form)}" for at, form in enumerate(forms)]
    advice = check(f"{form_count:,} forms of {len(header)} questions", rules, header, rows)

    for at, form in enumerate(forms):
        asked = [set() for _ in form]
        for numbered in advice.get(str(at), []):
            question, person = numbered.rsplit(" ", 1)
            asked[int(person)].add(question)
        for answers, questions in zip(form, asked):
            assert questions in MISTAKEN.get(answers, [set()]), (at, answers, questions)


def long_chain(length=5_000):
    header = [f"q{at}" for at in range(length)]
    rules = [f"question {name}: no, yes" for name in header]
    rules += [f"forbid it: q{at} = yes; q{at + 1} = no" for at in range(length - 1)]
    blanks = "," * (length - 1)
    rows = [f"broken,yes{blanks}no", f"fine,no{blanks}yes", f"blank,{blanks}"]
    advice = check(f"a conflict through {length - 2:,} blanks", rules, header, rows)
    assert advice in [{"broken": {header[0]}}, {"broken": {header[-1]}}], advice


def longest_range():
    rules = [
        "question town: 0..99999",
        "question state: AM, PA",
        "question river: yes, no",
        "forbid it: state = AM; town != 99999",
        "forbid it: river = no; town = 1..99999",
    ]
    rows = ["a,99999,AM,yes", "b,,PA,no", "c,99998,AM,no", "d,5,,no"]
    advice = check("a question with 100,000 answers", rules, ["town", "state", "river"], rows)
    assert advice.keys() == {"c", "d"} and len(advice["c"]) == 2, advice
    assert advice["d"] in [{"town"}, {"river"}], advice


def odd_files():
    """The same forms get the same advice however they're written, and through a pipe."""
    rules, forms, _ = census.make(3_000)
    expected = report_on("3,000 forms of the census", rules, forms)
    assert report_on("  through a pipe", rules, forms, is_piped=True) == expected

    # Most pieces of this file start inside a note, on a line that looks like a row. With one more
    # separator, the note would be refused.
    header, *rows = forms.splitlines()
    note = f"\n{'x' * 2_000}\n{rows[12]}\n"
    noted = [f"{header},note"] + [f'{row},"{note}"' for row in rows]
    report = report_on("notes of several lines", rules, "\r\n".join(noted))
    assert report == re.sub(r"(?<=\(line )\d+", lambda line: str(4 * int(line[0]) - 6), expected)

    # These notes have whole rows in them.
    noted = [f"{header},note"] + [f'{row},"\n{rows[12]},\n{rows[12]},\n"' for row in rows]
    report = report_on("notes that may be forms", rules, "\r\n".join(noted), exit_code=2)
    assert report.splitlines() == [
        f"F{at:06} (line {4 * at + 2}): not checked: "
        f"quotes join lines {4 * at + 2} to {4 * at + 5}, which may be separate forms"
        for at in range(len(rows))
    ] + ["3,000 forms: 0 consistent, 0 to revisit, 3000 not checked"]


def slow_form(filler_count, *options):
    """A form that would take hours doesn't hold back the result for an earlier one."""
    seats = [f"q{at}" for at in range(16)]
    rules = ["question strict: no, yes"] + [f"question {seat}: 1..15" for seat in seats]
    for at, seat in enumerate(seats):
        for other in seats[:at]:
            rules += [f"forbid it: strict = yes; {seat} = {n}; {other} = {n}" for n in range(1, 16)]

    blanks = "," * len(seats)
    rows = [f"fine,no{blanks}"] * filler_count + [f"slip,maybe{blanks}", f"slow,yes{blanks}"]
    forms = "\n".join([",".join(["id", "strict", *seats]), *rows])
    command = prepare("\n".join(rules), forms, *options)
    start = time.monotonic()
    with subprocess.Popen(command, stdout=subprocess.PIPE) as run:
        try:
            assert select.select([run.stdout], [], [], 60)[0], "nothing was printed"
            line = run.stdout.readline().decode()
        finally:
            run.kill()

    print(f"a slip before a slow form, after {filler_count:,}: {time.monotonic() - start:.2f} s")
    assert line == f"slip (line {filler_count + 2}): ask again: strict\n", line


district()
long_report()
odd_files()
slow_form(0)
slow_form(50_000)
slow_form(0, "--patient")
slow_form(50_000, "--patient")
households()
confirmed_household()
long_chain()
longest_range()
