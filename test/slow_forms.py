#!/usr/bin/env python3
"""Runs the built program, $PROGRAM, on forms that would take minutes or years to check.

With --timed, it also checks that each kind is given up after about the same time. That needs a
program from `stet build`, since the quick build of `stet test` slows some loops more than others.
"""
import os
import random
import sys
from itertools import combinations
from statistics import median

from program import report_on, text_of

GIVEN_UP = "not checked: it takes too long, so try it with --patient"
LIMIT = 60  # Seconds for each run, in case a form isn't given up.


def files_for(questions, rules, forms):
    """Returns the text of the two files. `forms` has each form's answers, by its name."""
    lines = [f"question {name}: {answers}" for name, answers in questions.items()]
    lines += [f"forbid it: {rule}" for rule in rules]
    has_confirmed = any("confirmed" in form for form in forms.values())
    columns = [*questions, "confirmed"] if has_confirmed else list(questions)
    rows = [[name, *(form.get(each, "") for each in columns)] for name, form in forms.items()]
    return "\n".join(lines), text_of(",".join(map(str, row)) for row in [["id", *columns], *rows])


def birth_orders():
    numbers = range(1, 13)
    orders = [f"o{at}" for at in numbers]
    rules = [f"{order} = {n}; born = 0..{n - 1}" for order in orders for n in numbers]
    rules += [f"{a} = {n}; {b} = {n}" for a, b in combinations(orders, 2) for n in numbers]
    return {"born": "0..12"} | dict.fromkeys(orders, "1..12"), rules


def mothers(**born):
    return files_for(*birth_orders(), {name: {"born": count} for name, count in born.items()})


def mother_of_eleven():
    files = mothers(A=12, B=11, C=7, D=12)
    summary = "4 forms: 2 consistent, 1 to revisit, 1 not checked"
    advice = ["C (line 4): ask again: born", "  the rules together forbid: born = 7"]
    for title, is_piped in [("a mother of eleven", False), ("  through a pipe", True)]:
        printed = report_on(title, *files, exit_code=2, timeout=LIMIT, is_piped=is_piped)
        assert printed == text_of([f"B (line 3): {GIVEN_UP}", *advice, summary]), printed

    printed = report_on("  with --max 0", *files, "--max", "0", exit_code=2, timeout=LIMIT)
    flagged = "C (line 4): needs more than 0 questions asked again"
    assert printed == text_of([f"B (line 3): {GIVEN_UP}", flagged, summary]), printed

    files = mothers(E=8, F=12)
    printed = report_on("a mother of eight", *files, "--patient", "--max", "1", timeout=LIMIT)
    advice = ["E (line 2): ask again: born", "  the rules together forbid: born = 8"]
    assert printed == text_of([*advice, "2 forms: 1 consistent, 1 to revisit"]), printed


# Each kind of slow form returns its questions, its rules and the form.
def all_different(count, unusable=0):
    """There's one answer too few to go round, and maybe many more that are always forbidden."""
    seats = [f"s{at}" for at in range(count)]
    pairs = list(combinations(seats, 2))
    rules = [f"strict = 1; {a} = {n}; {b} = {n}" for a, b in pairs for n in range(1, count)]
    rules += [f"{seat} = {count + n}" for seat in seats for n in range(unusable)]
    questions = {"strict": "0..1"} | dict.fromkeys(seats, f"1..{count - 1 + unusable}")
    return questions, rules, {"strict": 1}


def noise(count, answers, rule_count, blank_share=0):
    rng = random.Random(1)
    names, rules = [f"q{at}" for at in range(count)], []
    while len(rules) < rule_count:
        rule = {name: rng.randrange(answers) for name in rng.sample(names, rng.choice([2, 3]))}
        if any(rule.values()):
            rules.append("; ".join(f"{name} = {answer}" for name, answer in rule.items()))
    form = {name: rng.randrange(answers) for name in names if rng.random() >= blank_share}
    return dict.fromkeys(names, f"0..{answers - 1}"), rules, form


def every_rule_broken(count, rule_size, rule_count):
    rng = random.Random(1)
    names = [f"q{at}" for at in range(count)]
    chosen = [rng.sample(names, rule_size) for _ in range(rule_count)]
    rules = ["; ".join(f"{name} = 1" for name in rule) for rule in chosen]
    return dict.fromkeys(names, "0..1"), rules, dict.fromkeys(names, 1)


def half_confirmed(questions, rules, form):
    return questions, rules, form | {"confirmed": ";".join(list(questions)[::2])}


def every_kind():
    kinds = {
        "blanks that must differ": all_different(16),
        "the same, with 2,000 answers each": all_different(14, unusable=2_000),
        "noise": noise(100, 4, 3_000),
        "noise with blanks": noise(300, 4, 6_000, blank_share=0.3),
        "noise in 20,000 questions": noise(20_000, 3, 100_000),
        "1,500 clashing pairs": every_rule_broken(200, 2, 1_500),
        "3,000 clashes of 60 answers": every_rule_broken(400, 60, 3_000),
        "the pairs, half confirmed": half_confirmed(*every_rule_broken(200, 2, 1_500)),
    }
    seconds = {}
    for title, (questions, rules, form) in kinds.items():
        first = next(iter(questions))
        slip = dict.fromkeys(form, 0) | {first: "?", "confirmed": ""}
        options = ["--confirmed", "confirmed"] if "confirmed" in form else []
        files = files_for(questions, rules, {"slow": form, "slip": slip})
        start = os.times().children_user
        printed = report_on(title, *files, *options, exit_code=2, timeout=LIMIT)
        seconds[title] = os.times().children_user - start
        report = [
            f"slow (line 2): {GIVEN_UP}",
            f"slip (line 3): ask again: {first}",
            f"  not one of the listed answers: {first} = ?",
            "2 forms: 0 consistent, 1 to revisit, 1 not checked",
        ]
        assert printed == text_of(report), (title, printed)

    # Work that isn't counted, or is counted too dearly, makes one kind stand out.
    if "--timed" in sys.argv:
        usual = median(seconds.values())
        assert all(usual / 2.5 < each < usual * 2.5 for each in seconds.values()), seconds


def large_file():
    """Forms that are slow together, but not alone, all get their results."""
    born = [12] * 40_000
    born[20_000:20_000] = [11] + [8] * 5
    filled = {"born": 12} | {f"o{at}": at for at in range(1, 13)}
    forms = {f"m{at}": filled if n == 12 else {"born": n} for at, n in enumerate(born)}
    report = [f"m20000 (line 20002): {GIVEN_UP}"]
    for at in range(20_001, 20_006):
        report.append(f"m{at} (line {at + 2}): ask again: born")
        report.append("  the rules together forbid: born = 8")
    report.append("40,006 forms: 40000 consistent, 5 to revisit, 1 not checked")
    files = files_for(*birth_orders(), forms)
    printed = report_on("slow forms in a large file", *files, exit_code=2, timeout=LIMIT)
    assert printed == text_of(report), printed


def patience():
    printed = report_on("a mother of nine", *mothers(G=9), exit_code=2, timeout=LIMIT)
    assert printed.startswith(f"G (line 2): {GIVEN_UP}\n"), printed
    printed = report_on("  with --patient", *mothers(G=9), "--patient", timeout=LIMIT)
    assert printed.startswith("G (line 2): ask again: born\n"), printed


every_kind()
mother_of_eleven()
large_file()
patience()
