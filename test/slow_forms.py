#!/usr/bin/env python3
"""Runs the built program, $PROGRAM, on forms that would take minutes or years to check."""
import os
import subprocess
from itertools import combinations
from pathlib import Path

GIVEN_UP = "not checked: it takes too long, so try it with --patient"


def run(questions, rules, forms, *options, is_piped=False):
    """Returns the exit code and the report. `forms` has each form's answers, by its name."""
    lines = [f"question {name}: {answers}" for name, answers in questions.items()]
    Path("rules").write_text("\n".join(lines + [f"forbid it: {rule}" for rule in rules]))
    rows = [[name, *(form.get(each, "") for each in questions)] for name, form in forms.items()]
    text = "".join(",".join(map(str, row)) + "\n" for row in [["id", *questions], *rows])
    Path("forms").write_text(text)
    command = [os.environ["PROGRAM"], "rules", "/dev/stdin" if is_piped else "forms", *options]
    piped = text if is_piped else ""
    done = subprocess.run(command, input=piped, capture_output=True, text=True, timeout=60)
    assert done.stderr == "", done.stderr
    return done.returncode, done.stdout.splitlines()


def birth_orders():
    numbers = range(1, 13)
    orders = [f"o{at}" for at in numbers]
    rules = [f"{order} = {n}; born = 0..{n - 1}" for order in orders for n in numbers]
    rules += [f"{a} = {n}; {b} = {n}" for a, b in combinations(orders, 2) for n in numbers]
    return {"born": "0..12"} | dict.fromkeys(orders, "1..12"), rules


def mothers(**born):
    return {name: {"born": count} for name, count in born.items()}


def mother_of_eleven():
    forms = mothers(A=12, B=11, C=7, D=12)
    summary = "4 forms: 2 consistent, 1 to revisit, 1 not checked"
    advice = ["C (line 4): ask again: born", "  the rules together forbid: born = 7"]
    for is_piped in [False, True]:
        result = run(*birth_orders(), forms, is_piped=is_piped)
        assert result == (2, [f"B (line 3): {GIVEN_UP}", *advice, summary]), result

    result = run(*birth_orders(), forms, "--max", "0")
    flagged = "C (line 4): needs more than 0 questions asked again"
    assert result == (2, [f"B (line 3): {GIVEN_UP}", flagged, summary]), result

    result = run(*birth_orders(), mothers(E=8, F=12), "--patient", "--max", "1")
    advice = ["E (line 2): ask again: born", "  the rules together forbid: born = 8"]
    assert result == (1, [*advice, "2 forms: 1 consistent, 1 to revisit"]), result


mother_of_eleven()
