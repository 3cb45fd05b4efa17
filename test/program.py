"""Runs the built program, $PROGRAM, for the scripts in this folder, and reads its reports."""
import os
import re
import subprocess
import time
from pathlib import Path


def text_of(lines):
    return "".join(f"{line}\n" for line in lines)


def prepare(rules, forms, *options, is_piped=False):
    """Writes the two files in the working folder, and returns the command that checks them."""
    Path("rules").write_text(rules, encoding="utf-8")
    Path("forms").write_text(forms, encoding="utf-8")
    return [os.environ["PROGRAM"], "rules", "/dev/stdin" if is_piped else "forms", *options]


def report_on(title, rules, forms, *options, exit_code=1, timeout=None, is_piped=False):
    """Returns what the program prints, and shows how long it took. It mustn't print an error."""
    command = prepare(rules, forms, *options, is_piped=is_piped)
    piped = forms.encode() if is_piped else b""
    start = time.monotonic()
    done = subprocess.run(command, input=piped, capture_output=True, timeout=timeout)
    print(f"{title}: {time.monotonic() - start:.2f} s")

    assert (done.returncode, done.stderr) == (exit_code, b""), (title, done.returncode, done.stderr)
    return done.stdout.decode()


def listed_in(report, label):
    """Returns the set of questions for each form that has a line with this label."""
    found = re.findall(rf"^(\S+) \(line \d+\): {label}: (.*)$", report, re.MULTILINE)
    return {form: set(names.split("; ")) for form, names in found}


def advice_in(report, form_count):
    """The same for a first round, whose summary has to count every other form as consistent."""
    asked = listed_in(report, "ask again")
    assert report.count("): ask again: ") == len(asked), "a form is listed twice"
    summary = f" {form_count - len(asked)} consistent, {len(asked)} to revisit\n"
    assert report.endswith(summary), report.splitlines()[-1:]
    return asked
