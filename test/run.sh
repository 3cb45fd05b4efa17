#!/bin/sh
# Tests the output and exit codes of the built program, $PROGRAM. It runs in an empty folder.
set -eu

# Runs a command, saves what it prints in the files out and err, and checks its exit code.
expect_exit() {
  expected_code=$1
  shift
  code=0
  "$@" > out 2> err || code=$?
  if [ "$code" != "$expected_code" ]; then
    echo "$*: expected exit code $expected_code, but got $code: $(cat err)"
    exit 1
  fi
}

expect_text() {
  grep -qF -- "$2" "$1" || { echo "expected '$2' in $1, but got: $(cat "$1")"; exit 1; }
}

sample=$(dirname "$0")/../sample
cp "$sample/rules.txt" "$sample/forms.csv" .

expect_exit 1 "$PROGRAM" rules.txt forms.csv
expect_text out 'house 1/2 (line 3): ask again: age'
expect_text out '6 forms: 2 consistent, 4 to revisit'
cmp forms.csv "$sample/forms.csv"

mv out printed
expect_exit 1 "$PROGRAM" rules.txt forms.csv --out report.txt
cmp report.txt printed
tail -n 1 printed | cmp - out

expect_exit 2 "$PROGRAM" rules.txt /dev/stdin --out forms.csv < forms.csv
expect_text err 'this file has the forms'
cmp forms.csv "$sample/forms.csv"

expect_exit 2 sh -c 'cat forms.csv | "$PROGRAM" rules.txt /dev/stdin --out forms.csv'
expect_text err "forms.csv: the report can't be saved: this file isn't an earlier report"
cmp forms.csv "$sample/forms.csv"

mkfifo pipe
expect_exit 2 "$PROGRAM" rules.txt forms.csv --out pipe
expect_text err "pipe: the report can't be saved"

head -n 2 forms.csv > first.csv
expect_exit 0 "$PROGRAM" rules.txt first.csv

expect_exit 2 "$PROGRAM" rules.txt missing
expect_text err 'no such file or folder'

if [ -e /dev/full ]; then
  expect_exit 2 sh -c '"$PROGRAM" rules.txt forms.csv > /dev/full'
  expect_text err 'the report is incomplete'

  expect_exit 2 sh -c '"$PROGRAM" rules.txt forms.csv --out saved.txt > /dev/full'
  expect_text err 'the report is saved, but no summary was printed'
  cmp saved.txt printed
fi

expect_exit 0 "$PROGRAM" --help
expect_text out 'RULES FORMS'
