# Check Before the Boat Leaves

A census team on Brazil's rivers can't easily go back to fix a form that contradicts itself.
`boatcheck` checks the forms against a list of impossible combinations of answers, such as a married
child, while the team is still at the landing. For each form that's wrong, it names the fewest
questions to ask again. It never alters the recorded answers.

## A first run
Build the program with Stet, from this folder:

    stet build -o tmp/boatcheck

Then give it a file of rules and a file of forms. There's one of each in sample/:

    $ tmp/boatcheck sample/rules.txt sample/forms.csv
    house 1/2 (line 3): ask again: age
      a child has never married: age = 4; marital status = married
      secondary school starts at 13: age = 4; schooling = secondary
      work is only recorded from 10: age = 4; work = fishing
    house 2/1 (line 5): ask again: sex
      only women give birth: sex = male; children born = 2
    house 3/1 (line 6): ask again: can read
      the rules together forbid: can read = no; work = teaching
    house 3/2 (line 7): ask again: marital status
      not one of the listed answers: marital status = maried
    6 forms: 2 consistent, 4 to revisit

Each form that needs another visit gets a line with the questions to ask, and under that are the
answers that clash. House 3/1 left schooling blank, but no schooling suits a teacher who can't read.
Consistent forms are only counted, in the summary on the last line. Compare that count with the
number of forms that you collected, and read [Limits](#limits) before you rely on it.

## The two files
Both files have to be saved as UTF-8.

**The rules** list each question's answers, and then the combinations that are forbidden:

    # A comment takes a whole line.
    question age: 0..120
    question marital status: single, married, widowed
    forbid a child has never married: age = 0..13; marital status != single

Each `forbid` line is one rule, with a name and then its conditions, which are separated by
semicolons. A form breaks the rule if it meets all of them. A condition lists answers or ranges,
separated by commas. With `=` it's met by any of those, and with `!=` by any other answer.

A range includes both of its ends, and in a condition it only names the answers that are numbers.
Two things that could be misread are refused:
- A comma in a list of answers can't have a digit directly on both sides. Write `1500` for `1,500`,
  and `1, 2, 3` for `1,2,3`.
- If an answer such as `<1` or `65+` has a run of digits that lies in a range, the same condition
  has to list that answer too. So under `question age: <1, 1..64, 65+`, write `age = <1, 1..13`,
  while `age = 14..64` is fine.

**The forms** are a CSV file with a header, and then a row for each form:

    person,age,marital status,village
    Ana,41,married,Coari
    Rui,9,,Coari

The cells may be separated by commas, semicolons, tabs or bars. The first column names the form,
each question needs just one column with its name, and other columns are ignored. An empty cell is
an unanswered question, which could have any answer. An answer that its question doesn't list is
asked again.

Names and answers are compared exactly, apart from the spaces around them and how an accent is
encoded. So `Sim` isn't `sim`, and `07` isn't `7`.

## Options and exit codes
    boatcheck RULES FORMS [--out FILE] [--confirmed COLUMN] [--max N] [--patient]

The options can be used in any combination.

| Option | What it does |
|-|-|
| `--out FILE` | It saves the report in FILE, and prints only the summary. |
| `--confirmed COLUMN` | It keeps the answers to the questions that COLUMN lists, in a second round. |
| `--max N` | It just flags a form that needs more than N questions asked again, which is often quicker than naming them. |
| `--patient` | It never gives up on a slow form, however long that takes. |
| `--help` | It lists these options. |

| Exit code | What it means |
|-|-|
| 0 | Every form is consistent. |
| 1 | Every form was checked, and there are questions to ask or answers to refer. |
| 2 | An option was wrong, a file couldn't be read, a row wasn't checked, or the report couldn't be written. |

### Saving the report
`--out FILE` saves the whole report, just as it would have been printed, and then prints only its
summary. The exit code is the same.

    $ tmp/boatcheck sample/rules.txt sample/forms.csv --out tmp/report.txt
    6 forms: 2 consistent, 4 to revisit

An existing FILE is only replaced if it's empty, or is an earlier report, whose last line is a
summary. Any other file is left as it was, and so is one that can't be read:

    boatcheck: first.csv: the report can't be saved: this file isn't an earlier report

The forms and the rules that are being checked are always refused. So is a file whose header has a
column for each question, even if a report has been added to its end.

FILE is replaced all at once, when the check has ended. If the check stops with an error, you see
only the error, and FILE is left as it was, so it may still hold the last round's list. If the
report can't be saved, as when FILE's folder is missing, the error names FILE, there's no summary,
and the exit code is 2.

### A second round
Once you have asked again, correct the answers that were wrong. List the questions whose answers
were right in a column of their own, with semicolons between them, and name that column with
`--confirmed`. Here house 2/1 has `sex; children born` in it, and house 3/1 has `can read`:

    $ tmp/boatcheck sample/rules.txt sample/second_round.csv --confirmed confirmed
    house 2/1 (line 5): refer: sex
      only women give birth: sex = male (confirmed); children born = 2 (confirmed)
    house 3/1 (line 6): ask again: work
      the rules together forbid: can read = no (confirmed); work = teaching
    6 forms: 4 consistent, 1 to revisit, 1 to refer

A confirmed answer is never asked again. You get the fewest other questions that would mend the
form, even if that's more. If none would, because confirmed answers clash or one isn't listed, as
few as possible are *referred* to the supervisor. A form can have both lines, and then counts as one
to revisit. `--max N` counts only the questions to ask again.

A form that confirms something that isn't a question is not checked. If the file's own separator is
a semicolon, a list of several questions needs quotes, which a spreadsheet adds by itself.

### Slow forms
A rare form could take hours to check. So each form gets the same allowance of work, which is worth
one or two seconds of one of a server's cores, and a form that uses it up is given up:

    B (line 3): not checked: it takes too long, so try it with --patient

Work is counted, and not timed, so the machine, its load and the other forms make no difference.
`--patient` lifts the allowance, and the forms after a slow one then wait for as long as it takes.

## Speed
A district's census of 100,000 forms, with 246 questions under 1,410 rules, is a file of 63 MB. On a
server's four cores it takes about 50 ms and 7 MB, and on one of them 130 ms. It hasn't been timed
on an old laptop. `python3 test/census.py FOLDER` makes those files.

A second round of that census takes about a tenth longer. With every answer on every form confirmed,
it takes about twice as long as the same file does without `--confirmed`.

Quoting every cell makes the census about 5 times slower, and cells that all need their spaces and
accents tidied about 12 times. Saving its report with `--out` takes a few milliseconds longer.

A lookup table or a sum can have one rule for each of its rows. A table of 5,570 towns loads in a
tenth of a second, and one of 20,000 in two seconds and 850 MB. Under those 5,570 rules, or the
9,801 of a sum of hours, a form with blanks in the table takes about a tenth of a millisecond. So
100,000 forms take about a second if a fifth give only their total. A form that's only wrong because
nothing would fit two such blanks takes up to 10 ms.

## Limits
### Mistakes that get no warning
- Nothing warns of rules with no `forbid` line. If the file is cut short after its questions, a
  married child passes.
- Nothing warns of two forms with one name. Both are counted, so a form that was entered twice can
  make up for a lost one in the summary.
- Nothing warns of rows of empty cells, such as a spreadsheet's `,,`. They count as consistent
  forms, so they can make up for lost ones too.
- Nothing warns of a file with a header but no forms. It gets `0 forms` and exit code 0.
- A last row with no line break is trusted, so a file that was cut short can pass. If only its last
  cell was lost, even the count is right.
- An answer that isn't a number is left out of a range in silence if it has no run of digits in that
  range. So `0..13` leaves out `infant`, and `70..120` leaves out `65+`.

### Ditto marks
A quoted cell may run over several lines, but two ditto marks (`"`) look just the same. So a row of
several lines isn't checked if it has at least twice the separators that one form needs, counting
those inside quotes. A real note of several lines with that many separators is refused too.

    2 (line 3): not checked: quotes join lines 3 to 4, which may be separate forms

That's only sure to catch marks that join two or more full rows, under a header of one line. A full
row that's joined to a short one can vanish. These two pass as one consistent form:

    id,age,married,village,river
    a,40,yes,"
    b,4,yes,",Purus

The header is held to the same count, and if it's caught, nothing is checked. But that goes by the
header's own number of cells, which grows if a ditto mark in the header is closed by one in an
earlier column of a form. Such a header can pass, with that form inside it:

    id,age,married,village,"
    a,4,yes,",Purus

Here you get `0 forms` and exit code 0. More ditto marks under such a header can hide more forms,
even in full rows, and only the summary's count shows that any were lost.

### The report and its file
- Several sets of questions may be equally small, and only one of them is printed.
- `--out` can destroy forms in one case. Forms that have had a report added to their end are still
  replaced if their header is for other questions, or can't be read.
- A crash during the save can leave a hidden file beside FILE, which the next save removes. On a
  disk with no journal, such as a FAT memory stick, a power cut at that moment can lose FILE
  altogether.

### Time
A form can take exponential time, and three kinds of slow form are known:
- Pure noise, under thousands of tangled rules. With `--max 10`, a form that needs more than 10
  questions is just flagged, which is usually much quicker. That helps less if many of its answers
  are confirmed, since the fewest to refer have to be found first.
- Hundreds of clashes that are linked in one chain, especially if many of the answers are confirmed.
- Many blanks that must all differ, with too few answers to go round. With `--patient`, twelve blank
  birth orders for a mother of eleven take about five minutes. `--max` doesn't help with these.

Loading the rules has no allowance. It has to find a form that keeps them all, so very tangled rules
can take any time before the first form is checked.

### Memory
- The forms are read whole, and take at least their own size in memory, if they come through a pipe,
  can't all be read, have a slow form, or get a report longer than they are.
- With `--out`, the whole report is kept in memory until it's saved. Five million mistaken forms,
  whose report is 1.1 GB, take 4 s and 1.4 GB.
- One range in a question stands for at most 100,000 answers, so that a slip can't fill the memory.
- Each condition takes up to two bytes for each of its question's answers while the rules are
  loaded. So 5,570 rules about a question with 100,000 answers take over a gigabyte.

## What's proved, and what's only tested
Stet's prover has shown that what's called proved here holds for every input. What's only tested has
been tried on examples and on random inputs. `stet prove --thorough` runs the proofs, and
`stet test --thorough --scripts` runs the tests.

**These things are proved of each form that's checked,** under any rules:
- It passes if it can be completed without breaking a rule, and only then.
- Some answers to the asked and referred questions, and to the blanks, make the whole form
  consistent, with every other recorded answer kept.
- No fewer answers could be referred, and with that many referred, no fewer could be asked.
- `--max N` only flags it if, with the fewest answers referred, it needs more than N questions.
- A confirmed question is never asked again, and only a confirmed answer is referred.
- A blank is never asked again or referred.
- The answers and confirmations that are checked are the ones in its row's cells. An answer is only
  taken as unlisted if its question doesn't offer it.

Those proofs start from the parsed rules and one row's cells, and end at the lists of questions to
ask and refer. The steps before and after are only tested, and so is whether a form gets checked at
all. Ditto marks can lose one without warning, as [Limits](#limits) shows.

**These are proved too:**
- A form that's given up counts as not checked. A row that's reported as not checked is never
  counted as consistent.
- Rules that allow no form are refused, and no others are refused for that reason. So a form that's
  all blank is never one to revisit.
- The program runs no other program, and writes no file without `--out`. With it, a file is only
  saved once the check has ended without an error, and the system has said that it's neither the
  forms nor the rules that were named on the command line. It also has to have passed the test for
  an earlier report, though that test itself isn't proved.
- With `--out`, none of the report is printed, not even the summary, until the save has succeeded.
- The carry trick, which tests a word's questions all at once, always finds the same ones as a scan
  of one bit at a time.

The claims about files and printing are in src/main.stet, and the carry trick's is in
src/carry.stet. The others are on `Job.new`, `Checker.advise`, `Reader.next_row` and
`Job.check_row`, in the words of src/mended.stet and src/reading.stet.

**The search that fills in blanks is checked as it runs,** and isn't proved. The proofs above hold
because proved code checks what it finds, and stops the program with exit code 101 unless all of
these are true:
- The answers with which it fills in a form keep the rules.
- Filling in a table's or a sum's blanks has changed no recorded answer.
- Each conflict that it finds is among the form's recorded answers.
- The answers that it finds for a household's unused places, as the rules are loaded, keep their
  rules.

**These things are only tested:**
- Every form gets a result. The searches end, and neither those checks nor anything else stops the
  program.
- A form that isn't given up gets just the result that `--patient` gives it, `--patient` gives up on
  none, and the other forms have no say in which are given up.
- Ordinary forms aren't given up, and slow ones are. What the allowance is worth in seconds is only
  measured, by `PROGRAM=… test/slow_forms.py --timed` in an empty folder.
- Lookup tables and sums are quick, with or without blanks. `test/tables.py --timed`, run in the
  same way, holds them to their limits in seconds.
- A row is only refused for its number of cells, for joined lines or for confirming something that
  isn't a question when it should be.
- An empty cell of confirmations, a confirmed blank, and a list's order and repeats change nothing,
  and `--max` has no say in which of several sets is printed.
- The clashes that are listed under a form are real, and no broken rule is left out.
- The options, the rules file, the header and the separator are read correctly, and the column that
  `--confirmed` names is found. A range or a comma that could be misread is refused.
- Each row's start is found, its line is counted correctly, and joined lines are noticed.
- A row that has a quote or no line break is split correctly, which the csv library does, and just
  the spaces around an answer or a confirmed question are removed.
- The rows are divided among cores so that each is checked once, the results are added up and
  printed correctly, and the exit code is right.
- A saved report is exactly the one that would have been printed, with the same exit code.
- An empty file or an earlier report is told from any other file, apart from the case under Limits.
- No crash, power cut, failing disk or second run leaves FILE with a part of a report, and the forms
  are recognized under another name or through a link. Stet's library does both.

The tests compare the program with a model that tries every form of small random questionnaires, and
with large inputs whose answers are known. They also compare the report, byte for byte, with that of
the plain version in src/plain/, on random files and on the census. That version reads the files by
the same rules, so it can't show that one of those is wrong.

## The code
Start at main.stet, and follow one row through survey.stet, pieces.stet, job.stet and checker.stet.

| In src/ | What it has |
|-|-|
| main.stet | The options, and saving the report |
| survey.stet, pieces.stet | Checks the file in pieces on every core, and puts them in order |
| job.stet | One check's rules and options, and each row's verdict |
| report.stet, output.stet | Words the report, and prints or holds it |
| earlier_report.stet | Which files a report may replace |
| questionnaire.stet, rules_file.stet | Questions and rules, unpacked, and the file that they come from |
| numbers.stet | Which answers are numbers, and which of those a range takes in |
| source.stet, layout.stet, forms_file.stet | The bytes, the header and the rows of the forms |
| answer_tables.stet, cells.stet | Splits a row, and looks up its answers in vectors |
| confirmations.stet | The column that lists a form's confirmed questions |
| entry.stet, mended.stet, reading.stet | What it means to mend a form, and to read one from a row |
| groups.stet, coded.stet | The groups of answers that share a bit, and why that changes no result |
| carry.stet, packed.stet | A bit for each answer, and rules that are tested a word at a time |
| form.stet, sieve.stet | A form, and its doubts: the few rules that its answers leave to be tested |
| draft.stet | A copy of a form, whose blanks are filled in a step at a time |
| tails.stet, stand_ins.stet | Two ways to set aside the places that a household leaves blank |
| fitting.stet, sieve_blanks.stet | A quick way to fill in the blanks of a lookup table or a sum |
| completion.stet, escapes.stet | The search that fills in the open questions, or finds the answers that conflict |
| cover.stet, sets.stet, bits.stet | The search for a cheapest set that has a question from each conflict |
| checker.stet | Alternates those two searches until the set mends the form |
| cost.stet | Ranks sets by how many answers they refer, and then by how many they ask |
| effort.stet | Counts the work of a form or a piece against its budget |
| proofs/, ranks.stet, splits.stet | Lemmas for the proofs |
| main.tests, end_to_end/ | Tests of the whole command, by topic |
| model.tests | The model, which tries every form |
| plain/ | A second, untuned version for the tests. The top of its command.tests lists what it shares with the program |
| sample*.tests, rig.tests | Random inputs, and the setup that tests of the checker's parts share |

The scripts in test/ run the built program. Those in Python do so through test/program.py.
