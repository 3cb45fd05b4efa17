# Check Before the Boat Leaves

`boatcheck` checks census forms against impossible combinations of answers, and names the fewest
questions to ask again while the team is still at the landing.

    $ stet build -o tmp/boatcheck
    $ tmp/boatcheck sample/rules.txt sample/forms.csv
    house 1/2 (line 3): ask again: age
      a child has never married: age = 4; marital status = married
      secondary school starts at 13: age = 4; schooling = secondary
      work is only recorded from 10: age = 4; work = fishing
    house 2/1 (line 5): ask again: sex
      only women give birth: sex = male; children born = 2
    house 3/1 (line 6): ask again: can read
      the rules together forbid: can read = no; work = teaching
    house 3/2 (line 7): ask again: marital status
      not one of the listed answers: marital status = maried
    6 forms: 2 consistent, 4 to revisit

Under each form are the answers that clash. House 3/1 left schooling blank, but no schooling suits a
teacher who can't read. Several sets of questions may be equally small, and only one is printed. So
if an answer is confirmed, ask about those that it clashes with, and check the form again.

It exits with 0 if every form is consistent, with 1 if there are questions to ask, and with 2 if a
file or a row couldn't be read or the report couldn't be written.

## The files
Both are UTF-8. **The rules** list each question's answers, and then the forbidden combinations:

    # A comment takes a whole line.
    question age: 0..120
    question marital status: single, married, widowed
    forbid a child has never married: age = 0..13; marital status != single

A form breaks a rule if it meets all of the rule's conditions, which are separated by semicolons.
A condition lists answers or ranges, separated by commas. A range includes both ends.

**The forms** are CSV, with commas, semicolons or tabs, and a header. The first column names the
form, each question needs a column with its name, and other columns are ignored. An empty cell is an
unanswered question, which could have any answer.

## Speed
A district's census of 100,000 forms, with 246 questions under 1,410 rules, is a file of 63 MB. On a
server's four cores it takes about 50 ms and 7 MB, and on one of them 130 ms. It hasn't been timed
on an old laptop. `python3 test/census.py FOLDER` makes those files.

Quoting every cell makes that about 5 times slower, and cells that all need their spaces and accents
tidied about 12 times. The forms are read whole, and take at least their own size in memory, if they
come through a pipe, can't all be read, have a slow form, or get a report longer than they are.

The search can take exponential time, though, on a form of pure noise under thousands of tangled
rules. With `--max 10`, a form that needs more than 10 questions is just flagged, which takes
milliseconds.

## How far it's checked
**Proved**
- The program writes no file and runs no other program, so it can't alter the recorded answers.
- For every word and every layout of questions in it, the carry trick finds the same questions as a
  scan of one bit at a time. Packing the rules, joining the words, and choosing which rules to test
  are only tested.

**Only tested**
- That a form that passes can be completed, that the suggested questions admit a consistent form,
  that no smaller set would do, that a blank is never blamed, and that the listed clashes are real.
  These are compared with a model that tries every form of small random questionnaires, and the sets
  also with large inputs whose answers are known. The program doesn't check them as it runs.
- That the report is the same, byte for byte, as that of the plain version in src/plain/, on random
  files and on the census. The plain version fills in each whole form, and checks that against the
  unpacked rules.
- Reading the two files, dividing the work among cores, and printing the report.

## The code
| In src/ | What it has |
|-|-|
| questionnaire.stet, rules_file.stet | Questions and rules, unpacked, and the file that they come from |
| carry.stet, packed.stet | A bit for each answer, and rules that are tested a word at a time |
| form.stet, sieve.stet | A form, and the few rules that its answers leave to be tested |
| tails.stet, stand_ins.stet | Two ways to set aside the places that a household leaves blank |
| completion.stet | Fills in the open questions, or finds the answers that conflict |
| cover.stet | The search for a smallest set that has a question from each conflict |
| checker.stet, effort.stet | Alternates those two searches until the set mends the form |
| answer_tables.stet, cells.stet | Splits a row, and looks up its answers in vectors |
| source.stet, layout.stet, forms_file.stet | The bytes, the header and the rows of the forms |
| survey.stet, report.stet, main.stet | Checks the file in pieces on every core, and prints the report |
| plain/ | The program before it was tuned, for the tests |
