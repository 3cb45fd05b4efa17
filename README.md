# Check Before the Boat Leaves

`boatcheck` checks census forms against impossible combinations of answers, and names the fewest
questions to ask again while the team is still at the landing.

    $ stet build -o tmp/boatcheck
    $ tmp/boatcheck sample/rules.txt sample/forms.csv
    house 1/2 (line 3): ask again: age
      a child has never married: age = 4; marital status = married
      secondary school starts at 13: age = 4; schooling = secondary
      work is only recorded from 10: age = 4; work = fishing
    house 2/1 (line 5): ask again: sex
      only women give birth: sex = male; children born = 2
    house 3/1 (line 6): ask again: can read
      the rules together forbid: can read = no; work = teaching
    house 3/2 (line 7): ask again: marital status
      not one of the listed answers: marital status = maried
    6 forms: 2 consistent, 4 to revisit

Under each form are the answers that clash. House 3/1 left schooling blank, but no schooling suits a
teacher who can't read. Several sets of questions may be equally small, and only one is printed. So
if an answer is confirmed, ask about those that it clashes with, and check the form again.

It exits with 0 if every form is consistent, with 1 if there are questions to ask, and with 2 if a
file or a row couldn't be read or the report couldn't be written.

## The files
Both are UTF-8. **The rules** list each question's answers, and then the forbidden combinations:

    # A comment takes a whole line.
    question age: 0..120
    question marital status: single, married, widowed
    forbid a child has never married: age = 0..13; marital status != single

A form breaks a rule if it meets all of the rule's conditions, which are separated by semicolons.
A condition lists answers or ranges, separated by commas. A range includes both ends.

**The forms** are CSV, with commas, semicolons or tabs, and a header. The first column names the
form, each question needs a column with its name, and other columns are ignored. An empty cell is an
unanswered question, which could have any answer.

## Speed
On one core of a server, 50,000 forms of 320 questions under 480 rules take 3 seconds, and about as
much memory as their file, 55 MB. The search can take exponential time, though: forms of pure noise
that need over 30 changes under 3,000 tangled rules hadn't finished after 30 seconds. With
`--max 10`, a form that needs more than 10 questions is just flagged, and those took milliseconds.

## How far it's checked
**Proved**
- The program writes no file and runs no other program, so it can't alter the recorded answers.
- For every word and every layout of questions in it, the carry trick finds the same questions as a
  scan of one bit at a time. Packing the rules and joining the words are only tested.

**Checked on every form.** Before a form passes or gets its questions, the program fills in a whole
form, changing only the blanks and those questions, and checks it against the unpacked rules. It
panics if that fails. It's proved that this check is right and that the search can't skip it.

**Only tested**
- That no smaller set would do, that a blank is never blamed, and that the listed clashes are real.
  These are compared with a model that tries every form of small random questionnaires, and the sets
  also with large inputs whose answers are known.
- Reading the two files, and printing the report.

## The code
| In src/ | What it has |
|-|-|
| questionnaire.stet | Questions and rules, unpacked, and the check of each result |
| carry.stet, packed.stet | A bit for each answer, and rules that are tested a word at a time |
| completion.stet | Fills in the open questions, or finds the answers that conflict |
| cover.stet | The search for a smallest set that has a question from each conflict |
| checker.stet | Alternates those two until the set mends the form |
| rules_file.stet, forms_file.stet, report.stet, main.stet | Input and output |
