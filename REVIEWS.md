# Reviews
Each is as it was written. The five bugs here have since been fixed, or accepted by the owner as
limits, and README.md says what holds today.

## 2027-01-08, at b6c7cd8
There are two bugs, and in both, ditto marks lose a form. I found none in `--out` or in the search.

### Bugs
Both use these rules:

    question age: 0..120
    question married: yes, no
    forbid child: age = 0..13; married = yes

**1. A full row vanishes between two ditto marks, if the row above it is short of a cell.**

    id,age,married,village,river
    z,30,no,Coari,Purus
    a,40,yes,"
    b,4,yes,",Purus

- Right: exit code 2, and a message that lines 3 to 4 weren't checked, by rules 5 and 6 of NOTES.md.
  Row a is short, and b is a full row with a married four-year-old.
- Seen: `2 forms: 2 consistent, 0 to revisit`, and exit code 0.

With `Coari` for the marks, both rows are reported. A short second row is lost too:
`a,40,yes,Coari,"` and then `b,4,yes,"` pass as one form. The program keeps to the owner's count of
separators here, but breaks the same ticket's "must hold", so one of the two has to change.

**2. Rows under a header that has taken in a form aren't always reported.**

    id,age,married,village,"
    a,4,yes,",Purus
    b,40,yes,Coari,"
    c,4,yes,",Purus

- Right: exit code 2, with lines 3 to 4 not checked. The owner accepts losing a, but README.md says
  that any rows under such a header are reported, and rule 6 covers c.
- Seen: `1 form: 1 consistent, 0 to revisit`, and exit code 0. Two married children are lost.

### Known gaps, for the owner to decide
README.md or NOTES.md names each of these, and I saw each happen.
- **Should `--out` refuse a file that isn't an earlier report?** It can destroy recorded answers.
  `iconv -f latin1 -t utf8 f.csv | boatcheck rules.txt /dev/stdin --out f.csv` replaces f.csv with
  its report. With a.csv and b.csv, `boatcheck rules.txt --out *.csv` replaces a.csv. Neither warns.
- **Should a range warn of answers such as `<1` and `65+`, which it leaves out?** With
  `question age: <1, 1..64, 65+` and the rule above, a married baby passes with exit code 0. And
  `age != 60..120` is met by `65+`. Only NOTES.md says so.
- **Is the count enough to show a lost form?** A file that's cut from `a,4,yes` to `a,4,` passes
  with the right count. A spreadsheet's empty rows (`,,`) count as consistent forms, and could make
  up for lost ones. A file with `0 forms` exits with 0.
- **Should loading the rules give up, or say that it's slow?** Take `birth_orders` from
  test/slow_forms.py, put `question sex: female, male` after `born`, and forbid
  `sex = male; born != 0`. One consistent form then takes 168 s, in silence. With `sex` before
  `born`, it takes 3 ms.

### Tried, with nothing found
- 83,000 random questionnaires against a brute-force model of my own: sets, referrals, `--max`,
  clashes, line numbers and counts, with every separator, quotes, accents and notes of several
  lines. 2,000 of the files were 2 MB. Each saved report was the printed one, byte for byte.
- 85,000 damaged rules and forms files, with no panic. Another 9,000, damaged where a large file is
  divided among cores, got the same result from a file as from a pipe.
- `--out` with links, other paths to the forms, folders, devices, odd names, a limit on file size, a
  late error, eight runs at once, 600 signals at random moments, and five million mistaken forms.
- Forms that were replaced or cut during a run, two files joined, lone CRs, stray byte-order marks,
  the report piped back in, and a question with 200,000 answers.
- Households full of noise, of heads, or of ages out of order. Only the extremes were given up: 80
  heads in one household, and 30 ages in reverse.

I couldn't try a power cut, or the refusal of a read-only FILE: I ran as root, who can replace one.

### What's called proved
`stet prove` still passed with these slips in a scratch copy, so README.md needs to say less:
- Any row of over 50 bytes is reported as joined, and so isn't checked.
- Trimming a cell also drops a minus sign. The claims use the same `trimmed` as the code.
- `--patient` turns off `--confirmed`.
- The exit code is 0 where it should be 1.

It refused two slips that printed the report before it was saved.

## 2027-01-08, a second review, at 63dd235
I looked at large questionnaires, lookup tables, sums and the command line. There are three new
bugs, and in each, ordinary rules take minutes. I found no wrong set. The two bugs above are still
open.

### Bugs
**1. Under a table of Brazil's towns, a form that leaves the place blank isn't checked.** Take the
three lines of rules above, and add one rule for each town, which gives its state:

    awk -v n=5570 'BEGIN { print "question state: 1..27"; print "question town: 1.." n
      for (t = 0; t < n; t++)
        print "forbid place: town = " t + 1 "; state != " int(t * 27 / n) + 1 }' >> rules.txt

The forms are:

    id,age,married,state,town
    a,40,yes,,
    b,4,yes,,
    c,40,yes,1,1

- Right: a and c are consistent, b has one question to ask again, and the exit code is 1. A blank is
  just unknown, and any town would do, with its state. README.md says that ordinary forms aren't
  given up, and these are none of its three slow kinds.
- Seen: a and b get `not checked: it takes too long, so try it with --patient`, and exit code 2.

If the place is a former home, most people leave it blank. 100 forms like a take 121 s, and none is
checked. `--patient` gets the right results, at about 7 s a form. A table of 3,000 towns is enough
to show it. Written as 27 rules, one for each state, the same table checks those 100 forms in 3 ms.

**2. Such a table takes minutes to load.** Use just the output of that command, with `n=20000`, as
for a list of villages or census sectors, and the one form `a,1,1` under `id,state,town`.

- Right: `1 form: 1 consistent, 0 to revisit`, within seconds. README.md warns of very tangled
  rules, but these have two questions, and the first answer to each keeps them all.
- Seen: that summary, after 339 s of silence. With 5,570 towns, every run starts with 7 s.

**3. Forms that give a total without its parts take minutes.** Ask for the hours worked as `main`,
`other` and `total`, each `0..98`. For each A and B, forbid `main = A; other = B; total != A+B`,
without the last condition if the sum is over 98. Of 100,000 forms, make every fifth `f,,,40`, and
the rest `f,30,10,40`.

- Right: all are consistent, within seconds, since SPEC.md wants it quick on an old laptop. A Python
  loop that tries the blanks' values in the sum takes 0.4 s.
- Seen: that result after 173 s, on just one of the four cores. With no blanks, it takes 27 ms.

### Known gaps, for the owner to decide
- **Should a rule refuse a number with a comma in it?** With `question income: 0..2000`, the
  condition `income = 0..1,500` means 0, 1 or 500, so an income of 1200 passes with exit code 0.
  `0..1.500` is refused, and the program's own messages write numbers as `100,000`.
- **Should rules with no `forbid` line get a warning?** If the file is cut short after its
  questions, a married four-year-old passes with exit code 0. Nothing says how many rules were read.
- **Should two forms with the same name get a warning?** Both count, so a form that was entered
  twice can make up for a lost one in the count that README.md says to compare.

### Tried, with nothing found
- 17,700 random questionnaires of up to 511 questions and 1,471 rules, with 12 forms each. They were
  built from small linked blocks, so that a model of my own knew the exact answers. I compared sets,
  referrals, `--max`, broken rules and implied clashes, with many blanks, unused places and
  questions of 63 to 200 answers. Shuffling columns and rows, or adding quotes, changed no result.
- Sums of children born, birth histories of 20 children, and households of 20 that give each
  person's spouse and mother by line, all with slips and blanks. None was given up. Only contrived
  forms were: 15 married people to be paired off, and 20 of unknown sex whose totals make 19.
- A ring of 3,000 clashes with `--patient`, and a contradiction through a chain of 50,000 questions.
- Bad, repeated and huge options, `-` and /dev/stdout as files, a closed or full output, and file
  names that aren't UTF-8.
- About 60 odd rules and files: ranges at the largest integer, dots and signs in numbers, `#` and
  `=` in names and answers, UTF-16, CR CR LF, `sep=;`, and a question in the first column.
- README.md's two sample reports, and its times for the census on one core and on four.

Like the first review, I didn't try a power cut or a read-only FILE.
