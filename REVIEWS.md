# Reviews

## 2027-01-08, at b6c7cd8
There are two bugs, and in both, ditto marks lose a form. I found none in `--out` or in the search.

### Bugs
Both use these rules:

    question age: 0..120
    question married: yes, no
    forbid child: age = 0..13; married = yes

**1. A full row vanishes between two ditto marks, if the row above it is short of a cell.**

    id,age,married,village,river
    z,30,no,Coari,Purus
    a,40,yes,"
    b,4,yes,",Purus

- Right: exit code 2, and a message that lines 3 to 4 weren't checked, by rules 5 and 6 of NOTES.md.
  Row a is short, and b is a full row with a married four-year-old.
- Seen: `2 forms: 2 consistent, 0 to revisit`, and exit code 0.

With `Coari` for the marks, both rows are reported. A short second row is lost too:
`a,40,yes,Coari,"` and then `b,4,yes,"` pass as one form. The program keeps to the owner's count of
separators here, but breaks the same ticket's "must hold", so one of the two has to change.

**2. Rows under a header that has taken in a form aren't always reported.**

    id,age,married,village,"
    a,4,yes,",Purus
    b,40,yes,Coari,"
    c,4,yes,",Purus

- Right: exit code 2, with lines 3 to 4 not checked. The owner accepts losing a, but README.md says
  that any rows under such a header are reported, and rule 6 covers c.
- Seen: `1 form: 1 consistent, 0 to revisit`, and exit code 0. Two married children are lost.

### Known gaps, for the owner to decide
README.md or NOTES.md names each of these, and I saw each happen.
- **Should `--out` refuse a file that isn't an earlier report?** It can destroy recorded answers.
  `iconv -f latin1 -t utf8 f.csv | boatcheck rules.txt /dev/stdin --out f.csv` replaces f.csv with
  its report. With a.csv and b.csv, `boatcheck rules.txt --out *.csv` replaces a.csv. Neither warns.
- **Should a range warn of answers such as `<1` and `65+`, which it leaves out?** With
  `question age: <1, 1..64, 65+` and the rule above, a married baby passes with exit code 0. And
  `age != 60..120` is met by `65+`. Only NOTES.md says so.
- **Is the count enough to show a lost form?** A file that's cut from `a,4,yes` to `a,4,` passes
  with the right count. A spreadsheet's empty rows (`,,`) count as consistent forms, and could make
  up for lost ones. A file with `0 forms` exits with 0.
- **Should loading the rules give up, or say that it's slow?** Take `birth_orders` from
  test/slow_forms.py, put `question sex: female, male` after `born`, and forbid
  `sex = male; born != 0`. One consistent form then takes 168 s, in silence. With `sex` before
  `born`, it takes 3 ms.

### Tried, with nothing found
- 83,000 random questionnaires against a brute-force model of my own: sets, referrals, `--max`,
  clashes, line numbers and counts, with every separator, quotes, accents and notes of several
  lines. 2,000 of the files were 2 MB. Each saved report was the printed one, byte for byte.
- 85,000 damaged rules and forms files, with no panic. Another 9,000, damaged where a large file is
  divided among cores, got the same result from a file as from a pipe.
- `--out` with links, other paths to the forms, folders, devices, odd names, a limit on file size, a
  late error, eight runs at once, 600 signals at random moments, and five million mistaken forms.
- Forms that were replaced or cut during a run, two files joined, lone CRs, stray byte-order marks,
  the report piped back in, and a question with 200,000 answers.
- Households full of noise, of heads, or of ages out of order. Only the extremes were given up: 80
  heads in one household, and 30 ages in reverse.

I couldn't try a power cut, or the refusal of a read-only FILE: I ran as root, who can replace one.

### What's called proved
`stet prove` still passed with these slips in a scratch copy, so README.md needs to say less:
- Any row of over 50 bytes is reported as joined, and so isn't checked.
- Trimming a cell also drops a minus sign. The claims use the same `trimmed` as the code.
- `--patient` turns off `--confirmed`.
- The exit code is 0 where it should be 1.

It refused two slips that printed the report before it was saved.
