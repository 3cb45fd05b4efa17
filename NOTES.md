# Notes

## Open questions
- **What if the rows that have the ditto marks are themselves short of cells?** Then the joined row
  can have too few separators for the ticket's rule, even with a full row inside it. It's still
  reported as not checked, for its number of cells, but only its first line is named, which is less
  than rule 6 asks. Every such row of several lines could name its last line too.
- **Should the header be held to the same rule?** It isn't, since the ticket speaks of the rows
  under it. So a ditto mark in the header and another below it make the forms between them part of
  a column's name. If that's an ignored column, only the summary's count may show it.

## Rules that must always hold
1. My recorded answers are never altered.
2. If I ask the suggested questions again, some answers to them make the whole form consistent.
3. I'm never sent back with more questions than it takes: no smaller set would do.
4. A blank is unknown. It never makes a contradiction by itself, and I'm never told to ask it again.
5. A form only passes if it can be completed without breaking a rule. One that couldn't be read or
   checked never passes in silence.
6. A full row never vanishes between two ditto marks under the header: I'm told which lines weren't
   checked.
7. A form that's given up is never called consistent or given a guessed set. Every other form gets
   exactly the result that `--patient` gives it.
8. A form's result doesn't depend on how slow the other forms are.

## Other rules
- Names and answers are compared exactly, apart from spaces around them and how an accent is
  encoded. So `Sim` isn't `sim`, and `07` isn't `7`.
- In a question, `01..12` stands for answers with as many digits as its first number has. One range
  stands for at most 100,000 answers, so that a slip can't fill the memory.
- In a rule, a range names those of the question's answers that are numbers within it. A number is
  digits, with a decimal point as in `1.5` or with dots for thousands as in `1.000.000`, so `65+`
  isn't one. `2.500` could be either, and a range that has just one of its readings is refused.
- A rule comes after its questions, and mentions each just once. It's refused if it names an answer
  that doesn't exist, or has a condition that no answer meets.
- The lines of the rules end in LF or CR LF. Any other line break inside a line is refused, even in
  a comment, since it could hide a rule.
- Rules that allow no form at all are refused, since they'd make even a blank form a contradiction.
- The forms' separator is the one with which the header names the most questions. The rows have no
  say in it.
- A row with the wrong number of cells is reported as not checked, and the others are still checked.
  After a quote that CSV doesn't allow, the rows can't be told apart, so checking stops there, with
  no summary. If that row starts on an earlier line, the message names that line too.
- A row whose quotes may join several forms counts once, as not checked. It gets no message about
  its number of cells.
- A contradiction through a blank is reported: no rule is broken outright, but no answer to the
  blank would do. The questions to ask are then among the answered ones.
- An answer that its question doesn't offer is asked again, and counts in the set.
- Answers that no rule tells apart may share a bit, which changes no result.
- Questions are printed in the order of the rules file. The same rules and answers always get the
  same set, whatever other forms are in the file.
- The results for earlier forms don't wait for a slow one to finish. A file that isn't UTF-8 gets no
  results at all, however late its first bad byte comes.
- A form that's flagged by `--max` counts as one to revisit. It's only flagged if it's known to need
  more questions than that, so one that uses up its allowance is just reported as not checked.
