# Notes

## Rules that must always hold
1. My recorded answers are never altered.
2. Some answers to the asked and referred questions make the whole form consistent, with every other
   recorded answer kept.
3. No fewer answers could be referred, and with that many referred, no fewer could be asked.
4. A blank is unknown. It never makes a contradiction by itself, and I'm never told to ask it again.
5. A form only passes if it can be completed without breaking a rule. One that couldn't be read or
   checked never passes in silence.
6. Under a header of one line, two or more full rows never vanish between ditto marks: I'm told
   which lines weren't checked.
7. A form that's given up is never called consistent or given a guessed set. Every other form gets
   exactly the result that `--patient` gives it.
8. A form's result doesn't depend on how slow the other forms are.
9. I'm never told to ask a confirmed question again.
10. A saved report is exactly the one that would have been printed.
11. The file of `--out` is never left with just a part of a report.
12. Saving a report never destroys a file of forms. The one exception is a file that has had a
    report added to its end, and whose header is for other questions or can't be read.
13. A range that seems to take in an answer such as `<1` or `65+` is always refused, never misread.
    So is a comma between two digits in a list of answers.
14. Lookup tables and sums are checked in seconds, with or without blanks.

## Other rules
- Names and answers are compared exactly, apart from spaces around them and how an accent is
  encoded. So `Sim` isn't `sim`, and `07` isn't `7`.
- In a question, `01..12` stands for answers with as many digits as its first number has. One range
  stands for at most 100,000 answers, so that a slip can't fill the memory.
- In a rule, a range names those of the question's answers that are numbers within it. A number is
  digits, with a decimal point as in `1.5` or with dots for thousands as in `1.000.000`, so `65+`
  isn't one. `2.500` could be either, and a range that has just one of its readings is refused.
- An answer that isn't a number has its runs of digits read without signs, dots or leading zeros,
  so `-07.5 kg` has 7 and 5. If several ranges are refused for such answers, the first is named.
- A rule comes after its questions, and mentions each just once. It's refused if it names an answer
  that doesn't exist, or has a condition that no answer meets.
- The lines of the rules end in LF or CR LF. Any other line break inside a line is refused, even in
  a comment, since it could hide a rule.
- Rules that allow no form at all are refused, since they'd make even a blank form a contradiction.
- The forms' separator is the one with which the header names the most questions. The rows have no
  say in it.
- A row with the wrong number of cells is reported as not checked, and the others are still checked.
  If it has several lines, the message names the first and the last.
- After a quote that CSV doesn't allow, the rows can't be told apart, so checking stops there, with
  no summary. If that row starts on an earlier line, the message names that line too.
- A row whose quotes may join several forms counts once, as not checked. It gets no message about
  its number of cells.
- A header of several lines is held to the same rule, by its own number of cells. If it's caught,
  nothing is checked, and that's the error even if a column is missing too. The owner accepts that
  some ditto marks get past this, since spreadsheets often have headers of several lines.
- A contradiction through a blank is reported: no rule is broken outright, but no answer to the
  blank would do. The questions to ask are then among the answered ones.
- An answer that its question doesn't offer is asked again, or referred if it's confirmed, and
  counts in the set.
- The column of `--confirmed` and the items in its cells are compared as other names are. The
  items' order, repeats and empty items don't matter, and confirming a blank changes nothing.
- If that column is missing, appears twice, is the first or is a question's, nothing is checked.
- A form that confirms something that isn't a question is not checked, even if it's consistent. The
  first such item is named as it was written, without the spaces around it.
- Answers that no rule tells apart may share a bit, which changes no result.
- Questions are printed in the order of the rules file. The same rules, answers and confirmations
  always get the same set, whatever other forms are in the file.
- A form with anything to ask counts as one to revisit, and one with only answers to refer as one to
  refer. Either gives exit code 1, unless something makes it 2.
- Without `--out`, the results for earlier forms don't wait for a slow one to finish. A file that
  isn't UTF-8 gets no results at all, however late its first bad byte comes.
- `--max` counts only the questions to ask again, and never has more answers referred so as to ask
  fewer. A form that it flags gets that line alone, even if it has answers to refer.
- A form that's flagged by `--max` counts as one to revisit. It's only flagged if it's known to need
  more questions than that, so one that uses up its allowance is just reported as not checked.
- `--out` refuses the forms and the rules that are being checked, under any name or link.
- A line is only a summary if the program could have printed it, so its counts have to add up. It
  may end in LF, in CR LF or in nothing, but an empty line after it counts as the file's last.
- `--out` follows a link, and keeps an existing file's permissions. It refuses a read-only file, and
  a pipe or a terminal, which can't be given a report all at once.
- Nothing is written until the check has ended, so an error in the rules or the forms comes before
  one about where to save the report.
- If the report was saved but its summary can't be printed, the error says so, and the exit code
  is 2.
