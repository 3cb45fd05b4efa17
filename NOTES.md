# Notes

## Rules that must always hold
1. My recorded answers are never altered by being checked, and saving a report never destroys a file
   of forms. The one exception is another file of forms that has had a report added to its end, and
   whose header is for other questions or can't be read.
2. Some answers to the asked and referred questions make the whole form consistent, with every other
   recorded answer kept.
3. No fewer answers could be referred, and with that many referred, no fewer could be asked.
4. A blank is unknown, and never makes a contradiction by itself.
5. I'm never told to ask a blank or a confirmed question again.
6. A form only passes if it can be completed without breaking a rule. One that couldn't be read or
   checked, or was given up, never passes in silence or gets a guessed set.
7. Under a header of one line, two or more full rows never vanish between ditto marks: I'm told
   which lines weren't checked.
8. A form's result, down to which of several sets is printed, doesn't depend on the other forms or
   on how slow they are. Unless it's given up, it's exactly the result that `--patient` gives.
9. A saved report is exactly the one that would have been printed, and never just a part of it.
10. A range that seems to take in an answer such as `<1` or `65+` is always refused, never misread.
    So is a comma between two digits in a list of answers.
11. Lookup tables and sums are checked in seconds, with or without blanks.

## Other rules
### The rules file
- Its lines end in LF or CR LF. Any other line break inside a line is refused, even in a comment,
  since it could hide a rule.
- In a question, `01..12` stands for answers with as many digits as its first number has.
- A number is digits, with a decimal point as in `1.5` or with dots for thousands as in `1.000.000`.
  `2.500` could be either, and a range that has just one of its readings is refused.
- An answer that isn't a number has its runs of digits read without signs, dots or leading zeros,
  so `-07.5 kg` has 7 and 5. If several ranges are refused for such answers, the first is named.
- A rule comes after its questions, and mentions each just once. It's refused if it names an answer
  that doesn't exist, or has a condition that no answer meets.

### The forms file
- A file that isn't UTF-8 gets no results at all, however late its first bad byte comes.
- The separator is the one with which the header names the most questions. The rows have no say.
- If quotes may join forms into the header, that's the error even if a column is missing too.
- A row whose quotes may join several forms counts once, as not checked. Otherwise, a row with the
  wrong number of cells is reported as not checked for that reason, with its first and last lines if
  it has several. Either way, the other rows are still checked.
- After a quote that CSV doesn't allow, the rows can't be told apart, so checking stops there, with
  no summary. If that row starts on an earlier line, the message names that line too.
- If the column of `--confirmed` is missing, appears twice, is the first or is a question's, nothing
  is checked.
- Empty items in that column are ignored. Of a form's items that aren't questions, the first is
  named as it was written, without the spaces around it.

### The report
- Questions are printed in the order of the rules file.
- An answer that its question doesn't list counts in the set, and so toward `--max` if it's asked.
- `--max` never has more answers referred so as to ask fewer. A form that it flags gets that line
  alone, even if it has answers to refer, and counts as one to revisit. One that uses up its
  allowance before it's known to need that many is just reported as not checked.
- Without `--out`, the results for earlier forms don't wait for a slow one to finish.

### Saving it
- `--out` follows a link, and keeps an existing file's permissions. It refuses a read-only file, and
  a pipe or a terminal, which can't be given a report all at once. It recognizes the rules under any
  name or link, as it does the forms.
- A line is only a summary if the program could have printed it, so its counts have to add up. It
  may end in LF, in CR LF or in nothing, but an empty line after it counts as the file's last.
- An error in the rules or the forms comes before one about where to save the report.
- If the report was saved but its summary can't be printed, the error says so, and the exit code
  is 2.
