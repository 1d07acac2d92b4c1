# Notes

## Open questions about the spec
- **Is a date enough?** Records have no time of day, so two on one date could have come in either
  order, and the answer assumes the worse one. A failed check and a recalibration on the same date
  therefore leave the instrument in doubt, as does a recalibration against a standard on the day
  that the standard was itself put right. A sound calibration on a later date ends that doubt.
- **Does a failed calibration also put the instrument right?** Only if its result is `adjusted`.
  After `fail`, the doubt runs on.
- **Does a failure count if the standard that found it was in doubt?** It does here, since either
  of the two could be the one that's wrong.
- **Should a suspect name stop the run?** It doesn't. A misspelling cuts a chain and can leave the
  exit code at 0, and only the lists at the report's end show it. Even they miss a second name that
  has both a calibration and a use of its own, such as GB-1 and GB1, unless the two differ only in
  case. A register of the lab's instruments would catch every such slip.
- **Should a standard with no records be trusted?** It is, as the outside standard at the top of a
  chain has to be. So a pass against an uncalibrated or misspelled one counts, and can shorten doubt.
  Only the report's list of names with no calibration shows that.
- **Do other projects need the library?** Only modules in this one can import it. It would have to
  become a package for `stet add` to accept it.

## Rules that must always hold
1. No measurement that's in doubt is left off my list.
2. Doubt reaches back to the failed instrument's last defensible check and no further, and runs
   forward until it's soundly recalibrated. Nothing outside that is on my list.
3. A check or a calibration only counts if its own standard was free of doubt on that date.
4. Whatever was calibrated against a doubtful standard is in doubt too, however many links away.
5. Each measurement on my list comes with a real chain of records that ends at a failure.
6. I get the same answer whatever order the records were entered in.
7. A record that can't be understood stops the run. It's never skipped or guessed at.
8. A circle of comparisons can't vouch for itself.
9. `--failure` lists everything that would be clear without that failure.
10. The report has each measurement on my list once, above its own chain.
11. Two names that look the same, in a way that's listed below, are never traced as two instruments.

## Other rules
- With no defensible check on record, doubt reaches back to the instrument's first use.
- Names and ids are compared exactly, including case, after trimming. One with an invisible
  character is refused: a control character, a soft hyphen, a joiner, any space but the plain one,
  or a code point that's private or unassigned.
- Two names for instruments that look the same but are typed differently are refused: omega and the
  ohm sign, é as one character and as two, a Latin and a Cyrillic B, a hyphen and a dash, or one
  space and two. src/look_alike.stet has the list. Two ids like that are two records.
- A record that's repeated exactly counts once. Two different records with one id are refused, and
  so is an instrument that's its own standard.
- Columns may come in any order, and others are ignored. Headings, kinds and results may be in any
  case. Cells may be separated by commas, semicolons, tabs or bars, and the header decides which.
  Blank rows are skipped, even above the header. A column that's read can't be there twice.
- A cell of several lines that reads as a record, with a date, a kind and a row's separators, is
  refused, since a stray quote has probably swallowed rows. To quote a row in a note, keep the note
  on one line. `record_file.write` writes such a note, but it can't be read back.
- No date is compared with today's, so a record that's dated in the future counts like any other.
- A measurement that several chains reach is shown with one of the shortest.
- `--failure` also lists the measurements that another instrument's failure reaches because this one
  made a passed check or calibration indefensible.
