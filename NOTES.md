# Notes

## Rules that must always hold
1. Everyone who was on file, in the register or added ends in exactly one household or once in the
   register, never both, and keeps their identifier. Only a `leave` that names them takes anyone off
   the file.
2. Each of someone's details is the one that the last `correct` row gave it, or else is as it was. No
   detail is corrected without a line in the report.
3. A child on file who has no adult recorded guardian in their household is flagged, whether or not that
   household changed, and even if no guardian is recorded. Someone who has left never keeps them from
   being flagged. A child who departs or withdraws without an adult recorded guardian is flagged by that
   run, and no other leaver is. That goes by the rows of the new register, from whatever case or run, so
   a `leave` that a `return` undoes counts for neither child nor guardian. Being married doesn't make
   someone an adult.
4. Codes and links come from ties alone. A shared surname makes nobody a relative, and a match of names
   never changes a record, a code, a link or a flag.
5. A household that didn't change has the very bytes that the old writer gave it, even if they disagree
   with the ties. It's unchanged if it ends up with the same people and applicant, even after changes
   that cancel out, and no row recalculates it. If it was only corrected, only those fields differ.
6. A mother or father link points at that person's own parent, however the lines were renumbered.
7. No tie is lost in silence: the new records state it, or the report lists it. The one exception is a
   tie between someone in the new register and a label or someone else in it, which is listed only
   when a `leave` of this run names one of the two. So one that's first recorded after both have gone
   is in no report until one returns, though it counts for codes.
8. I never get records that the old reader refuses or reads differently, nor records without their
   report and their register.
9. Every run's report names everyone in the new records whose birth date is unlikely and every newcomer
   who matches someone, and those lines name nobody without that cause.
10. The next run accepts the records and the register that this one saved, with the same ties, and with
    no changes saves both byte for byte.
11. No run goes without the register, unless it's told that nobody left earlier.

## Other rules
- **Order of the records.** The applicant is on line 01, and the others keep their order, with arrivals
  last. New cases go at the end of the file.
- **Kin.** People with a recorded parent in common are siblings. A sibling's sibling, a parent's spouse or
  a second spouse is only OR. A guardian tie makes nobody kin.
- **Links.** Of two mothers or fathers in a household, the one on the earlier line gets the link. A parent
  of sex X gets none.
- **Closed cases.** A case that everyone has left is dropped from the file. In that run, a `move` or a
  `return` to it joins the old case, which still has its applicant and its order. An `open` or a `split`
  can't use its number then, nor in any run whose given register has it, even if an earlier row has
  brought back everyone who left that case.
- **Corrected sexes.** A sex is judged against a household's links after the last row, so `recalculate`
  may come before or after it, and the refusal names the last row that corrected it. The old records are
  compared with the ties by the corrected sexes too, so if a correction makes someone a mother or a
  father, the missing link is listed as a disagreement.
- **Details corrected.** What a detail "was" is what it was just before that row. A name is shown as it
  is, even if it has quotes of its own.
- **Dates.** Someone born on 29 February turns 18, or 100, on 1 March unless it's a leap year. A `leave`
  may be dated on the day of birth. The dates in a given register are compared with neither the birth
  dates nor the run's date.
- **Parents' birth dates.** If a parent's child isn't on file, the parent is compared with the nearest
  descendants who are.
- **Matches.** A newcomer gets one line, for their first match in the old records, or else in the given
  register, or else in the rows. The surname and the given names each have to match. Someone who returns
  or is corrected isn't a newcomer, and two people on file aren't compared, so a match is listed only
  by the run that adds the person.
- **Order of the report.** Flagged leavers come after the children on file, in the register's order. The
  disagreements end with the child guardians, in the ties' order, then the possible siblings and the
  unlikely birth dates, each in the new records' order, and then the matches, in the rows'. Case numbers
  there are those of the new records.
- **What the format can't hold.** A new name that doesn't fit in 26 Latin-1 characters is refused, and
  never cut or respelled. A hundredth person in a household is refused too.
- **Cells.** Spaces around a CSV cell are dropped, even no-break ones, and it makes no difference whether
  an accent is encoded with its letter or after it. `correct,P1,given` clears the given names with or
  without a last comma, as spreadsheets add and drop those.
- **The register's file.** It can hold any name that the records can, so a name there loses only the plain
  spaces at its end, and may be a spreadsheet's error. It's saved with LF line ends, and without any
  comments or blank rows that it was given.
- **Options.** An option that's given twice refuses the run.
- **A kill while saving.** It may leave a private folder, .partial-tree-of-NAME, beside the one that the
  run was making. The next run with that `--out` removes it.
