# Notes

## Open questions about the spec
None.

## Rules that must always hold
1. Everyone who was on file, in the register or added ends in exactly one household or once in the
   register, never both, and keeps their identifier. Each of their details is the one that the last
   `correct` row gave it, or else is as it was. Only a `leave` that names them takes anyone off the file.
2. Nobody is made a relative because of a shared surname. Codes and links come from ties alone.
3. A child who is separated from every recorded guardian is flagged. Someone who has left never keeps
   a child on file from being flagged. A child who departs or withdraws without an adult recorded
   guardian is flagged by that run, and no other leaver is.
4. A household that didn't change has the very bytes that the old writer gave it. In one that was only
   corrected, only the corrected fields differ.
5. A mother or father link points at that person's own parent, however the lines were renumbered.
6. No tie is lost in silence: the new records state it, or the report lists it. The one exception is a
   tie between someone in the new register and a label or someone else in it, which is listed only
   when a `leave` of this run names one of the two.
7. I never get records that the old reader refuses or reads differently, nor records without their
   report and their register.
8. The report names everyone in the new records whose birth date is unlikely and every newcomer who
   matches someone, and those lines name nobody without that cause.
9. A match of names never changes a record, a code, a link or a flag.
10. The next run accepts the records and the register that this one saved, with the same ties, and with
    no changes saves both byte for byte.
11. No detail is corrected without a line in the report.
12. No run goes without the register, unless it's told that nobody left earlier.

## Other rules
- A child is anyone under 18 on the run's date, married or not. Someone born on 29 February turns 18,
  or 100, on 1 March unless it's a leap year.
- A child's recorded guardians are those whom a `guardian` tie names, or if there are none, the
  parents. To count a parent beside another guardian, give the parent a `guardian` tie too.
- If an unchanged household's record disagrees with the ties, its bytes win, and the report lists the
  disagreement. `recalculate` has it rewritten.
- An unlikely birth date is listed on every run, until it's corrected or that person leaves.
- A `leave` is refused if it's dated before the birth date that one of its people has at that row. The
  day of birth itself is accepted, and so is a register that already has an earlier date.
- A tie that's first recorded after both its people have gone is in no report until one of them
  returns, though it counts for codes.
- `correct,P1,given` clears the given names with or without a last comma, as spreadsheets add and drop
  those.
- A corrected sex is judged against a household's links after the last row, so `recalculate` may come
  before or after it. The refusal names the last row that corrected that person's sex.
- The old records are compared with the ties by the corrected sexes. So if a correction makes someone a
  mother or a father, the missing link is listed as a disagreement.
- In "Details corrected", what a detail "was" is what it was just before that row. A name is shown as it
  is, even if it has quotes of its own.
- The layout is the one in legacy/.
- A household is unchanged if it ends up with the same people and applicant, even after changes that
  cancel out. If their details differ, it "was corrected", and keeps its order, codes and links.
- An applicant is never guessed. If one leaves and others stay, the changes have to name another.
- The applicant is on line 01, and the others keep their order, with arrivals last. New cases go at
  the end of the file.
- A case that everyone has left is dropped from the file. Its number can't open a new case in that
  run. A `move` or a `return` to it in that run joins the old case, which still has its applicant and
  its order.
- An `open` or a `split` can't use a number that's in the given register, even if an earlier row has
  brought back everyone who left that case. A later run may, once no row of its register has it.
- A changed household is written from the ties alone. A code or link that only its old record had is
  dropped, and reported.
- A child is also flagged if no guardian is recorded, or if the only ones with them are children.
  Every household is checked, changed or not.
- Leavers are flagged by their rows in the new register, and in its order, after the children on file.
  So a `leave` that a later `return` undoes counts neither for the child nor for a guardian.
- People with a recorded parent in common are siblings. A sibling's sibling, or a parent's spouse, is
  only OR. A guardian tie makes nobody kin.
- Of two spouses, mothers or fathers in a household, the one on the earlier line gets the code or the
  link. A second spouse is OR. A parent of sex X gets no link.
- A parent who is no older than their child is reported and not refused, as a birth date may be an
  estimate. If the child isn't on file, the nearest descendants who are take their place.
- The disagreements end with the child guardians, in the ties' order, then the possible siblings and
  the unlikely birth dates, each in the new records' order, and then the matches, in the rows'. Case
  numbers there are those of the new records.
- A newcomer gets one line, for their first match in the old records, or else in the given register,
  or else in the rows. The surname and the given names each have to match, and accents count. Two
  people on file aren't compared, so a match is listed only by the run that adds the newcomer. Someone
  who returns or is corrected isn't a newcomer.
- A newcomer's name, or a corrected one, can't be one of a spreadsheet's seven errors. Someone who
  already has such a name keeps it, and can leave and return.
- A new name that doesn't fit in 26 Latin-1 characters is refused, and never cut or respelled. A
  hundredth person in a household is refused too.
- Spaces around a CSV cell are dropped, even no-break ones, and it makes no difference whether an
  accent is encoded with its letter or after it. But a name in the register loses only the plain spaces
  at its end, since the records can hold any other.
- The register is saved with LF line ends, and without any comments or blank rows that it was given.
  Its dates aren't compared with the run's, so a run with an earlier `--date` accepts it.
- One mistake in any input refuses the whole run, and so does an option that's given twice. A folder
  that exists is never written into.
- A run that's killed while it saves may leave a private folder, .partial-tree-of-NAME, beside the one
  that it was making. The next run with that `--out` removes it.
