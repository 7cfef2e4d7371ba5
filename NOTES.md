# Notes

## Open questions about the spec
1. **Who is a child's "recorded guardian"?** If any `guardian` tie names the child, it's those
   people alone, since a parent may have lost custody. Otherwise it's the child's parents. This
   flags more children than counting both would. To count a parent beside another guardian, give
   the parent a `guardian` tie too.
2. **What if an unchanged household's record disagrees with the ties?** Its bytes win, and the
   report lists the disagreement. The caseworker has it rewritten with `recalculate`.
3. **Who is a child?** Anyone under 18 on the day of the run, married or not.
4. **Can a person leave the file, or have a name or a birth date corrected?** Not with this command.
   The spec speaks of neither, and says that everyone appears in a household.
5. **Is this the office's layout?** The spec gives none, so the one in legacy/ is invented.
6. **May a closed case's number be used again?** Not in the run that closes it, but later runs don't
   know of it. Stopping them would take a list of closed cases.

## Rules that must always hold
1. Everyone appears in exactly one household, and keeps their identifier and details.
2. Nobody is made a relative because of a shared surname. Codes and links come from ties alone.
3. A child who is separated from every recorded guardian is flagged.
4. A household that didn't change has the very bytes that the old writer gave it.
5. A mother or father link points at that person's own parent, however the lines were renumbered.
6. No tie is lost in silence: the new records state it, or the report lists it.
7. I never get records that the old reader refuses or reads differently, nor records without their
   report.
8. The report names everyone whose birth date is unlikely and every newcomer who matches someone, and
   those lines name nobody without that cause.
9. A match of names never changes a record, a code, a link or a flag.

## Other rules
- A household is unchanged if it ends up with the same people and applicant, even after changes that
  cancel out.
- An applicant is never guessed. If one leaves and others stay, the changes have to name another.
- The applicant is on line 01, and the others keep their order, with arrivals last. New cases go at
  the end of the file.
- A case that everyone has left is dropped from the file.
- A changed household is written from the ties alone. A code or link that only its old record had is
  dropped, and reported.
- A child is also flagged if no guardian is recorded, or if the only ones with them are children.
  Every household is checked, changed or not.
- People with a recorded parent in common are siblings. A sibling's sibling, or a parent's spouse, is
  only OR. A guardian tie makes nobody kin.
- Of two spouses, mothers or fathers in a household, the one on the earlier line gets the code or the
  link. A second spouse is OR. A parent of sex X gets no link.
- A parent who is no older than their child is reported and not refused, as a birth date may be an
  estimate. If the child isn't on file, the nearest descendants who are take their place.
- Of the disagreements, the unlikely birth dates and then the matches come last. Birth dates are in the
  new records' order, and matches in the rows'. Case numbers there are those of the new records.
- A newcomer gets one line, for their first match in the old records or else in the rows. The surname
  and the given names each have to match, and accents count. Two people on file aren't compared.
- A new name that doesn't fit in 26 Latin-1 characters is refused, and never cut or respelled. A
  hundredth person in a household is refused too.
- Spaces around a CSV cell are dropped, even no-break ones, and it makes no difference whether an
  accent is encoded with its letter or after it.
- One mistake in any input refuses the whole run, and so does an option that's given twice. A folder
  that exists is never written into.
- A run that's killed while it saves may leave a private folder, .partial-tree-of-NAME, beside the one
  that it was making. The next run with that `--out` removes it.
