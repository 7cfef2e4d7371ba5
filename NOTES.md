# Notes

## Open questions about the spec
1. **Who is a child's "recorded guardian"?** If any `guardian` tie names the child, it's those
   people alone, since a parent may have lost custody. Otherwise it's the child's parents. This
   flags more children than counting both would. To count a parent beside another guardian, give
   the parent a `guardian` tie too.
2. **What if an unchanged household's record disagrees with the ties?** Its bytes win, and the
   report lists the disagreement. The caseworker has it rewritten with `recalculate`.
3. **Who is a child?** Anyone under 18 on the day of the run, married or not.
4. **Can a person leave the file, or have a name or a birth date corrected?** Not with this command.
   The spec speaks of neither, and says that everyone appears in a household.
5. **Is this the office's layout?** The spec gives none, so the one in legacy/ is invented.

## Rules that must always hold
1. Everyone appears in exactly one household, and keeps their identifier and details.
2. Nobody is made a relative because of a shared surname. Codes and links come from ties alone.
3. A child who is separated from every recorded guardian is flagged.
4. A household that didn't change has the very bytes that the old writer gave it.
5. A mother or father link points at that person's own parent, however the lines were renumbered.
6. No tie is lost in silence: the new records state it, or the report lists it.
7. I never get records that the old reader refuses or reads differently, nor records without their
   report.
