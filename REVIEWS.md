# Reviews

## 2027-01-08, of 81faea0
**No bug found.**

### What I tried
- 11,748 runs of the built program on 4,000 random offices, each run taking the last one's records and
  register, against a Python model written for this review. They mixed all ten changes, tangled ties,
  wrong old codes, namesakes, odd Latin-1 names, and 18th and 100th birthdays around 29 February. The
  records' bytes, the register, the refusals and the findings in all six sections agreed every time.
- By hand: malformed `correct` rows, corrections that cancel out or meet a `leave`, a `return`, a link or
  a newcomer, and a `leave` on the day of birth and the day before.
- Files that were cut short, doubled, swapped, piped or reached through a link, a register from the wrong
  run, six runs at once into one folder, a kill while saving, a full standard output, and time zones.
  None lost data or left half a result in the `--out` folder.
- One million people took 70 seconds here, twice what README.md gives, and 2.5 million took 147. Both
  gave the old writer's bytes.

### For the owner to decide
README.md or NOTES.md gives each of these rules, but each could hurt someone. All exit with 0. They use
the example office and `--date 2027-01-07`, except where they say otherwise.

1. **A forgotten `--left` drops the register.** After `leave,died,2026-01-01,P203`, a next run without it
   saves an empty left.csv, and `add,C100,P203,New,One,M,1999-01-01` gives the dead man's identifier to
   a stranger, with no warning. Should a run have to say that it has no register?
2. **Another spreadsheet error still hides a guardian.** The tie `#SPILL!,guardian,P103`, or German
   Excel's `#NV,guardian,P103`, is taken for a comment. So Samir counts as safe with his parents.
3. **A wrong birth year lifts a child's flag.** With `correct,P402,born,2003-01-01` (a slip for 2013) and
   `split,C9,P402`, Teyu is alone and isn't flagged. The correction is listed, but nothing says that it
   made a child an adult. Nothing questions `add,C400,P106,Darwan,Amal,F,1962-12-01` (for 2026) either.
4. **A correction that reveals a double entry isn't pointed out.** Correct P202 to Samir Darwan, born
   2012-11-30, and that child is in both C100 and C200. No run lists the match, as neither is a newcomer.
5. **A placeholder makes strangers siblings.** With `~father,parent,P201` and `~father,parent,P203`,
   `recalculate,C200` turns Patrice from NR into SB. The report does list that as a disagreement.
6. **Siblings become "other relatives" when the applicant changes.** For a household of three sisters,
   coded PA, SB and SB, the drafted ties have no CHECK line. Make the second the applicant, and the third
   is written as OR, with no disagreement. Should the draft ask for their parent, or for the third tie?
7. **A tie between two labels is listed for ever.** With `~a,parent,~b` and `~b,parent,P401`, the first
   is still listed on the run after all of C400 has departed. Resettled families can fill the report so.
