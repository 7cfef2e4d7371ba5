# Reviews
The owner has decided every question in the two reviews below. Those that weren't fixed are accepted
limits, which README.md gives.

## 2027-01-08, of 81faea0
**No bug found.**

### What I tried
- 11,748 runs of the built program on 4,000 random offices, each run taking the last one's records and
  register, against a Python model written for this review. They mixed all ten changes, tangled ties,
  wrong old codes, namesakes, odd Latin-1 names, and 18th and 100th birthdays around 29 February. The
  records' bytes, the register, the refusals and the findings in all six sections agreed every time.
- By hand: malformed `correct` rows, corrections that cancel out or meet a `leave`, a `return`, a link or
  a newcomer, and a `leave` on the day of birth and the day before.
- Files that were cut short, doubled, swapped, piped or reached through a link, a register from the wrong
  run, six runs at once into one folder, a kill while saving, a full standard output, and time zones.
  None lost data or left half a result in the `--out` folder.
- One million people took 70 seconds here, twice what README.md gives, and 2.5 million took 147. Both
  gave the old writer's bytes.

### For the owner to decide
README.md or NOTES.md gives each of these rules, but each could hurt someone. All exit with 0. They use
the example office and `--date 2027-01-07`, except where they say otherwise.

1. **A forgotten `--left` drops the register.** After `leave,died,2026-01-01,P203`, a next run without it
   saves an empty left.csv, and `add,C100,P203,New,One,M,1999-01-01` gives the dead man's identifier to
   a stranger, with no warning. Should a run have to say that it has no register?
2. **Another spreadsheet error still hides a guardian.** The tie `#SPILL!,guardian,P103`, or German
   Excel's `#NV,guardian,P103`, is taken for a comment. So Samir counts as safe with his parents.
3. **A wrong birth year lifts a child's flag.** With `correct,P402,born,2003-01-01` (a slip for 2013) and
   `split,C9,P402`, Teyu is alone and isn't flagged. The correction is listed, but nothing says that it
   made a child an adult. Nothing questions `add,C400,P106,Darwan,Amal,F,1962-12-01` (for 2026) either.
4. **A correction that reveals a double entry isn't pointed out.** Correct P202 to Samir Darwan, born
   2012-11-30, and that child is in both C100 and C200. No run lists the match, as neither is a newcomer.
5. **A placeholder makes strangers siblings.** With `~father,parent,P201` and `~father,parent,P203`,
   `recalculate,C200` turns Patrice from NR into SB. The report does list that as a disagreement.
6. **Siblings become "other relatives" when the applicant changes.** For a household of three sisters,
   coded PA, SB and SB, the drafted ties have no CHECK line. Make the second the applicant, and the third
   is written as OR, with no disagreement. Should the draft ask for their parent, or for the third tie?
7. **A tie between two labels is listed for ever.** With `~a,parent,~b` and `~b,parent,P401`, the first
   is still listed on the run after all of C400 has departed. Resettled families can fill the report so.

## 2027-01-08, of 3f4f768
**No bug found,** though the first question below comes close. This looked where the review above didn't.

### What I tried
- The `ties` command, on 18,000 households with random codes and links. Each draft had just the ties
  that the records state. `write` accepted it and gave the same bytes, and the codes that it disagreed
  with were just the draft's CHECK lines.
- The report's unproved words, on those households with tangled ties and changes: all ten reasons for
  an unexpressed tie, whether a suggested `recalculate` really adds the tie, the guardians in 25,000
  flags, the codes and parents in 76,000 disagreements, and the summary's counts. All were right.
- Odd shapes, at 40,000 households: one label or guardian for all, a chain of 40,000 labels, one `leave`
  of everyone, and rows padded with 500 commas. Each took under 4 seconds. Only one grew with the square
  of the size: 40,000 `reunite` rows out of the same case took 20 seconds. No office would do that.
- Empty, misspelled and misplaced options, odd `--out` paths, a link in place of the partial folder,
  closed standard streams, joined CSV files, Arabic and Persian labels, an empty environment, and other
  Python modules on PYTHONPATH. None lost data or gave wrong records.
- A missing main.foreign exits with 2. If the old reader's process is killed, or a file size limit stops
  it, the run panics with 101, which README.md doesn't list. It saves nothing.

### For the owner to decide
These use the example office and `--date 2027-01-07`, except where they say otherwise. All but the last
exit with 0.

1. **A child who departs alone isn't flagged.** With `leave,departed,2027-01-02,P103`, Samir, who is 14,
   goes and both his parents stay. The report lists the departure and the two ties, but says "Children
   flagged: 0". Only children in the new records are checked. SPEC.md and rule 3 in NOTES.md make no such
   exception, and the ticket on leaving didn't say. I don't count it as a bug, as you may want flags only
   for people on file. Should the run in which a child departs or withdraws without a guardian flag them?
2. **A guardian tie that's the wrong way round hides a child.** `P203,guardian,P103` flags Samir, but
   `P103,guardian,P203` doesn't. It's listed as unexpressed, as any tie across households is, and nothing
   questions a child of 14 being guardian of a man of 36. A reversed `parent` tie is questioned.
3. **Which wife is SP can change without being asked for.** Add the tie `P101,spouse,P301`, and run
   `reunite,C100,C300`: Leila is SP and Agnès is OR. Run `applicant,P301`, and in a third run
   `applicant,P101`: now Agnès is SP and Leila is OR, with no disagreement. The same happens if Leila
   splits off and is reunited in a later run. Should a caseworker be able to say who is SP?
4. **A family can return into a stranger's case.** Run `leave,departed,2026-12-01,P401,P402`, then
   `open,C400,P601,Ruan,Bo,M,1990-01-31`, then `return,C400,P401,P402`, each with the last register.
   Ramón and Teyu become NR in Bo's household. Should `open` refuse a case number that the register has?
5. **A double entry without its accents isn't matched.** `add,C300,P9,Mulenzi,Desire,M,2014-09-09` enters
   Désiré (P202) again, and no match is listed. Nor is one with the surname and given names swapped.
6. **A wrong `--date` lifts the flags.** With 2037-01-07 and `split,C9,P103`, Samir is alone and nobody is
   flagged. Only the report's first line shows the date. Should one that's years ahead be questioned?
7. **One refusal gives advice that can't be followed.** A label with a right-to-left mark (U+200F), as
   pasted Arabic may have, or with a tab, is refused with "Put ~ before someone who isn't meant to be",
   though it begins with ~. The message does quote the label, with the mark's bytes spelled out.
