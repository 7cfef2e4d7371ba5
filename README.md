# Household Case Record Writer

A resettlement office keeps its households in a fixed-width file. The file describes each person by
their relationship to the main applicant, and links children to parents by line number. So when a
family splits, reunites or changes applicant, its codes and links have to be worked out again.

This command does that for the caseworker. You give it the old records, the family ties and the
changes. It writes new records, checks them with the office's old Python reader, and reports what
needs your attention, such as a child who is now apart from their parents.

The old writer and reader are in legacy/household_file.py, which describes the columns. All the
families here are invented.

## Using it
Build the program first, which needs Python 3.11 or later and a C compiler. It's saved as tmp/main, and
needs tmp/main.foreign beside it. Run this and the examples below from the project's top folder.

    stet build

### 1. Start a ties file
The ties file says who is whose parent, guardian, spouse or sibling. You make it once, and add to it as
you learn more. To begin, have the program draft the ties that your old records state:

    $ tmp/main ties examples/households.dat > tmp/ties.csv
    $ cat tmp/ties.csv
    # C100
    P105,parent,P101
    P102,spouse,P101
    P101,parent,P103
    P102,parent,P103
    P101,parent,P104
    P102,parent,P104
    # C200
    # CHECK: P202 is GC to P201 in the record. These ties give NR.
    # C300
    P301,parent,P302
    # C400
    P401,guardian,P402

Each row reads as a sentence, so `P105,parent,P101` says that P105 is a parent of P101. Settle each line
that's marked CHECK. Here the record says that P202 is a grandchild, but not through whom.
[examples/ties.csv](examples/ties.csv) is the finished file, which adds his father.

For someone who was never on file, such as a parent who died long ago, write a label such as
`~Jean Mulenzi`. A label means one person throughout the file, so give two people of the same name
different labels. Two labels that differ only in capitals, spaces or hidden characters are refused. So
is `~unknown`, however it's typed, so write one such as `~father of P203` or `~unknown father of P203`.

The file is CSV in UTF-8, with no header, and a line that begins with # is a comment. But a line is
refused if its whole first cell is one of a spreadsheet's seven errors, which are `#N/A`, `#REF!`,
`#VALUE!`, `#NAME?`, `#DIV/0!`, `#NUM!` and `#NULL!`.

### 2. Write down the changes
The changes file has the same form, and its rows are applied in order. There's an example in
[examples/changes.csv](examples/changes.csv).

| Row | What it does |
|-|-|
| `split,C500,P105,P103` | These people leave for a new case. The first is its applicant. |
| `move,C200,P103,P104` | They join a case that exists. |
| `reunite,C200,C300` | Everyone in C300 joins C200. |
| `applicant,P102` | P102 becomes their household's main applicant. |
| `add,C100,P106,Darwan,Amal,F,2026-12-01` | Someone new joins a case. The sex is F, M or X. |
| `open,C600,P601,Ruan,Bo,M,1990-01-31` | Someone new is the applicant of a new case. |
| `recalculate,C400` | A household that hasn't changed is written again from the ties. |
| `leave,died,2026-12-20,P401` | These people go from the records to the register of those who have left. The reason is `died`, `departed` or `withdrew`. |
| `return,C400,P401,P402` | They come back, even after `died`, and join that case. If there's none, it's opened, and the first is its applicant. |
| `correct,P102,surname,Keshmiri` | One detail is put right: `surname`, `given`, `sex` or `born`. An empty `given` clears the given names. |

A household that changes is written from the ties alone. Any other keeps its old lines, and a `correct`
alters only its one field.

One mistake in any input refuses the whole run, with a message that says what to mend. These are the
refusals that you might not expect:
- An applicant is never guessed. If one leaves and others stay, a row has to name another.
- A new or corrected birth date can't be after the run's date, and a new or corrected name can't be one
  of the spreadsheet's seven errors.
- A `leave` can't be dated after the run, or before the birth date that one of its people has at that row.
- Only a `return` may name someone who has left, and it may name nobody else.
- An `open` or a `split` can't use a case number from the given register, since that family may return.
- The format has no mother who isn't F, and no father who isn't M. So if a corrected sex doesn't fit a
  link that's kept, you have to add a `recalculate` for that case.

### 3. Write the new records

    $ tmp/main write examples/households.dat --first-run --ties examples/ties.csv \
        --changes examples/changes.csv --date 2027-01-07 --out tmp/new
    Children flagged: 1
    Ties that the records don't express: 6
    Disagreements to check: 0
    Households changed: 4
    People who left or returned: 0

This makes the folder tmp/new, which only you can read, and refuses if it exists already. It holds the
new records in households.dat, the report in report.txt and the register in left.csv. Ages are counted
on `--date`, or on today's date if you leave that out. `--first-run` says that nobody left earlier.

The command exits with 0 when it has written the records, **even if children are flagged** or its
summary can't be printed. It exits with 1 for a mistake in an input, and with 2 for a wrong option, a
file that can't be read or a CSV file that isn't UTF-8. It exits with 3 if the output couldn't be saved,
and with 4 if the new records failed verification.

### 4. Read the report
The report goes by everyone's details after the last row. [The example's](examples/report.txt) begins:

    $ head -n 4 tmp/new/report.txt
    Household records of 2027-01-07, verified through the old reader

    Children flagged: 1
      C500: Samir Darwan (P103), born 2012-11-30, is separated from every recorded guardian: Yusuf Darwan (P101), Leila Keshmi (P102)

**Children flagged** lists everyone under 18 who has no adult guardian in their household. A child's
guardians are those whom a `guardian` tie names, or if there are none, the parents. So to count a parent
beside another guardian, give the parent a `guardian` tie too. It also lists each child who departs or
withdraws in this run, unless the new register has an adult guardian of theirs with the same reason and
date.

**Ties that the records don't express** lists what someone who had only the records wouldn't know, and
says why.

**Disagreements to check** lists what may be a mistake. It may also be right, so none of it is refused.
- An old code or link isn't the one that the ties give, or a parent is no older than their child.
- A guardian is a child on file, so the tie may be the wrong way round.
- This run writes someone as OR, though they and the applicant each have a `sibling` tie with the same
  person. The two may share no parent, so the code stays OR.
- Someone on file would be 100 or older, or wouldn't be born yet.
- A newcomer has the name and birth date of someone on file, someone in the register or an earlier
  newcomer, whatever the capitals, spaces, hidden characters or sex. The two are never merged.

The report ends with the households that changed, the people who left or returned, and any details that
were corrected.

### 5. Carry the register to the next run
Next time, give it the new records, the new register and the same ties file, with any new changes:

    $ tmp/main write tmp/new/households.dat --left tmp/new/left.csv --ties examples/ties.csv \
        --date 2027-01-07 --out tmp/next
    Children flagged: 1
    Ties that the records don't express: 6
    Disagreements to check: 0
    Households changed: 0
    People who left or returned: 0

`write` needs either `--left` or `--first-run`, and refuses both together. **`--first-run` is believed,**
unless a tie or a change still names someone who left. If it's wrong, the new register leaves those people
out, so they can't return and their identifiers can be given to others.

Every run saves the register, even if it's empty. It's CSV in UTF-8 with no header, and new rows go last.
A row has the person, the case that they left, why and when:

    P401,Quiñal,Ramón,M,1975-08-23,C400,died,2026-12-20

A register is refused if it has a malformed row, repeats an identifier or has someone who's in the old
records.

Someone who has left keeps their identifier, so their ties need no editing. They count as a label does for
codes, and for comparing parents' birth dates. They're still a recorded guardian, so a child whose only
`guardian` has died is flagged even beside a parent, until a tie names another. Their ties are listed as
unexpressed. But one to a label, or to someone else in the register, is listed only when a `leave` of this
run names one of the two.

### The codes
Each person gets the first of these that fits: PA main applicant, SP spouse, CH child, PR parent,
SB sibling, GC grandchild, GP grandparent, SC stepchild, NN niece or nephew, AU aunt or uncle,
CI child-in-law, PI parent-in-law, SI sibling-in-law, WD ward, OR other relative, NR no recorded
relationship.

## Accepted limits
The program doesn't notice these slips:
- Another error word, such as `#SPILL!` or `#NV`, is taken for a name or makes a row a comment, and so can
  hide a guardian.
- Another placeholder label, such as `~father` or `~?`, is one person like any label, and so can make
  strangers siblings.
- Another wrong birth date, such as 1962 for 2026, passes unless it makes a parent no older than their
  child, or a guardian a child. One that makes a child an adult lifts their flag, even if it's a correction.
- A second mother, a child who is a spouse or an applicant, and a pair who are both parent and spouse are
  treated like any others.
- A circle of parents passes if it's made only of labels and people who have left.
- A `leave` that's dated too early passes, unless it's before the person's birth.
- A correction may give someone the name and birth date of another, and that's listed only if one of them
  is this run's newcomer.
- Someone who's entered again without their accents, or with the surname and given names swapped, isn't
  matched.
- A register from another run, or one that has lost rows, passes unless it clashes with another input.
- A `return` to a number that another household already has joins that household.
- A wrong `--date` is believed, so one that's years ahead lifts the flags.

It also has these limits:
- A lone leaver or a possible sibling is listed only by the run that causes it. A child whose guardian
  departs with them, and returns alone in a later run, isn't flagged.
- A tie between two labels is listed as unexpressed on every run, even once their whole family has left.
- Of two spouses, the one on the earlier line is SP. So a change of applicant, or a split, that's undone
  in a later run can swap SP and OR, with no disagreement.
- A label with a tab or a right-to-left mark is refused with the advice to put ~ before it, though it
  has one. Retype it without that character.
- A run whose old reader is killed exits with 101 and saves nothing.

A million people take about 35 seconds, most of it in the old reader, and the largest process takes
2.2 GB. Having them all leave or return takes up to 2.5 GB, and correcting them all takes 2.7 GB.

## What is proved, and what is only tested
**These are proved,** from the point where the inputs have been read to the point where the households,
the register and the report are passed on to be saved:
- Everyone who was on file, in the register or added ends up exactly once in the records or the register,
  with their identifier, and nobody else does. Only a `correct` alters their details, and only a `leave`
  takes them off the file.
- Each change moves the people that it names and nobody else, and each household ends with the applicant
  that it had or was last given.
- Nothing is saved if a typed birth date or a `leave` is after the run's date, if a `leave` is before the
  birth date that its person then has, or if an `open` or a `split` uses a case number from the given
  register.
- A run goes by the register that `--left` names, and does without one only with `--first-run`.
- An unchanged household keeps its old lines, but for corrected details. Every other has the codes and
  links that the ties give, whatever its people's names and birth dates are.
- The report flags the children that step 4 describes, and nobody else.
- Each tie is either stated by the records or listed in the report, except for the ties of earlier leavers
  that step 5 describes.
- The report names everyone whose old code or link disagrees with the ties. It lists every child guardian,
  possible sibling, unlikely birth date and matching newcomer, and those lines are about nobody else.
- The report has a line for each person who leaves or returns, and for each correction.

Of a line in the report, what's proved is whom it's about, and its case number, kind of tie or corrected
field. The rest of its wording is only tested.

**These are checked on every run,** before anything is saved, since the code that writes the records and
the register isn't proved. Both files are read back as they were meant, nobody is lost, repeated or altered
except by a correction, and each unchanged household with no altered detail has its old bytes.

**Everything else is only tested.** That includes:
- reading the options and the files, and refusing the mistakes in them
- that a run on fair input succeeds, and that the next run accepts what it saved
- the order of the cases, of a changed household's lines and of the register
- that the new writer gives the old writer's bytes
- telling whether two names are the same, comparing parents' birth dates, refusing a corrected sex that
  doesn't fit a link, and listing the changed households
- drafting a ties file
- that a kill, a power cut or a second run never leaves records without their report and their register
- all of the Python code

For a programmer, the main claims are on `Rewrite`, `History`, `Report.covers` and main's `run`.
src/kinship.stet defines the codes, and src/coverage.stet defines what a report must say. To check a
change, run `stet prove --thorough` and `stet test --thorough --scripts`.
