# Household Case Record Writer

A resettlement office's fixed-width files describe each person by their relationship to the main
applicant, and link children to parents by line number. This command takes over writing them from
the office's old Python writer. When families split, reunite or change applicant, it works out the
codes and links again from explicit family ties, verifies the new records through the old Python
reader, and tells the caseworker what the records can't say.

The old writer and reader are in legacy/household_file.py, which describes the columns. All the
families here are invented.

## Running it
It needs Python 3.11 or later and a C compiler to build. Keep tmp/main.foreign beside the program.

    stet build
    tmp/main write examples/households.dat --first-run --ties examples/ties.csv \
      --changes examples/changes.csv --date 2027-01-07 --out tmp/new

That makes a new folder, which only you can read, with households.dat, left.csv and report.txt. The
report ([this one](examples/report.txt)) lists:
- the children who have no adult guardian in their household
- the children who depart or withdraw in this run, unless the new register has an adult guardian of
  theirs with the same reason and date, from whatever case or run
- the ties that the records don't express, and why
- where the old records or the birth dates disagree with the ties
- each `guardian` tie whose guardian is a child in the new records, as it may be the wrong way round
- everyone whom this run writes from the ties as OR, if they and the applicant each have a `sibling` tie
  with the same person. The two may share no parent, so the code stays OR
- everyone in the new records who would be 100 or older, or wouldn't be born yet
- each newcomer with the name and birth date of someone on file, someone in the register or an earlier
  newcomer, whatever the capitals, spaces, hidden characters or sex. Namesakes exist, so nobody is
  refused or merged
- the households that changed
- the people who left or returned
- each detail that was corrected, if there's a `correct` row

It goes by everyone's details after the last row. Ages are counted on `--date`, or else today. Next
time, give it the new households.dat, the new left.csv and the same ties file:

    tmp/main write tmp/new/households.dat --left tmp/new/left.csv --ties examples/ties.csv --out tmp/next

`write` needs either `--left FILE` or `--first-run`, and refuses both together. **`--first-run` says that
nobody left earlier, and is believed,** unless a tie or a change still names one of them. If it's wrong,
the new left.csv leaves them out, so they can't return and their identifiers can be given to others.

To start a ties file, print the ties that the old records state, and then settle each line that's
marked CHECK:

    tmp/main ties examples/households.dat > tmp/ties.csv

It exits with 0 when it has written the records, **even if children are flagged** or its summary can't
be printed. 1 is a mistake in an input, 2 a wrong option or a file that can't be read (or a CSV file
that isn't UTF-8), 3 output that couldn't be saved, and 4 new records that failed verification.

### The ties file
This is CSV in UTF-8, with no header. A line that begins with # is a comment, but it's refused if its
whole first cell is a spreadsheet's `#N/A`, `#REF!`, `#VALUE!`, `#NAME?`, `#DIV/0!`, `#NUM!` or `#NULL!`.

`P1,parent,P2` says that P1 is a parent of P2, and the other ties are `guardian`, `spouse` and
`sibling`. Someone who has left is still named by their identifier, so their ties need no editing.
For someone who was never on file, such as a parent who died long ago, write a label such as
`~Jean Mulenzi`. A label means one person throughout the file, so give two people of the same name
different labels. Two that differ only in capitals, spaces or hidden characters are refused. So is
`~unknown`, however it's typed, so write one such as `~father of P203` or `~unknown father of P203`.

### The changes file
It has the same form, and its rows are applied in order.

| Row | What it does |
|-|-|
| `split,C500,P105,P103` | These people leave for a new case. The first is its applicant. |
| `move,C200,P103,P104` | They join a case that exists. |
| `reunite,C200,C300` | Everyone in C300 joins C200. |
| `applicant,P102` | P102 becomes their household's main applicant. |
| `add,C100,P106,Darwan,Amal,F,2026-12-01` | Someone new joins a case. The sex is F, M or X. |
| `open,C600,P601,Ruan,Bo,M,1990-01-31` | Someone new is the applicant of a new case. |
| `recalculate,C400` | A household that hasn't changed is written again from the ties. |
| `leave,died,2026-12-20,P401` | These people go to the register. The reason is `died`, `departed` or `withdrew`. |
| `return,C400,P401,P402` | They come back, even after `died`, and join that case. If there's none, it's opened, and the first is its applicant. |
| `correct,P102,surname,Keshmiri` | One detail is put right: `surname`, `given`, `sex` or `born`. An empty `given` clears the given names. |

An `add`, an `open` or a `correct` is refused if its birth date is after the run's date, or if its
surname or given names are one of those seven spreadsheet errors. A `leave` is refused if its date is
after the run's, or before the birth date that one of its people has at that row. Only `return` may
name someone who has left, and it may name nobody else. An `open` or a `split` is refused if its case
number is in any row of the given register, since that family may return.

A `correct` changes only that field of that person's line, and the household keeps its codes and links.
But the format has no mother who isn't F, and no father who isn't M. So a corrected sex is refused if it
doesn't fit a link that's kept. Add `recalculate` for that case, and its links are written from the ties.

### The register
left.csv remembers those who have left, and every run saves it, even if it's empty. It's CSV in UTF-8
with no header. A row has the person, the case that they left, why and when, and new rows go last:

    P401,Quiñal,Ramón,M,1975-08-23,C400,died,2026-12-20

It's refused if it has a malformed row, repeats an identifier or has someone who's in the old records.

For codes, and for comparing parents' birth dates, someone in the register counts as a label does.
They're still a recorded guardian, so a child whose only `guardian` has died is flagged even beside a
parent, until a tie names another. Their ties are listed as unexpressed. But one to a label, or to
someone else in the register, is listed only when a `leave` of this run names one of the two.

### The codes
The first that fits is used: PA main applicant, SP spouse, CH child, PR parent, SB sibling,
GC grandchild, GP grandparent, SC stepchild, NN niece or nephew, AU aunt or uncle, CI child-in-law,
PI parent-in-law, SI sibling-in-law, WD ward, OR other relative, NR no recorded relationship.

### Slips that aren't noticed
- other error words, such as `#SPILL!` or `#NV`, which are taken for a name or make a row a comment, and
  so can hide a guardian
- other placeholder labels, such as `~father` or `~?`, which are one person like any label, and so can
  make strangers siblings
- other wrong birth dates, such as 1962 for 2026, unless they make a parent no older than their child,
  or a guardian a child. One that makes a child an adult lifts their flag, even if it's a correction
- a second mother, a child who is a spouse or an applicant, and a pair who are both parent and spouse.
  Such ties are treated like any others
- a circle of parents that's made only of labels and people who have left
- a `leave` dated too early, unless it's before the person's birth
- a correction that gives someone the name and birth date of another, unless one is this run's newcomer
- someone who's entered again without their accents, or with the surname and given names swapped
- a register from another run, or one that has lost rows, unless it clashes with another input
- a `return` to a number that another household already has, which joins that household
- a wrong `--date`, which is believed, so one that's years ahead lifts the flags

### Other limits
- A tie between two labels is listed as unexpressed on every run, even once their whole family has left.
- Of two spouses, the one on the earlier line is SP. So a change of applicant, or a split, that's undone
  in a later run can swap SP and OR, with no disagreement.
- A label with a tab or a right-to-left mark is refused with the advice to put ~ before it, though it
  has one. Retype it without that character.

## How sure it is
**Proved.** The proofs begin once the inputs have been read, and end at the households, the register and
the report that are passed on to be saved. Reading is only tested: for example, that a `correct` row is
taken to mean the person, the field and the value that you typed.
- **Everyone is there once.** Each person who was on file, in the register or added is on exactly one
  line of the records or the register, never both, with their identifier. Each of their details is the
  one that the last `correct` row gave it, or else is as it was. Nobody else is there, and no identifier
  is repeated.
- **Only a `leave` takes anyone off the file.** Each row of the register is one that it was given, or
  is for someone whom a `leave` names, and has the case that they last left, why and when. Nothing is
  saved if a `leave` is dated after the run, or before the birth date that its person then has.
- **Changes do what they say.** Each moves the people that it names and nobody else, and each
  household ends with the applicant that it had or was last given. A change that makes no sense is
  refused, as when it moves someone who isn't on file. So is a household that goes on without its
  applicant, or has over 99 people.
- **The register isn't dropped, and its case numbers aren't given away.** A run goes by the file that
  `--left` names, and does without one only with `--first-run`. Nothing is saved if an `open` or a
  `split` has a case number from that register. So if such a case is closed, it's in the new records only
  if a `return` names it.
- **An unchanged household keeps its old lines,** but for corrected details. It counts as unchanged just
  when it has the people and the applicant that it had, and no row recalculates it. Every other is
  written from the ties.
- **Codes and links come from ties alone,** in those other households. Each code is the first in the
  list above that the ties bear out, except that a second spouse is OR. So someone is NR just when no
  chain of parents, spouses and siblings joins them to the applicant, and they aren't the applicant's
  ward. A link points at the household's first line that has a parent of that sex, and is empty only if
  there's none. Other names or birth dates would give the same codes and links.
- **No child is missed.** The report flags everyone in the new records who is under 18, by their recorded
  birth date, and has no adult guardian in their household. The guardians are those whom a `guardian` tie
  names, or if there are none, the parents. So a child on file whose guardians have all left is flagged.
  Then, in the register's order, it flags each child whose row comes from a `departed` or `withdrew` of
  this run, unless an adult guardian's row has the same reason and date. It flags nobody else.
- **No tie is lost in silence.** Each tie in the file is either stated by the records' codes and
  links, or listed in the report, and never both. The only ones in neither are those of earlier leavers,
  as "The register" says. Two people whom the records give a parent in common count as stated siblings.
  A household that's written from the ties states none that they don't bear out.
- **An old code or link that disagrees is reported.** The report names everyone whose code or links in
  the old records aren't the ones that the ties give, going by the corrected sexes.
- **Every child guardian is reported.** Each `guardian` tie whose guardian is a child in the new records
  has one such line, in the ties' order, and no other tie has one.
- **A possible sibling isn't written as OR in silence.** In the households that are written from the
  ties, the report names each OR who has a `sibling` tie with someone that the applicant has one with,
  and those lines are about nobody else.
- **Every unlikely birth date is reported.** The report says to check the birth date of everyone in the
  new records who would be 100 or older or not born yet, and of nobody else. Nothing is saved if a
  newcomer's birth date, or a corrected one, is after the run's date.
- **Every newcomer who matches someone is reported.** Each has one line, in the rows' order, which names
  their first match by the corrected details, and no other newcomer has one. Telling whether two names
  are the same is only tested.
- **Everyone who leaves or returns is reported.** Each person in each such row has one line, in order,
  with the case that they then left or joined.
- **Every correction is reported.** Each `correct` row has one line, in order, with its field, the value
  just before that row and the new one. How those two values are spelled is only tested.

Corrections aside, what's proved of these lines is whom each is about, by identifier, and its case number
or kind of tie. The rest of a line is only tested, such as the guardians that a flag lists, and the codes
or parents that a disagreement quotes.

src/kinship.stet defines the codes. The main claims are on `Rewrite`, `Report.covers`,
`Report.matches_newcomers` and main's `run`.

**Checked on every run,** before anything is saved: the old reader accepts the new file and reads
just what was meant, the register's reader does the same beside those records, nobody is lost, repeated
or altered except by the corrections that the report lists, and each unchanged household with no
altered detail has its old bytes. The two writers aren't proved, so it's this check that carries the
proofs over to the files.

**Only tested:**
- that a whole run on fair input succeeds, and the order of the cases, of the register and of a changed
  household's lines after the first, against a plain model
- that the next run accepts the same ties, and with no changes saves both files byte for byte
- that the new writer's bytes are the old writer's, on generated households, and that a correction
  changes only the bytes of its field
- reading the options and files and passing each to the right place, cutting CSV into rows, turning a
  row into a change or a person in the register, refusing a wrong register, and finding today's date
- that every refused change stops the run, and that a tie is refused if it names someone unknown, ties
  someone to themselves, respells a label or has `~unknown`
- that a spreadsheet's error is refused, as is a corrected sex that doesn't fit a kept link, and that a
  birth or a `leave` with a fair date isn't, nor a case number that's free
- the report's names, reasons and dates, that no child is flagged twice, that each disagreement with an
  old record is real and has its own line, comparing birth dates with ties, the order of the unlikely
  birth dates, that each possible sibling has just one line, in order, and the list of changed households
- printing the draft of a ties file
- that all three files reach the disk, and that a kill, a power cut or a second run never leaves records
  in the `--out` folder without their report and their register
- all of the Python code

A million people take about 35 seconds, most of it in the old reader, and the largest process takes
2.2 GB. Having them all leave, or all return, is no slower, and takes up to 2.5 GB. Correcting a
detail of each takes as long, and 2.7 GB.
