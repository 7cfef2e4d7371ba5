# Household Case Record Writer

A resettlement office's fixed-width files describe each person by their relationship to the main
applicant, and link children to parents by line number. This command takes over writing them from
the office's old Python writer. When families split, reunite or change applicant, it works out the
codes and links again from explicit family ties, verifies the new records through the old Python
reader, and tells the caseworker what the records can't say.

The old writer and reader are in legacy/household_file.py, which describes the columns. All the
families here are invented.

## Running it
It needs Python 3.11 or later and a C compiler to build. Keep tmp/main.foreign beside the program.

    stet build
    tmp/main write examples/households.dat --ties examples/ties.csv \
      --changes examples/changes.csv --date 2027-01-07 --out tmp/new

That makes a new folder, which only you can read, with households.dat and report.txt. The report
([this one](examples/report.txt)) lists:
- the children who have no adult guardian in their household
- the ties that the records don't express, and why
- where the old records or the birth dates disagree with the ties
- the households that changed

Ages are counted on `--date`, or else today. Next time, give it the new households.dat and the same
ties file. To start a ties file, print the ties that the old records state, and then settle each
line that's marked CHECK:

    tmp/main ties examples/households.dat > tmp/ties.csv

It exits with 0 when it has written the records, **even if children are flagged**. 1 is a mistake in
an input, 2 a wrong option or a file that can't be read, 3 output that couldn't be saved, and 4 new
records that failed verification.

### The ties file
This is CSV in UTF-8, with no header. A line that begins with # is a comment. `P1,parent,P2` says
that P1 is a parent of P2, and the other ties are `guardian`, `spouse` and `sibling`. For someone who
isn't on file, such as a parent who has died, write a label such as `~Jean Mulenzi`. A label means
one person throughout the file, so give two people of the same name different labels.

### The changes file
It has the same form, and its rows are applied in order.

| Row | What it does |
|-|-|
| `split,C500,P105,P103` | These people leave for a new case. The first is its applicant. |
| `move,C200,P103,P104` | They join a case that exists. |
| `reunite,C200,C300` | Everyone in C300 joins C200. |
| `applicant,P102` | P102 becomes their household's main applicant. |
| `add,C100,P106,Darwan,Amal,F,2026-12-01` | Someone new joins a case. The sex is F, M or X. |
| `open,C600,P601,Ruan,Bo,M,1990-01-31` | Someone new is the applicant of a new case. |
| `recalculate,C400` | A household that hasn't changed is written again from the ties. |

### The codes
The first that fits is used: PA main applicant, SP spouse, CH child, PR parent, SB sibling,
GC grandchild, GP grandparent, SC stepchild, NN niece or nephew, AU aunt or uncle, CI child-in-law,
PI parent-in-law, SI sibling-in-law, WD ward, OR other relative, NR no recorded relationship.

## How sure it is
**Proved,** of the ties and households once they've been read:
- If the changes are accepted, everyone is in exactly one household, with their identifier and
  details as they were. That it's the right household, and that fair changes are accepted, is only
  tested.
- Someone whom no tie names is never worked out to be a relative, whatever their surname. Nobody is
  worked out to be a spouse, child, parent or ward without that very tie.
- In a recalculated household, a mother or father link points at a recorded parent of that sex, and
  is empty only if the household has none.
- The check of a household flags every child who has none of their recorded guardians in it.
- Each tie is either among those that the records state, or is listed as not expressed. Reading the
  stated ties off the records is only tested.

**Checked on every run,** before anything is saved: the old reader accepts the new file and reads
just what was meant, nobody is lost, repeated or altered, and each unchanged household has its old
bytes.

**Only tested:**
- the choice of code, against a plain model, and that changing surnames changes no code or link
- that the new writer's bytes are the old writer's, on generated households
- reading the CSV files, finding disagreements, and putting the findings in the report
- that a kill, a power cut or a second run never leaves records without their report
- all of the Python code

A million people take about 35 seconds, most of it in the old reader, and the largest process takes
2.2 GB.
