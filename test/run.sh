#!/bin/sh
# Runs the built program on the example, and has the old Python code judge what it wrote.
set -e
top=$(dirname "$0")/..
examples=$top/examples

"$PROGRAM" write "$examples/households.dat" --first-run --ties "$examples/ties.csv" \
  --changes "$examples/changes.csv" --date 2027-01-07 --out new
cmp new/report.txt "$examples/report.txt"

PYTHONPATH=$top/legacy python3 -B - <<'END'
import os
from household_file import read, write

saved = open("new/households.dat", "rb").read()
assert [household.case for household in read(saved)] == ["C100", "C200", "C400", "C500"]
assert write(read(saved)) == saved
for name in os.listdir("new"):
    assert os.stat(f"new/{name}").st_mode & 0o077 == 0, f"others can read {name}"
END

"$PROGRAM" write "$examples/households.dat" --first-run --ties "$examples/ties.csv" --out same
cmp same/households.dat "$examples/households.dat"
