#!/bin/sh
# Runs the built program on many households, and on the largest that the format allows.
set -e
top=$(dirname "$0")/..

check() {
  PYTHONPATH=$top/legacy python3 -B "$top/test/large_office.py" "$1" "$2"
  "$PROGRAM" write old.dat --first-run --ties ties.csv --changes changes.csv --date 2027-01-07 \
    --out "new$2" > summary
  cmp "new$2/households.dat" expected.dat
  grep -qx "Children flagged: $(($1 / 2))" summary
  grep -qx "Ties that the records don't express: $1" summary
  grep -qx "Disagreements to check: 0" summary

  "$PROGRAM" ties old.dat > draft.csv
  [ "$(grep -vc '^#' draft.csv)" = "$(grep -c . ties.csv)" ]
}

check 10000 5
check 200 99

# Each newcomer has the name and birth date of every child on file, and of all the other newcomers.
seq 50000 | sed 's/.*/open,X&,Y&,MÊME,child,M,2020-01-01/' > twins.csv
"$PROGRAM" write old.dat --first-run --ties ties.csv --changes twins.csv --date 2027-01-07 \
  --out twins > summary
grep -qx "Disagreements to check: 50000" summary
[ "$(grep -c 'same name and birth date as Child Même (K0-0) in C0$' twins/report.txt)" = 50000 ]

# Everyone is resettled, and then returns, so the register is emptied from its first row on.
everyone() {
  tr -d '\r' < old.dat | LC_ALL=C awk -v verb="$1" '
    /^H/ { printf "\n%s", verb == "return" ? "return," substr($0, 2, 10) : verb }
    /^P/ { printf ",%s", substr($0, 4, 10) }
    END { print "" }'
}

after() {
  folder=$1
  shift
  "$PROGRAM" write "$folder/households.dat" --left "$folder/left.csv" --ties ties.csv \
    --date 2027-01-07 "$@" > summary
}

everyone leave,departed,2026-12-20 > leave.csv
after twins --changes leave.csv --out gone
grep -qx "People who left or returned: 19800" summary
[ "$(grep -c 'without an adult guardian$' gone/report.txt)" = 0 ]
grep -qx "Ties that the records don't express: $(grep -c . ties.csv)" summary

after gone --out later
grep -qx "Ties that the records don't express: 0" summary
cmp later/households.dat gone/households.dat
cmp later/left.csv gone/left.csv

everyone return > return.csv
seq 50000 | sed 's/.*/leave,withdrew,2027-01-07,Y&/' >> return.csv
after later --changes return.csv --out back
cmp back/households.dat old.dat
[ "$(grep -c . back/left.csv)" = 50000 ]
grep -qx "Children flagged: 50000" summary

# Everyone's surname and birth date are corrected, and then put back.
corrections() {
  tr -d '\r' < old.dat | LC_ALL=C awk -v surname="$1" -v year="$2" '
    /^P/ {
      row = "correct," substr($0, 4, 10)
      print row ",surname," surname
      print row ",born," (substr($0, 67, 4) + year) "-01-01"
    }'
}

corrections Autre 1 > correct.csv
after back --changes correct.csv --out corrected
grep -qx "Details corrected: 39600" summary
[ "$(grep -c ' was corrected$' corrected/report.txt)" = 200 ]
[ "$(grep -ac 'Autre .*10101' corrected/households.dat)" = 19800 ]

corrections Même 0 > correct.csv
after corrected --changes correct.csv --out restored
cmp restored/households.dat old.dat

# Each new case has two siblings of one label, and a child who is the applicant's guardian.
seq 20000 | awk '{
  print "open,S" $1 ",A" $1 ",A" $1 ",,F,1990-01-01"
  print "add,S" $1 ",B" $1 ",B" $1 ",,F,2020-01-01"
  print "A" $1 ",sibling,~Ana\nB" $1 ",sibling,~Ana\nB" $1 ",guardian,A" $1 >> "ties.csv"
}' > sisters.csv
after restored --changes sisters.csv --out sisters
[ "$(grep -c 'is a child but is guardian of' sisters/report.txt)" = 20000 ]
[ "$(grep -c 'has a sibling in common with' sisters/report.txt)" = 20000 ]
