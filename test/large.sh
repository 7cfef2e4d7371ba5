#!/bin/sh
# Runs the built program on many households, and on the largest that the format allows.
# Each trial has an empty folder of its own, and makes all the files that it needs.
set -e
top=$(cd "$(dirname "$0")/.." && pwd)

trial() {
  echo "$*"
  (cd "$(mktemp -d ./trial.XXXXXX)"; "$@")
}

# Makes old.dat, ties.csv, changes.csv and expected.dat, for $1 households of $2 people.
make_office() {
  PYTHONPATH=$top/legacy python3 -B "$top/test/large_office.py" "$1" "$2"
}

# Makes left.csv, with 50,000 people who left earlier.
make_register() {
  seq 50000 | sed 's/.*/Y&,MÊME,child,M,2020-01-01,X&,withdrew,2027-01-07/' > left.csv
}

# Runs write with ties.csv, and saves what it prints as summary.
write() {
  "$PROGRAM" write "$@" --ties ties.csv --date 2027-01-07 > summary
}

# The same, on the records and the register that an earlier run saved in the folder $1.
write_after() {
  folder=$1
  shift
  write "$folder/households.dat" --left "$folder/left.csv" "$@"
}

# Prints rows for 50,000 newcomers, who all have the name and birth date of every child on file.
twins_rows() {
  seq 50000 | sed 's/.*/open,X&,Y&,MÊME,child,M,2020-01-01/'
}

# Prints a row for each household in old.dat, which is $1 followed by all its people.
everyone_rows() {
  tr -d '\r' < old.dat | LC_ALL=C awk -v verb="$1" '
    /^H/ { printf "\n%s", verb == "return" ? "return," substr($0, 2, 10) : verb }
    /^P/ { printf ",%s", substr($0, 4, 10) }
    END { print "" }'
}

# Prints rows that give everyone in old.dat the surname $1, and a birth date $2 years later.
correction_rows() {
  tr -d '\r' < old.dat | LC_ALL=C awk -v surname="$1" -v year="$2" '
    /^P/ {
      row = "correct," substr($0, 4, 10)
      print row ",surname," surname
      print row ",born," (substr($0, 67, 4) + year) "-01-01"
    }'
}

half_the_households_change() {
  make_office "$1" "$2"
  write old.dat --first-run --changes changes.csv --out new
  cmp new/households.dat expected.dat
  grep -qx "Children flagged: $(($1 / 2))" summary
  grep -qx "Ties that the records don't express: $1" summary
  grep -qx "Disagreements to check: 0" summary

  "$PROGRAM" ties old.dat > draft.csv
  [ "$(grep -vc '^#' draft.csv)" = "$(grep -c . ties.csv)" ]
}

every_newcomer_matches() {
  make_office 200 99
  twins_rows > twins.csv
  write old.dat --first-run --changes twins.csv --out twins
  grep -qx "Disagreements to check: 50000" summary
  [ "$(grep -c 'same name and birth date as Child Même (K0-0) in C0$' twins/report.txt)" = 50000 ]
}

# The register is emptied from its first row on, as 50,000 children who stayed on file go into it.
everyone_leaves_and_returns() {
  make_office 200 99
  twins_rows > twins.csv
  write old.dat --first-run --changes twins.csv --out twins

  everyone_rows leave,departed,2026-12-20 > leave.csv
  write_after twins --changes leave.csv --out gone
  grep -qx "People who left or returned: 19800" summary
  [ "$(grep -c 'without an adult guardian$' gone/report.txt)" = 0 ]
  grep -qx "Ties that the records don't express: $(grep -c . ties.csv)" summary

  write_after gone --out later
  grep -qx "Ties that the records don't express: 0" summary
  cmp later/households.dat gone/households.dat
  cmp later/left.csv gone/left.csv

  everyone_rows return > return.csv
  seq 50000 | sed 's/.*/leave,withdrew,2027-01-07,Y&/' >> return.csv
  write_after later --changes return.csv --out back
  cmp back/households.dat old.dat
  [ "$(grep -c . back/left.csv)" = 50000 ]
  grep -qx "Children flagged: 50000" summary
}

everyone_is_corrected_and_put_back() {
  make_office 200 99
  make_register
  correction_rows Autre 1 > correct.csv
  write old.dat --left left.csv --changes correct.csv --out corrected
  grep -qx "Details corrected: 39600" summary
  [ "$(grep -c ' was corrected$' corrected/report.txt)" = 200 ]
  [ "$(grep -ac 'Autre .*10101' corrected/households.dat)" = 19800 ]

  correction_rows Même 0 > restore.csv
  write_after corrected --changes restore.csv --out restored
  cmp restored/households.dat old.dat
}

# Each new case has two siblings of one label, and a child who is the applicant's guardian.
every_new_case_is_questioned() {
  make_office 200 99
  make_register
  seq 20000 | awk '{
    print "open,S" $1 ",A" $1 ",A" $1 ",,F,1990-01-01"
    print "add,S" $1 ",B" $1 ",B" $1 ",,F,2020-01-01"
    print "A" $1 ",sibling,~Ana\nB" $1 ",sibling,~Ana\nB" $1 ",guardian,A" $1 >> "ties.csv"
  }' > sisters.csv
  write old.dat --left left.csv --changes sisters.csv --out sisters
  [ "$(grep -c 'is a child but is guardian of' sisters/report.txt)" = 20000 ]
  [ "$(grep -c 'has a sibling in common with' sisters/report.txt)" = 20000 ]
}

trial half_the_households_change 10000 5
trial half_the_households_change 200 99
trial every_newcomer_matches
trial everyone_leaves_and_returns
trial everyone_is_corrected_and_put_back
trial every_new_case_is_questioned
