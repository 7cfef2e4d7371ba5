"""Prints examples/households.dat, by the old writer. Everyone in it is invented."""

import sys
from datetime import date

from household_file import Household, Member, write

HOUSEHOLDS = [
    Household("C100", [
        Member("P101", "Darwan", "Yusuf", "M", date(1981, 3, 14), "PA", mother=5),
        Member("P102", "Keshmi", "Leila", "F", date(1984, 7, 2), "SP"),
        Member("P103", "Darwan", "Samir", "M", date(2012, 11, 30), "CH", mother=2, father=1),
        Member("P104", "Darwan", "Nour", "F", date(2016, 2, 29), "CH", mother=2, father=1),
        Member("P105", "Oresh", "Maryam", "F", date(1957, 1, 1), "PR"),
    ]),
    # Patrice shares the family's surname, and is no relation.
    Household("C200", [
        Member("P201", "Mulenzi", "Thérèse", "F", date(1969, 5, 20), "PA"),
        Member("P202", "Mulenzi", "Désiré", "M", date(2014, 9, 9), "GC"),
        Member("P203", "Mulenzi", "Patrice", "M", date(1990, 12, 1), "NR"),
    ]),
    Household("C300", [
        Member("P301", "Mulenzi", "Agnès", "F", date(1996, 4, 17), "PA"),
        Member("P302", "Bakoyo", "Inès", "F", date(2021, 6, 5), "CH", mother=1),
    ]),
    Household("C400", [
        Member("P401", "Quiñal", "Ramón", "M", date(1975, 8, 23), "PA"),
        Member("P402", "Teyu", "", "F", date(2013, 1, 1), "WD"),
    ]),
]

if __name__ == "__main__":
    sys.stdout.buffer.write(write(HOUSEHOLDS))
