"""Makes an office's input files, and by the old writer, the records that should come of them.

Usage: large_office.py HOUSEHOLDS PEOPLE-IN-EACH

Everyone has the same surname. In every second household the mother becomes the applicant, and the
last child leaves for a new case. The codes and links here are set by hand.
"""

import sys
from datetime import date
from pathlib import Path

from household_file import Household, Member, write

count, size = map(int, sys.argv[1:])
old, expected, opened, ties, changes = [], [], [], [], []


def adult(identifier, sex, code):
    return Member(identifier, "Même", "Adult", sex, date(1980, 1, 1), code)


def child(identifier, code, mother=0, father=0):
    return Member(identifier, "Même", "Child", "F", date(2020, 1, 1), code, mother, father)


for n in range(count):
    father, mother, children = f"F{n}", f"M{n}", [f"K{n}-{k}" for k in range(size - 2)]
    ties.append(f"{father},spouse,{mother}\n")
    ties += [f"{parent},parent,{k}\n" for parent in (father, mother) for k in children]
    members = [adult(father, "M", "PA"), adult(mother, "F", "SP")]
    old.append(Household(f"C{n}", members + [child(k, "CH", 2, 1) for k in children]))
    if n % 2 == 0:
        expected.append(old[-1])
        continue

    changes.append(f"applicant,{mother}\nsplit,N{n},{children[-1]}\n")
    members = [adult(mother, "F", "PA"), adult(father, "M", "SP")]
    expected.append(Household(f"C{n}", members + [child(k, "CH", 1, 2) for k in children[:-1]]))
    opened.append(Household(f"N{n}", [child(children[-1], "PA")]))

Path("old.dat").write_bytes(write(old))
Path("expected.dat").write_bytes(write(expected + opened))
Path("ties.csv").write_text("".join(ties))
Path("changes.csv").write_text("".join(changes))
