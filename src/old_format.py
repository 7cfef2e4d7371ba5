"""Converts between the types of old_format.stet and those of legacy/household_file.py."""

import household_file as old
from stet import Household, Line, Person, Relationship, Sex, Unreadable

# These repeat the tables in records.stet on purpose, so that a slip in either is noticed when the
# new records are read back.
SEXES = {"F": Sex.female, "M": Sex.male, "X": Sex.other}
RELATIONSHIPS = {
    "PA": Relationship.applicant,
    "SP": Relationship.spouse,
    "CH": Relationship.child,
    "PR": Relationship.parent,
    "SB": Relationship.sibling,
    "GC": Relationship.grandchild,
    "GP": Relationship.grandparent,
    "SC": Relationship.stepchild,
    "NN": Relationship.niece_or_nephew,
    "AU": Relationship.aunt_or_uncle,
    "CI": Relationship.child_in_law,
    "PI": Relationship.parent_in_law,
    "SI": Relationship.sibling_in_law,
    "WD": Relationship.ward,
    "OR": Relationship.other_relative,
    "NR": Relationship.unrelated,
}
LETTERS = {sex: letter for letter, sex in SEXES.items()}
CODES = {relationship: code for code, relationship in RELATIONSHIPS.items()}


def read(file):
    try:
        households = old.read(file)
    except old.FormatError as error:
        raise Unreadable(error.line, error.message) from None
    return [Household(h.case, [_line(member) for member in h.members]) for h in households]


def write(households):
    return old.write([old.Household(h.case_number, [_member(line) for line in h.lines]) for h in households])


def _line(member):
    person = Person(member.identifier, member.surname, member.given, SEXES[member.sex], member.born)
    return Line(person, RELATIONSHIPS[member.code], member.mother or None, member.father or None)


def _member(line):
    person = line.person
    return old.Member(
        person.id, person.surname, person.given, LETTERS[person.sex], person.born,
        CODES[line.relationship], line.mother or 0, line.father or 0,
    )
