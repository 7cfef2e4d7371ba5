"""The office's old writer and reader of household files.

A file is Latin-1. Every line has 80 columns and ends in CR LF. Text is padded on the right with
spaces, and numbers on the left with zeros.

    Household   1 "H"   2-11 case number   12-13 number of people
    Person      1 "P"   2-3 line number    4-13 identifier   14-39 surname   40-65 given names
                66 sex  67-74 birth date   75-76 relationship to the person on line 01
                77-78 mother's line        79-80 father's line (00 if there's none)
    Trailer     1 "T"   2-8 number of households             9-17 number of people

The writer works nothing out. Whoever calls it supplies the codes and the line numbers.
"""

import re
from dataclasses import dataclass
from datetime import date

WIDTH = 80
ENCODING = "latin-1"
LINE_END = "\r\n"
CODES = "PA SP CH PR SB GC GP SC NN AU CI PI SI WD OR NR".split()

_HOUSEHOLD = re.compile(r"H(.{10})([0-9]{2}) {67}")
_PERSON = re.compile(r"P([0-9]{2})(.{10})(.{26})(.{26})(.)([0-9]{8})(..)([0-9]{2})([0-9]{2})")
_IDENTIFIER = re.compile(r"[A-Z0-9-]{1,10}")
_NAME = re.compile(r"[\x20-\x7e\xa0-\xff]*")


@dataclass
class Member:
    identifier: str
    surname: str
    given: str
    sex: str
    born: date
    code: str
    mother: int = 0
    father: int = 0


@dataclass
class Household:
    case: str
    members: list


class FormatError(Exception):
    def __init__(self, line, message):
        super().__init__(f"line {line}: {message}")
        self.line = line
        self.message = message


def write(households):
    """Returns the bytes of a file. A name that's too long for its columns is cut short."""
    lines = []
    for household in households:
        lines.append("H%-10s%02d" % (household.case, len(household.members)))
        for number, m in enumerate(household.members, 1):
            born = "%04d%02d%02d" % (m.born.year, m.born.month, m.born.day)
            lines.append(
                "P%02d%-10s%-26.26s%-26.26s%s%s%s%02d%02d"
                % (number, m.identifier, m.surname, m.given, m.sex, born, m.code, m.mother, m.father)
            )
    lines.append(_trailer(households))
    return "".join(line.ljust(WIDTH) + LINE_END for line in lines).encode(ENCODING)


def read(data):
    """Returns a file's households, or raises FormatError at its first mistake."""
    *lines, rest = data.decode(ENCODING).split(LINE_END)
    if rest:
        raise FormatError(len(lines) + 1, "the line doesn't end in CR LF")
    for number, line in enumerate(lines, 1):
        if len(line) != WIDTH:
            raise FormatError(number, f"the line has {len(line)} columns, not {WIDTH}")

    households, cases, people, at = [], set(), set(), 0
    while at < len(lines) and not lines[at].startswith("T"):
        household = _read_household(lines, at)
        _add_once(cases, household.case, at + 1)
        for offset, member in enumerate(household.members, 2):
            _add_once(people, member.identifier, at + offset)
        households.append(household)
        at += 1 + len(household.members)

    if at == len(lines):
        raise FormatError(at + 1, "the trailer is missing")
    if lines[at] != _trailer(households).ljust(WIDTH):
        raise FormatError(at + 1, "the trailer's totals are wrong")
    if at + 1 < len(lines):
        raise FormatError(at + 2, "there are lines after the trailer")
    return households


def _trailer(households):
    return "T%07d%09d" % (len(households), sum(len(h.members) for h in households))


def _add_once(seen, identifier, line):
    if identifier in seen:
        raise FormatError(line, f"{identifier} appears twice")
    seen.add(identifier)


def _read_identifier(field, line):
    identifier = field.rstrip(" ")
    if not _IDENTIFIER.fullmatch(identifier):
        raise FormatError(line, "an identifier has only capitals, digits and hyphens")
    return identifier


def _read_household(lines, at):
    header = _HOUSEHOLD.fullmatch(lines[at])
    if not header:
        raise FormatError(at + 1, "expected a household line")
    case, size = _read_identifier(header[1], at + 1), int(header[2])
    if size == 0:
        raise FormatError(at + 1, "the household is empty")
    if at + size >= len(lines):
        raise FormatError(at + 1, "the file ends inside this household")

    members = [_read_member(lines[at + n], n, at + n + 1) for n in range(1, size + 1)]
    if sum(member.code == "SP" for member in members) > 1:
        raise FormatError(at + 1, "the household has more than one spouse")
    for number, member in enumerate(members, 1):
        for role, link, sex in (("mother", member.mother, "F"), ("father", member.father, "M")):
            if link and (link > size or link == number or members[link - 1].sex != sex):
                raise FormatError(at + number + 1, f"line {link:02d} can't be the {role}")
    return Household(case, members)


def _read_member(text, expected_number, line):
    fields = _PERSON.fullmatch(text)
    if not fields:
        raise FormatError(line, "expected a person line")
    number, identifier, surname, given, sex, born, code, mother, father = fields.groups()
    surname, given = surname.rstrip(" "), given.rstrip(" ")
    if int(number) != expected_number:
        raise FormatError(line, f"expected line number {expected_number:02d}")
    if not surname or not _NAME.fullmatch(surname + given):
        raise FormatError(line, "the surname is blank, or a name has a control character")
    if sex not in "FMX":
        raise FormatError(line, "the sex isn't F, M or X")
    if code not in CODES:
        raise FormatError(line, "the relationship code is unknown")
    if (code == "PA") != (expected_number == 1):
        raise FormatError(line, "PA belongs on line 01, and only there")
    try:
        birth_date = date(int(born[:4]), int(born[4:6]), int(born[6:]))
    except ValueError:
        raise FormatError(line, "the birth date isn't a date") from None
    identifier = _read_identifier(identifier, line)
    return Member(identifier, surname, given, sex, birth_date, code, int(mother), int(father))
