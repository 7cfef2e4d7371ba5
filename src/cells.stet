// Reads the kinds of cell that more than one of the CSV files has.
import time { Date }
import ./records { BirthDate, Name, PersonId, Sex }
import ./rows { Row }

pub fn mistake(row: Row, at: Int, why: Str) -> rows.Mistake {
  row.mistake("\"{row.cells[at]}\" {why}")
}

pub fn identifier(row: Row, at: Int) -> PersonId {
  PersonId.of(row.cells[at]) else fail mistake(row, at, "isn't 1 to 10 capitals, digits or hyphens")
}

// The old writer cut a long name short. This leaves it to the caseworker to say how.
pub fn name(row: Row, at: Int) -> Name {
  Name.of(row.cells[at]) else fail mistake(row, at, "doesn't fit in 26 Latin-1 characters")
}

pub fn date(row: Row, at: Int) -> Date {
  Date.read(row.cells[at]) else fail mistake(row, at, "isn't a date like 2019-03-27")
}

pub fn sex(row: Row, at: Int) -> Sex {
  as_sex(row.cells[at]) else fail mistake(row, at, "isn't F, M or X")
}

pub fn birth_date(row: Row, at: Int) -> BirthDate {
  as_birth_date(row.cells[at]) else fail mistake(row, at, "isn't a birth date like 2019-03-27")
}

pub fn as_sex(cell: Str) -> Sex? { Sex.all.first_where(sex => sex.letter == cell) }

pub fn as_birth_date(cell: Str) -> BirthDate? { BirthDate.of(try Date.read(cell)) }
