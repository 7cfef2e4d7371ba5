// Reads the kinds of cell that more than one of the CSV files has.
import time { Date }
import ./details { Detail, Field }
import ./records { BirthDate, Name, Person, PersonId, Sex }
import ./rows { Row }

// The kind of row that someone's details are read from. All three go by the same rules, except that
// the register may have a name that's a spreadsheet's error, as the records may. A newcomer's
// refusals also have words and an order of their own.
pub type Source = newcomer | correction | register

pub fn mistake(row: Row, at: Int, why: Str) -> rows.Mistake {
  row.mistake("\"{row.cells[at]}\" {why}")
}

pub fn identifier(row: Row, at: Int) -> PersonId {
  PersonId.of(row.cells[at]) else fail mistake(row, at, "isn't 1 to 10 capitals, digits or hyphens")
}

pub fn date(row: Row, at: Int) -> Date {
  Date.read(row.cells[at]) else fail mistake(row, at, "isn't a date like 2019-03-27")
}

// Reads the five cells PERSON,SURNAME,GIVEN-NAMES,SEX,BORN, the first of which is at `at`.
pub fn person(row: Row, at: Int, source: Source) -> Person {
  id = identifier(row, at)
  surname = read_surname(row, at + 1, source)

  // A newcomer's given names are judged last, and anyone else's in their turn.
  given = if source is :newcomer { none } else { read_name(row, at + 2, source) }
  sex = read_sex(row, at + 3, source)
  born = read_birth_date(row, at + 4, source)
  Person { id, surname, given: given else read_name(row, at + 2, source), sex, born }
}

// Reads the new value in a `correct` row.
pub fn detail(row: Row, at: Int, field: Field) -> Detail {
  match field {
    :surname => :surname(read_surname(row, at, :correction))
    :given => :given(read_name(row, at, :correction))
    :sex => :sex(read_sex(row, at, :correction))
    :born => :born(read_birth_date(row, at, :correction))
  }
}

// The old writer cut a long name short. This leaves it to the caseworker to say how.
fn read_name(row: Row, at: Int, source: Source) -> Name {
  if source is not :register { rows.refuse_spreadsheet_error(row.cells[at], row.line) }
  Name.of(row.cells[at]) else fail mistake(row, at, "doesn't fit in 26 Latin-1 characters")
}

fn read_surname(row: Row, at: Int, source: Source) -> Name {
  surname = read_name(row, at, source)
  if not surname.is_empty() { return surname }
  if source is :register { fail mistake(row, 0, "has no surname") }
  fail row.mistake("someone with one name has it as their surname")
}

fn read_sex(row: Row, at: Int, source: Source) -> Sex {
  if Sex.all.first_where(sex => sex.letter == row.cells[at]) is some(sex) { return sex }
  if source is :newcomer { fail row.mistake("the sex isn't F, M or X") }
  fail mistake(row, at, "isn't F, M or X")
}

fn read_birth_date(row: Row, at: Int, source: Source) -> BirthDate {
  if Date.read(row.cells[at]) is some(day) and BirthDate.of(day) is some(born) { return born }
  if source is :newcomer {
    fail row.mistake("the birth date isn't a date like 2019-03-27")
  }

  fail mistake(row, at, "isn't a birth date like 2019-03-27")
}
