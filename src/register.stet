// The people who have left the file, and left.csv, which remembers them from one run to the next.
import csv
import time { Date }
import ./cells
import ./records { CaseNumber, Household, Person, PersonId }
import ./rows { Mistake, Row }

pub type Reason = died | departed | withdrew

// The case that someone left, why and when.
pub data Departure { case_number: CaseNumber, reason: Reason, date: Date }
pub data Leaver { person: Person, departure: Departure }
pub type Departures = Map<Text, Departure>  // The keys are identifiers.

pub fn Departure.words(self) -> Text { "{@reason.name} on {@date}" }

pub spec fn times_registered(leavers: [Leaver], person: Person) -> Int {
  leavers.count(leaver => leaver.person == person)
}

pub spec fn is_registered(leavers: [Leaver], id: Text) -> Bool {
  any leaver in leavers { leaver.person.id == id }
}

pub spec fn has_case(leavers: [Leaver], number: CaseNumber) -> Bool {
  any leaver in leavers { leaver.departure.case_number == number }
}

// A file, and the people who were read from it. Only this module can make one.
pub type Register { pub readonly file: Text, pub readonly leavers: List<Leaver> }

table Column  | title: Str {
  id          | "PERSON"
  surname     | "SURNAME"
  given       | "GIVEN-NAMES"
  sex         | "SEX"
  born        | "BORN"
  case_number | "CASE"
  reason      | "REASON"
  date        | "DATE"
}

// Reads the register that goes with these records.
pub fn Register.new(take file: Text, households: [Household]) -> Register {
  claim if succeeds { result.file == old file }

  var leavers = List<Leaver>(), lines = Map<Text, Int>()
  for row in rows.parse(file, name_columns: [Int(Column.surname), Int(Column.given)]) {
    leaver = parse(row)
    if lines.put(leaver.person.id, row.line) is some(first) {
      fail row.mistake("{leaver.person.id} is already on line {first}")
    }

    leavers.push(leaver)
  }

  for household in households {
    for entry in household.lines {
      line = lines.get(entry.person.id) else continue
      message = "{entry.person.id} is on file, in {household.case_number}. "
        + "Use the left.csv that was saved with these records"
      fail Mistake { line, message }
    }
  }

  Register { file, leavers }
}

pub fn Register.people(self) -> List<Person> { @leavers.map(leaver => leaver.person) }

pub spec fn are_departures_of(departures: Departures, leavers: [Leaver]) -> Bool {
  (every id: Text { departures.has(id) == is_registered(leavers, id) })
    and every id, departure in departures {
      any leaver in leavers { leaver.person.id == id and leaver.departure == departure }
    }
}

pub fn Register.departures(self) -> Departures {
  claim are_departures_of(result, @leavers)

  var departures: Departures = Map()
  for leaver in @leavers { departures[leaver.person.id] = leaver.departure }
  departures
}

// Returns the first of these who left each case.
pub fn leavers_by_case(leavers: [Leaver]) -> Map<CaseNumber, PersonId> {
  claim every number: CaseNumber { result.has(number) == has_case(leavers, number) }

  var found = Map<CaseNumber, PersonId>()
  for leaver in leavers {
    _ = found.get_or_insert(leaver.departure.case_number, leaver.person.id)
  }

  found
}

fn parse(row: Row) -> Leaver {
  if Column.all.get(row.cells.size) is some(missing) {
    fail cells.mistake(row, 0, "has no {missing.title} cell. Expected {titles()}")
  }

  if row.cells.size > Column.all.size {
    fail cells.mistake(row, row.cells.size - 1, "is an extra cell. Expected {titles()}")
  }

  person = cells.person(row, Int(Column.id), :register)
  departure = Departure {
    case_number: cells.identifier(row, Int(Column.case_number)),
    reason: reason(row, Int(Column.reason)),
    date: cells.date(row, Int(Column.date)),
  }

  Leaver { person, departure }
}

fn titles() -> Text { Column.all.map(column => column.title).join(",") }

pub fn reason(row: Row, at: Int) -> Reason {
  Reason.from_name(row.cells[at])
    else fail cells.mistake(row, at, "isn't died, departed or withdrew")
}

pub fn encode(leavers: [Leaver]) -> Text {
  var file = csv.Writer.for_programs(',', line_ending: :lf)
  for Leaver { person, departure } in leavers {
    file.write_row([
      person.id,
      person.surname,
      person.given,
      person.sex.letter,
      "{person.born}",
      departure.case_number,
      departure.reason.name,
      "{departure.date}",
    ])
  }

  file.take_text()
}
