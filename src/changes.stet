// What a caseworker can do to households, and the file that lists it.
import time
import ./cells { identifier }
import ./records { CaseNumber, Group, Name, Person, PersonId }
import ./register { Departure, Leaver }
import ./rows { Row }

pub type Change =
  | split(CaseNumber, applicant: PersonId, others: List<PersonId>)
  | move(to: CaseNumber, List<PersonId>)
  | reunite(into: CaseNumber, from: CaseNumber)
  | applicant(PersonId)
  | open(CaseNumber, Person)
  | add(CaseNumber, Person)
  | recalculate(CaseNumber)

// Where someone is after this change, if they were at `home`, which is none if they weren't on
// file.
pub spec fn Change.home_after(self, id: Text, home: CaseNumber?) -> CaseNumber? {
  match self {
    :split(number, applicant, others) if id == applicant or any other in others { other == id } =>
      number
    :move(number, ids) if any mover in ids { mover == id } => number
    :reunite(into, from) if home == from => into
    :open(number, person) | :add(number, person) if id == person.id => number
    else => home
  }
}

// The person whom this change makes the applicant of the household that they end up in.
pub spec fn Change.new_applicant(self) -> PersonId? {
  match self {
    :split(_, id, _) | :applicant(id) => id
    :open(_, person) => person.id
    :move(_, _) | :reunite(_, _) | :add(_, _) | :recalculate(_) => none
  }
}

pub spec fn Change.admits(self, person: Person) -> Bool {
  self is :open(_, newcomer) | :add(_, newcomer) and newcomer == person
}

pub spec fn newcomers_in(made: [Change]) -> [Person] {
  made.filter_map(change => if change is :open(_, person) | :add(_, person) {
    person
  } else {
    none
  })
}

pub spec fn admits_nobody_unborn(made: [Change], today: time.Date) -> Bool {
  every change in made {
    if change is :open(_, newcomer) | :add(_, newcomer) { newcomer.born <= today }
  }
}

// Where someone is once these changes have been made to these households, in order.
pub spec fn home_after(groups: [Group], made: [Change], id: Text) -> CaseNumber? {
  last = made.last() else return groups.last_where(group => group.lists(id))?.case_number
  last.home_after(id, home_after(groups, made[..made.size - 1], id))
}

// Who a case's applicant is by then.
pub spec fn applicant_after(groups: [Group], made: [Change], number: CaseNumber) -> PersonId? {
  last =
    made.last() else return groups.last_where(group => group.case_number == number)?.members[0].id
  if last.new_applicant() is some(id) and home_after(groups, made, id) == number { return id }
  applicant_after(groups, made[..made.size - 1], number)
}

// How someone last left, if they're in the register by then.
pub spec fn departure_after(
  _groups: [Group],
  leavers: [Leaver],
  _made: [Change],
  id: Text,
) -> Departure? {
  leavers.last_where(leaver => leaver.person.id == id)?.departure
}

// Whether this very person, with these details, was on file, in the register or added by a change.
pub spec fn is_known_after(
  groups: [Group],
  leavers: [Leaver],
  made: [Change],
  person: Person,
) -> Bool {
  (any group in groups { group.members.has(person) })
    or (any leaver in leavers { leaver.person == person })
    or any change in made { change.admits(person) }
}

table Verb    | operands: Str {
  split       | "NEW-CASE,APPLICANT,PERSON..."
  move        | "CASE,PERSON..."
  reunite     | "CASE,CASE-THAT-JOINS-IT"
  applicant   | "PERSON"
  open        | "NEW-CASE,PERSON,SURNAME,GIVEN-NAMES,SEX,BORN"
  add         | "CASE,PERSON,SURNAME,GIVEN-NAMES,SEX,BORN"
  recalculate | "CASE"
}

pub fn parse(row: Row) -> Change {
  verb = Verb.from_name(row.cells[0]) else fail row.mistake(
    "\"{row.cells[0]}\" isn't one of {Verb.all.map(each => each.name).join(", ")}"
  )

  match (verb, row.cells.size - 1) {
    (:split, count) if count >= 2 =>
      :split(identifier(row, 1), identifier(row, 2), identifiers(row, 3))
    (:move, count) if count >= 2 => :move(identifier(row, 1), identifiers(row, 2))
    (:reunite, 2) => :reunite(identifier(row, 1), identifier(row, 2))
    (:applicant, 1) => :applicant(identifier(row, 1))
    (:open, 6) => :open(identifier(row, 1), newcomer(row))
    (:add, 6) => :add(identifier(row, 1), newcomer(row))
    (:recalculate, 1) => :recalculate(identifier(row, 1))
    else => fail row.mistake("expected {verb.name},{verb.operands}")
  }
}

fn identifiers(row: Row, from: Int) -> List<PersonId> {
  var found = List<PersonId>()
  for at in from..row.cells.size { found.push(identifier(row, at)) }
  found
}

fn name(row: Row, at: Int) -> Name {
  rows.refuse_spreadsheet_error(row.cells[at], row.line)
  cells.name(row, at)
}

fn newcomer(row: Row) -> Person {
  id = identifier(row, 2)
  surname = name(row, 3)
  if surname.is_empty() {
    fail row.mistake("someone with one name has it as their surname")
  }

  sex = cells.as_sex(row.cells[5]) else fail row.mistake("the sex isn't F, M or X")
  born = cells.as_birth_date(row.cells[6])
    else fail row.mistake("the birth date isn't a date like 2019-03-27")
  Person { id, surname, given: name(row, 4), sex, born }
}
