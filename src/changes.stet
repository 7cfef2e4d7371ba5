// What a caseworker can do to households, and the file that lists it.
import time
import ./cells { identifier }
import ./details { Correction, Detail, Field }
import ./records { CaseNumber, Group, Household, Line, Person, PersonId }
import ./register { Departure, Leaver, Reason, has_case }
import ./rows { Row }

pub type Change =
  | split(CaseNumber, applicant: PersonId, others: List<PersonId>)
  | move(to: CaseNumber, List<PersonId>)
  | reunite(into: CaseNumber, from: CaseNumber)
  | applicant(PersonId)
  | open(CaseNumber, Person)
  | add(CaseNumber, Person)
  | recalculate(CaseNumber)
  | leave(Reason, time.Date, List<PersonId>)
  | come_back(to: CaseNumber, first: PersonId, others: List<PersonId>)
  | correct(PersonId, Detail)

// What a `leave` or a `return` did to one of its people.
pub type Movement = left(PersonId, Departure) | returned(PersonId, to: CaseNumber)

pub spec fn is_among(id: Text, ids: [PersonId]) -> Bool {
  any named in ids { named == id }
}

// Where someone is after this change, if they were at `home`, which is none if they weren't on
// file.
pub spec fn Change.home_after(self, id: Text, home: CaseNumber?) -> CaseNumber? {
  match self {
    :split(number, applicant, others) if id == applicant or any other in others { other == id } =>
      number
    :come_back(number, first, others) if id == first or is_among(id, others) => number
    :leave(_, _, ids) if is_among(id, ids) => none
    :move(number, ids) if any mover in ids { mover == id } => number
    :reunite(into, from) if home == from => into
    :open(number, person) | :add(number, person) if id == person.id => number
    else => home
  }
}

// The person whom this change makes the applicant of the household that they end up in.
// `is_new` says that there was no such case before.
pub spec fn Change.new_applicant(self, is_new: Bool) -> PersonId? {
  match self {
    :split(_, id, _) | :applicant(id) => id
    :open(_, person) => person.id
    :move(_, _) | :reunite(_, _) | :add(_, _) | :recalculate(_) | :leave(_, _, _) => none
    :correct(_, _) => none
    :come_back(_, first, _) => if is_new { first } else { none }
  }
}

// How someone is in the register after this change, if they were at `home` or had left `earlier`.
pub spec fn Change.departure_after(
  self,
  id: Text,
  home: CaseNumber?,
  earlier: Departure?,
) -> Departure? {
  match self {
    :leave(reason, date, ids) if is_among(id, ids) => Departure {
      case_number: try home,
      reason,
      date,
    }
    :come_back(_, first, others) if id == first or is_among(id, others) => none
    else => earlier
  }
}

pub spec fn Change.admits(self, person: Person) -> Bool {
  self is :open(_, newcomer) | :add(_, newcomer) and newcomer == person
}

// What this change makes of someone's details.
pub spec fn Change.person_after(self, person: Person) -> Person {
  if self is :correct(id, detail) and id == person.id { detail.given_to(person) } else { person }
}

spec fn last_correction(made: [Change], id: Text, field: Field) -> Detail? {
  made
    .filter_map(change => {
      if change is :correct(named, detail) and named == id and detail.field() == field {
        detail
      } else {
        none
      }
    })
    .last()
}

// They keep their identifier, and each detail is the last that a `correct` gave it, or else as it
// was.
pub spec fn corrected(person: Person, made: [Change]) -> Person {
  claim result.id == person.id
  claim every field: Field {
    field.of(result) == (last_correction(made, person.id, field) else field.of(person))
  }

  last = made.last() else return person
  last.person_after(corrected(person, made[..made.size - 1]))
}

// Only the details differ, and not the order, the codes or the links.
pub spec fn corrected_record(record: Household, made: [Change]) -> Household {
  lines = record.lines.map(line => Line { ..line, person: corrected(line.person, made) })
  Household { case_number: record.case_number, lines }
}

pub spec fn corrected_records(records: [Household], made: [Change]) -> [Household] {
  records.map(record => corrected_record(record, made))
}

pub spec fn corrected_group(group: Group, made: [Change]) -> Group {
  Group {
    case_number: group.case_number,
    members: group.members.map(member => corrected(member, made)),
  }
}

pub spec fn newcomers_in(made: [Change]) -> [Person] {
  made.filter_map(change => if change is :open(_, person) | :add(_, person) {
    person
  } else {
    none
  })
}

// No birth date that's typed, for a newcomer or in a correction, is after the run's date.
pub spec fn has_no_future_birth(made: [Change], today: time.Date) -> Bool {
  every change in made {
    match change {
      :open(_, newcomer) | :add(_, newcomer) => newcomer.born <= today
      :correct(_, :born(born)) => born <= today
      else => true
    }
  }
}

pub spec fn lets_nobody_leave_later(made: [Change], today: time.Date) -> Bool {
  every change in made {
    if change is :leave(_, date, _) { date <= today }
  }
}

pub spec fn reuses_no_case_number(made: [Change], earlier: [Leaver]) -> Bool {
  every change in made {
    if change is :open(number, _) | :split(number, _, _) { not has_case(earlier, number) }
  }
}

pub spec fn is_named_by_a_leave(made: [Change], id: Text) -> Bool {
  any change in made { change is :leave(_, _, ids) and is_among(id, ids) }
}

// Where someone is once these changes have been made to these households, in order.
pub spec fn home_after(groups: [Group], made: [Change], id: Text) -> CaseNumber? {
  last = made.last() else return groups.last_where(group => group.lists(id))?.case_number
  last.home_after(id, home_after(groups, made[..made.size - 1], id))
}

// Who a case's applicant is by then.
pub spec fn applicant_after(groups: [Group], made: [Change], number: CaseNumber) -> PersonId? {
  last =
    made.last() else return groups.last_where(group => group.case_number == number)?.members[0].id
  earlier = applicant_after(groups, made[..made.size - 1], number)
  if last.new_applicant(earlier is none) is some(id) and home_after(groups, made, id) == number {
    return id
  }

  earlier
}

// How someone last left, if they're in the register by then.
pub spec fn departure_after(
  groups: [Group],
  leavers: [Leaver],
  made: [Change],
  id: Text,
) -> Departure? {
  claim result is none
    or is_named_by_a_leave(made, id)
    or any leaver in leavers { leaver.person.id == id and result == leaver.departure }

  last = made.last() else return leavers.last_where(leaver => leaver.person.id == id)?.departure
  rest = made[..made.size - 1]
  last.departure_after(id, home_after(groups, rest, id), departure_after(groups, leavers, rest, id))
}

// One for each person in each `leave` or `return`, in order.
pub spec fn movements_in(groups: [Group], leavers: [Leaver], made: [Change]) -> [Movement] {
  last = made.last() else return []
  earlier = movements_in(groups, leavers, made[..made.size - 1])
  match last {
    :leave(_, _, ids) => earlier
      + ids.filter_map(id => Movement.left(id, try departure_after(groups, leavers, made, id)))
    :come_back(number, first, others) =>
      earlier + [Movement.returned(first, number)] + others.map(id => Movement.returned(id, number))
    else => earlier
  }
}

// Whether this is someone who was on file, in the register or added, with the details that they
// have by then.
pub spec fn is_known_after(
  groups: [Group],
  leavers: [Leaver],
  made: [Change],
  person: Person,
) -> Bool {
  any first: Person {
    was_entered(groups, leavers, made, first) and corrected(first, made) == person
  }
}

// Whether this very person, with these details, was on file, in the register or added by a change.
pub spec fn was_entered(
  groups: [Group],
  leavers: [Leaver],
  made: [Change],
  person: Person,
) -> Bool {
  (any group in groups { group.members.has(person) })
    or (any leaver in leavers { leaver.person == person })
    or any change in made { change.admits(person) }
}

// A newcomer has the details that they were added with, if no earlier row corrected them.
pub proof fn known_after_one_more(
  groups: [Group],
  leavers: [Leaver],
  made: [Change],
  change: Change,
) {
  require if change is :open(_, newcomer) | :add(_, newcomer) {
    corrected(newcomer, made) == newcomer
  }

  claim every person: Person {
    is_known_after(groups, leavers, made + [change], person)
      == (change.admits(person) or any earlier: Person {
        is_known_after(groups, leavers, made, earlier) and change.person_after(earlier) == person
      })
  }
}

// No `leave` is dated before the birth date that one of its people has at that row.
pub spec fn lets_nobody_leave_unborn(groups: [Group], leavers: [Leaver], made: [Change]) -> Bool {
  last = made.last() else return true
  rest = made[..made.size - 1]
  lets_nobody_leave_unborn(groups, leavers, rest) and every person: Person {
    if last is :leave(_, date, ids) and is_among(person.id, ids) {
      not is_known_after(groups, leavers, rest, person) or person.born <= date
    }
  }
}

// Whether there's one for each `correct`, in order, with the details that its person had just
// before.
pub spec fn are_corrections_in(
  groups: [Group],
  leavers: [Leaver],
  made: [Change],
  listed: [Correction],
) -> Bool {
  last = made.last() else return listed.size == 0
  rest = made[..made.size - 1]
  :correct(id, detail) = last else return are_corrections_in(groups, leavers, rest, listed)
  listed.last() is some(correction)
    and correction.before.id == id
    and correction.detail == detail
    and is_known_after(groups, leavers, rest, correction.before)
    and are_corrections_in(groups, leavers, rest, listed[..listed.size - 1])
}

table Verb    | operands: Str {
  split       | "NEW-CASE,APPLICANT,PERSON..."
  move        | "CASE,PERSON..."
  reunite     | "CASE,CASE-THAT-JOINS-IT"
  applicant   | "PERSON"
  open        | "NEW-CASE,PERSON,SURNAME,GIVEN-NAMES,SEX,BORN"
  add         | "CASE,PERSON,SURNAME,GIVEN-NAMES,SEX,BORN"
  recalculate | "CASE"
  leave       | "REASON,DATE,PERSON..."
  come_back   | "CASE,PERSON..."
  correct     | "PERSON,FIELD,VALUE"
}

// The word that begins its row. `return` is a keyword in Stet, so the code calls that `come_back`.
fn Verb.word(self) -> Str {
  if self is :come_back { "return" } else { @name }
}

pub fn parse(row: Row) -> Change {
  verb = Verb.all.first_where(each => each.word() == row.cells[0]) else fail row.mistake(
    "\"{row.cells[0]}\" isn't one of {Verb.all.map(each => each.word()).join(", ")}"
  )

  match (verb, row.cells.size - 1) {
    (:split, count) if count >= 2 =>
      :split(identifier(row, 1), identifier(row, 2), identifiers(row, 3))
    (:move, count) if count >= 2 => :move(identifier(row, 1), identifiers(row, 2))
    (:reunite, 2) => :reunite(identifier(row, 1), identifier(row, 2))
    (:applicant, 1) => :applicant(identifier(row, 1))
    (:open, 6) => :open(identifier(row, 1), cells.person(row, 2, :newcomer))
    (:add, 6) => :add(identifier(row, 1), cells.person(row, 2, :newcomer))
    (:recalculate, 1) => :recalculate(identifier(row, 1))
    (:leave, count) if count >= 3 =>
      :leave(register.reason(row, 1), cells.date(row, 2), identifiers(row, 3))
    (:come_back, count) if count >= 2 =>
      :come_back(identifier(row, 1), identifier(row, 2), identifiers(row, 3))
    (:correct, _) => correction(row)
    else => fail row.mistake("expected {verb.word()},{verb.operands}")
  }
}

fn identifiers(row: Row, from: Int) -> List<PersonId> {
  var found = List<PersonId>()
  for at in from..row.cells.size { found.push(identifier(row, at)) }
  found
}

fn correction(row: Row) -> Change {
  (last, expected) = (row.cells.size - 1, "Expected correct,{Verb.correct.operands}")
  if last < 2 {
    fail cells.mistake(row, last, "has no field after it. {expected}")
  }

  if last > 3 {
    fail cells.mistake(row, last, "is an extra cell. {expected}")
  }

  id = identifier(row, 1)
  field = Field.from_name(row.cells[2])
    else fail cells.mistake(row, 2, "isn't surname, given, sex or born")

  // A row comes without the empty cells at its end.
  if last == 3 { return :correct(id, cells.detail(row, 3, field)) }
  if field is :given { return :correct(id, :given("")) }
  fail cells.mistake(row, 2, "has no value after it. Only given may be empty")
}
