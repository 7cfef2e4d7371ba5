// Who is in which household and who has left, as the changes are made one by one.
import time { Date }
import ./changes { Change, applicant_after, departure_after, home_after, is_among, is_known_after }
import ./details { Detail }
import ./records { CaseNumber, Group, Person, PersonId, have_same_people, max_members }
import ./register { Departure, Leaver, Reason, times_registered }

pub type Refusal =
  | unknown_person(Text)
  | unknown_case(Text)
  | person_exists(Text)
  | has_left(Text)
  | has_not_left(Text)
  | case_exists(Text)
  | already_there(person: Text, case_number: Text)
  | nobody_left(Text)
  | no_applicant(Text)
  | too_large(Text)

pub fn Refusal.message(self) -> Text {
  match self {
    :unknown_person(id) => "{id} isn't on file"
    :unknown_case(number) => "there's no case {number}"
    :person_exists(id) => "{id} is already someone's identifier"
    :has_left(id) => "{id} has left. To bring them back, use return,CASE,{id}"
    :has_not_left(id) => "{id} can't return, as they aren't in the register of those who have left"
    :case_exists(number) => "case number {number} is taken"
    :already_there(id, number) => "{id} is already in {number}"
    :nobody_left(number) => "nobody is left in {number}"
    :no_applicant(number) =>
      "the main applicant has left {number}. Name another, with applicant,PERSON"
    :too_large(number) => "{number} would have more than the format's {max_members} people"
  }
}

// The register is in the order of its turns, so taking someone out of it moves nobody else.
type Place = household(CaseNumber) | register(Departure, turn: Int)
type Placed { person: Person, place: Place }

// The roll has everyone who has been in the household, in order of arrival. So someone who leaves
// and comes back has their old place.
type Case { applicant: PersonId, roll: Set<PersonId> }

// A person's one entry in `people` says where they are, so nobody can be in two households, or in
// a household and the register.
pub type Caseload { people: Map<Text, Placed>, cases: Map<CaseNumber, Case>, next_turn: Int = 0 }
  claim every id, placed in @people { placed.person.id == id }
  claim every id, placed in @people {
    if placed.place is :household(number) { @cases.get(number) is some(case) and case.roll.has(id) }
  }
  // Nothing removes a person, or alters their identifier. `apply` says what becomes of their
  // details.
  claim every method {
    every id, _ in old @people { @people.has(id) }
  }
  // Nor does anything reorder a roll.
  claim every method {
    every number, case in old @cases {
      @cases.get(number) is some(now) and case.roll.keys().is_prefix_of(now.roll.keys())
    }
  }

pub fn Caseload.new(groups: [Group], leavers: [Leaver]) -> Caseload {
  claim if succeeds { groups.all_distinct(group => group.case_number) }
  claim if succeeds {
    every group in groups { result.began_with(group) }
  }

  claim if succeeds { result.is_outcome_of(groups, leavers, []) }

  var caseload = Caseload.of_households(groups)
  for at, leaver in leavers {
    invariant every group in groups { caseload.began_with(group) }
    invariant caseload.is_outcome_of(groups, leavers[..at], [])

    caseload.remember(leaver)
  }

  caseload
}

// Whether it has just the people, places and applicants that these changes give.
pub spec fn Caseload.is_outcome_of(
  self,
  groups: [Group],
  leavers: [Leaver],
  made: [Change],
) -> Bool {
  (every person: Person {
    @knows(person) == is_known_after(groups, leavers, made, person)
  })
    and (every id: Text { @home(id) == home_after(groups, made, id) })
    and (every id: Text { @departure(id) == departure_after(groups, leavers, made, id) })
    and every number: CaseNumber { @applicant(number) == applicant_after(groups, made, number) }
}

fn Caseload.remember(edit self, leaver: Leaver) {
  person = leaver.person
  if @people.has(person.id) { fail Refusal.person_exists(person.id) }
  @people[person.id] = Placed { person, place: :register(leaver.departure, @next_turn) }
  @next_turn += 1
}

fn Caseload.of_households(groups: [Group]) -> Caseload {
  claim if succeeds {
    every id: Text { result.departure(id) is none }
  }

  claim if succeeds { groups.all_distinct(group => group.case_number) }
  claim if succeeds {
    every group in groups { result.began_with(group) }
  }

  claim if succeeds {
    every person: Person {
      result.knows(person) == any group in groups { group.members.has(person) }
    }
  }

  claim if succeeds {
    every id: Text { result.home(id) == home_after(groups, [], id) }
  }

  claim if succeeds {
    every number: CaseNumber {
      result.applicant(number) == applicant_after(groups, [], number)
    }
  }

  var caseload = Caseload { people: Map(), cases: Map() }
  for at, group in groups {
    invariant groups[..at].all_distinct(done => done.case_number)
    invariant every done in groups[..at] { caseload.began_with(done) }
    invariant every person: Person {
      caseload.knows(person) == any done in groups[..at] { done.members.has(person) }
    }

    invariant every id: Text { caseload.home(id) == home_after(groups[..at], [], id) }
    invariant every number: CaseNumber {
      caseload.applicant(number) == applicant_after(groups[..at], [], number)
    }

    caseload.admit_group(group)
  }

  caseload
}

fn Caseload.admit_group(edit self, group: Group) {
  claim if succeeds {
    not (old @cases).has(group.case_number) and @began_with(group)
  }

  claim if succeeds {
    every person: Person {
      @knows(person) == ((old self).knows(person) or group.members.has(person))
    }
  }

  claim if succeeds {
    every id: Text {
      @home(id) == if group.lists(id) { group.case_number } else { (old self).home(id) }
    }
  }

  claim if succeeds {
    every number: CaseNumber {
      @applicant(number)
        == if number == group.case_number {
          group.members[0].id
        } else {
          (old self).applicant(number)
        }
    }
  }

  @open(group.case_number, group.members[0].id)
  for at, person in group.members {
    invariant @cases.get(group.case_number) is some(case)
      and case.roll.keys() == group.members[..at].map(done => done.id)
    invariant every other: Person {
      @knows(other) == ((old self).knows(other) or group.members[..at].has(other))
    }

    invariant every id: Text {
      is_admitted = any done in group.members[..at] { done.id == id }
      @home(id) == if is_admitted { group.case_number } else { (old self).home(id) }
    }

    @admit(person, group.case_number)
  }
}

pub fn Caseload.has(self, id: Str) -> Bool { @people.has(id) }

pub fn Caseload.person(self, id: Str) -> read Person {
  require @has(id)
  claim result.id == id and @knows(result)

  @people[id].person
}

// A change that's refused may be partly made, so don't use the caseload after that.
pub fn Caseload.apply(edit self, change: Change) {
  claim succeeds == (old self).allows(change)

  // It moves the people that it names to where it says, and nobody else.
  claim if succeeds {
    every id: Text { @home(id) == change.home_after(id, (old self).home(id)) }
  }

  claim if succeeds {
    every id: Text {
      @departure(id) == change.departure_after(id, (old self).home(id), (old self).departure(id))
    }
  }

  // It gives a household the applicant that it names, and every other keeps its own.
  claim if succeeds {
    every number: CaseNumber {
      earlier = (old self).applicant(number)
      @applicant(number)
        == if change.new_applicant(earlier is none) is some(id) and @home(id) == number {
          id
        } else {
          earlier
        }
    }
  }

  // Only a `correct` alters anyone's details.
  claim if succeeds {
    every person: Person {
      @knows(person)
        == (change.admits(person) or any earlier: Person {
          (old self).knows(earlier) and change.person_after(earlier) == person
        })
    }
  }

  match change {
    :split(number, applicant, others) => {
      @open(number, applicant)
      @move(applicant, number)
      @move_all(others, number)
    }
    :move(number, ids) => @move_all(ids, number)
    :reunite(into, from) => @move_all(@occupants(from).map(person => person.id), into)
    :applicant(id) => {
      number = @case_of(id)
      @cases[number].applicant = id
    }
    :open(number, person) => {
      @refuse_if_left(person.id)  // Their old case's number may be taken too, but this says more.
      @open(number, person.id)
      @admit(person, number)
    }
    :add(number, person) => @admit(person, number)
    :recalculate(number) => _ = @occupants(number)  // This moves nobody, but must name a household.
    :leave(reason, date, ids) => @take_out(ids, reason, date)
    :come_back(number, first, others) => {
      if not @cases.has(number) { @open(number, first) }
      @bring_back([first], number)
      @bring_back(others, number)
    }
    :correct(id, detail) => @correct(id, detail)
  }
}

// Whether a change makes sense. Sizes and applicants are judged only after the last, by `groups`.
pub spec fn Caseload.allows(self, change: Change) -> Bool {
  match change {
    :split(number, applicant, others) => not @cases.has(number)
      and @home(applicant) is not none
      and not others.has(applicant)
      and @can_move(others, number)
    :move(number, ids) => ids.size == 0 or (@cases.has(number) and @can_move(ids, number))
    :reunite(into, from) => into != from and @cases.has(into) and @is_occupied(from)
    :applicant(id) | :correct(id, _) => @home(id) is not none
    :open(number, person) => not @cases.has(number) and not @people.has(person.id)
    :add(number, person) => @cases.has(number) and not @people.has(person.id)
    :recalculate(number) => @is_occupied(number)
    :leave(_, _, ids) => @can_leave(ids)
    :come_back(_, first, others) =>
      @departure(first) is not none and not others.has(first) and @can_return(others)
  }
}

// Each is on file, isn't there yet, and is named only once.
spec fn Caseload.can_move(self, ids: [PersonId], number: CaseNumber) -> Bool {
  every at, id in ids {
    @home(id) is not none and @home(id) != number and not ids[..at].has(id)
  }
}

spec fn Caseload.can_leave(self, ids: [PersonId]) -> Bool {
  every at, id in ids { @home(id) is not none and not ids[..at].has(id) }
}

spec fn Caseload.can_return(self, ids: [PersonId]) -> Bool {
  every at, id in ids { @departure(id) is not none and not ids[..at].has(id) }
}

spec fn Caseload.is_occupied(self, number: CaseNumber) -> Bool {
  any id: Text { @home(id) == number }
}

fn Caseload.open(edit self, number: CaseNumber, applicant: PersonId) {
  if @cases.has(number) { fail Refusal.case_exists(number) }
  @cases[number] = Case { applicant, roll: Set() }
}

fn Caseload.admit(edit self, person: Person, number: CaseNumber) {
  @refuse_if_left(person.id)
  if @people.has(person.id) { fail Refusal.person_exists(person.id) }
  edit case = @cases.get(number) else fail Refusal.unknown_case(number)
  case.roll.add(person.id)
  @people[person.id] = Placed { person, place: :household(number) }
}

fn Caseload.correct(edit self, id: PersonId, detail: Detail) {
  _ = @case_of(id)  // Someone who has left has to return first.
  edit placed = @people[id]
  placed.person = detail.given_to(placed.person)
}

fn Caseload.move_all(edit self, ids: [PersonId], number: CaseNumber) {
  claim succeeds
    == (ids.size == 0 or ((old @cases).has(number) and (old self).can_move(ids, number)))
  claim if succeeds {
    every id: Text {
      @home(id) == if any mover in ids { mover == id } { number } else { (old self).home(id) }
    }
  }

  claim every case: CaseNumber { @applicant(case) == (old self).applicant(case) }
  claim every person: Person { @knows(person) == (old self).knows(person) }
  claim every id: Text { @departure(id) == (old self).departure(id) }

  for at, next in ids {
    invariant every id: Text {
      @home(id) == if any mover in ids[..at] { mover == id } { number } else { (old self).home(id) }
    }

    @move(next, number)
  }
}

fn Caseload.move(edit self, id: PersonId, number: CaseNumber) {
  claim succeeds
    == ((old self).home(id) is some(home)
      and home != number
      and (old self).applicant(number) is not none)
  claim if succeeds {
    every other: Text {
      @home(other) == if other == id { number } else { (old self).home(other) }
    }
  }

  claim every case: CaseNumber { @applicant(case) == (old self).applicant(case) }
  claim every person: Person { @knows(person) == (old self).knows(person) }
  claim every other: Text { @departure(other) == (old self).departure(other) }

  if @case_of(id) == number { fail Refusal.already_there(id, number) }
  edit case = @cases.get(number) else fail Refusal.unknown_case(number)
  case.roll.add(id)
  @people[id].place = :household(number)
}

fn Caseload.take_out(edit self, ids: [PersonId], reason: Reason, date: Date) {
  claim succeeds == (old self).can_leave(ids)
  claim if succeeds { @has_taken_out(old self, ids, reason, date) }
  claim every case: CaseNumber { @applicant(case) == (old self).applicant(case) }
  claim every person: Person { @knows(person) == (old self).knows(person) }

  for at, id in ids {
    invariant @has_taken_out(old self, ids[..at], reason, date)

    departure = Departure { case_number: @case_of(id), reason, date }
    @people[id].place = :register(departure, @next_turn)
    @next_turn += 1
  }
}

spec fn Caseload.has_taken_out(
  self,
  before: Caseload,
  ids: [PersonId],
  reason: Reason,
  date: Date,
) -> Bool {
  every id: Text {
    if is_among(id, ids) {
      before.home(id) is some(case_number)
        and @departure(id) == Departure { case_number, reason, date }
    } else {
      @has_same_place(before, id)
    }
  }
}

fn Caseload.bring_back(edit self, ids: [PersonId], number: CaseNumber) {
  require @cases.has(number)
  claim succeeds == (old self).can_return(ids)
  claim if succeeds { @has_brought_back(old self, ids, number) }
  claim every case: CaseNumber { @applicant(case) == (old self).applicant(case) }
  claim every person: Person { @knows(person) == (old self).knows(person) }

  for at, id in ids {
    invariant @has_brought_back(old self, ids[..at], number)

    if @how_left(id) is none { fail Refusal.has_not_left(id) }
    @cases[number].roll.add(id)
    @people[id].place = :household(number)
  }
}

spec fn Caseload.has_brought_back(
  self,
  before: Caseload,
  ids: [PersonId],
  number: CaseNumber,
) -> Bool {
  every id: Text {
    if is_among(id, ids) { @home(id) == number } else { @has_same_place(before, id) }
  }
}

spec fn Caseload.has_same_place(self, before: Caseload, id: Text) -> Bool {
  @home(id) == before.home(id) and @departure(id) == before.departure(id)
}

fn Caseload.case_of(self, id: Str) -> CaseNumber {
  placed = @people.get(id) else fail Refusal.unknown_person(id)
  :household(number) = placed.place else fail Refusal.has_left(id)
  number
}

fn Caseload.refuse_if_left(self, id: Text) {
  if @how_left(id) is not none { fail Refusal.has_left(id) }
}

pub fn Caseload.how_left(self, id: Text) -> Departure? {
  claim result == @departure(id)

  :register(departure, _) = (try @people.get(id)).place else return none
  departure
}

fn Caseload.occupants(self, number: CaseNumber) -> List<Person> {
  claim succeeds == @is_occupied(number)
  claim if succeeds {
    every id: Text {
      (any member in result { member.id == id }) == (@home(id) == number)
    }
  }

  claim if succeeds { result.all_distinct(member => member.id) }

  if not @cases.has(number) { fail Refusal.unknown_case(number) }
  members = @members(number)
  if members.is_empty() { fail Refusal.nobody_left(number) }
  members
}

pub spec fn Caseload.home(self, id: Text) -> CaseNumber? {
  if @people.get(id) is some(placed) and placed.place is :household(number) { number } else { none }
}

pub spec fn Caseload.departure(self, id: Text) -> Departure? {
  if @people.get(id) is some(placed) and placed.place is :register(how, _) { how } else { none }
}

// This is the last one named, who may have left since.
pub spec fn Caseload.applicant(self, number: CaseNumber) -> PersonId? {
  @cases.get(number)?.applicant
}

pub spec fn Caseload.knows(self, person: Person) -> Bool {
  @people.get(person.id)?.person == person
}

// Whether these people, in this order, were the first in their household.
pub spec fn Caseload.began_with(self, group: Group) -> Bool {
  @cases.get(group.case_number) is some(case)
    and group.members.map(member => member.id).is_prefix_of(case.roll.keys())
}

spec fn Caseload.is_in(self, person: Person, number: CaseNumber) -> Bool {
  @knows(person) and @home(person.id) == number
}

pub spec fn times_listed(groups: [Group], person: Person) -> Int {
  groups.sum(group => group.members.count(member => member == person))
}

fn Caseload.members(self, number: CaseNumber) -> List<Person> {
  claim every person: Person {
    result.count(member => member == person) == if @is_in(person, number) { 1 } else { 0 }
  }

  claim every id: Text {
    (any member in result { member.id == id }) == (@home(id) == number)
  }

  claim every member in result { @is_in(member, number) }
  claim result.all_distinct(member => member.id)
  claim @cases.get(number) is some(case)
    and result.map(member => member.id) == case.roll.keys().filter(id => @home(id) == number)

  claim every first: Group {
    if @began_with(first)
        and first.case_number == number
        and have_same_people(result, first.members) {
      result == first.members
    }
  } by {
    order_is_kept(self, first, result)
  }

  var members = List<Person>()
  roll = @cases[number].roll
  for id in roll {
    invariant every person: Person {
      members.count(member => member == person)
        == if @is_in(person, number) and not _rest.has(person.id) { 1 } else { 0 }
    }

    placed = @people[id]
    if placed.place is :household(home) and home == number { members.push(placed.person) }
  }

  members
}

// The first members begin the roll, and a roll has nobody twice, so nobody after them is at home.
proof fn order_is_kept(caseload: Caseload, first: Group, members: [Person]) {
  require caseload.began_with(first), have_same_people(members, first.members)
  require every member in members { caseload.is_in(member, first.case_number) }
  require caseload.cases.get(first.case_number) is some(case)
    and members.map(member => member.id)
      == case.roll.keys().filter(id => caseload.home(id) == first.case_number)
  claim members == first.members

  roll = caseload.cases[first.case_number].roll.keys()
  size = first.members.size
  prove every id in roll[..size] { caseload.home(id) == first.case_number }
  prove every id in roll {
    if caseload.home(id) == first.case_number {
      any member in first.members { member.id == id }
    }
  }

  prove roll[size..].filter(id => caseload.home(id) == first.case_number).size == 0
}

// A household has to have its applicant and fit the format, unless everyone has left it.
spec fn Caseload.can_be_written(self, number: CaseNumber) -> Bool {
  case = @cases.get(number) else return false
  size = case.roll.keys().count(id => @home(id) == number)
  size == 0 or (size <= 99 and @home(case.applicant) == number)
}

pub spec fn Caseload.keeps_order(self, group: Group) -> Bool {
  every first: Group {
    if @began_with(first) and group.is_same_household(first) { group == first }
  }
}

// Returns the households that have anyone in them, with new ones last. An applicant is never
// guessed, so this fails if one has left and nobody was named in their place.
pub fn Caseload.groups(self) -> List<Group> {
  claim succeeds == every number, _ in @cases { @can_be_written(number) }

  // Everyone who hasn't left is listed exactly once, and nobody else is listed.
  claim if succeeds {
    every person: Person {
      times_listed(result, person)
        == if @knows(person) and @home(person.id) is not none { 1 } else { 0 }
    }
  }

  // Each is listed in the household that they're in, after its applicant.
  claim if succeeds {
    every group in result {
      @applicant(group.case_number) == group.members[0].id
        and every member in group.members { @is_in(member, group.case_number) }
    }
  }

  claim if succeeds { result.all_distinct(group => group.case_number) }
  claim if succeeds {
    every group in result { group.members.all_distinct(member => member.id) }
  }

  // A household that has the people and the applicant that it began with has their order too.
  claim if succeeds {
    every group in result { @keeps_order(group) }
  }

  var groups = List<Group>()
  for number, case in @cases {
    invariant every person: Person {
      is_done = @knows(person) and @home(person.id) is some(home) and not _rest.has(home)
      times_listed(groups, person) == if is_done { 1 } else { 0 }
    }

    invariant every group in groups { @keeps_order(group) }
    invariant every done, _ in @cases { _rest.has(done) or @can_be_written(done) }

    var members = @members(number)
    prove members.size == case.roll.keys().count(id => @home(id) == number)
    if members.is_empty() { continue }
    if members.size > max_members { fail Refusal.too_large(number) }

    at = members.find_where(member => member.id == case.applicant)
      else fail Refusal.no_applicant(number)
    applicant = members.remove(at)
    members.insert(0, applicant)
    groups.push(Group { case_number: number, members })
  }

  groups
}

// Returns those who have left, in the order that they last did.
pub fn Caseload.leavers(self) -> List<Leaver> {
  claim every person: Person {
    times_registered(result, person)
      == if @knows(person) and @home(person.id) is none { 1 } else { 0 }
  }

  claim every leaver in result {
    @knows(leaver.person) and @departure(leaver.person.id) == leaver.departure
  }

  claim result.all_distinct(leaver => leaver.person.id)

  var turns = List<(Int, Leaver)>()
  for _, placed in @people {
    invariant every person: Person {
      is_done = @knows(person) and @home(person.id) is none and not _rest.has(person.id)
      turns.count(entry => entry.1.person == person) == if is_done { 1 } else { 0 }
    }

    invariant every entry in turns {
      @knows(entry.1.person) and @departure(entry.1.person.id) == entry.1.departure
    }

    :register(departure, turn) = placed.place else continue
    turns.push((turn, Leaver { person: placed.person, departure }))
  }

  turns.sort_by_int(((turn, _)) => turn)
  turns.map(((_, leaver)) => leaver)
}
