// Who is in which household, as the changes are made one by one.
import ./changes { Change }
import ./records { CaseNumber, Group, Person, PersonId, max_members }

pub type Refusal =
  | unknown_person(Text)
  | unknown_case(Text)
  | person_exists(Text)
  | case_exists(Text)
  | already_there(person: Text, case_number: Text)
  | nobody_left(Text)
  | no_applicant(Text)
  | too_large(Text)

pub fn Refusal.message(self) -> Text {
  match self {
    :unknown_person(id) => "{id} isn't on file"
    :unknown_case(number) => "there's no case {number}"
    :person_exists(id) => "{id} is already someone's identifier"
    :case_exists(number) => "case number {number} is taken"
    :already_there(id, number) => "{id} is already in {number}"
    :nobody_left(number) => "nobody is left in {number}"
    :no_applicant(number) =>
      "the main applicant has left {number}. Name another, with applicant,PERSON"
    :too_large(number) => "{number} would have more than the format's {max_members} people"
  }
}

type Placed { person: Person, case_number: CaseNumber }

// The roll has everyone who has been in the household, in order of arrival. So someone who leaves
// and comes back has their old place.
type Case { applicant: PersonId, roll: Set<PersonId> }

// A person's one entry in `people` says where they are, so nobody can be in two households.
pub type Caseload { people: Map<Text, Placed>, cases: Map<CaseNumber, Case> }
  claim every id, placed in @people {
    placed.person.id == id and @cases.get(placed.case_number) is some(case) and case.roll.has(id)
  }
  // Nothing removes a person, or alters their identifier or details.
  claim every method {
    every id, placed in old @people { @people.get(id) is some(now) and now.person == placed.person }
  }

pub fn Caseload.new(groups: [Group]) -> Caseload {
  claim if succeeds {
    every group in groups {
      every person in group.members { result.knows(person) }
    }
  }

  var caseload = Caseload { people: Map(), cases: Map() }
  for group in groups { caseload.admit_group(group) }

  caseload
}

fn Caseload.admit_group(edit self, group: Group) {
  claim if succeeds {
    every person in group.members { @knows(person) }
  }

  @open(group.case_number, group.members[0].id)
  for person in group.members { @admit(person, group.case_number) }
}

pub fn Caseload.has(self, id: Str) -> Bool { @people.has(id) }

// A change that's refused may be partly made, so don't use the caseload after that.
pub fn Caseload.apply(edit self, change: Change) {
  match change {
    :split(number, applicant, others) => {
      @open(number, applicant)
      @move(applicant, number)
      for id in others { @move(id, number) }
    }
    :move(number, ids) => for id in ids { @move(id, number) }
    :reunite(into, from) => for person in @occupants(from) { @move(person.id, into) }
    :applicant(id) => {
      number = copy @placed(id).case_number
      @cases[number].applicant = id
    }
    :open(number, person) => {
      @open(number, person.id)
      @admit(person, number)
    }
    :add(number, person) => @admit(person, number)
    :recalculate(number) => _ = @occupants(number)  // This moves nobody, but must name a household.
  }
}

fn Caseload.open(edit self, number: CaseNumber, applicant: PersonId) {
  if @cases.has(number) { fail Refusal.case_exists(number) }
  @cases[number] = Case { applicant, roll: Set() }
}

fn Caseload.admit(edit self, person: Person, number: CaseNumber) {
  if @people.has(person.id) { fail Refusal.person_exists(person.id) }
  edit case = @cases.get(number) else fail Refusal.unknown_case(number)
  case.roll.add(person.id)
  @people[person.id] = Placed { person, case_number: number }
}

fn Caseload.move(edit self, id: PersonId, number: CaseNumber) {
  if @placed(id).case_number == number { fail Refusal.already_there(id, number) }
  edit case = @cases.get(number) else fail Refusal.unknown_case(number)
  case.roll.add(id)
  @people[id].case_number = number
}

fn Caseload.placed(self, id: Str) -> read Placed {
  @people.get(id) else fail Refusal.unknown_person(id)
}

fn Caseload.occupants(self, number: CaseNumber) -> List<Person> {
  if not @cases.has(number) { fail Refusal.unknown_case(number) }
  members = @members(number)
  if members.is_empty() { fail Refusal.nobody_left(number) }
  members
}

spec fn Caseload.knows(self, person: Person) -> Bool { @people.get(person.id)?.person == person }

spec fn Caseload.is_in(self, person: Person, number: CaseNumber) -> Bool {
  @knows(person) and @people[person.id].case_number == number
}

spec fn times_listed(groups: [Group], person: Person) -> Int {
  groups.sum(group => group.members.count(member => member == person))
}

fn Caseload.members(self, number: CaseNumber) -> List<Person> {
  claim every person: Person {
    result.count(member => member == person) == if @is_in(person, number) { 1 } else { 0 }
  }

  var members = List<Person>()
  roll = @cases[number].roll
  for id in roll {
    invariant every person: Person {
      members.count(member => member == person)
        == if @is_in(person, number) and not _rest.has(person.id) { 1 } else { 0 }
    }

    placed = @people[id]
    if placed.case_number == number { members.push(placed.person) }
  }

  members
}

// Returns the households that have anyone in them, with new ones last. An applicant is never
// guessed, so this fails if one has left and nobody was named in their place.
pub fn Caseload.groups(self) -> List<Group> {
  // Everyone in the caseload is listed exactly once, and nobody else is listed.
  claim if succeeds {
    every person: Person {
      times_listed(result, person) == if @knows(person) { 1 } else { 0 }
    }
  }

  var groups = List<Group>()
  for number, case in @cases {
    invariant every person: Person {
      is_done = @knows(person) and not _rest.has(@people[person.id].case_number)
      times_listed(groups, person) == if is_done { 1 } else { 0 }
    }

    var members = @members(number)
    if members.is_empty() { continue }
    if members.size > max_members { fail Refusal.too_large(number) }

    at = members.find_where(member => member.id == case.applicant)
      else fail Refusal.no_applicant(number)
    applicant = members.remove(at)
    members.insert(0, applicant)
    groups.push(Group { case_number: number, members })
  }

  groups
}
