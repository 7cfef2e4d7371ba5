// What a household file holds. legacy/household_file.py describes its columns.
import time

pub const max_members = 99
pub const max_households = 9_999_999
pub const identifier_width = 10
pub const name_width = 26

pub type PersonId = Text where is_identifier(it)
pub type CaseNumber = Text where is_identifier(it)
pub type Name = Text where is_name(it)
pub type BirthDate = time.Date where it.year >= 1  // The old reader has no year 0.
pub type LineNumber = Int where 1 <= it <= max_members

pub fn is_identifier(text: Str) -> Bool {
  1 <= text.size <= identifier_width and text.bytes.all(b => b is 'A'..='Z' | '0'..='9' | '-')
}

// A space at the end couldn't be told from padding.
pub fn is_name(text: Str) -> Bool {
  text.char_count() <= name_width
    and not text.ends_with(" ")
    and text.chars.all(c => Int(c) is 0x20..=0x7e | 0xa0..=0xff)
}

pub table Sex | letter: Str {
  female      | "F"
  male        | "M"
  other       | "X"
}

// What a person is to the main applicant. The closest come first, which kinship.stet relies on.
pub table Relationship | code: Str {
  applicant            | "PA"
  spouse               | "SP"
  child                | "CH"
  parent               | "PR"
  sibling              | "SB"
  grandchild           | "GC"
  grandparent          | "GP"
  stepchild            | "SC"
  niece_or_nephew      | "NN"
  aunt_or_uncle        | "AU"
  child_in_law         | "CI"
  parent_in_law        | "PI"
  sibling_in_law       | "SI"
  ward                 | "WD"
  other_relative       | "OR"
  unrelated            | "NR"
}

pub data Person { id: PersonId, surname: Name, given: Name, sex: Sex, born: BirthDate }

pub data Line {
  person: Person,
  relationship: Relationship,
  mother: LineNumber? = none,
  father: LineNumber? = none,
}

// The first line is the main applicant's, and its number is 1.
pub data Household { case_number: CaseNumber, lines: List<Line> }
  where 1 <= lines.size <= max_members

// A household before its codes and links are worked out. The main applicant is first.
pub data Group { case_number: CaseNumber, members: List<Person> }
  where 1 <= members.size <= max_members

pub spec fn Group.lists(self, id: Text) -> Bool {
  any member in @members { member.id == id }
}

pub spec fn have_same_people(a: [Person], b: [Person]) -> Bool {
  (every person in a { b.has(person) }) and every person in b { a.has(person) }
}

// Whether they have the same case number, applicant and people, in any order.
pub spec fn Group.is_same_household(self, other: Group) -> Bool {
  @case_number == other.case_number
    and @members[0] == other.members[0]
    and have_same_people(@members, other.members)
}

pub spec fn Household.as_group(self) -> Group {
  Group { case_number: @case_number, members: @lines.map(line => line.person) }
}

pub spec fn as_groups(households: [Household]) -> [Group] {
  households.map(household => household.as_group())
}

pub spec fn people_in(households: [Household]) -> [Person] {
  households.flat_map(household => household.as_group().members)
}

pub fn Household.group(self) -> Group {
  claim result == @as_group()

  Group { case_number: @case_number, members: @lines.map(line => line.person) }
}

pub fn people_by_id(households: [Household]) -> Map<Text, read Person> {
  var people = Map<Text, read Person>()
  for household in households {
    for line in household.lines { people[line.person.id] = line.person }
  }

  people
}

// Returns the number of the case that each person is in.
pub fn homes_by_id(households: [Household]) -> Map<Text, Text> {
  claim every id, number in result {
    any home in households { home.case_number == number and home.as_group().lists(id) }
  }

  var homes = Map<Text, Text>()
  for household in households {
    for entry in household.lines { homes[entry.person.id] = household.case_number }
  }

  homes
}
