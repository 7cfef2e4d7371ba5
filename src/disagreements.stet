// Finds all that the report lists under "Disagreements to check", in the order that it does. Each
// suggests a wrong tie or a slip of the keyboard, but may be right, so none is refused.
import time { Date }
import ./children { is_child, is_under_18 }
import ./coding
import ./dates { as_number }
import ./family { Family }
import ./kinship { says }
import ./records { CaseNumber, Household, Line, LineNumber, Person, PersonId, Relationship }
import ./spelling
import ./ties { Tie }

pub type Difference =
  | code(in_record: Relationship, by_ties: Relationship)
  | mother(in_record: PersonId?, by_ties: PersonId?)
  | father(in_record: PersonId?, by_ties: PersonId?)

// A code or a link in an old record that isn't the one that the ties give.
pub data Discrepancy {
  case_number: CaseNumber,
  applicant: PersonId,
  person: PersonId,
  difference: Difference,
}

// A changed household is written from the ties alone. Without this, whatever only its old record
// knew would be lost in silence.
pub fn discrepancies(record: Household, family: Family) -> List<Discrepancy> {
  claim every at, line in record.lines {
    coding.line_follows_ties(record, at, family.ties)
      or any found in result { found.person == line.person.id }
  }

  claim every found in result { found.case_number == record.case_number }

  recalculated = coding.record_of(record.group(), family)
  var found = List<Discrepancy>()
  for at, line in record.lines {
    other = recalculated.lines[at]
    var differences = List<Difference>()
    if line.relationship != other.relationship {
      differences.push(:code(line.relationship, other.relationship))
    }

    if line.mother != other.mother {
      differences.push(:mother(linked(record, line.mother), linked(record, other.mother)))
    }

    if line.father != other.father {
      differences.push(:father(linked(record, line.father), linked(record, other.father)))
    }

    for difference in differences {
      found.push(Discrepancy {
        case_number: record.case_number,
        applicant: record.lines[0].person.id,
        person: line.person.id,
        difference,
      })
    }
  }

  found
}

fn linked(record: Household, link: LineNumber?) -> PersonId? {
  number = try link
  record.lines[number - 1].person.id
}

// The descendant is the tie's child, or someone further down if that child isn't on file.
pub data BackwardTie { tie: Tie, descendant: PersonId }

// Returns the ties whose parent is no older than a descendant, as when a row is the wrong way
// round. They aren't refused, since a birth date may be only an estimate.
pub fn backward_ties(households: [Household], family: Family) -> List<BackwardTie> {
  people = records.people_by_id(households)
  eldest = eldest_descendants(people, family)
  family.ties.filter_map(tie => {
    if tie.kind is not :parent { return none }
    parent = try people.get(tie.who)
    descendant = try people.get(eldest.get(tie.of) else tie.of)
    if parent.born < descendant.born { return none }
    BackwardTie { tie, descendant: descendant.id }
  })
}

// A label has no birth date, so it's judged by the eldest of its nearest descendants on file.
fn eldest_descendants(people: Map<Text, read Person>, family: Family) -> Map<Text, Text> {
  var last_steps = family.ties.filter(
    tie => tie.kind is :parent and not people.has(tie.who) and people.has(tie.of)
  )
  last_steps.sort_by(tie => people[tie.of].born)

  // The eldest climb first, so each label is visited only once.
  var eldest = Map<Text, Text>()
  for tie in last_steps {
    var ancestors: List<Text> = [tie.who]
    while ancestors.pop() is some(name) {
      if people.has(name) or eldest.has(name) { continue }
      eldest[name] = tie.of
      ancestors.append(family.all(:parent, name))
    }
  }

  eldest
}

// A guardian tie, with the case and the birth date of its guardian.
pub data ChildGuardian { tie: Tie, case_number: CaseNumber, born: Date }

pub spec fn has_child(household: Household, id: Text, today: Date) -> Bool {
  any line in household.lines { line.person.id == id and is_under_18(line.person, today) }
}

pub spec fn makes_a_child_guardian(tie: Tie, households: [Household], today: Date) -> Bool {
  tie.kind is :guardian and any home in households { has_child(home, tie.who, today) }
}

// Such a tie may be the wrong way round. It isn't refused, since children do head households.
pub fn child_guardians(
  households: [Household],
  recorded: [Tie],
  today: Date,
) -> List<ChildGuardian> {
  claim result.map(found => found.tie)
    == recorded.filter(tie => makes_a_child_guardian(tie, households, today))
  claim every found in result {
    any home in households {
      home.case_number == found.case_number and has_child(home, found.tie.who, today)
    }
  }

  on_file = children_by_id(households, today)
  recorded.filter(tie => tie.kind is :guardian and on_file.has(tie.who)).map(tie => {
    (case_number, born) = on_file[tie.who]
    ChildGuardian { tie, case_number, born }
  })
}

fn children_by_id(households: [Household], today: Date) -> Map<Text, (CaseNumber, Date)> {
  claim every id: Text {
    result.has(id) == any home in households { has_child(home, id, today) }
  }

  claim every id, child in result {
    any home in households { home.case_number == child.0 and has_child(home, id, today) }
  }

  var found = Map<Text, (CaseNumber, Date)>()
  for household in households {
    for line in household.lines {
      if is_child(line.person, today) {
        found[line.person.id] = (household.case_number, line.person.born)
      }
    }
  }

  found
}

// Whether this line is OR, though sibling ties join its person and the applicant to the same third.
pub spec fn may_be_sibling(line: Line, record: Household, recorded: [Tie]) -> Bool {
  opaque
  line.relationship is :other_relative and any third: Text {
    says(recorded, third, :sibling, line.person.id)
      and says(recorded, third, :sibling, record.lines[0].person.id)
  }
}

pub data PossibleSibling { case_number: CaseNumber, person: PersonId, applicant: PersonId }

// Looks only in the households that were written from the ties, and not in those that were kept.
pub fn possible_siblings(
  households: [Household],
  kept: Set<CaseNumber>,
  family: Family,
) -> List<PossibleSibling> {
  claim every record in households {
    kept.has(record.case_number) or every line in record.lines {
      if may_be_sibling(line, record, family.ties) {
        any found in result {
          found.case_number == record.case_number and found.person == line.person.id
        }
      }
    }
  }

  households.flat_map(record => record.lines.filter_map(line => {
    if kept.has(record.case_number) or not is_possible_sibling(line, record, family) { return none }
    applicant = record.lines[0].person.id
    PossibleSibling { case_number: record.case_number, person: line.person.id, applicant }
  }))
}

// The two may share no parent, so OR may be right.
fn is_possible_sibling(line: Line, record: Household, family: Family) -> Bool {
  claim result == may_be_sibling(line, record, family.ties)

  if line.relationship is not :other_relative { return false }
  siblings = Set.of(family.all(:sibling, line.person.id))
  family.all(:sibling, record.lines[0].person.id).any(third => siblings.has(third))
}

const unlikely_age = 100

pub table Unlikely | words: Str {
  too_old          | "would be {unlikely_age} or older"
  unborn           | "wouldn't be born yet"
}

// They would be 100 or older, or not born yet.
pub spec fn has_unlikely_birth_date(person: Person, today: Date) -> Bool {
  not (0 <= as_number(today) - as_number(person.born) < 100_00_00)
}

pub data UnlikelyBirth { case_number: CaseNumber, person: PersonId, born: Date, why: Unlikely }

pub fn unlikely_births(households: [Household], today: Date) -> List<UnlikelyBirth> {
  households.flat_map(record => record.lines.filter_map(line => {
    person = line.person
    why = try unlikely_birth_date(person, today)
    UnlikelyBirth { case_number: record.case_number, person: person.id, born: person.born, why }
  }))
}

fn unlikely_birth_date(person: Person, today: Date) -> Unlikely? {
  claim (result is not none) == has_unlikely_birth_date(person, today)

  if person.born > today { return :unborn }
  if dates.is_under(unlikely_age, person.born, today) { none } else { :too_old }
}

spec fn are_namesakes(a: Person, b: Person) -> Bool {
  a.born == b.born and are_alike(a.surname, b.surname) and are_alike(a.given, b.given)
}

spec fn are_alike(a: Text, b: Text) -> Bool {
  spelling.key(a) returns _ and spelling.key(b) returns _ and spelling.key(a) == spelling.key(b)
}

spec fn first_namesake(person: Person, earlier: [Person]) -> Person? {
  earlier.first_where(other => are_namesakes(person, other))
}

pub data Match { newcomer: PersonId, first: PersonId }

// Each newcomer who has a namesake on file or among the earlier newcomers, with the first of those.
pub spec fn matches_among(on_file: [Person], newcomers: [Person]) -> [Match] {
  last = newcomers.last() else return []
  earlier = newcomers[..newcomers.size - 1]
  first = first_namesake(last, on_file + earlier) else return matches_among(on_file, earlier)
  matches_among(on_file, earlier) + [Match { newcomer: last.id, first: first.id }]
}

// Namesakes have the same key.
fn namesake_key(person: Person) -> (Text, Text, Date) {
  (spelling.key(person.surname), spelling.key(person.given), person.born)
}

pub fn find_matches(on_file: [Person], newcomers: [Person]) -> List<Match> {
  claim result == matches_among(on_file, newcomers)

  // A key is slow to make, and most people on file have no newcomer's birth date.
  birth_dates = Set.of(newcomers.map(newcomer => newcomer.born))
  var firsts = Map<(Text, Text, Date), Person>()
  for at, person in on_file {
    invariant every newcomer in newcomers {
      if namesake_key(newcomer) returns sought {
        firsts.get(sought) == first_namesake(newcomer, on_file[..at])
      }
    }

    if birth_dates.has(person.born) { _ = firsts.get_or_insert(namesake_key(person), person) }
  }

  var found = List<Match>()
  for at, person in newcomers {
    invariant found == matches_among(on_file, newcomers[..at])
    invariant every newcomer in newcomers {
      if namesake_key(newcomer) returns sought {
        firsts.get(sought) == first_namesake(newcomer, on_file + newcomers[..at])
      }
    }

    own_key = namesake_key(person)
    match firsts.get(own_key) {
      some(first) => found.push(Match { newcomer: person.id, first: first.id })
      none => firsts[own_key] = person
    }
  }

  found
}
