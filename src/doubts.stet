// Finds what suggests that a tie is missing or wrong. Only a caseworker can settle these.
import time { Date }
import ./children { is_child, is_under_18 }
import ./coding
import ./family { Family }
import ./kinship { says }
import ./records { CaseNumber, Household, Line, LineNumber, Person, PersonId, Relationship }
import ./ties { Tie }

pub type Difference =
  | code(in_record: Relationship, by_ties: Relationship)
  | mother(in_record: PersonId?, by_ties: PersonId?)
  | father(in_record: PersonId?, by_ties: PersonId?)

pub data Disagreement {
  case_number: CaseNumber,
  applicant: PersonId,
  person: PersonId,
  difference: Difference,
}

// A changed household is written from the ties alone. Without this, whatever only its old record
// knew would be lost in silence.
pub fn disagreements(record: Household, family: Family) -> List<Disagreement> {
  claim every at, line in record.lines {
    coding.line_follows_ties(record, at, family.ties)
      or any found in result { found.person == line.person.id }
  }

  claim every found in result { found.case_number == record.case_number }

  recalculated = coding.record_of(record.group(), family)
  var found = List<Disagreement>()
  for at, line in record.lines {
    other = recalculated.lines[at]
    var differences = List<Difference>()
    if line.relationship != other.relationship {
      differences.push(:code(line.relationship, other.relationship))
    }

    if line.mother != other.mother {
      differences.push(:mother(linked(record, line.mother), linked(record, other.mother)))
    }

    if line.father != other.father {
      differences.push(:father(linked(record, line.father), linked(record, other.father)))
    }

    for difference in differences {
      found.push(Disagreement {
        case_number: record.case_number,
        applicant: record.lines[0].person.id,
        person: line.person.id,
        difference,
      })
    }
  }

  found
}

fn linked(record: Household, link: LineNumber?) -> PersonId? {
  number = try link
  record.lines[number - 1].person.id
}

// The descendant is the tie's child, or someone further down if that child isn't on file.
pub data BackwardTie { tie: Tie, descendant: PersonId }

// Returns the ties whose parent is no older than a descendant, as when a row is the wrong way
// round. They aren't refused, since a birth date may be only an estimate.
pub fn backward_ties(households: [Household], family: Family) -> List<BackwardTie> {
  people = records.people_by_id(households)
  eldest = eldest_descendants(people, family)
  family.ties.filter_map(tie => {
    if tie.kind is not :parent { return none }
    parent = try people.get(tie.who)
    descendant = try people.get(eldest.get(tie.of) else tie.of)
    if parent.born < descendant.born { return none }
    BackwardTie { tie, descendant: descendant.id }
  })
}

// A label has no birth date, so it's judged by the eldest of its nearest descendants on file.
fn eldest_descendants(people: Map<Text, read Person>, family: Family) -> Map<Text, Text> {
  var last_steps = family.ties.filter(
    tie => tie.kind is :parent and not people.has(tie.who) and people.has(tie.of)
  )
  last_steps.sort_by(tie => people[tie.of].born)

  // The eldest climb first, so each label is visited only once.
  var eldest = Map<Text, Text>()
  for tie in last_steps {
    var ancestors: List<Text> = [tie.who]
    while ancestors.pop() is some(name) {
      if people.has(name) or eldest.has(name) { continue }
      eldest[name] = tie.of
      ancestors.append(family.all(:parent, name))
    }
  }

  eldest
}

// A guardian tie, with the case and the birth date of its guardian.
pub data ChildGuardian { tie: Tie, case_number: CaseNumber, born: Date }

pub spec fn has_child(household: Household, id: Text, today: Date) -> Bool {
  any line in household.lines { line.person.id == id and is_under_18(line.person, today) }
}

pub spec fn makes_a_child_guardian(tie: Tie, households: [Household], today: Date) -> Bool {
  tie.kind is :guardian and any home in households { has_child(home, tie.who, today) }
}

// Such a tie may be the wrong way round. It isn't refused, since children do head households.
pub fn child_guardians(
  households: [Household],
  recorded: [Tie],
  today: Date,
) -> List<ChildGuardian> {
  claim result.map(found => found.tie)
    == recorded.filter(tie => makes_a_child_guardian(tie, households, today))
  claim every found in result {
    any home in households {
      home.case_number == found.case_number and has_child(home, found.tie.who, today)
    }
  }

  on_file = children_by_id(households, today)
  recorded.filter(tie => tie.kind is :guardian and on_file.has(tie.who)).map(tie => {
    (case_number, born) = on_file[tie.who]
    ChildGuardian { tie, case_number, born }
  })
}

fn children_by_id(households: [Household], today: Date) -> Map<Text, (CaseNumber, Date)> {
  claim every id: Text {
    result.has(id) == any home in households { has_child(home, id, today) }
  }

  claim every id, child in result {
    any home in households { home.case_number == child.0 and has_child(home, id, today) }
  }

  var found = Map<Text, (CaseNumber, Date)>()
  for household in households {
    for line in household.lines {
      if is_child(line.person, today) {
        found[line.person.id] = (household.case_number, line.person.born)
      }
    }
  }

  found
}

// Whether this line is OR, though sibling ties join its person and the applicant to the same third.
pub spec fn may_be_sibling(line: Line, record: Household, recorded: [Tie]) -> Bool {
  opaque
  line.relationship is :other_relative and any third: Text {
    says(recorded, third, :sibling, line.person.id)
      and says(recorded, third, :sibling, record.lines[0].person.id)
  }
}

// The two may share no parent, so OR may be right.
pub fn is_possible_sibling(line: Line, record: Household, family: Family) -> Bool {
  claim result == may_be_sibling(line, record, family.ties)

  if line.relationship is not :other_relative { return false }
  siblings = Set.of(family.all(:sibling, line.person.id))
  family.all(:sibling, record.lines[0].person.id).any(third => siblings.has(third))
}
