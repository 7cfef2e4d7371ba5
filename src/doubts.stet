// Finds what suggests that a tie is missing or wrong. Only a caseworker can settle these.
import ./coding
import ./family { Family }
import ./records { CaseNumber, Household, LineNumber, PersonId, Relationship }
import ./ties { Tie }

pub type Difference =
  | code(in_record: Relationship, by_ties: Relationship)
  | mother(in_record: PersonId?, by_ties: PersonId?)
  | father(in_record: PersonId?, by_ties: PersonId?)

pub data Disagreement { case_number: CaseNumber, person: PersonId, difference: Difference }

// A changed household is written from the ties alone. Without this, whatever only its old record
// knew would be lost in silence.
pub fn disagreements(record: Household, family: Family) -> List<Disagreement> {
  recalculated = coding.record_of(record.group(), family)
  var found = List<Disagreement>()
  for at, line in record.lines {
    other = recalculated.lines[at]
    var differences = List<Difference>()
    if line.relationship != other.relationship {
      differences.push(:code(line.relationship, other.relationship))
    }

    if line.mother != other.mother {
      differences.push(:mother(linked(record, line.mother), linked(record, other.mother)))
    }

    if line.father != other.father {
      differences.push(:father(linked(record, line.father), linked(record, other.father)))
    }

    for difference in differences {
      found.push(Disagreement {
        case_number: record.case_number,
        person: line.person.id,
        difference,
      })
    }
  }

  found
}

fn linked(record: Household, link: LineNumber?) -> PersonId? {
  number = try link
  record.lines[number - 1].person.id
}

// Returns the ties whose parent is no older than the child, as when a row is the wrong way round.
// They aren't refused, since a birth date may be only an estimate.
pub fn backward_ties(households: [Household], recorded: [Tie]) -> List<Tie> {
  people = records.people_by_id(households)
  recorded.filter(tie => {
    tie.kind is :parent
      and people.get(tie.who) is some(parent)
      and people.get(tie.of) is some(child)
      and parent.born >= child.born
  })
}
