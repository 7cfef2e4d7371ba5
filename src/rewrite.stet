// Makes the new records from the old ones, the ties and the changes.
import ./caseload { Caseload }
import ./changes
import ./coding
import ./family { Family }
import ./records { CaseNumber, Group, Household, Person, max_households }
import ./rows
import ./ties
import ./verify { Reading }
import ./writer

pub type Input = records | ties | changes
pub data Refused { input: Input, line: Int?, message: Text }

pub data Rewrite {
  before: Reading,
  after: Reading,
  family: Family,
  kept: Set<CaseNumber>,  // The households whose records were left as they were.
}

pub fn read_records(take file: List<u8>) -> Reading {
  Reading(file) catch e {
    fail Refused { input: :records, line: e.line, message: e.message }
  }
}

pub fn run(take old_file: List<u8>, ties_text: Str, changes_text: Str) -> Rewrite {
  before = read_records(old_file)
  changed = apply_changes(before.households, changes_text)
  recorded = ties.parse(ties_text, id => changed.caseload.has(id)) catch e {
    fail Refused { input: :ties, line: e.line, message: e.message }
  }

  family = Family(recorded)
  unchanged = unchanged_households(before.households, changed)
  meant = changed.groups.map(group => match unchanged.get(group.case_number) {
    some(household) => copy household
    none => coding.record_of(group, family)
  })

  file = writer.encode(meant)
  after = verify.read_back(file, meant, before, changed.newcomers, changed.recalculated)
  kept = Set.of(unchanged.keys())
  Rewrite { before, after, family, kept }
}

type Changed {
  caseload: Caseload,
  groups: List<Group>,
  newcomers: List<Person>,
  recalculated: Set<CaseNumber>,
}

fn apply_changes(households: [Household], text: Str) -> Changed {
  var caseload = Caseload(households.map(household => household.group())) catch _ {
    panic("the old reader refuses a repeated person or case")
  }

  var newcomers = List<Person>(), recalculated = Set<CaseNumber>()
  {
    for row in rows.parse(text) {
      change = changes.parse(row)
      caseload.apply(change) catch refusal { fail row.mistake(refusal.message()) }
      if change is :open(_, person) | :add(_, person) { newcomers.push(person) }
      if change is :recalculate(number) { recalculated.add(number) }
    }
  } catch e {
    fail Refused { input: :changes, line: e.line, message: e.message }
  }

  groups = caseload.groups() catch refusal {
    fail Refused { input: :changes, line: none, message: refusal.message() }
  }

  if groups.size > max_households {
    fail Refused {
      input: :changes,
      line: none,
      message: "the format can't hold so many households",
    }
  }

  Changed { caseload, groups, newcomers, recalculated }
}

// Only the outcome counts, so a household is unchanged if the changes to it cancel out.
fn unchanged_households(households: [Household], changed: Changed) -> Map<CaseNumber, Household> {
  places =
    Map.of_pairs(List.filled_by(households.size, at => (copy households[at].case_number, at)))
  var unchanged = Map<CaseNumber, Household>()
  for group in changed.groups {
    at = places.get(group.case_number) else continue
    if households[at].group() == group and not changed.recalculated.has(group.case_number) {
      unchanged[group.case_number] = households[at]
    }
  }

  unchanged
}
