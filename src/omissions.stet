// Finds the ties that a file doesn't state, and says why.
import ./coding
import ./family { Family }
import ./records { CaseNumber, Household }
import ./register { Departure, Departures }
import ./ties { Kind, Tie, is_label }

// Why the records don't express a tie.
pub type Obstacle =
  | not_on_file(Text)
  | left(Text, Departure)
  | apart(CaseNumber, CaseNumber)
  | not_recalculated(CaseNumber)
  | parent_of_other_sex
  | link_taken
  | neither_is_applicant
  | applicants_guardian
  | second_spouse
  | closer_code

pub fn Obstacle.words(self) -> Text {
  match self {
    :not_on_file(name) => "{name} isn't on file"
    :left(id, departure) => "{id} {departure.words()}"
    :apart(first, second) => "they're in different households, {first} and {second}"
    :not_recalculated(number) => "{number} was kept as it was. To add it, use recalculate,{number}"
    :parent_of_other_sex => "there's no link for a parent of sex X"
    :link_taken => "a line links to only one mother and one father"
    :neither_is_applicant => "neither is the main applicant"
    :applicants_guardian => "there's no code for the main applicant's guardian"
    :second_spouse => "a household has only one spouse"
    :closer_code => "a line has only one code, and a closer relationship took it"
  }
}

pub data Omission { tie: Tie, obstacle: Obstacle }

spec fn is_stated(households: [Household], who: Text, kind: Kind, of: Text) -> Bool {
  any household in households { coding.states(household, Tie { who, kind, of }) }
}

// Whether someone who had only these records would know of this tie.
pub spec fn is_expressed(households: [Household], tie: Tie) -> Bool {
  is_stated_either_way = is_stated(households, tie.who, tie.kind, tie.of)
    or is_stated(households, tie.of, tie.kind, tie.who)
  match tie.kind {
    :parent | :guardian => is_stated(households, tie.who, tie.kind, tie.of)
    :spouse => is_stated_either_way
    :sibling => tie.who != tie.of
      and (is_stated_either_way or any parent: Text {
        is_stated(households, parent, :parent, tie.who)
          and is_stated(households, parent, :parent, tie.of)
      })
  }
}

// Goes by what the records say, and not by what the writer meant them to say.
pub fn find(households: [Household], family: Family, departures: Departures) -> List<Omission> {
  // No tie is lost in silence, and none is listed that the records do express.
  claim result.map(omission => omission.tie)
    == family.ties.filter(tie => not is_expressed(households, tie))

  var positions = Map<Text, Position>()
  for household_at, household in households {
    for line_at, line in household.lines {
      positions[line.person.id] = Position { household_at, line_at }
    }
  }

  if_recalculated = Family(households.flat_map(household => {
    coding.stated_ties(coding.record_of(household.group(), family))
  }))

  unexpressed(family.ties, households).map(tie => Omission {
    tie,
    obstacle: obstacle_to(tie, households, positions, departures, if_recalculated),
  })
}

fn unexpressed(recorded: [Tie], households: [Household]) -> List<Tie> {
  claim result == recorded.filter(tie => not is_expressed(households, tie))

  shown = Family(households.flat_map(coding.stated_ties))
  prove every tie: Tie {
    shown.ties.has(tie) == is_stated(households, tie.who, tie.kind, tie.of)
  }

  recorded.filter(tie => not shown.holds(tie))
}

// Families that were resettled in earlier runs mustn't fill the report.
pub fn is_current(tie: Tie, departures: Departures, taken_out: Set<Text>) -> Bool {
  if taken_out.has(tie.who) or taken_out.has(tie.of) { return true }
  match (departures.has(tie.who), departures.has(tie.of)) {
    (true, true) => false
    (true, false) => not is_label(tie.of)
    (false, true) => not is_label(tie.who)
    (false, false) => true
  }
}

type Position { household_at: Size, line_at: Size }

fn obstacle_to(
  tie: Tie,
  households: [Household],
  positions: Map<Text, Position>,
  departures: Departures,
  if_recalculated: Family,
) -> Obstacle {
  who = positions.get(tie.who) else return why_absent(tie.who, departures)
  of = positions.get(tie.of) else return why_absent(tie.of, departures)
  household = households[who.household_at]
  if who.household_at != of.household_at {
    return :apart(household.case_number, households[of.household_at].case_number)
  }

  if if_recalculated.holds(tie) { return :not_recalculated(household.case_number) }

  match tie.kind {
    :parent if household.lines[who.line_at].person.sex is :other => :parent_of_other_sex
    :parent => :link_taken
    _ if who.line_at != 0 and of.line_at != 0 => :neither_is_applicant
    :spouse => :second_spouse
    :guardian if of.line_at == 0 => :applicants_guardian
    :guardian | :sibling => :closer_code
  }
}

fn why_absent(name: Text, departures: Departures) -> Obstacle {
  if departures.get(name) is some(departure) { :left(name, departure) } else { :not_on_file(name) }
}
