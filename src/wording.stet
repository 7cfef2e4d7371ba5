// Puts each of the report's findings into words.
import ./changes { Movement }
import ./children { Flag }
import ./coverage {
  is_about_birth_date, is_about_child, is_about_child_guardian, is_about_correction,
  is_about_movement, is_about_person, is_about_tie, refers_to, spells_match,
}
import ./details { Correction }
import ./disagreements {
  BackwardTie, ChildGuardian, Difference, Discrepancy, Match, PossibleSibling, UnlikelyBirth,
}
import ./fates { Fate }
import ./omissions { Omission }
import ./records { Household, Person }
import ./register { Departures, Leaver, are_departures_of }
import ./rewrite { Rewrite }
import ./ties { Tie }

// What the wording needs to know of everyone who is in the new records or the new register.
pub type Names { people: Map<Text, read Person>, pub readonly departures: Departures }

pub fn Names.new(done: Rewrite) -> Names {
  claim are_departures_of(result.departures, done.new_register.leavers)

  var people = records.people_by_id(done.after.households)
  for leaver in done.new_register.leavers { people[leaver.person.id] = leaver.person }
  Names { people, departures: done.new_register.departures() }
}

// Someone who was never on file has only their label.
fn Names.of(self, id: Str) -> Text {
  claim refers_to(result, id)

  person = @people.get(id) else return id
  if person.given.is_empty() { return "{person.surname} ({id})" }
  "{person.given} {person.surname} ({id})"
}

fn Names.guardian(self, id: Str) -> Text {
  departure = @departures.get(id) else return @of(id)
  "{@of(id)} who {departure.words()}"
}

fn Names.tie(self, tie: Tie) -> Text { "{@of(tie.who)} is {tie.kind.name} of {@of(tie.of)}" }

pub fn flag_line(flag: Flag, names: Names) -> Text {
  claim is_about_child(result, flag.case_number, flag.child.id)

  guardians = flag.guardians.map(guardian => names.guardian(guardian)).join(", ")
  concern = match flag.concern {
    :separated => "is separated from every recorded guardian: {guardians}"
    :guardian_is_a_child =>
      "has no adult guardian in the household. Recorded guardians: {guardians}"
    :no_guardian_recorded => "has no recorded guardian"
  }

  "{flag.case_number}: {names.of(flag.child.id)}, born {flag.child.born}, {concern}"
}

pub fn lone_leaver_line(leaver: Leaver, names: Names) -> Text {
  claim is_about_child(result, leaver.departure.case_number, leaver.person.id)

  Leaver { person, departure } = leaver
  concern = "{departure.words()} without an adult guardian"
  "{departure.case_number}: {names.of(person.id)}, born {person.born}, {concern}"
}

pub fn omission_line(omission: Omission, names: Names) -> Text {
  claim is_about_tie(result, omission.tie)

  "{names.tie(omission.tie)}: {omission.obstacle.words()}"
}

pub fn discrepancy_line(found: Discrepancy, is_kept: Bool, names: Names) -> Text {
  claim is_about_person(result, found.case_number, found.person)

  difference = difference_words(found.difference, found.applicant)
  outcome = if is_kept { "The record was kept" } else { "The ties were used" }
  "{found.case_number}: {names.of(found.person)} {difference}. {outcome}"
}

fn difference_words(difference: Difference, applicant: Str) -> Text {
  match difference {
    :code(in_record, by_ties) =>
      "was {in_record.code} to {applicant} in the old record, but the ties give {by_ties.code}"
    :mother(in_record, by_ties) => link_words("mother", in_record, by_ties)
    :father(in_record, by_ties) => link_words("father", in_record, by_ties)
  }
}

fn link_words(role: Str, in_record: Text?, by_ties: Text?) -> Text {
  (was, is_now) = (in_record else "nobody", by_ties else "nobody")
  "had {was} as {role} in the old record, but the ties give {is_now}"
}

pub fn backward_line(found: BackwardTie, names: Names) -> Text {
  conflict = if found.descendant == found.tie.of {
    "isn't the older of the two"
  } else {
    "is no older than their descendant {names.of(found.descendant)}"
  }

  "{names.tie(found.tie)}, but {conflict}"
}

pub fn child_guardian_line(found: ChildGuardian, names: Names) -> Text {
  claim is_about_child_guardian(result, found.case_number, found.tie)

  (child, ward) = (names.of(found.tie.who), names.of(found.tie.of))
  "{found.case_number}: {child}, born {found.born}, is a child but is guardian of {ward}. "
    + "Check the tie"
}

pub fn sibling_line(found: PossibleSibling, names: Names) -> Text {
  claim is_about_person(result, found.case_number, found.person)

  "{found.case_number}: {names.of(found.person)} is written as OR, but has a sibling in common "
    + "with {found.applicant}. Add a sibling tie if they're siblings"
}

pub fn birth_date_line(found: UnlikelyBirth, names: Names) -> Text {
  claim is_about_birth_date(result, found.case_number, found.person)

  "{found.case_number}: {names.of(found.person)}, born {found.born}, {found.why.words}. "
    + "Check the birth date"
}

// The case that someone is in or has left, and the words that follow their name to say so.
pub data Whereabouts { case_number: Text, words: Text }

pub fn whereabouts(id: Text, homes: Map<Text, Text>, departures: Departures) -> Whereabouts {
  match departures.get(id) {
    some(left) => Whereabouts { case_number: left.case_number, words: "who {left.words()}" }
    none => Whereabouts { case_number: homes[id], words: "in {homes[id]}" }
  }
}

pub fn match_line(found: Match, home: Text, ending: Text, names: Names) -> Text {
  claim spells_match(result, found, home, ending)

  (name, first) = (names.of(found.newcomer), names.of(found.first))
  "{home}: {name} has the same name and birth date as {first} {ending}"
}

pub fn household_line(fate: Fate) -> Text {
  match fate {
    :corrected(number) => "{number} was corrected"
    :rewritten(household) => "{household.case_number} was rewritten: {members_of(household)}"
    :opened(household) => "{household.case_number} is new: {members_of(household)}"
    :closed(number) => "{number} was closed, as everyone has left it"
  }
}

fn members_of(household: Household) -> Text {
  household.lines.map(line => "{line.person.id} {line.relationship.code}").join(", ")
}

pub fn movement_line(movement: Movement, names: Names) -> Text {
  claim is_about_movement(result, movement)

  match movement {
    :left(id, departure) => "{departure.case_number}: {names.of(id)} {departure.words()}"
    :returned(id, number) => "{number}: {names.of(id)} returned"
  }
}

pub fn correction_line(correction: Correction) -> Text {
  claim is_about_correction(result, correction)

  field = correction.detail.field()
  (was, now) = (field.of(correction.before).cell(), correction.detail.cell())
  "{correction.before.id}: {field.name} was \"{was}\", now \"{now}\""
}
