// Finds the children who have no guardian with them.
import time { Date }
import ./dates { as_number }
import ./family { Family }
import ./kinship { says }
import ./records { CaseNumber, Group, Person }
import ./register { Leaver, Reason, is_registered }
import ./ties { Tie }

const adult_age = 18

pub type Concern = separated | guardian_is_a_child | no_guardian_recorded
pub data Flag { child: Person, case_number: CaseNumber, concern: Concern, guardians: List<Text> }

pub fn is_child(person: Person, today: Date) -> Bool {
  claim result == is_under_18(person, today)

  dates.is_under(adult_age, person.born, today)
}

pub spec fn is_under_18(person: Person, today: Date) -> Bool {
  as_number(today) - as_number(person.born) < 18_00_00
}

// A guardian tie overrides the parents, since one of them may have lost custody.
spec fn is_guardian(recorded: [Tie], who: Text, child: Text) -> Bool {
  says(recorded, who, :guardian, child)
    or (says(recorded, who, :parent, child)
      and every other: Text { not says(recorded, other, :guardian, child) })
}

fn guardians_of(child: Text, family: Family) -> List<Text> {
  claim every who: Text { result.has(who) == is_guardian(family.ties, who, child) }

  appointed = family.all(:guardian, child)
  if appointed.is_empty() { family.all(:parent, child) } else { appointed }
}

// Whether this is a child with no adult guardian in their household.
pub spec fn needs_flag(person: Person, group: Group, recorded: [Tie], today: Date) -> Bool {
  is_under_18(person, today) and every member in group.members {
    is_under_18(member, today) or not is_guardian(recorded, member.id, person.id)
  }
}

// Whether this is a child whose recorded guardians are all in the register.
pub spec fn has_lost_every_guardian(
  person: Person,
  leavers: [Leaver],
  recorded: [Tie],
  today: Date,
) -> Bool {
  is_under_18(person, today) and every who: Text {
    if is_guardian(recorded, who, person.id) { is_registered(leavers, who) }
  }
}

fn flag_for(person: Person, group: Group, family: Family, today: Date) -> Flag? {
  claim (result is not none) == needs_flag(person, group, family.ties, today)
  claim if result is some(flag) {
    flag.child == person and flag.case_number == group.case_number
  }

  if not is_child(person, today) { return none }
  guardians = guardians_of(person.id, family)
  present = group.members.filter(member => guardians.has(member.id))
  if present.any(guardian => not is_child(guardian, today)) { return none }

  concern: Concern = if guardians.is_empty() {
    :no_guardian_recorded
  } else if present.is_empty() {
    :separated
  } else {
    :guardian_is_a_child
  }

  Flag { child: person, case_number: group.case_number, concern, guardians }
}

pub fn flags_in(group: Group, family: Family, today: Date) -> List<Flag> {
  claim every person in group.members {
    if needs_flag(person, group, family.ties, today) {
      any flag in result { flag.child == person }
    }
  }

  claim every flag in result {
    flag.case_number == group.case_number
      and group.members.has(flag.child)
      and needs_flag(flag.child, group, family.ties, today)
  }

  claim every person in group.members {
    is_separated = every member in group.members {
      not is_guardian(family.ties, member.id, person.id)
    }

    if is_child(person, today) and is_separated {
      any flag in result { flag.child == person }
    }
  }

  // A child is never left unflagged among people none of whom is a recorded parent or guardian.
  claim every person in group.members {
    is_alone = every member in group.members {
      not says(family.ties, member.id, :parent, person.id)
        and not says(family.ties, member.id, :guardian, person.id)
    }

    if is_child(person, today) and is_alone {
      any flag in result { flag.child == person }
    }
  }

  group.members.filter_map(person => flag_for(person, group, family, today))
}

// Whether this is a child who departed or withdrew, and no adult guardian did so on the same day.
pub spec fn went_alone(leaver: Leaver, leavers: [Leaver], recorded: [Tie], today: Date) -> Bool {
  (person, departure) = (leaver.person, leaver.departure)
  is_under_18(person, today)
    and departure.reason is :departed | :withdrew
    and not any other in leavers {
      is_guardian(recorded, other.person.id, person.id)
        and not is_under_18(other.person, today)
        and other.departure.reason == departure.reason
        and other.departure.date == departure.date
    }
}

// Returns the children who went alone, of those leavers who are in `taken_out`.
pub fn lone_leavers(
  leavers: [Leaver],
  taken_out: Set<Text>,
  family: Family,
  today: Date,
) -> List<Leaver> {
  claim result == leavers.filter(
    leaver => taken_out.has(leaver.person.id) and went_alone(leaver, leavers, family.ties, today)
  )

  adults = adults_journeys(leavers, today)
  leavers.filter(
    leaver => taken_out.has(leaver.person.id) and is_lone(leaver, adults, family, today)
  )
}

// Who left, why and when.
type Journeys = Set<(Text, Reason, Date)>

fn is_lone(leaver: Leaver, adults: Journeys, family: Family, today: Date) -> Bool {
  claim every leavers: [Leaver] {
    if are_adults_journeys(adults, leavers, today) {
      result == went_alone(leaver, leavers, family.ties, today)
    }
  }

  Leaver { person, departure } = leaver
  if departure.reason is :died or not is_child(person, today) { return false }
  guardians = guardians_of(person.id, family)
  not guardians.any(guardian => adults.has((guardian, departure.reason, departure.date)))
}

spec fn are_adults_journeys(journeys: Journeys, leavers: [Leaver], today: Date) -> Bool {
  every id: Text, reason: Reason, date: Date {
    journeys.has((id, reason, date)) == any leaver in leavers {
      leaver.person.id == id
        and not is_under_18(leaver.person, today)
        and leaver.departure.reason == reason
        and leaver.departure.date == date
    }
  }
}

fn adults_journeys(leavers: [Leaver], today: Date) -> Journeys {
  claim are_adults_journeys(result, leavers, today)

  var journeys: Journeys = Set()
  for Leaver { person, departure } in leavers {
    if not is_child(person, today) { journeys.add((person.id, departure.reason, departure.date)) }
  }

  journeys
}
