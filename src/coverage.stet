// What a report must say, in the terms that claims use. None of this runs.
import time { Date }
import ./changes { Movement, corrected, is_named_by_a_leave, newcomers_in }
import ./children { needs_flag, went_alone }
import ./coding
import ./details { Correction }
import ./disagreements { Match, has_unlikely_birth_date, matches_among }
import ./omissions
import ./records { Household, Person, people_in }
import ./register { Leaver, is_registered }
import ./rewrite { Rewrite }
import ./ties { Tie }
import ./wording { Whereabouts }

// There's a line for each child who needs a flag, in whatever household, and for nobody else.
pub spec fn flags_every_child(
  lines: [Text],
  households: [Household],
  recorded: [Tie],
  today: Date,
) -> Bool {
  has_all = every household in households {
    group = household.as_group()
    every person in group.members {
      if needs_flag(person, group, recorded, today) {
        any line in lines { is_about_child(line, group.case_number, person.id) }
      }
    }
  }

  has_all and every line in lines {
    any household in households {
      group = household.as_group()
      any person in group.members {
        needs_flag(person, group, recorded, today)
          and is_about_child(line, group.case_number, person.id)
      }
    }
  }
}

// There's one line for each child who went alone by a `leave` of this run, in the register's order.
pub spec fn flags_every_lone_leaver(lines: [Text], done: Rewrite, today: Date) -> Bool {
  leavers = done.new_register.leavers
  alone = leavers.filter(
    leaver => is_named_by_a_leave(done.history.made, leaver.person.id)
      and went_alone(leaver, leavers, done.family.ties, today)
  )
  lines.size == alone.size and every at, leaver in alone {
    is_about_child(lines[at], leaver.departure.case_number, leaver.person.id)
  }
}

// There's one line for each tie that the records don't express, in order, unless it's in the past.
pub spec fn lists_every_tie(lines: [Text], done: Rewrite) -> Bool {
  missing = done.family.ties
    .filter(tie => not omissions.is_expressed(done.after.households, tie))
    .filter(tie => not is_in_the_past(tie, done))
  lines.size == missing.size and every at, tie in missing { is_about_tie(lines[at], tie) }
}

// One end is in the register, the other is too or is a label, and no `leave` of this run names
// either.
pub spec fn is_in_the_past(tie: Tie, done: Rewrite) -> Bool {
  who_left = is_registered(done.new_register.leavers, tie.who)
  of_left = is_registered(done.new_register.leavers, tie.of)
  (who_left or of_left)
    and (who_left or tie.who.starts_with("~"))
    and (of_left or tie.of.starts_with("~"))
    and not is_named_by_a_leave(done.history.made, tie.who)
    and not is_named_by_a_leave(done.history.made, tie.of)
}

// There's a line for everyone whose code or links in these old records aren't what the ties give.
pub spec fn names_every_discrepancy(lines: [Text], before: [Household], recorded: [Tie]) -> Bool {
  every record in before {
    every at, entry in record.lines {
      coding.line_follows_ties(record, at, recorded)
        or any line in lines { is_about_person(line, record.case_number, entry.person.id) }
    }
  }
}

// There's one line for each tie whose guardian is a child on file, in order, with that child's
// case.
pub spec fn lists_every_child_guardian(
  lines: [Text],
  households: [Household],
  recorded: [Tie],
  today: Date,
) -> Bool {
  doubted = recorded.filter(tie => disagreements.makes_a_child_guardian(tie, households, today))
  lines.size == doubted.size and every at, tie in doubted {
    any home in households {
      disagreements.has_child(home, tie.who, today)
        and is_about_child_guardian(lines[at], home.case_number, tie)
    }
  }
}

// There's a line for each OR who may be the applicant's sibling, unless their household was kept,
// and for nobody else.
pub spec fn lists_every_possible_sibling(lines: [Text], done: Rewrite) -> Bool {
  has_all = every household in done.after.households {
    done.kept.has(household.case_number) or every entry in household.lines {
      if disagreements.may_be_sibling(entry, household, done.family.ties) {
        any line in lines {
          is_about_person(line, household.case_number, entry.person.id)
        }
      }
    }
  }

  has_all and every line in lines {
    any household in done.after.households {
      not done.kept.has(household.case_number) and any entry in household.lines {
        disagreements.may_be_sibling(entry, household, done.family.ties)
          and is_about_person(line, household.case_number, entry.person.id)
      }
    }
  }
}

// There's a line for each person whose birth date is unlikely, and for nobody else.
pub spec fn lists_every_unlikely_birth_date(
  lines: [Text],
  households: [Household],
  today: Date,
) -> Bool {
  has_all = every household in households {
    every entry in household.lines {
      if has_unlikely_birth_date(entry.person, today) {
        any line in lines {
          is_about_birth_date(line, household.case_number, entry.person.id)
        }
      }
    }
  }

  has_all and every line in lines {
    any household in households {
      any entry in household.lines {
        has_unlikely_birth_date(entry.person, today)
          and is_about_birth_date(line, household.case_number, entry.person.id)
      }
    }
  }
}

// There's one line for each newcomer who has the name and birth date of someone before them, in
// order.
pub spec fn lists_every_match(lines: [Text], done: Rewrite) -> Bool {
  matches = matches_among(earlier_people(done), new_people(done))
  lines.size == matches.size and every at, found in matches {
    is_about_match(lines[at], found, done.after.households, done.new_register.leavers)
  }
}

// Everyone who was on file or in the register, with their details after the last row.
spec fn earlier_people(done: Rewrite) -> [Person] {
  earlier = people_in(done.before.households) + done.old_register.leavers.map(gone => gone.person)
  earlier.map(person => corrected(person, done.history.made))
}

spec fn new_people(done: Rewrite) -> [Person] {
  newcomers_in(done.history.made).map(person => corrected(person, done.history.made))
}

// There's one line for each of these, in their order.
pub spec fn lists_every_movement(lines: [Text], movements: [Movement]) -> Bool {
  lines.size == movements.size
    and every at, movement in movements { is_about_movement(lines[at], movement) }
}

// There's one line for each of these, in their order.
pub spec fn lists_every_correction(lines: [Text], corrections: [Correction]) -> Bool {
  lines.size == corrections.size
    and every at, correction in corrections { is_about_correction(lines[at], correction) }
}

pub spec fn is_about_person(line: Text, case_number: Text, id: Text) -> Bool {
  opaque
  any name: Text {
    refers_to(name, id) and line.starts_with("{case_number}: {name} ")
  }
}

// Only the child's own name is followed by "born", so being named as a guardian doesn't count.
pub spec fn is_about_child(line: Text, case_number: Text, id: Text) -> Bool {
  opaque
  any name: Text {
    refers_to(name, id) and line.starts_with("{case_number}: {name}, born ")
  }
}

pub spec fn is_about_child_guardian(line: Text, case_number: Text, tie: Tie) -> Bool {
  opaque
  is_about_child(line, case_number, tie.who) and any ward: Text {
    refers_to(ward, tie.of) and line.ends_with(" is guardian of {ward}. Check the tie")
  }
}

pub spec fn is_about_birth_date(line: Text, case_number: Text, id: Text) -> Bool {
  opaque
  line.ends_with(". Check the birth date") and any name: Text {
    refers_to(name, id) and line.starts_with("{case_number}: {name}, born ")
  }
}

spec fn is_about_match(line: Text, found: Match, after: [Household], leavers: [Leaver]) -> Bool {
  opaque
  any own: Whereabouts, firsts: Whereabouts {
    says_where(own, found.newcomer, after, leavers)
      and says_where(firsts, found.first, after, leavers)
      and spells_match(line, found, own.case_number, firsts.words)
  }
}

pub spec fn spells_match(line: Text, found: Match, home: Text, ending: Text) -> Bool {
  opaque
  any name: Text, first: Text {
    refers_to(name, found.newcomer)
      and refers_to(first, found.first)
      and line == "{home}: {name} has the same name and birth date as {first} {ending}"
  }
}

pub spec fn is_about_movement(line: Text, movement: Movement) -> Bool {
  match movement {
    :left(id, departure) => is_about_person(line, departure.case_number, id)
    :returned(id, number) => is_about_person(line, number, id) and line.ends_with(" returned")
  }
}

pub spec fn is_about_correction(line: Text, correction: Correction) -> Bool {
  opaque
  (id, field) = (correction.before.id, correction.detail.field())
  (was, now) = (field.of(correction.before), correction.detail)
  was.cell() returns _
    and now.cell() returns _
    and line == "{id}: {field.name} was \"{was.cell()}\", now \"{now.cell()}\""
}

pub spec fn is_about_tie(line: Text, tie: Tie) -> Bool {
  opaque
  any who: Text, of: Text {
    refers_to(who, tie.who)
      and refers_to(of, tie.of)
      and line.starts_with("{who} is {tie.kind.name} of {of}: ")
  }
}

pub spec fn refers_to(name: Str, id: Str) -> Bool { name == id or name.ends_with(" ({id})") }

spec fn says_where(said: Whereabouts, id: Text, after: [Household], leavers: [Leaver]) -> Bool {
  is_on_file = said.words == "in {said.case_number}" and any home in after {
    home.case_number == said.case_number and home.as_group().lists(id)
  }

  is_on_file
    or (said.words.starts_with("who ") and any leaver in leavers {
      leaver.person.id == id and leaver.departure.case_number == said.case_number
    })
}
