// What the caseworker is told about the new records.
import time { Date }
import ./changes { Movement, corrected, corrected_records, is_named_by_a_leave, newcomers_in }
import ./children { Flag, needs_flag, went_alone }
import ./coding
import ./details { Correction }
import ./disagreements {
  ChildGuardian, Difference, Discrepancy, Match, PossibleSibling, UnlikelyBirth,
  has_unlikely_birth_date, matches_among,
}
import ./family { Family }
import ./fates { Fate }
import ./omissions { Omission }
import ./records { Household, Person, people_in }
import ./register { Departures, Leaver, are_departures_of, is_registered }
import ./rewrite { Rewrite }
import ./ties { Tie }

// Each list has a line for each finding.
pub type Report {
  pub readonly today: Date,
  flags: List<Text>,
  lone_leavers: List<Text>,
  omissions: List<Text>,
  discrepancies: List<Text>,
  backward_ties: List<Text>,
  child_guardians: List<Text>,
  siblings: List<Text>,
  birth_dates: List<Text>,
  matches: List<Text>,
  households: List<Text>,
  movements: List<Text>,
  corrections: List<Text>,
}

// Whether its flags, ties and birth dates are complete for the new records, with nothing extra.
pub spec fn Report.covers(self, done: Rewrite) -> Bool {
  households = done.after.households
  flags_every_child(@flags, households, done.family.ties, @today)
    and flags_every_lone_leaver(@lone_leavers, done, @today)
    and lists_every_tie(@omissions, done)
    and lists_every_child_guardian(@child_guardians, households, done.family.ties, @today)
    and lists_every_possible_sibling(@siblings, done)
    and lists_every_unlikely_birth_date(@birth_dates, households, @today)
}

// Whether it names everyone whose code or links in these old records aren't what the ties give.
pub spec fn Report.questions(self, before: [Household], recorded: [Tie]) -> Bool {
  names_every_discrepancy(@discrepancies, before, recorded)
}

// Everyone who was on file or in the register, with their details after the last row.
spec fn earlier_people(done: Rewrite) -> [Person] {
  earlier = people_in(done.before.households) + done.old_register.leavers.map(gone => gone.person)
  earlier.map(person => corrected(person, done.history.made))
}

spec fn new_people(done: Rewrite) -> [Person] {
  newcomers_in(done.history.made).map(person => corrected(person, done.history.made))
}

// Whether it names just the newcomers who have the name and birth date of someone before them.
pub spec fn Report.matches_newcomers(self, done: Rewrite) -> Bool {
  matches = matches_among(earlier_people(done), new_people(done))
  lists_every_match(@matches, matches, done.after.households, done.new_register.leavers)
}

// Whether it has one line for each of these, in their order.
pub spec fn Report.lists_movements(self, movements: [Movement]) -> Bool {
  @movements.size == movements.size
    and every at, movement in movements { is_about_movement(@movements[at], movement) }
}

// Whether it has one line for each of these, in their order.
pub spec fn Report.lists_corrections(self, corrections: [Correction]) -> Bool {
  @corrections.size == corrections.size
    and every at, correction in corrections { is_about_correction(@corrections[at], correction) }
}

// There's a line for each child who needs a flag, in whatever household, and for nobody else.
spec fn flags_every_child(
  lines: [Text],
  households: [Household],
  recorded: [Tie],
  today: Date,
) -> Bool {
  has_all = every household in households {
    group = household.as_group()
    every person in group.members {
      if needs_flag(person, group, recorded, today) {
        any line in lines { is_about_child(line, group.case_number, person.id) }
      }
    }
  }

  has_all and every line in lines {
    any household in households {
      group = household.as_group()
      any person in group.members {
        needs_flag(person, group, recorded, today)
          and is_about_child(line, group.case_number, person.id)
      }
    }
  }
}

// There's one line for each child who went alone by a `leave` of this run, in the register's order.
spec fn flags_every_lone_leaver(lines: [Text], done: Rewrite, today: Date) -> Bool {
  leavers = done.new_register.leavers
  alone = leavers.filter(
    leaver => is_named_by_a_leave(done.history.made, leaver.person.id)
      and went_alone(leaver, leavers, done.family.ties, today)
  )
  lines.size == alone.size and every at, leaver in alone {
    is_about_child(lines[at], leaver.departure.case_number, leaver.person.id)
  }
}

// There's one line for each tie that the records don't express, in order, unless it's in the past.
spec fn lists_every_tie(lines: [Text], done: Rewrite) -> Bool {
  missing = done.family.ties
    .filter(tie => not omissions.is_expressed(done.after.households, tie))
    .filter(tie => not is_in_the_past(tie, done))
  lines.size == missing.size and every at, tie in missing { is_about_tie(lines[at], tie) }
}

// One end is in the register, the other is too or is a label, and no `leave` of this run names
// either.
spec fn is_in_the_past(tie: Tie, done: Rewrite) -> Bool {
  who_left = is_registered(done.new_register.leavers, tie.who)
  of_left = is_registered(done.new_register.leavers, tie.of)
  (who_left or of_left)
    and (who_left or tie.who.starts_with("~"))
    and (of_left or tie.of.starts_with("~"))
    and not is_named_by_a_leave(done.history.made, tie.who)
    and not is_named_by_a_leave(done.history.made, tie.of)
}

spec fn names_every_discrepancy(lines: [Text], before: [Household], recorded: [Tie]) -> Bool {
  every record in before {
    every at, entry in record.lines {
      coding.line_follows_ties(record, at, recorded)
        or any line in lines { is_about_person(line, record.case_number, entry.person.id) }
    }
  }
}

// There's one line for each tie whose guardian is a child on file, in order, with that child's
// case.
spec fn lists_every_child_guardian(
  lines: [Text],
  households: [Household],
  recorded: [Tie],
  today: Date,
) -> Bool {
  doubted = recorded.filter(tie => disagreements.makes_a_child_guardian(tie, households, today))
  lines.size == doubted.size and every at, tie in doubted {
    any home in households {
      disagreements.has_child(home, tie.who, today)
        and is_about_child_guardian(lines[at], home.case_number, tie)
    }
  }
}

// There's a line for each OR who may be the applicant's sibling, unless their household was kept,
// and for nobody else.
spec fn lists_every_possible_sibling(lines: [Text], done: Rewrite) -> Bool {
  has_all = every household in done.after.households {
    done.kept.has(household.case_number) or every entry in household.lines {
      if disagreements.may_be_sibling(entry, household, done.family.ties) {
        any line in lines {
          is_about_person(line, household.case_number, entry.person.id)
        }
      }
    }
  }

  has_all and every line in lines {
    any household in done.after.households {
      not done.kept.has(household.case_number) and any entry in household.lines {
        disagreements.may_be_sibling(entry, household, done.family.ties)
          and is_about_person(line, household.case_number, entry.person.id)
      }
    }
  }
}

// There's a line for each person whose birth date is unlikely, and for nobody else.
spec fn lists_every_unlikely_birth_date(
  lines: [Text],
  households: [Household],
  today: Date,
) -> Bool {
  has_all = every household in households {
    every entry in household.lines {
      if has_unlikely_birth_date(entry.person, today) {
        any line in lines {
          is_about_birth_date(line, household.case_number, entry.person.id)
        }
      }
    }
  }

  has_all and every line in lines {
    any household in households {
      any entry in household.lines {
        has_unlikely_birth_date(entry.person, today)
          and is_about_birth_date(line, household.case_number, entry.person.id)
      }
    }
  }
}

// There's one line for each of these matches, in their order.
spec fn lists_every_match(
  lines: [Text],
  matches: [Match],
  after: [Household],
  leavers: [Leaver],
) -> Bool {
  lines.size == matches.size
    and every at, found in matches { is_about_match(lines[at], found, after, leavers) }
}

spec fn is_about_person(line: Text, case_number: Text, id: Text) -> Bool {
  opaque
  any name: Text {
    refers_to(name, id) and line.starts_with("{case_number}: {name} ")
  }
}

// Only the child's own name is followed by "born", so being named as a guardian doesn't count.
spec fn is_about_child(line: Text, case_number: Text, id: Text) -> Bool {
  opaque
  any name: Text {
    refers_to(name, id) and line.starts_with("{case_number}: {name}, born ")
  }
}

spec fn is_about_child_guardian(line: Text, case_number: Text, tie: Tie) -> Bool {
  opaque
  is_about_child(line, case_number, tie.who) and any ward: Text {
    refers_to(ward, tie.of) and line.ends_with(" is guardian of {ward}. Check the tie")
  }
}

spec fn is_about_birth_date(line: Text, case_number: Text, id: Text) -> Bool {
  opaque
  line.ends_with(". Check the birth date") and any name: Text {
    refers_to(name, id) and line.starts_with("{case_number}: {name}, born ")
  }
}

spec fn is_about_match(line: Text, found: Match, after: [Household], leavers: [Leaver]) -> Bool {
  opaque
  any own: Whereabouts, firsts: Whereabouts {
    own.are_of(found.newcomer, after, leavers)
      and firsts.are_of(found.first, after, leavers)
      and spells_match(line, found, own.case_number, firsts.words)
  }
}

spec fn spells_match(line: Text, found: Match, home: Text, ending: Text) -> Bool {
  opaque
  any name: Text, first: Text {
    refers_to(name, found.newcomer)
      and refers_to(first, found.first)
      and line == "{home}: {name} has the same name and birth date as {first} {ending}"
  }
}

spec fn is_about_movement(line: Text, movement: Movement) -> Bool {
  match movement {
    :left(id, departure) => is_about_person(line, departure.case_number, id)
    :returned(id, number) => is_about_person(line, number, id) and line.ends_with(" returned")
  }
}

spec fn is_about_correction(line: Text, correction: Correction) -> Bool {
  opaque
  (id, field) = (correction.before.id, correction.detail.field())
  (was, now) = (field.of(correction.before), correction.detail)
  was.cell() returns _
    and now.cell() returns _
    and line == "{id}: {field.name} was \"{was.cell()}\", now \"{now.cell()}\""
}

spec fn is_about_tie(line: Text, tie: Tie) -> Bool {
  opaque
  any who: Text, of: Text {
    refers_to(who, tie.who)
      and refers_to(of, tie.of)
      and line.starts_with("{who} is {tie.kind.name} of {of}: ")
  }
}

spec fn refers_to(name: Str, id: Str) -> Bool { name == id or name.ends_with(" ({id})") }

pub fn Report.new(done: Rewrite, today: Date) -> Report {
  claim result.today == today and result.covers(done)
  claim result.questions(
    corrected_records(done.before.households, done.history.made),
    done.family.ties,
  )
  claim result.matches_newcomers(done)
  claim result.lists_movements(done.history.movements)
  claim result.lists_corrections(done.history.corrections.rows)

  // Someone who has left never keeps a child on file from being flagged.
  claim every household in done.after.households {
    every child in household.as_group().members {
      if children.has_lost_every_guardian(
        child, done.new_register.leavers, done.family.ties, today,
      ) {
        any line in result.flags { is_about_child(line, household.case_number, child.id) }
      }
    }
  }

  households = done.after.households
  names = Names(done)
  Report {
    today,
    flags: flag_lines(households, done.family, today, names),
    lone_leavers: lone_leaver_lines(done, today, names),
    omissions: omission_lines(done, names),
    discrepancies: discrepancy_lines(done, names),
    backward_ties: backward_lines(households, done.family, names),
    child_guardians: child_guardian_lines(households, done.family.ties, today, names),
    siblings: sibling_lines(done, names),
    birth_dates: birth_date_lines(households, today, names),
    matches: match_lines(done, names),
    households: fates.find(done).map(household_line),
    movements: done.history.movements.map(movement => movement_line(movement, names)),
    corrections: done.history.corrections.rows.map(correction_line),
  }
}

spec fn section(title: Str, lines: [Text]) -> [u8] {
  "\n{title}: {lines.size}\n".bytes + lines.flat_map(line => "  {line}\n".bytes)
}

// Whether this text ends with every finding, each on its own line and under its own title.
pub spec fn Report.is_shown_by(self, text: [u8]) -> Bool {
  text.ends_with(
    section("Children flagged", @flags + @lone_leavers)
      + section("Ties that the records don't express", @omissions)
      + section(
        "Disagreements to check",
        @discrepancies + @backward_ties + @child_guardians + @siblings + @birth_dates + @matches,
      )
      + section("Households changed", @households)
      + section("People who left or returned", @movements)
      + if @corrections.size == 0 { [] } else { section("Details corrected", @corrections) }
  )
}

pub fn Report.text(self) -> Text {
  claim @is_shown_by(result.bytes)

  var text = "Household records of {@today}, verified through the old reader\n"
  for (title, lines) in @sections() { text += section_text(title, lines) }
  text
}

fn section_text(title: Str, lines: [Text]) -> Text {
  claim result.bytes == section(title, lines)

  var text = "\n{title}: {lines.size}\n"
  for line in lines { text += "  {line}\n" }
  text
}

pub fn Report.summary(self) -> Text {
  @sections().map(((title, lines)) => "{title}: {lines.size}").join("\n")
}

fn Report.sections(self) -> List<(Str, List<Text>)> {
  var sections: List<(Str, List<Text>)> = [
    ("Children flagged", @flags + @lone_leavers),
    ("Ties that the records don't express", @omissions),
    ("Disagreements to check", @disagreements()),
    ("Households changed", @households),
    ("People who left or returned", @movements),
  ]

  if not @corrections.is_empty() { sections.push(("Details corrected", @corrections)) }
  sections
}

fn Report.disagreements(self) -> List<Text> {
  @discrepancies + @backward_ties + @child_guardians + @siblings + @birth_dates + @matches
}

type Names { people: Map<Text, read Person>, departures: Departures }

fn Names.new(done: Rewrite) -> Names {
  claim are_departures_of(result.departures, done.new_register.leavers)

  var people = records.people_by_id(done.after.households)
  for leaver in done.new_register.leavers { people[leaver.person.id] = leaver.person }
  Names { people, departures: done.new_register.departures() }
}

// Someone who was never on file has only their label.
fn Names.of(self, id: Str) -> Text {
  claim refers_to(result, id)

  person = @people.get(id) else return id
  if person.given.is_empty() { return "{person.surname} ({id})" }
  "{person.given} {person.surname} ({id})"
}

fn Names.guardian(self, id: Str) -> Text {
  departure = @departures.get(id) else return @of(id)
  "{@of(id)} who {departure.words()}"
}

fn Names.tie(self, tie: Tie) -> Text { "{@of(tie.who)} is {tie.kind.name} of {@of(tie.of)}" }

fn flag_lines(households: [Household], family: Family, today: Date, names: Names) -> List<Text> {
  claim flags_every_child(result, households, family.ties, today)

  flags = households.flat_map(household => children.flags_in(household.group(), family, today))
  flags.map(flag => flag_line(flag, names))
}

fn flag_line(flag: Flag, names: Names) -> Text {
  claim is_about_child(result, flag.case_number, flag.child.id)

  guardians = flag.guardians.map(guardian => names.guardian(guardian)).join(", ")
  concern = match flag.concern {
    :separated => "is separated from every recorded guardian: {guardians}"
    :guardian_is_a_child =>
      "has no adult guardian in the household. Recorded guardians: {guardians}"
    :no_guardian_recorded => "has no recorded guardian"
  }

  "{flag.case_number}: {names.of(flag.child.id)}, born {flag.child.born}, {concern}"
}

fn lone_leaver_lines(done: Rewrite, today: Date, names: Names) -> List<Text> {
  claim flags_every_lone_leaver(result, done, today)

  alone =
    children.lone_leavers(done.new_register.leavers, done.history.taken_out, done.family, today)
  alone.map(leaver => lone_leaver_line(leaver, names))
}

fn lone_leaver_line(leaver: Leaver, names: Names) -> Text {
  claim is_about_child(result, leaver.departure.case_number, leaver.person.id)

  Leaver { person, departure } = leaver
  concern = "{departure.words()} without an adult guardian"
  "{departure.case_number}: {names.of(person.id)}, born {person.born}, {concern}"
}

fn omission_lines(done: Rewrite, names: Names) -> List<Text> {
  proved require are_departures_of(names.departures, done.new_register.leavers)
  claim lists_every_tie(result, done)

  departures = names.departures
  found = omissions.find(done.after.households, done.family, departures)
  current =
    found.filter(omission => omissions.is_current(omission.tie, departures, done.history.taken_out))
  prove current == found.filter(omission => not is_in_the_past(omission.tie, done))
  prove current.map(omission => omission.tie)
    == found.map(omission => omission.tie).filter(tie => not is_in_the_past(tie, done))
  current.map(omission => omission_line(omission, names))
}

fn omission_line(omission: Omission, names: Names) -> Text {
  claim is_about_tie(result, omission.tie)

  "{names.tie(omission.tie)}: {omission.reason.words()}"
}

fn backward_lines(households: [Household], family: Family, names: Names) -> List<Text> {
  disagreements.backward_ties(households, family).map(found => {
    conflict = if found.descendant == found.tie.of {
      "isn't the older of the two"
    } else {
      "is no older than their descendant {names.of(found.descendant)}"
    }

    "{names.tie(found.tie)}, but {conflict}"
  })
}

fn discrepancy_lines(done: Rewrite, names: Names) -> List<Text> {
  spec records = corrected_records(done.before.households, done.history.made)
  claim names_every_discrepancy(result, records, done.family.ties)

  all_found = done.before.households.flat_map(record => discrepancies_in(record, done))
  all_found.map(found => discrepancy_line(found, done.kept.has(found.case_number), names))
}

// A parent's corrected sex decides which link the ties give.
fn discrepancies_in(record: Household, done: Rewrite) -> List<Discrepancy> {
  spec now = changes.corrected_record(record, done.history.made)
  claim every at, line in now.lines {
    coding.line_follows_ties(now, at, done.family.ties) or any found in result {
      found.case_number == now.case_number and found.person == line.person.id
    }
  }

  disagreements.discrepancies(done.corrected(record), done.family)
}

fn discrepancy_line(found: Discrepancy, is_kept: Bool, names: Names) -> Text {
  claim is_about_person(result, found.case_number, found.person)

  difference = difference_words(found.difference, found.applicant)
  outcome = if is_kept { "The record was kept" } else { "The ties were used" }
  "{found.case_number}: {names.of(found.person)} {difference}. {outcome}"
}

fn difference_words(difference: Difference, applicant: Str) -> Text {
  match difference {
    :code(in_record, by_ties) =>
      "was {in_record.code} to {applicant} in the old record, but the ties give {by_ties.code}"
    :mother(in_record, by_ties) => link_words("mother", in_record, by_ties)
    :father(in_record, by_ties) => link_words("father", in_record, by_ties)
  }
}

fn link_words(role: Str, in_record: Text?, by_ties: Text?) -> Text {
  (was, is_now) = (in_record else "nobody", by_ties else "nobody")
  "had {was} as {role} in the old record, but the ties give {is_now}"
}

fn child_guardian_lines(
  households: [Household],
  recorded: [Tie],
  today: Date,
  names: Names,
) -> List<Text> {
  claim lists_every_child_guardian(result, households, recorded, today)

  disagreements.child_guardians(households, recorded, today)
    .map(found => child_guardian_line(found, names))
}

fn child_guardian_line(found: ChildGuardian, names: Names) -> Text {
  claim is_about_child_guardian(result, found.case_number, found.tie)

  (child, ward) = (names.of(found.tie.who), names.of(found.tie.of))
  "{found.case_number}: {child}, born {found.born}, is a child but is guardian of {ward}. "
    + "Check the tie"
}

fn sibling_lines(done: Rewrite, names: Names) -> List<Text> {
  claim lists_every_possible_sibling(result, done)

  disagreements.possible_siblings(done.after.households, done.kept, done.family)
    .map(found => sibling_line(found, names))
}

fn sibling_line(found: PossibleSibling, names: Names) -> Text {
  claim is_about_person(result, found.case_number, found.person)

  "{found.case_number}: {names.of(found.person)} is written as OR, but has a sibling in common "
    + "with {found.applicant}. Add a sibling tie if they're siblings"
}

fn birth_date_lines(households: [Household], today: Date, names: Names) -> List<Text> {
  claim lists_every_unlikely_birth_date(result, households, today)

  disagreements.unlikely_births(households, today).map(found => birth_date_line(found, names))
}

fn birth_date_line(found: UnlikelyBirth, names: Names) -> Text {
  claim is_about_birth_date(result, found.case_number, found.person)

  "{found.case_number}: {names.of(found.person)}, born {found.born}, {found.why.words}. "
    + "Check the birth date"
}

fn match_lines(done: Rewrite, names: Names) -> List<Text> {
  spec matches = matches_among(earlier_people(done), new_people(done))
  proved require are_departures_of(names.departures, done.new_register.leavers)
  claim lists_every_match(result, matches, done.after.households, done.new_register.leavers)

  homes = records.homes_by_id(done.after.households)
  disagreements.find_matches(done.earlier_people(), done.newcomers()).map(found => {
    own = whereabouts(found.newcomer, homes, names.departures)
    firsts = whereabouts(found.first, homes, names.departures)
    match_line(found, own.case_number, firsts.words, names)
  })
}

// The case that someone is in or has left, and the words that follow their name to say so.
data Whereabouts { case_number: Text, words: Text }

spec fn Whereabouts.are_of(self, id: Text, after: [Household], leavers: [Leaver]) -> Bool {
  is_on_file = @words == "in {@case_number}" and any home in after {
    home.case_number == @case_number and home.as_group().lists(id)
  }

  is_on_file
    or (@words.starts_with("who ") and any leaver in leavers {
      leaver.person.id == id and leaver.departure.case_number == @case_number
    })
}

fn whereabouts(id: Text, homes: Map<Text, Text>, departures: Departures) -> Whereabouts {
  match departures.get(id) {
    some(left) => Whereabouts { case_number: left.case_number, words: "who {left.words()}" }
    none => Whereabouts { case_number: homes[id], words: "in {homes[id]}" }
  }
}

fn match_line(found: Match, home: Text, ending: Text, names: Names) -> Text {
  claim spells_match(result, found, home, ending)

  (name, first) = (names.of(found.newcomer), names.of(found.first))
  "{home}: {name} has the same name and birth date as {first} {ending}"
}

fn household_line(fate: Fate) -> Text {
  match fate {
    :corrected(number) => "{number} was corrected"
    :rewritten(household) => "{household.case_number} was rewritten: {members_of(household)}"
    :opened(household) => "{household.case_number} is new: {members_of(household)}"
    :closed(number) => "{number} was closed, as everyone has left it"
  }
}

fn members_of(household: Household) -> Text {
  household.lines.map(line => "{line.person.id} {line.relationship.code}").join(", ")
}

fn movement_line(movement: Movement, names: Names) -> Text {
  claim is_about_movement(result, movement)

  match movement {
    :left(id, departure) => "{departure.case_number}: {names.of(id)} {departure.words()}"
    :returned(id, number) => "{number}: {names.of(id)} returned"
  }
}

fn correction_line(correction: Correction) -> Text {
  claim is_about_correction(result, correction)

  field = correction.detail.field()
  (was, now) = (field.of(correction.before).cell(), correction.detail.cell())
  "{correction.before.id}: {field.name} was \"{was}\", now \"{now}\""
}
