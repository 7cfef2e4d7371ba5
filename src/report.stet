// What the caseworker is told about the new records. This gathers the findings under their titles.
// coverage.stet says what they must be, and wording.stet words them.
import time { Date }
import ./changes { corrected_record, corrected_records }
import ./children
import ./coding
import ./coverage
import ./disagreements { Discrepancy }
import ./family { Family }
import ./fates
import ./omissions
import ./records { Household }
import ./register { are_departures_of }
import ./rewrite { Rewrite }
import ./ties { Tie }
import ./wording { Names }

// Each list has a line for each finding.
pub type Report {
  pub readonly today: Date,
  flags: List<Text>,
  lone_leavers: List<Text>,
  omissions: List<Text>,
  discrepancies: List<Text>,
  backward_ties: List<Text>,
  child_guardians: List<Text>,
  siblings: List<Text>,
  birth_dates: List<Text>,
  matches: List<Text>,
  households: List<Text>,
  movements: List<Text>,
  corrections: List<Text>,
}

// Whether each of its lists has the lines that this run calls for. That leaves out only the
// backward ties and the changed households, which are just tested.
pub spec fn Report.covers(self, done: Rewrite) -> Bool {
  (households, recorded) = (done.after.households, done.family.ties)
  old_records = corrected_records(done.before.households, done.history.made)
  coverage.flags_every_child(@flags, households, recorded, @today)
    and coverage.flags_every_lone_leaver(@lone_leavers, done, @today)
    and coverage.lists_every_tie(@omissions, done)
    and coverage.names_every_discrepancy(@discrepancies, old_records, recorded)
    and coverage.lists_every_child_guardian(@child_guardians, households, recorded, @today)
    and coverage.lists_every_possible_sibling(@siblings, done)
    and coverage.lists_every_unlikely_birth_date(@birth_dates, households, @today)
    and coverage.lists_every_match(@matches, done)
    and coverage.lists_every_movement(@movements, done.history.movements)
    and coverage.lists_every_correction(@corrections, done.history.corrections.rows)
}

pub fn Report.new(done: Rewrite, today: Date) -> Report {
  claim result.today == today and result.covers(done)

  // Someone who has left never keeps a child on file from being flagged.
  claim every household in done.after.households {
    every child in household.as_group().members {
      if children.has_lost_every_guardian(
        child, done.new_register.leavers, done.family.ties, today,
      ) {
        any line in result.flags {
          coverage.is_about_child(line, household.case_number, child.id)
        }
      }
    }
  }

  households = done.after.households
  names = Names(done)
  Report {
    today,
    flags: flag_lines(households, done.family, today, names),
    lone_leavers: lone_leaver_lines(done, today, names),
    omissions: omission_lines(done, names),
    discrepancies: discrepancy_lines(done, names),
    backward_ties: backward_lines(households, done.family, names),
    child_guardians: child_guardian_lines(households, done.family.ties, today, names),
    siblings: sibling_lines(done, names),
    birth_dates: birth_date_lines(households, today, names),
    matches: match_lines(done, names),
    households: fates.find(done).map(wording.household_line),
    movements: done.history.movements.map(movement => wording.movement_line(movement, names)),
    corrections: done.history.corrections.rows.map(wording.correction_line),
  }
}

spec fn section(title: Str, lines: [Text]) -> [u8] {
  "\n{title}: {lines.size}\n".bytes + lines.flat_map(line => "  {line}\n".bytes)
}

// Whether this text ends with every finding, each on its own line and under its own title.
pub spec fn Report.is_shown_by(self, text: [u8]) -> Bool {
  text.ends_with(
    section("Children flagged", @flags + @lone_leavers)
      + section("Ties that the records don't express", @omissions)
      + section(
        "Disagreements to check",
        @discrepancies + @backward_ties + @child_guardians + @siblings + @birth_dates + @matches,
      )
      + section("Households changed", @households)
      + section("People who left or returned", @movements)
      + if @corrections.size == 0 { [] } else { section("Details corrected", @corrections) }
  )
}

pub fn Report.text(self) -> Text {
  claim @is_shown_by(result.bytes)

  var text = "Household records of {@today}, verified through the old reader\n"
  for (title, lines) in @sections() { text += section_text(title, lines) }
  text
}

fn section_text(title: Str, lines: [Text]) -> Text {
  claim result.bytes == section(title, lines)

  var text = "\n{title}: {lines.size}\n"
  for line in lines { text += "  {line}\n" }
  text
}

pub fn Report.summary(self) -> Text {
  @sections().map(((title, lines)) => "{title}: {lines.size}").join("\n")
}

fn Report.sections(self) -> List<(Str, List<Text>)> {
  var sections: List<(Str, List<Text>)> = [
    ("Children flagged", @flags + @lone_leavers),
    ("Ties that the records don't express", @omissions),
    ("Disagreements to check", @disagreements()),
    ("Households changed", @households),
    ("People who left or returned", @movements),
  ]

  if not @corrections.is_empty() { sections.push(("Details corrected", @corrections)) }
  sections
}

fn Report.disagreements(self) -> List<Text> {
  @discrepancies + @backward_ties + @child_guardians + @siblings + @birth_dates + @matches
}

fn flag_lines(households: [Household], family: Family, today: Date, names: Names) -> List<Text> {
  claim coverage.flags_every_child(result, households, family.ties, today)

  flags = households.flat_map(household => children.flags_in(household.group(), family, today))
  flags.map(flag => wording.flag_line(flag, names))
}

fn lone_leaver_lines(done: Rewrite, today: Date, names: Names) -> List<Text> {
  claim coverage.flags_every_lone_leaver(result, done, today)

  alone =
    children.lone_leavers(done.new_register.leavers, done.history.taken_out, done.family, today)
  alone.map(leaver => wording.lone_leaver_line(leaver, names))
}

fn omission_lines(done: Rewrite, names: Names) -> List<Text> {
  proved require are_departures_of(names.departures, done.new_register.leavers)
  claim coverage.lists_every_tie(result, done)

  departures = names.departures
  found = omissions.find(done.after.households, done.family, departures)
  current =
    found.filter(omission => omissions.is_current(omission.tie, departures, done.history.taken_out))
  prove current == found.filter(omission => not coverage.is_in_the_past(omission.tie, done))
  prove current.map(omission => omission.tie)
    == found.map(omission => omission.tie).filter(tie => not coverage.is_in_the_past(tie, done))
  current.map(omission => wording.omission_line(omission, names))
}

fn discrepancy_lines(done: Rewrite, names: Names) -> List<Text> {
  spec records = corrected_records(done.before.households, done.history.made)
  claim coverage.names_every_discrepancy(result, records, done.family.ties)

  all_found = done.before.households.flat_map(record => discrepancies_in(record, done))
  all_found.map(found => wording.discrepancy_line(found, done.kept.has(found.case_number), names))
}

// A parent's corrected sex decides which link the ties give.
fn discrepancies_in(record: Household, done: Rewrite) -> List<Discrepancy> {
  spec now = corrected_record(record, done.history.made)
  claim every at, line in now.lines {
    coding.line_follows_ties(now, at, done.family.ties) or any found in result {
      found.case_number == now.case_number and found.person == line.person.id
    }
  }

  disagreements.discrepancies(done.corrected(record), done.family)
}

fn backward_lines(households: [Household], family: Family, names: Names) -> List<Text> {
  disagreements.backward_ties(households, family).map(found => wording.backward_line(found, names))
}

fn child_guardian_lines(
  households: [Household],
  recorded: [Tie],
  today: Date,
  names: Names,
) -> List<Text> {
  claim coverage.lists_every_child_guardian(result, households, recorded, today)

  disagreements.child_guardians(households, recorded, today)
    .map(found => wording.child_guardian_line(found, names))
}

fn sibling_lines(done: Rewrite, names: Names) -> List<Text> {
  claim coverage.lists_every_possible_sibling(result, done)

  disagreements.possible_siblings(done.after.households, done.kept, done.family)
    .map(found => wording.sibling_line(found, names))
}

fn birth_date_lines(households: [Household], today: Date, names: Names) -> List<Text> {
  claim coverage.lists_every_unlikely_birth_date(result, households, today)

  disagreements.unlikely_births(households, today)
    .map(found => wording.birth_date_line(found, names))
}

fn match_lines(done: Rewrite, names: Names) -> List<Text> {
  proved require are_departures_of(names.departures, done.new_register.leavers)
  claim coverage.lists_every_match(result, done)

  homes = records.homes_by_id(done.after.households)
  disagreements.find_matches(done.earlier_people(), done.new_people()).map(found => {
    own = wording.whereabouts(found.newcomer, homes, names.departures)
    firsts = wording.whereabouts(found.first, homes, names.departures)
    wording.match_line(found, own.case_number, firsts.words, names)
  })
}
