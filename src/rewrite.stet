// Makes the new records and register from the old ones, the ties and the changes.
import time { Date }
import ./caseload { Caseload, times_listed }
import ./changes {
  Change, applicant_after, corrected, corrected_group, corrected_record, corrected_records,
  departure_after, has_no_future_birth, home_after, is_known_after, is_named_by_a_leave,
  lets_nobody_leave_later, lets_nobody_leave_unborn, reuses_no_case_number,
}
import ./coding
import ./details { Corrections }
import ./family { Family }
import ./history { History }
import ./records { CaseNumber, Group, Household, Person, PersonId, Sex, as_groups, max_households }
import ./register { Leaver, Register, has_case, is_registered, times_registered }
import ./rows { Row }
import ./ties
import ./verify { Reading }
import ./writer

pub type Input = records | register | ties | changes
pub data Refused { input: Input, line: Int?, message: Text }

// Only `run` makes one, and the report is made from it.
pub type Rewrite {
  pub readonly before: Reading,
  pub readonly old_register: Register,
  pub readonly history: History,
  pub readonly after: Reading,
  pub readonly new_register: Register,
  pub readonly family: Family,
  pub readonly kept: Set<CaseNumber>,  // The households that weren't written again from the ties.
}
  claim @history.began_with(as_groups(@before.households), @old_register.leavers)
  claim has_everyone_once(
    as_groups(@before.households),
    @old_register.leavers,
    @history.made,
    as_groups(@after.households),
    @new_register.leavers,
  )
  claim has_each_departure(
    as_groups(@before.households),
    @old_register.leavers,
    @history.made,
    @new_register.leavers,
  )
  claim grows_only_by_leaves(@old_register.leavers, @history.made, @new_register.leavers)
  claim lets_nobody_leave_unborn(
    as_groups(@before.households),
    @old_register.leavers,
    @history.made,
  )
  claim reuses_no_case_number(@history.made, @old_register.leavers)
  claim reopens_only_by_returns(
    as_groups(@before.households),
    @old_register.leavers,
    @history.made,
    as_groups(@after.households),
  )
  claim are_apart(as_groups(@after.households), @new_register.leavers)
  claim follows_changes(as_groups(@before.households), @history.made, as_groups(@after.households))
  claim repeats_no_identifier(as_groups(@after.households))
  // An unchanged household has its old lines but for corrected details, and any other is written
  // from the ties alone.
  claim every household in @after.households {
    records = corrected_records(@before.households, @history.made)
    if is_unchanged(household.as_group(), records, @history.made) {
      @kept.has(household.case_number) and records.has(household)
    } else {
      not @kept.has(household.case_number) and coding.follows_ties(household, @family.ties)
    }
  }
  // This one holds because `run` compares the bytes, and fails if they differ.
  claim every household in @after.households {
    if @kept.has(household.case_number) { verify.has_same_bytes(@before, @after, household) }
  }

// Returns an old record with the details that its people have after the last row.
pub fn Rewrite.corrected(self, record: Household) -> Household {
  claim result == corrected_record(record, @history.made)

  @history.corrections.record(record)
}

// Returns everyone who was on file or in the register, with their details after the last row.
pub fn Rewrite.earlier_people(self) -> List<Person> {
  on_file = @before.households.flat_map(record => record.group().members)
  @history.corrections.people(on_file + @old_register.people())
}

// Returns the newcomers, with their details after the last row.
pub fn Rewrite.new_people(self) -> List<Person> { @history.corrections.people(@history.newcomers) }

// It has the people and the applicant that it had, and no change asked for it to be recalculated.
spec fn is_unchanged(group: Group, before: [Household], made: [Change]) -> Bool {
  not made.has(:recalculate(group.case_number))
    and any record in before { group.is_same_household(record.as_group()) }
}

// Everyone who was on file, in the register or added is there once, altered only by their
// corrections, and nobody else is.
spec fn has_everyone_once(
  start: [Group],
  earlier: [Leaver],
  made: [Change],
  end: [Group],
  leavers: [Leaver],
) -> Bool {
  every person: Person {
    times_listed(end, person) + times_registered(leavers, person)
      == if is_known_after(start, earlier, made, person) { 1 } else { 0 }
  }
}

// Each row of the register has the case that its person last left, why and when.
spec fn has_each_departure(
  start: [Group],
  earlier: [Leaver],
  made: [Change],
  leavers: [Leaver],
) -> Bool {
  every leaver in leavers {
    departure_after(start, earlier, made, leaver.person.id) == leaver.departure
  }
}

// Only a `leave` that names them takes anyone off the file, or alters their row of the register.
spec fn grows_only_by_leaves(earlier: [Leaver], made: [Change], leavers: [Leaver]) -> Bool {
  every leaver in leavers {
    earlier.has(leaver) or is_named_by_a_leave(made, leaver.person.id)
  }
}

// A closed case that someone in the register left is on file again only if a `return` names it.
spec fn reopens_only_by_returns(
  start: [Group],
  earlier: [Leaver],
  made: [Change],
  end: [Group],
) -> Bool {
  every group in end { may_be_on_file(group.case_number, start, earlier, made) }
}

spec fn may_be_on_file(
  number: CaseNumber,
  start: [Group],
  earlier: [Leaver],
  made: [Change],
) -> Bool {
  not has_case(earlier, number)
    or (any group in start { group.case_number == number })
    or any change in made { change is :come_back(to, _, _) and to == number }
}

// No identifier is in the register twice, or in both a household and the register.
spec fn are_apart(groups: [Group], leavers: [Leaver]) -> Bool {
  leavers.all_distinct(leaver => leaver.person.id) and every group in groups {
    every member in group.members { not is_registered(leavers, member.id) }
  }
}

spec fn repeats_no_identifier(groups: [Group]) -> Bool {
  opaque
  every at, group in groups {
    group.members.all_distinct(member => member.id) and every earlier in groups[..at] {
      every member in group.members { not earlier.lists(member.id) }
    }
  }
}

// Each case is there once, with the applicant and the people that the changes gave it.
spec fn follows_changes(start: [Group], made: [Change], end: [Group]) -> Bool {
  end.all_distinct(group => group.case_number) and every group in end {
    applicant_after(start, made, group.case_number) == group.members[0].id
      and every member in group.members { home_after(start, made, member.id) == group.case_number }
  }
}

// Whether these are the changes in this file: one for each of its rows, in order.
spec fn are_changes_in(text: Str, made: [Change]) -> Bool {
  rows.parse(text) returns listed
    and listed.size == made.size
    and every at, row in listed { changes.parse(row) returns change and change == made[at] }
}

pub fn read_records(take file: List<u8>) -> Reading {
  Reading(file) catch e {
    fail Refused { input: :records, line: e.line, message: e.message }
  }
}

pub fn run(
  take old_file: List<u8>,
  ties_text: Str,
  changes_text: Str,
  today: Date,
  register_text: Str,
) -> Rewrite {
  claim if succeeds {
    result.before.file == old old_file and are_changes_in(changes_text, result.history.made)
  }

  claim if succeeds { result.old_register.file == register_text }
  claim if succeeds { ties.are_ties_in(ties_text, result.family.ties) }
  claim if succeeds { has_no_future_birth(result.history.made, today) }
  claim if succeeds { lets_nobody_leave_later(result.history.made, today) }

  before = read_records(old_file)
  old_register = Register(register_text, before.households) catch e {
    fail Refused { input: :register, line: e.line, message: e.message }
  }

  start = before.households.map(household => household.group())
  prove start == as_groups(before.households)
  changed = apply_changes(start, old_register.leavers, changes_text, today)
  recorded = ties.parse(ties_text, id => changed.caseload.has(id)) catch e {
    fail Refused { input: :ties, line: e.line, message: e.message }
  }

  family = Family(recorded)
  spec records = corrected_records(before.households, changed.history.made)
  prove every record in before.households {
    corrected_record(record, changed.history.made).as_group()
      == corrected_group(record.as_group(), changed.history.made)
  }

  prove as_groups(records) == start.map(group => corrected_group(group, changed.history.made))
  unchanged = unchanged_households(before.households, changed)
  meant = changed.groups.map(group => match unchanged.get(group.case_number) {
    some(household) => copy household
    none => coding.record_of(group, family)
  })

  for household in meant { refuse_broken_links(household, changed.history.corrections) }

  prove as_groups(meant) == changed.groups
  prove verify.has_each_case_once(before.households) and verify.has_each_case_once(meant)
  prove every at, household in meant { household.as_group() == changed.groups[at] }
  prove every household in meant {
    unchanged.has(household.case_number)
      == is_unchanged(household.as_group(), records, changed.history.made)
  }

  prove every household in meant {
    if unchanged.has(household.case_number) {
      records.has(household)
    } else {
      coding.follows_ties(household, family.ties)
    }
  }

  file = writer.encode(meant)
  new_register = verify.read_back_register(register.encode(changed.leavers), changed.leavers, meant)
  others = old_register.people() + changed.history.newcomers
  origin = verify.Origin {
    records: before,
    others,
    recalculated: changed.history.recalculated,
    corrections: changed.history.corrections,
  }

  after = verify.read_back(file, meant, new_register.leavers, origin)
  kept = Set.of(unchanged.keys())
  Rewrite { before, old_register, history: changed.history, after, new_register, family, kept }
}

type Changed { caseload: Caseload, history: History, groups: List<Group>, leavers: List<Leaver> }

// What `unchanged_households` relies on, when it finds an old record by its number and uses `==`.
spec fn Changed.can_be_compared_with(self, start: [Group]) -> Bool {
  start.all_distinct(group => group.case_number)
    and @groups.all_distinct(group => group.case_number)
    and every group in @groups {
      every first in start {
        if group.is_same_household(first) { group == first }
      }
    }
}

fn apply_changes(start: [Group], earlier: [Leaver], text: Str, today: Date) -> Changed {
  claim if succeeds { are_changes_in(text, result.history.made) }
  claim if succeeds { has_no_future_birth(result.history.made, today) }
  claim if succeeds { lets_nobody_leave_later(result.history.made, today) }
  claim if succeeds { result.history.began_with(start, earlier) }
  claim if succeeds {
    has_everyone_once(start, earlier, result.history.made, result.groups, result.leavers)
  }

  claim if succeeds {
    has_each_departure(start, earlier, result.history.made, result.leavers)
  }

  claim if succeeds {
    lets_nobody_leave_unborn(start, earlier, result.history.made)
  }

  claim if succeeds {
    grows_only_by_leaves(earlier, result.history.made, result.leavers)
  }

  claim if succeeds { reuses_no_case_number(result.history.made, earlier) }
  claim if succeeds {
    reopens_only_by_returns(start, earlier, result.history.made, result.groups)
  }

  claim if succeeds { are_apart(result.groups, result.leavers) }
  claim if succeeds { follows_changes(start, result.history.made, result.groups) }
  claim if succeeds { repeats_no_identifier(result.groups) }
  claim if succeeds {
    result.can_be_compared_with(start.map(group => corrected_group(group, result.history.made)))
  }

  var caseload = Caseload(start, earlier) catch _ {
    panic("reading the records and the register refuses a repeated person or case")
  }

  left_cases = register.leavers_by_case(earlier)
  var history = History(start, earlier)
  {
    listed = rows.parse(text)
    for at, row in listed {
      invariant history.made.size == at and every done, change in history.made {
        changes.parse(listed[done]) returns parsed and parsed == change
      }

      invariant history.began_with(start, earlier) and history.led_to(caseload)
      invariant lets_nobody_leave_unborn(start, earlier, history.made)
      invariant reuses_no_case_number(history.made, earlier)
      invariant every number: CaseNumber {
        caseload.applicant(number) is none or may_be_on_file(number, start, earlier, history.made)
      }

      apply_row(row, edit caseload, edit history, left_cases, today)
    }
  } catch e {
    fail Refused { input: :changes, line: e.line, message: e.message }
  }

  groups = final_groups(caseload)
  leavers = caseload.leavers()
  prove every group in start { caseload.began_with(corrected_group(group, history.made)) }
  Changed { caseload, history, groups, leavers }
}

// Only a row's first mistake is named, so the order of these steps decides which refusal the
// caseworker sees. "There's no case C9" comes before a birth date that's still to come.
fn apply_row(
  row: Row,
  edit caseload: Caseload,
  edit history: History,
  left_cases: Map<CaseNumber, PersonId>,
  today: Date,
) {
  proved require history.led_to(caseload)

  change = changes.parse(row)
  refuse_reused_number(row, change, left_cases)
  history.make(change, row.line, edit caseload) catch refusal {
    fail row.mistake(refusal.message())
  }

  refuse_impossible_dates(row, change, caseload, today)
}

// A family in the register may return to the case that it left.
fn refuse_reused_number(row: Row, change: Change, left_cases: Map<CaseNumber, PersonId>) {
  if change is :open(number, _) | :split(number, _, _) and left_cases.get(number) is some(id) {
    fail row.mistake("case number {number} is taken, as {id} in the register left that case")
  }
}

// The change has just been made, so the caseload has everyone whom it names.
fn refuse_impossible_dates(row: Row, change: Change, caseload: Caseload, today: Date) {
  match change {
    :open(_, person) | :add(_, person) => refuse_if_later(row, "birth date", person.born, today)
    :correct(_, :born(born)) => refuse_if_later(row, "birth date", born, today)
    :leave(_, date, ids) => {
      refuse_if_later(row, "date", date, today)
      refuse_leave_before_birth(row, date, ids, caseload)
    }
    else => {}
  }
}

fn refuse_if_later(row: Row, what: Str, date: Date, today: Date) {
  if date > today {
    fail row.mistake("the {what} {date} is after this run's date, {today}")
  }
}

fn refuse_leave_before_birth(row: Row, date: Date, ids: [PersonId], caseload: Caseload) {
  claim fails == any person: Person {
    caseload.knows(person) and changes.is_among(person.id, ids) and date < person.born
  }

  for id in ids {
    born = caseload.person(id).born
    if date < born {
      fail row.mistake("the date {date} is before {id}'s birth date, {born}")
    }
  }
}

// Sizes and applicants are judged only after the last row, so these refusals name no line.
fn final_groups(caseload: Caseload) -> List<Group> {
  groups = caseload.groups() catch refusal {
    fail Refused { input: :changes, line: none, message: refusal.message() }
  }

  if groups.size > max_households {
    fail Refused {
      input: :changes,
      line: none,
      message: "the format can't hold so many households",
    }
  }

  groups
}

// Only the outcome counts, so a household is unchanged if the changes to it cancel out. A
// correction doesn't count as a change, but is made to the record that's returned.
fn unchanged_households(households: [Household], changed: Changed) -> Map<CaseNumber, Household> {
  spec records = corrected_records(households, changed.history.made)
  proved require changed.can_be_compared_with(as_groups(records))
  claim every group in changed.groups {
    result.has(group.case_number) == is_unchanged(group, records, changed.history.made)
  }

  claim every group in changed.groups {
    if result.get(group.case_number) is some(record) {
      records.has(record) and record.as_group() == group
    }
  }

  positions =
    Map.of_pairs(List.filled_by(households.size, at => (copy households[at].case_number, at)))
  var unchanged = Map<CaseNumber, Household>()
  prove every at, record in records { as_groups(records)[at] == record.as_group() }
  for next, group in changed.groups {
    invariant every at, other in changed.groups {
      unchanged.has(other.case_number)
        == (at < next and is_unchanged(other, records, changed.history.made))
    }

    at = positions.get(group.case_number) else continue
    record = changed.history.corrections.record(households[at])
    if record.group() == group and not changed.history.recalculated.has(group.case_number) {
      unchanged[group.case_number] = record
    }
  }

  unchanged
}

// A correction leaves links alone, but the old reader refuses a mother who isn't F or a father who
// isn't M. Only the caseworker can say whether the link or the correction is wrong.
fn refuse_broken_links(record: Household, corrections: Corrections) {
  for line in record.lines {
    for (link, role, sex) in [
      (line.mother, "mother", Sex.female),
      (line.father, "father", Sex.male),
    ] {
      number = link else continue
      parent = record.lines[number - 1].person
      if parent.sex == sex { continue }

      cause = corrections.rows.last_where(
        row => row.before.id == parent.id and row.detail is :sex(_)
      ) else panic("the link fitted until a sex was corrected")
      fail Refused {
        input: :changes,
        line: cause.line,
        message: "\"{parent.sex.letter}\" can't be {parent.id}'s sex while {record.case_number} has them as "
          + "{line.person.id}'s {role}. To write its links again from the ties, add recalculate,{record.case_number}",
      }
    }
  }
}
