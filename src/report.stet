// What the caseworker is told about the new records.
import time { Date }
import ./children { Flag }
import ./doubts { Difference }
import ./omissions
import ./records { Person }
import ./rewrite { Rewrite }
import ./ties { Tie }

// Each list has a line for each finding.
pub type Report {
  today: Date,
  flags: List<Text>,
  omissions: List<Text>,
  doubts: List<Text>,
  households: List<Text>,
}

pub fn Report.new(done: Rewrite, today: Date) -> Report {
  households = done.after.households
  names = Names { people: records.people_by_id(households) }
  flags = households.flat_map(household => children.flags_in(household.group(), done.family, today))
  Report {
    today,
    flags: flags.map(flag => flag_line(flag, names)),
    omissions: omissions.find(households, done.family)
      .map(omission => "{names.tie(omission.tie)}: {omission.reason.words()}"),
    doubts: doubt_lines(done, names),
    households: household_lines(done),
  }
}

pub fn Report.text(self) -> Text {
  var text = "Household records of {@today}, verified through the old reader\n"
  for (title, lines) in @sections() {
    text += "\n{title}: {lines.size}\n"
    for line in lines { text += "  {line}\n" }
  }

  text
}

pub fn Report.summary(self) -> Text {
  @sections().map(((title, lines)) => "{title}: {lines.size}").join("\n")
}

fn Report.sections(self) -> [(Str, [Text]); 4] {
  [
    ("Children flagged", @flags),
    ("Ties that the records don't express", @omissions),
    ("Disagreements to check", @doubts),
    ("Households changed", @households),
  ]
}

type Names { people: Map<Text, read Person> }

// Someone who isn't on file has only their label.
fn Names.of(self, id: Str) -> Text {
  person = @people.get(id) else return id
  if person.given.is_empty() { return "{person.surname} ({id})" }
  "{person.given} {person.surname} ({id})"
}

fn Names.tie(self, tie: Tie) -> Text { "{@of(tie.who)} is {tie.kind.name} of {@of(tie.of)}" }

fn flag_line(flag: Flag, names: Names) -> Text {
  guardians = flag.guardians.map(guardian => names.of(guardian)).join(", ")
  concern = match flag.concern {
    :separated => "is separated from every recorded guardian: {guardians}"
    :guardian_is_a_child =>
      "has no adult guardian in the household. Recorded guardians: {guardians}"
    :no_guardian_recorded => "has no recorded guardian"
  }

  "{flag.case_number}: {names.of(flag.child.id)}, born {flag.child.born}, {concern}"
}

fn doubt_lines(done: Rewrite, names: Names) -> List<Text> {
  var lines = List<Text>()
  for record in done.before.households {
    outcome = if done.kept.has(record.case_number) {
      "The record was kept"
    } else {
      "The ties were used"
    }

    for found in doubts.disagreements(record, done.family) {
      difference = difference_words(found.difference, record.lines[0].person.id)
      lines.push("{found.case_number}: {names.of(found.person)} {difference}. {outcome}")
    }
  }

  for tie in doubts.backward_ties(done.after.households, done.family.ties) {
    lines.push("{names.tie(tie)}, but isn't the older of the two")
  }

  lines
}

fn difference_words(difference: Difference, applicant: Str) -> Text {
  match difference {
    :code(in_record, by_ties) =>
      "was {in_record.code} to {applicant} in the old record, but the ties give {by_ties.code}"
    :mother(in_record, by_ties) => link_words("mother", in_record, by_ties)
    :father(in_record, by_ties) => link_words("father", in_record, by_ties)
  }
}

fn link_words(role: Str, in_record: Text?, by_ties: Text?) -> Text {
  (was, is_now) = (in_record else "nobody", by_ties else "nobody")
  "had {was} as {role} in the old record, but the ties give {is_now}"
}

fn household_lines(done: Rewrite) -> List<Text> {
  before = Set.of(done.before.households.map(household => household.case_number))
  after = Set.of(done.after.households.map(household => household.case_number))
  var lines = List<Text>()
  for household in done.after.households {
    number = household.case_number
    if done.kept.has(number) { continue }
    members = household.lines.map(line => "{line.person.id} {line.relationship.code}").join(", ")
    lines.push("{number} {if before.has(number) { "was rewritten" } else { "is new" }}: {members}")
  }

  for number in before.difference(after) {
    lines.push("{number} was closed, as everyone has left it")
  }

  lines
}
