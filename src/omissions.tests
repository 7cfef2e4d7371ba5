import ./records { Group, Sex }
import ./samples { DrawnTie, drawn_ties, person, ties_from }

// A is the applicant of C1, with B, C and X, whose sex is X. Z is alone in C2.
fn records_from(text: Str) -> List<Household> {
  members = [person("A"), person("B"), person("C"), person("X", :other)]
  [Group { case_number: "C1", members }, Group { case_number: "C2", members: [person("Z")] }].map(
    group => coding.record_of(group, Family(ties_from(text)))
  )
}

fn obstacles(text: Str) -> List<Obstacle> {
  find(records_from(text), Family(ties_from(text)), Map()).map(omission => omission.obstacle)
}

test "what a code or a link states isn't listed" {
  expect obstacles("A spouse B; B parent C; X parent A").is_empty()
  expect obstacles("A sibling B; A guardian C").is_empty()
  expect obstacles("A parent B; A parent C; B sibling C").is_empty()
}

test "each tie that the format can't express" {
  expect obstacles(each("~Gran parent A", "A parent ~Gran")) == [:not_on_file("~Gran")]
  expect obstacles("Z parent B") == [:apart("C2", "C1")]
  expect obstacles("X parent B") == [:parent_of_other_sex]
  expect obstacles("A parent C; B parent C") == [:link_taken]
  expect obstacles(each("B spouse C", "B sibling C", "B guardian C")) == [:neither_is_applicant]
  expect obstacles("B guardian A") == [:applicants_guardian]
  expect obstacles("A spouse B; A spouse C") == [:second_spouse]
  expect obstacles("A sibling B; A guardian B") == [:closer_code]
}

test "a tie that is newer than the record is listed too" {
  recorded = ties_from("A spouse B")
  expect find(records_from(""), Family(recorded), Map())
    == [Omission { tie: recorded[0], obstacle: :not_recalculated("C1") }]
}

// Reads a tie off one record by its letters and numbers, as a clerk would.
fn clerk_sees(household: Household, tie: Tie) -> Bool {
  lines = household.lines
  who = lines.find_where(line => line.person.id == tie.who) else return false
  of = lines.find_where(line => line.person.id == tie.of) else return false
  codes = "{lines[who].relationship.code} {lines[of].relationship.code}"
  match tie.kind {
    :spouse => codes is "PA SP" | "SP PA"
    :guardian => codes == "PA WD"
    :parent => codes is "PA CH" | "PR PA"
      or [lines[of].mother, lines[of].father].any(link => link == who + 1)
    :sibling => codes is "PA SB" | "SB PA" or lines.any(line => {
      [tie.who, tie.of].all(child => clerk_sees(household, Tie {
        who: line.person.id,
        kind: :parent,
        of: child,
      }))
    })
  }
}

test "the list has just the ties that a clerk can't see in the records" (
  drawn: List<DrawnTie>,
  sexes: [Sex; 5],
) {
  family = Family(drawn_ties(drawn))
  people = List.filled_by(5, at => person("P{at}", sexes[at]))
  households = [
    Group { case_number: "C1", members: people[..4] },
    Group { case_number: "C2", members: people[4..] },
  ].map(group => coding.record_of(group, family))

  found = find(households, family, Map())
  expect found.map(omission => omission.tie)
    == family.ties.filter(tie => not households.any(household => clerk_sees(household, tie)))
  expect found.all(omission => omission.obstacle is not :not_recalculated(_))
}
