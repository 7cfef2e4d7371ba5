// What the other tests share.
import time
import ./records { Household, Person, PersonId, Sex }
import ./register
import ./rewrite { Rewrite }
import ./ties { Kind, Tie }

pub const sample_file: [u8] = embed "../examples/households.dat"
pub const sample_ties: Str = embed "../examples/ties.csv"
pub const sample_changes: Str = embed "../examples/changes.csv"
pub const sample_report: Str = embed "../examples/report.txt"
pub const sample_day: time.Date = date("2027-01-07")

pub fn date(text: Str) -> time.Date { time.Date.read(text) else panic("{text} isn't a date") }

// Runs on the example's records and day, with an empty register unless it's given one.
pub fn run_on_sample(ties_text: Str, changes_text: Str, left: Str = "") -> Rewrite {
  rewrite.run(sample_file, ties_text, changes_text, sample_day, left)
}

// Everyone made here has the same surname, which must never make them relatives.
pub fn person(id: PersonId, sex: Sex = :female, born: Str = "1980-01-01") -> Person {
  Person { id, surname: "Same", given: "", sex, born: date(born) }
}

// A register's row, for someone whom no sample has on file.
pub fn bo_left(reason: register.Reason) -> Text {
  "P9,Ruan,Bo,M,1975-08-23,C900,{reason.name},2026-12-20\n"
}

// What may be typed between two letters, and make no difference.
pub table Gap | text: Str {
  nothing     | ""
  space       | " "
  no_break    | "\u{a0}"
  zero_width  | "\u{200b}"
  soft_hyphen | "\u{ad}"
}

// Reads ties such as "A parent B; B spouse C".
pub fn ties_from(text: Str) -> List<Tie> {
  ties.parse(text.replace("; ", "\n").replace(" ", ","), _ => true) catch e { panic("{e.message}") }
}

// With so few people, generated ties often meet.
pub type Someone = Int where 0 <= it <= 5
pub data DrawnTie { who: Someone, kind: Kind, of: Someone }

// Leaves out a tie from someone to themselves, which the ties file refuses.
pub fn drawn_ties(drawn: [DrawnTie]) -> List<Tie> {
  drawn
    .filter(tie => tie.who != tie.of)
    .map(tie => Tie { who: "P{tie.who}", kind: tie.kind, of: "P{tie.of}" })
}

// Gives each line as its identifier, code, mother's line and father's line, as in "P3 CH 2 1".
pub fn summary(household: Household) -> Text {
  household.lines
    .map(
      line => "{line.person.id} {line.relationship.code} {line.mother else 0} {line.father else 0}"
    )
    .join(", ")
}

// Returns the findings under one of a report's titles.
pub fn findings_under(title: Str, report: Str) -> List<Text> {
  section = report.split_text("\n\n").first_where(part => part.starts_with(title))
    else panic("it has no such section")
  section.lines()[1..].map(line => copy line.trim())
}
