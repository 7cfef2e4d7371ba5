import ./old_format { OldFormat }
import ./records { Group, Line, Relationship, Sex }
import ./samples { DrawnTie, drawn_ties, person, sample_file }
import ./ties

test "the draft has what the records state, and guesses nothing" {
  expect draft_ties(OldFormat.read(sample_file)[1..]).lines() == [
    "# C200",
    "# CHECK: P202 is GC to P201 in the record. These ties give NR.",
    "# C300",
    "P301,parent,P302",
    "# C400",
    "P401,guardian,P402",
  ]
}

test "the draft reads back as ties that were true" (drawn: List<DrawnTie>, sexes: [Sex; 5]) {
  family = Family(drawn_ties(drawn))
  members = List.filled_by(5, at => person("P{at}", sexes[at]))
  record = coding.record_of(Group { case_number: "C", members }, family)
  drafted = ties.parse(draft_ties([record]), id => members.any(member => member.id == id))
  expect drafted == coding.stated_ties(record)
  expect drafted.all(tie => family.holds(tie))
}

test "every code that the drafted ties don't give is marked" (codes: [Relationship; 4]) {
  var lines: List<Line> = [Line { person: person("A"), relationship: :applicant }]
  for at, relationship in codes {
    // The old reader allows only one PA and one SP.
    is_taken = lines.any(line => line.relationship == relationship)
    if is_taken and relationship is :applicant | :spouse { continue }
    lines.push(Line { person: person("P{at}"), relationship })
  }

  draft = draft_ties([Household { case_number: "C", lines }])
  for line in lines {
    code = line.relationship.code
    expect draft.contains("# CHECK: {line.person.id} is {code} to A ")
      == (code is not "PA" | "SP" | "CH" | "PR" | "SB" | "WD" | "NR")
  }
}
