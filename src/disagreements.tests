import ./old_format { OldFormat }
import ./samples { date, person, sample_file, sample_ties, ties_from }

fn differences(ties_text: Str) -> List<(Text, Difference)> {
  family = Family(ties.parse(ties_text, _ => true))
  OldFormat.read(sample_file)
    .flat_map(record => discrepancies(record, family))
    .map(found => (copy found.person, copy found.difference))
}

test "the invented families agree with their ties" { expect differences(sample_ties).is_empty() }

test "a code or a link that no tie supports is found" {
  expect differences(sample_ties.replace("P201,parent,~Jean Mulenzi", ""))
    == [("P202", :code(:grandchild, :ward))]
  expect differences(sample_ties.replace("P101,parent,P103", ""))
    == [("P103", :code(:child, :stepchild)), ("P103", :father("P101", none))]
  expect differences(sample_ties.replace("P102,parent,P104", ""))
    == [("P104", :mother("P102", none))]
}

test "a code or a link that the ties give and the record lacks is found" {
  expect differences(sample_ties + "P203,parent,P202")
    == [("P202", :father(none, "P203")), ("P203", :code(:unrelated, :other_relative))]
}

test "a parent who is no older than their child is found" {
  recorded = ties_from("P101 parent P103; P104 parent P102; ~A parent P105; P103 sibling P101")
  expect backward_ties(OldFormat.read(sample_file), Family(recorded))
    == [BackwardTie { tie: recorded[1], descendant: "P102" }]
}

fn unlikely(born: Str, today: Str) -> Unlikely? {
  unlikely_birth_date(person("P", born: born), date(today))
}

test "a birth date is likely from that day until the hundredth birthday" {
  expect unlikely("2027-01-08", "2027-01-07") == :unborn
  expect unlikely("9999-12-31", "0000-01-01") == :unborn
  expect unlikely("2027-01-07", "2027-01-07") is none
  expect unlikely("1927-01-08", "2027-01-07") is none
  expect unlikely("1927-01-07", "2027-01-07") == :too_old
  expect unlikely("2000-02-29", "2100-02-28") is none
  expect unlikely("2000-02-29", "2100-03-01") == :too_old
  expect unlikely("1928-02-29", "2028-02-29") == :too_old
}
