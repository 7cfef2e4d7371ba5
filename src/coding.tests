import ./old_format { OldFormat }
import ./samples { DrawnTie, drawn_ties, person, summary, ties_from }
import ./writer

fn coded(members: List<Person>, text: Str) -> Household {
  record_of(Group { case_number: "C", members }, Family(ties_from(text)))
}

test "codes and links follow whoever is first" {
  (mum, dad, son) = (person("M"), person("D", :male), person("S", :male))
  text = "M spouse D; M parent S; D parent S"
  expect summary(coded([dad, mum, son], text)) == "D PA 0 0, M SP 0 0, S CH 2 1"
  expect summary(coded([son, dad, mum], text)) == "S PA 3 2, D PR 0 0, M PR 0 0"
  expect summary(coded([mum, son], text)) == "M PA 0 0, S CH 1 0"
}

test "a shared surname makes no relationship and no link" {
  expect summary(coded([person("A"), person("B", :male, "2020-01-01")], "")) == "A PA 0 0, B NR 0 0"
}

test "a second spouse, a second mother and a parent of sex X have no place" {
  members = [person("A", :other), person("B"), person("C"), person("K")]
  record = coded(members, "A spouse C; A spouse B; C parent K; B parent K; A parent B")
  expect summary(record) == "A PA 0 0, B SP 0 0, C OR 0 0, K GC 2 0"
  expect stated_ties(record) == ties_from("B spouse A; B parent K")
}

test "each code that is a tie is stated once" {
  members = ["A", "B", "C", "D", "E", "F"].map(id => person(id))
  text = "B spouse A; A parent C; D parent A; E sibling A; A guardian F"
  expect Set.of(stated_ties(coded(members, text))) == Set.of(ties_from(text))
  expect stated_ties(coded(members, text)).size == 5
}

test "whatever the ties, the old reader accepts the record, and it invents no tie" (
  drawn: List<DrawnTie>,
  sexes: [Sex; 5],
) {
  family = Family(drawn_ties(drawn))
  members = List.filled_by(5, at => person("P{at}", sexes[at]))
  record = record_of(Group { case_number: "C", members }, family)
  expect OldFormat.read(writer.encode([record])) == [record]
  expect stated_ties(record).all(tie => family.holds(tie))
}
