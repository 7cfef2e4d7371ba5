import ./samples { date, person, ties_from }

// K is a child, Y is 16, and M and G are adults.
fn concerns(present: Str, text: Str) -> List<(Text, Concern)> {
  members = [
    person("K", born: "2026-01-01"),
    person("Y", born: "2010-06-01"),
    person("M"),
    person("G"),
  ].filter(member => present.contains(member.id))

  flags_in(Group { case_number: "C", members }, Family(ties_from(text)), date("2027-01-07"))
    .map(flag => (copy flag.child.id, flag.concern))
}

test "one guardian in the household is enough" {
  expect concerns("K M", "M parent K; G parent K").is_empty()
  expect concerns("K G", "M parent K; G guardian K").is_empty()
  expect concerns("K M", "M guardian K; G guardian K").is_empty()
}

test "a child apart from every guardian is flagged" {
  expect concerns("K", "M parent K") == [("K", :separated)]
  expect concerns("K G", "M parent K; G parent M") == [("K", :separated)]
  expect concerns("K G", "~Father parent K") == [("K", :separated)]
  expect concerns("K M", "M parent K; G guardian K") == [("K", :separated)]
}

test "an adult with the same surname is no guardian, nor is a tie that's the wrong way round" {
  expect concerns("K M", each("", "K parent M")) == [("K", :no_guardian_recorded)]
}

test "children don't count as each other's guardians" {
  expect concerns("K Y", "Y parent K; M parent Y")
    == [("K", :guardian_is_a_child), ("Y", :separated)]
  expect concerns("K Y", "Y guardian K; K guardian Y").size == 2
}

test "childhood ends on the eighteenth birthday" {
  expect is_child(person("K", born: "2009-01-08"), date("2027-01-07"))
  expect not is_child(person("K", born: "2009-01-07"), date("2027-01-07"))
  expect is_child(person("K", born: "2008-02-29"), date("2026-02-28"))
  expect not is_child(person("K", born: "2008-02-29"), date("2026-03-01"))
  expect is_child(person("K", born: "9999-12-31"), date("2027-01-07"))
}
