import ./samples { DrawnTie, drawn_ties, ties_from }

// Returns the code of X, when A is the applicant.
fn code(text: Str) -> Text { Family(ties_from(text)).relationship("X", "A").code }

test "each code" {
  expect code("A spouse X") == "SP" and code("X spouse A") == "SP"
  expect code("A parent X") == "CH" and code("X parent A") == "PR"
  expect code("A sibling X") == "SB" and code("~M parent A; ~M parent X") == "SB"
  expect code("A parent ~M; ~M parent X") == "GC" and code("X parent M; M parent A") == "GP"
  expect code("A spouse S; S parent X") == "SC"
  expect code("A sibling S; S parent X") == "NN" and code("X sibling M; M parent A") == "AU"
  expect code("A parent C; C spouse X") == "CI" and code("A spouse S; X parent S") == "PI"
  expect code("A spouse S; X sibling S") == "SI" and code("A sibling S; X spouse S") == "SI"
  expect code("A guardian X") == "WD"
  expect code("M parent A; M sibling U; U parent X") == "OR"
  expect code("") == "NR"
}

test "nothing is assumed" {
  expect code("A sibling B; B sibling X") == "OR"
  expect code("X spouse M; M parent A") == "OR"
  expect code("X guardian A") == "NR"
  expect code("G guardian A; G guardian X") == "NR"
  expect code("A parent B; X parent Y") == "NR"
}

test "a chain of any length makes kin, in whatever order its ties come" {
  var recorded = List<Tie>()
  stride = each(1, 7, 299)
  for n in 0..300 {
    at = n * stride % 300
    kind: Kind = if at == 200 { :guardian } else { :parent }
    recorded.push(Tie { who: "P{at}", kind, of: "P{at + 1}" })
  }

  family = Family(recorded)
  for n in 3..=300 {
    expect family.relationship("P{n}", "P0").code == if n <= 200 { "OR" } else { "NR" }
  }
}

test "the closer relationship wins" {
  expect code("A guardian X; A sibling S; S parent X") == "NN"
  expect code("A spouse S; S parent X; A parent X") == "CH"
}

// The model walks from the applicant, a step for each letter: u is up to a parent, d is down to a
// child, m is to a spouse, s is to a sibling and w is to a ward.
const walks: List<(Text, Text)> = [
  ("m", "SP"),
  ("d", "CH"),
  ("u", "PR"),
  ("s", "SB"),
  ("dd", "GC"),
  ("uu", "GP"),
  ("md", "SC"),
  ("sd", "NN"),
  ("us", "AU"),
  ("dm", "CI"),
  ("mu", "PI"),
  ("ms", "SI"),
  ("sm", "SI"),
  ("w", "WD"),
]

fn step(recorded: [Tie], from: Str, letter: u8) -> List<Text> {
  var reached = List<Text>()
  for tie in recorded {
    (forward, back) = match tie.kind {
      :parent => ('d', 'u')
      :guardian => ('w', '-')
      :spouse => ('m', 'm')
      :sibling => ('s', 's')
    }

    if tie.who == from and Char(letter) == forward { reached.push_unique(tie.of) }
    if tie.of == from and Char(letter) == back { reached.push_unique(tie.who) }
  }

  if letter == 's' {
    reached.append(walk(recorded, from, "ud").filter(other => other != from))
  }

  reached
}

fn walk(recorded: [Tie], from: Str, letters: Str) -> List<Text> {
  var reached: List<Text> = [from]
  for letter in letters.bytes {
    reached = reached.flat_map(name => step(recorded, name, letter))
  }

  reached
}

fn model_code(recorded: [Tie], person: Text, applicant: Text) -> Text {
  if person == applicant { return "PA" }
  for (letters, walk_code) in walks {
    if walk(recorded, applicant, letters).has(person) { return walk_code }
  }

  var kin = Set.of([applicant])
  for _ in 0..6 {
    for name in kin.keys() {
      for letter in "udms".bytes { kin.extend(step(recorded, name, letter)) }
    }
  }

  if kin.has(person) { "OR" } else { "NR" }
}

test "every pair's code is the model's" (drawn: List<DrawnTie>) {
  recorded = drawn_ties(drawn)
  family = Family(recorded)
  for person in 0..6 {
    for applicant in 0..6 {
      expect family.relationship("P{person}", "P{applicant}").code
        == model_code(recorded, "P{person}", "P{applicant}")
    }
  }
}
