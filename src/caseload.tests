import ./rows
import ./samples { person }

fn office() -> Caseload {
  Caseload(
    [
      Group { case_number: "C0", members: [person("P0"), person("P1"), person("P2")] },
      Group { case_number: "C1", members: [person("P3"), person("P4")] },
    ],
    [],
  )
}

fn listed(groups: [Group]) -> List<Text> {
  groups.map(group => "{group.case_number}: {group.members.map(member => member.id).join(" ")}")
}

fn after(text: Str) -> List<Text> {
  var caseload = office()
  for row in rows.parse(text.replace("; ", "\n")) { caseload.apply(changes.parse(row)) }
  listed(caseload.groups())
}

test "families split, reunite, grow and change applicant" {
  expect after("split,C2,P2,P4") == ["C0: P0 P1", "C1: P3", "C2: P2 P4"]
  expect after("reunite,C1,C0") == ["C1: P3 P4 P0 P1 P2"]
  expect after("applicant,P2") == ["C0: P2 P0 P1", "C1: P3 P4"]
  expect after("move,C1,P0; applicant,P2") == ["C0: P2 P1", "C1: P3 P4 P0"]
  expect after("open,C2,P5,A,,F,1990-01-01; add,C2,P6,A,,M,2020-01-01")[2] == "C2: P5 P6"
}

test "someone who leaves and comes back has their old place" {
  expect after("move,C1,P0,P1; move,C0,P1,P0") == after("")
}

test "impossible changes are refused" {
  expect after("move,C1,P9") fails Refusal.unknown_person("P9")
  expect after("move,C9,P1") fails Refusal.unknown_case("C9")
  expect after("recalculate,C9") fails Refusal.unknown_case("C9")
  expect after("add,C1,P0,A,,F,1990-01-01") fails Refusal.person_exists("P0")
  expect after("reunite,C0,C1; split,C1,P3") fails Refusal.case_exists("C1")
  expect after("split,C2,P1,P1") fails Refusal.already_there("P1", "C2")
  expect after("reunite,C0,C0") fails Refusal.already_there("P0", "C0")
  expect after("reunite,C0,C1; reunite,C0,C1") fails Refusal.nobody_left("C1")
  expect after("split,C2,P0") fails Refusal.no_applicant("C0")
}

test "a household holds 99 people and no more" {
  var text = ""
  for n in 0..96 { text += "add,C0,N{n},A,,F,1990-01-01; " }
  expect after(text)[0].ends_with("N95")
  expect after(text + "move,C0,P4") fails Refusal.too_large("C0")
}

type Who = Int where 0 <= it <= 4
type Which = Int where 0 <= it <= 3
type Step = split(Which, Who) | move(Which, Who) | reunite(Which, Which) | applicant(Who)

test "everyone ends up where a plain model puts them" (steps: List<Step>) {
  var caseload = office(), home = [0, 0, 0, 1, 1], heads: [Int?; 4] = [0, 3, none, none]
  for step in steps {
    match step {
      :split(case, who) if heads[case] is none => {
        caseload.apply(:split("C{case}", "P{who}", []))
        home[who] = case
        heads[case] = who
      }
      :move(case, who) if heads[case] is not none and home[who] != case => {
        caseload.apply(:move("C{case}", ["P{who}"]))
        home[who] = case
      }
      :reunite(into, from) if heads[into] is not none and into != from and home.has(from) => {
        caseload.apply(:reunite("C{into}", "C{from}"))
        for edit case in home {
          if case == from { case = into }
        }
      }
      :applicant(who) => {
        caseload.apply(:applicant("P{who}"))
        heads[home[who]] = who
      }
      else => {}
    }

    if home.any(case => heads[case] is some(head) and home[head] != case) {
      expect caseload.groups() fails Refusal.no_applicant(_)
      continue
    }

    groups = caseload.groups()
    expect groups.sum(group => group.members.size) == 5
    for who, case in home {
      group = groups.first_where(group => group.case_number == "C{case}") else panic("it's missing")
      expect group.members.has(person("P{who}"))
      expect (group.members[0].id == "P{who}") == (heads[case] == who)
    }
  }
}
