import ./old_format { OldFormat }
import ./samples { sample_changes, sample_file, sample_ties, summary }

fn rewritten(ties_text: Str, changes_text: Str) -> List<Text> {
  run(sample_file, ties_text, changes_text).after.households
    .map(household => "{household.case_number}: {summary(household)}")
}

test "a split, a new applicant and a reunion" {
  expect rewritten(sample_ties, sample_changes) == [
    "C100: P102 PA 0 0, P101 SP 0 0, P104 CH 1 2",
    "C200: P201 PA 0 0, P202 GC 0 0, P203 NR 0 0, P301 CH 1 0, P302 GC 4 0",
    "C400: P401 PA 0 0, P402 WD 0 0",
    "C500: P105 PA 0 0, P103 GC 0 0",
  ]

  expect run(sample_file, sample_ties, sample_changes).kept.keys() == ["C400"]
}

test "everyone is recoded around a new applicant" {
  expect rewritten(sample_ties, "applicant,P102")[0]
    == "C100: P102 PA 0 0, P101 SP 5 0, P103 CH 1 2, P104 CH 1 2, P105 PI 0 0"
  expect rewritten(sample_ties, "applicant,P104")[0]
    == "C100: P104 PA 3 2, P101 PR 5 0, P102 PR 0 0, P103 SB 3 2, P105 GP 0 0"
}

test "unchanged households keep the old writer's bytes, whatever the ties say" {
  ties_text = each(sample_ties, "", "P203,spouse,P201")
  changes_text = each("", "move,C200,P103\nmove,C100,P103", "applicant,P102\napplicant,P101")
  expect run(sample_file, ties_text, changes_text).after.file == sample_file
}

test "recalculating from the ties gives what the old writer was given by hand" {
  changes_text = "recalculate,C100\nrecalculate,C200\nrecalculate,C300\nrecalculate,C400"
  expect run(sample_file, sample_ties, changes_text).after.file == sample_file
}

test "recalculate takes up a new tie" {
  expect rewritten("P203,spouse,P201", "recalculate,C200")[1]
    == "C200: P201 PA 0 0, P202 NR 0 0, P203 SP 0 0"
}

test "a newcomer can have ties, even in a file that was empty" {
  changes_text = "open,C1,A,Teyu,Ana,F,1990-01-01\nadd,C1,B,Ruan,Bo,M,2020-01-01"
  households = run(OldFormat.write([]), "A,parent,B", changes_text).after.households
  expect households.map(summary) == ["A PA 0 0, B CH 1 0"]
}

test "a refusal says which input is at fault" {
  expect run([], "", "") fails Refused { input: :records, line: some(1), .. }
  expect run(sample_file, "\nP9,parent,P101", "") fails Refused { input: :ties, line: some(2), .. }
  expect run(sample_file, "", "\nmove,C9,P101") fails Refused { input: :changes, line: some(2), .. }
  expect run(sample_file, "", "move,C200,P101") fails Refused { input: :changes, line: none, .. }
}

test "a damaged file is refused, or else passes through untouched" (at: u16, byte: u8) {
  var file = copy sample_file
  file[Int(at) % file.size] = byte
  rewrite = run(file, "", "") catch Refused { input: :records, .. } { return }
  expect rewrite.after.file == file
}

type Who = Int where 0 <= it < 12

test "after any regrouping, surnames make no difference and a second run changes nothing" (
  leaving: List<Who>,
  is_renamed: [Bool; 12],
) {
  var households = OldFormat.read(sample_file)
  ids = records.people_by_id(households).keys()
  movers = Set.of(leaving.map(who => copy ids[who])).keys()
  var changes_text = if movers.is_empty() { "" } else { "split,C9,{movers.join(",")}\n" }
  for household in households {
    stayer = household.lines.first_where(line => not movers.has(line.person.id)) else continue
    changes_text += "applicant,{stayer.person.id}\n"
  }

  var at = 0
  for edit household in households {
    for edit line in household.lines {
      if is_renamed[at] { line.person.surname = "Same" }
      at += 1
    }
  }

  after = run(OldFormat.write(households), sample_ties, changes_text).after
  expect after.households.map(household => "{household.case_number}: {summary(household)}")
    == rewritten(sample_ties, changes_text)

  again = after.households.map(household => "recalculate,{household.case_number}").join("\n")
  expect run(after.file, sample_ties, again).after.file == after.file
}
