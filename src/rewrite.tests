// These are examples. model.tests compares generated runs with a plain model.
import ./old_format { OldFormat }
import ./records
import ./samples {
  bo_left, run_on_sample, sample_changes, sample_day, sample_file, sample_ties, summary,
}

fn rewritten(ties_text: Str, changes_text: Str) -> List<Text> {
  run_on_sample(ties_text, changes_text).after.households
    .map(household => "{household.case_number}: {summary(household)}")
}

const two_leavers = "P8,Ruan,Al,M,1950-01-01,C800,died,2025-01-01\n" + bo_left(:departed)

// Changing households

test "a split, a new applicant and a reunion" {
  expect rewritten(sample_ties, sample_changes) == [
    "C100: P102 PA 0 0, P101 SP 0 0, P104 CH 1 2",
    "C200: P201 PA 0 0, P202 GC 0 0, P203 NR 0 0, P301 CH 1 0, P302 GC 4 0",
    "C400: P401 PA 0 0, P402 WD 0 0",
    "C500: P105 PA 0 0, P103 GC 0 0",
  ]

  expect run_on_sample(sample_ties, sample_changes).kept.keys() == ["C400"]
}

test "everyone is recoded around a new applicant" {
  expect rewritten(sample_ties, "applicant,P102")[0]
    == "C100: P102 PA 0 0, P101 SP 5 0, P103 CH 1 2, P104 CH 1 2, P105 PI 0 0"
  expect rewritten(sample_ties, "applicant,P104")[0]
    == "C100: P104 PA 3 2, P101 PR 5 0, P102 PR 0 0, P103 SB 3 2, P105 GP 0 0"
}

test "unchanged households keep the old writer's bytes, whatever the ties say" {
  ties_text = each(sample_ties, "", "P203,spouse,P201")
  changes_text = each("", "move,C200,P103\nmove,C100,P103", "applicant,P102\napplicant,P101")
  expect run_on_sample(ties_text, changes_text).after.file == sample_file
}

test "recalculating from the ties gives what the old writer was given by hand" {
  changes_text = "recalculate,C100\nrecalculate,C200\nrecalculate,C300\nrecalculate,C400"
  expect run_on_sample(sample_ties, changes_text).after.file == sample_file
}

test "recalculate takes up a new tie" {
  expect rewritten("P203,spouse,P201", "recalculate,C200")[1]
    == "C200: P201 PA 0 0, P202 NR 0 0, P203 SP 0 0"
}

test "a label is one person, however its accents are encoded and whatever space follows it" {
  again = each("~Zoe\u{301}", "~Zoé\u{a0}")
  expect rewritten("~Zoé,parent,P301\n{again},parent,P203", "move,C300,P203")[2]
    == "C300: P301 PA 0 0, P302 NR 0 0, P203 SB 0 0"
}

type Who = Int where 0 <= it < 12

test "after any regrouping, surnames make no difference and a second run changes nothing" (
  leaving: List<Who>,
  is_renamed: [Bool; 12],
) {
  var households = OldFormat.read(sample_file)
  ids = records.people_by_id(households).keys()
  movers = Set.of(leaving.map(who => copy ids[who])).keys()
  var changes_text = if movers.is_empty() { "" } else { "split,C9,{movers.join(",")}\n" }
  for household in households {
    stayer = household.lines.first_where(line => not movers.has(line.person.id)) else continue
    changes_text += "applicant,{stayer.person.id}\n"
  }

  var at = 0
  for edit household in households {
    for edit line in household.lines {
      if is_renamed[at] { line.person.surname = "Same" }
      at += 1
    }
  }

  after = run(OldFormat.write(households), sample_ties, changes_text, sample_day, "").after
  expect after.households.map(household => "{household.case_number}: {summary(household)}")
    == rewritten(sample_ties, changes_text)

  again = after.households.map(household => "recalculate,{household.case_number}").join("\n")
  expect run(after.file, sample_ties, again, sample_day, "").after.file == after.file
}

// Wrong input

test "a refusal says which input is at fault" {
  expect run([], "", "", sample_day, "") fails Refused { input: :records, line: some(1), .. }
  expect run_on_sample("\nP9,parent,P101", "") fails Refused { input: :ties, line: some(2), .. }

  expect run_on_sample("", "\nmove,C9,P101") fails Refused { input: :changes, line: some(2), .. }

  expect run_on_sample("", "move,C200,P101") fails Refused { input: :changes, line: none, .. }
}

test "a damaged file is refused, or else passes through untouched" (at: u16, byte: u8) {
  var file = copy sample_file
  file[Int(at) % file.size] = byte
  rewrite = run(file, "", "", sample_day, "") catch Refused { input: :records, .. } { return }
  expect rewrite.after.file == file
}

test "a change that makes no sense is refused in the caseworker's words" {
  (row, why) = each(
    ("applicant,P9", "P9 isn't on file"),
    ("add,C9,P9,Teyu,,F,2020-01-01", "there's no case C9"),
    ("open,C9,P101,Teyu,,F,2020-01-01", "P101 is already someone's identifier"),
    ("split,C300,P103", "case number C300 is taken"),
    ("move,C200,P302", "P302 is already in C200"),
    ("recalculate,C300", "nobody is left in C300"),
  )
  expect run_on_sample("", "reunite,C200,C300\n{row}") fails Refused {
    input: :changes,
    line: some(2),
    message,
  } and message == why
}

test "a row is refused for its cells, then a case number in the register, its sense and its dates" {
  taken = "case number C900 is taken, as P9 in the register left that case"
  (row, why) = each(
    ("open,C900,P101,Teyu,,f,2028-01-01", "the sex isn't F, M or X"),
    ("open,C900,P101,Teyu,,F,2028-01-01", taken),
    ("split,C900,P9", taken),
    ("open,C9,P101,Teyu,,F,2028-01-01", "P101 is already someone's identifier"),
    ("correct,Q1,born,2028-01-01", "Q1 isn't on file"),
    ("leave,died,2028-01-01,P103,Q1", "Q1 isn't on file"),
    ("leave,died,2000-01-01,P103,Q1", "Q1 isn't on file"),
    ("leave,died,2028-01-01,P402", "the date 2028-01-01 is after this run's date, 2027-01-07"),
  )

  // P402 isn't born until 2033, and a later row's mistake comes after any of this one's.
  file = sample_file.replace("F20130101", "F20330101")
  expect run(file, "", "{row}\nmerge", sample_day, two_leavers) fails Refused {
    input: :changes,
    line: some(1),
    message,
  } and message == why
}

// Newcomers

test "a newcomer can have ties, even in a file that was empty" {
  changes_text = "open,C1,A,Teyu,Ana,F,1990-01-01\nadd,C1,B,Ruan,Bo,M,2020-01-01"
  households = run(OldFormat.write([]), "A,parent,B", changes_text, sample_day, "").after.households
  expect households.map(summary) == ["A PA 0 0, B CH 1 0"]
}

test "a newcomer is refused just if they're born after the run's date" {
  verb = each("add,C100", "open,C9")
  (born, is_refused) = each(
    ("0026-12-01", false),
    ("2026-12-31", false),
    ("2027-01-07", false),
    ("2027-01-08", true),
    ("2027-02-01", true),
    ("2062-01-01", true),
  )

  rows_text = "applicant,P102\n{verb},P9,Teyu,,F,{born}"
  if is_refused {
    expect rewritten("", rows_text) fails Refused { input: :changes, line: some(2), message }
      and message.contains(born)
  } else {
    expect rewritten("", rows_text).any(household => household.contains("P9 "))
  }
}

// Leaving, returning and the register

test "everyone can leave and return, even with a name that a newcomer couldn't be given" {
  name = each(" Ruan", "\u{a0}", "#N/A", "\"Bo\", Jr")
  var households = OldFormat.read(sample_file)
  households[0].lines[0].person.surname = name
  households[0].lines[0].person.given = name

  var leaving = "", returning = ""
  for household in households {
    ids = household.lines.map(line => line.person.id).join(",")
    leaving += "leave,departed,2027-01-07,{ids}\n"
    returning += "return,{household.case_number},{ids}\n"
  }

  gone = run(OldFormat.write(households), sample_ties, leaving, sample_day, "")
  expect gone.after.households.is_empty()

  earlier_day = samples.date("2020-01-01")
  back = run(gone.after.file, sample_ties, returning, earlier_day, gone.new_register.file)
  expect back.after.households == households and back.new_register.file == ""
}

test "someone who has left still makes others kin" {
  expect rewritten(sample_ties, "leave,died,2026-12-20,P101\napplicant,P102")[0]
    == "C100: P102 PA 0 0, P103 CH 1 0, P104 CH 1 0, P105 PI 0 0"
}

test "a leave and a return cancel out, even if the case was empty in between" {
  people = each("P101", "P103", "P105,P104,P103,P102,P101")
  done = run_on_sample("", "leave,died,2027-01-07,{people}\nreturn,C100,{people}")
  expect done.after.file == sample_file and done.new_register.file == ""
}

test "a return to a case that its applicant left doesn't name another" {
  rows_text = "leave,departed,2026-12-20,P301,P302\nreturn,C300,P302"
  expect rewritten("", rows_text) fails Refused { message, .. }
    and message.starts_with("the main applicant has left C300.")
}

test "a case number in the given register stays taken for the whole run, and no longer" {
  row = each("open,C900,Q1,Teyu,,F,1990-01-01", "split,C900,P203")
  first = each("", "return,C100,P9", "return,C900,P9")
  expect run_on_sample("", "{first}\n{row}", two_leavers) fails Refused {
    input: :changes,
    line: some(2),
    message,
  } and message == "case number C900 is taken, as P9 in the register left that case"

  back = run_on_sample("", "return,C100,P9", two_leavers)
  expect run(back.after.file, "", row, sample_day, back.new_register.file) succeeds
}

test "records that have reused a number are accepted, and anyone may still join that case" {
  row = each("", "return,C400,P9", "move,C400,P203", "add,C400,Q1,Teyu,,F,1990-01-01")
  expect run_on_sample("", row, two_leavers.replace("C900", "C400")) succeeds
}

test "a leave or a return that makes no sense is refused, as is any other row about a leaver" {
  has_left = "P401 has left. To bring them back, use return,CASE,P401"
  not_there = "can't return, as they aren't in the register of those who have left"
  (row, why) = each(
    ("leave,moved,2026-12-20,P103", "\"moved\" isn't died, departed or withdrew"),
    ("leave,died,20/12/2026,P103", "\"20/12/2026\" isn't a date like 2019-03-27"),
    ("leave,died,2027-01-08,P103", "the date 2027-01-08 is after this run's date, 2027-01-07"),
    ("leave,died,2026-12-20", "expected leave,REASON,DATE,PERSON..."),
    ("leave,died,2026-12-20,P9", "P9 isn't on file"),
    ("leave,died,2026-12-20,P103,P103", has_left.replace("P401", "P103")),
    ("leave,died,2026-12-20,P401", has_left),
    ("move,C100,P401", has_left),
    ("split,C9,P401", has_left),
    ("split,C9,P103,P401", has_left),
    ("applicant,P401", has_left),
    ("add,C9,P401,Teyu,,F,2020-01-01", has_left),
    ("open,C400,P401,Teyu,,F,2020-01-01", has_left),
    ("split,C400,P103", "case number C400 is taken"),
    ("reunite,C100,C400", "nobody is left in C400"),
    ("return,C400", "expected return,CASE,PERSON..."),
    ("return,C400,P9", "P9 {not_there}"),
    ("return,C400,P401,P103", "P103 {not_there}"),
    ("return,C9,P401,P401", "P401 {not_there}"),
  )
  expect rewritten("", "leave,departed,2026-12-20,P401,P402\n{row}") fails Refused {
    input: :changes,
    line: some(2),
    message,
  } and message == why
}

test "a leave is refused just if it's dated before the birth of one of its people" {
  expect rewritten("", "leave,died,2016-02-29,P103,P104") succeeds
  (row, why) = each(
    ("2016-02-28,P103,P104", "the date 2016-02-28 is before P104's birth date, 2016-02-29"),
    ("2026-12-20,P9", "the date 2026-12-20 is before P9's birth date, 2026-12-21"),
  )
  expect rewritten("", "add,C100,P9,Teyu,,F,2026-12-21\nleave,died,{row}") fails Refused {
    input: :changes,
    line: some(2),
    message,
  } and message == why
}

test "a register that has someone leave before their birth is still accepted" {
  left = bo_left(:died).replace("2026", "1926")
  expect run_on_sample("", "", left).new_register.file == left
  expect run_on_sample("", "return,C900,P9", left).new_register.file == ""
}

// Corrections

test "a correction changes only its own columns, whatever the ties say" {
  (row, was, now) = each(
    ("P102,surname,Keshmiri", "Keshmi  ", "Keshmiri"),
    ("P101,given,", "Yusuf", "     "),
    ("P203,sex,X", "M19901201", "X19901201"),
    ("P203,born,2027-01-07", "M19901201", "M20270107"),
  )
  ties_text = each(sample_ties, "", "P203,spouse,P201")
  (first, last) = each(("", ""), ("move,C400,P102,P203", "move,C100,P102\nmove,C200,P203"))
  done = run_on_sample(ties_text, "{first}\ncorrect,{row}\n{last}")
  expect done.after.file == sample_file.replace(was, now)
}

test "a household that other changes rewrite has the corrected details" {
  expect rewritten(sample_ties, "correct,P101,sex,F\napplicant,P102")[0]
    == "C100: P102 PA 0 0, P101 SP 5 0, P103 CH 1 0, P104 CH 1 0, P105 PI 0 0"
}

test "a leave goes by the birth date at its row, and takes the corrected details to the register" {
  (older, younger) = ("correct,P104,born,2006-02-28\n", "correct,P104,born,2026-12-01\n")
  leave = "leave,died,2010-01-01,P104\n"
  expect run_on_sample("", older + leave).new_register.file
    == "P104,Darwan,Nour,F,2006-02-28,C100,died,2010-01-01\n"
  expect rewritten("", "{older}{leave}return,C100,P104\n{younger}") succeeds
  expect rewritten("", older + younger + leave) fails Refused { line: some(3), .. }
}

test "a wrong correction is refused, with the cell at fault" {
  expected = "Expected correct,PERSON,FIELD,VALUE"
  no_value = "has no value after it. Only given may be empty"
  is_error = "is a spreadsheet's error. Put in what the cell should hold"
  (row, why) = each(
    ("", "\"correct\" has no field after it. {expected}"),
    ("P103", "\"P103\" has no field after it. {expected}"),
    ("P103,given,Samir,Sam", "\"Sam\" is an extra cell. {expected}"),
    ("p103,given,Sam", "\"p103\" isn't 1 to 10 capitals, digits or hyphens"),
    ("P103,id,P9", "\"id\" isn't surname, given, sex or born"),
    ("P103,surname,\u{a0}", "\"surname\" {no_value}"),
    ("P103,sex,", "\"sex\" {no_value}"),
    ("P103,born", "\"born\" {no_value}"),
    ("P103,surname,#N/A", "\"#N/A\" {is_error}"),
    ("P103,given,#REF!", "\"#REF!\" {is_error}"),
    ("P103,surname,Nguyễn", "\"Nguyễn\" doesn't fit in 26 Latin-1 characters"),
    ("P103,given,{"a".repeat(27)}", "\"{"a".repeat(27)}\" doesn't fit in 26 Latin-1 characters"),
    ("P103,sex,f", "\"f\" isn't F, M or X"),
    ("P103,born,2021-02-29", "\"2021-02-29\" isn't a birth date like 2019-03-27"),
    ("P103,born,0000-01-01", "\"0000-01-01\" isn't a birth date like 2019-03-27"),
    ("P103,born,2027-01-08", "the birth date 2027-01-08 is after this run's date, 2027-01-07"),
    ("P9,given,Bo\nadd,C100,P9,Teyu,,F,2020-01-01", "P9 isn't on file"),
    ("P402,given,Bo", "P402 has left. To bring them back, use return,CASE,P402"),
  )
  expect rewritten("", "leave,departed,2026-12-20,P402\ncorrect,{row}") fails Refused {
    input: :changes,
    line: some(2),
    message,
  } and message == why
}

test "a corrected sex that doesn't fit a kept link is refused" {
  (id, sex, link) = each(
    ("P102", "M", "P103's mother"),
    ("P102", "X", "P103's mother"),
    ("P101", "F", "P103's father"),
    ("P105", "X", "P101's mother"),
  )
  rows_text =
    "correct,{id},sex,X\ncorrect,{id},sex,{sex}\ncorrect,{id},given,Al\ncorrect,P203,sex,F\n"
  round_trip = each("", "move,C200,P104\nmove,C100,P104")
  expect rewritten(sample_ties, rows_text + round_trip) fails Refused {
    input: :changes,
    line: some(2),
    message,
  }
    and message
      == "\"{sex}\" can't be {id}'s sex while C100 has them as {link}. "
        + "To write its links again from the ties, add recalculate,C100"
}

test "a sex that doesn't fit a link is accepted if the household is rewritten, or it's put back" {
  (fix, again) = ("correct,P102,sex,X\n", "recalculate,C100\n")
  expect rewritten(sample_ties, each(fix + again, again + fix))[0]
    == "C100: P101 PA 5 0, P102 SP 0 0, P103 CH 0 1, P104 CH 0 1, P105 PR 0 0"
  expect run_on_sample(sample_ties, "{fix}correct,P102,sex,F").after.file == sample_file
}
