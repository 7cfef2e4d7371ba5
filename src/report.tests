import unicode
import ./old_format { OldFormat }
import ./samples {
  DrawnTie, Gap, bo_left, findings_under, run_on_sample, sample_changes, sample_day, sample_file,
  sample_report, sample_ties, ties_from,
}

fn report_on(ties_text: Str, changes_text: Str, left: Str = "") -> Report {
  Report(run_on_sample(ties_text, changes_text, left), sample_day)
}

fn with_sample_ties(recorded: [Tie]) -> Text {
  sample_ties + recorded.map(tie => "{tie.who},{tie.kind.name},{tie.of}").join("\n")
}

data Going { reason: register.Reason, is_recent: Bool }

fn Going.date(self) -> Str {
  if @is_recent { "2027-01-02" } else { "2026-12-20" }
}

// The adults turn 18 on the run's date, so they were children on any day that they left.
data Client { is_child: Bool, left_earlier: Going? }

fn Client.born(self) -> Str {
  if @is_child { "2009-01-08" } else { "2009-01-07" }
}

// Returns the rows that add P0 to P5 to this case, and a register for those who left earlier.
fn enter(clients: [Client; 6], case_number: Str) -> (Text, Text) {
  var rows = "", left = ""
  for who, client in clients {
    details = "P{who},Same,,F,{client.born()}"
    match client.left_earlier {
      some(going) => left += "{details},C900,{going.reason.name},{going.date()}\n"
      none => rows += "add,{case_number},{details}\n"
    }
  }

  (rows, left)
}

// The whole report

test "the example's report" {
  expect report_on(sample_ties, sample_changes).text() == sample_report
}

test "names and ages are those after the last row" {
  rows = "split,C9,P302\ncorrect,P302,born,2009-01-07\ncorrect,P203,born,2009-01-08\n"
    + "correct,P203,given,Pat\ncorrect,P105,born,1857-01-01\nleave,died,2026-12-20,P402\n"
    + "return,C400,P402\ncorrect,P402,given,Ana"
  report = report_on(sample_ties, rows)
  expect report.flags == ["C200: Pat Mulenzi (P203), born 2009-01-08, has no recorded guardian"]
  expect report.birth_dates
    == ["C100: Maryam Oresh (P105), born 1857-01-01, would be 100 or older. Check the birth date"]
  expect report.movements[0] == "C400: Ana Teyu (P402) died on 2026-12-20"
}

// Children who are flagged

test "a child is flagged even in a household that didn't change" {
  report = report_on(sample_ties.replace("P401,guardian,P402", ""), "")
  expect report.flags == ["C400: Teyu (P402), born 2013-01-01, has no recorded guardian"]
  expect report.disagreements() == [
    "C400: Teyu (P402) was WD to P401 in the old record, but the ties give NR. The record was kept",
  ]
  expect report.households.is_empty()
}

test "a newborn whose only guardian is a child is flagged" {
  report = report_on(sample_ties + "P402,guardian,P9", "add,C400,P9,Teyu,Bo,M,2026-12-01")
  expect report.flags == [
    "C400: Bo Teyu (P9), born 2026-12-01, has no adult guardian in the household. "
      + "Recorded guardians: Teyu (P402)",
  ]
}

test "each child is flagged once, under their new case and by their own name" {
  report = report_on(sample_ties, "move,C400,P104,P103\nsplit,C9,P302")
  apart = "is separated from every recorded guardian"
  parents = "Yusuf Darwan (P101), Leila Keshmi (P102)"
  expect report.flags == [
    "C400: Nour Darwan (P104), born 2016-02-29, {apart}: {parents}",
    "C400: Samir Darwan (P103), born 2012-11-30, {apart}: {parents}",
    "C9: Inès Bakoyo (P302), born 2021-06-05, {apart}: Agnès Mulenzi (P301)",
  ]
}

test "a guardian who has left still overrides the parents, and the flag and the tie say why" {
  report = report_on("P9,guardian,P302\n{sample_ties}", "", bo_left(:died))
  expect report.flags == [
    "C300: Inès Bakoyo (P302), born 2021-06-05, is separated from every recorded guardian: "
      + "Bo Ruan (P9) who died on 2026-12-20",
  ]
  expect report.omissions[0]
    == "Bo Ruan (P9) is guardian of Inès Bakoyo (P302): P9 died on 2026-12-20"
}

// The first two are a guardian and a ward, or if the third is false, a parent and a child.
type Care = (samples.Someone, samples.Someone, Bool)

test "a leaver is flagged just if they're a child who went in this run without an adult guardian" (
  clients: [Client; 6],
  cares: [Care; 10],
  trips: [(samples.Someone, Going); 8],
) {
  recorded = samples.drawn_ties(cares.map(((who, of, is_appointed)) => {
    DrawnTie { who, kind: if is_appointed { :guardian } else { :parent }, of }
  }))

  // A trip takes someone off the file, or brings them back to C200.
  (arrivals, left) = enter(clients, "C100")
  var rows = arrivals, gone = clients.map(client => client.left_earlier)
  var homes = clients.map(_ => "C100"), new_rows = List<Int>()
  for (who, going) in trips {
    if gone[who].take() is none {
      rows += "leave,{going.reason.name},{going.date()},P{who}\n"
      gone[who] = going
      new_rows.push(who)
    } else {
      rows += "return,C200,P{who}\n"
      homes[who] = "C200"
      new_rows.retain(other => other != who)
    }
  }

  report = report_on(with_sample_ties(recorded), rows, left)
  var expected = copy report.flags
  for who in new_rows {
    going = gone[who] else panic("they have a row")
    if not clients[who].is_child or going.reason is :died { continue }
    is_ward = recorded.any(tie => tie.kind is :guardian and tie.of == "P{who}")
    is_accompanied = cares.any(((other, of, is_appointed)) => {
      of == who and is_appointed == is_ward and not clients[other].is_child and gone[other] == going
    })

    if is_accompanied { continue }
    expected.push(
      "{homes[who]}: Same (P{who}), born 2009-01-08, {going.reason.name} on {going.date()} "
        + "without an adult guardian"
    )
  }

  expect findings_under("Children flagged", report.text()) == expected
}

// Ties that the records don't express

test "a tie that isn't expressed is given its reason" {
  (row, reason) = each(
    ("P203,spouse,P201", "C200 was kept as it was. To add it, use recalculate,C200"),
    ("P9,parent,P103", "there's no link for a parent of sex X"),
    ("P105,parent,P103", "a line links to only one mother and one father"),
    ("P105,guardian,P103", "neither is the main applicant"),
    ("P9,guardian,P101", "there's no code for the main applicant's guardian"),
    ("P9,spouse,P101", "a household has only one spouse"),
  )
  listed = report_on("{row}\n{sample_ties}", "add,C100,P9,Teyu,,X,1980-01-01").omissions
  expect listed[0].ends_with("): {reason}")
}

test "a leaver's tie to a label or another leaver is listed only when a leave names one of the two" {
  left = bo_left(:died) + "P8,Ruan,Al,M,1950-01-01,C900,departed,2025-01-01\n"
  ties_text = "P8,parent,P9\n~A,parent,P8\nP9,spouse,~B\n~A,spouse,~C\nP203,sibling,P9\n"
  (al, bo, label) = ("P8 departed on 2025-01-01", "P9 died on 2026-12-20", "~A isn't on file")
  again = "P9 withdrew on 2027-01-01"
  (rows, reasons) = each(
    ("", "{label}; {bo}"),
    ("leave,died,2027-01-01,P203", "{label}; P203 died on 2027-01-01"),
    ("return,C9,P8", "{bo}; {label}; {label}; {bo}"),
    ("return,C9,P9\nleave,withdrew,2027-01-01,P9", "{al}; {again}; {label}; {again}"),
  )
  listed = report_on(ties_text, rows, left).omissions
  expect listed.filter_map(line => line.cut_text(": ").1).join("; ") == reasons
}

// Old codes and links that disagree with the ties

test "a link that only the old record had isn't dropped in silence" {
  report = report_on(sample_ties.replace("P102,parent,P104", ""), "applicant,P102")
  expect report.disagreements() == [
    "C100: Nour Darwan (P104) had P102 as mother in the old record, but the ties give nobody. "
      + "The ties were used",
  ]
}

test "a link that's dropped is reported even if it's the applicant's, or its case is closed" {
  ties_text = sample_ties.replace("P105,parent,P101", "P102,parent,P101")
  expect report_on(ties_text, "reunite,C200,C100").disagreements() == [
    "C100: Yusuf Darwan (P101) had P105 as mother in the old record, but the ties give P102. "
      + "The ties were used",
    "C100: Maryam Oresh (P105) was PR to P101 in the old record, but the ties give NR. "
      + "The ties were used",
    "Leila Keshmi (P102) is parent of Yusuf Darwan (P101), but isn't the older of the two",
  ]
}

test "a link that only the ties have is pointed out" {
  expect report_on(sample_ties + "P401,parent,P402", "").disagreements() == [
    "C400: Teyu (P402) was WD to P401 in the old record, but the ties give CH. The record was kept",
    "C400: Teyu (P402) had nobody as father in the old record, but the ties give P401. "
      + "The record was kept",
  ]
}

test "a link that a corrected sex gives or takes away is pointed out" {
  ties_text = sample_ties + "P203,parent,P202"
  expect report_on(ties_text, "correct,P203,sex,F").disagreements() == [
    "C200: Désiré Mulenzi (P202) had nobody as mother in the old record, but the ties give P203. "
      + "The record was kept",
    "C200: Patrice Mulenzi (P203) was NR to P201 in the old record, but the ties give OR. "
      + "The record was kept",
  ]
  expect report_on(sample_ties, "correct,P301,sex,X\nrecalculate,C300").disagreements() == [
    "C300: Inès Bakoyo (P302) had P301 as mother in the old record, but the ties give nobody. "
      + "The ties were used",
  ]
}

// Ties that may be wrong or missing

test "a tie that is the wrong way round is pointed out" {
  expect report_on(sample_ties + "P402,parent,P203", "").disagreements()
    == ["Teyu (P402) is parent of Patrice Mulenzi (P203), but isn't the older of the two"]
}

test "a backward tie is pointed out even if it leads through someone who isn't on file" {
  report = report_on(sample_ties + "P402,parent,~Ana\n~Ana,parent,P203", "split,C9,P203,P402")
  expect report.households.has("C9 is new: P203 PA, P402 GP")
  expect report.disagreements() == [
    "Teyu (P402) is parent of ~Ana, but is no older than their descendant Patrice Mulenzi (P203)",
  ]
}

// Follows parent ties down, as far as the first people who are on file.
fn descendants(name: Text, recorded: [Tie]) -> Set<Text> {
  var reached = Set.of([name])
  for _ in recorded {
    for tie in recorded {
      if tie.kind is :parent and tie.who.starts_with("~") and reached.has(tie.who) {
        reached.add(tie.of)
      }
    }
  }

  reached
}

type Year = Int where 2000 <= it <= 2002

test "a parent tie is doubted just if it leads to someone who is no younger" (
  parents: List<(samples.Someone, samples.Someone)>,
  others: List<DrawnTie>,
  years: [Year; 3],
) {
  names = ["Q0", "Q1", "Q2", "~A", "~B", "~C"]
  born = Map.of_pairs(List.filled_by(3, at => ("Q{at}", years[at])))
  drawn = parents.map(((who, of)) => DrawnTie { who, kind: :parent, of }) + others
  recorded = drawn
    .filter(tie => tie.who != tie.of)
    .map(tie => Tie { who: names[tie.who], kind: tie.kind, of: names[tie.of] })

  backward = Set.of(recorded).keys().filter(tie => {
    tie.kind is :parent
      and born.get(tie.who) is some(year)
      and descendants(tie.of, recorded).any(name => born.get(name) is some(other) and other <= year)
  })

  report = report_on(
    with_sample_ties(recorded),
    born.map((id, year) => "add,C400,{id},Same,,F,{year}-01-01").join("\n"),
  )
  doubted = report.discrepancies + report.backward_ties
  expect doubted.map(line => line.cut(',').0.replace("Same (", "").replace(")", ""))
    == backward.map(tie => "{tie.who} is parent of {tie.of}")
}

test "a guardian tie is questioned just if its guardian is a child in the new records" (
  clients: [Client; 6],
  drawn: [DrawnTie; 12],
  leaver: samples.Someone,
) {
  recorded = samples.drawn_ties(drawn) + ties_from("~A guardian P0; P0 guardian ~A")
  (arrivals, left) = enter(clients, "C100")
  var rows = "{arrivals}reunite,C200,C100\ncorrect,P105,born,1857-01-01\n"
  if clients[leaver].left_earlier is none { rows += "leave,died,2027-01-02,P{leaver}\n" }

  report = report_on(with_sample_ties(recorded), rows, left)
  var expected = report.discrepancies + report.backward_ties
  for tie in Set.of(recorded) {
    who = tie.who.trim_prefix("P").to_int() else continue
    is_on_file = clients[who].left_earlier is none and who != leaver
    if not (tie.kind is :guardian and is_on_file and clients[who].is_child) { continue }
    ward = if tie.of == "~A" { "~A" } else { "Same ({tie.of})" }
    expected.push(
      "C200: Same ({tie.who}), born 2009-01-08, is a child but is guardian of {ward}. Check the tie"
    )
  }

  expect findings_under("Disagreements", report.text())
    == expected + report.birth_dates + report.matches
}

test "an OR is questioned just if a sibling tie joins both them and the applicant to someone" (
  homes: [Bool?; 6],
  siblings: [(samples.Someone, samples.Someone); 6],
  others: [DrawnTie; 3],
  is_label: Bool,
) {
  drawn = siblings.map(((who, of)) => DrawnTie { who, kind: :sibling, of }) + others
  recorded = samples.drawn_ties(drawn)

  // P0 is a label or has left. Each of the others is in C400, or in one of two new cases.
  var ties_text = with_sample_ties(recorded) + "\nP103,guardian,P203"
  if is_label { ties_text = ties_text.replace("P0", "~P0") }
  var rows = "correct,P105,born,1857-01-01\n", cases = Set<Text>()
  for who in 1..6 {
    number = if homes[who] is some(is_first) { "N{Int(is_first)}" } else { "C400" }
    is_new = number != "C400" and not cases.has(number)
    rows += "{if is_new { "open" } else { "add" }},{number},P{who},Same,,F,198{who}-01-01\n"
    cases.add(number)
  }

  done = run_on_sample(ties_text, rows, bo_left(:died).replace("P9", "P0"))
  report = Report(done, sample_day)
  pairs = recorded
    .filter(tie => tie.kind is :sibling)
    .flat_map(tie => ["{tie.who} {tie.of}", "{tie.of} {tie.who}"])
  var expected = report.discrepancies + report.backward_ties + report.child_guardians
  for household in done.after.households {
    applicant = household.lines[0].person.id
    for line in household.lines.filter(line => line.relationship is :other_relative) {
      id = line.person.id
      if not [0, 1, 2, 3, 4, 5].any(
        third => pairs.has("{id} P{third}") and pairs.has("{applicant} P{third}")
      ) {
        continue
      }

      expected.push(
        "{household.case_number}: Same ({id}) is written as OR, but has a sibling in common with "
          + "{applicant}. Add a sibling tie if they're siblings"
      )
    }
  }

  expect findings_under("Disagreements", report.text()) == expected + report.birth_dates

  kept = rewrite.run(done.after.file, ties_text, "", sample_day, done.new_register.file)
  expect not Report(kept, sample_day).text().contains("sibling in common")
}

// Birth dates and matches

test "the birth date of someone who has left is neither doubted nor compared" {
  left = bo_left(:died).replace("1975", each("1900", "1975", "2020", "2062"))
  report = report_on(sample_ties + "P402,parent,P9\nP9,parent,P203", "split,C9,P203,P402", left)
  expect report.households.has("C9 is new: P203 PA, P402 GP")
  expect report.birth_dates.is_empty()
  expect report.disagreements() == [
    "Teyu (P402) is parent of Bo Ruan (P9), "
      + "but is no older than their descendant Patrice Mulenzi (P203)",
  ]
}

test "a newcomer is matched against the records, then the register, then earlier newcomers" {
  left = bo_left(:died) + "P8,Teyu,,F,2013-01-01,C800,departed,2025-01-01\n"
  rows = "add,C100,Q1,RUAN,Bo,M,1975-08-23\nadd,C200,Q2,Ruan,Bo,M,1975-08-23\n"
    + "add,C300,Q3,Teyu,,F,2013-01-01"
  same = "has the same name and birth date as"
  expect report_on("", rows, left).matches == [
    "C100: Bo RUAN (Q1) {same} Bo Ruan (P9) who died on 2026-12-20",
    "C200: Bo Ruan (Q2) {same} Bo Ruan (P9) who died on 2026-12-20",
    "C300: Teyu (Q3) {same} Teyu (P402) in C400",
  ]
}

test "a match says where its two people are once the run is over" {
  rows =
    "open,C9,Q1,Ruan,Bo,M,1975-08-23\nmove,C200,Q1\nleave,withdrew,2027-01-07,Q1\nreturn,C100,P9"
  expect report_on("", rows, bo_left(:died)).matches
    == ["C200: Bo Ruan (Q1) has the same name and birth date as Bo Ruan (P9) in C100"]
}

test "a correction to either of two people makes or unmakes a match" {
  (id, surname, rest, before, shown) = each(
    ("P103", "Darwan", "Samir,M,2012-11-30", "", "Samir Darwin (P103) in C100"),
    ("P9", "Ruan", "Bo,M,1975-08-23", "return,C9,P9", "Bo Darwin (P9) in C9"),
    ("Q1", "Teyu", "Al,M,1990-01-01", "open,C9,Q1,Teyu,Al,M,1990-01-01", "Al Darwin (Q1) in C9"),
  )
  alike = "{before}\nadd,C200,Q2,{surname},{rest}\ncorrect,{each(id, "Q2")},surname,Darwin"
  expect report_on("", alike, bo_left(:died)).matches.is_empty()

  unalike =
    "{before}\nadd,C200,Q2,Other,{rest}\ncorrect,{id},surname,Darwin\ncorrect,Q2,surname,Darwin"
  expect report_on("", unalike, bo_left(:died)).matches
    == ["C200: {rest.cut(',').0} Darwin (Q2) has the same name and birth date as {shown}"]
}

test "a correction doesn't make someone a newcomer" {
  expect report_on("", "correct,P104,given,Samir\ncorrect,P104,born,2012-11-30").matches.is_empty()
}

// No two of these match, though some have the same letters.
table Named | surname: Str | given: Str {
  li_an     | "Lé"         | "An"
  lian      | "Léan"       | ""
  an_li     | "An"         | "Lé"
  plain     | "Le"         | "An"
  li_bo     | "Lé"         | "Bo"
}

table Born | day: Str     | doubt: Str? {
  likely   | "1990-01-31" | none
  long_ago | "1926-12-01" | "would be 100 or older"
}

type NameGap = Gap where it is not :zero_width  // That one isn't in Latin-1.

data Typed { named: Named, born: Born, sex: records.Sex, gap: NameGap, is_upper: Bool }

fn Typed.spell(self, name: Str) -> Text {
  spaced = name.char_list().map(char => "{char}").join(@gap.text)
  if @is_upper { unicode.upper(spaced) } else { spaced }
}

// This keeps a household under the format's 99 people.
type Arrivals = List<(Typed, Bool)> where it.size <= 40

test "birth dates and then matches follow the other disagreements, as in a plain model" (
  on_file: [Typed; 12],
  arrivals: Arrivals,
) {
  var households = OldFormat.read(sample_file), typed = Map<Text, Typed>(), rows = ""
  for edit household in households {
    for edit line in household.lines {
      drawn = on_file[typed.size]
      line.person.surname = drawn.spell(drawn.named.surname)
      line.person.given = drawn.spell(drawn.named.given)
      line.person.born = samples.date(drawn.born.day)
      typed[line.person.id] = drawn
    }
  }

  for at, (drawn, opens_case) in arrivals {
    rows += if opens_case { "open,N{at}" } else { "add,C100" }
    rows += ",Q{at},{drawn.spell(drawn.named.surname)},{drawn.spell(drawn.named.given)}"
    rows += ",{drawn.sex.letter},{drawn.born.day}\n"
    typed["Q{at}"] = drawn
  }

  // The first household ends up behind others, and under another number.
  done = rewrite.run(OldFormat.write(households), "", "{rows}reunite,C300,C100", sample_day, "")
  report = Report(done, sample_day)
  var expected = report.discrepancies + report.backward_ties, shown = Map<Text, (Text, Text)>()
  for household in done.after.households {
    for line in household.lines {
      (person, number) = (line.person, household.case_number)
      name = "{person.given} {person.surname} ({person.id})".trim()
      shown[person.id] = (number, name)
      doubt = typed[person.id].born.doubt else continue
      expected.push("{number}: {name}, born {person.born}, {doubt}. Check the birth date")
    }
  }

  for id, drawn in typed {
    first = typed.keys()
        .first_where(other => typed[other].named == drawn.named and typed[other].born == drawn.born)
      else panic("everyone matches themselves")
    if first == id or not id.starts_with("Q") { continue }
    ((number, name), (first_number, first_name)) = (shown[id], shown[first])
    expected.push(
      "{number}: {name} has the same name and birth date as {first_name} in {first_number}"
    )
  }

  expect report.text().contains(section_text("Disagreements to check", expected))
}

// Changed households, movements and corrections

test "a household that was only corrected is listed so, unless its lines end up as they were" {
  rows = "correct,P402,sex,X\ncorrect,P302,given,Ana\nrecalculate,C300\ncorrect,P203,given,Pat\n"
    + "correct,P203,given,Patrice\ncorrect,P201,sex,F\nleave,died,2026-12-20,P103\n"
    + "return,C100,P103\ncorrect,P103,given,Sam"
  expect report_on(sample_ties, rows).households
    == ["C100 was corrected", "C300 was rewritten: P301 PA, P302 CH", "C400 was corrected"]
}

test "each person in each leave or return has a line, with the case that they then left or joined" {
  rows = "move,C400,P104\nleave,died,2026-12-20,P402,P104\nreturn,C300,P9,P104\nreunite,C200,C300\n"
    + "leave,withdrew,2027-01-07,P9"
  expect report_on("", rows, bo_left(:died)).movements == [
    "C400: Teyu (P402) died on 2026-12-20",
    "C400: Nour Darwan (P104) died on 2026-12-20",
    "C300: Bo Ruan (P9) returned",
    "C300: Nour Darwan (P104) returned",
    "C200: Bo Ruan (P9) withdrew on 2027-01-07",
  ]
}

test "each correct row has a line, with what the detail was just before it" {
  rows = "correct,P402,given,\"Bo, \"\"Al\"\"\"\ncorrect,P402,given\ncorrect,P402,sex,F\n"
    + "add,C100,P9,Teyu,,F,0026-12-01\ncorrect,P9,born,2026-12-01\nleave,died,2026-12-20,P9"
  lines: List<Text> = [
    `P402: given was "", now "Bo, "Al""`,
    `P402: given was "Bo, "Al"", now ""`,
    `P402: sex was "F", now "F"`,
    `P9: born was "0026-12-01", now "2026-12-01"`,
  ]
  expect report_on(sample_ties, rows).text().ends_with(section_text("Details corrected", lines))
}
