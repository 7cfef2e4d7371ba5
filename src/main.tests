// These run the real main, and the real Python reader, on a simulated machine.
import server/scenarios {
  CommandResult, check_all_or_nothing, check_concurrent, read_file, read_file_bytes, run_command,
  write_file,
}
import unix
import ./offices {
  Office, office_of_eight, office_of_five, office_with_sisters, office_with_slips, records_file,
}
import ./old_format { OldFormat }
import ./samples {
  bo_left, run_on_sample, sample_changes, sample_day, sample_file, sample_report, sample_ties,
  summary,
}

const unchanged = "write old.dat --first-run --ties ties.csv --date 2027-01-07 --out new"
const changed = "{unchanged} --changes changes.csv"

const next_run =
  "write new/households.dat --left new/left.csv --ties ties.csv --date 2027-01-07 --out two"

fn with_register(command: Str, path: Str) -> Text {
  command.replace("--first-run", "--left {path}")
}

// Gives the scene a machine with old.dat, ties.csv and changes.csv, which are the example's.
fn in_example_office(settings: [Str] = [], scene: fn()) {
  files: List<(Str, [u8])> = [
    ("old.dat", sample_file),
    ("ties.csv", sample_ties),
    ("changes.csv", sample_changes),
  ]
  scenarios.run(main, autostart: false, settings: settings, files: files, scene)
}

// Gives the scene a machine with this office's old.dat and ties.csv, and with changes.csv.
fn in_office(office: Office, more_ties: Str = "", changes: Str = "", scene: fn()) {
  (records, ties) = (records_file(office.lines), office.ties + more_ties)
  files: List<(Str, [u8])> = [("old.dat", records), ("ties.csv", ties), ("changes.csv", changes)]
  scenarios.run(main, autostart: false, files: files, scene)
}

fn refusal(exit_code: Int, message: Str) -> CommandResult {
  CommandResult { exit_code, stderr: "households: {message}\n" }
}

// What a run prints when it succeeds.
fn counts(
  flagged: Int,
  unexpressed: Int,
  disagreements: Int,
  households: Int,
  movements: Int = 0,
  corrections: Int? = none,
) -> CommandResult {
  stdout = "Children flagged: {flagged}\nTies that the records don't express: {unexpressed}\n"
    + "Disagreements to check: {disagreements}\nHouseholds changed: {households}\n"
    + "People who left or returned: {movements}\n"
    + if corrections is some(count) { "Details corrected: {count}\n" } else { "" }
  CommandResult { stdout }
}

fn saved_section(title: Str) -> List<Text> {
  samples.findings_under(title, text_of("new/report.txt"))
}

fn text_of(path: Str) -> Text { read_file(path) else panic("it wasn't saved") }

fn saved_households() -> List<Text> {
  saved = read_file_bytes("new/households.dat") else panic("it wasn't saved")
  OldFormat.read(saved).map(summary)
}

fn is_nothing_saved(folder: Str = "new") -> Bool {
  ["households.dat", "left.csv", "report.txt"].all(
    name => read_file_bytes("{folder}/{name}") is none
  )
}

// Starting a ties file

test "the drafted ties are those that the records state, with a CHECK for a code that needs more"
    with scenarios {
  lines = office_with_sisters.lines + [
    "HC800      02",
    "P01P801      Ruan                      Eva                       F19600501PA0000",
    "P02P802      Ruan                      Bo                        M20150809GC0000",
  ]
  in_office(Office { ..office_with_sisters, lines }, () => {
    stdout = "# C100\nP102,spouse,P101\nP101,parent,P103\nP102,parent,P103\n# C200\n"
      + "# C300\nP301,parent,P302\n# C700\nP702,sibling,P701\nP703,sibling,P701\n"
      + "# C800\n# CHECK: P802 is GC to P801 in the record. These ties give NR.\n"
    expect run_command("ties old.dat") == CommandResult { stdout }
  })
}

test "an office takes over with drafted ties, and is told what they lack" with scenarios {
  in_example_office(() => {
    write_file("ties.csv", run_command("ties old.dat").stdout)
    expect run_command(unchanged).exit_code == 0
    expect read_file_bytes("new/households.dat") == sample_file

    text = text_of("new/report.txt")
    expect text.contains("(P202), born 2014-09-09, has no recorded guardian")
    expect text.contains("Disagreements to check: 1\n  C200: Désiré Mulenzi (P202) was GC")
  })
}

// Changing households

test "the caseworker gets new records and a report" with scenarios {
  in_example_office(() => {
    expect run_command(changed)
      == counts(flagged: 1, unexpressed: 6, disagreements: 0, households: 4)
    expect read_file("new/report.txt") == sample_report
    expect read_file("new/left.csv") == ""
    expect read_file_bytes("old.dat") == sample_file
    expect saved_households()[0] == "P102 PA 0 0, P101 SP 0 0, P104 CH 1 2"
  })
}

test "a split, a reunion and a move are saved together, and only once" with scenarios {
  rows = "split,C500,P102,P103\nreunite,C200,C300\nmove,C700,P302\n"
  in_office(office_with_sisters, changes: rows, () => {
    expect run_command(changed)
      == counts(flagged: 1, unexpressed: 3, disagreements: 0, households: 5)
    expect run_command(changed) == refusal(3, "can't save new: it already exists")
  })
}

test "moves that cancel out aren't a change, but a recalculation is" with scenarios {
  rows = "move,C200,P103\nmove,C100,P103\nrecalculate,C700\n"
  in_office(office_with_sisters, changes: rows, () => {
    expect run_command(changed)
      == counts(flagged: 0, unexpressed: 0, disagreements: 0, households: 1)
  })
}

// Options and wrong input

// The simulated clock says 09:00 UTC on 1 March 2027, when it's still February ten hours west.
test "with no date, ages are counted on the office's own day" with scenarios {
  (time_zone, today, flagged) = each(("UTC", "2027-03-01", 0), ("HST10", "2027-02-28", 1))
  in_example_office(["TZ={time_zone}"], () => {
    write_file("changes.csv", "open,C9,P9,Teyu,Bo,M,2009-03-01")
    expect run_command(
      "write old.dat --first-run --ties ties.csv --changes changes.csv --out new"
    ).exit_code == 0

    text = text_of("new/report.txt")
    expect text.starts_with("Household records of {today},")
    expect text.contains("\nChildren flagged: {flagged}\n")
  })
}

test "an option that's given twice is refused, so that no file is passed over" with scenarios {
  (option, value) =
    each(("--ties", "more.csv"), ("--changes", "more.csv"), ("--date", "2040-01-01"))
  in_example_office(() => {
    write_file("more.csv", "")
    expect run_command("{changed} {option} {value}")
      == refusal(2, "{option} was given twice (see --help)")
    expect is_nothing_saved()
  })
}

test "bad input is refused, and nothing is written" with scenarios {
  in_example_office(() => {
    write_file("changes.csv", "move,C200,P101")
    expect run_command(changed) == refusal(
      1,
      "the changes file: the main applicant has left C100. Name another, with applicant,PERSON",
    )
    write_file("ties.csv", "\nP101,parent,P101")
    expect run_command(unchanged)
      == refusal(1, "the ties file, line 2: P101 can't be their own parent")
    write_file("old.dat", "")
    expect run_command(unchanged) == refusal(1, "the records file, line 1: the trailer is missing")
    expect run_command("ties old.dat")
      == refusal(1, "the records file, line 1: the trailer is missing")
    expect run_command("write old.dat --first-run --out new").exit_code == 2
    expect run_command("{unchanged} --changes x") == refusal(2, "\"x\": no such file or folder")
    expect is_nothing_saved()
  })
}

test "a spreadsheet's error is refused, and not taken for a comment" with scenarios {
  (more_ties, changes, mistake) = each(
    ("#N/A,guardian,P103\n", "", "the ties file, line 4: \"#N/A\""),
    ("", "\"#REF!\",C200,P103\n", "the changes file, line 1: \"#REF!\""),
  )
  in_office(office_of_five, more_ties, changes, () => {
    expect run_command(changed)
      == refusal(1, "{mistake} is a spreadsheet's error. Put in what the cell should hold")
    expect is_nothing_saved()
  })
}

test "the label ~unknown is refused, so that strangers aren't made siblings" with scenarios {
  (more_ties, changes, label) = each(
    ("~unknown,parent,P201\n~unknown,parent,P203\n", "recalculate,C200\n", "~unknown"),
    ("~Unknown,parent,P203\n", "", "~Unknown"),
  )
  in_office(office_of_five, more_ties, changes, () => {
    expect run_command(changed) == refusal(
      1,
      "the ties file, line 4: \"{label}\" could be anyone. Use a label that fits only one person, "
        + "such as ~father of P203",
    )
    expect is_nothing_saved()
  })
}

// Newcomers

test "a wrong newcomer is refused for their first mistake" with scenarios {
  (row, why) = each(
    ("add,C9,P9,Ruan,Bo,M,2028-02-28\n", "there's no case C9"),
    ("add,C100,P9,Ruan,Bo,m,2020-02-28\n", "the sex isn't F, M or X"),
  )
  in_office(office_with_sisters, changes: row, () => {
    expect run_command(changed) == refusal(1, "the changes file, line 1: {why}")
  })
}

test "a newcomer who isn't born yet is refused" with scenarios {
  in_office(office_of_five, changes: "add,C100,P106,Darwan,Amal,F,2027-01-08\n", () => {
    expect run_command(changed) == refusal(
      1,
      "the changes file, line 1: the birth date 2027-01-08 is after this run's date, 2027-01-07",
    )
    expect is_nothing_saved()
  })
}

test "a spreadsheet's error isn't taken for a newcomer's name" with scenarios {
  in_office(office_of_eight, changes: "add,C100,P106,Darwan,#N/A,F,2026-12-01\n", () => {
    expect run_command(changed) == refusal(
      1,
      "the changes file, line 1: \"#N/A\" is a spreadsheet's error. Put in what the cell should hold",
    )
    expect is_nothing_saved()
  })
}

// Leaving, returning and the register

test "people leave, are remembered by the next run, and return in the one after" with scenarios {
  rows = "leave,died,2026-12-20,P101\napplicant,P102\nleave,departed,2027-01-07,P301,P302\n"
  in_office(office_of_eight, changes: rows, () => {
    expect run_command(changed)
      == counts(flagged: 0, unexpressed: 5, disagreements: 0, households: 2, movements: 3)
    yusuf = "P101,Darwan,Yusuf,M,1981-03-14,C100,died,2026-12-20\n"
    expect read_file("new/left.csv")
      == yusuf
        + "P301,Mulenzi,\"Agnes, \"\"Nana\"\"\",F,1996-04-17,C300,departed,2027-01-07\n"
        + "P302,Bakoyo,,F,2021-06-05,C300,departed,2027-01-07\n"

    expect run_command(next_run)
      == counts(flagged: 0, unexpressed: 3, disagreements: 0, households: 0)
    for name in ["households.dat", "left.csv"] {
      expect read_file_bytes("two/{name}") == read_file_bytes("new/{name}")
    }

    write_file("changes.csv", "return,C300,P301,P302\nadd,C200,P999,DARWAN,Yusuf,M,1981-03-14\n")
    third = "write two/households.dat --left two/left.csv --changes changes.csv --ties ties.csv "
      + "--date 2027-01-07 --out three"
    expect run_command(third)
      == counts(flagged: 0, unexpressed: 4, disagreements: 1, households: 2, movements: 2)
    expect read_file("three/left.csv") == yusuf
  })
}

test "an applicant who leaves others behind has to be replaced" with scenarios {
  in_office(office_of_eight, changes: "leave,withdrew,2026-12-20,P101\n", () => {
    expect run_command(changed) == refusal(
      1,
      "the changes file: the main applicant has left C100. Name another, with applicant,PERSON",
    )
    expect is_nothing_saved()
  })
}

test "a leave that's dated before the person's birth is refused" with scenarios {
  in_office(office_of_eight, changes: "leave,departed,2012-11-29,P103\n", () => {
    expect run_command(changed) == refusal(
      1,
      "the changes file, line 1: the date 2012-11-29 is before P103's birth date, 2012-11-30",
    )
    expect is_nothing_saved()
  })
}

test "the register is carried over, and ties may name those in it" with scenarios {
  in_example_office(() => {
    write_file("left.csv", bo_left(:withdrew))
    write_file("ties.csv", "{sample_ties}P9,spouse,P301\n")
    expect run_command(unchanged).exit_code == 1
    expect run_command(with_register(unchanged, "x")) == refusal(2, "\"x\": no such file or folder")
    expect run_command(with_register(unchanged, "left.csv")).exit_code == 0
    expect read_file("new/left.csv") == bo_left(:withdrew)
    expect read_file_bytes("new/households.dat") == sample_file
  })
}

test "a run has to be given the register or told that there's none, and not both" with scenarios {
  options = each("", "--left new/left.csv --first-run")
  in_office(office_with_sisters, changes: "leave,died,2026-01-01,P203\n", () => {
    expect run_command(changed).exit_code == 0
    expect run_command("write new/households.dat --ties ties.csv --out two {options}")
      == refusal(2, "give either --left FILE or, if nobody left earlier, --first-run (see --help)")
    expect is_nothing_saved("two")
  })
}

test "a wrong register, or a newcomer that doesn't go with it, is refused" with scenarios {
  (left, changes, why) = each(
    (
      "P401,Ruan,Bo,M,1975-08-23,C400,withdrew,2026-12-20\n",
      "add,C200,P401,Teyu,Ana,F,1999-02-03\n",
      "the changes file, line 1: P401 has left. To bring them back, use return,CASE,P401",
    ),
    (
      "P203,Mulenzi,Patrice,M,1990-12-01,C200,departed,2026-12-20\n",
      "",
      "the register file, line 1: P203 is on file, in C200. "
        + "Use the left.csv that was saved with these records",
    ),
  )
  in_office(office_of_eight, changes: changes, () => {
    write_file("left.csv", left)
    expect run_command(with_register(changed, "left.csv")) == refusal(1, why)
    expect is_nothing_saved()
  })
}

test "a stranger can't be given the case that someone in the register may return to"
    with scenarios {
  row = each("open,C400,P601,Ruan,Bo,M,1990-01-31\n", "split,C400,P703\n")
  in_office(office_with_sisters, changes: row, () => {
    write_file("left.csv", "P401,Quinal,Ramon,M,1975-08-23,C400,departed,2026-12-20\n")
    expect run_command(with_register(changed, "left.csv")) == refusal(
      1,
      "the changes file, line 1: case number C400 is taken, as P401 in the register left that case",
    )
    expect is_nothing_saved()
  })
}

// Corrections

test "details are corrected, and the next run has nothing to say of it" with scenarios {
  rows = "correct,P203,born,2020-12-01\ncorrect,P102,surname,Keshmiri\n"
  in_office(office_with_slips, changes: rows, () => {
    expect run_command(changed)
      == counts(flagged: 1, unexpressed: 1, disagreements: 1, households: 2, corrections: 2)
    expect text_of("new/households.dat")
      == text_of("old.dat").replace("Keshmi  ", "Keshmiri").replace("M19201201OR", "M20201201OR")
    expect text_of("new/report.txt").ends_with(
      "Households changed: 2\n  C100 was corrected\n  C200 was corrected\n\n"
        + "People who left or returned: 0\n\nDetails corrected: 2\n"
        + "  P203: born was \"1920-12-01\", now \"2020-12-01\"\n"
        + "  P102: surname was \"Keshmi\", now \"Keshmiri\"\n"
    )

    expect run_command(next_run)
      == counts(flagged: 1, unexpressed: 1, disagreements: 1, households: 0)
    expect text_of("two/households.dat") == text_of("new/households.dat")
  })
}

test "corrections go with other changes, and may cancel out" with scenarios {
  rows = "correct,P103,sex,F\napplicant,P102\ncorrect,P201,given,Rosa\ncorrect,P201,given,Rose\n"
    + "correct,P302,given,\n"
  in_office(office_with_slips, changes: rows, () => {
    expect run_command(changed)
      == counts(flagged: 0, unexpressed: 1, disagreements: 2, households: 2, corrections: 4)
  })
}

test "the register has a corrected name, and a newcomer is matched against it" with scenarios {
  rows = "correct,P105,surname,Oreshi\nleave,departed,2026-12-20,P105\n"
  in_office(office_with_slips, changes: rows, () => {
    expect run_command(changed) == counts(
      flagged: 0,
      unexpressed: 2,
      disagreements: 2,
      households: 1,
      movements: 1,
      corrections: 1,
    )
    expect text_of("new/left.csv") == "P105,Oreshi,Maryam,F,1957-01-01,C100,departed,2026-12-20\n"

    write_file("changes.csv", "open,C900,P901,Oreshi,Maryam,F,1957-01-01\n")
    expect run_command("{next_run} --changes changes.csv")
      == counts(flagged: 0, unexpressed: 2, disagreements: 3, households: 1)
  })
}

test "a wrong correction is refused, and nothing is written" with scenarios {
  (row, why) = each(
    ("P103,birthday,2012-11-03", "\"birthday\" isn't surname, given, sex or born"),
    ("P103,born,2027-01-08", "the birth date 2027-01-08 is after this run's date, 2027-01-07"),
    (
      "P301,sex,M",
      "\"M\" can't be P301's sex while C300 has them as P302's mother. "
        + "To write its links again from the ties, add recalculate,C300",
    ),
  )
  in_office(office_with_slips, changes: "correct,{row}\n", () => {
    expect run_command(changed) == refusal(1, "the changes file, line 1: {why}")
    expect is_nothing_saved()
  })
}

test "a mother's sex can be corrected only if her household is recalculated" with scenarios {
  in_office(office_with_sisters, changes: "correct,P301,sex,M\n", () => {
    expect run_command(changed) == refusal(
      1,
      "the changes file, line 1: \"M\" can't be P301's sex while C300 has them as P302's mother. "
        + "To write its links again from the ties, add recalculate,C300",
    )

    write_file("changes.csv", "correct,P301,sex,M\nrecalculate,C300\n")
    expect run_command(changed)
      == counts(flagged: 0, unexpressed: 0, disagreements: 2, households: 1, corrections: 1)
  })
}

// Children who are flagged

test "a child whose guardian dies is flagged, and an applicant who returns still is one"
    with scenarios {
  rows = "leave,died,2026-12-20,P105,P201\nreturn,C200,P201\n"
  in_office(office_of_eight, more_ties: "P105,guardian,P103\n", changes: rows, () => {
    expect run_command(changed)
      == counts(flagged: 1, unexpressed: 3, disagreements: 0, households: 1, movements: 3)
  })
}

test "a child who departs alone is flagged, by that run only" with scenarios {
  rows = ["P103", "P302", "P301"].map(id => "leave,departed,2027-01-02,{id}\n").join("")
  in_office(office_with_sisters, changes: rows, () => {
    expect run_command(changed)
      == counts(flagged: 1, unexpressed: 3, disagreements: 0, households: 2, movements: 3)
    expect saved_section("Children flagged") == [
      "C100: Samir Darwan (P103), born 2012-11-30, departed on 2027-01-02 without an adult guardian",
    ]
    expect run_command(next_run)
      == counts(flagged: 0, unexpressed: 2, disagreements: 0, households: 0)
  })
}

test "a child who withdraws on another day than her mother is flagged, but not one who dies"
    with scenarios {
  rows = "leave,died,2026-12-20,P103\nleave,withdrew,2026-12-20,P301\n"
    + "leave,withdrew,2027-01-02,P302\n"
  in_office(office_with_sisters, changes: rows, () => {
    expect run_command(changed)
      == counts(flagged: 1, unexpressed: 3, disagreements: 0, households: 2, movements: 3)
    expect saved_section("Children flagged") == [
      "C300: Ines Bakoyo (P302), born 2021-06-05, withdrew on 2027-01-02 without an adult guardian",
    ]
  })
}

// Disagreements to check

test "a tie that makes a child a guardian is questioned, and not refused" with scenarios {
  more_ties = "P103,guardian,P203\nP302,guardian,~aunt of P302\n"
  in_office(office_with_sisters, more_ties, () => {
    expect run_command(unchanged)
      == counts(flagged: 0, unexpressed: 2, disagreements: 2, households: 0)
    expect saved_section("Disagreements") == [
      "C100: Samir Darwan (P103), born 2012-11-30, is a child but is guardian of "
        + "Patrice Mulenzi (P203). Check the tie",
      "C300: Ines Bakoyo (P302), born 2021-06-05, is a child but is guardian of "
        + "~aunt of P302. Check the tie",
    ]
  })
}

test "a sister who becomes OR is pointed out, by the run that writes her so" with scenarios {
  in_office(office_with_sisters, changes: "applicant,P702\n", () => {
    expect run_command(changed)
      == counts(flagged: 0, unexpressed: 1, disagreements: 1, households: 1)
    expect saved_section("Households") == ["C700 was rewritten: P702 PA, P701 SB, P703 OR"]
    expect saved_section("Disagreements") == [
      "C700: Cia Aro (P703) is written as OR, but has a sibling in common with P702. "
        + "Add a sibling tie if they're siblings",
    ]
    expect run_command(next_run)
      == counts(flagged: 0, unexpressed: 1, disagreements: 0, households: 0)
  })
}

test "a newcomer who would be 100 or older is pointed out" with scenarios {
  rows = "add,C200,P106,Darwan,Amal,F,0026-12-01\nopen,C300,P301,Oresh,Maryam,F,1927-01-07\n"
  in_office(office_of_five, changes: rows, () => {
    expect run_command(changed)
      == counts(flagged: 0, unexpressed: 0, disagreements: 2, households: 2)
    expect saved_section("Disagreements") == [
      "C200: Amal Darwan (P106), born 0026-12-01, would be 100 or older. Check the birth date",
      "C300: Maryam Oresh (P301), born 1927-01-07, would be 100 or older. Check the birth date",
    ]
  })
}

test "an unlikely birth date on file is pointed out and kept, and namesakes on file aren't listed"
    with scenarios {
  lines = office_of_five.lines + [
    "HC300      03",
    "P01P301      Ruan                      Bo                        M19000101PA0000",
    "P02P302      Ruan                      Ana                       F20621201NR0000",
    "P03P303      Mulenzi                   Patrice                   M19901201NR0000",
  ]
  in_office(Office { ..office_of_five, lines }, () => {
    expect run_command(changed)
      == counts(flagged: 1, unexpressed: 0, disagreements: 2, households: 0)
    expect saved_section("Disagreements") == [
      "C300: Bo Ruan (P301), born 1900-01-01, would be 100 or older. Check the birth date",
      "C300: Ana Ruan (P302), born 2062-12-01, wouldn't be born yet. Check the birth date",
    ]
    expect read_file("new/households.dat") == records_file(lines)
  })
}

test "a newcomer who may have been entered twice is pointed out, and not merged" with scenarios {
  rows = "add,C200,P999,DAR WAN,samir,X,2012-11-30\nopen,C300,P301,Ruan,Bo,M,1990-01-31\n"
    + "add,C300,P302,Ruan,Bo,M,1990-01-31\nadd,C300,P303,Ruan,Bo,M,1990-01-31\n"
  in_office(office_of_five, changes: rows, () => {
    expect run_command(changed)
      == counts(flagged: 1, unexpressed: 0, disagreements: 3, households: 2)
    expect saved_section("Disagreements") == [
      "C200: samir DAR WAN (P999) has the same name and birth date as Samir Darwan (P103) in C100",
      "C300: Bo Ruan (P302) has the same name and birth date as Bo Ruan (P301) in C300",
      "C300: Bo Ruan (P303) has the same name and birth date as Bo Ruan (P301) in C300",
    ]

    expect saved_households() == [
      "P101 PA 0 0, P102 SP 0 0, P103 CH 2 1",
      "P201 PA 0 0, P203 NR 0 0, P999 NR 0 0",
      "P301 PA 0 0, P302 NR 0 0, P303 NR 0 0",
    ]
  })
}

test "what only comes close to a slip is neither refused nor listed" with scenarios {
  more_ties = "P102,parent,P106\n~unknown father of P203,parent,P203\n"
    + "#N/A means that a lookup failed\n#P201,guardian,P103\n"
  rows = "add,C100,P106,Darwan,Amal,F,2027-01-07\nopen,C300,P301,Oresh,Maryam,F,1927-01-08\n"
    + "open,C400,P401,Darwan,Samir,M,2012-11-29\n"
  in_office(office_of_five, more_ties, changes: rows, () => {
    expect run_command(changed)
      == counts(flagged: 1, unexpressed: 1, disagreements: 0, households: 3)
  })
}

// Saving

test "records that the old reader reads differently aren't written" with scenarios {
  households = OldFormat.read(sample_file)
  OldFormat.read.answer_next(households)
  OldFormat.read.answer_next(households.reversed())
  in_example_office(() => {
    expect run_command(unchanged).exit_code == 4
    expect is_nothing_saved()
  })
}

test "an earlier run's folder is never replaced" with scenarios {
  in_example_office(() => {
    expect run_command(unchanged).exit_code == 0
    expect run_command(changed) == refusal(3, "can't save new: it already exists")
    expect read_file_bytes("new/households.dat") == sample_file
  })
}

test "whatever fails, there are all three files or none" with scenarios {
  in_example_office(() => check_all_or_nothing(changed))
}

test "a kill leaves no records without a report and a register, even in the unfinished folder"
    with Fs, Disk, FileInfo, FileControl = system.FakeDisk.new(), Process = unix.FakeProcess.new() {
  done = run_on_sample(sample_ties, sample_changes, bo_left(:withdrew))
  Disk.snapshot_at = each(0..30)
  save("new", done.after, done.new_register, Report(done, sample_day))
  expect Disk.changes_tried < 30

  files = Disk.at_snapshot().files
  for path, _ in files {
    folder = path.strip_suffix("households.dat") else continue
    expect files.get("{folder}report.txt") == sample_report.bytes
    expect files.get("{folder}left.csv") == bo_left(:withdrew).bytes
  }
}

test "two runs into one folder never mix their files" with scenarios {
  in_example_office(() => check_concurrent(changed, unchanged, busy: ["in progress"]))
}

test "a run that saved its records succeeds, even if nobody reads its summary" with scenarios {
  in_example_office(() => {
    process = scenarios.start_command(changed)
    process.close_output()
    expect process.wait_for_exit(1m) == 0
    expect process.stderr().starts_with("households: saved new, but couldn't print the summary: ")
    expect read_file("new/report.txt") == sample_report
  })
}
