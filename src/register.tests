import ./old_format { OldFormat }
import ./records { BirthDate, Name, Sex }
import ./samples { date, sample_file }

const ramon = "P401,Quiñal,Ramón,M,1975-08-23,C400,died,2026-12-20"

test "a row has the person, the case that they left, why and when" {
  leaver = Leaver {
    person: Person {
      id: "P401",
      surname: "Quiñal",
      given: "Ramón",
      sex: :male,
      born: date("1975-08-23"),
    },
    departure: Departure { case_number: "C400", reason: :died, date: date("2026-12-20") },
  }

  expect encode([leaver]) == "{ramon}\n"
  file = each(ramon, "\u{feff}# A note\r\n\r\n{ramon},,\r\n", ramon.replace(",", " ,"))
  expect Register(file, []).leavers == [leaver]
}

test "an empty register is an empty file" {
  expect encode([]) == ""
  expect Register("", []).leavers.is_empty()
}

test "a malformed row is refused with its line and its cell" {
  (good, bad, why) = each(
    ("P401", "p401", "\"p401\" isn't 1 to 10"),
    ("P401", "#REF!", "\"#REF!\" is a spreadsheet's error"),
    ("Quiñal", " ", "\"P401\" has no surname"),
    ("Quiñal", "Nguyễn", "\"Nguyễn\" doesn't fit"),
    ("Ramón", "abcdefghijklmnopqrstuvwxyza", "\"abcdefghijklmnopqrstuvwxyza\" doesn't fit"),
    (",M,", ",m,", "\"m\" isn't F, M or X"),
    ("1975", "0000", "\"0000-08-23\" isn't a birth date"),
    ("C400", "C 4", "\"C 4\" isn't 1 to 10"),
    ("died", "Died", "\"Died\" isn't died, departed or withdrew"),
    ("12-20", "02-30", "\"2026-02-30\" isn't a date"),
    (",2026-12-20", "", "\"P401\" has no DATE cell"),
    ("12-20", "12-20,,P402", "\"P402\" is an extra cell"),
  )
  expect Register("\n{ramon.replace(good, bad)}", []) fails Mistake { line: 2, message }
    and message.starts_with(why)
}

test "a row with several wrong cells is refused for the first" {
  wrong = ["p401", "Nguyễn", "Ngô Đình", "m", "0000-08-23", "C 4", "Died", "2026-02-30"]
  first = each(0..8)
  row = ramon.split(',').list()[..first] + wrong[first..]
  expect Register(row.join(","), []) fails Mistake { line: 1, message }
    and message.starts_with("\"{wrong[first]}\" ")
}

test "a stray quote in the register is refused with its line and its cell" {
  given = each("\"Ramón", "Ra\"món", "\"Ra\"món")
  expect Register(ramon.replace("Ramón", given), []) fails Mistake { line: 1, message }
    and message.ends_with(", in cell 3")
}

test "a register is refused if it has someone twice, or someone who is in the records" {
  expect Register("{ramon}\n\n{ramon.replace("Ramón", "Bo")}", []) fails Mistake {
    line: 3,
    message: "P401 is already on line 1",
  }

  expect Register("\n{ramon}", OldFormat.read(sample_file)) fails Mistake { line: 2, message }
    and message.starts_with("P401 is on file, in C400.")
}

type Piece = Int where 0 <= it < 9
type Pieces = List<Piece> where it.size <= 6

// The old reader takes all of these in a name, and a space anywhere but at its end.
fn name_from(pieces: Pieces) -> Name {
  name = pieces.map(at => [" ", "\u{a0}", "\u{ad}", ",", "\"", "#N/A", "=", "µ", "é"][at]).join("")
  copy name.trim_end()
}

test "anyone whom the records can hold is read back as they were written" (
  drawn: List<(Pieces, Pieces, Sex, BirthDate, Reason, Date)>,
) {
  var leavers = List<Leaver>()
  for at, (surname, given, sex, born, why, day) in drawn {
    if name_from(surname).is_empty() { continue }  // The old reader refuses that.
    leavers.push(Leaver {
      person: Person {
        id: "-{at}",
        surname: name_from(surname),
        given: name_from(given),
        sex,
        born,
      },
      departure: Departure { case_number: "007", reason: why, date: day },
    })
  }

  expect Register(encode(leavers), []).leavers == leavers
}
