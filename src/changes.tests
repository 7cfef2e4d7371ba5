import ./samples { date }

fn parsed(line: Str) -> Change { parse(rows.parse(line)[0]) }

test "each change" {
  expect parsed("split,C2,P1") == :split("C2", "P1", [])
  expect parsed("split,C2,P1,P2,P3") == :split("C2", "P1", ["P2", "P3"])
  expect parsed("move,C2,P1,P2") == :move("C2", ["P1", "P2"])
  expect parsed("reunite,C1,C2") == :reunite("C1", "C2")
  expect parsed("applicant,P1") == :applicant("P1")
  expect parsed("recalculate,C1") == :recalculate("C1")
  expect parsed("leave,died,2026-12-20,P1,P2") == :leave(:died, date("2026-12-20"), ["P1", "P2"])
  expect parsed("return,C1,P1,P2") == :come_back("C1", "P1", ["P2"])

  expect parsed("correct,P1,surname,Teyú") == :correct("P1", :surname("Teyú"))
  expect parsed("correct,P1,given, Zoe\u{301} ,,") == :correct("P1", :given("Zoé"))
  expect parsed("correct,P1,given{each("", ",", ",\u{a0},")}") == :correct("P1", :given(""))
  expect parsed("correct,P1,sex,X") == :correct("P1", :sex(:other))
  expect parsed("correct,P1,born,2026-12-31") == :correct("P1", :born(date("2026-12-31")))

  baby = Person { id: "P9", surname: "Teyú", given: "", sex: :other, born: date("2026-12-31") }
  expect parsed("open,C1,P9,Teyú,,X,2026-12-31") == :open("C1", baby)
  expect parsed("add,C1,P9,Teyú,,X,2026-12-31") == :add("C1", baby)
}

test "a name is the same, however its accents are encoded and whatever space follows it" {
  given = each("Zoe\u{301}", "Zoé\u{a0}")
  expect parsed("add,C1,P9,Teyu,{given},F,2020-01-01") == parsed("add,C1,P9,Teyu,Zoé,F,2020-01-01")
}

test "what the format can't hold is refused, and never cut to fit" {
  line = each(
    "merge,C1,C2",
    "split,C2",
    "move,C2",
    "move,C2,,P1",
    "applicant,P1,P2",
    "applicant,p1",
    "applicant,P1234567890",
    "add,C1,P9,,Ann,F,2020-01-01",
    "add,C1,P9,\u{a0},Ann,F,2020-01-01",
    "add,C1,P9,Nguyễn,An,F,2020-01-01",
    "add,C1,P9,Teyu,abcdefghijklmnopqrstuvwxyza,F,2020-01-01",
    "add,C1,P9,Teyu,Ann,f,2020-01-01",
    "add,C1,P9,Teyu,Ann,F,2021-02-29",
    "add,C1,P9,Teyu,Ann,F,0000-01-01",
  )
  expect parsed(line) fails rows.Mistake { line: 1, .. }
}

test "a newcomer's name is refused if the whole of it is a spreadsheet's error" {
  verb = each("add", "open")
  word = each("#N/A", "#REF!", "#VALUE!", "#NAME?", "#DIV/0!", "#NUM!", "#NULL!")
  names = each("{word},Amal", "Darwan,{word}", "Darwan,\" {word}\u{a0}\"")
  expect parsed("{verb},C1,P9,{names},F,2020-01-01") fails rows.Mistake { line: 1, message }
    and message.starts_with("\"{word}\" is a spreadsheet's error")
  expect parsed("{verb},C1,P9,{word} Darwan,{word.lower_ascii()},F,2020-01-01") succeeds
}

test "a newcomer is refused for their identifier, then their surname, sex, birth date and given names" {
  (details, why) = each(
    ("p9,,#N/A,f,2021-02-29", "\"p9\" isn't 1 to 10 capitals, digits or hyphens"),
    ("P9,,#N/A,f,2021-02-29", "someone with one name has it as their surname"),
    ("P9,Teyu,#N/A,f,2021-02-29", "the sex isn't F, M or X"),
    ("P9,Teyu,#N/A,F,2021-02-29", "the birth date isn't a date like 2019-03-27"),
    ("P9,Teyu,Nguyễn,F,2021-02-28", "\"Nguyễn\" doesn't fit in 26 Latin-1 characters"),
  )
  expect parsed("{each("add", "open")},C1,{details}") fails rows.Mistake { line: 1, message }
    and message == why
}
