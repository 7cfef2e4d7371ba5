// The new writer of household files.
import ./records { Household, Line, identifier_width, max_households, name_width }

const width = 80

pub fn encode(households: [Household]) -> List<u8> {
  require households.size <= max_households

  var file = List<u8>()
  for household in households {
    size = household.lines.size
    add_line(edit file, "H{household.case_number.pad_end(identifier_width)}{size.zero_pad(2)}")
    for at, line in household.lines { add_line(edit file, person_line(at + 1, line)) }
  }

  people = households.sum(household => household.lines.size)
  add_line(edit file, "T{households.size.zero_pad(7)}{people.zero_pad(9)}")
  file
}

fn person_line(number: Int, line: Line) -> Text {
  person = line.person
  born = person.born

  var text = "P{number.zero_pad(2)}{person.id.pad_end(identifier_width)}"
  text += "{person.surname.pad_end(name_width)}{person.given.pad_end(name_width)}"
  text += "{person.sex.letter}{born.year.zero_pad(4)}{born.month.zero_pad(2)}{born.day.zero_pad(2)}"
  text += line.relationship.code
  text += "{(line.mother else 0).zero_pad(2)}{(line.father else 0).zero_pad(2)}"
  text
}

// In Latin-1, a character's byte is its code point.
fn add_line(edit file: List<u8>, text: Str) {
  for char in text.pad_end(width).chars {
    file.push(u8.of(Int(char)) else panic("names and identifiers are Latin-1"))
  }

  file.extend("\r\n")
}
