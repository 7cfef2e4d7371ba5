import ./old_format { OldFormat }
import ./records { BirthDate, LineNumber, Name, Person, Relationship, Sex }
import ./samples { person, sample_file }

test "the invented families are written as the old writer wrote them" {
  expect encode(OldFormat.read(sample_file)) == sample_file
}

data Drawn {
  letters: List<u8>,
  sex: Sex,
  born: BirthDate,
  relationship: Relationship,
  mother: LineNumber?,
  father: LineNumber?,
}

fn name_from(letters: [u8]) -> Name {
  var name = ""
  for letter in letters.first_items(name_width) {
    if letter is 0x20..=0x7e | 0xa0..=0xff { name.push_char(Char(letter)) }
  }

  name.trim_end()
}

fn Drawn.line(self) -> Line {
  surname = name_from(@letters)
  given = name_from(@letters.reversed())
  drawn = Person { id: "P-{@letters.size}", surname, given, sex: @sex, born: @born }
  Line { person: drawn, relationship: @relationship, mother: @mother, father: @father }
}

test "both writers give the same bytes" (drawn: List<(Drawn, List<Drawn>)>) {
  var households = List<Household>()
  for at, (first, rest) in drawn {
    lines = [first.line()] + rest.first_items(98).map(other => other.line())
    households.push(Household { case_number: "C{at}", lines })
  }

  expect encode(households) == OldFormat.write(households)
}

test "both writers agree when every field is full" {
  full = Person { ..person("0123456789"), surname: "ÿ".repeat(26), given: " é".repeat(13) }
  line = Line { person: full, relationship: each(Relationship.all), mother: 99, father: 98 }
  households = [Household { case_number: "ABCDEFGHIJ", lines: List.filled(99, line) }]
  expect encode(households) == OldFormat.write(households)
}
