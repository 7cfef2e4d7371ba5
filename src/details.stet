// The details of a person that can be corrected, and the corrections that a run has made.
import ./records { BirthDate, Household, Line, Name, Person, Sex }

pub type Field = surname | given | sex | born
pub type Detail = surname(Name) | given(Name) | sex(Sex) | born(BirthDate)

pub fn Detail.field(self) -> Field {
  match self {
    :surname(_) => :surname
    :given(_) => :given
    :sex(_) => :sex
    :born(_) => :born
  }
}

// The value, as it's typed in a CSV file.
pub fn Detail.cell(self) -> Text {
  match self {
    :surname(name) | :given(name) => name
    :sex(sex) => sex.letter
    :born(born) => "{born}"
  }
}

pub fn Field.of(self, person: Person) -> Detail {
  match self {
    :surname => :surname(person.surname)
    :given => :given(person.given)
    :sex => :sex(person.sex)
    :born => :born(person.born)
  }
}

pub fn Detail.given_to(self, person: Person) -> Person {
  claim result.id == person.id
  claim every field: Field {
    field.of(result) == if field == @field() { self } else { field.of(person) }
  }

  match self {
    :surname(surname) => Person { ..person, surname }
    :given(given) => Person { ..person, given }
    :sex(sex) => Person { ..person, sex }
    :born(born) => Person { ..person, born }
  }
}

// What the `correct` row on this line did. `before` is its person as they were just then.
pub data Correction { line: Int, before: Person, detail: Detail }

// The last value that each of someone's details was given, if any.
type Latest {
  surname: Name? = none,
  given: Name? = none,
  sex: Sex? = none,
  born: BirthDate? = none,
}

pub type Corrections { pub readonly rows: List<Correction>, latest: Map<Text, Latest> }

pub fn Corrections.new() -> Corrections {
  claim result.rows.size == 0
  claim every person: Person { result.person(person) == person }

  Corrections { rows: [], latest: Map() }
}

pub fn Corrections.add(edit self, correction: Correction) {
  claim @rows == old @rows + [correction]
  claim every person: Person {
    earlier = (old self).person(person)
    @person(person)
      == if person.id == correction.before.id {
        correction.detail.given_to(earlier)
      } else {
        earlier
      }
  }

  edit latest = @latest.get_or_insert(correction.before.id, Latest {})
  match correction.detail {
    :surname(surname) => latest.surname = surname
    :given(given) => latest.given = given
    :sex(sex) => latest.sex = sex
    :born(born) => latest.born = born
  }

  @rows.push(correction)
}

// Returns someone as they are after all the corrections.
pub fn Corrections.person(self, person: Person) -> Person {
  latest = @latest.get(person.id) else return person
  Person {
    id: person.id,
    surname: latest.surname else person.surname,
    given: latest.given else person.given,
    sex: latest.sex else person.sex,
    born: latest.born else person.born,
  }
}

pub fn Corrections.people(self, take people: List<Person>) -> List<Person> {
  claim result == (old people).map(person => @person(person))

  for edit person in people { person = @person(person) }
  people
}

// Returns a record with its people corrected, and its order, codes and links as they were.
pub fn Corrections.record(self, record: Household) -> Household {
  lines = record.lines.map(line => Line { ..line, person: @person(line.person) })
  Household { case_number: record.case_number, lines }
}
