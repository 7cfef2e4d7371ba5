// Finds what suggests a slip of the keyboard. Any of it may be right, so it's only reported.
import time { Date }
import ./children { as_number }
import ./records { Person }
import ./spelling

const unlikely_age = 100

pub table Unlikely | words: Str {
  too_old          | "would be {unlikely_age} or older"
  unborn           | "wouldn't be born yet"
}

// They would be 100 or older, or not born yet.
pub spec fn has_unlikely_birth_date(person: Person, today: Date) -> Bool {
  not (0 <= as_number(today) - as_number(person.born) < 100_00_00)
}

pub fn unlikely_birth_date(person: Person, today: Date) -> Unlikely? {
  claim (result is not none) == has_unlikely_birth_date(person, today)

  if person.born > today { return :unborn }
  if children.is_under(unlikely_age, person, today) { none } else { :too_old }
}

spec fn are_namesakes(a: Person, b: Person) -> Bool {
  a.born == b.born
    and spelling.key(a.surname) == spelling.key(b.surname)
    and spelling.key(a.given) == spelling.key(b.given)
}

pub spec fn first_namesake(person: Person, earlier: [Person]) -> Person? {
  earlier.first_where(other => are_namesakes(person, other))
}
