// Finds what suggests a slip of the keyboard. Any of it may be right, so it's only reported.
import time { Date }
import ./children { as_number }
import ./records { Person }

// They would be 100 or older, or not born yet.
pub spec fn has_unlikely_birth_date(person: Person, today: Date) -> Bool {
  not (0 <= as_number(today) - as_number(person.born) < 100_00_00)
}
