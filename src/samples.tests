// What the other tests share.
import time
import ./records { Person, PersonId, Sex }

pub const sample_file: [u8] = embed "../examples/households.dat"

pub fn date(text: Str) -> time.Date { time.Date.read(text) else panic("{text} isn't a date") }

// Everyone made here has the same surname, which must never make them relatives.
pub fn person(id: PersonId, sex: Sex = :female, born: Str = "1980-01-01") -> Person {
  Person { id, surname: "Same", given: "", sex, born: date(born) }
}
