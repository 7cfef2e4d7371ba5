// Finds what suggests a slip of the keyboard. Any of it may be right, so it's only reported.
import time { Date }
import ./children { as_number }
import ./records { Person, PersonId }
import ./spelling

const unlikely_age = 100

pub table Unlikely | words: Str {
  too_old          | "would be {unlikely_age} or older"
  unborn           | "wouldn't be born yet"
}

// They would be 100 or older, or not born yet.
pub spec fn has_unlikely_birth_date(person: Person, today: Date) -> Bool {
  not (0 <= as_number(today) - as_number(person.born) < 100_00_00)
}

pub fn unlikely_birth_date(person: Person, today: Date) -> Unlikely? {
  claim (result is not none) == has_unlikely_birth_date(person, today)

  if person.born > today { return :unborn }
  if children.is_under(unlikely_age, person, today) { none } else { :too_old }
}

spec fn are_namesakes(a: Person, b: Person) -> Bool {
  a.born == b.born and are_alike(a.surname, b.surname) and are_alike(a.given, b.given)
}

spec fn are_alike(a: Text, b: Text) -> Bool {
  spelling.key(a) returns _ and spelling.key(b) returns _ and spelling.key(a) == spelling.key(b)
}

spec fn first_namesake(person: Person, earlier: [Person]) -> Person? {
  earlier.first_where(other => are_namesakes(person, other))
}

pub data Match { newcomer: PersonId, first: PersonId }

// Each newcomer who has a namesake on file or among the earlier newcomers, with the first of those.
pub spec fn matches_among(on_file: [Person], newcomers: [Person]) -> [Match] {
  last = newcomers.last() else return []
  earlier = newcomers[..newcomers.size - 1]
  first = first_namesake(last, on_file + earlier) else return matches_among(on_file, earlier)
  matches_among(on_file, earlier) + [Match { newcomer: last.id, first: first.id }]
}

// Namesakes have the same key.
fn key(person: Person) -> (Text, Text, Date) {
  (spelling.key(person.surname), spelling.key(person.given), person.born)
}

pub fn find_matches(on_file: [Person], newcomers: [Person]) -> List<Match> {
  claim result == matches_among(on_file, newcomers)

  // A key is slow to make, and most people on file have no newcomer's birth date.
  birth_dates = Set.of(newcomers.map(newcomer => newcomer.born))
  var firsts = Map<(Text, Text, Date), Person>()
  for at, person in on_file {
    invariant every newcomer in newcomers {
      if key(newcomer) returns sought {
        firsts.get(sought) == first_namesake(newcomer, on_file[..at])
      }
    }

    if birth_dates.has(person.born) { _ = firsts.get_or_insert(key(person), person) }
  }

  var found = List<Match>()
  for at, person in newcomers {
    invariant found == matches_among(on_file, newcomers[..at])
    invariant every newcomer in newcomers {
      if key(newcomer) returns sought {
        firsts.get(sought) == first_namesake(newcomer, on_file + newcomers[..at])
      }
    }

    own_key = key(person)
    match firsts.get(own_key) {
      some(first) => found.push(Match { newcomer: person.id, first: first.id })
      none => firsts[own_key] = person
    }
  }

  found
}
