// The family ties that a caseworker has recorded, and the file that holds them.
import ./kinship { says }
import ./rows { Row }
import ./spelling

pub type Kind = parent | guardian | spouse | sibling

// `who` is the parent, guardian, spouse or sibling of `of`. Each is a person's identifier, or a
// label that begins with ~ for someone who is neither on file nor in the register.
pub data Tie { who: Text, kind: Kind, of: Text }

pub fn Kind.is_mutual(self) -> Bool { self is :spouse | :sibling }

// No identifier begins with ~.
pub fn is_label(name: Str) -> Bool { name.starts_with("~") }

fn is_valid_label(name: Str) -> Bool {
  is_label(name) and name.size > 1 and not name.chars.any(char => char.is_unsafe_to_print())
}

// Refuses labels that may be one person or several. Either guess could give someone a wrong code.
fn refuse_unclear_labels(listed: [Row]) {
  var first_uses = Map<Text, (Text, Int)>()
  for row in listed {
    for label in row.cells.filter(cell => is_label(cell)) {
      key = spelling.key(label)
      if key == "~unknown" {
        fail row.mistake(
          "\"{label}\" could be anyone. Use a label that fits only one person, such as ~father of P203"
        )
      }

      (first, line) = first_uses.get_or_insert(key, (label, row.line))
      if label == first { continue }
      fail row.mistake(
        "\"{label}\" differs from \"{first}\" on line {line} only in capitals, spaces or hidden "
          + "characters. Copy that label if it's the same person, or else use another"
      )
    }
  }
}

spec fn spells(row: Row, tie: Tie) -> Bool {
  row.cells is [who, word, of] and who == tie.who and word == tie.kind.name and of == tie.of
}

// Whether these ties have all that this file's rows say, and nothing else.
pub spec fn are_ties_in(text: Str, recorded: [Tie]) -> Bool {
  rows.parse(text) returns listed
    and (every row in listed {
      any tie: Tie {
        spells(row, tie) and says(recorded, tie.who, tie.kind, tie.of)
      }
    })
    and every tie in recorded {
      any row in listed { spells(row, tie) }
    }
}

// Returns each tie once, in the file's order.
pub fn parse(text: Str, is_known: fn(Str) -> Bool) -> List<Tie> {
  claim if succeeds { are_ties_in(text, result) }

  var ties = Set<Tie>()
  listed = rows.parse(text)
  for at, row in listed {
    invariant every done in listed[..at] {
      any tie: Tie {
        spells(done, tie) and says(ties.keys(), tie.who, tie.kind, tie.of)
      }
    }

    invariant every tie in ties {
      any done in listed { spells(done, tie) }
    }

    [who, word, of] = row.cells else fail row.mistake("expected three cells, as in P1,parent,P2")
    kind = Kind.from_name(word)
      else fail row.mistake("\"{word}\" isn't parent, guardian, spouse or sibling")

    for name in [who, of] {
      if not is_known(name) and not is_valid_label(name) {
        fail row.mistake("\"{name}\" isn't on file. Put ~ before someone who isn't meant to be")
      }
    }

    if who == of { fail row.mistake("{who} can't be their own {word}") }
    is_repeat = kind.is_mutual() and ties.has(Tie { who: of, kind, of: who })
    if not is_repeat { ties.add(Tie { who, kind, of }) }
    prove spells(row, Tie { who, kind, of }) and says(ties.keys(), who, kind, of)
  }

  refuse_unclear_labels(listed)
  ties.keys()
}
