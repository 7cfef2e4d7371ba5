// What the ties mean, in the terms that claims use. None of this runs, and it calls no code that
// does, so a slip in family.stet can't change it.
import ./ties { Kind, Tie }

// Whether one of these ties says that `who` is the `kind` of `of`.
pub spec fn says(recorded: [Tie], who: Text, kind: Kind, of: Text) -> Bool {
  recorded.has(Tie { who, kind, of })
    or ((kind is :spouse | :sibling) and recorded.has(Tie { who: of, kind, of: who }))
}

pub spec fn is_named(recorded: [Tie], name: Text) -> Bool {
  any tie in recorded { tie.who == name or tie.of == name }
}

// Whether one tie makes these two kin. A guardian tie doesn't.
pub spec fn are_next_of_kin(recorded: [Tie], a: Text, b: Text) -> Bool {
  any tie in recorded {
    tie.kind is not :guardian and ((tie.who == a and tie.of == b) or (tie.who == b and tie.of == a))
  }
}

// Whether a chain of this many such ties leads from `a` to `b`.
pub spec fn has_chain(recorded: [Tie], a: Text, b: Text, length: Int) -> Bool {
  if length <= 0 { return a == b }
  any via: Text {
    has_chain(recorded, a, via, length - 1) and are_next_of_kin(recorded, via, b)
  }
}

pub spec data Chain { length: Int }

pub spec fn are_kin(recorded: [Tie], a: Text, b: Text) -> Bool {
  opaque
  any chain: Chain { has_chain(recorded, a, b, chain.length) }
}

proof fn chain_makes_kin(recorded: [Tie], a: Text, b: Text, chain: Chain) {
  require has_chain(recorded, a, b, chain.length)
  claim are_kin(recorded, a, b)
}

proof fn chains_join(recorded: [Tie], a: Text, b: Text, c: Text, first: Int, second: Int) {
  require has_chain(recorded, a, b, first), has_chain(recorded, b, c, second)
  claim has_chain(recorded, a, c, max(first, 0) + max(second, 0))
  decreases max(second, 0)

  if second > 0 {
    prove every via: Text {
      if has_chain(recorded, b, via, second - 1) {
        has_chain(recorded, a, via, max(first, 0) + second - 1)
      }
    } by {
      chains_join(recorded, a, b, via, first, second - 1)
    }
  }
}

pub proof fn kinship_spreads(recorded: [Tie]) {
  claim every a: Text { are_kin(recorded, a, a) } by {
    chain_makes_kin(recorded, a, a, Chain { length: 0 })
  }

  claim every a: Text, b: Text {
    if are_next_of_kin(recorded, a, b) { are_kin(recorded, a, b) }
  } by {
    prove has_chain(recorded, a, a, 0)
    chain_makes_kin(recorded, a, b, Chain { length: 1 })
  }

  claim every a: Text, b: Text, c: Text {
    if are_kin(recorded, a, b) and are_kin(recorded, b, c) { are_kin(recorded, a, c) }
  } by {
    prove every first: Chain, second: Chain {
      if has_chain(recorded, a, b, first.length) and has_chain(recorded, b, c, second.length) {
        are_kin(recorded, a, c)
      }
    } by {
      chains_join(recorded, a, b, c, first.length, second.length)
      chain_makes_kin(recorded, a, c, Chain {
        length: max(first.length, 0) + max(second.length, 0),
      })
    }
  }
}
