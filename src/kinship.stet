// What the ties mean, in the terms that claims use. None of this runs, and it calls no code that
// does, so a slip in family.stet can't change it.
import ./records { Relationship }
import ./ties { Kind, Tie }

// Whether one of these ties says that `who` is the `kind` of `of`.
pub spec fn says(recorded: [Tie], who: Text, kind: Kind, of: Text) -> Bool {
  recorded.has(Tie { who, kind, of })
    or ((kind is :spouse | :sibling) and recorded.has(Tie { who: of, kind, of: who }))
}

pub spec fn is_named(recorded: [Tie], name: Text) -> Bool {
  any tie in recorded { tie.who == name or tie.of == name }
}

// Whether one tie makes these two kin. A guardian tie doesn't.
pub spec fn are_next_of_kin(recorded: [Tie], a: Text, b: Text) -> Bool {
  any tie in recorded {
    tie.kind is not :guardian and ((tie.who == a and tie.of == b) or (tie.who == b and tie.of == a))
  }
}

// Whether a chain of this many such ties leads from `a` to `b`.
pub spec fn has_chain(recorded: [Tie], a: Text, b: Text, length: Int) -> Bool {
  if length <= 0 { return a == b }
  any via: Text {
    has_chain(recorded, a, via, length - 1) and are_next_of_kin(recorded, via, b)
  }
}

pub spec data Chain { length: Int }

pub spec fn are_kin(recorded: [Tie], a: Text, b: Text) -> Bool {
  opaque
  any chain: Chain { has_chain(recorded, a, b, chain.length) }
}

pub spec fn are_siblings(recorded: [Tie], a: Text, b: Text) -> Bool {
  a != b
    and (says(recorded, a, :sibling, b) or any parent: Text {
      says(recorded, parent, :parent, a) and says(recorded, parent, :parent, b)
    })
}

// Whether it's true to call `person` this relative of `applicant`, even if a closer word fits too.
pub spec fn fits(
  recorded: [Tie],
  person: Text,
  relationship: Relationship,
  applicant: Text,
) -> Bool {
  match relationship {
    :applicant => person == applicant
    :spouse => says(recorded, person, :spouse, applicant)
    :child => says(recorded, applicant, :parent, person)
    :parent => says(recorded, person, :parent, applicant)
    :sibling => are_siblings(recorded, person, applicant)
    :grandchild => any child: Text {
      says(recorded, applicant, :parent, child) and says(recorded, child, :parent, person)
    }
    :grandparent => any parent: Text {
      says(recorded, parent, :parent, applicant) and says(recorded, person, :parent, parent)
    }
    :stepchild => any spouse: Text {
      says(recorded, spouse, :spouse, applicant) and says(recorded, spouse, :parent, person)
    }
    :niece_or_nephew => any sibling: Text {
      are_siblings(recorded, sibling, applicant) and says(recorded, sibling, :parent, person)
    }
    :aunt_or_uncle => any parent: Text {
      says(recorded, parent, :parent, applicant) and are_siblings(recorded, person, parent)
    }
    :child_in_law => any child: Text {
      says(recorded, applicant, :parent, child) and says(recorded, child, :spouse, person)
    }
    :parent_in_law => any spouse: Text {
      says(recorded, spouse, :spouse, applicant) and says(recorded, person, :parent, spouse)
    }
    :sibling_in_law => any between: Text {
      (are_siblings(recorded, between, applicant) and says(recorded, between, :spouse, person))
        or (says(recorded, between, :spouse, applicant) and are_siblings(recorded, person, between))
    }
    :ward => says(recorded, applicant, :guardian, person)
    :other_relative => are_kin(recorded, person, applicant)
    :unrelated => true
  }
}

// Whether this relationship fits, and none that comes before it in the table does.
pub spec fn is_closest(
  recorded: [Tie],
  person: Text,
  relationship: Relationship,
  applicant: Text,
) -> Bool {
  opaque
  fits(recorded, person, relationship, applicant) and every closer: Relationship {
    if Int(closer) < Int(relationship) { not fits(recorded, person, closer, applicant) }
  }
}

// Whether no chain of kin joins these two, and the applicant isn't the person's guardian.
pub spec fn are_strangers(recorded: [Tie], person: Text, applicant: Text) -> Bool {
  not are_kin(recorded, person, applicant) and not says(recorded, applicant, :guardian, person)
}

// No code makes relatives of two unconnected families, and NR hides no relative.
pub proof fn only_strangers_are_unrelated(
  recorded: [Tie],
  person: Text,
  relationship: Relationship,
  applicant: Text,
) {
  require is_closest(recorded, person, relationship, applicant)
  claim (relationship is :unrelated) == are_strangers(recorded, person, applicant)

  kinship_spreads(recorded)
  prove every a: Text, kind: Kind, b: Text {
    if kind is not :guardian and says(recorded, a, kind, b) {
      are_kin(recorded, a, b) and are_kin(recorded, b, a)
    }
  }

  prove every a: Text, b: Text {
    if are_siblings(recorded, a, b) { are_kin(recorded, a, b) and are_kin(recorded, b, a) }
  }
}

proof fn chain_makes_kin(recorded: [Tie], a: Text, b: Text, chain: Chain) {
  require has_chain(recorded, a, b, chain.length)
  claim are_kin(recorded, a, b)
}

proof fn chains_join(recorded: [Tie], a: Text, b: Text, c: Text, first: Int, second: Int) {
  require has_chain(recorded, a, b, first), has_chain(recorded, b, c, second)
  claim has_chain(recorded, a, c, max(first, 0) + max(second, 0))
  decreases max(second, 0)

  if second > 0 {
    prove every via: Text {
      if has_chain(recorded, b, via, second - 1) {
        has_chain(recorded, a, via, max(first, 0) + second - 1)
      }
    } by {
      chains_join(recorded, a, b, via, first, second - 1)
    }
  }
}

// Everyone is their own kin, one tie makes kin, and kin of kin are kin.
pub proof fn kinship_spreads(recorded: [Tie]) {
  claim every a: Text { are_kin(recorded, a, a) } by {
    chain_makes_kin(recorded, a, a, Chain { length: 0 })
  }

  claim every a: Text, b: Text {
    if are_next_of_kin(recorded, a, b) { are_kin(recorded, a, b) }
  } by {
    prove has_chain(recorded, a, a, 0)
    chain_makes_kin(recorded, a, b, Chain { length: 1 })
  }

  claim every a: Text, b: Text, c: Text {
    if are_kin(recorded, a, b) and are_kin(recorded, b, c) { are_kin(recorded, a, c) }
  } by {
    prove every first: Chain, second: Chain {
      if has_chain(recorded, a, b, first.length) and has_chain(recorded, b, c, second.length) {
        are_kin(recorded, a, c)
      }
    } by {
      chains_join(recorded, a, b, c, first.length, second.length)
      chain_makes_kin(recorded, a, c, Chain {
        length: max(first.length, 0) + max(second.length, 0),
      })
    }
  }
}
