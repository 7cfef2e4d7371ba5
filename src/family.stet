// Works out relationships from ties. Nothing here is given a name, an age or an address, so
// nothing can be inferred from one.
import ./circles { Circles, Numbering, share_a_number }
import ./kinship {
  Chain, are_kin, are_next_of_kin, are_siblings, has_chain, is_closest, is_named, says,
}
import ./records { Relationship }
import ./ties { Kind, Tie }

type Index = Map<(Kind, Text), List<Text>>

spec fn is_listed(index: Index, who: Text, kind: Kind, of: Text) -> Bool {
  index.get((kind, of)) is some(listed) and listed.has(who)
}

pub type Family { pub readonly ties: List<Tie>, index: Index, circles: Numbering }
  claim every who: Text, kind: Kind, of: Text {
    is_listed(@index, who, kind, of) == says(@ties, who, kind, of)
  }
  claim every name, _ in @circles { is_named(@ties, name) }
  claim every a: Text, b: Text { share_a_number(@circles, a, b) == are_kin(@ties, a, b) }

pub fn Family.new(recorded: [Tie]) -> Family {
  claim result.ties == recorded

  var index: Index = Map()
  for at, tie in recorded {
    invariant every who: Text, kind: Kind, of: Text {
      is_listed(index, who, kind, of) == says(recorded[..at], who, kind, of)
    }

    index.get_or_insert((tie.kind, tie.of), []).push(tie.who)
    if tie.kind.is_mutual() { index.get_or_insert((tie.kind, tie.who), []).push(tie.of) }
  }

  Family { ties: recorded, index, circles: circles_of(recorded) }
}

// A guardian isn't kin, so that tie doesn't join two families.
fn circles_of(recorded: [Tie]) -> Numbering {
  claim every name, _ in result { is_named(recorded, name) }
  claim every a: Text, b: Text { share_a_number(result, a, b) == are_kin(recorded, a, b) }

  proof kinship.kinship_spreads(recorded)
  var found = Circles()
  for at, tie in recorded {
    invariant every name: Text {
      if found.has(name) { is_named(recorded, name) }
    }

    invariant every a: Text, b: Text {
      if found.are_joined(a, b) { are_kin(recorded, a, b) }
    }

    invariant every done in recorded[..at] {
      done.kind is :guardian or found.are_joined(done.who, done.of)
    }

    if tie.kind is :guardian { continue }
    prove are_next_of_kin(recorded, tie.who, tie.of) and are_next_of_kin(recorded, tie.of, tie.who)
    found.join(tie.who, tie.of)
  }

  numbers = found.into_numbering()
  prove every a: Text, b: Text, chain: Chain {
    if has_chain(recorded, a, b, chain.length) { share_a_number(numbers, a, b) }
  } by {
    chain_stays_in_circle(recorded, numbers, a, b, chain.length)
  }

  numbers
}

proof fn chain_stays_in_circle(recorded: [Tie], numbers: Numbering, a: Text, b: Text, length: Int) {
  require every tie in recorded {
    tie.kind is :guardian or share_a_number(numbers, tie.who, tie.of)
  }

  require has_chain(recorded, a, b, length)
  claim share_a_number(numbers, a, b)
  decreases max(length, 0)

  if length > 0 {
    prove every via: Text {
      if has_chain(recorded, a, via, length - 1) { share_a_number(numbers, a, via) }
    } by {
      chain_stays_in_circle(recorded, numbers, a, via, length - 1)
    }
  }
}

// Returns everyone whom a tie names as this person's parent, guardian, spouse or sibling.
pub fn Family.all(self, kind: Kind, of: Text) -> List<Text> {
  claim every who: Text { result.has(who) == says(@ties, who, kind, of) }

  @index.get((kind, of)) else []
}

// Whether the ties say this. Two people with a parent in common are siblings without another tie.
pub fn Family.holds(self, tie: Tie) -> Bool {
  claim result
    == if tie.kind is :sibling {
      are_siblings(@ties, tie.who, tie.of)
    } else {
      says(@ties, tie.who, tie.kind, tie.of)
    }

  match tie.kind {
    :sibling => @are_siblings(tie.who, tie.of)
    :parent | :guardian | :spouse => @all(tie.kind, tie.of).has(tie.who)
  }
}

fn Family.is_parent(self, who: Text, of: Text) -> Bool { @all(:parent, of).has(who) }
fn Family.are_spouses(self, a: Text, b: Text) -> Bool { @all(:spouse, b).has(a) }

// Half siblings count, so a sibling's sibling needn't be one.
fn Family.are_siblings(self, a: Text, b: Text) -> Bool {
  claim result == are_siblings(@ties, a, b)

  if a == b { return false }
  @all(:sibling, b).has(a) or @all(:parent, a).any(parent => @is_parent(parent, b))
}

fn Family.are_kin(self, a: Text, b: Text) -> Bool {
  @circles.get(a) is some(circle) and @circles.get(b) == circle
}

// Returns what `person` is to `applicant`. If several relationships fit, the first here wins.
pub fn Family.relationship(self, person: Text, applicant: Text) -> Relationship {
  claim is_closest(@ties, person, result, applicant)

  // Someone whom no tie names is nobody's relative, and has none.
  claim if person != applicant and not (is_named(@ties, person) and is_named(@ties, applicant)) {
    result is :unrelated
  }

  claim (result is :applicant) == (person == applicant)
  claim if result is :spouse { says(@ties, person, :spouse, applicant) }
  claim if result is :child { says(@ties, applicant, :parent, person) }
  claim if result is :parent { says(@ties, person, :parent, applicant) }
  claim if result is :ward { says(@ties, applicant, :guardian, person) }

  if person == applicant { return :applicant }
  if @are_spouses(person, applicant) { return :spouse }
  if @is_parent(applicant, person) { return :child }
  if @is_parent(person, applicant) { return :parent }
  if @are_siblings(person, applicant) { return :sibling }

  parents = @all(:parent, person)
  applicants_parents = @all(:parent, applicant)
  if parents.any(parent => @is_parent(applicant, parent)) { return :grandchild }
  if applicants_parents.any(parent => @is_parent(person, parent)) { return :grandparent }
  if parents.any(parent => @are_spouses(parent, applicant)) { return :stepchild }
  if parents.any(parent => @are_siblings(parent, applicant)) { return :niece_or_nephew }
  if applicants_parents.any(parent => @are_siblings(person, parent)) { return :aunt_or_uncle }

  spouses = @all(:spouse, person)
  applicants_spouses = @all(:spouse, applicant)
  if spouses.any(spouse => @is_parent(applicant, spouse)) { return :child_in_law }
  if applicants_spouses.any(spouse => @is_parent(person, spouse)) { return :parent_in_law }
  if spouses.any(spouse => @are_siblings(spouse, applicant))
      or applicants_spouses.any(spouse => @are_siblings(person, spouse)) {
    return :sibling_in_law
  }

  if @all(:guardian, person).has(applicant) { return :ward }
  if @are_kin(person, applicant) { :other_relative } else { :unrelated }
}
