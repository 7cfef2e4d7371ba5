// Turns ties into a household's codes and links, and those back into ties.
import ./family { Family }
import ./kinship { are_siblings, are_strangers, is_closest, says }
import ./records { Group, Household, Line, LineNumber, Person, Relationship, Sex }
import ./ties { Tie }

// A link is to the first parent of that sex in the household, and is empty only if there's none.
spec fn is_right_link(
  link: Int?,
  sex: Sex,
  child: Person,
  members: [Person],
  recorded: [Tie],
) -> Bool {
  match link {
    some(number) => 1 <= number <= members.size
      and members[number - 1].sex == sex
      and says(recorded, members[number - 1].id, :parent, child.id)
      and every earlier in members[..number - 1] {
        not (earlier.sex == sex and says(recorded, earlier.id, :parent, child.id))
      }
    none => every member in members {
      not (member.sex == sex and says(recorded, member.id, :parent, child.id))
    }
  }
}

// A code is the closest that the ties give, except that only the first of several spouses is SP.
spec fn is_right_code(code: Relationship, at: Int, members: [Person], recorded: [Tie]) -> Bool {
  require 0 <= at < members.size

  (id, applicant) = (members[at].id, members[0].id)
  is_later_spouse = is_closest(recorded, id, :spouse, applicant) and any earlier in 0..at {
    is_closest(recorded, members[earlier].id, :spouse, applicant)
  }

  if is_later_spouse { code is :other_relative } else { is_closest(recorded, id, code, applicant) }
}

// Whether this line's code and links are the ones that the ties give.
pub spec fn line_follows_ties(household: Household, at: Int, recorded: [Tie]) -> Bool {
  require 0 <= at < household.lines.size

  (line, members) = (household.lines[at], household.as_group().members)
  is_right_code(line.relationship, at, members, recorded)
    and is_right_link(line.mother, :female, line.person, members, recorded)
    and is_right_link(line.father, :male, line.person, members, recorded)
}

pub spec fn follows_ties(household: Household, recorded: [Tie]) -> Bool {
  opaque
  every at in 0..household.lines.size { line_follows_ties(household, at, recorded) }
}

pub fn record_of(group: Group, family: Family) -> Household {
  claim result.case_number == group.case_number and result.lines.size == group.members.size
  claim every at, line in result.lines { line.person == group.members[at] }
  claim every at, line in result.lines {
    is_right_code(line.relationship, at, group.members, family.ties)
  }

  claim every line in result.lines {
    is_right_link(line.mother, :female, line.person, group.members, family.ties)
      and is_right_link(line.father, :male, line.person, group.members, family.ties)
  }

  claim result.as_group() == group
  claim follows_ties(result, family.ties)

  // Nobody from an unconnected family is made a relative, and no relative is made a stranger.
  claim every line in result.lines {
    (line.relationship is :unrelated)
      == are_strangers(family.ties, line.person.id, group.members[0].id)
  }

  applicant = group.members[0].id
  var lines = List<Line>(), has_spouse = false
  for at, person in group.members {
    invariant lines.size == at
    invariant has_spouse == any earlier in 0..at {
      is_closest(family.ties, group.members[earlier].id, :spouse, applicant)
    }

    var relationship = family.relationship(person.id, applicant)
    proof kinship.only_strangers_are_unrelated(family.ties, person.id, relationship, applicant)
    if relationship is :spouse {
      if has_spouse { relationship = :other_relative }  // The old reader allows only one.
      has_spouse = true
    }

    mother = parent_line(:female, person, group, family)
    father = parent_line(:male, person, group, family)
    lines.push(Line { person, relationship, mother, father })
  }

  Household { case_number: group.case_number, lines }
}

// Whatever people's names and birth dates are, they get the same codes and links.
pub proof fn names_make_no_difference(group: Group, renamed: Group, family: Family) {
  require renamed.members.size == group.members.size
  require every at, person in group.members {
    renamed.members[at].id == person.id and renamed.members[at].sex == person.sex
  }

  claim if record_of(group, family) returns first and record_of(renamed, family) returns second {
    every at, line in first.lines {
      other = second.lines[at]
      other.relationship == line.relationship
        and other.mother == line.mother
        and other.father == line.father
    }
  }
}

fn parent_line(sex: Sex, child: Person, group: Group, family: Family) -> LineNumber? {
  claim is_right_link(result, sex, child, group.members, family.ties)

  parents = family.all(:parent, child.id)
  at = try group.members.find_where(member => member.sex == sex and parents.has(member.id))
  at + 1
}

// Whether a line's code or one of its links is this very tie.
spec fn line_states(lines: [Line], line: Line, tie: Tie) -> Bool {
  is_to_applicant = tie.who == line.person.id and lines.first()?.person.id == tie.of
  is_from_applicant = lines.first()?.person.id == tie.who and tie.of == line.person.id
  match tie.kind {
    :spouse => line.relationship is :spouse and is_to_applicant
    :sibling => line.relationship is :sibling and is_to_applicant
    :guardian => line.relationship is :ward and is_from_applicant
    :parent => (line.relationship is :parent and is_to_applicant)
      or (line.relationship is :child and is_from_applicant)
      or (tie.of == line.person.id
        and (points_at(lines, line.mother, tie.who) or points_at(lines, line.father, tie.who)))
  }
}

spec fn points_at(lines: [Line], link: Int?, id: Text) -> Bool {
  link is some(number) and lines.get(number - 1)?.person.id == id
}

pub spec fn states(household: Household, tie: Tie) -> Bool {
  any line in household.lines { line_states(household.lines, line, tie) }
}

// Returns the ties that someone who had only this record could be sure of. A code such as GC gives
// none, since it doesn't say through whom.
pub fn stated_ties(household: Household) -> List<Tie> {
  claim every tie: Tie { result.has(tie) == states(household, tie) }

  applicant = household.lines[0].person.id
  var stated = List<Tie>()
  for at, line in household.lines {
    invariant every tie: Tie {
      stated.has(tie)
        == any done in household.lines[..at] { line_states(household.lines, done, tie) }
    }

    id = line.person.id
    match line.relationship {
      :spouse => stated.push_unique(Tie { who: id, kind: :spouse, of: applicant })
      :child => stated.push_unique(Tie { who: applicant, kind: :parent, of: id })
      :parent => stated.push_unique(Tie { who: id, kind: :parent, of: applicant })
      :sibling => stated.push_unique(Tie { who: id, kind: :sibling, of: applicant })
      :ward => stated.push_unique(Tie { who: applicant, kind: :guardian, of: id })
      else => {}
    }

    for link in [line.mother, line.father] {
      number = link else continue
      stated.push_unique(Tie { who: household.lines[number - 1].person.id, kind: :parent, of: id })
    }
  }

  stated
}

// Nobody can read a tie off a recalculated record unless the caseworker's ties bear it out.
pub proof fn no_tie_is_invented(group: Group, family: Family) {
  claim if record_of(group, family) returns record and stated_ties(record) returns stated {
    every tie in stated {
      says(family.ties, tie.who, tie.kind, tie.of)
        or (tie.kind is :sibling and are_siblings(family.ties, tie.who, tie.of))
    }
  }
}
