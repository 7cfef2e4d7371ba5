// Turns ties into a household's codes and links, and those back into ties.
import ./family { Family }
import ./kinship { is_named, says }
import ./records { Group, Household, Line, LineNumber, Person, Sex }
import ./ties { Tie }

// A link is to a parent of that sex in the household, and is empty only if there's none.
spec fn is_right_link(
  link: Int?,
  sex: Sex,
  child: Person,
  members: [Person],
  recorded: [Tie],
) -> Bool {
  match link {
    some(number) => 1 <= number <= members.size
      and members[number - 1].sex == sex
      and says(recorded, members[number - 1].id, :parent, child.id)
    none => every member in members {
      not (member.sex == sex and says(recorded, member.id, :parent, child.id))
    }
  }
}

spec fn has_code_from_ties(line: Line, applicant: Text, recorded: [Tie]) -> Bool {
  id = line.person.id
  match line.relationship {
    :applicant => id == applicant
    :spouse => says(recorded, id, :spouse, applicant)
    :child => says(recorded, applicant, :parent, id)
    :parent => says(recorded, id, :parent, applicant)
    :ward => says(recorded, applicant, :guardian, id)
    :unrelated => true
    else => is_named(recorded, id) and is_named(recorded, applicant)
  }
}

pub fn record_of(group: Group, family: Family) -> Household {
  claim result.case_number == group.case_number and result.lines.size == group.members.size
  claim every at, line in result.lines { line.person == group.members[at] }
  claim every line in result.lines { has_code_from_ties(line, group.members[0].id, family.ties) }
  claim every line in result.lines {
    is_right_link(line.mother, :female, line.person, group.members, family.ties)
      and is_right_link(line.father, :male, line.person, group.members, family.ties)
  }

  var lines = List<Line>(), has_spouse = false
  for person in group.members {
    var relationship = family.relationship(person.id, group.members[0].id)
    if relationship is :spouse {
      if has_spouse { relationship = :other_relative }  // The old reader allows only one.
      has_spouse = true
    }

    mother = parent_line(:female, person, group, family)
    father = parent_line(:male, person, group, family)
    lines.push(Line { person, relationship, mother, father })
  }

  Household { case_number: group.case_number, lines }
}

fn parent_line(sex: Sex, child: Person, group: Group, family: Family) -> LineNumber? {
  claim is_right_link(result, sex, child, group.members, family.ties)

  parents = family.all(:parent, child.id)
  at = try group.members.find_where(member => member.sex == sex and parents.has(member.id))
  at + 1
}

// Returns the ties that someone who had only this record could be sure of. A code such as GC gives
// none, since it doesn't say through whom.
pub fn stated_ties(household: Household) -> List<Tie> {
  applicant = household.lines[0].person.id
  var stated = List<Tie>()
  for line in household.lines {
    id = line.person.id
    match line.relationship {
      :spouse => stated.push_unique(Tie { who: id, kind: :spouse, of: applicant })
      :child => stated.push_unique(Tie { who: applicant, kind: :parent, of: id })
      :parent => stated.push_unique(Tie { who: id, kind: :parent, of: applicant })
      :sibling => stated.push_unique(Tie { who: id, kind: :sibling, of: applicant })
      :ward => stated.push_unique(Tie { who: applicant, kind: :guardian, of: id })
      else => {}
    }

    for link in [line.mother, line.father] {
      number = link else continue
      stated.push_unique(Tie { who: household.lines[number - 1].person.id, kind: :parent, of: id })
    }
  }

  stated
}
