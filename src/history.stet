// What a run's changes did, row by row, which the caseload alone wouldn't show.
import ./caseload { Caseload }
import ./changes {
  Change, Movement, are_corrections_in, corrected, is_among, is_named_by_a_leave, movements_in,
  newcomers_in,
}
import ./details { Correction, Corrections }
import ./records { CaseNumber, Group, Person, PersonId }
import ./register { Leaver }

pub type History {
  pub readonly start: ProofOnly<List<Group>>,
  pub readonly earlier: ProofOnly<List<Leaver>>,  // The register that the run began with.
  pub readonly made: ProofOnly<List<Change>> = proof_only([]),
  pub readonly newcomers: List<Person> = [],
  pub readonly movements: List<Movement> = [],
  pub readonly corrections: Corrections = Corrections(),
  pub readonly taken_out: Set<Text> = Set(),  // Those whom a `leave` names.
  pub readonly recalculated: Set<CaseNumber> = Set(),
}
  claim @newcomers == newcomers_in(@made)
  claim @movements == movements_in(@start, @earlier, @made)
  claim are_corrections_in(@start, @earlier, @made, @corrections.rows)
  claim every person: Person { @corrections.person(person) == corrected(person, @made) }
  claim every id: Text { @taken_out.has(id) == is_named_by_a_leave(@made, id) }
  claim every number: CaseNumber { @recalculated.has(number) == @made.has(:recalculate(number)) }

pub fn History.new(start: [Group], earlier: [Leaver]) -> History {
  claim result.began_with(start, earlier) and result.made.size == 0

  History { start: proof_only(start), earlier: proof_only(earlier) }
}

pub spec fn History.began_with(self, start: [Group], earlier: [Leaver]) -> Bool {
  @start == start and @earlier == earlier
}

// Whether this is the caseload that its changes give. The later clauses are what `make` and the
// claims on Rewrite need to know of it.
pub spec fn History.led_to(self, caseload: Caseload) -> Bool {
  caseload.is_outcome_of(@start, @earlier, @made)
    and (every group in @start { caseload.began_with(group) })
    and (every person: Person {
      caseload.has(person.id) or corrected(person, @made) == person
    })
    and every leaver in @earlier {
      caseload.knows(leaver.person)
        or @taken_out.has(leaver.person.id)
        or caseload.home(leaver.person.id) is not none
    }
}

// Makes the change on this line of the file, and records what it did.
pub fn History.make(edit self, change: Change, line: Int, edit caseload: Caseload) {
  proved require @led_to(caseload)
  claim @began_with(old @start, old @earlier)
  claim if succeeds { @made == old @made + [change] and @led_to(caseload) }

  before = person_to_correct(change, caseload)
  caseload.apply(change)
  proof changes.known_after_one_more(@start, @earlier, @made, change)
  match change {
    :open(_, person) | :add(_, person) => @newcomers.push(person)
    :leave(_, _, ids) => {
      add_each(edit @taken_out, ids)
      @movements.append(departures_of(ids, caseload))
    }
    :come_back(number, first, others) => {
      @movements.push(:returned(first, number))
      @movements.append(others.map(id => Movement.returned(id, number)))
    }
    :correct(_, detail) =>
      @corrections.add(Correction { line, before: before else panic("they're on file"), detail })
    :recalculate(number) => @recalculated.add(number)
    :split(_, _, _) | :move(_, _) | :reunite(_, _) | :applicant(_) => {}
  }

  @made = proof_only(@made + [change])
}

fn person_to_correct(change: Change, caseload: Caseload) -> Person? {
  if change is :correct(id, _) and caseload.has(id) { caseload.person(id) } else { none }
}

fn add_each(edit set: Set<Text>, ids: [PersonId]) {
  claim every id: Text { set.has(id) == ((old set).has(id) or is_among(id, ids)) }

  for id in ids { set.add(id) }
}

fn departures_of(ids: [PersonId], caseload: Caseload) -> List<Movement> {
  claim result == ids.filter_map(id => Movement.left(id, try caseload.departure(id)))
  claim result.size == ids.size

  var movements = List<Movement>()
  for id in ids {
    movements.push(:left(id, caseload.how_left(id) else panic("they've just left")))
  }

  movements
}
