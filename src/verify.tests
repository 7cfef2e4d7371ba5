import ./records { Line }
import ./samples { person, sample_day, sample_file }
import ./writer

fn sample() -> List<Household> { OldFormat.read(sample_file) }

// Checks these records against the example's. Unless it's given a file, it writes them itself.
fn check(
  meant: [Household],
  file: [u8]? = none,
  newcomers: [Person] = [],
  gone: [Person] = [],
  recalculated: Set<CaseNumber> = Set(),
  corrections: Corrections = Corrections(),
) {
  departure = register.Departure { case_number: "C200", reason: :died, date: sample_day }
  leavers = gone.map(leaver => Leaver { person: leaver, departure })
  before = Reading(sample_file)
  origin = Origin { records: before, others: newcomers, recalculated, corrections }
  written = writer.encode(meant)
  _ = read_back(file else written, meant, leavers, origin)
}

test "a fair change passes" {
  var households = sample()
  households[1].lines.push(Line { person: person("P9"), relationship: :unrelated })
  households.reverse()
  check(households, newcomers: [person("P9")])
}

test "records that the old reader refuses are caught" {
  var households = sample()
  households[1].lines.push(households[3].lines[1])
  expect check(households) fails Fault.refused(_)
}

test "records that read differently are caught" {
  file = sample_file.replace("CH0201", "CH0501")
  expect check(sample(), file) fails Fault.misread
}

test "a person who is lost, invented or altered is caught" {
  var households = sample()
  match each(0..4) {
    0 => households[1].lines.truncate(2)
    1 => households[1].lines.push(Line { person: person("P9"), relationship: :unrelated })
    2 => households[1].lines[2].person.id = "P9"
    else => households[1].lines[2].person.given = "Pat"
  }

  expect check(households) fails Fault.people_differ
}

test "a detail may differ only as its last correction says" {
  var households = sample(), corrections = Corrections()
  for given in ["Pa", "Pat"] {
    before = households[1].lines[2].person
    corrections.add(details.Correction { line: 1, before, detail: :given(given) })
  }

  given = each("Patrice", "Pa", "Pat")
  households[1].lines[2].person.given = given
  if given == "Pat" {
    expect check(households, corrections: corrections) succeeds
  } else {
    expect check(households, corrections: corrections) fails Fault.people_differ
  }
}

test "an unchanged household's bytes may differ only if it was to be recalculated" {
  var households = sample()
  households[3].lines[1].relationship = :unrelated
  expect check(households) fails Fault.bytes_differ("C400")
  check(households, recalculated: Set.of(["C400"]))
}

test "someone may be in the records or the register, but not in both" {
  var households = sample()
  gone = [copy households[1].lines[2].person]
  expect check(households, gone: gone) fails Fault.people_differ
  households[1].lines.truncate(2)
  check(households, gone: gone)
}

test "a register that the next run would refuse or read differently is caught" {
  file = "P401,Ruan,Bo,M,1975-08-23,C400,died,2026-12-20\n"
  meant = Register(file, []).leavers
  expect read_back_register(file, meant, []) succeeds
  expect read_back_register(file, meant, sample()) fails Fault.register_misread
  expect read_back_register(
    file.replace("died", "departed"),
    meant,
    [],
  ) fails Fault.register_misread
}
