// A plain model of the changes, and the test that compares whole runs with it. The model uses none
// of the program's logic, so one slip can't change both.
import ./old_format { OldFormat }
import ./records { CaseNumber, Household, Line, Person, Sex }
import ./register
import ./report { Report }
import ./rewrite { Refused, run }
import ./samples { person, sample_day, sample_file, sample_ties }

type Who = Int where 0 <= it < 12     // The example has twelve people.
type Anyone = Int where 0 <= it < 15  // This reaches the first newcomers too.
type Which = Int where 0 <= it < 6

type Step =
  | split(Who, List<Who>)
  | move(Which, List<Who>)
  | go_back(Who)
  | reunite(Which, Which)
  | applicant(Who)
  | open
  | add(Which)
  | recalculate(Which)
  | leave(register.Reason, List<Anyone>)
  | come_back(Which, List<Anyone>)
  | correct(Anyone, Fix)

// Newcomers begin as Same, with no given names, F and 1980-01-01. Everyone leaves on 2026-12-20.
table Fix  | field: Str | value: Str {
  same     | "surname"  | "Same"
  ruan     | "surname"  | "Ruañ"
  nameless | "given"    | ""
  bo       | "given"    | "Bo"
  female   | "sex"      | "F"
  male     | "sex"      | "M"
  other    | "sex"      | "X"
  adult    | "born"     | "1980-01-01"
  in_time  | "born"     | "2026-12-20"
  too_late | "born"     | "2026-12-21"
}

// This keeps a household under the format's 99 people. caseload.tests tries that limit.
type Steps = List<Step> where it.size <= 40

// People and cases are known by their positions. `rows` is the changes file so far.
data Model {
  people: List<Person>,
  homes: List<Int?>,
  cases: List<ModelCase>,
  rows: Text,
  left: List<(Person, Text)>,    // Each has the last three cells of their row.
  taken: List<Text> = [],        // The case numbers in the given register.
  corrections: List<Text> = [],  // These are the report's lines.
}

data ModelCase {
  number: CaseNumber,
  applicant: Int,
  roll: List<Int> = [],
  is_recalculated: Bool = false,
}

fn Model.new(households: [Household], left: [(Person, Text)]) -> Model {
  var model = Model { people: [], homes: [], cases: [], rows: "", left }
  for (leaver, cells) in left {
    model.taken.push(cells.cut(',').0)
    model.people.push(leaver)
    model.homes.push(none)
  }

  for case, household in households {
    model.cases.push(ModelCase { number: household.case_number, applicant: model.people.size })
    for line in household.lines { model.admit(line.person, case) }
  }

  model
}

fn Model.admit(edit self, newcomer: Person, case: Int) {
  @cases[case].roll.push(@people.size)
  @people.push(newcomer)
  @homes.push(case)
}

fn Model.move(edit self, movers: [Int], case: Int) {
  for who in movers {
    @homes[who] = case
    @cases[case].roll.push_unique(who)
  }
}

fn Model.occupants(self, case: Int) -> List<Int> {
  @cases[case].roll.filter(who => @homes[who] == case)
}

fn Model.ids(self, people: [Int]) -> Text { people.map(who => @people[who].id).join(",") }

fn Model.unused_number(self, except: [Text]) -> Text {
  List
      .filled_by(@cases.size + except.size + 1, at => "N{at}")
      .first_where(number => not except.has(number) and @cases.all(case => case.number != number))
    else panic("there are more numbers than cases")
}

// Makes the change and writes its row, unless it makes no sense just now.
fn Model.try_step(edit self, step: Step) {
  count = @cases.size
  unused = @unused_number(except: @taken)
  match step {
    :split(applicant, others) => {
      movers = Set.of([Int(applicant)] + others.map(who => Int(who))).keys()
      if movers.any(who => @homes[who] is none) { return }
      @cases.push(ModelCase { number: unused, applicant })
      @move(movers, count)
      @rows += "split,{unused},{@ids(movers)}\n"
    }
    :move(case, people) if case < count => {
      movers = Set.of(people.map(who => Int(who)))
        .keys()
        .filter(who => @homes[who] is some(home) and home != case)
      if movers.is_empty() { return }
      @move(movers, case)
      @rows += "move,{@cases[case].number},{@ids(movers)}\n"
    }
    :go_back(who) if @homes[who] is not none => {
      first = @cases.find_where(case => case.roll.has(who)) else panic("everyone is on a roll")
      if Which.of(first) is some(case) { @try_step(:move(case, [who])) }
    }
    :reunite(into, from) if into < count and into != from and @homes.has(from) => {
      @move(@occupants(from), into)
      @rows += "reunite,{@cases[into].number},{@cases[from].number}\n"
    }
    :applicant(who) if @homes[who] is not none => @appoint(who)
    :open => {
      @rows += "open,{unused},Q{@people.size},Same,,F,1980-01-01\n"
      @cases.push(ModelCase { number: unused, applicant: @people.size })
      @admit(person("Q{@people.size}"), count)
    }
    :add(case) if case < count => {
      @rows += "add,{@cases[case].number},Q{@people.size},Same,,F,1980-01-01\n"
      @admit(person("Q{@people.size}"), case)
    }
    :recalculate(case) if @homes.has(case) => {
      @cases[case].is_recalculated = true
      @rows += "recalculate,{@cases[case].number}\n"
    }
    :leave(reason, people) => {
      leavers = Set.of(people.map(who => who % @people.size))
        .keys()
        .filter(who => @homes[who] is not none and @people[who].born <= samples.date("2026-12-20"))
      if leavers.is_empty() { return }
      for who in leavers {
        home = @homes[who].take() else panic("they're on file")
        @left.push((@people[who], "{@cases[home].number},{reason.name},2026-12-20"))
      }

      @rows += "leave,{reason.name},2026-12-20,{@ids(leavers)}\n"
    }
    :come_back(which, people) => {
      movers =
        Set.of(people.map(who => who % @people.size)).keys().filter(who => @homes[who] is none)
      applicant = movers.first() else return
      case = min(Int(which), count)
      if case == count {
        @cases.push(ModelCase { number: @unused_number(except: []), applicant })
      }

      @move(movers, case)
      for who in movers {
        mover = copy @people[who]
        @left.retain(((leaver, _)) => leaver != mover)
      }

      @rows += "return,{@cases[case].number},{@ids(movers)}\n"
    }
    :correct(anyone, fix) if @homes[anyone % @people.size] is not none =>
      @correct(anyone % @people.size, fix)
    else => {}
  }
}

fn Model.correct(edit self, who: Int, fix: Fix) {
  edit target = @people[who]
  was: Text = match fix.field {
    "surname" => replace(edit target.surname, fix.value)
    "given" => replace(edit target.given, fix.value)
    "sex" => replace(edit target.sex, Sex.from_name(fix.name) else panic("it's a sex")).letter
    else => "{replace(edit target.born, samples.date(fix.value))}"
  }

  @rows += "correct,{target.id},{fix.field},{fix.value}\n"
  @corrections.push("{target.id}: {fix.field} was \"{was}\", now \"{fix.value}\"")
}

// Counts the last people who have the name and birth date of anyone before them.
fn Model.matches(self, newcomers: Int) -> Int {
  keys = @people.map(who => "{who.surname},{who.given},{who.born}")
  List.filled_by(newcomers, at => keys.size - 1 - at).count(at => keys[..at].has(keys[at]))
}

fn has_fitting_links(record: Household) -> Bool {
  sexes = record.lines.map(line => line.person.sex)
  record.lines.all(line => {
    line.mother.map(number => sexes[number - 1]) is none | some(:female)
      and line.father.map(number => sexes[number - 1]) is none | some(:male)
  })
}

fn Model.appoint(edit self, who: Int) {
  @cases[@homes[who] else panic("they have left")].applicant = who
  @rows += "applicant,{@people[who].id}\n"
}

// With no ties, a rewritten household has only NR, so it can't be mistaken for one that was kept.
fn Model.record(self, at: Int, old_records: [Household]) -> Household {
  case = @cases[at]
  order = [case.applicant] + @occupants(at).filter(who => who != case.applicant)
  members = order.map(who => copy @people[who])
  if old_records.get(at) is some(record)
      and not case.is_recalculated
      and record.lines[0].person.id == members[0].id
      and record.lines.size == members.size
      and record.lines.all(line => members.any(member => member.id == line.person.id)) {
    var kept = copy record
    for edit line in kept.lines {
      line.person =
        members.first_where(member => member.id == line.person.id) else panic("they stayed")
    }

    return kept
  }

  var lines = members.map(member => Line { person: member, relationship: :unrelated })
  lines[0].relationship = :applicant
  Household { case_number: case.number, lines }
}

test "any fair changes file is accepted, and gives the bytes that a plain model does" (
  runs: [Steps; 2],
) {
  var file = copy sample_file, left_file = "", left = List<(Person, Text)>()
  for steps in runs {
    old_records = OldFormat.read(file)
    var model = Model(old_records, left)
    for step in steps { model.try_step(step) }

    var expected = List<Household>()
    for case in 0..model.cases.size {
      occupants = model.occupants(case)
      last = occupants.last() else continue
      if not occupants.has(model.cases[case].applicant) { model.appoint(last) }
      expected.push(model.record(case, old_records))
    }

    // A sex that doesn't fit a kept link is refused until that household is recalculated.
    for edit record in expected {
      if has_fitting_links(record) { continue }
      again = "recalculate,{record.case_number}"
      expect run(file, "", model.rows, sample_day, left_file) fails Refused { message, .. }
        and message.ends_with(again)

      case =
        model.cases.find_where(each => each.number == record.case_number) else panic("it's a case")
      model.cases[case].is_recalculated = true
      model.rows += "{again}\n"
      record = model.record(case, old_records)
    }

    done = run(file, "", model.rows, sample_day, left_file)
    file = done.after.file
    left_file = done.new_register.file
    left = model.left
    expect done.after.households == expected
    expect file == OldFormat.write(expected)
    expect left_file
      == left
        .map(
          ((who, rest)) => "{who.id},{who.surname},{who.given},{who.sex.letter},{who.born},{rest}\n"
        )
        .join("")

    // Newcomers match by their last details, wherever they've ended up.
    text = Report(done, sample_day).text()
    expect text.count("the same name") == model.matches(done.history.newcomers.size)
    expect text.cut_text("Details corrected: ").1
      == if model.corrections.is_empty() {
        none
      } else {
        "{model.corrections.size}\n  {model.corrections.join("\n  ")}\n"
      }

    again = run(file, sample_ties, "", sample_day, left_file)
    expect again.after.file == file and again.new_register.file == left_file
  }
}
