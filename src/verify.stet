// Checks new records through the old reader, and their register, before anyone is given them.
import ./details { Corrections }
import ./old_format { OldFormat }
import ./records { CaseNumber, Household, Person }
import ./register { Leaver, Register }

// A file, and what the old reader found in it. Only this module can make one.
pub type Reading { pub readonly file: List<u8>, pub readonly households: List<Household> }

pub fn Reading.new(take file: List<u8>) -> Reading {
  households = OldFormat.read(file)
  Reading { file, households }
}

// Each of these is a bug in this program, and not a mistake in its input.
pub type Fault =
  | refused(old_format.Unreadable)
  | misread
  | register_misread
  | people_differ
  | bytes_differ(Text)

pub fn Fault.message(self) -> Text {
  match self {
    :refused(e) => "the old reader refuses line {e.line}: {e.message}"
    :misread => "the old reader doesn't read what was meant"
    :register_misread => "the register isn't read back as it was meant"
    :people_differ => "someone was lost, repeated or altered"
    :bytes_differ(number) => "{number} didn't change, but its bytes did"
  }
}

pub spec fn has_each_case_once(households: [Household]) -> Bool {
  households.all_distinct(household => household.case_number)
}

// Each household has a heading and a line for each person, and each of those has 82 bytes.
spec fn Reading.bytes_of(self, at: Int) -> [u8]? {
  require 0 <= at < @households.size

  start = 82 * @households[..at].sum(household => 1 + household.lines.size)
  end = start + 82 * (1 + @households[at].lines.size)
  if 0 <= start and end <= @file.size { @file[start..end] } else { none }
}

// Wherever both files have this household, they have the same bytes for it.
pub spec fn has_same_bytes(before: Reading, after: Reading, household: Household) -> Bool {
  every was_at, was in before.households {
    every at, now in after.households {
      if was == household and now == household {
        before.bytes_of(was_at) is some(bytes) and after.bytes_of(at) == bytes
      }
    }
  }
}

// Reads the register as the next run will, beside these records.
pub fn read_back_register(take file: Text, meant: [Leaver], households: [Household]) -> Register {
  claim if succeeds { result.file == old file and result.leavers == meant }

  saved = Register(file, households) catch _ { fail Fault.register_misread }
  if saved.leavers != meant { fail Fault.register_misread }
  saved
}

// What a run began with, and the only ways in which it may have altered that.
pub data Origin {
  records: read Reading,
  others: [Person],  // The newcomers, and those in the old register.
  recalculated: read Set<CaseNumber>,
  corrections: read Corrections,
}

// Reads the new records as the next run will. `leavers` are those in the new register.
pub fn read_back(
  take file: List<u8>,
  meant: [Household],
  leavers: [Leaver],
  origin: Origin,
) -> Reading {
  claim if succeeds { result.file == old file and result.households == meant }
  claim if succeeds
      and has_each_case_once(origin.records.households)
      and has_each_case_once(meant) {
    every household in meant {
      origin.recalculated.has(household.case_number)
        or has_same_bytes(origin.records, result, household)
    }
  }

  after = Reading(file) catch e { fail Fault.refused(e) }
  if after.households != meant { fail Fault.misread }
  if not are_same_people(
    everyone(origin.records.households, origin.others),
    everyone(after.households, leavers.map(leaver => leaver.person)),
    origin.corrections,
  ) {
    fail Fault.people_differ
  }

  old_blocks = origin.records.blocks()
  for number, block in after.blocks() {
    old_block = old_blocks.get(number) else continue
    is_unchanged = old_block.household.group() == block.household.group()
    if is_unchanged and not origin.recalculated.has(number) and old_block.bytes != block.bytes {
      fail Fault.bytes_differ(number)
    }
  }

  after
}

fn everyone(households: [Household], others: [Person]) -> List<Person> {
  var people = households.flat_map(household => household.group().members)
  people.extend(others)
  people.sort_by(person => person.id[..])
  people
}

fn are_same_people(before: [Person], after: [Person], corrections: Corrections) -> Bool {
  if before.size != after.size { return false }
  for at, person in before {
    if corrections.person(person) != after[at] { return false }
  }

  true
}

type Block { household: read Household, bytes: [u8] }

const line_bytes = 82

// The old reader accepts only lines of one length, so a household's place can be counted out.
fn Reading.blocks(self) -> Map<CaseNumber, Block> {
  claim if has_each_case_once(@households) {
    every at, household in @households {
      result.get(household.case_number) is some(block)
        and block.household == household
        and @bytes_of(at) == block.bytes
    }
  }

  var blocks = Map<CaseNumber, Block>(), start = 0
  for next, household in @households {
    invariant start == 82 * @households[..next].sum(done => 1 + done.lines.size)
    invariant if has_each_case_once(@households) {
      every at, done in @households[..next] {
        blocks.get(done.case_number) is some(block)
          and block.household == done
          and @bytes_of(at) == block.bytes
      }
    }

    end = start + (1 + household.lines.size) * line_bytes
    blocks[household.case_number] = Block { household, bytes: @file[start..end] }
    start = end
  }

  blocks
}
