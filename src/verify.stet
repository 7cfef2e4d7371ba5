// Checks new records through the old reader, before anyone is given them.
import ./old_format { OldFormat }
import ./records { CaseNumber, Household, Person }

// A file, and what the old reader found in it. Only this module can make one.
pub type Reading { pub readonly file: List<u8>, pub readonly households: List<Household> }

pub fn Reading.new(take file: List<u8>) -> Reading {
  households = OldFormat.read(file)
  Reading { file, households }
}

// Each of these is a bug in this program, and not a mistake in its input.
pub type Fault = refused(old_format.Unreadable) | misread | people_differ | bytes_differ(Text)

pub fn Fault.message(self) -> Text {
  match self {
    :refused(e) => "the old reader refuses line {e.line}: {e.message}"
    :misread => "the old reader doesn't read what was meant"
    :people_differ => "someone was lost, repeated or altered"
    :bytes_differ(number) => "{number} didn't change, but its bytes did"
  }
}

pub fn read_back(
  take file: List<u8>,
  meant: [Household],
  before: Reading,
  newcomers: [Person],
  recalculated: Set<CaseNumber>,
) -> Reading {
  claim if succeeds { result.file == old file and result.households == meant }

  after = Reading(file) catch e { fail Fault.refused(e) }
  if after.households != meant { fail Fault.misread }
  if everyone(after.households, []) != everyone(before.households, newcomers) {
    fail Fault.people_differ
  }

  old_blocks = before.blocks()
  for number, block in after.blocks() {
    old_block = old_blocks.get(number) else continue
    is_unchanged = old_block.household.group() == block.household.group()
    if is_unchanged and not recalculated.has(number) and old_block.bytes != block.bytes {
      fail Fault.bytes_differ(number)
    }
  }

  after
}

fn everyone(households: [Household], others: [Person]) -> List<Person> {
  var people = households.flat_map(household => household.group().members)
  people.extend(others)
  people.sort_by(person => person.id[..])
  people
}

type Block { household: read Household, bytes: [u8] }

const line_bytes = 82

// The old reader accepts only lines of one length, so a household's place can be counted out.
fn Reading.blocks(self) -> Map<CaseNumber, Block> {
  var blocks = Map<CaseNumber, Block>(), start = 0
  for household in @households {
    end = start + (1 + household.lines.size) * line_bytes
    blocks[household.case_number] = Block { household, bytes: @file[start..end] }
    start = end
  }

  blocks
}
