import cli
import file_trees
import io
import system
import time { Date }
import zone
import ./changes { has_no_future_birth, lets_nobody_leave_later }
import ./register { Register }
import ./report { Report }
import ./rewrite
import ./takeover
import ./verify { Reading }

// Writes resettlement household records from explicit family ties.
type Command =
  | write(records: cli.File, Write)  // make new records and a report from the old records
  | ties(records: cli.File)          // print the ties that the records state, to start a ties file

data Write {
  ties: cli.File,      // the family ties, with rows such as P1,parent,P2
  changes: cli.File?,  // the changes to make, with rows such as split,C2,P1
  left: cli.File?,     // the left.csv that was saved with these records
  first_run: Bool,     // in place of --left, says that nobody left earlier
  out: cli.File,       // a new folder, for households.dat, left.csv and report.txt
  date: Date?,         // the day on which ages are counted, if not today
}
  where first_run == (left is none),
    "give either --left FILE or, if nobody left earlier, --first-run"

Command is cli.Cli

Write is cli.Cli {
  ties as "--ties FILE",
  changes as "--changes FILE",
  left as "--left FILE",
  out as "--out FOLDER",
  date as "--date DATE"
}

table Cause    | exit_code: u8 {
  bad_input    | 1
  unreadable   | 2
  not_saved    | 3
  not_verified | 4
}

type Failure { cause: Cause, message: Text }

fn main() -> u8 {
  command = cli.read<Command>("households", reject_repeats: true) catch e { return cli.report(e) }
  run(command) catch failure {
    return io.report(failure.cause.exit_code, "households: {system.unquoted_line(failure.message)}")
  }

  0
}

fn run(command: Command) {
  // Nothing is saved until the old reader has verified it.
  claim before save(_, _, _, _) { verify.read_back returned _ }
  claim before save(_, _, _, _) { verify.read_back_register returned _ }

  // What's saved is that rewrite's records and register, with a report that covers them.
  claim before save(_, records, left, findings) {
    last rewrite.run returned done
      and records.file == done.after.file
      and left.file == done.new_register.file
      and has_no_future_birth(done.history.made, findings.today)
      and lets_nobody_leave_later(done.history.made, findings.today)
      and findings.covers(done)
  }

  // Once they're saved, the run succeeds. A print to Console that fails would end the program.
  claim if save returned _ { succeeds }
  claim never uses Console except [io.write_stdout]

  claim never uses files except [files.read, save]

  match command {
    :write(records, options) => write(records, options)
    :ties(records) => print_ties(records)
  }
}

fn write(records: cli.File, options: Write) {
  claim before save(_, _, _, findings) { options.date is none or options.date == findings.today }

  // A run goes by the register that it was given, unless it was told that there's none.
  claim before rewrite.run(_, _, _, _, register) {
    match options.left {
      some(file) => read_text(file) returned register
      none => options.first_run and register == ""
    }
  }

  today = options.date else local_date()
  old_file = read_bytes(records)
  ties_text = read_text(options.ties)
  changes_text = if options.changes is some(file) { read_text(file) } else { "" }
  register_text = if options.left is some(file) { read_text(file) } else { "" }
  done = rewrite.run(old_file, ties_text, changes_text, today, register_text) catch e {
    fail match e {
      rewrite.Refused(refused) => bad_input(refused)
      verify.Fault(fault) => Failure {
        cause: :not_verified,
        message: "the new records failed verification, so nothing was written: {fault.message()}",
      }
    }
  }

  findings = Report(done, today)
  save(options.out.path(), done.after, done.new_register, findings) catch e {
    fail Failure { cause: :not_saved, message: "can't save {options.out}: {e}" }
  }

  io.write_stdout("{findings.summary()}\n") catch e {
    io.print_error("households: saved {options.out}, but couldn't print the summary: {e}")
  }
}

fn print_ties(records: cli.File) {
  file = read_bytes(records)
  reading = rewrite.read_records(file) catch refused { fail bad_input(refused) }
  io.write_stdout(takeover.draft_ties(reading.households)) catch e {
    fail Failure { cause: :not_saved, message: "the output is incomplete: {e}" }
  }
}

// The folder appears whole or not at all, so there are never records without their report and
// their register. It replaces nothing, and only its owner can read it.
fn save(folder: Path, records: Reading, left: Register, findings: Report) {
  claim before add_file(_, name, contents) {
    match name {
      "report.txt" => findings.is_shown_by(contents)
      "left.csv" => contents == left.file.bytes
      else => contents == records.file
    }
  }

  // A kill leaves an unfinished folder beside it. Even there, the records come last.
  claim before add_file(_, name, _) {
    name == "report.txt" or add_file(name: "report.txt") returned _
  }

  claim before add_file(_, name, _) {
    name != "households.dat" or add_file(name: "left.csv") returned _
  }

  claim if succeeds { add_file(name: "households.dat") returned _ }

  options = system.TreeOptions { max_total_bytes: Size.largest() }
  file_trees.save_tree_with(folder, options, (edit tree) => {
    add_file(edit tree, "report.txt", findings.text())
    add_file(edit tree, "left.csv", left.file)
    add_file(edit tree, "households.dat", records.file)
  })
}

fn add_file(edit tree: file_trees.TreeWriter, name: Str, contents: [u8]) {
  claim if succeeds { file_trees.TreeWriter.add_file returned _ }

  tree.add_file(name, add => add(contents))
}

fn bad_input(refused: rewrite.Refused) -> Failure {
  line = if refused.line is some(number) { ", line {number}" } else { "" }
  Failure { cause: :bad_input, message: "the {refused.input.name} file{line}: {refused.message}" }
}

fn read_bytes(file: cli.File) -> List<u8> {
  io.read(file.path()) catch e { fail Failure { cause: :unreadable, message: "{e}" } }
}

fn read_text(file: cli.File) -> Text {
  io.read_text(file.path()) catch e { fail Failure { cause: :unreadable, message: "{e}" } }
}

fn local_date() -> Date {
  here = zone.local(system.time_zone()) catch e {
    fail Failure { cause: :unreadable, message: "{e}" }
  }

  here.to_local(Clock.now()).date
}
