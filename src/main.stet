// The command line of the treatment log.
import cli
import io
import system
import time { Date }
import ./change
import ./node { Record }
import ./skip_list
import ./store
import ./treatment { Id, Name, Note, Query, Treatment }

// Keeps a golf course's turf treatments in a folder, in order of plot, date and name.
data Options { folder: cli.File, command: Command }

type Command =
  | add(plot: Name, date: Date, name: Name, note: Note?)  // log a treatment
  | remove(plot: Name, date: Date, name: Name)  // remove a treatment
  | find(plot: Name, date: Date, name: Name)  // print one treatment
  | scan(plot: Name?, Dates)  // print the treatments of one plot, or of all
  | recover  // rebuild the upper links, and free the space of removed treatments

data Dates {
  from: Date?,  // the first day to include
  to: Date?,    // the last day to include
} where not (from is some(first) and to is some(last) and last < first), "--from is after --to"

Options is cli.Cli { folder as "FOLDER", command as "COMMAND" }
Dates is cli.Cli { from as "--from DATE", to as "--to DATE" }

table Refusal     | exit_code: u8 | message: LogLine {
  already_logged  | 1             | "that treatment is already logged"
  not_logged      | 1             | "no such treatment is logged"
  not_a_treatment | 3             | "the file has a record that isn't a treatment"
}

fn read_treatment(record: Record) -> Treatment {
  treatment.from_record(record) else fail Refusal.not_a_treatment
}

// Returns the lines to print. By then the lock is free, so a slow reader holds nobody up.
fn run(folder: Path, command: Command) -> List<Text> {
  match command {
    :add(plot, date, name, note) => {
      added = Treatment { id: Id { plot, date, name }, note: note else "" }
      if not store.insert(folder, added.record()) { fail Refusal.already_logged }
      ["added"]
    }
    :remove(plot, date, name) => {
      if store.remove(folder, Id { plot, date, name }.key()) is none { fail Refusal.not_logged }
      ["removed"]
    }
    :find(plot, date, name) => {
      record = store.find(folder, Id { plot, date, name }.key()) else fail Refusal.not_logged
      [read_treatment(record).line()]
    }
    :scan(plot, dates) => scan(folder, Query { plot, from: dates.from, to: dates.to })
    :recover => ["recovered {store.recover(folder).with_noun("treatment", "treatments")}"]
  }
}

fn scan(folder: Path, query: Query) -> List<Text> {
  (from, below) = query.key_range()
  store.range(folder, from, below).filter_map(record => {
    found = read_treatment(record)
    if query.matches(found.id) { found.line() } else { none }
  })
}

fn main() -> u8 {
  options = cli.read<Options>("turf") catch e { return cli.report(e) }
  lines = run(options.folder.path(), options.command) catch failure {
    return match failure {
      Refusal(refusal) => io.report(refusal.exit_code, "turf: {refusal.message}")
      skip_list.Unreadable(reason) => io.report(3, "turf: {reason}")
      io.Error(reason) => io.report(3, "turf: {reason}")
      change.Unconfirmed(lost) =>
        io.report(4, "turf: the change may not have been saved, so run it again: {lost.cause}")
    }
  }

  for line in lines { Console.print(line) }
  0
}
