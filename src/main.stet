// The command line of the treatment log.
part main_proofs

import cli
import io
import system
import time { Date }
import ./batch
import ./bulk
import ./change
import ./log_folder
import ./model { records_on }
import ./node { Entry, Record }
import ./rename
import ./search
import ./sheet { Sheet }
import ./skip_list
import ./store
import ./treatment { Id, Name, Note, Query, Refusal, Treatment, is_record_of, is_wanted, line_of }

// Keeps a golf course's turf treatments in a folder, in order of plot, date and name.
data Options { folder: cli.File, command: Command }

type Command =
  | add(plot: Name, date: Date, name: Name, note: Note?)  // log a treatment
  | remove(plot: Name, date: Date, name: Name)  // remove a treatment
  | import(file: cli.FileOrDash, Mode)  // log a sheet of treatments, all or none
  | apply(file: cli.FileOrDash, Mode)  // carry out a sheet of adds and removes, all or none
  | rename(old: Name, new: Name)  // move all of a plot's treatments to another plot
  | find(plot: Name, date: Date, name: Name)  // print one treatment
  | scan(plot: Name?, Dates)  // print the treatments of one plot, or of all
  | recover  // rebuild the upper links, and free the space of removed treatments
  | salvage  // print every treatment that can still be read, even in a damaged log

fn Command.is_lookup(self) -> Bool { self is :find(_, _, _) | :scan(_, _) | :salvage }

data Dates {
  from: Date?,  // the first day to include
  to: Date?,    // the last day to include
} where not (from is some(first) and to is some(last) and last < first), "--from is after --to"

data Mode {
  is_dry_run: Bool,  // give the same answer, but change nothing
}

Options is cli.Cli { folder as "FOLDER", command as "COMMAND" }
Dates is cli.Cli { from as "--from DATE", to as "--to DATE" }
Mode is cli.Cli { is_dry_run as "--dry-run" }

// Salvage found the log damaged, and these are the lines that it could save.
data Incomplete { lines: List<Text> }

data UnreadableSheet { cause: io.Error }

UnreadableSheet is Shown {
  fn text(self) -> LogLine { "the sheet can't be read: {@cause}" }
}

// Returns the lines to print. By then the lock is free, so a slow reader holds nobody up.
fn run(folder: Path, command: Command) -> List<Text> {
  claim never uses files except [
    find,
    scan,
    salvage,
    run_sheet,
    store.insert,
    store.remove,
    bulk.rename_plot,
    store.recover,
  ]
  claim before store.recover(rebuilt) { rebuilt == folder and command is :recover }
  claim before store.insert(into, record) {
    into == folder
      and command is :add(plot, date, name, note)
      and record.key == treatment.key_of(Id { plot, date, name })
      and record.value == (note else "")
  }

  claim before store.remove(from, key) {
    from == folder
      and command is :remove(plot, date, name)
      and key == treatment.key_of(Id { plot, date, name })
  }

  claim before find(from, id) {
    from == folder and command is :find(plot, date, name) and id == Id { plot, date, name }
  }

  claim before scan(from, query) {
    from == folder
      and command is :scan(plot, dates)
      and query == Query { plot, from: dates.from, to: dates.to }
  }

  claim before run_sheet(into, kind, _, how) {
    into == folder and match kind {
      :treatments => command is :import(_, mode) and how == mode
      :commands => command is :apply(_, mode) and how == mode
    }
  }

  claim before bulk.rename_plot(into, from, to) { into == folder and command == :rename(from, to) }
  claim before salvage(from) { from == folder and command is :salvage }
  claim if command.is_lookup() { change.has_changed_nothing() }
  claim if fails { fails change.Unconfirmed or change.has_changed_nothing() }

  // Nothing is reported as done unless it was.
  claim if succeeds {
    match command {
      :add(_, _, _, _) => store.insert returned true
      :remove(_, _, _) => store.remove returned some(_)
      :import(_, _) | :apply(_, _) => any run_sheet returned line { result == [line] }
      :rename(_, _) => bulk.rename_plot returned _
      :find(_, _, _) => any find returned line { result == [line] }
      :scan(_, _) => scan returned result
      :recover => store.recover returned _
      :salvage => salvage returned result
    }
  }

  match command {
    :add(plot, date, name, note) => {
      added = Treatment { id: Id { plot, date, name }, note: note else "" }
      if not store.insert(folder, added.record()) { fail Refusal.already_logged }
      ["added"]
    }
    :remove(plot, date, name) => {
      if store.remove(folder, Id { plot, date, name }.key()) is none { fail Refusal.not_logged }
      ["removed"]
    }
    :import(file, mode) => [run_sheet(folder, :treatments, file.path(), mode)]
    :apply(file, mode) => [run_sheet(folder, :commands, file.path(), mode)]
    :rename(from, to) => [
      "renamed {bulk.rename_plot(folder, from, to).with_noun("treatment", "treatments")}",
    ]
    :find(plot, date, name) => [find(folder, Id { plot, date, name })]
    :scan(plot, dates) => scan(folder, Query { plot, from: dates.from, to: dates.to })
    :recover => ["recovered {store.recover(folder).with_noun("treatment", "treatments")}"]
    :salvage => salvage(folder)
  }
}

fn read_sheet(kind: sheet.Kind, file: Path?) -> Sheet {
  contents = io.reader_or_stdin(file).read_all() catch cause { fail UnreadableSheet { cause } }
  sheet.parse(kind, contents)
}

// The whole sheet is read before the lock is taken, so a slow one holds nobody up.
fn run_sheet(folder: Path, kind: sheet.Kind, file: Path?, mode: Mode) -> Text {
  claim never uses files except [files.read, bulk.preview_sheet, bulk.apply_sheet]
  claim before bulk.apply_sheet(into, applied) {
    into == folder and not mode.is_dry_run and read_sheet returned applied
  }

  claim before bulk.preview_sheet(from, tried) { from == folder and read_sheet returned tried }
  claim if succeeds { mode.is_dry_run or bulk.apply_sheet returned _ }
  claim if fails { fails change.Unconfirmed or change.has_changed_nothing() }

  given = read_sheet(kind, file)
  if mode.is_dry_run {
    return "dry run: {summary(kind, bulk.preview_sheet(folder, given))}"
  }

  summary(kind, bulk.apply_sheet(folder, given))
}

fn summary(kind: sheet.Kind, counts: batch.Counts) -> Text {
  match kind {
    :treatments => "added {counts.added.with_commas()}, skipped {counts.skipped.with_commas()}"
    :commands => "added {counts.added.with_commas()}, removed {counts.removed.with_commas()}"
  }
}

spec fn are_records_of(logged: [Treatment], records: [Record]) -> Bool {
  logged.size == records.size and every i in 0..logged.size { is_record_of(logged[i], records[i]) }
}

// Whether all that's been read of the log was of this file, whose chain has just these treatments.
spec fn has_logged(folder: Path, contents: [u8], chain: [Entry], logged: [Treatment]) -> Bool {
  store.has_chain(folder, contents, chain) and are_records_of(logged, records_on(chain))
}

spec fn lines_for(query: Query, logged: [Treatment]) -> [[u8]] {
  logged.filter(found => is_wanted(query, found.id)).map(found => line_of(found))
}

fn find(folder: Path, id: Id) -> Text {
  claim never uses files except [files.read, io.Folder.lock, io.File.lock]
  claim every contents: List<u8>, chain: List<Entry>, logged: List<Treatment> {
    if has_logged(folder, contents, chain, logged) {
      fails io.Error
        or if logged.first_where(found => found.id == id) is some(found) {
          succeeds and result == line_of(found)
        } else {
          fails Refusal.not_logged
        }
    }
  } by {
    if are_records_of(logged, records_on(chain)) {
      finding_a_key_finds_its_id(id, logged, records_on(chain))
    }
  }

  record = store.find(folder, id.key()) else fail Refusal.not_logged
  treatment.read(record).line()
}

fn scan(folder: Path, query: Query) -> List<Text> {
  claim never uses files except [files.read, io.Folder.lock, io.File.lock]
  claim every contents: List<u8>, chain: List<Entry>, logged: List<Treatment> {
    if has_logged(folder, contents, chain, logged)
        and (query.plot is not none or model.checks_out(contents, chain)) {
      fails io.Error or (succeeds and result == lines_for(query, logged))
    }
  }

  // A scan of all plots gives nothing unless the header vouches for the whole chain.
  claim every contents: List<u8> {
    if query.plot is none and succeeds and store.holds(folder, contents) {
      any store.all returned records { model.vouches_for(contents, records) }
    }
  }

  plot = query.plot else return matching_lines(query, store.all(folder))
  (from, below) = treatment.key_range(plot, query.from, query.to)
  records = store.range(folder, from, below)
  prove every contents: List<u8>, chain: List<Entry>, logged: List<Treatment> {
    if has_logged(folder, contents, chain, logged) {
      are_records_of(within(logged, from, below), records)
        and lines_for(query, within(logged, from, below)) == lines_for(query, logged)
    }
  } by {
    a_range_loses_no_match(query, from, below, logged, records_on(chain))
  }

  matching_lines(query, records)
}

fn matching_lines(query: Query, records: [Record]) -> List<Text> {
  claim every logged: List<Treatment> {
    if are_records_of(logged, records) { succeeds and result == lines_for(query, logged) }
  }

  var lines = List<Text>()
  for done, record in records {
    invariant every logged: List<Treatment> {
      if are_records_of(logged, records) { lines == lines_for(query, logged[..done]) }
    }

    found = treatment.read(record)
    if query.matches(found.id) { lines.push(found.line()) }
  }

  lines
}

fn salvage(folder: Path) -> List<Text> {
  claim never uses files except [files.read, io.Folder.lock, io.File.lock]
  claim every contents: List<u8>, chain: List<Entry>, logged: List<Treatment> {
    if has_logged(folder, contents, chain, logged) and model.checks_out(contents, chain) {
      fails io.Error or (succeeds and result == logged.map(found => line_of(found)))
    }
  }

  // Damage is never passed off as a whole log.
  claim if succeeds {
    any store.salvage returned salvaged {
      not salvaged.is_damaged and result.size == salvaged.records.size
    }
  }

  salvaged = store.salvage(folder)
  lines = salvaged.records.filter_map(record => treatment.from_record(record)?.line())
  if salvaged.is_damaged or lines.size < salvaged.records.size { fail Incomplete { lines } }
  lines
}

// Any change is on the disk by now, so it's done whether or not this can be printed.
fn confirm(lines: [Text]) {
  for line in lines {
    io.write_stdout("{line}\n") catch e {
      Log.line("turf: it's done, but that couldn't be printed: {e}")
    }
  }
}

// The runtime only reports lost output in place of exit code 0. Here it would pass for all that the
// damage had left, so this gives the runtime's codes itself.
fn print_salvaged(lines: [Text]) -> u8 {
  claim result != 0

  io.write_stdout(lines.map(line => "{line}\n").join("")) catch e {
    code: u8 = if e.reason is :closed { 141 } else { 101 }
    return io.report(code, "turf: the log is damaged, and what's left couldn't be printed: {e}")
  }

  io.report(3, "turf: the log is damaged, so treatments may be missing")
}

fn report_each(code: u8, messages: [Text]) -> u8 {
  claim result == code

  io.print_error("turf: {messages.join("\nturf: ")}")
  code
}

fn main() -> u8 {
  claim never uses files except [run]
  claim run.calls.size <= 1

  // A name can move to another log at any moment. So a run looks up one folder at most, and nothing
  // in it is locked, opened or saved by its path.
  claim io.Folder.open_to_edit.calls.size + io.Folder.open_to_read.calls.size <= 1
  claim io.lock never called
    and io.open never called
    and io.open_to_write never called
    and io.save never called
    and io.save_new never called

  claim if run failed _ { result != 0 }

  // The one way to exit with 0 without doing the command is to ask for help.
  claim if result == 0 { run returned _ or cli.read failed _ }

  // Any exit code but 0 and 4 means that no change got past its first stage.
  claim if result != 0 and result != 4 { change.has_changed_nothing() }

  // If a print is lost, the runtime picks the exit code. So there's none after a change.
  claim before Console.print(_) { change.has_changed_nothing() }
  claim never uses Stdout except [Console.print, io.write_stdout, cli.read, cli.report]

  options = cli.read<Options>("turf") catch e { return cli.report(e) }
  lines = run(options.folder.path(), options.command) catch failure {
    // Each failure is worded where it's declared, and gets its exit code here.
    return match failure {
      Refusal(reason) => io.report(1, "turf: {reason}")
      rename.Refusal(reason) => io.report(1, "turf: {reason}")
      rename.Clashing(clashing) => report_each(1, clashing.messages())
      batch.Refused(refused) => report_each(1, refused.messages())
      UnreadableSheet(reason) => io.report(2, "turf: {reason}")
      sheet.Malformed(malformed) => report_each(2, malformed.messages())
      skip_list.Unreadable(reason) => io.report(3, "turf: {reason}")
      treatment.ForeignRecord(reason) => io.report(3, "turf: {reason}")
      log_folder.HardLinked(reason) => io.report(3, "turf: {reason}")
      io.Error(reason) => io.report(3, "turf: {reason}")
      Incomplete(salvaged) => print_salvaged(salvaged.lines)
      change.Unconfirmed(reason) => io.report(4, "turf: {reason}")
    }
  }

  if options.command.is_lookup() {
    for line in lines { Console.print(line) }
  } else {
    confirm(lines)
  }

  0
}
