// Runs sheets and renames. Each works out its changes on all of the records in memory, and makes
// all of them or none by replacing the file.
import io
import ./batch { Counts }
import ./change
import ./fresh_file
import ./log_folder { LogFolder, is_locked_to_change, lock_to_change, lock_to_read }
import ./model
import ./node { Entry, Record }
import ./rename
import ./sheet { Sheet }
import ./skip_list
import ./store { has_chain, holds }
import ./treatment { Name }
import ./trust

// Replaces the log's records with those that `revise` makes of them, and returns its answer. It
// does that even if they're the same, since what was read may not be on the disk yet.
fn rewrite<T: Owned, E>(
  folder: Path,
  may_make_log: Bool,
  revise: fn(take List<Record>) -> (List<Record>, T) fails E,
) -> T {
  log = lock_to_change(folder)

  // If this command was cut off just after it replaced the file, it may now be refused as already
  // done. That has to stay true after a power cut.
  log.sync()
  (left, answer) = revise(records_before(log, may_make_log))
  fresh_file.replace_records(log, left)
  answer
}

// Whether a command starts from these records: all that the file vouches for, or none if it may
// make the log and that was found missing.
spec fn starts_from(log: LogFolder, may_make_log: Bool, contents: [u8], records: [Record]) -> Bool {
  model.vouches_for(contents, records)
    or (records.size == 0 and may_make_log and not log.has_file())
}

fn records_before(log: LogFolder, may_make_log: Bool) -> List<Record> {
  claim never uses files except [files.read, io.File.lock]
  claim every contents: List<u8> {
    if succeeds and holds(log.path, contents) {
      starts_from(log, may_make_log, contents, result) and model.are_in_order(result)
    }
  }

  // Neither a crash nor the first format stops it.
  claim every contents: List<u8>, chain: List<Entry> {
    if has_chain(log.path, contents, chain) and model.checks_out(contents, chain) {
      fails io.Error or succeeds
    }
  }

  if may_make_log and not log.has_file() { return [] }
  list = skip_list.open(log.open())
  records = trust.records(list)

  prove every contents: List<u8> {
    if holds(log.path, contents) { model.vouches_for(contents, records) }
  }

  records
}

pub fn apply_sheet(folder: Path, given: Sheet) -> Counts {
  claim never uses files except [
    files.read,
    io.make_folders,
    lock_to_change,
    io.File.lock,
    LogFolder.sync,
    fresh_file.replace_records,
  ]
  claim before records_before(from, may_make_log) {
    is_locked_to_change(folder, from) and may_make_log == given.may_make_log()
  }

  claim before batch.apply(records, lines) {
    records_before returned records and lines == given.lines
  }

  claim before batch.count_on_empty_log(lines) { lines == given.lines and given.may_make_log() }

  // The one write is of what the accepted sheet leaves.
  claim fresh_file.replace_records.calls.size <= 1
  claim before fresh_file.replace_records(into, left) {
    is_locked_to_change(folder, into)
      and any batch.apply returned outcome { left == outcome.records }
  }

  claim if succeeds {
    fresh_file.replace_records returned _
      and any batch.apply returned outcome { result == outcome.counts }
  }

  claim if fails { fails change.Unconfirmed or change.has_changed_nothing() }

  if given.may_make_log() {
    // There's no lock without a folder, and a refused sheet mustn't leave one behind.
    if not io.exists(folder) { _ = batch.count_on_empty_log(given.lines) }
    io.make_folders(folder)
  }

  rewrite(folder, given.may_make_log(), (take records) => {
    outcome = batch.apply(records, given.lines)
    (outcome.records, outcome.counts)
  })
}

// Gives the answer that `apply_sheet` would, but only reads.
pub fn preview_sheet(folder: Path, given: Sheet) -> Counts {
  claim never uses files except [files.read, lock_to_read, io.File.lock]

  log = lock_to_read(folder) catch e {
    if e.reason is :missing and given.may_make_log() {
      return batch.count_on_empty_log(given.lines)
    }

    fail e
  }

  log.refuse_hard_links()
  batch.apply(records_before(log, given.may_make_log()), given.lines).counts
}

// Returns how many treatments the plot had.
pub fn rename_plot(folder: Path, from: Name, to: Name) -> Size {
  claim never uses files except [
    files.read,
    lock_to_change,
    io.File.lock,
    LogFolder.sync,
    fresh_file.replace_records,
  ]
  claim before LogFolder.open(log) { is_locked_to_change(folder, log) }
  claim before rename.apply(records, old_plot, new_plot) {
    old_plot == from and new_plot == to and every contents: List<u8> {
      if holds(folder, contents) { model.vouches_for(contents, records) }
    }
  }

  // Neither a crash nor the first format is taken for damage.
  claim every contents: List<u8>, chain: List<Entry> {
    if has_chain(folder, contents, chain) and model.checks_out(contents, chain) {
      never fails skip_list.Unreadable
    }
  }

  // The one write is of what the accepted rename leaves.
  claim fresh_file.replace_records.calls.size <= 1
  claim before fresh_file.replace_records(into, left) {
    is_locked_to_change(folder, into)
      and any rename.apply returned outcome { left == outcome.records }
  }

  claim if succeeds {
    fresh_file.replace_records returned _
      and any rename.apply returned outcome { result == outcome.count }
  }

  claim if fails { fails change.Unconfirmed or change.has_changed_nothing() }

  rewrite(folder, false, (take records) => {
    outcome = rename.apply(records, from, to)
    (outcome.records, outcome.count)
  })
}
