// The storage engine: an ordered set of records, kept in a folder. Each call takes the folder's
// lock and opens the file afresh, so no state outlives a failure.
import io
import ./batch { Counts }
import ./change
import ./fresh_file
import ./layout
import ./log_folder { LogFolder, lock_to_change, lock_to_read, name_of_file }
import ./model { records_on }
import ./node { Entry, Record }
import ./rename
import ./scavenge
import ./search
import ./sheet { Sheet }
import ./skip_list { SkipList }
import ./treatment { Name }
import ./trust

// Whether all that's been read of the store was of this file.
pub spec fn holds(folder: Path, contents: [u8]) -> Bool { io.holds(name_of_file(folder), contents) }

pub spec fn has_chain(folder: Path, contents: [u8], chain: [Entry]) -> Bool {
  holds(folder, contents) and model.is_searchable(contents, chain)
}

spec fn is_locked_to_change(folder: Path, log: LogFolder) -> Bool {
  log.path == folder and lock_to_change returned log
}

fn read_with<T: Owned, E>(folder: Path, look: fn(SkipList) -> T fails E) -> T {
  log = lock_to_read(folder)
  look(skip_list.open(log.open()))
}

pub fn find(folder: Path, key: [u8]) -> Record? {
  claim never uses files except [files.read, lock_to_read, io.File.lock]
  claim every contents: List<u8>, chain: List<Entry> {
    if has_chain(folder, contents, chain) {
      fails io.Error
        or (succeeds and result == records_on(chain).first_where(record => record.key == key))
    }
  }

  read_with(folder, list => search.find(list, key).map(found => found.record()))
}

// Returns the records whose keys are at least `from` and less than `below`, in order.
pub fn range(folder: Path, from: [u8], below: [u8]) -> List<Record> {
  claim never uses files except [files.read, lock_to_read, io.File.lock]
  claim every contents: List<u8>, chain: List<Entry> {
    if has_chain(folder, contents, chain) {
      fails io.Error or (succeeds and result == search.between(records_on(chain), from, below))
    }
  }

  read_with(folder, list => search.range(list, from, below).map(found => found.record()))
}

// Returns every record, in order. Unlike a search, this notices a link that's out of date.
pub fn all(folder: Path) -> List<Record> {
  claim never uses files except [files.read, lock_to_read, io.File.lock]
  claim every contents: List<u8>, chain: List<Entry> {
    if has_chain(folder, contents, chain) and model.checks_out(contents, chain) {
      fails io.Error or (succeeds and result == records_on(chain))
    }
  }

  claim every contents: List<u8> {
    if succeeds and holds(folder, contents) { model.vouches_for(contents, result) }
  }

  // If this succeeds, the file is one on which `find` and `range` give just these records.
  claim every contents: List<u8> {
    if succeeds and holds(folder, contents) { model.is_searchable_for(contents, result) }
  }

  read_with(folder, list => trust.records(list))
}

pub data Salvaged { records: List<Record>, is_damaged: Bool }

// Returns what `all` does, or if that would report damage, the records that are left.
pub fn salvage(folder: Path) -> Salvaged {
  claim never uses files except [files.read, lock_to_read, io.File.lock]
  claim every contents: List<u8>, chain: List<Entry> {
    if has_chain(folder, contents, chain) and model.checks_out(contents, chain) {
      fails io.Error or (succeeds and not result.is_damaged and result.records == records_on(chain))
    }
  }

  claim every contents: List<u8> {
    if succeeds and holds(folder, contents) {
      model.vouches_for(contents, result.records)
        or (result.is_damaged and result.records == scavenge.records_in(contents))
    }
  }

  log = lock_to_read(folder)
  {
    list = skip_list.open(log.open())
    nodes = trust.checked_walk(list)

    // A stray upper link is damage, but the chain is still right. A search of every offset would
    // bring back the removed nodes.
    is_damaged = trust.has_stray_link(list, nodes)
    Salvaged { records: nodes.map(found => found.record()), is_damaged }
  } catch skip_list.Unreadable(_) {
    contents = log.open().read_all()
    Salvaged { records: scavenge.records_in(contents), is_damaged: true }
  }
}

// Rebuilds the upper links, frees the space of removed records, and returns how many records there
// are. An add or a remove does this first if the change before it was cut off, if the file's format
// is old or a tally is damaged, or if a stale upper link would lead it off the chain.
pub fn recover(folder: Path) -> Size {
  claim never uses files except [files.read, lock_to_change, io.File.lock, fresh_file.rebuild]
  claim before LogFolder.open(log) { is_locked_to_change(folder, log) }
  claim if succeeds { fresh_file.rebuild returned result }
  claim before fresh_file.rebuild(into, list) {
    is_locked_to_change(folder, into) and list.file.name == name_of_file(folder)
  }

  log = lock_to_change(folder)
  fresh_file.rebuild(log, skip_list.open(log.open()))
}

// Recovers first if the file isn't settled, or if a stale upper link would lead a change of this
// key off the chain.
fn open_to_change(log: LogFolder, key: [u8]) -> SkipList {
  claim never uses files except [
    files.read,
    LogFolder.sync,
    LogFolder.open_to_write,
    fresh_file.rebuild,
  ]
  claim if succeeds {
    result.is_settled() and result.file.name == name_of_file(log.path)
  }

  claim before fresh_file.rebuild(into, list) {
    into == log
      and list.file.name == name_of_file(log.path)
      and (not list.is_settled() or trust.change_starts_on_chain returned false)
  }

  // A settled file that searches can trust is handed on as it is, and only a failing disk stops
  // that.
  claim every contents: List<u8>, chain: List<Entry> {
    if has_chain(log.path, contents, chain) and model.is_settled(contents) {
      fails io.Error or (succeeds and result.holds(contents))
    }
  }

  log.sync()
  list = skip_list.open(log.open_to_write())
  if list.is_settled() and trust.change_starts_on_chain(list, key) { return list }

  _ = fresh_file.rebuild(log, list)
  rebuilt = skip_list.open(log.open_to_write())
  if not rebuilt.is_settled() { fail skip_list.Unreadable.damaged(layout.seal_at) }
  rebuilt
}

// Makes the store if there's none. Returns false, and changes nothing, if the key is taken.
pub fn insert(folder: Path, record: Record) -> Bool {
  require not record.key.is_empty()
  claim if succeeds {
    after io.File.write_at(_, _, _) returned _ { io.File.sync returned _ }
  }

  claim never uses files except [
    files.read,
    io.make_folders,
    lock_to_change,
    fresh_file.create,
    open_to_change,
    change.insert,
  ]
  claim before fresh_file.create(log) { is_locked_to_change(folder, log) and not log.has_file() }
  claim before open_to_change(log, _) { is_locked_to_change(folder, log) }
  claim before change.insert(list, added) {
    added == record and list.file.name == name_of_file(folder)
  }

  claim change.insert.calls.size <= 1
  claim if succeeds { change.insert returned result }
  claim if succeeds {
    if result { change.carry_out returned _ } else { change.has_changed_nothing() }
  }

  claim if fails { fails change.Unconfirmed or change.has_changed_nothing() }

  io.make_folders(folder)
  log = lock_to_change(folder)
  if not log.has_file() { fresh_file.create(log) }

  change.insert(open_to_change(log, record.key), record)
}

// Returns the record that was removed, or none if no record has this key.
pub fn remove(folder: Path, key: [u8]) -> Record? {
  claim if succeeds {
    after io.File.write_at(_, _, _) returned _ { io.File.sync returned _ }
  }

  claim never uses files except [lock_to_change, open_to_change, change.remove]
  claim before open_to_change(log, _) { is_locked_to_change(folder, log) }
  claim before change.remove(list, removed) {
    removed == key and list.file.name == name_of_file(folder)
  }

  claim change.remove.calls.size <= 1
  claim if succeeds { change.remove returned result }
  claim if succeeds {
    if result is none { change.has_changed_nothing() } else { change.carry_out returned _ }
  }

  claim if fails { fails change.Unconfirmed or change.has_changed_nothing() }

  log = lock_to_change(folder)
  change.remove(open_to_change(log, key), key)
}

// Whether a sheet starts from these records: all that the file vouches for, or none if the sheet
// may make the log and that was found missing.
spec fn starts_from(log: LogFolder, given: Sheet, contents: [u8], records: [Record]) -> Bool {
  model.vouches_for(contents, records)
    or (records.size == 0 and given.may_make_log() and not log.has_file())
}

fn records_before(log: LogFolder, given: Sheet) -> List<Record> {
  claim never uses files except [files.read, io.File.lock]
  claim every contents: List<u8> {
    if succeeds and holds(log.path, contents) {
      starts_from(log, given, contents, result) and model.are_in_order(result)
    }
  }

  // Neither a crash nor the first format stops it.
  claim every contents: List<u8>, chain: List<Entry> {
    if has_chain(log.path, contents, chain) and model.checks_out(contents, chain) {
      fails io.Error or succeeds
    }
  }

  if given.may_make_log() and not log.has_file() { return [] }
  list = skip_list.open(log.open())
  records = trust.records(list)

  prove every contents: List<u8> {
    if holds(log.path, contents) { model.vouches_for(contents, records) }
  }

  records
}

// Makes all of a sheet's changes or none, by replacing the file. It does that even if every line is
// skipped, since what was read may not be on the disk yet.
pub fn apply(folder: Path, given: Sheet) -> Counts {
  claim never uses files except [
    files.read,
    io.make_folders,
    lock_to_change,
    io.File.lock,
    LogFolder.sync,
    fresh_file.replace_records,
  ]
  claim before records_before(from, wanted) {
    is_locked_to_change(folder, from) and wanted == given
  }

  claim before batch.apply(records, lines) {
    records_before returned records and lines == given.lines
  }

  claim before batch.count_on_empty_log(lines) { lines == given.lines and given.may_make_log() }

  // The one write is of what the accepted sheet leaves.
  claim fresh_file.replace_records.calls.size <= 1
  claim before fresh_file.replace_records(into, left) {
    is_locked_to_change(folder, into)
      and any batch.apply returned outcome { left == outcome.records }
  }

  claim if succeeds {
    fresh_file.replace_records returned _
      and any batch.apply returned outcome { result == outcome.counts }
  }

  claim if fails { fails change.Unconfirmed or change.has_changed_nothing() }

  if given.may_make_log() {
    // There's no lock without a folder, and a refused sheet mustn't leave one behind.
    if not io.exists(folder) { _ = batch.count_on_empty_log(given.lines) }
    io.make_folders(folder)
  }

  log = lock_to_change(folder)

  // If this sheet was cut off just after its rename, it may now be refused as already done.
  log.sync()
  outcome = batch.apply(records_before(log, given), given.lines)
  fresh_file.replace_records(log, outcome.records)
  outcome.counts
}

// Gives the answer that `apply` would, but only reads.
pub fn preview(folder: Path, given: Sheet) -> Counts {
  claim never uses files except [files.read, lock_to_read, io.File.lock]

  log = lock_to_read(folder) catch e {
    if e.reason is :missing and given.may_make_log() {
      return batch.count_on_empty_log(given.lines)
    }

    fail e
  }

  log.refuse_hard_links()
  batch.apply(records_before(log, given), given.lines).counts
}

// Moves all of a plot's treatments or none, by replacing the file. Returns how many it had.
pub fn rename_plot(folder: Path, from: Name, to: Name) -> Size {
  claim never uses files except [
    files.read,
    lock_to_change,
    io.File.lock,
    LogFolder.sync,
    fresh_file.replace_records,
  ]
  claim before LogFolder.open(log) { is_locked_to_change(folder, log) }
  claim before rename.apply(records, old_plot, new_plot) {
    old_plot == from and new_plot == to and every contents: List<u8> {
      if holds(folder, contents) { model.vouches_for(contents, records) }
    }
  }

  // Neither a crash nor the first format is taken for damage.
  claim every contents: List<u8>, chain: List<Entry> {
    if has_chain(folder, contents, chain) and model.checks_out(contents, chain) {
      never fails skip_list.Unreadable
    }
  }

  // The one write is of what the accepted rename leaves.
  claim fresh_file.replace_records.calls.size <= 1
  claim before fresh_file.replace_records(into, left) {
    is_locked_to_change(folder, into)
      and any rename.apply returned outcome { left == outcome.records }
  }

  claim if succeeds {
    fresh_file.replace_records returned _
      and any rename.apply returned outcome { result == outcome.count }
  }

  claim if fails { fails change.Unconfirmed or change.has_changed_nothing() }

  log = lock_to_change(folder)

  // If this was cut off just after it replaced the file, it's now refused as already done.
  log.sync()
  outcome = rename.apply(trust.records(skip_list.open(log.open())), from, to)
  fresh_file.replace_records(log, outcome.records)
  outcome.count
}
