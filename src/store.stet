// The storage engine: an ordered set of records, kept in a folder. Each call takes the folder's
// lock and opens the file afresh, so no state outlives a failure. Sheets and renames, which know
// about treatments, are in bulk.stet.
import io
import ./change
import ./fresh_file
import ./layout
import ./log_folder { LogFolder, is_locked_to_change, lock_to_change, lock_to_read, name_of_file }
import ./model { records_on }
import ./node { Entry, Record }
import ./scavenge
import ./search
import ./skip_list { SkipList }
import ./trust

// Whether all that's been read of the store was of this file.
pub spec fn holds(folder: Path, contents: [u8]) -> Bool { io.holds(name_of_file(folder), contents) }

pub spec fn has_chain(folder: Path, contents: [u8], chain: [Entry]) -> Bool {
  holds(folder, contents) and model.is_searchable(contents, chain)
}

fn read_with<T: Owned, E>(folder: Path, look: fn(SkipList) -> T fails E) -> T {
  log = lock_to_read(folder)
  look(skip_list.open(log.open()))
}

pub fn find(folder: Path, key: [u8]) -> Record? {
  claim never uses files except [files.read, lock_to_read, io.File.lock]
  claim every contents: List<u8>, chain: List<Entry> {
    if has_chain(folder, contents, chain) {
      fails io.Error
        or (succeeds and result == records_on(chain).first_where(record => record.key == key))
    }
  }

  read_with(folder, list => search.find(list, key).map(found => found.record()))
}

// Returns the records whose keys are at least `from` and less than `below`, in order.
pub fn range(folder: Path, from: [u8], below: [u8]) -> List<Record> {
  claim never uses files except [files.read, lock_to_read, io.File.lock]
  claim every contents: List<u8>, chain: List<Entry> {
    if has_chain(folder, contents, chain) {
      fails io.Error or (succeeds and result == search.between(records_on(chain), from, below))
    }
  }

  read_with(folder, list => search.range(list, from, below).map(found => found.record()))
}

// Returns every record, in order. Unlike a search, this notices a link that's out of date.
pub fn all(folder: Path) -> List<Record> {
  claim never uses files except [files.read, lock_to_read, io.File.lock]
  claim every contents: List<u8>, chain: List<Entry> {
    if has_chain(folder, contents, chain) and model.checks_out(contents, chain) {
      fails io.Error or (succeeds and result == records_on(chain))
    }
  }

  claim every contents: List<u8> {
    if succeeds and holds(folder, contents) { model.vouches_for(contents, result) }
  }

  // If this succeeds, the file is one on which `find` and `range` give just these records.
  claim every contents: List<u8> {
    if succeeds and holds(folder, contents) { model.is_searchable_for(contents, result) }
  }

  read_with(folder, list => trust.records(list))
}

pub data Salvaged { records: List<Record>, is_damaged: Bool }

// Returns what `all` does, or if that would report damage, the records that are left.
pub fn salvage(folder: Path) -> Salvaged {
  claim never uses files except [files.read, lock_to_read, io.File.lock]
  claim every contents: List<u8>, chain: List<Entry> {
    if has_chain(folder, contents, chain) and model.checks_out(contents, chain) {
      fails io.Error or (succeeds and not result.is_damaged and result.records == records_on(chain))
    }
  }

  claim every contents: List<u8> {
    if succeeds and holds(folder, contents) {
      model.vouches_for(contents, result.records)
        or (result.is_damaged and result.records == scavenge.records_in(contents))
    }
  }

  log = lock_to_read(folder)
  {
    list = skip_list.open(log.open())
    nodes = trust.checked_walk(list)

    // A stray upper link is damage, but the chain is still right. A search of every offset would
    // bring back the removed nodes.
    is_damaged = trust.has_stray_link(list, nodes)
    Salvaged { records: nodes.map(found => found.record()), is_damaged }
  } catch skip_list.Unreadable(_) {
    contents = log.open().read_all()
    Salvaged { records: scavenge.records_in(contents), is_damaged: true }
  }
}

// Rebuilds the upper links, frees the space of removed records, and returns how many records there
// are. An add or a remove does this first if the change before it was cut off, if the file's format
// is old or a tally is damaged, or if a stale upper link would lead it off the chain.
pub fn recover(folder: Path) -> Size {
  claim never uses files except [files.read, lock_to_change, io.File.lock, fresh_file.rebuild]
  claim before LogFolder.open(log) { is_locked_to_change(folder, log) }
  claim if succeeds { fresh_file.rebuild returned result }
  claim before fresh_file.rebuild(into, list) {
    is_locked_to_change(folder, into) and list.file.name == name_of_file(folder)
  }

  log = lock_to_change(folder)
  fresh_file.rebuild(log, skip_list.open(log.open()))
}

// Recovers first if the file isn't settled, or if a stale upper link would lead a change of this
// key off the chain.
fn open_to_change(log: LogFolder, key: [u8]) -> SkipList {
  claim never uses files except [
    files.read,
    LogFolder.sync,
    LogFolder.open_to_write,
    fresh_file.rebuild,
  ]
  claim if succeeds {
    result.is_settled() and result.file.name == name_of_file(log.path)
  }

  claim before fresh_file.rebuild(into, list) {
    into == log
      and list.file.name == name_of_file(log.path)
      and (not list.is_settled() or trust.change_starts_on_chain returned false)
  }

  // A settled file that searches can trust is handed on as it is, and only a failing disk stops
  // that.
  claim every contents: List<u8>, chain: List<Entry> {
    if has_chain(log.path, contents, chain) and model.is_settled(contents) {
      fails io.Error or (succeeds and result.holds(contents))
    }
  }

  log.sync()
  list = skip_list.open(log.open_to_write())
  if list.is_settled() and trust.change_starts_on_chain(list, key) { return list }

  _ = fresh_file.rebuild(log, list)
  rebuilt = skip_list.open(log.open_to_write())
  if not rebuilt.is_settled() { fail skip_list.Unreadable.damaged(layout.seal_at) }
  rebuilt
}

// Makes the store if there's none. Returns false, and changes nothing, if the key is taken.
pub fn insert(folder: Path, record: Record) -> Bool {
  require not record.key.is_empty()
  claim if succeeds {
    after io.File.write_at(_, _, _) returned _ { io.File.sync returned _ }
  }

  claim never uses files except [
    files.read,
    io.make_folders,
    lock_to_change,
    fresh_file.create,
    open_to_change,
    change.insert,
  ]
  claim before fresh_file.create(log) { is_locked_to_change(folder, log) and not log.has_file() }
  claim before open_to_change(log, _) { is_locked_to_change(folder, log) }
  claim before change.insert(list, added) {
    added == record and list.file.name == name_of_file(folder)
  }

  claim change.insert.calls.size <= 1
  claim if succeeds { change.insert returned result }
  claim if succeeds {
    if result { change.carry_out returned _ } else { change.has_changed_nothing() }
  }

  claim if fails { fails change.Unconfirmed or change.has_changed_nothing() }

  io.make_folders(folder)
  log = lock_to_change(folder)
  if not log.has_file() { fresh_file.create(log) }

  change.insert(open_to_change(log, record.key), record)
}

// Returns the record that was removed, or none if no record has this key.
pub fn remove(folder: Path, key: [u8]) -> Record? {
  claim if succeeds {
    after io.File.write_at(_, _, _) returned _ { io.File.sync returned _ }
  }

  claim never uses files except [lock_to_change, open_to_change, change.remove]
  claim before open_to_change(log, _) { is_locked_to_change(folder, log) }
  claim before change.remove(list, removed) {
    removed == key and list.file.name == name_of_file(folder)
  }

  claim change.remove.calls.size <= 1
  claim if succeeds { change.remove returned result }
  claim if succeeds {
    if result is none { change.has_changed_nothing() } else { change.carry_out returned _ }
  }

  claim if fails { fails change.Unconfirmed or change.has_changed_nothing() }

  log = lock_to_change(folder)
  change.remove(open_to_change(log, key), key)
}
