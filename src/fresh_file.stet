// Saves a fresh file as the log's, atomically. That's how a log is made, recovered, or changed in
// many records at once.
//
// A save can fail after the fresh file has taken the old one's place. For `create` and `rebuild`
// that's a plain disk error, with exit code 3, since the log has the same records either way. Only
// `replace_records` saves other records, so only it can fail with `Unconfirmed`, and exit code 4.
import io
import ./change
import ./layout
import ./log_folder { LogFolder }
import ./model { records_on }
import ./node { Entry, Record }
import ./skip_list { SkipList }
import ./trust

fn save(log: LogFolder, records: [Record]) { log.save(layout.build(records)) }

// Makes a log with no records.
pub fn create(log: LogFolder) {
  claim never uses files except [LogFolder.save]
  claim before LogFolder.save(into, bytes) { into == log and model.is_fresh(bytes, []) }

  save(log, [])
}

// Whether the old file has a whole bottom chain that checks out, and the new one has just that
// chain's records.
spec fn is_rebuilt_from(contents: [u8], rebuilt: [u8]) -> Bool {
  any chain: List<Entry> {
    model.is_bottom_chain(contents, chain)
      and model.checks_out(contents, chain)
      and model.is_fresh(rebuilt, records_on(chain))
  }
}

// Recovers from the bottom chain alone, and returns how many records it has. Repairs in place
// wouldn't do, since after a failed sync a file can read back bytes that will never reach the disk.
pub fn rebuild(log: LogFolder, take list: SkipList) -> Size {
  claim never uses files except [files.read, LogFolder.save]
  claim if succeeds { LogFolder.save returned _ }
  claim LogFolder.save.calls.size <= 1
  claim before LogFolder.save(into, rebuilt) {
    into == log and every contents: List<u8> {
      if list.holds(contents) { is_rebuilt_from(contents, rebuilt) }
    }
  }

  // Only a failing disk, or a bottom chain that's broken or out of date, stops it.
  claim every contents: List<u8>, chain: List<Entry> {
    if list.holds(contents)
        and model.is_bottom_chain(contents, chain)
        and model.checks_out(contents, chain) {
      fails io.Error or (succeeds and result == records_on(chain).size)
    }
  }

  records = trust.checked_walk(list).map(found => found.record())
  save(log, records)
  records.size
}

// Leaves the log with just these records.
pub fn replace_records(log: LogFolder, records: [Record]) {
  claim never uses files except [LogFolder.save]
  claim LogFolder.save.calls.size <= 1
  claim before LogFolder.save(into, bytes) {
    into == log and if model.are_in_order(records) { model.is_fresh(bytes, records) }
  }

  claim if succeeds { LogFolder.save returned _ }
  claim if fails io.Error(cause) {
    cause.reason is not :other and LogFolder.save never returned _
  }

  save(log, records) catch cause {
    // Once the new file may have its name, a save only fails with :other.
    if cause.reason is not :other { fail cause }
    fail change.Unconfirmed { cause }
  }
}
