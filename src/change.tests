// These tests stop a change at each of its disk operations in turn.
import system { FakeDisk }
import ./helpers {
  Number, chain_records, expect_exact_links, expect_sound, file, key_for, open_bytes, record_for,
  records_for, saved_list, start_with,
}
import ./layout
import ./scavenge
import ./store
import ./word

with Fs, Disk, FileInfo, FileControl = FakeDisk.new()

const starting: List<u8> = [2, 4, 6, 8, 10, 12, 14]

// This is more than a change makes, even if it has to recover first.
const max_operations = 25

data Change { number: Number, is_insert: Bool }

// Inserts and removes at the start of the chain, at its end, and at a tall node.
fn each_change() -> Change {
  number = each(0, 9, 15, 2, 8, 14)
  Change { number: Number(number), is_insert: not starting.has(u8(number)) }
}

// Returns whether the change was reported as done.
fn Change.attempt(self) -> Bool { @attempt_with(record_for(@number)) }

fn Change.attempt_with(self, record: Record) -> Bool {
  {
    if @is_insert { _ = store.insert("log", record) } else { _ = store.remove("log", record.key) }
  } catch _ {
    return false
  }

  true
}

fn Change.applied_to(self, numbers: [u8]) -> List<u8> {
  if @is_insert { numbers + [@number] } else { numbers.filter(number => number != @number) }
}

// Returns the list's records, once a search for each key has agreed with the walk.
fn agreed_records(list: SkipList) -> List<Record> {
  records = chain_records(list)
  for number in 0..16 {
    expect search.find(list, key_for(number)).map(found => found.record())
      == records.first_where(record => record.key == key_for(number))
  }

  records
}

// The proof that recovery accepts what a crash leaves has to assume that no bytes spell a node by
// chance. This tries its conclusion on real ones.
fn expect_few_orphans(list: SkipList) {
  (bytes, on_chain) = (list.file.read_all(), list.walk().map(found => found.at))
  var orphans = 0
  for at in 0..bytes.size {
    if scavenge.is_logged_at(bytes, at) and not on_chain.has(at) { orphans += 1 }
  }

  expect orphans <= if list.is_settled() { 0 } else { 1 }
}

fn expect_all_or_nothing(list: SkipList, change: Change, was_done: Bool) {
  records = agreed_records(list)
  expect records == records_for(change.applied_to(starting))
    or (not was_done and records == records_for(starting))
  expect_few_orphans(list)
  if list.is_sealed { expect_sound(list) }
}

test "a kill at any byte of any write leaves all of the change or none" {
  start_with(starting)
  change = each_change()
  var bytes = copy Fs.files[file]

  // The change has to cope with a copy of a link that had already gone bad.
  if each(none, some(0), some(word.size)) is some(copy_at) {
    owner = search.locate(saved_list(), key_for(change.number)).before
    bytes[owner.at + copy_at] ^= 1
    io.save(file, bytes)
  }

  earlier_writes = Disk.write_at.calls.size
  expect change.attempt()
  writes = Disk.write_at.calls[earlier_writes..].map(call => Write {
    at: call.args.at,
    bytes: call.args.data,
  })

  expect writes.size >= 5

  outcomes = [records_for(starting), records_for(change.applied_to(starting))]
  for write in writes {
    for index, byte in write.bytes {
      at = write.at + index
      if at == bytes.size { bytes.push(byte) } else { bytes[at] = byte }
      expect outcomes.has(agreed_records(open_bytes(bytes)))
    }
  }

  expect bytes == Fs.files[file]
  expect_sound(saved_list())
}

test "a power cut at any moment leaves all of the change or none, and recovery keeps that" {
  start_with(starting)
  change = each_change()
  Disk.garbles_torn_writes = true
  Disk.power_loss_after = each(0..=max_operations)
  is_cut = Disk.power_loss_after < max_operations
  was_done = change.attempt()
  expect was_done or is_cut
  Disk.restart(each(0..8))
  expect_all_or_nothing(saved_list(), change, was_done)

  records = agreed_records(saved_list())
  expect store.recover("log") == records.size
  expect agreed_records(saved_list()) == records
  expect_sound(saved_list())
}

test "what's done after a failed write or sync survives a power cut" {
  start_with(starting)
  change = each_change()
  Fs.failing_changes = [each(0..max_operations)]
  was_done = change.attempt()
  Fs.failing_changes = []
  if each(false, true) { Disk.lose_added_bytes() }
  if each(false, true) { Disk.drop_cache() }
  expect_all_or_nothing(saved_list(), change, was_done)

  expect change.attempt() and store.insert("log", record_for(7))
  Disk.restart(0)
  expect agreed_records(saved_list()) == records_for(change.applied_to(starting) + [7])
  expect_sound(saved_list())
}

type Operation = Int where 0 <= it < max_operations

// A change that's stopped late leaves the most that isn't on the disk, so those faults count back
// from its end.
type Fault =
  | no_fault
  | failure(Operation)
  | power_cut(Operation, seed: u8)
  | kill(Operation)
  | late_failure(Margin, drops_cache: Bool)
  | late_kill(Margin)
  | early_power_cut(Margin, seed: u8)

type Margin = Int where 0 <= it < 4

// Returns how many operations the change would make, by trying it on a copy of the disk.
fn Change.operations(self) -> Int {
  with Fs, Disk, FileInfo, FileControl = Disk.at_snapshot() {
    before = Disk.changes_tried
    _ = @attempt()
    Disk.changes_tried - before
  }
}

// Makes each change under its fault. `promised` says whether each key has to be there, and is none
// while the last change to it is in doubt.
fn run_with_faults(steps: [(Change, Fault)], take promised: List<Bool?>) {
  (change, fault) = steps.first() else return
  last = max(change.operations() - 1, 0)
  expect last < max_operations
  match fault {
    :no_fault => {}
    :failure(operation) => Fs.failing_changes = [operation]
    :power_cut(operation, _) => Disk.power_loss_after = operation
    :kill(operation) => Disk.snapshot_at = operation
    :late_failure(margin, _) => Fs.failing_changes = [max(last - margin, 0)]
    :late_kill(margin) => Disk.snapshot_at = max(last - margin, 0)
    :early_power_cut(margin, _) => Disk.power_loss_after = 3 + 2 * margin
  }

  was_done = change.attempt() and not Disk.has_snapshot()
  Fs.failing_changes = []
  Disk.snapshot_at = -1
  if fault is :power_cut(_, seed) | :early_power_cut(_, seed) { Disk.restart(seed) }
  if fault is :late_failure(_, true) { Disk.drop_cache() }

  expect was_done or fault is not :no_fault
  if was_done {
    promised[change.number] = change.is_insert
  } else if promised[change.number] != change.is_insert {
    promised[change.number] = none
  }

  with Fs, Disk, FileInfo, FileControl = Disk.at_snapshot() {
    records = agreed_records(saved_list())
    expect store.all("log") == records
    expect_few_orphans(saved_list())
    expect records == records_for(
      List
        .filled_by(16, number => u8(number))
        .filter(number => promised[number] else records.has(record_for(number)))
    )

    run_with_faults(steps[1..], promised)
  }
}

fn start_run(steps: [(Change, Fault)]) {
  start_with(starting)
  Disk.garbles_torn_writes = true
  run_with_faults(steps, List.filled_by(16, number => some(starting.has(u8(number)))))
}

test "through any run of faults, what was reported as done holds" (steps: List<(Change, Fault)>) {
  start_run(steps)
}

test "no power cut damages a log, however late the change before it was stopped" {
  first = each(Change { number: 9, is_insert: true }, Change { number: 14, is_insert: false })
  second = each(Change { number: 3, is_insert: true }, Change { number: 8, is_insert: false })
  margin = Margin(each(0..2))
  stop = each(Fault.late_kill(margin), Fault.late_failure(margin, false))
  start_run([(first, stop), (second, :power_cut(Operation(each(0..12)), u8(each(0..8))))])
}

// A failed sync loses whole blocks. These records put the seal and the links in different ones.
fn large_record(number: u8) -> Record {
  Record { key: key_for(number), value: List.filled(1500 + 300 * Int(number), number) }
}

type Aftermath = cache_kept | cache_dropped | added_bytes_lost

test "in a file of many blocks, the changes that follow a failure survive a power cut" {
  io.make_folders("log")
  io.save(file, layout.build(starting.map(number => large_record(number))))
  change = each_change()
  Fs.failing_changes = [each(0..max_operations)]
  was_done = change.attempt_with(large_record(change.number))
  Fs.failing_changes = []
  match each(Aftermath.all) {
    :cache_kept => {}
    :cache_dropped => Disk.drop_cache()
    :added_bytes_lost => Disk.lose_added_bytes()
  }

  expect store.remove("log", key_for(4)) is not none and store.insert("log", large_record(7))
  Disk.restart(0)

  unchanged = starting.filter(number => number != 4) + [7]
  changed = change.applied_to(unchanged).sorted()
  records = agreed_records(saved_list())
  expect records == changed.map(number => large_record(number))
    or (not was_done and records == unchanged.sorted().map(number => large_record(number)))
  expect_exact_links(saved_list())
}

test "an add that's killed, and a power cut in the next, leave a log that recovers" {
  expect store.insert("log", record_for(1))
  Disk.snapshot_at = each(0..max_operations)
  expect store.insert("log", record_for(2))
  with Fs, Disk, FileInfo, FileControl = Disk.at_snapshot() {
    Disk.power_loss_after = each(0..8)
    _ = Change { number: 3, is_insert: true }.attempt()
    Disk.restart(each(0..8))
    records = saved_list().walk().map(found => found.record())
    expect records.has(record_for(1)) and store.recover("log") == records.size
  }
}
