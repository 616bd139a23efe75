// These tests damage a log from outside, in ways that no crash does.
import io
import system { FakeDisk }
import ./change
import ./helpers {
  Number, chain_of, chain_records, file, key_for, record_for, records_for, saved_list, start_with,
  toggle,
}
import ./layout
import ./link
import ./node { Node, Record }
import ./search
import ./skip_list { Unreadable }
import ./store
import ./word

with Fs, Disk, FileInfo, FileControl = FakeDisk.new()

type Numbers = List<Number> where it.size <= 16

// Starts a log that has the even numbers, and returns them.
fn start_with_evens() -> List<u8> {
  evens = List.filled_by(8, half => u8(2 * half))
  start_with(evens)
  evens
}

fn overwrite(at: Int, take bytes: List<u8>) { Fs.files[file][at..][..bytes.size].copy_from(bytes) }

// Returns a command's answer, or none if it reports damage, when it has to change nothing.
fn unless_reported<T: Owned, E>(command: fn() -> T fails E | Unreadable) -> T? {
  before = copy Fs.files[file]
  answer = command() catch Unreadable(_) {
    expect Fs.files[file] == before
    return none
  }

  some(answer)
}

// What's written over a link: another link, one copy of any link, the seal, or two runs of a byte.
type Overwrite =
  | whole_link(from: u8)
  | one_copy(from: u8, is_from_second: Bool, is_to_second: Bool)
  | seal
  | runs(first: u8, second: u8)

test "whatever is written over a link, a command is right or reports damage" (
  history: Numbers,
  victim: u8,
  damage: Overwrite,
  later: Numbers,
) {
  var numbers = start_with_evens()
  for number in history { toggle(edit numbers, number) }

  links = chain_of(saved_list()).map(found => found.at)
  (at, bytes) = (links[Int(victim) % links.size], copy Fs.files[file])
  match damage {
    :whole_link(from) => overwrite(at, bytes[links[Int(from) % links.size]..][..link.size])
    :one_copy(from, is_from_second, is_to_second) => {
      source = links[Int(from) % links.size] + word.size * Int(is_from_second)
      overwrite(at + word.size * Int(is_to_second), bytes[source..][..word.size])
    }
    :seal => overwrite(at, bytes[layout.seal_at..][..word.size])
    :runs(first, second) => overwrite(at, List.filled(8, first) + List.filled(8, second))
  }

  for number in later { _ = unless_reported(() => toggle(edit numbers, number)) }
  for number in 0..16 {
    if unless_reported(() => store.find("log", key_for(number))) is some(found) {
      expect found == if numbers.has(u8(number)) { some(record_for(number)) } else { none }
    }
  }

  if unless_reported(() => store.range("log", key_for(3), key_for(16))) is some(records) {
    expect records == records_for(numbers.filter(number => number >= 3))
  }

  if unless_reported(() => store.recover("log")) is not none {
    expect Fs.files[file] == layout.build(records_for(numbers))
  }
}

// A change, and then perhaps the loss of some writes, which were made since an earlier change.
data Step { number: Number, lost: Lost?, since: u8 }
type Lost = whole_link(u8) | first_copy(u8) | every_node
type Steps = List<Step> where it.size <= 24

// Tries to add the number's record, or else to remove it. A search may be wrong after a lost write,
// so `numbers` follows what was reported.
fn try_toggle(edit numbers: List<u8>, number: u8) {
  if store.insert("log", record_for(number)) {
    numbers.push_unique(number)
  } else if store.remove("log", key_for(number)) is not none {
    numbers.retain(other => other != number)
  }
}

// Makes the changes that the damage allows, and returns the numbers that should then be logged.
fn lose_writes(steps: Steps) -> List<u8> {
  var numbers = start_with_evens(), versions = List<List<u8>>()
  var nodes = chain_of(saved_list()).map(found => found.at)
  for step in steps {
    versions.push(Fs.files[file])
    nodes.push_unique(Fs.files[file].size)
    _ = unless_reported(() => try_toggle(edit numbers, step.number))

    lost = step.lost else continue
    earlier = versions[Int(step.since) % versions.size]
    links = nodes.filter(at => at < earlier.size)
    (at, size) = match lost {
      :whole_link(index) => (links[Int(index) % links.size], link.size)
      :first_copy(index) => (links[Int(index) % links.size], word.size)
      :every_node => (layout.head_at, earlier.size - layout.head_at)
    }

    overwrite(at, earlier[at..][..size])
    versions.clear()  // A write that was lost doesn't turn up later.
  }

  numbers
}

test "whichever writes are lost, a recovery keeps every record or reports damage" (steps: Steps) {
  numbers = lose_writes(steps)
  if unless_reported(() => store.recover("log")) is not none {
    expect Fs.files[file] == layout.build(records_for(numbers))
  }
}

test "a lost add and a lost removal of the same record don't cancel out" {
  _ = lose_writes([
    Step { number: 1, lost: :every_node, since: 0 },
    Step { number: 1, lost: none, since: 0 },
    Step { number: 1, lost: :every_node, since: 1 },
  ])

  expect unless_reported(() => store.all("log")) is none
  expect unless_reported(() => store.recover("log")) is none
}

test "a lost write is still noticed once the seal is broken, so no change recovers over it" {
  var numbers = start_with_evens()
  earlier = copy Fs.files[file][layout.head_at..]
  toggle(edit numbers, 5)
  overwrite(layout.head_at, earlier)
  match each(0..3) {
    0 => overwrite(layout.seal_at, List.filled(word.size, u8(0)))
    1 => Fs.files[file].push(7)
    else => Fs.files[file].truncate(layout.head_at + earlier.size)
  }

  expect unless_reported(() => store.all("log")) is none
  expect unless_reported(() => store.insert("log", record_for(1))) is none
}

test "a tally that's damaged or out of date is put right by the next change" {
  var numbers = start_with_evens()
  earlier = copy Fs.files[file]
  toggle(edit numbers, 4)
  at = each(layout.tally_at, layout.next_tally_at)
  overwrite(at, each(copy earlier[at..][..word.size], List.filled(word.size, u8(0))))
  expect store.all("log") == records_for(numbers)

  toggle(edit numbers, 5)
  expect store.all("log") == records_for(numbers)
}

test "whichever writes are lost, salvage gives what was reported as logged" (steps: Steps) {
  logged = records_for(lose_writes(steps))
  salvaged = store.salvage("log").records
  expect salvaged.filter(record => logged.has(record)) == logged

  // Only the loss of whole nodes puts back a removed record's own bytes.
  expect salvaged == logged or steps.any(step => step.lost is some(:every_node))
}

// Adds these records, and then loses the write that linked the first of them in.
fn add_and_lose(numbers: [u8]) {
  owner = search.locate(saved_list(), key_for(numbers[0])).before
  earlier = copy Fs.files[file][owner.at..][..link.size]
  for number in numbers { expect store.insert("log", record_for(number)) }
  overwrite(owner.at, earlier)
}

test "a record that's added again after a lost write is salvaged once, until it's removed" {
  records = records_for(start_with_evens())
  add_and_lose([15])
  again = Record { key: key_for(15), value: copy "another note".bytes }
  expect store.insert("log", again)
  expect store.salvage("log").records == records + [again]

  expect store.remove("log", again.key) == again
  expect store.salvage("log").records == records
}

// This is why a removal records its time.
test "a removal that reaches a key's older node also counts for its newer one" {
  records = records_for(start_with_evens().filter(number => number <= 8))
  io.save(file, layout.build(records))
  add_and_lose([9, 10])
  for number in [9, 10] {
    expect store.insert("log", Record { key: key_for(number), value: [] })
  }

  // Once the second 9 has gone, an upper link leads to the first again, and so to the first 10.
  expect store.remove("log", key_for(9)) is not none

  // The store notices that in so small a file, so this goes round it.
  expect unless_reported(() => store.remove("log", key_for(10))) is none
  expect change.remove(skip_list.open(io.open_to_write(file)), key_for(10)) == record_for(10)
  expect store.salvage("log").records == records
}

test "after a power cut and then damage, only the change that was cut off is in doubt" {
  before = start_with_evens()
  number = each(u8(9), u8(14))
  var after = before.filter(other => other != number)
  if not before.has(number) { after.push(number) }

  Disk.garbles_torn_writes = true
  Disk.power_loss_after = each(0..20)
  was_done = {
    var numbers = copy before
    try_toggle(edit numbers, number)
    true
  } catch _ {
    false
  }

  Disk.restart(each(0..8))
  overwrite(0, List.filled(layout.head_at + node.fixed_size, u8(0)))
  salvaged = store.salvage("log")
  expect salvaged.is_damaged
  expect salvaged.records == records_for(after)
    or (not was_done and salvaged.records == records_for(before))
}

test "a failed read stops salvage, and isn't taken for damage" {
  _ = start_with_evens()
  if each(false, true) { overwrite(0, [0]) }
  Disk.read_at.answer_next(:failed(:other))
  expect store.salvage("log") fails io.Error(_)
}

type History = List<Number> where it.size <= 8

// Makes the changes. Then puts each block back in turn to the bytes that it had before each change,
// and calls `check` with the records that should be logged. The blocks are as small as a sector.
fn with_each_stale_block<E>(history: History, check: fn([Record]) fails E) {
  // This puts 9 and 14 in the second block, and what's added in the third.
  var numbers: List<u8> = [0, 2, 4, 6, 8, 9, 10, 14, 20, 21, 22, 23, 24, 25]
  start_with(numbers)
  var versions = List<List<u8>>()
  for number in history {
    versions.push(Fs.files[file])
    toggle(edit numbers, number)
  }

  latest = copy Fs.files[file]
  for earlier in versions {
    for at in 0..earlier.size by 512 {
      io.save(file, latest)
      overwrite(at, earlier[at..].first_items(512))
      check(records_for(numbers))
    }
  }
}

test "whichever block goes back, one record at most is lost, as in a crash" (history: History) {
  with_each_stale_block(history, logged => {
    if unless_reported(() => store.all("log")) is some(records) {
      expect logged.count(record => not records.has(record)) <= 1
    }

    _ = unless_reported(() => store.insert("log", record_for(16)))
    salvaged = store.salvage("log").records
    expect logged.count(record => not salvaged.has(record)) <= 1
  })
}

// Changes next to a tall node are the ones that write upper links.
fn near_tall(history: History) -> History { history.map(number => Number(9 + number % 7)) }

test "whichever block goes back, searches agree with a whole scan that passes" (history: History) {
  with_each_stale_block(each(history, near_tall(history)), _ => {
    records = unless_reported(() => store.all("log")) else return
    for number in 0..16 {
      key = key_for(number)
      expect store.find("log", key) == records.first_where(record => record.key == key)
      expect store.range("log", key, key_for(99)) == records.filter(record => record.key >= key)
    }
  })
}

test "whichever block goes back, a chain that's still right can be changed and recovered" (
  history: History,
  number: Number,
) {
  with_each_stale_block(each(history, near_tall(history)), logged => {
    if unless_reported(() => chain_records(saved_list())) != some(copy logged) { return }

    record = record_for(number)
    var left = logged.filter(other => other != record)
    if logged.has(record) {
      expect store.remove("log", record.key) == record
    } else {
      expect store.insert("log", record)
      left.push(record)
    }

    expect store.recover("log") == left.size
    expect store.all("log") == left.sorted_by(kept => kept.key[..])
  })
}

test "in a file of several blocks, a stale one leads no add off the chain" {
  numbers = List.filled_by(128, half => u8(2 * half))
  tall = each(numbers[1..127].filter(number => layout.height_for(key_for(number)) > 0))
  start_with(numbers)
  var left = copy numbers
  toggle(edit left, tall - 1)
  earlier = copy Fs.files[file]
  for number in [tall, tall + 2] { toggle(edit left, number) }

  at = each(0, 4096, 8192)
  overwrite(at, earlier[at..].first_items(4096))
  if unless_reported(() => chain_records(saved_list())) != records_for(left) { return }
  toggle(edit left, tall + 1)
  expect store.recover("log") == left.size
  expect store.all("log") == records_for(left)
}

// Breaks the seal, and puts in the tallies that these files have.
fn leave_header(with_tally: [u8], with_next_tally: [u8]) {
  overwrite(layout.seal_at, List.filled(word.size, u8(0)))
  overwrite(layout.tally_at, with_tally[layout.tally_at..][..word.size])
  overwrite(layout.next_tally_at, with_next_tally[layout.next_tally_at..][..word.size])
}

test "tallies that are two changes apart vouch for the chain between them" {
  var numbers = start_with_evens()
  before = copy Fs.files[file]
  toggle(edit numbers, each(u8(5), u8(6)))
  (between, logged) = (copy Fs.files[file], records_for(numbers))
  toggle(edit numbers, each(u8(9), u8(10)))
  after = copy Fs.files[file]

  io.save(file, between + after[between.size..])
  leave_header(before, after)
  expect store.all("log") == logged
}

test "a header from the middle of a lost add doesn't vouch for a later change" {
  var numbers = start_with_evens()
  before = copy Fs.files[file]
  add_and_lose([5])
  during = copy Fs.files[file]
  toggle(edit numbers, each(u8(11), u8(12)))

  leave_header(before, during)
  expect unless_reported(() => store.recover("log")) is none
}
