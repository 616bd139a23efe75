// What the tests of several modules share.
import io
import ./layout
import ./link
import ./node { Node, Record }
import ./skip_list { SkipList }
import ./store
import ./trust

pub const file = "log/records.skip"

// There are few keys, so that changes often name the same one. Only 9 and 14 have upper links.
pub type Number = u8 where it < 16

pub fn key_for(number: Int) -> List<u8> { copy "key {number.zero_pad(3)}".bytes }

pub fn record_for(number: Int) -> Record {
  Record { key: key_for(number), value: copy "value {number}".bytes }
}

// Returns one record for each different number, in the order of their keys.
pub fn records_for(numbers: [u8]) -> List<Record> {
  Set.of(numbers).keys().sorted().map(number => record_for(number))
}

// The program wrote one of these in each format. Greens 1 to 12 were added in turn, 2 and 5 were
// removed, 5 was added again, and 12 was removed.
pub const first_format_log: [u8] = embed "../test/format-1.skip"
pub const second_format_log: [u8] = embed "../test/format-2.skip"

// An older build wrote this. Green 1 was added, the add of green 2 was killed before its last sync,
// and the power failed early in the add of green 3.
pub const twice_crashed_log: [u8] = embed "../test/two-crashes.skip"

pub fn open_bytes(bytes: [u8]) -> SkipList {
  io.save("list", bytes, durable: false)
  skip_list.open(io.open("list"))
}

// Makes a fresh log with these numbers' records.
pub fn start_with(numbers: [u8]) {
  io.make_folders("log")
  io.save(file, layout.build(records_for(numbers)))
}

// Adds the number's record to the log if it's missing, and otherwise removes it.
pub fn toggle(edit numbers: List<u8>, number: u8) {
  if numbers.has(number) {
    removed = store.remove("log", key_for(number))
    expect removed == record_for(number)
    numbers.retain(other => other != number)
  } else {
    was_added = store.insert("log", record_for(number))
    expect was_added
    numbers.push(number)
  }
}

pub fn saved_list() -> SkipList { skip_list.open(io.open(file)) }

// Returns the head, and then the other nodes of the bottom chain.
pub fn chain_of(list: SkipList) -> List<Node> { [list.head()] + list.walk() }

// Returns the records that a recovery would keep.
pub fn chain_records(list: SkipList) -> List<Record> {
  trust.checked_walk(list).map(found => found.record())
}

pub fn point_upper_links(edit bytes: List<u8>, owner: Node, target: u64) {
  for level in 0..owner.height { bytes.store_le64(owner.upper_link_at(level), target) }
}

// Checks the seal and the spare links, and that each upper link leads to the next node that's as
// tall.
pub fn expect_exact_links(list: SkipList) {
  expect list.is_sealed
  chain = chain_of(list)
  for index, owner in chain {
    expect owner.has_spare_link()
    for level in 0..owner.height {
      next = chain[index + 1..].first_where(later => later.height > level)
      expect owner.upper_link(level) == u64(next?.at else link.end)
    }
  }
}

// Also checks that no node off the chain is readable. That tries every offset, so it's for small
// files.
pub fn expect_sound(list: SkipList) {
  expect_exact_links(list)
  bytes = list.file.read_all()
  var readable = 0
  for at in 0..=bytes.size - node.fixed_size {
    candidate = bytes.slice(at, at + node.stated_size(bytes[at..])) else continue
    if node.decode(:current, at, candidate) is not none { readable += 1 }
  }

  expect readable == list.walk().size + 1
}
