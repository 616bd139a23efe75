import io
import ./link
import ./node { Node, Record }
import ./skip_list { SkipList }

pub const file = "log/records.skip"

pub fn key_for(number: Int) -> List<u8> { copy "key {number.zero_pad(3)}".bytes }

pub fn record_for(number: Int) -> Record {
  Record { key: key_for(number), value: copy "value {number}".bytes }
}

// Returns one record for each different number, in the order of their keys.
pub fn records_for(numbers: [u8]) -> List<Record> {
  Set.of(numbers).keys().sorted().map(number => record_for(number))
}

// The program wrote one of these in each format. Greens 1 to 12 were added in turn, 2 and 5 were
// removed, 5 was added again, and 12 was removed.
pub const first_format_log: [u8] = embed "../test/format-1.skip"
pub const second_format_log: [u8] = embed "../test/format-2.skip"

// An older build wrote this. Green 1 was added, the add of green 2 was killed before its last sync,
// and the power failed early in the add of green 3.
pub const twice_crashed_log: [u8] = embed "../test/two-crashes.skip"

pub fn open_bytes(bytes: [u8]) -> SkipList {
  io.save("list", bytes, durable: false)
  skip_list.open(io.open("list"))
}

pub fn point_upper_links(edit bytes: List<u8>, owner: Node, target: u64) {
  for level in 0..owner.height { bytes.store_le64(owner.upper_link_at(level), target) }
}

// Checks the seal and the spare links, and that each upper link leads to the next node that's as
// tall.
pub fn expect_exact_links(list: SkipList) {
  expect list.is_sealed
  chain = [list.head()] + list.walk()
  for index, owner in chain {
    expect owner.has_spare_link()
    for level in 0..owner.height {
      next = chain[index + 1..].first_where(later => later.height > level)
      expect owner.upper_link(level) == u64(next?.at else link.end)
    }
  }
}

// Also checks that no node off the chain is readable. That tries every offset, so it's for small
// files.
pub fn expect_sound(list: SkipList) {
  expect_exact_links(list)
  bytes = list.file.read_all()
  var readable = 0
  for at in 0..=bytes.size - node.fixed_size {
    candidate = bytes.slice(at, at + node.stated_size(bytes[at..])) else continue
    if node.decode(:current, at, candidate) is not none { readable += 1 }
  }

  expect readable == list.walk().size + 1
}
