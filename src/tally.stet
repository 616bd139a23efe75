// A tally is the sum of a hash of each record's node. The header has one, so that a walk of the
// whole chain can tell if a link that's out of date has changed what it finds. Unlike a count, it
// also shows one node in another's place.
import xxh
import ./node { Entry, Node, Record }

const modulus = 1 << 56

pub type Tally = Int where 0 <= it < modulus

// Without the offset, a lost add and a lost removal of the same record would cancel out.
fn hash_of(at: Size, key: [u8], value: [u8]) -> Tally {
  Tally(xxh.xxh64(value, xxh.xxh64(key, u64(at))) >> 8)
}

pub spec fn of(entries: [Entry]) -> Int {
  entries.sum(entry => hash_of(entry.at, entry.record.key, entry.record.value)) % modulus
}

pub fn add_up(nodes: [Node]) -> Tally {
  claim result == of(nodes.map(found => found.entry()))

  var total: Tally = 0
  for found in nodes {
    total = (total + hash_of(found.at, found.key(), found.value())) % modulus
  }

  total
}

pub fn plus(total: Tally, at: Size, record: Record) -> Tally {
  (total + hash_of(at, record.key, record.value)) % modulus
}

pub fn minus(total: Tally, at: Size, record: Record) -> Tally {
  (total + modulus - hash_of(at, record.key, record.value)) % modulus
}

// Adding or removing a node makes a right tally from a right one, and from no other.
pub proof fn a_change_keeps_a_tally_right_or_wrong(
  total: Tally,
  before: [Entry],
  entry: Entry,
  after: [Entry],
) {
  spec (including, excluding) = (of(before + [entry] + after), of(before + after))

  claim (plus(total, entry.at, entry.record) == including) == (total == excluding)
  claim (minus(total, entry.at, entry.record) == excluding) == (total == including)
}
