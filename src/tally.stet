// A tally is the sum of a hash of each record. The header has one, so that a walk of the whole
// chain can tell if a link that's out of date has changed what it finds. Unlike a count, it also
// shows one record in another's place.
import xxh
import ./node { Record }

const modulus = 1 << 56

pub type Tally = Int where 0 <= it < modulus

fn hash_of(record: Record) -> Tally { Tally(xxh.xxh64(record.value, xxh.xxh64(record.key)) >> 8) }

pub spec fn of(records: [Record]) -> Int { records.sum(record => hash_of(record)) % modulus }

pub fn add_up(records: [Record]) -> Tally {
  claim result == of(records)

  var total: Tally = 0
  for record in records { total = plus(total, record) }
  total
}

pub fn plus(total: Tally, record: Record) -> Tally { (total + hash_of(record)) % modulus }

pub fn minus(total: Tally, record: Record) -> Tally {
  (total + modulus - hash_of(record)) % modulus
}

// Adding or removing a record makes a right tally from a right one, and from no other.
pub proof fn a_change_keeps_a_tally_right_or_wrong(
  total: Tally,
  before: [Record],
  record: Record,
  after: [Record],
) {
  claim (plus(total, record) == of(before + [record] + after)) == (total == of(before + after))
  claim (minus(total, record) == of(before + after)) == (total == of(before + [record] + after))
}
