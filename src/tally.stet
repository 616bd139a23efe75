// A tally is the sum of a hash of each record. The header has one, so that a walk of the whole
// chain can tell if a link that's out of date has changed what it finds. Unlike a count, it also
// shows one record in another's place.
import xxh
import ./node { Record }

const modulus = 1 << 56

fn hash_of(record: Record) -> Size {
  claim result < modulus

  Size(xxh.xxh64(record.value, xxh.xxh64(record.key)) >> 8)
}

pub spec fn of(records: [Record]) -> Int { records.sum(record => hash_of(record)) % modulus }

pub fn add_up(records: [Record]) -> Size {
  claim result == of(records)

  var total: Size = 0
  for done, record in records {
    invariant total == of(records[..done])

    total = plus(total, record)
  }

  total
}

pub fn plus(total: Size, record: Record) -> Size { (total + hash_of(record)) % modulus }

pub fn minus(total: Size, record: Record) -> Size { (total + modulus - hash_of(record)) % modulus }
