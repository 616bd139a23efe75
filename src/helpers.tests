import io
import ./node { Record }
import ./skip_list { SkipList }

pub fn key_for(number: Int) -> List<u8> { copy "key {number.zero_pad(3)}".bytes }

pub fn record_for(number: Int) -> Record {
  Record { key: key_for(number), value: copy "value {number}".bytes }
}

// Returns one record for each different number, in the order of their keys.
pub fn records_for(numbers: [u8]) -> List<Record> {
  Set.of(numbers).keys().sorted().map(number => record_for(number))
}

pub fn open_bytes(bytes: [u8]) -> SkipList {
  io.save("list", bytes, durable: false)
  skip_list.open(io.open("list"))
}

pub fn walked(list: SkipList) -> List<Record> { list.walk().map(found => found.record()) }
