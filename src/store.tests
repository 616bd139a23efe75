import system { FakeDisk }
import ./helpers { expect_sound, key_for, record_for, records_for }

with Fs, Disk, FileInfo, FileControl = FakeDisk.new()

const file = "log/records.skip"

fn all_records() -> List<Record> { range("log", [], [0xff]) }

// There are few keys, so that steps often name the same one.
type Number = u8 where it < 24
type Step = insert(Number, value: List<u8>) | remove(Number) | find(Number) | recover

test "the store acts like a map, and stays a sound skip list" (steps: List<Step>) {
  expect insert("log", record_for(12))
  var model = Map.of_pairs([(Number(12), record_for(12))])
  for step in steps {
    match step {
      :insert(number, value) => {
        record = Record { key: key_for(number), value }
        expect insert("log", record) == not model.has(number)
        if not model.has(number) { model[number] = record }
      }
      :remove(number) => expect remove("log", key_for(number)) == model.swap_remove(number)
      :find(number) => expect find("log", key_for(number)) == model.get(number)
      :recover => expect recover("log") == model.size
    }
  }

  expect all_records() == model.values().sorted_by(record => record.key[..])
  expect_sound(skip_list.open(io.open(file)))
}

test "tall nodes are linked in and out on every level" {
  for step in 0..200 { expect insert("log", record_for(step * 73 % 200)) }
  expect_sound(skip_list.open(io.open(file)))
  expect all_records().any(record => layout.height_for(record.key) >= 3)

  for step in 0..200 {
    number = step * 37 % 200
    expect remove("log", key_for(number)) == record_for(number)
    if step % 50 == 49 { expect_sound(skip_list.open(io.open(file))) }
  }
}

test "a stale upper link doesn't bring back a removed record" {
  for number in 0..30 { expect insert("log", record_for(number)) }
  before = skip_list.open(io.open(file))
  nodes = [before.head()] + before.walk()
  for number in 0..30 by 2 { expect remove("log", key_for(number)) is not none }
  expect remove("log", key_for(7)) is not none

  // Every upper link goes back to what it was before the removals.
  for owner in nodes {
    for level in 0..owner.height {
      Fs.files[file].store_le64(owner.upper_link_at(level), owner.upper_link(level))
    }
  }

  expect skip_list.open(io.open(file)).is_sealed
  for number in 0..30 {
    expect (find("log", key_for(number)) is not none) == (number % 2 == 1 and number != 7)
  }
}

test "recovery frees the space of removed records" {
  for number in 0..10 { expect insert("log", record_for(number)) }
  for number in 2..10 { expect remove("log", key_for(number)) is not none }
  expect recover("log") == 2
  expect Fs.files[file] == layout.build(records_for([0, 1]))
}

test "recovery leaves a file with a broken bottom chain as it is" {
  for number in 0..3 { expect insert("log", record_for(number)) }
  second = skip_list.open(io.open(file)).walk()[1]
  Fs.files[file][second.at + node.fixed_size] ^= 1
  damaged = copy Fs.files[file]
  expect recover("log") fails skip_list.Unreadable.damaged(_)
  expect Fs.files[file] == damaged
}

test "a full disk refuses an insert, and records can still be removed" {
  expect insert("log", record_for(1))
  Fs.free_bytes = each(0, 20)
  expect insert("log", record_for(2)) fails io.Error { reason: :full, .. }
  expect all_records() == [record_for(1)]
  expect remove("log", key_for(1)) == record_for(1)
}

test "a file that's still unsealed after a rebuild is reported as damaged" {
  expect insert("log", record_for(1))
  for _ in 0..2 { Disk.size.answer_next(:ok(1000)) }
  expect remove("log", key_for(1)) fails skip_list.Unreadable.damaged(_)
  expect all_records() == [record_for(1)]
}
