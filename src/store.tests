import system { FakeDisk }
import ./helpers {
  Number, chain_of, chain_records, expect_sound, file, key_for, point_upper_links, record_for,
  records_for, saved_list, start_with, toggle,
}
import ./link

with Fs, Disk, FileInfo, FileControl = FakeDisk.new()

fn all_records() -> List<Record> { all("log") }

// There are few keys, so that steps often name the same one.
type MapKey = u8 where it < 24
type Step = insert(MapKey, value: List<u8>) | remove(MapKey) | find(MapKey) | recover

test "the store acts like a map, and stays a sound skip list" (steps: List<Step>) {
  expect insert("log", record_for(12))
  var model = Map.of_pairs([(MapKey(12), record_for(12))])
  for step in steps {
    match step {
      :insert(number, value) => {
        record = Record { key: key_for(number), value }
        expect insert("log", record) == not model.has(number)
        if not model.has(number) { model[number] = record }
      }
      :remove(number) => expect remove("log", key_for(number)) == model.swap_remove(number)
      :find(number) => expect find("log", key_for(number)) == model.get(number)
      :recover => expect recover("log") == model.size
    }
  }

  expect all_records() == model.values().sorted_by(record => record.key[..])
  expect_sound(saved_list())
}

test "tall nodes are linked in and out on every level" {
  for step in 0..200 { expect insert("log", record_for(step * 73 % 200)) }
  expect_sound(saved_list())
  expect all_records().any(record => layout.height_for(record.key) >= 3)

  for step in 0..200 {
    number = step * 37 % 200
    expect remove("log", key_for(number)) == record_for(number)
    if step % 50 == 49 { expect_sound(saved_list()) }
  }
}

test "a stale upper link doesn't bring back a removed record" {
  for number in 0..30 { expect insert("log", record_for(number)) }
  nodes = chain_of(saved_list())
  for number in 0..30 by 2 { expect remove("log", key_for(number)) is not none }
  expect remove("log", key_for(7)) is not none

  // Every upper link goes back to what it was before the removals.
  for owner in nodes {
    for level in 0..owner.height {
      Fs.files[file].store_le64(owner.upper_link_at(level), owner.upper_link(level))
    }
  }

  expect saved_list().is_sealed
  for number in 0..30 {
    expect (find("log", key_for(number)) is not none) == (number % 2 == 1 and number != 7)
  }
}

// Half of these keys have upper links, so that most changes write some.
const tall_and_short: List<u8> = numbers_of_height(0, 8)
  + numbers_of_height(1, 4)
  + numbers_of_height(2, 3)
  + numbers_of_height(3, 1)

fn numbers_of_height(height: Int, count: Size) -> List<u8> {
  numbers = List.filled_by(256, number => u8(number))
  copy numbers.filter(number => layout.height_for(key_for(number)) == height)[..count]
}

// A wrong link leads to a node, which may have been removed, to just beside one, to where the next
// node will be added, or to any offset at all.
type WrongTarget = node(u8) | beside_node(u8, by: i8) | end_of_file | offset(u64)

// Adds or removes the key, and then checks every record and search.
fn toggle_and_check(edit numbers: List<u8>, number: u8) {
  toggle(edit numbers, number)
  list = saved_list()
  expect list.is_settled() and chain_records(list) == records_for(numbers)
  for other in tall_and_short {
    expect search.find(list, key_for(other)).map(found => found.record())
      == if numbers.has(other) { some(record_for(other)) } else { none }
  }
}

type Misled = List<(List<(u8, WrongTarget)>, Number)> where it.size <= 24

test "changes that follow wrong upper links harm no record" (steps: Misled) {
  var numbers = copy tall_and_short
  start_with(numbers)
  var offsets = Set<Size>()
  for (wrong, pick) in steps {
    chain = chain_of(saved_list())
    offsets.extend(chain.map(found => found.at))
    (owners, nodes) = (chain.filter(found => found.height > 0), offsets.keys())
    for (owner, target) in wrong {
      offset = match target {
        :node(index) => u64(nodes[Int(index) % nodes.size])
        :beside_node(index, by) => u64.wrap(nodes[Int(index) % nodes.size] + by)
        :end_of_file => u64(Fs.files[file].size)
        :offset(at) => at
      }

      point_upper_links(edit Fs.files[file], owners[Int(owner) % owners.size], offset)
    }

    toggle_and_check(edit numbers, tall_and_short[pick])
  }

  expect recover("log") == numbers.size
  expect Fs.files[file] == layout.build(records_for(numbers))
}

test "a node is removed and added again while every upper link leads to one node" {
  var numbers = copy tall_and_short
  start_with(numbers)
  chain = chain_of(saved_list())
  target = chain[each(0..chain.size)]
  for owner in chain {
    point_upper_links(edit Fs.files[file], owner, u64(target.at))
  }

  number = tall_and_short[each(0, 8, 12, 15)]
  for _ in 0..2 { toggle_and_check(edit numbers, number) }
}

// This is why the claims are about where links lead, and not about which bytes read as a node.
test "a value that spells a node doesn't become a record" {
  var numbers: List<u8> = [0]
  start_with(numbers)
  key = key_for(300)
  value_at = Fs.files[file].size + node.fixed_size + key.size
  carrier = Record { key, value: node.encode(value_at, record_for(400), link.end, [0; 15]) }
  expect insert("log", carrier)
  expect saved_list().node_at(value_at) is not none

  for number in tall_and_short.filter(number => number != 0) {
    expect insert("log", record_for(number))
    numbers.push(number)
  }

  expect insert("log", record_for(500))
  expect find("log", key_for(400)) is none
  expect all_records() == records_for(numbers) + [carrier, record_for(500)]
}

test "recovery frees the space of removed records" {
  for number in 0..10 { expect insert("log", record_for(number)) }
  for number in 2..10 { expect remove("log", key_for(number)) is not none }
  expect recover("log") == 2
  expect Fs.files[file] == layout.build(records_for([0, 1]))
}

test "recovery leaves a file with a broken bottom chain as it is" {
  for number in 0..3 { expect insert("log", record_for(number)) }
  second = saved_list().walk()[1]
  Fs.files[file][second.at + node.fixed_size] ^= 1
  damaged = copy Fs.files[file]
  expect recover("log") fails skip_list.Unreadable.damaged(_)
  expect Fs.files[file] == damaged
}

test "a full disk refuses an insert, and records can still be removed" {
  expect insert("log", record_for(1))
  Fs.free_bytes = each(0, 20)
  expect insert("log", record_for(2)) fails io.Error { reason: :full, .. }
  expect all_records() == [record_for(1)]
  expect remove("log", key_for(1)) == record_for(1)
}

test "a file that's still unsealed after a rebuild is reported as damaged" {
  expect insert("log", record_for(1))

  // The size is asked for as the file is opened, read whole, and opened again.
  for _ in 0..3 { Disk.size.answer_next(:ok(1000)) }
  expect remove("log", key_for(1)) fails skip_list.Unreadable.damaged(_)
  expect all_records() == [record_for(1)]
}

test "the store works on a disk that can't sync a folder" {
  Disk.can_sync_folders = false
  expect insert("log", record_for(1)) and recover("log") == 1
  expect remove("log", key_for(1)) == record_for(1)
}
