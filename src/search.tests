import system { FakeDisk }
import ./helpers { chain_of, key_for, open_bytes, point_upper_links, record_for, records_for }
import ./layout
import ./node { Record }
import ./word

with Fs, Disk, FileInfo, FileControl = FakeDisk.new()

fn expect_answers(list: SkipList, records: [Record], from: [u8], below: [u8]) {
  expect find(list, from).map(found => found.record())
    == records.first_where(record => record.key == from)
  expect range(list, from, below).map(found => found.record())
    == records.filter(record => from <= record.key[..] < below)
}

test "searches agree with a sorted list" (numbers: List<u8>, from: u8, below: u8) {
  records = records_for(numbers)
  expect_answers(open_bytes(layout.build(records)), records, key_for(from), key_for(below))
}

// A wrong link leads to some other node, or to any offset at all.
type WrongTarget = other_node(u8) | offset(u64)

test "wrong upper links don't change an answer" (wrong: List<(u8, WrongTarget)>, from: u8) {
  records = List.filled_by(60, index => record_for(4 * index))
  var bytes = layout.build(records)
  nodes = chain_of(open_bytes(bytes))
  for (owner, target) in wrong {
    point_upper_links(edit bytes, nodes[Int(owner) % nodes.size], match target {
      :other_node(index) => u64(nodes[Int(index) % nodes.size].at)
      :offset(at) => at
    })
  }

  expect_answers(open_bytes(bytes), records, key_for(from), key_for(Int(from) + 20))
}

test "an upper link can't expose a node that was never linked in, whole or not" {
  records = records_for([1, 5, 9])
  var bytes = layout.build(records)
  point_upper_links(edit bytes, open_bytes(bytes).head(), u64(bytes.size))
  stray = node.encode(bytes.size, record_for(3), link.end, [0])
  bytes.extend(stray[..each(0..=stray.size)])

  expect_answers(open_bytes(bytes), records, key_for(each(3, 5)), key_for(10))
}

test "a search reads few of the nodes" {
  list = open_bytes(layout.build(List.filled_by(1000, number => record_for(number))))
  key = key_for(each(0, 500, 999))
  reads_before = Disk.read_at.calls.size
  expect find(list, key) is not none
  expect 0 < Disk.read_at.calls.size - reads_before < 100
}

// Read as a node, the header states a size that depends on where the first record is.
test "the end of an upper chain doesn't lead a search into the header" {
  first_at = 0x7_ffff
  var bytes = layout.build([])
  bytes[layout.head_at..][..link.size].copy_from(link.encode(layout.head_at, first_at))
  bytes.grow_to(first_at, 0)
  bytes.extend(node.encode(first_at, record_for(1), link.end, []))
  bytes[layout.seal_at..layout.tally_at].copy_from(word.encode(layout.seal_at, bytes.size))

  list = open_bytes(bytes)
  reads_before = Disk.read_at.calls.size
  expect list.is_sealed and find(list, key_for(1)) is not none
  reads = Disk.read_at.calls[reads_before..]
  expect reads.sum(call => if call.result is some(:ok(count)) { count } else { 0 }) < 1000
  expect reads.all(call => call.args.at >= layout.head_at)
}
