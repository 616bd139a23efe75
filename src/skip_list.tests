import system { FakeDisk }
import ./helpers { chain_records, open_bytes, record_for, records_for }

with Fs, Disk, FileInfo, FileControl = FakeDisk.new()

fn read_back(bytes: [u8]) -> List<node.Record> { chain_records(open_bytes(bytes)) }

test "a walk finds the records that a file was built from" (numbers: List<u8>) {
  records = records_for(numbers)
  list = open_bytes(layout.build(records))
  expect list.is_sealed and chain_records(list) == records
}

test "bytes after the last node break the seal, and aren't a record" {
  records = records_for([1, 2])
  bytes = layout.build(records)
  list = open_bytes(bytes + node.encode(bytes.size, record_for(3), link.end, []))
  expect not list.is_sealed and chain_records(list) == records
}

test "a file that's cut short is refused" {
  bytes = layout.build(records_for([1, 2]))
  expect read_back(bytes[..each(0..bytes.size)]) fails Unreadable(_)
}

test "a changed byte is harmless or is reported" {
  records = records_for([1, 2, 3])
  var bytes = layout.build(records)
  bytes[each(0..bytes.size)] ^= each(u8(1), u8(0xff))
  found = read_back(bytes) catch Unreadable(_) { return }
  expect found == records
}

test "a chain that runs in a circle is refused" {
  var bytes = layout.build(records_for([1, 2]))
  nodes = open_bytes(bytes).walk()
  bytes[nodes[1].at..][..link.size].copy_from(link.encode(nodes[1].at, nodes[each(0, 1)].at))
  expect open_bytes(bytes).walk() fails Unreadable.damaged(_)
}
