import ./link

const sample = Record { key: copy "green-7".bytes, value: copy "iron, 2 kg".bytes }

test "a node reads back as it was written" (
  at: Size,
  record: Record,
  next: Size,
  targets: List<u64>,
) {
  upper_links = targets.first_items(max_height)
  bytes = encode(at, record, next, upper_links)
  expect stated_size(bytes[..fixed_size]) == bytes.size
  expect size_for(record, upper_links.size) == bytes.size

  node = decode(:current, at, bytes) else panic("the node is unreadable")
  expect node.record() == record and node.next == next and node.has_spare_link()
  expect List.filled_by(node.height, level => node.upper_link(level)) == upper_links
}

test "a half-written node is unreadable" {
  var bytes = encode(100, sample, 200, [])
  cut = each(0..bytes.size)
  expect decode(:current, 100, bytes[..cut]) is none

  bytes[cut..].fill(0)
  expect decode(:current, 100, bytes) is none
}

test "a changed byte never changes the record or its bottom link" (flip: u8) {
  var bytes = encode(100, sample, 200, [300, 400])
  at = each(0..bytes.size)
  bytes[at] ^= flip
  is_checksummed = link.size <= at < bytes.size - 16

  if flip != 0 and is_checksummed {
    expect decode(:current, 100, bytes) is none
  } else {
    expect decode(:current, 100, bytes) is some(node)
      and node.record() == sample
      and node.next == 200
  }
}

test "a node is unreadable at another offset" {
  expect decode(:current, 101, encode(100, sample, 200, [])) is none
}

fn remains_of(at: Size, bytes: [u8]) -> Remains? {
  remains(at, try stated_body(List.filled(at, u8(0)) + bytes, at))
}

test "a node's remains need none of its links" (link_bytes: [u8; 32]) {
  var bytes = encode(100, sample, 200, [300, 400])
  bytes[..link.size].copy_from(link_bytes)
  bytes.truncate(bytes.size - each(0, 3, 16))
  expect remains_of(100, bytes) == Remains { record: sample, is_removed: false, time: 100 }
}

test "a removed node is unreadable, and stays removed whatever its link becomes" {
  written = encode(100, sample, 200, [300])
  var bytes = copy written
  node = decode(:current, 100, written) else panic("the node is unreadable")
  bytes[..erasure_size].copy_from(node.erasure(999))
  expect decode(:current, 100, bytes) is none
  expect remains_of(100, bytes) == Remains { record: sample, is_removed: true, time: 999 }

  bytes[..link.size].copy_from(each(copy written[..link.size], List.filled(link.size, u8(0))))
  expect decode(:current, 100, bytes) is none
  expect remains_of(100, bytes) == Remains { record: sample, is_removed: true, time: 100 }
}

test "a changed byte past the link leaves no remains" (flip: u8) {
  var bytes = encode(100, sample, 200, [])
  bytes[each(link.size..bytes.size)] ^= flip
  expect (remains_of(100, bytes) is none) == (flip != 0)
}
