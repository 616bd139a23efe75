import ./link

const sample = Record { key: copy "green-7".bytes, value: copy "iron, 2 kg".bytes }

test "a node reads back as it was written" (
  at: Size,
  record: Record,
  next: Size,
  targets: List<u64>,
) {
  upper_links = targets.first_items(max_height)
  bytes = encode(at, record, next, upper_links)
  expect stated_size(bytes[..fixed_size]) == bytes.size
  expect size_for(record, upper_links.size) == bytes.size

  node = decode(:current, at, bytes) else panic("the node is unreadable")
  expect node.record() == record and node.next == next and node.has_spare_link()
  expect List.filled_by(node.height, level => node.upper_link(level)) == upper_links
}

test "a half-written node is unreadable" {
  var bytes = encode(100, sample, 200, [])
  cut = each(0..bytes.size)
  expect decode(:current, 100, bytes[..cut]) is none

  bytes[cut..].fill(0)
  expect decode(:current, 100, bytes) is none
}

test "a changed byte never changes the record or its bottom link" (flip: u8) {
  var bytes = encode(100, sample, 200, [300, 400])
  at = each(0..bytes.size)
  bytes[at] ^= flip
  is_checksummed = link.size <= at < bytes.size - 16

  if flip != 0 and is_checksummed {
    expect decode(:current, 100, bytes) is none
  } else {
    expect decode(:current, 100, bytes) is some(node)
      and node.record() == sample
      and node.next == 200
  }
}

test "a node is unreadable at another offset" {
  expect decode(:current, 101, encode(100, sample, 200, [])) is none
}
