// Finds the records in a damaged file. It trusts neither the header nor any link, and tries every
// offset for a node.
import ./node { Record, Remains }

// A treatment's only control characters are the two tabs in its key. Damage can state a huge size
// at every offset, but each of those has a control character as its height. So giving up at the
// third keeps the work in proportion to the file's size.
fn could_be_treatment(fields: [u8]) -> Bool {
  var controls = 0
  for byte in fields {
    if byte < ' ' { controls += 1 }
    if controls > 2 { return false }
  }

  true
}

pub fn remains_at(contents: [u8], at: Size) -> Remains? {
  body = try node.stated_body(contents, at)
  if not could_be_treatment(body[node.fixed_size..]) { return none }
  node.remains(at, body)
}

// Returns the records that were last added and not removed, in the order of their keys. A key can
// have several nodes that weren't removed, if it was added again while a lost write hid it.
pub fn records_in(contents: [u8]) -> List<Record> {
  var latest = Map<List<u8>, Remains>()
  for at in 0..contents.size {
    found = remains_at(contents, at) else continue
    if latest.get(found.record.key) is some(other) and other.time > found.time { continue }
    latest[found.record.key] = found
  }

  var records =
    latest.filter_map((_, last) => if last.is_removed { none } else { some(last.record) })
  records.sort_by(record => record.key[..])
  records
}
