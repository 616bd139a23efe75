// Finds the records in a damaged file. It trusts neither the header nor any link, and tries every
// offset for a node.
import ./link
import ./model
import ./node { Entry, Node, Record, Remains }
import ./treatment { Treatment }
import ./word

// A treatment's only control characters are the two tabs in its key. Damage can state a huge size
// at every offset, but each of those has a control character as its height. So giving up at the
// third keeps the work in proportion to the file's size.
fn could_be_treatment(fields: [u8]) -> Bool {
  claim result == (controls_in(fields) <= 2)

  var controls = 0
  for byte in fields {
    if byte < ' ' { controls += 1 }
    if controls > 2 { return false }
  }

  true
}

spec fn controls_in(bytes: [u8]) -> Int { bytes.count(byte => byte < ' ') }

// Returns what's left of a treatment's node at this offset, whether or not it was removed.
pub fn remains_at(contents: [u8], at: Size) -> Remains? {
  claim if result is some(found) { not found.record.key.is_empty() }

  body = try node.stated_body(contents, at)
  if not could_be_treatment(body[node.fixed_size..]) { return none }
  node.remains(at, body)
}

// Whether a treatment's node is here, and isn't marked as removed.
pub fn is_logged_at(contents: [u8], at: Size) -> Bool {
  remains_at(contents, at) is some(found) and not found.is_removed
}

// Returns the first such offset, from this one on.
pub fn next_logged(contents: [u8], from: Int) -> Size? {
  require from >= 0
  claim if result is some(at) { from <= at < contents.size and is_logged_at(contents, at) }
  claim every at in from..(result else contents.size) { not is_logged_at(contents, at) }

  for at in from..contents.size {
    if is_logged_at(contents, at) { return at }
  }

  none
}

// A treatment is found if its checksum, sizes, key and note are unharmed, whatever else is. In the
// first format it also needs its link, as a finished change leaves that.
pub proof fn an_untouched_treatment_has_remains(
  contents: [u8],
  damaged: [u8],
  entry: Entry,
  next: Size,
  logged: Treatment,
) {
  spec start = if model.is_current(contents) { entry.at + link.size } else { entry.at }

  require model.has_node(contents, entry, next), treatment.is_record_of(logged, entry.record)
  require model.agree(contents, damaged, start, entry.upper_link_at(0))
  require model.is_current(contents)
    or contents[start..start + word.size] == contents[start + word.size..start + link.size]

  claim remains_at(damaged, entry.at)
    == Remains { record: entry.record, is_removed: false, time: entry.at }

  spec body = damaged[entry.at..entry.upper_link_at(0)]
  treatment.a_record_has_two_controls(logged)
  node.a_logged_node_has_remains(
    model.format_of(contents),
    entry.at,
    contents[entry.at..entry.end()],
    body,
  )
  prove node.stated_body(damaged, entry.at) == body
  prove body[node.fixed_size..] == entry.record.key + entry.record.value
}

// Once a removal's mark is on a node, it isn't found as logged.
pub proof fn a_marked_node_is_not_logged(contents: [u8], marked: [u8], found: Node, time: Size) {
  spec (at, mark_end, end) = (found.at, found.at + node.erasure_size, found.entry().end())

  require model.is_current(contents), model.node_in(contents, at) == found
  require end <= contents.size, end <= marked.size <= Size.max_items()
  require marked[at..mark_end] == found.erasure(time),
    marked[mark_end..end] == contents[mark_end..end]

  claim not is_logged_at(marked, at)

  spec body = marked[at..found.entry().upper_link_at(0)]
  node.an_erased_node_reads_as_removed(at, contents[at..end], time, body)
}

// Whether these remains are somewhere in the file's first `size` bytes.
spec fn is_in(contents: [u8], size: Size, found: Remains) -> Bool {
  any at in 0..size { remains_at(contents, at) == found }
}

// Whether no remains of the same key are later.
spec fn is_latest(contents: [u8], size: Size, found: Remains) -> Bool {
  every at in 0..size {
    if remains_at(contents, at) is some(other) and other.record.key == found.record.key {
      other.time <= found.time
    }
  }
}

// Whether any other remains of the same key are earlier.
spec fn is_alone_latest(contents: [u8], found: Remains) -> Bool {
  every at in 0..contents.size {
    if remains_at(contents, at) is some(other) and other.record.key == found.record.key {
      other == found or other.time < found.time
    }
  }
}

// Returns each key's latest remains. A key can have several nodes that weren't removed, if it was
// added again while a lost write hid it.
fn latest_remains(contents: [u8]) -> Map<List<u8>, Remains> {
  claim are_latest(contents, contents.size, result)

  var latest = Map<List<u8>, Remains>()
  for at in 0..contents.size {
    invariant are_latest(contents, at, latest)

    found = remains_at(contents, at) else continue
    if latest.get(found.record.key) is some(other) and other.time > found.time { continue }
    latest[found.record.key] = found
  }

  latest
}

spec fn are_latest(contents: [u8], size: Size, latest: Map<List<u8>, Remains>) -> Bool {
  (every key, last in latest { last.record.key == key and is_in(contents, size, last) })
    and every at in 0..size {
      if remains_at(contents, at) is some(found) {
        latest.get(found.record.key) is some(last) and found.time <= last.time
      }
    }
}

// Returns the records that were added, and not removed since.
pub fn records_in(contents: [u8]) -> List<Record> {
  claim model.are_in_order(result)

  // Nothing is made up, and nothing that was removed since comes back.
  claim every record in result {
    any at in 0..contents.size {
      remains_at(contents, at) is some(found)
        and found.record == record
        and not found.is_removed
        and is_latest(contents, contents.size, found)
    }
  }

  // Nothing else is left out.
  claim every at in 0..contents.size {
    if remains_at(contents, at) is some(found)
        and not found.is_removed
        and is_alone_latest(contents, found) {
      result.has(found.record)
    }
  }

  latest = latest_remains(contents)
  records = logged_records(latest)
  prove every record in records {
    latest.get(record.key) is some(last)
      and last.record == record
      and not last.is_removed
      and is_in(contents, contents.size, last)
      and is_latest(contents, contents.size, last)
  }

  records
}

fn logged_records(latest: Map<List<u8>, Remains>) -> List<Record> {
  proved require every key, last in latest { last.record.key == key and not key.is_empty() }
  claim model.are_in_order(result)
  claim every record in result {
    latest.get(record.key) is some(last) and last.record == record and not last.is_removed
  }

  claim every _, last in latest { last.is_removed or result.has(last.record) }

  var records = latest.values().filter(last => not last.is_removed).map(last => last.record)
  records.sort_by(record => record.key[..])
  records
}
