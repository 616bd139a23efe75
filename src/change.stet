// Changes a sealed file in place. Every change goes through the same four stages, with a sync after
// each, so a crash can only tear the writes of one stage.
//
//   1. Break the seal, so that searches stop using the upper links. A new node is saved here too.
//   2. Overwrite the first copy of one bottom link. This is the moment when the change happens.
//   3. Bring the rest into line: that link's second copy, the upper links and a removed node.
//   4. Seal the file again.
import io
import ./layout
import ./link
import ./node { Node, Record }
import ./search { Place }
import ./skip_list { SkipList }
import ./word

// The disk failed after the first stage, so the change may have happened.
pub data Unconfirmed { cause: io.Error }

data Write { at: Int, bytes: List<u8> }

fn zeros(at: Int, size: Size) -> Write { Write { at, bytes: List.filled(size, u8(0)) } }

fn upper_link_write(owner: Node, level: Int, target: u64) -> Write {
  Write { at: owner.upper_link_at(level), bytes: target.le_bytes() }
}

pub spec fn was_written(offset: Int, bytes: [u8]) -> Bool {
  any io.File.write_at(_, at, data) returned _ { at == offset and data == bytes }
}

pub spec fn was_relinked(owner: Node, target: Size) -> Bool {
  was_written(owner.at, word.encode(target))
}

fn save(file: io.File, writes: [Write]) {
  claim if succeeds {
    every write in writes { was_written(write.at, write.bytes) }
  }

  claim if succeeds {
    after io.File.write_at(_, _, _) returned _ { io.File.sync returned _ }
  }

  for write in writes { file.write_at(write.at, write.bytes) }
  file.sync()
}

// Points the bottom link of `owner` at `target`, and then makes the `follow_up` writes.
fn relink(file: io.File, owner: Node, target: Size, follow_up: [Write], final_size: Size) {
  claim if succeeds { was_relinked(owner, target) }

  second_copy_at = owner.at + word.size
  var preparation: List<Write> = [zeros(layout.seal_at, word.size)]
  if not owner.has_spare_link() {
    preparation.push(Write { at: second_copy_at, bytes: word.encode(owner.next) })
  }

  save(file, preparation)
  {
    save(file, [Write { at: owner.at, bytes: word.encode(target) }])
    save(file, [Write { at: second_copy_at, bytes: word.encode(target) }] + follow_up)
    save(file, [Write { at: layout.seal_at, bytes: word.encode(final_size) }])
  } catch cause {
    fail Unconfirmed { cause }
  }
}

// Adds a record at the place that a search found for its key.
pub fn insert(take list: SkipList, place: Place, record: Record) {
  require list.is_sealed
  claim if succeeds { was_relinked(place.before, old list.size) }

  at = list.size
  height = layout.height_for(record.key)
  upper_links = List.filled_by(height, level => place.above[level].upper_link(level))
  bytes = node.encode(at, record, place.before.next, upper_links)
  list.file.write_at(at, bytes) catch e {
    // At its old size the file is sealed again, so a full disk doesn't call for a recovery, which
    // would need more room still. If this fails too, the next change recovers.
    list.file.resize(at) catch _ {}
    fail e
  }

  follow_up = List.filled_by(height, level => upper_link_write(place.above[level], level, u64(at)))
  relink(list.file, place.before, at, follow_up, at + bytes.size)
}

// Removes the node that follows a place.
pub fn remove(take list: SkipList, place: Place, removed: Node) {
  require list.is_sealed, place.before.next == removed.at
  claim if succeeds { was_relinked(place.before, removed.next) }

  // With no bottom link the node is unreadable, even if a stale upper link still leads to it.
  var follow_up: List<Write> = [zeros(removed.at, link.size)]
  for level in 0..removed.height {
    follow_up.push(upper_link_write(place.above[level], level, removed.upper_link(level)))
  }

  relink(list.file, place.before, removed.next, follow_up, list.size)
}
