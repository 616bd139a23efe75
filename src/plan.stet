// Works out the writes that change a sealed file in place. Every change has the same four stages,
// with a sync after each, so a crash can only tear the writes of one stage.
//
//   1. Break the seal, so that searches stop using the upper links. A new node is saved here too.
//   2. Overwrite the first copy of one bottom link. This is the moment when the change happens.
//   3. Bring the rest into line: that link's second copy, the upper links and a removed node.
//   4. Seal the file again.
import ./layout
import ./link
import ./node { Node, Record }
import ./search { Place }
import ./word

pub data Write { at: Int, bytes: List<u8> }

pub data Plan {
  new_node: Write?,  // It goes at the end of the file, and begins the first stage.
  preparation: List<Write>,
  commit: Write,
  follow_up: List<Write>,
  seal: Write,
}

pub spec fn Plan.stage(self, number: Int) -> [Write] {
  match number {
    1 => if @new_node is some(write) { [write] + @preparation } else { @preparation }
    2 => [@commit]
    3 => @follow_up
    4 => [@seal]
    else => []
  }
}

fn zeros(at: Int, size: Size) -> Write { Write { at, bytes: List.filled(size, u8(0)) } }

fn word_write(at: Int, offset: Size) -> Write { Write { at, bytes: word.encode(offset) } }

fn upper_link_write(owner: Node, level: Int, target: u64) -> Write {
  Write { at: owner.upper_link_at(level), bytes: target.le_bytes() }
}

// Points the bottom link of `owner` at `target`, and then makes the `rest` of the writes.
fn relink(
  take new_node: Write?,
  owner: Node,
  target: Size,
  rest: [Write],
  final_size: Size,
) -> Plan {
  second_copy_at = owner.at + word.size
  var preparation: List<Write> = [zeros(layout.seal_at, word.size)]
  if not owner.has_spare_link() { preparation.push(word_write(second_copy_at, owner.next)) }

  Plan {
    new_node,
    preparation,
    commit: word_write(owner.at, target),
    follow_up: [word_write(second_copy_at, target)] + rest,
    seal: word_write(layout.seal_at, final_size),
  }
}

// Adds a record to a file of this size, at the place that a search found for its key.
pub fn insertion(size: Size, place: Place, record: Record) -> Plan {
  height = layout.height_for(record.key)
  upper_links = List.filled_by(height, level => place.above[level].upper_link(level))
  bytes = node.encode(size, record, place.before.next, upper_links)
  final_size = size + bytes.size
  rest = List.filled_by(height, level => upper_link_write(place.above[level], level, u64(size)))
  relink(Write { at: size, bytes }, place.before, size, rest, final_size)
}

// Removes the node that follows a place.
pub fn removal(size: Size, place: Place, removed: Node) -> Plan {
  require place.before.next == removed.at

  // With no bottom link the node is unreadable, even if a stale upper link still leads to it.
  erasure = zeros(removed.at, link.size)
  bypasses = List.filled_by(removed.height, level => {
    upper_link_write(place.above[level], level, removed.upper_link(level))
  })

  relink(none, place.before, removed.next, [erasure] + bypasses, size)
}
