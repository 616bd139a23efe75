// Works out the writes that change a sealed file in place. Every change has the same four stages,
// with a sync after each, so a crash can only tear the writes of one stage.
//
//   1. Break the seal, so that searches stop using the upper links. A new node is written here
//      too, and so is the next tally.
//   2. Overwrite the first copy of one bottom link. This is the moment when the change happens.
//   3. Bring the rest into line: that link's second copy, the upper links and a removed node.
//   4. Seal the file again, and bring the other tally up to date.
part chain_proofs, orphan_proofs, plan_proofs, tally_proofs, upper_link_proofs

import ./crash {
  after_stage, applied, end_of, fills, may_leave, misses, overwritten, stage_may_leave,
}
import ./layout
import ./link
import ./model {
  has_node, is_erased, is_on_chain, is_safe_target, is_whole, link_in, offset_after, records_on,
  upper_link_in, upper_links_are_safe, word_in,
}
import ./node { Entry, Node, Record }
import ./scavenge
import ./search { Place }
import ./tally { Tally }
import ./word

pub data Write { at: Int, bytes: List<u8> }

pub data Plan {
  new_node: Write?,  // It goes at the end of the file, and begins the first stage.
  preparation: List<Write>,
  commit: Write,
  follow_up: List<Write>,
  seal: Write,
}

pub spec fn Plan.stage(self, number: Int) -> [Write] {
  match number {
    1 => if @new_node is some(write) { [write] + @preparation } else { @preparation }
    2 => [@commit]
    3 => @follow_up
    4 => [@seal]
    else => []
  }
}

fn zeros(at: Int, size: Size) -> Write { Write { at, bytes: List.filled(size, u8(0)) } }

fn word_write(at: Int, number: Size) -> Write { Write { at, bytes: word.encode(at, number) } }

fn upper_link_write(owner: Node, level: Int, target: u64) -> Write {
  Write { at: owner.upper_link_at(level), bytes: target.le_bytes() }
}

// Returns the write that ends a change.
pub fn seal(size: Size, total: Tally) -> Write {
  Write {
    at: layout.seal_at,
    bytes: word.encode(layout.seal_at, size) + word.encode(layout.tally_at, total),
  }
}

// Points the bottom link of `owner` at `target`, and then makes the `rest` of the writes.
fn relink(
  take new_node: Write?,
  owner: Node,
  target: Size,
  rest: [Write],
  final_size: Size,
  final_tally: Tally,
) -> Plan {
  claim result.new_node == new_node
    and is_relink(result, owner, target, rest, final_size, final_tally)

  second_copy_at = owner.at + word.size
  var preparation: List<Write> = [
    zeros(layout.seal_at, word.size),
    word_write(layout.next_tally_at, final_tally),
  ]
  if not owner.has_spare_link() { preparation.push(word_write(second_copy_at, owner.next)) }

  Plan {
    new_node,
    preparation,
    commit: word_write(owner.at, target),
    follow_up: [word_write(second_copy_at, target)] + rest,
    seal: seal(final_size, final_tally),
  }
}

// Wherever a crash stops a settled file's seal from being written again, the file is still sound.
pub proof fn a_torn_seal_is_harmless(contents: [u8], chain: [Entry], write: Write, left: [u8]) {
  require left.size <= Size.max_items()
  require model.is_sound(contents, chain), model.is_settled(contents)
  require fills(write, layout.seal_at, layout.next_tally_at), may_leave(contents, [write], left)
  claim model.is_sound(left, chain)

  // Recovery accepts it too, on the same assumption as after any other crash.
  claim if model.has_few_orphans(contents, chain) and crash.spells_no_node(contents, none, left) {
    model.has_few_orphans(left, chain) and model.checks_out(left, chain)
  }

  prove has_node(contents, chain[0], offset_after(chain, 0))

  if model.node_in(contents, chain[0].at) is some(head) {
    a_whole_chain_has_any_owner(contents, chain, head)
    crash.a_missed_part_stays(contents, [write], left, layout.next_tally_at, layout.head_at)
    crash.a_missed_part_stays(contents, [write], left, head.at, head.at + link.size)
    a_spared_chain_stays(contents, [write], left, chain, chain[0], head.next)
    seal_and_link_writes_keep_upper_links(contents, [write], left, chain, chain[0], head.next)
  }

  if model.has_few_orphans(contents, chain) and crash.spells_no_node(contents, none, left) {
    model.a_sound_file_with_few_orphans_checks_out(left, chain)
  }
}

// The claims cover files of up to 128 TB. That's half of what a proof's bytes can hold, which
// leaves room for any node. Nothing that runs has this limit.
pub const max_proved_size = 1 << 47

// Whether a search for `key` found this place, in a whole file of this size and tally.
spec fn was_found(
  place: Place,
  key: [u8],
  size: Size,
  total: Tally,
  contents: [u8],
  chain: [Entry],
) -> Bool {
  contents.size == size <= max_proved_size
    and model.tally_in(contents) == total
    and is_whole(contents, chain)
    and search.is_place_for(key, chain, place)
    and search.was_read(key, contents, chain, place)
}

// Adds a record to a file of this size and tally, at the place that a search found for its key.
pub fn insertion(size: Size, total: Tally, place: Place, record: Record) -> Plan {
  require not record.key.is_empty(), not (place.after is some(next) and next.key() == record.key)
  claim every contents: List<u8>, chain: List<Entry> {
    if was_found(place, record.key, size, total, contents, chain) {
      crash.leaves_records(contents, result, chain, model.with_record(records_on(chain), record))
    }
  }

  height = layout.height_for(record.key)
  upper_links = List.filled_by(height, level => place.above[level].upper_link(level))
  bytes = node.encode(size, record, place.before.next, upper_links)
  final_size = size + bytes.size
  rest = List.filled_by(height, level => upper_link_write(place.above[level], level, u64(size)))
  spec added = Entry { at: size, height, record }
  prove model.is_image_of(bytes, added, place.before.next, upper_links)
  steps = relink(
    Write { at: size, bytes },
    place.before,
    size,
    rest,
    final_size,
    tally.plus(total, size, record),
  )
  prove is_insertion(steps, place, added, upper_links, rest, total)
  prove every contents: List<u8>, chain: List<Entry> {
    if was_found(place, record.key, size, total, contents, chain) {
      crash.leaves_records(contents, steps, chain, model.with_record(records_on(chain), record))
    }
  } by {
    an_insertion_adds_its_record(contents, chain, steps, place, added, upper_links, rest, total)
  }

  steps
}

// Removes the node that follows a place.
pub fn removal(size: Size, total: Tally, place: Place, removed: Node) -> Plan {
  require place.before.next == removed.at, removed.at < size
  spec key = removed.key()
  claim every contents: List<u8>, chain: List<Entry> {
    if was_found(place, key, size, total, contents, chain) and place.after == removed {
      crash.leaves_records(contents, result, chain, model.without_key(records_on(chain), key))
    }
  }

  // With no bottom link the node is unreadable, even if a stale upper link still leads to it.
  erasure = Write { at: removed.at, bytes: removed.erasure(size - 1) }
  bypasses = List.filled_by(removed.height, level => {
    upper_link_write(place.above[level], level, removed.upper_link(level))
  })

  rest: List<Write> = [erasure] + bypasses
  steps = relink(
    none,
    place.before,
    removed.next,
    rest,
    size,
    tally.minus(total, removed.at, removed.record()),
  )
  prove every contents: List<u8>, chain: List<Entry> {
    if was_found(place, key, size, total, contents, chain) and place.after == removed {
      crash.leaves_records(contents, steps, chain, model.without_key(records_on(chain), key))
    }
  } by {
    a_removal_drops_its_record(contents, chain, steps, place, removed, rest, total)
  }

  steps
}
