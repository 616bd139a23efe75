// Decides whether a bottom chain can be trusted. A lost write can leave one that's unbroken, but
// isn't the one that the changes left. A walk of the whole chain gets three checks, in this order:
//
//   1. Its nodes match one of the header's tallies, allowing for an older build's two crashes.
//   2. No more adds lie past its nodes than a crash can leave.
//   3. No upper link leads to a readable node off the chain.
//
// The first two read the whole file if it isn't sealed. An add or a remove can't afford a walk, so
// it has a small check of its own, which comes last here. A search has none.
import io
import ./link
import ./model { is_bottom_chain, is_on_chain, node_in, records_on }
import ./node { Entry, Node, Record }
import ./scavenge
import ./search
import ./skip_list { SkipList, Unreadable }
import ./tally { Tally }

// Returns every record, after all three checks. So every search of the file agrees with them.
pub fn records(list: SkipList) -> List<Record> {
  claim never uses files except [files.read]
  claim every contents: List<u8>, chain: List<Entry> {
    if list.holds(contents)
        and model.is_searchable(contents, chain)
        and model.checks_out(contents, chain) {
      fails io.Error or (succeeds and result == records_on(chain))
    }
  }

  claim every contents: List<u8> {
    if succeeds and list.holds(contents) {
      model.vouches_for(contents, result) and model.is_searchable_for(contents, result)
    }
  }

  nodes = checked_walk(list)
  if has_stray_link(list, nodes) { fail Unreadable.stray_link }
  nodes.map(found => found.record())
}

// Returns every record's node, after just the first two checks, so a search may disagree with them.
// It's only for recovery, which throws the upper links away, and for salvage, which makes the third
// check itself. Anything else has to use `records`.
pub fn checked_walk(list: SkipList) -> List<Node> {
  claim never uses files except [files.read]
  claim every contents: List<u8>, chain: List<Entry> {
    if list.holds(contents)
        and is_bottom_chain(contents, chain)
        and model.checks_out(contents, chain) {
      fails io.Error or (succeeds and result.map(found => found.record()) == records_on(chain))
    }
  }

  // A chain that's whole, but isn't the one that the changes left, isn't passed off.
  claim every contents: List<u8> {
    if succeeds and list.holds(contents) {
      model.vouches_for(contents, result.map(found => found.record()))
    }
  }

  nodes = list.walk()
  if not has_right_tally(list, tally.add_up(nodes)) { fail Unreadable.wrong_tally }
  if has_lost_adds(list, nodes) { fail Unreadable.lost_adds }
  nodes
}

// The first check. A file in the first format has no tally, and has to be trusted.
fn has_right_tally(list: SkipList, total: Tally) -> Bool {
  list.version is :first
    or list.tally == total
    or list.next_tally == total
    or has_late_tally(list, total)
}

// Older builds could leave neither tally right after two crashes, by losing one change's last write
// and keeping the next one's first.
fn has_late_tally(list: SkipList, total: Tally) -> Bool {
  not list.is_sealed
    and list.tally is some(stated)
    and list.next_tally is some(next)
    and is_one_change_behind(list.file.read_all(), stated, next, total)
}

// Whether one change that finished leads from a header's tally to this total, and none leads to its
// next tally. A stale block can't leave that, since it has both tallies from one moment.
pub fn is_one_change_behind(contents: [u8], stated: Tally, next: Tally, total: Tally) -> Bool {
  if stated == next { return false }
  var is_behind = false
  for at in 0..contents.size {
    found = scavenge.remains_at(contents, at) else continue
    (added, removed) = (tally.plus(stated, at, found.record), tally.minus(stated, at, found.record))
    if next == added or next == removed { return false }
    if total == if found.is_removed { removed } else { added } { is_behind = true }
  }

  is_behind
}

// The second check. If the header went back along with the links, an older chain matches its tally.
// But the nodes that were added since still lie past all of that chain's. A crash leaves only one
// there, since the next change recovers first.
fn has_lost_adds(list: SkipList, nodes: [Node]) -> Bool {
  claim never uses files except [files.read]
  claim every contents: List<u8> {
    if succeeds and list.holds(contents) {
      result == model.has_lost_adds(contents, nodes.map(found => found.entry()))
    }
  }

  if list.is_sealed { return false }
  from = if nodes.map(found => found.at).max() is some(newest) { newest + 1 } else { 0 }
  bytes = list.file.read_all()
  first = scavenge.next_logged(bytes, from) else return false
  scavenge.next_logged(bytes, first + 1) is not none
}

// The third check. Such a link is left if the writes that removed its node were lost. Without the
// seal, searches follow no upper link, so none counts.
pub fn has_stray_link(list: SkipList, nodes: [Node]) -> Bool {
  claim never uses files except [files.read]
  claim every contents: List<u8>, chain: List<Entry> {
    if list.holds(contents) and model.is_walk_of(contents, chain, nodes) {
      fails io.Error or (succeeds and result == not model.is_searchable(contents, chain))
    }
  }

  if not list.is_sealed { return false }
  head = list.head()
  on_chain = Set.of([head.at] + nodes.map(found => found.at))
  prove every contents: List<u8>, chain: List<Entry> {
    if list.holds(contents) and model.is_walk_of(contents, chain, nodes) {
      head.entry() == chain[0] and are_offsets_of(on_chain, chain)
    }
  }

  if leads_astray(list, head, on_chain) { return true }
  for done, owner in nodes {
    invariant every contents: List<u8>, chain: List<Entry> {
      if list.holds(contents) and model.is_walk_of(contents, chain, nodes) {
        every i in 0..done + 1 { not model.leads_astray(contents, chain, chain[i]) }
      }
    }

    if leads_astray(list, owner, on_chain) { return true }
  }

  false
}

spec fn are_offsets_of(offsets: Set<Size>, chain: [Entry]) -> Bool {
  (every entry in chain { offsets.has(entry.at) }) and every at in offsets {
    any entry in chain { entry.at == at }
  }
}

fn leads_astray(list: SkipList, owner: Node, on_chain: Set<Size>) -> Bool {
  claim never uses files except [files.read]
  claim every contents: List<u8>, chain: List<Entry> {
    if list.holds(contents)
        and is_bottom_chain(contents, chain)
        and are_offsets_of(on_chain, chain)
        and node_in(contents, owner.at) == owner {
      fails io.Error or (succeeds and result == model.leads_astray(contents, chain, owner.entry()))
    }
  } by {
    if node_in(contents, owner.at) == owner { model.a_node_is_its_bytes(contents, owner) }
  }

  for level in 0..owner.height {
    invariant every contents: List<u8>, chain: List<Entry> {
      if list.holds(contents)
          and is_bottom_chain(contents, chain)
          and are_offsets_of(on_chain, chain) {
        every lower in 0..level { not model.is_stray(contents, chain, owner.upper_link(lower)) }
      }
    }

    at = Size.of(owner.upper_link(level)) else continue
    if at != link.end and not on_chain.has(at) and list.node_at(at) is not none { return true }
  }

  false
}

// A disk that loses writes puts back whole blocks, or sectors within them.
const block_size = 4096

// The check before an add or a remove, which has to recover first if this is false. Otherwise a
// stale upper link could lead it to a removed node, and it would change a link that's off the
// chain.
//
// It allows for one block having gone back to its earlier bytes. Only that block can have a removed
// node that's still readable. So the node where a search for `key` starts its walk is on the chain
// if the bottom links lead to it from another block, or from the head.
pub fn change_starts_on_chain(list: SkipList, key: [u8]) -> Bool {
  claim never uses files except [files.read]
  claim every contents: List<u8>, chain: List<Entry> {
    if search.has_chain(list, contents, chain) { fails io.Error or (succeeds and result) }
  }

  // A removed node may also lead to one that's unreadable.
  var start = (search.locate(list, key) catch skip_list.Unreadable(_) { return false }).start()
  block = start.checksum_offset() / block_size
  while not start.is_head() and start.checksum_offset() / block_size == block {
    invariant every contents: List<u8>, chain: List<Entry> {
      if search.has_chain(list, contents, chain) { is_on_chain(contents, chain, start) }
    }

    earlier = search.locate(list, start.key()) catch skip_list.Unreadable(_) { return false }
    if earlier.after?.at != start.at { return false }
    start = earlier.start()
  }

  true
}
