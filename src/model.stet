// What a file's bytes mean, in the terms that the claims use. Nothing here runs.
part model_proofs

import ./format { Format }
import ./layout
import ./link
import ./node { Entry, Node, Record }
import ./scavenge
import ./tally { Tally }
import ./trust
import ./word

pub spec fn has_format(contents: [u8], version: Format) -> Bool {
  contents.size >= layout.head_at and contents[..layout.seal_at] == version.magic
}

pub spec fn is_current(contents: [u8]) -> Bool { has_format(contents, :current) }

pub spec fn format_of(contents: [u8]) -> Format {
  if is_current(contents) { Format.current } else { Format.first }
}

pub spec fn has_header(contents: [u8]) -> Bool { has_format(contents, format_of(contents)) }

pub spec fn is_sealed(contents: [u8]) -> Bool {
  opaque
  at = format_of(contents).checked_offset(layout.seal_at)
  has_header(contents)
    and word.decode(at, contents[layout.seal_at..layout.tally_at]) == contents.size
}

pub spec fn word_in(contents: [u8], at: Int) -> Size? {
  if Size.of(at) is none or at + word.size > contents.size { return none }
  word.decode(at, contents[at..at + word.size])
}

pub spec fn tally_in(contents: [u8]) -> Tally? {
  if is_current(contents) { Tally.of(try word_in(contents, layout.tally_at)) } else { none }
}

pub spec fn next_tally_in(contents: [u8]) -> Tally? {
  if is_current(contents) { Tally.of(try word_in(contents, layout.next_tally_at)) } else { none }
}

pub spec fn is_tally_of(stated: Tally?, chain: [Entry]) -> Bool {
  chain.size > 0 and stated is some(total) and total == tally.of(chain[1..])
}

// Whether the header vouches for this chain. One in the first format has to be trusted.
pub spec fn has_tally(contents: [u8], chain: [Entry]) -> Bool {
  not is_current(contents)
    or is_tally_of(tally_in(contents), chain)
    or is_tally_of(next_tally_in(contents), chain)
}

// Whether these nodes are just as the file has them.
pub spec fn were_read(contents: [u8], nodes: [Node]) -> Bool {
  every found in nodes { node_in(contents, found.at) == found }
}

pub spec fn is_walk_of(contents: [u8], chain: [Entry], nodes: [Node]) -> Bool {
  is_bottom_chain(contents, chain)
    and chain[1..] == nodes.map(found => found.entry())
    and were_read(contents, nodes)
}

// Whether a treatment was added here after all of these entries, and hasn't been removed.
pub spec fn is_left_off(contents: [u8], entries: [Entry], at: Size) -> Bool {
  scavenge.is_logged_at(contents, at) and every entry in entries { entry.at < at }
}

// Whether more has been left off the chain than the one node that a crash can leave. A seal that's
// whole shows that nothing has been added since the tally was written.
pub spec fn has_lost_adds(contents: [u8], entries: [Entry]) -> Bool {
  not is_sealed(contents) and any second in 0..contents.size {
    is_left_off(contents, entries, second)
      and any first in 0..second { is_left_off(contents, entries, first) }
  }
}

// Whether two crashes left the header of an older build's file one change behind these entries.
pub spec fn has_late_tally(contents: [u8], entries: [Entry]) -> Bool {
  not is_sealed(contents)
    and tally_in(contents) is some(stated)
    and next_tally_in(contents) is some(next)
    and trust.is_one_change_behind(contents, stated, next, Tally(tally.of(entries)))
}

// Whether nothing in the file shows that this chain is out of date.
pub spec fn checks_out(contents: [u8], chain: [Entry]) -> Bool {
  chain.size > 0
    and (has_tally(contents, chain) or has_late_tally(contents, chain[1..]))
    and not has_lost_adds(contents, chain[1..])
}

// Whether the header is as a finished change leaves it.
pub spec fn is_settled(contents: [u8]) -> Bool {
  is_sealed(contents)
    and tally_in(contents) is not none
    and tally_in(contents) == next_tally_in(contents)
}

pub spec fn node_in(contents: [u8], at: Size) -> Node? {
  opaque
  if at + node.fixed_size > contents.size { return none }
  size = node.stated_size(contents[at..at + node.fixed_size])
  if at + size > contents.size { return none }
  node.decode(format_of(contents), at, contents[at..at + size])
}

// Whether the entry's node is readable, and its bottom link leads to `next`.
pub spec fn has_node(contents: [u8], entry: Entry, next: Size) -> Bool {
  opaque
  node_in(contents, entry.at) is some(found) and found.entry() == entry and found.next == next
}

pub spec fn offset_after(chain: [Entry], index: Int) -> Size {
  chain.get(index + 1)?.at else link.end
}

// Whether `chain` is what a plain walk along the bottom links finds, starting with the head.
pub spec fn is_bottom_chain(contents: [u8], chain: [Entry]) -> Bool {
  chain.size > 0
    and chain[0].at == format_of(contents).head_at
    and chain[0].record.key.is_empty()
    and chain[0].height == node.max_height
    and (every i in 0..chain.size { has_node(contents, chain[i], offset_after(chain, i)) })
    and (every entry in chain { entry.at != link.end })
    and keys_rise(chain)
}

pub spec fn keys_rise(chain: [Entry]) -> Bool {
  every j in 0..chain.size {
    every i in 0..j { chain[i].record.key < chain[j].record.key }
  }
}

pub spec fn records_on(chain: [Entry]) -> [Record] {
  require chain.size > 0

  chain[1..].map(entry => entry.record)
}

// Whether these are all that follow the head on a whole bottom chain.
pub spec fn has_nodes(contents: [u8], nodes: [Node]) -> Bool {
  any chain: List<Entry> {
    is_bottom_chain(contents, chain) and chain[1..] == nodes.map(found => found.entry())
  }
}

// Whether these are the records of a whole bottom chain that the header vouches for.
pub spec fn vouches_for(contents: [u8], records: [Record]) -> Bool {
  any chain: List<Entry> {
    is_bottom_chain(contents, chain)
      and checks_out(contents, chain)
      and records_on(chain) == records
  }
}

pub spec fn has_key(records: [Record], key: [u8]) -> Bool {
  records.any(record => record.key == key)
}

pub spec fn with_record(records: [Record], added: Record) -> [Record] {
  records.filter(record => record.key < added.key)
    + [added]
    + records.filter(record => record.key > added.key)
}

pub spec fn without_key(records: [Record], key: [u8]) -> [Record] {
  records.filter(record => record.key != key)
}

// Whether `found` is one of the chain's nodes, just as the file has it.
pub spec fn is_on_chain(contents: [u8], chain: [Entry], found: Node) -> Bool {
  chain.has(found.entry()) and node_in(contents, found.at) == found
}

// Whether `found` is the entry at this index, or is none and the chain ends before it.
pub spec fn is_at(chain: [Entry], index: Int, found: Node?) -> Bool {
  if found is some(read) { chain.get(index) == read.entry() } else { index == chain.size }
}

pub spec fn follows(chain: [Entry], current: Node, next: Node?) -> Bool {
  every i in 0..chain.size {
    if chain[i] == current.entry() { is_at(chain, i + 1, next) }
  }
}

pub spec fn upper_link_in(contents: [u8], owner: Entry, level: Int) -> u64 {
  contents.le64(owner.upper_link_at(level)) else 0
}

// All that a search needs of the upper links. They may lead to any node of the chain, or to bytes
// that aren't a node, but not to a readable node that's off the chain.
pub spec fn no_link_leads_astray(contents: [u8], chain: [Entry]) -> Bool {
  every owner in chain { not leads_astray(contents, chain, owner) }
}

pub spec fn leads_astray(contents: [u8], chain: [Entry], owner: Entry) -> Bool {
  any level in 0..owner.height {
    is_stray(contents, chain, upper_link_in(contents, owner, level))
  }
}

pub spec fn is_stray(contents: [u8], chain: [Entry], target: u64) -> Bool {
  Size.of(target) is some(at)
    and at != link.end
    and node_in(contents, at) is some(found)
    and not chain.has(found.entry())
}

// Whether the file has this bottom chain, and nothing that could mislead a search.
pub spec fn is_searchable(contents: [u8], chain: [Entry]) -> Bool {
  has_header(contents)
    and is_bottom_chain(contents, chain)
    and (not is_sealed(contents) or no_link_leads_astray(contents, chain))
}

pub spec fn is_searchable_for(contents: [u8], records: [Record]) -> Bool {
  any chain: List<Entry> {
    is_searchable(contents, chain) and records_on(chain) == records
  }
}

// Whether no node overlaps the header or another node, so that a write to one harms no other.
pub spec fn nodes_are_apart(chain: [Entry]) -> Bool {
  (every entry in chain { layout.head_at <= entry.at })
    and (every j in 0..chain.size {
      every i in 0..j {
        chain[i].end() <= chain[j].at or chain[j].end() <= chain[i].at
      }
    })
}

// Whether a removal has left no readable bottom link here, where no change will write again.
pub spec fn is_erased(contents: [u8], chain: [Entry], at: Int) -> Bool {
  layout.head_at <= at <= contents.size - link.size
    and (Size.of(at) is some(start) and link_in(contents, start) is none)
    and (every entry in chain { at + link.size <= entry.at or entry.end() <= at })
}

// The targets that the program's own links have, however stale they get.
pub spec fn is_safe_target(contents: [u8], chain: [Entry], target: Int) -> Bool {
  target == link.end
    or (any entry in chain { entry.at == target })
    or is_erased(contents, chain, target)
}

pub spec fn upper_links_are_safe(contents: [u8], chain: [Entry]) -> Bool {
  every owner in chain {
    every level in 0..owner.height {
      is_safe_target(contents, chain, upper_link_in(contents, owner, level))
    }
  }
}

pub spec fn first_above(entries: [Entry], level: Int) -> Size {
  entries.first_where(entry => entry.height > level)?.at else link.end
}

// Whether each upper link leads to the next node that's as tall.
pub spec fn upper_links_are_exact(contents: [u8], chain: [Entry]) -> Bool {
  every i in 0..chain.size {
    every level in 0..chain[i].height {
      upper_link_in(contents, chain[i], level) == first_above(chain[i + 1..], level)
    }
  }
}

// Whether the file has this bottom chain, and it can be changed in place.
pub spec fn is_whole(contents: [u8], chain: [Entry]) -> Bool {
  is_current(contents) and is_bottom_chain(contents, chain) and nodes_are_apart(chain)
}

// What the program keeps true of its file, even through a crash.
pub spec fn is_sound(contents: [u8], chain: [Entry]) -> Bool {
  is_whole(contents, chain)
    and has_tally(contents, chain)
    and (not is_sealed(contents) or upper_links_are_safe(contents, chain))
}

// So the claims on searches apply to every file that the program leaves.
pub proof fn a_sound_file_is_searchable(contents: [u8], chain: [Entry]) {
  require is_sound(contents, chain)
  claim is_searchable(contents, chain)

  prove every target: u64 {
    if is_safe_target(contents, chain, target) { not is_stray(contents, chain, target) }
  }
}

pub spec fn has_node_at(chain: [Entry], at: Size) -> Bool {
  any i in 1..chain.size { chain[i].at == at }
}

// Whether a treatment's node lies here that's neither on the chain nor marked as removed.
pub spec fn is_orphan(contents: [u8], chain: [Entry], at: Size) -> Bool {
  at < contents.size and scavenge.is_logged_at(contents, at) and not has_node_at(chain, at)
}

// What the program also keeps true of its file: a settled one has no orphan, and any other has one
// at most.
pub spec fn has_few_orphans(contents: [u8], chain: [Entry]) -> Bool {
  every at in 0..contents.size {
    if is_orphan(contents, chain, at) {
      not is_settled(contents) and every other in 0..at { not is_orphan(contents, chain, other) }
    }
  }
}

// So the claims on recovery apply to every file that the program leaves.
pub proof fn a_sound_file_with_few_orphans_checks_out(contents: [u8], chain: [Entry]) {
  require is_sound(contents, chain), has_few_orphans(contents, chain)
  claim checks_out(contents, chain)

  // So two lost adds would be two orphans.
  prove every at in 0..contents.size {
    if is_left_off(contents, chain[1..], at) { is_orphan(contents, chain, at) }
  }
}

// Whether this is what recovery should make of these records.
pub spec fn is_fresh(contents: [u8], records: [Record]) -> Bool {
  any chain: List<Entry> {
    is_sound(contents, chain)
      and records_on(chain) == records
      and is_settled(contents)
      and upper_links_are_exact(contents, chain)
  }
}

// The empty key is the head's, so a record can't have it.
pub spec fn are_in_order(records: [Record]) -> Bool {
  every j in 0..records.size {
    not records[j].key.is_empty() and every i in 0..j { records[i].key < records[j].key }
  }
}
