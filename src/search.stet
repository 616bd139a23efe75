// Searches. The upper links only choose where a walk along the bottom chain starts, and that walk
// gives the answer.
part search_proofs

import io
import ./link
import ./model { follows, is_at, is_on_chain, keys_rise, records_on }
import ./node { Entry, Node, Record }
import ./skip_list { SkipList }

// Whether the list is a file with this bottom chain. Its upper links may be stale or wrong.
pub spec fn has_chain(list: SkipList, contents: [u8], chain: [Entry]) -> Bool {
  list.holds(contents) and model.is_searchable(contents, chain)
}

// Where a key is, or would go.
pub data Place {
  before: Node,       // the last node on the bottom chain whose key is smaller, or else the head
  after: Node?,       // the node that follows it
  above: List<Node>,  // where the search left each upper level, lowest level first
}

// Returns the node where the search left the upper links.
pub fn Place.start(self) -> Node { @above[0] }

// Returns the node that an upper link leads to, if it's safe to jump there on the way to `key`.
// Without the seal, the file may hold whole nodes that aren't on the chain, so no link is.
fn jump(list: SkipList, current: Node, level: Int, key: [u8]) -> Node? {
  claim every contents: List<u8>, chain: List<Entry> {
    if succeeds
        and result is some(target)
        and has_chain(list, contents, chain)
        and is_on_chain(contents, chain, current) {
      is_on_chain(contents, chain, target) and target.key() < key
    }
  } by {
    if is_on_chain(contents, chain, current) { model.a_node_is_its_bytes(contents, current) }
  }

  if not list.is_sealed { return none }
  at = try Size.of(current.upper_link(level))
  if at == link.end { return none }
  target = try list.node_at(at)
  if target.height > level and current.key() < target.key() < key { target } else { none }
}

pub fn locate(list: SkipList, key: [u8]) -> Place {
  claim never uses files except [files.read]
  claim every contents: List<u8>, chain: List<Entry> {
    if has_chain(list, contents, chain) {
      fails io.Error
        or (succeeds
          and is_place_for(key, chain, result)
          and was_read(key, contents, chain, result))
    }
  }

  var current = list.head(), above = List<Node>()
  for level in reverse 0..current.height {
    invariant level <= current.height
    invariant every contents: List<u8>, chain: List<Entry> {
      if has_chain(list, contents, chain) {
        is_start_for(key, contents, chain, current)
          and are_above(key, contents, chain, above, level)
      }
    }

    loop {
      invariant level < current.height
      invariant every contents: List<u8>, chain: List<Entry> {
        if has_chain(list, contents, chain) { is_start_for(key, contents, chain, current) }
      }

      current = jump(list, current, level, key) else break
    }

    above.insert(0, current)
  }

  loop {
    invariant every contents: List<u8>, chain: List<Entry> {
      if has_chain(list, contents, chain) { is_start_for(key, contents, chain, current) }
    }

    after = list.successor(current)
    if after is some(next) and next.key() < key {
      current = next
    } else {
      return Place { before: current, after, above }
    }
  }
}

// Whether a walk from `start` would miss nothing from `key` on.
spec fn is_start_for(key: [u8], contents: [u8], chain: [Entry], start: Node) -> Bool {
  is_on_chain(contents, chain, start) and (start.entry() == chain[0] or start.key() < key)
}

pub spec fn is_place_for(key: [u8], chain: [Entry], place: Place) -> Bool {
  any i in 0..chain.size { is_place_at(key, chain, place, i) }
}

pub spec fn is_place_at(key: [u8], chain: [Entry], place: Place, i: Int) -> Bool {
  0 <= i < chain.size
    and chain[i] == place.before.entry()
    and is_at(chain, i + 1, place.after)
    and (i == 0 or chain[i].record.key < key)
    and (i + 1 == chain.size or key <= chain[i + 1].record.key)
}

// Whether a place's nodes are the chain's own, just as the file has them.
pub spec fn was_read(key: [u8], contents: [u8], chain: [Entry], place: Place) -> Bool {
  is_on_chain(contents, chain, place.before)
    and (if place.after is some(next) { is_on_chain(contents, chain, next) })
    and are_above(key, contents, chain, place.above, 0)
}

// Whether each level from `lowest` up has a node that's that tall, and comes before `key`.
spec fn are_above(key: [u8], contents: [u8], chain: [Entry], above: [Node], lowest: Int) -> Bool {
  lowest + above.size == node.max_height and every i, owner in above {
    is_start_for(key, contents, chain, owner) and lowest + i < owner.height
  }
}

spec fn record_of(found: Node?) -> Record? {
  if found is some(read) { read.record() } else { none }
}

pub fn find(list: SkipList, key: [u8]) -> Node? {
  claim never uses files except [files.read]
  claim every contents: List<u8>, chain: List<Entry> {
    if has_chain(list, contents, chain) {
      fails io.Error
        or (succeeds
          and record_of(result) == records_on(chain).first_where(record => record.key == key))
    }
  }

  after = try locate(list, key).after
  if after.key() == key { after } else { none }
}

pub spec fn between(records: [Record], from: [u8], below: [u8]) -> [Record] {
  records.filter(record => from <= record.key < below)
}

// Returns the nodes whose keys are at least `from` and less than `below`, in order.
pub fn range(list: SkipList, from: [u8], below: [u8]) -> List<Node> {
  claim never uses files except [files.read]
  claim every contents: List<u8>, chain: List<Entry> {
    if has_chain(list, contents, chain) {
      fails io.Error
        or (succeeds
          and result.map(found => found.record()) == between(records_on(chain), from, below))
    }
  }

  place = locate(list, from)
  prove every contents: List<u8>, chain: List<Entry> {
    if has_chain(list, contents, chain) { is_partway(chain, from, below, [], place.after) }
  } by {
    a_range_starts_at_its_place(chain, from, below, place)
  }

  var nodes = List<Node>(), next = place.after
  while next is some(current) and current.key() < below {
    invariant every contents: List<u8>, chain: List<Entry> {
      if has_chain(list, contents, chain) {
        is_partway(chain, from, below, nodes, next)
          and (if next is some(found) { is_on_chain(contents, chain, found) })
      }
    }

    after = list.successor(current)
    prove every contents: List<u8>, chain: List<Entry> {
      if has_chain(list, contents, chain) {
        is_partway(chain, from, below, nodes + [current], after)
      }
    } by {
      a_range_grows_by_a_step(chain, from, below, nodes, current, after)
    }

    nodes.push(current)
    next = after
  }

  prove every contents: List<u8>, chain: List<Entry> {
    if has_chain(list, contents, chain) {
      nodes.map(found => found.record()) == between(records_on(chain), from, below)
    }
  } by {
    if has_chain(list, contents, chain) {
      a_range_ends_at_its_bound(chain, from, below, nodes, next)
    }
  }

  nodes
}
