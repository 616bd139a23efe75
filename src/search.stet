// Searches. The upper links only choose where a walk along the bottom chain starts, and that walk
// gives the answer.
part search_proofs

import io
import ./link
import ./model { follows, has_no_stray_node, is_bottom_chain, keys_rise }
import ./node { Node }
import ./skip_list { SkipList }

// Whether the list is a sound file with this bottom chain. Its upper links may hold anything.
pub spec fn has_chain(list: SkipList, contents: [u8], chain: [Node]) -> Bool {
  list.holds(contents)
    and is_bottom_chain(contents, chain)
    and (not list.is_sealed or has_no_stray_node(contents, chain))
}

// Where a key is, or would go.
pub data Place {
  before: Node,       // the last node on the bottom chain whose key is smaller, or else the head
  after: Node?,       // the node that follows it
  above: List<Node>,  // where the search left each upper level, lowest level first
}

// Returns the node that an upper link leads to, if it's safe to jump there on the way to `key`.
// Without the seal, the file may hold whole nodes that aren't on the chain, so no link is.
fn jump(list: SkipList, current: Node, level: Int, key: [u8]) -> Node? {
  claim every contents: List<u8>, chain: List<Node> {
    if succeeds and result is some(target) and has_chain(list, contents, chain) {
      chain.has(target) and target.key() < key
    }
  }

  if not list.is_sealed { return none }
  at = try Size.of(current.upper_link(level))
  if at == link.end { return none }
  target = try list.node_at(at)
  if target.height > level and current.key() < target.key() < key { target } else { none }
}

pub fn locate(list: SkipList, key: [u8]) -> Place {
  claim never uses files except [files.read]
  claim every contents: List<u8>, chain: List<Node> {
    if has_chain(list, contents, chain) {
      fails io.Error or (succeeds and is_place_for(key, chain, result))
    }
  }

  var current = list.head(), above = List<Node>()
  for level in reverse 0..current.height {
    invariant every contents: List<u8>, chain: List<Node> {
      if has_chain(list, contents, chain) { is_start_for(key, chain, current) }
    }

    loop {
      invariant every contents: List<u8>, chain: List<Node> {
        if has_chain(list, contents, chain) { is_start_for(key, chain, current) }
      }

      current = jump(list, current, level, key) else break
    }

    above.insert(0, current)
  }

  loop {
    invariant every contents: List<u8>, chain: List<Node> {
      if has_chain(list, contents, chain) { is_start_for(key, chain, current) }
    }

    after = list.successor(current)
    if after is some(next) and next.key() < key {
      current = next
    } else {
      return Place { before: current, after, above }
    }
  }
}

// Whether a walk from `start` would miss nothing from `key` on.
spec fn is_start_for(key: [u8], chain: [Node], start: Node) -> Bool {
  chain.has(start) and (start == chain[0] or start.key() < key)
}

pub spec fn is_place_for(key: [u8], chain: [Node], place: Place) -> Bool {
  any i in 0..chain.size {
    chain[i] == place.before
      and chain.get(i + 1) == place.after
      and (i == 0 or chain[i].key() < key)
      and (i + 1 == chain.size or key <= chain[i + 1].key())
  }
}

pub fn find(list: SkipList, key: [u8]) -> Node? {
  claim never uses files except [files.read]
  claim every contents: List<u8>, chain: List<Node> {
    if has_chain(list, contents, chain) {
      fails io.Error or (succeeds and result == chain[1..].first_where(found => found.key() == key))
    }
  }

  after = try locate(list, key).after
  if after.key() == key { after } else { none }
}

// Returns the nodes whose keys are at least `from` and less than `below`, in order.
pub fn range(list: SkipList, from: [u8], below: [u8]) -> List<Node> {
  claim never uses files except [files.read]
  claim every contents: List<u8>, chain: List<Node> {
    if has_chain(list, contents, chain) {
      fails io.Error
        or (succeeds and result == chain[1..].filter(found => from <= found.key() < below))
    }
  }

  place = locate(list, from)
  prove every contents: List<u8>, chain: List<Node> {
    if has_chain(list, contents, chain) { is_partway(chain, from, below, [], place.after) }
  } by {
    a_range_starts_at_its_place(chain, from, below, place)
  }

  var nodes = List<Node>(), next = place.after
  while next is some(current) and current.key() < below {
    invariant every contents: List<u8>, chain: List<Node> {
      if has_chain(list, contents, chain) { is_partway(chain, from, below, nodes, next) }
    }

    after = list.successor(current)
    prove every contents: List<u8>, chain: List<Node> {
      if has_chain(list, contents, chain) {
        is_partway(chain, from, below, nodes + [current], after)
      }
    } by {
      a_range_grows_by_a_step(chain, from, below, nodes, current, after)
    }

    nodes.push(current)
    next = after
  }

  prove every contents: List<u8>, chain: List<Node> {
    if has_chain(list, contents, chain) { nodes == between(chain[1..], from, below) }
  } by {
    if has_chain(list, contents, chain) {
      a_range_ends_at_its_bound(chain, from, below, nodes, next)
    }
  }

  nodes
}
