// The lemmas behind the claim on `range`.
part of search

spec fn between(nodes: [Node], from: [u8], below: [u8]) -> [Node] {
  nodes.filter(found => from <= found.key() < below)
}

// Whether `nodes` is all of the range that comes before `next`.
spec fn is_partway(chain: [Node], from: [u8], below: [u8], nodes: [Node], next: Node?) -> Bool {
  any i in 1..=chain.size {
    next == chain.get(i)
      and (i == chain.size or from <= chain[i].key())
      and nodes == between(chain[1..i], from, below)
  }
}

proof fn nothing_between(nodes: [Node], from: [u8], below: [u8]) {
  claim if nodes.all(found => found.key() < from or below <= found.key()) {
    between(nodes, from, below) == []
  }
}

proof fn a_range_starts_at_its_place(chain: [Node], from: [u8], below: [u8], place: Place) {
  claim if keys_rise(chain) and is_place_for(from, chain, place) {
    is_partway(chain, from, below, [], place.after)
  }

  prove every i in 0..chain.size {
    if keys_rise(chain) and (i == 0 or chain[i].key() < from) {
      between(chain[1..i + 1], from, below) == []
    }
  } by {
    nothing_between(chain[1..i + 1], from, below)
  }
}

proof fn a_range_grows_by_a_step(
  chain: [Node],
  from: [u8],
  below: [u8],
  nodes: [Node],
  current: Node,
  next: Node?,
) {
  claim if keys_rise(chain)
      and is_partway(chain, from, below, nodes, current)
      and current.key() < below
      and follows(chain, current, next) {
    is_partway(chain, from, below, nodes + [current], next)
  }

  prove every i in 1..chain.size {
    if from <= chain[i].key() < below {
      between(chain[1..i + 1], from, below) == between(chain[1..i], from, below) + [chain[i]]
    }
  } by {
    prove chain[1..i + 1] == chain[1..i] + [chain[i]]
  }
}

proof fn a_range_ends_at_its_bound(
  chain: [Node],
  from: [u8],
  below: [u8],
  nodes: [Node],
  next: Node?,
) {
  require keys_rise(chain), is_partway(chain, from, below, nodes, next)
  require if next is some(found) { below <= found.key() }
  claim nodes == between(chain[1..], from, below)

  prove every i in 1..=chain.size {
    if next == chain.get(i) {
      between(chain[1..i], from, below) == between(chain[1..], from, below)
    }
  } by {
    nothing_between(chain[i..], from, below)
    prove chain[1..] == chain[1..i] + chain[i..]
  }
}
