// The lemmas behind the claim on `range`.
part of search

spec fn between(nodes: [Node], from: [u8], below: [u8]) -> [Node] {
  nodes.filter(found => from <= found.key() < below)
}

// Whether `nodes` is all of the range that comes before `next`.
spec fn is_partway(chain: [Node], from: [u8], below: [u8], nodes: [Node], next: Node?) -> Bool {
  any i in 1..=chain.size {
    next == chain.get(i)
      and (i == chain.size or from <= chain[i].key())
      and nodes == between(chain[1..i], from, below)
  }
}

proof fn a_range_starts_at_its_place(chain: [Node], from: [u8], below: [u8], place: Place) {
  claim if keys_rise(chain) and is_place_for(from, chain, place) {
    is_partway(chain, from, below, [], place.after)
  }
}

proof fn a_range_grows_by_a_step(
  chain: [Node],
  from: [u8],
  below: [u8],
  nodes: [Node],
  current: Node,
  next: Node?,
) {
  claim if keys_rise(chain)
      and is_partway(chain, from, below, nodes, current)
      and current.key() < below
      and follows(chain, current, next) {
    is_partway(chain, from, below, nodes + [current], next)
  }
}

proof fn a_range_ends_at_its_bound(
  chain: [Node],
  from: [u8],
  below: [u8],
  nodes: [Node],
  next: Node?,
) {
  require keys_rise(chain), is_partway(chain, from, below, nodes, next)
  require if next is some(found) { below <= found.key() }
  claim nodes == between(chain[1..], from, below)
}
