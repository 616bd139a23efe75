// The lemmas behind the claim on `range`.
part of search

// Whether `nodes` is all of the range that comes before `next`.
spec fn is_partway(chain: [Entry], from: [u8], below: [u8], nodes: [Node], next: Node?) -> Bool {
  any i in 1..=chain.size {
    is_at(chain, i, next)
      and (i == chain.size or from <= chain[i].record.key)
      and nodes.map(found => found.record()) == between(records_on(chain[..i]), from, below)
  }
}

proof fn a_range_starts_at_its_place(chain: [Entry], from: [u8], below: [u8], place: Place) {
  claim if keys_rise(chain) and is_place_for(from, chain, place) {
    is_partway(chain, from, below, [], place.after)
  }
}

proof fn a_range_grows_by_a_step(
  chain: [Entry],
  from: [u8],
  below: [u8],
  nodes: [Node],
  current: Node,
  next: Node?,
) {
  claim if keys_rise(chain)
      and is_partway(chain, from, below, nodes, current)
      and current.key() < below
      and follows(chain, current, next) {
    is_partway(chain, from, below, nodes + [current], next)
  }
}

proof fn a_range_ends_at_its_bound(
  chain: [Entry],
  from: [u8],
  below: [u8],
  nodes: [Node],
  next: Node?,
) {
  require keys_rise(chain), is_partway(chain, from, below, nodes, next)
  require if next is some(found) { below <= found.key() }
  claim nodes.map(found => found.record()) == between(records_on(chain), from, below)
}
