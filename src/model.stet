// What a file's bytes mean, in the terms that the claims about searches use. Nothing here runs, and
// nothing here looks at an upper link.
import ./layout
import ./link
import ./node { Node }

pub spec fn node_in(contents: [u8], at: Size) -> Node? {
  if at + node.fixed_size > contents.size { return none }
  size = node.stated_size(contents[at..at + node.fixed_size])
  if at + size > contents.size { return none }
  node.decode(at, contents[at..at + size])
}

// Whether `chain` is what a plain walk along the bottom links finds, starting with the head.
pub spec fn is_bottom_chain(contents: [u8], chain: [Node]) -> Bool {
  chain.size > 0
    and chain[0].at == layout.head_at
    and chain[0].is_head()
    and chain[chain.size - 1].next == link.end
    and (every i in 0..chain.size { node_in(contents, chain[i].at) == chain[i] })
    and (every i in 1..chain.size { chain[i - 1].next == chain[i].at and chain[i].at != link.end })
    and keys_rise(chain)
}

pub spec fn keys_rise(chain: [Node]) -> Bool {
  every j in 0..chain.size {
    every i in 0..j { chain[i].key() < chain[j].key() }
  }
}

pub spec fn follows(chain: [Node], current: Node, next: Node?) -> Bool {
  every i in 0..chain.size {
    if chain[i] == current { next == chain.get(i + 1) }
  }
}

// What a seal promises: no node off the chain is readable. A removed one has lost its bottom link,
// and none is waiting to be linked in.
pub spec fn has_no_stray_node(contents: [u8], chain: [Node]) -> Bool {
  every at: Size {
    if node_in(contents, at) is some(found) { chain.has(found) }
  }
}
