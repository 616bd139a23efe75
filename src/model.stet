// What a file's bytes mean, in the terms that the claims about searches use. Nothing here runs, and
// nothing here looks at an upper link.
import ./layout
import ./link
import ./node { Node }

pub spec fn node_in(contents: [u8], at: Size) -> Node? {
  if at + node.fixed_size > contents.size { return none }
  size = node.stated_size(contents[at..at + node.fixed_size])
  if at + size > contents.size { return none }
  node.decode(at, contents[at..at + size])
}

// Whether `chain` is what a plain walk along the bottom links finds, starting with the head.
pub spec fn is_bottom_chain(contents: [u8], chain: [Node]) -> Bool {
  chain.size > 0
    and chain[0].at == layout.head_at
    and chain[chain.size - 1].next == link.end
    and (every i in 0..chain.size { node_in(contents, chain[i].at) == chain[i] })
    and (every i in 1..chain.size { chain[i - 1].next == chain[i].at and chain[i].at != link.end })
    and (every j in 0..chain.size {
      every i in 0..j { chain[i].key() < chain[j].key() }
    })
}
