// Lemmas on how a node depends on the bytes where it lies.
part of model

pub spec fn link_in(contents: [u8], at: Size) -> Size? {
  if at + link.size > contents.size { return none }
  link.decode(:current, at, contents[at..at + link.size])
}

pub spec fn agree(was: [u8], now: [u8], from: Int, below: Int) -> Bool {
  0 <= from
    and below <= was.size
    and below <= now.size
    and every at in from..below { now[at] == was[at] }
}

pub proof fn a_node_is_its_bytes(contents: [u8], found: Node) {
  require node_in(contents, found.at) == found
  claim found.entry().end() <= contents.size
  claim if is_current(contents) { link_in(contents, found.at) == found.next }
  claim found.has_spare_link()
    == (word.decode(found.at + word.size, contents[found.at + word.size..found.at + link.size])
      == found.next)
  claim every level in 0..found.height {
    found.upper_link_at(level) == found.entry().upper_link_at(level)
      and found.upper_link(level) == upper_link_in(contents, found.entry(), level)
  }
}

pub proof fn a_node_is_in_the_file(contents: [u8], entry: Entry, next: Size) {
  require is_current(contents), has_node(contents, entry, next)
  claim entry.end() <= contents.size and link_in(contents, entry.at) == next

  if node_in(contents, entry.at) is some(found) { a_node_is_its_bytes(contents, found) }
}

// While its fixed part is left alone, a node is readable if its bottom link is.
pub proof fn a_node_outlasts_its_links(
  was: [u8],
  now: [u8],
  entry: Entry,
  old_next: Size,
  next: Size,
) {
  require is_current(was), is_current(now)
  require has_node(was, entry, old_next), entry.end() <= now.size
  require agree(was, now, entry.at + link.size, entry.upper_link_at(0))
  require link_in(now, entry.at) == next
  claim has_node(now, entry, next)

  spec at = entry.at
  node.only_the_links_differ(entry, was[at..entry.end()], now[at..entry.end()], next)
}

pub proof fn an_untouched_node_is_the_same(was: [u8], now: [u8], entry: Entry, next: Size) {
  require is_current(was), is_current(now)
  require has_node(was, entry, next), agree(was, now, entry.at, entry.end())
  claim has_node(now, entry, next)
  claim every level in 0..entry.height {
    upper_link_in(now, entry, level) == upper_link_in(was, entry, level)
  }
}

// Whether these bytes are a node for the entry, with these links.
pub spec fn is_image_of(bytes: [u8], entry: Entry, next: Size, upper_links: [u64]) -> Bool {
  opaque
  bytes.size == entry.end() - entry.at
    and upper_links.size == entry.height
    and node.decode(:current, entry.at, bytes) is some(found)
    and found.entry() == entry
    and found.next == next
    and every level in 0..entry.height { found.upper_link(level) == upper_links[level] }
}

pub proof fn an_image_is_a_node(
  contents: [u8],
  bytes: [u8],
  entry: Entry,
  next: Size,
  upper_links: [u64],
) {
  require is_current(contents),
    is_image_of(bytes, entry, next, upper_links),
    appears_at(contents, bytes, entry.at)
  claim has_node(contents, entry, next) and upper_links.size == entry.height
  claim every level in 0..entry.height {
    upper_link_in(contents, entry, level) == upper_links[level]
  }
}

// Whether a walk has found these entries so far, and is to go on from `next`.
pub spec fn is_chain_up_to(contents: [u8], chain: [Entry], next: Size) -> Bool {
  chain.size > 0
    and chain[0].at == format_of(contents).head_at
    and chain[0].record.key.is_empty()
    and chain[0].height == node.max_height
    and (every i in 0..chain.size { has_node(contents, chain[i], chain.get(i + 1)?.at else next) })
    and (every entry in chain { entry.at != link.end })
    and keys_rise(chain)
}

pub proof fn a_walk_grows_by_a_step(contents: [u8], chain: [Entry], found: Node) {
  require is_chain_up_to(contents, chain, found.at), node_in(contents, found.at) == found
  require found.at != link.end, chain[chain.size - 1].record.key < found.key()
  claim is_chain_up_to(contents, chain + [found.entry()], found.next)
}

pub proof fn a_finished_walk_has_the_nodes(contents: [u8], chain: [Entry], nodes: [Node]) {
  require is_chain_up_to(contents, chain, link.end), chain[1..] == nodes.map(found => found.entry())
  require contents.size <= Size.max_items()
  claim has_nodes(contents, nodes)

  a_chain_fits_in_its_file(contents, chain)
}

pub proof fn a_chain_fits_in_its_file(contents: [u8], chain: [Entry]) {
  require is_bottom_chain(contents, chain)
  claim every entry in chain { entry.end() <= contents.size }
  claim every j in 0..chain.size {
    every i in 0..j { chain[i].at != chain[j].at }
  }

  claim chain.size <= contents.size

  pigeonhole_in_range(chain, entry => entry.at, 0, contents.size)
}
