// The lemmas behind the claim on `build`.
part of layout

// Whether the entries lie in order from `from` on, and are linked to each other on every level.
spec fn is_built(bytes: [u8], from: Int, entries: [Entry]) -> Bool {
  opaque
  model.is_current(bytes)
    and (every i in 0..entries.size {
      from <= entries[i].at and model.has_node(bytes, entries[i], model.offset_after(entries, i))
    })
    and (every j in 0..entries.size {
      every i in 0..j { entries[i].end() <= entries[j].at }
    })
    and model.upper_links_are_exact(bytes, entries)
}

// Whether these are the links for a node that goes in front of the entries.
spec fn lead_to(next: Size, upper_links: [u64], entries: [Entry]) -> Bool {
  next == (entries.first()?.at else link.end)
    and upper_links.size == node.max_height
    and every level in 0..node.max_height {
      upper_links[level] == model.first_above(entries, level)
    }
}

proof fn what_is_built_stays(was: [u8], now: [u8], from: Int, entries: [Entry]) {
  require is_built(was, from, entries), model.is_current(now), model.agree(was, now, from, was.size)
  claim is_built(now, from, entries)

  prove every i in 0..entries.size {
    model.has_node(now, entries[i], model.offset_after(entries, i))
      and every level in 0..entries[i].height {
        model.upper_link_in(now, entries[i], level) == model.upper_link_in(was, entries[i], level)
      }
  }
}

proof fn a_node_goes_in_front(
  was: [u8],
  now: [u8],
  encoded: [u8],
  entry: Entry,
  entries: [Entry],
  next: Size,
  upper_links: [u64],
) {
  require is_built(was, entry.end(), entries), lead_to(next, upper_links, entries)
  require model.is_current(now),
    model.is_image_of(encoded, entry, next, upper_links[..entry.height])
  require appears_at(now, encoded, entry.at), model.agree(was, now, entry.end(), was.size)
  claim is_built(now, entry.at, [entry] + entries)

  what_is_built_stays(was, now, entry.end(), entries)
  model.an_image_is_a_node(now, encoded, entry, next, upper_links[..entry.height])
  spec chain = [entry] + entries
  prove model.upper_links_are_exact(now, chain)
}

proof fn a_built_file_is_fresh(bytes: [u8], chain: [Entry], records: [Record]) {
  require chain.size > 0, chain[0] == Entry { at: head_at, height: node.max_height, record: head }
  require is_built(bytes, head_at, chain), model.is_settled(bytes), model.has_tally(bytes, chain)
  require model.records_on(chain) == records, model.are_in_order(records)
  claim model.is_fresh(bytes, records)

  prove model.keys_rise(chain)
  prove every i in 0..chain.size {
    every level in 0..chain[i].height {
      model.is_safe_target(bytes, chain, model.first_above(chain[i + 1..], level))
    }
  }
}
