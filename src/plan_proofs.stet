// Why an insertion and a removal are each a relinking, from the old chain to the right new one.
part of plan

spec fn is_upper_link(write: Write, owner: Node, level: Int, target: Int) -> Bool {
  fills_upper_link(write, owner.entry(), level) and write.bytes.load_le64(0) == target
}

// What `insertion` returns.
spec fn is_insertion(
  steps: Plan,
  place: Place,
  added: Entry,
  upper_links: [u64],
  rest: [Write],
  total: Tally,
) -> Bool {
  steps.new_node is some(write)
    and write.at == added.at
    and model.is_image_of(write.bytes, added, place.before.next, upper_links)
    and added.end() <= Size.largest()
    and is_relink(
      steps,
      place.before,
      added.at,
      rest,
      Size(added.end()),
      tally.plus(total, added.at, added.record),
    )
    and rest.size == upper_links.size <= place.above.size
    and every level in 0..rest.size {
      is_upper_link(rest[level], place.above[level], level, added.at)
        and upper_links[level] == place.above[level].upper_link(level)
    }
}

// What `removal` returns.
spec fn is_removal(
  steps: Plan,
  place: Place,
  removed: Node,
  rest: [Write],
  size: Size,
  total: Tally,
) -> Bool {
  steps.new_node is none
    and is_relink(
      steps,
      place.before,
      removed.next,
      rest,
      size,
      tally.minus(total, removed.at, removed.record()),
    )
    and rest.size == 1 + removed.height
    and is_erasure(rest[0], removed.at)
    and size > 0
    and rest[0].bytes == removed.erasure(size - 1)
    and removed.height <= place.above.size
    and every level in 0..removed.height {
      is_upper_link(rest[level + 1], place.above[level], level, removed.upper_link(level))
    }
}

spec fn inserted(chain: [Entry], i: Int, added: Entry) -> [Entry] {
  require 0 <= i < chain.size

  chain[..i + 1] + [added] + chain[i + 1..]
}

// Whether a new entry belongs just after the one at `i`.
spec fn goes_after(chain: [Entry], i: Int, added: Entry) -> Bool {
  0 <= i < chain.size
    and chain[i].record.key < added.record.key
    and (i + 1 == chain.size or added.record.key < chain[i + 1].record.key)
}

proof fn an_inserted_entry_keeps_the_order(chain: [Entry], i: Int, added: Entry) {
  require model.keys_rise(chain), goes_after(chain, i, added)
  claim model.keys_rise(inserted(chain, i, added))
  claim records_on(inserted(chain, i, added)) == model.with_record(records_on(chain), added.record)

  spec (records, key) = (records_on(chain), added.record.key)
  prove every j in 0..i + 1 { chain[j].record.key < key }
  prove every j in i + 1..chain.size { key < chain[j].record.key }
  prove records == records[..i] + records[i..]
  prove records[..i].filter(record => record.key < key) == records[..i]
  prove records[i..].filter(record => record.key < key) == []
  prove records[..i].filter(record => record.key > key) == []
  prove records[i..].filter(record => record.key > key) == records[i..]
}

proof fn a_removed_entry_keeps_the_order(chain: [Entry], i: Int) {
  require model.keys_rise(chain), 0 < i < chain.size
  claim model.keys_rise(chain.without(i))
  claim records_on(chain.without(i)) == model.without_key(records_on(chain), chain[i].record.key)

  spec (records, key) = (records_on(chain), chain[i].record.key)
  prove records[..i - 1].filter(record => record.key != key) == records[..i - 1]
  prove records[i..].filter(record => record.key != key) == records[i..]
}

proof fn a_new_node_waits_for_its_link(
  contents: [u8],
  bytes: [u8],
  chain: [Entry],
  i: Int,
  added: Entry,
) {
  require contents.size + bytes.size <= Size.max_items()
  require is_whole(contents, chain), goes_after(chain, i, added), added.at == contents.size
  require has_node(contents + bytes, added, offset_after(chain, i))
  claim is_whole_but_for(contents + bytes, inserted(chain, i, added), chain[i], added.at)

  spec (grown, now) = (contents + bytes, inserted(chain, i, added))
  model.a_chain_fits_in_its_file(contents, chain)
  an_inserted_entry_keeps_the_order(chain, i, added)
  prove every j in 0..chain.size { has_node(grown, chain[j], offset_after(chain, j)) }

  prove model.is_current(grown) and has_body(grown, chain[i])
}

proof fn a_node_can_be_passed_over(contents: [u8], chain: [Entry], i: Int) {
  require is_whole(contents, chain), 0 <= i < chain.size - 1
  claim is_whole_but_for(contents, chain.without(i + 1), chain[i], offset_after(chain, i + 1))

  spec now = chain.without(i + 1)
  a_removed_entry_keeps_the_order(chain, i + 1)
  prove has_body(contents, chain[i])
  prove every j in 0..now.size {
    if j == i {
      offset_after(now, j) == offset_after(chain, i + 1)
    } else {
      now[j] != chain[i] and has_node(contents, now[j], offset_after(now, j))
    }
  }
}

proof fn an_upper_link_is_aside(
  write: Write,
  owner: Node,
  level: Int,
  target: Int,
  size: Int,
  chain: [Entry],
) {
  require is_upper_link(write, owner, level, target), owner.entry().end() <= size
  require model.nodes_are_apart(chain), chain.has(owner.entry())
  claim is_aside(write, size, chain)
}

proof fn a_copied_link_is_known(change: Relinking, owner: Node, level: Int) {
  require upper_links_are_safe(change.contents, change.was), 0 <= level < owner.height
  require change.contents.size <= Size.max_items(), is_on_chain(change.contents, change.was, owner)
  claim change.knows(owner.upper_link(level))

  model.a_node_is_its_bytes(change.contents, owner)
}

proof fn a_known_link_redirects(
  change: Relinking,
  write: Write,
  owner: Node,
  level: Int,
  target: Int,
) {
  require is_upper_link(write, owner, level, target), change.knows(target)
  require change.was.has(owner.entry()), change.now.has(owner.entry())
  claim change.redirects(write)
}

proof fn an_insertion_adds_its_record(
  contents: [u8],
  chain: [Entry],
  steps: Plan,
  place: Place,
  added: Entry,
  upper_links: [u64],
  rest: [Write],
  total: Tally,
) {
  spec key = added.record.key

  require was_found(place, key, added.at, total, contents, chain)
  require not key.is_empty(), not (place.after is some(next) and next.key() == key)
  require is_insertion(steps, place, added, upper_links, rest, total)

  claim crash.leaves_records(
    contents,
    steps,
    chain,
    model.with_record(records_on(chain), added.record),
  )

  if chain.find(place.before.entry()) is some(i) and steps.new_node is some(write) {
    model.a_chain_fits_in_its_file(contents, chain)
    prove search.is_place_at(key, chain, place, i)
    prove goes_after(chain, i, added) and place.before.next == offset_after(chain, i)
    spec now = inserted(chain, i, added)
    model.an_image_is_a_node(
      contents + write.bytes,
      write.bytes,
      added,
      place.before.next,
      upper_links,
    )
    a_new_node_waits_for_its_link(contents, write.bytes, chain, i, added)
    prove every level in 0..rest.size { is_aside(rest[level], added.end(), now) } by {
      prove now.has(place.above[level].entry())
      an_upper_link_is_aside(rest[level], place.above[level], level, added.at, added.end(), now)
    }

    spec change = Relinking {
      contents,
      steps,
      was: chain,
      now,
      owner: place.before,
      target: added.at,
      rest,
      final_size: Size(added.end()),
      final_tally: tally.plus(total, added.at, added.record),
    }

    a_relink_is_atomic(change)
    an_inserted_entry_keeps_the_order(chain, i, added)
    an_insertion_keeps_the_tally(change, i, added, total)
    an_insertion_moves_one_node(change, i, added)
    if upper_links_are_safe(contents, chain) {
      prove every level in 0..added.height {
        change.knows(upper_link_in(change.grown(), added, level)) and change.redirects(rest[level])
      } by {
        spec owner = place.above[level]
        prove is_on_chain(contents, chain, owner) and now.has(owner.entry())
        a_copied_link_is_known(change, owner, level)
        a_known_link_redirects(change, rest[level], owner, level, added.at)
      }

      a_tidy_relink_keeps_links_safe(change)
    }
  }
}

proof fn a_removal_drops_its_record(
  contents: [u8],
  chain: [Entry],
  steps: Plan,
  place: Place,
  removed: Node,
  rest: [Write],
  total: Tally,
) {
  require contents.size <= max_proved_size
  require was_found(place, removed.key(), contents.size, total, contents, chain),
    place.after == removed
  require is_removal(steps, place, removed, rest, contents.size, total)
  claim crash.leaves_records(
    contents,
    steps,
    chain,
    model.without_key(records_on(chain), removed.key()),
  )

  if chain.find(place.before.entry()) is some(i) {
    model.a_chain_fits_in_its_file(contents, chain)
    prove search.is_place_at(removed.key(), chain, place, i)
    prove chain[i + 1] == removed.entry() and removed.next == offset_after(chain, i + 1)
    spec now = chain.without(i + 1)
    a_node_can_be_passed_over(contents, chain, i)
    prove every j in 1..rest.size { is_aside(rest[j], contents.size, now) } by {
      spec level = j - 1
      prove now.has(place.above[level].entry())
      an_upper_link_is_aside(
        rest[j],
        place.above[level],
        level,
        removed.upper_link(level),
        contents.size,
        now,
      )
    }

    spec change = Relinking {
      contents,
      steps,
      was: chain,
      now,
      owner: place.before,
      target: removed.next,
      rest,
      final_size: contents.size,
      final_tally: tally.minus(total, removed.at, removed.record()),
    }

    a_relink_is_atomic(change)
    a_removed_entry_keeps_the_order(chain, i + 1)
    a_removal_keeps_the_tally(change, i + 1, total)
    prove every j in 1..rest.size { misses(rest[j], removed.at, removed.entry().end()) } by {
      spec owner = place.above[j - 1].entry()
      prove chain.has(owner) and owner != removed.entry()
      prove owner.end() <= removed.at or removed.entry().end() <= owner.at
    }

    a_removal_moves_one_node(change, i + 1, removed, Size(contents.size - 1))
    if upper_links_are_safe(contents, chain) {
      model.a_node_is_its_bytes(contents, removed)
      prove not now.has(removed.entry()) and change.erases(rest[0])
      prove every j in 1..rest.size { change.redirects(rest[j]) } by {
        prove place.above[j - 1].entry() != removed.entry()
        a_known_link_redirects(
          change,
          rest[j],
          place.above[j - 1],
          j - 1,
          removed.upper_link(j - 1),
        )
      }

      a_tidy_relink_keeps_links_safe(change)
    }
  }
}
