// Why a plan keeps the bottom chain whole. A chain that's right but for one node's bottom link
// stays so under writes that spare the rest, and that link then decides between two such chains.
part of plan

spec fn has_body(contents: [u8], entry: Entry) -> Bool {
  model.node_in(contents, entry.at) is some(found) and found.entry() == entry
}

// Whether the chain would be whole if the bottom link of `owner` led to `target`.
spec fn is_whole_but_for(contents: [u8], chain: [Entry], owner: Entry, target: Size) -> Bool {
  opaque
  model.is_current(contents)
    and chain.size > 0
    and chain[0].at == layout.head_at
    and chain[0].record.key.is_empty()
    and chain[0].height == node.max_height
    and model.keys_rise(chain)
    and model.nodes_are_apart(chain)
    and chain.has(owner)
    and has_body(contents, owner)
    and every i in 0..chain.size {
      if chain[i] == owner {
        offset_after(chain, i) == target
      } else {
        has_node(contents, chain[i], offset_after(chain, i))
      }
    }
}

// Whether, of all that a walk reads, the write touches at most the bottom link of `owner`.
spec fn spares(write: Write, chain: [Entry], owner: Entry) -> Bool {
  layout.seal_at <= write.at and every entry in chain {
    misses(
      write,
      if entry == owner { entry.at + link.size } else { entry.at },
      entry.upper_link_at(0),
    )
  }
}

proof fn a_whole_chain_has_any_owner(contents: [u8], chain: [Entry], owner: Node) {
  require is_whole(contents, chain), is_on_chain(contents, chain, owner)
  claim is_whole_but_for(contents, chain, owner.entry(), owner.next)
}

proof fn a_spared_node_stays(
  was: [u8],
  writes: [Write],
  left: [u8],
  entry: Entry,
  old_next: Size,
  next: Size,
) {
  require model.is_current(was), model.is_current(left)
  require may_leave(was, writes, left), has_node(was, entry, old_next)
  require every write in writes { misses(write, entry.at + link.size, entry.upper_link_at(0)) }
  require link_in(left, entry.at) == next
    or (next == old_next
      and every write in writes { misses(write, entry.at, entry.at + link.size) })
  claim has_node(left, entry, next)

  model.a_node_is_in_the_file(was, entry, old_next)

  model.a_node_outlasts_its_links(was, left, entry, old_next, next)
}

proof fn a_spared_chain_stays(
  was: [u8],
  writes: [Write],
  left: [u8],
  chain: [Entry],
  owner: Entry,
  target: Size,
) {
  require is_whole_but_for(was, chain, owner, target), may_leave(was, writes, left)
  require every write in writes { spares(write, chain, owner) }
  require link_in(left, owner.at) is not none
  claim is_whole_but_for(left, chain, owner, target)
  claim if link_in(left, owner.at) == target { is_whole(left, chain) }

  if model.node_in(was, owner.at) is some(found) and link_in(left, owner.at) is some(next) {
    a_spared_node_stays(was, writes, left, owner, found.next, next)
  }

  prove every i in 0..chain.size {
    if chain[i] != owner { has_node(left, chain[i], offset_after(chain, i)) }
  } by {
    a_spared_node_stays(was, writes, left, chain[i], offset_after(chain, i), offset_after(chain, i))
  }
}

// Whether the write is to the header's words or to the bottom link of `owner`.
spec fn is_to_seal_or_link(write: Write, owner: Entry) -> Bool {
  (layout.seal_at <= write.at and end_of(write) <= layout.head_at)
    or (owner.at <= write.at and end_of(write) <= owner.at + link.size)
}

proof fn seal_and_link_writes_spare(contents: [u8], chain: [Entry], owner: Entry, target: Size) {
  require is_whole_but_for(contents, chain, owner, target)
  claim layout.head_at <= owner.at and owner.end() <= contents.size and chain.has(owner)
  claim every entry in chain { entry.end() <= contents.size }
  claim every write: Write {
    if is_to_seal_or_link(write, owner) or contents.size <= write.at { spares(write, chain, owner) }
  }

  if model.node_in(contents, owner.at) is some(found) {
    model.a_node_is_in_the_file(contents, owner, found.next)
  }
}

spec fn is_word(write: Write, at: Int, number: Size) -> Bool {
  fills(write, at, at + word.size) and crash.word_of(write) == number
}

spec fn is_zeros(write: Write, at: Int, size: Int) -> Bool {
  fills(write, at, at + size) and every byte in write.bytes { byte == 0 }
}

spec fn is_erasure(write: Write, at: Size) -> Bool {
  fills(write, at, at + node.erasure_size)
    and link.decode(:current, at, write.bytes[..link.size]) is none
}

// What `relink` returns.
spec fn is_relink(
  steps: Plan,
  owner: Node,
  target: Size,
  rest: [Write],
  final_size: Size,
  final_tally: Tally,
) -> Bool {
  steps.preparation.size == (if owner.has_spare_link() { 2 } else { 3 })
    and is_zeros(steps.preparation[0], layout.seal_at, word.size)
    and is_word(steps.preparation[1], layout.next_tally_at, final_tally)
    and (owner.has_spare_link() or is_word(steps.preparation[2], owner.at + word.size, owner.next))
    and is_word(steps.commit, owner.at, target)
    and steps.follow_up.size > 0
    and is_word(steps.follow_up[0], owner.at + word.size, target)
    and steps.follow_up[1..] == rest
    and fills(steps.seal, layout.seal_at, layout.next_tally_at)
    and word.decode(layout.seal_at, steps.seal.bytes[..word.size]) == final_size
    and word.decode(layout.tally_at, steps.seal.bytes[word.size..]) == final_tally
}

spec fn with_new_node(contents: [u8], steps: Plan) -> [u8] {
  if steps.new_node is some(write) { contents + write.bytes } else { contents }
}

// Whether the write is within the file, and to nothing that a walk reads.
spec fn is_aside(write: Write, size: Int, chain: [Entry]) -> Bool {
  layout.head_at <= write.at
    and end_of(write) <= size
    and every entry in chain { misses(write, entry.at, entry.upper_link_at(0)) }
}

// One change, as the proofs see it: the plan points `owner` at `target`, to turn `was` into `now`.
spec data Relinking {
  contents: List<u8>,
  steps: Plan,
  was: List<Entry>,
  now: List<Entry>,
  owner: Node,
  target: Size,
  rest: List<Write>,
  final_size: Size,
  final_tally: Tally,
}

spec fn Relinking.grown(self) -> [u8] { with_new_node(@contents, @steps) }

spec fn Relinking.after(self, stage: Int) -> [u8] { after_stage(@contents, @steps, stage) }

spec fn Relinking.is_right(self) -> Bool {
  is_whole(@contents, @was)
    and is_on_chain(@contents, @was, @owner)
    and (if @steps.new_node is some(write) { write.at == @contents.size })
    and is_relink(@steps, @owner, @target, @rest, @final_size, @final_tally)
    and @grown().size == @final_size <= Size.max_items()
    and is_whole_but_for(@grown(), @now, @owner.entry(), @target)
    and every write in @rest { is_aside(write, @final_size, @now) }
}

proof fn the_first_stage_keeps_the_link(change: Relinking, left: [u8]) {
  require change.is_right(), may_leave(change.contents, change.steps.stage(1), left)
  claim link_in(left, change.owner.at) == change.owner.next
  claim is_whole(left, change.was)

  spec (contents, writes, owner) = (change.contents, change.steps.stage(1), change.owner)
  seal_and_link_writes_spare(contents, change.was, owner.entry(), owner.next)
  model.a_node_is_its_bytes(contents, owner)
  crash.a_missed_part_stays(contents, writes, left, owner.at, owner.at + word.size)
  if owner.has_spare_link() {
    crash.a_missed_part_stays(contents, writes, left, owner.at + word.size, owner.at + link.size)
  }

  // The second copy is only rewritten if it was wrong, and then it's the first that's being read.
  prove link_in(left, owner.at) == owner.next
  a_spared_chain_stays(contents, writes, left, change.was, owner.entry(), owner.next)
}

// Whether the seal is broken, and both copies of the link could stand for its old target.
spec fn Relinking.is_prepared(self, contents: [u8]) -> Bool {
  contents.size == @grown().size
    and word_in(contents, layout.seal_at) is none
    and link_in(contents, @owner.at) == @owner.next
    and word_in(contents, @owner.at + word.size) == @owner.next
    and is_whole_but_for(contents, @was, @owner.entry(), @owner.next)
    and is_whole_but_for(contents, @now, @owner.entry(), @target)
}

proof fn the_new_node_comes_first(change: Relinking) {
  require change.is_right()
  claim change.after(1) == applied(change.grown(), change.steps.preparation)

  if change.steps.new_node is some(write) {
    prove overwritten(change.contents, write) == change.grown()
  }
}

proof fn only_the_new_node_adds_bytes(change: Relinking) {
  require change.is_right()
  claim change.after(1).size == change.final_size and change.after(2).size == change.final_size
  claim change.after(3).size == change.final_size and change.after(4).size == change.final_size

  spec steps = change.steps
  seal_and_link_writes_spare(change.grown(), change.now, change.owner.entry(), change.target)
  the_new_node_comes_first(change)
  crash.finished_writes_change_only_what_they_cover(change.grown(), steps.preparation)
  crash.finished_writes_change_only_what_they_cover(change.after(2), steps.follow_up)
  prove change.after(4) == applied(change.after(3), [steps.seal])
}

proof fn the_first_stage_prepares(change: Relinking) {
  require change.is_right()
  claim change.is_prepared(change.after(1))

  only_the_new_node_adds_bytes(change)
  spec (grown, writes, owner, done) =
    (change.grown(), change.steps.preparation, change.owner, change.after(1))
  crash.finished_writes_change_only_what_they_cover(change.contents, change.steps.stage(1))
  the_first_stage_keeps_the_link(change, done)
  the_new_node_comes_first(change)
  seal_and_link_writes_spare(change.contents, change.was, owner.entry(), owner.next)

  seal_and_link_writes_spare(grown, change.now, owner.entry(), change.target)
  crash.finished_writes_change_only_what_they_cover(grown, writes)
  prove done.size == grown.size
  a_spared_chain_stays(grown, writes, done, change.now, owner.entry(), change.target)
  prove word_in(done, layout.seal_at) is none by {
    crash.a_filled_part_has_one_write(grown, writes, layout.seal_at, layout.tally_at)
    prove done[layout.seal_at..layout.tally_at] == writes[0].bytes
  }

  prove word_in(done, owner.at + word.size) == owner.next by {
    if owner.has_spare_link() {
      model.a_node_is_its_bytes(change.contents, owner)
      crash.a_missed_part_stays(
        change.contents,
        change.steps.stage(1),
        done,
        owner.at + word.size,
        owner.at + link.size,
      )
    } else {
      crash.a_filled_part_has_one_write(grown, writes, owner.at + word.size, owner.at + link.size)
    }
  }
}

proof fn the_second_stage_decides(change: Relinking, was: [u8], left: [u8]) {
  spec commit = change.steps.commit

  require change.is_prepared(was), is_word(commit, change.owner.at, change.target)
  require may_leave(was, [commit], left), crash.tear_shows(was, commit, left)

  claim is_whole(left, change.was) or is_whole(left, change.now)
  claim if word_in(left, change.owner.at) == change.target {
    is_whole_but_for(left, change.now, change.owner.entry(), change.target)
  }

  claim word_in(left, layout.seal_at) is none

  spec owner = change.owner
  seal_and_link_writes_spare(was, change.was, owner.entry(), owner.next)
  seal_and_link_writes_spare(was, change.now, owner.entry(), change.target)

  // A torn first copy is unreadable, and then the second copy still has the old target.
  prove link_in(left, owner.at) == owner.next or link_in(left, owner.at) == change.target
  a_spared_chain_stays(was, [commit], left, change.was, owner.entry(), owner.next)
  a_spared_chain_stays(was, [commit], left, change.now, owner.entry(), change.target)
}

// Whether the first copy of the link leads to its new target.
spec fn Relinking.is_committed(self, contents: [u8]) -> Bool {
  word_in(contents, @owner.at) == @target
    and is_whole_but_for(contents, @now, @owner.entry(), @target)
}

proof fn a_commit_stays(change: Relinking, was: [u8], writes: [Write], left: [u8]) {
  spec owner = change.owner

  require change.is_committed(was), may_leave(was, writes, left)
  require every write in writes {
    misses(write, owner.at, owner.at + word.size)
      and (is_to_seal_or_link(write, owner.entry()) or is_aside(write, was.size, change.now))
  }

  claim change.is_committed(left) and is_whole(left, change.now)

  seal_and_link_writes_spare(was, change.now, owner.entry(), change.target)
  crash.a_missed_part_stays(was, writes, left, owner.at, owner.at + word.size)
  a_spared_chain_stays(was, writes, left, change.now, owner.entry(), change.target)
}

proof fn the_second_stage_commits(change: Relinking) {
  require change.is_right()
  claim change.is_committed(change.after(2))
  claim word_in(change.after(2), layout.seal_at) is none

  spec (was, done, commit, owner) =
    (change.after(1), change.after(2), change.steps.commit, change.owner)
  the_first_stage_prepares(change)
  crash.a_filled_part_has_one_write(was, [commit], owner.at, owner.at + word.size)
  the_second_stage_decides(change, was, done)
}

proof fn the_third_stage_keeps_the_commit(change: Relinking, left: [u8]) {
  require change.is_right(), may_leave(change.after(2), change.steps.follow_up, left)
  claim change.is_committed(left) and is_whole(left, change.now)
  claim word_in(left, layout.seal_at) is none

  only_the_new_node_adds_bytes(change)
  spec (was, writes, owner) = (change.after(2), change.steps.follow_up, change.owner)
  the_second_stage_commits(change)
  seal_and_link_writes_spare(was, change.now, owner.entry(), change.target)
  prove every i in 1..writes.size {
    writes[i] == change.rest[i - 1] and is_aside(writes[i], change.final_size, change.now)
  }

  a_commit_stays(change, was, writes, left)
  crash.a_missed_part_stays(was, writes, left, layout.seal_at, layout.tally_at)
}

proof fn the_last_stage_keeps_the_commit(change: Relinking, left: [u8]) {
  require change.is_right(), may_leave(change.after(3), [change.steps.seal], left)
  claim is_whole(left, change.now)

  crash.finished_writes_change_only_what_they_cover(change.after(2), change.steps.follow_up)
  the_third_stage_keeps_the_commit(change, change.after(3))
  a_commit_stays(change, change.after(3), [change.steps.seal], left)
}

proof fn the_last_stage_seals(change: Relinking) {
  require change.is_right()
  claim is_whole(change.after(4), change.now) and model.is_sealed(change.after(4))

  only_the_new_node_adds_bytes(change)
  spec (was, done, seal) = (change.after(3), change.after(4), change.steps.seal)
  the_last_stage_keeps_the_commit(change, done)
  crash.a_filled_part_has_one_write(was, [seal], layout.seal_at, layout.next_tally_at)
}

proof fn a_relink_is_atomic(change: Relinking) {
  require change.is_right()
  claim crash.is_atomic(change.contents, change.steps, change.was, change.now)

  spec (contents, steps, was, now) = (change.contents, change.steps, change.was, change.now)
  the_first_stage_prepares(change)
  the_last_stage_seals(change)
  prove every left: List<u8> {
    if stage_may_leave(contents, steps, 1, left) { is_whole(left, was) }
  } by {
    the_first_stage_keeps_the_link(change, left)
  }

  prove every left: List<u8> {
    if stage_may_leave(contents, steps, 2, left) { is_whole(left, was) or is_whole(left, now) }
  } by {
    the_second_stage_decides(change, change.after(1), left)
  }

  prove every left: List<u8> {
    if stage_may_leave(contents, steps, 3, left) { is_whole(left, now) }
  } by {
    the_third_stage_keeps_the_commit(change, left)
  }

  prove every left: List<u8> {
    if stage_may_leave(contents, steps, 4, left) { is_whole(left, now) }
  } by {
    the_last_stage_keeps_the_commit(change, left)
  }
}
