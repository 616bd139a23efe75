// Why a plan leaves no node behind. It moves one node on or off the chain, and the third stage
// marks one that has gone off as removed.
part of plan

proof fn an_insertion_moves_one_node(change: Relinking, i: Int, added: Entry) {
  require change.is_right(), 0 <= i < change.was.size, change.now == inserted(change.was, i, added)
  require change.steps.new_node is some(write) and write.at == added.at
  claim crash.moves_one_node(change.contents, change.steps, change.was, change.now, added.at)
}

// Whether the first of the follow-ups marks this node as removed, and the others leave it alone.
spec fn Relinking.marks(self, removed: Node, time: Size) -> Bool {
  @steps.new_node is none
    and is_on_chain(@contents, @was, removed)
    and removed.entry() != @owner.entry()
    and @rest.size > 0
    and @rest[0].at == removed.at
    and @rest[0].bytes == removed.erasure(time)
    and every j in 1..@rest.size { misses(@rest[j], removed.at, removed.entry().end()) }
}

proof fn a_removed_node_stays_marked(change: Relinking, removed: Node, time: Size, left: [u8]) {
  require change.is_right(), change.marks(removed, time), left.size <= Size.max_items()
  require may_leave(change.after(3), [change.steps.seal], left)
  claim not scavenge.is_logged_at(left, removed.at)

  spec (contents, steps, owner) = (change.contents, change.steps, change.owner.entry())
  spec (at, mark_end, end) = (removed.at, removed.at + node.erasure_size, removed.entry().end())
  the_third_stage_is_its_writes(change)
  model.a_chain_fits_in_its_file(contents, change.was)
  prove layout.head_at <= at and (end <= owner.at or owner.end() <= at)

  // Nothing but the mark is ever written to the node.
  crash.finished_writes_change_only_what_they_cover(contents, steps.stage(1))
  crash.a_missed_part_stays(contents, steps.stage(1), change.after(1), at, end)
  crash.finished_writes_change_only_what_they_cover(change.after(1), [steps.commit])
  crash.a_missed_part_stays(change.after(1), [steps.commit], change.after(2), at, end)
  prove every write in steps.follow_up { misses(write, at, end) or write == change.rest[0] }
  crash.a_filled_part_has_one_write(change.after(2), steps.follow_up, at, mark_end)
  crash.a_missed_part_stays(change.after(3), [steps.seal], left, at, end)
  scavenge.a_marked_node_is_not_logged(contents, left, removed, time)
}

proof fn a_removal_moves_one_node(change: Relinking, i: Int, removed: Node, time: Size) {
  require change.is_right(), change.marks(removed, time)
  require 0 < i < change.was.size,
    change.was[i] == removed.entry(),
    change.now == change.was.without(i)
  claim crash.moves_one_node(change.contents, change.steps, change.was, change.now, removed.at)

  prove every left: List<u8> {
    if stage_may_leave(change.contents, change.steps, 4, left) {
      not scavenge.is_logged_at(left, removed.at)
    }
  } by {
    a_removed_node_stays_marked(change, removed, time, left)
  }
}
