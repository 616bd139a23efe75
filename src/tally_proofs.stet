// Why the header always has the chain's tally. The first stage writes the next tally and the last
// writes the other, and no stage writes both.
part of plan

proof fn the_first_stage_keeps_the_tally(change: Relinking, left: [u8]) {
  require change.is_right(), may_leave(change.contents, change.steps.stage(1), left)
  claim model.tally_in(left) == model.tally_in(change.contents)

  the_first_stage_keeps_the_link(change, left)
}

proof fn the_first_stage_writes_the_next_tally(change: Relinking) {
  require change.is_right()
  claim model.tally_in(change.after(1)) == model.tally_in(change.contents)
  claim model.next_tally_in(change.after(1)) == change.final_tally

  only_the_new_node_adds_bytes(change)
  spec (grown, writes) = (change.grown(), change.steps.preparation)
  crash.finished_writes_change_only_what_they_cover(change.contents, change.steps.stage(1))
  the_first_stage_keeps_the_tally(change, change.after(1))
  the_first_stage_keeps_the_link(change, change.after(1))
  the_new_node_comes_first(change)
  seal_and_link_writes_spare(grown, change.now, change.owner.entry(), change.target)
  crash.a_filled_part_has_one_write(grown, writes, layout.next_tally_at, layout.head_at)
}

proof fn writes_to_nodes_keep_the_tallies(was: [u8], writes: [Write], left: [u8]) {
  require model.is_current(was), may_leave(was, writes, left)
  require every write in writes { layout.head_at <= write.at }
  claim model.tally_in(left) == model.tally_in(was)
  claim model.next_tally_in(left) == model.next_tally_in(was)
}

proof fn the_second_stage_keeps_the_tallies(change: Relinking, left: [u8]) {
  require change.is_right(), may_leave(change.after(1), [change.steps.commit], left)
  claim model.tally_in(left) == model.tally_in(change.contents)
  claim model.next_tally_in(left) == change.final_tally

  the_first_stage_writes_the_next_tally(change)
}

proof fn the_third_stage_keeps_the_next_tally(change: Relinking, left: [u8]) {
  require change.is_right(), may_leave(change.after(2), change.steps.follow_up, left)
  claim model.next_tally_in(left) == change.final_tally

  crash.finished_writes_change_only_what_they_cover(change.after(1), [change.steps.commit])
  the_second_stage_keeps_the_tallies(change, change.after(2))
  writes_to_nodes_keep_the_tallies(change.after(2), change.steps.follow_up, left)
}

proof fn the_last_stage_keeps_the_next_tally(change: Relinking, left: [u8]) {
  require change.is_right(), may_leave(change.after(3), [change.steps.seal], left)
  claim model.next_tally_in(left) == change.final_tally

  the_third_stage_is_its_writes(change)
  the_third_stage_keeps_the_next_tally(change, change.after(3))
  the_last_stage_keeps_the_commit(change, left)
}

proof fn the_last_stage_settles(change: Relinking) {
  require change.is_right()
  claim model.is_settled(change.after(4)) and model.tally_in(change.after(4)) == change.final_tally

  spec (was, done, seal) = (change.after(3), change.after(4), change.steps.seal)
  only_the_new_node_adds_bytes(change)
  prove done == applied(was, [seal])
  the_last_stage_keeps_the_next_tally(change, done)
  crash.a_filled_part_has_one_write(was, [seal], layout.seal_at, layout.next_tally_at)
}

proof fn a_relink_moves_the_tally(change: Relinking) {
  spec (contents, steps) = (change.contents, change.steps)

  require change.is_right()

  claim model.is_settled(change.after(4)) and model.tally_in(change.after(4)) == change.final_tally
  claim crash.moves_tally(contents, steps, model.tally_in(contents), change.final_tally)

  the_last_stage_settles(change)
  prove every left: List<u8> {
    if stage_may_leave(contents, steps, 1, left) {
      model.tally_in(left) == model.tally_in(contents)
    }
  } by {
    the_first_stage_keeps_the_tally(change, left)
  }

  prove every left: List<u8> {
    if stage_may_leave(contents, steps, 2, left) {
      model.tally_in(left) == model.tally_in(contents)
        and model.next_tally_in(left) == change.final_tally
    }
  } by {
    the_second_stage_keeps_the_tallies(change, left)
  }

  prove every left: List<u8> {
    if stage_may_leave(contents, steps, 3, left) { model.next_tally_in(left) == change.final_tally }
  } by {
    the_third_stage_keeps_the_next_tally(change, left)
  }

  prove every left: List<u8> {
    if stage_may_leave(contents, steps, 4, left) { model.next_tally_in(left) == change.final_tally }
  } by {
    the_last_stage_keeps_the_next_tally(change, left)
  }
}

proof fn an_insertion_keeps_the_tally(change: Relinking, i: Int, added: Entry, total: Tally) {
  require change.is_right(), 0 <= i < change.was.size, change.now == inserted(change.was, i, added)
  require model.tally_in(change.contents) == total,
    change.final_tally == tally.plus(total, added.at, added.record)
  claim crash.keeps_tally(change.contents, change.steps, change.was, change.now)

  spec (was, now) = (change.was[1..], change.now[1..])
  a_relink_moves_the_tally(change)
  tally.a_change_keeps_a_tally_right_or_wrong(total, was[..i], added, was[i..])
}

proof fn a_removal_keeps_the_tally(change: Relinking, i: Int, total: Tally) {
  require change.is_right(), 0 < i < change.was.size, change.now == change.was.without(i)
  require model.tally_in(change.contents) == total,
    change.final_tally == tally.minus(total, change.was[i].at, change.was[i].record)
  claim crash.keeps_tally(change.contents, change.steps, change.was, change.now)

  spec (was, now, removed) = (change.was[1..], change.now[1..], change.was[i])
  a_relink_moves_the_tally(change)
  tally.a_change_keeps_a_tally_right_or_wrong(total, was[..i - 1], removed, was[i..])
}
