// Why a plan keeps the upper links safe. It only writes targets that were safe or are its new node,
// and a target stays safe because a node that leaves the chain is erased.
part of plan

spec fn Relinking.knows(self, target: Int) -> Bool {
  is_safe_target(@contents, @was, target) or any entry in @now { entry.at == target }
}

spec fn Relinking.erases(self, write: Write) -> Bool {
  any entry in @was { not @now.has(entry) and is_erasure(write, entry.at) }
}

spec fn fills_upper_link(write: Write, owner: Entry, level: Int) -> Bool {
  0 <= level < owner.height
    and fills(write, owner.upper_link_at(level), owner.upper_link_at(level + 1))
}

spec fn Relinking.redirects(self, write: Write) -> Bool {
  (any owner in @was {
    @now.has(owner) and any level in 0..owner.height { fills_upper_link(write, owner, level) }
  })
    and write.bytes.le64(0) is some(target)
    and @knows(target)
}

spec fn Relinking.is_tidy(self) -> Bool {
  upper_links_are_safe(@contents, @was)
    and (every entry in @now {
      @was.has(entry)
        or (@contents.size <= entry.at
          and every level in 0..entry.height { @knows(upper_link_in(@grown(), entry, level)) })
    })
    and (every entry in @was {
      @now.has(entry) or any write in @rest { is_erasure(write, entry.at) }
    })
    and every write in @rest { @erases(write) or @redirects(write) }
}

proof fn a_missed_link_stays(was: [u8], writes: [Write], left: [u8], owner: Entry, level: Int) {
  spec (from, below) = (owner.upper_link_at(level), owner.upper_link_at(level + 1))

  require may_leave(was, writes, left), 0 <= level < owner.height, owner.end() <= was.size
  require every write in writes { misses(write, from, below) }

  claim upper_link_in(left, owner, level) == upper_link_in(was, owner, level)
}

proof fn seal_and_link_writes_keep_upper_links(
  was: [u8],
  writes: [Write],
  left: [u8],
  chain: [Entry],
  owner: Entry,
  next: Size,
) {
  require is_whole_but_for(was, chain, owner, next), may_leave(was, writes, left)
  require every write in writes { is_to_seal_or_link(write, owner) or was.size <= write.at }
  claim every entry in chain {
    every level in 0..entry.height {
      upper_link_in(left, entry, level) == upper_link_in(was, entry, level)
    }
  }

  claim every target: Int {
    if is_safe_target(was, chain, target) { is_safe_target(left, chain, target) }
  }

  claim if upper_links_are_safe(was, chain) { upper_links_are_safe(left, chain) }

  seal_and_link_writes_spare(was, chain, owner, next)
  prove every entry in chain {
    every level in 0..entry.height {
      upper_link_in(left, entry, level) == upper_link_in(was, entry, level)
    }
  } by {
    prove entry == owner or entry.end() <= owner.at or owner.end() <= entry.at
  }
}

proof fn the_first_two_stages_keep_upper_links(change: Relinking) {
  require change.is_right()
  claim every entry in change.now {
    every level in 0..entry.height {
      upper_link_in(change.after(2), entry, level) == upper_link_in(change.grown(), entry, level)
    }
  }

  claim every at: Int {
    if is_erased(change.contents, change.was, at) { is_erased(change.after(2), change.was, at) }
  }

  spec (steps, owner, grown) = (change.steps, change.owner.entry(), change.grown())
  only_the_new_node_adds_bytes(change)
  the_new_node_comes_first(change)
  the_first_stage_prepares(change)
  crash.finished_writes_change_only_what_they_cover(grown, steps.preparation)
  crash.finished_writes_change_only_what_they_cover(change.after(1), [steps.commit])
  seal_and_link_writes_keep_upper_links(
    grown,
    steps.preparation,
    change.after(1),
    change.now,
    owner,
    change.target,
  )
  seal_and_link_writes_keep_upper_links(
    change.after(1),
    [steps.commit],
    change.after(2),
    change.now,
    owner,
    change.target,
  )
  prove every at: Int {
    if is_erased(change.contents, change.was, at) { is_erased(change.after(2), change.was, at) }
  } by {
    crash.a_missed_part_stays(grown, steps.preparation, change.after(1), at, at + link.size)
    crash.a_missed_part_stays(change.after(1), [steps.commit], change.after(2), at, at + link.size)
  }
}

// Every follow-up is the link's second copy or one of the rest, and they change nothing else.
proof fn the_third_stage_is_its_writes(change: Relinking) {
  spec writes = change.steps.follow_up

  require change.is_right()

  claim change.after(3) == applied(change.after(2), writes)
  claim may_leave(change.after(2), writes, change.after(3))
  claim every write in writes {
    fills(write, change.owner.at + word.size, change.owner.at + link.size) or change.rest.has(write)
  }

  claim every write in change.rest { writes.has(write) }

  crash.finished_writes_change_only_what_they_cover(change.after(2), writes)
}

proof fn an_erased_node_stays_erased(change: Relinking, at: Int) {
  require change.is_right(), change.is_tidy(), is_erased(change.contents, change.was, at)
  claim is_erased(change.after(3), change.now, at)

  only_the_new_node_adds_bytes(change)
  the_first_two_stages_keep_upper_links(change)
  the_third_stage_is_its_writes(change)
  prove is_erased(change.after(2), change.was, at)
  prove every write in change.rest { misses(write, at, at + link.size) }
  crash.a_missed_part_stays(
    change.after(2),
    change.steps.follow_up,
    change.after(3),
    at,
    at + link.size,
  )
}

proof fn a_removed_node_is_erased(change: Relinking, removed: Entry) {
  require change.is_right(), change.is_tidy(), change.was.has(removed), not change.now.has(removed)
  claim is_erased(change.after(3), change.now, removed.at)

  spec (from, below) = (removed.at, removed.at + node.erasure_size)
  only_the_new_node_adds_bytes(change)
  model.a_chain_fits_in_its_file(change.contents, change.was)
  seal_and_link_writes_spare(change.grown(), change.now, change.owner.entry(), change.target)
  prove every entry in change.was {
    entry == removed or entry.end() <= from or removed.end() <= entry.at
  }

  prove every write in change.rest { misses(write, from, below) or is_erasure(write, from) }

  prove every write in change.steps.follow_up {
    misses(write, from, below) or is_erasure(write, from)
  }

  crash.a_filled_part_has_one_write(change.after(2), change.steps.follow_up, from, below)
}

proof fn a_known_target_ends_up_safe(change: Relinking, target: Int) {
  require change.is_right(), change.is_tidy(), change.knows(target)
  claim is_safe_target(change.after(3), change.now, target)

  if is_erased(change.contents, change.was, target) { an_erased_node_stays_erased(change, target) }
  if change.was.first_where(entry => entry.at == target) is some(entry)
      and not change.now.has(entry) {
    a_removed_node_is_erased(change, entry)
  }
}

proof fn an_upper_link_ends_up_known(change: Relinking, owner: Entry, level: Int) {
  require change.is_right(), change.is_tidy(), change.now.has(owner), 0 <= level < owner.height
  claim change.knows(upper_link_in(change.after(3), owner, level))

  spec (from, below) = (owner.upper_link_at(level), owner.upper_link_at(level + 1))
  spec writes = change.steps.follow_up
  only_the_new_node_adds_bytes(change)
  the_third_stage_is_its_writes(change)
  model.a_chain_fits_in_its_file(change.contents, change.was)
  seal_and_link_writes_spare(change.grown(), change.now, change.owner.entry(), change.target)
  prove every entry in change.was {
    entry == owner or entry.end() <= owner.at or owner.end() <= entry.at
  }

  prove every write in change.rest {
    misses(write, from, below) or (fills(write, from, below) and change.redirects(write))
  }

  if writes.any(write => fills(write, from, below)) {
    crash.a_filled_part_has_one_write(change.after(2), writes, from, below)
    prove change.after(3)[from..below].le64(0) == upper_link_in(change.after(3), owner, level)
  } else {
    a_missed_link_stays(change.after(2), writes, change.after(3), owner, level)
    the_first_two_stages_keep_upper_links(change)
    prove change.knows(upper_link_in(change.grown(), owner, level)) by {
      if change.was.has(owner) {
        prove upper_link_in(change.grown(), owner, level)
          == upper_link_in(change.contents, owner, level)
      }
    }
  }
}

proof fn the_last_stage_keeps_links_safe(change: Relinking, left: [u8]) {
  require change.is_right(), change.is_tidy(), may_leave(change.after(3), [change.steps.seal], left)
  claim upper_links_are_safe(left, change.now)
  claim every target: Int {
    if change.knows(target) { is_safe_target(left, change.now, target) }
  }

  spec (was, now) = (change.after(3), change.now)
  only_the_new_node_adds_bytes(change)
  the_third_stage_is_its_writes(change)
  the_third_stage_keeps_the_commit(change, was)
  prove every target: Int {
    if change.knows(target) { is_safe_target(was, now, target) }
  } by {
    a_known_target_ends_up_safe(change, target)
  }

  prove every owner in now {
    every level in 0..owner.height { is_safe_target(was, now, upper_link_in(was, owner, level)) }
  } by {
    an_upper_link_ends_up_known(change, owner, level)
  }

  seal_and_link_writes_keep_upper_links(
    was,
    [change.steps.seal],
    left,
    now,
    change.owner.entry(),
    change.target,
  )
}

proof fn a_tidy_relink_keeps_links_safe(change: Relinking) {
  require change.is_right(), change.is_tidy()
  claim crash.keeps_links_safe(change.contents, change.steps, change.was, change.now)

  spec (contents, steps, was, now) = (change.contents, change.steps, change.was, change.now)
  a_whole_chain_has_any_owner(contents, was, change.owner)
  the_first_stage_prepares(change)
  prove every left: List<u8> {
    if stage_may_leave(contents, steps, 1, left) { upper_links_are_safe(left, was) }
  } by {
    seal_and_link_writes_keep_upper_links(
      contents,
      steps.stage(1),
      left,
      was,
      change.owner.entry(),
      change.owner.next,
    )
  }

  prove every left: List<u8> {
    if stage_may_leave(contents, steps, 2, left) { not model.is_sealed(left) }
  } by {
    the_second_stage_decides(change, change.after(1), left)
  }

  prove every left: List<u8> {
    if stage_may_leave(contents, steps, 3, left) { not model.is_sealed(left) }
  } by {
    the_third_stage_keeps_the_commit(change, left)
  }

  prove every left: List<u8> {
    if stage_may_leave(contents, steps, 4, left) { upper_links_are_safe(left, now) }
  } by {
    the_last_stage_keeps_links_safe(change, left)
  }

  crash.finished_writes_change_only_what_they_cover(change.after(3), [steps.seal])
  the_last_stage_keeps_links_safe(change, change.after(4))
}
