// What a plan's writes do to a file, and what a crash may leave of them. Nothing here runs.
import ./layout
import ./model {
  has_few_orphans, has_node_at, is_safe_target, is_sealed, is_settled, is_sound, is_tally_of,
  is_whole, next_tally_in, records_on, tally_in, upper_links_are_safe, word_in,
}
import ./node { Entry, Record }
import ./plan { Plan, Write }
import ./scavenge { is_logged_at }
import ./tally { Tally }
import ./word

pub spec fn end_of(write: Write) -> Int { write.at + write.bytes.size }

pub spec fn covers(write: Write, at: Int) -> Bool { write.at <= at < end_of(write) }

pub spec fn overwritten(contents: [u8], write: Write) -> [u8] {
  range_list(0, max(contents.size, end_of(write))).map(at => {
    if covers(write, at) { write.bytes[at - write.at] } else { contents.get(at) else 0 }
  })
}

pub spec fn applied(contents: [u8], writes: [Write]) -> [u8] {
  first = writes.first() else return contents
  applied(overwritten(contents, first), writes[1..])
}

// The file once this many of the plan's stages are on the disk.
pub spec fn after_stage(contents: [u8], steps: Plan, number: Int) -> [u8] {
  if number <= 0 { return contents }
  applied(after_stage(contents, steps, number - 1), steps.stage(number))
}

// Until their sync, writes may be lost, reordered, torn or garbled. So the bytes that they cover
// may hold anything at all, and so may any that are added at the end.
pub spec fn may_leave(was: [u8], writes: [Write], left: [u8]) -> Bool {
  was.size <= left.size and every at in 0..was.size {
    left[at] == was[at] or any write in writes { covers(write, at) }
  }
}

pub spec fn word_of(write: Write) -> Size? {
  if write.bytes.size == word.size { word.decode(write.at, write.bytes) } else { none }
}

// All that's asked of a checksum to keep the chain whole: a torn word doesn't read as some third
// offset. That's proved of a write that's cut in two. Random garbage passes the check once in 2^64
// tries.
pub spec fn tear_shows(was: [u8], write: Write, left: [u8]) -> Bool {
  word_in(left, write.at) is none
    or word_in(left, write.at) == word_in(was, write.at)
    or word_in(left, write.at) == word_of(write)
}

pub spec fn stage_may_leave(contents: [u8], steps: Plan, number: Int, left: [u8]) -> Bool {
  was = after_stage(contents, steps, number - 1)
  may_leave(was, steps.stage(number), left) and (number != 2 or tear_shows(was, steps.commit, left))
}

// Whether the plan takes the file's bottom chain from `was` to `now`, all at once in its second
// stage, wherever it's stopped. At its end the file is sealed.
pub spec fn is_atomic(contents: [u8], steps: Plan, was: [Entry], now: [Entry]) -> Bool {
  opaque
  done = after_stage(contents, steps, 4)
  is_whole(done, now) and is_sealed(done) and every left: List<u8> {
    (if stage_may_leave(contents, steps, 1, left) { is_whole(left, was) })
      and (if stage_may_leave(contents, steps, 2, left) {
        is_whole(left, was) or is_whole(left, now)
      })
      and (if stage_may_leave(contents, steps, 3, left) { is_whole(left, now) })
      and (if stage_may_leave(contents, steps, 4, left) { is_whole(left, now) })
  }
}

// Whether, wherever the plan is stopped, the seal is broken or every upper link is safe.
pub spec fn keeps_links_safe(contents: [u8], steps: Plan, was: [Entry], now: [Entry]) -> Bool {
  opaque
  done = after_stage(contents, steps, 4)
  upper_links_are_safe(done, now)
    // A link that went back to any target that it has had would still be safe.
    and (every target: Int {
      if is_safe_target(contents, was, target) { is_safe_target(done, now, target) }
    })
    and every left: List<u8> {
      (if stage_may_leave(contents, steps, 1, left) { upper_links_are_safe(left, was) })
        and (if stage_may_leave(contents, steps, 2, left) { not is_sealed(left) })
        and (if stage_may_leave(contents, steps, 3, left) { not is_sealed(left) })
        and (if stage_may_leave(contents, steps, 4, left) { upper_links_are_safe(left, now) })
    }
}

// Whether, wherever the plan is stopped, the header has the tally of each chain that it could
// leave.
pub spec fn moves_tally(contents: [u8], steps: Plan, was: Tally?, now: Tally?) -> Bool {
  opaque
  every left: List<u8> {
    (if stage_may_leave(contents, steps, 1, left) { tally_in(left) == was })
      and (if stage_may_leave(contents, steps, 2, left) {
        tally_in(left) == was and next_tally_in(left) == now
      })
      and (if stage_may_leave(contents, steps, 3, left) { next_tally_in(left) == now })
      and (if stage_may_leave(contents, steps, 4, left) { next_tally_in(left) == now })
  }
}

// Whether the plan leaves a right tally if it finds one. A wrong one stays wrong, so that a change
// never covers up a loss.
pub spec fn keeps_tally(contents: [u8], steps: Plan, was: [Entry], now: [Entry]) -> Bool {
  opaque
  done = after_stage(contents, steps, 4)
  is_settled(done)
    and moves_tally(contents, steps, tally_in(contents), tally_in(done))
    and is_tally_of(tally_in(done), now) == is_tally_of(tally_in(contents), was)
}

// Whether the plan puts just the node at this offset on the chain or takes it off. A node that it
// takes off is marked as removed before the file is sealed again.
pub spec fn moves_one_node(
  contents: [u8],
  steps: Plan,
  was: [Entry],
  now: [Entry],
  at: Size,
) -> Bool {
  opaque
  (every other: Size {
    other == at or has_node_at(was, other) == has_node_at(now, other)
  })
    and if steps.new_node is some(write) {
      write.at == at and at == contents.size and has_node_at(now, at)
    } else {
      has_node_at(was, at) and every left: List<u8> {
        if stage_may_leave(contents, steps, 4, left) { not is_logged_at(left, at) }
      }
    }
}

// Whether the plan atomically leaves the file with just these records, whatever its upper links
// hold, and keeps those safe if they were.
pub spec fn leaves_records(contents: [u8], steps: Plan, was: [Entry], records: [Record]) -> Bool {
  any now: List<Entry> {
    now.size > 0
      and records_on(now) == records
      and is_atomic(contents, steps, was, now)
      and keeps_tally(contents, steps, was, now)
      and (any at: Size { moves_one_node(contents, steps, was, now, at) })
      and (if upper_links_are_safe(contents, was) { keeps_links_safe(contents, steps, was, now) })
  }
}

// A crash leaves a sound file with all of the change or none, and nothing else is lost.
pub proof fn a_crash_leaves_all_or_nothing(
  contents: [u8],
  steps: Plan,
  was: [Entry],
  records: [Record],
  stage: Int,
  left: [u8],
) {
  require was.size <= Size.max_items(), left.size <= Size.max_items()
  require is_sound(contents, was),
    is_settled(contents),
    leaves_records(contents, steps, was, records)
  require 1 <= stage <= 4, stage_may_leave(contents, steps, stage, left)
  claim any chain: List<Entry> {
    is_sound(left, chain)
      and ((stage <= 2 and records_on(chain) == records_on(was))
        or (stage >= 2 and records_on(chain) == records))
  }
}

// The first assumption behind recovery: the bytes that were written, torn or not, don't happen to
// pass a checksum as some other node. Random garbage does that at most once in 2^31 offsets.
pub spec fn spells_no_node(contents: [u8], new_node: Write?, left: [u8]) -> Bool {
  every at in 0..left.size {
    if is_logged_at(left, at) {
      (at < contents.size and is_logged_at(contents, at)) or new_node?.at == at
    }
  }
}

// The second: a seal that's torn while it's being broken reads as its old size, or not at all. If
// it read as the new size, the next change wouldn't recover first, and could leave a second orphan.
pub spec fn broken_seal_shows(contents: [u8], left: [u8]) -> Bool {
  word_in(left, layout.seal_at) is none or word_in(left, layout.seal_at) == contents.size
}

// Recovery accepts whatever a crash leaves, since that has a chain that checks out. If that file is
// settled, the next change starts from this lemma's conditions again. Otherwise it starts from a
// fresh file, which meets them too unless its bytes spell some other node.
pub proof fn a_crash_leaves_what_recovery_accepts(
  contents: [u8],
  steps: Plan,
  was: [Entry],
  records: [Record],
  stage: Int,
  left: [u8],
) {
  require contents.size <= Size.max_items(),
    was.size <= Size.max_items(),
    left.size <= Size.max_items()
  require is_sound(contents, was), is_settled(contents), has_few_orphans(contents, was)
  require leaves_records(contents, steps, was, records)
  require 1 <= stage <= 4, stage_may_leave(contents, steps, stage, left)
  require spells_no_node(contents, steps.new_node, left),
    stage > 1 or broken_seal_shows(contents, left)
  claim any chain: List<Entry> {
    is_sound(left, chain)
      and has_few_orphans(left, chain)
      and model.checks_out(left, chain)
      and ((stage <= 2 and records_on(chain) == records_on(was))
        or (stage >= 2 and records_on(chain) == records))
  }

  prove every chain: List<Entry> {
    if is_sound(left, chain) and has_few_orphans(left, chain) { model.checks_out(left, chain) }
  } by {
    model.a_sound_file_with_few_orphans_checks_out(left, chain)
  }

  prove every now: List<Entry>, at: Size {
    if moves_one_node(contents, steps, was, now, at) {
      (if stage == 1 or not is_sealed(left) { has_few_orphans(left, was) })
        and (if stage == 4 or not is_sealed(left) { has_few_orphans(left, now) })
    }
  } by {
    only_the_moved_node_is_orphaned(contents, steps, was, now, at, stage, left)
  }
}

proof fn only_the_moved_node_is_orphaned(
  contents: [u8],
  steps: Plan,
  was: [Entry],
  now: [Entry],
  at: Size,
  stage: Int,
  left: [u8],
) {
  require contents.size <= Size.max_items(), left.size <= Size.max_items()
  require is_settled(contents), has_few_orphans(contents, was)
  require moves_one_node(contents, steps, was, now, at),
    stage_may_leave(contents, steps, stage, left)
  require spells_no_node(contents, steps.new_node, left),
    stage != 1 or broken_seal_shows(contents, left)
  claim if stage == 1 or not is_sealed(left) { has_few_orphans(left, was) }
  claim if stage == 4 or not is_sealed(left) { has_few_orphans(left, now) }

  // Any other logged node was logged before, and so is on both chains.
  prove every other in 0..left.size {
    if model.is_orphan(left, was, other) or model.is_orphan(left, now, other) { other == at }
  }
}

pub spec fn misses(write: Write, from: Int, below: Int) -> Bool {
  end_of(write) <= from or below <= write.at
}

pub spec fn fills(write: Write, from: Int, below: Int) -> Bool {
  write.at == from and end_of(write) == below
}

pub proof fn finished_writes_change_only_what_they_cover(contents: [u8], writes: [Write]) {
  claim may_leave(contents, writes, applied(contents, writes))
  claim if every write in writes { end_of(write) <= contents.size } {
    applied(contents, writes).size == contents.size
  }

  if writes.size > 0 {
    finished_writes_change_only_what_they_cover(overwritten(contents, writes[0]), writes[1..])
  }
}

pub proof fn a_missed_part_stays(was: [u8], writes: [Write], left: [u8], from: Int, below: Int) {
  require may_leave(was, writes, left), 0 <= from <= below <= was.size
  require every write in writes { misses(write, from, below) }
  claim below <= left.size and left[from..below] == was[from..below]
}

pub proof fn a_filled_part_has_one_write(contents: [u8], writes: [Write], from: Int, below: Int) {
  require 0 <= from < below <= contents.size
  require every write in writes { misses(write, from, below) or fills(write, from, below) }
  require any write in writes { fills(write, from, below) }
  claim below <= applied(contents, writes).size
  claim any write in writes {
    fills(write, from, below) and applied(contents, writes)[from..below] == write.bytes
  }

  spec next = overwritten(contents, writes[0])
  finished_writes_change_only_what_they_cover(next, writes[1..])
  if writes[1..].any(write => fills(write, from, below)) {
    a_filled_part_has_one_write(next, writes[1..], from, below)
  }
}
