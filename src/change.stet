// Changes a sealed file in place, by making a plan's writes a stage at a time. A change of many
// records replaces the file instead, in fresh_file.stet.
import io
import ./crash
import ./fresh_file
import ./layout
import ./model { records_on }
import ./node { Entry, Record }
import ./plan { Plan, Write }
import ./search
import ./skip_list { SkipList }

// The disk failed after the first stage, or perhaps after a fresh file took the old one's place.
// The change may have happened.
pub data Unconfirmed { cause: io.Error }

pub Unconfirmed is Shown {
  fn text(self) -> LogLine {
    "the change may not have been saved, so run it again: {@cause}"
  }
}

// Each stage ends with a sync, so the syncs so far tell which one is under way.
spec fn current_stage() -> Int { io.File.sync.calls.size + 1 }

spec fn writes_before(steps: Plan, stage: Int) -> Int {
  (if stage > 1 { steps.stage(1).size } else { 0 })
    + (if stage > 2 { steps.stage(2).size } else { 0 })
    + (if stage > 3 { steps.stage(3).size } else { 0 })
    + (if stage > 4 { steps.stage(4).size } else { 0 })
}

spec fn nothing_failed() -> Bool { io.File.write_at never failed and io.File.sync never failed }

// What these writes do to the file, even if a crash stops them, is claimed in plan.stet.
fn carry_out(file: io.File, steps: Plan) {
  claim never uses files except [io.File.write_at, io.File.sync, io.File.resize]

  // Each write is the plan's next, and waits until all those of earlier stages have been synced.
  claim before io.File.write_at(to, at, bytes) {
    index = io.File.write_at.calls.size - writes_before(steps, current_stage())
    to == file
      and nothing_failed()
      and steps.stage(current_stage()).get(index) is some(write)
      and write.at == at
      and write.bytes == bytes
  }

  claim before io.File.sync(synced) {
    synced == file
      and nothing_failed()
      and io.File.write_at.calls.size == writes_before(steps, current_stage() + 1)
  }

  // All that's ever cut off is a new node that couldn't be written.
  claim before io.File.resize(resized, size) {
    resized == file
      and io.File.write_at never returned _
      and steps.new_node is some(write)
      and size == write.at
  }

  // It's only done once the last stage is on the disk.
  claim if succeeds { nothing_failed() and io.File.sync.calls.size == 4 }
  claim if succeeds {
    after io.File.write_at(_, _, _) returned _ { io.File.sync returned _ }
  }

  // A plain disk error means that it never got past the first stage.
  claim if fails io.Error(_) { io.File.sync never returned _ }

  if steps.new_node is some(write) {
    file.write_at(write.at, write.bytes) catch e {
      // At its old size the file is sealed again, so a full disk doesn't call for a recovery, which
      // would need more room still. If this fails too, the next change recovers.
      file.resize(write.at) catch _ {}
      fail e
    }
  }

  write_stage(file, steps.preparation)
  {
    write_stage(file, [steps.commit])
    write_stage(file, steps.follow_up)
    write_stage(file, [steps.seal])
  } catch cause {
    fail Unconfirmed { cause }
  }
}

// Repeats the last stage of the change before, which may have been killed or failed before that was
// on the disk. Otherwise a power cut could lose its tally while this change overwrites the next
// tally, and leave neither right. A sync alone wouldn't save what a failed one had lost.
fn reseal(list: SkipList) {
  require list.is_settled()
  claim never uses files except [io.File.write_at, io.File.sync]

  // It only writes what the file already has.
  claim before io.File.write_at(to, at, bytes) {
    to == list.file and at == layout.seal_at and every contents: List<u8> {
      if list.holds(contents) { bytes == contents[layout.seal_at..layout.next_tally_at] }
    }
  }

  claim before io.File.sync(synced) { synced == list.file }
  claim if succeeds {
    io.File.write_at returned _
      and after io.File.write_at(_, _, _) returned _ { io.File.sync returned _ }
  }

  write_stage(list.file, [plan.seal(list.size, list.settled_tally())])
}

// Makes one stage's writes, and syncs them.
fn write_stage(file: io.File, writes: [Write]) {
  claim before io.File.write_at(to, at, bytes) {
    to == file
      and nothing_failed()
      and io.File.sync never called
      and writes.get(io.File.write_at.calls.size) is some(write)
      and write.at == at
      and write.bytes == bytes
  }

  claim before io.File.sync(synced) {
    synced == file
      and nothing_failed()
      and io.File.sync never called
      and io.File.write_at.calls.size == writes.size
  }

  claim if succeeds {
    nothing_failed() and io.File.write_at.calls.size == writes.size and io.File.sync.calls.size == 1
  }

  claim if succeeds {
    after io.File.write_at(_, _, _) returned _ { io.File.sync returned _ }
  }

  claim if fails { io.File.sync never returned _ }

  for write in writes { file.write_at(write.at, write.bytes) }

  file.sync()
}

// Whether no plan has got past its first stage, and no new file can have taken the old one's place,
// so that the records are as they were.
pub spec fn has_changed_nothing() -> Bool {
  carry_out never returned _
    and carry_out never failed Unconfirmed(_)
    and fresh_file.replace_records never returned _
    and fresh_file.replace_records never failed Unconfirmed(_)
}

spec fn has_written_nothing() -> Bool { reseal never called and carry_out never called }

// Whether the list is a file that can be changed in place. Its upper links may be stale or wrong.
spec fn can_change(list: SkipList, contents: [u8], chain: [Entry]) -> Bool {
  search.has_chain(list, contents, chain)
    and model.nodes_are_apart(chain)
    and contents.size <= plan.max_proved_size
}

// Returns false, and changes nothing, if the key is taken.
pub fn insert(take list: SkipList, record: Record) -> Bool {
  require list.is_settled(), not record.key.is_empty()
  claim never uses files except [files.read, reseal, carry_out]
  claim before carry_out(_, _) { reseal returned _ }
  claim carry_out.calls.size <= 1
  claim if fails { fails Unconfirmed or has_changed_nothing() }
  claim if succeeds {
    if result { carry_out returned _ } else { has_written_nothing() }
  }

  // All that's written is a plan that adds this record, and keeps the others.
  claim before carry_out(file, steps) {
    file == list.file and every contents: List<u8>, chain: List<Entry> {
      if can_change(list, contents, chain) {
        crash.leaves_records(contents, steps, chain, model.with_record(records_on(chain), record))
      }
    }
  }

  // Only a failing disk or a taken key stops it.
  claim every contents: List<u8>, chain: List<Entry> {
    if can_change(list, contents, chain) {
      fails io.Error
        or fails Unconfirmed
        or (succeeds and result == not model.has_key(records_on(chain), record.key))
    }
  }

  place = search.locate(list, record.key)
  if place.after is some(next) and next.key() == record.key { return false }
  reseal(list)
  carry_out(list.file, plan.insertion(list.size, list.settled_tally(), place, record))
  true
}

// Returns the record that was removed, or none if no record has this key.
pub fn remove(take list: SkipList, key: [u8]) -> Record? {
  require list.is_settled()
  claim never uses files except [files.read, reseal, carry_out]
  claim before carry_out(_, _) { reseal returned _ }
  claim carry_out.calls.size <= 1
  claim if fails { fails Unconfirmed or has_changed_nothing() }
  claim if succeeds {
    if result is none { has_written_nothing() } else { carry_out returned _ }
  }

  // All that's written is a plan that removes this key's record, and keeps the others.
  claim before carry_out(file, steps) {
    file == list.file and every contents: List<u8>, chain: List<Entry> {
      if can_change(list, contents, chain) {
        crash.leaves_records(contents, steps, chain, model.without_key(records_on(chain), key))
      }
    }
  }

  // Only a failing disk or a missing key stops it.
  claim every contents: List<u8>, chain: List<Entry> {
    if can_change(list, contents, chain) {
      fails io.Error
        or fails Unconfirmed
        or (succeeds and result == records_on(chain).first_where(record => record.key == key))
    }
  }

  place = search.locate(list, key)
  next = try place.after
  if next.key() != key { return none }
  reseal(list)
  carry_out(list.file, plan.removal(list.size, list.settled_tally(), place, next))
  next.record()
}
