// What a rename means, one treatment at a time.
part of rename

spec fn is_logged(records: [Record], logged: Treatment) -> Bool {
  any record in records { is_record_of(logged, record) }
}

spec fn on_plot(logged: Treatment, plot: Name) -> Treatment {
  Treatment { ..logged, id: Id { ..logged.id, plot } }
}

// The old plot is left empty, the new one has both histories, and the rest are as they were.
spec fn is_left(records: [Record], from: Name, to: Name, logged: Treatment) -> Bool {
  if logged.id.plot == from { return false }
  is_logged(records, logged) or (logged.id.plot == to and is_logged(records, on_plot(logged, from)))
}

spec fn leaves(records: [Record], from: Name, to: Name, left: [Record]) -> Bool {
  every logged: Treatment {
    is_logged(left, logged) == is_left(records, from, to, logged)
  }
}

spec fn is_a_clash(
  records: [Record],
  from: Name,
  to: Name,
  kept: Treatment,
  moved: Treatment,
) -> Bool {
  kept.id.plot == to
    and kept.id == moved.id
    and kept.note != moved.note
    and is_logged(records, kept)
    and is_logged(records, on_plot(moved, from))
}

// Whether both plots have a treatment of one date and name, with different notes.
spec fn have_a_clash(records: [Record], from: Name, to: Name) -> Bool {
  any kept: Treatment, moved: Treatment { is_a_clash(records, from, to, kept, moved) }
}

spec fn is_of_plot(record: Record, plot: Name) -> Bool {
  treatment.from_record(record) is some(found) and found.id.plot == plot
}

spec fn are_treatments(records: [Record]) -> Bool {
  every record in records { treatment.from_record(record) is not none }
}

spec fn would_be_too_long(record: Record, from: Name, to: Name) -> Bool {
  treatment.from_record(record) is some(found)
    and found.id.plot == from
    and treatment.key_of(on_plot(found, to).id).size > node.max_field_size
}

spec fn is_moved(record: Record, from: Name, to: Name, moved: Record) -> Bool {
  treatment.from_record(record) is some(found)
    and is_record_of(if found.id.plot == from { on_plot(found, to) } else { found }, moved)
}

spec fn are_moved(records: [Record], from: Name, to: Name, moved: [Record]) -> Bool {
  records.size == moved.size
    and every i in 0..records.size { is_moved(records[i], from, to, moved[i]) }
}

spec fn share_a_key(records: [Record]) -> Bool {
  any a in records {
    any b in records { a.key == b.key and a != b }
  }
}

proof fn moving_keeps_each_treatment(
  records: [Record],
  from: Name,
  to: Name,
  moved: [Record],
  logged: Treatment,
) {
  require are_moved(records, from, to, moved), from != to
  claim is_logged(moved, logged) == is_left(records, from, to, logged)

  if moved.find_where(record => is_record_of(logged, record)) is some(at)
      and treatment.from_record(records[at]) is some(found) {
    prove treatment.from_record(moved[at]) == logged
    prove is_logged(records, found)
  }
}

proof fn a_shared_key_is_a_clash(
  records: [Record],
  from: Name,
  to: Name,
  moved: [Record],
  a: Record,
  b: Record,
) {
  require are_moved(records, from, to, moved), from != to, model.are_in_order(records)
  require moved.has(a), moved.has(b), a.key == b.key, a != b
  claim have_a_clash(records, from, to)

  if treatment.from_record(a) is some(first) and treatment.from_record(b) is some(second) {
    treatment.a_key_has_one_id(first.id, second.id)
    moving_keeps_each_treatment(records, from, to, moved, first)
    moving_keeps_each_treatment(records, from, to, moved, second)
  }
}
