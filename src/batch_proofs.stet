// What a sheet's lines mean, one key at a time, and what follows from that.
part of batch

spec fn key_named(action: Action) -> [u8] {
  match action {
    :add(added) | :add_or_skip(added) => treatment.key_of(added.id)
    :remove(id) => treatment.key_of(id)
  }
}

// The note that a key has once the lines have run as single commands, or none if it isn't logged.
pub spec fn note_after(records: [Record], lines: [Line], key: [u8]) -> [u8]? {
  last = lines.last() else return note_of(records.first_where(record => record.key == key))
  note = note_after(records, lines[..lines.size - 1], key)
  if key_named(last.action) == key { note_left(note, last.action) } else { note }
}

spec fn note_of(record: Record?) -> [u8]? {
  if record is some(found) { some(found.value[..]) } else { none }
}

spec fn note_left(note: [u8]?, action: Action) -> [u8]? {
  match action {
    :add(added) | :add_or_skip(added) => some(note else added.note.bytes)
    :remove(_) => none
  }
}

spec fn verdict_on(note: [u8]?, action: Action) -> Verdict {
  match action {
    :add(_) => if note is none { :added } else { :refused(:already_logged) }
    :add_or_skip(added) => {
      logged = note else return :added
      if logged == added.note.bytes { :skipped } else { :refused(:other_note) }
    }
    :remove(_) => if note is none { :refused(:not_logged) } else { :removed }
  }
}

// Each line's number, and what it would be told as a single command after the lines before it.
spec fn answers_to(records: [Record], lines: [Line]) -> [Answer] {
  last = lines.last() else return []
  earlier = lines[..lines.size - 1]
  verdict = verdict_on(note_after(records, earlier, key_named(last.action)), last.action)
  answers_to(records, earlier) + [Answer { number: last.number, verdict }]
}

spec fn refusals_in(answers: [Answer]) -> [(Int, Refusal)] {
  answers.filter_map(answer => if answer.verdict is :refused(reason) {
    some((answer.number, reason))
  } else {
    none
  })
}

// Whether no line is refused, and these are the counts.
pub spec fn is_accepted(records: [Record], lines: [Line], counts: Counts) -> Bool {
  answers = answers_to(records, lines)
  refusals_in(answers).size == 0
    and counts.added == answers.count(answer => answer.verdict is :added)
    and counts.skipped == answers.count(answer => answer.verdict is :skipped)
    and counts.removed == answers.count(answer => answer.verdict is :removed)
}

// Whether these are all the lines that are refused, with their reasons.
pub spec fn is_refused(records: [Record], lines: [Line], refused: Refused) -> Bool {
  refused.lines.size > 0 and refused.lines == refusals_in(answers_to(records, lines))
}

// Whether these are just the records that the lines leave, in order.
pub spec fn leaves(records: [Record], lines: [Line], left: [Record]) -> Bool {
  model.are_in_order(left) and every key: List<u8> {
    note_of(left.first_where(record => record.key == key)) == note_after(records, lines, key)
  }
}

pub proof fn other_treatments_are_untouched(records: [Record], lines: [Line], key: [u8]) {
  require every line in lines { key_named(line.action) != key }
  claim note_after(records, lines, key) == note_of(records.first_where(record => record.key == key))

  if lines.size > 0 {
    other_treatments_are_untouched(records, lines[..lines.size - 1], key)
  }
}

// An accepted sheet leaves each treatment as its last line about it says, whatever was logged
// before. So if a sheet is accepted twice in a row, the second run changes nothing.
pub proof fn the_last_line_decides(records: [Record], lines: [Line], index: Int) {
  require 0 <= index < lines.size, refusals_in(answers_to(records, lines)).size == 0
  require every later in index + 1..lines.size {
    key_named(lines[later].action) != key_named(lines[index].action)
  }

  spec note = note_after(records, lines, key_named(lines[index].action))

  claim match lines[index].action {
    :add(added) | :add_or_skip(added) => note == added.note.bytes
    :remove(_) => note is none
  }

  if index < lines.size - 1 {
    the_last_line_decides(records, lines[..lines.size - 1], index)
  }
}
