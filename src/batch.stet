// Works out what a sheet's lines do to a log's records, without touching the file.
part batch_proofs

import ./model
import ./node { Record }
import ./sheet { Action, Line }
import ./treatment { ForeignRecord, Refusal }

type Verdict = added | skipped | removed | refused(Refusal)
data Answer { number: Int, verdict: Verdict }
pub data Counts { added: Size, skipped: Size, removed: Size }
pub data Outcome { records: List<Record>, counts: Counts }

// The number and the reason of each refused line, in order.
pub data Refused { lines: List<(Int, Refusal)> }

pub fn Refused.messages(self) -> List<Text> {
  @lines.map(((number, refusal)) => "line {number}: {refusal}")
}

// Returns the records that the lines leave, in order. Fails if any line is refused.
pub fn apply(take records: List<Record>, lines: [Line]) -> Outcome {
  claim if succeeds and model.are_in_order(old records) {
    is_accepted(old records, lines, result.counts) and leaves(old records, lines, result.records)
  }

  claim if fails Refused(refused) and model.are_in_order(old records) {
    is_refused(old records, lines, refused)
  }

  claim (fails ForeignRecord) == any record in old records { treatment.from_record(record) is none }

  if records.any(record => treatment.from_record(record) is none) { fail ForeignRecord {} }
  (logged, counts) = act_in_turn(records, lines)
  Outcome { records: in_order(logged), counts }
}

// Counts or fails just as `apply` would with no records.
pub fn count_on_empty_log(lines: [Line]) -> Counts {
  claim if succeeds { is_accepted([], lines, result) }
  claim if fails Refused(refused) { is_refused([], lines, refused) }

  act_in_turn([], lines).1
}

type ByKey = Map<List<u8>, Record>

spec fn is_keyed(logged: ByKey) -> Bool {
  every key, record in logged { record.key == key and not key.is_empty() }
}

spec fn has_just(logged: ByKey, records: [Record]) -> Bool {
  every key: List<u8> {
    logged.get(key) == records.first_where(record => record.key == key)
  }
}

spec fn is_left_by(records: [Record], lines: [Line], logged: ByKey) -> Bool {
  is_keyed(logged)
    and every key: List<u8> { note_of(logged.get(key)) == note_after(records, lines, key) }
}

fn by_key(take records: List<Record>) -> ByKey {
  claim if model.are_in_order(old records) { is_keyed(result) and has_just(result, old records) }

  var logged: ByKey = Map()
  for done, record in take records {
    invariant if model.are_in_order(old records) {
      is_keyed(logged) and has_just(logged, (old records)[..done])
    }

    logged[copy record.key] = record
  }

  logged
}

fn in_order(logged: ByKey) -> List<Record> {
  claim if is_keyed(logged) { model.are_in_order(result) and has_just(logged, result) }

  var records = logged.values()
  records.sort_by(record => record.key[..])
  records
}

fn act_in_turn(take records: List<Record>, lines: [Line]) -> (ByKey, Counts) {
  claim if succeeds and model.are_in_order(old records) {
    is_left_by(old records, lines, result.0) and is_accepted(old records, lines, result.1)
  }

  claim if fails Refused(refused) and model.are_in_order(old records) {
    is_refused(old records, lines, refused)
  }

  var logged = by_key(records), answers = List<Answer>()
  for done, line in lines {
    invariant if model.are_in_order(old records) {
      is_left_by(old records, lines[..done], logged)
        and answers == answers_to(old records, lines[..done])
    }

    answers.push(Answer { number: line.number, verdict: act(edit logged, line.action) })
  }

  refused = answers.filter_map(answer => if answer.verdict is :refused(reason) {
    some((answer.number, reason))
  } else {
    none
  })

  if not refused.is_empty() { fail Refused { lines: refused } }
  counts = Counts {
    added: answers.count(answer => answer.verdict is :added),
    skipped: answers.count(answer => answer.verdict is :skipped),
    removed: answers.count(answer => answer.verdict is :removed),
  }

  (logged, counts)
}

fn act(edit logged: ByKey, action: Action) -> Verdict {
  claim if is_keyed(old logged) { is_keyed(logged) }
  claim every key: List<u8> {
    if key == key_named(action) {
      result == verdict_on(note_of((old logged).get(key)), action)
        and note_of(logged.get(key)) == note_left(note_of((old logged).get(key)), action)
    } else {
      logged.get(key) == (old logged).get(key)
    }
  }

  match action {
    :add(added) | :add_or_skip(added) => {
      record = added.record()
      if logged.get(record.key) is some(found) {
        if action is :add(_) { return :refused(:already_logged) }
        return if found.value == record.value { :skipped } else { :refused(:other_note) }
      }

      logged[copy record.key] = record
      :added
    }
    :remove(id) => if logged.swap_remove(id.key()) is none {
      :refused(:not_logged)
    } else {
      :removed
    }
  }
}
