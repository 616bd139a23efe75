// Works out what a sheet's lines do to a log's records, without touching the file.
import ./node { Record }
import ./sheet { Action, Line }
import ./treatment { Refusal }

pub type Verdict = added | skipped | removed | refused(Refusal)
pub data Counts { added: Size, skipped: Size, removed: Size }
pub data Outcome { records: List<Record>, counts: Counts }

// The number and the reason of each refused line, in order.
pub data Refused { lines: List<(Int, Refusal)> }

// Returns the records that the lines leave, in order. Fails if any line is refused.
pub fn apply(take records: List<Record>, lines: [Line]) -> Outcome {
  if records.any(record => treatment.from_record(record) is none) { fail Refusal.not_a_treatment }

  var logged = Map<List<u8>, Record>()
  for record in take records { logged[copy record.key] = record }

  counts = act_in_turn(edit logged, lines)
  var left = logged.values()
  left.sort_by(record => record.key[..])
  Outcome { records: left, counts }
}

// Counts or fails just as `apply` would with no records.
pub fn count_on_empty_log(lines: [Line]) -> Counts {
  var logged = Map<List<u8>, Record>()
  act_in_turn(edit logged, lines)
}

fn act_in_turn(edit logged: Map<List<u8>, Record>, lines: [Line]) -> Counts {
  var verdicts = List<Verdict>(), refused = List<(Int, Refusal)>()
  for line in lines {
    verdict = act(edit logged, line.action)
    if verdict is :refused(reason) { refused.push((line.number, reason)) }
    verdicts.push(verdict)
  }

  if not refused.is_empty() { fail Refused { lines: refused } }
  Counts {
    added: verdicts.count(verdict => verdict is :added),
    skipped: verdicts.count(verdict => verdict is :skipped),
    removed: verdicts.count(verdict => verdict is :removed),
  }
}

fn act(edit logged: Map<List<u8>, Record>, action: Action) -> Verdict {
  match action {
    :add(added) | :add_or_skip(added) => {
      record = added.record()
      if logged.get(record.key) is some(found) {
        if action is :add(_) { return :refused(:already_logged) }
        return if found.value == record.value { :skipped } else { :refused(:other_note) }
      }

      logged[copy record.key] = record
      :added
    }
    :remove(id) => if logged.swap_remove(id.key()) is none {
      :refused(:not_logged)
    } else {
      :removed
    }
  }
}
