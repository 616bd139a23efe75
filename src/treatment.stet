// Treatments, and how they're kept as the store's records.
//
// A record's key is the plot, the date as YYYY-MM-DD and the name, with tabs between them. A tab
// sorts before anything that a name can hold, so each plot's treatments are together, by date.
part treatment_proofs

import time { Date }
import ./node { Record }

fn is_printable(text: Str) -> Bool { not text.chars.any(char => char.is_unsafe_to_print()) }

pub type Note = Text where is_printable(it), "can't have tabs, line breaks or control characters"

pub type Name = Note
  where not it.is_empty() and it == it.trim(), "can't be empty, or start or end with a space"

// What tells one treatment from another.
pub data Id { plot: Name, date: Date, name: Name }
pub data Treatment { id: Id, note: Note }

// Why one treatment can't be added, removed or found.
pub type Refusal = already_logged | other_note | not_logged

pub Refusal is Shown {
  fn text(self) -> LogLine {
    match self {
      :already_logged => "that treatment is already logged"
      :other_note => "that treatment is already logged or listed with another note"
      :not_logged => "no such treatment is logged"
    }
  }
}

// The log has a record that something else put there, which counts as damage.
pub data ForeignRecord {}

pub ForeignRecord is Shown {
  fn text(self) -> LogLine { "the file has a record that isn't a treatment" }
}

pub fn Id.key(self) -> List<u8> {
  claim result == key_of(self)

  "{@plot}\t{@date}\t{@name}".into_bytes()
}

pub spec fn key_of(id: Id) -> [u8] {
  id.plot.bytes + ['\t'] + time.date_text(id.date) + ['\t'] + id.name.bytes
}

// Different treatments are never taken for one.
pub proof fn a_key_has_one_id(a: Id, b: Id) {
  claim (key_of(a) == key_of(b)) == (a == b)

  a_key_splits_into_its_parts(a)
  a_key_splits_into_its_parts(b)
}

pub spec fn is_record_of(treatment: Treatment, record: Record) -> Bool {
  record.key == key_of(treatment.id) and record.value == treatment.note.bytes
}

pub fn Treatment.record(self) -> Record {
  claim is_record_of(self, result)

  Record { key: @id.key(), value: @note.bytes }
}

// Returns none for a record that something else put in the store.
pub fn from_record(record: Record) -> Treatment? {
  claim if result is some(treatment) { is_record_of(treatment, record) }
  claim every treatment: Treatment {
    if is_record_of(treatment, record) { result == treatment }
  } by {
    a_key_splits_into_its_parts(treatment.id)
  }

  key = try record.key.utf8()
  [plot, date, name] = key.split('\t').list() else return none
  proof parts_rejoin(key, key.parts('\t'), "\t")
  id = Id { plot: try Name.of(plot), date: try Date.parse(date), name: try Name.of(name) }
  Treatment { id, note: try Note.of(try record.value.utf8()) }
}

pub fn read(record: Record) -> Treatment { from_record(record) else fail ForeignRecord {} }

pub fn Treatment.line(self) -> Text {
  claim result == line_of(self)

  "{@id.plot}\t{@id.date}\t{@id.name}\t{@note}"
}

pub spec fn line_of(treatment: Treatment) -> [u8] {
  key_of(treatment.id) + ['\t'] + treatment.note.bytes
}

// Both dates are included. A part that's none matches everything.
pub data Query { plot: Name?, from: Date?, to: Date? }

pub spec fn is_wanted(query: Query, id: Id) -> Bool {
  (if query.plot is some(plot) { id.plot == plot })
    and (if query.from is some(first) { time.epoch_day(first) <= time.epoch_day(id.date) })
    and (if query.to is some(last) { time.epoch_day(id.date) <= time.epoch_day(last) })
}

pub fn Query.matches(self, id: Id) -> Bool {
  claim result == is_wanted(self, id)

  (@plot is none or @plot == id.plot) and (@from else id.date) <= id.date <= (@to else id.date)
}

// Each of a plot's treatments between these dates has a key that's at least the first of these and
// less than the second.
pub fn key_range(plot: Name, from: Date?, to: Date?) -> (List<u8>, List<u8>) {
  spec query = Query { plot, from, to }

  claim every id: Id {
    if is_wanted(query, id) { result.0 <= key_of(id) < result.1 }
  } by {
    if is_wanted(query, id) { a_wanted_key_is_in_range(query, id) }
  }

  past_any_text: List<u8> = [0xff]  // UTF-8 never has this byte.
  (
    concat(["{plot}\t", date_or_nothing(from)]),
    concat(["{plot}\t", date_or_nothing(to), past_any_text]),
  )
}

fn date_or_nothing(date: Date?) -> Text {
  claim result == date_bytes(date)

  if date is some(day) { "{day}" } else { "" }
}
