// Treatments, and how they're kept as the store's records.
//
// A record's key is the plot, the date as YYYY-MM-DD and the name, with tabs between them. A tab
// sorts before anything that a name can hold, so each plot's treatments are together, by date.
import time { Date }
import ./node { Record }

fn is_printable(text: Str) -> Bool { not text.chars.any(char => char.is_unsafe_to_print()) }

pub type Note = Text where is_printable(it), "can't have tabs, line breaks or control characters"

pub type Name = Note
  where not it.is_empty() and it == it.trim(), "can't be empty, or start or end with a space"

// What tells one treatment from another.
pub data Id { plot: Name, date: Date, name: Name }
pub data Treatment { id: Id, note: Note }

pub fn Id.key(self) -> List<u8> { "{@plot}\t{@date}\t{@name}".into_bytes() }

pub fn Treatment.record(self) -> Record { Record { key: @id.key(), value: @note.bytes } }

// Returns none for a record that something else put in the store.
pub fn from_record(record: Record) -> Treatment? {
  key = try record.key.utf8()
  [plot, date, name] = key.split('\t').list() else return none
  id = Id { plot: try Name.of(plot), date: try Date.parse(date), name: try Name.of(name) }
  Treatment { id, note: try Note.of(try record.value.utf8()) }
}

pub fn Treatment.line(self) -> Text { "{@id.plot}\t{@id.date}\t{@id.name}\t{@note}" }

// Both dates are included. A part that's none matches everything.
pub data Query { plot: Name?, from: Date?, to: Date? }

pub fn Query.matches(self, id: Id) -> Bool {
  (@plot is none or @plot == id.plot) and (@from else id.date) <= id.date <= (@to else id.date)
}

// Every match has a key that's at least the first of these and less than the second.
pub fn Query.key_range(self) -> (List<u8>, List<u8>) {
  past_any_text: List<u8> = [0xff]  // UTF-8 never has this byte.
  plot = @plot else return ([], past_any_text)
  (
    concat(["{plot}\t", date_or_nothing(@from)]),
    concat(["{plot}\t", date_or_nothing(@to), past_any_text]),
  )
}

fn date_or_nothing(date: Date?) -> Text {
  if date is some(day) { "{day}" } else { "" }
}
