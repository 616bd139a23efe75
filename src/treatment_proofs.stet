// The lemmas behind the claims on keys.
part of treatment

proof fn printable_text_has_no_control(text: Str) {
  require is_printable(text)
  claim every byte in text.bytes { byte >= ' ' }

  if text.bytes.find_where(byte => byte < ' ') is some(at) {
    utf8_chars_cut(text, at)
    prove utf8_chars(text.bytes[at..])[0] == text.bytes[at]
    prove utf8_chars(text)[utf8_chars(text.bytes[..at]).size] == text.bytes[at]
  }
}

proof fn a_key_splits_into_its_parts(id: Id) {
  claim key_of(id).parts('\t') == [id.plot.bytes, time.date_text(id.date), id.name.bytes]
  claim is_utf8(key_of(id))
  claim time.parsed_date(time.date_text(id.date)) == id.date

  spec date = time.date_text(id.date)
  printable_text_has_no_control(id.plot)
  printable_text_has_no_control(id.name)
  time.date_text_round_trip(id.date, date)
  prove not date.has('\t')
  parts_join(id.plot, '\t', date)
  parts_join(id.plot.bytes + ['\t'] + date, '\t', id.name)
}

pub proof fn a_line_splits_into_its_parts(treatment: Treatment) {
  spec id = treatment.id

  claim line_of(treatment).parts('\t')
    == [id.plot.bytes, time.date_text(id.date), id.name.bytes, treatment.note.bytes]
  claim is_utf8(line_of(treatment))
  claim time.parsed_date(time.date_text(id.date)) == id.date

  a_key_splits_into_its_parts(id)
  printable_text_has_no_control(treatment.note)
  utf8_join(key_of(id), ['\t'])
}

spec fn date_bytes(date: Date?) -> [u8] {
  if date is some(day) { time.date_text(day) } else { [] }
}

proof fn a_wanted_key_is_in_range(query: Query, id: Id) {
  require is_wanted(query, id)
  claim id.plot.bytes + ['\t'] + date_bytes(query.from) <= key_of(id)
  claim key_of(id) < id.plot.bytes + ['\t'] + date_bytes(query.to) + [0xff]

  spec start = id.plot.bytes + ['\t']
  spec rest = time.date_text(id.date) + ['\t'] + id.name.bytes
  time.date_text_round_trip(id.date, [])
  less_past(key_of(id), start + date_bytes(query.from), start.size)
  less_past(key_of(id), start + date_bytes(query.to) + [0xff], start.size)
  if query.from is some(first) {
    time.date_text_round_trip(first, [])
    time.date_texts_sort_by_date(id.date, first)
    if id.date != first { less_before(rest, time.date_text(first), 10) }
  }

  if query.to is some(last) {
    time.date_text_round_trip(last, [])
    time.date_texts_sort_by_date(last, id.date)
    if id.date != last { less_before(rest, time.date_text(last) + [0xff], 10) }
  }
}

pub proof fn a_record_has_two_controls(treatment: Treatment) {
  claim (key_of(treatment.id) + treatment.note.bytes).count(byte => byte < ' ') == 2

  printable_text_has_no_control(treatment.id.plot)
  printable_text_has_no_control(treatment.id.name)
  printable_text_has_no_control(treatment.note)
  time.date_text_round_trip(treatment.id.date, [])
  prove every byte in time.date_text(treatment.id.date) { byte >= ' ' }
}
