// Some of these begin with others, and one is followed by the smallest character that's allowed.
table Plot | text: Str {
  green    | "green"
  spaced   | "green 1"
  first    | "green-1"
  tenth    | "green-10"
  accented | "gréen"
}

fn id_for(plot: Plot, date: Date) -> Id { Id { plot: plot.text, date, name: "spray" } }

test "a treatment reads back from its record" (treatment: Treatment) {
  expect from_record(treatment.record()) == treatment
}

test "keys sort by plot, then date, then name" (a: Id, b: Id) {
  expect (a.key() < b.key()) == ((a.plot, a.date, a.name) < (b.plot, b.date, b.name))
}

test "a plot's key range has just the treatments that match" (
  wanted: Plot,
  plot: Plot,
  date: Date,
  from: Date?,
  to: Date?,
) {
  query = Query { plot: wanted.text, from: each(from, some(date)), to: each(to, some(date)) }
  (low, high) = key_range(wanted.text, query.from, query.to)
  id = id_for(plot, date)
  expect (low <= id.key() < high) == query.matches(id)
}

test "a name can't break a key or a line of output" {
  expect Name.of(each("", " a", "a ", "a\tb", "a\nb", "a\u{1b}b", "a\u{7f}b")) is none
}

test "other records aren't treatments" {
  key = each("a", "a\t2027-01-06", "a\t2027-02-30\tb", "a\t2027-01-06\tb\tc", "\t2027-01-06\tb")
  expect from_record(Record { key: key.bytes, value: [] }) is none
}
