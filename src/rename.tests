import time { Date }
import ./batch
import ./sheet { Action, Line }
import ./treatment { Treatment }

// There are few of each part, so that plots often share a treatment. The plots are easy to mix up.
table Plot | text: Str {
  capital  | "Green-1"
  bare     | "green"
  first    | "green-1"
  tenth    | "green-10"
}

type Day = Int where 1 <= it <= 2
type Job = mow | spray
data Row { plot: Plot, day: Day, job: Job, is_windy: Bool }

fn Row.treatment(self) -> Treatment {
  date = Date.parse("2027-03-0{@day}") else panic("that's a date")
  Treatment {
    id: Id { plot: @plot.text, date, name: @job.name },
    note: if @is_windy { "windy" } else { "" },
  }
}

fn log_of(rows: [Row]) -> List<Record> {
  var records = rows.map(row => row.treatment().record())
  records.sort_by(record => record.key[..])
  records.dedup_by(record => record.key[..])
  records
}

fn spraying(plot: Plot, day: Day, is_windy: Bool = false) -> Row {
  Row { plot, day, job: :spray, is_windy }
}

test "a rename does what removing each treatment and importing it again does" (rows: List<Row>) {
  (records, from, to) = (log_of(rows), each(Plot.all).text, each(Plot.all).text)
  had = records.map(record => treatment.read(record)).filter(found => found.id.plot == from)
  if had.is_empty() {
    expect apply(records, from, to) fails Refusal.empty_plot
    return
  }

  if from == to {
    expect apply(records, from, to) fails Refusal.same_plot
    return
  }

  moved = had.map(found => Treatment { ..found, id: Id { ..found.id, plot: to } })
  var lines = List<Line>()
  for number, found in had {
    lines.push(Line { number, action: :remove(found.id) })
    lines.push(Line { number, action: :add_or_skip(moved[number]) })
  }

  by_sheet = batch.apply(records, lines) catch batch.Refused(refused) {
    expect clashes_of(records, from, to) == refused.lines.map(((number, _)) => moved[number].id)
    return
  }

  expect apply(records, from, to) == Outcome { records: by_sheet.records, count: had.size }
}

fn clashes_of(records: [Record], from: Name, to: Name) -> List<Id> {
  _ = apply(records, from, to) catch Clashing(clashing) { return clashing.ids }
  []
}

test "a treatment that both plots have is kept once, and counted" {
  records = log_of([spraying(:capital, 1), spraying(:capital, 2), spraying(:first, 2)])
  expect apply(records, "Green-1", "green-1")
    == Outcome { records: log_of([spraying(:first, 1), spraying(:first, 2)]), count: 2 }
}

test "neither plot's note is dropped for the other's, even if one is empty" {
  is_windy = each(false, true)
  kept = spraying(:first, 1, is_windy)
  records = log_of([spraying(:capital, 1, not is_windy), spraying(:capital, 2), kept])
  expect clashes_of(records, "Green-1", "green-1") == [kept.treatment().id]
}

test "a record that isn't a treatment stops a rename, even one that would be refused" {
  records = log_of([spraying(:first, 1)]) + [Record { key: copy "other".bytes, value: [] }]
  expect apply(records, each(Plot.all).text, each(Plot.all).text) fails ForeignRecord(_)
}
