import system { FakeDisk }
import time { Date }
import ./helpers { start_with }
import ./store
import ./treatment { Id, Treatment }

with Fs, Disk, FileInfo, FileControl = FakeDisk.new()

// There are few plots and notes, so that lines often name the same ones.
type Plot = green | rough | tee | verge
type Weather = calm | windy
type Verb = add | add_or_skip | remove
data Step { verb: Verb, plot: Plot, weather: Weather }
type Steps = List<Step> where it.size <= 16

fn spraying(plot: Plot, weather: Weather) -> Treatment {
  date = Date.parse("2027-03-01") else panic("that's a date")
  Treatment { id: Id { plot: plot.name, date, name: "spray" }, note: weather.name }
}

fn Step.action(self) -> Action {
  sprayed = spraying(@plot, @weather)
  match @verb {
    :add => :add(sprayed)
    :add_or_skip => :add_or_skip(sprayed)
    :remove => :remove(sprayed.id)
  }
}

// Does the step as the single commands do, by changing the file in place.
fn Step.run_alone(self) -> Verdict {
  record = spraying(@plot, @weather).record()
  if @verb is :remove {
    return if store.remove("log", record.key) is none { :refused(:not_logged) } else { :removed }
  }

  if store.insert("log", record) { return :added }
  if @verb is :add { return :refused(:already_logged) }
  if store.find("log", record.key) == record { :skipped } else { :refused(:other_note) }
}

test "a sheet does what its lines do as single commands in turn" (history: Steps, steps: Steps) {
  start_with([])
  for step in history { _ = step.run_alone() }
  before = store.all("log")

  var lines = List<Line>(), accepted = List<Line>(), refused = List<(Int, Refusal)>()
  var counts = Counts { added: 0, skipped: 0, removed: 0 }
  for index, step in steps {
    line = Line { number: 2 * index + 1, action: step.action() }
    lines.push(line)
    match step.run_alone() {
      :added => counts.added += 1
      :skipped => counts.skipped += 1
      :removed => counts.removed += 1
      :refused(reason) => {
        refused.push((line.number, reason))
        continue
      }
    }

    accepted.push(line)
  }

  expect apply(before, accepted) == Outcome { records: store.all("log"), counts }
  expect refusals_of(before, lines) == refused
}

fn refusals_of(records: [Record], lines: [Line]) -> List<(Int, Refusal)> {
  _ = apply(records, lines) catch Refused(refused) { return refused.lines }
  []
}

test "a record that isn't a treatment stops a sheet, even one that would remove it" {
  sprayed = spraying(:green, :calm)
  record = Record { key: sprayed.id.key(), value: copy "two\nlines".bytes }
  line = Line { number: 1, action: each(Action.remove(sprayed.id), Action.add(sprayed)) }
  expect apply([record], [line]) fails ForeignRecord(_)
}
