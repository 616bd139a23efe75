// Works out what renaming a plot does to a log's records, without touching the file.
import ./node { Record }
import ./treatment { Id, Name, Refusal }

// The count is of the treatments that the old plot had.
pub data Outcome { records: List<Record>, count: Size }

// The new plot's treatments that the old plot has with another note, in order.
pub data Clashing { ids: List<Id> }

// Returns the records that are left, in order. A treatment that both plots have is kept once.
pub fn apply(take records: List<Record>, from: Name, to: Name) -> Outcome {
  count = move_plot(edit records, from, to)
  if count == 0 { fail Refusal.empty_plot }
  if from == to { fail Refusal.same_plot }

  Outcome { records: merge(records), count }
}

// Returns how many records were moved. They stay where they are in the list.
fn move_plot(edit records: List<Record>, from: Name, to: Name) -> Size {
  var count = 0
  for edit record in records {
    id = treatment.read(record).id
    if id.plot != from { continue }

    record.key = node.Field.of(Id { ..id, plot: to }.key()) else fail Refusal.too_long
    count += 1
  }

  count
}

fn merge(take records: List<Record>) -> List<Record> {
  records.sort_by(record => record.key[..])
  records.dedup()

  var ids = List<Id>()
  for index in 1..records.size {
    if records[index - 1].key == records[index].key { ids.push(treatment.read(records[index]).id) }
  }

  if not ids.is_empty() { fail Clashing { ids } }
  records
}
