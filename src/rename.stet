// Works out what renaming a plot does to a log's records, without touching the file.
part rename_proofs

import ./model
import ./node { Record }
import ./treatment { ForeignRecord, Id, Name, Treatment, is_record_of }

// The count is of the treatments that the old plot had.
pub data Outcome { records: List<Record>, count: Size }

pub type Refusal = empty_plot | same_plot | too_long

pub Refusal is Shown {
  fn text(self) -> LogLine {
    match self {
      :empty_plot => "that plot has no treatments"
      :same_plot => "that plot already has that name"
      :too_long => "a treatment would be too long to store"
    }
  }
}

// The new plot's treatments that the old plot has with another note, in order.
pub data Clashing { ids: List<Id> }

pub fn Clashing.messages(self) -> List<Text> {
  @ids.map(id => "both plots have {id.date} {id.name}, with different notes")
}

// Returns the records that are left, in order. A treatment that both plots have is kept once.
pub fn apply(take records: List<Record>, from: Name, to: Name) -> Outcome {
  spec had = (old records).count(record => is_of_plot(record, from))

  claim if succeeds {
    leaves(old records, from, to, result.records) and model.are_in_order(result.records)
  }

  claim if succeeds { are_treatments(result.records) and result.count == had }
  claim if succeeds { are_treatments(old records) and had > 0 and from != to }

  // No plot but those two gains or loses a record, and no note is lost.
  claim every record: Record {
    if succeeds and not is_of_plot(record, from) and not is_of_plot(record, to) {
      result.records.has(record) == (old records).has(record)
    }
  }

  claim if succeeds {
    every record in old records {
      any left in result.records { left.value == record.value }
    }
  }

  // Nothing is refused without its reason.
  claim if fails Clashing(_) and model.are_in_order(old records) {
    have_a_clash(old records, from, to)
  }

  claim if fails ForeignRecord(_) { not are_treatments(old records) }
  claim if fails Refusal(refusal) {
    match refusal {
      :too_long => any record in old records { would_be_too_long(record, from, to) }
      :empty_plot => had == 0
      :same_plot => from == to
    }
  }

  count = move_plot(edit records, from, to)
  if count == 0 { fail Refusal.empty_plot }
  if from == to { fail Refusal.same_plot }

  prove leaves(old records, from, to, records) by {
    prove every logged: Treatment {
      is_logged(records, logged) == is_left(old records, from, to, logged)
    } by {
      moving_keeps_each_treatment(old records, from, to, records, logged)
    }
  }

  prove every a: Record, b: Record {
    if model.are_in_order(old records)
        and records.has(a)
        and records.has(b)
        and a.key == b.key
        and a != b {
      have_a_clash(old records, from, to)
    }
  } by {
    a_shared_key_is_a_clash(old records, from, to, records, a, b)
  }

  Outcome { records: merge(records), count }
}

// Returns how many records were moved. They stay where they are in the list.
fn move_plot(edit records: List<Record>, from: Name, to: Name) -> Size {
  claim if succeeds {
    are_moved(old records, from, to, records)
      and result == (old records).count(record => is_of_plot(record, from))
  }

  claim if fails {
    (fails ForeignRecord and not are_treatments(old records))
      or (fails Refusal.too_long
        and any record in old records { would_be_too_long(record, from, to) })
  }

  var count = 0
  for done, edit record in records {
    invariant every i in 0..done { is_moved((old records)[i], from, to, records[i]) }
    invariant records[done..] == (old records)[done..]
    invariant count == (old records)[..done].count(earlier => is_of_plot(earlier, from))

    id = treatment.read(record).id
    if id.plot != from { continue }

    record.key = node.Field.of(Id { ..id, plot: to }.key()) else fail Refusal.too_long
    count += 1
  }

  count
}

fn merge(take records: List<Record>) -> List<Record> {
  proved require are_treatments(records)
  claim if succeeds { model.are_in_order(result) }
  claim if succeeds {
    every record in result { (old records).has(record) }
  }

  claim if succeeds {
    every record in old records { result.has(record) }
  }

  claim if fails { fails Clashing and share_a_key(old records) }

  records.sort_by(record => record.key[..])
  records.dedup()
  prove every i in 1..records.size { records[i - 1].key <= records[i].key }
  prove every i in 1..records.size { records[i - 1] != records[i] }
  prove every record in records { (old records).has(record) }
  prove every record in records { not record.key.is_empty() }

  var ids = List<Id>()
  for index in 1..records.size {
    invariant if ids.is_empty() { model.are_in_order(records.first_items(index)) }
    invariant ids.is_empty() or share_a_key(old records)

    if records[index - 1].key == records[index].key { ids.push(treatment.read(records[index]).id) }
  }

  if not ids.is_empty() { fail Clashing { ids } }
  records
}
