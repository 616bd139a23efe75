// The lemmas behind the claims on `find` and `scan`.
part of main

proof fn finding_a_key_finds_its_id(id: Id, logged: [Treatment], records: [Record]) {
  require are_records_of(logged, records)
  claim every i in 0..logged.size {
    (records[i].key == treatment.key_of(id)) == (logged[i].id == id)
  } by {
    treatment.a_key_has_one_id(id, logged[i].id)
  }
}

spec fn within(logged: [Treatment], from: [u8], below: [u8]) -> [Treatment] {
  logged.filter(found => from <= treatment.key_of(found.id) < below)
}

proof fn a_range_loses_no_match(
  query: Query,
  from: [u8],
  below: [u8],
  logged: [Treatment],
  records: [Record],
) {
  require are_records_of(logged, records)
  require every found in logged {
    if is_wanted(query, found.id) { from <= treatment.key_of(found.id) < below }
  }

  claim are_records_of(within(logged, from, below), search.between(records, from, below))
  claim lines_for(query, within(logged, from, below)) == lines_for(query, logged)

  if logged.size > 0 {
    a_range_loses_no_match(
      query,
      from,
      below,
      logged[..logged.size - 1],
      records[..records.size - 1],
    )
  }
}
