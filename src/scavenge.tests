import ./layout
import ./treatment { Treatment }

test "any treatments are found in a file of them" (treatments: List<Treatment>) {
  var records = treatments.map(logged => logged.record()).sorted_by(record => record.key[..])
  records.dedup_by(record => copy record.key)
  expect records_in(layout.build(records)) == records
}
