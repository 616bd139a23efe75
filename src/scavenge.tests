import ./helpers { first_format_log, second_format_log }
import ./layout
import ./treatment { Treatment }

test "any treatments are found in a file of them" (treatments: List<Treatment>) {
  var records = treatments.map(logged => logged.record()).sorted_by(record => record.key[..])
  records.dedup_by(record => copy record.key)
  expect records_in(layout.build(records)) == records
}

test "no run of one byte in a removed node's link brings it back, in either format" {
  var bytes = copy each(first_format_log, second_format_log)
  whole = records_in(bytes)
  link_at = (bytes.find_bytes("green-2\t") else panic("there's no key")) - node.fixed_size
  from = each(0..link.size)
  bytes[link_at + from..link_at + each(from + 1..=link.size)].fill(each(u8(0), u8(1), u8(0xff)))
  expect whole.size == 10 and records_in(bytes) == whole
}
