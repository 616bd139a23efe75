// The file as a whole: a magic line, the seal, two tallies, the head node, and then the other
// nodes.
//
// The seal is a checked word with the file's size. It's broken while a change is under way, so a
// file whose seal matches its size was left by a change that finished. The head has an empty key
// and every upper link, and all the chains start from it.
//
// The tallies are checked words too, and the first format lacks them. A change writes the next
// tally before it happens, and the other one after. So even after a crash, one of them is the
// chain's.
part layout_proofs

import xxh
import ./format { Format }
import ./link
import ./model
import ./node { Entry, Height, Record }
import ./tally { Tally }
import ./word

pub const seal_at: Size = 16
pub const tally_at: Size = seal_at + word.size
pub const next_tally_at: Size = tally_at + word.size
pub const head_at: Size = Format.current.head_at

const head = Record { key: [], value: [] }

// The key's hash stands in for a coin toss, so the same records always give the same chains.
pub fn height_for(key: [u8]) -> Height {
  min(Int(xxh.xxh64(key).trailing_zeros()) / 2, node.max_height)
}

fn stored_size(record: Record) -> Size { node.size_for(record, height_for(record.key)) }

// Returns a sealed file with just these records, which have to be in the order of their keys.
pub fn build(records: [Record]) -> List<u8> {
  claim if model.are_in_order(records) { model.is_fresh(result, records) }

  first_at = head_at + node.size_for(head, node.max_height)
  size = first_at + records.sum(record => stored_size(record))
  var bytes = List.filled(size, u8(0))
  bytes[..seal_at].copy_from(Format.current.magic)

  // Links lead forward, so going backward means that each one's target is already known.
  var at = size, next = link.end, upper_links = [u64(link.end); node.max_height]
  var total: Tally = 0
  spec var built = List<Entry>()
  for left, record in reverse records {
    invariant bytes.size == size and at == first_at + records[..left].sum(each => stored_size(each))
    invariant model.is_current(bytes)
    invariant total == tally.of(built)
    invariant built.map(entry => entry.record) == records[left..]
    invariant is_built(bytes, at, built) and lead_to(next, upper_links, built)

    height = height_for(record.key)
    end = at
    at -= node.size_for(record, height)
    spec entry = Entry { at: Size(at), height, record }
    spec was = bytes
    encoded = node.encode(at, record, next, upper_links[..height])
    bytes[at..end].copy_from(encoded)
    proof a_node_goes_in_front(was, bytes, encoded, entry, built, next, upper_links)
    total = tally.plus(total, at, record)
    next = at
    upper_links[..height].fill(u64(at))
    spec built = [entry] + built
  }

  spec entry = Entry { at: head_at, height: node.max_height, record: head }
  spec was = bytes
  encoded = node.encode(head_at, head, next, upper_links)
  bytes[head_at..first_at].copy_from(encoded)
  proof a_node_goes_in_front(was, bytes, encoded, entry, built, next, upper_links)
  spec unsealed = bytes
  bytes[seal_at..tally_at].copy_from(word.encode(seal_at, size))
  bytes[tally_at..next_tally_at].copy_from(word.encode(tally_at, total))
  bytes[next_tally_at..head_at].copy_from(word.encode(next_tally_at, total))
  proof what_is_built_stays(unsealed, bytes, head_at, [entry] + built)
  prove model.is_settled(bytes) and model.tally_in(bytes) == total
  proof if model.are_in_order(records) { a_built_file_is_fresh(bytes, [entry] + built, records) }
  bytes
}

test "each level has about a quarter of the keys of the one below" {
  heights = List.filled_by(16_000, number => height_for("key {number}"))
  expect 3_800 < heights.count(height => height >= 1) < 4_200
  expect 900 < heights.count(height => height >= 2) < 1_100
}
