// A link of the bottom chain. It's two copies of a checked word, and the first one that's readable
// counts. A change overwrites the first copy, syncs, and only then overwrites the second. So a torn
// first copy leaves the old target, and a torn second copy leaves the new one.
must not panic

import ./format { Format }
import ./word

pub const size = 2 * word.size

// The target of the last link in a chain. No node is at this offset, since the file's header is.
pub const end: Size = 0

pub fn encode(at: Size, target: Size) -> List<u8> {
  claim result.size == size
  claim decode(:current, at, result) == target
  claim word.decode(at, result[..word.size]) == target
  claim word.decode(at + word.size, result[word.size..]) == target

  word.encode(at, target) + word.encode(at + word.size, target)
}

// Returns none if neither copy is readable.
pub fn decode(version: Format, at: Size, bytes: [u8]) -> Size? {
  require bytes.size == size

  word.decode(version.checked_offset(at), bytes[..word.size])
    else word.decode(version.checked_offset(at + word.size), bytes[word.size..])
}

// A link leads to its old target or its new one, wherever the write of its first copy stops.
pub proof fn a_torn_first_copy_is_harmless(at: Size, was: Size, now: Size, cut: Int) {
  require 0 <= cut <= word.size

  spec first = word.torn(word.encode(at, was), word.encode(at, now), cut)

  claim decode(:current, at, first + word.encode(at + word.size, was)) is some(target)
    and (target == was or target == now)

  word.a_torn_word_is_old_new_or_unreadable(at, word.encode(at, was), word.encode(at, now), cut)
}

// Once the first copy is whole, the link leads to its new target, whatever the second holds.
pub proof fn a_whole_first_copy_decides(at: Size, now: Size, second: [u8]) {
  require second.size == word.size
  claim decode(:current, at, word.encode(at, now) + second) == now
}

test "a link survives the loss of either copy, but not of both" (at: Size, target: Size) {
  (bytes, zeros) = (encode(at, target), List.filled(word.size, u8(0)))
  expect decode(:current, at, zeros + bytes[word.size..]) == target
  expect decode(:current, at, bytes[..word.size] + zeros) == target
  expect decode(:current, at, zeros + zeros) is none
}
