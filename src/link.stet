// A link of the bottom chain. It's two copies of a checked word, and the first one that's readable
// counts. A change overwrites the first copy, syncs, and only then overwrites the second. So a torn
// first copy leaves the old target, and a torn second copy leaves the new one.
must not panic

import ./word

pub const size = 2 * word.size

// The target of the last link in a chain. No node is at this offset, since the file's header is.
pub const end: Size = 0

pub fn encode(target: Size) -> List<u8> {
  claim result.size == size
  claim decode(result) == target

  word.encode(target) + word.encode(target)
}

// Returns none if neither copy is readable.
pub fn decode(bytes: [u8]) -> Size? {
  require bytes.size == size

  word.decode(bytes[..word.size]) else word.decode(bytes[word.size..])
}

// A link leads to its old target or its new one, wherever the write of its first copy stops.
pub proof fn a_torn_first_copy_is_harmless(was: Size, now: Size, cut: Int) {
  require 0 <= cut <= word.size
  claim decode(word.torn(word.encode(was), word.encode(now), cut) + word.encode(was))
      is some(target)
    and (target == was or target == now)

  word.a_torn_word_is_old_new_or_unreadable(word.encode(was), word.encode(now), cut)
}

// Once the first copy is whole, the link leads to its new target, whatever the second holds.
pub proof fn a_whole_first_copy_decides(now: Size, second: [u8]) {
  require second.size == word.size
  claim decode(word.encode(now) + second) == now
}

test "a link survives the loss of either copy, but not of both" (target: Size) {
  zeros = List.filled(word.size, u8(0))
  expect decode(zeros + word.encode(target)) == target
  expect decode(word.encode(target) + zeros) == target
  expect decode(zeros + zeros) is none
}
