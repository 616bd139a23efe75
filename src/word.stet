// A checked word is a file offset that can be overwritten in place, because a torn write shows.
// It's the number and then its check, each as 8 little-endian bytes.
must not panic

pub const size = 16

// No two numbers have the same check. A write that's cut in two leaves one half whole, and that
// half then pins down the other. The complement keeps a run of zeros from being a word.
fn check_of(number: u64) -> u64 { ~(number ^ (number <<% 21) ^ (number <<% 42)) }

pub fn encode(offset: Size) -> List<u8> {
  claim result.size == size
  claim decode(result) == offset

  var bytes = List<u8>()
  bytes.put_le64(u64(offset))
  bytes.put_le64(check_of(u64(offset)))
  bytes
}

// Returns none if the word is torn or damaged.
pub fn decode(bytes: [u8]) -> Size? {
  require bytes.size == size

  number = bytes.load_le64(0)
  if bytes.load_le64(8) != check_of(number) { return none }
  Size.of(number)
}

// What a write of `now` over `was` leaves if it stops after `cut` bytes.
pub spec fn torn(was: [u8], now: [u8], cut: Int) -> [u8] { now[..cut] + was[cut..] }

// Wherever a write stops, the word never reads as some third offset.
pub proof fn a_torn_word_is_old_new_or_unreadable(was: [u8], now: [u8], cut: Int) {
  require was.size == size, now.size == size, 0 <= cut <= size
  require decode(was) is not none, decode(now) is not none
  claim if decode(torn(was, now, cut)) is some(offset) {
    decode(was) == offset or decode(now) == offset
  }

  a_check_gives_back_its_number(torn(was, now, cut).load_le64(0))
}

spec fn number_with(check: u64) -> u64 {
  unmixed = ~check ^ (~check <<% 21)
  unmixed ^ (unmixed <<% 63)
}

proof fn a_check_gives_back_its_number(number: u64) {
  claim number_with(check_of(number)) == number by bits
}

test "a run of zeros or of ones isn't a word" {
  expect decode(List.filled(size, each(u8(0), u8(255)))) is none
}

test "a word with one byte changed is unreadable" (offset: Size, flip: u8) {
  var bytes = encode(offset)
  bytes[each(0..size)] ^= flip
  expect decode(bytes) == if flip == 0 { some(offset) } else { none }
}
