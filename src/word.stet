// A checked word is a number that can be overwritten in place, because a torn write shows. It's the
// number and then its check, each as 8 little-endian bytes. The check also covers `at`, which is
// where the word lies in the file.
must not panic

pub const size = 16

// No two numbers have the same check. A write that's cut in two leaves one half whole, and that
// half then pins down the other. The complement keeps a run of zeros from being a word.
fn check_of(number: u64) -> u64 { ~(number ^ (number <<% 21) ^ (number <<% 42)) }

// Ties a check to the place where it lies. Doing that again gives back the plain check.
fn placed(at: Int, check: u64) -> u64 { check ^ u64.wrap(at) }

pub fn encode(at: Int, number: Size) -> List<u8> {
  claim result.size == size
  claim decode(at, result) == number

  var bytes = List<u8>()
  bytes.put_le64(u64(number))
  bytes.put_le64(placed(at, check_of(u64(number))))
  bytes
}

// Returns none if the word is torn, damaged or misplaced.
pub fn decode(at: Int, bytes: [u8]) -> Size? {
  require bytes.size == size

  number = bytes.load_le64(0)
  if bytes.load_le64(8) != placed(at, check_of(number)) { return none }
  Size.of(number)
}

pub proof fn a_word_is_unreadable_elsewhere(at: Int, elsewhere: Int, bytes: [u8]) {
  require bytes.size == size, at >= 0, elsewhere >= 0, elsewhere != at
  claim decode(at, bytes) is none or decode(elsewhere, bytes) is none

  xor_undoes_itself(check_of(bytes.load_le64(0)), u64.wrap(at))
  xor_undoes_itself(check_of(bytes.load_le64(0)), u64.wrap(elsewhere))
}

pub proof fn zeros_are_unreadable(at: Int, bytes: [u8]) {
  require bytes.size == size, at >= 0, every byte in bytes { byte == 0 }
  claim decode(at, bytes) is none

  xor_undoes_itself(check_of(0), u64.wrap(at))
}

// What a write of `now` over `was` leaves if it stops after `cut` bytes.
pub spec fn torn(was: [u8], now: [u8], cut: Int) -> [u8] { now[..cut] + was[cut..] }

// Wherever a write stops, the word never reads as some third number.
pub proof fn a_torn_word_is_old_new_or_unreadable(at: Int, was: [u8], now: [u8], cut: Int) {
  require was.size == size, now.size == size, 0 <= cut <= size
  require decode(at, was) is not none, decode(at, now) is not none
  claim if decode(at, torn(was, now, cut)) is some(number) {
    decode(at, was) == number or decode(at, now) == number
  }

  a_check_gives_back_its_number(at, torn(was, now, cut).load_le64(0))
}

spec fn number_with(check: u64) -> u64 {
  unmixed = ~check ^ (~check <<% 21)
  unmixed ^ (unmixed <<% 63)
}

proof fn a_check_gives_back_its_number(at: Int, number: u64) {
  claim number_with(placed(at, placed(at, check_of(number)))) == number

  // The offset cancels out, and the shifts can then be undone.
  xor_undoes_itself(check_of(number), u64.wrap(at))
  prove number_with(check_of(number)) == number by bits
}

proof fn xor_undoes_itself(a: u64, b: u64) { claim (a ^ b) ^ b == a and (a ^ b) ^ a == b by bits }

test "a run of zeros or of ones isn't a word" (at: Size) {
  expect decode(at, List.filled(size, each(u8(0), u8(255)))) is none
}

test "a word with one byte changed is unreadable" (at: Size, number: Size, flip: u8) {
  var bytes = encode(at, number)
  bytes[each(0..size)] ^= flip
  expect decode(at, bytes) == if flip == 0 { some(number) } else { none }
}
