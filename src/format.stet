// The versions of the file's format. Lookups read both, and only the current one is written.
// A node's checksum is XORed with a mask, which tells its format even if the header is lost.
must not panic

pub table Format | magic: Str          | head_at: Size | checksum_mask: u32 {
  first          | "turf skiplist 1\n" | 32            | 0
  current        | "turf skiplist 2\n" | 64            | 0x9e37_79b9
}

// Returns none for a file that's in neither format.
pub fn of(start: [u8]) -> Format? {
  if start.starts_with(Format.current.magic) { return Format.current }
  if start.starts_with(Format.first.magic) { return Format.first }
  none
}

// Returns the offset that a word's check covers. The first format checked each as if it lay at 0.
pub fn Format.checked_offset(self, at: Int) -> Int {
  if self is :first { 0 } else { at }
}
