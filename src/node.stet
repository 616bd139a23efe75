// One record as it lies in the file. Numbers are little-endian.
//
//   bytes       what                                       changes in place?
//   32          the bottom link                            yes
//   4           a CRC-32C of the next five fields          when it's removed
//   1           the height: how many upper links it has    no
//   4 and 4     the sizes of the key and of the value      no
//   any         the key, and then the value                no
//   8 for each  the upper links, lowest level first        yes
//
// An upper link has no check of its own. It's only a hint, which a search tests before it jumps.
//
// A removal overwrites the bottom link with the time, and changes the checksum's mask. So a removed
// node can't be taken for one with a damaged link. Time is told by the file's size, which only
// grows until the next rebuild: a node is added at its offset, and removed at the file's last byte.
must not panic

import crc
import ./format { Format }
import ./link
import ./word

const checksum_at = link.size
const height_at = checksum_at + 4
const key_size_at = height_at + 1
const value_size_at = key_size_at + 4
pub const fixed_size = value_size_at + 4
const upper_link_size = 8
pub const erasure_size = height_at
const removed_mask: u32 = 0x6a09_e667

// Each level has a quarter of the nodes of the one below, so this suits up to 4^16 records.
pub const max_height = 15

pub const max_field_size = 0xffff_ffff

pub type Height = Int where 0 <= it <= max_height
pub type Field = List<u8> where it.size <= max_field_size
pub data Record { key: Field, value: Field }

// A node that was read whole, with a good checksum and a readable bottom link.
pub type Node {
  pub readonly at: Size,
  pub readonly next: Size,
  pub readonly height: Height,
  key_size: u32,
  value_size: u32,
  bytes: List<u8>,
} where bytes.size == size_with(key_size, value_size, u8(height))

fn size_with(key_size: u32, value_size: u32, height: u8) -> Size {
  fixed_size + Int(key_size) + Int(value_size) + upper_link_size * Int(height)
}

pub fn size_for(record: Record, height: Height) -> Size {
  size_with(u32(record.key.size), u32(record.value.size), u8(height))
}

// Returns the size that a node's first bytes state. Nothing has checked them yet.
pub fn stated_size(start: [u8]) -> Size {
  require start.size >= fixed_size
  claim result >= fixed_size

  size_with(start.load_le32(key_size_at), start.load_le32(value_size_at), start[height_at])
}

// The offset is part of the checksum, so a copy of a node's bytes elsewhere isn't a node.
fn checksum(at: Size, covered: [u8]) -> u32 { crc.crc32c(u32.wrap(at), covered) }

// A node's body is all of it but its upper links.
fn mask_of(at: Size, body: [u8]) -> u32 {
  require body.size >= fixed_size

  body.load_le32(checksum_at) ^ checksum(at, body[height_at..])
}

proof fn a_mask_comes_back(sum: u32, mask: u32) { claim (sum ^ mask) ^ sum == mask by bits }

pub fn encode(at: Size, record: Record, next: Size, upper_links: [u64]) -> List<u8> {
  require upper_links.size <= max_height
  claim result.size == size_for(record, upper_links.size) and stated_size(result) == result.size
  claim result[..link.size] == link.encode(at, next)

  // A node reads back as it was written.
  claim decode(:current, at, result) is some(node)
    and node.record() == record
    and node.next == next
    and node.has_spare_link()
    and node.height == upper_links.size

  claim if decode(:current, at, result) is some(node) {
    every level in 0..node.height { node.upper_link(level) == upper_links[level] }
  }

  var bytes = link.encode(at, next)
  bytes.put_le32(0)
  bytes.push(u8(upper_links.size))
  bytes.put_le32(u32(record.key.size))
  bytes.put_le32(u32(record.value.size))
  bytes.extend(record.key)
  bytes.extend(record.value)
  proof a_mask_comes_back(checksum(at, bytes[height_at..]), Format.current.checksum_mask)
  bytes.store_le32(checksum_at, checksum(at, bytes[height_at..]) ^ Format.current.checksum_mask)
  spec start = bytes
  for done, target in upper_links {
    invariant bytes.size == start.size + upper_link_size * done and bytes[..start.size] == start
    invariant every level in 0..done {
      bytes.load_le64(start.size + upper_link_size * level) == upper_links[level]
    }

    bytes.put_le64(target)
  }

  bytes
}

// Returns none for a node that's half-written, damaged or removed.
pub fn decode(version: Format, at: Size, take bytes: List<u8>) -> Node? {
  claim if result is some(node) { node.at == at }

  if bytes.size < fixed_size or bytes.size != stated_size(bytes) { return none }
  height = try Height.of(bytes[height_at])
  body = bytes[..bytes.size - upper_link_size * height]
  if mask_of(at, body) != version.checksum_mask { return none }

  next = try link.decode(version, at, bytes[..link.size])
  (key_size, value_size) = (bytes.load_le32(key_size_at), bytes.load_le32(value_size_at))
  Node { at, next, height, key_size, value_size, bytes }
}

// Whatever it leads to, one node's bottom link is no use to a node anywhere else.
pub proof fn a_link_belongs_to_its_node(at: Size, next: Size, elsewhere: Size, record: Record) {
  spec moved = encode(at, record, next, [])[..link.size]

  require elsewhere != at

  claim decode(:current, elsewhere, moved + encode(elsewhere, record, next, [])[link.size..])
    is none

  word.a_word_is_unreadable_elsewhere(at, elsewhere, moved[..word.size])
  word.a_word_is_unreadable_elsewhere(at + word.size, elsewhere + word.size, moved[word.size..])
}

pub fn Node.key(self) -> [u8] { @bytes[fixed_size..fixed_size + Int(@key_size)] }

pub fn Node.value(self) -> [u8] {
  start = fixed_size + Int(@key_size)
  @bytes[start..start + Int(@value_size)]
}

pub fn Node.record(self) -> Record { Record { key: @key(), value: @value() } }

// Levels count from 0, which is the one just above the bottom chain.
pub fn Node.upper_link(self, level: Int) -> u64 {
  require 0 <= level < @height

  @bytes.load_le64(@bytes.size - upper_link_size * (@height - level))
}

// Returns where that link is in the file.
pub fn Node.upper_link_at(self, level: Int) -> Int {
  require 0 <= level < @height

  @at + @bytes.size - upper_link_size * (@height - level)
}

// Returns where the checksum is in the file, which a removal changes.
pub fn Node.checksum_offset(self) -> Int { @at + checksum_at }

pub fn Node.is_head(self) -> Bool { @key_size == 0 and @height == max_height }

// Whether the bottom link's second copy could stand in while the first is being overwritten.
pub fn Node.has_spare_link(self) -> Bool {
  word.decode(@at + word.size, @bytes[word.size..link.size]) == @next
}

// The time of a removal is checked as if it lay where the checksum does, so that it isn't a link.
fn removal_word_offset(at: Size) -> Int { at + checksum_at }

// Returns what a removal writes over the node's first bytes, in a file whose last byte is at
// `time`.
pub fn Node.erasure(self, time: Size) -> List<u8> {
  claim result.size == erasure_size
  claim link.decode(:current, @at, result[..link.size]) is none
  claim word.decode(removal_word_offset(@at), result[..word.size]) == time

  var bytes = word.encode(removal_word_offset(@at), time)
  bytes.grow_to(link.size, 0)
  bytes.put_le32(
    checksum(@at, @bytes[height_at..fixed_size + Int(@key_size) + Int(@value_size)]) ^ removed_mask
  )
  proof word.a_word_is_unreadable_elsewhere(removal_word_offset(@at), @at, bytes[..word.size])
  proof word.zeros_are_unreadable(@at + word.size, bytes[word.size..link.size])
  bytes
}

// What a node's body says by itself: that its record was added or removed, and when.
pub data Remains { record: Record, is_removed: Bool, time: Size }

// Returns the body of the node that would be at this offset of a file. Nothing has checked it yet.
pub fn stated_body(contents: [u8], at: Size) -> [u8]? {
  claim if result is some(body) { body.size >= fixed_size }

  start = try contents.slice(at, at + fixed_size)
  (key_size, value_size) = (start.load_le32(key_size_at), start.load_le32(value_size_at))
  if start[height_at] > max_height or key_size == 0 { return none }
  contents.slice(at, at + size_with(key_size, value_size, 0))
}

// In the first format a removal only blanked the link, so any node without one may have been
// removed. A run of ones in a blank link can spell one copy of the last link, but not both.
fn may_have_been_blanked(at: Size, bytes: [u8]) -> Bool {
  require bytes.size == link.size

  link.decode(:first, at, bytes) is none
    or (bytes.all(byte => byte == 0 or byte == 0xff) and bytes[..word.size] != bytes[word.size..])
}

// Reads a body in either format. Returns none if its record is half-written or damaged.
pub fn remains(at: Size, body: [u8]) -> Remains? {
  require body.size >= fixed_size

  (key_size, value_size) = (body.load_le32(key_size_at), body.load_le32(value_size_at))
  if body.size != size_with(key_size, value_size, 0) { return none }
  mask = mask_of(at, body)
  (is_removed, time) = if mask == Format.current.checksum_mask {
    (false, at)
  } else if mask == removed_mask {
    (true, word.decode(removal_word_offset(at), body[..word.size]) else at)
  } else if mask == Format.first.checksum_mask {
    (may_have_been_blanked(at, body[..link.size]), at)
  } else {
    return none
  }

  value_at = fixed_size + Int(key_size)
  Remains {
    record: Record { key: body[fixed_size..value_at], value: body[value_at..] },
    is_removed,
    time,
  }
}

// The parts of a node that never change, by which the claims follow it from one change to the next.
pub spec data Entry { at: Size, height: Height, record: Record }

pub spec fn Node.entry(self) -> Entry { Entry { at: @at, height: @height, record: @record() } }

pub spec fn Entry.upper_link_at(self, level: Int) -> Int {
  @at + fixed_size + @record.key.size + @record.value.size + upper_link_size * level
}

pub spec fn Entry.end(self) -> Int { @upper_link_at(@height) }

pub proof fn only_the_links_differ(entry: Entry, was: [u8], now: [u8], next: Size) {
  spec fixed_end = entry.upper_link_at(0) - entry.at

  require was.size == entry.end() - entry.at, now.size == was.size
  require decode(:current, entry.at, was) is some(found) and found.entry() == entry
  require now[link.size..fixed_end] == was[link.size..fixed_end]
  require link.decode(:current, entry.at, now[..link.size]) == next

  claim decode(:current, entry.at, now) is some(found)
    and found.entry() == entry
    and found.next == next
}

// Whether the body is the node's from `start` on, whatever has become of the bytes before that.
pub spec fn Node.matches(self, body: [u8], start: Int) -> Bool {
  body.size == @entry().upper_link_at(0) - @at and body[start..] == @bytes[start..body.size]
}

// In the first format, only its link tells a node from a removed one.
pub proof fn a_logged_node_has_remains(version: Format, at: Size, bytes: [u8], body: [u8]) {
  require body.size >= fixed_size
  require version is :current or body[..word.size] == body[word.size..link.size]
  claim if decode(version, at, bytes) is some(found)
      and found.matches(body, if version is :current { link.size } else { 0 }) {
    remains(at, body) == Remains { record: found.record(), is_removed: false, time: at }
  }
}

// Whatever its link becomes, a removed node never reads as logged.
pub proof fn an_erased_node_reads_as_removed(at: Size, bytes: [u8], time: Size, body: [u8]) {
  require body.size >= fixed_size
  claim if decode(:current, at, bytes) is some(found)
      and found.matches(body, erasure_size)
      and body[link.size..erasure_size] == found.erasure(time)[link.size..] {
    remains(at, body) is some(left)
      and left.is_removed
      and left.record == found.record()
      and (if body[..erasure_size] == found.erasure(time) { left.time == time })
  }

  if decode(:current, at, bytes) is some(found)
      and found.matches(body, erasure_size)
      and body[link.size..erasure_size] == found.erasure(time)[link.size..] {
    spec sum = checksum(at, body[height_at..])
    prove found.erasure(time).load_le32(checksum_at) == sum ^ removed_mask
    prove mask_of(at, body) == removed_mask
    if body[..erasure_size] == found.erasure(time) {
      prove body[..word.size] == found.erasure(time)[..word.size]
    }
  }
}
