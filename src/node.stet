// A plain node, which is a label and the ways on from its end.
//
// It comes after its mark (tree.stet), and has
//   4 bytes  the number of slots
//   1 byte   each for the hash's seed, the sizes of a key and of a link, less one, and the number of sides
//   a label  what all its patterns have next (label.stet)
//   sides    links that are followed whatever comes next: to patterns that end here, or that go on
//            with a wildcard or a set
//   pilots   of the perfect hash (hashing.stet), if there are any slots
//   slots    a key and a link in each. The key is the literal bytes that lead to that child

must not panic

import ./errors { Damaged }
import ./hashing { Shape }
import ./haystack { Haystack, byte_of }
import ./label { Label, padding_size }

pub const max_key_size = 8

pub type Width = Int where 1 <= it <= 8

// Bit 0 is clear in a link to a leaf, and a driver's id and the leaf's offset follow it. In a link
// to a node, bit 1 says whether it's a searching one, and the node's offset follows.
pub data Link { bits: u64 }

pub type DriverBits = Int where 0 <= it <= 30

// An image has fewer than 2^30 drivers, since each takes at least four of its bytes.
pub fn driver_bits_for(driver_count: u32) -> DriverBits {
  require driver_count < 1 << 30

  driver_count.bit_width()
}

pub fn Link.to_leaf(offset: u32, driver: u32, driver_bits: DriverBits) -> Link {
  Link { bits: (u64(offset) << driver_bits | driver) << 1 }
}

pub fn Link.to_node(offset: u32, is_searching: Bool) -> Link {
  Link { bits: u64(offset) << 2 | if is_searching { 3 } else { 1 } }
}

pub inline fn Link.is_leaf(self) -> Bool { @bits & 1 == 0 }
pub inline fn Link.is_searching(self) -> Bool { @bits & 3 == 3 }
pub inline fn Link.node(self) -> u32 { u32.wrap(@bits >> 2) }

pub inline fn Link.leaf(self, driver_bits: DriverBits) -> u32 {
  u32.wrap(@bits >> 1 >> driver_bits)
}

pub inline fn Link.driver(self, driver_bits: DriverBits) -> u32 {
  u32.wrap(@bits >> 1) & ((u32(1) << driver_bits) - 1)
}

pub type Node {
  pub readonly label: Label,
  pub readonly shape: Shape,
  pub readonly key_size: Width,
  link_size: Width,
  pub readonly side_count: u8,
}

pub inline fn Node.at(image: [u8], offset: Size) -> Node fails Damaged {
  if offset + 8 + padding_size > image.size { fail Damaged {} }
  Node {
    label: Label.at(image, offset + 8),
    shape: Shape { slot_count: image.load_le32(offset), seed: image[offset + 4] },
    key_size: image[offset + 5] % 8 + 1,
    link_size: image[offset + 6] % 8 + 1,
    side_count: image[offset + 7],
  }
}

// A claim here would stop an importer's release, since `side_at` calls this (test/callers.sh).
pub inline fn Node.side(self, image: [u8], index: u8) -> Link fails Damaged {
  word = image.le64(@label.end() + Int(index) * @link_size) else fail Damaged {}
  Link { bits: low_bytes(word, @link_size) }
}

// Returns the child whose key is at this position.
pub inline fn Node.child<margin>(
  self,
  image: [u8],
  haystack: Haystack<margin>,
  position: Size,
) -> Link? fails Damaged {
  require position <= haystack.size
  claim if succeeds and result is not none { position + @key_size <= haystack.size }
  claim if @has_whole_table(image) { succeeds }
  claim if succeeds { result == @child_after(image, haystack.text(), position) }

  if position + @key_size > haystack.size { return none }
  word = haystack.word(position)
  proof is_key_at(word, haystack.text(), position, @key_size)
  @child_for(image, low_bytes(word, @key_size))
}

pub inline fn Node.child_for(self, image: [u8], key: u64) -> Link? fails Damaged {
  claim if @has_whole_table(image) { succeeds }

  if @shape.slot_count == 0 { return none }
  slot = @slot_offset(@slot_for(image, key))
  if slot + padding_size > image.size { fail Damaged {} }
  if low_bytes(image.load_le64(slot), @key_size) != key { return none }
  Link { bits: low_bytes(image.load_le64(slot + @key_size), @link_size) }
}

// Returns the only slot that could have a key.
pub inline fn Node.slot_for(self, image: [u8], key: u64) -> u32 fails Damaged {
  claim if @shape.slot_count > 0 and @has_whole_table(image) {
    succeeds and result < @shape.slot_count
  }

  hash = @shape.hash(key)
  pilot = image.get(@pilots_offset() + hash.bucket) else fail Damaged {}
  @shape.slot(hash.rest, pilot)
}

// Returns the key in a slot, or 0 if that's outside the image.
pub fn Node.key_in(self, image: [u8], slot: u32) -> u64 {
  low_bytes(image.le64(@slot_offset(slot)) else 0, @key_size)
}

inline fn Node.pilots_offset(self) -> Int { @label.end() + Int(@side_count) * @link_size }

pub inline fn Node.slot_offset(self, slot: u32) -> Int {
  @pilots_offset() + @shape.bucket_count() + Int(slot) * (@key_size + @link_size)
}

// Whether the sides and the slots are all far enough from the end of the image to be read.
pub fn Node.has_whole_table(self, image: [u8]) -> Bool {
  @slot_offset(@shape.slot_count) + padding_size <= image.size
}

// The side with this index, and the child for a key or for the key at a position.
pub spec fn Node.side_at(self, image: [u8], index: Int) -> Link {
  opaque

  if 0 <= index < @side_count {
    @side(image, u8(index)) catch _ { Link { bits: 0 } }
  } else {
    Link { bits: 0 }
  }
}

pub spec fn Node.child_at(self, image: [u8], key: u64) -> Link? {
  opaque

  @child_for(image, key) catch _ { none }
}

pub spec fn Node.slot_at(self, image: [u8], key: u64) -> u32? {
  @slot_for(image, key) catch _ { none }
}

pub spec fn Node.is_in_its_slot(self, image: [u8], key: u64) -> Bool {
  @slot_at(image, key) is some(slot) and slot < @shape.slot_count and @key_in(image, slot) == key
}

pub proof fn child_is_in_its_slot(node: Node, image: [u8], key: u64) {
  require image.size <= Size.max_items()  // An importer's proof doesn't infer this.
  claim if node.child_at(image, key) is not none { node.is_in_its_slot(image, key) }
}

pub spec fn Node.child_after(self, image: [u8], text: [u8], position: Int) -> Link? {
  if position < 0 or position + @key_size > text.size { return none }
  @child_at(image, key_at(text, position, @key_size))
}

pub spec fn key_at(text: [u8], position: Int, size: Width) -> u64 {
  opaque

  claim if 0 <= position and position + size <= text.size {
    every k in 0..8 {
      byte_of(result, k) == if k < size { text[position + k] } else { 0 }
    }
  }

  if position < 0 or position + size > text.size { return 0 }
  text[position..position + size].load_le64_padded()
}

pub proof fn is_key_at(word: u64, text: [u8], position: Int, size: Width) {
  require 0 <= position, position + size <= text.size
  require every k in 0..size { byte_of(word, k) == text[position + k] }
  claim low_bytes(word, size) == key_at(text, position, size)

  prove every k in 0..8 {
    byte_of(low_bytes(word, size), k) == if k < size { byte_of(word, k) } else { 0 }
  }
}

pub inline fn low_bytes(word: u64, count: Width) -> u64 {
  word & (u64.max_value() >> (64 - 8 * count))
}
