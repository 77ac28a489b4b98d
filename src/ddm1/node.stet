// Reads one node of a DDM1 image in place. That's the oldest format, which the package still opens
// but no longer writes. The tests keep a packer for it, in tests/ddm1/.
//
//   1 byte   bits 0-1: the width of each number below, less one. Bits 2-3: the Kind. Bit 4: whether
//            a pattern ends here
//   1 byte   the size of the label
//   1 byte   the number of keys
//   label    the tokens that every pattern through this node has next: literal bytes and blanks
//   keys     the token after the label that leads to each child, in rising order
//   numbers  for each key, how many bytes before this node its child starts
//            the node's slot, if it's a searching one
//            if a pattern ends here, a count and then the ids of that many drivers
//
// Numbers are little-endian. Links only point backward, so even a damaged image has no cycles.

must not panic

import ../errors { Damaged }

pub const max_label_size = 255

// A number is read with one 4-byte load, so this many bytes have to follow the last node.
pub const padding_size = 3

pub const ends_pattern_bit: u8 = 1 << 4

pub type Kind =
  | fixed      // The label has to start right where its parent left off.
  | searching  // It follows a stretch, so the label may start at any later position.
  | trailing   // It follows a stretch that ends all its patterns, so it has only drivers.

pub type Width = Int where 1 <= it <= 4

pub type Node {
  pub readonly kind: Kind,
  pub readonly label: [u8],
  pub readonly keys: [u8],
  pub readonly ends_pattern: Bool,
  pub readonly offset: u32,
  width: Width,
  numbers: [u8],
} where label.size <= max_label_size and keys.size <= 255

pub inline fn Node.at(image: [u8], offset: u32) -> Node fails Damaged {
  label_start = Int(offset) + 3
  [flags, label_size, key_count] = image.slice(offset, label_start) else fail Damaged {}
  keys_start = label_start + label_size
  numbers_start = keys_start + key_count
  if numbers_start > image.size { fail Damaged {} }

  Node {
    kind: match (flags >> 2) & 3 {
      0 => :fixed
      1 => :searching
      2 => :trailing
      else => fail Damaged {}
    },
    label: image[label_start..keys_start],
    keys: image[keys_start..numbers_start],
    ends_pattern: flags & ends_pattern_bit != 0,
    offset,
    width: Int(flags & 3) + 1,
    numbers: image[numbers_start..],
  }
}

// Returns the offset of the child for the key at this index.
pub inline fn Node.child(self, index: Size) -> u32 fails Damaged {
  claim if succeeds { result < @offset }

  distance = @number(index)
  if distance == 0 or distance > @offset { fail Damaged {} }
  @offset - distance
}

// Returns where a lookup keeps the state of this searching node.
pub inline fn Node.slot(self) -> u32 fails Damaged { @number(@keys.size) }

// Calls visit with the id of each driver that has a pattern which ends at this node.
pub inline fn Node.each_driver(self, visit: fn(u32) fails Damaged) fails Damaged {
  if not @ends_pattern { return }
  count_index = @keys.size + Int(@kind is :searching)
  for index in 1..=Int(@number(count_index)) { visit(@number(count_index + index)) }
}

inline fn Node.number(self, index: Size) -> u32 fails Damaged {
  word = @numbers.le32(index * @width) else fail Damaged {}
  word & (u32(0xffff_ffff) >> (32 - 8 * @width))
}
