// The root of the tree. Every lookup waits for it, so it's indexed by a byte and not by a hash.
//
//   4 bytes   the node for the patterns that are empty or start with a wildcard or a set
//   1 byte    each for the lowest byte that any other pattern starts with, and how far above it the
//             highest is
//   children  the node for the patterns that start with each byte from that one on, in 4 bytes each
//
// An offset of 0 means that there's no such node. A child's own text includes its first byte.

must not panic

import ./errors { Damaged }

pub fn put_root(edit out: List<u8>, wild: u32?, children: [(u8, u32)]) {
  var offsets = [u32(0); 256]
  for (byte, offset) in children { offsets[byte] = offset }
  lowest = children.map(child => child.0).min() else 0
  highest = max(lowest, children.map(child => child.0).max() else 0)

  out.put_le32(wild else 0)
  out.extend([lowest, highest - lowest])
  for offset in offsets[lowest..=highest] { out.put_le32(offset) }
}

pub data Starts { wild: u32?, literal: u32? }

// Returns the nodes that an identity with this first byte leads to.
pub inline fn starts_for(image: [u8], root: u32, byte: u8) -> Starts fails Damaged {
  if Int(root) + 6 > image.size { fail Damaged {} }
  index = byte -% image[Int(root) + 4]
  literal = if index <= image[Int(root) + 5] {
    image.le32(Int(root) + 6 + 4 * Int(index)) else fail Damaged {}
  } else {
    0
  }

  Starts { wild: unless_zero(image.load_le32(root)), literal: unless_zero(literal) }
}

inline fn unless_zero(offset: u32) -> u32? {
  if offset == 0 { none } else { offset }
}
