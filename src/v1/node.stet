// How one node of the tree is written in an image, and read back in place.
//
//   1 byte   bits 0-1: the width of each number below, less one. Bits 2-3: the Kind. Bit 4: whether
//            a pattern ends here
//   1 byte   the size of the label
//   1 byte   the number of keys
//   label    the tokens that every pattern through this node has next: literal bytes and blanks
//   keys     the token after the label that leads to each child, in rising order
//   numbers  for each key, how many bytes before this node its child starts
//            the node's slot, if it's a searching one
//            if a pattern ends here, a count and then the ids of that many drivers
//
// Numbers are little-endian. Links only point backward, so even a damaged image has no cycles.

must not panic

import ../image { Damaged }

pub const max_label_size = 255

// A number is read with one 4-byte load, so this many bytes have to follow the last node.
pub const padding_size = 3

const ends_pattern_bit: u8 = 1 << 4

pub type Kind =
  | fixed      // The label has to start right where its parent left off.
  | searching  // It follows a stretch, so the label may start at any later position.
  | trailing   // It follows a stretch that ends all its patterns, so it has only drivers.

// A node that's yet to be written. Its children are, so equal drafts stand for equal tails.
pub data Draft {
  kind: Kind,
  label: List<u8>,
  keys: List<u8>,
  children: List<u32>,
  drivers: List<u32>,
}

type Width = Int where 1 <= it <= 4

pub type Node {
  pub readonly kind: Kind,
  pub readonly label: [u8],
  pub readonly keys: [u8],
  pub readonly ends_pattern: Bool,
  pub readonly offset: u32,
  width: Width,
  numbers: [u8],
} where label.size <= max_label_size and keys.size <= 255

// Returns the bytes of a node that will start at this offset. A searching node gets the slot.
pub fn Draft.encode(self, offset: u32, slot: u32) -> List<u8> {
  require @label.size <= max_label_size, @keys.size <= 255, @drivers.size < 1 << 32
  require @children.all(child => child < offset)

  var numbers = @children.map(child => offset - child)
  if @kind is :searching { numbers.push(slot) }
  if not @drivers.is_empty() { numbers += [u32(@drivers.size)] + @drivers }

  width = width_for(numbers.max() else 0)
  var flags = u8(width - 1) | u8(Int(@kind) << 2)
  if not @drivers.is_empty() { flags |= ends_pattern_bit }

  var bytes = concat([[flags, u8(@label.size), u8(@keys.size)], @label, @keys])
  for number in numbers { bytes.extend(number.le_bytes()[..width]) }
  bytes
}

table width_for(number: u32) -> Width {
  0..=0xff             => 1
  0x100..=0xffff       => 2
  0x1_0000..=0xff_ffff => 3
  else                 => 4
}

pub inline fn Node.at(image: [u8], offset: u32) -> Node fails Damaged {
  label_start = Int(offset) + 3
  [flags, label_size, key_count] = image.slice(offset, label_start) else fail Damaged {}
  keys_start = label_start + label_size
  numbers_start = keys_start + key_count
  if numbers_start > image.size { fail Damaged {} }

  Node {
    kind: match (flags >> 2) & 3 {
      0 => :fixed
      1 => :searching
      2 => :trailing
      else => fail Damaged {}
    },
    label: image[label_start..keys_start],
    keys: image[keys_start..numbers_start],
    ends_pattern: flags & ends_pattern_bit != 0,
    offset,
    width: Int(flags & 3) + 1,
    numbers: image[numbers_start..],
  }
}

// Returns the offset of the child for the key at this index.
pub inline fn Node.child(self, index: Size) -> u32 fails Damaged {
  claim if succeeds { result < @offset }

  distance = @number(index)
  if distance == 0 or distance > @offset { fail Damaged {} }
  @offset - distance
}

// Returns where a lookup keeps the state of this searching node.
pub inline fn Node.slot(self) -> u32 fails Damaged { @number(@keys.size) }

// Calls visit with the id of each driver that has a pattern which ends at this node.
pub inline fn Node.each_driver(self, visit: fn(u32) fails Damaged) fails Damaged {
  if not @ends_pattern { return }
  count_index = @keys.size + Int(@kind is :searching)
  for index in 1..=Int(@number(count_index)) { visit(@number(count_index + index)) }
}

inline fn Node.number(self, index: Size) -> u32 fails Damaged {
  word = @numbers.le32(index * @width) else fail Damaged {}
  word & (u32(0xffff_ffff) >> (32 - 8 * @width))
}
