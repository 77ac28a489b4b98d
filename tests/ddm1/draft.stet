// Writes one DDM1 node (src/ddm1/node.stet).

import /src/ddm1/node { Kind, Width, ends_pattern_bit, max_label_size }

// A node that's yet to be written. Its children are, so equal drafts stand for equal tails.
pub data Draft {
  kind: Kind,
  label: List<u8>,
  keys: List<u8>,
  children: List<u32>,
  drivers: List<u32>,
}

// Returns the bytes of a node that will start at this offset. A searching node gets the slot.
pub fn Draft.encode(self, offset: u32, slot: u32) -> List<u8> {
  require @label.size <= max_label_size, @keys.size <= 255, @drivers.size < 1 << 32
  require @children.all(child => child < offset)

  var numbers = @children.map(child => offset - child)
  if @kind is :searching { numbers.push(slot) }
  if not @drivers.is_empty() { numbers += [u32(@drivers.size)] + @drivers }

  width = width_for(numbers.max() else 0)
  var flags = u8(width - 1) | u8(Int(@kind) << 2)
  if not @drivers.is_empty() { flags |= ends_pattern_bit }

  var bytes = concat([[flags, u8(@label.size), u8(@keys.size)], @label, @keys])
  for number in numbers { bytes.extend(number.le_bytes()[..width]) }
  bytes
}

table width_for(number: u32) -> Width {
  0..=0xff             => 1
  0x100..=0xffff       => 2
  0x1_0000..=0xff_ffff => 3
  else                 => 4
}
