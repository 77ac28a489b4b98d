// Writes a plain node (node.stet).

import ./arranger { Arranger }
import ./errors { TooLarge }
import ./label { put_label }
import ./node { Link, Width }

// A node that's yet to be written. Each key has the child with the same index.
pub data Draft { label: [u8], key_size: Width, keys: [u64], children: [Link], sides: [Link] }

pub fn Draft.write(self, edit arranger: Arranger, edit out: List<u8>) fails TooLarge {
  require @keys.size == @children.size, @sides.size <= 255

  var all_bits = u64(1)
  for link in @children { all_bits |= link.bits }
  for link in @sides { all_bits |= link.bits }
  link_size = all_bits.bit_width().ceil_div(8)
  shape = arranger.arrange(@keys) else fail TooLarge {}

  out.put_le32(shape.slot_count)
  out.extend([shape.seed, u8(@key_size - 1), u8(link_size - 1), u8(@sides.size)])
  put_label(edit out, @label)
  for link in @sides { put_bytes(edit out, link.bits, link_size) }
  if @keys.is_empty() { return }

  // A spare slot repeats the first key, which never hashes to it.
  out.extend(arranger.pilots)
  for slot in arranger.slots {
    put_bytes(edit out, @keys[slot else 0], @key_size)
    put_bytes(edit out, @children[slot else 0].bits, link_size)
  }
}

inline fn put_bytes(edit out: List<u8>, number: u64, size: Width) {
  out.put_le64(number)
  out.truncate(out.size - 8 + size)
}
