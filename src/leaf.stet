// The part of a pattern that follows its last branch in the tree.
//
// A leaf has
//   1 byte    its Ending, plus 4 if its counts are wide
//   2 counts  of one byte each, or four if they're wide: the literal characters of the whole pattern,
//             and the drivers that have it besides the one in the link that leads here
//   a label   the tokens up to the first stretch
//   drivers   the ids of those others, in 32 bits each
//   4 bytes   the offset of its tail, if it has one
//
// A tail is everything from that stretch on. It has
//   4 bytes   its slot, where a lookup remembers what it found
//   a label   the tokens after the last stretch
//   a chain   the segments between the stretches, from the last to the first
//
// Neither says which driver it belongs to, so one copy serves all the patterns that end alike.

must not panic

import ./chain { Chain }
import ./haystack { Haystack }
import ./image { Damaged }
import ./label { Label, padding_size }

// After the label comes nothing, or only a stretch, or a tail.
pub const exact_ending: u8 = 0
pub const open_ending: u8 = 1
pub const tail_ending: u8 = 2
pub const wide_counts: u8 = 4

pub type Leaf {
  pub readonly ending: u8,
  pub readonly literals: u32,
  other_count: u32,
  pub readonly label: Label,
}

pub inline fn Leaf.at(image: [u8], offset: Size) -> Leaf fails Damaged {
  if offset + 3 + padding_size > image.size { fail Damaged {} }
  if image[offset] < wide_counts {
    return Leaf {
      ending: image[offset],
      literals: image[offset + 1],
      other_count: image[offset + 2],
      label: Label.at(image, offset + 3),
    }
  }

  Leaf {
    ending: image[offset] - wide_counts,
    literals: image.load_le32(offset + 1),
    other_count: image.load_le32(offset + 5),
    label: Label.at(image, offset + 9),
  }
}

pub inline fn Leaf.each_other_driver(self, image: [u8], visit: fn(u32) fails Damaged)
    fails Damaged {
  for index in 0..Int(@other_count) {
    visit(image.le32(@label.end() + 4 * index) else fail Damaged {})
  }
}

// Returns the offset of the tail among the leaves.
pub inline fn Leaf.tail(self, image: [u8]) -> u32 fails Damaged {
  image.le32(@label.end() + 4 * Int(@other_count)) else fail Damaged {}
}

pub inline fn tail_slot(image: [u8], offset: Size) -> u32 fails Damaged {
  image.le32(offset) else fail Damaged {}
}

// Returns the last position from which a tail matches the rest of the identity. It starts with a
// stretch, so it also matches from every earlier one, and a lookup only has to ask this once.
pub inline fn latest_start<margin>(image: [u8], offset: Size, haystack: Haystack<margin>) -> Size?
    fails Damaged {
  if offset + 4 + padding_size > image.size { fail Damaged {} }
  suffix = Label.at(image, offset + 4)
  limit = if suffix.size == 0 { haystack.size } else { try suffix.suffix_start(haystack.text()) }
  Chain.at(image, suffix.end()).last_start(haystack, limit)
}
