// The part of a pattern that follows its last branch in the tree.
//
// A leaf has
//   1 byte    its Ending, plus 4 if its counts are wide, plus 8 if its label is borrowed, plus 16
//             if its pattern has sets
//   2 counts  of one byte each, or four if they're wide: the literal characters of the whole pattern,
//             and the drivers that have it besides the one in the link that leads here
//   a count   of the same width, for the sets of the whole pattern, if it has any
//   a label   the tokens up to the first stretch. If an earlier leaf has the same text, this is
//             borrowed instead, as the offset of that one's label in 4 bytes
//   drivers   the ids of those others, in 32 bits each
//   4 bytes   the offset of its tail, if it has one
//
// A tail is everything from that stretch on. It has
//   4 bytes   its slot, where a lookup remembers what it found
//   a label   the tokens after the last stretch
//   a chain   the segments between the stretches, from the last to the first
//
// Neither says which driver it belongs to, so one copy serves all the patterns that end alike.

must not panic

import ./chain { Chain, after_chain, fit_backward, is_whole_chain }
import ./errors { Damaged }
import ./glob { label_end }
import ./haystack { Haystack }
import ./label { Label, after_label, is_whole_label, padding_size, tokens_at }
import ./ranking { Hit }

// After the label comes nothing, or only a stretch, or a tail.
pub const exact_ending: u8 = 0
pub const open_ending: u8 = 1
pub const tail_ending: u8 = 2
pub const wide_counts: u8 = 4
pub const borrowed_label: u8 = 8
pub const with_sets: u8 = 16

pub type Leaf {
  pub readonly ending: u8,
  pub readonly literals: u32,
  pub readonly sets: u32,
  pub readonly other_count: u32,
  pub readonly label: Label,
  others: Size,  // The offset of the other drivers.
}

// Takes the offset of the leaves, and that of this one among them.
pub inline fn Leaf.at(image: [u8], leaves: u32, offset: u32) -> Leaf fails Damaged {
  at = Int(leaves) + offset
  if at + 3 + padding_size > image.size { fail Damaged {} }
  flags = image[at]
  if flags < wide_counts {
    label = Label.at(image, at + 3)
    return Leaf {
      ending: flags,
      literals: image[at + 1],
      sets: 0,
      other_count: image[at + 2],
      label,
      others: label.end(),
    }
  }

  (literals, other_count, third_count) = if flags & wide_counts == 0 {
    (u32(image[at + 1]), u32(image[at + 2]), u32(image[at + 3]))
  } else {
    (image.load_le32(at + 1), image.load_le32(at + 5), image.load_le32(at + 9))
  }

  sets = if flags & with_sets == 0 { 0 } else { third_count }
  after_counts = at + counts_end(flags)
  is_borrowed = flags & borrowed_label != 0
  label = Label.at(
    image,
    if is_borrowed { Int(leaves) + image.load_le32(after_counts) } else { after_counts },
  )
  others = if is_borrowed { after_counts + 4 } else { label.end() }
  Leaf { ending: flags % wide_counts, literals, sets, other_count, label, others }
}

// Returns how far into a leaf its label is.
pub inline fn counts_end(flags: u8) -> Size {
  width = if flags & wide_counts == 0 { 1 } else { 4 }
  1 + if flags & with_sets == 0 { 2 * width } else { 3 * width }
}

pub inline fn Leaf.hit_for(self, driver: u32) -> Hit { Hit.new(driver, @literals, @sets) }

pub inline fn Leaf.other_driver(self, image: [u8], index: u32) -> u32 fails Damaged {
  image.le32(@others + 4 * Int(index)) else fail Damaged {}
}

// Returns the offset of the tail among the leaves.
pub inline fn Leaf.tail(self, image: [u8]) -> u32 fails Damaged {
  image.le32(@others + 4 * Int(@other_count)) else fail Damaged {}
}

pub inline fn tail_slot(image: [u8], offset: Size) -> u32 fails Damaged {
  image.le32(offset) else fail Damaged {}
}

// Whether the tail at an offset matches the rest of the text from this position.
pub spec fn tail_fits(image: [u8], offset: Int, text: [u8], from: Int) -> Bool {
  opaque

  chain = after_label(image, offset + 4)
  any start in 0..text.size + 1 {
    label_end(tokens_at(image, offset + 4), text, start) == text.size
      and fit_backward(image, chain + 4, after_chain(image, chain), text, from, start)
  }
}

pub spec fn is_whole_tail(image: [u8], offset: Int) -> Bool {
  is_whole_label(image, offset + 4) and is_whole_chain(image, after_label(image, offset + 4))
}

// Returns the last position from which a tail matches the rest of the identity. It starts with a
// stretch, so it also matches from every earlier one, and a lookup only has to ask this once.
pub inline fn latest_start<margin>(image: [u8], offset: Size, haystack: Haystack<margin>) -> Size?
    fails Damaged {
  claim terminates
  claim if is_whole_tail(image, offset) { succeeds }
  claim if succeeds and result is some(start) { start <= haystack.size }
  claim if succeeds {
    every from in 0..haystack.size + 1 {
      tail_fits(image, offset, haystack.text(), from) == (result is some(start) and from <= start)
    }
  }

  if offset + 4 + padding_size > image.size { fail Damaged {} }
  suffix = Label.at(image, offset + 4)
  limit = if suffix.size == 0 { haystack.size } else { try suffix.suffix_start(haystack.text()) }

  Chain.at(image, suffix.end()).last_start(haystack, limit)
}
