// The part of a pattern that follows its last branch in the tree.
//
// A leaf has
//   a number  the literal characters of the whole pattern
//   a number  0 if the pattern ends with the label, 1 if only a stretch follows, or else 2 more than
//             the offset of its tail
//   a number  how many drivers have this pattern, besides the one in the link that leads here
//   a label   the tokens up to the first stretch
//   drivers   the ids of those others, in 32 bits each
//
// A tail is everything from that stretch on. It has
//   a number  its slot, where a lookup remembers what it found
//   a number  twice the count of its segments, plus one if the last has to end with the identity
//   segments  from the last to the first
//
// Neither says which driver it belongs to, so one copy serves all the patterns that end alike.

must not panic

import ./haystack { Haystack }
import ./image { Damaged }
import ./label { Label, Segment, number_at }

pub const no_tail = 0
pub const open_tail = 1
pub const first_tail = 2

pub type Ending = exact | open | tail(u32)

pub type Leaf {
  pub readonly literals: u32,
  pub readonly label: Label,
  tail_number: u32,
  other_count: u32,
}

pub inline fn Leaf.at(leaves: [u8], offset: Size) -> Leaf fails Damaged {
  (literals, tail_offset) = number_at(leaves, offset)
  (tail_number, count_offset) = number_at(leaves, tail_offset)
  (other_count, label_offset) = number_at(leaves, count_offset)
  Leaf { literals, label: Label.at(leaves, label_offset), tail_number, other_count }
}

pub inline fn Leaf.ending(self) -> Ending {
  match @tail_number {
    leaf.no_tail => :exact
    leaf.open_tail => :open
    else => :tail(@tail_number - first_tail)
  }
}

pub inline fn Leaf.each_other_driver(self, leaves: [u8], visit: fn(u32) fails Damaged)
    fails Damaged {
  for index in 0..Int(@other_count) {
    visit(leaves.le32(@label.end() + 4 * index) else fail Damaged {})
  }
}

pub type Tail { pub readonly slot: u32, rest: Size }

pub inline fn Tail.at(leaves: [u8], offset: Size) -> Tail fails Damaged {
  (slot, rest) = number_at(leaves, offset)
  Tail { slot, rest }
}

// Returns the last position from which the tail matches the rest of the identity. It starts with a
// stretch, so it also matches from every earlier one, and a lookup only has to ask this once.
pub inline fn Tail.latest_start<margin>(self, leaves: [u8], haystack: Haystack<margin>) -> Size?
    fails Damaged {
  (shape, first) = number_at(leaves, @rest)
  var offset = first, limit = haystack.size, is_anchored = shape % 2 == 1
  for _ in 0..shape / 2 {
    segment = Segment.at(leaves, offset)
    span = try segment.last_match(haystack, limit)
    if is_anchored and span.end != limit { return none }
    (offset, limit, is_anchored) = (segment.label.end(), span.start, false)
  }

  limit
}
