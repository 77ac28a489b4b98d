// Writes leaves and their tails (leaf.stet), each distinct one once.

import ./image { TooLarge }
import ./label { put_label, put_number, put_segment, starts_character }
import ./leaf { first_tail, no_tail, open_tail }
import ./pattern { blank, stretch }

pub type LeafPool {
  pub readonly bytes: List<u8> = [],
  pub readonly slot_count: u32 = 0,
  leaves: Map<List<u8>, u32> = Map(),
  tails: Map<List<u8>, u32> = Map(),
}

pub fn LeafPool.new() -> LeafPool { LeafPool {} }

// Returns the offset of the leaf for a pattern's tokens from `start` on.
pub fn LeafPool.add(edit self, tokens: [u8], start: Size, other_drivers: [u32]) -> u32
    fails TooLarge {
  if tokens.size >= 1 << 32 { fail TooLarge {} }
  (label, tail) = tokens[start..].cut(stretch)
  tail_number = if tail is some(segments) { @tail_number(segments) } else { no_tail }

  offset = @next_offset()
  literals = tokens.count(token => (token != stretch) & (token != blank) & starts_character(token))
  put_number(edit @bytes, u32(literals))
  put_number(edit @bytes, tail_number)
  put_number(edit @bytes, u32(other_drivers.size))
  put_label(edit @bytes, label)
  for driver in other_drivers { @bytes.put_le32(driver) }

  first = @leaves.get_or_insert(@bytes[offset..], offset)
  if first != offset { @bytes.truncate(offset) }
  first
}

// Takes what follows the tail's first stretch.
fn LeafPool.tail_number(edit self, tokens: [u8]) -> u32 fails TooLarge {
  if tokens.is_empty() { return open_tail }
  if @tails.get(tokens) is some(known) { return known }

  number = @next_offset().checked_add(first_tail) else fail TooLarge {}
  segments = tokens.split(stretch).filter(segment => not segment.is_empty())
  shape = 2 * segments.size + Int(tokens.last() != stretch)
  put_number(edit @bytes, @new_slot())
  put_number(edit @bytes, u32.of(shape) else fail TooLarge {})
  for segment in reverse segments { put_segment(edit @bytes, segment) }
  @tails[tokens] = number
  number
}

// Tails and searching nodes draw their slots from one count.
pub fn LeafPool.new_slot(edit self) -> u32 {
  @slot_count += 1
  @slot_count - 1
}

fn LeafPool.next_offset(self) -> u32 fails TooLarge { u32.of(@bytes.size) else fail TooLarge {} }
