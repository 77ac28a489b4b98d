// Writes leaves and their tails (leaf.stet), each distinct one once.

import ./chain { put_chain }
import ./hashing { hash_bytes }
import ./image { TooLarge }
import ./label { put_label, starts_character }
import ./leaf { exact_ending, open_ending, tail_ending, wide_counts }
import ./pattern { blank, stretch }

pub type LeafPool {
  pub readonly bytes: List<u8> = [],
  pub readonly slot_count: u32 = 0,
  leaves: Map<u32, u32> = Map(),  // Each one's offset, under the first free key from its hash on.
  tails: Map<List<u8>, u32> = Map(),
}

pub fn LeafPool.new() -> LeafPool { LeafPool {} }

// Returns the offset of the leaf for a pattern's tokens from `start` on.
pub fn LeafPool.add(edit self, tokens: [u8], start: Size, other_drivers: [u32]) -> u32
    fails TooLarge {
  require start <= tokens.size

  (label, rest) = tokens[start..].cut(stretch)
  tail = if rest is some(text) and not text.is_empty() { @add_tail(text) } else { none }
  ending = if tail is not none {
    tail_ending
  } else if rest is none {
    exact_ending
  } else {
    open_ending
  }

  literals = tokens.count(token => (token != stretch) & (token != blank) & starts_character(token))

  offset = @next_offset()
  if max(literals, other_drivers.size) <= 255 {
    @bytes.extend([ending, u8(literals), u8(other_drivers.size)])
  } else {
    @bytes.push(ending + wide_counts)
    @bytes.put_le32(u32.of(literals) else fail TooLarge {})
    @bytes.put_le32(u32(other_drivers.size))
  }

  put_label(edit @bytes, label)
  for driver in other_drivers { @bytes.put_le32(driver) }
  if tail is some(at) { @bytes.put_le32(at) }

  @keep_once(offset)
}

// Takes the offset of the leaf that was just written. If there's an earlier one like it, this drops
// the new one and returns the other's offset.
fn LeafPool.keep_once(edit self, offset: u32) -> u32 {
  var key = hash_bytes(@bytes[offset..])
  loop {
    known = @leaves.get_or_insert(key, offset)
    if known == offset { return offset }
    if @bytes[known..offset].starts_with(@bytes[offset..]) {
      @bytes.truncate(offset)
      return known
    }

    key +%= 1
  }
}

// Takes what follows the tail's first stretch, and returns its offset.
fn LeafPool.add_tail(edit self, tokens: [u8]) -> u32 fails TooLarge {
  if @tails.get(tokens) is some(known) { return known }

  offset = @next_offset()
  segments = tokens.split(stretch).list().reversed()
  @bytes.put_le32(@slot_count)
  @slot_count += 1
  put_label(edit @bytes, segments[0])
  put_chain(edit @bytes, segments[1..])
  @tails[tokens] = offset
  offset
}

fn LeafPool.next_offset(self) -> u32 fails TooLarge { u32.of(@bytes.size) else fail TooLarge {} }
