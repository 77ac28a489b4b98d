// Writes leaves and their tails (leaf.stet), each distinct one once. Leaves that differ only in
// their counts or drivers share their text.

import ./chain { put_chain }
import ./errors { TooLarge }
import ./hashing { hash_bytes }
import ./label { put_label }
import ./leaf {
  borrowed_label, counts_end, exact_ending, open_ending, tail_ending, wide_counts, with_sets,
}
import ./pattern { count_literals, count_sets, stretch }

pub type LeafPool {
  pub readonly bytes: List<u8> = [],
  pub readonly slot_count: u32 = 0,
  pub readonly has_sets: Bool = false,

  // The offset of the first leaf with each text, and those of the leaves that hold none. Each is
  // under the first free key from its hash on.
  texts: Map<u32, u32> = Map(),
  leaves: Map<u32, u32> = Map(),
  pub readonly tails: Map<List<u8>, u32> = Map(),  // In order of their slots.
}

pub fn LeafPool.new() -> LeafPool { LeafPool {} }

// Returns the offset of the leaf for a pattern's tokens from `start` on.
pub fn LeafPool.add(edit self, tokens: [u8], start: Size, other_drivers: [u32]) -> u32
    fails TooLarge {
  require start <= tokens.size

  (label, rest) = tokens[start..].cut(stretch)
  tail = if rest is some(text) and not text.is_empty() { @add_tail(text) } else { none }
  ending = if tail is not none {
    tail_ending
  } else if rest is none {
    exact_ending
  } else {
    open_ending
  }

  offset = @next_offset()
  @put_counts(ending, tokens, other_drivers.size)
  label_start = @bytes.size
  put_label(edit @bytes, label)
  label_end = @bytes.size
  for driver in other_drivers { @bytes.put_le32(driver) }
  if tail is some(at) { @bytes.put_le32(at) }
  if label.is_empty() { return @keep_once(offset) }

  first = @first_with(tokens[start..], offset, label_start, label_end)
  if first == offset or @drop_if_like(offset, first) { return first }

  lender = u32(@label_of(first))
  @bytes[offset] += borrowed_label
  @bytes.remove_range(label_start, label_end)
  for index, byte in lender.le_bytes() { @bytes.insert(label_start + index, byte) }
  @keep_once(offset)
}

fn LeafPool.put_counts(edit self, ending: u8, tokens: [u8], other_count: Size) fails TooLarge {
  (literals, sets) = (count_literals(tokens), count_sets(tokens))
  if sets > 0 { @has_sets = true }
  flags = if sets > 0 { ending + with_sets } else { ending }
  if max(max(literals, sets), other_count) <= 255 {
    @bytes.extend([flags, u8(literals), u8(other_count)])
    if sets > 0 { @bytes.push(u8(sets)) }
  } else {
    @bytes.push(flags + wide_counts)
    @bytes.put_le32(u32.of(literals) else fail TooLarge {})
    @bytes.put_le32(u32(other_count))
    if sets > 0 { @bytes.put_le32(u32.of(sets) else fail TooLarge {}) }
  }
}

fn LeafPool.label_of(self, leaf: u32) -> Size { Int(leaf) + counts_end(@bytes[leaf]) }

// Takes the leaf that was just written, and where its label is. Returns the first leaf that has the
// same text, which may be that one.
fn LeafPool.first_with(edit self, text: [u8], offset: u32, start: Size, end: Size) -> u32 {
  var key = hash_bytes(text)
  loop {
    known = copy @texts.get_or_insert(key, offset)
    if known == offset or @bytes[@label_of(known)..].starts_with(@bytes[start..end]) {
      return known
    }

    key +%= 1
  }
}

// Drops the leaf that was just written, if an earlier one is like it.
fn LeafPool.drop_if_like(edit self, offset: u32, earlier: u32) -> Bool {
  is_like = @bytes[earlier..offset].starts_with(@bytes[offset..])
  if is_like { @bytes.truncate(offset) }
  is_like
}

// Takes the offset of the leaf that was just written. If there's an earlier one like it, this drops
// the new one and returns the other's offset.
fn LeafPool.keep_once(edit self, offset: u32) -> u32 {
  var key = hash_bytes(@bytes[offset..])
  loop {
    known = copy @leaves.get_or_insert(key, offset)
    if known == offset or @drop_if_like(offset, known) { return known }
    key +%= 1
  }
}

// Takes what follows the tail's first stretch, and returns its offset.
fn LeafPool.add_tail(edit self, tokens: [u8]) -> u32 fails TooLarge {
  if @tails.get(tokens) is some(known) { return known }

  offset = @next_offset()
  segments = tokens.split(stretch).list().reversed()
  @bytes.put_le32(@slot_count)
  @slot_count += 1
  put_label(edit @bytes, segments[0])
  put_chain(edit @bytes, segments[1..])
  @tails[tokens] = offset
  offset
}

fn LeafPool.next_offset(self) -> u32 fails TooLarge { u32.of(@bytes.size) else fail TooLarge {} }
