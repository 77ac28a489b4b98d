// Writes leaves and their tails (leaf.stet), each distinct one once. Leaves that differ only in
// their counts or drivers share their text.

import ./chain { put_chain }
import ./errors { TooLarge }
import ./hashing { hash_bytes }
import ./label { put_label, starts_with_label }
import ./leaf {
  borrowed_label, counts_end, exact_ending, open_ending, tail_ending, wide_counts, with_sets,
}
import ./pattern { count_literals, count_sets, stretch }

pub type LeafPool {
  pub readonly bytes: List<u8> = [],
  pub readonly slot_count: u32 = 0,
  pub readonly has_sets: Bool = false,
  candidate: List<u8> = [],  // The leaf that's being added, until it's known to be new.

  // The offset of the first leaf with each text, and those of the leaves that hold none. Each is
  // under the first free key from its hash on.
  texts: Map<u32, u32> = Map(),
  leaves: Map<u32, u32> = Map(),
  pub readonly tails: Map<List<u8>, u32> = Map(),  // In order of their slots.
}

pub fn LeafPool.new() -> LeafPool { LeafPool {} }

// A leaf that's yet to be written. Its tail already is.
data Draft { ending: u8, literals: u32, sets: u32, label: [u8], other_drivers: [u32], tail: u32? }

// Returns the offset of the leaf for a pattern's tokens from `start` on.
pub fn LeafPool.add(edit self, tokens: [u8], start: Size, other_drivers: [u32]) -> u32
    fails TooLarge {
  require start <= tokens.size

  (label, rest) = tokens[start..].cut(stretch)
  tail = if rest is some(text) and not text.is_empty() { @add_tail(text) } else { none }
  ending = if tail is not none {
    tail_ending
  } else if rest is none {
    exact_ending
  } else {
    open_ending
  }

  literals = u32.of(count_literals(tokens)) else fail TooLarge {}
  sets = u32.of(count_sets(tokens)) else fail TooLarge {}
  if sets > 0 { @has_sets = true }
  @add_draft(Draft { ending, literals, sets, label, other_drivers, tail }, tokens[start..])
}

// Only the first leaf with some text holds its label. A later one is either that same leaf, or
// borrows the label from it.
fn LeafPool.add_draft(edit self, draft: Draft, text: [u8]) -> u32 fails TooLarge {
  draft.encode(edit @candidate, lent_label: none)
  if draft.label.is_empty() { return @keep_once() }

  first = @first_with(text, draft.label) else return @keep()
  if @has_candidate_at(first) { return first }

  draft.encode(edit @candidate, lent_label: u32(@label_of(first)))
  @keep_once()
}

// Replaces `out` with the leaf's bytes. Takes the offset of the label that it borrows, if any.
fn Draft.encode(self, edit out: List<u8>, lent_label: u32?) fails TooLarge {
  out.clear()
  @put_counts(edit out, is_borrowed: lent_label is not none)
  if lent_label is some(offset) { out.put_le32(offset) } else { put_label(edit out, @label) }
  for driver in @other_drivers { out.put_le32(driver) }
  if @tail is some(offset) { out.put_le32(offset) }
}

fn Draft.put_counts(self, edit out: List<u8>, is_borrowed: Bool) {
  var flags = @ending
  if is_borrowed { flags += borrowed_label }
  if @sets > 0 { flags += with_sets }

  other_count = u32(@other_drivers.size)
  if max(max(@literals, @sets), other_count) <= 255 {
    out.extend([flags, u8(@literals), u8(other_count)])
    if @sets > 0 { out.push(u8(@sets)) }
  } else {
    out.push(flags + wide_counts)
    out.put_le32(@literals)
    out.put_le32(other_count)
    if @sets > 0 { out.put_le32(@sets) }
  }
}

fn LeafPool.label_of(self, leaf: u32) -> Size { Int(leaf) + counts_end(@bytes[leaf]) }

// Returns the first leaf that has this text. If there's none, the next one that's kept will be it.
fn LeafPool.first_with(edit self, text: [u8], label: [u8]) -> u32? fails TooLarge {
  offset = @next_offset()
  var key = hash_bytes(text)
  loop {
    known = copy @texts.get_or_insert(key, offset)
    if known == offset { return none }
    if starts_with_label(@bytes[@label_of(known)..], label) { return known }
    key +%= 1
  }
}

fn LeafPool.has_candidate_at(self, offset: u32) -> Bool { @bytes[offset..].starts_with(@candidate) }

// Adds the candidate, and returns its offset.
fn LeafPool.keep(edit self) -> u32 fails TooLarge {
  offset = @next_offset()
  @bytes.extend(@candidate)
  offset
}

// The same, unless an earlier leaf is like it, whose offset is then returned.
fn LeafPool.keep_once(edit self) -> u32 fails TooLarge {
  offset = @next_offset()
  var key = hash_bytes(@candidate)
  loop {
    known = copy @leaves.get_or_insert(key, offset)
    if known == offset { return @keep() }
    if @has_candidate_at(known) { return known }
    key +%= 1
  }
}

// Takes what follows the tail's first stretch, and returns its offset.
fn LeafPool.add_tail(edit self, tokens: [u8]) -> u32 fails TooLarge {
  if @tails.get(tokens) is some(known) { return known }

  offset = @next_offset()
  segments = tokens.split(stretch).list().reversed()
  @bytes.put_le32(@slot_count)
  @slot_count += 1
  put_label(edit @bytes, segments[0])
  put_chain(edit @bytes, segments[1..])
  @tails[tokens] = offset
  offset
}

fn LeafPool.next_offset(self) -> u32 fails TooLarge { u32.of(@bytes.size) else fail TooLarge {} }
