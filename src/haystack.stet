// An identity, read a block or a word at a time, even where that goes past its end.

must not panic

import ./pattern { is_literal, utf8_is_literal }

pub const block_size = 32

// What a read past the end gets. Any byte that isn't literal would do, so it doesn't matter that
// this one is also `stretch`. Only a damaged label has that, and none can match past the end.
pub const filler: u8 = 0xfe

claim not is_literal(filler)

// A read may start up to a block past the end, so with this margin none needs a check.
pub const full_margin = 2 * block_size

// Longer identities are read in place, which is a little slower.
const max_copied_size = 512 - full_margin

pub type Block = [u8; block_size]

// The identity is the first `size` bytes. A block of filler follows it, or else nothing does.
pub type Haystack<margin> { bytes: [u8], pub readonly size: Size } where size + margin <= bytes.size
  claim every at in 0..@size { is_literal(@bytes[at]) }
  claim every at in @size..min(@size + block_size, @bytes.size) { @bytes[at] == filler }

// What a read at this position gets.
pub spec fn padded(text: [u8], position: Int) -> u8 {
  if 0 <= position < text.size { text[position] } else { filler }
}

pub spec fn byte_of(word: u64, index: Int) -> u8 {
  if 0 <= index < 8 { u8.wrap(word >> (8 * index)) } else { 0 }
}

// Room for a copy of an identity, and its margin.
pub type Buffer { bytes: [u8; max_copied_size + full_margin] }

pub fn Buffer.new() -> Buffer { Buffer { bytes: [0; max_copied_size + full_margin] } }

pub inline fn can_copy(identity: [u8]) -> Bool { identity.size <= max_copied_size }

pub spec fn Buffer.holds(self, identity: [u8]) -> Bool {
  identity.size <= max_copied_size
    and every at in 0..identity.size + block_size { @bytes[at] == padded(identity, at) }
}

pub inline fn Buffer.load(edit self, identity: [u8]) {
  require can_copy(identity)
  claim @holds(identity)

  for k in 0..block_size { @bytes[identity.size + k] = filler }
  if 16 <= identity.size <= 64 {
    // The pieces overlap, so that one branch serves all the usual sizes.
    last = identity.size - 16
    @copy_piece(identity, last)
    @copy_piece(identity, min(32, last))
    @copy_piece(identity, min(16, last))
    @copy_piece(identity, 0)
  } else {
    @bytes[..identity.size].copy_from(identity)
  }
}

inline fn Buffer.copy_piece(edit self, identity: [u8], start: Size) {
  require start + 16 <= identity.size, can_copy(identity)
  claim every at in 0..@bytes.size {
    @bytes[at] == if start <= at < start + 16 { identity[at] } else { (old @bytes)[at] }
  }

  for k in 0..16 { @bytes[start + k] = identity[start + k] }
}

// Takes the identity that was loaded last.
pub inline fn Buffer.haystack(self, identity: Str) -> Haystack<full_margin> {
  from self
  require can_copy(identity)
  proved require @holds(identity)
  claim result.text() == identity.bytes

  proof utf8_is_literal(identity.bytes)
  Haystack { bytes: @bytes[..], size: identity.size }
}

pub inline fn in_place(identity: Str) -> Haystack<0> {
  claim result.text() == identity.bytes

  proof utf8_is_literal(identity.bytes)
  Haystack { bytes: identity, size: identity.size }
}

pub inline fn Haystack.text(self) -> [u8] { @bytes[..@size] }

// Only the bytes up to a block past the end mean anything.
pub inline fn Haystack.block(self, position: Size) -> Block {
  require position <= @size + block_size
  claim every k in 0..block_size {
    if position + k < @size + block_size { result[k] == padded(@text(), position + k) }
  }

  if margin < full_margin and position + block_size > @bytes.size {
    return last_block(@bytes, position)
  }

  var block = [u8(0); block_size]
  for k in 0..block_size { block[k] = @bytes[position + k] }
  block
}

pub inline fn Haystack.word(self, position: Size) -> u64 {
  require position <= @size
  claim every k in 0..8 { byte_of(result, k) == padded(@text(), position + k) }

  if margin < full_margin and position + 8 > @bytes.size {
    return last_block(@bytes, position).load_le64(0)
  }

  @bytes.load_le64(position)
}

fn last_block(bytes: [u8], position: Size) -> Block {
  claim every k in 0..block_size { result[k] == padded(bytes, position + k) }

  var block = [filler; block_size]
  for k in 0..block_size { block[k] = bytes.get(position + k) else filler }
  block
}
