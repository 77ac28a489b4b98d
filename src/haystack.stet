// An identity, read a block or a word at a time, even where that goes past its end.

must not panic

pub const block_size = 32

// UTF-8 never uses this byte, so it matches no literal.
pub const filler: u8 = 0xfe

// A read may start up to a block past the end, so with this margin none needs a check.
pub const full_margin = 2 * block_size

// Longer identities are read in place, which is a little slower.
const max_copied_size = 512 - full_margin

pub type Block = [u8; block_size]

// The identity is the first `size` bytes. A block of filler follows it, or else nothing does.
pub type Haystack<margin> { bytes: [u8], pub readonly size: Size } where size + margin <= bytes.size

// Room for a copy of an identity, and its margin.
pub type Buffer { bytes: [u8; max_copied_size + full_margin] }

pub fn Buffer.new() -> Buffer { Buffer { bytes: [0; max_copied_size + full_margin] } }

pub inline fn can_copy(identity: [u8]) -> Bool { identity.size <= max_copied_size }

pub inline fn Buffer.load(edit self, identity: [u8]) {
  require can_copy(identity)

  for k in 0..block_size { @bytes[identity.size + k] = filler }
  if 16 <= identity.size <= 64 {
    // The pieces overlap, so that one branch serves all the usual sizes.
    last = identity.size - 16
    for at in [last, min(32, last), min(16, last), 0] {
      for k in 0..16 { @bytes[at + k] = identity[at + k] }
    }
  } else {
    @bytes[..identity.size].copy_from(identity)
  }
}

// Takes the identity that was loaded last.
pub inline fn Buffer.haystack(self, identity: [u8]) -> Haystack<full_margin> {
  from self
  require can_copy(identity)

  Haystack { bytes: @bytes[..], size: identity.size }
}

pub inline fn in_place(identity: [u8]) -> Haystack<0> {
  Haystack { bytes: identity, size: identity.size }
}

pub inline fn Haystack.text(self) -> [u8] { @bytes[..@size] }

// Only the bytes up to a block past the end mean anything.
pub inline fn Haystack.block(self, position: Size) -> Block {
  require position <= @size + block_size

  if margin < full_margin and position + block_size > @bytes.size {
    return last_block(@bytes, position)
  }

  var block = [u8(0); block_size]
  for k in 0..block_size { block[k] = @bytes[position + k] }
  block
}

pub inline fn Haystack.word(self, position: Size) -> u64 {
  require position <= @size

  if margin < full_margin and position + 8 > @bytes.size {
    return last_block(@bytes, position).load_le64(0)
  }

  @bytes.load_le64(position)
}

fn last_block(bytes: [u8], position: Size) -> Block {
  var block = [filler; block_size]
  for k in 0..block_size { block[k] = bytes.get(position + k) else filler }
  block
}
