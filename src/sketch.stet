// A sketch is a few of a label's bytes, by which a search rules out most positions at once.
//
// It has three of the label's leading literal bytes: the first, the one halfway to the probe and
// the one at the probe. The probe is the index of the last such byte, up to 31. The fourth byte is
// a tag, which is one of these:
//
//   0 to 2    short     The probe. The label is up to three literal bytes, so this holds all of it
//   3         anywhere  The label doesn't start with a literal, so every position agrees with this.
//                       The bytes before it are zeros
//   32 to 63  long      32 plus the probe
//   65 to 67  filter    64 plus the depth of a filter, which a searching node may have in place of
//                       a sketch (search.stet). The bytes before it are zeros

must not panic

import masks { bitmask_x32 }

import ./haystack { Haystack, block_size, padded }
import ./pattern { is_literal }

pub const sketch_size = 4
const max_short_size = 3

const anywhere_byte: u8 = 3
const first_long_byte: u8 = 32
const first_filter_byte: u8 = 64

pub data Tag { byte: u8 }

pub type Probe = Int where 0 <= it < block_size

// Takes the offset of a sketch or a filter.
pub inline fn Tag.at(image: [u8], offset: Size) -> Tag {
  require offset + sketch_size <= image.size

  Tag { byte: image[offset + 3] }
}

// The same, for specs. A proof's list may be longer than ordinary code allows, so a spec that
// called `Tag.at` would stop an importer's release (test/callers.sh).
pub spec fn tag_at(image: [u8], offset: Int) -> Tag { Tag { byte: image.get(offset + 3) else 0 } }

pub inline fn Tag.is_short(self) -> Bool { @byte < max_short_size }
pub inline fn Tag.is_anywhere(self) -> Bool { @byte == anywhere_byte }
pub inline fn Tag.is_filter(self) -> Bool { @byte >= first_filter_byte }

// No tag can be taken for two kinds. One that's none of these is long.
claim every tag: Tag {
  Int(tag.is_short()) + Int(tag.is_anywhere()) + Int(tag.is_filter()) <= 1
}

// This is for a short or a long sketch.
pub inline fn Tag.probe(self) -> Probe { @byte % first_long_byte }

// How many of each key's bytes a filter has tables for. A sketch has none.
pub inline fn Tag.depth(self) -> Size { max(0, Int(@byte) - first_filter_byte) }

pub fn is_short(tokens: [u8]) -> Bool { tokens.size <= max_short_size and tokens.all(is_literal) }

pub fn put_sketch(edit out: List<u8>, tokens: [u8]) {
  head = tokens.first_items(block_size)
  literal_size = head.find_where(token => not is_literal(token)) else head.size
  if literal_size == 0 { return out.extend([0, 0, 0, anywhere_byte]) }

  probe = literal_size - 1
  tag = if is_short(tokens) { u8(probe) } else { first_long_byte + u8(probe) }
  out.extend([tokens[0], tokens[probe / 2], tokens[probe], tag])
}

// Writes the four bytes that come before a filter's tables.
pub fn put_filter_tag(edit out: List<u8>, depth: u8) {
  require depth <= 255 - first_filter_byte

  out.extend([0, 0, 0, first_filter_byte + depth])
}

// Whether the text agrees with the sketch at `offset`, if its label starts at this position.
pub spec fn agrees(image: [u8], offset: Int, text: [u8], start: Int) -> Bool {
  opaque

  if offset < 0 or offset + sketch_size > image.size { return false }
  if tag_at(image, offset).is_anywhere() { return true }
  probe = tag_at(image, offset).probe()
  padded(text, start) == image[offset]
    and padded(text, start + probe / 2) == image[offset + 1]
    and padded(text, start + probe) == image[offset + 2]
}

pub spec fn is_short_at(image: [u8], offset: Int) -> Bool {
  0 <= offset and offset + sketch_size <= image.size and tag_at(image, offset).is_short()
}

// Returns a bit for each position of the block at `base` that agrees with the sketch at `offset`.
pub inline fn candidates<margin>(
  image: [u8],
  offset: Size,
  haystack: Haystack<margin>,
  base: Size,
) -> u32 {
  require offset + sketch_size <= image.size, base <= haystack.size
  claim every lane in 0..block_size {
    if base + lane <= haystack.size {
      has_bit(result, lane) == agrees(image, offset, haystack.text(), base + lane)
    }
  }

  tag = Tag.at(image, offset)
  if tag.is_anywhere() { return u32.max_value() }
  probe = tag.probe()
  (first, middle, last) = (image[offset], image[offset + 1], image[offset + 2])
  firsts = haystack.block(base)
  middles = haystack.block(base + probe / 2)
  lasts = haystack.block(base + probe)
  bitmask_x32(k => (firsts[k] == first) & (middles[k] == middle) & (lasts[k] == last))
}
