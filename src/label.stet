// A run of literal bytes and blanks in an image, and how it's found in an identity.
//
//   a number  one byte if it's below 255, or else 255 and then four bytes
//   a label   a number, and then that many tokens
//   a segment one byte for its probe, and then a label. It follows a stretch, so it's searched for

must not panic

import hint
import masks { bitmask_x32 }

import ./haystack { Haystack, block_size }
import ./image { Damaged }
import ./pattern { blank }

// Reads take a whole block, and check for that with one test, so this many bytes have to follow
// anything that they read.
pub const padding_size = 48

const wide_number: u8 = 255

pub fn put_number(edit out: List<u8>, number: u32) {
  out.push(u8(min(number, wide_number)))
  if number >= wide_number { out.put_le32(number) }
}

pub fn put_label(edit out: List<u8>, tokens: [u8]) {
  require tokens.size < 1 << 32

  put_number(edit out, u32(tokens.size))
  out.extend(tokens)
}

pub fn put_segment(edit out: List<u8>, tokens: [u8]) {
  require 0 < tokens.size < 1 << 32

  out.push(u8(max(0, tokens.first_items(block_size).find_or_end(blank) - 1)))
  put_label(edit out, tokens)
}

// Returns a number, and the offset that follows it.
pub inline fn number_at(image: [u8], offset: Size) -> (u32, Size) fails Damaged {
  if offset + padding_size > image.size { fail Damaged {} }
  if image[offset] != wide_number { return (image[offset], offset + 1) }
  (image.load_le32(offset + 1), offset + 5)
}

pub type Label { image: [u8], start: Size, pub readonly size: Size }
  where start + size <= image.size and start + block_size <= image.size

pub inline fn Label.at(image: [u8], offset: Size) -> Label fails Damaged {
  if offset + padding_size > image.size { fail Damaged {} }
  if image[offset] < block_size {
    return Label { image, start: offset + 1, size: image[offset] }
  }

  hint.cold_path()
  (size, start) = number_at(image, offset)
  if start + size > image.size { fail Damaged {} }
  Label { image, start, size }
}

// Returns the offset of what follows the label in the image.
pub inline fn Label.end(self) -> Size { @start + @size }

pub inline fn Label.tokens(self) -> [u8] { @image[@start..@start + @size] }

// Returns where the label ends, if it matches at this position.
pub inline fn Label.match_at<margin>(self, haystack: Haystack<margin>, position: Size) -> Size? {
  require position <= haystack.size
  claim if result is some(end) { position + @size <= end <= haystack.size }

  text = haystack.block(position)
  agreeing = bitmask_x32(k => {
    token = @image[@start + k]
    (token == text[k]) | ((token == blank) & (text[k] < 0x80))
  })

  count = (~agreeing).trailing_zeros()
  if count >= @size {
    return if position + @size <= haystack.size { position + @size } else { none }
  }

  // That doesn't settle a label that's longer than a block, or a blank for more than one byte.
  if count < block_size and @image[@start + count] != blank { return none }
  hint.cold_path()
  match_slowly(@tokens(), haystack.text(), position)
}

fn match_slowly(tokens: [u8], text: [u8], position: Size) -> Size? {
  require position <= text.size
  claim if result is some(end) { position + tokens.size <= end <= text.size }

  hint.no_inline()
  var end = position
  for index, token in tokens {
    invariant position + index <= end <= text.size

    if end >= text.size or (token != blank and token != text[end]) { return none }
    end += 1
    while token == blank and end < text.size and not starts_character(text[end]) { end += 1 }
  }

  end
}

// In UTF-8, each byte of a character after its first begins with the bits 10.
pub inline fn starts_character(byte: u8) -> Bool { byte & 0xc0 != 0x80 }

type Probe = Int where 0 <= it < block_size

// A search looks for the label's first byte and the one at its probe, which are both literal.
pub type Segment { pub readonly label: Label, probe: Probe }

pub inline fn Segment.at(image: [u8], offset: Size) -> Segment fails Damaged {
  if offset + 1 + padding_size > image.size { fail Damaged {} }
  Segment { label: Label.at(image, offset + 1), probe: image[offset] % block_size }
}

// Returns a bit for each position of the block at `base` at which the segment may start.
pub inline fn Segment.candidates<margin>(self, haystack: Haystack<margin>, base: Size) -> u32 {
  require base <= haystack.size

  (first, second) = (@label.image[@label.start], @label.image[@label.start + @probe])
  (firsts, seconds) = (haystack.block(base), haystack.block(base + @probe))
  bitmask_x32(k => (firsts[k] == first) & (seconds[k] == second))
}

// Returns the earliest end of a match that starts at this position or later.
pub inline fn Segment.first_end<margin>(self, haystack: Haystack<margin>, position: Size) -> Size? {
  claim if result is some(end) { position <= end <= haystack.size }

  var base = position
  while base < haystack.size {
    var starts = @candidates(haystack, base)
    while starts != 0 {
      start = base + starts.trailing_zeros()
      if start >= haystack.size { return none }
      if @label.match_at(haystack, start) is some(end) { return end }
      starts &= starts - 1
    }

    base += block_size
  }

  none
}

pub data Span { start: Size, end: Size }

// Returns the latest match that ends at the limit or earlier.
pub inline fn Segment.last_match<margin>(self, haystack: Haystack<margin>, limit: Size) -> Span? {
  require limit <= haystack.size
  claim if result is some(span) { span.start <= span.end <= limit }

  var untried = limit + 1 - @label.size
  while untried > 0 {
    base = max(0, untried - block_size)
    var starts = u64(@candidates(haystack, base)) & ((u64(1) << (untried - base)) - 1)
    while starts != 0 {
      lane = starts.bit_width() - 1
      start = base + lane
      if start <= limit and @label.match_at(haystack, start) is some(end) and end <= limit {
        return Span { start, end }
      }

      starts ^= u64(1) << lane
    }

    untried = base
  }

  none
}
