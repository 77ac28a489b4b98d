// A run of literal bytes and blanks in an image. It's written as its size and then its tokens. The
// size is one byte if it's below 255, or else 255 and then four bytes.

must not panic

import masks { bitmask_x16 }

import ./haystack { Haystack }
import ./image { Damaged, TooLarge }
import ./pattern { blank }

// One test shows that all of a usual node's fields are inside the image, so this many bytes have to
// follow anything that's read.
pub const padding_size = 64

// A label this small ends early enough for that test to cover what comes next.
const small_size = 32

const wide_size: u8 = 255

pub fn put_label(edit out: List<u8>, tokens: [u8]) fails TooLarge {
  out.push(u8(min(tokens.size, wide_size)))
  if tokens.size >= wide_size { out.put_le32(u32.of(tokens.size) else fail TooLarge {}) }
  out.extend(tokens)
}

pub type Label { image: [u8], start: Size, pub readonly size: Size }
  where start + size + 16 <= image.size

pub inline fn Label.at(image: [u8], offset: Size) -> Label fails Damaged {
  if offset + padding_size > image.size { fail Damaged {} }
  if image[offset] < small_size {
    return Label { image, start: offset + 1, size: image[offset] }
  }

  (start, size) = if image[offset] == wide_size {
    (offset + 5, image.load_le32(offset + 1))
  } else {
    (offset + 1, u32(image[offset]))
  }

  if start + size + padding_size > image.size { fail Damaged {} }
  Label { image, start, size }
}

// Returns the offset of what follows the label in the image.
pub inline fn Label.end(self) -> Size { @start + @size }

pub inline fn Label.tokens(self) -> [u8] { @image[@start..@start + @size] }

// Returns where the label ends, if it matches at this position.
pub inline fn Label.match_at<margin>(self, haystack: Haystack<margin>, position: Size) -> Size? {
  require position <= haystack.size
  claim if result is some(end) { position + @size <= end <= haystack.size }

  text = haystack.block(position)
  count = (u32(bitmask_x16(k => @image[@start + k] == text[k])) + 1).trailing_zeros()
  if count >= @size {
    return if position + @size <= haystack.size { position + @size } else { none }
  }

  // That doesn't settle a long label, or one with a blank.
  if count < 16 and @image[@start + count] != blank { return none }
  match_slowly(@tokens(), haystack.text(), position)
}

fn match_slowly(tokens: [u8], text: [u8], position: Size) -> Size? {
  require position <= text.size
  claim if result is some(end) { position + tokens.size <= end <= text.size }

  var end = position
  for token in tokens {
    if end >= text.size or (token != blank and token != text[end]) { return none }
    end += 1
    while token == blank and end < text.size and not starts_character(text[end]) { end += 1 }
  }

  end
}

// Returns where the label starts, if it matches the end of the text.
pub fn Label.suffix_start(self, text: [u8]) -> Size? {
  claim if result is some(start) { start <= text.size }

  var start = text.size
  for token in reverse @tokens() {
    if start == 0 or (token != blank and token != text[start - 1]) { return none }
    start -= 1
    while token == blank and start > 0 and not starts_character(text[start]) { start -= 1 }
  }

  start
}

// In UTF-8, each byte of a character after its first begins with the bits 10.
pub inline fn starts_character(byte: u8) -> Bool { byte & 0xc0 != 0x80 }
