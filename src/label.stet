// A run of literal bytes, blanks and sets in an image. It's written as its size and then its
// tokens. The size is one byte if it's below 255, or else 255 and then four bytes.

must not panic

import masks { bitmask_x16 }

import ./charset
import ./errors { Damaged, TooLarge }
import ./glob {
  cuts_set, label_end, mismatch_lasts, next_prefix, next_step, nowhere, prefix_end,
  same_bytes_match, step_end, token_end,
}
import ./haystack { Haystack, padded }
import ./pattern { blank, is_literal, set_close, set_open }

// One test shows that all of a usual node's fields are inside the image, so this many bytes have to
// follow anything that's read.
pub const padding_size = 64

// A label this small ends early enough for that test to cover what comes next.
const small_size = 32

const wide_size: u8 = 255

pub fn put_label(edit out: List<u8>, tokens: [u8]) fails TooLarge {
  out.push(u8(min(tokens.size, wide_size)))
  if tokens.size >= wide_size { out.put_le32(u32.of(tokens.size) else fail TooLarge {}) }
  out.extend(tokens)
}

// Whether the bytes start with what `put_label` writes for these tokens. They needn't be padded.
pub fn starts_with_label(bytes: [u8], tokens: [u8]) -> Bool {
  size = bytes.first() else return false
  if size != wide_size {
    return size == tokens.size and bytes[1..].starts_with(tokens)
  }

  bytes.size >= 5 and bytes.load_le32(1) == tokens.size and bytes[5..].starts_with(tokens)
}

pub type Label { image: [u8], start: Size, pub readonly size: Size }
  where start + size + 16 <= image.size

// The tokens of the label at an offset, and where it ends.
pub spec fn tokens_at(image: [u8], offset: Int) -> [u8] {
  opaque

  start = offset + if image.get(offset) == wide_size { 5 } else { 1 }
  end = after_label(image, offset)
  if 0 <= start <= end <= image.size { image[start..end] } else { [] }
}

pub spec fn after_label(image: [u8], offset: Int) -> Int {
  opaque

  claim result > offset

  if offset < 0 or offset + 5 > image.size { return offset + 1 }
  if image[offset] != wide_size { return offset + 1 + image[offset] }
  offset + 5 + little_endian(image[offset + 1..offset + 5])
}

// Whether a label is far enough from the end of the image to be read.
pub spec fn is_whole_label(image: [u8], offset: Int) -> Bool {
  opaque

  0 <= offset
    and offset + padding_size <= image.size
    and (image[offset] < small_size or after_label(image, offset) + padding_size <= image.size)
}

pub inline fn Label.at(image: [u8], offset: Size) -> Label fails Damaged {
  claim succeeds == is_whole_label(image, offset)
  claim if succeeds {
    result.tokens() == tokens_at(image, offset) and result.end() == after_label(image, offset)
  }

  if offset + padding_size > image.size { fail Damaged {} }
  if image[offset] < small_size {
    return Label { image, start: offset + 1, size: image[offset] }
  }

  (start, size) = if image[offset] == wide_size {
    (offset + 5, image.load_le32(offset + 1))
  } else {
    (offset + 1, u32(image[offset]))
  }

  if start + size + padding_size > image.size { fail Damaged {} }
  Label { image, start, size }
}

// Returns the offset of what follows the label in the image.
pub inline fn Label.end(self) -> Size { @start + @size }

pub inline fn Label.tokens(self) -> [u8] { @image[@start..@start + @size] }

// Returns where the label ends, if it matches at this position.
pub inline fn Label.match_at<margin>(self, haystack: Haystack<margin>, position: Size) -> Size? {
  require position <= haystack.size
  claim if result is some(end) { position <= end <= haystack.size }
  claim (result else nowhere) == label_end(@tokens(), haystack.text(), position)
  claim terminates

  if @size == 0 { return position }
  count = @count_same(haystack, position)
  spec inside = min(min(count, @size), haystack.size - position)
  proof same_bytes_match(@tokens(), inside, haystack.text(), position)
  if count >= @size {
    return if position + @size <= haystack.size { position + @size } else { none }
  }

  // That doesn't settle a long label, or one with a blank or a set.
  if count < 16 and @image[@start + count] is not pattern.blank | pattern.set_open {
    proof mismatch_lasts(@tokens(), inside + 1, haystack.text(), position)
    return none
  }

  match_slowly(@tokens(), haystack.text(), position)
}

// Returns how many of the 16 bytes from the label's start are the same as the identity's.
inline fn Label.count_same<margin>(self, haystack: Haystack<margin>, position: Size) -> Size {
  require position <= haystack.size
  claim result <= 16
  claim every k in 0..result { @image[@start + k] == padded(haystack.text(), position + k) }
  claim result == 16 or @image[@start + result] != padded(haystack.text(), position + result)

  text = haystack.block(position)
  count_low_ones(bitmask_x16(k => @image[@start + k] == text[k]))
}

inline fn count_low_ones(mask: u16) -> Size {
  claim result <= 16 and not has_bit(mask, result)
  claim every k in 0..16 { k >= result or has_bit(mask, k) }

  (u32(mask) + 1).trailing_zeros()
}

fn match_slowly(tokens: [u8], text: [u8], position: Size) -> Size? {
  require position <= text.size
  claim if result is some(end) { position <= end <= text.size }
  claim (result else nowhere) == label_end(tokens, text, position)
  claim terminates

  var end = position, count = 0
  while count < tokens.size {
    invariant end == prefix_end(tokens, count, text, position) and not cuts_set(tokens, count)

    proof next_prefix(tokens, count, text, position)
    (count, end) = try step_forward(tokens, count, text, end)
  }

  end
}

// Matches the literal byte, blank or set that follows the first `count` tokens. Returns where it
// ends among the tokens, and in the text.
inline fn step_forward(tokens: [u8], count: Size, text: [u8], start: Size) -> (Size, Size)? {
  require count < tokens.size
  claim if result is some((next, end)) { count < next <= tokens.size and start < end <= text.size }
  claim (result?.1 else nowhere) == step_end(tokens, count, text, start)
  claim if result is some((next, _)) { next == next_step(tokens, count) }

  if start >= text.size { return none }
  token = tokens[count]
  if is_literal(token) {
    return if token == text[start] { (count + 1, start + 1) } else { none }
  }

  end = try character_end(text, start)
  if token == blank { return (count + 1, end) }
  if token != set_open { return none }
  (1 + (try cross_set(tokens, count, text, start)), end)
}

// Returns where the label starts, if it matches the end of the text.
pub fn Label.suffix_start(self, text: [u8]) -> Size? {
  claim if result is some(start) { start <= text.size }
  claim every start in 0..text.size + 1 {
    (label_end(@tokens(), text, start) == text.size) == (result == start)
  }

  claim terminates

  tokens = @tokens()
  var start = text.size, count = tokens.size
  while count > 0 {
    invariant 0 <= start <= text.size and every first in 0..text.size + 1 {
      (label_end(tokens, text, first) == text.size)
        == (prefix_end(tokens, count, text, first) == start)
    }

    (count, start) = try step_back(tokens, count, text, start)
  }

  start
}

// Matches the last literal byte, blank or set of the first `count` tokens. Returns where it starts
// among the tokens, and in the text.
inline fn step_back(tokens: [u8], count: Size, text: [u8], end: Size) -> (Size, Size)? {
  require 0 < count <= tokens.size, end <= text.size
  claim if result is some((left, start)) { left < count and start < end }

  if end == 0 { return none }
  token = tokens[count - 1]
  if is_literal(token) {
    return if token == text[end - 1] { (count - 1, end - 1) } else { none }
  }

  start = try character_start(text, end)
  if token == blank { return (count - 1, start) }
  if token != set_close { return none }
  (try cross_set(tokens, count - 1, text, start), start)
}

// Takes the index of one end of a set. If the set matches the character at this position, returns
// that of its other end. With one function for both ways, it stays out of the loops for literals.
fn cross_set(tokens: [u8], at: Size, text: [u8], position: Size) -> Size? {
  require at < tokens.size
  claim if result is some(other) {
    if tokens[at] == set_open { at < other < tokens.size } else { other < at }
  }

  other = try (if tokens[at] == set_open { find_close(tokens, at) } else { find_open(tokens, at) })
  set = tokens[min(at, other) + 1..max(at, other)]
  if charset.matches_at(set, text, position) { other } else { none }
}

pub fn find_close(tokens: [u8], open: Size) -> Size? {
  require open < tokens.size
  claim if result is some(close) { open < close < tokens.size }

  close = open + 1 + (try tokens[open + 1..].find_where(token => not is_literal(token)))
  if tokens[open] == set_open and tokens[close] == set_close { close } else { none }
}

fn find_open(tokens: [u8], close: Size) -> Size? {
  require close < tokens.size
  claim if result is some(open) { open < close }

  open = try tokens[..close].find_last_where(token => not is_literal(token))
  if tokens[open] == set_open and tokens[close] == set_close { open } else { none }
}

// Returns where a character ends, if one starts here.
inline fn character_end(text: [u8], start: Size) -> Size? {
  require start < text.size
  claim if result is some(end) { start < end <= text.size }
  claim (result else nowhere) == token_end(blank, text, start)

  if not starts_character(text[start]) { return none }
  var end = start + 1
  while end < text.size and not starts_character(text[end]) { end += 1 }
  end
}

// Returns where a character starts, if one ends here.
inline fn character_start(text: [u8], end: Size) -> Size? {
  require end <= text.size
  claim if result is some(start) { start < end }
  claim every start in -1..text.size + 1 {
    (token_end(blank, text, start) == end) == (result is some(found) and found == start)
  }

  if end < text.size and not starts_character(text[end]) { return none }
  for start in reverse 0..end {
    if starts_character(text[start]) { return start }
  }

  none
}

// In UTF-8, each byte of a character after its first begins with the bits 10.
pub inline fn starts_character(byte: u8) -> Bool {
  claim result == not (0x80 <= byte < 0xc0)

  byte & 0xc0 != 0x80
}
