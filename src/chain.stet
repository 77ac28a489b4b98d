// A row of segments, which are the labels between a pattern's stretches, and how they're found.
//
//   a chain    its size in 32 bits, and then its segments in the order that they're looked for
//   a segment  a sketch, and then a label unless it's short, which is up to three literal bytes
//   a sketch   three of a label's leading literal bytes: the first, the one halfway to the probe and
//              the one at the probe. Then the probe, plus 32 if the label isn't short
//
// Short segments are the usual kind. As many as possible are looked for in one block, so that the
// processor can start on each before it knows where the last one was.

must not panic

import masks { bitmask_x32 }

import ./haystack { Haystack, block_size }
import ./image { Damaged, TooLarge }
import ./label { Label, padding_size, put_label }
import ./pattern { blank }

pub const sketch_size = 4
const max_short_size = 3

fn is_short(tokens: [u8]) -> Bool { tokens.size <= max_short_size and not tokens.has(blank) }

pub fn put_sketch(edit out: List<u8>, tokens: [u8]) {
  require tokens.size > 0

  probe = max(0, tokens.first_items(block_size).find_or_end(blank) - 1)
  last_byte = u8(probe) + if is_short(tokens) { 0 } else { block_size }
  out.extend([tokens[0], tokens[probe / 2], tokens[probe], last_byte])
}

pub fn put_chain(edit out: List<u8>, segments: [[u8]]) fails TooLarge {
  var bytes = List<u8>()
  for tokens in segments {
    if tokens.is_empty() { continue }
    put_sketch(edit bytes, tokens)
    if not is_short(tokens) { put_label(edit bytes, tokens) }
  }

  out.put_le32(u32.of(bytes.size) else fail TooLarge {})
  out.extend(bytes)
}

pub type Probe = Int where 0 <= it < block_size

// Returns a bit for each position of the block at `base` that agrees with the sketch at `offset`.
pub inline fn candidates<margin>(
  image: [u8],
  offset: Size,
  probe: Probe,
  haystack: Haystack<margin>,
  base: Size,
) -> u32 {
  require offset + sketch_size <= image.size, base <= haystack.size

  (first, middle, last) = (image[offset], image[offset + 1], image[offset + 2])
  firsts = haystack.block(base)
  middles = haystack.block(base + probe / 2)
  lasts = haystack.block(base + probe)
  bitmask_x32(k => (firsts[k] == first) & (middles[k] == middle) & (lasts[k] == last))
}

pub type Chain { image: [u8], start: Size, pub readonly end: Size }
  where end + padding_size <= image.size

pub inline fn Chain.at(image: [u8], offset: Size) -> Chain fails Damaged {
  end = offset + 4 + (image.le32(offset) else fail Damaged {})
  if end + padding_size > image.size { fail Damaged {} }
  Chain { image, start: offset + 4, end }
}

// Finds each segment after the last, as early as it can be. Returns where the last one ends.
pub inline fn Chain.first_end<margin>(self, haystack: Haystack<margin>, from: Size) -> Size?
    fails Damaged {
  var offset = @start, position = from
  while offset < @end {
    decreases (@end - offset, max(0, haystack.size - position))

    if position >= haystack.size { return none }
    if @image[offset + 3] >= max_short_size {
      segment = Segment.at(@image, offset)
      position = try segment.first_end(haystack, position)
      offset = segment.label.end()
      continue
    }

    var passed = 0
    while offset < @end and @image[offset + 3] < max_short_size and passed < block_size {
      probe = Int(@image[offset + 3])
      starts = candidates(@image, offset, probe, haystack, position) >> passed
      if starts == 0 {
        passed = block_size
        break
      }

      passed += starts.trailing_zeros() + probe + 1
      offset += sketch_size
    }

    position += passed
  }

  position
}

// Finds each segment before the last, as late as it can be. Returns where the last one starts.
pub inline fn Chain.last_start<margin>(self, haystack: Haystack<margin>, until: Size) -> Size?
    fails Damaged {
  require until <= haystack.size

  var offset = @start, limit = until
  while offset < @end {
    decreases (@end - offset, limit)

    if @image[offset + 3] >= max_short_size {
      segment = Segment.at(@image, offset)
      limit = try segment.last_start(haystack, limit)
      offset = segment.label.end()
      continue
    }

    base = max(0, limit - block_size)
    spec first = offset
    var left = limit - base
    while offset < @end and @image[offset + 3] < max_short_size {
      invariant offset >= first and 0 <= left <= limit - base

      probe = Int(@image[offset + 3])
      starts = u64(candidates(@image, offset, probe, haystack, base))
      fitting = if left > probe { starts & ((u64(1) << (left - probe)) - 1) } else { 0 }
      if fitting == 0 {
        if base == 0 { return none }
        left = min(left, probe)
        break
      }

      left = fitting.bit_width() - 1
      offset += sketch_size
    }

    limit = base + left
  }

  limit
}

// One that isn't short.
type Segment { image: [u8], sketch: Size, label: Label } where sketch + sketch_size <= image.size

inline fn Segment.at(image: [u8], offset: Size) -> Segment fails Damaged {
  require offset + sketch_size <= image.size

  Segment { image, sketch: offset, label: Label.at(image, offset + sketch_size) }
}

inline fn Segment.candidates<margin>(self, haystack: Haystack<margin>, base: Size) -> u32 {
  require base <= haystack.size

  candidates(@image, @sketch, @image[@sketch + 3] % block_size, haystack, base)
}

// Returns the earliest end of a match that starts at this position or later.
simd fn Segment.first_end<margin>(self, haystack: Haystack<margin>, position: Size) -> Size? {
  var base = position
  while base < haystack.size {
    var starts = @candidates(haystack, base)
    while starts != 0 {
      start = base + starts.trailing_zeros()
      if start >= haystack.size { return none }
      if @label.match_at(haystack, start) is some(end) { return end }
      starts &= starts - 1
    }

    base += block_size
  }

  none
}

// Returns the latest start of a match that ends at the limit or earlier.
simd fn Segment.last_start<margin>(self, haystack: Haystack<margin>, limit: Size) -> Size? {
  require limit <= haystack.size
  claim if result is some(start) { start <= limit }

  var untried = limit + 1 - @label.size
  while untried > 0 {
    base = max(0, untried - block_size)
    var starts = u64(@candidates(haystack, base)) & ((u64(1) << (untried - base)) - 1)
    while starts != 0 {
      lane = starts.bit_width() - 1
      start = base + lane
      if start <= limit and @label.match_at(haystack, start) is some(end) and end <= limit {
        return start
      }

      starts ^= u64(1) << lane
    }

    untried = base
  }

  none
}
