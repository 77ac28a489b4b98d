// A searching node, which follows a stretch, and so may start at any later position.
//
//   a number  0 if only one path can reach it, or else 1 more than the slot that marks it as reached
//   a number  the size of its chain
//   chain     segments that all its patterns have next, each followed by another stretch
//   1 byte    the depth of its filter, or 0 if it has a label
//   a segment for the label, or else the filter
//   branches
//
// A node with no label has to try its keys at every position, and a filter rules out most of them.
// The keys are dealt into eight groups. For each of their first `depth` bytes, two tables give the
// groups that have a key with this low half of a byte there, and with this high half.

must not panic

import masks { bitmask_x32 }

import ./haystack { Haystack, block_size }
import ./image { Damaged, TooLarge }
import ./label { Segment, number_at, padding_size, put_number, put_segment }
import ./pattern { stretch }

const max_depth = 3
const tables_size = 32

// Writes what goes before the node's branches. The tokens are those of its chain and its label.
pub fn put_search(edit out: List<u8>, slot: u32?, tokens: [u8], keys: [u64], key_size: Size)
    fails TooLarge {
  var chain = List<u8>(), label = tokens
  while label.cut(stretch) is (segment, some(rest)) {
    put_segment(edit chain, segment)
    label = rest
  }

  put_number(edit out, if slot is some(number) { number + 1 } else { 0 })
  put_number(edit out, u32.of(chain.size) else fail TooLarge {})
  out.extend(chain)

  depth = if label.is_empty() { min(key_size, max_depth) } else { 0 }
  out.push(u8(depth))
  if depth == 0 { put_segment(edit out, label) }
  for place in 0..depth {
    var tables = [u8(0); tables_size]
    for index, key in keys {
      byte = u8.wrap(key >> (8 * place))
      group = u8(1) << (8 * index / keys.size)
      tables[byte & 15] |= group
      tables[16 + (byte >> 4)] |= group
    }

    out.extend(tables)
  }
}

// Returns the node's slot, if it has one, and the offset that Search.at takes.
pub inline fn slot_at(image: [u8], offset: Size) -> (u32?, Size) fails Damaged {
  (number, rest) = number_at(image, offset)
  (number.checked_sub(1), rest)
}

pub type Chain { start: Size, end: Size }

pub inline fn Chain.at(image: [u8], offset: Size) -> Chain fails Damaged {
  (size, start) = number_at(image, offset)
  if start + size > image.size { fail Damaged {} }
  Chain { start, end: start + size }
}

// Returns the earliest position by which all the segments have been found in order.
pub inline fn Chain.first_end<margin>(
  self,
  image: [u8],
  haystack: Haystack<margin>,
  from: Size,
) -> Size? fails Damaged {
  var offset = @start, position = from
  while offset < @end {
    segment = Segment.at(image, offset)
    position = try segment.first_end(haystack, position)
    offset = segment.label.end()
  }

  position
}

type Depth = Int where 1 <= it <= max_depth

pub type Filter { image: [u8], start: Size, depth: Depth }
  where start + depth * tables_size <= image.size

pub type Finder = label(Segment) | filter(Filter)

pub inline fn Chain.finder(self, image: [u8]) -> Finder fails Damaged {
  number = image.get(@end) else fail Damaged {}
  if number == 0 { return :label(Segment.at(image, @end + 1)) }
  depth = Depth.of(number) else fail Damaged {}
  if @end + 1 + depth * tables_size > image.size { fail Damaged {} }
  :filter(Filter { image, start: @end + 1, depth })
}

// Returns the offset of the node's branches.
pub inline fn Finder.end(self) -> Size {
  match self {
    :label(segment) => segment.label.end()
    :filter(filter) => filter.start + filter.depth * tables_size
  }
}

// Returns a bit for each position of the block at `base` at which the node may start.
pub inline fn Finder.candidates<margin>(self, haystack: Haystack<margin>, base: Size) -> u32 {
  require base <= haystack.size

  match self {
    :label(segment) => segment.candidates(haystack, base)
    :filter(filter) => filter.candidates(haystack, base)
  }
}

// Returns where the node's label ends, if it matches at this position.
pub inline fn Finder.match_at<margin>(self, haystack: Haystack<margin>, position: Size) -> Size? {
  require position <= haystack.size
  claim if result is some(end) { position <= end <= haystack.size }

  match self {
    :label(segment) => segment.label.match_at(haystack, position)
    :filter(_) => position
  }
}

inline fn Filter.candidates<margin>(self, haystack: Haystack<margin>, base: Size) -> u32 {
  require base <= haystack.size

  var groups = [u8(0xff); block_size]
  for place in 0..@depth {
    var lows = [u8(0); 16], highs = [u8(0); 16]
    for k in 0..16 { lows[k] = @image[@start + place * tables_size + k] }
    for k in 0..16 { highs[k] = @image[@start + place * tables_size + 16 + k] }
    text = haystack.block(base + place)
    for k in 0..block_size { groups[k] &= lows[text[k] & 15] & highs[text[k] >> 4] }
  }

  bitmask_x32(k => groups[k] != 0)
}
