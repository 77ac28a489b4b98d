// A searching node, which follows a stretch, and so may start at any later position.
//
//   4 bytes   its mark (tree.stet)
//   a chain   segments that all its patterns have next, each followed by another stretch
//   a finder  a sketch of its label, or a filter if that's empty and the node has keys
//   a plain node
//
// A node with no label has to try its keys at every position, and a filter rules out most of them.
// The keys are dealt into eight groups. For each of their first few bytes, two tables give the
// groups that have a key with this low half of a byte there, and with this high half. The number of
// those bytes is the filter's depth, which is in a tag before the tables (sketch.stet).

must not panic

import masks { bitmask_x32 }

import ./chain { put_chain }
import ./errors { Damaged, TooLarge }
import ./haystack { Block, Haystack, block_size, padded }
import ./label { padding_size }
import ./pattern { stretch }
import ./sketch { Tag, agrees, put_filter_tag, put_sketch, sketch_size, tag_at }

const max_depth = 3
pub const tables_size = 32

// Takes the tokens of the node's chain and label. Writes what goes before the label, and returns
// it.
pub fn put_search(edit out: List<u8>, mark: u32, tokens: [u8], keys: [u64], key_size: Size) -> [u8]
    fails TooLarge {
  from tokens

  label_start = if tokens.find_last(stretch) is some(at) { at + 1 } else { 0 }
  out.put_le32(mark)
  put_chain(edit out, tokens[..label_start].split(stretch).list())

  label = tokens[label_start..]
  if label.is_empty() and not keys.is_empty() {
    put_filter(edit out, keys, key_size)
  } else {
    put_sketch(edit out, label)
  }

  label
}

fn put_filter(edit out: List<u8>, keys: [u64], key_size: Size) {
  depth = min(key_size, max_depth)
  put_filter_tag(edit out, u8(depth))
  for place in 0..depth {
    var tables = [u8(0); tables_size]
    for index, key in keys {
      byte = u8.wrap(key >> (8 * place))
      group = u8(1) << (8 * index / keys.size)
      tables[byte & 15] |= group
      tables[16 + (byte >> 4)] |= group
    }

    out.extend(tables)
  }
}

pub inline fn chain_offset(offset: u32) -> Size { Int(offset) + 4 }

// Returns the offset of the plain node that follows the finder at this offset.
pub inline fn after_finder(image: [u8], finder: Size) -> Size {
  require finder + sketch_size <= image.size
  claim result == after_finder_at(image, finder)

  finder + sketch_size + tables_size * Tag.at(image, finder).depth()
}

// Whether the finder at an offset lets its node start at this position.
pub spec fn may_start(image: [u8], finder: Int, text: [u8], start: Int) -> Bool {
  opaque

  if finder < 0 or finder + sketch_size > image.size { return false }
  if not tag_at(image, finder).is_filter() { return agrees(image, finder, text, start) }
  bytes = [padded(text, start), padded(text, start + 1), padded(text, start + 2)]
  groups_for(image, finder, 0, bytes[0])
      & groups_for(image, finder, 1, bytes[1])
      & groups_for(image, finder, 2, bytes[2])
    != 0
}

// The groups of a filter that have a key with this byte in this place.
pub spec fn groups_for(image: [u8], finder: Int, place: Int, byte: u8) -> u8 {
  opaque

  tables = finder + sketch_size + place * tables_size
  if finder < 0 or place < 0 or tables + tables_size > image.size { return 0xff }
  if place > 0 and place >= tag_at(image, finder).depth() { return 0xff }
  image[tables + (byte & 15)] & image[tables + 16 + (byte >> 4)]
}

pub spec fn after_finder_at(image: [u8], finder: Int) -> Int {
  finder + sketch_size + tables_size * tag_at(image, finder).depth()
}

// Returns a bit for each position of the block at `base` at which the node may start.
pub inline fn finder_candidates<margin>(
  image: [u8],
  finder: Size,
  haystack: Haystack<margin>,
  base: Size,
) -> u32 fails Damaged {
  require finder + padding_size <= image.size, base <= haystack.size
  claim terminates
  claim if after_finder_at(image, finder) <= image.size { succeeds }
  claim if succeeds {
    every lane in 0..block_size {
      if base + lane <= haystack.size {
        has_bit(result, lane) == may_start(image, finder, haystack.text(), base + lane)
      }
    }
  }

  if not Tag.at(image, finder).is_filter() {
    return sketch.candidates(image, finder, haystack, base)
  }

  firsts = groups_at(image, finder, 0, haystack, base)
  seconds = groups_at(image, finder, 1, haystack, base)
  thirds = groups_at(image, finder, 2, haystack, base)
  bitmask_x32(k => firsts[k] & seconds[k] & thirds[k] != 0)
}

// Returns the groups that each position of a block allows, going by the byte in one place.
inline fn groups_at<margin>(
  image: [u8],
  finder: Size,
  place: Size,
  haystack: Haystack<margin>,
  base: Size,
) -> Block fails Damaged {
  require finder + padding_size <= image.size, base <= haystack.size, place < max_depth
  claim if after_finder_at(image, finder) <= image.size { succeeds }
  claim if succeeds {
    every lane in 0..block_size {
      if base + lane <= haystack.size {
        result[lane]
          == groups_for(image, finder, place, padded(haystack.text(), base + lane + place))
      }
    }
  }

  var groups = [u8(0xff); block_size]
  if place > 0 and place >= Tag.at(image, finder).depth() { return groups }
  tables = finder + sketch_size + place * tables_size
  if tables + tables_size > image.size { fail Damaged {} }

  var lows = [u8(0); 16], highs = [u8(0); 16]
  for k in 0..16 { lows[k] = image[tables + k] }
  for k in 0..16 { highs[k] = image[tables + 16 + k] }
  text = haystack.block(base + place)
  for k in 0..block_size { groups[k] = lows[text[k] & 15] & highs[text[k] >> 4] }
  groups
}
