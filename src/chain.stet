// A row of segments, which are the labels between a pattern's stretches, and how they're found.
//
//   a chain    its size in 32 bits, and then its segments in the order that they're looked for
//   a segment  a sketch (sketch.stet), and then a label unless the sketch is that of a short one
//
// Short segments are the usual kind. As many as possible are looked for in one block, so that the
// processor can start on each before it knows where the last one was.

must not panic

part proofs/chain

import ./errors { Damaged, TooLarge }
import ./glob { ends_in_order, label_end, nowhere, takes_enough }
import ./haystack { Haystack, block_size }
import ./label { Label, after_label, is_whole_label, padding_size, put_label, tokens_at }
import ./lanes
import ./pattern { set_open }
import ./sketch { Tag, agrees, candidates, is_short, is_short_at, put_sketch, sketch_size, tag_at }

pub fn put_chain(edit out: List<u8>, segments: [[u8]]) fails TooLarge {
  var bytes = List<u8>()
  for tokens in segments {
    if tokens.is_empty() { continue }
    put_sketch(edit bytes, tokens)
    if not is_short(tokens) { put_label(edit bytes, tokens) }
  }

  out.put_le32(u32.of(bytes.size) else fail TooLarge {})
  out.extend(bytes)
}

// Where the segment at `offset` ends, if it starts at this position.
pub spec fn segment_end(image: [u8], offset: Int, text: [u8], start: Int) -> Int {
  opaque

  claim result == nowhere or 0 <= start <= min(result, text.size)

  if start < 0 or start > text.size or not agrees(image, offset, text, start) { return nowhere }
  if is_short_at(image, offset) { return start + tag_at(image, offset).probe() + 1 }
  label_end(tokens_at(image, offset + sketch_size), text, start)
}

pub spec fn next_segment(image: [u8], offset: Int) -> Int {
  claim result > offset

  if is_short_at(image, offset) {
    offset + sketch_size
  } else {
    after_label(image, offset + sketch_size)
  }
}

// Where the chain at an offset ends.
pub spec fn after_chain(image: [u8], offset: Int) -> Int {
  if offset < 0 or offset + 4 > image.size { return offset + 4 }
  offset + 4 + little_endian(image[offset..offset + 4])
}

// Whether the chain at an offset, and each of its segments, is inside the image.
pub spec fn is_whole_chain(image: [u8], offset: Int) -> Bool {
  offset >= 0
    and after_chain(image, offset) + padding_size <= image.size
    and are_whole(image, offset + 4, after_chain(image, offset))
}

pub spec fn are_whole(image: [u8], offset: Int, end: Int) -> Bool {
  decreases max(0, end - offset)

  if offset >= end { return true }
  (is_short_at(image, offset) or is_whole_label(image, offset + sketch_size))
    and are_whole(image, next_segment(image, offset), end)
}

// Whether the segments from `offset` to `end` can be found between two positions, first to last.
pub spec fn fit_forward(
  image: [u8],
  offset: Int,
  end: Int,
  text: [u8],
  from: Int,
  until: Int,
) -> Bool {
  opaque

  decreases max(0, end - offset)
  claim if result { 0 <= from <= until }

  if from < 0 { return false }
  if offset >= end { return from <= until }
  any start in from..text.size + 1 {
    fit_forward(
      image,
      next_segment(image, offset),
      end,
      text,
      segment_end(image, offset, text, start),
      until,
    )
  }
}

// The same, but last to first.
pub spec fn fit_backward(
  image: [u8],
  offset: Int,
  end: Int,
  text: [u8],
  from: Int,
  until: Int,
) -> Bool {
  opaque

  decreases max(0, end - offset)
  claim if result { from <= until }

  if offset >= end { return from <= until }
  any start in 0..text.size + 1 {
    0 <= segment_end(image, offset, text, start) <= until
      and fit_backward(image, next_segment(image, offset), end, text, from, start)
  }
}

pub type Chain { pub readonly image: [u8], pub readonly start: Size, pub readonly end: Size }
  where end + padding_size <= image.size

pub inline fn Chain.at(image: [u8], offset: Size) -> Chain fails Damaged {
  claim succeeds == (after_chain(image, offset) + padding_size <= image.size)
  claim if succeeds {
    result.image == image
      and result.start == offset + 4
      and result.end == after_chain(image, offset)
  }

  end = offset + 4 + (image.le32(offset) else fail Damaged {})
  if end + padding_size > image.size { fail Damaged {} }
  Chain { image, start: offset + 4, end }
}

// Finds each segment after the last, as early as it can be. Returns where the last one ends.
pub inline fn Chain.first_end<margin>(self, haystack: Haystack<margin>, from: Size) -> Size?
    fails Damaged {
  claim terminates
  claim if are_whole(@image, @start, @end) { succeeds }
  claim if succeeds {
    every until in 0..haystack.size {
      fit_forward(@image, @start, @end, haystack.text(), from, until)
        == (result is some(end) and end <= until)
    }
  }

  spec text = haystack.text()
  var offset = @start, position = from
  while offset < @end {
    invariant position >= 0 and same_forward(self, text, offset, position, @start, from)
    invariant if are_whole(@image, @start, @end) { are_whole(@image, offset, @end) }
    decreases (@end - offset, max(0, haystack.size - position))

    if position >= haystack.size { return none }
    if not Tag.at(@image, offset).is_short() {
      segment = Segment.at(@image, offset)
      found = segment.first_end(haystack, position)
      proof first_found(self, text, offset, position, found else nowhere)
      position = try found
      offset = segment.label.end()
      continue
    }

    var passed = 0
    while offset < @end and Tag.at(@image, offset).is_short() and passed < block_size {
      probe = Tag.at(@image, offset).probe()
      starts = candidates(@image, offset, haystack, position)
      distance = lanes.distance_to_next(starts, passed) else {
        proof short_skipped(self, text, offset, position, passed, starts)
        passed = block_size
        break
      }

      proof short_found(self, text, offset, position, passed, passed + distance, starts)
      passed += distance + probe + 1
      offset += sketch_size
    }

    position += passed
  }

  position
}

// Finds each segment before the last, as late as it can be. Returns where the last one starts.
pub inline fn Chain.last_start<margin>(self, haystack: Haystack<margin>, until: Size) -> Size?
    fails Damaged {
  require until <= haystack.size
  claim terminates
  claim if are_whole(@image, @start, @end) { succeeds }
  claim if succeeds and result is some(start) { start <= until }
  claim if succeeds {
    every from in 0..haystack.size + 1 {
      fit_backward(@image, @start, @end, haystack.text(), from, until)
        == (result is some(start) and from <= start)
    }
  }

  spec text = haystack.text()
  var offset = @start, limit = until
  while offset < @end {
    invariant 0 <= limit <= until and same_backward(self, text, offset, limit, @start, until)
    invariant if are_whole(@image, @start, @end) { are_whole(@image, offset, @end) }
    decreases (@end - offset, limit)

    if not Tag.at(@image, offset).is_short() {
      segment = Segment.at(@image, offset)

      // The limit only falls, so this never fails. But a caller that says `must not panic` can't
      // use that proof, and wouldn't be released without the test (test/callers.sh).
      if limit > haystack.size { fail Damaged {} }

      found = segment.last_start(haystack, limit)
      proof last_found(self, text, offset, limit, found else nowhere)
      limit = try found
      offset = segment.label.end()
      continue
    }

    base = max(0, limit - block_size)
    spec first = offset
    var left = limit - base
    while offset < @end and Tag.at(@image, offset).is_short() {
      invariant offset >= first
        and 0 <= left <= limit - base
        and (offset > first or left == limit - base)
      invariant same_backward(self, text, offset, base + left, @start, until)

      probe = Tag.at(@image, offset).probe()
      starts = candidates(@image, offset, haystack, base)
      fitting = lanes.below(starts, max(0, left - probe))
      if fitting == 0 {
        proof short_skipped_back(self, text, offset, base, left, starts)
        if base == 0 { return none }
        left = min(left, probe)
        break
      }

      proof short_found_back(self, text, offset, base, left, lanes.highest(fitting), starts)
      left = lanes.highest(fitting)
      offset += sketch_size
    }

    limit = base + left
  }

  limit
}

// One that isn't short.
type Segment { image: [u8], sketch: Size, label: Label } where sketch + sketch_size <= image.size
  claim not is_short_at(@image, @sketch)
    and @label.tokens() == tokens_at(@image, @sketch + sketch_size)

inline fn Segment.at(image: [u8], offset: Size) -> Segment fails Damaged {
  require offset + sketch_size <= image.size
  proved require not is_short_at(image, offset)

  Segment { image, sketch: offset, label: Label.at(image, offset + sketch_size) }
}

inline fn Segment.candidates<margin>(self, haystack: Haystack<margin>, base: Size) -> u32 {
  require base <= haystack.size

  candidates(@image, @sketch, haystack, base)
}

// Returns the earliest end of a match that starts at this position or later.
simd fn Segment.first_end<margin>(self, haystack: Haystack<margin>, position: Size) -> Size? {
  claim terminates
  claim is_first_end(@image, @sketch, haystack.text(), position, result else nowhere)

  spec text = haystack.text()
  var base = position
  while base < haystack.size {
    invariant base >= position and has_no_match(@image, @sketch, text, position, base)

    var starts = @candidates(haystack, base)
    spec var tried = 0
    while starts != 0 {
      invariant 0 <= tried <= block_size
        and has_no_match(@image, @sketch, text, position, base + tried)
      invariant every lane in 0..block_size {
        if lane < tried {
          not has_bit(starts, lane)
        } else if base + lane <= haystack.size {
          has_bit(starts, lane) == agrees(@image, @sketch, text, base + lane)
        } else {
          true
        }
      }

      decreases starts

      start = base + lanes.lowest(starts)
      proof lanes_have_no_match(@image, @sketch, text, base, tried, start - base, starts)
      if start >= haystack.size { return none }
      if @label.match_at(haystack, start) is some(end) {
        prove segment_end(@image, @sketch, text, start) == end
        return end
      }

      prove segment_end(@image, @sketch, text, start) == nowhere
      starts = lanes.without_lowest(starts)
      spec tried = start - base + 1
    }

    base += block_size
  }

  none
}

// Returns the latest start of a match that ends at the limit or earlier.
simd fn Segment.last_start<margin>(self, haystack: Haystack<margin>, limit: Size) -> Size? {
  require limit <= haystack.size
  claim terminates
  claim if result is some(start) { start <= limit }
  claim is_last_start(@image, @sketch, haystack.text(), limit, result else nowhere)

  spec text = haystack.text()

  // Each token before the first set takes a byte or more, so a later start leaves too little room.
  head = @label.tokens().first_items(limit + 1)
  least_size = head.find_where(token => token == set_open) else head.size
  proof needs_room(@image, @sketch, text, least_size, limit)
  var untried = limit + 1 - least_size

  while untried > 0 {
    invariant untried <= limit + 1 and none_ends_by(@image, @sketch, text, max(0, untried), limit)

    base = max(0, untried - block_size)
    var starts = lanes.below(@candidates(haystack, base), untried - base)
    spec var left = untried - base
    while starts != 0 {
      invariant 0 <= left <= untried - base
        and none_ends_by(@image, @sketch, text, base + left, limit)
      invariant every lane in 0..block_size {
        has_bit(starts, lane) == (lane < left and agrees(@image, @sketch, text, base + lane))
      }

      decreases left

      lane = lanes.highest(starts)
      start = base + lane
      proof lanes_have_no_match(@image, @sketch, text, base, lane + 1, left, starts)
      if start <= limit and @label.match_at(haystack, start) is some(end) and end <= limit {
        return start
      }

      prove not (0 <= segment_end(@image, @sketch, text, start) <= limit)
      starts = lanes.below(starts, lane)
      spec left = lane
    }

    proof lanes_have_no_match(@image, @sketch, text, base, 0, left, starts)
    untried = base
  }

  none
}
