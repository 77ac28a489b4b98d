// Why taking each segment as early, or as late, as it can be loses no match.

part of chain

spec fn has_no_match(image: [u8], offset: Int, text: [u8], from: Int, until: Int) -> Bool {
  every start in from..until { segment_end(image, offset, text, start) == nowhere }
}

spec fn none_ends_by(image: [u8], offset: Int, text: [u8], from: Int, limit: Int) -> Bool {
  every start in from..text.size + 1 { not (0 <= segment_end(image, offset, text, start) <= limit) }
}

spec fn is_first_end(image: [u8], offset: Int, text: [u8], from: Int, found: Int) -> Bool {
  if found == nowhere { return has_no_match(image, offset, text, from, text.size) }
  any start in from..text.size + 1 {
    segment_end(image, offset, text, start) == found
      and has_no_match(image, offset, text, from, start)
  }
}

spec fn is_last_start(image: [u8], offset: Int, text: [u8], limit: Int, found: Int) -> Bool {
  none_ends_by(image, offset, text, found + 1, limit)
    and (found == nowhere or 0 <= segment_end(image, offset, text, found) <= limit)
}

// Whether a search gets the same answers from either of two segments and positions.
spec fn same_forward(
  chain: Chain,
  text: [u8],
  offset: Int,
  from: Int,
  other: Int,
  other_from: Int,
) -> Bool {
  every until in 0..text.size {
    fit_forward(chain.image, offset, chain.end, text, from, until)
      == fit_forward(chain.image, other, chain.end, text, other_from, until)
  }
}

spec fn same_backward(
  chain: Chain,
  text: [u8],
  offset: Int,
  until: Int,
  other: Int,
  other_until: Int,
) -> Bool {
  every from in 0..text.size + 1 {
    fit_backward(chain.image, offset, chain.end, text, from, until)
      == fit_backward(chain.image, other, chain.end, text, from, other_until)
  }
}

proof fn lanes_have_no_match(
  image: [u8],
  offset: Int,
  text: [u8],
  base: Int,
  first: Int,
  end: Int,
  starts: u32,
) {
  require 0 <= first, end <= block_size
  require every lane in first..end { not has_bit(starts, lane) }
  require every lane in first..end {
    if base + lane <= text.size {
      has_bit(starts, lane) == agrees(image, offset, text, base + lane)
    }
  }

  claim has_no_match(image, offset, text, base + first, base + end)
}

proof fn needs_room(image: [u8], offset: Int, text: [u8], size: Int, limit: Int) {
  spec tokens = tokens_at(image, offset + sketch_size)

  require not is_short_at(image, offset), 0 <= size <= tokens.size
  require every index in 0..size { tokens[index] != set_open }

  claim none_ends_by(image, offset, text, limit + 1 - size, limit)

  prove every start in limit + 1 - size..text.size + 1 {
    not (0 <= segment_end(image, offset, text, start) <= limit)
  } by {
    takes_enough(tokens, tokens.size, size, text, start)
  }
}

pub proof fn more_room_forward(
  image: [u8],
  offset: Int,
  end: Int,
  text: [u8],
  early: Int,
  late: Int,
  until: Int,
) {
  require 0 <= early <= late
  claim if fit_forward(image, offset, end, text, late, until) {
    fit_forward(image, offset, end, text, early, until)
  }
}

proof fn segments_end_in_order(image: [u8], offset: Int, text: [u8], early: Int, late: Int) {
  require 0 <= early <= late

  spec second = segment_end(image, offset, text, late)
  claim second == nowhere or segment_end(image, offset, text, early) <= second

  spec tokens = tokens_at(image, offset + sketch_size)
  if early < late { ends_in_order(tokens, tokens.size, text, early, late) }
}

proof fn taken(chain: Chain, text: [u8], offset: Int, start: Int) {
  spec (image, found) = (chain.image, segment_end(chain.image, offset, text, start))
  spec next = next_segment(image, offset)

  require offset < chain.end, found != nowhere

  claim same_forward(chain, text, next, found, offset, start)

  prove every until in 0..text.size {
    fit_forward(image, next, chain.end, text, found, until)
      == fit_forward(image, offset, chain.end, text, start, until)
  } by {
    prove every later in start..text.size + 1 {
      if fit_forward(image, next, chain.end, text, segment_end(image, offset, text, later), until) {
        fit_forward(image, next, chain.end, text, found, until)
      }
    } by {
      segments_end_in_order(image, offset, text, start, later)
    }
  }
}

proof fn first_found(chain: Chain, text: [u8], offset: Int, from: Int, found: Int) {
  spec next = next_segment(chain.image, offset)

  require offset < chain.end,
    0 <= from <= text.size,
    is_first_end(chain.image, offset, text, from, found)

  claim same_forward(chain, text, next, found, offset, from)

  if found != nowhere {
    prove every start in from..text.size + 1 {
      if segment_end(chain.image, offset, text, start) == found
          and has_no_match(chain.image, offset, text, from, start) {
        same_forward(chain, text, next, found, offset, from)
      }
    } by {
      taken(chain, text, offset, start)
    }
  }
}

spec fn are_candidates(starts: u32, image: [u8], offset: Int, text: [u8], base: Int) -> Bool {
  every lane in 0..block_size {
    if base + lane <= text.size {
      has_bit(starts, lane) == agrees(image, offset, text, base + lane)
    }
  }
}

proof fn short_skipped(chain: Chain, text: [u8], offset: Int, base: Int, passed: Int, starts: u32) {
  require offset < chain.end, 0 <= base, 0 <= passed < block_size
  require are_candidates(starts, chain.image, offset, text, base)
  require every lane in passed..block_size { not has_bit(starts, lane) }
  claim same_forward(chain, text, offset, base + block_size, offset, base + passed)
}

proof fn short_found(
  chain: Chain,
  text: [u8],
  offset: Int,
  base: Int,
  passed: Int,
  first: Int,
  starts: u32,
) {
  require offset < chain.end,
    is_short_at(chain.image, offset),
    0 <= base,
    0 <= passed <= first < block_size
  require are_candidates(starts, chain.image, offset, text, base), has_bit(starts, first)
  require every lane in passed..first { not has_bit(starts, lane) }
  claim same_forward(
    chain,
    text,
    offset + sketch_size,
    base + first + tag_at(chain.image, offset).probe() + 1,
    offset,
    base + passed,
  )
}

proof fn last_found(chain: Chain, text: [u8], offset: Int, limit: Int, found: Int) {
  spec (image, next) = (chain.image, next_segment(chain.image, offset))

  require offset < chain.end, is_last_start(image, offset, text, limit, found)

  claim same_backward(chain, text, next, found, offset, limit)
}

proof fn short_skipped_back(
  chain: Chain,
  text: [u8],
  offset: Int,
  base: Int,
  left: Int,
  starts: u32,
) {
  spec image = chain.image

  require offset < chain.end, is_short_at(image, offset), 0 <= base, 0 <= left <= block_size
  require are_candidates(starts, image, offset, text, base)
  require every lane in 0..left - tag_at(image, offset).probe() { not has_bit(starts, lane) }

  spec limit = if base == 0 { nowhere } else { base + min(left, tag_at(image, offset).probe()) }
  claim same_backward(chain, text, offset, limit, offset, base + left)
}

proof fn short_found_back(
  chain: Chain,
  text: [u8],
  offset: Int,
  base: Int,
  left: Int,
  last: Int,
  starts: u32,
) {
  spec image = chain.image

  require offset < chain.end,
    is_short_at(image, offset),
    0 <= base,
    left <= block_size,
    base + left <= text.size
  require are_candidates(starts, image, offset, text, base)
  require 0 <= last < left - tag_at(image, offset).probe(), has_bit(starts, last)
  require every lane in last + 1..left - tag_at(image, offset).probe() { not has_bit(starts, lane) }

  claim same_backward(chain, text, offset + sketch_size, base + last, offset, base + left)
}
