// Checks that a chain, a tail or a finder in an image stands for the tokens that it's meant to.
// Each check fails if it doesn't. audit.stet puts them together.

part proofs/spelling

import ./chain {
  Chain, after_chain, are_whole, fit_backward, fit_forward, is_whole_chain, next_segment,
  segment_end,
}
import ./errors { Damaged }
import ./glob { fits, is_label, label_end, label_step, literal_step }
import ./haystack { padded }
import ./label { Label, after_label, find_close, is_whole_label, padding_size, tokens_at }
import ./leaf { is_whole_tail, tail_fits }
import ./pattern { is_literal, set_open, stretch }
import ./search { groups_for, may_start, tables_size }
import ./sketch { Tag, agrees, is_short_at, sketch_size, tag_at }

pub inline fn check(holds: Bool) fails Damaged {
  if not holds { fail Damaged {} }
}

pub fn has_at(tokens: [u8], part: [u8], at: Size) -> Bool {
  claim result == appears_at(tokens, part, at)

  at + part.size <= tokens.size and tokens[at..at + part.size] == part
}

pub spec fn are_literal(tokens: [u8], at: Int, count: Int) -> Bool {
  0 <= at
    and at + count <= tokens.size
    and every index in at..at + count { is_literal(tokens[index]) }
}

pub fn check_literal(tokens: [u8], at: Size, count: Size) fails Damaged {
  claim if succeeds { are_literal(tokens, at, count) }

  check(at + count <= tokens.size)
  for index in at..at + count { check(is_literal(tokens[index])) }
}

pub fn check_label(tokens: [u8]) fails Damaged {
  claim if succeeds { is_label(tokens) }

  check(not tokens.has(stretch))
  for open in tokens.find_or_end(set_open)..tokens.size {
    check(tokens[open] != set_open or find_close(tokens, open) is not none)
  }
}

spec fn is_sketch(image: [u8], offset: Int, tokens: [u8], at: Int) -> Bool {
  if offset < 0 or offset + sketch_size > image.size { return false }
  if tag_at(image, offset).is_anywhere() { return tokens.get(at) == set_open }
  probe = tag_at(image, offset).probe()
  are_literal(tokens, at, probe + 1)
    and image[offset] == tokens[at]
    and image[offset + 1] == tokens[at + probe / 2]
    and image[offset + 2] == tokens[at + probe]
}

fn check_sketch(image: [u8], offset: Size, tokens: [u8], at: Size) fails Damaged {
  claim if succeeds { is_sketch(image, offset, tokens, at) }

  check(offset + sketch_size <= image.size)
  if Tag.at(image, offset).is_anywhere() { return check(tokens.get(at) == set_open) }
  probe = Tag.at(image, offset).probe()
  check_literal(tokens, at, probe + 1)
  check(image[offset..offset + 3] == [tokens[at], tokens[at + probe / 2], tokens[at + probe]])
}

spec fn is_segment(image: [u8], offset: Int, tokens: [u8]) -> Bool {
  opaque

  is_sketch(image, offset, tokens, 0)
    and is_label(tokens)
    and if is_short_at(image, offset) {
      tokens.size == tag_at(image, offset).probe() + 1
    } else {
      tokens == tokens_at(image, offset + sketch_size)
    }
}

// Returns the offset of the next segment.
fn check_segment(image: [u8], offset: Size, tokens: [u8]) -> Size fails Damaged {
  claim if succeeds {
    is_segment(image, offset, tokens) and result == next_segment(image, offset)
  }

  claim if succeeds {
    is_short_at(image, offset) or is_whole_label(image, offset + sketch_size)
  }

  check_sketch(image, offset, tokens, 0)
  check_label(tokens)
  if Tag.at(image, offset).is_short() {
    check(tokens.size == Tag.at(image, offset).probe() + 1)
    return offset + sketch_size
  }

  label = Label.at(image, offset + sketch_size)
  check(label.tokens() == tokens)
  label.end()
}

// Whether the chain at an offset has these tokens' segments, first to last. They start and end with
// a stretch.
pub spec fn is_forward_chain(image: [u8], offset: Int, tokens: [u8]) -> Bool {
  is_whole_chain(image, offset)
    and spells_forward(image, offset + 4, after_chain(image, offset), tokens, 0)
}

pub fn check_forward_chain(chain: Chain, tokens: [u8]) fails Damaged {
  spec image = chain.image
  claim if succeeds {
    are_whole(image, chain.start, chain.end)
      and spells_forward(image, chain.start, chain.end, tokens, 0)
  }

  check(tokens.first() == stretch)
  var offset = chain.start, at = 0
  while offset < chain.end {
    invariant 0 <= at < tokens.size and tokens[at] == stretch
    invariant if are_whole(image, offset, chain.end) { are_whole(image, chain.start, chain.end) }
    invariant if spells_forward(image, offset, chain.end, tokens, at) {
      spells_forward(image, chain.start, chain.end, tokens, 0)
    }

    next = at + 1 + (tokens[at + 1..].find(stretch) else fail Damaged {})
    (offset, at) = (check_segment(chain.image, offset, tokens[at + 1..next]), next)
  }

  check(at + 1 == tokens.size)
}

// Whether the tail at an offset has these tokens, which start with a stretch.
pub spec fn is_tail(image: [u8], offset: Int, tokens: [u8]) -> Bool {
  opaque

  claim if result { is_whole_tail(image, offset) }

  (suffix, chain) = (tokens_at(image, offset + 4), after_label(image, offset + 4))
  cut = tokens.size - suffix.size
  is_whole_tail(image, offset)
    and appears_at(tokens, suffix, cut)
    and is_label(suffix)
    and spells_backward(image, chain + 4, after_chain(image, chain), tokens, cut - 1)
}

pub fn check_tail(image: [u8], tail: Size, tokens: [u8]) fails Damaged {
  claim if succeeds { is_tail(image, tail, tokens) }

  suffix = Label.at(image, tail + 4)
  chain = Chain.at(image, suffix.end())
  var offset = chain.start, at = tokens.size - suffix.size - 1
  check(at >= 0 and tokens[at] == stretch)
  check(has_at(tokens, suffix.tokens(), at + 1))
  check_label(suffix.tokens())
  spec last = at
  while offset < chain.end {
    invariant 0 <= at < tokens.size and tokens[at] == stretch
    invariant if are_whole(image, offset, chain.end) { are_whole(image, chain.start, chain.end) }
    invariant if spells_backward(image, offset, chain.end, tokens, at) {
      spells_backward(image, chain.start, chain.end, tokens, last)
    }

    next = tokens[..at].find_last(stretch) else fail Damaged {}
    (offset, at) = (check_segment(image, offset, tokens[next + 1..at]), next)
  }

  check(at == 0)
}

// Whether a finder lets its node start wherever these tokens match.
pub spec fn passes_finder(image: [u8], finder: Int, tokens: [u8], at: Int) -> Bool {
  opaque

  if finder < 0 or finder + sketch_size > image.size { return false }
  if not tag_at(image, finder).is_filter() { return is_sketch(image, finder, tokens, at) }
  are_literal(tokens, at, max(1, tag_at(image, finder).depth()))
    and groups_for(image, finder, 0, padded(tokens, at))
        & groups_for(image, finder, 1, padded(tokens, at + 1))
        & groups_for(image, finder, 2, padded(tokens, at + 2))
      != 0
}

pub fn check_finder(image: [u8], finder: Size, tokens: [u8], at: Size) fails Damaged {
  claim if succeeds { passes_finder(image, finder, tokens, at) }

  check(finder + sketch_size <= image.size)
  if not Tag.at(image, finder).is_filter() { return check_sketch(image, finder, tokens, at) }
  check_literal(tokens, at, max(1, Tag.at(image, finder).depth()))
  firsts = token_groups(image, finder, 0, tokens, at)
  seconds = token_groups(image, finder, 1, tokens, at)
  check(firsts & seconds & token_groups(image, finder, 2, tokens, at) != 0)
}

fn token_groups(image: [u8], finder: Size, place: u8, tokens: [u8], at: Size) -> u8 fails Damaged {
  require finder + sketch_size <= image.size
  claim if succeeds {
    result == groups_for(image, finder, place, padded(tokens, at + place))
  }

  if place > 0 and place >= Tag.at(image, finder).depth() { return 0xff }
  tables = finder + sketch_size + Int(place) * tables_size
  check(tables + tables_size <= image.size)
  byte = tokens.get(at + place) else fail Damaged {}
  image[tables + (byte & 15)] & image[tables + 16 + (byte >> 4)]
}
