// What it means for a pattern's tokens (pattern.stet) to match an identity. Only proofs use this.

import ./meaning { code_point, is_in_set }
import ./pattern { blank, is_literal, set_close, set_open, stretch }

// Stands for where something ends, if it doesn't match.
pub const nowhere = -1

// Whether the tokens from `at` on match all of the text from `position` on.
pub spec fn fits(tokens: [u8], at: Int, text: [u8], position: Int) -> Bool {
  opaque

  decreases tokens.size - at
  claim if result { 0 <= position <= text.size }

  if at < 0 or position < 0 or position > text.size { return false }
  if at >= tokens.size { return position == text.size }
  if tokens[at] == stretch {
    return any later in position..text.size + 1 { fits(tokens, at + 1, text, later) }
  }

  fits(tokens, next_step(tokens, at), text, step_end(tokens, at, text, position))
}

// A step is a literal byte, a blank or a whole set. These are where it ends, among the tokens and
// in the text.
pub spec fn next_step(tokens: [u8], at: Int) -> Int { (close_of(tokens, at) else at) + 1 }

pub spec fn step_end(tokens: [u8], at: Int, text: [u8], position: Int) -> Int {
  require 0 <= at < tokens.size

  close = close_of(tokens, at) else return token_end(tokens[at], text, position)
  set_end(tokens[at + 1..close], text, position)
}

// Whether these are the indexes of a set's two ends.
pub spec fn is_set(tokens: [u8], open: Int, close: Int) -> Bool {
  0 <= open < close < tokens.size
    and tokens[open] == set_open
    and tokens[close] == set_close
    and every inside in open + 1..close { is_literal(tokens[inside]) }
}

// Where a set that starts at this index ends, and where one that ends at it starts.
pub spec fn close_of(tokens: [u8], open: Int) -> Int? {
  opaque

  claim if result is some(close) { is_set(tokens, open, close) }
  claim every close in 0..tokens.size {
    if is_set(tokens, open, close) { result == close }
  }

  range_list(0, tokens.size).find_where(close => is_set(tokens, open, close))
}

pub spec fn open_of(tokens: [u8], close: Int) -> Int? {
  opaque

  claim if result is some(open) { is_set(tokens, open, close) }
  claim every open in 0..tokens.size {
    if is_set(tokens, open, close) { result == open }
  }

  range_list(0, tokens.size).find_where(open => is_set(tokens, open, close))
}

// Whether the first `count` tokens end inside a set.
pub spec fn cuts_set(tokens: [u8], count: Int) -> Bool {
  any open in 0..count { close_of(tokens, open) is some(close) and count <= close }
}

// A label has no stretch, and doesn't end inside a set.
pub spec fn is_label(tokens: [u8]) -> Bool {
  opaque

  not tokens.has(stretch) and every open in 0..tokens.size {
    tokens[open] != set_open or close_of(tokens, open) is not none
  }
}

// A blank takes one whole character, and a literal takes the same byte.
pub spec fn token_end(token: u8, text: [u8], position: Int) -> Int {
  claim result == nowhere or 0 <= position < result <= text.size

  if position < 0 or position >= text.size { return nowhere }
  if token != blank {
    return if text[position] == token and is_literal(token) { position + 1 } else { nowhere }
  }

  if is_boundary(text, position) { next_boundary(text, position + 1) } else { nowhere }
}

// A set takes what a blank would, if that's one of its characters.
pub spec fn set_end(set: [u8], text: [u8], position: Int) -> Int {
  if is_in_set(set, code_point(text, position)) {
    token_end(blank, text, position)
  } else {
    nowhere
  }
}

// Whether a position isn't inside a character, where UTF-8 has the bytes from 0x80 to 0xbf.
pub spec fn is_boundary(text: [u8], position: Int) -> Bool {
  not (0 <= position < text.size and 0x80 <= text[position] < 0xc0)
}

pub spec fn next_boundary(text: [u8], position: Int) -> Int {
  decreases text.size - position
  claim position <= result <= max(position, text.size) and is_boundary(text, result)
  claim every inside in position..result { not is_boundary(text, inside) }

  if is_boundary(text, position) { position } else { next_boundary(text, position + 1) }
}

// Where the first `count` tokens end, if none of them is a stretch.
pub spec fn prefix_end(tokens: [u8], count: Int, text: [u8], position: Int) -> Int {
  decreases count
  claim if 0 <= count <= tokens.size and position <= text.size and result != nowhere {
    position <= result <= text.size
  }

  if count <= 0 or count > tokens.size { return position }
  if open_of(tokens, count - 1) is some(open) {
    return set_end(tokens[open + 1..count - 1], text, prefix_end(tokens, open, text, position))
  }

  token_end(tokens[count - 1], text, prefix_end(tokens, count - 1, text, position))
}

pub spec fn label_end(tokens: [u8], text: [u8], position: Int) -> Int {
  opaque

  claim if position <= text.size and result != nowhere { position <= result <= text.size }

  prefix_end(tokens, tokens.size, text, position)
}

// Tokens that are the same as the text's bytes take one each.
pub proof fn same_bytes_match(tokens: [u8], count: Int, text: [u8], position: Int) {
  require 0 <= count <= tokens.size, 0 <= position, position + count <= text.size
  require every k in 0..count { tokens[k] == text[position + k] and is_literal(tokens[k]) }
  claim prefix_end(tokens, count, text, position) == position + count

  if count > 0 { same_bytes_match(tokens, count - 1, text, position) }
}

pub proof fn mismatch_lasts(tokens: [u8], count: Int, text: [u8], position: Int) {
  require 0 <= count <= tokens.size, prefix_end(tokens, count, text, position) == nowhere
  require not cuts_set(tokens, count)
  decreases tokens.size - count
  claim label_end(tokens, text, position) == nowhere

  if count < tokens.size {
    mismatch_lasts(tokens, next_step(tokens, count), text, position)
  }
}

pub proof fn next_prefix(tokens: [u8], count: Int, text: [u8], position: Int) {
  require 0 <= count < tokens.size, not cuts_set(tokens, count)

  spec next = next_step(tokens, count)
  spec end = step_end(tokens, count, text, prefix_end(tokens, count, text, position))
  claim not cuts_set(tokens, next) and prefix_end(tokens, next, text, position) == end
  claim if end == nowhere { label_end(tokens, text, position) == nowhere }

  if end == nowhere { mismatch_lasts(tokens, next, text, position) }
}

// Each token before the first set takes a byte or more.
pub proof fn takes_enough(tokens: [u8], count: Int, plain: Int, text: [u8], position: Int) {
  require 0 <= count <= tokens.size, 0 <= plain <= tokens.size
  require every index in 0..plain { tokens[index] != set_open }
  decreases count

  spec end = prefix_end(tokens, count, text, position)
  claim end == nowhere or end >= position + min(count, plain)

  if count > 0 {
    takes_enough(tokens, open_of(tokens, count - 1) else (count - 1), plain, text, position)
  }
}

// A match that starts later ends later.
pub proof fn ends_in_order(tokens: [u8], count: Int, text: [u8], early: Int, late: Int) {
  require 0 <= count <= tokens.size, 0 <= early < late

  spec (first, second) =
    (prefix_end(tokens, count, text, early), prefix_end(tokens, count, text, late))
  claim second == nowhere or first < second

  if count > 0 {
    ends_in_order(tokens, open_of(tokens, count - 1) else (count - 1), text, early, late)
  }
}

// A label is matched as a whole, and then the rest.
pub proof fn label_step(tokens: [u8], at: Int, label: [u8], text: [u8], position: Int) {
  require appears_at(tokens, label, at), is_label(label)
  claim fits(tokens, at, text, position)
    == fits(tokens, at + label.size, text, label_end(label, text, position))

  prefix_step(tokens, at, label, label.size, text, position)
}

proof fn prefix_step(tokens: [u8], at: Int, label: [u8], count: Int, text: [u8], position: Int) {
  require appears_at(tokens, label, at), is_label(label), 0 <= count <= label.size
  require not cuts_set(label, count)
  decreases count
  claim fits(tokens, at, text, position)
    == fits(tokens, at + count, text, prefix_end(label, count, text, position))

  if count > 0 {
    prefix_step(tokens, at, label, open_of(label, count - 1) else (count - 1), text, position)
  }
}

pub spec fn have_same_bytes(tokens: [u8], at: Int, count: Int, text: [u8], position: Int) -> Bool {
  0 <= at
    and at + count <= tokens.size
    and 0 <= position
    and position + count <= text.size
    and every k in 0..count { text[position + k] == tokens[at + k] }
}

pub proof fn literal_step(tokens: [u8], at: Int, count: Int, text: [u8], position: Int) {
  require 0 <= at, 0 <= count, at + count <= tokens.size
  require every index in at..at + count { is_literal(tokens[index]) }
  decreases count
  claim fits(tokens, at, text, position)
    == (have_same_bytes(tokens, at, count, text, position)
      and fits(tokens, at + count, text, position + count))

  if count > 0 { literal_step(tokens, at, count - 1, text, position) }
}

// Only the tokens from `at` on matter.
pub proof fn same_rest_fits(
  tokens: [u8],
  at: Int,
  other: [u8],
  other_at: Int,
  text: [u8],
  position: Int,
) {
  require 0 <= at <= tokens.size, 0 <= other_at <= other.size, tokens[at..] == other[other_at..]
  decreases tokens.size - at
  claim fits(tokens, at, text, position) == fits(other, other_at, text, position)

  if at < tokens.size {
    spec size = next_step(tokens, at) - at
    prove every later in -1..text.size + 1 {
      fits(tokens, at + size, text, later) == fits(other, other_at + size, text, later)
    } by {
      same_rest_fits(tokens, at + size, other, other_at + size, text, later)
    }
  }
}
