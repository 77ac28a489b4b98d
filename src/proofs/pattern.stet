// Why a pattern's tokens match the same identities as the pattern, and have as many literals and
// sets.

part of pattern

pub proof fn tokens_mean_the_same(pattern: [u8], text: [u8]) {
  require is_utf8(pattern), is_utf8(text)
  claim fits(tokens_of(pattern), 0, text, 0) == matches(pattern, text)

  mean_the_same(pattern, 0, false, tokens_of(pattern), 0, text, 0)
}

pub proof fn tokens_count_the_same(pattern: [u8]) {
  require is_utf8(pattern)
  claim literals_in(tokens_of(pattern)) == literal_count(pattern)
  claim sets_in(tokens_of(pattern)) == set_count(pattern)

  count_the_same(pattern, 0, false, tokens_of(pattern), 0)
}

proof fn count_the_same(pattern: [u8], at: Int, owes_stretch: Bool, tokens: [u8], index: Int) {
  require 0 <= at, every byte in pattern { is_literal(byte) }
  require 0 <= index <= tokens.size, tokens[index..] == tokens_from(pattern, at, owes_stretch)
  decreases (max(0, pattern.size - at), Int(owes_stretch))
  claim literals_after(tokens, index, false) == literals_from(pattern, at)
  claim sets_in(tokens_from(pattern, at, owes_stretch)) == sets_from(pattern, at)

  unfold tokens_from(pattern, at, owes_stretch)
  if at >= pattern.size { return }
  if pattern[at] == '*' {
    count_the_same(pattern, at + 1, true, tokens, index)
  } else if pattern[at] == '?' {
    count_the_same(pattern, at + 1, owes_stretch, tokens, index + 1)
  } else if owes_stretch {
    count_the_same(pattern, at, false, tokens, index + 1)
  } else if pattern[at] == '[' {
    spec close = index + closing_bracket(pattern, at + 1) - at
    set_tokens(pattern, at, tokens, index)
    set_has_no_literals(tokens, index + 1, close)
    count_the_same(pattern, after_set(pattern, at), false, tokens, close + 1)
  } else {
    count_the_same(pattern, unescaped(pattern, at) + 1, false, tokens, index + 1)
  }
}

// A set's tokens have its text between their two ends.
proof fn set_tokens(pattern: [u8], at: Int, tokens: [u8], index: Int) {
  require 0 <= at < pattern.size, pattern[at] == '[', every byte in pattern { is_literal(byte) }
  require 0 <= index <= tokens.size, tokens[index..] == tokens_from(pattern, at, false)

  spec set = pattern[at + 1..closing_bracket(pattern, at + 1)]
  spec close = index + 1 + set.size
  claim is_set(tokens, index, close)
    and tokens[index + 1..close] == set
    and tokens[close + 1..] == tokens_from(pattern, after_set(pattern, at), false)
}

proof fn set_has_no_literals(tokens: [u8], at: Int, close: Int) {
  require 0 <= at <= close < tokens.size, tokens[close] == set_close
  require every inside in at..close { is_literal(tokens[inside]) }
  decreases close - at
  claim literals_after(tokens, at, true) == literals_after(tokens, close + 1, false)

  if at < close { set_has_no_literals(tokens, at + 1, close) }
}

proof fn literals_without_sets(tokens: [u8], at: Int) {
  require 0 <= at <= tokens.size
  decreases tokens.size - at
  claim tokens.has(set_open)
    or literals_after(tokens, at, false) == tokens[at..].count(token => starts_literal(token))

  if at < tokens.size { literals_without_sets(tokens, at + 1) }
}

// Whether the pattern matches from here, or from any later character if a stretch comes first.
spec fn matches_after(
  pattern: [u8],
  at: Int,
  has_stretch: Bool,
  text: [u8],
  position: Int,
) -> Bool {
  if not has_stretch { return matches_from(pattern, at, text, position) }
  any later in position..text.size + 1 {
    is_boundary(text, later) and matches_from(pattern, at, text, later)
  }
}

spec fn are_aligned(pattern: [u8], at: Int, text: [u8], position: Int) -> Bool {
  next_boundary(pattern, at) - at == next_boundary(text, position) - position
}

proof fn mean_the_same(
  pattern: [u8],
  at: Int,
  owes_stretch: Bool,
  tokens: [u8],
  index: Int,
  text: [u8],
  position: Int,
) {
  require is_utf8(pattern), is_utf8(text), every byte in pattern { is_literal(byte) }
  require 0 <= at <= pattern.size, 0 <= index <= tokens.size, 0 <= position <= text.size
  require tokens[index..] == tokens_from(pattern, at, owes_stretch)
  require are_aligned(pattern, at, text, position), not owes_stretch or is_boundary(pattern, at)
  decreases (pattern.size - at, Int(owes_stretch))
  claim fits(tokens, index, text, position)
    == matches_after(pattern, at, owes_stretch, text, position)

  unfold tokens_from(pattern, at, owes_stretch)
  if at < pattern.size and pattern[at] == '*' {
    mean_the_same(pattern, at + 1, true, tokens, index, text, position)
  } else if at < pattern.size and pattern[at] == '?' {
    if position < text.size {
      mean_the_same(
        pattern,
        at + 1,
        owes_stretch,
        tokens,
        index + 1,
        text,
        next_boundary(text, position + 1),
      )
    }

    blank_goes_first(pattern, at, owes_stretch, text, position)
  } else if owes_stretch {
    prove every later in position..text.size + 1 {
      fits(tokens, index + 1, text, later)
        == (is_boundary(text, later) and matches_from(pattern, at, text, later))
    } by {
      if is_boundary(text, later) {
        mean_the_same(pattern, at, false, tokens, index + 1, text, later)
      }
    }
  } else if at < pattern.size and pattern[at] == '[' {
    spec close = index + closing_bracket(pattern, at + 1) - at
    set_tokens(pattern, at, tokens, index)
    prove close_of(tokens, index) == close
    prove is_boundary(pattern, after_set(pattern, at)) and is_boundary(text, position)
    unfold fits(tokens, index, text, position)
    unfold matches_from(pattern, at, text, position)
    if position < text.size {
      spec next = next_boundary(text, position + 1)
      mean_the_same(pattern, after_set(pattern, at), false, tokens, close + 1, text, next)
    }
  } else {
    unfold fits(tokens, index, text, position)
    unfold matches_from(pattern, at, text, position)
    if at < pattern.size {
      spec literal = unescaped(pattern, at)
      if position < text.size and text[position] == pattern[literal] {
        mean_the_same(pattern, literal + 1, false, tokens, index + 1, text, position + 1)
      }
    }
  }
}

// "*?" matches what "?*" does.
proof fn blank_goes_first(pattern: [u8], at: Int, owes_stretch: Bool, text: [u8], position: Int) {
  spec next = next_boundary(text, position + 1)

  require 0 <= at < pattern.size,
    pattern[at] == '?',
    0 <= position <= text.size,
    is_boundary(text, position)

  claim matches_after(pattern, at, owes_stretch, text, position)
    == (position < text.size and matches_after(pattern, at + 1, owes_stretch, text, next))

  if owes_stretch {
    prove every end in next..text.size + 1 {
      if is_boundary(text, end) and matches_from(pattern, at + 1, text, end) {
        matches_after(pattern, at, true, text, position)
      }
    }
  }
}

spec fn is_irregular(pattern: [u8], at: Int) -> Bool {
  0 <= at < pattern.size
    and (pattern[at] == '\\'
      or pattern[at] == '['
      or (at > 0 and pattern[at - 1] == '*' and (pattern[at] == '*' or pattern[at] == '?')))
}

spec fn token_for(byte: u8) -> u8 {
  if byte == '*' { stretch } else if byte == '?' { blank } else { byte }
}

proof fn regular_tokens(pattern: [u8], at: Int) {
  require 0 <= at <= pattern.size,
    every other in 0..pattern.size { not is_irregular(pattern, other) }
  decreases pattern.size - at

  spec tokens = tokens_from(pattern, at, false)
  claim tokens.size == pattern.size - at
    and every k in 0..tokens.size { tokens[k] == token_for(pattern[at + k]) }

  if at < pattern.size { regular_tokens(pattern, at + 1) }
}
