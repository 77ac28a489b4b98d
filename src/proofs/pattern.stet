// Why a pattern's tokens match the same identities as the pattern, and have as many literals.

part of pattern

pub proof fn tokens_mean_the_same(pattern: [u8], text: [u8]) {
  require is_utf8(pattern), is_utf8(text)
  claim fits(tokens_of(pattern), 0, text, 0) == matches(pattern, text)

  starts_with_character(pattern)
  starts_with_character(text)
  text_has_no_filler(pattern)
  unfold tokens_of(pattern)
  mean_the_same(pattern, 0, false, tokens_of(pattern), 0, text, 0)
}

pub proof fn tokens_count_the_same(pattern: [u8]) {
  require is_utf8(pattern)
  claim literals_in(tokens_of(pattern)) == literal_count(pattern)

  text_has_no_filler(pattern)
  unfold tokens_of(pattern)
  count_the_same(pattern, 0, false)
}

proof fn count_the_same(pattern: [u8], at: Int, owes_stretch: Bool) {
  require 0 <= at, every byte in pattern { byte < stretch }
  decreases max(0, pattern.size - at)
  claim literals_in(tokens_from(pattern, at, owes_stretch)) == literals_from(pattern, at)

  unfold tokens_from(pattern, at, owes_stretch)
  if at < pattern.size {
    count_the_same(pattern, at + 1, true)
    count_the_same(pattern, at + 1, owes_stretch)
    count_the_same(pattern, unescaped(pattern, at) + 1, false)
  }
}

proof fn starts_with_character(text: [u8]) {
  require is_utf8(text)
  claim is_boundary(text, 0)

  if text.size > 0 { utf8_rest(text) }
}

// A character's first byte says where it ends.
proof fn has_width(text: [u8], at: Int) {
  require is_utf8(text), 0 <= at < text.size, is_boundary(text, at)
  claim next_boundary(text, at + 1) == at + utf8_width(text[at])

  utf8_chars_cut(text, at)
  utf8_rest(text[at..])
  spec width = utf8_width(text[at])
  starts_with_character(text[at..][width..])
  prove is_boundary(text, at + width)
  prove every inside in at + 1..at + width { not is_boundary(text, inside) }
}

// An ASCII byte is a whole character.
proof fn ascii_is_whole(text: [u8], at: Int) {
  require is_utf8(text), 0 <= at < text.size, text[at] < 0x80
  claim is_boundary(text, at + 1)

  has_width(text, at)
}

// Whether the pattern matches from here, or from any later character if a stretch comes first.
spec fn matches_after(
  pattern: [u8],
  at: Int,
  has_stretch: Bool,
  text: [u8],
  position: Int,
) -> Bool {
  if not has_stretch { return matches_from(pattern, at, text, position) }
  any later in position..text.size + 1 {
    is_boundary(text, later) and matches_from(pattern, at, text, later)
  }
}

spec fn are_aligned(pattern: [u8], at: Int, text: [u8], position: Int) -> Bool {
  next_boundary(pattern, at) - at == next_boundary(text, position) - position
}

proof fn mean_the_same(
  pattern: [u8],
  at: Int,
  owes_stretch: Bool,
  tokens: [u8],
  index: Int,
  text: [u8],
  position: Int,
) {
  require is_utf8(pattern), is_utf8(text), every byte in pattern { byte < stretch }
  require 0 <= at <= pattern.size, 0 <= index <= tokens.size, 0 <= position <= text.size
  require tokens[index..] == tokens_from(pattern, at, owes_stretch)
  require are_aligned(pattern, at, text, position), not owes_stretch or is_boundary(pattern, at)
  decreases (pattern.size - at, Int(owes_stretch))
  claim fits(tokens, index, text, position)
    == matches_after(pattern, at, owes_stretch, text, position)

  unfold tokens_from(pattern, at, owes_stretch)
  if at < pattern.size and pattern[at] == '*' {
    ascii_is_whole(pattern, at)
    mean_the_same(pattern, at + 1, true, tokens, index, text, position)
    stretches_merge(pattern, at, owes_stretch, text, position)
  } else if at < pattern.size and pattern[at] == '?' {
    ascii_is_whole(pattern, at)
    prove tokens[index] == blank and tokens[index + 1..] == tokens[index..][1..]
    unfold fits(tokens, index, text, position)
    if position < text.size {
      mean_the_same(
        pattern,
        at + 1,
        owes_stretch,
        tokens,
        index + 1,
        text,
        next_boundary(text, position + 1),
      )
    }

    blank_goes_first(pattern, at, owes_stretch, text, position)
  } else if owes_stretch {
    unfold tokens_from(pattern, at, false)
    prove tokens[index] == stretch and tokens[index + 1..] == tokens[index..][1..]
    prove tokens[index + 1..] == tokens_from(pattern, at, false)
    unfold fits(tokens, index, text, position)
    prove every later in position..text.size + 1 {
      fits(tokens, index + 1, text, later)
        == (is_boundary(text, later) and matches_from(pattern, at, text, later))
    } by {
      if is_boundary(text, later) {
        mean_the_same(pattern, at, false, tokens, index + 1, text, later)
      } else {
        unfold fits(tokens, index + 1, text, later)
        if at < pattern.size and pattern[at] == '\\' { ascii_is_whole(pattern, at) }
        prove at == pattern.size or tokens[index + 1] == tokens[index + 1..][0]
        prove not fits(tokens, index + 2, text, nowhere) by {
          unfold fits(tokens, index + 2, text, nowhere)
        }
      }
    }
  } else {
    unfold fits(tokens, index, text, position)
    unfold matches_from(pattern, at, text, position)
    if at < pattern.size {
      spec literal = unescaped(pattern, at)
      prove tokens[index] == pattern[literal] and tokens[index + 1..] == tokens[index..][1..]
      unfold fits(tokens, index + 1, text, nowhere)
      if position < text.size and text[position] == pattern[literal] {
        stay_aligned(pattern, at, text, position)
        mean_the_same(pattern, literal + 1, false, tokens, index + 1, text, position + 1)
      }
    }
  }
}

proof fn stay_aligned(pattern: [u8], at: Int, text: [u8], position: Int) {
  spec literal = unescaped(pattern, at)

  require is_utf8(pattern), is_utf8(text), 0 <= at < pattern.size, 0 <= position < text.size
  require are_aligned(pattern, at, text, position), text[position] == pattern[literal]

  claim are_aligned(pattern, literal + 1, text, position + 1)

  if literal > at { ascii_is_whole(pattern, at) }
  if is_boundary(text, position) {
    has_width(text, position)
    has_width(pattern, literal)
  }
}

proof fn stretches_merge(pattern: [u8], at: Int, owes_stretch: Bool, text: [u8], position: Int) {
  require 0 <= at < pattern.size,
    pattern[at] == '*',
    0 <= position <= text.size,
    is_boundary(text, position)
  claim matches_after(pattern, at, owes_stretch, text, position)
    == matches_after(pattern, at + 1, true, text, position)

  unfold matches_from(pattern, at, text, position)
  prove every later in position..text.size + 1 {
    if matches_from(pattern, at, text, later) {
      matches_after(pattern, at + 1, true, text, position)
    }
  } by {
    unfold matches_from(pattern, at, text, later)
  }
}

// "*?" matches what "?*" does.
proof fn blank_goes_first(pattern: [u8], at: Int, owes_stretch: Bool, text: [u8], position: Int) {
  spec next = next_boundary(text, position + 1)

  require 0 <= at < pattern.size,
    pattern[at] == '?',
    0 <= position <= text.size,
    is_boundary(text, position)

  claim matches_after(pattern, at, owes_stretch, text, position)
    == (position < text.size and matches_after(pattern, at + 1, owes_stretch, text, next))

  prove every later in position..text.size + 1 {
    matches_from(pattern, at, text, later)
      == (later < text.size and matches_from(pattern, at + 1, text, next_boundary(text, later + 1)))
  } by {
    unfold matches_from(pattern, at, text, later)
  }

  if owes_stretch {
    prove every end in next..text.size + 1 {
      if is_boundary(text, end) and matches_from(pattern, at + 1, text, end) {
        matches_after(pattern, at, true, text, position)
      }
    } by {
      spec start = last_boundary(text, position, end - 1)
      prove next_boundary(text, start + 1) == end and matches_from(pattern, at, text, start)
    }

    prove every later in position..text.size { next <= next_boundary(text, later + 1) }
  }
}

spec fn last_boundary(text: [u8], first: Int, position: Int) -> Int {
  decreases max(0, position - first)
  claim if first <= position { first <= result <= position }
  claim result == first or is_boundary(text, result)
  claim every inside in result + 1..position + 1 { not is_boundary(text, inside) }

  if position <= first { return first }
  if is_boundary(text, position) { position } else { last_boundary(text, first, position - 1) }
}

spec fn is_irregular(pattern: [u8], at: Int) -> Bool {
  0 <= at < pattern.size
    and (pattern[at] == '\\'
      or (at > 0 and pattern[at - 1] == '*' and (pattern[at] == '*' or pattern[at] == '?')))
}

spec fn token_for(byte: u8) -> u8 {
  if byte == '*' { stretch } else if byte == '?' { blank } else { byte }
}

proof fn regular_tokens(pattern: [u8], at: Int) {
  require 0 <= at <= pattern.size,
    every other in 0..pattern.size { not is_irregular(pattern, other) }
  decreases pattern.size - at

  spec tokens = tokens_from(pattern, at, false)
  claim tokens.size == pattern.size - at
    and every k in 0..tokens.size { tokens[k] == token_for(pattern[at + k]) }

  unfold tokens_from(pattern, at, false)
  if at < pattern.size {
    regular_tokens(pattern, at + 1)
    prove not is_irregular(pattern, at) and not is_irregular(pattern, at + 1)
    unfold tokens_from(pattern, at + 1, true)
    unfold tokens_from(pattern, at + 1, false)
    prove tokens == [token_for(pattern[at])] + tokens_from(pattern, at + 1, false)
  }
}
