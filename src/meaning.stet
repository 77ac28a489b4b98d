// What a pattern means, in the spec's terms. The package's claims rest on this, so it's meant to be
// read. Both the pattern and the identity are UTF-8, and positions count their bytes.

import ./glob { is_boundary, next_boundary }

pub spec fn matches(pattern: [u8], identity: [u8]) -> Bool { matches_from(pattern, 0, identity, 0) }

pub spec fn matches_from(pattern: [u8], at: Int, identity: [u8], position: Int) -> Bool {
  opaque

  decreases max(0, pattern.size - at)

  if at < 0 or position < 0 or position > identity.size { return false }
  if at >= pattern.size { return position == identity.size }
  if pattern[at] == '*' {
    return any later in position..identity.size + 1 {
      is_boundary(identity, later) and matches_from(pattern, at + 1, identity, later)
    }
  }

  if position == identity.size { return false }
  if pattern[at] == '?' {
    return matches_from(pattern, at + 1, identity, next_boundary(identity, position + 1))
  }

  if pattern[at] == '[' {
    return is_in_set(
      pattern[at + 1..closing_bracket(pattern, at + 1)],
      code_point(identity, position),
    )
      and matches_from(
        pattern,
        after_set(pattern, at),
        identity,
        next_boundary(identity, position + 1),
      )
  }

  literal = unescaped(pattern, at)
  identity[position] == pattern[literal]
    and matches_from(pattern, literal + 1, identity, position + 1)
}

// The first `]` from here on that isn't escaped. `pack` refuses a set that has none.
pub spec fn closing_bracket(pattern: [u8], at: Int) -> Int {
  require 0 <= at <= pattern.size
  decreases pattern.size - at
  claim at <= result <= pattern.size and (result == pattern.size or pattern[result] == ']')

  if at == pattern.size or pattern[at] == ']' { return at }
  closing_bracket(pattern, unescaped(pattern, at) + 1)
}

pub spec fn after_set(pattern: [u8], open: Int) -> Int {
  require 0 <= open < pattern.size

  min(closing_bracket(pattern, open + 1) + 1, pattern.size)
}

// Takes what's between a set's brackets.
pub spec fn is_in_set(set: [u8], code: Int) -> Bool {
  opaque

  if set.first() is some('!' | '^') { not lists(set, 1, code) } else { lists(set, 0, code) }
}

// From the left, a character, a dash and another character make a range.
pub spec fn lists(set: [u8], at: Int, code: Int) -> Bool {
  decreases max(0, set.size - at)

  if at < 0 or at >= set.size { return false }
  (low, dash) = member_at(set, at)
  if dash + 1 < set.size and set[dash] == '-' {
    (high, end) = member_at(set, dash + 1)
    return low <= code <= high or lists(set, end, code)
  }

  code == low or lists(set, dash, code)
}

// The code point of one of a set's characters, which may be escaped, and where it ends.
pub spec fn member_at(set: [u8], at: Int) -> (Int, Int) {
  require 0 <= at < set.size

  start = unescaped(set, at)
  (code_point(set, start), start + utf8_width(set[start]))
}

// UTF-8 has a code point's highest bits at the end of its first byte, and six in each later one.
pub spec fn code_point(text: [u8], at: Int) -> Int {
  opaque

  if at < 0 or at >= text.size or at + utf8_width(text[at]) > text.size { return -1 }
  match text[at..at + utf8_width(text[at])] {
    [a, b] => a % 32 * 64 + b % 64
    [a, b, c] => (a % 16 * 64 + b % 64) * 64 + c % 64
    [a, b, c, d] => ((a % 8 * 64 + b % 64) * 64 + c % 64) * 64 + d % 64
    else => text[at]
  }
}

// How many characters of a pattern aren't wildcards, parts of a set, or the backslashes that escape
// others.
pub spec fn literal_count(pattern: [u8]) -> Int { literals_from(pattern, 0) }

pub spec fn literals_from(pattern: [u8], at: Int) -> Int {
  decreases max(0, pattern.size - at)

  if at < 0 or at >= pattern.size { return 0 }
  if pattern[at] == '*' or pattern[at] == '?' { return literals_from(pattern, at + 1) }
  if pattern[at] == '[' { return literals_from(pattern, after_set(pattern, at)) }
  literal = unescaped(pattern, at)
  Int(is_boundary(pattern, literal)) + literals_from(pattern, literal + 1)
}

pub spec fn set_count(pattern: [u8]) -> Int { sets_from(pattern, 0) }

pub spec fn sets_from(pattern: [u8], at: Int) -> Int {
  decreases max(0, pattern.size - at)

  if at < 0 or at >= pattern.size { return 0 }
  if pattern[at] == '[' { return 1 + sets_from(pattern, after_set(pattern, at)) }
  sets_from(pattern, unescaped(pattern, at) + 1)
}

// Passes over a backslash.
pub spec fn unescaped(pattern: [u8], at: Int) -> Int {
  if 0 <= at < pattern.size - 1 and pattern[at] == '\\' { at + 1 } else { at }
}
