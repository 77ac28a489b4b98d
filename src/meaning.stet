// What a pattern means, in the spec's terms. The package's claims rest on this, so it's meant to be
// read. Both the pattern and the identity are UTF-8, and positions count their bytes.

import ./glob { is_boundary, next_boundary }

pub spec fn matches(pattern: [u8], identity: [u8]) -> Bool { matches_from(pattern, 0, identity, 0) }

pub spec fn matches_from(pattern: [u8], at: Int, identity: [u8], position: Int) -> Bool {
  opaque

  decreases max(0, pattern.size - at)

  if at < 0 or position < 0 or position > identity.size { return false }
  if at >= pattern.size { return position == identity.size }
  if pattern[at] == '*' {
    return any later in position..identity.size + 1 {
      is_boundary(identity, later) and matches_from(pattern, at + 1, identity, later)
    }
  }

  if position == identity.size { return false }
  if pattern[at] == '?' {
    return matches_from(pattern, at + 1, identity, next_boundary(identity, position + 1))
  }

  literal = unescaped(pattern, at)
  identity[position] == pattern[literal]
    and matches_from(pattern, literal + 1, identity, position + 1)
}

// How many characters of a pattern aren't wildcards, or the backslashes that escape others.
pub spec fn literal_count(pattern: [u8]) -> Int { literals_from(pattern, 0) }

pub spec fn literals_from(pattern: [u8], at: Int) -> Int {
  decreases max(0, pattern.size - at)

  if at < 0 or at >= pattern.size { return 0 }
  if pattern[at] == '*' or pattern[at] == '?' { return literals_from(pattern, at + 1) }
  literal = unescaped(pattern, at)
  Int(is_boundary(pattern, literal)) + literals_from(pattern, literal + 1)
}

// Passes over a backslash.
pub spec fn unescaped(pattern: [u8], at: Int) -> Int {
  if 0 <= at < pattern.size - 1 and pattern[at] == '\\' { at + 1 } else { at }
}
