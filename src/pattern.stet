// Turns a pattern's text into tokens of one byte each. Literal text stays as its UTF-8, and the two
// wildcards get bytes that UTF-8 never uses, so no byte of an identity can be mistaken for one.

pub const stretch: u8 = 0xfe
pub const blank: u8 = 0xff

// The offset is that of a backslash that isn't followed by `*`, `?` or another backslash.
pub data BadEscape { offset: Size }

// Each run of wildcards becomes its blanks and then at most one stretch, which matches the same
// identities. So whatever follows a stretch is literal, and a lookup can search ahead for it.
pub fn tokenize(pattern: Str) -> List<u8> fails BadEscape {
  var tokens = List<u8>(), owes_stretch = false, at = 0
  while at < pattern.size {
    match pattern[at] {
      '*' => owes_stretch = true
      '?' => tokens.push(blank)
      else => {
        if pattern[at] == '\\' {
          if pattern.get(at + 1) is not some('*' | '?' | '\\') { fail BadEscape { offset: at } }
          at += 1
        }

        if owes_stretch { tokens.push(stretch) }
        owes_stretch = false
        tokens.push(pattern[at])
      }
    }

    at += 1
  }

  if owes_stretch { tokens.push(stretch) }
  tokens
}

// Returns the byte that a pattern starts with, unless it's empty or starts with a wildcard.
pub fn first_literal(pattern: Str) -> u8? {
  match try pattern.get(0) {
    '*' | '?' => none
    '\\' => pattern.get(1)
    else => pattern[0]
  }
}

// Does what tokenize does without allocating, and returns the number of tokens. In nearly all
// patterns, each byte is one token.
pub fn write_tokens(pattern: Str, edit out: [u8]) -> Size fails BadEscape {
  require out.size == pattern.size

  var irregular = u8(pattern.get(0) == '\\')
  for at in 1..pattern.size {
    (before, byte) = (pattern[at - 1], pattern[at])
    irregular |= u8((byte == '\\') | ((before == '*') & ((byte == '*') | (byte == '?'))))
  }

  if irregular != 0 {
    tokens = tokenize(pattern)
    out[..tokens.size].copy_from(tokens)
    return tokens.size
  }

  for at, byte in pattern.bytes {
    out[at] = if byte == '*' { stretch } else if byte == '?' { blank } else { byte }
  }

  pattern.size
}
