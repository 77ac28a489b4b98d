// Turns a pattern's text into tokens of one byte each. Literal text stays as its UTF-8, and the two
// wildcards get bytes that UTF-8 never uses, so no byte of an identity can be mistaken for one.

pub const stretch: u8 = 0xfe
pub const blank: u8 = 0xff

// The offset is that of a backslash that isn't followed by `*`, `?` or another backslash.
pub data BadEscape { offset: Size }

// Each run of wildcards becomes its blanks and then at most one stretch, which matches the same
// identities. So whatever follows a stretch is literal, and a lookup can search ahead for it.
pub fn tokenize(pattern: Str) -> List<u8> fails BadEscape {
  var tokens = List<u8>(), owes_stretch = false, at = 0
  while at < pattern.size {
    match pattern[at] {
      '*' => owes_stretch = true
      '?' => tokens.push(blank)
      else => {
        if pattern[at] == '\\' {
          if pattern.get(at + 1) is not some('*' | '?' | '\\') { fail BadEscape { offset: at } }
          at += 1
        }

        if owes_stretch { tokens.push(stretch) }
        owes_stretch = false
        tokens.push(pattern[at])
      }
    }

    at += 1
  }

  if owes_stretch { tokens.push(stretch) }
  tokens
}
