// Turns a pattern's text into tokens of one byte each. Literal text stays as its UTF-8, and the two
// wildcards get bytes that UTF-8 never uses, so no byte of an identity can be mistaken for one. So
// do a set's two brackets, and the text between them stays as it was written (charset.stet).

part proofs/pattern

import ./charset
import ./glob { close_of, fits, is_boundary, is_set, next_boundary }
import ./meaning {
  after_set, closing_bracket, literal_count, literals_from, matches, matches_from, set_count,
  sets_from, unescaped,
}

// Every byte of UTF-8 is below these.
pub const set_open: u8 = 0xfc
pub const set_close: u8 = 0xfd
pub const stretch: u8 = 0xfe
pub const blank: u8 = 0xff

// Whether a token is a byte of text. That includes the text inside a set.
pub inline fn is_literal(token: u8) -> Bool { token < set_open }

claim every token: u8 {
  is_literal(token) == not [set_open, set_close, stretch, blank].has(token)
}

// So no byte of an identity can be mistaken for a wildcard or a bracket.
pub proof fn utf8_is_literal(text: [u8]) {
  require is_utf8(text)
  decreases text.size
  claim every at in 0..text.size { is_literal(text[at]) }

  if text.size > 0 {
    spec width = utf8_width(text[0])
    utf8_is_literal(text[width..])
  }
}

// The offset is that of the backslash, or of the set's opening bracket.
pub type BadPattern = bad_escape(offset: Size) | bad_set(offset: Size)

// Takes the words for the pattern, such as "rule 3".
pub fn BadPattern.describe(self, place: Str) -> Text {
  match self {
    :bad_escape(offset) =>
      "the backslash at byte {offset} of {place} has to be followed by *, ?, [, ] or a backslash"
    :bad_set(offset) =>
      "the set at byte {offset} of {place} is unclosed, lists nothing, has a backward range, "
        + "or has an unescaped [: as in a named class, which isn't supported"
  }
}

pub spec fn tokens_of(pattern: [u8]) -> [u8] {
  opaque

  tokens_from(pattern, 0, false)
}

spec fn tokens_from(pattern: [u8], at: Int, owes_stretch: Bool) -> [u8] {
  opaque

  decreases max(0, pattern.size - at)

  owed: [u8] = if owes_stretch { [stretch] } else { [] }
  if at < 0 or at >= pattern.size { return owed }
  if pattern[at] == '*' { return tokens_from(pattern, at + 1, true) }
  if pattern[at] == '?' { return [blank] + tokens_from(pattern, at + 1, owes_stretch) }
  if pattern[at] == '[' {
    set = [set_open] + pattern[at + 1..closing_bracket(pattern, at + 1)] + [set_close]
    return owed + set + tokens_from(pattern, after_set(pattern, at), false)
  }

  literal = unescaped(pattern, at)
  owed + [pattern[literal]] + tokens_from(pattern, literal + 1, false)
}

// The literal characters, which leave out those inside a set.
pub spec fn literals_in(tokens: [u8]) -> Int {
  opaque

  claim result >= 0

  literals_after(tokens, 0, false)
}

spec fn literals_after(tokens: [u8], at: Int, is_inside_set: Bool) -> Int {
  decreases max(0, tokens.size - at)
  claim result >= 0

  token = tokens.get(at) else return 0
  if is_inside_set { return literals_after(tokens, at + 1, token != set_close) }
  Int(starts_literal(token)) + literals_after(tokens, at + 1, token == set_open)
}

pub fn count_literals(tokens: [u8]) -> Size {
  claim result == literals_in(tokens)

  // Most patterns have no set, and can be counted many bytes at a time.
  proof literals_without_sets(tokens, 0)
  if not tokens.has(set_open) { return tokens.count(token => starts_literal(token)) }

  var count = 0, is_inside_set = false
  for at, token in tokens {
    invariant count + literals_after(tokens, at, is_inside_set) == literals_in(tokens)

    count += Int(not is_inside_set and starts_literal(token))
    is_inside_set = if is_inside_set { token != set_close } else { token == set_open }
  }

  count
}

inline fn starts_literal(token: u8) -> Bool {
  (token < 0x80) | ((token >= 0xc0) & is_literal(token))
}

pub spec fn sets_in(tokens: [u8]) -> Int { tokens.count(token => token == set_open) }

pub fn count_sets(tokens: [u8]) -> Size {
  claim result == sets_in(tokens)

  // Most patterns have no set, and `has` takes far fewer of a `const`'s steps (test/long_list.sh).
  if not tokens.has(set_open) { return 0 }
  tokens.count(token => token == set_open)
}

// Each run of wildcards becomes its blanks and then at most one stretch, which matches the same
// identities. So whatever follows a stretch is literal or a set, and a lookup can search ahead for
// it.
pub fn tokenize(pattern: Str) -> List<u8> fails BadPattern {
  claim if succeeds { result.size <= pattern.size }
  claim if succeeds { result == tokens_of(pattern.bytes) }

  var tokens = List<u8>(), owes_stretch = false, at = 0
  while at < pattern.size {
    invariant tokens.size + Int(owes_stretch) <= at
    invariant 0 <= at <= pattern.size
      and tokens + tokens_from(pattern.bytes, at, owes_stretch) == tokens_of(pattern.bytes)

    match pattern[at] {
      '*' => owes_stretch = true
      '?' => tokens.push(blank)
      else => {
        if owes_stretch { tokens.push(stretch) }
        owes_stretch = false
        if pattern[at] == '[' {
          close = read_set(pattern, at)
          tokens.push(set_open)
          tokens.extend(pattern.bytes[at + 1..close])
          tokens.push(set_close)
          at = close
        } else {
          at = unescape(pattern, at)
          tokens.push(pattern[at])
        }
      }
    }

    at += 1
  }

  if owes_stretch { tokens.push(stretch) }
  tokens
}

// Returns the index of the byte itself, which is after its backslash if it has one.
fn unescape(pattern: [u8], at: Size) -> Size fails BadPattern {
  require at < pattern.size
  claim if succeeds { result == unescaped(pattern, at) }

  if pattern[at] != '\\' { return at }
  if pattern.get(at + 1) is not some('*' | '?' | '[' | ']' | '\\') { fail :bad_escape(at) }
  at + 1
}

// Takes the index of a set's opening bracket, and returns that of its closing one.
fn read_set(pattern: [u8], open: Size) -> Size fails BadPattern {
  require open < pattern.size
  claim if succeeds {
    result == closing_bracket(pattern, open + 1) and result < pattern.size
  }

  var close = open + 1
  while close < pattern.size and pattern[close] != ']' {
    invariant open < close <= pattern.size
      and closing_bracket(pattern, close) == closing_bracket(pattern, open + 1)

    // A shell would read a named class here, such as [:digit:].
    if pattern[close] == '[' and pattern.get(close + 1) == ':' { fail :bad_set(open) }

    member = unescape(pattern, close) catch e {
      // A backward range that comes before the escape is the first fault.
      if charset.has_backward_range(pattern[open + 1..close]) { fail :bad_set(open) }
      fail e
    }

    close = member + 1
  }

  set = pattern[open + 1..close]
  if close == pattern.size or charset.lists_nothing(set) or charset.has_backward_range(set) {
    fail :bad_set(open)
  }

  close
}

// Does what tokenize does into `out`, and returns the number of tokens. Most patterns have no set,
// escape, `**` or `*?`, so their bytes are turned into tokens directly, without allocating. The
// rest go through tokenize, which allocates.
pub fn write_tokens(pattern: Str, edit out: [u8]) -> Size fails BadPattern {
  require out.size == pattern.size
  claim if succeeds {
    result <= out.size and out[..result] == tokens_of(pattern.bytes)
  }

  var irregular = u8(pattern.get(0) is some('\\' | '['))
  for at in 1..pattern.size {
    (before, byte) = (pattern[at - 1], pattern[at])
    irregular |= u8((byte == '\\') | (byte == '['))
    irregular |= u8((before == '*') & ((byte == '*') | (byte == '?')))
  }

  if irregular != 0 {
    tokens = tokenize(pattern)
    out[..tokens.size].copy_from(tokens)
    return tokens.size
  }

  proof regular_tokens(pattern.bytes, 0)
  for at, byte in pattern.bytes {
    out[at] = if byte == '*' { stretch } else if byte == '?' { blank } else { byte }
  }

  pattern.size
}
