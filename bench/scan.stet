// The usual way to match, which tries each rule in turn. It's for ASCII patterns without escapes.

import drivermatch { Rule }

// Returns the most literal characters with which each driver matches.
pub fn drivers(rules: [Rule], identity: Str) -> Map<Str, Int> {
  var best = Map<Str, Int>()
  for rule in rules {
    if not matches(rule.pattern, identity) { continue }
    literals = rule.pattern.bytes.count(byte => byte is not '*' | '?')
    best[rule.driver] = max(best.get(rule.driver) else 0, literals)
  }

  best
}

// On a mismatch, this lets the latest stretch take one more character, and goes on from there.
fn matches(pattern: [u8], text: [u8]) -> Bool {
  var next = 0, at = 0, retry: (Int, Int)? = none
  while at < text.size {
    if next < pattern.size and pattern[next] == '*' {
      next += 1
      retry = (next, at + 1)
    } else if next < pattern.size and (pattern[next] == '?' or pattern[next] == text[at]) {
      next += 1
      at += 1
    } else {
      (next, at) = retry else return false
      retry = (next, at + 1)
    }
  }

  pattern[next..].all(byte => byte == '*')
}
