// A slow and obvious matcher, written from the spec. It tries every rule, one character at a time,
// and calls nothing of the package's.

import drivermatch { Match, Rule }

pub fn plain_lookup(rules: [Rule], identity: Str, blocked: [Str] = []) -> List<Match> {
  var best = Map<Str, u32>()
  for rule in rules {
    if blocked.has(rule.driver) { continue }
    if literals_matched(rule.pattern.char_list(), identity.char_list()) is some(literals) {
      best[rule.driver] = max(best.get(rule.driver) else 0, literals)
    }
  }

  matches = best.map((driver, literals) => {
    Match { driver, literals, is_tied: best.count((_, other) => other == literals) > 1 }
  })

  matches.sorted_by(each => (-Int(each.literals), each.driver))
}

// Returns how many literal characters a pattern has, if it matches the whole text.
fn literals_matched(pattern: [Char], text: [Char]) -> u32? {
  if pattern.is_empty() {
    return if text.is_empty() { 0 } else { none }
  }

  if pattern[0] == '*' {
    for skipped in 0..=text.size {
      if literals_matched(pattern[1..], text[skipped..]) is some(literals) { return literals }
    }

    return none
  }

  if text.is_empty() { return none }
  if pattern[0] == '?' { return literals_matched(pattern[1..], text[1..]) }
  literal = if pattern[0] == '\\' { 1 } else { 0 }
  if pattern[literal] != text[0] { return none }
  1 + (try literals_matched(pattern[literal + 1..], text[1..]))
}
