// A slow and obvious matcher, written from the spec. It tries every rule, one character at a time,
// and calls nothing of the package's.

import drivermatch { Match, Rule }

// A pattern's literal characters, and its sets.
type Counts = (u32, u32)

pub fn plain_lookup(rules: [Rule], identity: Str, blocked: [Str] = []) -> List<Match> {
  var best = Map<Str, Counts>()
  for rule in rules {
    if blocked.has(rule.driver) { continue }
    counts = counts_matched(rule.pattern.char_list(), identity.char_list()) else continue
    if counts >= (best.get(rule.driver) else (0, 0)) { best[rule.driver] = counts }
  }

  matches = best.map((driver, counts) => {
    is_tied = best.count((_, other) => other == counts) > 1
    Match { driver, literals: counts.0, sets: counts.1, is_tied }
  })

  matches.sorted_by(each => (-Int(each.literals), -Int(each.sets), each.driver))
}

// Returns a pattern's counts, if it matches the whole text.
fn counts_matched(pattern: [Char], text: [Char]) -> Counts? {
  if pattern.is_empty() {
    return if text.is_empty() { (0, 0) } else { none }
  }

  if pattern[0] == '*' {
    for skipped in 0..=text.size {
      if counts_matched(pattern[1..], text[skipped..]) is some(counts) { return counts }
    }

    return none
  }

  if text.is_empty() { return none }
  if pattern[0] == '?' { return counts_matched(pattern[1..], text[1..]) }
  if pattern[0] == '[' {
    (literals, sets) = try counts_matched(try after_set(pattern, text[0]), text[1..])
    return (literals, sets + 1)
  }

  literal = if pattern[0] == '\\' { 1 } else { 0 }
  if pattern[literal] != text[0] { return none }
  (literals, sets) = try counts_matched(pattern[literal + 1..], text[1..])
  (literals + 1, sets)
}

// Returns the rest of a pattern that starts with a set, if that matches the letter.
fn after_set(pattern: [Char], letter: Char) -> [Char]? {
  is_negated = pattern[1] is '!' | '^'
  var members = List<Char>(), at = 1 + Int(is_negated)
  while pattern[at] != ']' {
    if pattern[at] == '\\' { at += 1 }
    members.push(pattern[at])
    at += 1
  }

  if is_listed(members, letter) != is_negated { pattern[at + 1..] } else { none }
}

fn is_listed(members: [Char], letter: Char) -> Bool {
  match members {
    [] => false
    [low, '-', high, ..] => low <= letter <= high or is_listed(members[3..], letter)
    [member, ..] => member == letter or is_listed(members[1..], letter)
  }
}
