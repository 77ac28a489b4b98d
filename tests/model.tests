// A slow and obvious matcher, written from the spec. It tries every rule, one character at a time,
// and calls nothing of the package's.

import drivermatch { BadRules, Match, Rule }

// A pattern's literal characters, and its sets.
type Counts = (u32, u32)

pub fn plain_lookup(rules: [Rule], identity: Str, blocked: [Str] = []) -> List<Match> {
  plain_lookup_device(rules, [identity], blocked)
}

pub fn plain_lookup_device(rules: [Rule], identities: [Str], blocked: [Str] = []) -> List<Match> {
  var best = Map<Str, Counts>()
  for rule in rules {
    if blocked.has(rule.driver) { continue }
    for identity in identities {
      counts = counts_matched(rule.pattern.char_list(), identity.char_list()) else continue
      if counts >= (best.get(rule.driver) else (0, 0)) { best[rule.driver] = counts }
    }
  }

  matches = best.map((driver, counts) => {
    is_tied = best.count((_, other) => other == counts) > 1
    Match { driver, literals: counts.0, sets: counts.1, is_tied }
  })

  matches.sorted_by(each => (-Int(each.literals), -Int(each.sets), each.driver))
}

// Returns a pattern's counts, if it matches the whole text.
fn counts_matched(pattern: [Char], text: [Char]) -> Counts? {
  if pattern.is_empty() {
    return if text.is_empty() { (0, 0) } else { none }
  }

  if pattern[0] == '*' {
    for skipped in 0..=text.size {
      if counts_matched(pattern[1..], text[skipped..]) is some(counts) { return counts }
    }

    return none
  }

  if text.is_empty() { return none }
  if pattern[0] == '?' { return counts_matched(pattern[1..], text[1..]) }
  if pattern[0] == '[' {
    (members, rest) = cut_set(pattern)
    is_listed = ranges_of(members).any(((low, high)) => low <= text[0] <= high)
    if is_listed == (pattern[1] is '!' | '^') { return none }
    (literals, sets) = try counts_matched(rest, text[1..])
    return (literals, sets + 1)
  }

  literal = if pattern[0] == '\\' { 1 } else { 0 }
  if pattern[literal] != text[0] { return none }
  (literals, sets) = try counts_matched(pattern[literal + 1..], text[1..])
  (literals + 1, sets)
}

// Takes a pattern that starts with a set. Returns its characters without their escapes, and the
// rest of the pattern.
fn cut_set(pattern: [Char]) -> (List<Char>, [Char]) {
  var members = List<Char>(), at = 1 + Int(pattern[1] is '!' | '^')
  while pattern[at] != ']' {
    if pattern[at] == '\\' { at += 1 }
    members.push(pattern[at])
    at += 1
  }

  (members, pattern[at + 1..])
}

fn ranges_of(members: [Char]) -> List<(Char, Char)> {
  match members {
    [] => []
    [low, '-', high, ..] => [(low, high)] + ranges_of(members[3..])
    [member, ..] => [(member, member)] + ranges_of(members[1..])
  }
}

// Reads an ASCII pattern from the left, and returns the first fault, as that of this rule.
pub fn plain_fault(pattern: Str, rule: Size) -> BadRules? {
  var open: Size? = none, members = List<Char>(), is_escaped = false
  for at, byte in pattern.bytes {
    next = pattern.get(at + 1)
    if not is_escaped and byte == '\\' {
      if next is not some('*' | '?' | '[' | ']' | '\\') { return :bad_escape(rule, at) }
      is_escaped = true
      continue
    }

    is_special = not replace(edit is_escaped, false)
    start = open else {
      if is_special and byte == '[' { (open, members) = (at, []) }
      continue
    }

    if is_special and byte == ']' {
      if members.is_empty() { return :bad_set(rule, start) }
      open = none
    } else if at > start + 1 or byte is not '!' | '^' {
      members.push(Char(byte))
      is_class = is_special and byte == '[' and next == ':'
      if is_class or ranges_of(members).any(((low, high)) => low > high) {
        return :bad_set(rule, start)
      }
    }
  }

  :bad_set(rule, try open)
}

// Takes a set that's closed, and has no bad escape and no named class.
pub fn plain_is_good_set(set: Str) -> Bool {
  pattern = set.char_list()
  ranges = ranges_of(cut_set(pattern).0)
  not ranges.is_empty() and ranges.all(((low, high)) => low <= high)
}
