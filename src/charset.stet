// Reads a set, which is the text between a pattern's brackets.
//
// An image holds that text as it was written, and a lookup reads through it once for a character.
// So a set costs by its length, however many characters it stands for.

must not panic

import ./meaning { code_point, is_in_set, lists, member_at }

// A character that's listed alone is a range of one. `end` is where the next range starts.
data Range { low: Int, high: Int, end: Size }

// Whether the set matches the character at this position.
pub fn matches_at(set: [u8], text: [u8], position: Size) -> Bool {
  claim result == is_in_set(set, code_point(text, position))
  claim terminates

  code = decode(text, position)
  is_negated = starts_negated(set)
  var at = Int(is_negated)
  while at < set.size {
    invariant at >= 0 and lists(set, at, code) == lists(set, Int(is_negated), code)

    range = range_at(set, at)
    if range.low <= code <= range.high { return not is_negated }
    at = range.end
  }

  is_negated
}

pub fn lists_nothing(set: [u8]) -> Bool { set.size == Int(starts_negated(set)) }

pub fn has_backward_range(set: [u8]) -> Bool {
  var at = Int(starts_negated(set))
  while at < set.size {
    range = range_at(set, at)
    if range.high < range.low { return true }
    at = range.end
  }

  false
}

inline fn starts_negated(set: [u8]) -> Bool { set.first() is some('!' | '^') }

inline fn range_at(set: [u8], at: Size) -> Range {
  require at < set.size
  claim result.end > at

  (low, dash) = read_member(set, at)
  if dash + 1 >= set.size or set[dash] != '-' { return Range { low, high: low, end: dash } }
  (high, end) = read_member(set, dash + 1)
  Range { low, high, end }
}

inline fn read_member(set: [u8], at: Size) -> (Int, Size) {
  require at < set.size
  claim result.0 == member_at(set, at).0 and result.1 == member_at(set, at).1

  start = at + Int(set[at] == '\\' and at + 1 < set.size)
  (decode(set, start), start + character_size(set[start]))
}

// Only a damaged image has a character that's cut short, which gets a number that none has.
inline fn decode(text: [u8], at: Size) -> Int {
  claim result == code_point(text, at)

  first = text.get(at) else return -1
  if first < 0x80 { return first }
  match text.slice(at, at + character_size(first)) {
    some([a, b]) => Int(a % 32) * 64 + b % 64
    some([a, b, c]) => (Int(a % 16) * 64 + b % 64) * 64 + c % 64
    some([a, b, c, d]) => ((Int(a % 8) * 64 + b % 64) * 64 + c % 64) * 64 + d % 64
    else => -1
  }
}

table character_size(first_byte: u8) -> Size {
  0..=0x7f    => 1
  0x80..=0xdf => 2
  0xe0..=0xef => 3
  else        => 4
}
