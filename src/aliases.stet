// Reads an alias list, which has a line such as `alias usb:v054Cp*d[0-2]* camera` for each rule.

import ./packing { Rule }
import ./pattern { BadPattern, tokenize }

// Lines count from 1. An offset is a byte of that line's pattern, from 0.
pub type BadAliases =
  | not_an_alias(line: Size)
  | bad_escape(line: Size, offset: Size)
  | bad_set(line: Size, offset: Size)
  | trailing_comment(line: Size)
  | lone_cr(line: Size)

BadAliases is Shown {
  fn text(self) -> Text {
    match self {
      :not_an_alias(line) => "line {line} isn't an alias, which is written `alias PATTERN DRIVER`"
      :bad_escape(line, offset) =>
        BadPattern.bad_escape(offset).describe("the pattern on line {line}")
      :bad_set(line, offset) => BadPattern.bad_set(offset).describe("the pattern on line {line}")
      :trailing_comment(line) =>
        "line {line} has a word that starts with #, but a comment needs a line of its own"
      :lone_cr(line) =>
        "line {line} has a CR that no LF follows, but a line has to end in LF or CRLF"
    }
  }
}

const keyword = "alias"

// The library's `trim` and `words` would also take other characters, such as a form feed.
const spacing = ascii_set(" \t")

// Whether there's one rule for each line that isn't empty or a comment, in order and unchanged.
pub spec fn are_rules_of(rules: [Rule], lines: [List<u8>]) -> Bool {
  decreases lines.size

  last = lines.last() else return rules.is_empty()
  (earlier, line) = (lines[..lines.size - 1], last.trim_chars(spacing))
  if line.is_empty() or line[0] == '#' { return are_rules_of(rules, earlier) }
  rule = rules.last() else return false
  is_alias(line, rule) and is_uncommented(line) and are_rules_of(rules[..rules.size - 1], earlier)
}

// Whether no later word starts with `#`, which would put a comment in the pattern or the driver.
spec fn is_uncommented(line: [u8]) -> Bool {
  every at in 1..line.size { line[at] != '#' or not spacing.has(line[at - 1]) }
}

// Whether a line is just the keyword, the rule's pattern and its driver, with gaps between them.
spec fn is_alias(line: [u8], rule: Rule) -> Bool {
  opaque

  (pattern, driver) = (rule.pattern.bytes, rule.driver.bytes)
  if not appears_at(line, keyword, 0) { return false }
  (pattern_start, driver_start) = (line.skip(keyword.size, spacing), line.size - driver.size)
  is_gap(line, keyword.size, pattern_start)
    and appears_at(line, pattern, pattern_start)
    and is_gap(line, pattern_start + pattern.size, driver_start)
    and appears_at(line, driver, driver_start)
    and every byte in driver { not spacing.has(byte) }
}

// Whether this is all of the spacing between two words.
spec fn is_gap(line: [u8], start: Int, end: Int) -> Bool {
  0 < start < end < line.size
    and every at in start - 1..end + 1 { spacing.has(line[at]) == (start <= at < end) }
}

// Whether each CR is part of a line's end, so that none hides a line or gets into a rule.
pub spec fn has_no_lone_cr(text: [u8]) -> Bool {
  every at in 0..text.size { text[at] != '\r' or text.get(at + 1) == '\n' }
}

pub fn parse(text: Str) -> List<Rule> fails BadAliases {
  claim if succeeds { are_rules_of(result, text.line_list()) }
  claim if succeeds { has_no_lone_cr(text) }

  // `lines` would drop a byte order mark.
  if text.starts_with("\u{feff}") { fail :not_an_alias(1) }

  var rules = List<Rule>()
  for index, whole_line in text.lines() {
    if whole_line.has('\r') { fail :lone_cr(index + 1) }
    line = whole_line.trim_chars(spacing)
    if line.is_empty() or line[0] == '#' { continue }
    rule = read_alias(line) else fail :not_an_alias(index + 1)
    if has_comment(line) { fail :trailing_comment(index + 1) }
    check_pattern(rule.pattern, index + 1)
    rules.push(rule)
  }

  proof lone_cr_is_in_a_line(text)
  rules
}

proof fn lone_cr_is_in_a_line(text: [u8]) {
  decreases text.size
  claim has_no_lone_cr(text) or any line in text.line_list() { line.has('\r') }

  spec end = text.find_or_end('\n')
  if end < text.size { lone_cr_is_in_a_line(text[end + 1..]) }
}

// Takes a line with no spacing at its ends.
fn read_alias(line: Str) -> Rule? {
  proved require line.size > 0 and not spacing.has(line[line.size - 1])
  claim if result is some(rule) { is_alias(line, rule) }

  if not line.starts_with(keyword) { return none }
  pattern_start = line.skip(keyword.size, spacing)
  driver_start = 1 + (try line.bytes.find_last_where(byte => spacing.has(byte)))
  pattern_end = 1 + (try line.bytes[..driver_start].find_last_where(byte => not spacing.has(byte)))
  if not (keyword.size < pattern_start < pattern_end) { return none }
  Rule { pattern: line[pattern_start..pattern_end], driver: line[driver_start..] }
}

fn has_comment(line: Str) -> Bool {
  claim result == not is_uncommented(line)

  prove every at in 1..line.size {
    (line[at] == '#' and spacing.has(line[at - 1]))
      == (appears_at(line, " #", at - 1) or appears_at(line, "\t#", at - 1))
  }

  line.has('#') and (line.contains(" #") or line.contains("\t#"))
}

fn check_pattern(pattern: Str, line: Size) fails BadAliases {
  _ = tokenize(pattern) catch e {
    match e {
      :bad_escape(offset) => fail :bad_escape(line, offset)
      :bad_set(offset) => fail :bad_set(line, offset)
    }
  }
}
