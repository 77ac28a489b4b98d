import drivermatch { BadAliases, Rule, parse_aliases }

const list = "# made today\r\n\r\n  alias\tplatform:Fixed MDIO bus  fixed \r\nalias d[0-2] quirk"

fn pairs(text: Str) -> List<(Text, Text)> {
  parse_aliases(text).map(rule => (rule.pattern, rule.driver))
}

test "a list gives its rules in order" {
  expect pairs(list) == [("platform:Fixed MDIO bus", "fixed"), ("d[0-2]", "quirk")]
  expect pairs("alias b x\nalias a x\nalias b x\n") == [("b", "x"), ("a", "x"), ("b", "x")]
  expect pairs(each("", "\n", " \t\r\n\t#alias a b")) == []
}

test "a line that isn't an alias refuses the list" {
  line = each(
    "alias lonely",
    "options quirk slow=1",
    "alias",
    "alias  a ",
    "aliases a b",
    "Alias a b",
    "\u{c}",
  )
  expect parse_aliases("{list}\r\n{line}") fails :not_an_alias(5)
  expect parse_aliases("\u{feff}{list}") fails :not_an_alias(1)
}

test "the first bad pattern refuses the list, with its line and its byte" {
  expect parse_aliases("{list}\r\nalias d[2-0] quirk") fails :bad_set(5, 1)
  expect parse_aliases("\n alias  é \\ x\nalias [ y\nnonsense") fails :bad_escape(2, 3)
  expect parse_aliases("alias a x\nalias d[[:digit:]]* y\n") fails :bad_set(2, 1)
  expect "{BadAliases.bad_set(5, 1)}".starts_with("the set at byte 1 of the pattern on line 5 ")
}

fn refusal(text: Str) -> Text {
  _ = parse_aliases(text) catch e { return "{e}" }
  "accepted"
}

fn for_comment(line: Size) -> Text {
  "line {line} has a word that starts with #, but a comment needs a line of its own"
}

test "a comment after an alias refuses the list, ahead of a bad pattern" {
  expect refusal("alias a x\nalias usb:v1* one # old camera\n") == for_comment(2)
  expect refusal(each("alias a b #c", "alias #a b", "alias a[ b # c", "alias a\tb\t#"))
    == for_comment(1)
  expect parse_aliases("alias a[ x\nalias a b # c") fails :bad_set(1, 1)
  expect parse_aliases(each("alias #a", "options a b # c")) fails :not_an_alias(1)
}

test "a # is ordinary later in a word, and anywhere in a comment line" {
  expect pairs("  # alias a b # c\nalias a#1 b#\n") == [("a#1", "b#")]
}

fn for_cr(line: Size) -> Text {
  "line {line} has a CR that no LF follows, but a line has to end in LF or CRLF"
}

test "a CR that no LF follows refuses the list, wherever it is" {
  expect refusal(each("# list\ralias a x\ralias b y\r", "alias a x\r\r\n", "alias a x\r", "\r"))
    == for_cr(1)
  expect refusal("alias a x\r\n\n# b\rc\n") == for_cr(3)
  expect refusal("{list}\r\n\r") == for_cr(5)
  expect pairs("alias a x\r\nalias b y") == [("a", "x"), ("b", "y")]
}

test "a lone CR comes before its own line's other faults, but not an earlier line's" {
  expect refusal(each("alias a[ x\r", `alias \a x` + "\r", "alias a x # c\r", "oops\r"))
    == for_cr(1)
  expect parse_aliases("oops\nalias a x\r") fails :not_an_alias(1)
  expect parse_aliases("alias a[ x\nalias a x\r") fails :bad_set(1, 1)
  expect refusal("alias a x # c\nalias a x\r") == for_comment(1)
}

test "a byte order mark is an ordinary character, and comes before a lone CR if it starts the list" {
  expect parse_aliases("\u{feff}# c\ralias a x") fails :not_an_alias(1)
  expect parse_aliases("alias a x\n\u{feff}alias b y") fails :not_an_alias(2)
  expect pairs("alias \u{feff}a x") == [("\u{feff}a", "x")]
}

test "only spaces and tabs separate words" {
  expect pairs("alias a\u{b}b\u{c}c d\u{a0}e\u{c}") == [("a\u{b}b\u{c}c", "d\u{a0}e\u{c}")]
}

table Word | text: Str {
  keyword  | "alias"
  hash     | "a#"
  set      | "[ é]"
  escapes  | `\[\\`
  control  | "\u{c}\u{b}"
}

table Gap | text: Str {
  space   | " "
  tab     | "\t"
  wide    | " \t "
}

data Line { first: Word, others: List<(Gap, Word)>, driver: Word, gap: Gap, is_padded: Bool }

fn Line.rule(self) -> Rule {
  Rule {
    pattern: @first.text + @others.map(((gap, word)) => gap.text + word.text).join(""),
    driver: @driver.text.replace(" ", ""),  // A driver is one word.
  }
}

fn Line.written(self) -> Text {
  (rule, gap) = (@rule(), @gap.text)
  padding = if @is_padded { gap } else { "" }
  "{padding}alias{gap}{rule.pattern}{gap}{rule.driver}{padding}"
}

test "every alias that's written is read back unchanged" (lines: List<Line>) {
  text = lines.map(line => line.written()).join(each("\n", "\r\n", "\n\r\n # alias a b\n"))
  expect parse_aliases(text) == lines.map(line => line.rule())
}

test "a comment that starts after any gap of an alias is refused at its line" (
  earlier: List<Line>,
  line: Line,
) {
  head = earlier.map(each => "{each.written()}\n").join("")
  text = "{line.written()} "
  for at in text.skip(0, ascii_set(" \t")) + 1..=text.size {
    if text[at - 1] is not ' ' | '\t' { continue }
    expect refusal("{head}{text[..at]}#{text[at..]}\noops") == for_comment(earlier.size + 1)
  }
}

test "a CR at any place in a list is part of a line's end, or is refused at its line" (line: Line) {
  text = "# é\n{line.written()}\r\n\n \n{line.written()}"
  for at in 0..=text.size {
    if not text.is_boundary(at) { continue }
    (head, tail) = (text[..at], text[at..])
    if tail.starts_with("\n") and not head.ends_with("\r") {
      expect parse_aliases("{head}\r{tail}") == [line.rule(), line.rule()]
    } else {
      expect refusal("{head}\r{tail}") == for_cr(head.count("\n") + 1)
    }
  }
}
