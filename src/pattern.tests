test tokenize {
  ""       => []
  "a?b*"   => ['a', blank, 'b', stretch]
  "é"      => [0xc3, 0xa9]
  "[0-9]"  => [set_open, '0', '-', '9', set_close]
  `*[\]]]` => [stretch, set_open, '\\', ']', set_close, ']']
}

test "a run of wildcards becomes its blanks and then one stretch" {
  expect tokenize("***") == [stretch]
  expect tokenize("a*?*?b") == ['a', blank, blank, stretch, 'b']
}

test "a backslash makes a wildcard, a bracket or a backslash literal" {
  expect tokenize(`\*\?\\`) == ['*', '?', '\\']
  expect tokenize(`\[a\]`) == ['[', 'a', ']']
  expect tokenize(`*\**`) == [stretch, '*', stretch]
}

test "any other backslash is refused" {
  expect tokenize(`acpi:\_SB`) fails :bad_escape(5)
  expect tokenize(`\\\`) fails :bad_escape(2)
}

table Piece | text: Str {
  letter    | "a"
  acute     | "é"
  one       | "?"
  many      | "*"
  set       | "[*?]"
  star      | `\*`
  backslash | `\\`
}

test "the quick way agrees with tokenize" (pieces: List<Piece>) {
  pattern = pieces.map(piece => piece.text).join("")
  tokens = tokenize(pattern)
  var out = List.filled(pattern.size, u8(0))
  count = write_tokens(pattern, edit out)
  expect out[..count] == tokens
}
