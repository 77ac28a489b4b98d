test tokenize {
  ""      => []
  "a?b*"  => ['a', blank, 'b', stretch]
  "é"     => [0xc3, 0xa9]
  "[0-9]" => ['[', '0', '-', '9', ']']
}

test "a run of wildcards becomes its blanks and then one stretch" {
  expect tokenize("***") == [stretch]
  expect tokenize("a*?*?b") == ['a', blank, blank, stretch, 'b']
}

test "a backslash makes a wildcard or a backslash literal" {
  expect tokenize(`\*\?\\`) == ['*', '?', '\\']
  expect tokenize(`*\**`) == [stretch, '*', stretch]
}

test "any other backslash is refused" {
  expect tokenize(`acpi:\_SB`) fails BadEscape { offset: 5 }
  expect tokenize(`\\\`) fails BadEscape { offset: 2 }
}

table Piece | text: Str {
  letter    | "a"
  acute     | "é"
  one       | "?"
  many      | "*"
  star      | `\*`
  backslash | `\\`
}

test "the quick way agrees with tokenize" (pieces: List<Piece>) {
  pattern = pieces.map(piece => piece.text).join("")
  tokens = tokenize(pattern)
  var out = List.filled(pattern.size, u8(0))
  count = write_tokens(pattern, edit out)
  expect out[..count] == tokens
}
