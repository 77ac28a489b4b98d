fn members(set: Str) -> Text {
  letters = "!*+,-0?A[\\]^abcdé€😀".char_list().map(letter => "{letter}")
  letters.filter(letter => matches_at(set, "x{letter}x", 1)).join("")
}

test members {
  "ca"         => "ac"
  "a-c"        => "abc"
  "a-a"        => "a"
  "d-€"        => "dé€"
  "€-😀"       => "€😀"
  "*?["        => "*?["
  `\*\?\[\\\]` => `*?[\]`
  `\[-\]`      => `[\]`
}

test "only a first ! or ^ negates a set" {
  expect members("!*-d") == "!é€😀" and members("^*-d") == "!é€😀"
  expect members("a!^") == "!^a" and members("!!-€") == "😀"
}

test "a dash is itself unless it's between two characters that are in no other range" {
  expect members("-a") == "-a" and members("a-") == "-a" and members("a-b-d") == "-abd"
  expect members("--0") == "-0" and members("+--") == "+,-" and members("a-b--0") == "-0ab"
  expect members("!-0-😀") == "!*+,"
}

test has_backward_range {
  "9-0"   => true
  "ab-a"  => true
  "a--"   => true
  "é-z"   => true
  `\]-\[` => true
  "a-c-a" => false
  "^-0"   => false
}

test "characters of every size decode to their code points" {
  for code in 0..0x11_0000 by 61 {
    letter = Char.of(u32(code)) else continue
    expect decode("-{letter}", 1) == code
  }
}
