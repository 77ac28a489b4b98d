import ./pattern { tokenize }

fn described(bytes: [u8]) -> Text {
  tag = Tag.at(bytes, 0)
  if tag.is_anywhere() { return "anywhere" }
  if tag.is_filter() { return "filter {tag.depth()}" }
  "{if tag.is_short() { "short" } else { "long" }} {tag.probe()}"
}

// Returns the tag's byte, and how it reads back.
fn tag_for(pattern: Str) -> (u8, Text) {
  var bytes = List<u8>()
  put_sketch(edit bytes, tokenize(pattern))
  (bytes[3], described(bytes))
}

test tag_for {
  "a"            => (0, "short 0")
  "abc"          => (2, "short 2")
  ""             => (3, "anywhere")
  "[a]b"         => (3, "anywhere")
  "a?"           => (32, "long 0")
  "abcd"         => (35, "long 3")
  "a".repeat(40) => (63, "long 31")
}

test "a filter's tag has its depth" {
  depth = each(u8(1), 3)
  var bytes = List<u8>()
  put_filter_tag(edit bytes, depth)
  expect bytes == [0, 0, 0, 64 + depth] and described(bytes) == "filter {depth}"
}
