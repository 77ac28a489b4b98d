import ./haystack { in_place }
import ./pattern { tokenize }

fn written(slot: u32?, pattern: Str, keys: [Str] = []) -> List<u8> {
  var image = List<u8>()
  words = keys.map(key => key.bytes.load_le64_padded())
  put_search(edit image, slot, tokenize(pattern), words, keys.first()?.size else 1)
  image + List.filled(padding_size, u8(0))
}

test "the layout, worked by hand" {
  image = written(4, "a*bc*d")
  expect image[..image.size - padding_size] == [5, 7, 0, 1, 'a', 1, 2, 'b', 'c', 0, 0, 1, 'd']
  expect slot_at(image, 0) == (4, 1) and slot_at(written(none, "a"), 0) == (none, 1)
}

fn chain_end(pattern: Str, identity: Str, from: Size) -> Size? {
  image = written(none, pattern)
  Chain.at(image, 1).first_end(image, in_place(identity), from)
}

test chain_end {
  "z", "abc", 2       => 2
  "a*b*z", "baabb", 0 => 4
  "a*b*z", "abab", 1  => 4
  "a*a*z", "a", 0     => none
  "a?*b*z", "aébb", 0 => 4
}

fn candidates(keys: [Str], identity: Str) -> u32 {
  image = written(none, "", keys)
  :filter(filter) = Chain.at(image, 1).finder(image) else panic("the node has no label")
  filter.candidates(in_place(identity), 0)
}

test "a filter passes the places where a key starts, and few others" {
  expect candidates(["ab", "cd", "é"], "abcbcdéa") == 0b0101_0001
  expect candidates(["abcd", "xyzw"], "xyzw-abd-abc") == 0b10_0000_0001
}

test "a filter hides none of many keys" {
  keys = List.filled_by(200, n => (n * 37).hex(4))
  for key in keys { expect candidates(keys, "--{key}") & 0b100 != 0 }
}
