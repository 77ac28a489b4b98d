import ./haystack { in_place }
import ./image_helpers { padded_image }
import ./pattern { tokenize }

fn written(mark: u32, pattern: Str, keys: [Str] = []) -> List<u8> {
  var image = List<u8>()
  words = keys.map(key => key.bytes.load_le64_padded())
  tokens = tokenize(pattern)
  label = put_search(edit image, mark, tokens, words, keys.first()?.size else 1)
  padded_image(concat([image, label]))
}

test "the layout, worked by hand" {
  image = written(5, "a*bc*d")
  segments: List<u8> = [8, 0, 0, 0, 'a', 'a', 'a', 0, 'b', 'b', 'c', 1]
  expect image[..image.size - padding_size] == concat([[u8(5), 0, 0, 0], segments, "ddd\0d"])
  expect after_finder(image, 16) == 20
}

fn candidates(keys: [Str], identity: Str) -> u32 {
  image = written(0, "", keys)
  expect after_finder(image, 8) == image.size - padding_size
  finder_candidates(image, 8, in_place(identity), 0)
}

test "a filter passes the places where a key starts, and few others" {
  expect candidates(["ab", "cd", "é"], "abcbcdéa") == 0b0101_0001
  expect candidates(["abcd", "xyzw"], "xyzw-abd-abc") == 0b10_0000_0001
}

test "a filter hides none of many keys" {
  keys = List.filled_by(200, n => (n * 37).hex(4))
  for key in keys { expect candidates(keys, "--{key}") & 0b100 != 0 }
}

test "a node that branches only on sets may start anywhere" {
  expect candidates([], "abc") == u32.max_value()
}
