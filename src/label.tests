import ./haystack { in_place }
import ./image_helpers { padded_image }
import ./pattern { tokenize }

fn image_with(pattern: Str) -> List<u8> {
  var bytes = List<u8>()
  put_label(edit bytes, tokenize(pattern))
  padded_image(bytes)
}

test "the layout, worked by hand" {
  expect image_with("ab?c").starts_with([4, 'a', 'b', blank, 'c'])
  expect image_with("a".repeat(256)).starts_with([255, 0, 1, 0, 0, 'a'])
}

test "a label matches only its own text, on both sides of each size that's special" {
  size = each(0, 1, 15, 16, 17, 31, 32, 254, 255, 256)
  text = "a".repeat(size)
  image = image_with(text)
  label = Label.at(image, 0)
  expect label.tokens() == text.bytes and label.end() == image.size - padding_size
  expect label.match_at(in_place("-{text}-"), 1) == size + 1
  expect label.suffix_start("-{text}") == 1
  if size == 0 { return }

  for other in [text[1..], "{text[1..]}b", "b{text[1..]}"] {
    expect label.match_at(in_place(other), 0) is none and label.suffix_start(other) is none
  }
}

test "a written label is told from others that start alike" {
  (size, other) = (each(0, 1, 254, 255, 256), each(0, 1, 254, 255, 256))
  image = image_with("a".repeat(size))
  expect starts_with_label(image, "a".repeat(other)) == (other == size)
  expect not starts_with_label(image, "{"a".repeat(other)}b")
}

test "a blank takes one whole character" {
  image = image_with("a?b?")
  label = Label.at(image, 0)
  expect label.match_at(in_place("a€b😀c"), 0) == 9 and label.suffix_start("éa€b😀") == 2
  expect label.match_at(in_place("a€b"), 0) is none and label.suffix_start("€b😀") is none
}

test "a set takes one whole character that it lists, from either end" {
  image = image_with("[a-€]b[!0-9]")
  label = Label.at(image, 0)
  expect label.match_at(in_place("€b😀c"), 0) == 8 and label.suffix_start("é€b😀") == 2
  expect label.match_at(in_place("€b😀"), 1) is none

  other = each("😀bc", "ab5", "ab", "", "[a-€]b[!0-9]0")
  expect label.match_at(in_place(other), 0) is none and label.suffix_start(other) is none
}

test "a set that has lost an end matches nothing" {
  var image = image_with("[a]")
  image[each(1, 3)] = each('a', blank)
  (label, text) = (Label.at(image, 0), each("a", "aa", "aaa"))
  expect label.match_at(in_place(text), 0) is none and label.suffix_start(text) is none
}

test "a label that's cut short is refused" {
  image = image_with("a".repeat(each(1, 300)))
  expect Label.at(image[..image.size - 3], 0) fails Damaged {}
}
