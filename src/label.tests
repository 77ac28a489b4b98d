import random

import ./haystack { Buffer, in_place }
import ./pattern { tokenize }

fn padded(take bytes: List<u8>) -> List<u8> {
  bytes.grow_by(padding_size, 0)
  bytes
}

fn image_with(pattern: Str) -> List<u8> {
  var bytes = List<u8>()
  put_segment(edit bytes, tokenize(pattern))
  padded(bytes)
}

test "the layout, worked by hand" {
  expect image_with("ab?c") == padded([1, 4, 'a', 'b', blank, 'c'])
}

test "a number reads back, on both sides of its two widths" {
  number: u32 = each(0, 254, 255, 256, 0xffff_ffff)
  var bytes = List<u8>()
  put_number(edit bytes, number)
  expect number_at(padded(bytes), 0) == (number, if number < 255 { 1 } else { 5 })
}

test "a label that's cut short is refused" {
  image = image_with("a".repeat(each(1, 300)))
  expect Label.at(image[..image.size - padding_size - 1], 1) fails Damaged {}
}

// Tries the pattern at each character of the text.
fn plain_spans(pattern: [Char], text: [Char]) -> List<Span> {
  var spans = List<Span>(), start = 0
  for at in 0..=text.size - pattern.size {
    part = text[at..at + pattern.size]
    if every i in 0..part.size { pattern[i] == '?' or pattern[i] == part[i] } {
      spans.push(Span { start, end: start + part.sum(letter => letter.utf8_size()) })
    }

    start += text[at].utf8_size()
  }

  spans
}

fn text_of(letters: [Char]) -> Text { letters.map(letter => "{letter}").join("") }

fn check<margin>(segment: Segment, haystack: Haystack<margin>, spans: [Span], position: Size) {
  expect segment.first_end(haystack, position)
    == spans.first_where(span => span.start >= position)?.end
  expect segment.last_match(haystack, position)
    == copy spans.last_where(span => span.end <= position)
}

test "a segment is found where a plain search finds it" (seed: Int) {
  var rng = random.new(seed), buffer = Buffer.new()
  for alphabet in ["ab", "aaaaaaaaaaaaaaaaaaab", "aabé€😀"] {
    letters = alphabet.char_list()
    text = List.filled_by(rng.between(1, 100), _ => letters[rng.below(letters.size)])
    size = rng.between(1, min(text.size, if rng.chance(0.5) { 4 } else { 70 }))
    var pattern = copy text[rng.between(0, text.size - size)..][..size]
    for _ in 0..rng.below(3) { pattern[rng.below(size)] = '?' }
    if pattern[0] == '?' { pattern[0] = 'a' }

    image = image_with(text_of(pattern))
    identity = text_of(text)
    spans = plain_spans(pattern, text)
    buffer.load(identity)
    for position in [0, rng.between(0, identity.size), identity.size] {
      check(Segment.at(image, 0), in_place(identity), spans, position)
      check(Segment.at(image, 0), buffer.haystack(identity), spans, position)
    }
  }
}
