import random

import ./haystack { Buffer, in_place }
import ./image_helpers { padded_image }
import ./pattern { blank, set_close, tokenize }

fn image_with(patterns: [Text]) -> List<u8> {
  var bytes = List<u8>()
  segments = patterns.map(pattern => tokenize(pattern))
  put_chain(edit bytes, segments.map(tokens => tokens[..]))
  padded_image(bytes)
}

test "the layout, worked by hand" {
  short: List<u8> = ['a', 'a', 'b', 1]
  long: List<u8> = ['c', 'd', 'e', 34, 5, 'c', 'd', 'e', blank, 'f']
  expect image_with(["ab", "cde?f"]).starts_with(concat([[u8(14), 0, 0, 0], short, long]))
  expect image_with(["[a]"]).starts_with([8, 0, 0, 0, 0, 0, 0, 3, 3, set_open, 'a', set_close])
}

test "a chain that's cut short is refused" {
  image = image_with(["ab"])
  expect Chain.at(image[..image.size - 1], 0) fails Damaged {}
}

data Span { start: Size, end: Size }

// In these tests' patterns, # stands for this set.
const some_set = "[b-mé€]"

fn takes(token: Char, letter: Char) -> Bool {
  token == '?' or token == letter or (token == '#' and letter is 'b'..='m' | 'é' | '€')
}

// Tries the pattern at each character of the text.
fn plain_spans(pattern: [Char], text: [Char]) -> List<Span> {
  var spans = List<Span>(), start = 0
  for at in 0..=text.size - pattern.size {
    part = text[at..at + pattern.size]
    if every i in 0..part.size { takes(pattern[i], part[i]) } {
      spans.push(Span { start, end: start + part.sum(letter => letter.utf8_size()) })
    }

    start += text[at].utf8_size()
  }

  spans
}

fn check<margin>(chain: Chain, haystack: Haystack<margin>, spans: [List<Span>], position: Size) {
  var end: Size? = position, start: Size? = position
  for found in spans {
    if end is some(from) { end = found.first_where(span => span.start >= from)?.end }
    if start is some(limit) { start = found.last_where(span => span.end <= limit)?.start }
  }

  expect chain.first_end(haystack, position) == end
  expect chain.last_start(haystack, position) == start
}

fn text_of(letters: [Char]) -> Text { letters.map(letter => "{letter}").join("") }

// Returns a part of the text, in which a character or two may have become blanks or sets.
fn any_segment(edit rng: random.Rng, text: [Char]) -> List<Char> {
  size = rng.between(1, min(text.size, if rng.chance(0.8) { 3 } else { 70 }))
  var pattern = copy text[rng.between(0, text.size - size)..][..size]
  while size > 1 and rng.chance(0.2) { pattern[rng.between(1, size - 1)] = '?' }
  while rng.chance(0.2) { pattern[rng.below(size)] = '#' }
  pattern
}

test "segments are found where a plain search finds them" (seed: Int) {
  var rng = random.new(seed), buffer = Buffer.new()
  for alphabet in ["ab", "aaaaaaaaaaaaaaaaaaab", "aabé€😀", "abcdefghijklmnopqrstuvwxyz"] {
    letters = alphabet.char_list()
    text = List.filled_by(rng.between(1, 100), _ => letters[rng.below(letters.size)])
    segments = List.filled_by(rng.between(1, 4), _ => any_segment(edit rng, text))

    image = image_with(segments.map(segment => text_of(segment).replace("#", some_set)))
    identity = text_of(text)
    spans = segments.map(segment => plain_spans(segment, text))
    buffer.load(identity)
    for position in [0, rng.between(0, identity.size), identity.size] {
      check(Chain.at(image, 0), in_place(identity), spans, position)
      check(Chain.at(image, 0), buffer.haystack(identity), spans, position)
    }
  }
}
