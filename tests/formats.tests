import random

import drivermatch { Matcher, Rule }

import ./v1/packing

// Images in the first format are no longer written, but have to give the same answers.
pub type Format = first | current

pub fn Format.pack(self, rules: [Rule]) -> List<u8> {
  match self {
    :first => packing.pack(rules)
    :current => drivermatch.pack(rules)
  }
}

fn any_text(edit rng: random.Rng, letters: [Char], size: Size) -> List<Char> {
  List.filled_by(size, _ => letters[rng.below(letters.size)])
}

// Returns a pattern that matches the text, unless a letter was changed.
fn any_pattern(edit rng: random.Rng, text: [Char]) -> Text {
  rarity = [6, 20, 300][rng.below(3)]
  var pattern = "", at = 0
  while at < text.size {
    match rng.below(rarity) {
      0 => pattern.push('?')
      1 | 2 => {
        pattern.push('*')
        at += rng.below(text.size / 4 + 2) - 1
      }
      3 if rng.chance(0.1) => pattern.push('a')
      else => pattern.push_char(text[at])
    }

    at += 1
  }

  pattern
}

// The plain scan is too slow for identities that span many blocks, or are too long to be copied.
test "the two formats agree on long patterns and identities" (seed: Int) {
  var rng = random.new(seed)
  letters = ["ab", "a\0é😀", "0123456789ABCDEF:"][rng.below(3)].char_list()
  head = any_text(edit rng, letters, [0, 3, 14, 30, 440][rng.below(5)])
  texts = List.filled_by(4, _ => head + any_text(edit rng, letters, rng.below(40)))
  rules = List.filled_by(12, n => {
    Rule { pattern: any_pattern(edit rng, texts[n % 4]), driver: "d{rng.below(8)}" }
  })

  (first_image, image) = (Format.first.pack(rules), Format.current.pack(rules))
  var plain = Matcher.open(first_image), matcher = Matcher.open(image)
  for text in texts {
    var identity = ""
    for letter in text { identity.push_char(letter) }
    expect matcher.lookup(identity) == plain.lookup(identity)
  }

  expect Format.current.pack(rules.reversed() + rules) == image
}
