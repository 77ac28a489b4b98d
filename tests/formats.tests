import random

import drivermatch { Matcher, Rule }

import ./draw { Blur, any_pattern, any_text }
import ./ddm1/packing

// The package no longer writes DDM1 images, but they have to give the same answers.
pub type Packer = ddm1 | current

pub fn Packer.pack(self, rules: [Rule]) -> List<u8> {
  match self {
    :ddm1 => packing.pack(rules)
    :current => drivermatch.pack(rules)
  }
}

// Wildcards may be common or rare, and a stretch may stand for a quarter of the text.
fn any_blur(edit rng: random.Rng, text: Str) -> Blur {
  chance = 1.0 / [6.0, 20.0, 300.0][rng.below(3)]
  Blur {
    blank: chance,
    stretch: 2.0 * chance,
    wrong: chance / 10.0,
    max_stretch: text.char_count() / 4 + 1,
  }
}

// The plain scan is too slow for identities that span many blocks, or are too long to be copied.
test "the two formats agree on long patterns and identities" (seed: Int) {
  var rng = random.new(seed)
  letters = ["a b", "a \0 é 😀", "0 1 2 3 4 5 6 7 8 9 A B C D E F :"][rng.below(3)]
  head = any_text(edit rng, letters, [0, 3, 14, 30, 440][rng.below(5)])
  texts = List.filled_by(4, _ => head + any_text(edit rng, letters, rng.below(40)))
  rules = List.filled_by(12, n => {
    blur = any_blur(edit rng, texts[n % 4])
    Rule { pattern: any_pattern(edit rng, texts[n % 4], blur), driver: "d{rng.below(8)}" }
  })

  (ddm1_image, image) = (Packer.ddm1.pack(rules), Packer.current.pack(rules))
  var plain = Matcher.open(ddm1_image), matcher = Matcher.open(image)
  for text in texts { expect matcher.lookup(text) == plain.lookup(text) }

  expect Packer.current.pack(rules.reversed() + rules) == image
}
