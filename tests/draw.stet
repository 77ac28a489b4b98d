// Draws texts and patterns at random. This isn't a .tests file, so that the scripts can use it too.

import random

// Joins this many pieces, each drawn from the words of `pieces`, as in "a a é [0-9] *". One that's
// listed twice is twice as likely.
pub fn any_text(edit rng: random.Rng, pieces: Str, count: Size) -> Text {
  choices = pieces.split(' ').list()
  List.filled_by(count, _ => choices[rng.below(choices.size)]).join("")
}

// The chances that a character becomes a blank, the start of a stretch or an `a`, and the most
// characters that a stretch stands for.
pub data Blur { blank: F64, stretch: F64, wrong: F64, max_stretch: Size }

// Returns a pattern that matches the text, unless a letter was changed.
pub fn any_pattern(edit rng: random.Rng, text: Str, blur: Blur) -> Text {
  letters = text.char_list()
  var pattern = "", at = 0
  while at < letters.size {
    roll = rng.float()
    if roll < blur.stretch {
      pattern.push('*')
      at += rng.between(0, blur.max_stretch)
      continue
    }

    if roll < blur.stretch + blur.blank {
      pattern.push('?')
    } else if roll < blur.stretch + blur.blank + blur.wrong {
      pattern.push('a')
    } else {
      pattern.push_char(letters[at])
    }

    at += 1
  }

  pattern
}
