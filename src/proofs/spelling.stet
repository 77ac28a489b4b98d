// Why a chain, a tail or a finder that passed its check matches just what its tokens do.

part of spelling

// Whether the segments from `offset` on are those after the stretch at `at`.
spec fn spells_forward(image: [u8], offset: Int, end: Int, tokens: [u8], at: Int) -> Bool {
  decreases max(0, end - offset)

  if at < 0 or at >= tokens.size or tokens[at] != stretch { return false }
  if offset >= end { return at + 1 == tokens.size }
  any next in at + 1..tokens.size {
    is_segment(image, offset, tokens[at + 1..next])
      and spells_forward(image, next_segment(image, offset), end, tokens, next)
  }
}

// Whether they're those before it, last to first.
spec fn spells_backward(image: [u8], offset: Int, end: Int, tokens: [u8], at: Int) -> Bool {
  decreases max(0, end - offset)

  if at < 0 or at >= tokens.size or tokens[at] != stretch { return false }
  if offset >= end { return at == 0 }
  any next in 0..at {
    is_segment(image, offset, tokens[next + 1..at])
      and spells_backward(image, next_segment(image, offset), end, tokens, next)
  }
}

proof fn sketch_agrees(image: [u8], offset: Int, tokens: [u8], at: Int, text: [u8], start: Int) {
  require is_sketch(image, offset, tokens, at), 0 <= start <= text.size
  claim if fits(tokens, at, text, start) {
    start < text.size and agrees(image, offset, text, start)
  }

  if not tag_at(image, offset).is_anywhere() {
    literal_step(tokens, at, tag_at(image, offset).probe() + 1, text, start)
  }
}

proof fn segment_step(
  image: [u8],
  offset: Int,
  tokens: [u8],
  at: Int,
  segment: [u8],
  text: [u8],
  start: Int,
) {
  require is_segment(image, offset, segment),
    appears_at(tokens, segment, at),
    0 <= start <= text.size
  claim fits(tokens, at, text, start)
    == fits(tokens, at + segment.size, text, segment_end(image, offset, text, start))

  sketch_agrees(image, offset, tokens, at, text, start)
  if not is_short_at(image, offset) { label_step(tokens, at, segment, text, start) }
}

// Takes a pattern that has the chain's tokens at `base`.
pub proof fn forward_chain_fits(
  image: [u8],
  chain: Int,
  piece: [u8],
  tokens: [u8],
  base: Int,
  text: [u8],
  from: Int,
) {
  require is_forward_chain(image, chain, piece),
    appears_at(tokens, piece, base),
    0 <= from <= text.size
  claim fits(tokens, base, text, from) == any until in 0..text.size + 1 {
    fit_forward(image, chain + 4, after_chain(image, chain), text, from, until)
      and fits(tokens, base + piece.size, text, until)
  }

  forward_fits(image, chain + 4, after_chain(image, chain), piece, 0, tokens, base, text, from)
}

spec fn fits_after_chain(
  image: [u8],
  offset: Int,
  end: Int,
  tokens: [u8],
  rest: Int,
  text: [u8],
  from: Int,
) -> Bool {
  any until in 0..text.size + 1 {
    fit_forward(image, offset, end, text, from, until) and fits(tokens, rest, text, until)
  }
}

proof fn forward_fits(
  image: [u8],
  offset: Int,
  end: Int,
  piece: [u8],
  at: Int,
  tokens: [u8],
  base: Int,
  text: [u8],
  from: Int,
) {
  spec rest = base + piece.size

  require spells_forward(image, offset, end, piece, at), appears_at(tokens, piece, base)
  decreases max(0, end - offset)

  claim fits(tokens, base + at, text, from)
    == fits_after_chain(image, offset, end, tokens, rest, text, from)

  if offset < end {
    spec later = next_segment(image, offset)
    prove every start in 0..text.size + 1 {
      fits(tokens, base + at + 1, text, start) == fits_after_chain(
        image,
        later,
        end,
        tokens,
        rest,
        text,
        segment_end(image, offset, text, start),
      )
    } by {
      prove every next in at + 1..piece.size {
        if is_segment(image, offset, piece[at + 1..next])
            and spells_forward(image, later, end, piece, next) {
          fits(tokens, base + at + 1, text, start) == fits_after_chain(
            image,
            later,
            end,
            tokens,
            rest,
            text,
            segment_end(image, offset, text, start),
          )
        }
      } by {
        segment_step(image, offset, tokens, base + at + 1, piece[at + 1..next], text, start)
        forward_fits(
          image,
          later,
          end,
          piece,
          next,
          tokens,
          base,
          text,
          segment_end(image, offset, text, start),
        )
      }
    }
  }
}

pub proof fn tail_fits_as_tokens(image: [u8], tail: Int, tokens: [u8], text: [u8], from: Int) {
  require is_tail(image, tail, tokens), 0 <= from <= text.size
  claim tail_fits(image, tail, text, from) == fits(tokens, 0, text, from)

  spec (suffix, chain) = (tokens_at(image, tail + 4), after_label(image, tail + 4))
  spec cut = tokens.size - suffix.size
  backward_fits(image, chain + 4, after_chain(image, chain), tokens, cut - 1, text, from)
  prove every start in 0..text.size + 1 {
    fits(tokens, cut, text, start) == (label_end(suffix, text, start) == text.size)
  } by {
    label_step(tokens, cut, suffix, text, start)
  }
}

spec fn fits_before(
  image: [u8],
  offset: Int,
  end: Int,
  tokens: [u8],
  rest: Int,
  text: [u8],
  from: Int,
) -> Bool {
  any until in 0..text.size + 1 {
    fit_backward(image, offset, end, text, from, until) and fits(tokens, rest, text, until)
  }
}

proof fn backward_fits(
  image: [u8],
  offset: Int,
  end: Int,
  tokens: [u8],
  at: Int,
  text: [u8],
  from: Int,
) {
  require spells_backward(image, offset, end, tokens, at), 0 <= from <= text.size
  decreases max(0, end - offset)
  claim fits(tokens, 0, text, from) == fits_before(image, offset, end, tokens, at + 1, text, from)

  if offset < end {
    spec later = next_segment(image, offset)

    prove every next in 0..at {
      if is_segment(image, offset, tokens[next + 1..at])
          and spells_backward(image, later, end, tokens, next) {
        fits(tokens, 0, text, from) == fits_before(image, offset, end, tokens, at + 1, text, from)
      }
    } by {
      backward_fits(image, later, end, tokens, next, text, from)
      prove every start in 0..text.size + 1 {
        fits(tokens, next + 1, text, start) == any until in 0..text.size + 1 {
          0 <= segment_end(image, offset, text, start) <= until
            and fits(tokens, at + 1, text, until)
        }
      } by {
        segment_step(image, offset, tokens, next + 1, tokens[next + 1..at], text, start)
      }
    }
  }
}

pub proof fn finder_misses_nothing(
  image: [u8],
  finder: Int,
  tokens: [u8],
  at: Int,
  text: [u8],
  start: Int,
) {
  require passes_finder(image, finder, tokens, at), fits(tokens, at, text, start)
  claim start < text.size and may_start(image, finder, text, start)

  if not tag_at(image, finder).is_filter() { sketch_agrees(image, finder, tokens, at, text, start) }
}
