// Masks with a bit for each position of a block.

must not panic

pub inline fn lowest(mask: u32) -> Size {
  require mask != 0
  claim result < 32 and has_bit(mask, result)
  claim every lane in 0..32 { lane >= result or not has_bit(mask, lane) }

  mask.trailing_zeros()
}

pub inline fn highest(mask: u32) -> Size {
  require mask != 0
  claim result < 32 and has_bit(mask, result)
  claim every lane in 0..32 { lane <= result or not has_bit(mask, lane) }

  mask.bit_width() - 1
}

pub inline fn without_lowest(mask: u32) -> u32 {
  require mask != 0
  claim result < mask
  claim every lane in 0..32 {
    has_bit(result, lane) == (has_bit(mask, lane) and lane != lowest(mask))
  }

  mask & (mask - 1)
}

// Keeps the bits for the lanes below this one.
pub inline fn below(mask: u32, end: Size) -> u32 {
  require end <= 32
  claim every lane in 0..32 {
    has_bit(result, lane) == (has_bit(mask, lane) and lane < end)
  }

  u32(u64(mask) & ((u64(1) << end) - 1))
}

// Returns how far after this lane the next one in the mask is.
pub inline fn distance_to_next(mask: u32, start: Size) -> Size? {
  require start < 32
  claim if result is some(distance) { start + distance < 32 and has_bit(mask, start + distance) }
  claim every lane in 0..32 {
    lane < start or lane >= start + (result else 32) or not has_bit(mask, lane)
  }

  later = mask >> start
  if later == 0 { none } else { later.trailing_zeros() }
}
