// A hash table from a driver's name to its id. Each slot is 0 if it's free, or else 1 more than an
// id, in as few bytes as that takes. A name is in the first slot from its hash on that had room.

must not panic

import ./hashing { hash_bytes }

pub data NameIndex { slot_count: u32, width: Width } where slot_count > 0

type Width = Int where 1 <= it <= 4

// A third of the slots stay free, which keeps searches short.
pub fn NameIndex.new(driver_count: u32) -> NameIndex {
  require driver_count < 1 << 30

  NameIndex {
    slot_count: driver_count + driver_count / 2 + 1,
    width: max(1, driver_count.bit_width().ceil_div(8)),
  }
}

// Returns the slot to try after this many others, going round at the end.
pub inline fn NameIndex.slot(self, first: u32, attempt: u32) -> Size {
  require first < @slot_count, attempt < @slot_count
  claim result < @slot_count

  slot = Int(first) + attempt
  if slot < @slot_count { slot } else { slot - @slot_count }
}

pub fn NameIndex.first_slot(self, name: [u8]) -> u32 {
  claim result < @slot_count

  u32((u64(hash_bytes(name)) * @slot_count) >> 32)
}

// Returns the number in a slot, or none if the bytes end too soon.
pub inline fn NameIndex.number_at(self, index: [u8], slot: Size) -> u32? {
  (try index.le32(slot * @width)) & (u32(0xffff_ffff) >> (32 - 8 * @width))
}

pub fn NameIndex.encode(self, names: [Str]) -> List<u8> {
  require names.size < @slot_count

  var slots = List.filled(@slot_count, u32(0))
  for driver, name in names {
    first = @first_slot(name)
    for attempt in 0..@slot_count {
      edit number = slots[@slot(first, attempt)]
      if number != 0 { continue }
      number = u32(driver + 1)
      break
    }
  }

  var bytes = List<u8>()
  for number in slots { bytes.extend(number.le_bytes()[..@width]) }
  bytes
}
