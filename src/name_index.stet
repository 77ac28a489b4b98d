// A hash table from a driver's name to its id. Each slot is 0 if it's free, or else 1 more than an
// id, in as few bytes as that takes. A name is in the first slot from its hash on that had room.

must not panic

import ./errors { Damaged }
import ./hashing { hash_bytes }
import ./image { Image }
import ./names { driver_name, is_named_before, name_of, search_names }

pub data NameIndex { slot_count: u32, width: Width } where slot_count > 0

type Width = Int where 1 <= it <= 4

// A third of the slots stay free, which keeps searches short.
pub fn NameIndex.new(driver_count: u32) -> NameIndex {
  require driver_count < 1 << 30

  NameIndex {
    slot_count: driver_count + driver_count / 2 + 1,
    width: max(1, driver_count.bit_width().ceil_div(8)),
  }
}

// Returns the slot to try after this many others, going round at the end.
pub inline fn NameIndex.slot(self, first: u32, attempt: u32) -> Size {
  require first < @slot_count, attempt < @slot_count
  claim result < @slot_count

  slot = Int(first) + attempt
  if slot < @slot_count { slot } else { slot - @slot_count }
}

pub fn NameIndex.first_slot(self, name: [u8]) -> u32 {
  claim result < @slot_count

  u32((u64(hash_bytes(name)) * @slot_count) >> 32)
}

// Returns the number in a slot, or none if the bytes end too soon.
pub inline fn NameIndex.number_at(self, index: [u8], slot: Size) -> u32? {
  (try index.le32(slot * @width)) & (u32(0xffff_ffff) >> (32 - 8 * @width))
}

pub fn NameIndex.encode(self, names: [Str]) -> List<u8> {
  require names.size < @slot_count

  var slots = List.filled(@slot_count, u32(0))
  for driver, name in names {
    first = @first_slot(name)
    for attempt in 0..@slot_count {
      edit number = slots[@slot(first, attempt)]
      if number != 0 { continue }
      number = u32(driver + 1)
      break
    }
  }

  var bytes = List<u8>()
  for number in slots { bytes.extend(number.le_bytes()[..@width]) }
  bytes
}

// Returns the id of the driver with this name.
pub fn find_driver(image: Image, name: Str) -> u32? fails Damaged {
  claim if succeeds and result is some(driver) { driver < image.header.driver_count }
  claim if succeeds and result is some(driver) { name_of(image, driver) == name.bytes }
  claim if has_whole_index(image) { succeeds }

  if image.header.format is :ddm1 { return search_names(image, name) }
  bytes = index_bytes(image)
  index = NameIndex.new(image.header.driver_count)
  first = index.first_slot(name)
  for attempt in 0..index.slot_count {
    invariant every slot in 0..index.slot_count {
      if (if slot >= first { slot - first } else { slot + index.slot_count - first }) < attempt {
        index.number_at(bytes, slot) != 0
      }
    }

    number = index.number_at(bytes, index.slot(first, attempt)) else fail Damaged {}
    driver = try number.checked_sub(1)
    if driver >= image.header.driver_count { fail Damaged {} }
    if driver_name(image, driver) == name { return driver }
  }

  fail Damaged {}
}

// The index comes straight after the last name. This returns the image from there on.
pub fn index_bytes(image: Image) -> [u8] fails Damaged {
  start = image.bytes.le32(image.header.format.header_size + 4 * Int(image.header.driver_count))
    else fail Damaged {}
  image.bytes.slice(start, image.bytes.size) else fail Damaged {}
}

// Whether every search of the index ends at a driver or at a free slot.
pub spec fn has_whole_index(image: Image) -> Bool {
  bytes = index_bytes(image) catch _ { return false }
  index = NameIndex.new(image.header.driver_count)
  image.header.format is not :ddm1
    and (every driver in 0..image.header.driver_count { name_of(image, driver) is not none })
    and (every slot in 0..index.slot_count {
      index.number_at(bytes, slot) is some(number) and number <= image.header.driver_count
    })
    and any slot in 0..index.slot_count { index.number_at(bytes, slot) == 0 }
}

// Whether the names are in order, and the index finds each of them.
pub spec fn has_sound_names(image: Image) -> Bool {
  opaque

  claim if result { has_whole_index(image) }

  has_whole_index(image) and every driver in 0..image.header.driver_count {
    is_indexed(image, driver)
      and every earlier in 0..driver { is_named_before(image, earlier, driver) }
  }
}

spec fn is_indexed(image: Image, driver: u32) -> Bool {
  opaque

  name = driver_name(image, driver) catch _ { return false }
  (find_driver(image, name) catch _ { none }) == driver
}

pub proof fn names_differ(image: Image, a: u32, b: u32) {
  require has_sound_names(image)
  claim if max(a, b) < image.header.driver_count and name_of(image, a) == name_of(image, b) {
    a == b
  }
}

pub proof fn name_is_found(image: Image, name: Str) {
  claim if has_sound_names(image) {
    every driver in 0..image.header.driver_count {
      if name_of(image, driver) == name.bytes { find_driver(image, name) == driver }
    }
  }
}
