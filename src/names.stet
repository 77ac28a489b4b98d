// The drivers' names, which follow the header.
//
//   bounds  the offset at which each name starts, and at which the last one ends, in 32 bits each
//   names   in byte order. A driver's id is its position among them

must not panic

import ./errors { Damaged }
import ./image { Image }

// Takes the size of the header. Returns none if the offsets don't fit in 32 bits.
pub fn encode_names(sorted_names: [Str], start: Size) -> List<u8>? {
  var bytes = List<u8>(), bound = try u32.of(start + 4 * (sorted_names.size + 1))
  bytes.put_le32(bound)
  for name in sorted_names {
    bound = try u32.of(Int(bound) + name.size)
    bytes.put_le32(bound)
  }

  for name in sorted_names { bytes.extend(name) }
  bytes
}

pub fn driver_name(image: Image, driver: u32) -> Str fails Damaged {
  at = image.header.format.header_size + 4 * Int(driver)
  start = image.bytes.le32(at) else fail Damaged {}
  end = image.bytes.le32(at + 4) else fail Damaged {}
  image.bytes.slice(start, end)?.utf8() else fail Damaged {}
}

// A driver's name, if it can be read.
pub spec fn name_of(image: Image, driver: u32) -> [u8]? {
  opaque

  name = driver_name(image, driver) catch _ { return none }
  name.bytes
}

pub spec fn has_driver(image: Image, name: [u8]) -> Bool {
  any driver in 0..image.header.driver_count { name_of(image, driver) == name }
}

pub spec fn is_named_before(image: Image, a: u32, b: u32) -> Bool {
  name_of(image, a) is some(first) and name_of(image, b) is some(second) and first < second
}

// Finds a name by binary search, for DDM1, which has no index (name_index.stet).
pub fn search_names(image: Image, name: Str) -> u32? fails Damaged {
  claim if succeeds and result is some(driver) { driver < image.header.driver_count }
  claim if succeeds and result is some(driver) { name_of(image, driver) == name.bytes }

  var low = u32(0), high = image.header.driver_count
  while low < high {
    middle = low + (high - low) / 2
    candidate = driver_name(image, middle)
    if candidate == name { return middle }
    if candidate < name { low = middle + 1 } else { high = middle }
  }

  none
}
