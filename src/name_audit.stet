// Checks a finished image's names and their index, as audit.stet does its tree.

must not panic

import ./errors { Damaged }
import ./image { Image }
import ./name_index { NameIndex, find_driver, has_sound_names, has_whole_index, index_bytes }
import ./names { driver_name, name_of }

// Checks that the image has these names, and that its index finds each one.
pub fn audit_names(image: Image, names: [Str]) fails Damaged {
  claim if succeeds {
    has_sound_names(image) and names.size == image.header.driver_count
  }

  claim if succeeds {
    every driver in 0..image.header.driver_count { name_of(image, driver) == names[driver].bytes }
  }

  if image.header.format is :ddm1 or names.size != image.header.driver_count { fail Damaged {} }
  for driver in 0..image.header.driver_count {
    name = driver_name(image, driver)
    if name != names[driver] or find_driver(image, name) != driver { fail Damaged {} }
    if driver > 0 and name <= names[driver - 1] { fail Damaged {} }
  }

  audit_slots(image)
}

fn audit_slots(image: Image) fails Damaged {
  claim if succeeds
      and image.header.format is not :ddm1
      and (every driver in 0..image.header.driver_count { name_of(image, driver) is not none }) {
    has_whole_index(image)
  }

  (bytes, index) = (index_bytes(image), NameIndex.new(image.header.driver_count))
  var has_free_slot = false
  for slot in 0..index.slot_count {
    invariant every done in 0..slot {
      index.number_at(bytes, done) is some(number) and number <= image.header.driver_count
    }

    invariant if has_free_slot {
      any done in 0..slot { index.number_at(bytes, done) == 0 }
    }

    number = index.number_at(bytes, slot) else fail Damaged {}
    if number > image.header.driver_count { fail Damaged {} }
    if number == 0 { has_free_slot = true }
  }

  if not has_free_slot { fail Damaged {} }
}
