// The sizes of a matcher's scratch space, which come from its image's header.

must not panic

import ./image { Image }
import ./tree { min_node_size }

pub data Room {
  steps: Size,
  searches: Size,
  matches: Size,
  marks: Size,
  slots: Size,
  drivers: Size,
}

pub fn Room.new(image: Image) -> Room {
  header = image.header
  Room {
    steps: header.max_steps,
    searches: header.max_searches,
    matches: header.max_matches,
    marks: if header.format.has_marks {
      header.mark_count
    } else {
      header.root / min_node_size + 1
    },
    slots: header.slot_count,
    drivers: header.driver_count,
  }
}
