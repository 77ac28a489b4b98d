// The layout of a whole image. Numbers are little-endian, of 32 bits each.
//
//   "DDM3"   the format and its version. It's "DDM4" if any pattern has a set, so that a version
//            which knows nothing of sets refuses the image, and doesn't silently miss drivers
//   header   the fields of Header, and then those of SecondPart
//   bounds   the offset at which each driver's name starts, and at which the last one ends
//   names    the drivers' names in byte order. A driver's id is its position among them
//   index    of the names (name_index.stet)
//   nodes    each after its children (tree.stet)
//   leaves   each distinct leaf and tail once (leaf.stet)
//   padding
//
// Two earlier formats are still read, but no longer written. "DDM2" has no `mark_count`, its nodes
// don't say where they're marked (layout.stet), and its leaves borrow no labels. "DDM1" has no
// SecondPart, index or leaves, and its own kind of node (ddm1/node.stet).
//
// There's no checksum, since testing one would mean reading the whole image.

must not panic

import ./name_index { Layout }

pub const first_header_size = 24
const second_header_size = 36
pub const header_size = 40

// No lookup has more steps waiting than this for each byte of its image. The first format needs the
// most. There a node with a label of n tokens takes at least n + 3 bytes. Only its last n + 2
// visits can have left steps that are still waiting, at most three each, and a searching node has
// one more of its own.
pub const max_steps_per_byte = 3

pub type BadImage = unknown_format | wrong_size(Size) | impossible_header

BadImage is Shown {
  fn text(self) -> Text {
    match self {
      :unknown_format => "this isn't a driver image, or is one in another format"
      :wrong_size(size) => "the driver image should have {size} bytes"
      :impossible_header => "the driver image's header is damaged"
    }
  }
}

// The image's bytes contradict each other.
pub data Damaged {}

Damaged is Shown {
  fn text(self) -> Text { "the driver image is damaged" }
}

// The image would outgrow its 32-bit offsets.
pub data TooLarge {}

pub data Header {
  size: u32,
  root: u32,
  driver_count: u32,
  slot_count: u32,
  max_steps: u32,
  second: SecondPart? = none,
}

// What the second format added: the offset of the leaves, and the most searching nodes and drivers
// that one lookup can reach. The third added the number of marks that its nodes take turns with.
// The fourth only added sets.
pub data SecondPart {
  leaves: u32,
  max_searches: u32,
  max_matches: u32,
  mark_count: u32?,
  has_sets: Bool,
}

pub fn Header.encoded_size(self) -> Size {
  part = @second else return first_header_size
  if part.mark_count is none { second_header_size } else { header_size }
}

pub fn Header.max_matches(self) -> u32 { @second?.max_matches else @driver_count }

pub type Image { pub readonly bytes: [u8], pub readonly header: Header }
  where header.max_matches() <= header.driver_count < 1 << 30

fn Header.version(self) -> u8 {
  part = @second else return 1
  if part.mark_count is none { 2 } else if part.has_sets { 4 } else { 3 }
}

pub fn Header.encode(self) -> List<u8> {
  var bytes = concat(["DDM{@version()}"])
  for number in [@size, @root, @driver_count, @slot_count, @max_steps] { bytes.put_le32(number) }
  if @second is some(part) {
    for number in [part.leaves, part.max_searches, part.max_matches] { bytes.put_le32(number) }
    if part.mark_count is some(number) { bytes.put_le32(number) }
  }

  bytes
}

// Returns what goes between the header and the nodes, or none if its offsets don't fit in 32 bits.
pub fn encode_names(sorted_names: [Str], start: Size) -> List<u8>? {
  var bytes = List<u8>(), bound = try u32.of(start + 4 * (sorted_names.size + 1))
  bytes.put_le32(bound)
  for name in sorted_names {
    bound = try u32.of(Int(bound) + name.size)
    bytes.put_le32(bound)
  }

  for name in sorted_names { bytes.extend(name) }
  bytes
}

// Reads only the header. The rest is checked as lookups reach it.
pub fn Image.open(bytes: [u8]) -> Image fails BadImage {
  second = if bytes.size >= header_size
      and (bytes.starts_with("DDM3") or bytes.starts_with("DDM4")) {
    second_part(bytes, bytes.load_le32(36))
  } else if bytes.size >= second_header_size and bytes.starts_with("DDM2") {
    second_part(bytes, none)
  } else if bytes.size >= first_header_size and bytes.starts_with("DDM1") {
    none
  } else {
    fail :unknown_format
  }

  header = Header {
    size: bytes.load_le32(4),
    root: bytes.load_le32(8),
    driver_count: bytes.load_le32(12),
    slot_count: bytes.load_le32(16),
    max_steps: bytes.load_le32(20),
    second,
  }

  if header.size != bytes.size { fail :wrong_size(header.size) }

  // The counts decide how much scratch space is allocated, so a small image can't have large ones.
  is_possible = header.root < bytes.size
    and header.driver_count <= bytes.size / 4
    and header.slot_count <= bytes.size / 4
    and header.max_steps <= max_steps_per_byte * bytes.size
    and header.max_matches() <= header.driver_count
    and (second?.leaves else 0) <= bytes.size
    and (second?.max_searches else 0) <= bytes.size / 4
    and (second?.mark_count else 0) <= bytes.size / 4
  if not is_possible { fail :impossible_header }
  Image { bytes, header }
}

fn second_part(bytes: [u8], mark_count: u32?) -> SecondPart {
  require bytes.size >= second_header_size

  SecondPart {
    leaves: bytes.load_le32(24),
    max_searches: bytes.load_le32(28),
    max_matches: bytes.load_le32(32),
    mark_count,
    has_sets: bytes.starts_with("DDM4"),
  }
}

pub fn Image.driver_name(self, driver: u32) -> Str fails Damaged {
  at = @header.encoded_size() + 4 * Int(driver)
  start = @bytes.le32(at) else fail Damaged {}
  end = @bytes.le32(at + 4) else fail Damaged {}
  @bytes.slice(start, end)?.utf8() else fail Damaged {}
}

// A driver's name, if it can be read.
pub spec fn Image.name_of(self, driver: u32) -> [u8]? {
  opaque

  name = @driver_name(driver) catch _ { return none }
  name.bytes
}

pub spec fn Image.has_driver(self, name: [u8]) -> Bool {
  any driver in 0..@header.driver_count { @name_of(driver) == name }
}

// Returns the id of the driver with this name.
pub fn Image.find_driver(self, name: Str) -> u32? fails Damaged {
  claim if succeeds and result is some(driver) { driver < @header.driver_count }
  claim if succeeds and result is some(driver) { @name_of(driver) == name.bytes }
  claim if @has_whole_index() { succeeds }

  if @header.second is none { return @search_names(name) }
  index = @name_index()
  layout = Layout.new(@header.driver_count)
  first = layout.first_slot(name)
  for attempt in 0..layout.slot_count {
    invariant every slot in 0..layout.slot_count {
      if (if slot >= first { slot - first } else { slot + layout.slot_count - first }) < attempt {
        layout.number_at(index, slot) != 0
      }
    }

    number = layout.number_at(index, layout.slot(first, attempt)) else fail Damaged {}
    driver = try number.checked_sub(1)
    if driver >= @header.driver_count { fail Damaged {} }
    if @driver_name(driver) == name { return driver }
  }

  fail Damaged {}
}

fn Image.name_index(self) -> [u8] fails Damaged {
  start = @bytes.le32(@header.encoded_size() + 4 * Int(@header.driver_count)) else fail Damaged {}
  @bytes.slice(start, @bytes.size) else fail Damaged {}
}

// Whether every search of the index ends at a driver or at a free slot.
spec fn Image.has_whole_index(self) -> Bool {
  index = @name_index() catch _ { return false }
  layout = Layout.new(@header.driver_count)
  @header.second is not none
    and (every driver in 0..@header.driver_count { @name_of(driver) is not none })
    and (every slot in 0..layout.slot_count {
      layout.number_at(index, slot) is some(number) and number <= @header.driver_count
    })
    and any slot in 0..layout.slot_count { layout.number_at(index, slot) == 0 }
}

// Whether the names are in order, and the index finds each of them.
pub spec fn Image.has_sound_names(self) -> Bool {
  opaque

  claim if result { @has_whole_index() }

  @has_whole_index() and every driver in 0..@header.driver_count {
    @is_indexed(driver) and every earlier in 0..driver { @is_named_before(earlier, driver) }
  }
}

pub spec fn Image.is_named_before(self, a: u32, b: u32) -> Bool {
  @name_of(a) is some(first) and @name_of(b) is some(second) and first < second
}

spec fn Image.is_indexed(self, driver: u32) -> Bool {
  opaque

  name = @driver_name(driver) catch _ { return false }
  (@find_driver(name) catch _ { none }) == driver
}

pub proof fn names_differ(image: Image, a: u32, b: u32) {
  require image.has_sound_names()
  claim if max(a, b) < image.header.driver_count and image.name_of(a) == image.name_of(b) { a == b }
}

pub proof fn name_is_found(image: Image, name: Str) {
  claim if image.has_sound_names() {
    every driver in 0..image.header.driver_count {
      if image.name_of(driver) == name.bytes { image.find_driver(name) == driver }
    }
  }
}

// Checks that the image has these names, and that its index finds each one.
pub fn Image.audit_names(self, names: [Str]) fails Damaged {
  claim if succeeds { @has_sound_names() and names.size == @header.driver_count }
  claim if succeeds {
    every driver in 0..@header.driver_count { @name_of(driver) == names[driver].bytes }
  }

  if @header.second is none or names.size != @header.driver_count { fail Damaged {} }
  for driver in 0..@header.driver_count {
    name = @driver_name(driver)
    if name != names[driver] or @find_driver(name) != driver { fail Damaged {} }
    if driver > 0 and name <= names[driver - 1] { fail Damaged {} }
  }

  @audit_slots()
}

fn Image.audit_slots(self) fails Damaged {
  claim if succeeds
      and @header.second is not none
      and (every driver in 0..@header.driver_count { @name_of(driver) is not none }) {
    @has_whole_index()
  }

  (index, layout) = (@name_index(), Layout.new(@header.driver_count))
  var has_free_slot = false
  for slot in 0..layout.slot_count {
    invariant every done in 0..slot {
      layout.number_at(index, done) is some(number) and number <= @header.driver_count
    }

    invariant if has_free_slot {
      any done in 0..slot { layout.number_at(index, done) == 0 }
    }

    number = layout.number_at(index, slot) else fail Damaged {}
    if number > @header.driver_count { fail Damaged {} }
    if number == 0 { has_free_slot = true }
  }

  if not has_free_slot { fail Damaged {} }
}

// The first format has no index, so this is a binary search.
fn Image.search_names(self, name: Str) -> u32? fails Damaged {
  claim if succeeds and result is some(driver) { driver < @header.driver_count }
  claim if succeeds and result is some(driver) { @name_of(driver) == name.bytes }

  var low = u32(0), high = @header.driver_count
  while low < high {
    middle = low + (high - low) / 2
    candidate = @driver_name(middle)
    if candidate == name { return middle }
    if candidate < name { low = middle + 1 } else { high = middle }
  }

  none
}
