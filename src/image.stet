// The layout of a whole image. Numbers are little-endian, of 32 bits each.
//
//   header   the format's magic, and then the fields of Header
//   bounds   the offset at which each driver's name starts, and at which the last one ends
//   names    the drivers' names in byte order. A driver's id is its position among them
//   index    of the names (name_index.stet)
//   nodes    each after its children (writer.stet)
//   leaves   each distinct leaf and tail once (leaf.stet)
//   padding
//
// That's what `pack` writes. Format says how older images differ.
//
// There's no checksum, since testing one would mean reading the whole image.

must not panic

import ./name_index { NameIndex }

// The four bytes that start an image say which of these it is. All are read, but `pack` only writes
// the last two.
//
//   DDM1  has its own kind of node (ddm1/node.stet), and no leaves or index of names
//   DDM2  added those, and today's nodes
//   DDM3  added a mark to each node (tree.stet), and lets a leaf borrow its label
//   DDM4  is DDM3 with sets. It has its own magic so that a version which knows nothing of sets
//         refuses the image, and doesn't silently miss drivers
pub table Format | magic: Str | header_size: Size | has_marks: Bool {
  ddm1           | "DDM1"     | 24                | false
  ddm2           | "DDM2"     | 36                | false
  ddm3           | "DDM3"     | 40                | true
  ddm4           | "DDM4"     | 40                | true
}

// No lookup has more steps waiting than this for each byte of its image. DDM1 needs the most.
// There a node with a label of n tokens takes at least n + 3 bytes. Only its last n + 2 visits can
// have left steps that are still waiting, at most three each, and a searching node has one more of
// its own.
pub const max_steps_per_byte = 3

pub type BadImage = unknown_format | wrong_size(Size) | impossible_header

BadImage is Shown {
  fn text(self) -> Text {
    match self {
      :unknown_format => "this isn't a driver image, or is one in another format"
      :wrong_size(size) => "the driver image should have {size} bytes"
      :impossible_header => "the driver image's header is damaged"
    }
  }
}

// The image's bytes contradict each other.
pub data Damaged {}

Damaged is Shown {
  fn text(self) -> Text { "the driver image is damaged" }
}

// The image would outgrow its 32-bit offsets.
pub data TooLarge {}

// The numbers are stored in this order, as far as the format's header has room for them.
pub data Header {
  format: Format,
  size: u32,
  root: u32,  // An offset.
  driver_count: u32,
  slot_count: u32,        // One for each tail, or in DDM1 for each searching node.
  max_steps: u32,         // The most steps that a lookup can have waiting.
  leaves: u32 = 0,        // An offset. DDM1 doesn't store this field or the later ones.
  max_searches: u32 = 0,  // The most searching nodes that one identity can reach.
  max_matches: u32,       // The most drivers that it can find, which in DDM1 is all of them.
  mark_count: u32 = 0,    // How many marks the nodes take turns with. DDM2 doesn't store this.
}

pub type Image { pub readonly bytes: [u8], pub readonly header: Header }
  where header.max_matches <= header.driver_count < 1 << 30

pub fn Header.encode(self) -> List<u8> {
  var bytes = concat([@format.magic])
  for number in [@size, @root, @driver_count, @slot_count, @max_steps] { bytes.put_le32(number) }
  for number in [@leaves, @max_searches, @max_matches, @mark_count] { bytes.put_le32(number) }
  bytes.truncate(@format.header_size)
  bytes
}

// Returns none unless the bytes start with a whole header, of a format that's known.
fn Header.decode(bytes: [u8]) -> Header? {
  format = try Format.all.first_where(each => bytes.starts_with(each.magic))
  stored = try bytes.slice(0, format.header_size)
  driver_count = try stored.le32(12)
  Header {
    format,
    size: try stored.le32(4),
    root: try stored.le32(8),
    driver_count,
    slot_count: try stored.le32(16),
    max_steps: try stored.le32(20),
    leaves: stored.le32(24) else 0,
    max_searches: stored.le32(28) else 0,
    max_matches: stored.le32(32) else driver_count,
    mark_count: stored.le32(36) else 0,
  }
}

// The counts decide how much scratch space is allocated, so a small image can't have large ones.
fn Header.is_possible(self) -> Bool {
  @root < @size
    and @driver_count <= @size / 4
    and @slot_count <= @size / 4
    and @max_steps <= max_steps_per_byte * Int(@size)
    and @leaves <= @size
    and @max_searches <= @size / 4
    and @max_matches <= @driver_count
    and @mark_count <= @size / 4
}

// Returns what goes between the header and the nodes, or none if its offsets don't fit in 32 bits.
pub fn encode_names(sorted_names: [Str], start: Size) -> List<u8>? {
  var bytes = List<u8>(), bound = try u32.of(start + 4 * (sorted_names.size + 1))
  bytes.put_le32(bound)
  for name in sorted_names {
    bound = try u32.of(Int(bound) + name.size)
    bytes.put_le32(bound)
  }

  for name in sorted_names { bytes.extend(name) }
  bytes
}

// Reads only the header. The rest is checked as lookups reach it.
pub fn Image.open(bytes: [u8]) -> Image fails BadImage {
  header = Header.decode(bytes) else fail :unknown_format
  if header.size != bytes.size { fail :wrong_size(header.size) }
  if not header.is_possible() { fail :impossible_header }
  Image { bytes, header }
}

pub fn Image.driver_name(self, driver: u32) -> Str fails Damaged {
  at = @header.format.header_size + 4 * Int(driver)
  start = @bytes.le32(at) else fail Damaged {}
  end = @bytes.le32(at + 4) else fail Damaged {}
  @bytes.slice(start, end)?.utf8() else fail Damaged {}
}

// A driver's name, if it can be read.
pub spec fn Image.name_of(self, driver: u32) -> [u8]? {
  opaque

  name = @driver_name(driver) catch _ { return none }
  name.bytes
}

pub spec fn Image.has_driver(self, name: [u8]) -> Bool {
  any driver in 0..@header.driver_count { @name_of(driver) == name }
}

// Returns the id of the driver with this name.
pub fn Image.find_driver(self, name: Str) -> u32? fails Damaged {
  claim if succeeds and result is some(driver) { driver < @header.driver_count }
  claim if succeeds and result is some(driver) { @name_of(driver) == name.bytes }
  claim if @has_whole_index() { succeeds }

  if @header.format is :ddm1 { return @search_names(name) }
  index = @name_index()
  layout = NameIndex.new(@header.driver_count)
  first = layout.first_slot(name)
  for attempt in 0..layout.slot_count {
    invariant every slot in 0..layout.slot_count {
      if (if slot >= first { slot - first } else { slot + layout.slot_count - first }) < attempt {
        layout.number_at(index, slot) != 0
      }
    }

    number = layout.number_at(index, layout.slot(first, attempt)) else fail Damaged {}
    driver = try number.checked_sub(1)
    if driver >= @header.driver_count { fail Damaged {} }
    if @driver_name(driver) == name { return driver }
  }

  fail Damaged {}
}

fn Image.name_index(self) -> [u8] fails Damaged {
  start = @bytes.le32(@header.format.header_size + 4 * Int(@header.driver_count))
    else fail Damaged {}
  @bytes.slice(start, @bytes.size) else fail Damaged {}
}

// Whether every search of the index ends at a driver or at a free slot.
spec fn Image.has_whole_index(self) -> Bool {
  index = @name_index() catch _ { return false }
  layout = NameIndex.new(@header.driver_count)
  @header.format is not :ddm1
    and (every driver in 0..@header.driver_count { @name_of(driver) is not none })
    and (every slot in 0..layout.slot_count {
      layout.number_at(index, slot) is some(number) and number <= @header.driver_count
    })
    and any slot in 0..layout.slot_count { layout.number_at(index, slot) == 0 }
}

// Whether the names are in order, and the index finds each of them.
pub spec fn Image.has_sound_names(self) -> Bool {
  opaque

  claim if result { @has_whole_index() }

  @has_whole_index() and every driver in 0..@header.driver_count {
    @is_indexed(driver) and every earlier in 0..driver { @is_named_before(earlier, driver) }
  }
}

pub spec fn Image.is_named_before(self, a: u32, b: u32) -> Bool {
  @name_of(a) is some(first) and @name_of(b) is some(second) and first < second
}

spec fn Image.is_indexed(self, driver: u32) -> Bool {
  opaque

  name = @driver_name(driver) catch _ { return false }
  (@find_driver(name) catch _ { none }) == driver
}

pub proof fn names_differ(image: Image, a: u32, b: u32) {
  require image.has_sound_names()
  claim if max(a, b) < image.header.driver_count and image.name_of(a) == image.name_of(b) { a == b }
}

pub proof fn name_is_found(image: Image, name: Str) {
  claim if image.has_sound_names() {
    every driver in 0..image.header.driver_count {
      if image.name_of(driver) == name.bytes { image.find_driver(name) == driver }
    }
  }
}

// Checks that the image has these names, and that its index finds each one.
pub fn Image.audit_names(self, names: [Str]) fails Damaged {
  claim if succeeds { @has_sound_names() and names.size == @header.driver_count }
  claim if succeeds {
    every driver in 0..@header.driver_count { @name_of(driver) == names[driver].bytes }
  }

  if @header.format is :ddm1 or names.size != @header.driver_count { fail Damaged {} }
  for driver in 0..@header.driver_count {
    name = @driver_name(driver)
    if name != names[driver] or @find_driver(name) != driver { fail Damaged {} }
    if driver > 0 and name <= names[driver - 1] { fail Damaged {} }
  }

  @audit_slots()
}

fn Image.audit_slots(self) fails Damaged {
  claim if succeeds
      and @header.format is not :ddm1
      and (every driver in 0..@header.driver_count { @name_of(driver) is not none }) {
    @has_whole_index()
  }

  (index, layout) = (@name_index(), NameIndex.new(@header.driver_count))
  var has_free_slot = false
  for slot in 0..layout.slot_count {
    invariant every done in 0..slot {
      layout.number_at(index, done) is some(number) and number <= @header.driver_count
    }

    invariant if has_free_slot {
      any done in 0..slot { layout.number_at(index, done) == 0 }
    }

    number = layout.number_at(index, slot) else fail Damaged {}
    if number > @header.driver_count { fail Damaged {} }
    if number == 0 { has_free_slot = true }
  }

  if not has_free_slot { fail Damaged {} }
}

// DDM1 has no index, so this is a binary search.
fn Image.search_names(self, name: Str) -> u32? fails Damaged {
  claim if succeeds and result is some(driver) { driver < @header.driver_count }
  claim if succeeds and result is some(driver) { @name_of(driver) == name.bytes }

  var low = u32(0), high = @header.driver_count
  while low < high {
    middle = low + (high - low) / 2
    candidate = @driver_name(middle)
    if candidate == name { return middle }
    if candidate < name { low = middle + 1 } else { high = middle }
  }

  none
}
