// The start of an image, which is its format's magic and then numbers of 32 bits each.

must not panic

// The four bytes that start an image say which of these it is. All are read, but `pack` only writes
// the last two.
//
//   DDM1  has its own kind of node (ddm1/node.stet), and no leaves or index of names
//   DDM2  added those, and today's nodes
//   DDM3  added a mark to each node (tree.stet), and lets a leaf borrow its label
//   DDM4  is DDM3 with sets. It has its own magic so that a version which knows nothing of sets
//         refuses the image, and doesn't silently miss drivers
pub table Format | magic: Str | header_size: Size | has_marks: Bool {
  ddm1           | "DDM1"     | 24                | false
  ddm2           | "DDM2"     | 36                | false
  ddm3           | "DDM3"     | 40                | true
  ddm4           | "DDM4"     | 40                | true
}

// No lookup has more steps waiting than this for each byte of its image. DDM1 needs the most.
// There a node with a label of n tokens takes at least n + 3 bytes. Only its last n + 2 visits can
// have left steps that are still waiting, at most three each, and a searching node has one more of
// its own.
pub const max_steps_per_byte = 3

// The numbers are stored in this order, as far as the format's header has room for them.
pub data Header {
  format: Format,
  size: u32,
  root: u32,  // An offset.
  driver_count: u32,
  slot_count: u32,        // One for each tail, or in DDM1 for each searching node.
  max_steps: u32,         // The most steps that a lookup can have waiting.
  leaves: u32 = 0,        // An offset. DDM1 doesn't store this field or the later ones.
  max_searches: u32 = 0,  // The most searching nodes that one identity can reach.
  max_matches: u32,       // The most drivers that it can find, which in DDM1 is all of them.
  mark_count: u32 = 0,    // How many marks the nodes take turns with. DDM2 doesn't store this.
}

pub fn Header.encode(self) -> List<u8> {
  var bytes = concat([@format.magic])
  for number in [@size, @root, @driver_count, @slot_count, @max_steps] { bytes.put_le32(number) }
  for number in [@leaves, @max_searches, @max_matches, @mark_count] { bytes.put_le32(number) }
  bytes.truncate(@format.header_size)
  bytes
}

// Returns none unless the bytes start with a whole header, of a format that's known.
pub fn Header.decode(bytes: [u8]) -> Header? {
  format = try Format.all.first_where(each => bytes.starts_with(each.magic))
  stored = try bytes.slice(0, format.header_size)
  driver_count = try stored.le32(12)
  Header {
    format,
    size: try stored.le32(4),
    root: try stored.le32(8),
    driver_count,
    slot_count: try stored.le32(16),
    max_steps: try stored.le32(20),
    leaves: stored.le32(24) else 0,
    max_searches: stored.le32(28) else 0,
    max_matches: stored.le32(32) else driver_count,
    mark_count: stored.le32(36) else 0,
  }
}

// The counts decide how much scratch space is allocated, so a small image can't have large ones.
pub fn Header.is_possible(self) -> Bool {
  @root < @size
    and @driver_count <= @size / 4
    and @slot_count <= @size / 4
    and @max_steps <= max_steps_per_byte * Int(@size)
    and @leaves <= @size
    and @max_searches <= @size / 4
    and @max_matches <= @driver_count
    and @mark_count <= @size / 4
}
