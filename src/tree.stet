// The nodes and leaves of an image, as a lookup finds them in any format but DDM1.
//
// A lookup marks each node that it visits. From DDM3 on, a node's first four bytes say which mark
// is its own, and nodes that no lookup can reach together share one. DDM2 doesn't say, so there a
// node's offset picks its mark, which takes more of them.

must not panic

import ./errors { Damaged }
import ./image { Image }
import ./leaf { Leaf }
import ./node { DriverBits, Link, Node, driver_bits_for }

// No node is smaller than this.
pub const min_node_size = 8

pub data Tree { bytes: [u8], leaves: u32, root: u32, driver_bits: DriverBits, has_marks: Bool }

pub fn Tree.new(image: Image) -> Tree {
  Tree {
    bytes: image.bytes,
    leaves: image.header.leaves,
    root: image.header.root,
    driver_bits: driver_bits_for(image.header.driver_count),
    has_marks: image.header.format.has_marks,
  }
}

// The mark of the node at an offset, and the slot of the tail at one. Each is -1 if it can't be
// read.
pub spec fn Tree.mark_at(self, offset: u32) -> Int {
  if @has_marks { @slot_at(offset) } else { offset / min_node_size }
}

pub spec fn Tree.slot_at(self, offset: Int) -> Int {
  if 0 <= offset <= @bytes.size and @bytes.le32(offset) is some(number) { number } else { -1 }
}

// Takes the offset of a node of either kind.
pub inline fn Tree.mark_of(self, offset: u32) -> u32 fails Damaged {
  claim if succeeds { result == @mark_at(offset) } else { @mark_at(offset) < 0 }

  if @has_marks { @bytes.le32(offset) else fail Damaged {} } else { offset / min_node_size }
}

pub inline fn Tree.node_at(self, offset: u32) -> Node fails Damaged {
  Node.at(@bytes, Int(offset) + 4 * Int(@has_marks))
}

pub inline fn Tree.leaf_at(self, link: Link) -> Leaf fails Damaged {
  Leaf.at(@bytes, @leaves, link.leaf(@driver_bits))
}
