// What a lookup needs of an image's graph (graph.stet), so that it never fails. audit.stet shows
// that each image which `pack` returns has it, for every identity. Only proofs use this.

import ./chain { is_whole_chain }
import ./glob { nowhere }
import ./graph { Graph, Place, driver_of, leaf_of, node_of, plain_node_of, starts_of, tail_of }
import ./haystack { padded }
import ./leaf { exact_ending, is_whole_tail, open_ending }
import ./node { Link, Node }
import ./ranking { Numbers }
import ./room { Room }
import ./tree { Tree }

pub spec fn is_intact(graph: Graph, room: Room) -> Bool {
  opaque

  is_all_readable(graph, room) and is_tree(graph) and has_own_marks(graph) and has_room(graph, room)
}

pub spec fn is_all_readable(graph: Graph, room: Room) -> Bool {
  opaque

  starts_of(graph.tree, padded(graph.text, 0)) is not none and every place: Place {
    if graph.reaches(place) { is_readable(graph.tree, room, place) }
  }
}

// Whether all that a visit reads is inside the image, and all that it writes is inside the room.
pub spec fn is_readable(tree: Tree, room: Room, place: Place) -> Bool {
  match place {
    :root | :hit(_) => true
    :node(offset, _) => 0 <= tree.mark_at(offset) < room.marks
      and node_of(tree, offset) is some(node)
      and node.has_whole_table(tree.bytes)
    :search(offset, _) => 0 <= tree.mark_at(offset) < room.marks
      and is_whole_chain(tree.bytes, offset + 4)
      and plain_node_of(tree, offset) <= min(tree.bytes.size, 0xffff_ffff)
    :leaf(link, _) => is_readable_leaf(tree, room, link)
  }
}

pub spec fn is_readable_leaf(tree: Tree, room: Room, link: Link) -> Bool {
  opaque

  leaf = leaf_of(tree, link) else return false
  tail = tail_of(tree, link)
  (every index in 0..leaf.other_count + 1 {
    driver_of(tree, link, index) is some(driver) and driver < room.drivers
  })
    and (leaf.ending == exact_ending
      or leaf.ending == open_ending
      or (tail != nowhere
        and is_whole_tail(tree.bytes, tail)
        and 0 <= tree.slot_at(tail) < room.slots))
}

// Only one link leads to a node, and the later its parent is visited, the later it's reached.
pub spec fn is_tree(graph: Graph) -> Bool {
  opaque

  (every place: Place {
    if graph.reaches(place) { are_unlike(graph.branches(place)) }
  })
    and every first: Edge {
      every second: Edge {
        if first.is_in(graph) and second.is_in(graph) and first.to.is_like(second.to) {
          first.is_in_step(second)
        }
      }
    }
}

pub spec data Edge { from: Place, to: Place }

pub spec fn Edge.is_in(self, graph: Graph) -> Bool {
  graph.reaches(@from) and graph.next(@from, @to)
}

pub spec fn Edge.is_in_step(self, other: Edge) -> Bool {
  @from.is_like(other.from)
    and if @from is :node(_, _) and @from.position() < other.from.position() {
      @to.position() < other.to.position()
    } else {
      true
    }
}

pub spec fn are_unlike(places: [Place]) -> Bool {
  every i in 0..places.size {
    every j in 0..places.size { i == j or not places[i].is_like(places[j]) }
  }
}

// No two nodes that one lookup reaches share a mark, and no two tails share a slot.
pub spec fn has_own_marks(graph: Graph) -> Bool {
  opaque

  every a: Place {
    every b: Place {
      if graph.reaches(a) and graph.reaches(b) { are_marked_apart(graph.tree, a, b) }
    }
  }
}

pub spec fn is_marked(place: Place) -> Bool { place is :node(_, _) | :search(_, _) }

pub spec fn are_marked_apart(tree: Tree, a: Place, b: Place) -> Bool {
  if a is :leaf(link, _) and b is :leaf(other, _) {
    (first, second) = (tail_of(tree, link), tail_of(tree, other))
    return first == second
      or first == nowhere
      or second == nowhere
      or tree.slot_at(first) != tree.slot_at(second)
  }

  not is_marked(a)
    or not is_marked(b)
    or a.is_like(b)
    or tree.mark_at(a.offset()) != tree.mark_at(b.offset())
}

pub spec fn has_room(graph: Graph, room: Room) -> Bool {
  opaque

  fits_stack(graph, :root, room.steps)
    and (every edge: Edge {
      if edge.is_in(graph) and edge.from is :search(_, _) { fits_stack(graph, edge.to, room.steps) }
    })
    and finds_at_most(graph, :root, :searches, room.searches)
    and finds_at_most(graph, :root, :drivers, room.matches)
}

pub spec type Sought = searches | drivers

// A searching node's offset, or a driver's id.
pub spec fn number_of(place: Place, sought: Sought) -> u32? {
  if sought is :searches and place is :search(offset, _) { return offset }
  if sought is :drivers and place is :hit(hit) { hit.driver } else { none }
}

pub spec fn finds_only(graph: Graph, from: Place, sought: Sought, all: [u32]) -> Bool {
  every place: Place {
    if graph.leads(from, place) and number_of(place, sought) is some(number) { all.has(number) }
  }
}

pub spec fn finds_at_most(graph: Graph, from: Place, sought: Sought, count: Int) -> Bool {
  opaque

  any all: Numbers {
    all.items.size <= count and finds_only(graph, from, sought, all.items)
  }
}

// Whether a stack with this much room left is enough, as far as the next searching nodes.
pub spec fn fits_stack(graph: Graph, place: Place, room: Int) -> Bool {
  opaque

  decreases height(place)

  left = room - waiting_count(graph, place)
  left >= 0 and every branch in graph.branches(place) {
    height(branch) < height(place)
      and every more in left..room + 1 { fits_stack(graph, branch, more) }
  }
}

// A node is written after its children.
pub spec fn height(place: Place) -> Int {
  match place {
    :root => 1 << 33
    :node(offset, _) => offset + 1
    else => 0
  }
}

// How many of a place's branches wait on the stack, if its label matches.
pub spec fn waiting_count(graph: Graph, place: Place) -> Int {
  opaque

  claim result >= 0

  if place is :root {
    return Int(starts_of(graph.tree, padded(graph.text, 0))?.wild is not none)
  }

  :node(offset, _) = place else return 0
  node = node_of(graph.tree, offset) else return 0
  plain_sides(graph.tree, node, node.side_count)
}

// How many of a node's first sides don't lead to a searching node.
pub spec fn plain_sides(tree: Tree, node: Node, count: Int) -> Int {
  decreases max(0, count)
  claim result >= 0

  if count <= 0 { return 0 }
  plain_sides(tree, node, count - 1) + Int(not node.side_at(tree.bytes, count - 1).is_searching())
}

pub proof fn plain_sides_rise(tree: Tree, node: Node, fewer: Int, count: Int) {
  require 0 <= fewer <= count
  decreases count
  claim plain_sides(tree, node, fewer) <= plain_sides(tree, node, count)

  if fewer < count { plain_sides_rise(tree, node, fewer, count - 1) }
}
