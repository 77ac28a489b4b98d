// What an image means for one identity, as a graph of the places that its links lead to. It has no
// order of work, no marks and no scratch space. Only proofs use this.

import ./chain { after_chain, fit_forward }
import ./glob { label_end, nowhere }
import ./haystack { padded }
import ./leaf { Leaf, exact_ending, open_ending, tail_fits }
import ./node { Link, Node }
import ./ranking { Hit }
import ./root { Starts, starts_for }
import ./search { after_finder_at, may_start }
import ./tree { Tree }

pub spec type Place =
  | root
  | node(offset: u32, position: Int)
  | search(offset: u32, position: Int)
  | leaf(link: Link, position: Int)
  | hit(Hit)

pub spec fn Place.position(self) -> Int {
  match self {
    :node(_, position) | :search(_, position) | :leaf(_, position) => position
    :root | :hit(_) => 0
  }
}

// The offset of a node of either kind.
pub spec fn Place.offset(self) -> u32 {
  if self is :node(offset, _) | :search(offset, _) { offset } else { 0 }
}

// Whether two places are at the same node, whatever their positions.
pub spec fn Place.is_like(self, other: Place) -> Bool {
  match self {
    :root => other is :root
    :node(offset, _) => other is :node(same, _) and same == offset
    :search(offset, _) => other is :search(same, _) and same == offset
    :leaf(_, _) | :hit(_) => false
  }
}

// Only a side can lead to a searching node.
pub spec fn step_place(link: Link, position: Int) -> Place {
  if link.is_leaf() { :leaf(link, position) } else { :node(link.node(), position) }
}

pub spec fn side_place(link: Link, position: Int) -> Place {
  if link.is_searching() { :search(link.node(), position) } else { step_place(link, position) }
}

pub spec fn node_of(tree: Tree, offset: u32) -> Node? {
  opaque

  tree.node_at(offset) catch _ { none }
}

pub spec fn leaf_of(tree: Tree, link: Link) -> Leaf? {
  opaque

  tree.leaf_at(link) catch _ { none }
}

pub spec fn starts_of(tree: Tree, byte: u8) -> Starts? {
  opaque

  starts_for(tree.bytes, tree.root, byte) catch _ { none }
}

// Returns the offset of a leaf's tail, or `nowhere` if it has none or that can't be read.
pub spec fn tail_of(tree: Tree, link: Link) -> Int {
  opaque

  leaf = leaf_of(tree, link) else return nowhere
  if leaf.ending == exact_ending or leaf.ending == open_ending { return nowhere }
  Int(tree.leaves) + (leaf.tail(tree.bytes) catch _ { return nowhere })
}

// A leaf's first driver is in the link that leads to it.
pub spec fn driver_of(tree: Tree, link: Link, index: Int) -> u32? {
  opaque

  leaf = try leaf_of(tree, link)
  if index == 0 { return link.driver(tree.driver_bits) }
  if index < 0 or index > leaf.other_count { return none }
  leaf.other_driver(tree.bytes, u32(index - 1)) catch _ { none }
}

pub spec fn finder_of(tree: Tree, search: u32) -> Int { after_chain(tree.bytes, search + 4) }

pub spec fn plain_node_of(tree: Tree, search: u32) -> Int {
  after_finder_at(tree.bytes, finder_of(tree, search))
}

pub spec data Graph { tree: Tree, text: [u8] }

// The places that the root or a plain node leads to, with the one for its key last.
pub spec fn Graph.branches(self, place: Place) -> List<Place> {
  opaque

  claim every branch in result {
    0 <= branch.position() <= @text.size and branch is not :root | :hit(_)
  }

  if place is :root {
    starts = starts_of(@tree, padded(@text, 0)) else return []
    return start_place(starts.wild) + start_place(starts.literal)
  }

  :node(offset, position) = place else return []
  node = node_of(@tree, offset) else return []
  end = label_end(node.label.tokens(), @text, position)
  if not (0 <= position and 0 <= end <= @text.size) { return [] }
  @sides(node, end) + @child(node, end)
}

pub spec fn start_place(start: u32?) -> List<Place> {
  if start is some(offset) { [Place.node(offset, 0)] } else { [] }
}

pub spec fn Graph.sides(self, node: Node, end: Int) -> List<Place> {
  opaque

  claim result.size == node.side_count
  claim every index in 0..result.size {
    result[index] == side_place(node.side_at(@tree.bytes, index), end)
  }

  range_list(0, node.side_count).map(index => side_place(node.side_at(@tree.bytes, index), end))
}

pub spec fn Graph.child(self, node: Node, end: Int) -> List<Place> {
  link = node.child_after(@tree.bytes, @text, end) else return []
  [step_place(link, end + node.key_size)]
}

// Whether a searching node that's reached at one position is tried at another.
pub spec fn Graph.is_tried(self, search: u32, position: Int, start: Int) -> Bool {
  finder = finder_of(@tree, search)
  start < @text.size
    and fit_forward(@tree.bytes, search + 8, finder, @text, position, start)
    and may_start(@tree.bytes, finder, @text, start)
}

pub spec fn Graph.leaf_fits(self, link: Link, position: Int) -> Bool {
  opaque

  leaf = leaf_of(@tree, link) else return false
  end = label_end(leaf.label.tokens(), @text, position)
  if end == nowhere { return false }
  if leaf.ending == exact_ending { return end == @text.size }
  leaf.ending == open_ending or tail_fits(@tree.bytes, tail_of(@tree, link), @text, end)
}

pub spec fn has_hit(tree: Tree, link: Link, hit: Hit) -> Bool {
  opaque

  leaf = leaf_of(tree, link) else return false
  hit == leaf.hit_for(hit.driver)
    and any index in 0..leaf.other_count + 1 { driver_of(tree, link, index) == hit.driver }
}

// The graph's edges.
pub spec fn Graph.next(self, from: Place, to: Place) -> Bool {
  opaque

  claim if result { 0 <= to.position() <= @text.size and to is not :root }

  match from {
    :root | :node(_, _) => @branches(from).has(to)
    :search(offset, position) => to is :node(plain, start)
      and plain == plain_node_of(@tree, offset)
      and @is_tried(offset, position, start)
    :leaf(link, position) =>
      to is :hit(hit) and @leaf_fits(link, position) and has_hit(@tree, link, hit)
    :hit(_) => false
  }
}

pub spec data Route { places: List<Place> }

pub spec fn Graph.has_route(self, route: Route, from: Place, to: Place) -> Bool {
  route.places.first() == from
    and route.places.last() == to
    and every index in 1..route.places.size { @next(route.places[index - 1], route.places[index]) }
}

pub spec fn Graph.leads(self, from: Place, to: Place) -> Bool {
  opaque

  any route: Route { @has_route(route, from, to) }
}

pub spec fn Graph.reaches(self, place: Place) -> Bool { @leads(:root, place) }

proof fn by_route(graph: Graph, route: Route, from: Place, to: Place) {
  require graph.has_route(route, from, to)
  claim graph.leads(from, to)
}

pub proof fn first_edge(graph: Graph, from: Place, to: Place) {
  claim graph.leads(from, to)
    == (from == to or any middle: Place { graph.next(from, middle) and graph.leads(middle, to) })

  if from == to { by_route(graph, Route { places: [from] }, from, to) }
  prove every middle: Place {
    if graph.next(from, middle) and graph.leads(middle, to) { graph.leads(from, to) }
  } by {
    unfold graph.leads(middle, to)
    prove every route: Route {
      if graph.has_route(route, middle, to) { graph.leads(from, to) }
    } by {
      by_route(graph, Route { places: [from] + route.places }, from, to)
    }
  }

  unfold graph.leads(from, to)
  prove every route: Route {
    if from != to and graph.has_route(route, from, to) {
      any middle: Place { graph.next(from, middle) and graph.leads(middle, to) }
    }
  } by {
    by_route(graph, Route { places: route.places[1..] }, route.places[1], to)
    prove graph.next(from, route.places[1])
  }
}

pub proof fn last_edge(graph: Graph, from: Place, middle: Place, to: Place) {
  require graph.leads(from, middle), graph.next(middle, to)
  claim graph.leads(from, to)

  unfold graph.leads(from, middle)
  prove every route: Route {
    if graph.has_route(route, from, middle) { graph.leads(from, to) }
  } by {
    by_route(graph, Route { places: route.places + [to] }, from, to)
  }
}
