// Follows every live branch of the tree along an identity.
//
// Only one path leads to a node, and it takes a set number of characters from the last stretch on
// the way. A searching node is tried at each position once and in order, from the earliest one at
// which it's reached. So each node's visits are at rising positions, unless the image is damaged.
//
// Tails are shared by many paths, but each is only matched once in a lookup.

must not panic

import ./chain { Chain }
import ./haystack { Buffer, Haystack, block_size, can_copy, in_place }
import ./image { Damaged, Image, SecondPart }
import ./layout { Tree, mark_count }
import ./leaf as leaf_format { Leaf }
import ./node { Link, Node }
import ./ranking { Ranking }
import ./root { starts_for }
import ./search { after_finder, chain_offset, finder_candidates }
import ./visits { Visit, Visits }

pub type Walk { tree: Tree, buffer: Buffer, scratch: Scratch }
  claim @scratch.visits.tree == @tree

// A side that's yet to be followed.
data Step { link: Link, position: Size }

inline fn start_at(node: u32, position: Size) -> Step {
  Step { link: Link.to_node(node, is_searching: false), position }
}

// A searching node that has been reached.
data Search { offset: u32, position: Size }

type Scratch {
  steps: List<Step>,
  step_count: Size = 0,
  searches: List<Search>,
  search_count: Size = 0,
  next_search: Size = 0,  // Those before this one have been started.
  visits: Visits,
} where step_count <= steps.size and search_count <= searches.size

pub fn Walk.new(image: Image, second: SecondPart) -> Walk {
  tree = Tree.new(image, second)
  Walk {
    tree,
    buffer: Buffer.new(),
    scratch: Scratch {
      steps: List.filled(image.header.max_steps, Step { link: Link { bits: 0 }, position: 0 }),
      searches: List.filled(second.max_searches, Search { offset: 0, position: 0 }),
      visits: Visits.new(tree, mark_count(image, second), image.header.slot_count),
    },
  }
}

// Offers the ranking each driver that has a matching pattern. `observe` sees every visit.
pub simd fn Walk.run(edit self, identity: Str, edit ranking: Ranking, observe: fn(Visit))
    fails Damaged {
  // Each node is read through the record of visits, which has none twice, and isn't restarted.
  claim never uses Node.at except [Visits.enter]
  claim never uses leaf_format.latest_start except [Visits.start_count]
  claim Visits.restart.calls.size <= 1
  claim before Visits.enter(_, _, _, _) { Visits.restart called }

  if not can_copy(identity) {
    return @scratch.walk_in_place(@tree, identity, edit ranking, observe)
  }

  @buffer.load(identity)
  @scratch.walk(@tree, @buffer.haystack(identity), edit ranking, observe)
}

simd fn Scratch.walk_in_place(
  edit self,
  tree: Tree,
  identity: Str,
  edit ranking: Ranking,
  observe: fn(Visit),
) fails Damaged {
  proved require @visits.tree == tree

  @walk(tree, in_place(identity), edit ranking, observe)
}

inline fn Scratch.walk<margin>(
  edit self,
  tree: Tree,
  haystack: Haystack<margin>,
  edit ranking: Ranking,
  observe: fn(Visit),
) fails Damaged {
  proved require @visits.tree == tree

  @restart()
  starts = starts_for(tree.bytes, tree.root, u8.wrap(haystack.word(0)))
  if starts.wild is some(node) { @add_step(start_at(node, 0)) }
  first = if starts.literal is some(node) { start_at(node, 0) } else { @next_step() else return }
  @follow(tree, first, haystack, edit ranking, observe)

  while @next_search < @search_count {
    decreases @searches.size - @next_search

    @next_search += 1
    @search(tree, @searches[@next_search - 1], haystack, edit ranking, observe)
  }
}

inline fn Scratch.restart(edit self) {
  (@step_count, @search_count, @next_search) = (0, 0, 0)
  @visits.restart()
}

// Takes a step and all that follow from it, as far as the next searching nodes.
inline fn Scratch.follow<margin>(
  edit self,
  tree: Tree,
  first: Step,
  haystack: Haystack<margin>,
  edit ranking: Ranking,
  observe: fn(Visit),
) fails Damaged {
  proved require @visits.tree == tree
  claim terminates
  claim @next_search == old @next_search and @searches.size == old @searches.size

  var link = first.link, position = first.position
  loop {
    decreases (@visits.nodes.room(), @step_count)

    if position > haystack.size { fail Damaged {} }
    if link.is_leaf() {
      @visit_leaf(tree, link, haystack, position, edit ranking, observe)
    } else {
      node = @visits.enter(tree, link.node(), position)
      observe(:node(link.node(), position))
      if node.label.match_at(haystack, position) is some(end) {
        @add_sides(tree, node, end)
        if node.child(tree.bytes, haystack, end) is some(child) {
          (link, position) = (child, end + node.key_size)
          continue
        }
      }
    }

    step = @next_step() else return
    (link, position) = (step.link, step.position)
  }
}

inline fn Scratch.next_step(edit self) -> Step? {
  if @step_count == 0 { return none }
  @step_count -= 1
  @steps[@step_count]
}

// An image's header says how much room its lookups can need, so a full list means that it's wrong.
inline fn Scratch.add_step(edit self, step: Step) fails Damaged {
  if @step_count == @steps.size { fail Damaged {} }
  @steps[@step_count] = step
  @step_count += 1
}

inline fn Scratch.add_sides(edit self, tree: Tree, node: Node, position: Size) fails Damaged {
  proved require @visits.tree == tree
  claim @visits.nodes.room() <= (old @visits.nodes).room()

  for index in 0..node.side_count {
    invariant @visits.nodes.room() <= (old @visits.nodes).room()

    link = node.side(tree.bytes, index)
    if link.is_searching() {
      @add_search(tree, Search { offset: link.node(), position })
    } else {
      @add_step(Step { link, position })
    }
  }
}

// A search covers all later positions, so it's only added when it's first reached. Its parent's
// visits are all over before it starts, so anything else that has its mark means damage.
inline fn Scratch.add_search(edit self, tree: Tree, search: Search) fails Damaged {
  proved require @visits.tree == tree
  claim @visits.nodes.room() <= (old @visits.nodes).room()

  if @visits.reach(tree, search.offset, @search_count) is some(index) {
    is_waiting = @next_search <= index < @search_count
      and @searches[index].offset == search.offset
      and @searches[index].position <= search.position
    if not is_waiting { fail Damaged {} }
    return
  }

  if @search_count == @searches.size { fail Damaged {} }
  @searches[@search_count] = search
  @search_count += 1
}

// Tries a searching node at each position where it may start, in order.
inline fn Scratch.search<margin>(
  edit self,
  tree: Tree,
  search: Search,
  haystack: Haystack<margin>,
  edit ranking: Ranking,
  observe: fn(Visit),
) fails Damaged {
  proved require @visits.tree == tree
  claim terminates
  claim @next_search == old @next_search and @searches.size == old @searches.size

  observe(:search(search.offset))
  chain = Chain.at(tree.bytes, chain_offset(search.offset))
  var base = chain.first_end(haystack, search.position) else return
  node = u32.of(after_finder(tree.bytes, chain.end)) else fail Damaged {}
  while base < haystack.size {
    var starts = finder_candidates(tree.bytes, chain.end, haystack, base)
    while starts != 0 {
      start = base + starts.trailing_zeros()
      starts &= starts - 1
      if start >= haystack.size { return }
      @follow(tree, start_at(node, start), haystack, edit ranking, observe)
    }

    base += block_size
  }
}

inline fn Scratch.visit_leaf<margin>(
  edit self,
  tree: Tree,
  link: Link,
  haystack: Haystack<margin>,
  position: Size,
  edit ranking: Ranking,
  observe: fn(Visit),
) fails Damaged {
  require position <= haystack.size
  proved require @visits.tree == tree
  claim terminates

  leaf = Leaf.at(tree.bytes, tree.leaves, link.leaf(tree.driver_bits))
  end = leaf.label.match_at(haystack, position) else return
  has_matched = match leaf.ending {
    leaf_format.exact_ending => end == haystack.size
    leaf_format.open_ending => true
    else =>
      end < @visits.start_count(tree, Int(tree.leaves) + leaf.tail(tree.bytes), haystack, observe)
  }

  if not has_matched { return }
  ranking.offer(link.driver(tree.driver_bits), leaf.literals)
  for index in 0..leaf.other_count {
    ranking.offer(leaf.other_driver(tree.bytes, index), leaf.literals)
  }
}
