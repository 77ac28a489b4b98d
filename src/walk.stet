// Follows every live branch of the tree along an identity.
//
// Only one path leads to a node, and it takes a set number of characters from the last stretch on
// the way. A searching node is tried at each position once, from the earliest one at which it's
// reached, so nothing below it is visited twice at one position either. Tails are shared by many
// paths, but each is only matched once in a lookup.

must not panic

import ./chain { Chain }
import ./haystack { Buffer, Haystack, block_size, can_copy, in_place }
import ./image { Damaged, Image, SecondPart }
import ./leaf as leaf_format { Leaf, latest_start, tail_slot }
import ./node { DriverBits, Link, Node, driver_bits_for }
import ./ranking { Ranking }
import ./root { starts_for }
import ./search { after_finder, chain_offset, finder_candidates, search_slot }

// What a lookup is about to do. A leaf is reached at most once for each visit to its parent.
pub type Visit = node(offset: u32, position: Size) | search(offset: u32) | tail(offset: Size)

pub type Walk { tree: Tree, buffer: Buffer, scratch: Scratch }

data Tree { bytes: [u8], leaves: u32, root: u32, driver_bits: DriverBits }

// A side that's yet to be followed.
data Step { link: Link, position: Size }

inline fn start_at(node: u32, position: Size) -> Step {
  Step { link: Link.to_node(node, is_searching: false), position }
}

// A searching node that has been reached.
data Search { offset: u32, position: Size }

type Scratch {
  steps: List<Step>,
  step_count: Size = 0,
  searches: List<Search>,
  search_count: Size = 0,

  // A slot's mark is from this lookup if it's at least `clock`, so marks never need clearing. For a
  // tail, the difference is how many positions it matches from.
  marks: List<u64>,
  clock: u64 = 0,
  next_clock: u64 = 1,

  // How many more steps this lookup may take. Only a damaged image, whose paths meet, runs out.
  fuel: u64 = 0,
} where step_count <= steps.size and search_count <= searches.size

pub fn Walk.new(image: Image, second: SecondPart) -> Walk {
  Walk {
    tree: Tree {
      bytes: image.bytes,
      leaves: second.leaves,
      root: image.header.root,
      driver_bits: driver_bits_for(image.header.driver_count),
    },
    buffer: Buffer.new(),
    scratch: Scratch {
      steps: List.filled(image.header.max_steps, Step { link: Link { bits: 0 }, position: 0 }),
      searches: List.filled(second.max_searches, Search { offset: 0, position: 0 }),
      marks: List.filled(image.header.slot_count, u64(0)),
    },
  }
}

// Offers the ranking each driver that has a matching pattern. `observe` sees every visit.
pub simd fn Walk.run(edit self, identity: Str, edit ranking: Ranking, observe: fn(Visit))
    fails Damaged {
  if not can_copy(identity) {
    return @scratch.walk_in_place(@tree, identity, edit ranking, observe)
  }

  @buffer.load(identity)
  @scratch.walk(@tree, @buffer.haystack(identity), edit ranking, observe)
}

simd fn Scratch.walk_in_place(
  edit self,
  tree: Tree,
  identity: Str,
  edit ranking: Ranking,
  observe: fn(Visit),
) fails Damaged {
  @walk(tree, in_place(identity), edit ranking, observe)
}

inline fn Scratch.walk<margin>(
  edit self,
  tree: Tree,
  haystack: Haystack<margin>,
  edit ranking: Ranking,
  observe: fn(Visit),
) fails Damaged {
  @restart(tree, haystack.size)
  starts = starts_for(tree.bytes, tree.root, u8.wrap(haystack.word(0)))
  if starts.wild is some(node) { @add_step(start_at(node, 0)) }
  first = if starts.literal is some(node) { start_at(node, 0) } else { @next_step() else return }
  @follow(tree, first, haystack, edit ranking, observe)

  var done = 0
  while done < @search_count {
    @search(tree, @searches[done], haystack, edit ranking, observe)
    done += 1
  }
}

inline fn Scratch.restart(edit self, tree: Tree, identity_size: Size) {
  @step_count = 0
  @search_count = 0
  @fuel = u64(tree.bytes.size).saturating_mul(u64(identity_size) + 1)
  if @next_clock > 1 << 62 {
    @marks.fill(0)
    @next_clock = 1
  }

  @clock = @next_clock
  @next_clock += u64(identity_size) + 2
}

// Takes a step and all that follow from it, as far as the next searching nodes.
inline fn Scratch.follow<margin>(
  edit self,
  tree: Tree,
  first: Step,
  haystack: Haystack<margin>,
  edit ranking: Ranking,
  observe: fn(Visit),
) fails Damaged {
  var link = first.link, position = first.position
  loop {
    decreases (@fuel, max(0, haystack.size - position))

    if position > haystack.size { fail Damaged {} }
    if link.is_leaf() {
      @visit_leaf(tree, link, haystack, position, edit ranking, observe)
    } else {
      observe(:node(link.node(), position))
      node = Node.at(tree.bytes, link.node())
      if node.label.match_at(haystack, position) is some(end) {
        @add_sides(tree, node, end)
        if node.child(tree.bytes, haystack, end) is some(child) {
          (link, position) = (child, end + node.key_size)
          continue
        }
      }
    }

    step = @next_step() else return
    (link, position) = (step.link, step.position)
  }
}

inline fn Scratch.next_step(edit self) -> Step? fails Damaged {
  if @step_count == 0 { return none }
  @fuel = @fuel.checked_sub(1) else fail Damaged {}
  @step_count -= 1
  @steps[@step_count]
}

// An image's header says how much room its lookups can need, so a full list means that it's wrong.
inline fn Scratch.add_step(edit self, step: Step) fails Damaged {
  if @step_count == @steps.size { fail Damaged {} }
  @steps[@step_count] = step
  @step_count += 1
}

inline fn Scratch.add_sides(edit self, tree: Tree, node: Node, position: Size) fails Damaged {
  for index in 0..node.side_count {
    link = node.side(tree.bytes, index)
    if link.is_searching() {
      if search_slot(tree.bytes, link.node()) is some(number) {
        edit mark = @marks.get(number) else fail Damaged {}
        if mark >= @clock { continue }
        mark = @clock
      }

      if @search_count == @searches.size { fail Damaged {} }
      @searches[@search_count] = Search { offset: link.node(), position }
      @search_count += 1
    } else {
      @add_step(Step { link, position })
    }
  }
}

// Tries a searching node at each position where it may start, in order.
inline fn Scratch.search<margin>(
  edit self,
  tree: Tree,
  search: Search,
  haystack: Haystack<margin>,
  edit ranking: Ranking,
  observe: fn(Visit),
) fails Damaged {
  observe(:search(search.offset))
  chain = Chain.at(tree.bytes, chain_offset(search.offset))
  var base = chain.first_end(haystack, search.position) else return
  node = u32.of(after_finder(tree.bytes, chain.end)) else fail Damaged {}
  while base < haystack.size {
    var starts = finder_candidates(tree.bytes, chain.end, haystack, base)
    while starts != 0 {
      start = base + starts.trailing_zeros()
      starts &= starts - 1
      if start >= haystack.size { return }
      @follow(tree, start_at(node, start), haystack, edit ranking, observe)
    }

    base += block_size
  }
}

inline fn Scratch.visit_leaf<margin>(
  edit self,
  tree: Tree,
  link: Link,
  haystack: Haystack<margin>,
  position: Size,
  edit ranking: Ranking,
  observe: fn(Visit),
) fails Damaged {
  require position <= haystack.size

  leaf = Leaf.at(tree.bytes, Int(tree.leaves) + link.leaf(tree.driver_bits))
  end = leaf.label.match_at(haystack, position) else return
  has_matched = match leaf.ending {
    leaf_format.exact_ending => end == haystack.size
    leaf_format.open_ending => true
    else =>
      u64(end) < @start_count(tree, Int(tree.leaves) + leaf.tail(tree.bytes), haystack, observe)
  }

  if not has_matched { return }
  ranking.offer(link.driver(tree.driver_bits), leaf.literals)
  leaf.each_other_driver(tree.bytes, driver => ranking.offer(driver, leaf.literals))
}

// Returns how many positions, from the first on, a tail matches the rest of the identity from.
inline fn Scratch.start_count<margin>(
  edit self,
  tree: Tree,
  offset: Size,
  haystack: Haystack<margin>,
  observe: fn(Visit),
) -> u64 fails Damaged {
  edit mark = @marks.get(tail_slot(tree.bytes, offset)) else fail Damaged {}
  if mark >= @clock { return mark - @clock }

  observe(:tail(offset))
  count = if latest_start(tree.bytes, offset, haystack) is some(start) { u64(start) + 1 } else { 0 }
  mark = @clock + count
  count
}
