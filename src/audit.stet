// Checks a finished image against the entries that it was made from, as a lookup would read it.
//
// The writer says what it meant each node to hold, and nothing that it says is trusted. Each node
// is only compared with its own children. The proofs show that this is enough for every identity.

part proofs/audit, proofs/audit_contents, proofs/audit_shape

import ./chain { Chain }
import ./demand { Demand }
import ./errors { Damaged }
import ./glob {
  ends_in_order, fits, is_label, label_end, label_step, literal_step, nowhere, same_rest_fits,
}
import ./graph {
  Graph, Place, driver_of, finder_of, first_edge, has_hit, leaf_of, node_of, plain_node_of,
  starts_of, tail_of,
}
import ./haystack { padded }
import ./intact {
  Edge, Sought, are_marked_apart, are_unlike, finds_at_most, finds_only, fits_stack, has_own_marks,
  has_room, height, is_all_readable, is_intact, is_marked, is_readable, is_readable_leaf, is_tree,
  number_of, plain_sides, waiting_count,
}
import ./leaf { Leaf, exact_ending, open_ending, tail_slot }
import ./node { Link, Node, Width, child_is_in_its_slot, is_key_at, key_at, low_bytes }
import ./pattern { count_literals, count_sets, is_literal, literals_in, sets_in, stretch }
import ./ranking { Hit, Numbers }
import ./room { Room }
import ./root { Starts, starts_for }
import ./search { after_finder, chain_offset, may_start }
import ./spelling {
  are_literal, check, check_finder, check_forward_chain, check_label, check_literal, check_tail,
  finder_misses_nothing, forward_chain_fits, has_at, is_forward_chain, is_tail, passes_finder,
  tail_fits_as_tokens,
}
import ./tree { Tree }
import ./writer { Entry, Plot }

// A tail's tokens start with its stretch.
pub data Tail { offset: Size, tokens: List<u8> }

// The tails are in order of their slots, and each plot is before those of its descendants.
pub data Audit {
  tree: Tree,
  room: Room,
  entries: [Entry],
  plots: [Plot],
  tails: [Tail],
  numbers: Map<u32, Size>,
}

// Where a link leads.
type Spot = node(u32) | search(u32) | leaf(Link)

fn step_spot(link: Link) -> Spot {
  if link.is_leaf() { :leaf(link) } else { :node(link.node()) }
}

fn side_spot(link: Link) -> Spot {
  if link.is_searching() { :search(link.node()) } else { step_spot(link) }
}

// Some of the entries.
data Part { first: Size, end: Size }

pub fn Audit.run(self) fails Damaged {
  claim if succeeds { @has_passed() }

  check(@tails.size <= @room.slots)
  for tail in @tails { check_tail(@tree.bytes, tail.offset, tail.tokens) }
  for number in 0..@plots.size { @check_plot(number) }
  @check_root()
}

// Returns the number of a node's plot.
fn Audit.find(self, spot: Spot) -> Size fails Damaged {
  claim if succeeds { result == @number(spot) }

  :node(offset) | :search(offset) = spot else fail Damaged {}
  number = @numbers.get(offset) else fail Damaged {}
  plot = @plots.get(number) else fail Damaged {}
  check(plot.offset == offset and plot.is_searching == (spot is :search(_)))
  number
}

fn Audit.check_root(self) fails Damaged {
  claim if succeeds { @is_root() }

  wild = @starts(0).wild
  for byte in 0..256 {
    invariant every earlier in 0..byte { @are_starts(u8(earlier), wild) }

    @check_starts(u8(byte), wild)
  }

  for index, entry in @entries {
    start = if entry.tokens.first() is some(byte) and is_literal(byte) {
      @starts(byte).literal
    } else {
      wild
    }

    plot = @plots[@find(:node(start else fail Damaged {}))]
    check(plot.first <= index < plot.end)
  }
}

fn Audit.starts(self, byte: u8) -> Starts fails Damaged {
  claim if succeeds { starts_of(@tree, byte) == result }

  starts_for(@tree.bytes, @tree.root, byte)
}

fn Audit.check_starts(self, byte: u8, wild: u32?) fails Damaged {
  claim if succeeds { @are_starts(byte, wild) }

  starts = @starts(byte)
  check(starts.wild == wild)
  (first, second) = (@start_demand(wild), @start_demand(starts.literal))
  check(max(first.steps, second.steps) + Int(wild is not none) <= @room.steps)
  check(first.searches + second.searches <= @room.searches)
  check(min(first.matches + second.matches, @room.drivers) <= @room.matches)
  if wild is some(a) and starts.literal is some(b) { @check_apart(:node(a), :node(b)) }
}

fn Audit.start_demand(self, start: u32?) -> Demand fails Damaged {
  claim if succeeds { @is_start(start) and result == @demand_at(start) }

  plot = @plots[@find(:node(start else return Demand {}))]
  check(plot.parent is none and plot.depth == 0 and not plot.is_repeated)
  plot.demand
}

fn Audit.check_plot(self, number: Size) fails Damaged {
  require number < @plots.size
  claim if succeeds { @is_plot(number) }

  plot = @plots[number]
  check(plot.first < plot.end <= @entries.size and plot.demand.steps <= @room.steps)
  check(0 < plot.demand.marks <= @room.marks - @tree.mark_of(plot.offset))
  check(plot.is_repeated or not plot.is_searching)
  if plot.is_searching { @check_search(number) } else { @check_node(number) }
}

fn Audit.check_search(self, number: Size) fails Damaged {
  require number < @plots.size and @plots[number].first < @plots[number].end <= @entries.size
  claim if succeeds { @is_search(number) }

  plot = @plots[number]
  chain = Chain.at(@tree.bytes, chain_offset(plot.offset))
  plain = u32.of(after_finder(@tree.bytes, chain.end)) else fail Damaged {}
  depth = @plots[@find(:node(plain))].depth
  check(
    plain <= @tree.bytes.size and @check_child(number, :node(plain), plot.first, depth) == plot.end
  )

  piece = @entries[plot.first].tokens.slice(plot.depth, depth) else fail Damaged {}
  check_forward_chain(chain, piece)
  for index in plot.first..plot.end {
    invariant every earlier in plot.first..index { @is_searched(number, piece, earlier) }

    check(has_at(@entries[index].tokens, piece, plot.depth))
    check_finder(@tree.bytes, chain.end, @entries[index].tokens, depth)
  }

  if plot.parent is some(parent) and @plots.get(parent)?.is_repeated == true { return }
  @check_totals(number)
}

// Below a searching node, one lookup may reach everything.
fn Audit.check_totals(self, number: Size) fails Damaged {
  require number < @plots.size and @plots[number].end <= @entries.size
  claim if succeeds { @has_totals(number) }

  plot = @plots[number]
  var drivers = Set<u32>(), searches = List<u32>()
  for index in plot.first..plot.end {
    invariant every earlier in plot.first..index { drivers.has(@entries[earlier].driver) }

    drivers.add(@entries[index].driver)
  }

  check(plot.demand.marks <= @plots.size - number)
  for below in number..number + plot.demand.marks {
    invariant @has_searches(searches, number, below)

    if @plots[below].is_searching { searches.push(@plots[below].offset) }
  }

  all_drivers = drivers.keys()
  check(all_drivers.size <= plot.demand.matches and searches.size <= plot.demand.searches)
  prove @are_totals(number, Numbers { items: all_drivers }, Numbers { items: searches })
}

fn Audit.check_node(self, number: Size) fails Damaged {
  require number < @plots.size and @plots[number].end <= @entries.size
  claim if succeeds { @is_node(number) }

  plot = @plots[number]
  node = @tree.node_at(plot.offset)
  label = node.label.tokens()
  check(node.has_whole_table(@tree.bytes))
  check_label(label)
  for index in plot.first..plot.end {
    invariant every earlier in plot.first..index {
      appears_at(@entries[earlier].tokens, label, plot.depth)
    }

    check(has_at(@entries[index].tokens, label, plot.depth))
  }

  @check_branches(number, node, @check_sides_fit(number, node))
}

// Returns what a node's sides need between them, counting a step for each one that waits.
fn Audit.check_sides_fit(self, number: Size, node: Node) -> Demand fails Damaged {
  require number < @plots.size
  claim if succeeds {
    @is_side_total(result, node, node.side_count) and @fits_beside(number, result, Demand {})
  }

  var total = Demand {}
  for side in 0..node.side_count {
    invariant @is_side_total(total, node, side)

    link = @side(node, side)
    demand = @demand_of(side_spot(link))
    total.steps += Int(not link.is_searching())
    total.searches += demand.searches
    total.matches += demand.matches
  }

  @check_beside(number, total, Demand {})
  total
}

fn Audit.check_beside(self, number: Size, sides: Demand, child: Demand) fails Damaged {
  require number < @plots.size
  claim if succeeds { @fits_beside(number, sides, child) }

  plot = @plots[number]
  check(sides.steps + child.steps <= plot.demand.steps)
  if plot.is_repeated { return }
  check(sides.searches + child.searches <= plot.demand.searches)
  check(sides.matches + child.matches <= plot.demand.matches)
}

fn Audit.side(self, node: Node, side: u8) -> Link fails Damaged {
  require side < node.side_count
  claim if succeeds { result == node.side_at(@tree.bytes, side) }

  node.side(@tree.bytes, side)
}

fn Audit.demand_of(self, spot: Spot) -> Demand fails Damaged {
  claim if succeeds { result == @demand(spot) }

  if spot is :leaf(link) {
    return Demand { matches: Int(@tree.leaf_at(link).other_count) + 1 }
  }

  @plots[@find(spot)].demand
}

// Deals a node's entries out to its sides and its keys, and checks that it has no others.
fn Audit.check_branches(self, number: Size, node: Node, sides: Demand) fails Damaged {
  require number < @plots.size and @plots[number].end <= @entries.size
  proved require @is_side_total(sides, node, node.side_count) and node.has_whole_table(@tree.bytes)
  claim if succeeds { @has_branches(number, node) }

  plot = @plots[number]
  depth = plot.depth + node.label.size
  var first = plot.first, side = u8(0), is_used = List.filled(node.shape.slot_count, false)
  while first < plot.end {
    invariant every earlier in plot.first..first { @is_dealt(number, node, earlier) }
    invariant every earlier in 0..side { @has_side(number, node, earlier) }
    invariant every slot in 0..is_used.size {
      if is_used[slot] { @has_key(number, node, node.key_in(@tree.bytes, u32(slot))) }
    }

    if node.shape.slot_count > 0
        and @entries[first].tokens.get(depth) is some(token)
        and is_literal(token) {
      key = read_key(@entries[first].tokens, depth, node.key_size)
      end = @check_key(number, node, key, first, sides)
      proof key_is_dealt(self, number, node, key, Part { first, end })
      is_used[node.slot_for(@tree.bytes, key)] = true
      first = end
    } else {
      check(side < node.side_count)
      end = @check_side(number, node, side, first, sides)
      (first, side) = (end, side + 1)
    }
  }

  check(side == node.side_count)
  for slot in 0..node.shape.slot_count {
    check(is_used[slot] or node.slot_for(@tree.bytes, node.key_in(@tree.bytes, slot)) != slot)
  }
}

fn read_key(tokens: [u8], at: Size, size: Width) -> u64 fails Damaged {
  claim if succeeds { is_key(result, tokens, at, size) }

  check_literal(tokens, at, size)
  word = tokens[at..].load_le64_padded()
  proof is_key_at(word, tokens, at, size)
  low_bytes(word, size)
}

// Each of these takes the first entry that a branch should have, and returns where its entries end.
fn Audit.check_key(self, number: Size, node: Node, key: u64, first: Size, sides: Demand) -> Size
    fails Damaged {
  require number < @plots.size and @plots[number].end <= @entries.size
  proved require @is_side_total(sides, node, node.side_count)
  claim if succeeds { @is_keyed(number, node, key, Part { first, end: result }) }

  depth = @plots[number].depth + node.label.size
  spot = step_spot(node.child_for(@tree.bytes, key) else fail Damaged {})
  end = @check_child(number, spot, first, depth + node.key_size)
  for index in first..end {
    check(read_key(@entries[index].tokens, depth, node.key_size) == key)
  }

  @check_beside(number, sides, @demand_of(spot))
  @check_branch(number, node, spot, none, sides)
  end
}

fn Audit.check_side(self, number: Size, node: Node, side: u8, first: Size, sides: Demand) -> Size
    fails Damaged {
  require number < @plots.size and @plots[number].end <= @entries.size and side < node.side_count
  proved require @is_side_total(sides, node, node.side_count)
  claim if succeeds { @is_side(number, node, side, Part { first, end: result }) }

  spot = side_spot(@side(node, side))
  @check_branch(number, node, spot, side, sides)
  @check_child(number, spot, first, @plots[number].depth + node.label.size)
}

// Checks that a branch can be followed beside the node's other sides.
fn Audit.check_branch(self, number: Size, node: Node, spot: Spot, own_side: u8?, sides: Demand)
    fails Damaged {
  require number < @plots.size
  proved require @is_side_total(sides, node, node.side_count)
  claim if succeeds { @is_branch(number, node, spot, own_side else -1) }

  if spot is :leaf(_) { return }
  plot = @plots[number]
  if spot is :node(offset) {
    check(offset < plot.offset and sides.steps + @demand_of(spot).steps <= plot.demand.steps)
  }

  for side in 0..node.side_count {
    invariant every earlier in 0..side {
      own_side == earlier or @are_apart(spot, @side_spot_at(node, earlier))
    }

    if side != own_side { @check_apart(spot, side_spot(@side(node, side))) }
  }
}

// Checks that two subtrees have no mark in common.
fn Audit.check_apart(self, a: Spot, b: Spot) fails Damaged {
  claim if succeeds { @are_apart(a, b) }

  if a is :leaf(_) or b is :leaf(_) { return }
  (first, second) = (@plots[@find(a)], @plots[@find(b)])
  distance = Int(@tree.mark_of(second.offset)) - @tree.mark_of(first.offset)
  check(first.demand.marks <= distance or second.demand.marks <= -distance)
}

// Takes the first entry that a child should have, and how many tokens lead to it.
fn Audit.check_child(self, parent: Size, spot: Spot, first: Size, depth: Size) -> Size
    fails Damaged {
  require parent < @plots.size and @plots[parent].end <= @entries.size
  claim if succeeds { @is_child(parent, spot, Part { first, end: result }, depth) }

  above = @plots[parent]
  end = if spot is :leaf(link) {
    @check_leaf(link, first, depth)
  } else {
    @check_inner(parent, @find(spot), first, depth)
  }

  check(above.first <= first < end <= above.end)
  end
}

fn Audit.check_inner(self, parent: Size, number: Size, first: Size, depth: Size) -> Size
    fails Damaged {
  require parent < @plots.size, number < @plots.size
  claim if succeeds {
    @is_inner(parent, number, Part { first, end: result }, depth)
  }

  (above, plot) = (@plots[parent], @plots[number])
  check(number > parent and plot.parent == parent and plot.first == first and plot.depth == depth)
  check(plot.is_repeated == (above.is_repeated or plot.is_searching))

  // A subtree's marks are among its parent's. If they can all be reached, none is used twice.
  distance = Int(@tree.mark_of(plot.offset)) - @tree.mark_of(above.offset)
  check(0 < distance <= above.demand.marks - plot.demand.marks)
  check(not above.is_repeated or distance == number - parent)
  plot.end
}

fn Audit.check_leaf(self, link: Link, first: Size, depth: Size) -> Size fails Damaged {
  claim if succeeds { @is_leaf(link, Part { first, end: result }, depth) }

  leaf = @tree.leaf_at(link)
  end = first + 1 + leaf.other_count
  check(end <= @entries.size)
  tokens = @entries[first].tokens
  for index in first..end {
    invariant every earlier in first..index { @is_in_leaf(link, first, earlier) }

    entry = @entries[index]
    driver = if index == first {
      link.driver(@tree.driver_bits)
    } else {
      leaf.other_driver(@tree.bytes, u32(index - first - 1))
    }

    check(
      driver == entry.driver
        and driver < @room.drivers
        and (index == first or entry.tokens == tokens)
    )
  }

  label = leaf.label.tokens()
  check(
    leaf.literals == count_literals(tokens)
      and leaf.sets == count_sets(tokens)
      and has_at(tokens, label, depth)
  )
  check_label(label)
  @check_ending(link, leaf, tokens[depth + label.size..])
  end
}

fn Audit.check_ending(self, link: Link, leaf: Leaf, rest: [u8]) fails Damaged {
  proved require leaf_of(@tree, link) == leaf
  claim if succeeds { @is_ending(link, leaf, rest) }

  if leaf.ending == exact_ending { return check(rest.is_empty()) }
  if leaf.ending == open_ending { return check(rest == [stretch]) }
  offset = Int(@tree.leaves) + leaf.tail(@tree.bytes)
  tail = @tails.get(tail_slot(@tree.bytes, offset)) else fail Damaged {}
  check(tail.offset == offset and tail.tokens == rest)
}
