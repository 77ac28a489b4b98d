// What each of the audit's checks has shown, if it passes.

part of audit

pub spec fn Audit.has_passed(self) -> Bool {
  opaque

  @tails.size <= @room.slots
    and (every tail in @tails { is_tail(@tree.bytes, tail.offset, tail.tokens) })
    and (every number in 0..@plots.size { @is_plot(number) })
    and @is_root()
}

// The number of a node's plot, or -1 if it has none.
spec fn Audit.number(self, spot: Spot) -> Int {
  opaque

  claim -1 <= result < @plots.size
  claim if result >= 0 { spot == spot_of(@plots[result]) }

  :node(offset) | :search(offset) = spot else return -1
  number = @numbers.get(offset) else return -1
  if number < @plots.size and spot == spot_of(@plots[number]) { number } else { -1 }
}

spec fn spot_of(plot: Plot) -> Spot {
  if plot.is_searching { :search(plot.offset) } else { :node(plot.offset) }
}

spec fn Audit.mark(self, number: Int) -> Int {
  if 0 <= number < @plots.size { @tree.mark_at(@plots[number].offset) } else { -1 }
}

spec fn Audit.demand(self, spot: Spot) -> Demand {
  if spot is :leaf(link) {
    return Demand { matches: (leaf_of(@tree, link)?.other_count else 0) + 1 }
  }

  if @number(spot) >= 0 { @plots[@number(spot)].demand } else { Demand {} }
}

spec fn Audit.demand_at(self, start: u32?) -> Demand {
  if start is some(offset) { @demand(:node(offset)) } else { Demand {} }
}

spec fn Audit.is_root(self) -> Bool {
  opaque

  starts_of(@tree, 0) is some(starts)
    and (every byte in 0..256 { @are_starts(u8(byte), starts.wild) })
    and every index in 0..@entries.size { @has_start(index, starts.wild) }
}

spec fn Audit.are_starts(self, byte: u8, wild: u32?) -> Bool {
  opaque

  starts = starts_of(@tree, byte) else return false
  (first, second) = (@demand_at(wild), @demand_at(starts.literal))
  starts.wild == wild
    and @is_start(wild)
    and @is_start(starts.literal)
    and max(first.steps, second.steps) + Int(wild is not none) <= @room.steps
    and first.searches + second.searches <= @room.searches
    and min(first.matches + second.matches, @room.drivers) <= @room.matches
    and if wild is some(a) and starts.literal is some(b) {
      @are_apart(:node(a), :node(b))
    } else {
      true
    }
}

spec fn Audit.is_start(self, start: u32?) -> Bool {
  offset = start else return true
  number = @number(:node(offset))
  number >= 0
    and @plots[number].parent is none
    and @plots[number].depth == 0
    and not @plots[number].is_repeated
}

spec fn Audit.has_start(self, index: Int, wild: u32?) -> Bool {
  opaque

  entry = @entries.get(index) else return false
  start = if entry.tokens.first() is some(byte) and is_literal(byte) {
    starts_of(@tree, byte)?.literal
  } else {
    wild
  }

  offset = start else return false
  number = @number(:node(offset))
  number >= 0 and @plots[number].first <= index < @plots[number].end
}

spec fn Audit.is_plot(self, number: Int) -> Bool {
  opaque

  plot = @plots.get(number) else return false
  plot.first < plot.end <= @entries.size
    and plot.demand.steps <= @room.steps
    and @mark(number) >= 0
    and 0 < plot.demand.marks <= @room.marks - @mark(number)
    and if plot.is_searching { plot.is_repeated and @is_search(number) } else { @is_node(number) }
}

spec fn Audit.is_search(self, number: Int) -> Bool {
  opaque

  plot = @plots.get(number) else return false
  plain = plain_node_of(@tree, plot.offset)
  if plain < 0 or plain > min(@tree.bytes.size, 0xffff_ffff) { return false }
  inner = @plots.get(@number(:node(u32(plain)))) else return false
  depth = inner.depth
  first = @entries.get(plot.first) else return false
  tokens = first.tokens
  if not (plot.depth <= depth <= tokens.size) { return false }
  piece = tokens[plot.depth..depth]
  @is_child(number, :node(u32(plain)), Part { first: plot.first, end: plot.end }, depth)
    and is_forward_chain(@tree.bytes, plot.offset + 4, piece)
    and (every index in plot.first..plot.end { @is_searched(number, piece, index) })
    and ((plot.parent is some(parent) and @plots.get(parent)?.is_repeated == true)
      or @has_totals(number))
}

spec fn Audit.is_searched(self, number: Int, piece: [u8], index: Int) -> Bool {
  plot = @plots.get(number) else return false
  entry = @entries.get(index) else return false
  tokens = entry.tokens
  appears_at(tokens, piece, plot.depth)
    and passes_finder(@tree.bytes, finder_of(@tree, plot.offset), tokens, plot.depth + piece.size)
}

spec fn Audit.has_totals(self, number: Int) -> Bool {
  opaque

  any drivers: Numbers {
    any searches: Numbers { @are_totals(number, drivers, searches) }
  }
}

spec fn Audit.are_totals(self, number: Int, drivers: Numbers, searches: Numbers) -> Bool {
  plot = @plots.get(number) else return false
  drivers.items.size <= plot.demand.matches
    and searches.items.size <= plot.demand.searches
    and (every index in plot.first..plot.end {
      @entries.get(index) is some(entry) and drivers.items.has(entry.driver)
    })
    and @has_searches(searches.items, number, number + plot.demand.marks)
}

spec fn Audit.has_searches(self, offsets: [u32], first: Int, end: Int) -> Bool {
  every number in first..end {
    @plots.get(number) is some(plot) and (not plot.is_searching or offsets.has(plot.offset))
  }
}

spec fn Audit.is_node(self, number: Int) -> Bool {
  opaque

  plot = @plots.get(number) else return false
  node = node_of(@tree, plot.offset) else return false
  node.has_whole_table(@tree.bytes)
    and is_label(node.label.tokens())
    and (every index in plot.first..plot.end {
      @entries.get(index) is some(entry)
        and appears_at(entry.tokens, node.label.tokens(), plot.depth)
    })
    and @has_room_for(number, node, Demand {})
    and @has_branches(number, node)
}

spec fn Audit.side_spot_at(self, node: Node, side: Int) -> Spot {
  side_spot(node.side_at(@tree.bytes, side))
}

spec fn amount(demand: Demand, sought: Sought) -> Int {
  if sought is :searches { demand.searches } else { demand.matches }
}

spec fn Audit.side_total(self, node: Node, count: Int, sought: Sought) -> Int {
  decreases max(0, count)

  if count <= 0 { return 0 }
  @side_total(node, count - 1, sought) + amount(@demand(@side_spot_at(node, count - 1)), sought)
}

spec fn Audit.is_side_total(self, total: Demand, node: Node, count: Int) -> Bool {
  total.steps == plain_sides(@tree, node, count)
    and total.searches == @side_total(node, count, :searches)
    and total.matches == @side_total(node, count, :drivers)
}

spec fn Audit.fits_beside(self, number: Int, sides: Demand, child: Demand) -> Bool {
  plot = @plots.get(number) else return false
  sides.steps + child.steps <= plot.demand.steps
    and (plot.is_repeated
      or (sides.searches + child.searches <= plot.demand.searches
        and sides.matches + child.matches <= plot.demand.matches))
}

// Whether a node's demand covers its sides and a child with this demand.
spec fn Audit.has_room_for(self, number: Int, node: Node, child: Demand) -> Bool {
  plot = @plots.get(number) else return false
  plain_sides(@tree, node, node.side_count) + child.steps <= plot.demand.steps
    and (plot.is_repeated
      or (@side_total(node, node.side_count, :searches) + child.searches <= plot.demand.searches
        and @side_total(node, node.side_count, :drivers) + child.matches <= plot.demand.matches))
}

spec fn Audit.has_branches(self, number: Int, node: Node) -> Bool {
  opaque

  plot = @plots.get(number) else return false
  (every index in plot.first..plot.end { @is_dealt(number, node, index) })
    and (every side in 0..node.side_count { @has_side(number, node, side) })
    and every key: u64 {
      node.child_at(@tree.bytes, key) is none or @has_key(number, node, key)
    }
}

spec fn Audit.is_dealt(self, number: Int, node: Node, index: Int) -> Bool {
  opaque

  any part: Part {
    part.first <= index < part.end
      and ((any side in 0..node.side_count { @is_side(number, node, side, part) })
        or any key: u64 { @is_keyed(number, node, key, part) })
  }
}

spec fn Audit.has_side(self, number: Int, node: Node, side: Int) -> Bool {
  opaque

  any part: Part { @is_side(number, node, side, part) }
}

spec fn Audit.has_key(self, number: Int, node: Node, key: u64) -> Bool {
  opaque

  any part: Part { @is_keyed(number, node, key, part) }
}

spec fn Audit.is_side(self, number: Int, node: Node, side: Int, part: Part) -> Bool {
  opaque

  claim if result { part.first < part.end }

  plot = @plots.get(number) else return false
  spot = @side_spot_at(node, side)
  @is_child(number, spot, part, plot.depth + node.label.size)
    and @is_branch(number, node, spot, side)
}

spec fn Audit.is_keyed(self, number: Int, node: Node, key: u64, part: Part) -> Bool {
  opaque

  claim if result {
    part.first < part.end and node.child_at(@tree.bytes, key) is not none
  }

  plot = @plots.get(number) else return false
  link = node.child_at(@tree.bytes, key) else return false
  (spot, depth) = (step_spot(link), plot.depth + node.label.size)
  @is_child(number, spot, part, depth + node.key_size)
    and (every index in part.first..part.end {
      @entries.get(index) is some(entry) and is_key(key, entry.tokens, depth, node.key_size)
    })
    and @has_room_for(number, node, @demand(spot))
    and @is_branch(number, node, spot, -1)
}

spec fn is_key(key: u64, tokens: [u8], at: Int, size: Width) -> Bool {
  are_literal(tokens, at, size) and key == key_at(tokens, at, size)
}

spec fn Audit.is_branch(self, number: Int, node: Node, spot: Spot, own_side: Int) -> Bool {
  opaque

  plot = @plots.get(number) else return false
  (if spot is :node(offset) {
    offset < plot.offset
      and plain_sides(@tree, node, node.side_count) + @demand(spot).steps <= plot.demand.steps
  } else {
    true
  })
    and every side in 0..node.side_count {
      side == own_side or @are_apart(spot, @side_spot_at(node, side))
    }
}

spec fn Audit.are_apart(self, a: Spot, b: Spot) -> Bool {
  if a is :leaf(_) or b is :leaf(_) { return true }
  distance = @mark(@number(b)) - @mark(@number(a))
  @demand(a).marks <= distance or @demand(b).marks <= -distance
}

spec fn Audit.is_child(self, parent: Int, spot: Spot, part: Part, depth: Int) -> Bool {
  above = @plots.get(parent) else return false
  above.first <= part.first < part.end <= above.end
    and if spot is :leaf(link) {
      @is_leaf(link, part, depth)
    } else {
      @is_inner(parent, @number(spot), part, depth)
    }
}

spec fn Audit.is_inner(self, parent: Int, number: Int, part: Part, depth: Int) -> Bool {
  above = @plots.get(parent) else return false
  plot = @plots.get(number) else return false
  distance = @mark(number) - @mark(parent)
  number > parent
    and plot.parent is some(own)
    and own == parent
    and plot.first == part.first
    and plot.end == part.end
    and plot.depth == depth
    and plot.is_repeated == (above.is_repeated or plot.is_searching)
    and 0 < distance <= above.demand.marks - plot.demand.marks
    and (not above.is_repeated or distance == number - parent)
}

spec fn Audit.is_leaf(self, link: Link, part: Part, depth: Int) -> Bool {
  opaque

  leaf = leaf_of(@tree, link) else return false
  first = @entries.get(part.first) else return false
  tokens = first.tokens
  label = leaf.label.tokens()
  part.end == part.first + 1 + leaf.other_count
    and (every index in part.first..part.end { @is_in_leaf(link, part.first, index) })
    and leaf.literals == literals_in(tokens)
    and leaf.sets == sets_in(tokens)
    and appears_at(tokens, label, depth)
    and is_label(label)
    and @is_ending(link, leaf, tokens[depth + label.size..])
}

spec fn Audit.is_in_leaf(self, link: Link, first: Int, index: Int) -> Bool {
  0 <= first <= index < @entries.size
    and driver_of(@tree, link, index - first) == @entries[index].driver
    and @entries[index].driver < @room.drivers
    and @entries[index].tokens == @entries[first].tokens
}

spec fn Audit.is_ending(self, link: Link, leaf: Leaf, rest: [u8]) -> Bool {
  if leaf.ending == exact_ending { return rest.is_empty() }
  if leaf.ending == open_ending { return rest == [stretch] }
  offset = tail_of(@tree, link)
  @tails.get(@tree.slot_at(offset)) is some(tail) and tail.offset == offset and tail.tokens == rest
}

proof fn key_is_dealt(audit: Audit, number: Int, node: Node, key: u64, part: Part) {
  require audit.is_keyed(number, node, key, part)
  claim audit.has_key(number, node, key)
    and every index in part.first..part.end { audit.is_dealt(number, node, index) }
  claim node.is_in_its_slot(audit.tree.bytes, key)

  child_is_in_its_slot(node, audit.tree.bytes, key)
}
