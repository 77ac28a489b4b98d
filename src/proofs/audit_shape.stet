// Why an image that passed the audit is intact (intact.stet), whatever the identity is.

part of audit

pub proof fn is_always_intact(audit: Audit, text: [u8]) {
  spec graph = Graph { tree: audit.tree, text }

  require audit.has_passed()

  claim is_intact(graph, audit.room)

  all_is_readable(audit, text)
  has_one_parent(audit, text)
  marks_are_own(audit, text)
  room_is_enough(audit, text)
}

// The number of a place's plot, or -1 if it has none, as the root doesn't.
spec fn Audit.rank(self, place: Place) -> Int {
  claim if result >= 0 { is_marked(place) }

  if is_marked(place) { @number(spot_at(place)) } else { -1 }
}

// Whether the audit has covered a place.
spec fn Audit.covers(self, place: Place) -> Bool {
  match place {
    :root => true
    :node(_, _) | :search(_, _) => @rank(place) >= 0
    :leaf(link, _) => @is_good_leaf(link)
    :hit(hit) => hit.driver < @room.drivers
  }
}

spec fn Audit.is_good_leaf(self, link: Link) -> Bool {
  tail = tail_of(@tree, link)
  is_readable_leaf(@tree, @room, link)
    and (tail == nowhere or (@tails.get(@tree.slot_at(tail)) is some(own) and own.offset == tail))
}

// Whether the audit has covered a place, as one in this plot's subtree or in the root's.
spec fn Audit.is_under(self, above: Int, place: Place) -> Bool {
  if not @covers(place) { return false }
  plot = @plots.get(above) else return true
  number = @rank(place)
  distance = @mark(number) - @mark(above)
  number < 0
    or (0 <= distance < plot.demand.marks and (not plot.is_repeated or distance == number - above))
}

// What the audit has shown of an edge from a plot's node, or from the root.
spec fn Audit.is_edge(self, parent: Int, to: Place) -> Bool {
  if to is :root | :hit(_) or not @covers(to) { return false }
  number = @rank(to)
  if number < 0 { return true }
  plot = @plots[number]
  if parent < 0 { return plot.parent is none and not plot.is_repeated }
  @is_inner(parent, number, part_of(plot), plot.depth)
}

proof fn child_is_edge(
  audit: Audit,
  parent: Int,
  spot: Spot,
  part: Part,
  depth: Int,
  position: Int,
) {
  require audit.has_passed()
  claim if audit.is_child(parent, spot, part, depth) {
    audit.is_edge(parent, spot.at(position))
      and (spot is :leaf(_) or audit.plots[audit.number(spot)].depth == depth)
  }

  if spot is :leaf(link) and audit.is_leaf(link, part, depth) {
    unfold is_readable_leaf(audit.tree, audit.room, link)
  }
}

// What the audit has shown of one of a plain node's branches.
spec fn Audit.is_branch_at(
  self,
  number: Int,
  node: Node,
  end: Int,
  index: Int,
  branch: Place,
) -> Bool {
  plot = @plots.get(number) else return false
  (spot, is_side) = (spot_at(branch), index < node.side_count)
  @is_edge(number, branch)
    and @is_branch(number, node, spot, if is_side { index } else { -1 })
    and (if is_side {
      spot == @side_spot_at(node, index)
    } else {
      @has_room_for(number, node, @demand(spot))
    })
    and (@rank(branch) < 0
      or @plots[@rank(branch)].depth - branch.position() == plot.depth + node.label.size - end)
}

proof fn node_branches(audit: Audit, text: [u8], from: Place) {
  spec graph = Graph { tree: audit.tree, text }
  spec number = audit.rank(from)
  spec branches = graph.branches(from)

  require audit.has_passed(), from is :node(_, _), number >= 0

  claim node_of(audit.tree, from.offset()) is some(node)
    and node.has_whole_table(audit.tree.bytes)
    and audit.has_room_for(number, node, Demand {})
    and (branches.is_empty()
      or (from.position() >= 0
        and node.side_count <= branches.size <= node.side_count + 1
        and label_end(node.label.tokens(), text, from.position()) != nowhere))
    and every index in 0..branches.size {
      audit.is_branch_at(
        number,
        node,
        label_end(node.label.tokens(), text, from.position()),
        index,
        branches[index],
      )
    }

  passed_plot(audit, number)
  if node_of(audit.tree, from.offset()) is some(node) {
    spec end = label_end(node.label.tokens(), text, from.position())
    prove every index in 0..branches.size {
      audit.is_branch_at(number, node, end, index, branches[index])
    } by {
      if index < node.side_count {
        side_is_branch(audit, number, node, text, end, index)
      } else {
        child_is_branch(audit, number, node, text, end)
      }
    }
  }
}

proof fn side_is_branch(audit: Audit, number: Int, node: Node, text: [u8], end: Int, side: Int) {
  require audit.has_passed(), audit.has_branches(number, node), 0 <= side < node.side_count

  spec branch = Graph { tree: audit.tree, text }.sides(node, end)[side]
  claim audit.is_branch_at(number, node, end, side, branch)

  prove every part: Part {
    if audit.is_side(number, node, side, part) {
      audit.is_branch_at(number, node, end, side, branch)
    }
  } by {
    child_is_edge(
      audit,
      number,
      audit.side_spot_at(node, side),
      part,
      audit.plots[number].depth + node.label.size,
      end,
    )
  }
}

proof fn child_is_branch(audit: Audit, number: Int, node: Node, text: [u8], end: Int) {
  spec children = Graph { tree: audit.tree, text }.child(node, end)

  require audit.has_passed(), audit.has_branches(number, node), not children.is_empty()

  claim audit.is_branch_at(number, node, end, node.side_count, children[0])

  spec key = key_at(text, end, node.key_size)
  prove every part: Part {
    if audit.is_keyed(number, node, key, part) {
      audit.is_branch_at(number, node, end, node.side_count, children[0])
    }
  } by {
    child_is_edge(
      audit,
      number,
      spot_at(children[0]),
      part,
      audit.plots[number].depth + node.label.size + node.key_size,
      end + node.key_size,
    )
  }
}

spec fn Audit.are_all_apart(self, places: [Place]) -> Bool {
  every i in 0..places.size {
    every j in 0..places.size { i == j or @are_apart(spot_at(places[i]), spot_at(places[j])) }
  }
}

proof fn fork_branches(audit: Audit, text: [u8], from: Place) {
  spec graph = Graph { tree: audit.tree, text }
  spec branches = graph.branches(from)

  require audit.has_passed(), audit.covers(from)

  claim audit.are_all_apart(branches)
    and every branch in branches { audit.is_edge(audit.rank(from), branch) }

  if from is :node(offset, _) and node_of(audit.tree, offset) is some(node) {
    node_branches(audit, text, from)
    prove every i in 0..branches.size {
      every j in 0..min(node.side_count, branches.size) {
        i == j or audit.are_apart(spot_at(branches[i]), spot_at(branches[j]))
      }
    }
  } else {
    root_starts(audit, text)
  }
}

proof fn next_is_edge(audit: Audit, text: [u8], from: Place, to: Place) {
  spec graph = Graph { tree: audit.tree, text }

  require audit.has_passed(), audit.covers(from), graph.next(from, to)

  claim if from is :leaf(_, _) {
    to is :hit(_) and audit.covers(to)
  } else {
    audit.is_edge(audit.rank(from), to)
  }

  fork_branches(audit, text, from)
}

// This falls along every edge.
spec fn Audit.distance_left(self, place: Place) -> Int {
  claim result >= 0

  match place {
    :hit(_) => 0
    :leaf(_, _) => 1
    else => @plots.size + 2 - @rank(place)
  }
}

proof fn all_below_is_under(audit: Audit, text: [u8], from: Place, to: Place) {
  spec graph = Graph { tree: audit.tree, text }

  require audit.has_passed(), audit.covers(from), graph.leads(from, to)
  decreases audit.distance_left(from)

  claim audit.is_under(audit.rank(from), to)
    and (from is :root or is_marked(from) or not is_marked(to))

  first_edge(graph, from, to)
  prove every middle: Place {
    if graph.next(from, middle) and graph.leads(middle, to) {
      audit.is_under(audit.rank(from), to)
        and (from is :root or is_marked(from) or not is_marked(to))
    }
  } by {
    next_is_edge(audit, text, from, middle)
    all_below_is_under(audit, text, middle, to)
  }
}

proof fn reached_is_covered(audit: Audit, text: [u8], place: Place) {
  require audit.has_passed()
  claim if Graph { tree: audit.tree, text }.reaches(place) { audit.covers(place) }

  if Graph { tree: audit.tree, text }.reaches(place) {
    all_below_is_under(audit, text, :root, place)
  }
}

proof fn all_is_readable(audit: Audit, text: [u8]) {
  spec graph = Graph { tree: audit.tree, text }

  require audit.has_passed()

  claim is_all_readable(graph, audit.room)

  prove every place: Place {
    if graph.reaches(place) { is_readable(audit.tree, audit.room, place) }
  } by {
    reached_is_covered(audit, text, place)
  }
}

proof fn has_one_parent(audit: Audit, text: [u8]) {
  spec graph = Graph { tree: audit.tree, text }

  require audit.has_passed()

  claim is_tree(graph)

  prove every place: Place {
    if graph.reaches(place) { are_unlike(graph.branches(place)) }
  } by {
    reached_is_covered(audit, text, place)
    fork_branches(audit, text, place)
  }

  prove every first: Edge {
    every second: Edge {
      if first.is_in(graph) and second.is_in(graph) and first.to.is_like(second.to) {
        first.is_in_step(second)
      }
    }
  } by {
    edges_are_in_step(audit, text, first, second)
  }
}

proof fn edges_are_in_step(audit: Audit, text: [u8], first: Edge, second: Edge) {
  spec graph = Graph { tree: audit.tree, text }

  require audit.has_passed(), first.is_in(graph), second.is_in(graph), first.to.is_like(second.to)

  claim first.is_in_step(second)

  reached_is_covered(audit, text, first.from)
  next_is_edge(audit, text, first.from, first.to)
  next_is_edge(audit, text, second.from, second.to)
  unfold graph.next(first.from, first.to)
  unfold graph.next(second.from, second.to)
  spec (early, late) = (first.from.position(), second.from.position())
  if first.from is :node(offset, _) and early < late and node_of(audit.tree, offset) is some(node) {
    spec label = node.label.tokens()
    node_branches(audit, text, first.from)
    node_branches(audit, text, second.from)
    ends_in_order(label, label.size, text, early, late)
  }
}

proof fn marks_are_own(audit: Audit, text: [u8]) {
  spec graph = Graph { tree: audit.tree, text }

  require audit.has_passed()

  claim has_own_marks(graph)

  prove every a: Place {
    every b: Place {
      if graph.reaches(a) and graph.reaches(b) { are_marked_apart(audit.tree, a, b) }
    }
  } by {
    if is_marked(a) and is_marked(b) { marks_below_are_own(audit, text, :root, a, b) }
  }
}

proof fn marks_below_are_own(audit: Audit, text: [u8], from: Place, a: Place, b: Place) {
  spec graph = Graph { tree: audit.tree, text }
  spec (number, branches) = (audit.rank(from), graph.branches(from))

  require audit.has_passed(),
    audit.covers(from),
    graph.leads(from, a),
    graph.leads(from, b),
    is_marked(a),
    is_marked(b)
  decreases audit.distance_left(from)

  claim are_marked_apart(audit.tree, a, b)

  all_below_is_under(audit, text, from, a)
  all_below_is_under(audit, text, from, b)
  if number < 0 or not audit.plots[number].is_repeated {
    fork_leads(graph, from, a)
    fork_leads(graph, from, b)
    fork_branches(audit, text, from)
    prove every branch in branches {
      if graph.leads(branch, a) { is_marked(branch) and audit.is_under(audit.rank(branch), a) }
    }

    prove every branch in branches {
      if graph.leads(branch, a) and graph.leads(branch, b) { are_marked_apart(audit.tree, a, b) }
    } by {
      marks_below_are_own(audit, text, branch, a, b)
    }
  }
}

proof fn room_is_enough(audit: Audit, text: [u8]) {
  spec (graph, room) = (Graph { tree: audit.tree, text }, audit.room)

  require audit.has_passed()

  claim has_room(graph, room)

  root_fits_stack(audit, text)
  prove every edge: Edge {
    if edge.is_in(graph) and edge.from is :search(_, _) { fits_stack(graph, edge.to, room.steps) }
  } by {
    reached_is_covered(audit, text, edge.from)
    next_is_edge(audit, text, edge.from, edge.to)
    stack_is_enough(audit, text, edge.to, room.steps)
  }

  root_finds_few(audit, text, :searches)
  root_finds_few(audit, text, :drivers)
}

proof fn root_fits_stack(audit: Audit, text: [u8]) {
  spec (graph, room) = (Graph { tree: audit.tree, text }, audit.room.steps)

  require audit.has_passed()

  claim fits_stack(graph, :root, room)

  root_starts(audit, text)
  if starts_of(audit.tree, padded(text, 0)) is some(starts) {
    prove every branch in graph.branches(:root) {
      every more in room - waiting_count(graph, :root)..room + 1 { fits_stack(graph, branch, more) }
    } by {
      stack_is_enough(audit, text, branch, more)
    }
  }
}

proof fn stack_is_enough(audit: Audit, text: [u8], from: Place, room: Int) {
  spec graph = Graph { tree: audit.tree, text }

  require audit.has_passed(), audit.covers(from), from is not :root, room >= 0
  require from is not :node(_, _) or room >= audit.demand(spot_at(from)).steps
  decreases audit.distance_left(from)

  claim fits_stack(graph, from, room)

  spec branches = graph.branches(from)
  if from is :node(offset, _) and node_of(audit.tree, offset) is some(node) {
    node_branches(audit, text, from)
    prove every index in 0..branches.size {
      every more in room - waiting_count(graph, from)..room + 1 {
        height(branches[index]) < height(from) and fits_stack(graph, branches[index], more)
      }
    } by {
      stack_is_enough(audit, text, branches[index], more)
    }
  }
}

proof fn by_list(graph: Graph, from: Place, sought: Sought, count: Int, items: List<u32>) {
  require items.size <= count, finds_only(graph, from, sought, items)
  claim finds_at_most(graph, from, sought, count)
}

spec fn Audit.total(self, places: [Place], count: Int, sought: Sought) -> Int {
  decreases max(0, count)

  if count <= 0 or count > places.size { return 0 }
  @total(places, count - 1, sought) + amount(@demand(spot_at(places[count - 1])), sought)
}

// If each branch finds no more than its demand, their fork finds no more than the total. `found`
// has what the branches from `count` on find.
proof fn totals_add_up(
  audit: Audit,
  text: [u8],
  from: Place,
  sought: Sought,
  count: Int,
  found: List<u32>,
  limit: Int,
) {
  spec graph = Graph { tree: audit.tree, text }
  spec branches = graph.branches(from)

  require from is :root | :node(_, _), 0 <= count <= branches.size
  require every branch in branches {
    finds_at_most(graph, branch, sought, amount(audit.demand(spot_at(branch)), sought))
  }

  require every index in count..branches.size { finds_only(graph, branches[index], sought, found) }
  require found.size + audit.total(branches, count, sought) <= limit
  decreases count

  claim finds_at_most(graph, from, sought, limit)

  if count == 0 {
    prove every place: Place {
      if graph.leads(from, place) and number_of(place, sought) is some(number) { found.has(number) }
    } by {
      fork_leads(graph, from, place)
    }
  } else {
    spec branch = branches[count - 1]
    spec own = amount(audit.demand(spot_at(branch)), sought)
    prove every all: Numbers {
      if all.items.size <= own and finds_only(graph, branch, sought, all.items) {
        finds_at_most(graph, from, sought, limit)
      }
    } by {
      totals_add_up(audit, text, from, sought, count - 1, found + all.items, limit)
    }
  }
}

proof fn root_finds_few(audit: Audit, text: [u8], sought: Sought) {
  spec graph = Graph { tree: audit.tree, text }
  spec limit = if sought is :searches { audit.room.searches } else { audit.room.matches }

  require audit.has_passed()

  claim finds_at_most(graph, :root, sought, limit)

  spec branches = graph.branches(:root)
  if sought is :drivers and audit.room.drivers <= limit {
    spec ids = range_list(0, min(audit.room.drivers, 1 << 32)).map(id => u32(id))
    prove every place: Place {
      if graph.reaches(place) and place is :hit(hit) { ids.has(hit.driver) }
    } by {
      reached_is_covered(audit, text, place)
      if place is :hit(found) { prove ids[found.driver] == found.driver }
    }
  } else if starts_of(audit.tree, padded(text, 0)) is some(starts) {
    prove every branch in branches {
      finds_at_most(graph, branch, sought, amount(audit.demand(spot_at(branch)), sought))
    } by {
      finds_few(audit, text, branch, sought)
    }

    totals_add_up(audit, text, :root, sought, branches.size, [], limit)
  }
}

// Whether a lookup reaches this place at one position at most, or it's a search that then starts.
spec fn Audit.is_reached_once(self, place: Place) -> Bool {
  plot = @plots.get(@rank(place)) else return place is :leaf(_, _)
  not plot.is_repeated
    or (plot.is_searching
      and plot.parent is some(parent)
      and @plots.get(parent)?.is_repeated == false)
}

proof fn finds_few(audit: Audit, text: [u8], from: Place, sought: Sought) {
  spec graph = Graph { tree: audit.tree, text }
  spec limit = amount(audit.demand(spot_at(from)), sought)

  require audit.has_passed(),
    audit.covers(from),
    audit.is_reached_once(from),
    0 <= from.position() <= text.size
  decreases audit.distance_left(from)

  claim finds_at_most(graph, from, sought, limit)

  spec branches = graph.branches(from)
  if from is :leaf(link, position) {
    leaf_finds_few(audit, text, link, position, sought)
  } else if from is :search(_, _) {
    search_finds_few(audit, text, from, sought)
  } else {
    node_branches(audit, text, from)
    prove every branch in branches {
      finds_at_most(graph, branch, sought, amount(audit.demand(spot_at(branch)), sought))
    } by {
      finds_few(audit, text, branch, sought)
    }

    if node_of(audit.tree, from.offset()) is some(node) and not branches.is_empty() {
      sides_add_up(audit, node, branches, node.side_count, sought)
    }

    totals_add_up(audit, text, from, sought, branches.size, [], limit)
  }
}

proof fn sides_add_up(audit: Audit, node: Node, branches: [Place], count: Int, sought: Sought) {
  require 0 <= count <= branches.size,
    every side in 0..count { spot_at(branches[side]) == audit.side_spot_at(node, side) }
  decreases count
  claim audit.total(branches, count, sought) == audit.side_total(node, count, sought)

  if count > 0 { sides_add_up(audit, node, branches, count - 1, sought) }
}

proof fn leaf_finds_few(audit: Audit, text: [u8], link: Link, position: Int, sought: Sought) {
  spec graph = Graph { tree: audit.tree, text }
  spec limit = amount(audit.demand(:leaf(link)), sought)
  claim finds_at_most(graph, :leaf(link, position), sought, limit)

  spec drivers = range_list(0, limit).map(index => driver_of(audit.tree, link, index) else 0)
  prove every place: Place {
    if graph.leads(:leaf(link, position), place) and number_of(place, sought) is some(number) {
      drivers.has(number)
    }
  } by {
    leaf_leads(graph, link, position, place)
  }

  by_list(graph, :leaf(link, position), sought, limit, drivers)
}

proof fn search_finds_few(audit: Audit, text: [u8], from: Place, sought: Sought) {
  spec graph = Graph { tree: audit.tree, text }
  spec (number, limit) = (audit.rank(from), amount(audit.demand(spot_at(from)), sought))

  require audit.has_passed(),
    from is :search(_, _),
    number >= 0,
    audit.is_reached_once(from),
    0 <= from.position() <= text.size

  claim finds_at_most(graph, from, sought, limit)

  passed_plot(audit, number)
  prove every drivers: Numbers {
    every searches: Numbers {
      if audit.are_totals(number, drivers, searches) { finds_at_most(graph, from, sought, limit) }
    }
  } by {
    spec items = if sought is :searches { searches.items } else { drivers.items }
    prove every place: Place {
      if graph.leads(from, place) and number_of(place, sought) is some(found) { items.has(found) }
    } by {
      all_below_is_under(audit, text, from, place)
      if place is :hit(hit) { plot_means(audit, number, text, from.position(), hit) }
    }
  }
}
