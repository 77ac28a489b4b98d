// Ties a walk's scratch space to its progress through the graph (progress.stet).

part of walk

spec fn Step.place(self) -> Place { step_place(@link, @position) }
spec fn Search.place(self) -> Place { :search(@offset, @position) }

spec fn Scratch.has(self, room: Room) -> Bool {
  room.steps == @steps.size
    and room.searches == @searches.size
    and room.marks == @visits.nodes.size()
    and room.slots == @visits.tails.size()
}

spec fn Scratch.room(self, ranking: Ranking) -> Room {
  Room {
    steps: @steps.size,
    searches: @searches.size,
    matches: ranking.capacity(),
    marks: @visits.nodes.size(),
    slots: @visits.tails.size(),
    drivers: ranking.driver_count(),
  }
}

spec fn Scratch.is_as_large(self, earlier: Scratch) -> Bool {
  @steps.size == earlier.steps.size
    and @searches.size == earlier.searches.size
    and @visits.nodes.size() == earlier.visits.nodes.size()
    and @visits.tails.size() == earlier.visits.tails.size()
}

spec fn Scratch.is_ready(self, tree: Tree, text: [u8], ranking: Ranking) -> Bool {
  is_intact(Graph { tree, text }, @room(ranking)) and ranking.offers.is_empty()
}

// What holds between any two steps of a lookup in an intact image.
spec fn Scratch.is_on_course(self, tree: Tree, text: [u8], ranking: Ranking) -> Bool {
  (graph, room) = (@progress.graph, @progress.room)
  graph == Graph { tree, text }
    and @has(room)
    and @progress.is_sound()
    and are_marks(graph, @progress.done, @progress.searches, @visits.nodes)
    and knows_tails(graph, room, @visits.tails)
    and can_rank(graph, room, ranking)
    and has_offers(graph, @progress.done, ranking.offers)
    and @progress.started == @next_search
    and @progress.searches.size == @search_count
    and (every index in 0..@search_count { @progress.searches[index] == @searches[index].place() })
    and @step_count <= @progress.pending.size
    and every index in 0..@step_count {
      @progress.pending[index] == @steps[index].place()
        and fits_stack(graph, @steps[index].place(), room.steps - index)
    }
}

// Whether this is all that's pending besides the stack. If there's no step, nothing is.
spec fn Scratch.holds(self, held: Step?) -> Bool {
  step = held else return @progress.pending.is_empty() and @step_count == 0
  @progress.pending.size == @step_count + 1
    and @progress.pending[@step_count] == step.place()
    and fits_stack(@progress.graph, step.place(), @steps.size - @step_count)
}

// Whether a node's sides from this one on, and its child, are all that's pending besides the stack.
spec fn Scratch.holds_sides(self, node: Node, end: Int, first: Int) -> Bool {
  (sides, pending) = (@progress.graph.sides(node, end), @progress.pending)
  child = @progress.graph.child(node, end)
  0 <= first <= sides.size
    and pending.size == @step_count + sides.size - first + child.size
    and (every index in first..sides.size { pending[@step_count + index - first] == sides[index] })
    and (child.is_empty() or pending[pending.size - 1] == child[0])
}

spec fn Scratch.has_searches_of(self, earlier: Scratch) -> Bool {
  earlier.progress.searches.is_prefix_of(@progress.searches)
}

spec fn Scratch.is_searching(self, search: Search) -> Bool {
  @holds(none) and @progress.searches.get(@progress.started - 1) == search.place()
}

inline fn Scratch.skip_to(edit self, cursor: ProofOnly<Int>, ranking: ProofOnly<Ranking>) {
  spec graph = old @progress.graph
  spec was_on_course = (old self).is_on_course(graph.tree, graph.text, ranking)
    and old @progress.cursor <= cursor
    and (old @progress).can_skip_to(cursor)
  claim @progress == (old @progress).skip_to(cursor)
  claim if was_on_course { @is_on_course(graph.tree, graph.text, ranking) }

  proof if was_on_course { skip_is_sound(@progress, cursor) }
  @progress = proof_only(@progress.skip_to(cursor))
}

// Each mark is that of a plain node's visit or of a listed search.
spec fn are_marks(graph: Graph, done: [Place], searches: [Place], marks: Marks) -> Bool {
  opaque

  (every search in searches { marks.at(graph.tree.mark_at(search.offset())) >= 0 })
    and every slot in 0..marks.size() {
      marks.at(slot) < 0
        or (any place in done {
          place is :node(offset, position)
            and position == marks.at(slot)
            and graph.tree.mark_at(offset) == slot
        })
        or (marks.at(slot) < searches.size
          and graph.tree.mark_at(searches[marks.at(slot)].offset()) == slot)
    }
}

spec fn knows_tails(graph: Graph, room: Room, tails: Marks) -> Bool {
  opaque

  tails.size() == room.slots and every place: Place {
    if graph.reaches(place) and place is :leaf(link, _) {
      knows_tail(graph, tail_of(graph.tree, link), tails)
    }
  }
}

spec fn knows_tail(graph: Graph, tail: Int, tails: Marks) -> Bool {
  count = tails.at(graph.tree.slot_at(tail))
  tail == nowhere or count < 0 or is_start_count(count, graph.tree.bytes, tail, graph.text)
}

spec fn can_rank(graph: Graph, room: Room, ranking: Ranking) -> Bool {
  is_intact(graph, room)
    and room.matches == ranking.capacity()
    and room.drivers == ranking.driver_count()
    and every hit in ranking.offers { graph.reaches(:hit(hit)) }
}

spec fn has_offers(graph: Graph, done: [Place], offers: [Hit]) -> Bool {
  opaque

  every place in done {
    every hit: Hit {
      if graph.next(place, :hit(hit)) { offers.has(hit) }
    }
  }
}

spec fn sides_fit(graph: Graph, node: Node, end: Int, room: Int) -> Bool {
  left = room - plain_sides(graph.tree, node, node.side_count)
  left >= 0 and every side in graph.sides(node, end) {
    every more in left..room + 1 { fits_stack(graph, side, more) }
  }
}

// Whether these are a search's starts in the block at `base`.
spec fn are_starts(graph: Graph, search: Search, base: Int, starts: u32) -> Bool {
  every lane in 0..block_size {
    if base + lane < graph.text.size {
      has_bit(starts, lane) == graph.is_tried(search.offset, search.position, base + lane)
    }
  }
}

proof fn place_is_readable(graph: Graph, room: Room, place: Place) {
  require is_intact(graph, room), graph.reaches(place)
  claim is_readable(graph.tree, room, place)
}

proof fn root_is_ready(graph: Graph, room: Room, nodes: Marks, tails: Marks, ranking: Ranking) {
  require is_intact(graph, room), nodes.is_clear(), tails.is_clear(), tails.size() == room.slots
  claim Progress.new(graph, room).is_sound()
    and are_marks(graph, [], [], nodes)
    and knows_tails(graph, room, tails)
  claim has_offers(graph, [], ranking.offers)
  claim starts_of(graph.tree, padded(graph.text, 0)) is some(starts)
    and graph.branches(:root) == start_place(starts.wild) + start_place(starts.literal)
    and (if starts.wild is some(wild) {
      room.steps > 0 and fits_stack(graph, :node(wild, 0), room.steps)
    } else {
      true
    })
    and if starts.literal is some(literal) {
      fits_stack(graph, :node(literal, 0), room.steps - Int(starts.wild is not none))
    } else {
      true
    }

  starts_sound(graph, room)
  unfold is_intact(graph, room)
  unfold is_all_readable(graph, room)
  unfold has_room(graph, room)
  unfold fits_stack(graph, :root, room.steps)
  unfold waiting_count(graph, :root)
  unfold graph.branches(:root)
}

// The mark of a node that's pending is one of its own, if it has any.
proof fn is_own_mark(progress: Progress, marks: Marks, index: Int) {
  spec (graph, searches) = (progress.graph, progress.searches)

  require progress.is_sound(),
    are_marks(graph, progress.done, searches, marks),
    0 <= index < progress.pending.size

  spec place = progress.pending[index]
  spec mark = marks.at(graph.tree.mark_at(place.offset()))
  claim if place is :node(_, position) { mark < position }
  claim if place is :search(_, position) and mark >= 0 {
    mark < searches.size and searches[mark].is_like(place) and searches[mark].position() <= position
  }

  prove every other in progress.done { are_marked_apart(graph.tree, other, place) }
}

proof fn can_enter(progress: Progress, marks: Marks) {
  spec (graph, last) = (progress.graph, progress.pending.size - 1)

  require progress.is_sound(), are_marks(graph, progress.done, progress.searches, marks), last >= 0

  spec place = progress.pending[last]

  require place is :node(_, _)

  claim is_readable(graph.tree, progress.room, place)
    and marks.at(graph.tree.mark_at(place.offset())) < place.position()

  is_own_mark(progress, marks, last)
}

proof fn node_is_visited(before: Progress, earlier: Marks, marks: Marks, ranking: Ranking) {
  spec (graph, after, last) = (before.graph, before.visit(), before.pending.size - 1)

  require before.is_sound(), are_marks(graph, before.done, before.searches, earlier), last >= 0
  require has_offers(graph, before.done, ranking.offers)

  spec place = before.pending[last]

  require place is :node(offset, position)
    and marks.is_raised(earlier, graph.tree.mark_at(offset), position)

  claim after.is_sound()
    and are_marks(graph, after.done, after.searches, marks)
    and has_offers(graph, after.done, ranking.offers)

  visit_is_sound(before)
}

proof fn branches_of(graph: Graph, offset: u32, position: Int, node: Node, room: Int) {
  spec (place, end) =
    (Place.node(offset, position), label_end(node.label.tokens(), graph.text, position))

  require node_of(graph.tree, offset) == node,
    0 <= position <= graph.text.size,
    fits_stack(graph, place, room)

  claim if end == nowhere { graph.branches(place).is_empty() }
  claim if end != nowhere {
    graph.branches(place) == graph.sides(node, end) + graph.child(node, end)
      and sides_fit(graph, node, end, room)
      and every child in graph.child(node, end) {
        fits_stack(graph, child, room - plain_sides(graph.tree, node, node.side_count))
      }
  }
}

proof fn can_list(progress: Progress, marks: Marks, index: Int) {
  spec (graph, searches) = (progress.graph, progress.searches)

  require progress.is_sound(),
    are_marks(graph, progress.done, searches, marks),
    0 <= index < progress.pending.size

  spec place = progress.pending[index]

  require place is :search(_, _)

  spec mark = marks.at(graph.tree.mark_at(place.offset()))
  claim is_readable(graph.tree, progress.room, place)
  claim if mark >= 0 {
    mark < searches.size
      and searches[mark].is_like(place)
      and searches[mark].position() <= place.position()
  }

  claim if mark < 0 {
    searches.size < progress.room.searches and every other in searches { not other.is_like(place) }
  }

  is_own_mark(progress, marks, index)
  place_is_readable(graph, progress.room, place)
  if mark < 0 {
    unfold is_intact(graph, progress.room)
    prove every all: Numbers {
      if finds_only(graph, :root, :searches, all.items) { searches.size < all.items.size }
    } by {
      pigeonhole(searches + [place], each => each.offset(), all.items)
    }
  }
}

proof fn search_is_listed(
  before: Progress,
  index: Int,
  earlier: Marks,
  marks: Marks,
  ranking: Ranking,
) {
  spec graph = before.graph

  require before.is_sound(),
    are_marks(graph, before.done, before.searches, earlier),
    0 <= index < before.pending.size
  require has_offers(graph, before.done, ranking.offers)

  spec place = before.pending[index]
  spec slot = graph.tree.mark_at(place.offset())
  spec after = before.list(index, earlier.at(slot) < 0)

  require place is :search(_, _)
  require if earlier.at(slot) < 0 {
    marks.is_raised(earlier, slot, before.searches.size)
  } else {
    marks == earlier
  }

  claim after.is_sound()
    and are_marks(graph, after.done, after.searches, marks)
    and has_offers(graph, after.done, ranking.offers)

  list_is_sound(before, index, earlier.at(slot) < 0)
}

proof fn lanes_are_skipped(
  progress: Progress,
  search: Search,
  base: Int,
  first: Int,
  end: Int,
  starts: u32,
) {
  require progress.searches.get(progress.started - 1) == search.place(),
    progress.cursor == base + first
  require 0 <= first, end <= block_size, are_starts(progress.graph, search, base, starts)
  require every lane in first..end {
    base + lane >= progress.graph.text.size or not has_bit(starts, lane)
  }

  claim progress.can_skip_to(base + end)
}

proof fn round_is_started(before: Progress, first: Place, marks: Marks, ranking: Ranking) {
  spec graph = before.graph

  require before.is_sound(), before.pending.is_empty(), before.started > 0

  spec search = before.searches[before.started - 1]

  require first is :node(plain, start)
    and start == before.cursor
    and plain == plain_node_of(graph.tree, search.offset())
    and graph.is_tried(search.offset(), search.position(), start)

  claim before.next_round(first).is_sound() and fits_stack(graph, first, before.room.steps)

  next_round_is_sound(before, first)
}

proof fn can_offer(progress: Progress) {
  spec (graph, last) = (progress.graph, progress.pending.size - 1)

  require progress.is_sound(), last >= 0, progress.pending[last] is :leaf(_, _)

  spec place = progress.pending[last]
  claim graph.reaches(place)
  claim place is :leaf(link, position)
    and is_readable_leaf(graph.tree, progress.room, link)
    and leaf_of(graph.tree, link) is not none
    and every hit: Hit {
      if graph.leaf_fits(link, position) and has_hit(graph.tree, link, hit) {
        graph.reaches(:hit(hit))
      }
    }

  place_is_readable(graph, progress.room, place)
  if place is :leaf(link, position) {
    prove every hit: Hit {
      if graph.leaf_fits(link, position) and has_hit(graph.tree, link, hit) {
        graph.reaches(:hit(hit))
      }
    } by {
      last_edge(graph, :root, place, :hit(hit))
    }
  }
}

proof fn leaf_is_visited(before: Progress, marks: Marks, earlier: Ranking, ranking: Ranking) {
  spec (graph, after, last) = (before.graph, before.visit(), before.pending.size - 1)

  require before.is_sound(), are_marks(graph, before.done, before.searches, marks), last >= 0
  require has_offers(graph, before.done, earlier.offers)

  spec place = before.pending[last]

  require place is :leaf(link, position) and every hit: Hit {
    if earlier.offers.has(hit)
        or (graph.leaf_fits(link, position) and has_hit(graph.tree, link, hit)) {
      ranking.offers.has(hit)
    }
  }

  claim after.is_sound()
    and are_marks(graph, after.done, after.searches, marks)
    and has_offers(graph, after.done, ranking.offers)
  claim graph.branches(place).is_empty()

  visit_is_sound(before)
}

proof fn tail_is_known(graph: Graph, room: Room, link: Link, position: Int, tails: Marks) {
  require is_intact(graph, room),
    graph.reaches(:leaf(link, position)),
    knows_tails(graph, room, tails)
  require leaf_of(graph.tree, link) is some(leaf)
    and leaf.ending != exact_ending
    and leaf.ending != open_ending

  spec tail = tail_of(graph.tree, link)
  claim tail != nowhere
    and is_whole_tail(graph.tree.bytes, tail)
    and 0 <= graph.tree.slot_at(tail) < tails.size()
  claim knows_tail(graph, tail, tails)
}

proof fn driver_is_ranked(
  graph: Graph,
  room: Room,
  link: Link,
  leaf: Leaf,
  index: Int,
  ranking: Ranking,
) {
  require can_rank(graph, room, ranking), is_readable_leaf(graph.tree, room, link)
  require leaf_of(graph.tree, link) == leaf, 0 <= index <= leaf.other_count
  require every hit: Hit {
    if has_hit(graph.tree, link, hit) { graph.reaches(:hit(hit)) }
  }

  spec hit = leaf.hit_for(driver_of(graph.tree, link, index) else 0)
  claim driver_of(graph.tree, link, index) is not none and hit.driver < room.drivers
  claim graph.reaches(:hit(hit)) and fit_in(ranking.offers + [hit], room.matches)

  unfold has_room(graph, room)
  prove graph.reaches(:hit(hit))
}

proof fn offers_are_complete(progress: Progress, ranking: Ranking) {
  spec graph = progress.graph

  require progress.is_sound(),
    progress.is_between_searches(),
    progress.started == progress.searches.size
  require can_rank(graph, progress.room, ranking), has_offers(graph, progress.done, ranking.offers)

  claim is_complete(graph, ranking.offers)

  prove every hit: Hit {
    if graph.reaches(:hit(hit)) { ranking.offers.has(hit) }
  } by {
    nothing_is_missed(progress, :hit(hit))
  }
}
