// A lookup's progress through the graph (graph.stet), and what stays true as it goes. walk.stet
// keeps one beside its scratch space. Only proofs use this.

import ./chain { more_room_forward }
import ./graph { Graph, Place, Route, finder_of, first_edge, last_edge }
import ./intact { Edge, are_unlike, is_intact, is_tree }
import ./room { Room }

// A round follows one of a search's starts, or the root, as far as the next searching nodes.
pub spec data Progress {
  graph: Graph,
  room: Room,
  pending: List<Place>,  // Found in this round, and yet to be handled.
  done: List<Place> = [],
  recent: List<Place> = [],    // Done in this round.
  searches: List<Place> = [],  // The first that was done of each searching node.
  started: Int = 0,            // How many of those have been started.
  cursor: Int = 0,             // The last of those has had its rounds for the starts before this.
}

pub spec fn Progress.new(graph: Graph, room: Room) -> Progress {
  Progress { graph, room, pending: graph.branches(:root) }
}

// Visits the last pending place, which is a plain node or a leaf.
pub spec fn Progress.visit(self) -> Progress {
  place = @pending.last() else return self
  Progress {
    ..self,
    pending: @pending[..@pending.size - 1] + @graph.branches(place),
    done: @done + [place],
    recent: @recent + [place],
  }
}

// Handles a pending searching node, which is either listed or found to have been.
pub spec fn Progress.list(self, index: Int, is_new: Bool) -> Progress {
  place = @pending.get(index) else return self
  Progress {
    ..self,
    pending: @pending.without(index),
    done: @done + [place],
    recent: @recent + [place],
    searches: if is_new { @searches + [place] } else { @searches },
  }
}

pub spec fn Progress.next_search(self) -> Progress {
  Progress { ..self, started: @started + 1, cursor: 0 }
}

pub spec fn Progress.skip_to(self, cursor: Int) -> Progress { Progress { ..self, cursor } }

pub spec fn Progress.next_round(self, first: Place) -> Progress {
  Progress { ..self, pending: [first], recent: [], cursor: first.position() + 1 }
}

pub spec fn Progress.is_sound(self) -> Bool {
  opaque

  claim if result { is_intact(@graph, @room) and 0 <= @started <= @searches.size }

  is_intact(@graph, @room)
    and 0 <= @started <= @searches.size
    and @is_real()
    and @is_closed()
    and @has_origins()
    and @is_ordered()
}

// Every place that has been found is one that the graph reaches.
spec fn Progress.is_real(self) -> Bool {
  opaque

  (every place in @pending {
    @graph.reaches(place)
      and place is not :root | :hit(_)
      and 0 <= place.position() <= @graph.text.size
  })
    and (every place in @done { @graph.reaches(place) })
    and every place in @searches {
      @done.has(place) and place is :search(_, position) and position >= 0
    }
}

spec fn Progress.has_seen(self, place: Place) -> Bool { @done.has(place) or @pending.has(place) }

// Whether the search at this index has had its round for this place.
spec fn Progress.has_tried(self, index: Int, place: Place) -> Bool {
  0 <= index < @started and (index < @started - 1 or place.position() < @cursor)
}

// No edge from a place that has been handled was left out.
spec fn Progress.is_closed(self) -> Bool {
  opaque

  (every branch in @graph.branches(:root) { @has_seen(branch) })
    and (every place in @done {
      every branch in @graph.branches(place) { @has_seen(branch) }
    })
    and (every place in @done {
      if place is :search(_, _) { @is_covered(place) }
    })
    and every index, search in @searches {
      every place: Place {
        if @has_tried(index, place) and @graph.next(search, place) { @has_seen(place) }
      }
    }
}

pub spec fn Progress.is_covered(self, place: Place) -> Bool {
  any search in @searches {
    search.is_like(place) and search.position() <= place.position()
  }
}

// Whether a place was found by an edge that has been followed, from one of these nodes if from any.
spec fn Progress.comes_from(self, place: Place, nodes: [Place]) -> Bool {
  any from: Place {
    @graph.reaches(from) and @graph.next(from, place) and match from {
      :node(_, _) => nodes.has(from)
      :search(_, _) => any index, search in @searches {
        search == from and @has_tried(index, place)
      }
      else => true
    }
  }
}

spec fn Progress.has_origins(self) -> Bool {
  opaque

  (every place in @pending { @comes_from(place, @recent) })
    and (every place in @recent { @comes_from(place, @recent) and @done.has(place) })
    and every place in @done { @comes_from(place, @done) }
}

// A round finds each node once, and at a later position than any earlier round did.
spec fn Progress.is_ordered(self) -> Bool {
  opaque

  are_unlike(@pending) and are_unlike(@searches) and every place in @pending {
    (every other in @recent { not other.is_like(place) }) and every other in @done {
      if other.is_like(place) { other.position() < place.position() }
    }
  }
}

proof fn are_in_step(graph: Graph, from: Place, to: Place, other_from: Place, other_to: Place) {
  spec (edge, other) = (Edge { from, to }, Edge { from: other_from, to: other_to })

  require is_tree(graph)

  claim if edge.is_in(graph) and other.is_in(graph) and to.is_like(other_to) {
    edge.is_in_step(other)
  }
}

pub proof fn starts_sound(graph: Graph, room: Room) {
  spec progress = Progress.new(graph, room)

  require is_intact(graph, room)

  claim progress.is_sound()

  first_edge(graph, :root, :root)
}

// What's known of a place that's pending.
pub proof fn is_pending(progress: Progress, index: Int) {
  require progress.is_sound(), 0 <= index < progress.pending.size

  spec place = progress.pending[index]
  claim progress.graph.reaches(place) and 0 <= place.position() <= progress.graph.text.size
  claim every other in progress.done {
    progress.graph.reaches(other)
      and if other.is_like(place) { other.position() < place.position() } else { true }
  }
}

pub proof fn are_listed(progress: Progress) {
  require progress.is_sound()
  claim are_unlike(progress.searches) and every place in progress.searches {
    progress.graph.reaches(place)
      and progress.done.has(place)
      and place is :search(_, position)
      and position >= 0
  }
}

pub proof fn visit_is_sound(before: Progress) {
  spec after = before.visit()

  require before.is_sound(), before.pending.last() is some(:node(_, _) | :leaf(_, _))

  claim after.is_sound()

  spec graph = before.graph
  spec place = before.pending[before.pending.size - 1]
  unfold before.is_sound()
  is_pending(before, before.pending.size - 1)
  prove every branch in graph.branches(place) {
    place is :node(_, _) and graph.next(place, branch) and graph.reaches(branch)
  } by {
    last_edge(graph, :root, place, branch)
  }

  prove every other in before.pending { other == place or after.pending.has(other) }

  prove after.is_real() by { unfold before.is_real() }
  prove after.is_closed() by { unfold before.is_closed() }
  prove after.has_origins() by { origins_last(before, after) }

  visit_is_ordered(before)
}

// A place keeps its origin as more are done.
proof fn origins_last(before: Progress, after: Progress) {
  require after.graph == before.graph,
    after.started == before.started,
    after.cursor == before.cursor
  require before.searches.is_prefix_of(after.searches), before.has_origins()
  require every place in before.recent { after.recent.has(place) }
  require every place in before.done { after.done.has(place) }
  claim every place in before.pending + before.recent { after.comes_from(place, after.recent) }
  claim every place in before.pending + before.done { after.comes_from(place, after.done) }
}

proof fn visit_is_ordered(before: Progress) {
  spec (graph, after, count) = (before.graph, before.visit(), before.pending.size - 1)

  require before.is_sound(), count >= 0

  spec place = before.pending[count]

  require every branch in graph.branches(place) {
    place is :node(_, _) and graph.next(place, branch)
  }

  claim after.is_ordered()

  prove every branch in graph.branches(place) {
    (every other in before.pending + before.recent { not other.is_like(branch) })
      and every other in before.done {
        if other.is_like(branch) { other.position() < branch.position() }
      }
  } by {
    branch_is_new(before, branch)
  }
}

// Any other place at a branch's node came from an earlier visit to the same parent.
proof fn branch_is_new(before: Progress, branch: Place) {
  spec (graph, count) = (before.graph, before.pending.size - 1)

  require before.is_sound(), count >= 0

  spec place = before.pending[count]

  require place is :node(_, _), graph.next(place, branch)

  claim every other in before.pending + before.recent { not other.is_like(branch) }
  claim every other in before.done {
    if other.is_like(branch) { other.position() < branch.position() }
  }
}

pub proof fn list_is_sound(before: Progress, index: Int, is_new: Bool) {
  spec after = before.list(index, is_new)

  require before.is_sound(), 0 <= index < before.pending.size

  spec place = before.pending[index]

  require place is :search(_, _)
  require if is_new {
    every other in before.searches { not other.is_like(place) }
  } else {
    before.is_covered(place)
  }

  claim after.is_sound()

  unfold before.is_sound()
  prove before.graph.branches(place).is_empty() by { unfold before.graph.branches(place) }
  prove every other in before.pending { other == place or after.pending.has(other) }
  prove every other in after.pending { before.pending.has(other) }
  prove after.is_real() by { unfold before.is_real() }
  prove after.is_closed() by {
    unfold before.is_closed()
    prove after.is_covered(place)
    prove every other in before.done {
      if before.is_covered(other) { after.is_covered(other) }
    }
  }

  prove after.has_origins() by {
    unfold before.has_origins()
    origins_last(before, after)
  }

  prove after.is_ordered() by {
    unfold before.is_ordered()
    prove are_unlike(after.pending)
    prove are_unlike(after.searches)
    prove every other in after.pending { not place.is_like(other) }
  }
}

pub spec fn Progress.is_between_searches(self) -> Bool {
  @pending.is_empty() and (@started == 0 or @cursor >= @graph.text.size)
}

pub proof fn next_search_is_sound(before: Progress) {
  spec after = before.next_search()

  require before.is_sound(), before.is_between_searches(), before.started < before.searches.size

  claim after.is_sound()
}

// Whether the last search to be started has no start from the cursor up to this position.
pub spec fn Progress.can_skip_to(self, cursor: Int) -> Bool {
  @searches.get(@started - 1) is some(:search(offset, position))
    and every start in @cursor..cursor { not @graph.is_tried(offset, position, start) }
}

pub proof fn skip_is_sound(before: Progress, cursor: Int) {
  spec after = before.skip_to(cursor)

  require before.is_sound(), before.cursor <= cursor, before.can_skip_to(cursor)

  claim after.is_sound()
}

pub proof fn next_round_is_sound(before: Progress, first: Place) {
  spec (graph, after) = (before.graph, before.next_round(first))

  require before.is_sound(),
    before.pending.is_empty(),
    before.started > 0,
    before.cursor == first.position()

  spec search = before.searches[before.started - 1]

  require graph.next(search, first)

  claim after.is_sound()

  unfold before.is_sound()
  unfold is_intact(graph, before.room)
  are_listed(before)
  last_edge(graph, :root, search, first)
  unfold graph.next(search, first)
  prove after.is_real() by { unfold before.is_real() }
  prove after.has_origins() by {
    unfold before.has_origins()
    prove after.comes_from(first, [])
  }

  prove after.is_closed() by {
    unfold before.is_closed()
    prove every place: Place {
      if graph.next(search, place) and place.position() == first.position() { place == first }
    } by {
      unfold graph.next(search, place)
    }
  }

  prove every other in before.done {
    if other.is_like(first) { other.position() < first.position() }
  } by {
    unfold before.has_origins()
    prove every from: Place {
      if graph.reaches(from) and graph.next(from, other) { from.is_like(search) }
    } by {
      are_in_step(graph, from, other, search, first)
    }
  }

  prove after.is_ordered() by { unfold before.is_ordered() }
}

// When nothing is left to do, each leaf that leads to a hit has been visited.
pub proof fn nothing_is_missed(progress: Progress, hit: Place) {
  require progress.is_sound(),
    progress.is_between_searches(),
    progress.started == progress.searches.size
  require hit is :hit(_), progress.graph.reaches(hit)
  claim any leaf in progress.done { progress.graph.next(leaf, hit) }

  prove every route: Route {
    if progress.graph.has_route(route, :root, hit) {
      any leaf in progress.done { progress.graph.next(leaf, hit) }
    }
  } by {
    spec last = route.places.size - 2
    route_is_done(progress, route, hit, last)
  }
}

proof fn route_is_done(progress: Progress, route: Route, hit: Place, index: Int) {
  spec (graph, places) = (progress.graph, route.places)

  require progress.is_sound(),
    progress.is_between_searches(),
    progress.started == progress.searches.size
  require graph.has_route(route, :root, hit), 0 <= index < places.size - 1
  decreases index

  claim places[index] is :root or progress.done.has(places[index])

  if index > 0 {
    route_is_done(progress, route, hit, index - 1)
    next_is_done(progress, places[index - 1], places[index])
  }
}

proof fn next_is_done(progress: Progress, from: Place, to: Place) {
  spec graph = progress.graph

  require progress.is_sound(),
    progress.is_between_searches(),
    progress.started == progress.searches.size
  require from is :root or progress.done.has(from), from is not :leaf(_, _), graph.next(from, to)

  claim progress.done.has(to)

  unfold progress.is_sound()
  if from is :search(offset, late) {
    prove every index, search in progress.searches {
      if search.is_like(from) and search.position() <= late { progress.done.has(to) }
    } by {
      spec finder = finder_of(graph.tree, offset)
      more_room_forward(
        graph.tree.bytes,
        offset + 8,
        finder,
        graph.text,
        search.position(),
        late,
        to.position(),
      )
    }
  }
}
