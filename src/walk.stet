// Follows every live branch of the tree along an identity.
//
// Only one path leads to a node, and it takes a set number of characters from the last stretch on
// the way. A searching node is tried at each position once and in order, from the earliest one at
// which it's reached. So each node's visits are at rising positions, unless the image is damaged.
//
// Tails are shared by many paths, but each is only matched once in a lookup.
//
// `progress` and the other proof-only values cost nothing. They follow the walk through the graph
// of the image (proofs/walk.stet), and `stet doc src/walk.stet --code` prints the code without
// claims.

must not panic

part proofs/walk

import ./chain { Chain }
import ./errors { Damaged }
import ./glob { label_end, nowhere }
import ./graph {
  Graph, Place, driver_of, has_hit, last_edge, leaf_of, node_of, plain_node_of, side_place,
  start_place, starts_of, step_place, tail_of,
}
import ./haystack { Buffer, Haystack, block_size, byte_of, can_copy, in_place, padded }
import ./image { Image }
import ./intact {
  are_marked_apart, finds_only, fits_stack, has_room, is_all_readable, is_intact, is_readable,
  is_readable_leaf, plain_sides, plain_sides_rise, waiting_count,
}
import ./lanes
import ./leaf { Leaf, exact_ending, is_whole_tail, latest_start, open_ending }
import ./marks { Marks }
import ./node { Link, Node }
import ./progress {
  Progress, is_pending, list_is_sound, next_round_is_sound, next_search_is_sound, nothing_is_missed,
  skip_is_sound, starts_sound, visit_is_sound,
}
import ./ranking { Hit, Numbers, Ranking, fit_in }
import ./room { Room }
import ./root { starts_for }
import ./search { after_finder, chain_offset, finder_candidates }
import ./tree { Tree }
import ./visits { Visit, Visits, is_start_count }

pub type Walk { pub readonly tree: Tree, buffer: Buffer, scratch: Scratch }
  claim @scratch.visits.tree == @tree

// A side that's yet to be followed.
data Step { link: Link, position: Size }

inline fn start_at(node: u32, position: Size) -> Step {
  claim result.place() == :node(node, position)

  Step { link: Link.to_node(node, is_searching: false), position }
}

// A searching node that has been reached.
data Search { offset: u32, position: Size }

type Scratch {
  steps: List<Step>,
  step_count: Size = 0,
  searches: List<Search>,
  search_count: Size = 0,
  next_search: Size = 0,  // Those before this one have been started.
  visits: Visits,
  progress: ProofOnly<Progress>,
} where step_count <= steps.size and search_count <= searches.size

pub spec fn Walk.has(self, room: Room) -> Bool { @scratch.has(room) }

pub fn Walk.new(image: Image) -> Walk {
  claim result.tree == Tree.new(image) and result.has(Room.new(image))

  (tree, room) = (Tree.new(image), Room.new(image))
  Walk {
    tree,
    buffer: Buffer.new(),
    scratch: Scratch {
      steps: List.filled(room.steps, Step { link: Link { bits: 0 }, position: 0 }),
      searches: List.filled(room.searches, Search { offset: 0, position: 0 }),
      visits: Visits.new(tree, room.marks, room.slots),
      progress: proof_only(Progress.new(Graph { tree, text: [] }, room)),
    },
  }
}

// Whether the ranking was offered just the hits that the graph reaches.
pub spec fn is_complete(graph: Graph, offers: [Hit]) -> Bool {
  every hit: Hit { offers.has(hit) == graph.reaches(:hit(hit)) }
}

pub spec fn Walk.is_ready(self, text: [u8], ranking: Ranking) -> Bool {
  @scratch.is_ready(@tree, text, ranking)
}

// Offers the ranking each driver that has a matching pattern. `observe` sees every visit.
pub simd fn Walk.run(edit self, identity: Str, edit ranking: Ranking, observe: fn(Visit))
    fails Damaged {
  // Each node is read through the record of visits, which has none twice, and isn't restarted.
  claim never uses Node.at except [Visits.enter]
  claim never uses latest_start except [Visits.start_count]
  claim Visits.restart.calls.size <= 1
  claim before Visits.enter(_, _, _, _) { Visits.restart called }

  claim terminates
  claim @scratch.is_as_large(old @scratch)
  claim if (old self).is_ready(identity.bytes, old ranking) {
    succeeds and is_complete(Graph { tree: @tree, text: identity.bytes }, ranking.offers)
  }

  if not can_copy(identity) {
    return @scratch.walk_in_place(@tree, identity, edit ranking, observe)
  }

  @buffer.load(identity)
  @scratch.walk(@tree, @buffer.haystack(identity), edit ranking, observe)
}

simd fn Scratch.walk_in_place(
  edit self,
  tree: Tree,
  identity: Str,
  edit ranking: Ranking,
  observe: fn(Visit),
) fails Damaged {
  proved require @visits.tree == tree

  @walk(tree, in_place(identity), edit ranking, observe)
}

inline fn Scratch.walk<margin>(
  edit self,
  tree: Tree,
  haystack: Haystack<margin>,
  edit ranking: Ranking,
  observe: fn(Visit),
) fails Damaged {
  proved require @visits.tree == tree
  spec was_ready = (old self).is_ready(tree, haystack.text(), old ranking)
  claim terminates
  claim @is_as_large(old self)
  claim if was_ready {
    succeeds and is_complete(Graph { tree, text: haystack.text() }, ranking.offers)
  }

  if @restart(tree, haystack, proof_only(ranking)) is some(first) {
    @follow(tree, first, haystack, edit ranking, observe)
  }

  while @next_search < @search_count {
    invariant if was_ready {
      @is_on_course(tree, haystack.text(), ranking)
        and @progress.is_between_searches()
        and @step_count == 0
    }

    decreases @searches.size - @next_search

    search = @start_search(proof_only(ranking))
    @search(tree, search, haystack, edit ranking, observe)
  }

  proof if was_ready { offers_are_complete(@progress, ranking) }
}

// Returns the first step from the root.
inline fn Scratch.restart<margin>(
  edit self,
  tree: Tree,
  haystack: Haystack<margin>,
  ranking: ProofOnly<Ranking>,
) -> Step? fails Damaged {
  spec graph = Graph { tree, text: haystack.text() }
  spec room = (old self).room(ranking)
  spec was_ready = (old self).is_ready(tree, haystack.text(), ranking)
  claim @is_as_large(old self)
  claim if was_ready {
    succeeds
      and @is_on_course(tree, haystack.text(), ranking)
      and @holds(result)
      and @next_search == 0
  }

  (@step_count, @search_count, @next_search) = (0, 0, 0)
  @visits.restart()
  @progress = proof_only(Progress.new(graph, room))
  proof if was_ready {
    root_is_ready(graph, room, @visits.nodes, @visits.tails, ranking)
  }

  byte = u8.wrap(haystack.word(0))
  prove byte == byte_of(haystack.word(0), 0) and byte == padded(haystack.text(), 0)
  proof unfold starts_of(tree, byte)
  starts = starts_for(tree.bytes, tree.root, byte)
  if starts.wild is some(node) { @add_step(start_at(node, 0)) }
  if starts.literal is some(node) { start_at(node, 0) } else { @next_step() }
}

// Takes a step and all that follow from it, as far as the next searching nodes.
inline fn Scratch.follow<margin>(
  edit self,
  tree: Tree,
  first: Step,
  haystack: Haystack<margin>,
  edit ranking: Ranking,
  observe: fn(Visit),
) fails Damaged {
  proved require @visits.tree == tree
  spec was_on_course =
    (old self).is_on_course(tree, haystack.text(), old ranking) and (old self).holds(first)
  claim terminates
  claim @is_as_large(old self) and @next_search == old @next_search
  claim if was_on_course {
    succeeds
      and @is_on_course(tree, haystack.text(), ranking)
      and @holds(none)
      and @progress.cursor == old @progress.cursor
      and @has_searches_of(old self)
  }

  var step = first
  loop {
    invariant if was_on_course {
      @is_on_course(tree, haystack.text(), ranking)
        and @holds(step)
        and @progress.cursor == old @progress.cursor
        and @has_searches_of(old self)
    }

    decreases (@visits.nodes.room(), @step_count)

    proof if was_on_course { is_pending(@progress, @step_count) }
    if step.position > haystack.size { fail Damaged {} }
    if step.link.is_leaf() {
      @visit_leaf(tree, step, haystack, edit ranking, observe)
    } else if @visit_node(tree, step, haystack, proof_only(ranking), observe) is some(child) {
      step = child
      continue
    }

    step = @next_step() else return
  }
}

inline fn Scratch.next_step(edit self) -> Step? {
  if @step_count == 0 { return none }
  @step_count -= 1
  @steps[@step_count]
}

// An image's header says how much room its lookups can need, so a full list means that it's wrong.
inline fn Scratch.add_step(edit self, step: Step) fails Damaged {
  if @step_count == @steps.size { fail Damaged {} }
  @steps[@step_count] = step
  @step_count += 1
}

// Tries a plain node, and returns the child whose key comes next.
inline fn Scratch.visit_node<margin>(
  edit self,
  tree: Tree,
  step: Step,
  haystack: Haystack<margin>,
  ranking: ProofOnly<Ranking>,
  observe: fn(Visit),
) -> Step? fails Damaged {
  require step.position <= haystack.size
  proved require @visits.tree == tree and not step.link.is_leaf()
  spec was_on_course =
    (old self).is_on_course(tree, haystack.text(), ranking) and (old self).holds(step)
  claim terminates
  claim @is_as_large(old self) and @next_search == old @next_search
  claim if succeeds { @visits.nodes.room() < (old @visits.nodes).room() }
  claim if was_on_course {
    succeeds
      and @is_on_course(tree, haystack.text(), ranking)
      and @progress.cursor == old @progress.cursor
      and @has_searches_of(old self)
      and if result is some(child) { @holds(child) } else { @progress.pending.size == @step_count }
  }

  proof if was_on_course { can_enter(@progress, @visits.nodes) }
  node = @visits.enter(tree, step.link.node(), step.position)
  observe(:node(step.link.node(), step.position))
  proof if was_on_course {
    node_is_visited(@progress, old @visits.nodes, @visits.nodes, ranking)
    branches_of(@progress.graph, step.link.node(), step.position, node, @steps.size - @step_count)
  }

  @progress = proof_only(@progress.visit())
  prove if was_on_course { @is_on_course(tree, haystack.text(), ranking) }

  end = node.label.match_at(haystack, step.position) else return none
  prove if was_on_course { @holds_sides(node, end, 0) }
  @add_sides(tree, node, end, ranking)
  Step { link: try node.child(tree.bytes, haystack, end), position: end + node.key_size }
}

inline fn Scratch.add_sides(
  edit self,
  tree: Tree,
  node: Node,
  position: Size,
  ranking: ProofOnly<Ranking>,
) fails Damaged {
  proved require @visits.tree == tree
  spec text = old @progress.graph.text
  spec room = old @steps.size - old @step_count
  spec was_on_course = (old self).is_on_course(tree, text, ranking)
    and (old self).holds_sides(node, position, 0)
    and node.has_whole_table(tree.bytes)
    and sides_fit(old @progress.graph, node, position, room)
  claim terminates
  claim @is_as_large(old self) and @next_search == old @next_search
  claim @visits.nodes.room() <= (old @visits.nodes).room()
  claim if was_on_course {
    succeeds
      and @is_on_course(tree, text, ranking)
      and @progress.cursor == old @progress.cursor
      and @has_searches_of(old self)
      and @holds_sides(node, position, node.side_count)
      and @step_count == old @step_count + plain_sides(tree, node, node.side_count)
  }

  for index in 0..node.side_count {
    invariant if was_on_course {
      @is_on_course(tree, text, ranking)
        and @progress.cursor == old @progress.cursor
        and @has_searches_of(old self)
        and @holds_sides(node, position, index)
        and @step_count == old @step_count + plain_sides(tree, node, index)
    }

    link = node.side(tree.bytes, index)
    prove link == node.side_at(tree.bytes, index)
    prove if was_on_course { @progress.pending[@step_count] == side_place(link, position) }
    proof plain_sides_rise(tree, node, index + 1, node.side_count)
    if link.is_searching() {
      @add_search(tree, Search { offset: link.node(), position }, ranking)
    } else {
      @add_step(Step { link, position })
    }
  }
}

// A search covers all later positions, so it's only added when it's first reached. That's also the
// earliest position at which it is, unless the image is damaged.
inline fn Scratch.add_search(edit self, tree: Tree, search: Search, ranking: ProofOnly<Ranking>)
    fails Damaged {
  proved require @visits.tree == tree
  spec text = old @progress.graph.text
  spec was_on_course = (old self).is_on_course(tree, text, ranking)
    and (old @progress.pending).get(old @step_count) == search.place()
  claim @is_as_large(old self) and @next_search == old @next_search
  claim @visits.nodes.room() <= (old @visits.nodes).room()
  claim if was_on_course {
    succeeds
      and @is_on_course(tree, text, ranking)
      and @progress.cursor == old @progress.cursor
      and @has_searches_of(old self)
      and @progress.pending == (old @progress.pending).without(@step_count)
  }

  proof if was_on_course { can_list(@progress, @visits.nodes, @step_count) }
  known = @visits.reach(tree, search.offset, @search_count)
  proof if was_on_course {
    search_is_listed(@progress, @step_count, old @visits.nodes, @visits.nodes, ranking)
  }

  @progress = proof_only(@progress.list(@step_count, known is none))
  if known is some(index) {
    is_covered = index < @search_count
      and @searches[index].offset == search.offset
      and @searches[index].position <= search.position
    if not is_covered { fail Damaged {} }
    return
  }

  if @search_count == @searches.size { fail Damaged {} }
  @searches[@search_count] = search
  @search_count += 1
}

inline fn Scratch.start_search(edit self, ranking: ProofOnly<Ranking>) -> Search {
  require @next_search < @search_count
  spec graph = old @progress.graph
  spec was_on_course = (old self).is_on_course(graph.tree, graph.text, ranking)
    and (old @progress).is_between_searches()
  claim @next_search == old @next_search + 1
  claim if was_on_course {
    @is_on_course(graph.tree, graph.text, ranking)
      and @is_searching(result)
      and @progress.cursor == 0
  }

  proof if was_on_course { next_search_is_sound(@progress) }
  @progress = proof_only(@progress.next_search())
  @next_search += 1
  @searches[@next_search - 1]
}

// Tries a searching node at each position where it may start, in order.
inline fn Scratch.search<margin>(
  edit self,
  tree: Tree,
  search: Search,
  haystack: Haystack<margin>,
  edit ranking: Ranking,
  observe: fn(Visit),
) fails Damaged {
  proved require @visits.tree == tree
  spec text = haystack.text()
  spec was_on_course = (old self).is_on_course(tree, text, old ranking)
    and (old self).is_searching(search)
    and old @progress.cursor == 0
  claim terminates
  claim @is_as_large(old self) and @next_search == old @next_search
  claim if was_on_course {
    succeeds
      and @is_on_course(tree, text, ranking)
      and @is_searching(search)
      and @progress.cursor >= text.size
  }

  observe(:search(search.offset))
  chain = Chain.at(tree.bytes, chain_offset(search.offset))
  earliest = chain.first_end(haystack, search.position)
  @skip_to(proof_only(earliest else text.size), proof_only(ranking))
  var base = earliest else return

  node = u32.of(after_finder(tree.bytes, chain.end)) else fail Damaged {}
  while base < haystack.size {
    invariant if was_on_course {
      @is_on_course(tree, text, ranking) and @is_searching(search) and @progress.cursor == base
    }

    starts = finder_candidates(tree.bytes, chain.end, haystack, base)
    @try_block(tree, node, base, starts, haystack, edit ranking, proof_only(search), observe)
    base += block_size
  }
}

// Follows a searching node's plain node from each of these starts, in the block at `base`.
inline fn Scratch.try_block<margin>(
  edit self,
  tree: Tree,
  node: u32,
  base: Size,
  all_starts: u32,
  haystack: Haystack<margin>,
  edit ranking: Ranking,
  search: ProofOnly<Search>,
  observe: fn(Visit),
) fails Damaged {
  require base < haystack.size
  proved require @visits.tree == tree
  spec text = haystack.text()
  spec was_on_course = (old self).is_on_course(tree, text, old ranking)
    and (old self).is_searching(search)
    and old @progress.cursor == base
    and node == plain_node_of(tree, search.offset)
    and are_starts(Graph { tree, text }, search, base, all_starts)
  claim terminates
  claim @is_as_large(old self) and @next_search == old @next_search
  claim if was_on_course {
    succeeds
      and @is_on_course(tree, text, ranking)
      and @is_searching(search)
      and @progress.cursor == base + block_size
  }

  var starts = lanes.below(all_starts, min(block_size, haystack.size - base))
  spec var tried = 0
  while starts != 0 {
    invariant 0 <= tried <= block_size and every lane in 0..block_size {
      has_bit(starts, lane)
        == (lane >= tried and base + lane < text.size and has_bit(all_starts, lane))
    }

    invariant if was_on_course {
      @is_on_course(tree, text, ranking)
        and @is_searching(search)
        and @progress.cursor == base + tried
    }

    decreases starts

    lane = lanes.lowest(starts)
    proof if was_on_course {
      lanes_are_skipped(@progress, search, base, tried, lane, all_starts)
    }

    @skip_to(proof_only(base + lane), proof_only(ranking))
    first = start_at(node, base + lane)
    proof if was_on_course {
      round_is_started(@progress, first.place(), @visits.nodes, ranking)
    }

    @progress = proof_only(@progress.next_round(first.place()))
    prove if was_on_course { @is_on_course(tree, text, ranking) and @holds(first) }
    @follow(tree, first, haystack, edit ranking, observe)
    starts = lanes.without_lowest(starts)
    spec tried = lane + 1
  }

  proof if was_on_course {
    lanes_are_skipped(@progress, search, base, tried, block_size, all_starts)
  }

  @skip_to(proof_only(base + block_size), proof_only(ranking))
}

inline fn Scratch.visit_leaf<margin>(
  edit self,
  tree: Tree,
  step: Step,
  haystack: Haystack<margin>,
  edit ranking: Ranking,
  observe: fn(Visit),
) fails Damaged {
  require step.position <= haystack.size
  proved require @visits.tree == tree and step.link.is_leaf()
  spec was_on_course =
    (old self).is_on_course(tree, haystack.text(), old ranking) and (old self).holds(step)
  claim terminates
  claim @is_as_large(old self) and @next_search == old @next_search
  claim @visits.nodes == old @visits.nodes and @step_count == old @step_count
  claim if was_on_course {
    succeeds
      and @is_on_course(tree, haystack.text(), ranking)
      and @progress.cursor == old @progress.cursor
      and @has_searches_of(old self)
      and @progress.pending.size == @step_count
  }

  proof if was_on_course { can_offer(@progress) }
  leaf = tree.leaf_at(step.link)
  if leaf_matches(tree, leaf, step, haystack, edit @visits, proof_only(@progress), observe) {
    offer_drivers(tree, leaf, step.link, edit ranking, proof_only(@progress))
  }

  proof if was_on_course {
    leaf_is_visited(@progress, @visits.nodes, old ranking, ranking)
  }

  @progress = proof_only(@progress.visit())
}

inline fn leaf_matches<margin>(
  tree: Tree,
  leaf: Leaf,
  step: Step,
  haystack: Haystack<margin>,
  edit visits: Visits,
  progress: ProofOnly<Progress>,
  observe: fn(Visit),
) -> Bool fails Damaged {
  require step.position <= haystack.size
  proved require visits.tree == tree and leaf_of(tree, step.link) == leaf
  spec graph = Graph { tree, text: haystack.text() }
  spec room = progress.room
  spec was_on_course = is_intact(graph, room)
    and graph.reaches(:leaf(step.link, step.position))
    and knows_tails(graph, room, old visits.tails)
  claim terminates
  claim visits.nodes == old visits.nodes and visits.tails.size() == (old visits.tails).size()
  claim if was_on_course {
    succeeds
      and result == graph.leaf_fits(step.link, step.position)
      and knows_tails(graph, room, visits.tails)
  }

  end = leaf.label.match_at(haystack, step.position) else return false
  if leaf.ending == exact_ending { return end == haystack.size }
  if leaf.ending == open_ending { return true }

  proof if was_on_course {
    tail_is_known(graph, room, step.link, step.position, visits.tails)
  }

  count = visits.start_count(tree, Int(tree.leaves) + leaf.tail(tree.bytes), haystack, observe)
  end < count
}

inline fn offer_drivers(
  tree: Tree,
  leaf: Leaf,
  link: Link,
  edit ranking: Ranking,
  progress: ProofOnly<Progress>,
) fails Damaged {
  proved require leaf_of(tree, link) == leaf
  spec graph = progress.graph
  spec room = progress.room
  spec was_on_course = graph.tree == tree
    and can_rank(graph, room, old ranking)
    and is_readable_leaf(tree, room, link)
    and every hit: Hit {
      if has_hit(tree, link, hit) { graph.reaches(:hit(hit)) }
    }

  claim terminates
  claim if was_on_course {
    succeeds and can_rank(graph, room, ranking) and every hit: Hit {
      ranking.offers.has(hit) == ((old ranking.offers).has(hit) or has_hit(tree, link, hit))
    }
  }

  proof unfold driver_of(tree, link, 0)
  proof if was_on_course { driver_is_ranked(graph, room, link, leaf, 0, ranking) }
  ranking.offer(leaf.hit_for(link.driver(tree.driver_bits)))
  for index in 0..leaf.other_count {
    invariant if was_on_course { can_rank(graph, room, ranking) }
    invariant every hit: Hit {
      ranking.offers.has(hit)
        == ((old ranking.offers).has(hit)
          or (hit == leaf.hit_for(hit.driver)
            and any done in 0..index + 1 { driver_of(tree, link, done) == hit.driver }))
    }

    proof unfold driver_of(tree, link, index + 1)
    proof if was_on_course {
      driver_is_ranked(graph, room, link, leaf, index + 1, ranking)
    }

    ranking.offer(leaf.hit_for(leaf.other_driver(tree.bytes, index)))
  }
}
