// Why an image that passed the audit leads to just the entries that match an identity.

part of audit

pub proof fn has_its_entries(audit: Audit, text: [u8], hit: Hit) {
  spec graph = Graph { tree: audit.tree, text }

  require audit.has_passed()

  claim graph.reaches(:hit(hit)) == any entry in audit.entries { gives(entry, 0, text, 0, hit) }

  first_edge(graph, :root, :hit(hit))
  root_starts(audit, text)
  prove every start: Place {
    if graph.next(:root, start) and graph.leads(start, :hit(hit)) {
      any entry in audit.entries { gives(entry, 0, text, 0, hit) }
    }
  } by {
    plot_means(audit, audit.number(spot_at(start)), text, 0, hit)
  }

  prove every index in 0..audit.entries.size {
    if gives(audit.entries[index], 0, text, 0, hit) { graph.reaches(:hit(hit)) }
  } by {
    entry_is_reached(audit, index, text, hit)
  }
}

// Whether an entry's tokens from `depth` on match the rest of the text, and it stands for this hit.
pub spec fn gives(entry: Entry, depth: Int, text: [u8], position: Int, hit: Hit) -> Bool {
  entry.driver == hit.driver
    and literals_in(entry.tokens) == hit.literals()
    and sets_in(entry.tokens) == hit.sets()
    and fits(entry.tokens, depth, text, position)
}

spec fn Audit.any_gives(self, part: Part, depth: Int, text: [u8], position: Int, hit: Hit) -> Bool {
  any index in part.first..part.end {
    index < @entries.size and gives(@entries[index], depth, text, position, hit)
  }
}

spec fn Spot.at(self, position: Int) -> Place {
  match self {
    :node(offset) => :node(offset, position)
    :search(offset) => :search(offset, position)
    :leaf(link) => :leaf(link, position)
  }
}

// The root and a hit aren't at any spot, so they get one that has no plot.
spec fn spot_at(place: Place) -> Spot {
  match place {
    :node(offset, _) => :node(offset)
    :search(offset, _) => :search(offset)
    :leaf(link, _) => :leaf(link)
    :root | :hit(_) => :leaf(Link { bits: 0 })
  }
}

spec fn part_of(plot: Plot) -> Part { Part { first: plot.first, end: plot.end } }

// Whether a plot's node leads to this hit just where one of its entries gives it.
spec fn Audit.is_right(self, number: Int, text: [u8], hit: Hit) -> Bool {
  opaque

  plot = @plots.get(number) else return true
  every position in 0..text.size + 1 {
    Graph { tree: @tree, text }.leads(spot_of(plot).at(position), :hit(hit))
      == @any_gives(part_of(plot), plot.depth, text, position, hit)
  }
}

spec fn Audit.are_right_after(self, number: Int, text: [u8], hit: Hit) -> Bool {
  every later in number + 1..@plots.size { @is_right(later, text, hit) }
}

proof fn passed_plot(audit: Audit, number: Int) {
  require audit.has_passed(), 0 <= number < audit.plots.size

  spec plot = audit.plots[number]
  claim plot.first < plot.end <= audit.entries.size and plot.demand.steps <= audit.room.steps
  claim audit.mark(number) >= 0 and 0 < plot.demand.marks <= audit.room.marks - audit.mark(number)
  claim if plot.is_searching {
    plot.is_repeated and audit.is_search(number)
  } else {
    audit.is_node(number)
  }
}

proof fn root_starts(audit: Audit, text: [u8]) {
  require audit.has_passed()
  claim starts_of(audit.tree, padded(text, 0)) is some(starts)
    and audit.are_starts(padded(text, 0), starts.wild)
    and audit.is_start(starts.wild)
    and audit.is_start(starts.literal)
    and every index in 0..audit.entries.size { audit.has_start(index, starts.wild) }
}

proof fn entry_is_reached(audit: Audit, index: Int, text: [u8], hit: Hit) {
  spec graph = Graph { tree: audit.tree, text }

  require audit.has_passed(),
    0 <= index < audit.entries.size,
    gives(audit.entries[index], 0, text, 0, hit)

  claim graph.reaches(:hit(hit))

  spec tokens = audit.entries[index].tokens
  spec is_literal_first = tokens.size > 0 and is_literal(tokens[0])
  root_starts(audit, text)
  if is_literal_first { literal_step(tokens, 0, 1, text, 0) }
  if starts_of(audit.tree, padded(text, 0)) is some(starts) {
    unfold audit.has_start(index, starts.wild)
    spec offset = (if is_literal_first { starts.literal } else { starts.wild }) else 0
    plot_means(audit, audit.number(:node(offset)), text, 0, hit)
    unfold graph.branches(:root)
  }
}

proof fn plot_means(audit: Audit, number: Int, text: [u8], position: Int, hit: Hit) {
  require audit.has_passed(), 0 <= number < audit.plots.size, 0 <= position <= text.size

  spec plot = audit.plots[number]
  claim Graph { tree: audit.tree, text }.leads(spot_of(plot).at(position), :hit(hit))
    == audit.any_gives(part_of(plot), plot.depth, text, position, hit)

  are_right(audit, number - 1, text, hit)
}

proof fn are_right(audit: Audit, before: Int, text: [u8], hit: Hit) {
  spec number = before + 1

  require audit.has_passed(), before >= -1
  decreases max(0, audit.plots.size - before)

  claim audit.are_right_after(before, text, hit)

  if number < audit.plots.size {
    spec plot = audit.plots[number]
    are_right(audit, number, text, hit)
    prove every position in 0..text.size + 1 {
      Graph { tree: audit.tree, text }.leads(spot_of(plot).at(position), :hit(hit))
        == audit.any_gives(part_of(plot), plot.depth, text, position, hit)
    } by {
      if plot.is_searching {
        search_means(audit, number, text, position, hit)
      } else {
        node_means(audit, number, text, position, hit)
      }
    }
  }
}

proof fn child_means(
  audit: Audit,
  parent: Int,
  spot: Spot,
  part: Part,
  depth: Int,
  text: [u8],
  position: Int,
  hit: Hit,
) {
  require audit.has_passed(),
    audit.are_right_after(parent, text, hit),
    audit.is_child(parent, spot, part, depth)
  require 0 <= position <= text.size
  claim Graph { tree: audit.tree, text }.leads(spot.at(position), :hit(hit))
    == audit.any_gives(part, depth, text, position, hit)

  if spot is :leaf(link) { leaf_means(audit, link, part, depth, text, position, hit) }
}

// A leaf leads only to itself and its hits.
proof fn leaf_leads(graph: Graph, link: Link, position: Int, to: Place) {
  spec from = Place.leaf(link, position)
  claim graph.leads(from, to)
    == (to == from
      or (to is :hit(hit) and graph.leaf_fits(link, position) and has_hit(graph.tree, link, hit)))

  first_edge(graph, from, to)
}

proof fn leaf_means(
  audit: Audit,
  link: Link,
  part: Part,
  depth: Int,
  text: [u8],
  position: Int,
  hit: Hit,
) {
  spec graph = Graph { tree: audit.tree, text }

  require audit.has_passed(), audit.is_leaf(link, part, depth), 0 <= position <= text.size

  claim graph.leads(:leaf(link, position), :hit(hit))
    == audit.any_gives(part, depth, text, position, hit)

  leaf_leads(graph, link, position, :hit(hit))
  leaf_fits_as_tokens(audit, link, part, depth, text, position)
}

proof fn leaf_fits_as_tokens(
  audit: Audit,
  link: Link,
  part: Part,
  depth: Int,
  text: [u8],
  position: Int,
) {
  spec graph = Graph { tree: audit.tree, text }

  require audit.has_passed(), audit.is_leaf(link, part, depth), 0 <= position <= text.size

  claim audit.entries.get(part.first) is some(entry)
    and graph.leaf_fits(link, position) == fits(entry.tokens, depth, text, position)

  if leaf_of(audit.tree, link) is some(leaf) {
    spec (tokens, label) = (audit.entries[part.first].tokens, leaf.label.tokens())
    spec (end, after) = (label_end(label, text, position), depth + label.size)
    label_step(tokens, depth, label, text, position)
    if leaf.ending == open_ending {
      prove tokens[after] == tokens[after..][0]
      unfold fits(tokens, after + 1, text, text.size)
    } else if leaf.ending != exact_ending and end != nowhere {
      spec tail = audit.tails[audit.tree.slot_at(tail_of(audit.tree, link))]
      tail_fits_as_tokens(audit.tree.bytes, tail.offset, tail.tokens, text, end)
      same_rest_fits(tokens, after, tail.tokens, 0, text, end)
    }
  }
}

proof fn search_means(audit: Audit, number: Int, text: [u8], position: Int, hit: Hit) {
  spec graph = Graph { tree: audit.tree, text }

  require audit.has_passed(),
    0 <= number < audit.plots.size,
    audit.are_right_after(number, text, hit)

  spec plot = audit.plots[number]

  require plot.is_searching, 0 <= position <= text.size

  spec from = Place.search(plot.offset, position)
  claim graph.leads(from, :hit(hit))
    == audit.any_gives(part_of(plot), plot.depth, text, position, hit)

  passed_plot(audit, number)
  unfold audit.is_search(number)
  spec plain = u32(plain_node_of(audit.tree, plot.offset))
  spec depth = audit.plots[audit.number(:node(plain))].depth
  spec piece = audit.entries[plot.first].tokens[plot.depth..depth]
  prove every index in plot.first..plot.end {
    fits(audit.entries[index].tokens, plot.depth, text, position) == any start in 0..text.size + 1 {
      graph.is_tried(plot.offset, position, start)
        and fits(audit.entries[index].tokens, depth, text, start)
    }
  } by {
    entry_is_searched(audit, number, piece, index, text, position)
  }

  search_leads(graph, plot.offset, plain, position, :hit(hit))
}

proof fn search_leads(graph: Graph, offset: u32, plain: u32, position: Int, to: Place) {
  spec from = Place.search(offset, position)

  require plain == plain_node_of(graph.tree, offset), to != from

  claim graph.leads(from, to) == any start in 0..graph.text.size + 1 {
    graph.is_tried(offset, position, start) and graph.leads(:node(plain, start), to)
  }

  first_edge(graph, from, to)
}

proof fn entry_is_searched(
  audit: Audit,
  number: Int,
  piece: [u8],
  index: Int,
  text: [u8],
  position: Int,
) {
  require 0 <= number < audit.plots.size,
    0 <= index < audit.entries.size,
    0 <= position <= text.size

  spec plot = audit.plots[number]
  spec tokens = audit.entries[index].tokens

  require audit.is_searched(number, piece, index),
    is_forward_chain(audit.tree.bytes, plot.offset + 4, piece)

  claim fits(tokens, plot.depth, text, position) == any start in 0..text.size + 1 {
    Graph { tree: audit.tree, text }.is_tried(plot.offset, position, start)
      and fits(tokens, plot.depth + piece.size, text, start)
  }

  spec finder = finder_of(audit.tree, plot.offset)
  forward_chain_fits(audit.tree.bytes, plot.offset + 4, piece, tokens, plot.depth, text, position)
  prove every start in 0..text.size + 1 {
    if fits(tokens, plot.depth + piece.size, text, start) {
      start < text.size and may_start(audit.tree.bytes, finder, text, start)
    }
  } by {
    finder_misses_nothing(audit.tree.bytes, finder, tokens, plot.depth + piece.size, text, start)
  }
}

proof fn key_step(key: u64, tokens: [u8], at: Int, size: Width, text: [u8], position: Int) {
  require is_key(key, tokens, at, size), position >= 0
  claim fits(tokens, at, text, position)
    == (position + size <= text.size
      and key_at(text, position, size) == key
      and fits(tokens, at + size, text, position + size))

  literal_step(tokens, at, size, text, position)
}

proof fn node_means(audit: Audit, number: Int, text: [u8], position: Int, hit: Hit) {
  spec graph = Graph { tree: audit.tree, text }

  require audit.has_passed(),
    0 <= number < audit.plots.size,
    audit.are_right_after(number, text, hit)

  spec plot = audit.plots[number]

  require not plot.is_searching, 0 <= position <= text.size

  spec from = Place.node(plot.offset, position)
  claim graph.leads(from, :hit(hit))
    == audit.any_gives(part_of(plot), plot.depth, text, position, hit)

  fork_leads(graph, from, :hit(hit))
  if node_of(audit.tree, plot.offset) is some(node) {
    spec label = node.label.tokens()
    spec (end, depth) = (label_end(label, text, position), plot.depth + label.size)
    prove every index in plot.first..plot.end {
      fits(audit.entries[index].tokens, plot.depth, text, position)
        == fits(audit.entries[index].tokens, depth, text, end)
    } by {
      label_step(audit.entries[index].tokens, plot.depth, label, text, position)
    }

    if end != nowhere { branches_mean(audit, number, node, text, end, hit) }
  }
}

// The root or a plain node leads to itself, and to whatever its branches do.
proof fn fork_leads(graph: Graph, from: Place, to: Place) {
  require from is :root | :node(_, _)
  claim graph.leads(from, to)
    == (from == to or any branch in graph.branches(from) { graph.leads(branch, to) })

  first_edge(graph, from, to)
}

proof fn branches_mean(audit: Audit, number: Int, node: Node, text: [u8], end: Int, hit: Hit) {
  spec graph = Graph { tree: audit.tree, text }

  require audit.has_passed(),
    0 <= number < audit.plots.size,
    audit.are_right_after(number, text, hit)
  require audit.has_branches(number, node), 0 <= end <= text.size

  spec plot = audit.plots[number]
  spec depth = plot.depth + node.label.size
  spec branches = graph.sides(node, end) + graph.child(node, end)
  spec is_given = audit.any_gives(part_of(plot), depth, text, end, hit)
  spec is_reached = any branch in branches { graph.leads(branch, :hit(hit)) }
  claim is_reached == is_given

  unfold audit.has_branches(number, node)
  prove every side in 0..node.side_count {
    if graph.leads(branches[side], :hit(hit)) { is_given }
  } by {
    prove every part: Part {
      if audit.is_side(number, node, side, part) { is_given }
    } by {
      side_means(audit, number, node, side, part, text, end, hit)
    }
  }

  spec key = key_at(text, end, node.key_size)
  if graph.child(node, end).first() is some(child) and graph.leads(child, :hit(hit)) {
    prove every part: Part {
      if audit.is_keyed(number, node, key, part) { is_given }
    } by {
      key_means(audit, number, node, key, part, text, end, hit)
    }
  }

  prove every index in plot.first..plot.end {
    if index < audit.entries.size and gives(audit.entries[index], depth, text, end, hit) {
      is_reached
    }
  } by {
    prove every part: Part {
      every side in 0..node.side_count {
        if part.first <= index < part.end and audit.is_side(number, node, side, part) { is_reached }
      }
    } by {
      side_means(audit, number, node, side, part, text, end, hit)
    }

    prove every part: Part {
      every own: u64 {
        if part.first <= index < part.end and audit.is_keyed(number, node, own, part) { is_reached }
      }
    } by {
      key_means(audit, number, node, own, part, text, end, hit)
    }
  }
}

proof fn side_means(
  audit: Audit,
  number: Int,
  node: Node,
  side: Int,
  part: Part,
  text: [u8],
  end: Int,
  hit: Hit,
) {
  spec graph = Graph { tree: audit.tree, text }

  require audit.has_passed(),
    0 <= number < audit.plots.size,
    audit.are_right_after(number, text, hit)
  require 0 <= side < node.side_count, 0 <= end <= text.size

  spec plot = audit.plots[number]
  spec depth = plot.depth + node.label.size
  claim if audit.is_side(number, node, side, part) {
    plot.first <= part.first
      and part.end <= plot.end
      and graph.leads(graph.sides(node, end)[side], :hit(hit))
        == audit.any_gives(part, depth, text, end, hit)
  }

  if audit.is_side(number, node, side, part) {
    child_means(audit, number, audit.side_spot_at(node, side), part, depth, text, end, hit)
  }
}

proof fn key_means(
  audit: Audit,
  number: Int,
  node: Node,
  key: u64,
  part: Part,
  text: [u8],
  end: Int,
  hit: Hit,
) {
  spec graph = Graph { tree: audit.tree, text }

  require audit.has_passed(),
    0 <= number < audit.plots.size,
    audit.are_right_after(number, text, hit),
    0 <= end <= text.size

  spec plot = audit.plots[number]
  spec depth = plot.depth + node.label.size
  spec is_next = end + node.key_size <= text.size and key_at(text, end, node.key_size) == key
  claim if audit.is_keyed(number, node, key, part) {
    plot.first <= part.first
      and part.end <= plot.end
      and audit.any_gives(part, depth, text, end, hit)
        == (is_next
          and graph.child(node, end).first() is some(child)
          and graph.leads(child, :hit(hit)))
  }

  if audit.is_keyed(number, node, key, part)
      and node.child_at(audit.tree.bytes, key) is some(link) {
    prove every index in part.first..part.end {
      fits(audit.entries[index].tokens, depth, text, end)
        == (is_next
          and fits(audit.entries[index].tokens, depth + node.key_size, text, end + node.key_size))
    } by {
      key_step(key, audit.entries[index].tokens, depth, node.key_size, text, end)
    }

    if is_next {
      child_means(
        audit,
        number,
        step_spot(link),
        part,
        depth + node.key_size,
        text,
        end + node.key_size,
        hit,
      )
    }
  }
}

spec fn has_small_counts(entry: Entry) -> Bool {
  max(literals_in(entry.tokens), sets_in(entry.tokens)) <= 0xffff_ffff
}

// Each entry is in some leaf, so its counts fit in a hit.
pub proof fn counts_fit(audit: Audit) {
  require audit.has_passed()
  claim every entry in audit.entries { has_small_counts(entry) }

  prove every index in 0..audit.entries.size { has_small_counts(audit.entries[index]) } by {
    prove every number, plot in audit.plots {
      if plot.first <= index < plot.end { has_small_counts(audit.entries[index]) }
    } by {
      is_in_a_leaf(audit, number, index)
    }
  }
}

proof fn is_in_a_leaf(audit: Audit, number: Int, index: Int) {
  require audit.has_passed(), 0 <= number < audit.plots.size, 0 <= index < audit.entries.size

  spec plot = audit.plots[number]
  spec does_fit = has_small_counts(audit.entries[index])

  require plot.first <= index < plot.end
  decreases audit.plots.size - number

  claim does_fit

  passed_plot(audit, number)
  prove every later in number + 1..audit.plots.size {
    if audit.plots[later].first <= index < audit.plots[later].end { does_fit }
  } by {
    is_in_a_leaf(audit, later, index)
  }

  unfold audit.is_search(number)
  if not plot.is_searching and node_of(audit.tree, plot.offset) is some(node) {
    unfold audit.is_dealt(number, node, index)
    prove every part: Part {
      every side in 0..node.side_count {
        if part.first <= index < part.end and audit.is_side(number, node, side, part) { does_fit }
      }
    } by {
      unfold audit.is_side(number, node, side, part)
    }
  }
}
