// Builds the path-compressed trie of a set of patterns, from the leaves up.
//
// Below the root (root.stet), most nodes are plain ones (node.stet). The child after a
// stretch is a searching node (search.stet), and one that has a single pattern is a leaf
// (leaf.stet).
//
// Sets may overlap, so each one that a node branches on is a side. A node's text never ends inside
// a set.

import ./arranger { Arranger }
import ./demand { Demand }
import ./draft { Draft }
import ./errors { TooLarge }
import ./leaf_pool { LeafPool }
import ./node { DriverBits, Link, Width, low_bytes, max_key_size }
import ./pattern { is_literal, set_close, set_open, stretch }
import ./search { put_search }

// A node can't have many sides. If it has more sets than this, each side is a node for some of
// them.
const max_set_sides = 16

pub data Entry { tokens: [u8], driver: u32 }

// What a node is meant to hold, for the audit (audit.stet). A searching node has two plots, and the
// second is for the plain node inside it.
pub data Plot {
  offset: u32 = 0,
  parent: Size?,  // The number of its parent's plot, unless that's the root.
  is_searching: Bool,
  is_repeated: Bool,
  first: Size,  // Its entries are those from this one to `end`.
  end: Size,
  depth: Size,  // How many of their tokens lead to it.
  demand: Demand = Demand {},
}

// A node whose children are still being written.
type Branch {
  entries: [Entry],
  start: Size,  // Its text is these tokens of each entry.
  end: Size,
  is_below_search: Bool,
  key_size: Width,
  sets_per_side: Size,
  pending: [Entry],  // The entries that have no child yet.
  next_entry: Size,  // The index of the first of those among all the image's entries.
  first_key: Size,   // Where its own start in the writer's lists.
  first_side: Size,
  search_plot: Size?,  // Only a searching node has this one.
  plain_plot: Size,
  first_mark: Int,            // Its subtree's marks start with its own.
  keyed: Demand = Demand {},  // That of the children which exclude each other.
  demand: Demand,             // That of the rest.
}

// The entries of one child, the index of the first, and the token at which its text starts.
data Group { entries: [Entry], first: Size, start: Size, way: Way }

type Way = key(u64) | side | set | stretch

pub type Writer {
  driver_bits: DriverBits,
  pub readonly leaves: LeafPool = LeafPool.new(),
  pub readonly plots: List<Plot> = [],
  arranger: Arranger = Arranger.new(),
  keys: List<u64> = [],
  children: List<Link> = [],
  sides: List<Link> = [],
}

pub fn Writer.new(driver_bits: DriverBits) -> Writer { Writer { driver_bits } }

pub data Subtree { offset: u32, demand: Demand }

// Adds one of the root's children to the end of the image. It has the entries from `first` on,
// which have to be distinct and in order.
pub fn Writer.write_subtree(
  edit self,
  entries: [Entry],
  first: Size,
  first_mark: Int,
  edit image: List<u8>,
) -> Subtree fails TooLarge {
  require first < entries.size

  // A tree can be as deep as a pattern is long, so this keeps a stack and doesn't recurse.
  var ancestors = List<(Branch, Way)>()
  var node =
    @start_node(Group { entries: entries[first..], first, start: 0, way: :side }, none, first_mark)
  loop {
    if node.next_group() is some(group) {
      if group.is_one_pattern() and group.way is not :set {
        @add_leaf(edit node, group)
      } else {
        child = @start_node(group, node.plain_plot, node.first_mark_for(group.way))
        ancestors.push((replace(edit node, child), group.way))
      }

      continue
    }

    written = @finish_node(node, edit image)
    (parent, way) = ancestors.pop() else return written
    link = Link.to_node(written.offset, node.is_searching())
    node = copy parent
    @adopt(edit node, way, link, written.demand)
  }
}

// Whether the entries differ only in their drivers.
fn Group.is_one_pattern(self) -> Bool {
  @entries.size == 1 or @entries[0].tokens[@start..] == @entries[@entries.size - 1].tokens[@start..]
}

// A searching node's text starts after its stretch.
fn Group.text_start(self) -> Size { @start + Int(@way is :stretch) }

fn Branch.is_searching(self) -> Bool { @search_plot is not none }

// Whether a lookup may try the node at more than one position.
fn Branch.is_repeated(self) -> Bool { @is_searching() or @is_below_search }

// Only one key is there at one position.
fn Branch.is_exclusive(self, way: Way) -> Bool { way is :key(_) and not @is_repeated() }

// Children that exclude each other use the same marks.
fn Branch.first_mark_for(self, way: Way) -> Int {
  @first_mark + @demand.marks + if @is_exclusive(way) { 0 } else { @keyed.marks }
}

// Starts the node for a group, which holds the text that all its entries have next.
//
// A child of the root, or one for a set, has to be a node even if it has one pattern. That node
// holds no more than a set, so that the rest of the pattern goes in a leaf, to be shared.
fn Writer.start_node(edit self, group: Group, parent: Size?, first_mark: Int) -> Branch
    fails TooLarge {
  from group

  if not group.is_one_pattern() {
    return @new_branch(group, text_size(group), parent, first_mark)
  }

  set = set_at(group.entries[0].tokens, group.start)
  var node = @new_branch(group, set.size, parent, first_mark)
  if not set.is_empty() {
    rest = node.take_group(group.entries.size, node.end, :side)
    @add_leaf(edit node, rest)
  }

  node
}

// Takes how many tokens the node holds. Its plots are added now, to come before its children's.
fn Writer.new_branch(
  edit self,
  group: Group,
  size: Size,
  parent: Size?,
  first_mark: Int,
) -> Branch {
  from group

  is_below_search = parent is some(number) and @plots[number].is_repeated
  is_searching = group.way is :stretch
  (start, end) = (group.text_start(), group.text_start() + size)
  plot = Plot {
    parent,
    is_searching,
    is_repeated: is_searching or is_below_search,
    first: group.first,
    end: group.first + group.entries.size,
    depth: group.start,
  }

  search_plot = if is_searching { @add_plot(plot) } else { none }
  plain_plot = @add_plot(Plot { ..plot, parent: search_plot else parent, is_searching: false })
  Branch {
    entries: group.entries,
    start,
    end,
    is_below_search,
    key_size: key_size_for(group.entries, end),
    sets_per_side: count_sets_at(group.entries, end).ceil_div(max_set_sides),
    pending: group.entries,
    next_entry: group.first,
    first_key: @keys.size,
    first_side: @sides.size,
    search_plot,
    plain_plot,
    first_mark,
    demand: Demand { marks: 1 + Int(is_searching) },
  }
}

fn Writer.add_plot(edit self, plot: Plot) -> Size {
  @plots.push(plot)
  @plots.size - 1
}

// Returns how many of the tokens that all the entries have next belong in one node.
fn text_size(group: Group) -> Size {
  (entries, start) = (group.entries, group.text_start())
  (first, last) = (entries[0].tokens[start..], entries[entries.size - 1].tokens[start..])
  common = without_open_set(first.common_prefix(last))
  if group.way is not :stretch { return common.find_or_end(stretch) }

  // A stretch that ends a pattern leaves nothing to search for, so it goes in a leaf. And one
  // search is never for both keys and sets.
  is_one_search =
    common.size < first.size and has_set_at(first, common.size) == has_set_at(last, common.size)
  common.size - Int(common.last() == stretch and not is_one_search)
}

fn without_open_set(tokens: [u8]) -> [u8] {
  open = tokens.find_last(set_open) else return tokens
  if tokens[open..].has(set_close) { tokens } else { tokens[..open] }
}

fn has_set_at(tokens: [u8], at: Size) -> Bool { tokens.get(at) == set_open }

// Returns the tokens of the set that starts here, which are empty if none does.
fn set_at(tokens: [u8], at: Size) -> [u8] {
  if not has_set_at(tokens, at) { return tokens[..0] }
  tokens[at..=at + (tokens[at..].find(set_close) else panic("each set is closed"))]
}

// Returns how many different sets the entries have at this token.
fn count_sets_at(entries: [Entry], at: Size) -> Size {
  var count = 0, previous: [u8] = []
  for entry in entries[entries.partition_point(each => is_literal(each.tokens.get(at) else 0))..] {
    set = set_at(entry.tokens, at)
    if set.is_empty() { break }
    count += Int(set != previous)
    previous = set
  }

  count
}

// A key is literal, and every entry that goes on with a literal needs one. Within that, keys are as
// short as they can be without merging children.
fn key_size_for(entries: [Entry], end: Size) -> Width {
  var longest = max_key_size, previous: u64? = none, differences = u32(0)
  for entry in entries {
    next = entry.tokens[end..].first_items(longest)
    run = next.find_where(token => not is_literal(token)) else next.size
    if run == 0 { continue }
    longest = run

    word = next.load_le64_padded()
    differences |= u32(1) << ((word ^ (previous else word)).trailing_zeros() / 8)
    previous = word
  }

  max(1, (differences & ((u32(1) << longest) - 1)).bit_width())
}

// In order, the entries are those that end here, those with a key, those with a set, those that end
// with a stretch, those with a literal after one, those with a set after one, and those with a
// blank. A search for a set has to try every position, so it's kept from slowing the one for
// literals.
fn Branch.next_group(edit self) -> Group? {
  (first, end) = ((try @pending.first()).tokens, @end)
  (size, start, way) = match first.get(end) {
    none => (@count_while(tokens => tokens.size == end), end, Way.side)
    some(pattern.blank) => (@pending.size, end, Way.side)
    some(pattern.set_open) => (@count_for_set_side(), end, Way.set)
    some(pattern.stretch) if first.size == end + 1 =>
      (@count_while(tokens => tokens[end..] == [stretch]), end, Way.side)
    some(pattern.stretch) => {
      is_for_sets = has_set_at(first, end + 1)
      count = @count_while(
        tokens => tokens[end] == stretch and has_set_at(tokens, end + 1) == is_for_sets
      )
      (count, end, Way.stretch)
    }
    else => {
      key = @key_of(first)
      (@count_while(tokens => @key_of(tokens) == key), end + @key_size, Way.key(key))
    }
  }

  @take_group(size, start, way)
}

// Takes this many of the pending entries, for the next child.
fn Branch.take_group(edit self, size: Size, start: Size, way: Way) -> Group {
  group = Group { entries: @pending[..size], first: @next_entry, start, way }
  @next_entry += size
  @pending = @pending[size..]
  group
}

// Returns how many of the pending entries have the sets for the next side.
fn Branch.count_for_set_side(self) -> Size {
  var count = 0
  for _ in 0..@sets_per_side {
    rest = @pending[count..]
    set = set_at((rest.first() else break).tokens, @end)
    if set.is_empty() { break }
    count += rest.find_where(entry => not entry.tokens[@end..].starts_with(set)) else rest.size
  }

  count
}

fn Branch.count_while(self, belongs: fn([u8]) -> Bool) -> Size {
  @pending.find_where(entry => not belongs(entry.tokens)) else @pending.size
}

fn Branch.key_of(self, tokens: [u8]) -> u64 {
  low_bytes(tokens[@end..].load_le64_padded(), @key_size)
}

fn Writer.add_leaf(edit self, edit parent: Branch, group: Group) fails TooLarge {
  first = group.entries[0]
  offset = @leaves.add(first.tokens, group.start, group.entries[1..].map(entry => entry.driver))
  link = Link.to_leaf(offset, first.driver, @driver_bits)
  @adopt(edit parent, group.way, link, Demand { matches: group.entries.size })
}

fn Writer.adopt(edit self, edit parent: Branch, way: Way, link: Link, demand: Demand) {
  if way is :key(key) {
    @keys.push(key)
    @children.push(link)
  } else {
    @sides.push(link)
  }

  if parent.is_exclusive(way) {
    parent.keyed = parent.keyed.or_else(demand)
  } else {
    parent.demand = parent.demand.and_also(demand)
  }
}

// Takes a node that has all its children. Returns where it is, and the demand of it and all that's
// below it.
fn Writer.finish_node(edit self, node: Branch, edit image: List<u8>) -> Subtree fails TooLarge {
  placement = @write_node(node, edit image)
  demand = node.total_demand(@sides[node.first_side..])
  @complete_plots(node, placement, demand)

  @keys.truncate(node.first_key)
  @children.truncate(node.first_key)
  @sides.truncate(node.first_side)
  Subtree { offset: placement.offset, demand }
}

// Where a node was written. The two offsets only differ for a searching node, whose label is the
// part of its text that's after its chain.
data Placement { offset: u32, plain_offset: u32, label_size: Size }

fn Writer.write_node(edit self, node: Branch, edit image: List<u8>) -> Placement fails TooLarge {
  offset = u32.of(image.size) else fail TooLarge {}
  plain_mark = u32.of(node.first_mark + Int(node.is_searching())) else fail TooLarge {}
  text = node.entries[0].tokens[node.start..node.end]
  keys = @keys[node.first_key..]
  draft = Draft {
    label: if node.is_searching() {
      put_search(edit image, u32(node.first_mark), text, keys, node.key_size)
    } else {
      text
    },
    key_size: node.key_size,
    keys,
    children: @children[node.first_key..],
    sides: @sides[node.first_side..],
  }

  plain_offset = u32.of(image.size) else fail TooLarge {}
  image.put_le32(plain_mark)
  draft.write(edit @arranger, edit image)
  Placement { offset, plain_offset, label_size: draft.label.size }
}

fn Branch.total_demand(self, sides: [Link]) -> Demand {
  var demand = @demand.and_also(@keyed)
  demand.steps += sides.count(link => not link.is_searching())
  demand.searches += Int(@is_searching())

  // One identity can match all of many patterns that start with a stretch, but they share drivers.
  if @is_searching() and not @is_below_search {
    var drivers = Set<u32>()
    for entry in @entries { drivers.add(entry.driver) }
    demand.matches = min(demand.matches, drivers.size)
  }

  demand
}

// Fills in what wasn't known when the node was started.
fn Writer.complete_plots(edit self, node: Branch, placement: Placement, demand: Demand) {
  if node.search_plot is some(number) {
    edit search = @plots[number]
    (search.offset, search.demand) = (placement.offset, demand)
  }

  edit plain = @plots[node.plain_plot]
  plain.offset = placement.plain_offset
  plain.depth = node.end - placement.label_size
  plain.demand = Demand { ..demand, marks: demand.marks - Int(node.is_searching()) }
}
