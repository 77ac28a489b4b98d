// Builds the path-compressed trie of a set of patterns, from the leaves up.
//
// Below the root (root.stet), most nodes are plain ones (node.stet). The child after a
// stretch is a searching node (search.stet), and one that has a single pattern is a leaf
// (leaf.stet).
//
// Sets may overlap, so each one that a node branches on is a side. A node's text never ends inside
// a set.

import ./arranger { Arranger }
import ./demand { Demand }
import ./draft { Draft }
import ./errors { TooLarge }
import ./leaf_pool { LeafPool }
import ./node { DriverBits, Link, Width, low_bytes, max_key_size }
import ./pattern { is_literal, set_close, set_open, stretch }
import ./search { put_search }

// A node can't have many sides. If it has more sets than this, each side is a node for some of
// them.
const max_set_sides = 16

pub data Entry { tokens: [u8], driver: u32 }

// What a node is meant to hold, for the audit (audit.stet). A searching node has two plots, and the
// second is for the plain node inside it.
pub data Plot {
  offset: u32 = 0,
  parent: Size?,  // The number of its parent's plot, unless that's the root.
  is_searching: Bool,
  is_repeated: Bool,
  first: Size,  // Its entries are those from this one to `end`.
  end: Size,
  depth: Size,  // How many of their tokens lead to it.
  demand: Demand = Demand {},
}

// A node whose children are still being written.
type Branch {
  entries: [Entry],
  start: Size,  // Its text is these tokens of each entry.
  end: Size,
  is_searching: Bool,
  is_below_search: Bool,
  key_size: Width,
  sets_per_side: Size,
  pending: [Entry],  // The entries that have no child yet.
  next_entry: Size,  // The index of the first of those among all the image's entries.
  first_key: Size,   // Where its own start in the writer's lists.
  first_side: Size,
  plot: Size,                 // That of its plain node.
  first_mark: Int,            // Its subtree's marks start with its own.
  keyed: Demand = Demand {},  // That of the children which exclude each other.
  demand: Demand,             // That of the rest.
}

// The entries of one child, the index of the first, and the token at which its text starts.
data Group { entries: [Entry], first: Size, start: Size, way: Way }

type Way = key(u64) | side | set | stretch

pub type Writer {
  driver_bits: DriverBits,
  pub readonly leaves: LeafPool = LeafPool.new(),
  pub readonly plots: List<Plot> = [],
  arranger: Arranger = Arranger.new(),
  keys: List<u64> = [],
  children: List<Link> = [],
  sides: List<Link> = [],
}

pub fn Writer.new(driver_bits: DriverBits) -> Writer { Writer { driver_bits } }

pub data Subtree { offset: u32, demand: Demand }

// Adds one of the root's children to the end of the image. It has the entries from `first` on,
// which have to be distinct and in order.
pub fn Writer.write_subtree(
  edit self,
  entries: [Entry],
  first: Size,
  first_mark: Int,
  edit image: List<u8>,
) -> Subtree fails TooLarge {
  require first < entries.size

  // A tree can be as deep as a pattern is long, so this keeps a stack and doesn't recurse.
  var ancestors = List<(Branch, Way)>()
  var node =
    @start_node(Group { entries: entries[first..], first, start: 0, way: :side }, none, first_mark)
  loop {
    if node.next_group() is some(group) {
      if is_one_pattern(group) and group.way is not :set {
        link = @write_leaf(group)
        @adopt(edit node, group.way, link, Demand { matches: group.entries.size })
      } else {
        child = @start_node(group, node.plot, node.first_mark_for(group.way))
        ancestors.push((replace(edit node, child), group.way))
      }

      continue
    }

    written = @write_node(node, edit image)
    (parent, way) = ancestors.pop() else return written
    link = Link.to_node(written.offset, node.is_searching)
    node = copy parent
    @adopt(edit node, way, link, written.demand)
  }
}

fn is_one_pattern(group: Group) -> Bool {
  group.entries.size == 1
    or group.entries[0].tokens[group.start..]
      == group.entries[group.entries.size - 1].tokens[group.start..]
}

// Whether a lookup may try the node at more than one position.
fn Branch.is_repeated(self) -> Bool { @is_searching or @is_below_search }

// Only one key is there at one position.
fn Branch.is_exclusive(self, way: Way) -> Bool { way is :key(_) and not @is_repeated() }

// Children that exclude each other use the same marks.
fn Branch.first_mark_for(self, way: Way) -> Int {
  @first_mark + @demand.marks + if @is_exclusive(way) { 0 } else { @keyed.marks }
}

fn Writer.start_node(edit self, group: Group, parent: Size?, first_mark: Int) -> Branch {
  from group

  is_below_search = parent is some(number) and @plots[number].is_repeated
  is_searching = group.way is :stretch
  start = group.start + Int(is_searching)

  // A child of the root, or one for a set, may have one pattern. Its text after that set then goes
  // in a leaf, to be shared.
  end = if is_one_pattern(group) {
    start + set_at(group.entries[0].tokens, start).size
  } else {
    start + text_size(group.entries, start, is_searching)
  }

  plot = Plot {
    parent,
    is_searching,
    is_repeated: is_searching or is_below_search,
    first: group.first,
    end: group.first + group.entries.size,
    depth: group.start,
  }

  @plots.push(plot)
  if is_searching {
    @plots.push(Plot { ..plot, parent: @plots.size - 1, is_searching: false })
  }

  Branch {
    entries: group.entries,
    start,
    end,
    is_searching,
    is_below_search,
    key_size: key_size_for(group.entries, end),
    sets_per_side: count_sets_at(group.entries, end).ceil_div(max_set_sides),
    pending: group.entries,
    next_entry: group.first,
    first_key: @keys.size,
    first_side: @sides.size,
    plot: @plots.size - 1,
    first_mark,
    demand: Demand { marks: 1 + Int(is_searching) },
  }
}

// Returns how many of the tokens that all the entries have next belong in one node.
fn text_size(entries: [Entry], start: Size, is_searching: Bool) -> Size {
  (first, last) = (entries[0].tokens[start..], entries[entries.size - 1].tokens[start..])
  common = without_open_set(first.common_prefix(last))
  if not is_searching { return common.find_or_end(stretch) }

  // A stretch that ends a pattern leaves nothing to search for, so it goes in a leaf. And one
  // search is never for both keys and sets.
  is_one_search =
    common.size < first.size and has_set_at(first, common.size) == has_set_at(last, common.size)
  common.size - Int(common.last() == stretch and not is_one_search)
}

fn without_open_set(tokens: [u8]) -> [u8] {
  open = tokens.find_last(set_open) else return tokens
  if tokens[open..].has(set_close) { tokens } else { tokens[..open] }
}

fn has_set_at(tokens: [u8], at: Size) -> Bool { tokens.get(at) == set_open }

// Returns the tokens of the set that starts here, which are empty if none does.
fn set_at(tokens: [u8], at: Size) -> [u8] {
  if not has_set_at(tokens, at) { return tokens[..0] }
  tokens[at..=at + (tokens[at..].find(set_close) else panic("each set is closed"))]
}

// Returns how many different sets the entries have at this token.
fn count_sets_at(entries: [Entry], at: Size) -> Size {
  var count = 0, previous: [u8] = []
  for entry in entries[entries.partition_point(each => is_literal(each.tokens.get(at) else 0))..] {
    set = set_at(entry.tokens, at)
    if set.is_empty() { break }
    count += Int(set != previous)
    previous = set
  }

  count
}

// A key is literal, and every entry that goes on with a literal needs one. Within that, keys are as
// short as they can be without merging children.
fn key_size_for(entries: [Entry], end: Size) -> Width {
  var longest = max_key_size, previous: u64? = none, differences = u32(0)
  for entry in entries {
    next = entry.tokens[end..].first_items(longest)
    run = next.find_where(token => not is_literal(token)) else next.size
    if run == 0 { continue }
    longest = run

    word = next.load_le64_padded()
    differences |= u32(1) << ((word ^ (previous else word)).trailing_zeros() / 8)
    previous = word
  }

  max(1, (differences & ((u32(1) << longest) - 1)).bit_width())
}

// In order, the entries are those that end here, those with a key, those with a set, those that end
// with a stretch, those with a literal after one, those with a set after one, and those with a
// blank. A search for a set has to try every position, so it's kept from slowing the one for
// literals.
fn Branch.next_group(edit self) -> Group? {
  (first, end) = ((try @pending.first()).tokens, @end)
  (size, start, way) = match first.get(end) {
    _ if @is_for_one_set() => (@pending.size, end, Way.side)
    none => (@count_while(tokens => tokens.size == end), end, Way.side)
    some(pattern.blank) => (@pending.size, end, Way.side)
    some(pattern.set_open) => (@count_for_set_side(), end, Way.set)
    some(pattern.stretch) if first.size == end + 1 =>
      (@count_while(tokens => tokens[end..] == [stretch]), end, Way.side)
    some(pattern.stretch) => {
      is_for_sets = has_set_at(first, end + 1)
      count = @count_while(
        tokens => tokens[end] == stretch and has_set_at(tokens, end + 1) == is_for_sets
      )
      (count, end, Way.stretch)
    }
    else => {
      key = @key_of(first)
      (@count_while(tokens => @key_of(tokens) == key), end + @key_size, Way.key(key))
    }
  }

  group = Group { entries: @pending[..size], first: @next_entry, start, way }
  @next_entry += size
  @pending = @pending[size..]
  group
}

// Whether the node only holds the set that leads to one pattern's leaf.
fn Branch.is_for_one_set(self) -> Bool {
  @start < @end
    and has_set_at(@entries[0].tokens, @start)
    and @entries[0].tokens[@end..] == @entries[@entries.size - 1].tokens[@end..]
}

// Returns how many of the pending entries have the sets for the next side.
fn Branch.count_for_set_side(self) -> Size {
  var count = 0
  for _ in 0..@sets_per_side {
    rest = @pending[count..]
    set = set_at((rest.first() else break).tokens, @end)
    if set.is_empty() { break }
    count += rest.find_where(entry => not entry.tokens[@end..].starts_with(set)) else rest.size
  }

  count
}

fn Branch.count_while(self, belongs: fn([u8]) -> Bool) -> Size {
  @pending.find_where(entry => not belongs(entry.tokens)) else @pending.size
}

fn Branch.key_of(self, tokens: [u8]) -> u64 {
  low_bytes(tokens[@end..].load_le64_padded(), @key_size)
}

fn Writer.write_leaf(edit self, group: Group) -> Link fails TooLarge {
  first = group.entries[0]
  offset = @leaves.add(first.tokens, group.start, group.entries[1..].map(entry => entry.driver))
  Link.to_leaf(offset, first.driver, @driver_bits)
}

fn Writer.adopt(edit self, edit parent: Branch, way: Way, link: Link, demand: Demand) {
  if way is :key(key) {
    @keys.push(key)
    @children.push(link)
  } else {
    @sides.push(link)
  }

  if parent.is_exclusive(way) {
    parent.keyed = parent.keyed.or_else(demand)
  } else {
    parent.demand = parent.demand.and_also(demand)
  }
}

// Returns where the node is, and the demand of it and all that's below it.
fn Writer.write_node(edit self, node: Branch, edit image: List<u8>) -> Subtree fails TooLarge {
  offset = u32.of(image.size) else fail TooLarge {}
  plain_mark = u32.of(node.first_mark + Int(node.is_searching)) else fail TooLarge {}
  text = node.entries[0].tokens[node.start..node.end]
  keys = @keys[node.first_key..]
  draft = Draft {
    label: if node.is_searching {
      put_search(edit image, plain_mark - 1, text, keys, node.key_size)
    } else {
      text
    },
    key_size: node.key_size,
    keys,
    children: @children[node.first_key..],
    sides: @sides[node.first_side..],
  }

  plain_offset = u32.of(image.size) else fail TooLarge {}
  image.put_le32(plain_mark)
  draft.write(edit @arranger, edit image)

  var demand = node.demand.and_also(node.keyed)
  demand.steps += draft.sides.count(link => not link.is_searching())
  demand.searches += Int(node.is_searching)

  // One identity can match all of many patterns that start with a stretch, but they share drivers.
  if node.is_searching and not node.is_below_search {
    var drivers = Set<u32>()
    for entry in node.entries { drivers.add(entry.driver) }
    demand.matches = min(demand.matches, drivers.size)
  }

  edit plain = @plots[node.plot]
  plain.offset = plain_offset
  plain.depth = node.end - draft.label.size
  plain.demand = Demand { ..demand, marks: demand.marks - Int(node.is_searching) }
  if node.is_searching {
    edit search = @plots[node.plot - 1]
    (search.offset, search.demand) = (offset, demand)
  }

  @keys.truncate(node.first_key)
  @children.truncate(node.first_key)
  @sides.truncate(node.first_side)
  Subtree { offset, demand }
}
