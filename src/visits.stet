// The only way to read a node in a lookup, which refuses to visit one twice at the same position.
//
// In an image that `pack` made, each node's visits are at rising positions (walk.stet). So it's
// enough to remember the last of them, and one that isn't later means that the image is damaged.

must not panic

import ./errors { Damaged }
import ./graph { node_of }
import ./haystack { Haystack }
import ./leaf { is_whole_tail, latest_start, tail_fits, tail_slot }
import ./marks { Marks }
import ./node { Node }
import ./tree { Tree }

// A searching node or a tail covers all positions at once.
pub type Visit = node(offset: u32, position: Size) | search(offset: u32) | tail(offset: Size)

// A plain node's mark is the position of its last visit, and a searching one's is its index among
// the lookup's searches. A tail's is how many positions it matches from.
pub type Visits {
  pub readonly nodes: Marks,
  pub readonly tails: Marks,
  pub readonly tree: ProofOnly<Tree>,
  pub readonly made: ProofOnly<List<Visit>> = proof_only([]),
}
  // No visit is made twice in one lookup, whatever the image's bytes are.
  claim @made.all_distinct(visit => visit)
  claim every visit in @made { is_marked(@tree, @nodes, @tails, visit) }

spec fn is_marked(tree: Tree, nodes: Marks, tails: Marks, visit: Visit) -> Bool {
  match visit {
    :node(offset, position) => nodes.at(tree.mark_at(offset)) >= position
    :search(offset) => nodes.at(tree.mark_at(offset)) >= 0
    :tail(offset) => tails.at(tree.slot_at(offset)) >= 0
  }
}

pub fn Visits.new(tree: Tree, mark_count: Size, slot_count: Size) -> Visits {
  claim result.tree == tree
  claim result.nodes.size() == mark_count and result.tails.size() == slot_count

  Visits { nodes: Marks.new(mark_count), tails: Marks.new(slot_count), tree: proof_only(tree) }
}

pub inline fn Visits.restart(edit self) {
  claim @made.is_empty() and @nodes.is_clear() and @tails.is_clear()
  claim @nodes.size() == (old @nodes).size() and @tails.size() == (old @tails).size()

  @nodes.clear()
  @tails.clear()
  @made = proof_only([])
}

// Returns a plain node, to be tried at this position.
pub inline fn Visits.enter(edit self, tree: Tree, offset: u32, position: Size) -> Node
    fails Damaged {
  from tree
  require position <= 1 << 48
  proved require @tree == tree
  claim if succeeds { @made == old @made + [Visit.node(offset, position)] }
  claim @nodes.room() <= (old @nodes).room() - Int(succeeds)
  spec mark = tree.mark_at(offset)
  claim if succeeds {
    node_of(tree, offset) == result and @nodes.is_raised(old @nodes, mark, position)
  }

  claim if 0 <= mark < (old @nodes).size()
      and (old @nodes).at(mark) < position
      and node_of(tree, offset) is not none {
    succeeds
  }

  @nodes.raise(tree.mark_of(offset), position)
  @made = proof_only(@made + [Visit.node(offset, position)])
  tree.node_at(offset)
}

// Gives a searching node this index, unless it already has one, which is then returned.
pub inline fn Visits.reach(edit self, tree: Tree, offset: u32, index: Size) -> Size? fails Damaged {
  require index <= 1 << 48
  proved require @tree == tree
  claim if succeeds and result is none { @made == old @made + [Visit.search(offset)] }
  claim @nodes.room() <= (old @nodes).room()
  spec slot = tree.mark_at(offset)
  claim succeeds == (0 <= slot < (old @nodes).size())
  claim if succeeds { (result else -1) == (old @nodes).at(slot) }
  claim if succeeds {
    if result is none { @nodes.is_raised(old @nodes, slot, index) } else { @nodes == old @nodes }
  }

  mark = tree.mark_of(offset)
  if @nodes.get(mark) is some(known) { return known }
  @nodes.raise(mark, index)
  @made = proof_only(@made + [Visit.search(offset)])
  none
}

pub spec fn is_start_count(count: Int, image: [u8], tail: Int, text: [u8]) -> Bool {
  every from in 0..text.size + 1 { tail_fits(image, tail, text, from) == (from < count) }
}

// Returns how many positions, from the first on, a tail matches the rest of the identity from.
pub inline fn Visits.start_count<margin>(
  edit self,
  tree: Tree,
  offset: Size,
  haystack: Haystack<margin>,
  observe: fn(Visit),
) -> Size fails Damaged {
  proved require @tree == tree
  claim terminates
  claim if succeeds and latest_start called { @made == old @made + [Visit.tail(offset)] }
  spec known = (old @tails).at(tree.slot_at(offset))
  claim if is_whole_tail(tree.bytes, offset) and 0 <= tree.slot_at(offset) < (old @tails).size() {
    succeeds
  }

  claim if succeeds and known >= 0 { result == known and @tails == old @tails }
  claim if succeeds and known < 0 {
    is_start_count(result, tree.bytes, offset, haystack.text())
      and @tails.is_raised(old @tails, tree.slot_at(offset), result)
  }

  slot = tail_slot(tree.bytes, offset)
  if @tails.get(slot) is some(count) { return count }

  observe(:tail(offset))
  count = if latest_start(tree.bytes, offset, haystack) is some(start) { start + 1 } else { 0 }
  @tails.raise(slot, count)
  @made = proof_only(@made + [Visit.tail(offset)])
  count
}
