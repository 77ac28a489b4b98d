// Builds the DDM1 trie of a set of patterns, from the leaves up, and writes each distinct node
// once. Two nodes are the same if they have the same text, children and drivers, so a tail that
// many patterns end with is stored once.

import ./demand { Demand }
import ./draft { Draft }
import /src/ddm1/node { Kind, max_label_size }
import /src/errors { TooLarge }
import /src/pattern { stretch }

pub data Entry { tokens: List<u8>, driver: u32 }

pub data Tree { root: u32, slot_count: u32, max_steps: Int }

// A node whose children are still being written. It has a label that ends `depth` tokens into each
// of its entries, and `pending` are the entries that have no child yet.
type Branch { draft: Draft, child_demands: List<Demand> = [], depth: Size, pending: [Entry] }

type Writer { written: Map<Draft, u32> = Map(), slot_count: u32 = 0 }

// Adds the nodes to the end of the image.
pub fn write(take entries: List<Entry>, edit image: List<u8>) -> Tree fails TooLarge {
  entries.sort_by(entry => (entry.tokens[..], entry.driver))
  entries.dedup()

  // A tree can be as deep as a pattern is long, so this keeps a stack and doesn't recurse.
  var writer = Writer {}, ancestors = List<Branch>()
  var branch = Branch.new(entries, 0, follows_stretch: false)
  loop {
    if branch.next_child() is some(child) {
      ancestors.push(replace(edit branch, child))
      continue
    }

    offset = writer.write_once(branch.draft, edit image)
    demand = Demand.of_node(branch.draft, branch.child_demands)
    branch = ancestors.pop()
      else return Tree { root: offset, slot_count: writer.slot_count, max_steps: demand.at_root() }

    branch.draft.children.push(offset)
    branch.child_demands.push(demand)
  }
}

// Starts the node for some sorted entries that have the same first `start` tokens.
fn Branch.new(entries: [Entry], start: Size, follows_stretch: Bool) -> Branch {
  label = label_for(entries, start)
  depth = start + label.size

  // The entries that end here sort before those that go on.
  end_count = entries.partition_point(entry => entry.tokens.size == depth)
  pending = entries[end_count..]
  drivers = entries[..end_count].map(entry => entry.driver)

  kind = kind_for(follows_stretch, has_text: not label.is_empty() or not pending.is_empty())
  Branch { draft: Draft { kind, label, keys: [], children: [], drivers }, depth, pending }
}

table kind_for(follows_stretch: Bool, has_text: Bool) -> Kind {
  false | _     => :fixed
  true  | true  => :searching
  true  | false => :trailing
}

// Returns the tokens that all the sorted entries have next, as far as a label can hold them.
fn label_for(entries: [Entry], start: Size) -> List<u8> {
  if entries.is_empty() { return [] }
  first = entries[0].tokens[start..].first_items(max_label_size)
  common = first.common_prefix(entries[entries.size - 1].tokens[start..])
  copy common[..common.find_or_end(stretch)]
}

// Adds the next key, and returns the node that it leads to.
fn Branch.next_child(edit self) -> Branch? {
  key = (try @pending.first()).tokens[@depth]
  count = @pending.partition_point(entry => entry.tokens[@depth] == key)
  child = Branch.new(@pending[..count], @depth + 1, follows_stretch: key == stretch)
  @draft.keys.push(key)
  @pending = @pending[count..]
  child
}

// Returns the node's offset, after writing it if the image has no node like it.
fn Writer.write_once(edit self, draft: Draft, edit image: List<u8>) -> u32 fails TooLarge {
  if @written.get(draft) is some(known) { return known }

  offset = u32.of(image.size) else fail TooLarge {}
  image.extend(draft.encode(offset, slot: @slot_count))
  if draft.kind is :searching { @slot_count += 1 }
  @written[draft] = offset
  offset
}
