import /src/image_helpers { padded_image }
import /src/ddm1/node { Node, padding_size }
import /src/pattern { blank, tokenize }

data Written { image: List<u8>, tree: Tree }

fn written(entries: [Entry]) -> Written {
  var image = List<u8>()
  tree = write(entries, edit image)
  Written { image: padded_image(image, padding_size), tree }
}

fn written_for(patterns: [(Str, u32)]) -> Written {
  written(patterns.map(((text, driver)) => Entry { tokens: tokenize(text), driver }))
}

// Adds the entry that each path from this node spells, and the offset of each node on the way.
fn unfold(image: [u8], offset: u32, prefix: [u8], edit entries: List<Entry>, edit nodes: Set<u32>) {
  nodes.add(offset)
  node = Node.at(image, offset)
  tokens = concat([prefix, node.label])
  node.each_driver(driver => entries.push(Entry { tokens, driver }))
  for index, key in node.keys {
    unfold(image, node.child(index), tokens + [key], edit entries, edit nodes)
  }
}

fn Written.entries(self) -> List<Entry> {
  var entries = List<Entry>(), nodes = Set<u32>()
  unfold(@image, @tree.root, [], edit entries, edit nodes)
  entries
}

fn Written.node_count(self) -> Size {
  var entries = List<Entry>(), nodes = Set<u32>()
  unfold(@image, @tree.root, [], edit entries, edit nodes)
  nodes.size
}

table Token | byte: u8 {
  a         | 'a'
  b         | 'b'
  one       | blank
  many      | stretch
}

test "the tree spells each entry once, and nothing else" (drawn: List<(List<Token>, Bool)>) {
  entries = drawn.map(((tokens, is_second)) => Entry {
    tokens: tokens.map(token => token.byte),
    driver: u32(Int(is_second)),
  })

  spelled = written(entries).entries()
  expect Set.of(spelled) == Set.of(entries) and spelled.size == Set.of(entries).size
  expect written(entries.reversed() + entries) == written(entries)
}

test "a path without a branch is one node, blanks and all" {
  expect written_for([("pci:v????d0001", 0)]).node_count() == 1
  expect written_for([("pci:v0001", 0), ("pci:v0002", 1)]).node_count() == 3
}

test "identical tails are stored once, whatever leads to them" {
  one = written_for([("a1*sv*sd*", 0)])
  expect one.node_count() == 4

  // This adds a root and a head, but no tail.
  two = written_for([("a1*sv*sd*", 0), ("b234*sv*sd*", 0)])
  expect two.node_count() == 6 and two.tree.slot_count == one.tree.slot_count
}

test "tails that end in different drivers are kept apart" {
  expect written_for([("a1*sv*sd*", 0), ("b234*sv*sd*", 1)]).node_count() == 9
}

test "a run that's too long for one label goes on in the next node" {
  entry = Entry { tokens: List.filled(each(255, 256, 257, 511, 512), u8('a')), driver: 0 }
  long = written([entry])
  expect long.entries() == [entry] and long.node_count() == entry.tokens.size / 256 + 1
}
