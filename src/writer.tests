import ./pattern { tokenize }

data Written { nodes: List<u8>, leaves: List<u8>, slot_count: u32, demand: Demand }

fn written(patterns: [(Str, u32)]) -> Written {
  tokenized = patterns.map(((text, driver)) => (tokenize(text), driver)).sorted()
  var nodes = List<u8>(), writer = Writer.new(10)
  entries = tokenized.map(each => Entry { tokens: each.0, driver: each.1 })
  demand = writer.write_subtree(entries, 0, 0, edit nodes).demand
  Written { nodes, leaves: writer.leaves.bytes, slot_count: writer.leaves.slot_count, demand }
}

fn for_one_driver(patterns: [Text]) -> Written { written(patterns.map(text => (text[..], u32(0)))) }

test "a path without a branch is one node, blanks and all" {
  nodes = written([("pci:v????d0001", 0), ("pci:v????d0002", 1)]).nodes
  label = concat([[u8(13)], tokenize("pci:v????d000")])
  expect nodes[12..].starts_with(label) and nodes.size == 12 + label.size + 2 + 2 * 2
}

test "identical tails are stored once, whatever leads to them and whichever driver they're for" {
  two = written([("a1*sv*sd*", 0), ("a2*sv*sd*", 1)])
  expect two.slot_count == 1 and two.leaves.find_all_bytes("sv").size == 1

  many =
    written(List.filled_by(1000, n => "v{n.zero_pad(3)}*sv*sd*").map(text => (text[..], u32(7))))
  expect many.leaves.size == two.leaves.size
}

fn key_size(patterns: [Str]) -> Width {
  tokenized = patterns.map(text => tokenize(text)).sorted()
  key_size_for(tokenized.map(tokens => Entry { tokens, driver: 0 }), 0)
}

test key_size {
  ["a1xyz", "a2xyz", "b1xyz"]            => 2
  ["abcdefgh1", "abcdefgh2", "b-------"] => 1
  ["abcdefg1-", "abcdefg2-"]             => 8
  ["abc1", "abc2", "ax?", "b-*"]         => 2
  ["", "?", "*a", "ab1", "ab2"]          => 3
}

test "rules that exclude each other need no more room than one of them" {
  patterns = List.filled_by(1000, n => "v{(n / 2).zero_pad(3)}*s{n.zero_pad(3)}*")
  two = for_one_driver(patterns[..2]).demand

  // There's one more node on the way, which branches on the number.
  expect for_one_driver(patterns).demand == Demand { ..two, marks: two.marks + 1 }
}

test "rules that can all match need room for each of their drivers" {
  patterns = List.filled_by(100, n => "*:{n}:*")
  rules = List.filled_by(100, n => (patterns[n][..], u32(n % 7)))
  expect written(rules).demand.matches == 7
}

test "a branch takes a whole set, so what follows different sets is stored once" {
  tree = for_one_driver(["d[0-1]text", "d[0-2]text", "d3text"])
  expect tree.nodes.contains("0-1") and tree.nodes.contains("0-2")
  expect (tree.nodes + tree.leaves).find_all_bytes("text").size == 1
}

test "thousands of sets at one place are spread over a few levels" {
  demand = for_one_driver(List.filled_by(4096, n => "d[{n}]")).demand
  expect demand.steps == 3 * max_set_sides + 1 and demand.matches == 4096
}

test "sets and literals are searched for apart" {
  expect for_one_driver(["*a", "*b", "*[c]", "*[d]"]).demand.searches == 2
  expect for_one_driver(["*x*a", "*x*b", "*x*[c]", "*x*[d]"]).demand.searches == 3
}
