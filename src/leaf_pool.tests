import ./haystack { in_place }
import ./image_helpers { padded_image }
import ./leaf { Leaf, latest_start }
import ./pattern { blank, set_close, set_open, tokenize }

fn start_of(pattern: Str, identity: Str) -> Size? {
  var pool = LeafPool.new()
  offset = pool.add(tokenize(pattern), 0, [])
  leaves = padded_image(pool.bytes)
  latest_start(leaves, Leaf.at(leaves, 0, offset).tail(leaves), in_place(identity))
}

test "the layout, worked by hand" {
  var pool = LeafPool.new()
  expect pool.add(tokenize("éa?*bc*d"), 2, [7]) == 14
  tail: List<u8> = [0, 0, 0, 0, 1, 'd', 4, 0, 0, 0, 'b', 'b', 'c', 1]
  expect pool.bytes == tail + [2, 5, 1, 2, 'a', blank, 7, 0, 0, 0, 0, 0, 0, 0]
}

test "a leaf reads back as it was written" {
  count = each(0, 2, 255, 256)
  others = List.filled_by(count, n => u32(1000 * n))
  var pool = LeafPool.new(), drivers = List<u32>()
  exact = pool.add("a".repeat(count), 0, others)
  open = pool.add(tokenize("ab*"), 1, [])
  leaves = padded_image(pool.bytes)

  leaf = Leaf.at(leaves, 0, exact)
  for index in 0..leaf.other_count { drivers.push(leaf.other_driver(leaves, index)) }
  expect leaf.literals == count and leaf.label.size == count and drivers == others
  expect leaf.ending == exact_ending and Leaf.at(leaves, 0, open).ending == open_ending
}

test "a leaf counts its whole pattern's sets, and nothing in them as literal" {
  count = each(1, 255, 256)
  head = [set_open, 'a', 'b', set_close].repeat(count)
  var pool = LeafPool.new()
  if each(false, true) { _ = pool.add("label", 0, []) }
  offset = pool.add(concat([head, "label"]), head.size, [7])
  leaves = padded_image(pool.bytes)

  leaf = Leaf.at(leaves, 0, offset)
  expect leaf.literals == 5 and leaf.sets == count and leaf.other_driver(leaves, 0) == 7
  expect leaves.find_all_bytes("label").size == 1 and leaf.label.tokens() == "label".bytes
}

test "identical tails are stored once, and so are identical leaves" {
  var pool = LeafPool.new()
  first = pool.add(tokenize("a1x*sv*sd*"), 2, [])
  size = pool.bytes.size
  expect pool.add(tokenize("b2x*sv*sd*"), 2, []) == first and pool.bytes.size == size

  // This adds a leaf, but no tail.
  _ = pool.add(tokenize("b234*sv*sd*"), 2, [])
  expect pool.bytes.size == size + 10 and pool.slot_count == 1
}

test "a leaf with other counts or drivers borrows its label, and reads back" {
  head = "x".repeat(each(1, 300))
  others: List<u32> = each([], [5, 6])
  var pool = LeafPool.new(), drivers = List<u32>()
  _ = pool.add(tokenize("label*tail"), 0, [])
  offset = pool.add(tokenize("{head}label*tail"), head.size, others)
  expect pool.add(tokenize("{head}label*tail"), head.size, others) == offset
  leaves = padded_image(pool.bytes)

  leaf = Leaf.at(leaves, 0, offset)
  for index in 0..leaf.other_count { drivers.push(leaf.other_driver(leaves, index)) }
  expect leaves.find_all_bytes("label").size == 1 and leaf.label.tokens() == "label".bytes
  expect leaf.literals == head.size + 9 and drivers == others
  expect leaf.ending == tail_ending and leaf.tail(leaves) == 0
}

test start_of {
  "*a*b*", "abab" => 2
  "*a*b*", "aba"  => 0
  "*a*b*", "ba"   => none
  "*a*b", "aba"   => none
  "*a*a", "aa"    => 0
  "*a*a", "a"     => none
  "*a?", "aaé"    => 1
  "*a?*é*", "aaé" => 0
}

test "two texts with one hash are kept apart, and each is still stored once" {
  var pool = LeafPool.new()
  first = pool.add("a", 0, [])
  pool.texts[hash_bytes("b")] = first

  second = pool.add("b", 0, [])
  expect second != first and pool.add("b", 0, []) == second
  expect Leaf.at(padded_image(pool.bytes), 0, second).label.tokens() == ['b']
}

test "two leaves with one hash are kept apart, and each is still stored once" {
  var alone = LeafPool.new(), pool = LeafPool.new()
  _ = alone.add("b", 1, [])
  first = pool.add("aa", 2, [])
  pool.leaves[hash_bytes(alone.bytes)] = first

  second = pool.add("b", 1, [])
  expect second != first and pool.add("b", 1, []) == second
}
