import ./chain { put_chain }
import ./image_helpers { padded_image }
import ./leaf { Leaf }
import ./leaf_pool { LeafPool }
import ./pattern { set_close, tokenize }
import ./search { put_search }

test "a chain passes for its own tokens alone" {
  var bytes = List<u8>()
  put_chain(edit bytes, tokenize("ab*cde?f").split(stretch).list())
  image = padded_image(bytes)
  expect check_forward_chain(Chain.at(image, 0), tokenize("*ab*cde?f*")) succeeds

  other = each("*ab*", "*ab*cde?f*g*", "*cde?f*ab*", "*abb*cde?f*", "*ab*cdexf*", "ab*cde?f*")
  expect check_forward_chain(Chain.at(image, 0), tokenize(other)) fails Damaged {}
}

test "a tail passes for its own tokens alone" {
  var pool = LeafPool.new()
  leaf = pool.add(tokenize("*ab*cde?f*g"), 0, [])
  image = padded_image(pool.bytes)
  tail = Leaf.at(image, 0, leaf).tail(image)
  expect check_tail(image, tail, tokenize("*ab*cde?f*g")) succeeds

  other = each("*ab*cde?f*g*", "*ab*cde?f*", "*cde?f*g", "*a*ab*cde?f*g", "*ab*cde?f*hg", "")
  expect check_tail(image, tail, tokenize(other)) fails Damaged {}
}

test "a finder passes for text that it would find" {
  var bytes = List<u8>()
  keys = ["abc", "xyz"].map(key => key.bytes.load_le64_padded())
  _ = put_search(edit bytes, 0, tokenize(each("", "abc")), keys, 3)
  image = padded_image(bytes)
  expect check_finder(image, 8, tokenize("-abc*"), 1) succeeds
  expect check_finder(image, 8, tokenize(each("-abz", "-ab", "-a?c")), 1) fails Damaged {}
}

test "a label passes only if its sets are whole" {
  tokens = ['x', set_open, 'a', set_close, set_open, 'b', set_close]
  expect check_label(tokens[..each(1, 4, 7)]) succeeds
  expect check_label(tokens[..each(2, 3, 5, 6)]) fails Damaged {}
}
