test "the layout, worked by hand" {
  var image = List<u8>()
  put_root(edit image, 9, [('a', 7), ('c', 8)])
  expect image == [9, 0, 0, 0, 'a', 2, 7, 0, 0, 0, 0, 0, 0, 0, 8, 0, 0, 0]
}

test "each byte leads to its own child, or to none" {
  children: List<(u8, u32)> = [(0, 5), ('b', 6), (0xf4, 7)]
  some_children = children[each(0..=3)..]
  var image = List<u8>()
  put_root(edit image, none, some_children)
  for byte in 0..256 {
    literal = some_children.first_where(child => child.0 == byte)?.1
    expect starts_for(image, 0, u8(byte)) == Starts { wild: none, literal }
  }
}
