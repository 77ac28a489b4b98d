import ./arranger { Arranger }
import ./draft { Draft }
import ./haystack { in_place }
import ./image_helpers { padded_image }

fn written(draft: Draft) -> List<u8> {
  var arranger = Arranger.new(), image = List<u8>()
  draft.write(edit arranger, edit image)
  padded_image(image)
}

test "the layout, worked by hand" {
  children = [Link.to_leaf(3, 1, driver_bits: 2)]
  sides = [Link.to_node(64, is_searching: true)]
  image = written(Draft { label: "x", key_size: 2, keys: [0x6261], children, sides })
  expect image == padded_image([1, 0, 0, 0, 0, 1, 1, 1, 1, 'x', 3, 1, 1, 'a', 'b', 26, 0])
}

test "a link reads back, at the ends of its ranges" {
  offset: u32 = each(0, 0xffff_ffff)
  driver_bits = each(0, 13, 30)
  driver = (u32(1) << driver_bits) - 1
  leaf = Link.to_leaf(offset, driver, driver_bits)
  expect leaf.is_leaf() and not leaf.is_searching()
  expect leaf.leaf(driver_bits) == offset and leaf.driver(driver_bits) == driver

  is_searching = each(false, true)
  node = Link.to_node(offset, is_searching)
  expect not node.is_leaf() and node.is_searching() == is_searching and node.node() == offset
}

test "each key leads to its child, and no other text to any" {
  key_size = each(3, 8)
  count = each(0, 1, 300)
  shift = each(0, 50)
  texts = List.filled_by(400, n => n.zero_pad(key_size))
  keys = texts[..count].map(text => text.bytes.load_le64_padded())
  children = List.filled_by(count, n => Link { bits: u64(n) << shift })
  sides = [Link { bits: 5 }, Link { bits: 700 }]
  image = written(Draft { label: "", key_size, keys, children, sides })

  node = Node.at(image, 0)
  expect node.side_count == 2 and node.side(image, 1) == sides[1]
  for n, text in texts {
    expect node.child(image, in_place("-{text}-"), 1) == copy children.get(n)
    expect node.child(image, in_place(text[..key_size - 1]), 0) is none
  }
}
