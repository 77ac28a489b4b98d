import ../image_helpers { padded_image }
import /tests/ddm1/draft { Draft }

fn leaf() -> Draft {
  Draft { kind: :fixed, label: [], keys: [], children: [], drivers: [0] }
}

// Returns an image that has nothing but this node, at this offset.
fn image_with(draft: Draft, offset: u32, slot: u32 = 0) -> List<u8> {
  padded_image(List.filled(offset, u8(0)) + draft.encode(offset, slot), padding_size)
}

fn drivers_of(node: Node) -> List<u32> {
  var drivers = List<u32>()
  node.each_driver(driver => drivers.push(driver))
  drivers
}

test "the layout, worked by hand" {
  draft = Draft {
    kind: :searching,
    label: ['s'],
    keys: ['c', 'd'],
    children: [30, 35],
    drivers: [7],
  }

  expect draft.encode(40, 2) == [0b1_01_00, 1, 2, 's', 'c', 'd', 10, 5, 2, 1, 7]
  expect Draft { ..leaf(), drivers: [0x102] }.encode(0, 0) == [0b1_00_01, 0, 0, 1, 0, 2, 1]
}

test "a node reads back as it was written, on both sides of each width" {
  kind = each(Kind.all)
  number: u32 = each(0xff, 0x100, 0xffff, 0x1_0000, 0xff_ffff, 0x100_0000, 0xffff_ffff)
  draft = Draft {
    kind,
    label: ['a', 'b'],
    keys: ['x', 'y'],
    children: [0, 8],
    drivers: [1, number],
  }

  image = image_with(draft, 9, slot: 5)

  node = Node.at(image, 9)
  expect node.kind == kind and node.label == draft.label and node.keys == draft.keys
  expect node.child(0) == 0 and node.child(1) == 8
  expect drivers_of(node) == [1, number]
  if kind is :searching { expect node.slot() == 5 }
}

test "a node at which no pattern ends has no drivers" {
  image = image_with(Draft { ..leaf(), keys: ['x'], children: [0], drivers: [] }, 1)
  expect drivers_of(Node.at(image, 1)).is_empty()
}

fn drivers_at_start(image: [u8]) -> List<u32> { drivers_of(Node.at(image, 0)) }

test "a node that's cut short is refused" {
  image = image_with(Draft { ..leaf(), label: ['a', 'b'] }, 0)
  expect drivers_at_start(image[..each(0..image.size)]) fails Damaged {}
}

test "a link to the node itself, or to before the image, is refused" {
  var image = image_with(Draft { ..leaf(), keys: ['x'], children: [0] }, 1)
  image[5] = each(u8(0), 2)
  expect Node.at(image, 1).child(0) fails Damaged {}
}
