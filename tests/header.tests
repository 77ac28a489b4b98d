// What a caller sees of an image's size and header.

import drivermatch { Matcher, pack }

import ./helpers { rules_of }

fn sample() -> List<u8> {
  pack(rules_of([("pci:v8086d15??*", "lark"), ("pci:v8086*", "heron"), ("pci:*", "plain")]))
}

fn refusal(image: [u8]) -> Text {
  _ = Matcher.open(image) catch e { return "{e}" }
  "opened"
}

test "no rules at all make an image that opens, and has no driver" {
  image = pack([])
  var matcher = Matcher.open(image)
  expect image.size == 119
  expect not matcher.block("") and matcher.lookup_device(["", "a"]).is_empty()
}

test "an image that has lost or gained a byte is refused, with its right size" {
  image = sample()
  expect image.size == 209 and image.starts_with("DDM3")
  expect refusal(image[..208]) == "the driver image should have 209 bytes"
  expect refusal(image + [0]) == "the driver image should have 209 bytes"
}

test "part of a header, or a later format, isn't a driver image" {
  image = sample()
  expect refusal(each(copy image[..39], concat(["DDM5", image[4..]])))
    == "this isn't a driver image, or is one in another format"
}

test "an impossible number of drivers is a damaged header" {
  var image = sample()
  image[12..16].fill(255)
  expect refusal(image) == "the driver image's header is damaged"
}
