import drivermatch { Damaged, Match, Matcher, Rule }

import ./formats { Packer }

const identities: List<Text> = ["pci:v80d10sv1sd2", "pci:v80dé!sv", "acpi:A:B:", "usb", ""]

// This has every kind of node, a shared tail, a blank in a label and a blank as a key.
fn sample(packer: Packer) -> List<u8> {
  packer.pack([
    Rule { pattern: "pci:v80d10sv*sd*", driver: "net" },
    Rule { pattern: "pci:v80d2?sv*sd*", driver: "net" },
    Rule { pattern: "pci:v80d??*", driver: "écran" },
    Rule { pattern: "acpi*:A:*", driver: "lid" },
    Rule { pattern: "acpi*:B:", driver: "fan" },
    Rule { pattern: "pci:v80d??*", driver: "net" },
    Rule { pattern: "pci:*v80d*s?1*2", driver: "fan" },
    Rule { pattern: "*b", driver: "hub" },
    Rule { pattern: "*:", driver: "hub" },
  ])
}

// This has sets at a branch, in a leaf, in a tail and in both kinds of search.
fn sample_with_sets() -> List<u8> {
  patterns = ["pci:v80d[0-1]*", "pci:v80d[à-ü][!a]*[s]v", "[t-v]s[b]", "*[:]*[A]*", `*[:]*[B\]]:`]
  drivermatch.pack(patterns.map(pattern => Rule { pattern, driver: "d{pattern.size}" }))
}

// Returns the matches, or none if the lookup met damage.
fn try_lookup(edit matcher: Matcher, identity: Str) -> List<Text>? {
  matches = matcher.lookup(identity) catch _ { return none }
  matches.map(each => "{each.driver}:{each.literals}:{each.sets}")
}

test "whichever bit is flipped, a lookup ends, and leaves nothing behind for the next" {
  var image = each(sample(:ddm1), sample(:current), sample_with_sets()), refused_count = 0
  for bit in 0..8 * image.size {
    image[bit / 8] ^= u8(1) << (bit % 8)
    refused_count += refusals(image)
    image[bit / 8] ^= u8(1) << (bit % 8)
  }

  expect refused_count > 0 and refusals(image) == 0
}

// Returns how many of the lookups fail in an image that opens.
fn refusals(image: [u8]) -> Int {
  var reused = Matcher.open(image) catch _ { return 0 }
  var count = 0
  for identity in identities {
    var fresh = Matcher.open(image)
    expected = try_lookup(edit fresh, identity)
    expect try_lookup(edit reused, identity) == expected
    count += Int(expected is none)
  }

  count
}

// This spoils a node's flags in DDM1, or the size of its label in today's formats.
fn spoiled_sample(packer: Packer) -> List<u8> {
  var image = sample(packer)
  at = image.find_bytes("0sv") else panic("the sample has this label")
  image[at - if packer is :ddm1 { 3 } else { 1 }] = 0xff
  image
}

test "damage that a lookup doesn't reach is never read" {
  image = spoiled_sample(each(Packer.all))
  var matcher = Matcher.open(image)
  expect matcher.lookup("pci:v80d10sv1sd2") fails Damaged {}
  expect matcher.lookup("acpi:A:x") == [Match { driver: "lid", literals: 7, is_tied: false }]
}

// Returns the drivers, or none if the lookup met damage.
fn try_device(edit matcher: Matcher, device: [Str]) -> Set<Text>? {
  matches = matcher.lookup_device(device) catch _ { return none }
  Set.of(matches.map(each => "{each.driver}"))
}

test "whichever bit is flipped, a list finds what its identities do, and leaves nothing behind" {
  var image = each(sample(:ddm1), sample(:current), sample_with_sets())
  for bit in 0..8 * image.size {
    image[bit / 8] ^= u8(1) << (bit % 8)
    compare_list(image)
    image[bit / 8] ^= u8(1) << (bit % 8)
  }
}

fn compare_list(image: [u8]) {
  var reused = Matcher.open(image) catch _ { return }
  together = try_device(edit reused, identities)
  var apart = Set<Text>(), has_failed = false
  for identity in identities {
    var fresh = Matcher.open(image)
    expect try_lookup(edit reused, identity) == try_lookup(edit fresh, identity)
    if try_device(edit fresh, [identity]) is some(drivers) {
      apart.add_all(drivers)
    } else {
      has_failed = true
    }
  }

  // An identity that finds too many drivers alone may not add too many to those of the others.
  if not has_failed { expect together == apart }
}

test "damage that one identity meets fails the whole list" {
  image = spoiled_sample(each(Packer.all))
  var matcher = Matcher.open(image)
  expect matcher.lookup_device(["acpi:A:x", "pci:v80d10sv1sd2", "usb"]) fails Damaged {}
  expect matcher.lookup_device(["usb"]) == [Match { driver: "hub", literals: 1, is_tied: false }]
}

test "an identity that finds more drivers than the header allows is refused" {
  var image = sample(:current)
  image.store_le32(32, 1)
  var matcher = Matcher.open(image)
  expect matcher.lookup("pci:v80d10sv") fails Damaged {}
  expect matcher.lookup_device(["pci:v80d10sv"]) fails Damaged {}
}

test "blocking a driver reports a damaged table of names" {
  var image = sample(each(Packer.all))
  at = image.find_bytes("lid") else panic("the sample has this driver")
  image[at] = 0xff

  var matcher = Matcher.open(image)
  expect matcher.block("lid") fails Damaged {}
}
