// Runs the built package on inputs of full size, and on the worst shapes that we know of.

import random

import drivermatch { Matcher, Rule }

import ../bench/catalog
import ../bench/laptop { Laptop }
import ../bench/scan
import ../tests/draw { any_text }
import ../tests/ddm1/packing as ddm1_packing

fn main() {
  invented = catalog.invent(50_000)
  compare("a laptop's rules", invented.rules, invented.identities[..2000])

  var laptop = Laptop.new(50_000)
  devices = List.filled_by(100_000, _ => laptop.any_identity())
  compare("a laptop's startup", laptop.rules, devices[..2000])
  compare_formats(laptop.rules, devices)

  // One node has a key for every rule, and one leaf has thousands of drivers.
  wide = List.filled_by(200_000, n => Rule { pattern: "{(n * 7919).hex(8)}*", driver: "d{n % 9}" })
  same = List.filled_by(70_000, n => Rule { pattern: "0000*", driver: "d{n}" })
  compare("a wide node", wide + same, List.filled_by(20, n => (n * n * 7919).hex(8)))

  // Nearly every branch is live at once, and thousands of drivers match.
  var rng = random.new(1)
  crowded = List.filled_by(50_000, n => {
    pattern = List.filled_by(8, _ => "*{"abcdef?"[rng.below(7)..][..1]}").join("")
    Rule { pattern: "{pattern}*", driver: "driver_{n % 5000}" }
  })

  compare("only stretches", crowded, List.filled_by(5, _ => any_text(edit rng, "a b c d e f", 60)))

  // One driver makes the tails the same, so that many paths meet.
  shared = crowded.map(rule => Rule { ..rule, driver: "one" })
  compare(
    "shared stretches",
    shared,
    List.filled_by(20, n => any_text(edit rng, "a b c d e f", 4 + n)),
  )

  deep = Rule { pattern: "*a".repeat(200_000), driver: "deep" }
  compare("a deep pattern", [deep], ["a".repeat(199_999), "ba".repeat(200_000)])

  // The second stretch is reached at every position, and never finds what it's looking for.
  waiting = [Rule { pattern: "*a*b", driver: "b" }, Rule { pattern: "*c", driver: "c" }]
  compare("a long identity", waiting, ["{"a".repeat(10_000_000)}c"])

  // Characters of several sizes keep many blanks live at once, and each node's visits in order.
  mixed = List.filled_by(20_000, n => Rule {
    pattern: any_text(edit rng, "a é è 😀 ? *", rng.below(9)),
    driver: "d{n % 900}",
  })

  compare_formats(mixed, List.filled_by(300, _ => any_text(edit rng, "a é è 😀", rng.below(20))))

  // Each rule makes the tree a level deeper, for the writer and for the audit.
  nested = List.filled_by(5000, n => Rule { pattern: "{"x".repeat(n)}-", driver: "d{n % 9}" })
  compare("a deep tree", nested, ["{"x".repeat(4999)}-", "x".repeat(4999)])

  refuse_circle(wide + ["?", "?a", "??a", "??b"].map(pattern => Rule { pattern, driver: "blank" }))
  rank_alternating(199_650)
}

// Every driver matches, and every other one matches better, so they're found far out of order. This
// takes hundredths of a second, or many seconds if the time to sort them grows with their square.
fn rank_alternating(count: Size) {
  names = List.filled_by(count, n => "d{n.zero_pad(6)}")
  better = List.filled_by(count / 2, n => names[2 * n])
  worse = List.filled_by(count / 2, n => names[2 * n + 1])
  image = drivermatch.pack(
    names.map(driver => Rule { pattern: "usb:v1*", driver })
      + better.map(driver => Rule { pattern: "usb:*:p0001", driver })
  )

  var matcher = Matcher.open(image)
  start = Clock.monotonic()
  matches = matcher.lookup("usb:v1:p0001")
  spent = Clock.monotonic() - start
  if matches.map(each => "{each.driver}") != better + worse { panic("the ranking is wrong") }
  if spent > 1s { panic("ranking {count} drivers took {spent}") }
}

// Points a side back at its own node, in a large image. If the lookups went round it for a time
// that depends on the image's size, they would take hours.
fn refuse_circle(rules: [Rule]) {
  var image = drivermatch.pack(rules)
  wild = image.load_le32(image.load_le32(8))
  (link_size, side_count, label_size) = (image[wild + 10] + 1, image[wild + 11], image[wild + 12])
  if (link_size, side_count, label_size) != (3, 2, 1) { panic("the node isn't as expected") }

  // Without its label, the node's sides start a byte sooner, and don't move the position on.
  image[wild + 12] = 0
  image[wild + 13..wild + 16].copy_from((wild << 2 | 1).le_bytes()[..3])

  var matcher = Matcher.open(image), refused_count = 0
  identity = "x".repeat(200)
  start = Clock.monotonic()
  for _ in 0..10_000 {
    _ = matcher.lookup(identity) catch _ { refused_count += 1 }
    if Clock.monotonic() - start > 10s { panic("a circle stalls the lookups") }
  }

  if refused_count != 10_000 { panic("a circle wasn't reported") }
}

fn compare(title: Str, rules: [Rule], identities: [Text]) {
  image = drivermatch.pack(rules)
  var matcher = Matcher.open(image), spent = 0s
  for identity in identities {
    start = Clock.monotonic()
    matches = matcher.lookup(identity)
    spent += Clock.monotonic() - start

    expected = scan.drivers(rules, identity)
      .map((driver, literals) => (driver, literals))
      .sorted_by(((driver, literals)) => (-literals, driver))
    if matches.map(each => (each.driver, Int(each.literals))) != expected {
      panic("{title}: the scan disagrees about {identity.first_bytes(100)}")
    }
  }

  Console.print("{title}: {image.size} bytes, and {spent / identities.size} for a lookup")
}

fn compare_formats(rules: [Rule], identities: [Text]) {
  (ddm1_image, image) = (ddm1_packing.pack(rules), drivermatch.pack(rules))
  var plain = Matcher.open(ddm1_image), matcher = Matcher.open(image)
  for identity in identities {
    if matcher.lookup(identity) != plain.lookup(identity) {
      panic("the formats disagree about {identity}")
    }
  }
}
