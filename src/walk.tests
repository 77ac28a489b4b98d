import random

import ./packing { Rule, pack }
import /tests/draw { any_text }

const ddm2_image: [u8] = embed "../tests/saved/shapes2.ddm"

fn image_for(patterns: [Text]) -> List<u8> {
  pack(List.filled_by(patterns.size, n => Rule { pattern: patterns[n], driver: "d{n}" }))
}

// Returns what a walk visits. It fails if the image's header allows too little room.
fn visits(bytes: [u8], identity: Str) -> List<Visit> {
  opened = Image.open(bytes)
  var walk = Walk.new(opened)
  var ranking = Ranking.new(opened.header.driver_count, opened.header.max_matches)
  var seen = List<Visit>()
  walk.run(identity, edit ranking, visit => seen.push(visit))
  expect Set.of(seen).size == seen.size
  seen
}

// With so few letters, many branches are live at once, and a few rules leave the lists little
// slack.
test "no place is visited twice, and the scratch space never runs out" (seed: Int) {
  var rng = random.new(seed), total = 0
  for (pieces, letters) in [
    ("a ? ? *", "a"),
    ("a a b ? *", "a a b"),
    ("a 😀 😁 ? *", "a 😀 😁"),
    ("a [ab] [!b] [a-😀] ? * *", "a b 😀"),
  ] {
    for rule_count in [1, 2, 3, 20] {
      bytes =
        image_for(List.filled_by(rule_count, _ => any_text(edit rng, pieces, rng.between(0, 9))))
      for _ in 0..4 {
        total += visits(bytes, any_text(edit rng, letters, rng.between(0, 24))).size
      }
    }
  }

  expect total > 0
}

test "a pattern that makes backtracking explode is matched once" {
  bytes = image_for(["{"*a".repeat(30)}*b", "*a*c"])

  // These are the root, the search, its node at each position after the first, and one tail.
  expect visits(bytes, "a".repeat(1000)).size == 1 + 1 + 999 + 1
}

test "a searching node or a tail is tried once, however many paths reach it" {
  bytes = image_for(["*a*b", "*a*c", "*aa*d*", "*aaa*d*", "*e"])
  seen = visits(bytes, "{"a".repeat(100)}---b")
  expect seen.count(visit => visit is :search(_)) == 2
  expect seen.count(visit => visit is :tail(_)) == 1
}

test "a lookup among many rules visits only the nodes on its way" {
  bytes = pack(List.filled_by(1000, n => Rule { pattern: "v{n.zero_pad(3)}*", driver: "d{n}" }))
  expect visits(bytes, "v123d456").size == 1
}

test "no mark outlasts the clock's restart" {
  bytes = image_for(["*a*b*"])
  opened = Image.open(bytes)
  var walk = Walk.new(opened), ranking = Ranking.new(1, 1), tail_count = 0
  for _ in 0..20_000 {
    walk.run("ab", edit ranking, visit => tail_count += Int(visit is :tail(_)))
  }

  expect tail_count == 20_000
}

// Returns how many visits a walk makes, which are all different even if it fails.
fn visit_count(bytes: [u8], identity: Str) -> (Size, Bool) {
  opened = Image.open(bytes) catch _ { return (0, false) }
  if opened.header.format is :ddm1 { return (0, false) }
  var walk = Walk.new(opened), seen = Set<Visit>(), has_succeeded = true
  var ranking = Ranking.new(opened.header.driver_count, opened.header.max_matches)
  walk.run(identity, edit ranking, visit => { expect seen.add(visit) }) catch _ {
    has_succeeded = false
  }

  (seen.size, has_succeeded)
}

test "a side that leads back to its own node is refused at once" {
  var bytes = image_for([""])
  wild = bytes.load_le32(Image.open(bytes).header.root)
  bytes[wild + 13] = u8(Link.to_node(wild, is_searching: false).bits)
  expect visit_count(bytes, "b".repeat(200)) == (1, false)
}

test "whichever bit is flipped, no place is visited twice" {
  patterns: List<Text> = ["*a?b", "*a??1", "*a??2", "*ab*a1", "*ab*a2*b*", "a?a", "a?b", "a??*"]
  identities = ["ababaéa2ab1", "baaab1aé1b2"]
  set_patterns: List<Text> = ["*[ab]a", "*[!b]*[a-😀]", "*[!b]*[ab]b", "[ab][a-😀]*", "[ab][!b]*"]
  var bytes = each(image_for(patterns), image_for(set_patterns), copy ddm2_image)
  var refused_count = 0
  for bit in 0..8 * bytes.size {
    bytes[bit / 8] ^= u8(1) << (bit % 8)
    for identity in identities { refused_count += Int(not visit_count(bytes, identity).1) }
    bytes[bit / 8] ^= u8(1) << (bit % 8)
  }

  expect refused_count > 0 and visit_count(bytes, identities[0]).1
}
