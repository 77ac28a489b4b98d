import random

import ../header { max_steps_per_byte }
import ../packing { Rule }
import /tests/ddm1/packing as ddm1_packing { pack }
import /tests/draw { any_text }

fn rules_for(patterns: [Text]) -> List<Rule> {
  patterns.map(pattern => Rule { pattern, driver: "x" })
}

fn max_steps_for(patterns: [Text]) -> u32 {
  bytes = pack(rules_for(patterns))
  Image.open(bytes).header.max_steps
}

// Returns the places that a walk visits. It fails if the image's header allows too few steps.
fn visits(bytes: [u8], identity: Str) -> List<(Size, u32)> {
  opened = Image.open(bytes)
  var walk = Walk.new(opened)
  var ranking = Ranking.new(opened.header.driver_count, opened.header.max_matches)
  var places = List<(Size, u32)>()
  walk.run(opened, identity, edit ranking, step => places.push((step.position, step.node)))
  expect Set.of(places).size == places.size
  expect walk.sleepers.all(sleeper => sleeper is none)
  places
}

// With so few letters, many branches are live at once, and a few rules leave the queue little
// slack.
test "no place is visited twice, and the queue never overflows" (seed: Int) {
  var rng = random.new(seed)
  for (pieces, letters) in [("a ? ? *", "a"), ("a a b ? *", "a a b"), ("a 😀 😁 ? *", "a 😀 😁")] {
    for rule_count in [1, 2, 3, 20] {
      bytes = pack(
        rules_for(List.filled_by(rule_count, _ => any_text(edit rng, pieces, rng.between(0, 9))))
      )
      for _ in 0..4 {
        expect not visits(bytes, any_text(edit rng, letters, rng.between(0, 24))).is_empty()
      }
    }
  }
}

test "rules that exclude each other need no more room than one of them" {
  patterns = List.filled_by(500, n => "v{n.zero_pad(3)}*s{n.zero_pad(3)}*")
  expect max_steps_for(patterns) == max_steps_for(patterns[..1])
}

test "a tree that shares most of its paths needs room only for what's stored" {
  patterns = List.filled_by(1024, n => "*a{n.to_radix(2, 10).replace("0", "a").replace("1", "?")}")
  bytes = pack(rules_for(patterns))
  expect max_steps_for(patterns) == max_steps_per_byte * bytes.size and bytes.size < 128
  expect visits(bytes, "a".repeat(100)).size <= 12 * 101
}

test "a pattern that makes backtracking explode takes a few visits for each stretch" {
  bytes = pack(rules_for(["{"*a".repeat(30)}*b"]))
  expect visits(bytes, "a".repeat(1000)).size <= 2 * 32
}

test "a sleeping node is woken once, however many paths reach it" {
  bytes = pack(rules_for(["*a*b", "*c"]))
  places = visits(bytes, "{"a".repeat(100)}---b")

  // One wakes at the b, and both wake at the end.
  expect places.map(place => place.0).filter(position => position > 100) == [103, 104, 104]
}

test "a lookup among many rules visits only the nodes on its way" {
  bytes = pack(List.filled_by(1000, n => Rule { pattern: "v{n.zero_pad(3)}*", driver: "d{n}" }))
  expect visits(bytes, "v123d456").size == 5
}
