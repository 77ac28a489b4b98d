import random

import drivermatch { Matcher, Rule, pack }

import ./draw { any_text }
import ./model { plain_lookup }

fn letters(seed: Int, size: Size) -> Text {
  var rng = random.new(seed)
  List.filled_by(size, _ => u8('A' + rng.below(26))).into_text_lossy()
}

test "text is stored once, however many literal characters come before it" {
  text = letters(1, 200)
  rules = List.filled_by(100, n => Rule { pattern: "{"x".repeat(n + 1)}-{text}", driver: "d" })
  image = pack(rules)

  // The longest pattern's last branch is on its last x, so its text has the dash too.
  expect image.find_all_bytes(text).size == 2 and image.find_all_bytes("-{text}").size == 1

  // Besides those, each pattern has a node and a leaf.
  expect image.size < 2 * text.size + 40 * rules.size

  var matcher = Matcher.open(image)
  for rule in rules {
    expect matcher.lookup(rule.pattern) == plain_lookup(rules, rule.pattern)
  }
}

test "text is stored once if the last branch is at the root" {
  text = letters(1, 200)
  rules = List.filled_by(10, n => Rule { pattern: "{n}{text}", driver: "d{n}" })
  expect pack(rules).find_all_bytes(text).size == 1
}

// Each pattern has a twin, so that its last branch is just before the blank.
test "text is stored once, whatever leads to it and whichever drivers have it" (seed: Int) {
  var rng = random.new(seed), rules = List<Rule>()
  (label, tail) = (letters(1, 12), letters(2, 12))
  for _ in 0..rng.between(1, 20) {
    head = any_text(edit rng, "a b é ? *", rng.below(8))
    for twin in ["0", "1"] {
      for _ in 0..rng.between(1, 3) {
        rules.push(Rule { pattern: "{head}{twin}?{label}*{tail}", driver: "d{rng.below(5)}" })
      }
    }
  }

  image = pack(rules)
  expect image.find_all_bytes(label).size == 1 and image.find_all_bytes(tail).size == 1

  var matcher = Matcher.open(image)
  for rule in rules.first_items(5) {
    identity = rule.pattern.replace("?", "a").replace("*", "b")
    expect matcher.lookup(identity) == plain_lookup(rules, identity)
  }
}

test "text is stored once if the last branch is on a set, and so are the sets in it" {
  (head, label, set, tail) = (each("", "d", "d*"), letters(1, 12), letters(2, 12), letters(3, 12))
  image = pack(List.filled_by(300, n => {
    Rule { pattern: "{head}[{n}]{label}[{set}]*[{tail}]*", driver: "d{n}" }
  }))

  for text in [label, set, tail] { expect image.find_all_bytes(text).size == 1 }
}
