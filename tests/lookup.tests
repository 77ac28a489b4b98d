import random

import drivermatch { BadRules, Matcher, Rule, pack }

import ./draw { Blur, any_pattern, any_text }
import ./formats { Packer }
import ./helpers { found, rules_of, shown }
import ./model { plain_lookup }

test "more literal characters come first" {
  rules = [("pci:*", "generic"), ("pci:v8086d*", "intel"), ("pci:v8086d10??", "e1000")]
  expect found(rules, "pci:v8086d10D3") == "e1000 12 0, intel 10 0, generic 4 0"
  expect found(rules, "pci:v8086d10D") == "intel 10 0, generic 4 0"
  expect found(rules, "usb:v8086d10D3") == ""
}

test "ties are reported at every rank, in order of name" {
  rules = [("ab?", "z"), ("*bc", "y"), ("abc", "x"), ("a*", "w"), ("??c", "v"), ("*", "u")]
  expect found(rules, "abc") == "x 3 0, y 2 0 tied, z 2 0 tied, v 1 0 tied, w 1 0 tied, u 0 0"
}

test "a wildcard breaks no tie, and case matters" {
  rules = [("abc", "x"), ("abc*", "y"), ("ab?", "z"), ("ab*", "w")]
  expect found(rules, "abc") == "x 3 0 tied, y 3 0 tied, w 2 0 tied, z 2 0 tied"
  expect found(rules, "ABC") == ""
}

test "a driver comes once, at its best, and doesn't tie with itself" {
  expect found([("a*", "x"), ("*bc", "x"), ("ab*", "x"), ("ab*", "x")], "abc") == "x 2 0"
}

test "paths that share a tail keep their own counts" {
  rules = [("a*-*!", "x"), ("?bcd*-*!", "x")]
  expect found(rules, "abcd-!") == "x 5 0" and found(rules, "ab-d-!") == "x 3 0"
}

test "a blocked driver is left out, and neither ties with another nor hides it" {
  rules = [("ab*", "x"), ("ab*", "y"), ("a*", "z"), ("*", "x")]
  expect found(rules, "ab") == "x 2 0 tied, y 2 0 tied, z 1 0"
  expect found(rules, "ab", blocked: ["x"]) == "y 2 0, z 1 0"
  expect found(rules, "ab", blocked: ["y", "x", "y"]) == "z 1 0"
}

test "names are ordered and blocked by their bytes, and a block is for one matcher" {
  image = pack(["é", "a", "Z", "d10", "d9"].map(driver => Rule { pattern: "a*", driver }))
  var matcher = Matcher.open(image), other = Matcher.open(image)
  four = "a 1 0 tied, d10 1 0 tied, d9 1 0 tied, é 1 0 tied"
  expect shown(matcher.lookup("a")) == "Z 1 0 tied, {four}"
  expect not matcher.block("z") and matcher.block("Z") and matcher.block("Z")
  expect shown(matcher.lookup("a")) == four
  expect shown(other.lookup("a")) == "Z 1 0 tied, {four}"
}

test "each of many drivers can be blocked by its name, and no other name is known" {
  names = List.filled_by(each(1, 255, 256), n => "{"x".repeat(n % 20)}{n}")
  image = each(Packer.all).pack(names.map(driver => Rule { pattern: driver, driver }))
  var matcher = Matcher.open(image)
  for name in names {
    expect not matcher.block("{name}-") and matcher.lookup(name).size == 1
    expect matcher.block(name) and matcher.lookup(name).is_empty()
  }
}

test "a character counts once, however many bytes it has" {
  expect found([("é?*", "x"), ("?€?", "y"), ("??", "z")], "é€😀") == "x 1 0 tied, y 1 0 tied"
}

test "a combining accent is a character of its own" {
  rules = [("?", "one"), ("??", "two"), ("e[!a]", "set")]
  expect found(rules, "e\u{301}") == "set 1 1, two 0 0"
  expect found(rules, "\u{e9}") == "one 0 0"
}

test "nothing is special about being empty" {
  expect found([], "a") == "" and found([("", "x")], "a") == ""
  expect found([("", ""), ("*", "y"), ("?", "z")], "") == " 0 0 tied, y 0 0 tied"
}

test "a bad escape is refused, with its place" {
  expect pack(rules_of([(`a\*`, "x"), (`ab\c`, "y")])) fails :bad_escape(1, 2)
}

test "the message names the first bad rule, and counts its bytes" {
  rules = rules_of([("a", "x"), (`é\d`, "y"), ("[", "z")])
  expect pack(rules) fails :bad_escape(1, 2)
  expect "{BadRules.bad_escape(1, 2)}"
    == "the backslash at byte 2 of rule 1 has to be followed by *, ?, [, ] or a backslash"
}

// é and è have the same first byte, so the tree also branches inside a character.
table Piece | text: Str {
  a         | "a"
  b         | "b"
  acute     | "é"
  grave     | "è"
  one       | "?"
  many      | "*"
  star      | `\*`
}

table Letter | text: Str {
  a          | "a"
  b          | "b"
  acute      | "é"
  grave      | "è"
  star       | "*"
}

type Driver = x | y | z
type Pattern = List<Piece> where it.size <= 6
type Identity = List<Letter> where it.size <= 10
type Action = look_up(Identity) | block(Driver)

test "it agrees with a plain scan" (drawn: List<(Pattern, Driver)>, actions: List<Action>) {
  rules = drawn.map(((pieces, driver)) => {
    Rule { pattern: pieces.map(piece => piece.text).join(""), driver: driver.name }
  })

  image = each(Packer.all).pack(rules)
  var matcher = Matcher.open(image), blocked = List<Str>()
  for action in actions {
    match action {
      :look_up(letters) => {
        identity = letters.map(letter => letter.text).join("")
        expect matcher.lookup(identity) == plain_lookup(rules, identity, blocked)
      }
      :block(driver) => {
        expect matcher.block(driver.name) == rules.any(rule => rule.driver == driver.name)
        blocked.push(driver.name)
      }
    }
  }
}

// Rules that are drawn apart from the identities seldom match them, or share a tail.
test "it agrees with a plain scan where many rules match" (seed: Int) {
  var rng = random.new(seed)
  blur = Blur { blank: 0.125, stretch: 0.125, wrong: 0.0625, max_stretch: 4 }
  texts = List.filled_by(3, _ => any_text(edit rng, "a a b é €", rng.between(2, 7)))
  heads = List.filled_by(9, n => any_pattern(edit rng, texts[n % 3], blur))
  tails = List.filled_by(3, n => {
    "{if rng.chance(0.5) { "*" } else { "" }}{any_pattern(edit rng, texts[n], blur)}"
  })

  rules = List.filled_by(30, _ => {
    Rule { pattern: heads[rng.below(9)] + tails[rng.below(3)], driver: "d{rng.below(5)}" }
  })

  image = each(Packer.all).pack(rules)
  var matcher = Matcher.open(image)
  for _ in 0..12 {
    identity = List.filled_by(rng.between(2, 3), _ => texts[rng.below(3)][..]).join("")
    expect matcher.lookup(identity) == plain_lookup(rules, identity)
  }
}
