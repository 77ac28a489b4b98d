import random

import drivermatch { BadRules, Matcher, Rule, pack, parse_aliases }

import ./draw { any_text }
import ./helpers { found }
import ./model { plain_fault, plain_is_good_set, plain_lookup }

test "a driver for some revisions beats one for all of them" {
  rules = [("usb:v054Cp0010d[0-2]*", "quirk"), ("usb:v054Cp0010d*", "camera"), ("usb:*", "plain")]
  expect found(rules, "usb:v054Cp0010d2107") == "quirk 15 1, camera 15 0, plain 4 0"
  expect found(rules, "usb:v054Cp0010d3000") == "camera 15 0, plain 4 0"
}

test "literal characters rank first and then sets, and a tie takes both" {
  rules = [
    ("a[0-9][0-9]", "x"),
    ("a??", "x"),
    ("a[1][!a-z]", "w"),
    ("a1?", "z"),
    ("[a][1][2]", "v"),
  ]
  expect found(rules, "a12") == "z 2 0, w 1 2 tied, x 1 2 tied, v 0 3"
  expect found(rules, "a12", blocked: ["w"]) == "z 2 0, x 1 2, v 0 3"
}

test "both of a driver's counts come from one pattern" {
  expect found([("ab?", "d"), ("[a][b][c]", "d")], "abc") == "d 2 0"
}

fn match_one(pattern: Str, identity: Str) -> Text { found([(pattern, "d")], identity) }

test match_one {
  "*[à-ü][^0-9]", "café€" => "d 0 2"
  "*[à-ü][^0-9]", "éé"    => "d 0 2"
  "*[à-ü][^0-9]", "café1" => ""
  "*[à-ü][^0-9]", "café"  => ""
  `\[a]`, "[a]"           => "d 3 0"
  `\[a]`, "a"             => ""
  "[!a]", ""              => ""
  "*[!é]*", "éé"          => ""
}

test "a wildcard in a set is itself, and so is a dash at its end" {
  expect match_one(`[*a-c\]-]`, each("*", "b", "]", "-")) == "d 0 1"
  expect match_one(`[*a-c\]-]`, each("d", "B", `\`)) == ""
}

fn refusal(pattern: Str) -> BadRules? {
  _ = pack([Rule { pattern: "[a]", driver: "d" }, Rule { pattern, driver: "d" }]) catch e {
    return e
  }

  none
}

test refusal {
  "ab[0-2"  => :bad_set(1, 2)
  "ab[]"    => :bad_set(1, 2)
  "ab[!]"   => :bad_set(1, 2)
  "ab[^]"   => :bad_set(1, 2)
  "é[9-0]"  => :bad_set(1, 2)
  `[a\-z]`  => :bad_escape(1, 2)
  "["       => :bad_set(1, 0)
  "[]a]"    => :bad_set(1, 0)
  `[a\]`    => :bad_set(1, 0)
  "[a][b"   => :bad_set(1, 3)
  `[9-0\x]` => :bad_set(1, 0)
  `[\x9-0]` => :bad_escape(1, 1)
  `[z-\a]`  => :bad_escape(1, 3)
  `[a\`     => :bad_escape(1, 2)
  `[]\x`    => :bad_set(1, 0)
  `\x[]`    => :bad_escape(1, 0)
  `[\\]]`   => none
}

test "a shell's named class is a bad set, unless a bad escape comes first" {
  expect refusal(each("d[[:digit:]]*", "d[![:alpha:]]", "d[A-[:]", `d[[:\a]`)) == :bad_set(1, 1)
  expect refusal(`d[\a[:]`) == :bad_escape(1, 2)
  expect "{BadRules.bad_set(1, 1)}".contains("[:")
}

test "a bracket and a colon are ordinary in any other arrangement" {
  rules = [(`d[\[:]`, "x"), ("e[:[]", "y"), (`f\[[:a]`, "z")]
  expect found(rules, each("d[", "d:")) == "x 1 1"
  expect found(rules, "e[") == "y 1 1"
  expect found(rules, "f[:") == "z 2 1"
}

test "a pattern is refused for just its first fault, in a rule and in a list" (seed: Int) {
  var rng = random.new(seed)
  for _ in 0..20 {
    pattern = any_text(edit rng, `[ [ [ ] ] : : \ - ! ^ A a *`, rng.between(1, 9))
    fault = plain_fault(pattern, 1)
    expect (pattern, refusal(pattern)) == (pattern, fault)

    line = "alias {pattern} d"
    match fault {
      some(:bad_escape(_, at)) => expect parse_aliases(line) fails :bad_escape(1, at)
      some(:bad_set(_, at)) => expect parse_aliases(line) fails :bad_set(1, at)
      else => expect parse_aliases(line) == [Rule { pattern, driver: "d" }]
    }
  }
}

const letters: List<Char> = "\0!*-:[\\]^abèé€😀".char_list()

fn any_letter(edit rng: random.Rng) -> Char { letters[rng.below(letters.size)] }

fn escaped(letter: Char) -> Text {
  if letter is '*' | '[' | ']' | '\\' { "\\{letter}" } else { "{letter}" }
}

fn any_set(edit rng: random.Rng) -> Text {
  loop {
    members = List.filled_by(rng.between(1, 6), _ => {
      escaped(if rng.chance(0.3) { '-' } else { any_letter(edit rng) })
    })

    set = "[{["", "!"][rng.below(2)]}{members.join("")}]"
    if plain_is_good_set(set) { return set }
    expect refusal(set) == :bad_set(1, 0)
  }
}

// With few sets, patterns share long heads and tails. With many, one node has more than its sides.
test "sets agree with a plain scan" (seed: Int) {
  var rng = random.new(seed)
  (set_count, rule_count) = [(1, 3), (3, 30), (40, 100)][rng.below(3)]
  sets = List.filled_by(set_count, _ => any_set(edit rng))
  rules = List.filled_by(rule_count, _ => {
    pieces = List.filled_by(rng.below(7), _ => {
      ["a", "é", "?", "*", "*"].get(rng.below(8)) else sets[rng.below(set_count)][..]
    })

    Rule { pattern: pieces.join(""), driver: "d{rng.below(rule_count)}" }
  })

  image = pack(rules)
  expect pack(rules.reversed() + rules) == image
  var matcher = Matcher.open(image)
  _ = matcher.block("d0")
  for _ in 0..10 {
    var identity = ""
    for _ in 0..rng.below(7) {
      identity.push_char(['a', 'é', any_letter(edit rng)][rng.below(3)])
    }

    expect matcher.lookup(identity) == plain_lookup(rules, identity, ["d0"])
  }
}
