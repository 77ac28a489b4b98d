// Opens the images in saved/, which earlier releases wrote. Each name ends in its format's number.

import random

import drivermatch { Match, Matcher, Rule, pack }

import ./helpers { shown }
import ./model { plain_lookup, plain_lookup_device }

// The first release made this of `pci:v80*d1?` for net, and `pci:*` for plain.
const pci_image: [u8] = embed "saved/pci1.ddm"

test "an image that the first release saved still works" {
  var matcher = Matcher.open(pci_image)
  expect shown(matcher.lookup("pci:v80d10")) == "net 9 0, plain 4 0"
  expect matcher.block("net") and shown(matcher.lookup("pci:v80d10")) == "plain 4 0"
}

// The release that wrote DDM2 made this of the rules below.
const shapes_image: [u8] = embed "saved/shapes2.ddm"

// These make every kind of node and leaf that the format has.
fn shapes_rules() -> List<Rule> {
  patterns = [
    "",
    "*",
    "?",
    "a",
    "ab",
    "ab*",
    "ab?",
    "ab?é*",
    "ab??b",
    "abab1*",
    "abab2*",
    "abba1",
    "abba2*b",
    "é1*a*b*",
    "é2*a*b*",
    "é2?*a?b*1",
    "b*a*1",
    "b*a*2",
    "b*a*ab*1*",
    "b*a*ab*2",
    "b*aa?1",
    "b*aa?2",
    "*a1*",
    "*a2*",
    "*b1*é*1",
    "*b1*é*2",
    "*é?*",
    "1*abab*1",
    "1*abab*2*",
    "2{"ab".repeat(150)}*",
  ]

  List.filled_by(patterns.size, n => Rule { pattern: patterns[n], driver: "d{n % 23}" })
    + [Rule { pattern: "ab*", driver: "écran" }, Rule { pattern: "*a1*", driver: "" }]
}

test "a DDM2 image still gives the same answers" (seed: Int) {
  var rng = random.new(seed), matcher = Matcher.open(shapes_image)
  rules = shapes_rules()
  expect shapes_image.starts_with("DDM2") and matcher.block("d1")

  // Each identity is made from a pattern, so that every rule has its turn to match.
  var identities = List<Text>()
  for rule in rules {
    var identity = ""
    for letter in rule.pattern.chars {
      count = if letter == '*' { rng.below(5) } else { 1 }
      for _ in 0..count {
        identity.push_char(
          if letter is '*' | '?' { "aabé12".char_list()[rng.below(6)] } else { letter }
        )
      }
    }

    expect matcher.lookup(identity) == plain_lookup(rules, identity, ["d1"])
    identities.push(identity)
  }

  for device in identities.chunks([3, identities.size][rng.below(2)]) {
    expect matcher.lookup_device(device) == plain_lookup_device(rules, device, ["d1"])
  }
}

// The last release that wrote each format before there were sets made these of `d[0-2]` for old,
// and `*[!a]?[` for odd.
const brackets1_image: [u8] = embed "saved/brackets1.ddm"
const brackets2_image: [u8] = embed "saved/brackets2.ddm"
const brackets3_image: [u8] = embed "saved/brackets3.ddm"

test "brackets are literal in an image that an earlier version saved" {
  var matcher = Matcher.open(each(brackets1_image, brackets2_image, brackets3_image))
  expect matcher.lookup("d[0-2]") == [Match { driver: "old", literals: 6, is_tied: false }]
  expect matcher.lookup("x[!a]é[") == [Match { driver: "odd", literals: 5, is_tied: false }]
  expect matcher.lookup("d1").is_empty() and matcher.lookup("xbé[").is_empty()
}

test "a list of identities works in an image that an earlier version saved" {
  var matcher = Matcher.open(each(brackets1_image, brackets2_image, brackets3_image))
  expect matcher.lookup_device(["d1", "d[0-2]"])
    == [Match { driver: "old", literals: 6, is_tied: false }]
  expect matcher.lookup_device(["d1", "d2"]).is_empty()
}

test "the same rule packed anew has a set, in a format that earlier versions refuse" {
  image = pack([Rule { pattern: "d[0-2]", driver: "old" }])
  var matcher = Matcher.open(image)
  expect matcher.lookup("d1") == [Match { driver: "old", literals: 1, sets: 1, is_tied: false }]
  expect matcher.lookup("d[0-2]").is_empty() and image.starts_with("DDM4")
}

test "rules without sets pack to the bytes that they did before" {
  rules = [Rule { pattern: `d\[0-2]`, driver: "old" }, Rule { pattern: `*\[!a]?\[`, driver: "odd" }]
  expect pack(rules) == brackets3_image
}

// The last release that accepted a named class made this of `d[[:digit:]]*` for x.
const class_image: [u8] = embed "saved/class4.ddm"

test "a named class is still a plain set in an image that an earlier version saved" {
  var matcher = Matcher.open(class_image)
  expect matcher.lookup("dd]") == [Match { driver: "x", literals: 2, sets: 1, is_tied: false }]
  expect matcher.lookup("d1").is_empty()
}

// These are in the formats that `pack` writes today, so a change to its bytes shows here.
const shapes3_image: [u8] = embed "saved/shapes3.ddm"
const shapes4_image: [u8] = embed "saved/shapes4.ddm"

test "every kind of node and leaf packs to the bytes that it did before" {
  set_patterns: List<Text> = [
    "[ab]text", "c[a]x", "c[a]y", "c[b]text", "c[c][d]", "*[a]*[b]1", "*[a]*[c]*[d]*",
  ]
  many_sets = List.filled_by(20, n => "e[{n}]")
  set_rules = (many_sets + set_patterns).map(pattern => Rule { pattern, driver: "d{pattern.size}" })
  expect pack(shapes_rules()) == shapes3_image
  expect pack(shapes_rules() + set_rules) == shapes4_image
}
