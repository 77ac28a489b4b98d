import random

import drivermatch { Matcher, Rule, pack }

import ./draw { any_text }
import ./formats { Packer }
import ./helpers { rules_of, shown }
import ./model { plain_lookup, plain_lookup_device }

// Shows what a device with these identities matches.
fn device_matches(image: [u8], identities: [Str]) -> Text {
  var matcher = Matcher.open(image)
  shown(matcher.lookup_device(identities))
}

const bus: Str = "i2c:ELAN0678"
const firmware: Str = "acpi:ELAN0678:PNP0C50:"

fn touchpad_rules() -> List<Rule> {
  rules_of([("i2c:ELAN*", "elan"), ("acpi*:ELAN0678:*", "elan"), ("acpi*:PNP0C50:*", "hid")])
}

test "a driver comes once, at its best for any identity, and the next lookup starts afresh" {
  image = each(Packer.all).pack(touchpad_rules())
  var matcher = Matcher.open(image)
  expect shown(matcher.lookup_device(each([bus, firmware], [firmware, bus])))
    == "elan 14 0, hid 13 0"
  expect shown(matcher.lookup(bus)) == "elan 8 0"
}

test "a blocked driver is left out for every identity" {
  image = each(Packer.all).pack(touchpad_rules())
  var matcher = Matcher.open(image)
  expect matcher.block("elan")
  expect shown(matcher.lookup_device([bus, firmware])) == "hid 13 0"
}

test "drivers tie, whichever identities they came from" {
  image = each(Packer.all).pack(rules_of([("a?", "y"), ("?b", "x"), ("??", "z")]))
  expect device_matches(image, ["a1", "2b"]) == "x 1 0 tied, y 1 0 tied, z 0 0"
}

test "another identity can break a tie, and repeating it changes nothing" {
  image = pack(rules_of([("a[0-9]", "x"), ("?b", "x"), ("a?", "w")]))
  expect device_matches(image, ["ab"]) == "w 1 0 tied, x 1 0 tied"

  pair: List<Str> = ["ab", "a1"]
  expect device_matches(image, List.filled_by(2 * each(1, 1000), n => pair[n % 2]))
    == "x 1 1, w 1 0"
}

test "a pattern never matches across two identities" {
  image = each(Packer.all).pack(rules_of([("ab", "d"), ("a*b", "d")]))
  expect device_matches(image, ["a", "b"]) == ""
}

test "an empty list matches nothing, but an empty identity is like any other" {
  image = each(Packer.all).pack(rules_of([("*", "d")]))
  var matcher = Matcher.open(image)
  expect shown(matcher.lookup_device([""])) == "d 0 0"
  expect matcher.lookup_device([]).is_empty()
}

// The image's header says that one identity can find only one driver.
test "a list can find every driver of an image" {
  names = List.filled_by(300, n => n.zero_pad(3))
  image = each(Packer.all).pack(names.map(driver => Rule { pattern: driver, driver }))
  expect device_matches(image, names.reversed()) == names.map(name => "{name} 3 0 tied").join(", ")
}

// With so few letters, the identities share nodes and tails, which each has to match for itself.
test "a list agrees with a plain scan, in any order and with repeats" (seed: Int) {
  var rng = random.new(seed)
  packer = each(Packer.all)
  pieces = if packer is :current { "a b é ? * [ab] [!a]" } else { "a b é ? *" }
  rules = List.filled_by([3, 40][rng.below(2)], _ => {
    Rule { pattern: any_text(edit rng, pieces, rng.below(6)), driver: "d{rng.below(20)}" }
  })

  image = packer.pack(rules)
  var matcher = Matcher.open(image), blocked = List<Text>()
  for _ in 0..4 {
    identities = List.filled_by(rng.below(7), _ => any_text(edit rng, "a b é", rng.below(6)))
    expected = plain_lookup_device(rules, identities, blocked)
    expect matcher.lookup_device(identities) == expected

    var mixed = identities + identities[..rng.below(identities.size + 1)]
    rng.shuffle(edit mixed)
    expect matcher.lookup_device(mixed) == expected

    for identity in identities {
      alone = plain_lookup(rules, identity, blocked)
      expect matcher.lookup_device([identity]) == alone
      expect matcher.lookup(identity) == alone
    }

    name = "d{rng.below(20)}"
    _ = matcher.block(name)
    blocked.push(name)
  }
}

test "an identity that's too long to be copied can come among short ones" {
  image = pack(rules_of([("a*b*c", "long"), ("a*b*d", "short"), ("a", "bare")]))
  expect device_matches(image, ["abd", "a{"b".repeat(1000)}c", "a"])
    == "long 3 0 tied, short 3 0 tied, bare 1 0"
}
