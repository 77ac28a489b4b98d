// Invents a laptop's worth of driver rules, shaped like a real system's, and devices to look up.

import random

import drivermatch { Rule }

pub data Catalog { rules: List<Rule> = [], identities: List<Text> = [] }

const rules_per_driver = 16

// A field of an identity, such as the "v00008086" in "pci:v00008086d000010D3…".
data Field { name: Text, digits: Size }

pub fn invent(rule_count: Size) -> Catalog {
  var rng = random.new(2027), catalog = Catalog {}
  for index in 0..rule_count {
    driver = index / rules_per_driver
    (pattern, identity) = match driver % 16 {
      0..=7 => on_bus(edit rng, "pci", pci_fields(), driver)
      8..=13 => on_bus(edit rng, "usb", usb_fields(), driver)
      14 => by_firmware_id(edit rng)
      else => by_model_name(edit rng, driver)
    }

    catalog.rules.push(Rule { pattern, driver: "driver_{driver}" })
    catalog.identities.push(identity)
  }

  rng.shuffle(edit catalog.identities)
  catalog
}

fn pci_fields() -> List<Field> {
  fields([("v", 8), ("d", 8), ("sv", 8), ("sd", 8), ("bc", 2), ("sc", 2), ("i", 2)])
}

fn usb_fields() -> List<Field> {
  fields([
    ("v", 4),
    ("p", 4),
    ("d", 4),
    ("dc", 2),
    ("dsc", 2),
    ("dp", 2),
    ("ic", 2),
    ("isc", 2),
    ("ip", 2),
  ])
}

fn fields(pairs: [(Str, Int)]) -> List<Field> {
  pairs.map(((name, digits)) => Field { name, digits })
}

// Most rules name a vendor and a product. A few name a range of products, or a class of any vendor.
fn on_bus(edit rng: random.Rng, bus: Str, layout: [Field], driver: Int) -> (Text, Text) {
  is_by_class = rng.below(200) == 0
  is_range = rng.below(20) == 0
  named_count = if rng.below(8) == 0 { 4 } else { 2 }

  var pattern = "{bus}:", identity = "{bus}:"
  for index, field in layout {
    value = if index == 0 {
      driver % 199 * 307
    } else {
      rng.below(if field.digits > 2 { 1 << 16 } else { 12 })
    }

    digits = value.hex(field.digits).upper_ascii()
    is_named = if is_by_class { index >= layout.size - 3 } else { index < named_count }
    claimed = if not is_named {
      "*"
    } else if is_range and index == 1 {
      "{digits[..digits.size - 2]}??"
    } else {
      digits
    }

    pattern.add("{field.name}{claimed}")
    identity.add("{field.name}{digits}")
  }

  (pattern, identity)
}

fn by_firmware_id(edit rng: random.Rng) -> (Text, Text) {
  id = "INT{rng.below(1 << 16).hex(4).upper_ascii()}"
  ("acpi*:{id}:*", "acpi:{id}:PNP0C02:")
}

fn by_model_name(edit rng: random.Rng, driver: Int) -> (Text, Text) {
  maker = "svnMaker{driver % 37}"
  model = "pnBook{rng.below(10_000)}"
  ("dmi:*:{maker}*:{model}:*", "dmi:bvnFirm:bvr1.21:bd01/07/2027:{maker}Inc.:{model}:pvr2:ct10:")
}
