// Chooses a driver for each device of an imaginary laptop, whose owner has blocked one driver.

import drivermatch { Match, Matcher, Rule }

// The image is packed when this program is built, so at startup there's nothing to parse.
const image: List<u8> = drivermatch.pack([
  Rule { pattern: "pci:v8086d15??sv*sd*bc02*", driver: "lark_ethernet" },
  Rule { pattern: "pci:v*d*sv*sd*bc02*", driver: "plain_network" },
  Rule { pattern: "pci:v10DEd*sv*sd*bc03*", driver: "heron_graphics" },
  Rule { pattern: "pci:v*d*sv*sd*bc03*", driver: "plain_display" },
  Rule { pattern: "usb:v046Dp08??ic*", driver: "finch_camera" },
  Rule { pattern: "usb:v046Dp*ic0E", driver: "wren_camera" },
  Rule { pattern: "acpi*:PNP0C0D:*", driver: "lid_switch" },
]) catch e {
  panic("{e}")
}

const devices: List<Text> = [
  "pci:v8086d15F3sv17AAsd22D8bc02sc00",
  "pci:v10DEd25A0sv17AAsd22D8bc03sc00",
  "usb:v046Dp0825ic0E",
  "acpi:LID0001:PNP0C0D:",
  "i2c:ELAN0678",
]

fn main() {
  var matcher = Matcher.open(image)
  _ = matcher.block("heron_graphics")

  for identity in devices {
    matches = matcher.lookup(identity)
    Console.print("{identity}: {choice(matches)}")
    for each in matches {
      Console.print("  {each.driver}, {each.literals} literal characters")
    }
  }
}

fn choice(matches: [Match]) -> Text {
  best = matches.first() else return "no driver"
  if best.is_tied { "a tie, so ask the owner" } else { "load {best.driver}" }
}
