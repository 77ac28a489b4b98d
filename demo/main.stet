// Chooses a driver for each device of an imaginary laptop, whose owner has blocked one driver.

import drivermatch { Match, Matcher }

const aliases: Str = embed "modules.alias"

// The image is packed when this program is built, so at startup there's nothing to parse.
const image: List<u8> = drivermatch.pack(drivermatch.parse_aliases(aliases)) catch e {
  panic("{e}")
}

const devices: List<Text> = [
  "pci:v8086d15F3sv17AAsd22D8bc02sc00",
  "pci:v10DEd25A0sv17AAsd22D8bc03sc00",
  "usb:v046Dp0825ic0E",
  "usb:v054Cp0010d2107",
  "acpi:LID0001:PNP0C0D:",
  "i2c:ELAN0678",
]

// This device has one identity from its bus, and another from the firmware.
const touchpad: List<Str> = ["i2c:OTTR0678", "acpi:OTTR0678:PNP0C50:"]

fn main() {
  var matcher = Matcher.open(image)
  _ = matcher.block("heron_graphics")

  for identity in devices { report(identity, matcher.lookup(identity)) }
  report(touchpad.join(" and "), matcher.lookup_device(touchpad))
}

fn report(device: Str, matches: [Match]) {
  Console.print("{device}: {choice(matches)}")
  for each in matches {
    sets = Int(each.sets).with_noun("set", "sets")
    Console.print("  {each.driver}, {each.literals} literal characters, {sets}")
  }
}

fn choice(matches: [Match]) -> Text {
  best = matches.first() else return "no driver"
  if best.is_tied { "a tie, so ask the owner" } else { "load {best.driver}" }
}
