// Runs the built package on large sets, on many of them, and on an alias list of full size.

import drivermatch { Matcher, Rule }

import ../bench/laptop { Laptop }

fn main() {
  cost_by_length()
  read_long_list()

  // One node branches on a set for each rule, with and without a stretch before it.
  for head in ["d", "*"] {
    rules = List.filled_by(100_000, n => Rule {
      pattern: "{head}[{letter(n)}-{letter(n + 1)}]",
      driver: "d{n}",
    })

    literals = Int(head == "d")
    check(drivermatch.pack(rules), "d{letter(70_001)}", "d70000 {literals} 1, d70001 {literals} 1")
  }

  long = image_of("*[{List.filled_by(500_000, n => "{letter(2 * n)}").join("")}]*")
  check(long, "a{letter(999_998)}b", "d 0 1")
  check(long, "a{letter(999_997)}b", "")

  deep = image_of("*[ab]".repeat(200_000))
  check(deep, "ca".repeat(200_000), "d 0 200000")
  check(deep, "a".repeat(199_999), "")

  waiting = drivermatch.pack(drivermatch.parse_aliases("alias *[a]*[b]* b\nalias *[c] c"))
  check(waiting, "{"a".repeat(2_000_000)}c", "c 0 1")
}

// A set costs by how long it's written, and not by what it stands for.
fn cost_by_length() {
  start = Clock.monotonic()
  digits = image_of("[0-9A-F]".repeat(64))
  spent = Clock.monotonic() - start
  if spent >= 1s or digits.size >= 8000 { panic("64 sets took {spent} and {digits.size} bytes") }
  check(digits, "C0".repeat(32), "d 0 64")
  check(digits, "{"C0".repeat(31)}CG", "")

  narrow = image_of("[{letter(0)}-{letter(1)}]".repeat(10_000))
  wide = image_of("[{letter(0)}-{letter(1_000_000)}]".repeat(10_000))
  if wide.size != narrow.size { panic("a wider range made a larger image") }
  check(wide, "{letter(1_000_000)}".repeat(10_000), "d 0 10000")
}

fn read_long_list() {
  rules = Laptop.new(200_000).rules
  text = rules.map(rule => "alias {rule.pattern} {rule.driver}\r\n").join("")
  if drivermatch.parse_aliases(text) != rules { panic("a long list wasn't read back") }
}

fn letter(number: Size) -> Char {
  Char.of(u32(0x1_0000 + number)) else panic("there are over a million of these")
}

fn image_of(pattern: Str) -> List<u8> { drivermatch.pack([Rule { pattern, driver: "d" }]) }

fn check(image: [u8], identity: Str, expected: Str) {
  var matcher = Matcher.open(image)
  start = Clock.monotonic()
  matches = matcher.lookup(identity)
  spent = Clock.monotonic() - start
  found = matches.map(each => "{each.driver} {each.literals} {each.sets}").join(", ")
  if found != expected {
    panic("{identity.first_bytes(100)} gave {found}, and not {expected}")
  }

  if spent > 2s { panic("{identity.first_bytes(100)} took {spent}") }
  Console.print("{image.size} bytes, and {spent} for a lookup")
}
