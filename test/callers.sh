#!/bin/sh
# Releases callers that each use a part of the package. A release only proves the claims that its
# program depends on, so README.md's examples aren't enough.

. test/helpers.sh

release parses_only 1 <<'END'
import local/drivermatch

fn main() { Console.print("{drivermatch.parse_aliases("alias a b").size}") }
END

release packs_only true <<'END'
import local/drivermatch { Rule }

fn main() {
  Console.print("{drivermatch.pack([Rule { pattern: "a", driver: "b" }]).starts_with("DDM")}")
}
END

release opens_only old <<'END'
import local/drivermatch { Matcher }

const image: [u8] = embed "saved.ddm"

fn main() {
  var matcher = Matcher.open(image)
  for found in matcher.lookup("d[0-2]") { Console.print(found.driver) }
}
END

release must_not_panic old <<'END'
must not panic

import local/drivermatch { Matcher }

const image: [u8] = embed "saved.ddm"

fn main() {
  var matcher = Matcher.open(image)
  _ = matcher.block("odd")
  _ = matcher.lookup("d1").size
  for found in matcher.lookup_device(["d1", "d[0-2]"]) { Console.print(found.driver) }
}
END
