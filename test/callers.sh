#!/bin/sh
# Releases callers that between them make every call, and rely on all that the calls claim. A
# release only proves the claims that its program depends on, so README.md's examples aren't enough.

. test/caller.sh

# Releases the program on standard input, which can embed saved.ddm. It has to print this.
release() {
  new_caller "$1"
  cp "$package/tests/saved/brackets3.ddm" src/saved.ddm
  cat >src/main.stet
  stet release
  echo "$2" | expect_output out/main
}

release parses_only 1 <<'END'
import local/drivermatch

fn main() { Console.print("{drivermatch.parse_aliases("alias a b").size}") }
END

release packs_only true <<'END'
import local/drivermatch { Rule }

fn main() {
  Console.print("{drivermatch.pack([Rule { pattern: "a", driver: "b" }]).starts_with("DDM")}")
}
END

release opens_only old <<'END'
import local/drivermatch { Matcher }

const image: [u8] = embed "saved.ddm"

fn main() {
  var matcher = Matcher.open(image)
  for found in matcher.lookup("d[0-2]") { Console.print(found.driver) }
}
END

release must_not_panic old <<'END'
must not panic

import local/drivermatch { Matcher }

const image: [u8] = embed "saved.ddm"

fn main() {
  var matcher = Matcher.open(image)
  _ = matcher.block("odd")
  _ = matcher.lookup("d1").size
  for found in matcher.lookup_device(["d1", "d[0-2]"]) { Console.print(found.driver) }
}
END

release has_claims "1 2" <<'END'
import local/drivermatch { Matcher }

fn count_in_list(text: Str, identity: Str) -> Size {
  claim succeeds

  rules = drivermatch.parse_aliases(text) catch _ { return 0 }
  prove if text.is_empty() { rules.is_empty() }
  image = drivermatch.pack(rules) catch _ { return 0 }
  var matcher = Matcher.open(image)
  _ = matcher.block("x")
  _ = matcher.lookup(identity).size
  matcher.lookup_device([identity, ""]).size
}

fn count_in_image(image: [u8], identity: Str) -> Size {
  claim never panics
  claim terminates

  var matcher = Matcher.open(image)
  _ = matcher.block("z")
  _ = matcher.lookup(identity).size
  matcher.lookup_device([identity, ""]).size
}

const aliases = "alias a x\nalias a* y"

fn main() {
  image = drivermatch.pack(drivermatch.parse_aliases(aliases))
  Console.print("{count_in_list(aliases, "a")} {count_in_image(image, "a")}")
}
END
