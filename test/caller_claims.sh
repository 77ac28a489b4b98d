#!/bin/sh
# Releases a caller whose own claims rely on what each of the package's calls claims.

. test/helpers.sh

release has_claims "1 2" <<'END'
import local/drivermatch { Matcher }

fn count_in_list(text: Str, identity: Str) -> Size {
  claim succeeds

  rules = drivermatch.parse_aliases(text) catch _ { return 0 }
  prove if text.is_empty() { rules.is_empty() }
  image = drivermatch.pack(rules) catch _ { return 0 }
  var matcher = Matcher.open(image)
  _ = matcher.block("x")
  _ = matcher.lookup(identity).size
  matcher.lookup_device([identity, ""]).size
}

fn count_in_image(image: [u8], identity: Str) -> Size {
  claim never panics
  claim terminates

  var matcher = Matcher.open(image)
  _ = matcher.block("z")
  _ = matcher.lookup(identity).size
  matcher.lookup_device([identity, ""]).size
}

const aliases = "alias a x\nalias a* y"

fn main() {
  image = drivermatch.pack(drivermatch.parse_aliases(aliases))
  Console.print("{count_in_list(aliases, "a")} {count_in_image(image, "a")}")
}
END
