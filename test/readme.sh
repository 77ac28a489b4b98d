#!/bin/sh
# Releases README.md's main example as a new program that adds the package, and checks that it
# prints what README.md shows. long_list.sh has its other example.

. test/helpers.sh

new_caller aliases
readme_block '# Each line is' >src/modules.alias
readme_block 'embed "modules.alias"' >src/main.stet
stet release
readme_block 'camera: quirk' >"$callers/shown"
expect_output out/main <"$callers/shown"

# The same list, for an identity that has spaces and one that's outside the set.
sed '/^fn main/,$d' src/main.stet >"$callers/head"
cat "$callers/head" - >src/main.stet <<'END'
fn main() {
  var matcher = Matcher.open(image)
  show(matcher.lookup_device(["platform:Fixed MDIO bus", "usb:v054Cp0010d3000"]))
}

fn show(matches: [Match]) {
  Console.print(matches.map(it => "{it.driver} {it.literals} {it.sets} {it.is_tied}").join(", "))
}
END
stet release
echo "fixed 23 0 false, camera 15 0 false" | expect_output out/main

# README.md also says that rules can be written by hand, and packed as the program runs.
release own_rules "lark 12, plain 4" <<'END'
import local/drivermatch { Matcher, Rule }

fn main() {
  image = drivermatch.pack([
    Rule { pattern: "pci:v8086d15??*", driver: "lark" },
    Rule { pattern: "pci:v8086*", driver: "heron" },
    Rule { pattern: "pci:*", driver: "plain" },
  ])

  var matcher = Matcher.open(image)
  _ = matcher.block("heron")
  matches = matcher.lookup("pci:v8086d15F3sv17AA")
  Console.print(matches.map(it => "{it.driver} {it.literals}").join(", "))
}
END
