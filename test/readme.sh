#!/bin/sh
# Releases README.md's examples, each as a new program that adds the package.

. test/helpers.sh

new_caller first
readme_block '"lark 12"' >src/main.stet
stet release
expect_output out/main <<END
lark 12
plain 4
END

new_caller aliases
readme_block '# modules.alias' >src/modules.alias
cat >src/main.stet <<END
import local/drivermatch { Match, Matcher }

$(readme_block 'embed "modules.alias"')

fn main() {
  var matcher = Matcher.open(image)
  show(matcher.lookup("usb:v054Cp0010d2107"))
  show(matcher.lookup_device(["platform:Fixed MDIO bus", "usb:v054Cp0010d3000"]))
}

fn show(matches: [Match]) {
  Console.print(matches.map(it => "{it.driver} {it.literals} {it.sets} {it.is_tied}").join(", "))
}
END
stet release
expect_output out/main <<END
quirk 15 1 false, camera 15 0 false
fixed 23 0 false, camera 15 0 false
END
