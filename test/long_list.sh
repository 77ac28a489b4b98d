#!/bin/sh
# Ships a list as long as README.md says that a constant can pack, and a longer one in its other way.

. test/helpers.sh

write_aliases() {
  awk -v count="$1" 'BEGIN {
    format = "alias dmi:bvn*:bvr*:bd*:svn*Vendor%d*:pn*Book%d*:rvn*:rn*Board%d*: d%d\n"
    for (i = 0; i < count; i++) printf format, int(i / 10), i, i, int(i / 10)
  }' >src/modules.alias
}

new_caller constant
write_aliases 53000
readme_block '# Each line is' >>src/modules.alias
readme_block 'embed "modules.alias"' >src/main.stet
stet build
readme_block 'camera: quirk' >"$callers/shown"
expect_output tmp/main <"$callers/shown"

new_caller saved
write_aliases 100000
mkdir tools
readme_block '// tools/pack.stet' >tools/pack.stet
readme_block '// src/main.stet' >src/main.stet
readme_block 'stet run tools/pack.stet' >"$callers/ship.sh"
sh -e "$callers/ship.sh"
stet build
for program in tmp/main out/main; do
  expect_output $program dmi:bvnA:bvr1:bd2:svnVendor9999:pnBook99999:rvnX:rnBoard99999: <<END
d9999 58 0
d999 55 0
d99 52 0
d9 49 0
END
done
