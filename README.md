# drivermatch
Finds the drivers for a device's identity string, among the tens of thousands of wildcard patterns that drivers claim. The patterns are packed ahead of time into one byte image, a path-compressed trie whose identical tails are stored once. At startup the image is searched in place, and a lookup reads only the nodes that it reaches.

Add it to your project with `stet add DIR local/drivermatch`, where DIR is this folder.

```stet
import local/drivermatch { Matcher, Rule }

fn main() {
  image = drivermatch.pack([
    Rule { pattern: "pci:v8086d15??*", driver: "lark" },
    Rule { pattern: "pci:v8086*", driver: "heron" },
    Rule { pattern: "pci:*", driver: "plain" },
  ])

  var matcher = Matcher.open(image)
  _ = matcher.block("heron")

  // This prints "lark 12" and then "plain 4".
  for found in matcher.lookup("pci:v8086d15F3sv17AA") {
    Console.print("{found.driver} {found.literals}{if found.is_tied { ", tied" } else { "" }}")
  }
}
```

| Call | What it does |
|-|-|
| `pack(rules)` | Returns the image, which you can save, or make a `const` so that it's part of your program. It fails on a bad escape, or if the image would outgrow its 32-bit offsets. |
| `Matcher.open(image)` | Borrows the image, checks its header, and allocates the scratch space for all later lookups. Open one matcher for each thread. |
| `matcher.block(driver)` | Leaves a driver out of this matcher's lookups. It returns false if the image has no such driver. |
| `matcher.lookup(identity)` | Returns each matching driver once, with the most literal characters first, as a slice that lasts until the matcher's next call. |

A driver is ranked by its most specific pattern that matches. Drivers with equally many literal characters have `is_tied` set and are in order of name, so look at `is_tied` before you load the first one.

A pattern has to match the whole identity. `?` is any one character (a Unicode code point), and `*` is any number of them, even none. `\?`, `\*` and `\\` are those characters themselves, and any other backslash is refused. Everything else is literal, including `[` and `]`, and case matters.

An image has no checksum, since testing one would mean reading all of it. `block` and `lookup` fail with `Damaged` if they meet bytes that make no sense, but other damage can give wrong drivers.

demo/main.stet chooses drivers for a small laptop. Build it with `stet build demo/main.stet -o tmp/demo`, and run `tmp/demo`.

## Size and speed
bench/main.stet, which is built in the same way, invents 50,000 rules for 3,125 drivers in the style of PCI, USB, ACPI and DMI. On one core of a shared x86-64 machine:

| | |
|-|-|
| The image | 0.9 MB for 2.3 MB of rules, packed in 0.1 s |
| The scratch space | 0.23 MB |
| Opening it | 6 µs |
| A lookup | 0.6 µs, where a scan of the list takes 500 µs |

At worst a lookup visits each node once at each position. The worst table in test/large.stet has 50,000 patterns such as `*a*b*c*…`, nearly all live at once, and takes 0.25 s for an identity of 60 characters.

## What's proved
These hold for any identity and any image, even a damaged one.
- A lookup never visits the same node twice at the same position.
- `open`, `block` and `lookup` always end and never panic, short of `open` running out of memory. In a native build, `block` and `lookup` never allocate.
- More literal characters always come first, and a match is marked as tied exactly when another has as many.
- No driver is ranked twice, and one that has been blocked is never ranked. The proof knows a driver by its number in the image, and not by its name.

## What's only tested
- That the search finds exactly the drivers with a matching pattern, counts their literal characters correctly, and never fails on an image that `pack` made. That includes its scratch space being enough. Lookups are compared with a plain scan, on generated rules and at full size.
- That each name has one number, that `block` finds the right one, and that ties are in order of name.
- Everything about `pack`, including that identical tails are shared.

## The code
| In src/ | |
|-|-|
| image.stet, node.stet | The format |
| pattern.stet, tree.stet, demand.stet, packing.stet | Making an image, and working out the scratch space that it needs |
| walk.stet, queue.stet, ranking.stet | A lookup |
