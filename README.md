# drivermatch
Finds the drivers for a device's identity string, among the tens of thousands of wildcard patterns that drivers claim. The patterns are packed ahead of time into one byte image, a path-compressed trie whose identical tails are stored once. At startup the image is searched in place, and a lookup reads only the nodes that it reaches.

Add it to your project with `stet add DIR local/drivermatch`, where DIR is this folder.

```stet
import local/drivermatch { Matcher, Rule }

fn main() {
  image = drivermatch.pack([
    Rule { pattern: "pci:v8086d15??*", driver: "lark" },
    Rule { pattern: "pci:v8086*", driver: "heron" },
    Rule { pattern: "pci:*", driver: "plain" },
  ])

  var matcher = Matcher.open(image)
  _ = matcher.block("heron")

  // This prints "lark 12" and then "plain 4".
  for found in matcher.lookup("pci:v8086d15F3sv17AA") {
    Console.print("{found.driver} {found.literals}{if found.is_tied { ", tied" } else { "" }}")
  }
}
```

| Call | What it does |
|-|-|
| `pack(rules)` | Returns the image, which you can save, or make a `const` so that it's part of your program. It fails on a bad escape, or if the image would outgrow its 32-bit offsets. |
| `Matcher.open(image)` | Borrows the image, checks its header, and allocates the scratch space for all later lookups. Open one matcher for each thread. |
| `matcher.block(driver)` | Leaves a driver out of this matcher's lookups. It returns false if the image has no such driver. |
| `matcher.lookup(identity)` | Returns each matching driver once, with the most literal characters first, as a slice that lasts until the matcher's next call. |

A driver is ranked by its most specific pattern that matches. Drivers with equally many literal characters have `is_tied` set and are in order of name, so look at `is_tied` before you load the first one.

A pattern has to match the whole identity. `?` is any one character (a Unicode code point), and `*` is any number of them, even none. `\?`, `\*` and `\\` are those characters themselves, and any other backslash is refused. Everything else is literal, including `[` and `]`, and case matters.

An image has no checksum, since testing one would mean reading all of it. `block` and `lookup` fail with `Damaged` if they meet bytes that make no sense, but other damage can give wrong drivers.

demo/main.stet chooses drivers for a small laptop. Build it with `stet build demo/main.stet -o tmp/demo`, and run `tmp/demo`.

Images that earlier versions saved, which start with `DDM1`, still open and give the same answers at their old speed. Pack the rules again to get the faster `DDM2`, which earlier versions can't open.

## Size and speed
bench/startups.stet, which is built in the same way, invents 50,000 rules for about 5,000 drivers in the style of PCI, USB, device trees, ACPI and DMI. Each startup opens the image, blocks 10 drivers and looks up 300 identities. On one core of a shared x86-64 machine with AVX2:

| | Now | With `DDM1` |
|-|-|-|
| A startup | 54 µs | 260 µs |
| Packing 2.2 MB of rules | 20 ms | 82 ms |
| The memory that packing takes | 3.4 MB | 24 MB |
| The image | 0.77 MB | 1.08 MB |

A matcher's scratch space for that image is 47 KB. bench/main.stet times other rules beside a scan of the list, where a lookup takes 0.17 µs and the scan 500 µs.

At worst a lookup visits each node once at each position. The worst table in test/large.stet has 50,000 patterns such as `*a*b*c*…`, nearly all live at once, and takes 14 ms for an identity of 60 characters.

`DDM1` also shared whole subtrees that led to the same drivers, so it was better for one driver with thousands of overlapping patterns. With all 4,096 patterns of twelve `a`s or `?`s, a lookup that they all match took 0.5 µs, and now takes 120 µs.

## What's proved
These hold for any identity and any image of either format, even a damaged one.
- `open`, `block` and `lookup` always end and never panic, short of `open` running out of memory. In a native build, `block` and `lookup` never allocate.
- More literal characters always come first, and a match is marked as tied exactly when another has as many.
- No driver is ranked twice, and one that has been blocked is never ranked. The proof knows a driver by its number in the image, and not by its name.

In a `DDM1` image, it's also proved that a lookup never visits the same node twice at the same position.

## What's only tested
- That a lookup in an image which `pack` makes now never visits the same node twice at the same position, and matches a shared tail only once. If that image is damaged, a lookup may repeat a visit, but it still ends.
- That the search finds exactly the drivers with a matching pattern, counts their literal characters correctly, and never fails on an image that `pack` made. That includes its scratch space being enough. Lookups are compared with a plain scan and with `DDM1`'s, on generated rules and at full size.
- That each name has one number, that `block` finds the right one, and that ties are in order of name.
- Everything about `pack`, including that identical tails are shared.

## The code
A node branches on up to eight bytes at once, by a perfect hash, and the text after a stretch is looked for 32 bytes at a time. What follows a pattern's last branch is stored once, whichever driver it's for.

| In src/ | |
|-|-|
| image.stet, name_index.stet | The header and the drivers' names |
| root.stet, node.stet, search.stet, leaf.stet | The kinds of node |
| label.stet, chain.stet, hashing.stet | A node's text and keys, and how they're matched |
| packing.stet, pattern.stet, tree.stet, draft.stet, arranger.stet, leaf_pool.stet, demand.stet | Making an image, and working out the scratch space that it needs |
| walk.stet, haystack.stet, ranking.stet | A lookup |
| v1/ | A lookup in a `DDM1` image. The packer for those is kept in tests/v1/ |
