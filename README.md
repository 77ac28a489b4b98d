# drivermatch
Finds the drivers for a device's identity string, among the tens of thousands of wildcard patterns that drivers claim. The patterns are packed ahead of time into one byte image, a path-compressed trie whose identical tails are stored once. At startup the image is searched in place, and a lookup reads only the nodes that it reaches.

Add it to your project with `stet add DIR local/drivermatch`, where DIR is this folder.

```stet
import local/drivermatch { Matcher, Rule }

fn main() {
  image = drivermatch.pack([
    Rule { pattern: "pci:v8086d15??*", driver: "lark" },
    Rule { pattern: "pci:v8086*", driver: "heron" },
    Rule { pattern: "pci:*", driver: "plain" },
  ])

  var matcher = Matcher.open(image)
  _ = matcher.block("heron")

  // This prints "lark 12" and then "plain 4".
  for found in matcher.lookup("pci:v8086d15F3sv17AA") {
    Console.print("{found.driver} {found.literals}{if found.is_tied { ", tied" } else { "" }}")
  }
}
```

| Call | What it does |
|-|-|
| `parse_aliases(text)` | Returns the rules of an alias list, in order and ready to pack. It opens no file. |
| `pack(rules)` | Returns the image, which you can save, or make a `const` so that it's part of your program, if there aren't too many rules ([Long lists](#long-lists)). It fails on a bad escape or set, with the rule's index and the byte of its pattern, or if the image would outgrow its 32-bit offsets. It audits the image against the rules before it returns it. |
| `Matcher.open(image)` | Borrows the image, checks its header, and allocates the scratch space for all later lookups. Open one matcher for each thread. |
| `matcher.block(driver)` | Leaves a driver out of this matcher's lookups. It returns false if the image has no such driver. |
| `matcher.lookup(identity)` | Returns each matching driver once, with the most literal characters first and then the most sets, as a slice that lasts until the matcher's next call. |
| `matcher.lookup_device(identities)` | Does the same for a device that has a list of identities, of any length. |

A driver is ranked by its best matching pattern in that order, and its match gives that pattern's `literals` and `sets`. So a driver for some revisions beats one for all of them. Drivers with equally many of both have `is_tied` set and are in order of name, so look at `is_tied` before you load the first one.

A pattern has to match the whole identity. `?` is any one character (a Unicode code point), and `*` is any number of them, even none. `\?`, `\*`, `\[`, `\]` and `\\` are those characters themselves, inside a set too, and any other backslash is refused. `[` opens a set. Everything else is literal, and case matters.

A set such as `[0-9A]` is any one character that it lists, and `[!0-9A]` or `[^0-9A]` is any one that it doesn't. From the left, a character, `-` and another character make an inclusive range of code points. Any other `-` is itself, as are `*`, `?` and `[`, and the first unescaped `]` closes the set. One that's unclosed, lists nothing or has a backward range is refused. So is one that has an unescaped `[` directly before a `:`, even at the end of a range, since there are no named classes such as `[[:digit:]]`. Write `\[:` to list those two characters. A set never counts as a literal character, even `[a]`.

An image has no checksum, since testing one would mean reading all of it. `block` and both lookups fail with `Damaged` if they meet bytes that make no sense, but much damage goes unnoticed and gives wrong drivers, even one that you blocked. An image that's forged to be slow can make one lookup take half a minute or more. So if yours could be changed, check it yourself before you open it.

Images that earlier versions saved, which start with `DDM1`, `DDM2` or `DDM3`, still open and give the same answers, with literal brackets and no sets. `DDM1` is as slow as it was, and a `DDM2` image takes about its own size in scratch space. `pack` writes `DDM3`, or `DDM4` if any pattern has a set, which earlier versions refuse to open. Before you pack old rules again, write `\[` for each `[` that should stay literal. A saved `DDM4` image keeps its answers too, even if it was packed from a named class.

## A device with several identities
A touchpad has one identity from its bus and another from the firmware, and a driver may claim either.
```stet
image = drivermatch.pack([
  Rule { pattern: "i2c:ELAN*", driver: "elan" },
  Rule { pattern: "acpi*:ELAN0678:*", driver: "elan" },
  Rule { pattern: "acpi*:PNP0C50:*", driver: "hid" },
])

var matcher = Matcher.open(image)

// This prints "elan 14" and then "hid 13". The first identity alone would give "elan 8".
for found in matcher.lookup_device(["i2c:ELAN0678", "acpi:ELAN0678:PNP0C50:"]) {
  Console.print("{found.driver} {found.literals}")
}
```
A pattern matches the device if it matches the whole of any one identity, and never across two. Each driver comes once, ranked by its best pattern for any of them, so drivers can tie though they matched different identities. The identities' order makes no difference, and nor do repeats. An empty list gives no matches, and an empty identity is like any other. It works on images of every format.

The list is a `[Str]`. If you pass Texts, Stet allocates a list that borrows them before the lookup starts.

## Alias lists
```text
# modules.alias
alias usb:v054Cp0010d[0-2]*    quirk
alias usb:v054Cp0010d*         camera
alias platform:Fixed MDIO bus  fixed
```
This packs that list while your program is built, which has a limit ([Long lists](#long-lists)). `usb:v054Cp0010d2107` then gives quirk before camera, and `usb:v054Cp0010d3000` gives only camera.
```stet
const aliases: Str = embed "modules.alias"
const image: List<u8> = drivermatch.pack(drivermatch.parse_aliases(aliases)) catch e {
  panic("{e}")
}
```
Lines end in LF or CRLF, and the last needn't. Any other CR is refused, even in a comment. Spaces and tabs separate words, and are ignored at a line's ends. A line that's then empty or starts with `#` is skipped, and every other is `alias PATTERN DRIVER`. The driver is the last word, and the pattern keeps its inner spacing. A comment needs a line of its own, so a word after `alias` that starts with `#` is refused. A `#` later in a word is ordinary.

**Before you join two lists, see that the first ends its last line.** Otherwise two lines run together as one wrong alias, with no error. A list that was cut short may go unnoticed too: `alias platform:Fixed MDIO bus` is an alias for the driver `bus`.

The first bad line refuses the whole list, as `:lone_cr(line)`, `:not_an_alias(line)`, `:trailing_comment(line)`, `:bad_escape(line, offset)` or `:bad_set(line, offset)`. Lines count from 1, by their LFs, and the offset is a byte of the pattern, from 0.

demo/main.stet chooses drivers for a small laptop from such a list, and its touchpad has two identities. Build it with `stet build demo/main.stet -o tmp/demo`, and run `tmp/demo`.

## Long lists
**Stet stops a build if a `const` takes more than a billion steps to work out.** For the example above that's about 51,000 aliases of 80 bytes each, such as `alias dmi:bvn*:bvr*:bd*:svn*Vendor12*:pn*Book123*:rvn*:rn*Board123*: d12`, and fewer if they're longer. 52,000 of those fail.

That limit doesn't apply at run time. So for a longer list, save its image beforehand with a small program beside your own:
```stet
// tools/pack.stet
import io

import local/drivermatch

fn main() {
  rules = drivermatch.parse_aliases(io.read_text("src/modules.alias"))
  io.save("src/modules.ddm", drivermatch.pack(rules))
}
```
Your program then embeds that image. This one prints the drivers for each of its arguments.
```stet
// src/main.stet
import local/drivermatch { Matcher }

const image: [u8] = embed "modules.ddm"

fn main() {
  var matcher = Matcher.open(image)
  for identity in Env.args() {
    for found in matcher.lookup(identity) {
      Console.print("{found.driver} {found.literals} {found.sets}")
    }
  }
}
```
Put the list in src/modules.alias, and run these from your project's folder. Run both again whenever the list changes, since a build doesn't notice that the saved image is out of date.
```sh
stet run tools/pack.stet
stet release
```

## Size and speed
bench/startups.stet, which is built in the same way, invents 50,000 rules for about 5,000 drivers in the style of PCI, USB, device trees, ACPI and DMI. Each startup opens the image, blocks 10 drivers and looks up 300 identities. On one core of a shared x86-64 machine with AVX2:

| | Now | With `DDM1` |
|-|-|-|
| A startup | 58 µs | 260 µs |
| Packing 2.2 MB of rules | 32 ms | 82 ms |
| The memory that packing takes | 7 MB | 24 MB |
| The image | 0.80 MB | 1.08 MB |

A matcher's scratch space for that image is about 255 KB. Most of that is 52 bytes for each driver, since a list of identities may find them all. That room makes `open` take about 3 µs, and a startup about 8% longer than the table says, which was timed before there were lists.

bench/main.stet times other rules beside a scan of the list, where a lookup takes 0.17 µs and the scan 500 µs.

A list takes about as long as looking up each of its identities, repeats included, and its matches are sorted once. 500,000 of that laptop's take 60 ms.

At worst a lookup visits each node once at each position of each identity. The worst table in test/large.stet has 50,000 patterns such as `*a*b*c*…`, nearly all live at once, and takes 16 ms for an identity of 60 characters.

A set is stored as it's written, and is read through once for each character that it's tried on. `[0-9A-F]` written 64 times packs to 660 bytes. Sets may overlap, so a lookup tries each different one at a branch that it reaches: 100,000 of them at one place take 2 ms.

`DDM1` also shared whole subtrees that led to the same drivers, so it was better for one driver with thousands of overlapping patterns. With all 4,096 patterns of twelve `a`s or `?`s, a lookup that they all match took 0.5 µs, and now takes 120 µs.

## What's proved
**For any rules that `pack` accepts,** any names that you block and any identity or list of identities, in any order of calls (proved.stet):
- A lookup returns exactly the drivers that have a matching pattern and aren't blocked. Each name comes once, with the counts of literal characters and sets in its best matching pattern. For a list, a pattern matches if it matches the whole of any one identity.
- More literal characters come first and then more sets, every tie is marked, and ties are in order of name.
- `open`, `block` and both lookups never fail. So the scratch space is always enough, and an intact image is never called damaged.

src/meaning.stet says what "matching", "literal characters" and "sets" mean there, and `is_answer` in src/promise.stet says what a right answer is.

**That proof rests on a check that runs in every call of `pack`.** The code that writes an image isn't proved. Instead `pack` audits the finished bytes against the rules, and panics if they don't hold them. What's proved is that an image which passes gives the right answer for every identity. It covers those bytes only for as long as they're unchanged.

**For any bytes at all,** in any of the four formats and however they're damaged:
- A lookup never visits the same node twice at the same position of an identity. Each identity in a list counts separately, even a repeat. From `DDM2` on that's checked at every visit, and the lookup fails with `Damaged` rather than repeat one. A leaf isn't a node, so one that several patterns share may be read for each of them.
- From `DDM2` on, the part of a shared tail from its first `*` on is matched at most once for each identity.
- `open`, `block` and both lookups always end and never panic, short of `open` running out of memory. They aren't proved to end quickly.
- In a native build, `block` and the lookups never allocate. That leaves out the list that Stet makes if you pass Texts to `lookup_device`.
- The matches are in order of the counts that they report, and are marked as tied exactly when those are equal.
- Sorting takes at most 200 comparisons for each match, however many there are.
- No entry in the image's table of drivers comes twice, and none comes after `block` has found it.

None of that makes a damaged image's answer right. Its counts may be wrong, and so its order. A name may be missing, come twice, or come though you blocked it.

**For any list that `parse_aliases` accepts,** there's one rule for each line that isn't empty or a comment, in order, with exactly that line's pattern and driver (`are_rules_of` in src/aliases.stet). No word of either starts with `#`. Every CR in the list is directly before an LF.

## What's only tested
- That `pack` accepts all valid rules, so that its audit never panics, and that it refuses a bad escape or set.
- That `parse_aliases` accepts all valid lists, and refuses a bad pattern, and that a refusal names the first fault.
- That only spaces and tabs separate an alias's words. The proof takes those characters from the code.
- That a set costs by how long it's written.
- That identical tails are stored once, and that the image doesn't depend on the rules' order.
- That a list gives an identical answer when it's reordered or has repeats, and that a list of one gives the same as `lookup`. `lookup` just calls `lookup_device` with such a list.
- That `block` returns false for a name which no rule has.
- That an image which an earlier version saved gives the right answers, for one identity or a list, and has enough scratch space. `DDM1` and `DDM2` were never audited. `DDM1` is compared with a plain scan on generated rules, and `DDM2` on one saved image. Each of the three formats also has a saved image with brackets, and `DDM4` has one with a named class.
- That a program which adds the package can be released. The scripts in test/ release the first example and those for alias lists, and callers that have claims of their own or say `must not panic`. Under that line, `pack` can only be called in a `const`, since its audit may panic.
- The times above. The proofs limit a lookup's visits and its sorting, and not how long each visit takes, so some patterns or damage can still make it slow.

## The code
A node branches on up to eight bytes at once, by a perfect hash, or on a whole set. The text after a stretch is looked for 32 bytes at a time. What follows a pattern's last branch is stored once, whichever driver it's for. That's all of the text from where the branch cuts it, so patterns that only end alike needn't share their ending: 100 patterns of 16 random hex digits and then the same 200 letters hold those letters 100 times.

| In src/ | |
|-|-|
| image.stet, header.stet, names.stet, name_index.stet, tree.stet, room.stet | The header, the drivers' names, and how the formats differ |
| root.stet, node.stet, search.stet, leaf.stet | The kinds of node, and the leaves |
| label.stet, charset.stet, chain.stet, sketch.stet, hashing.stet, lanes.stet | A node's text, sets and keys, and how they're matched |
| aliases.stet | Reading an alias list |
| packing.stet, pattern.stet, writer.stet, draft.stet, arranger.stet, leaf_pool.stet, demand.stet | Making an image, and working out the scratch space that it needs |
| audit.stet, spelling.stet | Checking that image against its rules |
| walk.stet, visits.stet, marks.stet, haystack.stet, ranking.stet | A lookup |
| ddm1/ | A lookup in a `DDM1` image. The packer for those is kept in tests/ddm1/ |
| meaning.stet, promise.stet | What's promised |
| glob.stet, graph.stet, intact.stet, progress.stet, proofs/ | The steps of the proof |

The proof has three steps. A pattern's tokens match what the pattern does (proofs/pattern.stet). An image that passes the audit is an intact graph, which leads to just the matching rules (proofs/audit_shape.stet and proofs/audit_contents.stet). And a walk of an intact graph finds all that it leads to (progress.stet and proofs/walk.stet).
