# drivermatch
This Stet package finds the drivers for a device. Each device reports an identity, such as `usb:v054Cp0010d2107`, and each driver claims wildcard patterns, such as `usb:v054Cp0010d*`. A system may have tens of thousands of patterns, which is too many to load or scan while it starts.

So you pack the patterns ahead of time into one block of bytes, called an *image*. At startup, a lookup reads only the few parts of the image that it needs, and allocates nothing. It returns the drivers that match, with the most specific first.

## From an alias list to a device's drivers
Add the package to your project with `stet add DIR local/drivermatch`, where DIR is this folder. Then list the patterns and their drivers in src/modules.alias.
```text
# Each line is: alias PATTERN DRIVER
alias usb:v054Cp0010d[0-2]*    quirk
alias usb:v054Cp0010d*         camera
alias platform:Fixed MDIO bus  fixed
alias i2c:ELAN*                elan
alias acpi*:ELAN0678:*         elan
alias acpi*:PNP0C50:*          hid
alias acpi*:PNP0C50:*          old_hid
```
Put this program in src/main.stet. It packs the list while it's being built.
```stet
import local/drivermatch { Match, Matcher }

const aliases: Str = embed "modules.alias"
const image: List<u8> = drivermatch.pack(drivermatch.parse_aliases(aliases)) catch e {
  panic("{e}")
}

fn main() {
  var matcher = Matcher.open(image)
  _ = matcher.block("old_hid")

  show("camera", matcher.lookup("usb:v054Cp0010d2107"))

  // A touchpad has one identity from its bus, and another from the firmware.
  show("touchpad", matcher.lookup_device(["i2c:ELAN0678", "acpi:ELAN0678:PNP0C50:"]))
}

fn show(device: Str, matches: [Match]) {
  for found in matches {
    tie = if found.is_tied { ", tied" } else { "" }
    Console.print("{device}: {found.driver}, literals {found.literals}, sets {found.sets}{tie}")
  }
}
```
Run `stet release` and then `out/main`, which prints this:
```text
camera: quirk, literals 15, sets 1
camera: camera, literals 15, sets 0
touchpad: elan, literals 14, sets 0
touchpad: hid, literals 13, sets 0
```
Each driver comes once, ranked by its best matching pattern. More literal characters come first, and among equals more sets do. Drivers that are equal in both are tied, and come in the byte order of their names. **Look at `is_tied` before you load the first driver.**

demo/main.stet is a larger example, which chooses the drivers for a small laptop.

## The calls
| Call | What it does |
|-|-|
| `parse_aliases(text)` | Returns the rules of an alias list, in order. You can also write a rule yourself, as `Rule { pattern, driver }`. |
| `pack(rules)` | Returns the image. It refuses a bad pattern, with the rule's index and the byte of the fault, and an image that would outgrow its 32-bit offsets. |
| `Matcher.open(image)` | Borrows the image, checks its header, and allocates the scratch space for all later lookups. Open one matcher for each thread. |
| `matcher.block(driver)` | Leaves the driver with this name out of this matcher's lookups. It returns false if the image has no such driver. |
| `matcher.lookup(identity)` | Returns the matches, as a slice that lasts until the matcher's next call. |
| `matcher.lookup_device(identities)` | Does the same for a device with any number of identities. A pattern may match any one of them, and their order and repeats make no difference. An empty list matches nothing. |

The package opens no file, so you pass it text and bytes that are in memory. Pass `lookup_device` a list of Strs if you mustn't allocate, since Stet has to convert a list of Texts. In a program that says `must not panic`, you can only call `pack` in a `const`.

## Patterns
A pattern has to match the whole identity, and case matters. A character is one Unicode code point.

| This | Matches |
|-|-|
| `?` | Any one character |
| `*` | Any number of characters, even none |
| `[0-9A]` | Any one character that the set lists |
| `[!0-9A]` or `[^0-9A]` | Any one character that the set doesn't list |
| `\?`, `\*`, `\[`, `\]` or `\\` | The character after the backslash, inside a set too. Any other backslash is refused. |
| Any other character | Itself |

A set is read from the left, and a character, a `-` and another character make an inclusive range. Any other `-` is itself, as are `*`, `?` and `[`. The first unescaped `]` closes the set. A set never counts as a literal character, even `[a]`.

A set is refused if it's unclosed, lists nothing or has a backward range. There are no named classes such as `[[:digit:]]`, so it's also refused if it has an unescaped `[` directly before a `:`. Write `\[:` to list those two characters.

**Write `\[` for a bracket that should be literal.** Otherwise `Book[2020]` has a set, and matches `Book2`. Check for this before you pack rules that were written before there were sets.

## Alias lists
Each line is `alias PATTERN DRIVER`, unless it's empty or starts with `#`. Spaces and tabs separate the words, and are ignored at a line's ends. The driver is the last word, and the pattern keeps its inner spacing.

A comment needs a line of its own, so a word after `alias` that starts with `#` is refused. A `#` later in a word is ordinary. Lines end in LF or CRLF, and the last needn't have an end. Any other CR is refused, even in a comment.

The first bad line refuses the whole list, as `:lone_cr(line)`, `:not_an_alias(line)`, `:trailing_comment(line)`, `:bad_escape(line, offset)` or `:bad_set(line, offset)`. Lines count from 1, by their LFs. The offset is a byte of the pattern, from 0.

**Before you join two lists, see that the first ends its last line.** Otherwise two lines run together as one wrong alias, with no error. A list that was cut short may go unnoticed too, since `alias platform:Fixed MDIO bus` is an alias for the driver `bus`.

## Long lists
**Stet stops a build if a `const` takes more than a billion steps to work out.** That's enough to pack about 53,000 aliases of 80 bytes each, and fewer if they're longer. For a longer list, save the image beforehand with a small program beside your own.
```stet
// tools/pack.stet
import io

import local/drivermatch

fn main() {
  rules = drivermatch.parse_aliases(io.read_text("src/modules.alias"))
  io.save("src/modules.ddm", drivermatch.pack(rules))
}
```
Your program then embeds that image. This one prints the drivers for each of its arguments.
```stet
// src/main.stet
import local/drivermatch { Matcher }

const image: [u8] = embed "modules.ddm"

fn main() {
  var matcher = Matcher.open(image)
  for identity in Env.args() {
    for found in matcher.lookup(identity) {
      Console.print("{found.driver} {found.literals} {found.sets}")
    }
  }
}
```
Run these from your project's folder. **Run both again whenever the list changes,** since a build doesn't notice that the saved image is out of date.
```sh
stet run tools/pack.stet
stet release
```

## Saved images
An image's first four bytes name its format. `pack` writes `DDM3`, or `DDM4` if any pattern has a set. An image that an earlier version saved, in any format from `DDM1` on, still opens and gives the same answers.

**If your image could be changed, check it yourself before you open it.** It has no checksum. `block` and the lookups fail with `Damaged` if they meet bytes that make no sense, but much damage goes unnoticed. It can then give wrong drivers, even one that you blocked. An image that's forged to be slow can make one lookup take half a minute or more.

## Size and speed
These were measured on one core of a shared AMD EPYC machine. To repeat one, build its program with `stet build` and run it.

| What was measured | Result | Program |
|-|-|-|
| Packing 50,000 rules, which are 2.2 MB of text | 27 ms, for an image of 0.8 MB | bench/startups.stet |
| Opening that image, blocking 10 drivers and looking up 300 identities | 45 µs | bench/startups.stet |
| One lookup among 50,000 other rules | 0.13 µs, where a scan takes 300 µs | bench/main.stet |
| One lookup among 50,000 contrived patterns such as `*a*b*c*…`, with nearly every branch live at once | 12 ms | test/large.stet |

## What's proved
**For any rules that `pack` accepts,** and any blocks and lookups in any order (proved.stet):
- A lookup returns exactly the unblocked drivers that have a pattern which matches one of the identities. Each comes once, with the counts of its best matching pattern.
- More literal characters come first and then more sets. Every tie is marked, and ties are in order of name.
- `open`, `block` and the lookups never fail, so the scratch space is always enough.

src/meaning.stet defines matching and the counts, and `is_answer` in src/promise.stet defines a right answer.

**That proof rests on an audit that runs in every call of `pack`.** The code that writes an image isn't proved. Instead `pack` checks the finished bytes against the rules, and panics if they don't hold them. What's proved is that an image which passes gives the right answer for every identity, for as long as its bytes are unchanged.

**For any bytes at all,** in any format and however they're damaged:
- `open`, `block` and the lookups always end and never panic, unless `open` runs out of memory.
- In a native build, `block` and the lookups never allocate.
- A lookup never visits the same node of the image twice at the same position of one identity. From `DDM2` on, that's checked at every visit, and the lookup fails with `Damaged` rather than repeat one. In those formats, the part of a shared ending from its first `*` on is matched at most once for each identity.
- The matches are in order of the counts that they report, and are marked as tied exactly when those are equal. Sorting takes at most 200 comparisons for each match.
- No entry in the image's table of drivers comes twice, and none comes after `block` has found it.

None of that makes a damaged image's answer right. Its counts may be wrong, and a name may be missing, come twice, or come though you blocked it.

**For any list that `parse_aliases` accepts,** there's one rule for each line that isn't empty or a comment, in order, with exactly that line's pattern and driver. No word of either starts with `#`, and every CR is directly before an LF.

## What's only tested
- `pack` accepts all valid rules, so that its audit never panics, and it refuses a bad pattern.
- `parse_aliases` accepts all valid lists, and names the first fault of a bad one. Only spaces and tabs separate words.
- Identical endings are stored once, a set costs by how long it's written, and the image doesn't depend on the rules' order.
- Reordering or repeating a device's identities gives an identical answer, and a list of one gives the same as `lookup`.
- `block` returns false for a name that no rule has.
- Images that earlier versions saved give the right answers. `DDM1` and `DDM2` images were never audited.
- A program that adds the package can be released. The scripts in test/ release the examples on this page.
- Lookups are quick. The proofs limit their visits and their sorting, but not their time, so contrived patterns or damage can make one slow.

## The code
An image is a trie, which is a tree whose paths spell the patterns. A lookup follows every branch that can still match. What follows a pattern's last branch is stored once, in a *leaf*, whichever drivers have it. NOTES.md lists the rules that a change has to keep.

| In src/ | What they're for |
|-|-|
| aliases, pattern | Reading alias lists and patterns |
| image, header, names, name_index, errors | The layout of an image, its formats and its drivers' names |
| tree, root, node, search, leaf | The trie's nodes and leaves |
| label, charset, chain, sketch, hashing, lanes | Matching a node's text, sets and keys |
| packing, writer, draft, arranger, leaf_pool, demand | Writing an image |
| audit, name_audit, spelling | Checking that image against its rules |
| walk, visits, marks, room, haystack, ranking | A lookup and its scratch space |
| ddm1/ | A lookup in the oldest format, whose packer is kept in tests/ddm1/ |
| meaning, promise | What's promised |
| glob, graph, intact, progress, proofs/ | The steps of the proof |

The proof has three steps. A pattern's tokens match what the pattern does (proofs/pattern.stet). An image that passes the audit leads to just the matching rules (proofs/audit_shape.stet and proofs/audit_contents.stet). A lookup finds all that such an image leads to (progress.stet and proofs/walk.stet).

An importer proves the package again, by stricter rules. So run `stet test --scripts` after you change a claim or a spec function, even if `stet prove` passes.
