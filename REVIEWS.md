# Reviews

## 2027-01-07, of e4f15ae
**No bug was found.**

### What was tried
All of it ran through built callers, which aren't committed.
- **Answers.** 117,000 generated tables agreed with a separate matcher, written in Python, and `pack`'s audit never panicked. Identities were built from the patterns, and some were then changed by a character. There were NULs, characters of every size, escapes, hundreds of sets, empty patterns and names, many ties, blocks between lookups, and lists that were empty, of one, reversed or doubled.
- **Old images.** So did 92,000 more, packed by four earlier commits that between them write `DDM1` to `DDM4`.
- **Alias lists.** 500,000 gave the same rules or the same first fault as a separate reader. They had every pattern of up to six of `[]\-!aé*`, and odd spacing and line ends. A new project that added the package packed 30,000 aliases into a `const`, and built in under a second.
- **Size.** A million rules, patterns of a million characters, trees 3,000 deep, an identity of 2 MB, 300,000 tied drivers and 70,000 blocks. The slowest call took 2.5 s, for 65,536 overlapping patterns and an identity of 2,000 characters.
- **Damage.** 80,000 damaged copies of the benchmark's image, half of them `DDM1`, gave no panic and no slow lookup. Today's image was refused when cut short at any byte. Shuffling and doubling its rules left it identical.
- **Speed, beside the commit before lists.** A lookup of one identity took 0 to 8% longer in three noisy runs. A startup took about 43 µs, up from 39, which is the cost of `open` that NOTES.md asks about.

### Known gaps, for the owner to decide
None is a bug, since README.md or NOTES.md names each. You've accepted the first three, and this is what they can do.
1. **An alias list whose lines end in a lone CR loses its aliases, with no error.** `# list\ralias a x\ralias b y\r` gives no rules. `alias a x\ralias b y` gives one rule, for y, with the pattern `a x\ralias b`. A list that was converted to CRLF twice, `alias a x\r\r\n`, gives the driver `x\r`, which isn't the name that you'd block. Should a lone CR refuse the list? A trailing comment is as silent: `alias a b # c` gives the pattern `a b #` to c, and b gets nothing.
2. **One flipped bit can bring back a blocked driver.** Pack README.md's first example, and flip the lowest bit of byte 70. `block("heron")` then returns false, which that example ignores, and its lookup gives lark, heron and plain. In the benchmark's image, 154 of 20,000 single flips silently changed the answer for a list of 300 identities, and 103 gave an error.
3. **A forged image can stall a startup.** Pack `*[a0]*` to `*[a9999]*` for one driver, and rewrite their shared leaf to list that driver 100,000 more times. The image is 0.7 MB, and a lookup of 60 `a`s took 47 s.
4. **`lookup_device` allocates in the caller if it's given a `List<Text>`.** A caller that claims `never allocates` is then refused by `stet prove`. Is that acceptable under rule 6? A list of `Str`s avoids it.
5. **A repeated identity is followed again.** With `*` for 50,000 drivers, 10,000 copies of `a` took 0.4 s. That's NOTES.md's second question, and no real device's list would feel it.
