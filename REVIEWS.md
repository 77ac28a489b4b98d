# Reviews

## 2027-01-07, of f8dc6a7
**Two bugs were found.** Both stop a caller's build, and no lookup gave a wrong answer.

### Bugs
1. **A program that adds the package can't be released.**
   - *Input:* Run `stet new DIR tool`, remove the starter's sample and its tests, and add the package by README.md's `stet add` line. Put README.md's first example in src/main.stet, and run `stet release`.
   - *Right answer:* A release that prints `lark 12` and `plain 4`. SPEC.md asks for "a package that other programs import", and a release is the only build that's meant to be shipped.
   - *What happened:* It exits with 1 and writes no program, also with `--fresh` or `--thorough`. That project's `stet prove` fails on the same claim.
     ```text
     deps/local.drivermatch/src/audit.stet:267: not proved: the prover couldn't show that the values which `Graph.sides` (graph.stet:121) passes on meet their types' rules. …
     44 more claims weren't tried, since they depend on deps/local.drivermatch/src/audit.stet:267.
     release: FAILED: the claim at deps/local.drivermatch/src/audit.stet:267 isn't proved.
     ```
   - *Who it affects:* All three callers that were tried. README.md's alias example fails in the same way at aliases.stet:79, and a program that only opens a saved image and looks up one identity fails at chain.stet:175. None has a claim of its own.
   - *Why it's easy to miss:* The caller's `stet build` and `stet prove deps` pass. So do `stet release` and `stet release demo/main.stet` inside this project. The first example is released with 93db1df, and fails with 2bfb6ff, cbe3108 and ea4e0f9.
2. **A list of some tens of thousands of aliases can't be packed into a `const`.**
   - *Input:* README.md's alias example, with `alias dmi:bvn*:bvr*:bd*:svn*Vendor{i/10}*:pn*Book{i}*:rvn*:rn*Board{i}*: d{i/10}` for each i below 52,000, where `/` rounds down. Run `stet build`.
   - *Right answer:* A program that holds the image. SPEC.md is for "tens of thousands of patterns", and README.md offers a `const` with no limit but the 32-bit offsets.
   - *What happened:* `Can't compute the constant image because it takes more than a billion steps`. 51,000 of those lines build. The rules of bench/laptop.stet build at 70,000, and fail at 80,000.
   - *How bad:* Much less than the first. The limit is the compiler's, and the failure is loud. Packing those rules at run time takes 30 ms, and a program that embeds the saved image builds and works.

### What was tried
This review looked where the one below didn't. None of its callers is committed.
- **As another project's dependency.** Building, proving and releasing, as above. A `const` of 50,000 aliases had the same bytes as packing them at run time, and a bad line stopped the build with its number. Copying a matcher, keeping or editing its matches, passing their names back as identities and eight tasks with a matcher each all worked. Using a slice after the next lookup doesn't compile.
- **Regular keys and names, against the hashes.** 4,000 tables of up to 200,000 counters, in 14 alphabets, as keys, names and leaves. The audit never panicked, and the slowest packed in 90 ms.
- **Large images, between versions in both directions.** 60 tables of up to 150,000 rules in nine styles, for up to 70,000 drivers, without sets. Today's code read five earlier commits' images, and the three of those that know `DDM3` read today's. All agreed on 400 identities for each table, and three for each table were also checked by a separate matcher.
- **Other builds.** `--no-avx512`, `--min` and `--dev` agreed on 24 more such tables. The tests pass as JavaScript and as Wasm. The demo builds for ARM, but wasn't run there.

### Known gaps, for the owner to decide
Each follows from a rule in README.md, so none is a bug. These are besides the five below.
1. **Joining two alias lists loses aliases with no error, if the first has no final line end.** `alias usb:v1* one` and then `alias usb:v2* two` give one rule, for two, with the pattern `usb:v1* onealias usb:v2*`. Neither device gets a driver. A list that's cut short is as silent: `alias platform:Fixed MDIO bus` gives `platform:Fixed MDIO` to the driver `bus`. Should a last line need its end?
2. **Brackets that were meant another way are silently a set.** `dmi:*:pnBook[2020]:*`, from rules that are older than sets, no longer matches `dmi:a:pnBook[2020]:` when it's packed again, and does match `dmi:a:pnBook2:`. A shell's `d[[:digit:]]*` is accepted too, and matches `dd]` but not `d1`. Should `[:` in a set be refused?
3. **An intact image can be slow.** Pack all 32,768 patterns that are `*a`, fifteen `a`s or `?`s, sixty `?`s and `b`. A lookup of 200 `a`s took 0.5 s, and one of 4,096 took 11 s. No real list looks like that.

## 2027-01-07, of e4f15ae
**No bug was found.**

### What was tried
All of it ran through built callers, which aren't committed.
- **Answers.** 117,000 generated tables agreed with a separate matcher, written in Python, and `pack`'s audit never panicked. Identities were built from the patterns, and some were then changed by a character. There were NULs, characters of every size, escapes, hundreds of sets, empty patterns and names, many ties, blocks between lookups, and lists that were empty, of one, reversed or doubled.
- **Old images.** So did 92,000 more, packed by four earlier commits that between them write `DDM1` to `DDM4`.
- **Alias lists.** 500,000 gave the same rules or the same first fault as a separate reader. They had every pattern of up to six of `[]\-!aé*`, and odd spacing and line ends. A new project that added the package packed 30,000 aliases into a `const`, and built in under a second.
- **Size.** A million rules, patterns of a million characters, trees 3,000 deep, an identity of 2 MB, 300,000 tied drivers and 70,000 blocks. The slowest call took 2.5 s, for 65,536 overlapping patterns and an identity of 2,000 characters.
- **Damage.** 80,000 damaged copies of the benchmark's image, half of them `DDM1`, gave no panic and no slow lookup. Today's image was refused when cut short at any byte. Shuffling and doubling its rules left it identical.
- **Speed, beside the commit before lists.** A lookup of one identity took 0 to 8% longer in three noisy runs. A startup took about 43 µs, up from 39, which is the cost of `open` that NOTES.md asks about.

### Known gaps, for the owner to decide
None is a bug, since README.md or NOTES.md names each. You've accepted the first three, and this is what they can do.
1. **An alias list whose lines end in a lone CR loses its aliases, with no error.** `# list\ralias a x\ralias b y\r` gives no rules. `alias a x\ralias b y` gives one rule, for y, with the pattern `a x\ralias b`. A list that was converted to CRLF twice, `alias a x\r\r\n`, gives the driver `x\r`, which isn't the name that you'd block. Should a lone CR refuse the list? A trailing comment is as silent: `alias a b # c` gives the pattern `a b #` to c, and b gets nothing.
2. **One flipped bit can bring back a blocked driver.** Pack README.md's first example, and flip the lowest bit of byte 70. `block("heron")` then returns false, which that example ignores, and its lookup gives lark, heron and plain. In the benchmark's image, 154 of 20,000 single flips silently changed the answer for a list of 300 identities, and 103 gave an error.
3. **A forged image can stall a startup.** Pack `*[a0]*` to `*[a9999]*` for one driver, and rewrite their shared leaf to list that driver 100,000 more times. The image is 0.7 MB, and a lookup of 60 `a`s took 47 s.
4. **`lookup_device` allocates in the caller if it's given a `List<Text>`.** A caller that claims `never allocates` is then refused by `stet prove`. Is that acceptable under rule 6? A list of `Str`s avoids it.
5. **A repeated identity is followed again.** With `*` for 50,000 drivers, 10,000 copies of `a` took 0.4 s. That's NOTES.md's second question, and no real device's list would feel it.
