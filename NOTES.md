# Notes

## Open questions
None.

## Rules that must always hold
1. **I get exactly the unblocked drivers that match my device, once each.** A pattern has to match the whole of one of its identities, and never matches across two. So a list of one identity gives the same answer as that identity alone, and blocking a driver hides no other. This only holds for an undamaged image. Damage needn't be noticed, since a checksum would mean reading the whole image.
2. **A driver that matches with more literal characters always comes first, and I'm told of every tie.** Among equals, one with more sets comes first. A tie is when both counts are equal, and nothing else breaks it, so `ab?` ties with `ab*`, and `abc` ties with `abc*`.
3. **A lookup never visits the same node twice at the same position in an identity,** even in a damaged image. Each identity in a list counts separately, even a repeat. A leaf isn't a node, so two links that share a leaf may each read it at the same position.
4. **A lookup allocates nothing, and never runs out of the scratch space that was set aside when the image was opened.** That space may have room for every driver, since a list of identities can match them all. A list of identities that has to be converted may allocate before the lookup starts.
5. **A damaged image can't crash or hang my startup.** A lookup always ends, but a forged image may make it slow, and so may contrived patterns.
6. **An image that an earlier version saved still opens, and gives the same answers.** One from before there were sets has literal brackets. A version from before sets refuses an image that has one, and doesn't silently miss drivers.
7. **The text after a pattern's last branch is stored once,** whatever comes before it and whichever drivers have it. That's all of the text from wherever the branch cuts it, so patterns that only end alike needn't share their ending, and alike subtrees needn't be shared.
8. **A set costs by how long it's written,** and never by how many characters or combinations it stands for, in packing, in the image and in a lookup.
9. **No alias in a list is ever silently dropped or changed,** not even by a lone CR or a comment after it. The exception is that a list's last line needs no end. So joining two lists without one runs two lines together, and a list that was cut short may go unnoticed.
10. **A program that uses the package as README.md shows can be released,** straight after adding it.

## Other rules
- The image depends only on the set of rules. Their order doesn't change it, and nor does repeating one.
- An empty pattern matches only the empty identity. Any text can be a driver's name, even an empty one.
- Damage that one of a device's identities meets fails the whole lookup.
- A set is only found to be unclosed at the pattern's end, so a bad escape inside it is met first. A backward range or a `[:` is met before any bad escape that follows it.
- A byte order mark is an ordinary character in an alias list, so a line that starts with one isn't an alias.
- A line with several faults is refused for the first of these: a byte order mark that starts the list, a lone CR, not being an alias, a comment, and a bad pattern. So `alias #a`, which lacks a driver, is refused as not an alias.
