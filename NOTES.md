# Notes

## Open questions
None. The owner has accepted each answer under "Decided".

## Rules that must always hold
1. I get every driver that has a pattern matching my device, and no other.
2. I get each driver once.
3. I never get a driver that I blocked, and blocking one hides no other.
4. A driver that matches with more literal characters always comes before one with fewer. Among equals, one with more sets comes first. I'm told of every tie, which is when both counts are equal.
5. A lookup never visits the same node twice at the same position in the string, even in a damaged image.
6. A lookup allocates nothing, and never runs out of the scratch space that was set aside when the image was opened.
7. A damaged image can't crash or hang my startup.
8. An image that an earlier version saved still opens, and gives the same answers. One from before there were sets has literal brackets.
9. The text after a pattern's last branch is stored once, whatever comes before it and whichever drivers have it.
10. A set costs by how long it's written, never by how many characters or combinations it stands for, in packing, in the image and in a lookup.
11. No alias in a list is ever silently dropped or changed, not even by a lone CR or a comment after it.
12. I get exactly the unblocked drivers that match at least one of my device's identities, once each. A pattern has to match the whole of one, and never matches across two.
13. A list of one identity gives the same answer as looking that identity up alone.
14. A program that uses the package as README.md shows can be released, straight after adding it.

## Other rules
- The image depends only on the set of rules. Their order doesn't change it, and nor does repeating one.
- An empty pattern matches only the empty identity. Any text can be a driver's name, even an empty one.
- A set is only found to be unclosed at the pattern's end, so a bad escape inside it is met first. A backward range or a `[:` is met before any bad escape that follows it.
- A line with several faults is refused for the first of these: a byte order mark that starts the list, a lone CR, not being an alias, a comment, and a bad pattern. So `alias #a`, which lacks a driver, is refused as not an alias.

### Decided
- **Damage needn't all be noticed,** since a checksum means reading the whole image. So rules 1 to 3 only hold for an undamaged one.
- **A forged image may be slow, and so may contrived patterns.** A lookup ends, but the caller has to know where its image came from.
- **The package opens no file.** The image is searched in place, as borrowed bytes, so a caller who keeps it in a file has to put those bytes in memory.
- **A tail is what follows a pattern's last branch,** wherever that branch cuts it. Alike subtrees needn't be shared.
- **A leaf isn't a node, for rule 5.** It belongs to the link that leads to it, so two links that share a leaf may each read it at the same position.
- **`pack` may take longer so that its images are proved right,** since it runs ahead of time.
- **Nothing breaks a tie.** Only literal characters and sets count, so `ab?` ties with `ab*`, and `abc` ties with `abc*`.
- **A driver is blocked, and not a pattern.** That's by name, on one matcher and not in the image.
- **An image with a set is marked `DDM4`,** so that earlier versions refuse it, and don't silently miss drivers.
- **A CR that no LF directly follows refuses an alias list,** even in a comment or at the very end. Lines are counted by their LFs.
- **In an alias list, a byte order mark is an ordinary character.** So a list that starts with that mark is refused at line 1, as not an alias.
- **A comment needs a line of its own.** A word after `alias` that starts with `#` refuses the list.
- **Lookups may be slightly slower than they were before sets,** even in an image that has none.
- **Opening an image may set aside room for all of its drivers,** since a list of identities can match them all.
- **Each identity in a list counts separately for rule 5,** even a repeat. Damage that one meets fails the whole lookup.
- **A list of identities that has to be converted may allocate** before the lookup starts, despite rule 6.
- **An alias list's last line needs no end.** So, despite rule 11, joining two lists without one runs two lines together, and a list that was cut short may go unnoticed.
- **A shell's named class is refused, and other brackets are a set, whatever was meant,** as in `Book[2020]`.
- **The compiler's limit on a `const` needn't be raised.** A list that's too long for it is packed and saved beforehand.
