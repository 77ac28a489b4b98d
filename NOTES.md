# Notes

## Open questions
SPEC.md is a short brief, so these were decided here.
- **Does all damage have to be noticed?** No, since a checksum means reading the whole image. So rules 1 to 3 only hold for an undamaged one. In a small image, half of all flipped bits changed an answer with no error, and a few brought back a blocked driver. Looking up each match's name in the index would keep rules 2 and 3 for any bytes, but slow every lookup.
- **Do rules 5 and 7 cover an image that's forged to be slow?** A lookup in one ends, but may take long. With 25,000 links that were pointed at one leaf of 25,000 drivers, a 1 MB image took 32 s for 60 characters. That's much what 625 million real rules would pack to, so it can't be told from a valid image. Whoever can forge one can choose the drivers anyway, so the caller has to know where it came from.
- **What does "without loading the whole list" ask of the caller?** The image is searched in place, as borrowed bytes, and only the parts that a lookup reaches are read. The package opens no file. An image that's built into the program is paged in on demand, but a caller who keeps it in a file has to put those bytes in memory.
- **What is an identical tail?** The text of a pattern after its last branch in the tree, whichever driver it's for. A branch takes up to eight bytes, as its other patterns need, so the same long ending may be cut in eight places and stored once for each. Two subtrees that still branch are stored apart even if they're alike, though the first format shared those that had the same drivers. README.md gives what that can cost.
- **Is a leaf a node, for the rule about visiting one once?** No. It's the rest of one pattern, and belongs to the link that leads to it, which also names its driver. Two links that share a leaf may each read it at the same position, and its drivers are gone through each time that it matches.
- **May `pack` take longer, so that its images are proved right?** Yes, since it runs ahead of time. Its audit adds about half to its time, and doubles its memory.
- **Does anything break a tie?** No. Only literal characters count, so `ab?` ties with `ab*`, and `abc` ties with `abc*`.
- **What is blocked, a driver or a pattern?** A driver, by name, on one matcher and not in the image, as a boot option would.

## Rules that must always hold
1. I get every driver that has a pattern matching my device, and no other.
2. I get each driver once.
3. I never get a driver that I blocked, and blocking one hides no other.
4. A driver that matches with more literal characters always comes before one with fewer, and I'm told of every tie.
5. A lookup never visits the same node twice at the same position in the string, even in a damaged image, so neither a pattern nor damage can stall my startup.
6. A lookup allocates nothing, and never runs out of the scratch space that was set aside when the image was opened.
7. A damaged image can't crash or hang my startup.
8. An image that an earlier version saved still opens, and gives the same answers.
9. The text after a pattern's last branch is stored once, whatever comes before it and whichever drivers have it.

## Other rules
- The image depends only on the set of rules. Their order doesn't change it, and nor does repeating one.
- An empty pattern matches only the empty identity. Any text can be a driver's name, even an empty one.
