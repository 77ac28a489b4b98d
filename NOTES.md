# Notes

## Open questions
SPEC.md is a short brief, so these were decided here.
- **What does "without loading the whole list" ask of the caller?** The image is searched in place, as borrowed bytes, and only the parts that a lookup reaches are read. The package opens no file. An image that's built into the program is paged in on demand, but a caller who keeps it in a file has to put those bytes in memory.
- **What is an identical tail?** The text of a pattern after its last branch in the tree, whichever driver it's for. Two subtrees that still branch are stored apart even if they're alike, though the first format shared those that had the same drivers. README.md gives what that can cost.
- **Is a leaf a node, for the rule about visiting one once?** No. It's the rest of one pattern, and belongs to the link that leads to it, which also names its driver. Two links that share a leaf may each read it at the same position.
- **May `pack` take longer, so that its images are proved right?** Yes, since it runs ahead of time. Its audit adds about half to its time, and doubles its memory.
- **Does anything break a tie?** No. Only literal characters count, so `ab?` ties with `ab*`, and `abc` ties with `abc*`.
- **What is blocked, a driver or a pattern?** A driver, by name, on one matcher and not in the image, as a boot option would.

## Rules that must always hold
1. I get every driver that has a pattern matching my device, and no other.
2. I get each driver once.
3. I never get a driver that I blocked, and blocking one hides no other.
4. A driver that matches with more literal characters always comes before one with fewer, and I'm told of every tie.
5. A lookup never visits the same node twice at the same position in the string, even in a damaged image, so neither a pattern nor damage can stall my startup.
6. A lookup allocates nothing, and never runs out of the scratch space that was set aside when the image was opened.
7. A damaged image can't crash or hang my startup.
8. An image that an earlier version saved still opens, and gives the same answers.
9. The text after a pattern's last branch is stored once, whatever comes before it and whichever drivers have it.

## Other rules
- The image depends only on the set of rules. Their order doesn't change it, and nor does repeating one.
- An empty pattern matches only the empty identity. Any text can be a driver's name, even an empty one.
