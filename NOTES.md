# Notes

## Rules that must always hold
1. In a uniform sample, no set of items is likelier than another of the same size.
2. A weighted sample has the odds of drawing items one by one, without replacement, each in proportion to its weight.
3. My sample has only items that I offered, each at most as often as I offered it. It's never over its capacity, and nothing is dropped while there's room.
4. Skipping ahead, or merging samplers of separate streams, doesn't change the odds.
5. What happens in one group never changes another group's sample.
6. A bad weight, skip or merge is refused, and a merge that would take any count past 2^63 - 1 is a bad one. No refusal, whether of those, of a change of capacity or of a save, crashes my program, and each leaves my sampler as it was, in every group. A panic in my own checking code isn't the package's to catch.
7. A change of capacity that isn't refused happens in full, in every group, and never changes a count.
8. Memory follows the sample's size, in each group, however long the stream is. So does the size of a save.
9. If saving gives me bytes, restoring them as the same types succeeds, in this release and in later ones. Doing that, at any point and however often, never changes my sample or what it picks next, apart from what my own types leave out of a save.
10. No bytes can crash my program: I get a refusal, or a sampler that's as safe to use as any other. Restoring takes time and memory that follow the bytes' length.

## Other rules
- A weight of -0 counts as 0.
- The items that a smaller capacity keeps are still listed in the same order, even if their tickets are equal.
- If there are several reasons to refuse to save, the first that's found is given, going through the groups in order, with each key before its items.
- If there are several reasons to refuse to restore a save, the first of these is given: a bad length or checksum, an unknown version, another kind, an impossible sampler, the wrong types.
- A save of version 1 that names no known kind is damaged. Version 2 is only known for a weighted sampler.
- A save holds each item and key as a run of bytes. If those can't be read, that counts as the wrong type, even if no type could read them.
- If two keys were saved differently but are equal as the type asked for, that counts as the wrong type, and not as one group twice.
- A save's tickets and gaps are checked against the widest possible range, and not against what its count could have led to.
