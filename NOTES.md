# Notes

## Open questions about the spec
- Is it acceptable that `save` panics if the user's own code does, such as a function that a `where` calls? Rule 13 needs each value to be read back, which runs that code, and a package can't catch a panic without a grant for tasks. We take rule 14 to cover only the package's code. Such a save would have made `restore` panic.

## Rules that must always hold
1. In a uniform sample, no set of items is likelier than another of the same size.
2. A weighted sample has the odds of drawing items one by one, without replacement, each in proportion to its weight.
3. My sample has only items that I offered, each at most as often as I offered it. It's never over its capacity, and nothing is dropped while there's room.
4. Skipping ahead, or merging samplers of separate streams, doesn't change the odds.
5. What happens in one group never changes another group's sample.
6. A bad weight, skip or merge is refused, and leaves my sampler as it was, in every group. A merge that would take any count past 2^63 - 1 is a bad one.
7. Memory follows the sample's size, in each group, however long the stream is. So does the size of a save.
8. Saving and restoring, at any point and however often, never changes my sample or what it picks next, apart from what my own types leave out of a save.
9. No bytes can crash my program: I get a refusal, or a sampler that's as safe to use as any other. Restoring takes time and memory that follow the bytes' length.
10. Later releases go on reading today's saves.
11. A change of capacity happens in full, in every group, or leaves my sampler as it was.
12. Changing the capacity never changes a count.
13. If saving gives me bytes, restoring them as the same types succeeds.
14. A refused save doesn't crash my program, and leaves my sampler as it was.

## Other rules
- A weight of -0 counts as 0.
- A stratified sample is uniform in each group, with one capacity for all groups.
- A refused merge takes no random numbers. If the capacities differ and a count would overflow too, it's refused for its capacity.
- Saving is refused only if restoring would be. It gives the first reason that it finds, going through the groups in order, with each key before its items.
- If there are several reasons to refuse to restore a save, the first of these is given: a bad length or checksum, an unknown version, another kind, an impossible sampler, the wrong types.
- A save of version 1 that names no known kind is damaged. Version 2 is only known for a weighted sampler.
- A save holds each item and key as a run of bytes. If those can't be read, that counts as the wrong type, even if no type could read them.
- If two keys were saved differently but are equal as the type asked for, that counts as the wrong type, and not as one group twice.
- A type that contains itself needn't be savable.
- A save's tickets and gaps are checked against the widest possible range, and not against what its count could have led to.
- A smaller capacity keeps the items that would have been listed first, in that order, even if tickets are equal. It frees the memory of the rest.
- A larger capacity is refused if the sampler, or any of its groups, has dropped an item: by passing over it, skipping it, replacing it, or losing it in a merge or to a smaller capacity. A sampler that's exactly full can still grow, and items that weigh 0 don't count as dropped.
- A refused change of capacity takes no random numbers. Nor does setting the capacity that a sampler already has, which changes nothing.
- A save of version 1 doesn't say whether a full weighted sampler has dropped an item, so it's taken to have. One that's full and has dropped nothing is saved as version 2. Every other sampler is saved as version 1, which earlier releases can read.
