# Notes

## Open questions about the spec
- Does "plain records" include a type that contains itself, such as a tree? We assume not, so saving one is a compile error. Allowing it would give every `save` a failure to handle, for items that are nested too deeply to read back.
- How exactly must an impossible sampler be spotted? We refuse any ticket or gap that's beyond what the most extreme weights and luck can give, with a margin for rounding. We don't work out whether this very count of items could have led to it.

## Rules that must always hold
1. In a uniform sample, no set of items is likelier than another of the same size.
2. A weighted sample has the odds of drawing items one by one, without replacement, each in proportion to its weight.
3. My sample has only items that I offered, each at most as often as I offered it. It's never over its capacity, and nothing is dropped while there's room.
4. Skipping ahead, or merging samplers of separate streams, doesn't change the odds.
5. What happens in one group never changes another group's sample.
6. A bad weight, skip or merge is refused, and leaves my sampler as it was, in every group. A merge that would take any count past 2^63 - 1 is a bad one.
7. Memory follows the sample's size, in each group, however long the stream is. So does the size of a save.
8. Saving and restoring, at any point and however often, never changes my sample or what it picks next.
9. No bytes can crash my program: I get a refusal, or a sampler that's as safe to use as any other. Restoring takes time and memory that follow the bytes' length.
10. Later releases go on reading today's saves.

## Other rules
- A weight of -0 counts as 0.
- A stratified sample is uniform in each group, with one capacity for all groups.
- A refused merge takes no random numbers. If the capacities differ and a count would overflow too, it's refused for its capacity.
- If there are several reasons to refuse a save, the first of these is given: a bad length or checksum, an unknown version, another kind, an impossible sampler, the wrong types.
- A save of a known version that names no known kind is damaged.
- A save holds each item and key as a run of bytes. If those can't be read, that counts as the wrong type, even if no type could read them.
- If two keys were saved differently but are equal as the type asked for, that counts as the wrong type, and not as one group twice.
