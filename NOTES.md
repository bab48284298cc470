# Notes

## Open questions about the spec
- Is a stratified sample uniform within each group, with one capacity for all groups? We assume so. For weights, or a capacity for each group, a caller can keep a Map of samplers.
- Does "separately gathered" include other machines? We assume not. Samplers merge within one program, and have no saved form.
- Should a merge refuse samplers that had the same seed? We assume not, since the spec asks for independent ones. It could look for equal tickets, but that would miss some, and would now and then refuse large samples that are independent.
- Is a merge past 2^63 - 1 items a bad merge, to be refused under rule 6? We assume that it's the caller's mistake, so it panics. Refusing it would give every merge of uniform or stratified samplers a second failure to handle.

## Rules that must always hold
1. In a uniform sample, no set of items is likelier than another of the same size.
2. A weighted sample has the odds of drawing items one by one, without replacement, each in proportion to its weight.
3. My sample has only items that I offered, each at most as often as I offered it. It's never over its capacity, and nothing is dropped while there's room.
4. Skipping ahead, or merging samplers of separate streams, doesn't change the odds.
5. What happens in one group never changes another group's sample.
6. A bad weight, skip or merge is refused, and leaves my sampler as it was.
7. Memory follows the sample's size, in each group, however long the stream is.

## Other rules
- A weight of -0 counts as 0.
