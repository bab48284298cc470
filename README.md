# reservoir
This Stet package keeps a random sample of a fixed size from a stream that's too long to keep, and whose length you needn't know. A server could use it to keep typical requests, and a survey to draw respondents from each region. It has three samplers:
- `Uniform<T>` makes every set of items of the sample's size equally likely.
- `Weighted<T>` has the odds of drawing items one by one, without replacement, each in proportion to its weight.
- `Stratified<K, T>` keeps a separate uniform sample for each group, which a key of type K names.

## Taking a sample
Add the package with `stet add PATH/TO/THIS/FOLDER local/reservoir`. Make a sampler with a capacity, which is the most items that it will keep, and offer it each item of your stream. You can ask for the sample at any time. This program uses all three samplers, and demo/main.stet is a longer one to start from.

```stet
import random
import local/reservoir { Stratified, Uniform, Weighted }

fn main() {
  // Use a fixed seed instead to get the same samples on each run.
  var rng = random.new(Random.bytes(8).load_le64(0))

  var typical = Uniform<Int>.new(3)
  var by_size = Weighted<Int>.new(3)
  var by_region = Stratified<Text, Int>.new(2)
  for id in 0..1000 {
    typical.offer(id, edit rng)
    by_size.offer(id, F64(id), edit rng)
    by_region.offer(if id % 100 == 0 { "islands" } else { "mainland" }, id, edit rng)
  }

  Console.print("{typical.items()} {by_size.items()} {by_region.items()}")
}
```

`items()` lists a uniform sample in random order, and a weighted one in the order of its draws. For a stratified sampler it returns a Map with a list for each group. A uniform or weighted sampler also tells you its `size()` and `capacity()`, and a uniform one has its stream's length in `seen`. A stratified one has `seen(group)`, `capacity_per_group()`, and each group's sampler in `groups`.

- **Random numbers** come from a `random.Rng`, or from any type of yours that has a line for the `Source` trait. Its one method has to return 64 random bits, or the sample will be biased.
- **A capacity is from 0 to 2^56.** Any other panics in the caller, so check one that comes from a setting.
- **A weight is any finite F64 from 0 up.** A negative, infinite or NaN one fails with `BadWeight`. An item that weighs 0 is never picked, even if there's room.
- **A count goes up to 2^63 - 1.** A uniform sampler, or a group's, panics if it's offered an item past that.
- **An item that isn't picked costs a nanosecond or a few,** plus a Map lookup if it's stratified, and takes no random numbers. A pick takes at most two, and O(log capacity) time. But if you go on using an item, `offer` is given a copy even when it isn't picked. So for large items, skip ahead or use a uniform sampler's `offer_all(items, edit rng)`.
- **Memory follows the sample's size.** A stratified sampler keeps a sample for every group that it has seen.

## Skipping
If items are costly to read or build, a uniform or weighted sampler can tell you how much to pass over before its next pick. `skip` fails with `BadSkip` if you'd pass that pick.

```stet
import random
import local/reservoir { Uniform, Weighted }

fn sample_rows(row_count: Int, edit rng: random.Rng) -> Uniform<Text> {
  var sampler = Uniform<Text>.new(10)
  loop {
    sampler.skip(min(sampler.items_to_skip(), row_count - sampler.seen))
    if sampler.seen == row_count { return sampler }
    sampler.offer("row {sampler.seen}", edit rng)
  }
}

fn sample_files(sizes: [F64], edit rng: random.Rng) -> Weighted<Text> {
  var sampler = Weighted<Text>.new(10)
  for number, size in sizes {
    if size <= sampler.weight_to_skip() {
      sampler.skip(size)  // You can also skip the total of many items at once.
    } else {
      sampler.offer("file {number}", size, edit rng)
    }
  }

  sampler
}

fn main() {
  var rng = random.new(Random.bytes(8).load_le64(0))
  rows = sample_rows(1_000_000_000, edit rng)
  files = sample_files(List.filled_by(1000, number => F64(number)), edit rng)
  Console.print("Picked {rows.size()} rows and {files.size()} files: {rows.items()} {files.items()}")
}
```

## Merging
`a.merge(b, edit rng)` makes `a` a sample of both streams, and it can then go on sampling. It fails with `CapacityMismatch` unless the capacities are equal, and otherwise with `CountOverflow` if a uniform sampler's count, or any group's, would pass 2^63 - 1. A refused merge changes nothing, and takes no random numbers.

The streams must be separate, and the random numbers independent: each sampler's, and those that you pass to `merge` and use after it. **Using a seed's numbers twice gives a biased sample,** and `merge` doesn't detect that. Share one generator, or give each worker its own `random.stream(seed, worker_number)` and merge with a stream that no worker had. Don't merge with `random.new(seed)`, which is the same as stream 0.

## Changing the capacity
`set_capacity(capacity, edit rng)` gives a sampler the odds of one that always had that capacity, and it then goes on as usual. On a stratified sampler it applies to every group, including later ones. If a sample doesn't fit, it keeps the items that `items()` would have listed first, and frees the rest. Counts and groups stay as they were, but the amount to skip may change, so ask for it again. Setting the same capacity changes nothing, and takes no random numbers.

Each shrink that drops items takes time that follows the sample's size, so **shrink in one step.**

**A sampler can always shrink, but can only grow until it first drops an item.** After that a larger capacity fails with `CannotGrow`, because the dropped items are gone, and filling the new room with later ones would bias the sample. So keep the old capacity, or start a new sampler. A refused change leaves every group as it was, and takes no random numbers.
- A uniform sampler can grow while `seen` is no more than its capacity, and a stratified one while that's true of every group.
- A weighted sampler can grow while it holds every item of its stream that weighs more than 0. Earlier releases didn't record that, so one that was full when they saved it can't grow.

To merge samplers of different capacities, set both to the smaller:

```stet
import random
import local/reservoir { Uniform }

fn main() {
  var rng = random.new(Random.bytes(8).load_le64(0))
  var quiet = Uniform<Int>.new(100), busy = Uniform<Int>.new(10)
  for id in 0..1000 { quiet.offer(id, edit rng) }
  for id in 1000..10_000 { busy.offer(id, edit rng) }

  capacity = min(quiet.capacity(), busy.capacity())
  quiet.set_capacity(capacity, edit rng)
  busy.set_capacity(capacity, edit rng)
  quiet.merge(busy, edit rng)
  Console.print("Kept {quiet.size()} of {quiet.seen}: {quiet.items()}")
}
```

## Saving and restoring
`save()` turns a sampler into bytes, and `Uniform<T>.restore(saved)` makes the same sampler from them, in any run or on any machine. The other two samplers do the same. Either call can be refused. Your generator isn't saved, and **restarting with the same seed biases the sample.**

Read [SAVING.md](SAVING.md) before you release a program that saves. It shows how to restart and to gather samples from several machines, which types can be saved, and how to change a record without losing its old saves. If your program recorded a weighted sampler's saved types before `set_capacity` existed, it needs [one `stet accept`](SAVING.md#updating-this-package) when it updates.

## What's proved
The compiler proves these rules, whatever the random numbers are. They don't cover the odds, which are only tested. Nor do they rule out a panic, except where they say so.

**What's in a sample**
- A sample has only items that were offered, each at most as often as it was offered. It's never over its capacity, and nothing is dropped while there's room, apart from items that weigh 0, which are never picked. That holds through merges and changes of capacity too.
- A uniform sample, or a group's, has exactly as many items as its capacity or its stream, whichever is less.
- Each item in a sample has a number, called its ticket, and the lowest tickets win. `offer` drops the highest to make room, `merge` keeps the lowest of both sides, `set_capacity` keeps the lowest that fit, and `items` lists the lowest first. Which of several equal tickets `set_capacity` keeps is only tested.
- A sampler holds nothing but its sample, the tickets and a few numbers. A stratified one holds those and a key for each group. How many bytes that takes is only tested.

**Offering, skipping and merging**
- `offer` picks an item exactly when it doesn't fit in the amount left to skip. If it says yes, the item is in the sample. If it says no, the sample has the same items as before, and no random number was used. That `offer_all` picks just what `offer` would is only tested.
- Skipping leaves a uniform sampler just as offering those items would, and skipping one item's weight does the same for a weighted sampler.
- Offering an item to one group leaves every other group as it was, and a merge leaves alone the groups that the other sampler doesn't have.
- Bad weights, skips and merges are refused and change nothing, and no others are refused. A `BadWeight` holds the weight that was refused.

**Changing the capacity**
- A change is refused exactly when it asks for more room after the sampler, or one of its groups, has dropped an item. Items that weigh 0 don't count.
- A refused change, or one to the same capacity, changes nothing and takes no random numbers. Any other gives the sampler, and every group, the new capacity.
- No change of capacity alters the counts, the groups or the order of the groups.

**Saving and restoring**
- The bytes that are written for an item or a key can be read back as its type. That holds because it's checked on every call. That `restore` accepts the whole save, and that saving is refused only when it has to be, are only tested.
- Saving never panics, apart from running out of memory. That's proved for items and keys of one record, which has a condition and a skipped field. Other types are only tested.
- A save that's cut short, added to or changed in any one byte is refused as damaged.
- With Ints for items and keys, no bytes make `restore` panic or run forever, apart from running out of memory. Other types are only tested, and code of yours that checks or upgrades a value could still panic.
- A sampler that `restore` accepts is within its capacity, and has counts that fit its items.
- If this release saves a uniform or weighted sampler and then restores it, the copy has the original's capacity, counts and amount to skip. It can grow exactly when the original could.
- The rest is only tested: that a good save is accepted, that its items, tickets and groups come back, and how an earlier release's saves are read. That includes refusing to grow a weighted sampler that an earlier release saved when it was full.

The proofs are checked with Int, the demo's record or the one in proved.stet as the item type, and mostly with a `random.Rng`. The sampling code never looks inside an item. Three rules are proved for Int alone: that a sampler holds nothing else, that skipping is the same as offering, and what a restored copy has.

## What's only tested
- **The odds are only tested,** and so is the length of each gap between picks. They're only as exact as F64 arithmetic and 52 random bits a draw.
  - Chi-squared tests compare every ordered outcome of short streams with its exact probability, for each sampler, after merges and changes of capacity, and for weights from the smallest F64 to nearly the largest. Longer streams, up to 2^63 - 1 items, get coarser tests, and one that each bit of a uniform sample's positions is fair.
  - Those can miss a bias of about 1%. So each sampler also goes through generated steps beside a slow, plain one that gets the same random numbers, at capacities up to 350 (40 for groups). The samples have to be the same, and the uniform and weighted samplers' gaps have to agree to one part in a billion. That also checks how many random numbers a pick takes.
  - Skipping the total weight of several items is compared with offering them, seed for seed.
- **A sampler's memory follows its size** and not its capacity, in each group, and a full sampler doesn't grow, whatever is offered, skipped or merged. Tests count the bytes allocated, and a script runs streams of 20 million items under a memory limit. It also checks that a smaller capacity gives memory back.
- **Restoring changes nothing.** Each sampler goes through generated steps beside one that's saved and restored before every step, with equal tickets and extreme weights and luck. Saves of versions 1 and 2 are kept, and have to go on being read.
- **A forged sampler is safe to use.** Tests change each byte of a save under a good checksum, and use whatever is accepted. They also try samplers at and beyond the limits on tickets and gaps, which were worked out by hand in core/limits.stet.
- **A sample is either refused or restored.** Each sampler saves generated samples of deep trees, skipped fields and types whose reader refuses or merges values, beside a plain model of what should come back. `save` only borrows the sampler, so the compiler rules out its changing it.
- **A refused save or restore gives the right reason.** Only the reasons that are named above are proved.
- **A harmful change to a saved record stops the build.** Scripts add the package to a program of their own, record its types, and try harmful changes, safe ones and SAVING.md's upgrade.
- **A save's size follows its sample, and restoring takes memory that follows the bytes,** even when the bytes state huge sizes. A script saves and restores a million items under a memory limit, and another runs the programs on both pages.

## What's checked at run time
These panic if they fail. Tests try them with extreme weights and random numbers.
- The floating-point arithmetic never gives a NaN or an infinity where a number is needed, or a negative gap.
- An offer doesn't take a uniform sampler's count, or a group's, past 2^63 - 1.

The times on this page were measured by hand, and nothing checks them. Nor does anything check that restoring takes time in proportion to the bytes, which was measured up to 20 million items.
