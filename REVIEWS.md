# Reviews

## 2027-01-06, of 72d9913
I found one small bug, which stops a user's build. I saw no wrong sample, lost data or slow case.

### Bug: README.md's way to upgrade a saved item doesn't compile
**Input.** README.md says "give your record a new `version` and an `upgrade`, which `restore` applies". This program does that, with the same records as the last test in tests/saved_uniform.tests:

```stet
import bytes { Bytes }
import random
import local/reservoir { Uniform }

data PriceV1 is Bytes { amount: u32 }
data Price { amount: Int }

Price is Bytes {
  version = 2
  fn upgrade(take old: PriceV1) -> Price { Price { amount: Int(old.amount) * 100 } }
}

fn main() {
  var rng = random.new(1), old_one = Uniform<PriceV1>.new(2)
  old_one.offer(PriceV1 { amount: 3 }, edit rng)
  Console.print("{Uniform<Price>.restore(old_one.save()).items()}")
}
```

**Right answer.** It prints `[Price { amount: 300 }]`, as README.md promises and that test expects.

**What it did.** `stet check`, `run` and `build` all stop with `no-format: This type's upgrade would never be called`. It runs once Price's line also says `is_saved = true`. The error and the page that README.md points to both mention that option, but README.md doesn't, and the test passes without it. A program that has run `stet accept` is then stopped again, by `old-bytes`, until it vouches for the package's private type with `encoding.Item:same`. After that, its old saves are upgraded correctly, and just once.

### For the owner to decide
I tried each of these. README.md or NOTES.md names all but the first two.
- **Updating the package stops the build of a program that saves a weighted sampler.** Build one with the release before `set_capacity` (1d0b521), run `stet accept`, and add today's package. It fails with "`Weighted<list<u8>>` was saved as bytes, and this program no longer reads it that way". That's a false alarm: after the `stet accept …Weighted=…SavedWeighted` that the error offers, it builds and reads its old saves. README.md doesn't warn of it.
- **A capacity under 0 or over 2^56 panics in the caller,** with "not a valid Size", and isn't a failure that can be caught. That's so for -1 or 2^63 - 1 from a server's settings, meant as "no limit". README.md gives no upper limit.
- **Shrinking can't be undone.** A sampler of 1,000 items that's set to 0, as by a mistyped setting, loses its sample and refuses every larger capacity from then on.
- **A weighted sampler that's exactly full doesn't cross releases well.** The earlier release refuses today's save of it, so a rollback would stop README.md's `load`. The earlier release's save of it can't grow, even at capacity 0 with nothing ever offered.
- **Reuse goes unnoticed.** After five restarts with one seed, the first run had 21.9% of the sample, against 20.0% with fresh numbers. A sampler merged with its own save counted 2,000 of 1,000 items, and held `[773, 773, 952, 952]`.
- **A save can be restored as the wrong type.** An Int of 5 came back as a Decimal of 0.05, and the list `[104, 105]` as the text "hi".
- **Two panics.** A save with a count of 2^63 - 1 is accepted, and the next offer panics, so one bad machine could stop a collector. `save` panics if a skipped field was all that told two keys apart.

### What I tried
All of it was from separate programs that add the package.
- **Odds.** Chains of grow, shrink, skip, merge and restore, for each sampler, against the exact odds of every ordered pair: 1 to 3 million runs each, with two seeds, and weights from 5e-324 to 1.7e308. Also a shrink partway through a stream of 2^62 items. No bias showed.
- **Ties.** With a source that always gives the same number, shrinking 2 million items kept just those that were listed first, through a save too.
- **Saves.** 31 item types and 6 key types came back equal, including nested optionals, empty records, defaults and versioned records inside others. So did one item of 4.4 GB. For 72 small cases of each sampler, the earlier release wrote the same bytes, apart from version 2.
- **Times.** 2 million groups with patterned keys, 100,000 small merges into large samplers, and growing by one 2 million times. Each took about 2 s at most, and about ten times as long as at a tenth of the size, or less.
- **Other uses.** Items that can't be copied or that contain themselves, records with private fields, samplers gathered in tasks, and README.md's programs.
- **The proofs,** by putting slips in a copy. They still pass if versions 1 and 2 swap meanings in both `save` and `restore`, if a uniform sampler keeps its old gap on shrinking, or if `set_capacity` panics. README.md called the first of those proved, and the next commit corrects that.

## 2027-01-06, of 065b5c4
This second review looked where the one above didn't. I found one bug, which loses a saved sample, and one small one, which stops a user's build. I saw no wrong odds.

### Bug: one deep `json.Tree` makes a whole save unreadable, and `save` gives no warning
**Input.** A server samples its requests as JSON, each a path and a body. One caller sends a 200-byte body that's nested 100 deep, which the JSON reader accepts. Beside its path, it's 101 deep.

```stet
import json
import random
import local/reservoir { Uniform }

fn main() {
  body = json.try_decode<json.Tree>("[".repeat(100) + "]".repeat(100)) else panic("it parses")
  var rng = random.new(1), sampler = Uniform<json.Tree>.new(1000)
  for _ in 0..999 { sampler.offer(:text("ordinary"), edit rng) }
  sampler.offer(:list([:text("/orders"), body]), edit rng)
  saved = sampler.save()
  Console.print("Saved {sampler.size()} items")
  Console.print("Restored {Uniform<json.Tree>.restore(saved).size()} items")
}
```

**Right answer.** It restores 1,000 items, since NOTES.md's rule 8 says that saving and restoring never changes a sample. Or else it doesn't compile, which README.md promises for a type that contains itself, as a Tree does. Either way, `save` shouldn't return bytes that `restore` refuses.

**What it did.** It compiled, printed "Saved 1000 items", and failed with `:wrong_types`, "the save's items or keys can't be read as the types asked for", though the type is the same. So the 999 ordinary items and the count are lost too. README.md's restarting program would have replaced its last good save by then, and would fail at every start. Weighted and stratified samplers of a record with such a Tree in a field do the same, and one item costs every group. With 99 in place of 100, it works. So does a bare body of 100, so it takes a program that puts the body inside a larger Tree, or builds a deep one itself.

### Small bug: some ordinary records and variants can't be saved as README.md says
**Input.** Call `save` on a `Stratified<Country, Int>`, with `type Country = gh | ne`. Those are Ghana and Niger, so any variant of all the two-letter country codes has them. Or save items of `type Status = processing | ok`, or of `data Visit { request: Text, cookie: Text }`.

**Right answer.** It saves. README.md says that `data` records and variants "need nothing from you".

**What it did.** The build stops with "`gh` and `ne` have the same hash", and likewise for the others. No data is harmed, and the error's advice works: `Country is Bytes { ne as "niger" }`. README.md mentions the hashes only as a cause of mix-ups.

### For the owner to decide
I tried each of these.
- **Stet's check of saved types can't tell a safe change to an item from one that loses the sample.** Save items of `data Req { id: Int, path: Text = "", ms: Int? }`, with no line for Bytes, and run `stet accept`. Adding a field with a default, which is safe, stops the build with an `old-bytes` error about the package's private `Item`. Renaming `path`, dropping it or making `ms` a `Duration?` gives the very same error, which names no field. After the `stet accept …Item:same` that it offers, the first two leave the save unreadable, and the third turns a 5 into 0.005ms. With `data Req is Bytes`, the rename and the Duration are caught by name. README.md doesn't recommend that line, or say that a renamed or dropped field makes a save unreadable.
- **A skipped field can cost the whole save, and not just that field,** which is all that README.md warns of. With `data R { a: Int, b: Int = 0 } where a <= b` and `skip b`, `R { a: 1, b: 2 }` is saved, and `restore` fails with `:wrong_types`.
- **An upgrade that makes two keys equal refuses the whole save,** as NOTES.md implies. I lowercased the keys of a sampler that had "North" and "north".
- **Shrinking in small steps is slow.** Going from 200,000 items to 100,000 took 15 ms at once, and 124 s one at a time, for the same sample. README.md gives no cost for `set_capacity`.
- **A Source with only 63 random bits biases the sample without warning.** README.md does ask for 64. With the top bit always 0, as from a generator of non-negative Ints, 60% of a uniform sample came from the first half of the stream.

### What I tried
All of it was from separate programs that add the package. Apart from the above, it all worked.
- **Other targets.** Native, development, JavaScript and Wasm builds gave the same checksum over 3,000 saves of each sampler, and each restored its own. They had capacities from 0 to 2^56, shrinks, and tiny and huge weights.
- **Library types as items.** RawJson nested 5,000 deep, a number of 200,000 digits, the extremes of Duration, Moment, Date, Timestamp and i128, addresses, UUIDs, and optionals inside Box, Frozen and distinct types.
- **Versions of items and keys.** Two upgrades in a row, and Text upgraded to a record. An older type is refused a newer save, and doesn't misread it.
- **Large forgeries,** in development and optimized builds: one misplaced or NaN ticket at the end of a million, and one impossible group after a million good ones. All were refused.
- **A user's program.** `stet release` with NaN items, tuple keys and a Source that uses the Random port. Eight tasks offering to and shrinking one sampler in `shared_state`, with exact counts. Seven ways to edit `groups` from outside, none of which compiles.
- **Odds.** 400,000 runs of five restarts with seeds that count up, and 200,000 trees of merges over 64 unequal weighted workers. No bias showed.
- **Times.** A billion offers, weights that only rise, and a million groups with long Text keys, through a save too. An item that isn't picked took about 2 ns if uniform, 6 ns if weighted, and 80 ns if its weight was 1e-310.
