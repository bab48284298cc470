# Reviews

## 2027-01-06, of 72d9913
I found one small bug, which stops a user's build. I saw no wrong sample, lost data or slow case.

### Bug: README.md's way to upgrade a saved item doesn't compile
**Input.** README.md says "give your record a new `version` and an `upgrade`, which `restore` applies". This program does that, with the same records as the last test in tests/saved_uniform.tests:

```stet
import bytes { Bytes }
import random
import local/reservoir { Uniform }

data PriceV1 is Bytes { amount: u32 }
data Price { amount: Int }

Price is Bytes {
  version = 2
  fn upgrade(take old: PriceV1) -> Price { Price { amount: Int(old.amount) * 100 } }
}

fn main() {
  var rng = random.new(1), old_one = Uniform<PriceV1>.new(2)
  old_one.offer(PriceV1 { amount: 3 }, edit rng)
  Console.print("{Uniform<Price>.restore(old_one.save()).items()}")
}
```

**Right answer.** It prints `[Price { amount: 300 }]`, as README.md promises and that test expects.

**What it did.** `stet check`, `run` and `build` all stop with `no-format: This type's upgrade would never be called`. It runs once Price's line also says `is_saved = true`. The error and the page that README.md points to both mention that option, but README.md doesn't, and the test passes without it. A program that has run `stet accept` is then stopped again, by `old-bytes`, until it vouches for the package's private type with `encoding.Item:same`. After that, its old saves are upgraded correctly, and just once.

### For the owner to decide
I tried each of these. README.md or NOTES.md names all but the first two.
- **Updating the package stops the build of a program that saves a weighted sampler.** Build one with the release before `set_capacity` (1d0b521), run `stet accept`, and add today's package. It fails with "`Weighted<list<u8>>` was saved as bytes, and this program no longer reads it that way". That's a false alarm: after the `stet accept …Weighted=…SavedWeighted` that the error offers, it builds and reads its old saves. README.md doesn't warn of it.
- **A capacity under 0 or over 2^56 panics in the caller,** with "not a valid Size", and isn't a failure that can be caught. That's so for -1 or 2^63 - 1 from a server's settings, meant as "no limit". README.md gives no upper limit.
- **Shrinking can't be undone.** A sampler of 1,000 items that's set to 0, as by a mistyped setting, loses its sample and refuses every larger capacity from then on.
- **A weighted sampler that's exactly full doesn't cross releases well.** The earlier release refuses today's save of it, so a rollback would stop README.md's `load`. The earlier release's save of it can't grow, even at capacity 0 with nothing ever offered.
- **Reuse goes unnoticed.** After five restarts with one seed, the first run had 21.9% of the sample, against 20.0% with fresh numbers. A sampler merged with its own save counted 2,000 of 1,000 items, and held `[773, 773, 952, 952]`.
- **A save can be restored as the wrong type.** An Int of 5 came back as a Decimal of 0.05, and the list `[104, 105]` as the text "hi".
- **Two panics.** A save with a count of 2^63 - 1 is accepted, and the next offer panics, so one bad machine could stop a collector. `save` panics if a skipped field was all that told two keys apart.

### What I tried
All of it was from separate programs that add the package.
- **Odds.** Chains of grow, shrink, skip, merge and restore, for each sampler, against the exact odds of every ordered pair: 1 to 3 million runs each, with two seeds, and weights from 5e-324 to 1.7e308. Also a shrink partway through a stream of 2^62 items. No bias showed.
- **Ties.** With a source that always gives the same number, shrinking 2 million items kept just those that were listed first, through a save too.
- **Saves.** 31 item types and 6 key types came back equal, including nested optionals, empty records, defaults and versioned records inside others. So did one item of 4.4 GB. For 72 small cases of each sampler, the earlier release wrote the same bytes, apart from version 2.
- **Times.** 2 million groups with patterned keys, 100,000 small merges into large samplers, and growing by one 2 million times. Each took about 2 s at most, and about ten times as long as at a tenth of the size, or less.
- **Other uses.** Items that can't be copied or that contain themselves, records with private fields, samplers gathered in tasks, and README.md's programs.
- **The proofs,** by putting slips in a copy. They still pass if versions 1 and 2 swap meanings in both `save` and `restore`, if a uniform sampler keeps its old gap on shrinking, or if `set_capacity` panics. README.md called the first of those proved, and the next commit corrects that.
