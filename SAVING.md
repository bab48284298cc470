# Saving and restoring a sampler
This page is for a program that keeps its sample between runs, or sends it to another machine. [README.md](README.md) introduces the samplers, and says what's proved and what's only tested.

`save()` returns bytes for you to store or send, or fails if they couldn't be restored. Either way, it leaves the sampler as it was. `restore` makes the same sampler from them, in any run or on any machine. Neither takes random numbers. The bytes carry a version, and later releases will go on reading today's. Earlier releases can read them too, unless they're of a weighted sampler that's full and has dropped nothing, which is saved as version 2. Every other sampler is saved as version 1. That doesn't say whether a full weighted sampler has dropped an item, so one that an earlier release saved when it was full can't grow.

## Restarting
Your generator isn't saved. **Restarting with the same seed biases the sample,** since its numbers are used twice. So give each run a new seed, as this does:

```stet
import io
import random
import local/reservoir { Uniform }

fn load() -> Uniform<Text> {
  saved = io.read("sample.bin") catch e {
    if e.reason is :missing { return Uniform.new(3) }
    fail e
  }

  Uniform<Text>.restore(saved)
}

fn main() {
  var rng = random.new(Random.bytes(8).load_le64(0)), sampler = load()
  for _ in 0..1000 { sampler.offer("request {sampler.seen}", edit rng) }
  io.save("sample.bin", sampler.save())
  Console.print("Of {sampler.seen} so far: {sampler.items()}")
}
```

## Gathering from several machines
To sample several machines, merge one save from each. **Merging two saves of one stream counts its items twice,** and `merge` doesn't detect that. So take only each machine's latest save, and start from an empty sampler each time that you merge them.

```stet
import random
import local/reservoir { Uniform }

data Request { machine: Int, id: Int }

// Each machine runs this with its own number, and sends back the bytes.
fn gather(seed: u64, machine: Int, request_count: Int) -> List<u8> {
  var rng = random.stream(seed, machine), sampler = Uniform<Request>.new(3)
  for id in 0..request_count { sampler.offer(Request { machine, id }, edit rng) }
  sampler.save()
}

fn main() {
  seed = Random.bytes(8).load_le64(0)
  saves = [gather(seed, 0, 10), gather(seed, 1, 5000), gather(seed, 2, 300)]

  // No machine had this stream.
  var rng = random.stream(seed, saves.size), merged = Uniform<Request>.new(3)
  for saved in saves { merged.merge(Uniform<Request>.restore(saved), edit rng) }
  Console.print("Of {merged.seen} in all: {merged.items()}")
}
```

## When restoring is refused
`restore` fails with a `BadSave`, which prints as a sentence:

| Case | The bytes |
|-|-|
| `:damaged` | Were cut short, added to or changed, were never a save, or describe an impossible sampler |
| `:unknown_version(version)` | Are an intact save of a version that this release doesn't know |
| `:other_kind(kind)` | Are an intact save of another kind of sampler |
| `:wrong_types` | Have items or keys that can't be read as the types that you asked for |

The checksum only catches accidents, so anyone can forge a possible sampler. That includes one whose count is already 2^63 - 1, which panics at the next offer like any other.

## Which types can be saved
Numbers, text, `data` records, variants, and lists, tuples and Maps of them need nothing from you, but see "Changing a saved record" before you release. If two names have the same hash, the build stops and says how to rename one. A record with private fields needs the line `T is Bytes`, and generic code can ask for `T: Owned + Copy + Savable`. A type that can't be copied, or that contains itself, can be sampled, but saving it doesn't compile. The exception is a `json.Tree`, which can be saved if it's nested at most 100 levels deep, and its JSON is under 1 GiB. If your line for Bytes skips a field, that field comes back as its default.

## Mix-ups that go undetected
A save doesn't name its types, so it's restored as any that its values fit:
- An empty sample can be restored with any item type, and a sampler with no groups with any key type.
- Integers of any width, Bools, Chars, Decimals, Durations, Moments and dates are all saved as whole numbers. An Int of 1 can come back as `true`, as a microsecond or as 0.01.
- Text passes for a list of bytes, and those for text if they're UTF-8. An F32 passes for an F64, a `T` for a `T?` and back, and a refined or distinct type for the one beneath it. Lists, Sets, tuples and Maps can pass for each other.
- Records and variants are matched by 16-bit hashes of their fields' and cases' names, and not by their own. A field that wasn't saved is filled in if it's optional or has a default.
- Nothing shows that a unit or a meaning has changed. For that, upgrade your record (below).

## When saving is refused
`save` reads each item and key back, and fails with a `CannotSave` in place of returning bytes that `restore` would refuse. That prints as a sentence too. You still have your sampler, and your last good save. Reading runs any code of yours that checks a value, such as a function that a `where` calls, so that mustn't panic when a skipped field has its default.

| Case | Why | It can be saved again |
|-|-|-|
| `:unreadable_item` | An item can't be read back as its type. It may have a `json.Tree` that's over 100 levels deep, or a condition that's false once a skipped field has its default | Once that item has left the sample |
| `:unreadable_key` | The same, of a group's key | Never, since a sampler keeps every group |
| `:equal_keys` | Two groups' keys would come back equal, as when they differ only in a skipped field | Never, so choose keys that are saved whole |

**To sample bodies from strangers, keep them as bytes, as Text or as `json.RawJson`,** which can be saved however deep they are, and parse them when you use the sample. With a Tree, one caller could hold up your saves for as long as their request stays in the sample. It isn't enough that the body parsed, since putting it inside a larger Tree makes it deeper. If you do need Trees, test the whole of each one with `tree.is_within(json.max_size, 100)`, and offer a placeholder for one that fails, so that it's still counted.

```stet
import io
import json
import random
import local/reservoir { CannotSave, Uniform }

data Call { path: Text, body: json.RawJson }

fn save(sampler: Uniform<Call>) {
  io.save("calls.bin", sampler.save()) catch CannotSave(reason) {
    Log.line("keeping the last save: {reason}")
  }
}

fn main() {
  var rng = random.new(Random.bytes(8).load_le64(0)), sampler = Uniform<Call>.new(1000)
  for sent in [`{"id":1}`, "[".repeat(10_000) + "]".repeat(10_000)] {
    body = json.RawJson.read_json(sent) else continue
    sampler.offer(Call { path: "/orders", body }, edit rng)
  }

  save(sampler)
  Console.print("Saved {Uniform<Call>.restore(io.read("calls.bin")).size()} calls")
}
```

## Changing a saved record
Declare an item or a key like this, and put even a single number in a record. Before each release, run `stet accept` to record your saved types, and commit the folder saved/. From then on, a change that would lose or misread an old save stops your build, and the error names the field, or shows a value that no longer fits. That covers the records inside this one too.

```stet
import bytes { Bytes }

data Request { id: Int, path: Text = "", ms: Int? }
Request is Bytes { is_saved = true }
```

| To | Do this | In an old save |
|-|-|-|
| Add a field | Give it a default, or make it optional | It gets its default, or none |
| Reorder fields, make one optional, or widen an integer or a `where` | Just change it | Nothing changes |
| Rename `path` to `url` | Keep its saved name, with `Request is Bytes { is_saved = true; url as "path" }` | It keeps its value |
| Drop `path` | Retire its name, with `Request is Bytes { is_saved = true; removed = ["path"] }` | Its value is lost |
| Change a field's type, unit or default, add a required field, or narrow a `where` | Upgrade the record (below) | It's converted |

After most of those, your earlier release can't read the new saves, which matters if you roll back.

Stet can't notice everything (`stet doc SCHEMAS`). It misses a unit or a meaning that changes while the field's name and type stay the same. It also misses a change to a key that makes two saved keys equal, such as dropping the field that told them apart or upgrading them to the same value, after which `restore` refuses that save as `:wrong_types`.

**If the build stops with "The code that reads or writes `Item` has changed".** `Item` is this package's wrapper around your type, so expect that after every change to your record, even a safe one. First fix any other `old-bytes` errors, which name your own types. Then run this, with your own main file:

```sh
stet accept src/main.stet from_deps/local_reservoir/core/encoding.Item:same
```

That only vouches for the wrapper, so a harmful change to your record is still stopped. Don't use the `:lost` that the errors also offer, which gives up your old saves, or `:same` on a type of your own, except as below. There are two cases where vouching for `Item` isn't safe:
- **You last ran `stet accept` with an earlier release of this package,** and your record has no line for Bytes. Its fields weren't recorded then. So undo your change, run `stet accept` with this release, and make the change again.
- **You changed an item or a key that isn't a record or a variant,** such as an Int to a Duration. Nothing checks that, so restore the save as the old type, or start a new sample.

### Upgrading a record
Say that you released this, and ran `stet accept`:

```stet
import bytes { Bytes }
import io
import random
import local/reservoir { Uniform }

data Price { dollars: u32 }
Price is Bytes { is_saved = true }

fn main() {
  var rng = random.new(Random.bytes(8).load_le64(0)), sampler = Uniform<Price>.new(10)
  sampler.offer(Price { dollars: 3 }, edit rng)
  io.save("prices.bin", sampler.save())
}
```

To change to cents, keep the old record under another name, and give the new one `version = 2` and an `upgrade`. Its line needs `is_saved = true`, and so does the line of any item or key that holds it, even if they had none before.

```stet
import bytes { Bytes }
import io
import local/reservoir { Uniform }

data PriceV1 is Bytes { dollars: u32 }
data Price { cents: Int }

Price is Bytes {
  is_saved = true
  version = 2
  fn upgrade(take old: PriceV1) -> Price { Price { cents: Int(old.dollars) * 100 } }
}

fn main() {
  sampler = Uniform<Price>.restore(io.read("prices.bin"))
  Console.print("{sampler.items()}")
  io.save("prices.bin", sampler.save())
}
```

Then, if you've recorded your saved types, run the `stet accept` command above. The program prints `[Price { cents: 300 }]` on every run, since a save has each record's version. Keep PriceV1 for as long as you have old saves. `stet doc HOW.migrate` has more.

An upgrade has to convert every old value. If `dollars` was an Int, multiplying it could overflow, so the build stops with "may fail on a value that was saved". Say what you really saved, as in `data PriceV1 is Bytes { dollars: Int } where 0 <= dollars <= 1_000_000_000`, and add `src/main.Price:same` to that command. A save with a price outside that range is then refused.

## Updating this package
A program that recorded a weighted sampler's saved types before `set_capacity` existed needs one `stet accept` when it updates. Its build stops with "`Weighted<list<u8>>` was saved as bytes, and this program no longer reads it that way". The type was only renamed, so run the command that the error offers for that, which has `Weighted=` and ends in `SavedWeighted`. Your old saves are then read as before. Don't use the one that ends in `:lost`.
