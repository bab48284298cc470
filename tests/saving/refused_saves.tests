// A save either can be restored as the same types, or is refused and changes nothing.
import bytes { Bytes }
import json
import random
import reservoir { CannotSave, Stratified, Uniform, Weighted }
import ../support/values { Bounds, nested }

// Returns 999 texts, and then one nested list.
fn bodies(depth: Int) -> List<json.Tree> {
  List.filled_by(1000, at => if at < 999 { json.from_text("body {at}") } else { nested(depth) })
}

data Request { id: Int, body: json.Tree }

test "a sample is restored or refused, however deep its last tree is" {
  depth = each(100, 101, 10_000)

  // The tree is an item, a field of one, and a field of one in the second group.
  var rng = random.new(1)
  var by_count = Uniform<json.Tree>.new(1000), by_weight = Weighted<Request>.new(1000)
  var by_group = Stratified<Int, Request>.new(1000)
  by_count.offer_all(bodies(depth), edit rng)
  for id, body in bodies(depth) {
    by_weight.offer(Request { id, body }, 1.0, edit rng)
    by_group.offer(id / 500, Request { id, body }, edit rng)
  }

  samples = (by_count.items(), by_weight.items(), by_group.items())
  if depth <= 100 {
    expect Uniform<json.Tree>.restore(by_count.save()).items() == samples.0
    expect Weighted<Request>.restore(by_weight.save()).items() == samples.1
    expect Stratified<Int, Request>.restore(by_group.save()).items() == samples.2
  } else {
    expect by_count.save() fails :unreadable_item
    expect by_weight.save() fails :unreadable_item
    expect by_group.save() fails :unreadable_item
  }

  expect (by_count.items(), by_weight.items(), by_group.items()) == samples
  expect by_count.size() == 1000 and by_count.seen == 1000 and by_weight.size() == 1000
  expect by_group.groups.map((_, group) => (group.size(), group.seen)) == [(500, 500), (500, 500)]
}

// `good` and `twin` come back equal, and `bad` doesn't come back.
const bad = Bounds { a: 1, b: 2 }
const good = Bounds { a: -1, b: 2 }
const twin = Bounds { a: -1, b: 3 }

test "an item that needs its skipped field is refused, until it leaves the sample" {
  var rng = random.new(1), sampler = Uniform<Bounds>.new(2)
  sampler.offer(bad, edit rng)
  expect sampler.save() fails :unreadable_item
  expect sampler.items() == [bad]

  sampler.set_capacity(0, edit rng)
  restored = Uniform<Bounds>.restore(sampler.save())
  expect restored.size() == 0 and restored.seen == 1
}

test "a skipped field that the item can do without is just lost" {
  var rng = random.new(1), sampler = Uniform<Bounds>.new(2)
  sampler.offer(good, edit rng)
  expect Uniform<Bounds>.restore(sampler.save()).items() == [Bounds { a: -1, b: 0 }]
}

test "a key that needs its skipped field is refused" {
  var rng = random.new(1), sampler = Stratified<Bounds, Int>.new(2)
  sampler.offer(bad, 7, edit rng)
  expect sampler.save() fails :unreadable_key
  expect sampler.items()[bad] == [7]
}

// Offers each item under its key, and saves the sampler.
fn save_groups(offers: [(Bounds, Bounds)]) -> List<u8> {
  var rng = random.new(1), sampler = Stratified<Bounds, Bounds>.new(2)
  for (key, item) in offers { sampler.offer(key, item, edit rng) }
  sampler.save()
}

test "the reason is the first that's found, group by group, with each key before its items" {
  expect save_groups([(good, bad), (bad, good)]) fails :unreadable_item
  expect save_groups([(bad, good), (good, bad)]) fails :unreadable_key
  expect save_groups([(bad, bad)]) fails :unreadable_key
  expect save_groups([(good, good), (twin, bad)]) fails :equal_keys
}

test "a bad item only stops a save once it's in the sample, and the sampler can still grow" {
  var rng = random.new(1), sampler = Weighted<Bounds>.new(1), other = Weighted<Bounds>.new(1)
  sampler.offer(bad, 0.0, edit rng)
  sampler = Weighted<Bounds>.restore(sampler.save())
  expect sampler.items() == []

  other.offer(bad, 1.0, edit rng)
  sampler.merge(other, edit rng)
  expect sampler.save() fails :unreadable_item
  sampler.set_capacity(2, edit rng)
  expect sampler.capacity() == 2 and sampler.items() == [bad]
}

test "a stranger's body can always be saved as bytes, as text or as raw JSON" {
  body = "[".repeat(10_000) + "]".repeat(10_000)
  raw = json.RawJson.read_json(body) else panic("raw JSON can have any depth")
  item = (copy body.bytes, body, raw)
  var rng = random.new(1), sampler = Uniform<(List<u8>, Text, json.RawJson)>.new(1)
  sampler.offer(item, edit rng)
  restored = Uniform<(List<u8>, Text, json.RawJson)>.restore(sampler.save()).items()[0]
  expect restored.0 == item.0 and restored.1 == body and restored.2.text() == body
}

data Pair { a: Int, b: Int = 0 }
Pair is Bytes { skip b }

fn sampler_of(keys: [Pair]) -> Stratified<Pair, Int> {
  var rng = random.new(1), sampler = Stratified<Pair, Int>.new(2)
  for at, key in keys { sampler.offer(key, at, edit rng) }
  sampler
}

test "keys that differ only in a skipped field are refused, and keep their groups" {
  keys = [Pair { a: 1, b: 2 }, Pair { a: 1, b: 3 }]
  sampler = sampler_of(keys)
  expect sampler.save() fails :equal_keys
  expect sampler.items() == Map.of_pairs([(keys[0], [0]), (keys[1], [1])])
}

test "keys that differ in a saved field just lose the skipped one" {
  saved = sampler_of([Pair { a: 1, b: 2 }, Pair { a: 2, b: 3 }]).save()
  expect Stratified<Pair, Int>.restore(saved).items()
    == Map.of_pairs([(Pair { a: 1, b: 0 }, [0]), (Pair { a: 2, b: 0 }, [1])])
}

expect "{CannotSave.unreadable_item}".starts_with("can't save an item that couldn't be restored")
expect "{CannotSave.unreadable_key}".starts_with("can't save a key that couldn't be restored")
expect "{CannotSave.equal_keys}".starts_with("can't save two groups whose keys would be equal")
