// Restores saves as another kind of sampler, or with other types of items and keys. Some of those
// are refused, some go undetected, and some are upgrades.
import bytes { Bytes }
import random
import reservoir { Stratified, Uniform, Weighted }
import ../support/samplers { save_of, survey, weighted_of }
import ../support/values { Respondent }

test "a weighted sampler's save is refused as another kind or type" {
  var rng = random.new(1)
  saved = weighted_of(each(1, 1_000_000_000), 0, [1.0, 2.0], edit rng).save()
  expect saved.size < 300
  expect Weighted<Text>.restore(saved) fails :wrong_types
  expect Uniform<Int>.restore(saved) fails :other_kind(:weighted)
  expect Weighted<Int>.restore(save_of(5, [10, 20, 30])) fails :other_kind(:uniform)
}

test "a stratified sampler's save is refused as another kind, key type or item type" {
  var rng = random.new(1)
  saved = survey(each(1, 1_000_000_000), [("north", 2), ("south", 1)], edit rng)
  expect saved.size < 300
  expect Stratified<Int, Respondent>.restore(saved) fails :wrong_types
  expect Stratified<Text, Int>.restore(saved) fails :wrong_types
  expect Uniform<Respondent>.restore(saved) fails :other_kind(:stratified)

  uniform = save_of(5, [10, 20, 30])
  expect Stratified<Text, Int>.restore(uniform) fails :other_kind(:uniform)
}

data Request { id: Int, path: Text }
data Reply { id: Int, status: Int }
data Visit { path: Text, id: u8, referrer: Text? }
type Dollars = Decimal(2)

test "items that can't be read as the type asked for are refused" {
  requests = save_of(2, [Request { id: 1, path: "/" }])
  expect Uniform<Request>.restore(requests).items() == [Request { id: 1, path: "/" }]
  expect Uniform<Reply>.restore(requests) fails :wrong_types
  expect Uniform<Int>.restore(requests) fails :wrong_types
  expect Uniform<Text>.restore(save_of(2, [10])) fails :wrong_types
  expect Uniform<F64>.restore(save_of(2, [10])) fails :wrong_types
  expect Uniform<Int>.restore(save_of(2, [1.0])) fails :wrong_types
  expect Uniform<u8>.restore(save_of(2, [10, 300])) fails :wrong_types
}

test "types that are written alike can be mixed up" {
  requests = save_of(2, [Request { id: 1, path: "/" }])
  expect Uniform<Visit>.restore(requests).items() == [Visit { path: "/", id: 1, referrer: none }]
  expect Uniform<Text>.restore(Uniform<Int>.new(2).save()).size() == 0

  one = save_of(2, [1])
  expect Uniform<u8>.restore(one).items() == [1]
  expect Uniform<Bool>.restore(one).items() == [true]
  expect Uniform<Duration>.restore(one).items() == [1us]
  expect "{Uniform<Dollars>.restore(one).items()}" == "[0.01]"
  expect Uniform<Int?>.restore(one).items() == [some(1)]
  expect Uniform<F64>.restore(save_of<F32>(2, [1.5])).items() == [1.5]
  expect Uniform<List<u8>>.restore(save_of<Text>(2, ["a"])).items() == [[97]]

  pair = save_of<List<Text>>(2, [["a", "b"]])
  expect Uniform<(Text, Text)>.restore(pair).items() == [("a", "b")]
  expect Uniform<Set<Text>>.restore(pair).items()[0].size == 2
  expect Uniform<Map<Text, Text>>.restore(pair).items()[0]["a"] == "b"
}

test "a sampler with no groups is restored with any types, and goes on" {
  var rng = random.new(1)
  var sampler = Stratified<Int, Int>.restore(Stratified<Text, Text>.new(3).save())
  expect sampler.capacity_per_group() == 3 and sampler.groups.is_empty()

  sampler.set_capacity(5, edit rng)
  for item in 0..6 { sampler.offer(0, item, edit rng) }
  expect sampler.seen(0) == 6 and sampler.items()[0].size == 5
}

data PriceV1 is Bytes { amount: u32 }
data Price { amount: Int }

Price is Bytes {
  version = 2
  fn upgrade(take old: PriceV1) -> Price { Price { amount: Int(old.amount) * 100 } }
}

test "an item's own version is saved, so an old one is upgraded just once" {
  upgraded = Uniform<Price>.restore(save_of(2, [PriceV1 { amount: 3 }]))
  expect Uniform<Price>.restore(upgraded.save()).items() == [Price { amount: 300 }]
}

data Address { town: Int, street: Int }
data Town { town: Int }
Town is Bytes { removed = ["street"] }

test "keys that are only equal as the type asked for aren't damage" {
  var rng = random.new(1), sampler = Stratified<Address, Int>.new(1)
  sampler.offer(Address { town: 1, street: 1 }, 0, edit rng)
  expect Stratified<Town, Int>.restore(sampler.save()).seen(Town { town: 1 }) == 1
  sampler.offer(Address { town: 1, street: 2 }, 0, edit rng)
  expect Stratified<Town, Int>.restore(sampler.save()) fails :wrong_types
}

data RegionV1 is Bytes { name: Text }
data Region { name: Text }

Region is Bytes {
  version = 2
  fn upgrade(take old: RegionV1) -> Region { Region { name: old.name.lower_ascii() } }
}

test "a key is upgraded, unless that makes it equal to another" {
  var rng = random.new(1), sampler = Stratified<RegionV1, Int>.new(1)
  sampler.offer(RegionV1 { name: "North" }, 0, edit rng)
  expect Stratified<Region, Int>.restore(sampler.save()).groups.keys() == [Region { name: "north" }]
  sampler.offer(RegionV1 { name: "north" }, 0, edit rng)
  expect Stratified<Region, Int>.restore(sampler.save()) fails :wrong_types
}
