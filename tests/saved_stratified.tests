import bytes { Bytes }
import random
import reservoir { Stratified, Uniform }
import ./saved_uniform
import ./support/forgery { TwoGroups }
import ./support/samplers { save_of }
import ./support/values { Respondent }

// Offers this many respondents from each region in turn, and saves the sampler.
fn survey(capacity: Size, regions: [(Text, Int)], edit rng: random.Rng) -> List<u8> {
  var sampler = Stratified<Text, Respondent>.new(capacity)
  for (region, count) in regions {
    for id in 0..count {
      sampler.offer(region, Respondent { id, name: region }, edit rng)
    }
  }

  sampler.save()
}

test "restored samplers merge, with their groups in order" {
  var rng = random.new(1)
  first = survey(2, [("north", 5), ("islands", 1)], edit rng)
  second = survey(2, [("south", 3), ("north", 4)], edit rng)
  var merged = Stratified<Text, Respondent>.restore(first)
  merged.merge(Stratified<Text, Respondent>.restore(second), edit rng)
  expect merged.groups.keys() == ["north", "islands", "south"]
  expect merged.groups.map((_, group) => (group.seen, group.size())) == [(9, 2), (1, 1), (3, 2)]
  expect merged.items().all((region, items) => items.all(item => item.name == region))
}

test "another kind, key type or item type is refused as that" {
  var rng = random.new(1)
  saved = survey(each(1, 1_000_000_000), [("north", 2), ("south", 1)], edit rng)
  expect saved.size < 300
  expect Stratified<Int, Respondent>.restore(saved) fails :wrong_types
  expect Stratified<Text, Int>.restore(saved) fails :wrong_types
  expect Uniform<Respondent>.restore(saved) fails :other_kind(:stratified)

  uniform = save_of(5, [10, 20, 30])
  expect Stratified<Text, Int>.restore(uniform) fails :other_kind(:uniform)
}

// Returns a possible group that has had one item.
fn group_of_one(capacity: Int) -> forgery.UniformFields {
  if capacity == 0 {
    return forgery.uniform(0, [], seen: 1, next_pick: Int.max_value())
  }

  forgery.uniform(capacity, [0.0], seen: 1, next_pick: 1)
}

// Saves a sampler that has a possible group in the north, and then this one.
fn with_second_group(capacity: Int, key: Text, group: forgery.UniformFields) -> List<u8> {
  groups = (bytes.encode("north"), group_of_one(capacity), bytes.encode(key), group)
  TwoGroups { capacity, groups }.save()
}

fn expect_damaged(saved: [u8]) {
  expect Stratified<Text, Int>.restore(saved) fails :damaged
  expect Stratified<Int, Text>.restore(saved) fails :damaged
}

test "a forgery of possible groups is restored" {
  capacity = each(0, 1, 2)
  saved = with_second_group(capacity, "south", group_of_one(capacity))
  expect Stratified<Text, Int>.restore(saved).groups.keys() == ["north", "south"]
}

test "a group that's there twice, has had no items or has its own capacity is damage" {
  expect_damaged(with_second_group(2, "north", group_of_one(2)))
  expect_damaged(with_second_group(2, "south", forgery.uniform(2, [], seen: 0, next_pick: 0)))
  expect_damaged(with_second_group(2, "south", group_of_one(3)))
}

test "a group that's an impossible uniform sampler is damage" {
  group = saved_uniform.impossible[each(0..saved_uniform.impossible.size)]
  expect_damaged(with_second_group(group.lottery.capacity, "south", group))
}

data Address { town: Int, street: Int }
data Town { town: Int }
Town is Bytes { removed = ["street"] }

test "keys that are only equal as the type asked for aren't damage" {
  var rng = random.new(1), sampler = Stratified<Address, Int>.new(1)
  sampler.offer(Address { town: 1, street: 1 }, 0, edit rng)
  expect Stratified<Town, Int>.restore(sampler.save()).seen(Town { town: 1 }) == 1
  sampler.offer(Address { town: 1, street: 2 }, 0, edit rng)
  expect Stratified<Town, Int>.restore(sampler.save()) fails :wrong_types
}
