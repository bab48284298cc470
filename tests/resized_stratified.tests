// Changing a stratified sampler's capacity.
import random
import reservoir { CannotGrow, Stratified }
import ./support/odds
import ./support/sources { Scripted }

// Offers each number from `start` up to `end` to one group.
fn offer_range(
  edit sampler: Stratified<Text, Int>,
  group: Text,
  start: Int,
  end: Int,
  edit rng: random.Rng,
) {
  for item in start..end { sampler.offer(group, item, edit rng) }
}

// Returns each group's key, count and size, in order.
fn summary(sampler: Stratified<Text, Int>) -> List<(Text, Int, Int)> {
  sampler.groups.map((key, group) => (key, group.seen, Int(group.size())))
}

test "a smaller capacity applies to old and new groups, and is saved" {
  var rng = random.new(1), sampler = Stratified<Text, Int>.new(4)
  offer_range(edit sampler, "north", 0, 5, edit rng)
  offer_range(edit sampler, "islands", 5, 6, edit rng)
  listed = sampler.items()
  sampler.set_capacity(2, edit rng)
  offer_range(edit sampler, "south", 6, 9, edit rng)
  expect summary(sampler) == [("north", 5, 2), ("islands", 1, 1), ("south", 3, 2)]
  expect sampler.items()["north"] == listed["north"][..2]

  restored = Stratified<Text, Int>.restore(sampler.save())
  expect restored.capacity_per_group() == 2 and summary(restored) == summary(sampler)
  expect restored.items() == sampler.items()
}

test "groups have the odds of ones that always had the new capacity, independently" {
  var expected = odds.Odds()
  for north in 0..4 {
    for south in 4..7 { expected[[north, south]] = 1.0 / 12.0 }
  }

  expect odds.fit(expected, (edit rng) => {
    var sampler = Stratified<Text, Int>.new(2)
    offer_range(edit sampler, "north", 0, 3, edit rng)
    offer_range(edit sampler, "south", 4, 5, edit rng)
    sampler.set_capacity(1, edit rng)
    offer_range(edit sampler, "north", 3, 4, edit rng)
    offer_range(edit sampler, "south", 5, 7, edit rng)
    sampler.items()["north"] + sampler.items()["south"]
  })
}

test "a sampler grows while no group has dropped an item" {
  var rng = random.new(1), sampler = Stratified<Text, Int>.new(0)
  sampler.set_capacity(2, edit rng)
  offer_range(edit sampler, "north", 0, 2, edit rng)
  sampler.set_capacity(5, edit rng)
  offer_range(edit sampler, "south", 2, 8, edit rng)
  offer_range(edit sampler, "north", 8, 11, edit rng)
  expect summary(sampler) == [("north", 5, 5), ("south", 6, 5)]
}

test "one group that can't grow leaves them all as they were, as does the same capacity" {
  crowded = each("north", "islands", "south")
  var rng = random.new(1), source = Scripted { numbers: [0] }
  var sampler = Stratified<Text, Int>.new(2)
  for group in ["north", "islands", "south"] {
    offer_range(edit sampler, group, 0, if group == crowded { 3 } else { 2 }, edit rng)
  }

  saved = sampler.save()
  expect sampler.set_capacity(3, edit source) fails CannotGrow { capacity: 2, new_capacity: 3 }
  sampler.set_capacity(2, edit source)
  expect source.calls == 0 and sampler.save() == saved
}

test "with its capacity set to 0, a sampler keeps its groups and counts, and merges" {
  var rng = random.new(1)
  var sampler = Stratified<Text, Int>.new(2), other = Stratified<Text, Int>.new(0)
  offer_range(edit sampler, "north", 0, 3, edit rng)
  offer_range(edit other, "south", 3, 5, edit rng)
  sampler.set_capacity(0, edit rng)
  sampler.merge(other, edit rng)
  expect summary(sampler) == [("north", 3, 0), ("south", 2, 0)]
}
