// Offering and merging, in a stratified sampler.
import random
import reservoir { CapacityMismatch, Source, Stratified }
import ./support/odds

type Region = north | south | east

// Offers an item for each region in the list, numbered from `start`.
fn sampler_of(
  capacity: Size,
  start: Int,
  regions: [Region],
  edit source: any Source,
) -> Stratified<Region, Int> {
  var sampler = Stratified<Region, Int>.new(capacity)
  for at, region in regions { sampler.offer(region, start + at, edit source) }
  sampler
}

const stream: List<Region> = [:north, :south, :north, :east, :south, :north, :south, :north]

// The odds of drawing two items of the stream from the north, and then two from the south.
fn odds_of_independent_groups() -> odds.Odds {
  var expected = odds.Odds()
  for north, north_odds in odds.of_draws(stream.map(region => F64(Int(region == :north))), 2) {
    for south, south_odds in odds.of_draws(stream.map(region => F64(Int(region == :south))), 2) {
      expected[north + south] = north_odds * south_odds
    }
  }

  expected
}

test "each group's sample is uniform, and independent of the others" {
  expect odds.fit(odds_of_independent_groups(), (edit rng) => {
    samples = sampler_of(2, 0, stream, edit rng).items()
    expect samples[:east] == [3]
    samples[:north] + samples[:south]
  })
}

// Whether each region of the stream has as many of its own items as fit, and no others.
fn is_sound(sampler: Stratified<Region, Int>, capacity: Size, regions: [Region]) -> Bool {
  samples = sampler.items()
  samples.keys() == Set.of(regions).keys() and samples.all((region, items) => {
    seen = regions.count(each => each == region)
    sampler.seen(region) == seen
      and items.size == min(capacity, seen)
      and Set.of(items).size == items.size
      and items.all(item => regions[item] == region)
  })
}

test "each group keeps its own items, up to the capacity" (regions: List<Region>, seed: Int) {
  capacity = each(0, 1, 3)
  var rng = random.new(seed)
  expect is_sound(sampler_of(capacity, 0, regions, edit rng), capacity, regions)
}

test "offer says whether the item was picked" (regions: List<Region>, seed: Int) {
  var rng = random.new(seed), sampler = Stratified<Region, Int>.new(each(0, 1, 3))
  for item, region in stream + regions {
    was_picked = sampler.offer(region, item, edit rng)
    expect was_picked == sampler.items()[region].has(item)
  }
}

test "offer says no to most of a long stream" {
  var rng = random.new(1), sampler = Stratified<Int, Int>.new(10), picks = 0
  for item in 0..20_000 { picks += Int(sampler.offer(item % 2, item, edit rng)) }

  // Each group has about 10 * (1 + ln(1000)) picks, so there are about 158.
  expect 110 < picks < 210
}

test "a rare group isn't crowded out, and a key can be borrowed text" {
  var rng = random.new(1), sampler = Stratified<Text, Int>.new(2)
  key: Str = "rare"
  expect sampler.offer(key, -1, edit rng)
  for item in 0..1000 { sampler.offer("common", item, edit rng) }
  expect sampler.groups["rare"].items() == [-1] and sampler.groups["common"].size() == 2
  expect sampler.seen("common") == 1000 and sampler.seen("absent") == 0
  expect sampler.capacity_per_group() == 2
}

test "merged samplers have the odds of one that saw it all" {
  (first_cut, second_cut) = each((0, 8), (1, 4), (3, 8), (5, 6))
  expect odds.fit(odds_of_independent_groups(), (edit rng) => {
    var sampler = sampler_of(2, 0, stream[..first_cut], edit rng)
    sampler.merge(sampler_of(2, first_cut, stream[first_cut..second_cut], edit rng), edit rng)
    for item in second_cut..stream.size { sampler.offer(stream[item], item, edit rng) }
    samples = sampler.items()
    samples[:north] + samples[:south]
  })
}

test "a merge has the groups of both streams" (a: List<Region>, b: List<Region>, seed: Int) {
  capacity = each(0, 1, 3)
  var rng = random.new(seed)
  var sampler = sampler_of(capacity, 0, a, edit rng)
  sampler.merge(sampler_of(capacity, a.size, b, edit rng), edit rng)
  expect is_sound(sampler, capacity, a + b)
}

test "a merge leaves alone the groups that the other stream didn't have" (seed: Int) {
  var rng = random.new(seed)
  var sampler = sampler_of(2, 0, stream, edit rng)
  north = sampler.groups[:north]
  sampler.merge(sampler_of(2, stream.size, [:south, :east, :east], edit rng), edit rng)
  expect sampler.groups[:north].items() == north.items()
  expect sampler.groups[:north].items_to_skip() == north.items_to_skip()
}

test "samplers of different capacities don't merge, even if they share no group" {
  var rng = random.new(1)
  var sampler = sampler_of(2, 0, [:north], edit rng)
  other = sampler_of(3, 1, [:south], edit rng)
  expect sampler.merge(other, edit rng) fails CapacityMismatch { capacity: 2, other_capacity: 3 }
  expect is_sound(sampler, 2, [:north])
}
