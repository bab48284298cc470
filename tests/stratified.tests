import random
import reservoir { Source, Stratified, Uniform }
import ./odds

type Region = north | south | east

// Offers an item for each region in the list, numbered from `start`.
fn sampler_of(
  capacity: Size,
  start: Int,
  regions: [Region],
  edit source: any Source,
) -> Stratified<Region, Int> {
  var sampler = Stratified<Region, Int>.new(capacity)
  for at, region in regions { sampler.offer(region, start + at, edit source) }
  sampler
}

const stream: List<Region> = [:north, :south, :north, :east, :south, :north, :south, :north]

// The odds of drawing two items of the stream from the north, and then two from the south.
fn odds_of_independent_groups() -> odds.Odds {
  var expected = odds.Odds()
  for north, north_odds in odds.of_draws(stream.map(region => F64(Int(region == :north))), 2) {
    for south, south_odds in odds.of_draws(stream.map(region => F64(Int(region == :south))), 2) {
      expected[north + south] = north_odds * south_odds
    }
  }

  expected
}

test "each group's sample is uniform, and independent of the others" {
  expect odds.fit(odds_of_independent_groups(), (edit rng) => {
    samples = sampler_of(2, 0, stream, edit rng).items()
    expect samples[:east] == [3]
    samples[:north] + samples[:south]
  })
}

// Whether each region of the stream has as many of its own items as fit, and no others.
fn is_sound(sampler: Stratified<Region, Int>, capacity: Size, regions: [Region]) -> Bool {
  samples = sampler.items()
  samples.keys() == Set.of(regions).keys() and samples.all((region, items) => {
    seen = regions.count(each => each == region)
    sampler.seen(region) == seen
      and items.size == min(capacity, seen)
      and Set.of(items).size == items.size
      and items.all(item => regions[item] == region)
  })
}

test "each group keeps its own items, up to the capacity" (regions: List<Region>, seed: Int) {
  capacity = each(0, 1, 3)
  var rng = random.new(seed)
  expect is_sound(sampler_of(capacity, 0, regions, edit rng), capacity, regions)
}

test "a rare group isn't crowded out, and a key can be borrowed text" {
  var rng = random.new(1), sampler = Stratified<Text, Int>.new(2)
  key: Str = "rare"
  expect sampler.offer(key, -1, edit rng)
  for item in 0..1000 { sampler.offer("common", item, edit rng) }
  expect sampler.groups["rare"].items() == [-1] and sampler.groups["common"].size() == 2
  expect sampler.seen("common") == 1000 and sampler.seen("absent") == 0
}
