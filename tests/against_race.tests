// Takes the same steps with each sampler and with the plain one in support/race.tests, on the same
// random numbers, and compares them after every step.
import random
import reservoir { CannotGrow, Stratified, Uniform, Weighted }
import ./support/race { Race }

// The counts are numbers of items. A leap skips the whole gap, and offers the item after it.
type Step = offer(u8) | offer_all(u8) | skip_half | leap | merge(u8) | set_capacity(u8)
type Steps = List<Step> where it.size <= 12

// Each run begins with one of these, so that even a short list of steps meets a full sampler, and
// one that may still grow.
const openings: List<List<Step>> = [
  [:offer(100), :merge(200), :skip_half, :offer_all(250), :leap],
  [:offer(2), :set_capacity(2)],
]

const capacities = [0, 1, 2, 7, 40, 350]

// How far a gap may be from the race's, as a share of the whole gap.
const tolerance = 1e-9

// A sampler and a race, each with its own copy of one generator.
type Pair<S: Owned> { sampler: S, race: Race, rng: random.Rng, race_rng: random.Rng }

fn Pair.new(take sampler: S, capacity: Size, seed: Int) -> Pair<S> {
  Pair { sampler, race: Race.new(capacity), rng: random.new(seed), race_rng: random.new(seed) }
}

// Whether two generators with the same seed have been asked for as many numbers as each other.
fn is_in_step(take a: random.Rng, take b: random.Rng) -> Bool { a.next() == b.next() }

fn offer_uniform(edit pair: Pair<Uniform<Int>>, start: Int, count: Int) {
  for item in start..start + count {
    expect pair.sampler.offer(item, edit pair.rng) == pair.race.offer(item, 1.0, edit pair.race_rng)
  }
}

fn expect_same_uniform(pair: Pair<Uniform<Int>>) {
  expect pair.sampler.items() == pair.race.items() and is_in_step(pair.rng, pair.race_rng)

  // There are no items after the 2^63 - 1 that can be counted.
  gap = min(pair.race.gap, F64(Int.max_value() - pair.sampler.seen))
  slack = tolerance * pair.race.whole_gap
  expect (gap - slack).floor() <= F64(pair.sampler.items_to_skip()) <= gap + slack
}

fn leap_uniform(edit pair: Pair<Uniform<Int>>, item: Int) {
  pair.sampler.skip(pair.sampler.items_to_skip())
  pair.race.skip(pair.race.gap)
  offer_uniform(edit pair, item, 1)
}

test "a uniform sampler agrees with the race" (steps: Steps, seed: Int) {
  first_capacity = capacities[each(0..capacities.size)]
  var pair = Pair.new(Uniform<Int>.new(first_capacity), first_capacity, seed)
  for at, step in openings[each(0..openings.size)] + steps {
    capacity = pair.race.capacity
    start = 1000 * at
    match step {
      :offer(count) => offer_uniform(edit pair, start, count)
      :offer_all(count) => {
        items = List.filled_by(count, offset => start + offset)
        pair.sampler.offer_all(items, edit pair.rng)
        for item in items { pair.race.offer(item, 1.0, edit pair.race_rng) }
      }
      :skip_half => if capacity > 0 {
        count = pair.sampler.items_to_skip() / 2
        pair.sampler.skip(count)
        pair.race.skip(F64(count))
      }
      :leap => if capacity > 0 { leap_uniform(edit pair, start) }
      :merge(count) => {
        var other = Pair.new(Uniform<Int>.new(capacity), capacity, seed +% 1 +% at)
        offer_uniform(edit other, start, count)
        pair.sampler.merge(other.sampler, edit pair.rng)
        pair.race.merge(other.race, edit pair.race_rng)
      }
      :set_capacity(new_capacity) => if pair.race.allows(new_capacity) {
        pair.sampler.set_capacity(new_capacity, edit pair.rng)
        pair.race.set_capacity(new_capacity, edit pair.race_rng)
      } else {
        expect pair.sampler.set_capacity(new_capacity, edit pair.rng) fails CannotGrow { .. }
      }
    }

    expect_same_uniform(pair)
  }
}

test "a uniform sampler agrees with the race to the end of the longest stream" (seed: Int) {
  capacity = each(1, 5)
  var pair = Pair.new(Uniform<Int>.new(capacity), capacity, seed)
  while pair.race.gap < F64(Int.max_value() - pair.sampler.seen) {
    leap_uniform(edit pair, pair.sampler.seen)
    expect_same_uniform(pair)
  }

  expect pair.sampler.seen + pair.sampler.items_to_skip() == Int.max_value()
}

// The sampler's weights are the race's times 2^scale, which mustn't change the sample.
fn offer_weighted(edit pair: Pair<Weighted<Int>>, item: Int, weight: F64, scale: Int) {
  was_picked = pair.sampler.offer(item, weight.ldexp(scale), edit pair.rng)
  expect was_picked == pair.race.offer(item, weight, edit pair.race_rng)
}

// Offers items whose weights differ by a factor of up to a million, and some that weigh 0.
fn offer_mixed(edit pair: Pair<Weighted<Int>>, start: Int, count: Int, scale: Int) {
  var rng = random.stream(start, count)
  for item in start..start + count {
    offer_weighted(edit pair, item, F64(rng.below(9)).ldexp(-rng.below(18)), scale)
  }
}

test "a weighted sampler agrees with the race" (steps: Steps, seed: Int) {
  first_capacity = capacities[each(0..capacities.size)]
  scale = each(-950, -505, -20, 0, 495, 950)
  var pair = Pair.new(Weighted<Int>.new(first_capacity), first_capacity, seed)
  for at, step in openings[each(0..openings.size)] + steps {
    capacity = pair.race.capacity
    start = 1000 * at
    match step {
      :offer(count) | :offer_all(count) => offer_mixed(edit pair, start, count, scale)
      :skip_half => if capacity > 0 {
        pair.sampler.skip(pair.sampler.weight_to_skip() / 2.0)
        pair.race.skip(pair.race.gap / 2.0)
      }
      :leap => if capacity > 0 {
        pair.sampler.skip(pair.sampler.weight_to_skip())
        pair.race.skip(pair.race.gap)
        offer_weighted(edit pair, start, 1e-12 * F64(1 + at), scale)
      }
      :merge(count) => {
        var other = Pair.new(Weighted<Int>.new(capacity), capacity, seed +% 1 +% at)
        offer_mixed(edit other, start, count, scale)
        pair.sampler.merge(other.sampler, edit pair.rng)
        pair.race.merge(other.race, edit pair.race_rng)
      }
      :set_capacity(new_capacity) => if pair.race.allows(new_capacity) {
        pair.sampler.set_capacity(new_capacity, edit pair.rng)
        pair.race.set_capacity(new_capacity, edit pair.race_rng)
      } else {
        expect pair.sampler.set_capacity(new_capacity, edit pair.rng) fails CannotGrow { .. }
      }
    }

    expect pair.sampler.items() == pair.race.items() and is_in_step(pair.rng, pair.race_rng)
    gap = pair.sampler.weight_to_skip()
    if pair.race.capacity == 0 {
      expect gap == F64.max_value()
    } else {
      expect (gap.ldexp(-scale) - pair.race.gap).abs() <= tolerance * pair.race.whole_gap
    }
  }
}

type Group = a | b | c

// Each list is a stream, whose entries are a group and how many of its items come in a row.
type Streams = List<List<(Group, u8)>> where it.size <= 4 and it.all(stream => stream.size <= 6)

test "a stratified sampler agrees with a race for each group" (streams: Streams, seed: Int) {
  var capacity: Size = each(0, 1, 7, 40)
  later_capacities = each([capacity, capacity, capacity, capacity], [40, 7, 8, 1], [1, 40, 2, 0])
  var rng = random.new(seed), race_rng = random.new(seed), item = 0
  var merged = Stratified<Group, Int>.new(capacity), merged_races = Map<Group, Race>()
  for at, stream in streams {
    var sampler = Stratified<Group, Int>.new(capacity), races = Map<Group, Race>()
    for (group, count) in stream {
      for _ in 0..count {
        item += 1
        edit race = races.get_or_insert(group, Race.new(capacity))
        expect sampler.offer(group, item, edit rng) == race.offer(item, 1.0, edit race_rng)
      }
    }

    merged.merge(sampler, edit rng)
    for group, race in races {
      merged_races.get_or_insert(group, Race.new(capacity)).merge(race, edit race_rng)
    }

    new_capacity = later_capacities[at]
    if merged_races.all((_, race) => race.allows(new_capacity)) {
      merged.set_capacity(new_capacity, edit rng)
      for _, edit race in merged_races { race.set_capacity(new_capacity, edit race_rng) }
      capacity = new_capacity
    } else {
      expect merged.set_capacity(new_capacity, edit rng) fails CannotGrow { .. }
    }

    expected = merged_races.map((group, race) => (group, race.items()))
    expect merged.items().map((group, items) => (group, items)) == expected
    expect is_in_step(rng, race_rng)
  }
}
