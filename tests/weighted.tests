// Offering and skipping, in a weighted sampler.
import random
import reservoir { BadSkip, BadWeight, Source, Weighted }
import ./support/odds
import ./support/samplers { weighted_by_skipping, weighted_of }
import ./support/sources { Script, Scripted }

const streams: List<List<F64>> = [
  [1.0, 2.0, 3.0, 4.0, 5.0],
  [9.0, 0.0, 4.0, 1.0, 0.0, 1.0],
  [0.5, 0.25, 6.0, 0.25, 1.5],
  [0.0, 3.0, 1.0],
]

test "the odds are those of drawing one by one" {
  weights = streams[each(0..streams.size)]
  capacity = each(1, 2, 3)
  expected = odds.of_draws(weights, capacity)
  expect odds.fit(expected, (edit rng) => weighted_of(capacity, 0, weights, edit rng).items())
}

test "the odds are the same from the smallest weights to the largest" {
  weights = [3.0, 1.0, 2.0, 3.0, 1.0, 3.0]
  exponent = each(-1074, -1022, -502, 498, 1022)
  scaled = weights.map(weight => weight.ldexp(exponent))
  expect odds.fit(
    odds.of_draws(weights, 2),
    (edit rng) => weighted_of(2, 0, scaled, edit rng).items(),
  )
}

test "tiny weights share fairly the room that a huge one leaves" {
  var weights: List<F64> = [1e-300, 3e-300, 2e-300]
  huge_at = each(0..=3)
  weights.insert(huge_at, 1e300)

  var expected = odds.Odds()
  for item, weight in weights {
    if item != huge_at { expected[[huge_at, item]] = weight / 6e-300 }
  }

  expect odds.fit(expected, (edit rng) => weighted_of(2, 0, weights, edit rng).items())
}

test "any floats and random numbers give a sound sample" (weights: List<F64>, numbers: Script) {
  capacity = each(0, 1, 3, 1000)
  var source = Scripted { numbers }, sampler = Weighted<Int>.new(capacity), drawable = Set<Int>()
  for item, weight in weights {
    if weight < 0.0 or not weight.is_finite() {
      expect sampler.offer(item, weight, edit source) fails BadWeight { .. }
    } else {
      was_picked = sampler.offer(item, weight, edit source)
      expect was_picked == sampler.items().has(item)
      if weight > 0.0 { drawable.add(item) }
    }
  }

  items = sampler.items()
  expect items.size == min(capacity, drawable.size) and sampler.size() == items.size
  expect Set.of(items).size == items.size and items.all(item => drawable.has(item))
}

test "a bad weight is refused, and leaves no trace" (seed: Int) {
  var rng = random.new(seed), undisturbed_rng = random.new(seed), sampler = Weighted<Int>.new(2)
  bad = each(-1.0, -5e-324, F64.nan(), F64.infinity(), -F64.infinity())
  for item, weight in streams[0] {
    expect sampler.offer(99, bad, edit rng) fails BadWeight { .. }
    sampler.offer(item, weight, edit rng)
  }

  expect sampler.items() == weighted_of(2, 0, streams[0], edit undisturbed_rng).items()
}

test "an item that weighs 0 or -0 is never picked" {
  var rng = random.new(1)
  expect weighted_of(5, 0, [0.0, -0.0, 5e-324], edit rng).items() == [2]
}

expect "{BadWeight { weight: -2.5 }}"
  == "a weight must be finite and not negative, but this one is -2.5"

test "skipping gives the very sample that offering does" (sizes: List<u8>, seed: Int) {
  capacity = each(0, 1, 4)
  exponent = each(-1074, 0, 1016)
  weights = sizes.map(size => F64(size).ldexp(exponent))
  var offering_rng = random.new(seed), skipping_rng = random.new(seed)
  offered = weighted_of(capacity, 0, weights, edit offering_rng)
  expect weighted_by_skipping(capacity, 0, weights, edit skipping_rng).items() == offered.items()
}

test "over a long stream that's mostly skipped, each kind of item is drawn by its weight" {
  weights = List.filled_by(100, item => 0.1 * F64(1 + item % 4))
  expect odds.fit(odds.of_draws([1.0, 2.0, 3.0, 4.0], 1), (edit rng) => {
    [weighted_by_skipping(3, 0, weights, edit rng).items()[0] % 4]
  })
}

test "a bad skip is refused, and changes nothing" {
  var rng = random.new(1)
  var sampler = weighted_of(2, 0, streams[0], edit rng)
  gap = sampler.weight_to_skip()
  expect sampler.skip(gap.nextafter(F64.infinity())) fails BadSkip.past_next_pick
  expect sampler.skip(each(-1.0, F64.nan(), F64.infinity())) fails BadWeight { .. }
  expect sampler.weight_to_skip() == gap
}

test "after the whole gap is skipped, even the smallest weight is picked" {
  var rng = random.new(1)
  var sampler = weighted_of(1, 0, [each(1e-300, 1.0, 1e300)], edit rng)
  sampler.skip(sampler.weight_to_skip())
  expect sampler.offer(1, 5e-324, edit rng)
  expect sampler.items() == [1] and sampler.weight_to_skip() > 0.0
}
