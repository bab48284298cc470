import random
import reservoir { Uniform, Weighted }
import ./support/forgery { drawn }
import ./support/odds
import ./support/samplers { save_of, weighted_of }

test "restored samplers merge and go on with the right odds, at any scale" {
  scale = each(1.0, 1e-300, 1e300)
  expect odds.fit(odds.of_draws([1.0, 3.0, 4.0], 1), (edit rng) => {
    first = weighted_of(1, 0, [scale], edit rng).save()
    second = weighted_of(1, 1, [3.0 * scale], edit rng).save()
    var merged = Weighted<Int>.restore(first)
    merged.merge(Weighted<Int>.restore(second), edit rng)
    merged.offer(2, 4.0 * scale, edit rng)
    merged.items()
  })
}

test "a gap that's longer than the largest F64 is restored whole" {
  var sampler =
    Weighted<Int>.restore(forgery.weighted(1, [-1025.0], drawn(1.0.ldexp(525), large_unit)).save())

  for _ in 0..3 {
    expect sampler.weight_to_skip() == F64.max_value()
    sampler.skip(1.0.ldexp(1023))
    sampler = Weighted<Int>.restore(sampler.save())
  }

  expect sampler.weight_to_skip() == 1.0.ldexp(1023)
}

test "another kind or type is refused as that" {
  var rng = random.new(1)
  saved = weighted_of(each(1, 1_000_000_000), 0, [1.0, 2.0], edit rng).save()
  expect saved.size < 300
  expect Weighted<Text>.restore(saved) fails :wrong_types
  expect Uniform<Int>.restore(saved) fails :other_kind(:weighted)
  expect Weighted<Int>.restore(save_of(5, [10, 20, 30])) fails :other_kind(:uniform)
}

test "only a sampler that's full and has dropped nothing is saved as version 2" {
  (capacity, count, version) = each((2, 1, 1), (2, 2, 2), (2, 3, 1), (0, 0, 2), (0, 1, 1))
  var rng = random.new(1)
  saved = weighted_of(capacity, 0, List.filled(count, 1.0), edit rng).save()
  version_at = 12
  expect saved[version_at] == version and Weighted<Int>.restore(saved).save() == saved
}

const large_unit = 1.0.ldexp(500)

const impossible: List<forgery.WeightedFields> = [
  forgery.weighted(1, [0.0, -1.0], drawn(1.0)),

  // The gap doesn't fit the room.
  forgery.weighted(0, [], :closed),
  forgery.weighted(1, [0.0], :closed),
  forgery.weighted(1, [0.0], :endless),
  forgery.weighted(2, [0.0], :endless),
  forgery.weighted(2, [0.0], drawn(0.0)),

  // The gap couldn't have been drawn, or not for this cutoff.
  forgery.weighted(1, [0.0], drawn(-1.0)),
  forgery.weighted(1, [0.0], drawn(F64.nan())),
  forgery.weighted(1, [0.0], drawn(F64.infinity())),
  forgery.weighted(1, [0.0], drawn(1.0, unit: 0.0)),
  forgery.weighted(1, [0.0], drawn(1.0, unit: 3.0)),
  forgery.weighted(1, [0.0], drawn(100.0)),
  forgery.weighted(1, [-1140.0], drawn(1.0, large_unit)),

  // The tickets are out of order, or couldn't have been drawn.
  forgery.weighted(2, [-1.0, 0.0], drawn(1.0)),
  forgery.weighted(1, [F64.nan()], drawn(0.0)),
  forgery.weighted(1, [1081.0], drawn(0.0)),
  forgery.weighted(1, [-1e308], drawn(0.0)),
  forgery.weighted(2, [0.0, -1600.0], drawn(1.0)),
  forgery.weighted(2, [-1600.0], :closed),
]

test "an impossible sampler is damaged, whatever type is asked for" {
  saved = impossible[each(0..impossible.size)].save()
  expect Weighted<Int>.restore(saved) fails :damaged
  expect Weighted<Text>.restore(saved) fails :damaged
}
