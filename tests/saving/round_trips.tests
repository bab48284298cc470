// A sampler that's restored from a good save is the one that was saved, and can go on sampling.
import bytes { Bytes }
import random
import reservoir { Stratified, Uniform, Weighted }
import ../support/forgery { drawn, large_unit }
import ../support/odds
import ../support/samplers { save_of, survey, uniform_by_skipping, weighted_of }
import ../support/values { Respondent }

test "a part-full sampler is restored, and goes on filling" {
  var rng = random.new(1), original = Uniform<Int>.new(5)
  original.offer_all([10, 20, 30], edit rng)
  var restored = Uniform<Int>.restore(original.save())
  expect original.save() == original.save()
  expect restored.capacity() == 5 and restored.seen == 3 and restored.items_to_skip() == 0
  expect restored.items() == original.items()

  restored.offer_all([40, 50], edit rng)
  expect restored.items().sorted() == [10, 20, 30, 40, 50]
}

test "restoring after every 1,000 items changes no pick" {
  var steady = Uniform<Int>.new(10), steady_rng = random.new(1)
  var restored = Uniform<Int>.new(10), rng = random.new(1)
  for item in 0..100_000 {
    expect restored.offer(item, edit rng) == steady.offer(item, edit steady_rng)
    if item % 1000 == 999 { restored = Uniform<Int>.restore(restored.save()) }
  }

  expect restored.items() == steady.items() and restored.items_to_skip() == steady.items_to_skip()
}

test "a save's size follows its items, and not its capacity or its stream" {
  saved = save_of(1_000_000_000, [10, 20, 30])
  expect saved.size < 300 and Uniform<Int>.restore(saved).capacity() == 1_000_000_000

  var rng = random.new(1)
  expect uniform_by_skipping(3, 0, Int.max_value(), edit rng).save().size < 300
}

test "each sampler is restored with the largest capacity" {
  largest = 1 << 56
  var rng = random.new(1)
  var by_count = Uniform<Int>.new(largest), by_weight = Weighted<Int>.new(largest)
  var by_group = Stratified<Int, Int>.new(largest)
  by_count.offer(7, edit rng)
  by_weight.offer(7, 1.0, edit rng)
  by_group.offer(0, 7, edit rng)

  by_count = Uniform<Int>.restore(by_count.save())
  by_weight = Weighted<Int>.restore(by_weight.save())
  by_group = Stratified<Int, Int>.restore(by_group.save())
  expect by_count.capacity() == largest and by_count.items() == [7]
  expect by_weight.capacity() == largest and by_weight.items() == [7]
  expect by_group.capacity_per_group() == largest and by_group.items() == Map.of_pairs([(0, [7])])
}

test "restored weighted samplers merge and go on with the right odds, at any scale" {
  scale = each(1.0, 1e-300, 1e300)
  expect odds.fit(odds.of_draws([1.0, 3.0, 4.0], 1), (edit rng) => {
    first = weighted_of(1, 0, [scale], edit rng).save()
    second = weighted_of(1, 1, [3.0 * scale], edit rng).save()
    var merged = Weighted<Int>.restore(first)
    merged.merge(Weighted<Int>.restore(second), edit rng)
    merged.offer(2, 4.0 * scale, edit rng)
    merged.items()
  })
}

test "a gap that's longer than the largest F64 is restored whole" {
  var sampler =
    Weighted<Int>.restore(forgery.weighted(1, [-1025.0], drawn(1.0.ldexp(525), large_unit)).save())

  for _ in 0..3 {
    expect sampler.weight_to_skip() == F64.max_value()
    sampler.skip(1.0.ldexp(1023))
    sampler = Weighted<Int>.restore(sampler.save())
  }

  expect sampler.weight_to_skip() == 1.0.ldexp(1023)
}

test "restored stratified samplers merge, with their groups in order" {
  var rng = random.new(1)
  first = survey(2, [("north", 5), ("islands", 1)], edit rng)
  second = survey(2, [("south", 3), ("north", 4)], edit rng)
  var merged = Stratified<Text, Respondent>.restore(first)
  merged.merge(Stratified<Text, Respondent>.restore(second), edit rng)
  expect merged.groups.keys() == ["north", "islands", "south"]
  expect merged.groups.map((_, group) => (group.seen, group.size())) == [(9, 2), (1, 1), (3, 2)]
  expect merged.items().all((region, items) => items.all(item => item.name == region))
}

// The names of these cases have the same hash, so one of them is stored under another.
type Country = gh | ne
Country is Bytes { ne as "niger" }

test "keys whose names clash are restored once one is renamed" {
  var rng = random.new(1), sampler = Stratified<Country, Int>.new(1)
  sampler.offer(:ne, 1, edit rng)
  sampler.offer(:gh, 2, edit rng)
  restored = Stratified<Country, Int>.restore(sampler.save())
  expect restored.items().map((key, items) => (key, items)) == [(:ne, [1]), (:gh, [2])]
}
