// Merging uniform and weighted samplers. How groups are merged is in stratified.tests.
import parallel
import random
import reservoir { CapacityMismatch, Stratified, Uniform, Weighted }
import ./support/odds
import ./support/samplers { uniform_by_skipping, uniform_of, weighted_by_skipping, weighted_of }
import ./support/values { Voucher }

// The first sampler gets the items up to the first cut, and the second those up to the second cut.
// The rest are offered after the merge, which tests the gap that it leaves.
const cuts = [(0, 4), (4, 4), (1, 1), (0, 1), (1, 2), (1, 7), (6, 7), (3, 5)]

test "merged uniform samplers have the odds of one that saw it all" {
  (first_cut, second_cut) = cuts[each(0..cuts.size)]
  expect odds.fit(odds.of_uniform_draws(7, 2), (edit rng) => {
    var sampler = uniform_of(2, 0, first_cut, edit rng)
    sampler.merge(uniform_by_skipping(2, first_cut, second_cut, edit rng), edit rng)
    for item in second_cut..7 { sampler.offer(item, edit rng) }
    sampler.items()
  })
}

test "merged weighted samplers have the odds of one that saw it all" {
  weights = [2.0, 1.0, 5.0, 0.0, 1.5, 3.0, 1.0]
  (first_cut, second_cut) = cuts[each(0..cuts.size)]
  expect odds.fit(odds.of_draws(weights, 2), (edit rng) => {
    var sampler = weighted_of(2, 0, weights[..first_cut], edit rng)
    other = weighted_by_skipping(2, first_cut, weights[first_cut..second_cut], edit rng)
    sampler.merge(other, edit rng)
    for item in second_cut..7 { sampler.offer(item, weights[item], edit rng) }
    sampler.items()
  })
}

test "long streams share a merged sample by their lengths" {
  lengths = [1_000_000_000, 8_000_000_000, 3_000_000_000]
  expect odds.fit(odds.of_draws([1.0, 8.0, 3.0], 1), (edit rng) => {
    var merged = Uniform<Int>.new(1)
    for stream, length in lengths {
      start = stream << 40
      merged.merge(uniform_by_skipping(1, start, start + length, edit rng), edit rng)
    }

    [merged.items()[0] >> 40]
  })
}

test "samplers that were filled at the same time on several cores merge" {
  samplers = parallel.map([0, 1, 2, 3], shard => {
    var rng = random.stream(7, shard)
    uniform_of(50, shard * 1000, (shard + 1) * 1000, edit rng)
  })

  var rng = random.stream(7, 4), merged = Uniform<Int>.new(50)
  for sampler in take samplers { merged.merge(sampler, edit rng) }
  expect merged.seen == 4000 and Set.of(merged.items()).size == 50
  expect Set.of(merged.items().map(item => item / 1000)) == Set.of([0, 1, 2, 3])
}

test "workers that are seeded as the README says have the odds of one that saw it all" {
  expect odds.fit(odds.of_uniform_draws(4, 1), (edit seeds) => {
    seed = seeds.next()
    var first_rng = random.stream(seed, 0), second_rng = random.stream(seed, 1)
    var rng = random.stream(seed, 2)
    var merged = uniform_of(1, 0, 1, edit first_rng)
    merged.merge(uniform_of(1, 1, 2, edit second_rng), edit rng)
    for item in 2..4 { merged.offer(item, edit rng) }
    merged.items()
  })
}

test "samplers of different capacities don't merge" {
  var rng = random.new(1)
  var by_count = uniform_of(2, 0, 9, edit rng)
  var by_weight = weighted_of(2, 0, [1.0, 2.0, 3.0], edit rng)
  before = (by_count.items(), by_weight.items())
  mismatch = CapacityMismatch { capacity: 2, other_capacity: 3 }

  expect by_count.merge(Uniform.new(3), edit rng) fails CapacityMismatch {
    capacity: 2,
    other_capacity: 3,
  }

  expect by_weight.merge(Weighted.new(3), edit rng) fails CapacityMismatch {
    capacity: 2,
    other_capacity: 3,
  }

  expect (by_count.items(), by_weight.items()) == before and by_count.seen == 9
  expect "{mismatch}" == "can't merge samplers of capacities 2 and 3"
}

test "samplers of capacity 0 merge, and still pick nothing" {
  var rng = random.new(1), by_count = Uniform<Int>.new(0), by_weight = Weighted<Int>.new(0)
  by_count.merge(uniform_of(0, 0, 5, edit rng), edit rng)
  by_weight.merge(Weighted.new(0), edit rng)
  expect not by_count.offer(5, edit rng) and by_count.seen == 6
  expect not by_weight.offer(5, F64.max_value(), edit rng)
}

test "every sampler merges items that can't be copied" {
  var rng = random.new(1)
  var by_count = Uniform<Voucher>.new(2), by_weight = Weighted<Voucher>.new(2)
  var by_group = Stratified<Bool, Voucher>.new(2)
  for number in 0..9 {
    var one_by_count = Uniform<Voucher>.new(2), one_by_weight = Weighted<Voucher>.new(2)
    var one_by_group = Stratified<Bool, Voucher>.new(2)
    one_by_count.offer(Voucher { number }, edit rng)
    one_by_weight.offer(Voucher { number }, F64(Int(number == 4)), edit rng)
    one_by_group.offer(number == 4, Voucher { number }, edit rng)
    by_count.merge(one_by_count, edit rng)
    by_weight.merge(one_by_weight, edit rng)
    by_group.merge(one_by_group, edit rng)
  }

  groups = by_group.items()
  expect by_count.items().size == 2 and groups[false].size == 2
  expect by_weight.items().map(voucher => voucher.number) == [4]
  expect groups[true].map(voucher => voucher.number) == [4]
}
