// Changing a uniform sampler's capacity.
import random
import reservoir { CannotGrow, CapacityMismatch, Uniform }
import ./support/odds
import ./support/samplers { uniform_by_skipping, uniform_of }
import ./support/sources { Scripted }

test "a smaller capacity keeps the first items, and setting it again changes nothing" {
  var rng = random.new(1), source = Scripted { numbers: [0] }
  var sampler = uniform_of(10, 0, 1000, edit rng)
  listed = sampler.items()
  sampler.set_capacity(3, edit rng)
  expect sampler.capacity() == 3 and sampler.seen == 1000 and sampler.items() == listed[..3]

  saved = sampler.save()
  sampler.set_capacity(3, edit source)
  expect source.calls == 0 and sampler.save() == saved
}

test "a sampler that has dropped nothing grows, even if it's full" {
  var rng = random.new(1), sampler = Uniform<Int>.new(each(5, 3))
  sampler.offer_all([10, 20, 30], edit rng)
  sampler.set_capacity(8, edit rng)
  expect sampler.items().sorted() == [10, 20, 30]
  expect sampler.seen == 3 and sampler.items_to_skip() == 0
  sampler.offer_all([40, 50, 60, 70, 80], edit rng)
  expect sampler.items().sorted() == [10, 20, 30, 40, 50, 60, 70, 80]
}

// A capacity, the count at which it's changed, and the new capacity.
const changes = [(3, 4, 1), (4, 5, 2), (5, 3, 2), (5, 2, 2), (5, 1, 2), (2, 2, 3), (0, 0, 2)]

test "a sampler has the odds of one that always had its new capacity" {
  (capacity, count, new_capacity) = changes[each(0..changes.size)]
  expect odds.fit(odds.of_uniform_draws(6, new_capacity), (edit rng) => {
    var sampler = uniform_of(capacity, 0, count, edit rng)
    sampler.set_capacity(new_capacity, edit rng)
    for item in count..6 { sampler.offer(item, edit rng) }
    sampler.items()
  })
}

test "samplers merge once their capacities are the same, and share the sample by their counts" {
  var rng = random.new(1), from_first = 0
  for _ in 0..2000 {
    var first = uniform_by_skipping(100, 0, 1000, edit rng)
    second = uniform_by_skipping(10, 1000, 10_000, edit rng)
    expect first.merge(second, edit rng) fails CapacityMismatch { .. }
    first.set_capacity(10, edit rng)
    first.merge(second, edit rng)
    expect first.seen == 10_000 and first.size() == 10
    from_first += first.items().count(item => item < 1000)
  }

  // The standard deviation is about 42.
  expect 1800 < from_first < 2200
}

test "with its capacity set to 0, a sampler only counts" {
  var rng = random.new(1)
  var sampler = uniform_of(2, 0, 5, edit rng)
  sampler.set_capacity(0, edit rng)
  expect sampler.items() == [] and sampler.seen == 5
  expect not sampler.offer(5, edit rng) and sampler.seen == 6
}

test "a sampler that has dropped an item can't grow, and is left as it was" {
  (capacity, count) = each((2, 3), (2, 1000), (0, 1))
  var rng = random.new(1), source = Scripted { numbers: [0] }
  var sampler = uniform_by_skipping(capacity, 0, count, edit rng)
  saved = sampler.save()
  expect sampler.set_capacity(each(capacity + 1, 1 << 50), edit source) fails CannotGrow { .. }
  expect source.calls == 0 and sampler.save() == saved
}

test "a sampler can only go back to a larger capacity if the smaller one dropped nothing" {
  var rng = random.new(1)
  var sampler = uniform_of(5, 0, 3, edit rng)
  sampler.set_capacity(3, edit rng)
  sampler.set_capacity(5, edit rng)
  sampler.set_capacity(2, edit rng)
  expect sampler.set_capacity(5, edit rng) fails CannotGrow { capacity: 2, new_capacity: 5 }
}

expect "{CannotGrow { capacity: 2, new_capacity: 5 }}"
  == "can't raise the capacity from 2 to 5 once items may have been dropped"
