// Changing a weighted sampler's capacity.
import random
import reservoir { CannotGrow, CapacityMismatch, Weighted }
import ./support/odds
import ./support/samplers { weighted_of }
import ./support/sources { Scripted }

test "a smaller capacity keeps the odds, at any scale" {
  scale = each(1.0, 1e-300, 1e300)
  expect odds.fit(odds.of_draws([1.0, 3.0, 4.0], 1), (edit rng) => {
    var sampler = weighted_of(2, 0, [scale, 3.0 * scale], edit rng)
    sampler.set_capacity(1, edit rng)
    sampler.offer(2, 4.0 * scale, edit rng)
    sampler.items()
  })
}

// A capacity, the number of offers at which it's changed, and the new capacity.
const changes = [(3, 5, 2), (5, 2, 2), (5, 1, 2), (2, 3, 3), (0, 0, 2)]

test "a sampler has the odds of one that always had its new capacity" {
  weights = [2.0, 1.0, 0.0, 5.0, 1.5, 3.0]
  (capacity, count, new_capacity) = changes[each(0..changes.size)]
  expect odds.fit(odds.of_draws(weights, new_capacity), (edit rng) => {
    var sampler = weighted_of(capacity, 0, weights[..count], edit rng)
    sampler.set_capacity(new_capacity, edit rng)
    for item in count..6 { sampler.offer(item, weights[item], edit rng) }
    sampler.items()
  })
}

test "a smaller capacity keeps the first items, and setting it again changes nothing" {
  capacity = each(0, 3)
  var rng = random.new(1), source = Scripted { numbers: [0] }
  var sampler = weighted_of(10, 0, List.filled_by(1000, item => F64(item)), edit rng)
  listed = sampler.items()
  expect sampler.merge(Weighted.new(capacity), edit rng) fails CapacityMismatch { .. }
  sampler.set_capacity(capacity, edit rng)
  sampler.merge(Weighted.new(capacity), edit rng)
  expect sampler.capacity() == capacity and sampler.items() == listed[..capacity]

  saved = sampler.save()
  sampler.set_capacity(capacity, edit source)
  expect source.calls == 0 and sampler.save() == saved
}

// Returns a sampler that's exactly full, after all that can happen without dropping an item.
fn exactly_full(capacity: Size, edit rng: random.Rng) -> Weighted<Int> {
  var sampler = Weighted<Int>.new(capacity)
  sampler.merge(weighted_of(capacity, 0, List.filled(capacity, 1.0), edit rng), edit rng)
  sampler.offer(99, 0.0, edit rng)
  sampler.skip(-0.0)
  sampler.skip(-1.0) catch _ {}
  sampler
}

test "a full sampler that has dropped nothing grows, even once it's restored" {
  capacity = each(0, 2)
  var rng = random.new(1)
  var sampler = exactly_full(capacity, edit rng)
  if each(false, true) { sampler = Weighted<Int>.restore(sampler.save()) }
  sampler.set_capacity(capacity + 1, edit rng)
  expect sampler.weight_to_skip() == 0.0 and sampler.offer(capacity, 5e-324, edit rng)
  expect sampler.items().sorted() == List.filled_by(capacity + 1, item => item)
}

type Loss = passed_over | skipped | replaced | merged_out | merged_after_loss | cut

test "a sampler that has dropped an item in any way can't grow, and is left as it was" {
  var rng = random.new(1), source = Scripted { numbers: [0] }
  var sampler = exactly_full(2, edit rng)

  // The smallest weight is lost in rounding when it's taken from the gap.
  match each(Loss.all) {
    :passed_over => expect not sampler.offer(2, 5e-324, edit rng)
    :skipped => sampler.skip(5e-324)
    :replaced => expect sampler.offer(2, 1e300, edit rng)
    :merged_out => sampler.merge(weighted_of(2, 2, [1.0], edit rng), edit rng)
    :merged_after_loss => {
      sampler = Weighted.new(2)
      sampler.merge(weighted_of(2, 0, [1.0, 1.0, 1.0], edit rng), edit rng)
    }
    :cut => sampler.set_capacity(each(0, 1), edit rng)
  }

  if each(false, true) { sampler = Weighted<Int>.restore(sampler.save()) }
  saved = sampler.save()
  expect sampler.set_capacity(3, edit source) fails CannotGrow { new_capacity: 3, .. }
  expect source.calls == 0 and sampler.save() == saved
}
