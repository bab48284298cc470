// Memory follows the sample's size, however long the stream is. These tests count every byte that
// a sampler asks the heap for, so they also notice room that it reserves and never uses.
import random
import reservoir { Stratified, Uniform, Weighted }
import sim

const length = 50_000

// An entry is an Int and its ticket, which take 16 bytes. A list that grows by doubling has asked
// for less than four times its size in all.
const bytes_per_item = 4 * 16

// What a stratified sampler may take for a group, besides its items.
const bytes_per_group = 512

test "a uniform sampler's memory follows its size, and not its capacity" {
  (capacity, count) = each((0, 100), (1, 100), (100, length), (1000, 10), (1 << 50, 1000))
  var rng = random.new(1)
  bytes = sim.bytes_allocated(() => {
    var sampler = Uniform<Int>.new(capacity)
    for item in 0..count { sampler.offer(item, edit rng) }
  })

  expect bytes <= bytes_per_item * min(capacity, count)
}

test "a weighted sampler's memory follows its size, and not its capacity" {
  (capacity, count) = each((0, 100), (1, 100), (100, length), (1000, 10), (1 << 50, 1000))
  var rng = random.new(1)
  bytes = sim.bytes_allocated(() => {
    var sampler = Weighted<Int>.new(capacity)
    for item in 0..count { sampler.offer(item, F64(1 + item), edit rng) }
    for item in 0..length { sampler.offer(item, 0.0, edit rng) }
  })

  expect bytes <= bytes_per_item * min(capacity, count)
}

test "a stratified sampler's memory follows the size of each group's sample" {
  (capacity, per_group) = each((0, 100), (1, 100), (50, 2000), (1000, 10), (1 << 50, 100))
  var rng = random.new(1)
  bytes = sim.bytes_allocated(() => {
    var sampler = Stratified<Int, Int>.new(capacity)
    for item in 0..20 * per_group { sampler.offer(item % 20, item, edit rng) }
  })

  expect bytes <= 20 * (bytes_per_group + bytes_per_item * min(capacity, per_group))
}

test "a full uniform sampler allocates nothing, whatever goes by" {
  var rng = random.new(1), sampler = Uniform<Int>.new(each(0, 1, 20))
  for item in 0..20 { sampler.offer(item, edit rng) }
  expect sim.bytes_allocated(() => {
    for item in 0..length {
      sampler.offer(item, edit rng)
      sampler.offer_all([item, item, item], edit rng)
      sampler.skip(min(sampler.items_to_skip(), 2))
      sampler.skip(-1) catch _ {}
    }

    // Skipping far ahead makes many more picks.
    while sampler.items_to_skip() < 1 << 55 {
      sampler.skip(sampler.items_to_skip())
      sampler.offer(0, edit rng)
    }
  }) == 0
}

test "a full weighted sampler allocates nothing, whatever goes by" {
  var rng = random.new(1), sampler = Weighted<Int>.new(each(0, 1, 20))
  for item in 0..20 { sampler.offer(item, 1.0, edit rng) }
  expect sim.bytes_allocated(() => {
    for item in 0..length {
      sampler.offer(item, F64(item % 7), edit rng)
      sampler.skip(min(sampler.weight_to_skip(), 2.0))
      _ = sampler.offer(item, -1.0, edit rng) catch _ { false }
      sampler.skip(-1.0) catch _ {}
    }

    // When each weight is twice the last, most items are picked.
    for item in 0..1000 { sampler.offer(item, 1.0.ldexp(item), edit rng) }
  }) == 0
}

test "a stratified sampler allocates nothing for groups that are full" {
  var rng = random.new(1), sampler = Stratified<Int, Int>.new(each(0, 1, 20))
  for item in 0..100 { sampler.offer(item % 5, item, edit rng) }
  expect sim.bytes_allocated(() => {
    for item in 0..length { sampler.offer(item % 5, item, edit rng) }
  }) == 0
}

// Returns how many bytes a value holds on the heap, apart from any spare room.
fn bytes_held<T: Owned + Copy>(value: T) -> Int {
  var copied: T? = none
  bytes = sim.bytes_allocated(() => { copied = copy value })
  expect copied is not none
  bytes
}

test "a sampler holds only the items that are in its sample" {
  var rng = random.new(1)
  var by_count = Uniform<Text>.new(4), by_weight = Weighted<Text>.new(4)
  var by_group = Stratified<Int, Text>.new(2)
  item = "x".repeat(10_000)
  for at in 0..200 {
    by_count.offer(item, edit rng)
    by_weight.offer(item, F64(at), edit rng)
    by_group.offer(at % 2, item, edit rng)
  }

  for bytes in [bytes_held(by_count), bytes_held(by_weight), bytes_held(by_group)] {
    expect 4 * item.size <= bytes < 5 * item.size
  }
}

test "a full sampler doesn't grow, however many others are merged into it" {
  var rng = random.new(1)
  var by_count = Uniform<Int>.new(4), by_weight = Weighted<Int>.new(4)
  var by_group = Stratified<Int, Int>.new(4), costs = List<(Int, Int)>()
  for _ in 0..500 {
    var other_by_count = Uniform<Int>.new(4), other_by_weight = Weighted<Int>.new(4)
    var other_by_group = Stratified<Int, Int>.new(4)
    for item in 0..10 {
      other_by_count.offer(item, edit rng)
      other_by_weight.offer(item, 1.0, edit rng)
      other_by_group.offer(item % 2, item, edit rng)
    }

    allocated = sim.bytes_allocated(() => {
      by_count.merge(other_by_count, edit rng)
      by_weight.merge(other_by_weight, edit rng)
      by_group.merge(other_by_group, edit rng)
    })

    costs.push((allocated, bytes_held(by_count) + bytes_held(by_weight) + bytes_held(by_group)))
  }

  // The first merge fills them. Each later one takes the same working space, and keeps none of it.
  expect costs[1..].all(((allocated, held)) => allocated == costs[1].0 and held == costs[0].1)
}
