// Offering and skipping, in a uniform sampler.
import random
import reservoir { BadSkip, Source, Uniform }
import ./support/odds
import ./support/samplers { uniform_by_skipping, uniform_of }
import ./support/sources { Script, Scripted }
import ./support/values { Voucher }

test "every subset is equally likely, in every order" {
  (capacity, length) = each((1, 2), (1, 30), (2, 3), (2, 12), (3, 7), (4, 4), (5, 3))
  expected = odds.of_uniform_draws(length, capacity)
  expect odds.fit(expected, (edit rng) => uniform_of(capacity, 0, length, edit rng).items())
}

test "a stream that fits is kept whole" (length: u8, spare: u8, numbers: Script) {
  var source = Scripted { numbers }
  sampler = uniform_of(Int(length) + spare, 0, length, edit source)
  expect sampler.items().sorted() == List.filled_by(length, item => item)
}

test "any random numbers give a sound sample" (capacity: u8, length: u8, numbers: Script) {
  var source = Scripted { numbers }
  sampler = uniform_of(capacity, 0, length, edit source)
  items = sampler.items()
  expect sampler.seen == length and sampler.capacity() == capacity
  expect items.size == min(capacity, length) and sampler.size() == items.size
  expect Set.of(items).size == items.size and items.all(item => 0 <= item < length)
}

test "offer says whether the item was picked" (seed: Int) {
  var rng = random.new(seed), sampler = Uniform<Int>.new(3)
  for item in 0..50 {
    was_picked = sampler.offer(item, edit rng)
    expect was_picked == sampler.items().has(item)
  }
}

test "a huge capacity takes no memory until it's used" {
  var rng = random.new(1)
  expect uniform_of(1 << 50, 0, 3, edit rng).size() == 3
}

test "items needn't be copyable" {
  var rng = random.new(1), sampler = Uniform<Voucher>.new(2)
  for number in 0..9 { sampler.offer(Voucher { number }, edit rng) }
  expect sampler.items().size == 2
}

test "skipping gives the very sample that offering does" (capacity: u8, length: u16, seed: Int) {
  var offering_rng = random.new(seed), skipping_rng = random.new(seed)
  offered = uniform_of(capacity, 0, length, edit offering_rng)
  skipped = uniform_by_skipping(capacity, 0, length, edit skipping_rng)
  expect skipped.items() == offered.items() and skipped.seen == length
  expect skipped.items_to_skip() == offered.items_to_skip()
}

test "offer_all gives the very sample that offering does" (batches: List<List<u8>>, seed: Int) {
  capacity = each(0, 1, 4)
  var one_by_one = Uniform<u8>.new(capacity), one_by_one_rng = random.new(seed)
  var batched = Uniform<u8>.new(capacity), batched_rng = random.new(seed)
  for batch in batches {
    for item in batch { one_by_one.offer(item, edit one_by_one_rng) }
    batched.offer_all(batch, edit batched_rng)
    expect batched.items() == one_by_one.items() and batched.seen == one_by_one.seen
  }
}

test "each third of the longest streams is equally likely" {
  length = each(3_000_000, Int.max_value() - 1)
  expect odds.fit(odds.of_uniform_draws(3, 1), (edit rng) => {
    [uniform_by_skipping(2, 0, length, edit rng).items()[1] / (length / 3)]
  })
}

test "two items of a very long stream are as likely to be an odd distance apart as an even one" {
  expect odds.fit(odds.of_uniform_draws(2, 1), (edit rng) => {
    items = uniform_by_skipping(2, 0, 1 << 60, edit rng).items()
    [(items[0] - items[1]).abs() % 2]
  })
}

test "a bad skip is refused, and changes nothing" {
  var rng = random.new(1)
  var sampler = uniform_of(2, 0, 100, edit rng)
  gap = sampler.items_to_skip()
  expect sampler.skip(each(gap + 1, Int.max_value())) fails :past_next_pick
  expect sampler.skip(-1) fails :negative
  expect sampler.seen == 100 and sampler.items_to_skip() == gap
}

expect "{BadSkip.negative}" == "can't skip a negative amount"
expect "{BadSkip.past_next_pick}" == "can't skip past the sampler's next pick"

test "nothing can be skipped while there's room" {
  var rng = random.new(1)
  var sampler = uniform_of(3, 0, 2, edit rng)
  expect sampler.items_to_skip() == 0
  expect sampler.skip(1) fails :past_next_pick
}

test "with a capacity of 0, everything can be skipped" {
  var sampler = Uniform<Int>.new(0)
  sampler.skip(Int.max_value())
  expect sampler.items() == [] and sampler.seen == Int.max_value()
}

test "a long stream takes few random numbers" {
  var rng = random.new(1)
  var source = Scripted { numbers: List.filled_by(1000, _ => rng.next()) }
  _ = uniform_of(10, 0, 100_000, edit source)

  // About 10 * (1 + ln(10_000)), or 102, are picked, and each takes two numbers.
  expect 150 < source.calls < 260
}
