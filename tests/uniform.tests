import random
import reservoir { Source, Uniform }
import ./odds
import ./sources { Script, Scripted }

// Offers each number from `start` up to `end`.
pub fn sampler_of(capacity: Size, start: Int, end: Int, edit source: any Source) -> Uniform<Int> {
  var sampler = Uniform<Int>.new(capacity)
  for item in start..end { sampler.offer(item, edit source) }
  sampler
}

test "every subset is equally likely, in every order" {
  (capacity, length) = each((1, 2), (1, 30), (2, 3), (2, 12), (3, 7), (4, 4), (5, 3))
  expected = odds.of_uniform_draws(length, capacity)
  expect odds.fit(expected, (edit rng) => sampler_of(capacity, 0, length, edit rng).items())
}

test "a stream that fits is kept whole" (length: u8, spare: u8, numbers: Script) {
  var source = Scripted { numbers }
  sampler = sampler_of(Int(length) + spare, 0, length, edit source)
  expect sampler.items().sorted() == List.filled_by(length, item => item)
}

test "any random numbers give a sound sample" (capacity: u8, length: u8, numbers: Script) {
  var source = Scripted { numbers }
  sampler = sampler_of(capacity, 0, length, edit source)
  items = sampler.items()
  expect sampler.seen == length and sampler.capacity() == capacity
  expect items.size == min(capacity, length) and sampler.size() == items.size
  expect Set.of(items).size == items.size and items.all(item => 0 <= item < length)
}

test "offer says whether the item was picked" (seed: Int) {
  var rng = random.new(seed), sampler = Uniform<Int>.new(3)
  for item in 0..50 {
    was_picked = sampler.offer(item, edit rng)
    expect was_picked == sampler.items().has(item)
  }
}

test "a huge capacity takes no memory until it's used" {
  var rng = random.new(1)
  expect sampler_of(1 << 50, 0, 3, edit rng).size() == 3
}

unique type Voucher { number: Int }

test "items needn't be copyable" {
  var rng = random.new(1), sampler = Uniform<Voucher>.new(2)
  for number in 0..9 { sampler.offer(Voucher { number }, edit rng) }
  expect sampler.items().size == 2
}
