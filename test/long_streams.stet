// Runs long streams and large samples through each sampler, checks a statistic of each sample, and
// prints how long it took. Each runs under a memory limit that its stream is far too long for.
import random
import reservoir { Stratified, Uniform, Weighted }
import tasks

const length = 20_000_000

// Checks that the items' mean is within five standard errors of a fraction of the stream's length.
// In each stream here, one item's standard deviation is under 0.3 of the length.
fn check(
  name: Str,
  items: [Int],
  size: Size,
  stream_length: Int,
  expected: F64,
  start: MonotonicTime,
) {
  var mean = 0.0
  for item in items { mean += F64(item) / F64(stream_length) / F64(size) }
  Console.print("{name}: mean {mean.to_fixed(4)} in {Clock.monotonic() - start}")
  if items.size != size or Set.of(items).size != size { panic("items are missing or repeated") }
  if (mean - expected).abs() > 5.0 * 0.3 / F64(size).sqrt() { panic("the sample is biased") }
}

fn check_uniform(edit rng: random.Rng) {
  start = Clock.monotonic()
  var sampler = Uniform<Int>.new(10_000)
  for item in 0..length { sampler.offer(item, edit rng) }
  check("uniform", sampler.items(), 10_000, length, 0.5, start)
}

fn check_longest_stream(edit rng: random.Rng) {
  start = Clock.monotonic()
  var sampler = Uniform<Int>.new(10_000)
  loop {
    sampler.skip(sampler.items_to_skip())
    if sampler.seen == Int.max_value() { break }
    sampler.offer(sampler.seen, edit rng)
  }

  check("skipping 2^63 - 1 items", sampler.items(), 10_000, Int.max_value(), 0.5, start)
}

fn check_large_merge(edit rng: random.Rng) {
  start = Clock.monotonic()
  var first = Uniform<Int>.new(200_000), second = Uniform<Int>.new(200_000)
  for item in 0..length / 10 { first.offer(item, edit rng) }
  for item in length / 10..length { second.offer(item, edit rng) }
  first.merge(second, edit rng)
  check("merging large samples", first.items(), 200_000, length, 0.5, start)
}

// Each item weighs its own number, so the mean is two thirds of the way along.
fn check_weighted(edit rng: random.Rng) {
  start = Clock.monotonic()
  var sampler = Weighted<Int>.new(10_000)
  for item in 0..length { sampler.offer(item, F64(item), edit rng) }
  check("weighted", sampler.items(), 10_000, length, 2.0 / 3.0, start)
}

fn check_stratified(edit rng: random.Rng) {
  start = Clock.monotonic()
  var sampler = Stratified<Int, Int>.new(10), items = List<Int>()
  for item in 0..length { sampler.offer(item % 10_000, item, edit rng) }
  for _, sample in sampler.items() { items.extend(sample) }
  check("stratified", items, 100_000, length, 0.5, start)
}

// All of these samplers only fit in memory if each gives back what it no longer needs.
fn check_smaller_capacity(edit rng: random.Rng) {
  start = Clock.monotonic()
  var samplers = List<Uniform<Int>>(), items = List<Int>()
  for first in 0..length / 4 by 200_000 {
    var sampler = Uniform<Int>.new(200_000)
    for item in first..first + 200_000 { sampler.offer(item, edit rng) }
    sampler.set_capacity(100, edit rng)
    samplers.push(sampler)
  }

  for sampler in samplers { items.extend(sampler.items()) }
  check("shrinking large samples", items, 2500, length / 4, 0.5, start)
}

// Fails if the work needs more than this many megabytes.
fn within_memory<E: Copy>(megabytes: Int, work: fn(edit random.Rng) fails E) {
  tasks.isolated(limits: tasks.Limits { memory: megabytes << 20 }, () => {
    var rng = random.new(1)
    work(edit rng)
  })
}

fn main() {
  within_memory(2, check_uniform)
  within_memory(2, check_longest_stream)
  within_memory(32, check_large_merge)
  within_memory(16, check_smaller_capacity)
  within_memory(2, check_weighted)
  within_memory(20, check_stratified)
}
