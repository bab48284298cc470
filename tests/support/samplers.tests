// Samplers and saves that are already filled, for tests to start from.
import random
import reservoir { Savable, Source, Stratified, Uniform, Weighted }
import ./values { Respondent }

// Offers each number from `start` up to `end`.
pub fn uniform_of(capacity: Size, start: Int, end: Int, edit source: any Source) -> Uniform<Int> {
  var sampler = Uniform<Int>.new(capacity)
  for item in start..end { sampler.offer(item, edit source) }
  sampler
}

// Does the same as uniform_of, but only offers the items that are picked.
pub fn uniform_by_skipping(
  capacity: Size,
  start: Int,
  end: Int,
  edit source: any Source,
) -> Uniform<Int> {
  var sampler = Uniform<Int>.new(capacity)
  loop {
    sampler.skip(min(sampler.items_to_skip(), end - start - sampler.seen))
    if start + sampler.seen == end { return sampler }
    expect sampler.offer(start + sampler.seen, edit source)
  }
}

// Offers an item for each weight, numbered from `start`.
pub fn weighted_of(
  capacity: Size,
  start: Int,
  weights: [F64],
  edit source: any Source,
) -> Weighted<Int> {
  var sampler = Weighted<Int>.new(capacity)
  for at, weight in weights { sampler.offer(start + at, weight, edit source) }
  sampler
}

// Does the same as weighted_of, but adds up the weights between picks, and skips them at once.
pub fn weighted_by_skipping(
  capacity: Size,
  start: Int,
  weights: [F64],
  edit source: any Source,
) -> Weighted<Int> {
  var sampler = Weighted<Int>.new(capacity), passed = 0.0
  for at, weight in weights {
    if passed + weight <= sampler.weight_to_skip() {
      passed += weight
    } else {
      sampler.skip(passed)
      sampler.offer(start + at, weight, edit source)
      passed = 0.0
    }
  }

  sampler.skip(passed)
  sampler
}

// Returns the save of a uniform sampler that was offered these items.
pub fn save_of<T: Owned + Copy + Savable>(capacity: Size, items: [T]) -> List<u8> {
  var rng = random.new(1), sampler = Uniform<T>.new(capacity)
  sampler.offer_all(items, edit rng)
  sampler.save()
}

// Offers this many respondents from each region in turn, and saves the sampler.
pub fn survey(capacity: Size, regions: [(Text, Int)], edit rng: random.Rng) -> List<u8> {
  var sampler = Stratified<Text, Respondent>.new(capacity)
  for (region, count) in regions {
    for id in 0..count {
      sampler.offer(region, Respondent { id, name: region }, edit rng)
    }
  }

  sampler.save()
}
