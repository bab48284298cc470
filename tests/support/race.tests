// A slow, plain sampler to compare the real ones with. It shares no code with them, and has no
// heap, no logarithmic tickets and no scaling.
//
// Each item finishes a race after an exponentially distributed time, whose rate is its weight, and
// the first few to finish are the sample. It uses its random numbers in the same order as the real
// samplers, so for the same seed they have to agree. That shows a bias far too small for a
// chi-squared test to see.
import random
import ./odds

data Finisher { time: F64, item: Int }

pub type Race {
  pub readonly capacity: Size,
  finishers: List<Finisher> = [],

  // Whether an item that weighs more than 0 went by, or was once a finisher, and is gone.
  has_lost_any: Bool = false,

  // The weight that's still to go by before the next pick, and what that was when it was drawn.
  pub readonly gap: F64 = 0.0,
  pub readonly whole_gap: F64 = 0.0,
}

pub fn Race.new(capacity: Size) -> Race {
  Race { capacity, gap: if capacity == 0 { F64.infinity() } else { 0.0 } }
}

pub fn Race.items(self) -> List<Int> { @finishers.map(finisher => finisher.item) }

pub fn Race.skip(edit self, weight: F64) {
  @gap -= weight
  if weight > 0.0 { @has_lost_any = true }
}

pub fn Race.offer(edit self, item: Int, weight: F64, edit rng: random.Rng) -> ignorable Bool {
  if weight <= @gap {
    @skip(weight)
    return false
  }

  // The item is known to beat the time, so its own comes from that part of its distribution.
  chance_to_beat = -(-weight * @time_to_beat()).expm1()
  time = -(-between_0_and_1(edit rng) * chance_to_beat).log1p() / weight
  @add([Finisher { time, item }], edit rng)
  true
}

pub fn Race.merge(edit self, other: Race, edit rng: random.Rng) {
  if other.has_lost_any { @has_lost_any = true }
  @add(other.finishers, edit rng)
}

// More places can only be given out fairly if everyone who ran is still known.
pub fn Race.allows(self, capacity: Size) -> Bool { capacity <= @capacity or not @has_lost_any }

pub fn Race.set_capacity(edit self, capacity: Size, edit rng: random.Rng) {
  if capacity == @capacity { return }
  @capacity = capacity
  @gap = if capacity == 0 { F64.infinity() } else { 0.0 }
  @whole_gap = 0.0
  @add([], edit rng)
}

fn Race.add(edit self, finishers: [Finisher], edit rng: random.Rng) {
  @finishers.extend(finishers)
  @finishers.sort_by(finisher => finisher.time)
  if @finishers.size > @capacity { @has_lost_any = true }
  @finishers.truncate(@capacity)
  if @capacity > 0 and @finishers.size == @capacity {
    @whole_gap = -between_0_and_1(edit rng).ln() / @time_to_beat()
    @gap = @whole_gap
  }
}

fn Race.time_to_beat(self) -> F64 {
  if @finishers.size < @capacity { F64.infinity() } else { @finishers[@capacity - 1].time }
}

fn between_0_and_1(edit rng: random.Rng) -> F64 { (F64(rng.next() >> 12) + 0.5).ldexp(-52) }

test "the race has the odds of drawing one by one" {
  weights = [2.0, 1.0, 5.0, 0.0, 1.5, 3.0]
  expect odds.fit(odds.of_draws(weights, 2), (edit rng) => {
    var race = Race.new(2), other = Race.new(2)
    for item in 0..3 { other.offer(item, weights[item], edit rng) }
    race.offer(3, weights[3], edit rng)
    race.offer(4, weights[4], edit rng)
    race.merge(other, edit rng)
    race.offer(5, weights[5], edit rng)
    race.items()
  })
}
