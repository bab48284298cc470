// Takes the samplers to the ends of their ranges, where only run-time checks guard the arithmetic.
import random
import reservoir { CapacityMismatch, CountOverflow, Stratified, Uniform, Weighted }
import sim
import tasks
import ./support/samplers { uniform_of }
import ./support/sources { Luck, Scripted }
import ./support/values { Extreme }

type Lucks = List<Luck> where it.size > 0

// A merge takes in a new sampler that has had two items of the weight.
type Step = offer(Extreme) | skip(Extreme) | skip_all | merge(Extreme)

test "no steps or luck break a weighted sampler" (steps: List<Step>, lucks: Lucks) {
  capacity = each(1, 2, 5)
  var source = Scripted { numbers: lucks.map(luck => luck.bits) }
  var sampler = Weighted<Int>.new(capacity), offered = 0
  for step in steps {
    match step {
      :offer(extreme) => {
        was_picked = sampler.offer(offered, extreme.weight, edit source)
        expect was_picked == sampler.items().has(offered)
        offered += 1
      }
      :skip(extreme) => sampler.skip(min(extreme.weight, sampler.weight_to_skip()))
      :skip_all => sampler.skip(sampler.weight_to_skip())
      :merge(extreme) => {
        var other = Weighted<Int>.new(capacity)
        for item in offered..offered + 2 { other.offer(item, extreme.weight, edit source) }
        sampler.merge(other, edit source)
        offered += 2
      }
    }

    expect Set.of(sampler.items()).size == min(capacity, offered)
  }
}

test "no luck breaks a uniform sampler that skips as far as it can" (lucks: Lucks) {
  capacity = each(1, 2, 5)
  var source = Scripted { numbers: lucks.map(luck => luck.bits) }
  var sampler = Uniform<Int>.new(capacity)
  for picks in 1..=500 {
    sampler.skip(sampler.items_to_skip())
    if sampler.seen == Int.max_value() { break }
    expect sampler.offer(sampler.seen, edit source)
    expect Set.of(sampler.items()).size == min(capacity, picks)
  }
}

test "a capacity under 0 or over 2^56 panics in the caller" {
  capacity = each(-1, (1 << 56) + 1, Int.max_value())
  sim.allow_panics(1)
  expect tasks.isolated(() => Uniform<Int>.new(capacity).size()) fails tasks.StopReport { .. }
}

// Returns a sampler that has room in its count for just this many more items.
fn nearly_at_the_end(room: Int) -> Uniform<Int> {
  var sampler = Uniform<Int>.new(0)
  sampler.skip(Int.max_value() - room)
  sampler
}

type Addition = offer | offer_all

// Adds one item to a sampler, and returns its count, or none if that panics.
fn count_after(addition: Addition, room: Int) -> Int? {
  tasks.isolated(() => {
    var rng = random.new(1), sampler = nearly_at_the_end(room)
    match addition {
      :offer => { sampler.offer(0, edit rng) }
      :offer_all => sampler.offer_all([0], edit rng)
    }

    some(sampler.seen)
  }) catch tasks.StopReport(_) {
    none
  }
}

test "a uniform sampler counts 2^63 - 1 items, and panics at the next" {
  addition = each(Addition.all)
  expect count_after(addition, room: 1) == Int.max_value()
  sim.allow_panics(1)
  expect count_after(addition, room: 0) is none
}

test "a uniform merge can reach a count of 2^63 - 1, and is refused past that, restored or not" {
  var rng = random.new(1), sampler = nearly_at_the_end(1)
  one_more = uniform_of(0, 0, 1, edit rng)
  sampler.merge(one_more, edit rng)
  if each(false, true) { sampler = Uniform<Int>.restore(sampler.save()) }
  sampler.merge(Uniform.new(0), edit rng)
  expect sampler.merge(one_more, edit rng) fails CountOverflow {
    seen: 0x7fff_ffff_ffff_ffff,
    other_seen: 1,
  }

  larger = uniform_of(1, 0, 1, edit rng)
  expect sampler.merge(larger, edit rng) fails CapacityMismatch { .. }
  expect sampler.seen == Int.max_value()
}

expect "{CountOverflow { seen: Int.max_value(), other_seen: 1 }}"
  == "can't merge counts of 9223372036854775807 and 1, whose total is over 2^63 - 1"

// Returns a sampler whose only group has had 2^doublings - 1 items. It has no skip, so it's merged
// with copies of itself, which spoils the odds but not the count.
fn doubled(doublings: Int, edit rng: random.Rng) -> Stratified<Bool, Int> {
  var sampler = Stratified<Bool, Int>.new(2)
  for item in 0..doublings {
    sampler.merge(copy sampler, edit rng)
    sampler.offer(true, item, edit rng)
  }

  sampler
}

test "a group counts 2^63 - 1 items, and panics at the next" {
  var rng = random.new(1)
  longest = doubled(63, edit rng)
  expect longest.seen(true) == Int.max_value() and longest.items()[true].size == 2

  sim.allow_panics(1)
  expect tasks.isolated(() => {
    var own_rng = random.new(2), sampler = copy longest
    _ = sampler.offer(true, 0, edit own_rng)
  }) fails tasks.StopReport { .. }
}

test "a merge is refused for one group's count, and not for the total of all groups" {
  var rng = random.new(1), elsewhere = Stratified<Bool, Int>.new(2)
  var sampler = doubled(63, edit rng)
  expect sampler.merge(doubled(1, edit rng), edit rng) fails CountOverflow { other_seen: 1, .. }

  elsewhere.offer(false, 0, edit rng)
  sampler.merge(elsewhere, edit rng)
  expect sampler.seen(true) == Int.max_value() and sampler.seen(false) == 1
}

// Returns a sampler that has had this item once in the north, and then 2^62 times in the south.
fn lopsided(item: Int, edit rng: random.Rng) -> Stratified<Text, Int> {
  var sampler = Stratified<Text, Int>.new(2), south = Stratified<Text, Int>.new(2)
  sampler.offer("north", item, edit rng)
  south.offer("south", item, edit rng)
  for _ in 0..62 { south.merge(copy south, edit rng) }
  sampler.merge(south, edit rng)
  sampler
}

test "a merge that's refused for a later group leaves the earlier ones alone" {
  var rng = random.new(1), source = Scripted { numbers: [0] }
  var sampler = lopsided(1, edit rng)
  expect sampler.merge(lopsided(2, edit rng), edit source) fails CountOverflow { .. }
  expect sampler.seen("north") == 1 and sampler.items()["north"] == [1]
  expect sampler.seen("south") == 1 << 62 and sampler.items()["south"] == [1, 1]
  expect source.calls == 0
}
