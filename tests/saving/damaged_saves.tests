// A save that was changed, or that describes an impossible sampler, is refused as damaged.
import bytes
import reservoir { Stratified, Uniform, Weighted }
import ../support/forgery { TwoGroups, drawn, large_unit }
import ../support/samplers { save_of }

test "a save that's cut short, added to or changed in any one byte is damaged" {
  saved = save_of(5, [10, 20, 30])
  for size in 0..saved.size { expect Uniform<Int>.restore(saved[..size]) fails :damaged }
  for byte in 0..256 {
    expect Uniform<Int>.restore(saved + [u8(byte)]) fails :damaged
  }

  for at in 0..saved.size {
    for flips in 1..256 {
      var changed = copy saved
      changed[at] ^= u8(flips)
      expect Uniform<Int>.restore(changed) fails :damaged
    }
  }
}

const the_end = Int.max_value()

const impossible_uniform: List<forgery.UniformFields> = [
  // The capacity, the count and the items don't fit together.
  forgery.uniform(1, [0.0, -1.0], seen: 2, next_pick: 2),
  forgery.uniform(2, [0.0, -1.0], seen: 1, next_pick: 1),
  forgery.uniform(2, [0.0], seen: 5, next_pick: 5),
  forgery.uniform(2, [], seen: -1, next_pick: -1),
  forgery.uniform(-1, [], seen: 0, next_pick: 0),
  forgery.uniform(the_end, [], seen: 0, next_pick: 0),

  // The next pick has gone by, wastes room, has nowhere to go, or doesn't fit the cutoff.
  forgery.uniform(1, [0.0], seen: 5, next_pick: 4),
  forgery.uniform(2, [0.0], seen: 1, next_pick: 2),
  forgery.uniform(0, [], seen: 0, next_pick: 0),
  forgery.uniform(1, [0.0], seen: 1, next_pick: 100),
  forgery.uniform(1, [-120.0], seen: 5, next_pick: 5),

  // The tickets are out of order, or couldn't have been drawn.
  forgery.uniform(2, [-1.0, 0.0], seen: 2, next_pick: 2),
  forgery.uniform(2, [F64.nan()], seen: 1, next_pick: 1),
  forgery.uniform(2, [F64.infinity()], seen: 1, next_pick: 1),
  forgery.uniform(2, [7.0], seen: 1, next_pick: 1),
  forgery.uniform(2, [0.0, -200.0], seen: 5, next_pick: 5),
]

test "an impossible uniform sampler is damaged, whatever type is asked for" {
  saved = impossible_uniform[each(0..impossible_uniform.size)].save()
  expect Uniform<Int>.restore(saved) fails :damaged
  expect Uniform<Text>.restore(saved) fails :damaged
}

test "a forgery of a possible sampler is restored" {
  restored = Uniform<Int>.restore(forgery.uniform(2, [0.0, -1.0], seen: 5, next_pick: 8).save())
  expect restored.items() == [1, 0] and restored.items_to_skip() == 3
}

const impossible_weighted: List<forgery.WeightedFields> = [
  forgery.weighted(1, [0.0, -1.0], drawn(1.0)),

  // The gap doesn't fit the room.
  forgery.weighted(0, [], :closed),
  forgery.weighted(1, [0.0], :closed),
  forgery.weighted(1, [0.0], :endless),
  forgery.weighted(2, [0.0], :endless),
  forgery.weighted(2, [0.0], drawn(0.0)),

  // The gap couldn't have been drawn, or not for this cutoff.
  forgery.weighted(1, [0.0], drawn(-1.0)),
  forgery.weighted(1, [0.0], drawn(F64.nan())),
  forgery.weighted(1, [0.0], drawn(F64.infinity())),
  forgery.weighted(1, [0.0], drawn(1.0, unit: 0.0)),
  forgery.weighted(1, [0.0], drawn(1.0, unit: 3.0)),
  forgery.weighted(1, [0.0], drawn(100.0)),
  forgery.weighted(1, [-1140.0], drawn(1.0, large_unit)),

  // The tickets are out of order, or couldn't have been drawn.
  forgery.weighted(2, [-1.0, 0.0], drawn(1.0)),
  forgery.weighted(1, [F64.nan()], drawn(0.0)),
  forgery.weighted(1, [1081.0], drawn(0.0)),
  forgery.weighted(1, [-1e308], drawn(0.0)),
  forgery.weighted(2, [0.0, -1600.0], drawn(1.0)),
  forgery.weighted(2, [-1600.0], :closed),
]

test "an impossible weighted sampler is damaged, whatever type is asked for" {
  saved = impossible_weighted[each(0..impossible_weighted.size)].save()
  expect Weighted<Int>.restore(saved) fails :damaged
  expect Weighted<Text>.restore(saved) fails :damaged
}

// Returns a possible group that has had one item.
fn group_of_one(capacity: Int) -> forgery.UniformFields {
  if capacity == 0 {
    return forgery.uniform(0, [], seen: 1, next_pick: Int.max_value())
  }

  forgery.uniform(capacity, [0.0], seen: 1, next_pick: 1)
}

// Saves a sampler that has a possible group in the north, and then this one.
fn with_second_group(capacity: Int, key: Text, group: forgery.UniformFields) -> List<u8> {
  groups = (bytes.encode("north"), group_of_one(capacity), bytes.encode(key), group)
  TwoGroups { capacity, groups }.save()
}

fn expect_damaged(saved: [u8]) {
  expect Stratified<Text, Int>.restore(saved) fails :damaged
  expect Stratified<Int, Text>.restore(saved) fails :damaged
}

test "a forgery of possible groups is restored" {
  capacity = each(0, 1, 2)
  saved = with_second_group(capacity, "south", group_of_one(capacity))
  expect Stratified<Text, Int>.restore(saved).groups.keys() == ["north", "south"]
}

test "a group that's there twice, has had no items or has its own capacity is damage" {
  expect_damaged(with_second_group(2, "north", group_of_one(2)))
  expect_damaged(with_second_group(2, "south", forgery.uniform(2, [], seen: 0, next_pick: 0)))
  expect_damaged(with_second_group(2, "south", group_of_one(3)))
}

test "a group that's an impossible uniform sampler is damage" {
  group = impossible_uniform[each(0..impossible_uniform.size)]
  expect_damaged(with_second_group(group.lottery.capacity, "south", group))
}
