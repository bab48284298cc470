import bytes { Bytes }
import random
import reservoir { Savable, Uniform }
import ./support/forgery
import ./support/samplers { save_of, uniform_by_skipping, uniform_of }

test "a part-full sampler is restored, and goes on filling" {
  var rng = random.new(1), original = Uniform<Int>.new(5)
  original.offer_all([10, 20, 30], edit rng)
  var restored = Uniform<Int>.restore(original.save())
  expect original.save() == original.save()
  expect restored.capacity() == 5 and restored.seen == 3 and restored.items_to_skip() == 0
  expect restored.items() == original.items()

  restored.offer_all([40, 50], edit rng)
  expect restored.items().sorted() == [10, 20, 30, 40, 50]
}

test "restoring after every 1,000 items changes no pick" {
  var steady = Uniform<Int>.new(10), steady_rng = random.new(1)
  var restored = Uniform<Int>.new(10), rng = random.new(1)
  for item in 0..100_000 {
    expect restored.offer(item, edit rng) == steady.offer(item, edit steady_rng)
    if item % 1000 == 999 { restored = Uniform<Int>.restore(restored.save()) }
  }

  expect restored.items() == steady.items() and restored.items_to_skip() == steady.items_to_skip()
}

test "a save's size follows its items, and not its capacity or its stream" {
  saved = save_of(1_000_000_000, [10, 20, 30])
  expect saved.size < 300 and Uniform<Int>.restore(saved).capacity() == 1_000_000_000

  var rng = random.new(1)
  expect uniform_by_skipping(3, 0, Int.max_value(), edit rng).save().size < 300
}

test "the largest count is restored, and can't be added to by a merge" {
  var rng = random.new(1), original = Uniform<Int>.new(0)
  original.skip(Int.max_value())
  var restored = Uniform<Int>.restore(original.save())
  one_more = uniform_of(0, 0, 1, edit rng)
  larger = uniform_of(1, 0, 1, edit rng)
  restored.merge(Uniform.new(0), edit rng)
  expect restored.merge(one_more, edit rng) fails reservoir.CountOverflow { .. }
  expect restored.merge(larger, edit rng) fails reservoir.CapacityMismatch { .. }
  expect restored.seen == Int.max_value()
}

test "a save that's cut short, added to or changed in any one byte is damaged" {
  saved = save_of(5, [10, 20, 30])
  for size in 0..saved.size { expect Uniform<Int>.restore(saved[..size]) fails :damaged }
  for byte in 0..256 {
    expect Uniform<Int>.restore(saved + [u8(byte)]) fails :damaged
  }

  for at in 0..saved.size {
    for flips in 1..256 {
      var changed = copy saved
      changed[at] ^= u8(flips)
      expect Uniform<Int>.restore(changed) fails :damaged
    }
  }
}

const the_end = Int.max_value()

pub const impossible: List<forgery.UniformFields> = [
  // The capacity, the count and the items don't fit together.
  forgery.uniform(1, [0.0, -1.0], seen: 2, next_pick: 2),
  forgery.uniform(2, [0.0, -1.0], seen: 1, next_pick: 1),
  forgery.uniform(2, [0.0], seen: 5, next_pick: 5),
  forgery.uniform(2, [], seen: -1, next_pick: -1),
  forgery.uniform(-1, [], seen: 0, next_pick: 0),
  forgery.uniform(the_end, [], seen: 0, next_pick: 0),

  // The next pick has gone by, wastes room, has nowhere to go, or doesn't fit the cutoff.
  forgery.uniform(1, [0.0], seen: 5, next_pick: 4),
  forgery.uniform(2, [0.0], seen: 1, next_pick: 2),
  forgery.uniform(0, [], seen: 0, next_pick: 0),
  forgery.uniform(1, [0.0], seen: 1, next_pick: 100),
  forgery.uniform(1, [-120.0], seen: 5, next_pick: 5),

  // The tickets are out of order, or couldn't have been drawn.
  forgery.uniform(2, [-1.0, 0.0], seen: 2, next_pick: 2),
  forgery.uniform(2, [F64.nan()], seen: 1, next_pick: 1),
  forgery.uniform(2, [F64.infinity()], seen: 1, next_pick: 1),
  forgery.uniform(2, [7.0], seen: 1, next_pick: 1),
  forgery.uniform(2, [0.0, -200.0], seen: 5, next_pick: 5),
]

test "an impossible sampler is damaged, whatever type is asked for" {
  saved = impossible[each(0..impossible.size)].save()
  expect Uniform<Int>.restore(saved) fails :damaged
  expect Uniform<Text>.restore(saved) fails :damaged
}

test "a forgery of a possible sampler is restored" {
  restored = Uniform<Int>.restore(forgery.uniform(2, [0.0, -1.0], seen: 5, next_pick: 8).save())
  expect restored.items() == [1, 0] and restored.items_to_skip() == 3
}

expect Uniform<Int>.restore(forgery.seal('U', "anything", version: 2)) fails :unknown_version(2)

data Request { id: Int, path: Text }
data Reply { id: Int, status: Int }
data Visit { path: Text, id: u8, referrer: Text? }
type Dollars = Decimal(2)

test "items that can't be read as the type asked for are refused" {
  requests = save_of(2, [Request { id: 1, path: "/" }])
  expect Uniform<Request>.restore(requests).items() == [Request { id: 1, path: "/" }]
  expect Uniform<Reply>.restore(requests) fails :wrong_types
  expect Uniform<Int>.restore(requests) fails :wrong_types
  expect Uniform<Text>.restore(save_of(2, [10])) fails :wrong_types
  expect Uniform<F64>.restore(save_of(2, [10])) fails :wrong_types
  expect Uniform<Int>.restore(save_of(2, [1.0])) fails :wrong_types
  expect Uniform<u8>.restore(save_of(2, [10, 300])) fails :wrong_types
}

test "types that are written alike can be mixed up" {
  requests = save_of(2, [Request { id: 1, path: "/" }])
  expect Uniform<Visit>.restore(requests).items() == [Visit { path: "/", id: 1, referrer: none }]
  expect Uniform<Text>.restore(Uniform<Int>.new(2).save()).size() == 0

  one = save_of(2, [1])
  expect Uniform<u8>.restore(one).items() == [1]
  expect Uniform<Bool>.restore(one).items() == [true]
  expect Uniform<Duration>.restore(one).items() == [1us]
  expect "{Uniform<Dollars>.restore(one).items()}" == "[0.01]"
  expect Uniform<Int?>.restore(one).items() == [some(1)]
  expect Uniform<F64>.restore(save_of<F32>(2, [1.5])).items() == [1.5]
  expect Uniform<List<u8>>.restore(save_of<Text>(2, ["a"])).items() == [[97]]

  pair = save_of<List<Text>>(2, [["a", "b"]])
  expect Uniform<(Text, Text)>.restore(pair).items() == [("a", "b")]
  expect Uniform<Set<Text>>.restore(pair).items()[0].size == 2
  expect Uniform<Map<Text, Text>>.restore(pair).items()[0]["a"] == "b"
}

data PriceV1 is Bytes { amount: u32 }
data Price { amount: Int }

Price is Bytes {
  version = 2
  fn upgrade(take old: PriceV1) -> Price { Price { amount: Int(old.amount) * 100 } }
}

test "an item's own version is saved, so an old one is upgraded just once" {
  upgraded = Uniform<Price>.restore(save_of(2, [PriceV1 { amount: 3 }]))
  expect Uniform<Price>.restore(upgraded.save()).items() == [Price { amount: 300 }]
}
