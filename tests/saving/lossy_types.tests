// Saves generated samples of types that don't always read back as they were written. A plain model
// says what each value comes back as, or none if it can't. A save has to be refused exactly when
// the model can't restore the sample, and otherwise has to restore what the model says.
import json
import random
import reservoir { CannotSave, Savable, Stratified, Uniform, Weighted }
import ../support/values { Bounds, nested }

type Small = Int where -2 <= it <= 2
type Capacity = Int where 0 <= it <= 3

// Returns none if saving is refused.
fn attempt(save: fn() -> List<u8> fails CannotSave) -> List<u8>? {
  some(save()) catch _ { none }
}

// Returns what all the values come back as, or none if one of them can't.
fn all_back<T: Owned + Copy>(values: [T], back: fn(T) -> T?) -> List<T>? {
  restored = values.filter_map(back)
  if restored.size == values.size { restored } else { none }
}

// Saves each sampler after every offer, so that bad items both enter and leave the sample.
fn check_items<T: Owned + Copy + Equal + Savable>(
  capacity: Capacity,
  items: [T],
  back: fn(T) -> T?,
) {
  var rng = random.new(1)
  var by_count = Uniform<T>.new(capacity), by_weight = Weighted<T>.new(capacity)
  var by_group = Stratified<Int, T>.new(capacity)
  for at, item in items {
    by_count.offer(item, edit rng)
    expect attempt(() => by_count.save()).map(saved => Uniform<T>.restore(saved).items())
      == all_back(by_count.items(), back)

    by_weight.offer(item, F64(at), edit rng)
    expect attempt(() => by_weight.save()).map(saved => Weighted<T>.restore(saved).items())
      == all_back(by_weight.items(), back)

    by_group.offer(at % 2, item, edit rng)
    expect attempt(() => by_group.save()).map(saved => flatten(Stratified<Int, T>.restore(saved)))
      == all_back(flatten(by_group), back)
  }
}

fn flatten<T: Owned + Copy>(sampler: Stratified<Int, T>) -> List<T> {
  sampler.items().values().flat_map(items => items)
}

// Saves a sampler after each key has had an item. Keys also have to come back different.
fn check_keys<K: Key + Owned + Copy + Savable>(keys: [K], back: fn(K) -> K?) {
  var rng = random.new(1), sampler = Stratified<K, Int>.new(1)
  for key in keys {
    sampler.offer(key, 0, edit rng)
    saved = attempt(() => sampler.save())
    restored = saved.map(bytes => Stratified<K, Int>.restore(bytes).groups.keys())
    if all_back(sampler.groups.keys(), back) is some(expected)
        and Set.of(expected).size == expected.size {
      expect restored == expected
    } else {
      expect restored is none
    }
  }
}

// Generated Bounds would be far apart. These make ones from -3 to 1, which often come back equal,
// and seldom can't come back.
type Ends = (Small, Small) where it.0 <= it.1

fn bounds_of(list: [Ends]) -> List<Bounds> {
  list.map(ends => Bounds { a: ends.0 - 1, b: ends.1 - 1 })
}

fn bounds_back(bounds: Bounds) -> Bounds? {
  if bounds.a <= 0 { Bounds { a: bounds.a } } else { none }
}

test "a condition may need a skipped field" (capacity: Capacity, ends: List<Ends>) {
  check_items(capacity, bounds_of(ends), bounds_back)
  check_keys(bounds_of(ends), bounds_back)
}

test "so may one that's inside an item" (capacity: Capacity, lists: List<List<Ends>>) {
  check_items(capacity, lists.map(list => bounds_of(list)), list => all_back(list, bounds_back))
}

// It can be written with any number, but only read with one from 0 up.
data Level { number: Small }

Level is StandIn {
  fn stand_in(self) -> Small { @number }

  fn from_stand_in(take number: Small) -> Level? {
    if number >= 0 { Level { number } } else { none }
  }
}

fn level_back(level: Level) -> Level? {
  if level.number >= 0 { level } else { none }
}

test "a type's own reader may refuse what it wrote" (capacity: Capacity, levels: List<Level>) {
  check_items(capacity, levels, level_back)
  check_keys(levels, level_back)
}

// It's written with its sign, and read without it.
data Distance { number: Small }

Distance is StandIn {
  fn stand_in(self) -> Small { @number }
  fn from_stand_in(take number: Small) -> Distance? { Distance { number: number.abs() } }
}

test "keys that are written differently may come back equal" (distances: List<Distance>) {
  check_keys(distances, distance => Distance { number: distance.number.abs() })
}

// Stet wouldn't write these two types by themselves, but earlier releases of this package did.
test "a Set's items may come back equal" (capacity: Capacity, lists: List<List<Ends>>) {
  check_items(capacity, lists.map(list => Set.of(bounds_of(list.first_items(2)))), set => {
    restored = Set.of(try all_back(set.keys(), bounds_back))
    if restored.size == set.size { restored } else { none }
  })
}

test "an optional may hold another" (capacity: Capacity, numbers: List<Small?>) {
  check_items<Small??>(capacity, numbers.map(number => some(number)), item => some(item))
}

test "a tree may be around the limit on nesting" (capacity: Capacity, offsets: List<Small>) {
  trees = offsets.first_items(8).map(offset => nested(100 + offset))
  check_items(capacity, trees, tree => if tree.json().count("[") <= 100 { tree } else { none })
}
