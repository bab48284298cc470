part of reservoir

// A separate uniform sample for each group of a stream, where a key of type K names the group.
pub type Stratified<K: Key + Owned + Copy, T: Owned> {
  // Saves hold these fields' names, so read the top of saving.stet before you change them.
  capacity: Size,

  // The sampler of each group that has had an item, in the order that the groups first appeared.
  pub readonly groups: Map<K, Uniform<T>>,
}
  claim every _, sampler in @groups { sampler.capacity() == @capacity }
  claim every _, sampler in @groups { sampler.seen > 0 }

// It holds nothing but its capacity and each group's sampler, however long the stream is.
claim every a: Stratified<Int, Int> {
  every b: Stratified<Int, Int> {
    if a.capacity == b.capacity and identical(a.groups, b.groups) { identical(a, b) }
  }
}

// Returns an empty sampler that will keep up to `capacity` items of each group.
pub fn Stratified.new(capacity: Size) -> Stratified<K, T> {
  claim result.capacity_per_group() == capacity and result.groups.is_empty()

  Stratified { capacity, groups: Map() }
}

pub fn Stratified.capacity_per_group(self) -> Size { @capacity }

// Returns how many items a group has had so far.
pub fn Stratified.seen(self, group: K) -> Int { @groups.get(group)?.seen else 0 }

// Offers the stream's next item to its group, and returns whether it was picked. A later pick in
// that group may replace it.
pub fn Stratified.offer(
  edit self,
  group: K,
  take item: T,
  edit source: any Source,
) -> ignorable Bool {
  claim @capacity == old @capacity and @seen(group) == (old self).seen(group) + 1
  claim result == (old self).picks_next(group)
  claim if result {
    @copies_of(group, old item) >= 1
  } else {
    identical(source, old source)
      and every x: T { @copies_of(group, x) == (old self).copies_of(group, x) }
  }

  claim every other: K {
    other == group or identical(@groups.get(other), (old @groups).get(other))
  }

  claim every x: T {
    offered = (old self).copies_of(group, x) + Int(identical(x, old item))
    keeps(@copies_of(group, x), offered, has_room: @seen(group) <= @capacity)
  }

  claim if result {
    any ticket: Ticket {
      @lottery_of(group).has_admitted((old self).lottery_of(group), ticket, old item)
    }
  } else {
    identical(@lottery_of(group), (old self).lottery_of(group))
  }

  @groups.get_or_insert(group, Uniform.new(@capacity)).offer(item, edit source)
}

// Takes in a sampler of a separate stream, group by group, as if this one had been offered both
// streams. The two must have had independent random numbers, and `source` mustn't repeat any of
// them.
pub fn Stratified.merge(edit self, take other: Stratified<K, T>, edit source: any Source)
    fails CapacityMismatch | CountOverflow {
  spec counts_fit = every group, sampler in old other.groups {
    (old self).seen(group) + sampler.seen <= Int.max_value()
  }

  claim succeeds == (old @capacity == old other.capacity and counts_fit)
  claim (fails CapacityMismatch { .. }) == (old @capacity != old other.capacity)
  claim if fails { identical(self, old self) and identical(source, old source) }
  claim @capacity == old @capacity
  claim if succeeds {
    every group: K {
      @seen(group) == (old self).seen(group) + (old other).seen(group)
    }
  }

  claim every group: K {
    (old other.groups).has(group) or identical(@groups.get(group), (old @groups).get(group))
  }

  claim if succeeds {
    every group: K {
      every x: T {
        offered = (old self).copies_of(group, x) + (old other).copies_of(group, x)
        keeps(@copies_of(group, x), offered, has_room: @seen(group) <= @capacity)
      }
    }
  }

  claim if succeeds {
    every group: K {
      not (old other.groups).has(group) or @has_lowest_of(old self, old other, group)
    }
  }

  check_capacities(@capacity, other.capacity)

  // Every count is checked before any group is merged, so that a refusal changes nothing.
  for group, sampler in other.groups { check_counts(@seen(group), sampler.seen) }

  arrivals = (take other.groups).into_list()
  for at, (group, sampler) in take arrivals {
    invariant every key: K {
      added = if is_among_first(old other.groups, at, key) { (old other).seen(key) } else { 0 }
      @seen(key) == (old self).seen(key) + added
    }

    invariant every key: K {
      if is_among_first(old other.groups, at, key) {
        @has_lowest_of(old self, old other, key)
      } else {
        identical(@groups.get(key), (old @groups).get(key))
      }
    }

    invariant every key: K {
      every x: T {
        added = if is_among_first(old other.groups, at, key) {
          (old other).copies_of(key, x)
        } else {
          0
        }

        offered = (old self).copies_of(key, x) + added
        keeps(@copies_of(key, x), offered, has_room: @seen(key) <= @capacity)
      }
    }

    @merge_group(group, sampler, edit source)
  }
}

fn Stratified.merge_group(edit self, group: K, take sampler: Uniform<T>, edit source: any Source)
    fails CapacityMismatch | CountOverflow {
  proved require sampler.capacity() == @capacity and sampler.seen > 0

  claim succeeds == ((old self).seen(group) + old sampler.seen <= Int.max_value())
  claim @capacity == old @capacity
  claim if succeeds { @seen(group) == (old self).seen(group) + old sampler.seen }
  claim if succeeds {
    @lottery_of(group).has_lowest_of((old self).lottery_of(group), old sampler.lottery)
  }

  claim every other: K {
    other == group or identical(@groups.get(other), (old @groups).get(other))
  }

  claim if succeeds {
    every x: T {
      offered = (old self).copies_of(group, x) + (old sampler).copies_of(x)
      keeps(@copies_of(group, x), offered, has_room: @seen(group) <= @capacity)
    }
  }

  @groups.get_or_insert(group, Uniform.new(@capacity)).merge(sampler, edit source)
}

// Changes the capacity of every group, including those that appear later. A group whose items don't
// all fit keeps those that `items` lists first. It can only grow while no group has dropped an
// item.
pub fn Stratified.set_capacity(edit self, capacity: Size, edit source: any Source)
    fails CannotGrow {
  spec has_dropped = any _, sampler in old @groups { sampler.seen > old @capacity }

  claim fails == (capacity > old @capacity and has_dropped)
  claim if fails or capacity == old @capacity {
    identical(self, old self) and identical(source, old source)
  }

  claim if succeeds { @capacity == capacity }
  claim identical(@groups.keys(), (old @groups).keys())
  claim every group: K { @seen(group) == (old self).seen(group) }
  claim if succeeds {
    every group: K { @lottery_of(group).is_cut_from((old self).lottery_of(group)) }
  }

  claim if succeeds {
    every group: K {
      every x: T {
        keeps(
          @copies_of(group, x),
          (old self).copies_of(group, x),
          has_room: @seen(group) <= capacity,
        )
      }
    }
  }

  if capacity == @capacity { return }

  // Every group is checked before any is changed, so that a refusal changes nothing.
  check_growth(@capacity, capacity, @groups.any((_, sampler) => sampler.has_dropped()))
  for _, edit sampler in @groups {
    invariant every key, group in @groups {
      every x: T {
        keeps(group.copies_of(x), (old self).copies_of(key, x), has_room: group.seen <= capacity)
      }
    }

    sampler.set_capacity(capacity, edit source)
  }

  @capacity = capacity
}

// Returns each group's sample, in random order. If you go on using the sampler, the items are
// copied, and otherwise they're moved.
pub fn Stratified.items(take self) -> Map<K, List<T>> {
  claim every group: K { result.has(group) == (old @groups).has(group) }
  claim every group, items in result {
    items.size == min((old self).seen(group), old @capacity) and every x: T {
      items.count(item => identical(item, x)) == (old self).copies_of(group, x)
    }
  }

  claim every group, items in result { (old self).lottery_of(group).lists(items) }

  groups = (take @groups).into_list()
  var samples = Map<K, List<T>>()
  for at, (group, sampler) in take groups {
    invariant every key: K { samples.has(key) == is_among_first(old @groups, at, key) }
    invariant every key, items in samples {
      items.size == min((old self).seen(key), old @capacity) and every x: T {
        items.count(item => identical(item, x)) == (old self).copies_of(key, x)
      }
    }

    invariant every key, items in samples { (old self).lottery_of(key).lists(items) }

    _ = samples.put(group, sampler.items())
  }

  samples
}

// How many of the items in a group's sample are the same as x.
pub spec fn Stratified.copies_of(self, group: K, x: T) -> Int {
  if @groups.get(group) is some(sampler) { sampler.copies_of(x) } else { 0 }
}

// Whether a group's next item will be picked.
pub spec fn Stratified.picks_next(self, group: K) -> Bool {
  if @groups.get(group) is some(sampler) { sampler.items_to_skip() == 0 } else { @capacity > 0 }
}

// A group's lottery, which is empty if the group hasn't had an item.
spec fn Stratified.lottery_of(self, group: K) -> Lottery<T> {
  if @groups.get(group) is some(sampler) { sampler.lottery } else { Lottery.new(@capacity) }
}

// Whether a group has the lowest tickets that it had in two samplers.
spec fn Stratified.has_lowest_of(self, a: Stratified<K, T>, b: Stratified<K, T>, group: K) -> Bool {
  @lottery_of(group).has_lowest_of(a.lottery_of(group), b.lottery_of(group))
}

spec fn is_among_first<K: Key, V>(map: Map<K, V>, count: Int, key: K) -> Bool {
  map.position(key) is some(position) and position < count
}
