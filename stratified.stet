part of reservoir

// A separate uniform sample for each group of a stream, where a key of type K names the group.
pub type Stratified<K: Key + Owned + Copy, T: Owned> {
  capacity: Size,

  // The sampler of each group that has had an item, in the order that the groups first appeared.
  pub readonly groups: Map<K, Uniform<T>>,
}
  claim every _, sampler in @groups { sampler.capacity() == @capacity }

// Returns an empty sampler that will keep up to `capacity` items of each group.
pub fn Stratified.new(capacity: Size) -> Stratified<K, T> {
  claim result.capacity_per_group() == capacity and result.groups.is_empty()

  Stratified { capacity, groups: Map() }
}

pub fn Stratified.capacity_per_group(self) -> Size { @capacity }

// Returns how many items a group has had so far.
pub fn Stratified.seen(self, group: K) -> Int { @groups.get(group)?.seen else 0 }

// Offers the stream's next item to its group, and returns whether it was picked. A later pick in
// that group may replace it.
pub fn Stratified.offer(
  edit self,
  group: K,
  take item: T,
  edit source: any Source,
) -> ignorable Bool {
  claim @capacity == old @capacity and @seen(group) == (old self).seen(group) + 1

  claim every other: K {
    other == group or identical(@groups.get(other), (old @groups).get(other))
  }

  claim every x: T {
    offered = (old self).copies_of(group, x) + Int(identical(x, old item))
    if @seen(group) <= @capacity {
      @copies_of(group, x) == offered
    } else {
      @copies_of(group, x) <= offered
    }
  }

  @groups.get_or_insert(group, Uniform.new(@capacity)).offer(item, edit source)
}

// Returns each group's sample, in random order. If you go on using the sampler, the items are
// copied, and otherwise they're moved.
pub fn Stratified.items(take self) -> Map<K, List<T>> {
  var samples = Map<K, List<T>>()
  for (group, sampler) in take (take @groups).into_list() {
    _ = samples.put(group, sampler.items())
  }

  samples
}

// How many of the items in a group's sample are the same as x.
pub spec fn Stratified.copies_of(self, group: K, x: T) -> Int {
  if @groups.get(group) is some(sampler) { sampler.copies_of(x) } else { 0 }
}
