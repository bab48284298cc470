part of reservoir

// A sample in which every set of items of its size is equally likely.
pub type Uniform<T: Owned> {
  // Saves hold these fields' names, so read the top of saving.stet before you change them.
  lottery: Lottery<T>,

  // How many items the stream has had so far.
  pub readonly seen: Int,

  // The position in the stream of the next item to be picked, counting from 0.
  next_pick: Int,
}
  claim @lottery.size() == min(@seen, @lottery.capacity)
  claim @seen <= @next_pick
  claim if @seen < @lottery.capacity { @next_pick == @seen }
  claim if @lottery.capacity == 0 { @next_pick == past_the_end }

// It holds nothing but its lottery and two numbers, however long the stream is.
claim every a: Uniform<Int> {
  every b: Uniform<Int> {
    if identical(a.lottery, b.lottery) and a.seen == b.seen and a.next_pick == b.next_pick {
      identical(a, b)
    }
  }
}

// No item has this position, since `seen` couldn't count it.
const past_the_end = Int.max_value()

// Returns an empty sampler that will keep up to `capacity` items. It allocates only as they arrive.
pub fn Uniform.new(capacity: Size) -> Uniform<T> {
  claim result.capacity() == capacity and result.seen == 0
  claim every x: T { result.copies_of(x) == 0 }

  Uniform { lottery: Lottery.new(capacity), seen: 0, next_pick: undrawn_pick(capacity, seen: 0) }
}

pub fn Uniform.capacity(self) -> Size { @lottery.capacity }

// Returns the number of items in the sample.
pub fn Uniform.size(self) -> Size {
  claim result == min(@seen, @capacity())

  @lottery.size()
}

// Offers the stream's next item, and returns whether it was picked. A later pick may replace it.
pub fn Uniform.offer(edit self, take item: T, edit source: any Source) -> ignorable Bool {
  require @seen < Int.max_value()

  claim @seen == old @seen + 1 and @capacity() == old @capacity()
  claim result == ((old self).items_to_skip() == 0)
  claim if result { @copies_of(old item) >= 1 } else { @has_skipped(old self, 1) }
  claim result or identical(source, old source)

  claim every x: T {
    offered = (old self).copies_of(x) + Int(identical(x, old item))
    keeps(@copies_of(x), offered, has_room: @seen <= @capacity())
  }

  claim if result {
    any ticket: Ticket { @lottery.has_admitted(old @lottery, ticket, old item) }
  }

  @seen += 1
  if @seen <= @next_pick { return false }
  @lottery.admit(tickets.draw_under(@lottery.cutoff(), 1.0, source.next_bits()), item)
  @next_pick = draw_next_pick(@lottery, @seen, edit source)
  true
}

// Offers each of these items in turn, but only looks at and copies the ones that are picked.
pub fn Uniform.offer_all<T: Owned + Copy>(edit self, items: [T], edit source: any Source) {
  require items.size <= Int.max_value() - @seen

  claim terminates
  claim @seen == old @seen + items.size and @capacity() == old @capacity()

  claim every x: T {
    offered = (old self).copies_of(x) + items.count(item => identical(item, x))
    keeps(@copies_of(x), offered, has_room: @seen <= @capacity())
  }

  var at = 0
  while at < items.size {
    decreases items.size - at
    invariant at >= 0 and @seen == old @seen + at
    invariant every x: T {
      offered = (old self).copies_of(x) + items[..at].count(item => identical(item, x))
      keeps(@copies_of(x), offered, has_room: @seen <= @capacity())
    }

    skipped = min(@items_to_skip(), items.size - at)
    @seen += skipped
    at += skipped
    if at < items.size {
      @offer(items[at], edit source)
      at += 1
    }
  }
}

// Returns how many of the coming items won't be picked. You can `skip` those in place of reading
// and offering them. The item after them will be picked.
pub fn Uniform.items_to_skip(self) -> Int {
  claim result >= 0
  claim if @size() < @capacity() { result == 0 }

  @next_pick - @seen
}

// Counts items that went by without being offered, which has just the same effect as offering them.
// It fails if `count` is negative, or more than `items_to_skip()`.
pub fn Uniform.skip(edit self, count: Int) fails BadSkip {
  claim fails == (count < 0 or count > (old self).items_to_skip())
  claim (fails :negative) == (count < 0)
  claim if succeeds { @has_skipped(old self, count) } else { identical(self, old self) }
  claim never allocates

  if count < 0 { fail :negative }
  if count > @items_to_skip() { fail :past_next_pick }
  @seen += count
}

// Takes in a sampler of a separate stream, as if this one had been offered both streams. It can
// then go on sampling. The two must have had independent random numbers, and `source` mustn't
// repeat any of them.
pub fn Uniform.merge(edit self, take other: Uniform<T>, edit source: any Source)
    fails CapacityMismatch | CountOverflow {
  spec capacities_match = old @capacity() == (old other).capacity()

  claim succeeds == (capacities_match and old @seen + old other.seen <= Int.max_value())
  claim (fails CapacityMismatch { .. }) == (not capacities_match)
  claim if fails { identical(self, old self) and identical(source, old source) }
  claim if succeeds {
    @seen == old @seen + old other.seen and @capacity() == old @capacity()
  }

  claim if succeeds {
    every x: T {
      offered = (old self).copies_of(x) + (old other).copies_of(x)
      keeps(@copies_of(x), offered, has_room: @seen <= @capacity())
    }
  }

  claim if succeeds { @lottery.has_lowest_of(old @lottery, old other.lottery) }

  check_capacities(@capacity(), other.capacity())
  check_counts(@seen, other.seen)
  @seen += other.seen
  @lottery.absorb(take other.lottery)
  @next_pick = draw_next_pick(@lottery, @seen, edit source)
}

// Changes the capacity, as if the sampler had always had the new one. If its items don't all fit,
// it keeps those that `items` lists first. It can only grow while it holds every item of its
// stream.
pub fn Uniform.set_capacity(edit self, capacity: Size, edit source: any Source) fails CannotGrow {
  claim fails == (capacity > old @capacity() and old @seen > old @capacity())
  claim if fails or capacity == old @capacity() {
    identical(self, old self) and identical(source, old source)
  }

  claim @seen == old @seen
  claim if succeeds {
    @capacity() == capacity and @lottery.is_cut_from(old @lottery)
  }

  claim if succeeds {
    every x: T {
      keeps(@copies_of(x), (old self).copies_of(x), has_room: @seen <= capacity)
    }
  }

  if capacity == @capacity() { return }
  check_growth(@capacity(), capacity, @has_dropped())
  @lottery.set_capacity(capacity)
  @next_pick = draw_next_pick(@lottery, @seen, edit source)
}

fn Uniform.has_dropped(self) -> Bool { @seen > @size() }

// Returns the sample in random order, so its first few items are a uniform sample too. If you go on
// using the sampler, the items are copied, and otherwise they're moved.
pub fn Uniform.items(take self) -> List<T> {
  claim result.size == (old self).size() and (old @lottery).lists(result)
  claim every x: T {
    result.count(item => identical(item, x)) == (old self).copies_of(x)
  }

  (take @lottery).into_items()
}

// Each change to the lottery ends with this, for the reason that `tickets.draw_log_gap` gives.
fn draw_next_pick<T: Owned>(lottery: Lottery<T>, seen: Int, edit source: any Source) -> Int {
  proved require seen >= 0

  if not lottery.is_contested() { return undrawn_pick(lottery.capacity, seen) }

  count = tickets.draw_count(lottery.cutoff(), source.next_bits()) else return past_the_end
  seen.checked_add(count) else past_the_end
}

// While there's room every item is picked, and with a capacity of 0 none is.
fn undrawn_pick(capacity: Size, seen: Int) -> Int {
  if capacity == 0 { past_the_end } else { seen }
}

// Whether `count` items have gone by since `before`, and nothing else has changed.
pub spec fn Uniform.has_skipped(self, before: Uniform<T>, count: Int) -> Bool {
  @seen == before.seen + count
    and @next_pick == before.next_pick
    and identical(@lottery, before.lottery)
}

// How many of the sample's items are the same as x.
pub spec fn Uniform.copies_of(self, x: T) -> Int { @lottery.copies_of(x) }
