part of reservoir

// A sample in which every set of items of its size is equally likely.
pub type Uniform<T: Owned> {
  lottery: Lottery<T>,

  // How many items the stream has had so far.
  pub readonly seen: Int,
}
  claim @lottery.size() == min(@seen, @lottery.capacity)

// Returns an empty sampler that will keep up to `capacity` items. It allocates only as they arrive.
pub fn Uniform.new(capacity: Size) -> Uniform<T> {
  claim result.capacity() == capacity and result.seen == 0
  claim every x: T { result.copies_of(x) == 0 }

  Uniform { lottery: Lottery.new(capacity), seen: 0 }
}

pub fn Uniform.capacity(self) -> Size { @lottery.capacity }

// Returns the number of items in the sample.
pub fn Uniform.size(self) -> Size {
  claim result == min(@seen, @capacity())

  @lottery.size()
}

// Offers the stream's next item, and returns whether it was picked. A later pick may replace it.
pub fn Uniform.offer(edit self, take item: T, edit source: any Source) -> ignorable Bool {
  require @seen < Int.max_value()

  claim @seen == old @seen + 1 and @capacity() == old @capacity()
  claim if result { @copies_of(old item) >= 1 } else { identical(@lottery, old @lottery) }

  claim every x: T {
    offered = (old self).copies_of(x) + Int(identical(x, old item))
    if @seen <= @capacity() { @copies_of(x) == offered } else { @copies_of(x) <= offered }
  }

  @seen += 1
  ticket = tickets.draw(1.0, source.next_bits())
  if ticket >= @lottery.cutoff() { return false }
  @lottery.admit(ticket, item)
  true
}

// Returns the sample in random order, so its first few items are a uniform sample too. If you go on
// using the sampler, the items are copied, and otherwise they're moved.
pub fn Uniform.items(take self) -> List<T> {
  claim result.size == (old self).size()
  claim every x: T {
    result.count(item => identical(item, x)) == (old self).copies_of(x)
  }

  (take @lottery).into_items()
}

// How many of the sample's items are the same as x.
pub spec fn Uniform.copies_of(self, x: T) -> Int { @lottery.copies_of(x) }
