part of reservoir

// A sample with the odds of drawing items one by one, without replacement, each in proportion to
// its weight.
pub type Weighted<T: Owned> {
  // These two are saved as a SavedWeighted, and `has_dropped` as the save's version.
  lottery: Lottery<T>,
  gap: Gap,

  // Whether the stream has had an item that weighs more than 0 and isn't in the sample. It's set by
  // `pass_over` and `note_overflow`, and a merge inherits it.
  has_dropped: Bool,
}
  claim if @lottery.size() < @lottery.capacity { @gap is :closed and not @has_dropped }
  claim if @lottery.capacity == 0 { @gap is :endless }

// It holds nothing but its lottery, its gap and one flag, however long the stream is.
claim every a: Weighted<Int> {
  every b: Weighted<Int> {
    if identical(a.lottery, b.lottery)
        and identical(a.gap, b.gap)
        and a.has_dropped == b.has_dropped {
      identical(a, b)
    }
  }
}

// A weight that was refused, because it's negative, infinite or NaN.
pub data BadWeight { weight: F64 }

BadWeight is Shown {
  fn text(self) -> Text {
    "a weight must be finite and not negative, but this one is {@weight}"
  }
}

// Returns an empty sampler that will keep up to `capacity` items. It allocates only as they arrive.
pub fn Weighted.new(capacity: Size) -> Weighted<T> {
  claim result.capacity() == capacity and result.size() == 0 and not result.has_dropped
  claim every x: T { result.copies_of(x) == 0 }

  Weighted { lottery: Lottery.new(capacity), gap: undrawn_gap(capacity), has_dropped: false }
}

pub fn Weighted.capacity(self) -> Size { @lottery.capacity }

// Returns the number of items in the sample.
pub fn Weighted.size(self) -> Size {
  claim result <= @capacity()

  @lottery.size()
}

// Offers the stream's next item, and returns whether it was picked. A later pick may replace it. An
// item that weighs 0 is never picked, even if there's room.
pub fn Weighted.offer(
  edit self,
  take item: T,
  weight: F64,
  edit source: any Source,
) -> ignorable Bool fails BadWeight {
  claim fails == (weight < 0.0 or not weight.is_finite())
  claim if fails BadWeight { weight: reported } { identical(reported, weight) }
  claim if fails { identical(self, old self) and identical(source, old source) }
  claim @capacity() == old @capacity()
  claim if succeeds { result == (weight > (old self).weight_to_skip()) }
  claim if succeeds and weight == 0.0 { not result }
  claim if succeeds and weight > 0.0 and old @size() < @capacity() { result }
  claim if succeeds and not result {
    identical(@lottery, old @lottery) and identical(source, old source)
  }

  claim if succeeds and not result { @gap.is_shortened(old @gap, weight) }
  claim if succeeds {
    @has_dropped == (old @has_dropped or (weight > 0.0 and @size() == old @size()))
  }

  claim if succeeds and result {
    @size() == min(old @size() + 1, @capacity()) and @copies_of(old item) >= 1
  }

  claim if succeeds and result {
    every x: T {
      offered = (old self).copies_of(x) + Int(identical(x, old item))
      keeps(@copies_of(x), offered, has_room: old @size() < @capacity())
    }
  }

  claim if succeeds and result {
    any ticket: Ticket { @lottery.has_admitted(old @lottery, ticket, old item) }
  }

  checked = Weight.of(weight) else fail BadWeight { weight }
  if checked <= @gap.weight() {
    @pass_over(checked)
    return false
  }

  note_overflow(edit @has_dropped, @size() + 1, @capacity())
  @lottery.admit(tickets.draw_under(@lottery.cutoff(), weight, source.next_bits()), item)
  @gap = draw_gap(@lottery, edit source)
  true
}

// Returns how much weight can go by before the next pick. You can `skip` items in place of offering
// them, as long as their total is no more than this. Offer the item that would take it over. If the
// amount is too large for an F64, this returns the largest one.
pub fn Weighted.weight_to_skip(self) -> F64 {
  claim result >= 0.0 and result.is_finite()
  claim if @size() < @capacity() { result == 0.0 }

  @gap.weight()
}

// Accounts for items that went by without being offered, given their total weight. That has the
// same effect as offering them, apart from rounding. It fails if the weight is a bad one, or more
// than `weight_to_skip()`.
pub fn Weighted.skip(edit self, weight: F64) fails BadWeight | BadSkip {
  claim succeeds == (0.0 <= weight <= (old self).weight_to_skip())
  claim (fails BadWeight { .. }) == (weight < 0.0 or not weight.is_finite())
  claim if fails BadWeight { weight: reported } { identical(reported, weight) }
  claim if succeeds { @gap.is_shortened(old @gap, weight) } else { identical(self, old self) }
  claim if succeeds { @has_dropped == (old @has_dropped or weight > 0.0) }
  claim identical(@lottery, old @lottery)
  claim never allocates

  checked = Weight.of(weight) else fail BadWeight { weight }
  if checked > @gap.weight() { fail BadSkip.past_next_pick }
  @pass_over(checked)
}

// Takes in a sampler of a separate stream, as if this one had been offered both streams. It can
// then go on sampling. The two must have had independent random numbers, and `source` mustn't
// repeat any of them.
pub fn Weighted.merge(edit self, take other: Weighted<T>, edit source: any Source)
    fails CapacityMismatch {
  spec total = old @size() + (old other).size()

  claim fails == (old @capacity() != (old other).capacity())
  claim if fails { identical(self, old self) and identical(source, old source) }
  claim if succeeds {
    @size() == min(total, @capacity()) and @capacity() == old @capacity()
  }

  claim if succeeds {
    every x: T {
      offered = (old self).copies_of(x) + (old other).copies_of(x)
      keeps(@copies_of(x), offered, has_room: total <= @capacity())
    }
  }

  claim if succeeds { @lottery.has_lowest_of(old @lottery, old other.lottery) }
  claim if succeeds {
    @has_dropped == (old @has_dropped or old other.has_dropped or @size() < total)
  }

  check_capacities(@capacity(), other.capacity())
  note_overflow(edit @has_dropped, @size() + other.size(), @capacity())
  @has_dropped = @has_dropped or other.has_dropped
  @lottery.absorb(take other.lottery)
  @gap = draw_gap(@lottery, edit source)
}

// Changes the capacity, as if the sampler had always had the new one. If its items don't all fit,
// it keeps those that `items` lists first. It can only grow while it holds every item of its stream
// that weighs more than 0.
pub fn Weighted.set_capacity(edit self, capacity: Size, edit source: any Source) fails CannotGrow {
  claim fails == (capacity > old @capacity() and old @has_dropped)
  claim if fails or capacity == old @capacity() {
    identical(self, old self) and identical(source, old source)
  }

  claim if succeeds {
    @capacity() == capacity and @size() == min(old @size(), capacity)
  }

  claim if succeeds { @lottery.is_cut_from(old @lottery) }
  claim @has_dropped == (old @has_dropped or @size() < old @size())
  claim if succeeds {
    every x: T {
      keeps(@copies_of(x), (old self).copies_of(x), has_room: old @size() <= capacity)
    }
  }

  if capacity == @capacity() { return }
  check_growth(@capacity(), capacity, @has_dropped)
  note_overflow(edit @has_dropped, @size(), capacity)
  @lottery.set_capacity(capacity)
  @gap = draw_gap(@lottery, edit source)
}

// Returns the sample in the order of the draws, so its first few items are a weighted sample too.
// If you go on using the sampler, the items are copied, and otherwise they're moved.
pub fn Weighted.items(take self) -> List<T> {
  claim result.size == (old self).size() and (old @lottery).lists(result)
  claim every x: T {
    result.count(item => identical(item, x)) == (old self).copies_of(x)
  }

  (take @lottery).into_items()
}

// Lets a weight that fits in the gap go by, which drops an item unless it's 0.
fn Weighted.pass_over(edit self, weight: Weight) {
  proved require weight <= @gap.weight()

  // Most offers end here. Setting the flag every time, or after the gap, is measurably slower.
  if not @has_dropped { @has_dropped = weight > 0.0 }
  @gap.shorten(weight)
}

// Each change to the lottery begins with this, since it will drop the items that don't fit. Working
// that out afterward makes `offer` slower, even for an item that isn't picked.
fn note_overflow(edit has_dropped: Bool, item_count: Int, capacity: Size) {
  if item_count > capacity { has_dropped = true }
}

// Each change to the lottery ends with this, for the reason that `tickets.draw_log_gap` gives.
fn draw_gap<T: Owned>(lottery: Lottery<T>, edit source: any Source) -> Gap {
  if not lottery.is_contested() { return undrawn_gap(lottery.capacity) }
  Gap.from_log2(tickets.draw_log_gap(lottery.cutoff(), source.next_bits()))
}

// While there's room every item is picked, and with a capacity of 0 none is.
fn undrawn_gap(capacity: Size) -> Gap {
  if capacity == 0 { :endless } else { :closed }
}

// How many of the sample's items are the same as x.
pub spec fn Weighted.copies_of(self, x: T) -> Int { @lottery.copies_of(x) }
