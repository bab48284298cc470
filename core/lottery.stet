// What every sampler is built on. Each item has a ticket, which is a random number, and the items
// with the lowest tickets are the sample. This module keeps those, and tickets.stet draws them.
import bytes { Anywhere, Bytes }

pub type Ticket = F64 where it.is_finite()

// Saves hold these fields' names, so read the top of saving.stet before you change them.
type Entry<T: Owned> { ticket: Ticket, item: T }

// The heap's root has the highest ticket, so it's the next entry to be dropped. Saves hold these
// fields' names too.
pub type Lottery<T: Owned> { pub readonly capacity: Size, entries: Heap<Entry<T>> }
  claim @entries.size <= @capacity
  claim is_heap(@entries.items(), is_higher)
  // This says the same, in a form that can be tested when a lottery is read from bytes.
  claim every at in 1..@entries.size {
    @entries.unordered()[at].ticket <= @entries.unordered()[(at - 1) / 2].ticket
  }

pub Entry<T: Owned + Copy + Bytes<Anywhere>> is Bytes<Anywhere>
pub Lottery<T: Owned + Copy + Bytes<Anywhere>> is Bytes<Anywhere>

// A lottery holds nothing but its capacity and entries. Like the samplers' claims of this kind,
// this rules out a field that grows with the stream.
claim every a: Lottery<Int> {
  every b: Lottery<Int> {
    if a.capacity == b.capacity and identical(a.entries.items(), b.entries.items()) {
      identical(a, b)
    }
  }
}

// An entry holds nothing but its ticket and item.
claim every entry: Entry<Int> {
  identical(entry, Entry { ticket: entry.ticket, item: entry.item })
}

fn is_higher<T: Owned>(a: Entry<T>, b: Entry<T>) -> Bool { a.ticket > b.ticket }

pub fn Lottery.new(capacity: Size) -> Lottery<T> { Lottery { capacity, entries: Heap() } }

pub fn Lottery.size(self) -> Size { @entries.size }

pub fn Lottery.is_full(self) -> Bool { @entries.size == @capacity }

// Whether it takes luck to get in, since an item would have to take another's place.
pub fn Lottery.is_contested(self) -> Bool { @capacity > 0 and @is_full() }

// Returns the number that a ticket has to be under to get in. That's infinity while there's room,
// and minus infinity if the capacity is 0.
pub fn Lottery.cutoff(self) -> F64 {
  claim if @size() < @capacity {
    result == F64.infinity()
  } else {
    every entry in @entries.items() { entry.ticket <= result }
  }

  claim if @capacity == 0 { result == -F64.infinity() }
  claim if @size() == @capacity and @capacity > 0 {
    any entry in @entries.items() { entry.ticket == result }
  }

  if @entries.size < @capacity { return F64.infinity() }

  // No ticket is higher than the one at the heap's root.
  proof heap_root_is_minimum(@entries.items(), is_higher)
  highest = @entries.peek() else return -F64.infinity()
  highest.ticket
}

pub fn Lottery.has_tickets_between(self, lowest: F64, highest: F64) -> Bool {
  @entries.unordered().all(entry => lowest <= entry.ticket <= highest)
}

// Adds an item. If there's no room, it takes the place of the one with the highest ticket.
pub fn Lottery.admit(edit self, ticket: Ticket, take item: T) {
  proved require @capacity > 0

  claim @capacity == old @capacity and @size() == min(old @size() + 1, @capacity)
  claim @copies_of(old item) >= 1

  claim every x: T {
    offered = (old self).copies_of(x) + Int(identical(x, old item))
    keeps(@copies_of(x), offered, has_room: old @size() < @capacity)
  }

  claim @has_admitted(old self, ticket, old item)

  if @entries.size < @capacity {
    @entries.push(Entry { ticket, item }, is_higher)
  } else {
    _ = @entries.replace_first(Entry { ticket, item }, is_higher)
  }
}

// Keeps the lowest tickets of the two lotteries.
pub fn Lottery.absorb(edit self, take other: Lottery<T>) {
  claim @capacity == old @capacity
  claim @size() == min(old @size() + (old other).size(), @capacity)

  claim every x: T {
    offered = (old self).copies_of(x) + (old other).copies_of(x)
    keeps(@copies_of(x), offered, has_room: old @size() + (old other).size() <= @capacity)
  }

  claim @has_lowest_of(old self, old other)

  arrivals = (take other.entries).into_list()
  spec entries = arrivals

  for at, entry in take arrivals {
    invariant @capacity == old @capacity and @size() == min(old @size() + at, @capacity)
    invariant every x: T {
      offered = (old self).copies_of(x) + entries[..at].count(each => identical(each.item, x))
      keeps(@copies_of(x), offered, has_room: old @size() + at <= @capacity)
    }

    invariant every bound: Ticket {
      offered = (old self).count_under(bound) + entries[..at].count(each => each.ticket < bound)
      @count_under(bound) == min(offered, @capacity)
    }

    if entry.ticket < @cutoff() { @admit(entry.ticket, entry.item) }
  }
}

// Changes the capacity. If the items don't all fit, it keeps those that `into_items` lists first.
pub fn Lottery.set_capacity(edit self, capacity: Size) {
  claim @capacity == capacity and @size() == min(old @size(), capacity)
  claim every x: T {
    keeps(@copies_of(x), (old self).copies_of(x), has_room: old @size() <= capacity)
  }

  claim @is_cut_from(old self)

  if @entries.size > capacity {
    var entries = replace(edit @entries, Heap()).into_list()
    entries.sort_by(entry => entry.ticket)
    proof start_has_lowest(entries, capacity)
    entries.truncate(capacity)
    entries.shrink_to_fit()

    // This order is already a heap's, so equal tickets go on being listed as they were.
    entries.sort_with(is_higher)
    @entries = Heap.of(entries, is_higher)
  }

  @capacity = capacity
}

// The start of a sorted list has all the tickets under a bound, or else has no others.
proof fn start_has_lowest<T: Owned>(sorted: [Entry<T>], count: Int) {
  require sorted.sorted((a, b) => a.ticket < b.ticket) and 0 <= count < sorted.size

  claim every bound: Ticket {
    sorted[..count].count(entry => entry.ticket < bound)
      == min(sorted.count(entry => entry.ticket < bound), count)
  }
}

// Returns the items, from the lowest ticket to the highest.
pub fn Lottery.into_items(take self) -> List<T> {
  claim result.size == (old self).size()
  claim every x: T {
    result.count(item => identical(item, x)) == (old self).copies_of(x)
  }

  claim (old self).lists(result)

  var entries = (take @entries).into_list()
  entries.sort_by(entry => entry.ticket)
  spec sorted = entries

  var items = List<T>()
  for at, entry in take entries {
    invariant identical(items, sorted[..at].map(each => each.item))

    items.push(entry.item)
  }

  items
}

// Returns the same lottery, with each item converted. It keeps the heap's exact order, since that
// decides between equal tickets.
pub fn Lottery.convert<T: Owned, U: Owned + Copy, E>(
  self,
  convert: fn(T) -> U fails E,
) -> Lottery<U> fails E {
  entries =
    @entries.unordered().map(entry => Entry<U> { ticket: entry.ticket, item: convert(entry.item) })

  // `Heap.of` doesn't promise to keep a list's order, but `from_stand_in` takes it as it is. Its
  // result is only optional because other types' may refuse a value.
  heap = Heap<Entry<U>>.from_stand_in(entries) else panic("Heap refused a list of its own entries")
  Lottery<U> { capacity: @capacity, entries: heap }
}

// How many of the items are the same as x.
pub spec fn Lottery.copies_of(self, x: T) -> Int {
  @entries.items().count(entry => identical(entry.item, x))
}

// How many of the tickets are under a bound. Knowing that for every bound is knowing the tickets.
pub spec fn Lottery.count_under(self, bound: F64) -> Int {
  @entries.items().count(entry => entry.ticket < bound)
}

// Whether this is `before` with one more entry, and without one at its cutoff if it had no room.
pub spec fn Lottery.has_admitted(self, before: Lottery<T>, ticket: Ticket, item: T) -> Bool {
  has_no_others = every entry in @entries.items() {
    before.has(entry) or (identical(entry.ticket, ticket) and identical(entry.item, item))
  }

  has_no_others and every bound: Ticket {
    dropped = Int(before.size() == @capacity and before.cutoff() < bound)
    @count_under(bound) == before.count_under(bound) + Int(ticket < bound) - dropped
  }
}

// Whether this has the lowest tickets of two lotteries. A ticket is only lost if lower or equal
// ones fill the lottery, and each item keeps its own ticket.
pub spec fn Lottery.has_lowest_of(self, a: Lottery<T>, b: Lottery<T>) -> Bool {
  (every entry in @entries.items() { a.has(entry) or b.has(entry) }) and every bound: Ticket {
    @count_under(bound) == min(a.count_under(bound) + b.count_under(bound), @capacity)
  }
}

// Whether this has as many of the lowest tickets of `before` as fit, each with its own item.
pub spec fn Lottery.is_cut_from(self, before: Lottery<T>) -> Bool {
  (every entry in @entries.items() { before.has(entry) }) and every bound: Ticket {
    @count_under(bound) == min(before.count_under(bound), @capacity)
  }
}

// Whether these are the items, from the lowest ticket to the highest.
pub spec fn Lottery.lists(self, items: [T]) -> Bool {
  any order: List<Entry<T>> { @ranks(order, items) }
}

// Whether `order` has the entries from the lowest ticket to the highest, and these are its items.
spec fn Lottery.ranks(self, order: [Entry<T>], items: [T]) -> Bool {
  is_permutation(order, @entries.items())
    and order.sorted((a, b) => a.ticket < b.ticket)
    and identical(items, order.map(entry => entry.item))
}

spec fn Lottery.has(self, entry: Entry<T>) -> Bool {
  any each in @entries.items() { identical(each, entry) }
}

// A sample never has more copies of an item than were offered, and has them all if there was room.
pub spec fn keeps(copies: Int, offered: Int, has_room: Bool) -> Bool {
  if has_room { copies == offered } else { copies <= offered }
}
