// Keeps a random sample of a fixed size from a stream of unknown length.
//
//     var rng = random.new(seed), sampler = Uniform<Text>.new(100)
//     for line in lines { sampler.offer(line, edit rng) }
//     sample = sampler.items()

pub module

part uniform, weighted, stratified, saving

import bytes
import random
import ./core/encoding { Encoded, decode, encode }
import ./core/envelope { first_version, nothing_dropped_version }
import ./core/gap { Gap, Weight }
import ./core/limits
import ./core/lottery { Lottery, Ticket, keeps }
import ./core/tickets

// Where a sampler gets its random numbers. A `random.Rng` is one, and so is any type of your own
// that has a line for this trait. Samplers don't store it, so one source can serve many.
pub trait Source {
  // Returns 64 uniformly random bits, independent of all earlier ones.
  next_bits(edit self) -> u64
}

pub random.Rng is Source {
  fn next_bits(edit self) -> u64 { @next() }
}

// Why a skip was refused. Skipping the next pick would bias the sample toward earlier items.
pub type BadSkip = negative | past_next_pick

BadSkip is Shown {
  fn text(self) -> Text {
    match self {
      :negative => "can't skip a negative amount"
      :past_next_pick => "can't skip past the sampler's next pick"
    }
  }
}

// A merge was refused, because the smaller sampler has dropped items that the larger might keep.
pub data CapacityMismatch { capacity: Size, other_capacity: Size }

CapacityMismatch is Shown {
  fn text(self) -> Text {
    "can't merge samplers of capacities {@capacity} and {@other_capacity}"
  }
}

fn check_capacities(capacity: Size, other_capacity: Size) fails CapacityMismatch {
  if capacity != other_capacity { fail CapacityMismatch { capacity, other_capacity } }
}

// A merge was refused, because these counts of a uniform sampler or a group add up to more than
// 2^63 - 1.
pub data CountOverflow { seen: Int, other_seen: Int }

CountOverflow is Shown {
  fn text(self) -> Text {
    "can't merge counts of {@seen} and {@other_seen}, whose total is over 2^63 - 1"
  }
}

fn check_counts(seen: Int, other_seen: Int) fails CountOverflow {
  if seen.checked_add(other_seen) is none { fail CountOverflow { seen, other_seen } }
}

// A larger capacity was refused, because the sampler has dropped items that a larger sample might
// keep. Filling the new room from the rest of the stream would bias the sample toward later items.
pub data CannotGrow { capacity: Size, new_capacity: Size }

CannotGrow is Shown {
  fn text(self) -> Text {
    "can't raise the capacity from {@capacity} to {@new_capacity} once items may have been dropped"
  }
}

fn check_growth(capacity: Size, new_capacity: Size, has_dropped: Bool) fails CannotGrow {
  if new_capacity > capacity and has_dropped { fail CannotGrow { capacity, new_capacity } }
}
