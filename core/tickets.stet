// Turns random bits into tickets.
//
// Think of a race in which each item finishes after an exponentially distributed time, whose rate
// is the item's weight. The winner is an item in proportion to its weight, and so is the next among
// those that are left. So the first k to finish are k draws without replacement (Efraimidis and
// Spirakis, 2006). A ticket is the base-2 logarithm of a finishing time, since the time itself
// would overflow for a very small weight.
import ./lottery { Ticket }

// A fraction is made from the top 52 of 64 random bits, which leaves these.
const spare_bits = 12

// Returns the base-2 logarithm of the weight that goes by before some item's ticket is under the
// cutoff. That weight is exponentially distributed, so the items in it need no tickets at all.
//
// A gap only suits the cutoff that it was drawn for, so a sampler draws another after a pick, a
// merge or a change of capacity. Gaps have no memory, so giving up the rest of the old one is fair.
pub fn draw_log_gap(cutoff: F64, bits: u64) -> F64 { (-fraction(bits).ln()).log2() - cutoff }

// Returns how many items go by in such a gap if each weighs 1, or none if an Int can't hold that.
pub fn draw_count(cutoff: F64, bits: u64) -> Int? {
  gap = draw_log_gap(cutoff, bits).exp2()
  if gap >= 1.0.ldexp(63) { return none }
  count = gap.to_int(low: 0) else panic("a gap is a number, and isn't negative")
  if count < 1 << 53 { return count }

  // An F64 this large is always even, and may be a multiple of 1024, so its last bits are drawn
  // separately. Counts that differ only in those are equally likely, to one part in ten billion.
  block = 1 << spare_bits
  count - count % block + Int(bits % u64(block))
}

// Returns the ticket of the item that ends a gap, given that it's under the cutoff. The weight has
// to be positive and finite. The cutoff is infinity if any ticket would do.
pub fn draw_under(cutoff: F64, weight: F64, bits: u64) -> Ticket {
  log_weight = weight.log2()
  hazard = (cutoff + log_weight).exp2()

  // Over so short a time, every moment is equally likely, and the formula below could underflow.
  if hazard < F64.epsilon() { return cutoff + fraction(bits).log2() }

  chance_under = -(-hazard).expm1()
  (-(-fraction(bits) * chance_under).log1p()).log2() - log_weight
}

// Returns the middle of one of 2^52 equal parts of the range from 0 to 1. It's never 0 or 1, for
// which a ticket would be infinite.
fn fraction(bits: u64) -> F64 { (F64(bits >> spare_bits) + 0.5) * F64.epsilon() }
