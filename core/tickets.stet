// Turns random bits into tickets.
//
// Think of a race in which each item finishes after an exponentially distributed time, whose rate
// is the item's weight. The winner is an item in proportion to its weight, and so is the next among
// those that are left. So the first k to finish are k draws without replacement (Efraimidis and
// Spirakis, 2006). A ticket is the base-2 logarithm of a finishing time, since the time itself
// would overflow for a very small weight.
import ./lottery { Ticket }

// Returns the ticket of an item with this weight, which has to be positive and finite.
pub fn draw(weight: F64, bits: u64) -> Ticket { (-fraction(bits).ln()).log2() - weight.log2() }

// Returns the middle of one of 2^52 equal parts of the range from 0 to 1. It's never 0 or 1, for
// which a ticket would be infinite.
fn fraction(bits: u64) -> F64 { (F64(bits >> 12) + 0.5) * F64.epsilon() }
