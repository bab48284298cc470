// The tickets and gaps that a sampler can come to have. A restored sampler has to be within these
// limits, or its arithmetic could overflow. One that's within them stays within them, even if it
// was forged, so its later saves can be restored too.
import ./lottery { Lottery }

// Like tickets, these are base-2 logarithms. `lightest` is that of the smallest weight, and
// `out_of_reach` is that of a gap which was drawn, but is too long ever to be used up.
pub type Limits { lightest: F64, pub readonly out_of_reach: F64 }

// Each item weighs 1, and fewer than 2^63 are counted.
pub const uniform = Limits { lightest: 0.0, out_of_reach: 63.0 }

// A weight is under 2^1024, which is lost in rounding when it's taken from 2^1079.
pub const weighted = Limits { lightest: -1074.0, out_of_reach: 1079.0 }

// With 52 random bits, an exponential draw is between 2^-53 and 37 times its mean. These logarithms
// leave room for rounding, which may differ between machines.
const shortest_draw = -54.0
const longest_draw = 6.0

// Whether a sampler can have this lottery, and 2 to the power `log_gap` left to skip. `can_pick` is
// false if no stream could reach its next pick.
pub fn Limits.allow<T: Owned>(self, lottery: Lottery<T>, log_gap: F64, can_pick: Bool) -> Bool {
  cutoff = lottery.cutoff()

  // Under this cutoff even the shortest gap is out of reach, so there are no more picks.
  last_cutoff = shortest_draw - @out_of_reach

  // The lowest ticket is the shortest draw under that cutoff, and the highest is the longest draw
  // for the lightest item.
  tickets_could_be_drawn =
    lottery.has_tickets_between(last_cutoff + shortest_draw, longest_draw - @lightest)
  gap_could_be_drawn = log_gap <= longest_draw - cutoff

  // A pick under a lower cutoff could draw a ticket that's below the lowest.
  next_pick_is_safe = not can_pick or cutoff >= last_cutoff

  tickets_could_be_drawn and gap_could_be_drawn and next_pick_is_safe
}
