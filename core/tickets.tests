import sim
import tasks

const all_ones: u64 = 0xffff_ffff_ffff_ffff

test "a fraction is never 0 or 1" {
  expect fraction(0) == F64.epsilon() / 2.0
  expect fraction(all_ones) == 1.0 - F64.epsilon() / 2.0
}

test "the spare bits are the last bits of a count that's too long for an F64, and of no other" {
  half: u64 = 1 << 63
  spare = each(1, 0xabc, 0xfff)

  // The median count is 2^-cutoff * ln(2).
  expect draw_count(-10.0, half + u64(spare)) == 709
  expect draw_count(-53.0, half + u64(spare)) == draw_count(-53.0, half)
  cutoff = each(-54.0, -63.0)
  expect draw_count(cutoff, half + u64(spare)) == draw_count(cutoff, half).map(n => n + spare)
  expect draw_count(-64.0, half + u64(spare)) is none
}

test "an infinite gap is too long to count, but a NaN is a bug" {
  expect draw_count(-2000.0, each(0, all_ones)) is none
  sim.allow_panics(1)
  expect tasks.isolated(() => draw_count(F64.nan(), 0)) fails tasks.StopReport { .. }
}

test "a ticket is finite and under the cutoff, for the most extreme weights and bits" {
  cutoff = each(-1300.0, -52.0, 0.0, 1100.0, F64.infinity())
  ticket = draw_under(cutoff, each(5e-324, 1.0, F64.max_value()), each(0, all_ones))
  expect ticket.is_finite() and ticket <= cutoff
}

test "the median ticket is the one worked out by hand" {
  half: u64 = 1 << 63
  expect draw_under(F64.infinity(), 4.0, half).exp2().is_near(2.0.ln() / 4.0, 1e-14)
  expect draw_under(0.0, 1.0, half).exp2().is_near(-((1.0 + (-1.0).exp()) / 2.0).ln(), 1e-14)

  // These are on both sides of where the formula changes.
  for cutoff in [-51.0, -53.0] {
    expect draw_under(cutoff, 1.0, half).is_near(cutoff - 1.0, 1e-13)
  }
}
