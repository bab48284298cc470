test "an ordinary gap shrinks by just what goes by" {
  var gap = Gap.from_log2(3.0)
  gap.shorten(2.5)
  expect gap.weight() == 5.5
}

test "a gap can be longer than the largest F64" {
  var gap = Gap.from_log2(1025.0)
  for _ in 0..2 {
    expect gap.weight() == F64.max_value()
    gap.shorten(1.0.ldexp(1023))
  }

  gap.shorten(1.0.ldexp(1023))
  expect gap.weight() == 1.0.ldexp(1023)
}

test "a gap is rounded down, so the smallest weight doesn't fit in three quarters of itself" {
  expect Gap.from_log2(-1074.0 + 0.75.log2()).weight() == 0.0
  expect Gap.from_log2(-1074.0 + 1.75.log2()).weight() == 5e-324
}

test "a gap of any size can be used up without going below 0" {
  for tenths in -13_000..13_000 by 7 {
    var gap = Gap.from_log2(F64(tenths) / 10.0)
    before = gap.weight()
    gap.shorten(before)
    expect gap.weight() == 0.0 or before == F64.max_value()
  }
}
