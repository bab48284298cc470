const all_ones: u64 = 0xffff_ffff_ffff_ffff

test "a fraction is never 0 or 1" {
  expect fraction(0) == F64.epsilon() / 2.0
  expect fraction(all_ones) == 1.0 - F64.epsilon() / 2.0
}

test "a ticket is finite for the most extreme weights and bits" {
  expect draw(each(5e-324, 1.0, F64.max_value()), each(0, all_ones)).is_finite()
}
