// The weight that can still go by before a weighted sampler's next pick.
import bytes { Bytes }

pub type Weight = F64 where 0.0 <= it <= F64.max_value()

// A sampler's gap is closed while it has room, and endless if its capacity is 0. Saves hold these
// cases' names, so read the top of saving.stet before you change them.
pub type Gap = closed | endless | drawn(Scaled)

// A weight of `length * unit`. With extreme weights, a plain F64 would overflow or lose its digits.
// The unit is a power of two, so scaling is exact, and it's 1 for ordinary weights. Saves hold
// these fields' names too.
pub type Scaled { length: Weight, unit: Weight } where unit > 0.0
pub Scaled is Bytes

// A gap holds nothing but two numbers, however much has gone by.
claim every gap: Gap {
  match gap {
    :closed | :endless => true
    :drawn(scaled) => identical(scaled, Scaled { length: scaled.length, unit: scaled.unit })
  }
}

// Weights are between 2^-1074 and 2^1024, so this brings any gap well inside that range.
const scaling_exponent = 500

// Returns a gap that weighs 2 to this power.
pub fn Gap.from_log2(log_weight: F64) -> Gap {
  is_extreme = log_weight.abs() > F64(scaling_exponent)
  exponent = if not is_extreme {
    0
  } else if log_weight > 0.0 {
    scaling_exponent
  } else {
    -scaling_exponent
  }

  :drawn(Scaled { length: (log_weight - F64(exponent)).exp2(), unit: 1.0.ldexp(exponent) })
}

// Returns the base-2 logarithm of the gap's weight.
pub fn Scaled.log2(self) -> F64 { @length.log2() + @unit.log2() }

// Whether its unit is one that `from_log2` chooses. With another, scaling might not be exact.
pub fn Scaled.has_known_unit(self) -> Bool {
  [-scaling_exponent, 0, scaling_exponent].any(exponent => @unit == 1.0.ldexp(exponent))
}

// Returns the largest weight that fits in the gap.
pub fn Gap.weight(self) -> Weight {
  match self {
    :closed => 0.0
    :endless => F64.max_value()
    :drawn(scaled) => {
      nearest = scaled.length * scaled.unit
      if nearest / scaled.unit > scaled.length { nearest.nextafter(0.0) } else { nearest }
    }
  }
}

// Takes a weight that fits out of the gap.
pub fn Gap.shorten(edit self, weight: Weight) {
  proved require weight <= @weight()

  claim @is_shortened(old self, weight)

  if edit self is :drawn(scaled) { scaled.length -= weight / scaled.unit }
}

// Whether this is what's left of `before` once a weight has gone by.
pub spec fn Gap.is_shortened(self, before: Gap, weight: F64) -> Bool {
  :drawn(whole) = before else return identical(self, before)
  self is :drawn(left)
    and identical(left.unit, whole.unit)
    and identical(left.length, whole.length - weight / whole.unit)
}
