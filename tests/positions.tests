// Checks every bit of the positions that a uniform sampler picks. In a long stream, the other tests
// of the odds only see the top few.
import random
import reservoir { Uniform }
import ./support/samplers { uniform_by_skipping }

const trials = 5000

// Returns the bits, of the lowest `width`, that are set too often or too seldom. A fair bit is more
// than 5.5 standard deviations out for about one seed in 25 million.
fn unfair_bits(numbers: [Int], width: Int) -> List<Int> {
  List.filled_by(width, bit => bit).filter(bit => {
    ones = numbers.count(number => (number >> bit) % 2 == 1)
    F64(2 * ones - numbers.size).abs() > 5.5 * F64(numbers.size).sqrt()
  })
}

// Samples the numbers below `length`. A second sampler has those from the cut on, and is merged in.
fn sample_of(capacity: Size, cut: Int, length: Int, edit rng: random.Rng) -> List<Int> {
  var sampler = uniform_by_skipping(capacity, 0, cut, edit rng)
  sampler.merge(uniform_by_skipping(capacity, cut, length, edit rng), edit rng)
  sampler.items()
}

test "each bit of a sampled position, and of the distance to another, is fair" {
  width = each(12, 32, 48, 53, 56, 60, 63)
  length = Int.max_value() >> (63 - width)
  (capacity, cut) = each((2, length), (3, length / 8))
  var rng = random.new(2027)
  samples = List.filled_by(trials, _ => sample_of(capacity, cut, length, edit rng))

  expect unfair_bits(samples.map(items => items[0]), width) == []

  // The distance is counted forward, and around from the end to the start, so it's uniform too.
  expect unfair_bits(samples.map(items => (items[1] - items[0]) & length), width) == []
}

test "a bit that's stuck, or set one time in three, is unfair" {
  numbers = List.filled_by(trials, at => at % 2 + 4 * Int(at % 3 == 0))
  expect unfair_bits(numbers, 3) == [1, 2]
}
