// Compares what a sampler does with the exact odds, which are worked out from the spec's words.
// Items are numbered from 0, and an outcome is a sample's items in order.
import random

pub type Odds = Map<List<Int>, F64>

// Returns the probability of each outcome of drawing up to `count` items one by one, without
// replacement, each in proportion to its weight.
pub fn of_draws(weights: [F64], count: Int) -> Odds {
  var odds = Odds()
  odds[[]] = 1.0
  for _ in 0..min(count, weights.count(weight => weight > 0.0)) {
    var longer = Odds()
    for drawn, probability in odds {
      var total_left = 0.0
      for item, weight in weights {
        if not drawn.has(item) { total_left += weight }
      }

      for item, weight in weights {
        if weight > 0.0 and not drawn.has(item) {
          longer[drawn + [item]] = probability * (weight / total_left)
        }
      }
    }

    odds = longer
  }

  odds
}

// With equal weights, every subset is equally likely, and so is every order of it.
pub fn of_uniform_draws(items: Size, count: Int) -> Odds {
  of_draws(List.filled(items, 1.0), count)
}

// Runs an experiment many times, and returns whether its outcomes pass a chi-squared test. An
// experiment with the right odds would fail for about one seed in a million.
pub fn fit<E>(odds: Odds, experiment: fn(edit random.Rng) -> List<Int> fails E) -> Bool fails E {
  trials = 20_000
  var rng = random.new(2027), counts = Map<List<Int>, Int>()
  for _ in 0..trials { counts.increment(experiment(edit rng)) }
  if counts.any((outcome, _) => not odds.has(outcome)) { return false }

  var statistic = 0.0
  for outcome, probability in odds {
    expected = probability * F64(trials)
    statistic += (F64(counts.get(outcome) else 0) - expected).powi(2) / expected
  }

  odds.size == 1 or statistic < critical_value(odds.size - 1)
}

// Wilson and Hilferty's approximation, at 4.75 standard deviations.
fn critical_value(degrees_of_freedom: Int) -> F64 {
  variance = 2.0 / (9.0 * F64(degrees_of_freedom))
  F64(degrees_of_freedom) * (1.0 - variance + 4.75 * variance.sqrt()).powi(3)
}

test "the odds of two draws are those worked out by hand" {
  odds = of_draws([1.0, 0.0, 3.0, 4.0], 2)
  expect odds.size == 6
  expect odds[[3, 2]] == 4.0 / 8.0 * (3.0 / 4.0)
  expect odds[[0, 3]] == 1.0 / 8.0 * (4.0 / 7.0)
}

test "a fair coin fits, and one that's 3% off doesn't" {
  coin = of_uniform_draws(2, 1)
  expect fit(coin, (edit rng) => [Int(rng.chance(0.5))])
  expect not fit(coin, (edit rng) => [Int(rng.chance(0.53))])
}
