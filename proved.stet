// Laws about the samplers that don't fit on one of their methods. Nothing calls these functions,
// which are only here to be proved.
import cost
import random
import ./reservoir { Uniform, Weighted }

// A full sampler takes no more memory, whatever it's given. A Source of the user's might take some
// itself, so these laws name a `random.Rng`.
pub fn full_uniform_stays_level(
  edit sampler: Uniform<Int>,
  item: Int,
  batch: [Int],
  take other: Uniform<Int>,
  edit rng: random.Rng,
) {
  require sampler.size() == sampler.capacity()

  claim cost.memory() <= 0

  sampler.offer(item, edit rng)
  sampler.offer_all(batch, edit rng)
  sampler.merge(other, edit rng)
}

pub fn full_weighted_stays_level(
  edit sampler: Weighted<Int>,
  item: Int,
  weight: F64,
  take other: Weighted<Int>,
  edit rng: random.Rng,
) {
  require sampler.size() == sampler.capacity()

  claim cost.memory() <= 0

  sampler.offer(item, weight, edit rng)
  sampler.merge(other, edit rng)
}
