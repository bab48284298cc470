// Laws about the samplers that don't fit on one of their methods. Nothing calls these functions,
// which are only here to be proved.
import bytes { Bytes }
import random
import ./reservoir { Stratified, Uniform, Weighted }

// Skipping leaves a sampler just as offering those items would, in every field.
pub fn uniform_skip_is_offering(
  sampler: Uniform<Int>,
  items: [Int],
  edit rng: random.Rng,
) -> ProofOnly<Bool> {
  require items.size <= sampler.items_to_skip()

  claim succeeds and result and identical(rng, old rng)

  var skipped = copy sampler, offered = copy sampler
  skipped.skip(items.size)
  for at, item in items {
    // Each item that fits in the gap only adds 1 to the count.
    invariant offered.has_skipped(sampler, at) and identical(rng, old rng)

    offered.offer(item, edit rng)
  }

  proof_only(identical(skipped, offered))
}

// For weights, that holds of one item at a time, since a total may be rounded.
pub fn weighted_skip_is_offering(
  sampler: Weighted<Int>,
  item: Int,
  weight: F64,
  edit rng: random.Rng,
) -> ProofOnly<Bool> {
  require 0.0 <= weight <= sampler.weight_to_skip()

  claim succeeds and result and identical(rng, old rng)

  var skipped = copy sampler, offered = copy sampler
  skipped.skip(weight)
  offered.offer(item, weight, edit rng)
  proof_only(identical(skipped, offered))
}

// No bytes make restoring panic, or go on forever.
pub fn restoring_is_safe(saved: [u8]) {
  claim never panics
  claim terminates

  { _ = Uniform<Int>.restore(saved) } catch _ {}
  { _ = Weighted<Int>.restore(saved) } catch _ {}
  { _ = Stratified<Int, Int>.restore(saved) } catch _ {}
}

// Unlike an Int, this can't always be read back, since b comes back as 0.
pub data Bounds { a: Int, b: Int = 0 } where a <= b
pub Bounds is Bytes { skip b }

// No sample makes saving panic.
pub fn saving_is_safe(
  uniform: Uniform<Bounds>,
  weighted: Weighted<Bounds>,
  stratified: Stratified<Bounds, Bounds>,
) {
  claim never panics

  { _ = uniform.save() } catch _ {}
  { _ = weighted.save() } catch _ {}
  { _ = stratified.save() } catch _ {}
}

// A restored sampler has the original's capacity, counts and amount to skip. That its save is
// accepted, and that its items and tickets come back, is only tested.
pub fn uniform_restores_its_counts(sampler: Uniform<Int>) -> Bool {
  claim if succeeds { result }

  restored = Uniform<Int>.restore(sampler.save())
  restored.capacity() == sampler.capacity()
    and restored.seen == sampler.seen
    and restored.items_to_skip() == sampler.items_to_skip()
}

pub fn weighted_restores_its_counts(sampler: Weighted<Int>) -> Bool {
  claim if succeeds { result }

  restored = Weighted<Int>.restore(sampler.save())
  restored.capacity() == sampler.capacity()
    and restored.size() == sampler.size()
    and restored.weight_to_skip() == sampler.weight_to_skip()
}

// Restoring a weighted sampler never changes whether it can grow.
pub fn weighted_restores_its_growth(
  sampler: Weighted<Int>,
  capacity: Size,
  edit rng: random.Rng,
) -> Bool {
  claim if succeeds { result }

  can_set(Weighted<Int>.restore(sampler.save()), capacity, edit rng)
    == can_set(sampler, capacity, edit rng)
}

fn can_set(take sampler: Weighted<Int>, capacity: Size, edit rng: random.Rng) -> Bool {
  sampler.set_capacity(capacity, edit rng) catch _ { return false }
  true
}
