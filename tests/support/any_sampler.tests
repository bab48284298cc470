// A sampler of any of the three kinds, so that what a test does with all of them is written once.
import reservoir { CannotGrow, Kind, Stratified, Uniform, Weighted }
import ./sources { Scripted }

pub type AnySampler =
  | uniform(Uniform<Int>)
  | weighted(Weighted<Int>)
  | stratified(Stratified<Int, Int>)

// Only a weighted sampler looks at the weight, and only a stratified one at the group.
pub data Offer { item: Int = 0, weight: F64 = 1.0, group: Int = 0 }

// What a sampler shows of its sample and its stream. Each kind fills in the fields that it has.
pub data View {
  samples: List<List<Int>>,
  groups: List<Int> = [],
  counts: List<Int> = [],
  items_to_skip: Int = 0,
  weight_to_skip: F64 = 0.0,
}

pub fn AnySampler.new(kind: Kind, capacity: Size) -> AnySampler {
  match kind {
    :uniform => :uniform(Uniform.new(capacity))
    :weighted => :weighted(Weighted.new(capacity))
    :stratified => :stratified(Stratified.new(capacity))
  }
}

// Returns a new sampler of the same kind and capacity.
pub fn AnySampler.emptied(self) -> AnySampler {
  match self {
    :uniform(sampler) => :uniform(Uniform.new(sampler.capacity()))
    :weighted(sampler) => :weighted(Weighted.new(sampler.capacity()))
    :stratified(sampler) => :stratified(Stratified.new(sampler.capacity_per_group()))
  }
}

pub fn AnySampler.view(self) -> View {
  match self {
    :uniform(sampler) => View {
      samples: [sampler.items()],
      counts: [sampler.seen],
      items_to_skip: sampler.items_to_skip(),
    }
    :weighted(sampler) => View {
      samples: [sampler.items()],
      weight_to_skip: sampler.weight_to_skip(),
    }
    :stratified(sampler) => View {
      samples: sampler.items().values(),
      groups: sampler.groups.keys(),
      counts: sampler.groups.map((group, _) => sampler.seen(group)),
    }
  }
}

pub fn AnySampler.offer(edit self, offer: Offer, edit source: Scripted) -> Bool {
  match edit self {
    :uniform(sampler) => sampler.offer(offer.item, edit source)
    :weighted(sampler) => sampler.offer(offer.item, offer.weight, edit source)
    :stratified(sampler) => sampler.offer(offer.group, offer.item, edit source)
  }
}

// Skips all that it may, or a fraction of that. A stratified sampler has no gap to skip.
pub fn AnySampler.skip_gap(edit self, divided_by: Int = 1) {
  match edit self {
    :uniform(sampler) => sampler.skip(sampler.items_to_skip() / divided_by)
    :weighted(sampler) => sampler.skip(sampler.weight_to_skip() / F64(divided_by))
    :stratified(_) => {}
  }
}

pub fn AnySampler.merge(edit self, other: AnySampler, edit source: Scripted) {
  match edit self {
    :uniform(sampler) if other is :uniform(same) => sampler.merge(same, edit source)
    :weighted(sampler) if other is :weighted(same) => sampler.merge(same, edit source)
    :stratified(sampler) if other is :stratified(same) => sampler.merge(same, edit source)
    else => panic("only samplers of one kind are merged")
  }
}

// Returns false if the capacity is refused.
pub fn AnySampler.set_capacity(edit self, capacity: Size, edit source: Scripted) -> Bool {
  {
    match edit self {
      :uniform(sampler) => sampler.set_capacity(capacity, edit source)
      :weighted(sampler) => sampler.set_capacity(capacity, edit source)
      :stratified(sampler) => sampler.set_capacity(capacity, edit source)
    }
  } catch CannotGrow(_) {
    return false
  }

  true
}

pub fn AnySampler.save(self) -> List<u8> {
  match self {
    :uniform(sampler) => sampler.save()
    :weighted(sampler) => sampler.save()
    :stratified(sampler) => sampler.save()
  }
}

pub fn AnySampler.restore(kind: Kind, saved: [u8]) -> AnySampler {
  match kind {
    :uniform => :uniform(Uniform<Int>.restore(saved))
    :weighted => :weighted(Weighted<Int>.restore(saved))
    :stratified => :stratified(Stratified<Int, Int>.restore(saved))
  }
}

// Returns what comes back from this sampler's save.
pub fn AnySampler.restored(self) -> AnySampler { AnySampler.restore(@kind(), @save()) }

fn AnySampler.kind(self) -> Kind {
  match self {
    :uniform(_) => :uniform
    :weighted(_) => :weighted
    :stratified(_) => :stratified
  }
}
