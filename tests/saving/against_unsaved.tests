// Takes the same steps with two samplers, on the same random numbers. One is saved and restored
// before every step, and the other never is.
import reservoir { Kind }
import ../support/any_sampler { AnySampler, Offer }
import ../support/sources { Luck, Scripted }
import ../support/values { Extreme }

// The numbers repeat, so many tickets are equal, and the heap's order decides which one is dropped.
type Number = lucky(Luck) | other(u64)
type Numbers = List<Number> where it.size > 0

fn source_of(numbers: Numbers) -> Scripted {
  Scripted {
    numbers: numbers.map(number => match number {
      :lucky(luck) => luck.bits
      :other(bits) => bits *% 0x9e37_79b9_7f4a_7c15  // Generated numbers are mostly small.
    }),
  }
}

// A leap skips the whole gap, and offers the item after it. A merge is with a new sampler of one
// item, in either direction. A new capacity is under 8.
type Step = offer | skip_half | leap | merge | merge_into | set_capacity(u8)

// Returns whether the step's item was picked, or its capacity was allowed.
fn take_step(edit sampler: AnySampler, step: Step, offer: Offer, edit source: Scripted) -> Bool {
  match step {
    :offer => can_count_more(sampler) and sampler.offer(offer, edit source)
    :skip_half => {
      sampler.skip_gap(divided_by: 2)
      false
    }
    :leap => {
      sampler.skip_gap()
      can_count_more(sampler) and sampler.offer(offer, edit source)
    }
    :merge | :merge_into => {
      if not can_count_more(sampler) { return false }
      var other = sampler.emptied()
      was_picked = other.offer(offer, edit source)
      if step is :merge_into { swap(edit sampler, edit other) }
      sampler.merge(other, edit source)
      was_picked
    }
    :set_capacity(number) => sampler.set_capacity(number % 8, edit source)
  }
}

// A leap can take a uniform sampler to the end of its count.
fn can_count_more(sampler: AnySampler) -> Bool {
  if sampler is :uniform(uniform) { uniform.seen < Int.max_value() } else { true }
}

// Each step's item is its position.
fn compare(kind: Kind, steps: [(Step, Offer)], numbers: Numbers) {
  var steady = AnySampler.new(kind, each(0, 1, 2, 7)), steady_source = source_of(numbers)
  var sampler = copy steady, source = source_of(numbers)
  for item, (step, details) in steps {
    offer = Offer { ..details, item }
    sampler = sampler.restored()
    expect take_step(edit sampler, step, offer, edit source)
      == take_step(edit steady, step, offer, edit steady_source)
    expect sampler.view() == steady.view()
    expect sampler.save() == steady.save() and source.calls == steady_source.calls
  }
}

test "restoring never changes a uniform sampler" (steps: List<Step>, numbers: Numbers) {
  compare(:uniform, steps.map(step => (step, Offer {})), numbers)
}

test "restoring never changes a weighted sampler" (steps: List<(Step, Extreme)>, numbers: Numbers) {
  offers = steps.map(((step, extreme)) => (step, Offer { weight: extreme.weight }))
  compare(:weighted, offers, numbers)
}

type Group = Int where 0 <= it <= 2

test "restoring never changes a stratified sampler" (steps: List<(Step, Group)>, numbers: Numbers) {
  // It can't skip, so it offers instead.
  offers = steps.map(((step, group)) => {
    (if step is :skip_half { Step.offer } else { step }, Offer { group })
  })

  compare(:stratified, offers, numbers)
}

test "items whose tickets are all equal keep their order, and are dropped in the same one" {
  var source = Scripted { numbers: [1 << 63] }, steady = AnySampler.new(:uniform, each(1..20))
  for item in 0..40 {
    var sampler = steady.restored()
    expect sampler.view() == steady.view()
    expect take_step(edit sampler, :leap, Offer { item }, edit source)
    expect take_step(edit steady, :leap, Offer { item }, edit source)
    expect sampler.view() == steady.view()
  }
}

// Each pick gets the lowest ticket and then the shortest gap, apart from the first pick's ticket,
// which is tried at every scale.
fn falling_source() -> Scripted {
  var numbers =
    List.filled_by(40, at => if at % 2 == 0 { Luck.lowest.bits } else { Luck.highest.bits })
  numbers[0] = Luck.highest.bits >> each(0..53)
  Scripted { numbers }
}

test "a uniform sampler is restored after the luck that gives the lowest tickets" {
  var source = falling_source(), sampler = AnySampler.new(:uniform, 1)
  while take_step(edit sampler, :leap, Offer {}, edit source) { sampler = sampler.restored() }
  expect sampler.restored().view().counts == [Int.max_value()]
}

test "a weighted sampler is restored after the luck that gives the lowest tickets" {
  var source = falling_source(), sampler = AnySampler.new(:weighted, 1)
  weight = each(Extreme.all).weight
  for item in 0..20 {
    _ = take_step(edit sampler, :leap, Offer { item, weight }, edit source)
    expect sampler.restored().view() == sampler.view()
  }
}
