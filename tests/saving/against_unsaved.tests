// Takes the same steps with two samplers, on the same random numbers. One is saved and restored
// before every step, and the other never is.
import reservoir { CannotGrow, Stratified, Uniform, Weighted }
import ../support/sources { Luck, Scripted }
import ../support/values { Extreme }

// The numbers repeat, so many tickets are equal, and the heap's order decides which one is dropped.
type Number = lucky(Luck) | other(u64)
type Numbers = List<Number> where it.size > 0

fn source_of(numbers: Numbers) -> Scripted {
  Scripted {
    numbers: numbers.map(number => match number {
      :lucky(luck) => luck.bits
      :other(bits) => bits *% 0x9e37_79b9_7f4a_7c15  // Generated numbers are mostly small.
    }),
  }
}

// A leap skips the whole gap, and offers the item after it. A merge is with a new sampler of one
// item, in either direction. A resize is to a capacity under 8.
type Step = offer | skip_half | leap | merge | merge_into | resize(u8)

// Each of these takes a step, and returns whether its item was picked or its capacity was allowed.
fn step_uniform(edit sampler: Uniform<Int>, step: Step, item: Int, edit source: Scripted) -> Bool {
  if step is :resize(number) {
    sampler.set_capacity(number % 8, edit source) catch CannotGrow(_) { return false }
    return true
  }

  if step is :skip_half { sampler.skip(sampler.items_to_skip() / 2) }
  if step is :leap { sampler.skip(sampler.items_to_skip()) }
  if step is :skip_half or sampler.seen == Int.max_value() { return false }
  if step is :offer | :leap { return sampler.offer(item, edit source) }

  var other = Uniform<Int>.new(sampler.capacity())
  was_picked = other.offer(item, edit source)
  if step is :merge_into { swap(edit sampler, edit other) }
  sampler.merge(other, edit source)
  was_picked
}

fn step_weighted(
  edit sampler: Weighted<Int>,
  step: Step,
  item: Int,
  weight: F64,
  edit source: Scripted,
) -> Bool {
  if step is :resize(number) {
    sampler.set_capacity(number % 8, edit source) catch CannotGrow(_) { return false }
    return true
  }

  if step is :skip_half { sampler.skip(sampler.weight_to_skip() / 2.0) }
  if step is :leap { sampler.skip(sampler.weight_to_skip()) }
  if step is :skip_half { return false }
  if step is :offer | :leap { return sampler.offer(item, weight, edit source) }

  var other = Weighted<Int>.new(sampler.capacity())
  was_picked = other.offer(item, weight, edit source)
  if step is :merge_into { swap(edit sampler, edit other) }
  sampler.merge(other, edit source)
  was_picked
}

type Group = a | b | c

// It can't skip, so it offers instead.
fn step_stratified(
  edit sampler: Stratified<Group, Int>,
  step: Step,
  group: Group,
  item: Int,
  edit source: Scripted,
) -> Bool {
  if step is :resize(number) {
    sampler.set_capacity(number % 8, edit source) catch CannotGrow(_) { return false }
    return true
  }

  if step is :offer | :skip_half | :leap { return sampler.offer(group, item, edit source) }

  var other = Stratified<Group, Int>.new(sampler.capacity_per_group())
  was_picked = other.offer(group, item, edit source)
  if step is :merge_into { swap(edit sampler, edit other) }
  sampler.merge(other, edit source)
  was_picked
}

test "restoring never changes a uniform sampler" (steps: List<Step>, numbers: Numbers) {
  var steady = Uniform<Int>.new(each(0, 1, 2, 7)), steady_source = source_of(numbers)
  var sampler = copy steady, source = source_of(numbers)
  for item, step in steps {
    sampler = Uniform<Int>.restore(sampler.save())
    expect step_uniform(edit sampler, step, item, edit source)
      == step_uniform(edit steady, step, item, edit steady_source)
    expect sampler.items() == steady.items() and sampler.seen == steady.seen
    expect sampler.items_to_skip() == steady.items_to_skip()
    expect sampler.save() == steady.save() and source.calls == steady_source.calls
  }
}

test "restoring never changes a weighted sampler" (steps: List<(Step, Extreme)>, numbers: Numbers) {
  var steady = Weighted<Int>.new(each(0, 1, 2, 7)), steady_source = source_of(numbers)
  var sampler = copy steady, source = source_of(numbers)
  for item, (step, extreme) in steps {
    sampler = Weighted<Int>.restore(sampler.save())
    expect step_weighted(edit sampler, step, item, extreme.weight, edit source)
      == step_weighted(edit steady, step, item, extreme.weight, edit steady_source)
    expect sampler.items() == steady.items() and sampler.weight_to_skip() == steady.weight_to_skip()
    expect sampler.save() == steady.save() and source.calls == steady_source.calls
  }
}

test "restoring never changes a stratified sampler" (steps: List<(Step, Group)>, numbers: Numbers) {
  var steady = Stratified<Group, Int>.new(each(0, 1, 2, 7)), steady_source = source_of(numbers)
  var sampler = copy steady, source = source_of(numbers)
  for item, (step, group) in steps {
    sampler = Stratified<Group, Int>.restore(sampler.save())
    expect step_stratified(edit sampler, step, group, item, edit source)
      == step_stratified(edit steady, step, group, item, edit steady_source)
    expect sampler.items() == steady.items() and sampler.groups.keys() == steady.groups.keys()
    expect sampler.seen(group) == steady.seen(group)
    expect sampler.save() == steady.save() and source.calls == steady_source.calls
  }
}

test "items whose tickets are all equal keep their order, and are dropped in the same one" {
  var source = Scripted { numbers: [1 << 63] }, steady = Uniform<Int>.new(each(1..20))
  for item in 0..40 {
    var sampler = Uniform<Int>.restore(steady.save())
    expect sampler.items() == steady.items()
    expect step_uniform(edit sampler, :leap, item, edit source)
    expect step_uniform(edit steady, :leap, item, edit source)
    expect sampler.items() == steady.items()
  }
}

// Each pick gets the lowest ticket and then the shortest gap, apart from the first pick's ticket,
// which is tried at every scale.
fn falling_source() -> Scripted {
  var numbers =
    List.filled_by(40, at => if at % 2 == 0 { Luck.lowest.bits } else { Luck.highest.bits })
  numbers[0] = Luck.highest.bits >> each(0..53)
  Scripted { numbers }
}

test "a uniform sampler is restored after the luck that gives the lowest tickets" {
  var source = falling_source(), sampler = Uniform<Int>.new(1)
  while step_uniform(edit sampler, :leap, 0, edit source) {
    sampler = Uniform<Int>.restore(sampler.save())
  }

  expect Uniform<Int>.restore(sampler.save()).seen == Int.max_value()
}

test "a weighted sampler is restored after the luck that gives the lowest tickets" {
  var source = falling_source(), sampler = Weighted<Int>.new(1)
  weight = each(Extreme.all).weight
  for item in 0..20 {
    _ = step_weighted(edit sampler, :leap, item, weight, edit source)
    expect Weighted<Int>.restore(sampler.save()).items() == sampler.items()
  }
}
