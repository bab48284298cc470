// Gives `restore` bytes that have a good envelope around a bad or extreme body.
import random
import reservoir { CannotGrow, Stratified, Uniform, Weighted }
import sim
import ../support/forgery
import ../support/samplers { save_of, weighted_of }
import ../support/sources { Luck, Scripted }

// Each of these uses a sampler in every way, and expects its later saves to be restored.
fn use_uniform(take sampler: Uniform<Int>, edit source: Scripted) {
  for capacity in 0..4 {
    var resized = copy sampler
    resized.set_capacity(capacity, edit source) catch CannotGrow(_) { continue }
    expect Uniform<Int>.restore(resized.save()).items() == resized.items()
  }

  for item in 0..6 {
    sampler.skip(sampler.items_to_skip())
    if sampler.seen < Int.max_value() { expect sampler.offer(item, edit source) }
    if item % 2 == 1 {
      sampler.merge(copy sampler, edit source) catch reservoir.CountOverflow(_) {}
    }

    expect Uniform<Int>.restore(sampler.save()).items() == sampler.items()
  }
}

fn use_weighted(take sampler: Weighted<Int>, edit source: Scripted) {
  for capacity in 0..4 {
    var resized = copy sampler
    resized.set_capacity(capacity, edit source) catch CannotGrow(_) { continue }
    expect Weighted<Int>.restore(resized.save()).items() == resized.items()
  }

  for item, weight in [F64.max_value(), 5e-324, 1.0, F64.max_value(), F64.max_value(), 5e-324] {
    sampler.skip(sampler.weight_to_skip())
    sampler.offer(item, weight, edit source)
    if item % 2 == 1 { sampler.merge(copy sampler, edit source) }
    expect Weighted<Int>.restore(sampler.save()).items() == sampler.items()
  }
}

fn use_stratified(take sampler: Stratified<Int, Int>, edit source: Scripted) {
  for capacity in 0..4 {
    var resized = copy sampler
    resized.set_capacity(capacity, edit source) catch CannotGrow(_) { continue }
    expect Stratified<Int, Int>.restore(resized.save()).items() == resized.items()
  }

  for item in 0..6 {
    sampler.offer(item % 3, item, edit source)
    sampler.merge(copy sampler, edit source)
    expect Stratified<Int, Int>.restore(sampler.save()).items() == sampler.items()
  }
}

// Restores a body as the kind with this code, and uses the sampler unless it's refused.
fn restore_and_use(kind: u8, body: [u8]) {
  var source = Scripted { numbers: Luck.all.map(luck => luck.bits) }
  saved = forgery.seal(kind, body)
  match kind {
    'U' => use_uniform(Uniform<Int>.restore(saved) catch _ { return }, edit source)
    'W' => use_weighted(Weighted<Int>.restore(saved) catch _ { return }, edit source)
    else => use_stratified(Stratified<Int, Int>.restore(saved) catch _ { return }, edit source)
  }
}

fn save_of_kind(kind: u8) -> List<u8> {
  var rng = random.new(1), by_group = Stratified<Int, Int>.new(2)
  for group in [0, 1, 0, 0] { by_group.offer(group, 7, edit rng) }
  match kind {
    'U' => save_of(2, [10, 20, 30])
    'W' => weighted_of(2, 0, [1.0, 2.0, 3.0], edit rng).save()
    else => by_group.save()
  }
}

fn body_of(saved: [u8]) -> List<u8> { copy saved[14..saved.size - 4] }

test "a body with any one byte changed is refused, or safe to use" {
  kind: u8 = each('U', 'W', 'S')
  var body = body_of(save_of_kind(kind))
  at = each(0..body.size)
  for byte in 0..256 {
    body[at] = u8(byte)
    restore_and_use(kind, body)
  }
}

test "a body with any bytes spliced in is refused, or safe to use" (at: u8, noise: List<u8>) {
  kind: u8 = each('U', 'W', 'S')
  body = body_of(save_of_kind(kind))
  start = Int(at) % body.size
  restore_and_use(kind, concat([body[..start], noise, body[start + 1..]]))
}

fn any_luck() -> Scripted {
  Scripted { numbers: [each(Luck.all).bits, each(Luck.all).bits, each(Luck.all).bits] }
}

test "a uniform sampler that's forged at the limits stays within them" {
  (ticket, next_pick) = each((6.0, 1), (-64.0, 1), (-117.0, 1), (-171.0, Int.max_value()))
  var source = any_luck()
  saved = forgery.uniform(1, [ticket], seen: 1, next_pick).save()
  use_uniform(Uniform<Int>.restore(saved), edit source)
}

test "a weighted sampler that's forged at the limits stays within them" {
  (ticket, length) = each((1080.0, 0.0), (-1080.5, 0.0), (-1133.0, 0.0), (-1187.0, 1.0.ldexp(579)))
  gap = forgery.drawn(length, unit: forgery.large_unit)
  var source = any_luck()
  fields = each(
    forgery.weighted(1, [ticket], gap),
    forgery.weighted(2, [ticket, -1187.0], gap),
    forgery.weighted(2, [ticket], :closed),
  )

  use_weighted(Weighted<Int>.restore(fields.save()), edit source)
}

// Returns a uniform sampler's save, in which these bytes stand for its only item.
fn with_item(item: [u8]) -> List<u8> {
  var fields = forgery.uniform(1, [0.0], seen: 1, next_pick: 1)
  fields.lottery.entries[0].item = item
  fields.save()
}

expect Uniform<Int>.restore(with_item([7])).items() == [7]

test "an item or a body that's nested without end is refused" {
  list_of_one: u8 = 97
  nest = List.filled(200_000, list_of_one)
  expect Uniform<List<Int>>.restore(with_item(nest)) fails :wrong_types
  expect Uniform<List<Int>>.restore(forgery.seal('U', nest)) fails :damaged
}

test "a size that a body states takes no memory, wherever it is" {
  kind: u8 = each('U', 'W', 'S')
  body = body_of(save_of_kind(kind))

  // These begin a number, a text, a list, a record, a list of records and a case, of size 2^30.
  header: u8 = each(27, 91, 123, 155, 187, 219)
  for at in 0..body.size {
    saved = forgery.seal(kind, concat([body[..at], [header, 0, 0, 0, 64], body[at + 1..]]))
    expect sim.bytes_allocated(() => {
      { _ = Uniform<Int>.restore(saved) } catch _ {}
      { _ = Weighted<Int>.restore(saved) } catch _ {}
      { _ = Stratified<Int, Int>.restore(saved) } catch _ {}
    }) <= 50 * saved.size
  }
}

data Blank { note: Int? }

test "a list can't hold more records than it has bytes by giving them no fields" {
  // This is a list of 100 lists, each of which says that it has 20 such records.
  var item: List<u8> = [120, 100]
  for _ in 0..100 { item.extend([180, 0]) }
  saved = with_item(concat([[98], item, [84], "twenty bytes to pad."]))
  expect Uniform<(List<List<Blank>>, Text)>.restore(saved) fails :wrong_types
}
