// Gives `restore` bytes that have a good envelope around a bad or extreme body.
import random
import reservoir { CountOverflow, Kind, Stratified, Uniform, Weighted }
import sim
import ../support/any_sampler { AnySampler }
import ../support/forgery
import ../support/samplers { save_of, weighted_of }
import ../support/sources { Luck, Scripted }

const weights = [F64.max_value(), 5e-324, 1.0, F64.max_value(), F64.max_value(), 5e-324]

// Uses a sampler in every way, and expects its later saves to be restored.
fn exercise(take sampler: AnySampler, edit source: Scripted) {
  for capacity in 0..4 {
    var resized = copy sampler
    if resized.set_capacity(capacity, edit source) {
      expect resized.restored().view() == resized.view()
    }
  }

  for item, weight in weights {
    sampler.skip_gap()
    match edit sampler {
      :uniform(by_count) => {
        if by_count.seen < Int.max_value() { expect by_count.offer(item, edit source) }
        if item % 2 == 1 {
          by_count.merge(copy by_count, edit source) catch CountOverflow(_) {}
        }
      }
      :weighted(by_weight) => {
        by_weight.offer(item, weight, edit source)
        if item % 2 == 1 { by_weight.merge(copy by_weight, edit source) }
      }
      :stratified(by_group) => {
        by_group.offer(item % 3, item, edit source)
        by_group.merge(copy by_group, edit source)
      }
    }

    expect sampler.restored().view() == sampler.view()
  }
}

// Restores a body as this kind, and uses the sampler unless it's refused.
fn restore_and_use(kind: Kind, body: [u8]) {
  var source = Scripted { numbers: Luck.all.map(luck => luck.bits) }
  sampler = AnySampler.restore(kind, forgery.seal(kind.code, body)) catch _ { return }
  exercise(sampler, edit source)
}

fn good_body(kind: Kind) -> List<u8> {
  var rng = random.new(1), by_group = Stratified<Int, Int>.new(2)
  for group in [0, 1, 0, 0] { by_group.offer(group, 7, edit rng) }
  forgery.body_of(match kind {
    :uniform => save_of(2, [10, 20, 30])
    :weighted => weighted_of(2, 0, [1.0, 2.0, 3.0], edit rng).save()
    :stratified => by_group.save()
  })
}

test "a body with any one byte changed is refused, or safe to use" {
  kind = each(Kind.all)
  var body = good_body(kind)
  at = each(0..body.size)
  for byte in 0..256 {
    body[at] = u8(byte)
    restore_and_use(kind, body)
  }
}

test "a body with any bytes spliced in is refused, or safe to use" (at: u8, noise: List<u8>) {
  kind = each(Kind.all)
  body = good_body(kind)
  start = Int(at) % body.size
  restore_and_use(kind, concat([body[..start], noise, body[start + 1..]]))
}

fn any_luck() -> Scripted {
  Scripted { numbers: [each(Luck.all).bits, each(Luck.all).bits, each(Luck.all).bits] }
}

test "a uniform sampler that's forged at the limits stays within them" {
  (ticket, next_pick) = each((6.0, 1), (-64.0, 1), (-117.0, 1), (-171.0, Int.max_value()))
  var source = any_luck()
  saved = forgery.uniform(1, [ticket], seen: 1, next_pick).save()
  exercise(AnySampler.restore(:uniform, saved), edit source)
}

test "a weighted sampler that's forged at the limits stays within them" {
  (ticket, length) = each((1080.0, 0.0), (-1080.5, 0.0), (-1133.0, 0.0), (-1187.0, 1.0.ldexp(579)))
  gap = forgery.drawn(length, unit: forgery.large_unit)
  var source = any_luck()
  fields = each(
    forgery.weighted(1, [ticket], gap),
    forgery.weighted(2, [ticket, -1187.0], gap),
    forgery.weighted(2, [ticket], :closed),
  )

  exercise(AnySampler.restore(:weighted, fields.save()), edit source)
}

// Returns a uniform sampler's save, in which these bytes stand for its only item.
fn with_item(item: [u8]) -> List<u8> {
  var fields = forgery.uniform(1, [0.0], seen: 1, next_pick: 1)
  fields.lottery.entries[0].item = item
  fields.save()
}

expect Uniform<Int>.restore(with_item([7])).items() == [7]

test "an item or a body that's nested without end is refused" {
  list_of_one: u8 = 97
  nest = List.filled(200_000, list_of_one)
  expect Uniform<List<Int>>.restore(with_item(nest)) fails :wrong_types
  expect Uniform<List<Int>>.restore(forgery.seal('U', nest)) fails :damaged
}

test "a size that a body states takes no memory, wherever it is" {
  kind = each(Kind.all)
  body = good_body(kind)

  // These begin a number, a text, a list, a record, a list of records and a case, of size 2^30.
  header: u8 = each(27, 91, 123, 155, 187, 219)
  for at in 0..body.size {
    saved = forgery.seal(kind.code, concat([body[..at], [header, 0, 0, 0, 64], body[at + 1..]]))
    expect sim.bytes_allocated(() => {
      { _ = Uniform<Int>.restore(saved) } catch _ {}
      { _ = Weighted<Int>.restore(saved) } catch _ {}
      { _ = Stratified<Int, Int>.restore(saved) } catch _ {}
    }) <= 50 * saved.size
  }
}

data Blank { note: Int? }

test "a list can't hold more records than it has bytes by giving them no fields" {
  // This is a list of 100 lists, each of which says that it has 20 such records.
  var item: List<u8> = [120, 100]
  for _ in 0..100 { item.extend([180, 0]) }
  saved = with_item(concat([[98], item, [84], "twenty bytes to pad."]))
  expect Uniform<(List<List<Blank>>, Text)>.restore(saved) fails :wrong_types
}
