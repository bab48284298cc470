// Saves and restores large samplers under a memory limit, and prints how long that took.
import json
import random
import reservoir { CannotSave, Stratified, Uniform, Weighted }
import tasks

const size = 1_000_000

fn report(name: Str, saved: [u8], saved_again: [u8], start: MonotonicTime) {
  Console.print("{name}: {saved.size.with_commas()} bytes in {Clock.monotonic() - start}")
  if saved_again != saved { panic("the restored sampler is different") }
}

fn check_uniform(edit rng: random.Rng) {
  var sampler = Uniform<Int>.new(size)
  for item in 0..2 * size { sampler.offer(item, edit rng) }
  start = Clock.monotonic()
  saved = sampler.save()
  report("uniform", saved, Uniform<Int>.restore(saved).save(), start)
}

fn check_weighted(edit rng: random.Rng) {
  var sampler = Weighted<Int>.new(size)
  for item in 0..2 * size { sampler.offer(item, F64(item), edit rng) }
  start = Clock.monotonic()
  saved = sampler.save()
  report("weighted", saved, Weighted<Int>.restore(saved).save(), start)
}

fn check_stratified(edit rng: random.Rng) {
  var sampler = Stratified<Int, Int>.new(5)
  for item in 0..2 * size { sampler.offer(item % (size / 5), item, edit rng) }
  start = Clock.monotonic()
  saved = sampler.save()
  report("stratified", saved, Stratified<Int, Int>.restore(saved).save(), start)
}

// One item in a million is nested far too deep.
fn check_refusal(edit rng: random.Rng) {
  var sampler = Uniform<json.Tree>.new(size), deep = json.Tree.list([])
  for _ in 0..100_000 { deep = :list([deep]) }
  for item in 1..size { sampler.offer(json.from_int(item), edit rng) }
  sampler.offer(deep, edit rng)
  start = Clock.monotonic()
  _ = sampler.save() catch CannotSave(reason) {
    Console.print("refused in {Clock.monotonic() - start}: {reason}")
    return
  }

  panic("a tree that's too deep was saved")
}

fn main() {
  tasks.isolated(limits: tasks.Limits { memory: 400 * size }, () => {
    var rng = random.new(1)
    check_uniform(edit rng)
    check_weighted(edit rng)
    check_stratified(edit rng)
    check_refusal(edit rng)
  })
}
