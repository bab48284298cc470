// Saves that earlier releases wrote, and which version a sampler is saved as. Later releases have
// to go on reading these bytes, so never change them. Saving them again shows that the tickets
// were read too.
import codec
import random
import reservoir { CannotGrow, Stratified, Uniform, Weighted }
import ../support/forgery
import ../support/samplers { weighted_of }
import ../support/values { Respondent }

fn from_base64(lines: [Str]) -> List<u8> {
  codec.from_base64(lines.join("")) else panic("these saves are in base64")
}

test "version 1 of a uniform sampler that's partway through a gap" {
  saved = from_base64([
    "UlNWUksAAAAAAAAAAVWDL5bz5xX6GGSCkaWr7QOjAt6s8tZBDOLwBpg8z1wTwEEP4jW4wsWfSxnAQhhS4o+aPL1I",
    "2RbAGGdHjV/u",
  ])

  sampler = Uniform<Int>.restore(saved)
  expect sampler.capacity() == 3 and sampler.seen == 100 and sampler.items_to_skip() == 3
  expect sampler.items() == [15, 82, 12] and sampler.save() == saved
}

test "version 1 of a weighted sampler of capacity 0" {
  saved = from_base64(["UlNWUiEAAAAAAAAAAVeC2Gnz58Au24KRpavtAGCD1AV+"])

  sampler = Weighted<Text>.restore(saved)
  expect sampler.capacity() == 0 and sampler.save() == saved
}

test "version 1 of a weighted sampler that has room" {
  saved = from_base64([
    "UlNWUkoAAAAAAAAAAVeC2Gnz58Aru4KRpavtBaMC3qzy1kJBY+Jl6p62iRSPwEJBYuItG5nI0SCPwEJBYeLLSsRR",
    "Dh2PwCp62Xc=",
  ])

  var rng = random.new(1), sampler = Weighted<Text>.restore(saved)
  expect sampler.capacity() == 5 and sampler.items() == ["b", "a", "c"] and sampler.save() == saved

  sampler.set_capacity(6, edit rng)
  expect sampler.capacity() == 6 and sampler.items() == ["b", "a", "c"]
}

test "version 1 of a full weighted sampler of huge weights" {
  saved = from_base64([
    "UlNWUlUAAAAAAAAAAVeC2Gnz58GWMYLFtbLy4qtHw2zSTwpf4gAAAAAAADBfgpGlq+0CogLerPLWQkFi4qER3lZb",
    "Lo/AQkFj4uBOxcluO4/AoqDdXw==",
  ])

  var rng = random.new(1), sampler = Weighted<Text>.restore(saved)
  expect sampler.capacity() == 2 and sampler.weight_to_skip() == 2.2026035215965388e300
  expect sampler.items() == ["c", "b"] and sampler.save() == saved

  expect sampler.set_capacity(3, edit rng) fails CannotGrow { .. }
  sampler.set_capacity(1, edit rng)
  expect sampler.items() == ["c"]
}

test "version 1 of a stratified sampler of records" {
  saved = from_base64([
    "UlNWUowAAAAAAAAAAVOCBmSRpWRGRW5vcnRogy+W8+cV+gOCkaWr7QKiAt6s8tZJgt8w2F1CcjIC4kDOwZ1f4+q/",
    "SYLfMNhdQnIwAOL8qURByAAawANIR2lzbGFuZHODL5bz5xX6AYKRpavtAqEC3qzy1kmC3zDYXUJyMQHiddtEcRd2",
    "8T8BAtyvbpI=",
  ])

  sampler = Stratified<Text, Respondent>.restore(saved)
  expect sampler.groups.map((key, group) => (key, group.seen)) == [("north", 3), ("islands", 1)]
  expect sampler.items()["north"].map(item => item.name) == ["r0", "r2"]
  expect sampler.items()["islands"] == [Respondent { id: 1, name: "r1" }]
  expect sampler.capacity_per_group() == 2 and sampler.save() == saved
}

test "version 2 of a full weighted sampler that has dropped nothing" {
  saved = from_base64([
    "UlNWUlUAAAAAAAAAAleC2Gnz58GWMYLFtbLy4vyEVrjoQt0/4gAAAAAAAPA/gpGlq+0CogLerPLWQkFh4mz8mlwN",
    "49E/QkFi4sTo62MtPADAV/Q1rg==",
  ])

  var rng = random.new(1), sampler = Weighted<Text>.restore(saved)
  expect sampler.capacity() == 2 and sampler.weight_to_skip() == 0.4572088051009613
  expect sampler.items() == ["b", "a"] and sampler.save() == saved

  sampler.set_capacity(3, edit rng)
  expect sampler.capacity() == 3 and sampler.items() == ["b", "a"]
}

test "only a sampler that's full and has dropped nothing is saved as version 2" {
  (capacity, count, version) = each((2, 1, 1), (2, 2, 2), (2, 3, 1), (0, 0, 2), (0, 1, 1))
  var rng = random.new(1)
  saved = weighted_of(capacity, 0, List.filled(count, 1.0), edit rng).save()
  expect forgery.version_of(saved) == version and Weighted<Int>.restore(saved).save() == saved
}

expect Uniform<Int>.restore(forgery.seal('U', "anything", version: 2)) fails :unknown_version(2)
