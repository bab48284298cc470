// A save of version 2. Later releases have to go on reading it, so never change these bytes.
import random
import reservoir { Weighted }
import ./version_1 { from_base64 }

test "a full weighted sampler that has dropped nothing" {
  saved = from_base64([
    "UlNWUlUAAAAAAAAAAleC2Gnz58GWMYLFtbLy4vyEVrjoQt0/4gAAAAAAAPA/gpGlq+0CogLerPLWQkFh4mz8mlwN",
    "49E/QkFi4sTo62MtPADAV/Q1rg==",
  ])

  var rng = random.new(1), sampler = Weighted<Text>.restore(saved)
  expect sampler.capacity() == 2 and sampler.weight_to_skip() == 0.4572088051009613
  expect sampler.items() == ["b", "a"] and sampler.save() == saved

  sampler.set_capacity(3, edit rng)
  expect sampler.capacity() == 3 and sampler.items() == ["b", "a"]
}
