// A save is a sampler's own fields in Stet's binary format, inside an envelope. That keeps even the
// order of its heap, which decides between equal tickets. So renaming a field changes the format.
part of reservoir

pub type BadSave = envelope.BadSave
pub type Kind = envelope.Kind

// What saving needs of an item or a key. Numbers, text, variants and `data` records have it.
pub trait Savable = Bytes<bytes.Anywhere>

// The samplers' lines are private, so that only `restore` can make one from bytes. With `is_saved`,
// the versions of the user's own records are saved too, and they can be upgraded.
Uniform<T: Owned + Copy + Savable> is Savable { is_saved = true }
Weighted<T: Owned + Copy + Savable> is Savable { is_saved = true }

Stratified<K: Key + Owned + Copy + Savable, T: Owned + Copy + Savable> is Savable {
  is_saved = true
}

// Returns bytes that `restore` turns back into this sampler. They don't include your generator.
pub fn Uniform.save<T: Owned + Copy + Savable>(self) -> List<u8> {
  envelope.wrap(:uniform, bytes.encode(self))
}

// Returns the sampler that was saved. Don't give it random numbers that it has had before.
pub fn Uniform.restore<T: Owned + Copy + Savable>(saved: [u8]) -> Uniform<T> fails BadSave {
  body = envelope.unwrap(:uniform, saved)
  sampler = bytes.try_decode<Uniform<T>>(body) else {
    fail if is_some_uniform(body) { BadSave.wrong_types } else { BadSave.damaged }
  }

  if not sampler.is_possible() { fail :damaged }
  sampler
}

// Whether a body has a possible uniform sampler, of whatever items.
fn is_some_uniform(body: [u8]) -> Bool {
  bytes.try_decode<Uniform<Unread>>(body) is some(sampler) and sampler.is_possible()
}

// Reading a sampler tests its type's claims, such as that its count fits its items. This tests the
// rest.
fn Uniform.is_possible(self) -> Bool {
  log_gap = F64(@items_to_skip()).log2()
  limits.uniform.allow(@lottery, log_gap, is_endless: @next_pick == past_the_end)
}

// Returns bytes that `restore` turns back into this sampler. They don't include your generator.
pub fn Weighted.save<T: Owned + Copy + Savable>(self) -> List<u8> {
  envelope.wrap(:weighted, bytes.encode(self))
}

// Returns the sampler that was saved. Don't give it random numbers that it has had before.
pub fn Weighted.restore<T: Owned + Copy + Savable>(saved: [u8]) -> Weighted<T> fails BadSave {
  body = envelope.unwrap(:weighted, saved)
  sampler = bytes.try_decode<Weighted<T>>(body) else {
    fail if is_some_weighted(body) { BadSave.wrong_types } else { BadSave.damaged }
  }

  if not sampler.is_possible() { fail :damaged }
  sampler
}

// Whether a body has a possible weighted sampler, of whatever items.
fn is_some_weighted(body: [u8]) -> Bool {
  bytes.try_decode<Weighted<Unread>>(body) is some(sampler) and sampler.is_possible()
}

fn Weighted.is_possible(self) -> Bool {
  match @gap {
    :closed => {
      @size() < @capacity() and limits.weighted.allow(@lottery, -F64.infinity(), is_endless: false)
    }
    :endless => @capacity() == 0
    :drawn(gap) => {
      is_endless = gap.log2() >= limits.weighted.endless
      gap.has_known_unit() and limits.weighted.allow(@lottery, gap.log2(), is_endless)
    }
  }
}

// Returns bytes that `restore` turns back into this sampler. They don't include your generator.
pub fn Stratified.save<K: Key + Owned + Copy + Savable, T: Owned + Copy + Savable>(
  self,
) -> List<u8> {
  envelope.wrap(:stratified, bytes.encode(self))
}

// Returns the sampler that was saved. Don't give it random numbers that it has had before.
pub fn Stratified.restore<K: Key + Owned + Copy + Savable, T: Owned + Copy + Savable>(
  saved: [u8],
) -> Stratified<K, T> fails BadSave {
  body = envelope.unwrap(:stratified, saved)
  sampler = bytes.try_decode<Stratified<K, T>>(body) else {
    fail if is_some_stratified(body) { BadSave.wrong_types } else { BadSave.damaged }
  }

  if not sampler.is_possible() { fail :damaged }
  sampler
}

// Whether a body has a possible stratified sampler, of whatever keys and items.
fn is_some_stratified(body: [u8]) -> Bool {
  sampler = bytes.try_decode<Stratified<Unread, Unread>>(body) else return false
  keys = sampler.groups.map((key, _) => copy body[key.start..key.end])
  sampler.is_possible() and Set.of(keys).size == keys.size
}

fn Stratified.is_possible(self) -> Bool { @groups.all((_, sampler) => sampler.is_possible()) }

// Where an item or a key is in a body. A value of any type can be read as one.
type Unread { start: Int, end: Int }

Unread is Savable {
  fn put_to(self, edit _out: bytes.Out, _: format.Levels) { panic("an Unread is never saved") }

  fn get_from<I: format.Reader of bytes.In>(edit input: I, _: format.Levels) -> Unread? {
    start = try input.own(offset)
    _ = try input.skip()
    Unread { start, end: try input.own(offset) }
  }
}

fn offset(edit input: bytes.In) -> Int? {
  var at = 0
  input.moved(edit at)
  at
}
