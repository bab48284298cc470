// To save a sampler, each item and key is encoded, and the result is written in Stet's binary
// format, inside an envelope. A uniform or stratified sampler is written field by field, and a
// weighted one as a SavedWeighted.
//
// The saves hold the names of those types' fields and cases, so renaming one changes the format.
// Users also record the types in their own saved/, by name and with their claims. So renaming a
// type stops their builds, and even rewording a claim stops their releases, until they run
// `stet accept`. If `stet accept` has anything to record here, it will have for them too.
part of reservoir

pub type BadSave = envelope.BadSave
pub type Kind = envelope.Kind

// Why a sampler wasn't saved: `restore` would have refused the bytes.
pub type CannotSave =
  | unreadable_item  // An item in the sample couldn't be read back as its type.
  | unreadable_key   // A group's key couldn't be.
  | equal_keys       // Two groups' keys would be read back as the same key.

CannotSave is Shown {
  fn text(self) -> Text {
    hint = "as when JSON is nested over 100 deep, or a condition needs a field that isn't saved"
    match self {
      :unreadable_item => "can't save an item that couldn't be restored, {hint}"
      :unreadable_key => "can't save a key that couldn't be restored, {hint}"
      :equal_keys => "can't save two groups whose keys would be equal once they're restored"
    }
  }
}

// What saving needs of an item or a key. Numbers, text, variants and `data` records have it.
pub trait Savable = encoding.Savable

// These lines are private, so that only `restore` can make a sampler from bytes.
Uniform<T: Owned + Copy + Savable> is Savable
SavedWeighted is Savable
Stratified<K: Key + Owned + Copy + Savable, T: Owned + Copy + Savable> is Savable

fn encode_item<T: Owned + Copy + Savable>(item: T) -> Encoded fails CannotSave {
  (encoded, _) = encode(item) else fail :unreadable_item
  encoded
}

// Returns bytes that `restore` turns back into this sampler, or fails if it couldn't. They don't
// include your generator.
pub fn Uniform.save<T: Owned + Copy + Savable>(self) -> List<u8> fails CannotSave {
  claim if succeeds { envelope.is_intact(result) }

  envelope.wrap(:uniform, bytes.encode(@convert(item => encode_item(item))))
}

// Returns the sampler that was saved. Don't give it random numbers that it has had before.
pub fn Uniform.restore<T: Owned + Copy + Savable>(saved: [u8]) -> Uniform<T> fails BadSave {
  claim envelope.is_intact(saved) or fails :damaged

  body = envelope.unwrap(:uniform, saved).body
  sampler = bytes.try_decode<Uniform<Encoded>>(body) else fail :damaged
  if not sampler.is_possible() { fail :damaged }
  sampler.convert(item => decode<T>(item))
}

// Reading a sampler tests its type's claims, such as that its count fits its items. This tests the
// rest.
fn Uniform.is_possible(self) -> Bool {
  log_gap = F64(@items_to_skip()).log2()
  limits.uniform.allow(@lottery, log_gap, can_pick: @next_pick != past_the_end)
}

// Returns the same sampler, with each item converted.
fn Uniform.convert<T: Owned, U: Owned + Copy, E>(self, convert: fn(T) -> U fails E) -> Uniform<U>
    fails E {
  Uniform<U> { lottery: @lottery.convert(convert), seen: @seen, next_pick: @next_pick }
}

// The body of a weighted sampler's save: all of it but `has_dropped`, which the save's version
// gives. It has to repeat Weighted's fields and claims, since sharing either would change a type
// that users have recorded (see the top of this file).
type SavedWeighted { lottery: Lottery<Encoded>, gap: Gap }
  claim if @lottery.size() < @lottery.capacity { @gap is :closed }
  claim if @lottery.capacity == 0 { @gap is :endless }

// Returns the version that says whether a sampler has dropped an item. Earlier releases only read
// the first, so that's used whenever it says enough.
fn version_for(is_full: Bool, has_dropped: Bool) -> u8 {
  claim if is_full or not has_dropped { has_dropped_in(result, is_full) == has_dropped }

  if is_full and not has_dropped { nothing_dropped_version } else { first_version }
}

// Whether a sampler that was saved as this version has dropped an item. One with room never has.
fn has_dropped_in(version: u8, is_full: Bool) -> Bool {
  is_full and version != nothing_dropped_version
}

// Returns bytes that `restore` turns back into this sampler, or fails if it couldn't. They don't
// include your generator.
pub fn Weighted.save<T: Owned + Copy + Savable>(self) -> List<u8> fails CannotSave {
  claim if succeeds { envelope.is_intact(result) }

  sampler = SavedWeighted { lottery: @lottery.convert(item => encode_item(item)), gap: @gap }
  envelope.wrap(:weighted, bytes.encode(sampler), version_for(@lottery.is_full(), @has_dropped))
}

// Returns the sampler that was saved. Don't give it random numbers that it has had before.
pub fn Weighted.restore<T: Owned + Copy + Savable>(saved: [u8]) -> Weighted<T> fails BadSave {
  claim envelope.is_intact(saved) or fails :damaged

  contents = envelope.unwrap(:weighted, saved)
  sampler = bytes.try_decode<SavedWeighted>(contents.body) else fail :damaged
  if not sampler.is_possible() { fail :damaged }
  Weighted {
    lottery: sampler.lottery.convert(item => decode<T>(item)),
    gap: sampler.gap,
    has_dropped: has_dropped_in(contents.version, sampler.lottery.is_full()),
  }
}

fn SavedWeighted.is_possible(self) -> Bool {
  match @gap {
    :closed => {
      not @lottery.is_full() and limits.weighted.allow(@lottery, -F64.infinity(), can_pick: true)
    }
    :endless => @lottery.capacity == 0
    :drawn(gap) => {
      can_pick = gap.log2() < limits.weighted.out_of_reach
      gap.has_known_unit() and limits.weighted.allow(@lottery, gap.log2(), can_pick)
    }
  }
}

// Returns bytes that `restore` turns back into this sampler, or fails if it couldn't. They don't
// include your generator.
pub fn Stratified.save<K: Key + Owned + Copy + Savable, T: Owned + Copy + Savable>(self) -> List<u8>
    fails CannotSave {
  claim if succeeds { envelope.is_intact(result) }

  var groups = Map<Encoded, Uniform<Encoded>>(), restored_keys = Set<K>()
  for key, group in @groups {
    (encoded, restored) = encode(key) else fail :unreadable_key
    if not restored_keys.add(restored) { fail :equal_keys }
    groups[encoded] = group.convert(item => encode_item(item))
  }

  sampler = Stratified<Encoded, Encoded> { capacity: @capacity, groups }
  envelope.wrap(:stratified, bytes.encode(sampler))
}

// Returns the sampler that was saved. Don't give it random numbers that it has had before.
pub fn Stratified.restore<K: Key + Owned + Copy + Savable, T: Owned + Copy + Savable>(
  saved: [u8],
) -> Stratified<K, T> fails BadSave {
  claim envelope.is_intact(saved) or fails :damaged

  body = envelope.unwrap(:stratified, saved).body
  sampler = bytes.try_decode<Stratified<Encoded, Encoded>>(body) else fail :damaged
  if not sampler.is_possible() { fail :damaged }

  var groups = Map<K, Uniform<T>>()
  for key, group in sampler.groups {
    groups[decode<K>(key)] = group.convert(item => decode<T>(item))
  }

  // Keys that were saved differently may be equal as this type.
  if groups.size < sampler.groups.size { fail :wrong_types }
  Stratified { capacity: sampler.capacity, groups }
}

fn Stratified.is_possible(self) -> Bool { @groups.all((_, group) => group.is_possible()) }
