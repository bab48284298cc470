// Turns one of the user's items or keys into bytes, and back.
import bytes { Bytes }
import format { Coded }
import ./envelope { BadSave }

pub trait Savable = Bytes<bytes.Anywhere>

pub type Encoded = List<u8>

// Returns the value's bytes and what they're read back as, or none if they can't be. A writer
// doesn't check all that a reader does, such as a JSON tree's depth, or a `where` once the skipped
// fields have their defaults.
pub fn encode<T: Owned + Copy + Savable>(value: T) -> (Encoded, T)? {
  claim if result is some((encoded, read_back)) {
    decode<T>(encoded) returns decoded and identical(decoded, read_back)
  }

  encoded = bytes.encode(Item { value })
  read_back = decode<T>(encoded) catch _ { return none }
  (encoded, read_back)
}

pub fn decode<T: Owned + Copy + Savable>(encoded: [u8]) -> T fails BadSave {
  // Stet can't see T through Item's reader, so this has it check T's own changes between releases.
  _ = format.to_keep<T, bytes.Format<bytes.Anywhere>>

  item = bytes.try_decode<Item<T>>(encoded) else fail :wrong_types
  item.value
}

// This is written just as its value is. Inside it, a plain record needs no line of its own, and one
// that has a version is saved with it, so that it can be upgraded.
type Item<T: Owned> { value: T }

// It's written by hand because `stet add` can't prove the code that Stet derives for a record with
// a field of the user's type, and would tell every user that this package isn't ready. Editing it
// would stop the build of every user who has recorded their saved types.
Item<T: Owned + Savable> is Savable {
  inline fn features() -> format.Features { T.features() }

  fn put_to(self, edit out: bytes.Out, depth: format.Levels) {
    out.use_versions()
    @value.put_to(edit out, depth)
  }

  fn get_from<I: format.Reader of bytes.In>(edit input: I, depth: format.Levels) -> Item<T>? {
    _ = input.own((edit reader) => some(reader.use_versions(true)))
    Item { value: try T.get_from(edit input, depth) }
  }
}
