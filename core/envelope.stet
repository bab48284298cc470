// What goes around a saved sampler, to say what it is and to show any damage.
//
//     "RSVR" | length: 8 bytes | version: 1 | kind: 1 | body | checksum: 4
//
// Numbers are little-endian. The length is that of the whole save, and the checksum is the CRC-32
// of all that's before it. A later version may change the kind and the body, but has to keep the
// rest, so that this one can tell its saves from damaged ones.
import crc

const magic = "RSVR"
const length_at = 4
const version_at = 12
const kind_at = 13
const body_at = 14
const checksum_size = 4

// Every kind has this version. It doesn't say whether a weighted sampler has dropped an item, so
// one that's full is taken to have.
pub const first_version: u8 = 1

// This has the same body, of a weighted sampler that's full and has dropped nothing.
pub const nothing_dropped_version: u8 = 2

// Which sampler a save holds. Its versions run from the first to the latest.
pub table Kind | code: u8 | latest_version: u8 {
  uniform      | 'U'      | first_version
  weighted     | 'W'      | nothing_dropped_version
  stratified   | 'S'      | first_version
}

// Why some bytes weren't restored.
pub type BadSave =
  | damaged  // They've been changed, were never a save, or describe an impossible sampler.
  | other_kind(Kind)  // They're an intact save of this kind of sampler.
  | unknown_version(u8)  // They're an intact save of this version.
  | wrong_types  // Their items or keys can't be read as the types that were asked for.

BadSave is Shown {
  fn text(self) -> Text {
    match self {
      :damaged => "the bytes are damaged, or aren't a saved sampler"
      :other_kind(kind) => "the save is of another kind of sampler, a {kind.name} one"
      :unknown_version(version) => "the save is of version {version}, which this release can't read"
      :wrong_types => "the save's items or keys can't be read as the types asked for"
    }
  }
}

pub fn wrap(kind: Kind, body: [u8], version: u8 = first_version) -> List<u8> {
  proved require first_version <= version <= kind.latest_version

  claim holds(result, kind, body, version)

  var saved = copy magic.bytes
  saved.put_le64(u64(body_at + body.size + checksum_size))
  saved.push(version)
  saved.push(kind.code)
  saved.extend(body)
  saved.put_le32(crc.crc32(0, saved))
  saved
}

// What `wrap` was given, apart from the kind.
pub data Contents { body: [u8], version: u8 }

// Returns what's in an intact save of this kind.
pub fn unwrap(kind: Kind, saved: [u8]) -> Contents fails BadSave {
  claim if not is_intact(saved) { fails :damaged }
  claim if succeeds { holds(saved, kind, result.body, result.version) }
  claim every body: List<u8> {
    every version: u8 {
      if holds(saved, kind, body, version) {
        succeeds and result.body == body and result.version == version
      }
    }
  }

  claim never panics

  if not is_intact(saved) { fail :damaged }
  version = saved[version_at]
  saved_kind = Kind.all.first_where(each => each.code == saved[kind_at]) else {
    // Another version may have kinds that this release doesn't know, so only in the first is an
    // unknown kind a sign of damage.
    if version != first_version { fail :unknown_version(version) }
    fail :damaged
  }

  if version < first_version or version > saved_kind.latest_version {
    fail :unknown_version(version)
  }

  if saved_kind != kind { fail :other_kind(saved_kind) }
  Contents { body: saved[body_at..saved.size - checksum_size], version }
}

// A checksum alone would now and then match bytes that were cut short or added to.
pub fn is_intact(saved: [u8]) -> Bool {
  checksum_at = saved.size - checksum_size
  checksum_at >= body_at
    and saved.starts_with(magic)
    and saved.le64(length_at) == u64(saved.size)
    and saved.le32(checksum_at) == crc.crc32(0, saved[..checksum_at])
}

// Whether this is an intact save with this kind, body and version, which is a known one.
spec fn holds(saved: [u8], kind: Kind, body: [u8], version: u8) -> Bool {
  is_intact(saved)
    and saved[version_at] == version
    and 1 <= version <= kind.latest_version
    and saved[kind_at] == kind.code
    and saved[body_at..saved.size - checksum_size] == body
}

// A save can't be cut short or added to, and still look intact.
pub proof fn resizing_shows(shorter: [u8], longer: [u8]) {
  require shorter.size < longer.size and shorter == longer[..shorter.size]

  claim not (is_intact(shorter) and is_intact(longer))
}

// Nor can any one of its bytes be changed.
pub proof fn changing_a_byte_shows(saved: [u8], changed: [u8], at: Int, byte: u8) {
  require 0 <= at < saved.size and byte != saved[at] and changed == saved.with_item_at(at, byte)

  claim not (is_intact(saved) and is_intact(changed))

  // Either the stored checksum has changed, or the CRC of what's before it has.
  checksum_at = saved.size - checksum_size
  if at < checksum_at { crc.crc32_shows_change(0, saved[..checksum_at], at, byte) }
}
