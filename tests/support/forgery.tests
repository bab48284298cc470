// Writes saves of version 1 that can describe any sampler at all. It shares no code with the
// package.
import bytes
import crc
import reservoir { Savable }

pub data Entry { ticket: F64, item: List<u8> }
pub data Lottery { capacity: Int, entries: List<Entry> }
pub data UniformFields { lottery: Lottery, seen: Int, next_pick: Int }
UniformFields is Savable

pub data Scaled { length: F64, unit: F64 }
pub type Gap = closed | endless | drawn(Scaled)
pub data WeightedFields { lottery: Lottery, gap: Gap }
WeightedFields is Savable

// A Map is written as a list of its keys and values, and so is this tuple.
pub data TwoGroups { capacity: Int, groups: (List<u8>, UniformFields, List<u8>, UniformFields) }
TwoGroups is Savable

// An envelope has "RSVR", a length of 8 bytes, a version and a kind, and ends with a checksum.
const version_at = 12
const body_at = 14
const checksum_size = 4

// Puts a good envelope around any body.
pub fn seal(kind: u8, body: [u8], version: u8 = 1) -> List<u8> {
  length = u64(body_at + body.size + checksum_size)
  var saved = concat(["RSVR", length.le_bytes(), [version, kind], body])
  saved.put_le32(crc.crc32(0, saved))
  saved
}

pub fn version_of(saved: [u8]) -> u8 { saved[version_at] }

pub fn body_of(saved: [u8]) -> List<u8> { copy saved[body_at..saved.size - checksum_size] }

// Each item is its ticket's position.
fn lottery(capacity: Int, tickets: [F64]) -> Lottery {
  entries =
    List.filled_by(tickets.size, at => Entry { ticket: tickets[at], item: bytes.encode(at) })
  Lottery { capacity, entries }
}

pub fn uniform(capacity: Int, tickets: [F64], seen: Int, next_pick: Int) -> UniformFields {
  UniformFields { lottery: lottery(capacity, tickets), seen, next_pick }
}

pub fn UniformFields.save(self) -> List<u8> { seal('U', bytes.encode(self)) }

// The unit of a gap that's too long for a plain F64.
pub const large_unit = 1.0.ldexp(500)

pub fn drawn(length: F64, unit: F64 = 1.0) -> Gap { :drawn(Scaled { length, unit }) }

pub fn weighted(capacity: Int, tickets: [F64], gap: Gap) -> WeightedFields {
  WeightedFields { lottery: lottery(capacity, tickets), gap }
}

pub fn WeightedFields.save(self) -> List<u8> { seal('W', bytes.encode(self)) }

pub fn TwoGroups.save(self) -> List<u8> { seal('S', bytes.encode(self)) }
