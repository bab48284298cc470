test "a body comes back out for its own kind, and for no other" (body: List<u8>) {
  kind = each(Kind.all)
  wanted = each(Kind.all)
  saved = wrap(kind, body)
  if wanted == kind {
    expect unwrap(wanted, saved) == Contents { body, version: 1 }
  } else {
    expect refusal(wanted, saved) == :other_kind(kind)
  }
}

fn refusal(kind: Kind, saved: [u8]) -> BadSave? {
  _ = unwrap(kind, saved) catch reason { return reason }
  none
}

// Changes one byte of a save, and gives it a checksum to match.
fn forged(at: Int, byte: u8, kind: Kind = :uniform) -> List<u8> {
  var saved = wrap(kind, "body")
  saved[at] = byte
  with_good_checksum(saved)
}

fn with_good_checksum(take saved: List<u8>) -> List<u8> {
  saved.truncate(saved.size - checksum_size)
  saved.put_le32(crc.crc32(0, saved))
  saved
}

test "an intact save of an unknown version is refused for that, whatever its kind" {
  version: u8 = each(0, 2, 255)
  expect refusal(each(Kind.all), forged(version_at, version)) == :unknown_version(version)
}

test "a weighted sampler's save has a version 2, and no later one" {
  saved = wrap(:weighted, "body", version: 2)
  expect unwrap(:weighted, saved) == Contents { body: "body", version: 2 }
  expect refusal(each(Kind.uniform, Kind.stratified), saved) == :other_kind(:weighted)

  version: u8 = each(0, 3, 255)
  expect refusal(:weighted, forged(version_at, version, :weighted)) == :unknown_version(version)
}

test "a kind that isn't known is only damage in version 1, since a later one may add kinds" {
  version: u8 = each(0, 1, 2, 3)
  var saved = forged(version_at, version)
  saved[kind_at] = 'X'
  expected: BadSave = if version == 1 { :damaged } else { :unknown_version(version) }
  expect refusal(each(Kind.all), with_good_checksum(saved)) == expected
}

test "a good checksum doesn't make up for a bad start, length or kind" {
  expect unwrap(:uniform, forged(each(0, length_at, length_at + 7, kind_at), 0xff)) fails :damaged
}

test "other bytes aren't a save" (noise: List<u8>) { expect unwrap(:uniform, noise) fails :damaged }

expect "{BadSave.damaged}" == "the bytes are damaged, or aren't a saved sampler"
expect "{BadSave.other_kind(:weighted)}" == "the save is of another kind of sampler, a weighted one"
expect "{BadSave.unknown_version(2)}" == "the save is of version 2, which this release can't read"
expect "{BadSave.wrong_types}" == "the save's items or keys can't be read as the types asked for"
