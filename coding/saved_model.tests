// Exporting and loading models, and refusing the files that are damaged or forged.

import ../support/sending { decoded, encoded, encoded_bundle }

// Adds a checksum that matches, as an attacker would.
fn sealed(body: [u8]) -> List<u8> { concat([body, crc.crc32(0, body).le_bytes()]) }

test "the saved format, worked by hand" {
  var rows = List.filled(1024, u8(0))
  rows[6] = 1
  body = concat([
    "PKC\x01",
    [0, 2, 0, 0, 0, 2, 0, 0, 0, 2, 0, 0, 0],
    rows,
    [0, 0, 0, 0, 0, 0, 1, 1],
    [0, 1],
    [2, 1, 2],
    List.filled(254, u8(0)),
    [1, 0, 0, 1],
    List.filled(253, u8(0)),
  ])
  expect small_model().to_bytes() == sealed(body)
}

test "the saved format of a model that makes use of starts, worked by hand" {
  var rows = List.filled(1024, u8(0))
  rows[6] = 1
  body = concat([
    "PKC\x02",
    [0, 3, 0, 0, 0, 2, 0, 0, 0, 2, 0, 0, 0],
    rows,
    [0, 0, 0, 0, 0, 0, 1, 1, 0, 0, 0, 0],
    [0, 1],
    [0, 2],
    List.filled(254, u8(0)),
    [2, 1, 2],
    List.filled(254, u8(0)),
    [1, 0, 0, 1],
    List.filled(253, u8(0)),
  ])
  expect small_bundling_model().to_bytes() == sealed(body)
}

test "a tagged model is saved with its own version, and its tag before the tables" {
  (model, version) = each((small_model(), u8(3)), (small_bundling_model(), u8(4)))
  var body = model.to_bytes()
  body.truncate(body.size - 4)
  body[3] = version
  tag_at = body.size - 2 * 257
  body.insert(tag_at, 63)
  expect Model { ..model, tag: 63 }.to_bytes() == sealed(body)

  body[tag_at] = each(0, 64, 255)
  expect Model.from_bytes(sealed(body)) fails :damaged
}

fn model_of_each_version() -> List<Model> {
  untagged: List<Model> = [small_model(), small_bundling_model()]
  untagged + untagged.map(model => Model { ..model, tag: 5 })
}

test "one version's model isn't taken for another's" {
  saved = each(model_of_each_version()).to_bytes()
  var body = copy saved[..saved.size - 4]
  for version in 0..256 {
    body[3] = u8(version)
    if version is not 1..=4 {
      expect Model.from_bytes(sealed(body)) fails :unknown_format
    } else if version != saved[3] {
      expect Model.from_bytes(sealed(body)) fails :damaged
    }
  }
}

test "a saved model loads as the same model" (seed: u32, uses_starts: Bool, tag: Tag?) {
  model = random_model(seed, uses_starts, tag)
  expect Model.from_bytes(model.to_bytes()) == model
}

test "a saved model that's cut short or changed anywhere is refused" {
  saved = each(model_of_each_version()).to_bytes()
  for at in 0..saved.size {
    var changed = copy saved
    changed[at] ^= 1
    for bad in [changed, copy saved[..at]] {
      // Versions 2 and 3 differ by that bit, so there it's the checksum that finds the change.
      if at < 3 or (at == 3 and bad.get(3) is not some(2 | 3)) {
        expect Model.from_bytes(bad) fails :unknown_format
      } else {
        expect Model.from_bytes(bad) fails :damaged
      }
    }
  }
}

test "a matching checksum doesn't let in a number that's out of range" {
  saved = small_model().to_bytes()
  for at in 4..saved.size - 4 {
    var body = copy saved[..saved.size - 4]
    body[at] = 255
    expect Model.from_bytes(sealed(body)) fails :damaged
  }

  expect Model.from_bytes(sealed(saved)) fails :damaged
}

test "a forged model that loads still decodes what it encodes" (
  seed: u32,
  uses_starts: Bool,
  tag: Tag?,
  changes: [(u16, u8); 2],
  bytes: List<u8>,
) {
  var body = random_model(seed, uses_starts, tag).to_bytes()
  body.truncate(body.size - 4)
  for (at, byte) in changes { body[4 + Int(at) % (body.size - 4)] = byte }
  model = Model.from_bytes(sealed(body)) catch :damaged { return }
  packet = bytes.map(byte => byte & 7)
  expect decoded(model, encoded(model, packet), packet.size) == packet

  var starts = List<Int>()
  for start in Int(model.kind_offset) + 1..packet.size by 5 { starts.push(start) }
  expect decoded(model, encoded_bundle(model, packet, starts), packet.size) == packet
}
