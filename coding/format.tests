// Encoding and decoding single packets, by hand and against the plain coder.

import random

import ../support/sending { decoded, encoded }

test "the format, worked by hand" {
  model = small_model()
  expect encoded(model, [0, 0, 0]) == [0b1_1_1_1_0000]
  expect encoded(model, [1, 2, 2, 2, 2, 2]) == [0b1_01_00_000, 0b00010_1_1_1, 0b1_0000000]
  expect encoded(model, [0, 2, 2]) == [0b1_1_00_0000, 0b0010_00_00, 0b000010_00]
  expect encoded(model, [2, 2, 2]) == [0, 2, 2, 2]
  expect encoded(model, []) == [0]
}

test "any model's encoding matches the plain version, and decodes" (
  seed: u32,
  tag: Tag?,
  bytes: List<u8>,
) {
  model = random_model(seed, tag: tag)

  // Smaller bytes are coded, and larger ones make the packet stored.
  for mask in [u8(3), 7, 15, 255] {
    packet = bytes.map(byte => byte & mask)
    wire = encoded(model, packet)
    expect wire == model.plain().encode(packet)
    expect decoded(model, wire, packet.size) == packet
  }
}

test "every size works, whatever the output's size and old contents" {
  model = random_model(each(1, 2, 3), tag: each(none, 5))
  var rng = random.new(1)
  for size in 0..70 {
    packet = List.filled_by(size, _ => u8(rng.below(6)))
    expected = model.plain().encode(packet)
    expect decoded(model, expected, size) == packet
    for spare in [1, 2, 7, 8, 9, 16, 200] {
      var output = List.filled(size + spare, u8(0xff))
      used = model.encode(packet, edit output)
      expect output[..used] == expected
    }
  }
}

test "the longest codes may come in a row, from any bit of a byte" {
  slots: List<Slot> = [Slot { first_context: 0, field: Field { shift: 0, mask: 0 } }]
  map = ContextMap { kind_offset: 0, rows: [Row { first: 0, last: 0 }; 256], slots, contexts: [0] }
  model = assemble(map, [table_of(8, [1, 2, 3, 4, 5, 6, 7, 8])]) else panic("the map is valid")
  for zeros in 0..16 {
    for escapes in 1..10 {
      packet = List.filled(zeros, u8(0)) + List.filled(escapes, u8(0xa5)) + List.filled(20, u8(0))
      wire = encoded(model, packet)
      expect wire == model.plain().encode(packet) and wire.size < packet.size
      expect decoded(model, wire, packet.size) == packet
    }
  }
}

test "a decoded packet needs just its own size, and nothing after it is written" (seed: u32) {
  var rng = random.new(seed)
  model = random_model(seed)
  packet = packet_with_runs(edit rng, rng.below(1 << rng.below(10)))
  wire = encoded(model, packet)
  expect wire == model.plain().encode(packet)

  var output = List.filled(packet.size + 20, u8(0xee))
  expect model.decode(wire, edit output) == packet.size
  expect output == packet + List.filled(20, u8(0xee))
  for room in [0, 1, 5, packet.size / 2, packet.size - 1] {
    if 0 <= room < packet.size { expect decoded(model, wire, room) fails :output_too_small }
  }
}

test "a run of zeros may end anywhere, even at the last bit" {
  model = small_model()
  for size in 0..300 {
    packet = List.filled(size, u8(0))
    expect decoded(model, encoded(model, packet), size) == packet
  }
}

test "escaped zeros at the end aren't taken for padding" {
  packet = concat([[1], List.filled(each(8..16), u8(2)), [0]])
  model = small_model()
  wire = encoded(model, packet)
  expect wire.size < packet.size and decoded(model, wire, 99) == packet
}

test "a bad first byte or a bad ending is refused" {
  model = small_model()
  expect decoded(model, [], 99) fails :malformed
  expect decoded(model, [0x7f], 99) fails :malformed
  expect decoded(model, [0xff, 0], 99) fails :malformed        // A whole byte of padding.
  expect decoded(model, [0b1_1_00_0001], 99) fails :malformed  // Half of an escaped byte.
}

test "a packet that doesn't fit in the output is refused" {
  model = small_model()
  expect decoded(model, [0xff], 6) fails :output_too_small
  expect decoded(model, [0, 5, 5], 1) fails :output_too_small
}

test "any bytes decode as the plain version says" (seed: u32, first: u8, rest: List<u8>) {
  expect_decodes_plainly(random_model(seed), concat([[first], rest]))
  expect_decodes_plainly(random_model(seed), concat([[first | 0x80], rest]))
}

test "a packet that's cut short or changed decodes as the plain version says" (seed: u32) {
  var rng = random.new(seed)
  model = random_model(seed)
  var wire = encoded(model, packet_with_runs(edit rng, 40))
  expect_decodes_plainly(model, wire[..rng.below(wire.size)])
  wire[rng.below(wire.size)] = rng.choice([u8(0), 1, 0x80, 0xff]) else never
  expect_decodes_plainly(model, wire)
}

test "a needless escape is accepted, since it has only one meaning" {
  expect decoded(small_model(), [0b1_00_00000, 0b001_00000], 9) == [1]
  expect_decodes_plainly(random_model(0), [0xa0, 0x31, 0, 0, 0])
}
