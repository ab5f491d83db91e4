// Encoding and decoding bundles, by hand and against the plain coder.

import random

import ../support/bundle { Bundle }
import ../support/sending { decoded, encoded, encoded_bundle }

test "the bundled form, worked by hand" {
  model = small_bundling_model()

  // A lone 0, then a 1 with its usual two bytes, and then a 0 with one more than usual.
  wire: List<u8> = [0b01_1_1_01_1_1, 0b1_1_01_01_00]
  expect model.plain().bundled_form([], [[0], [1, 0, 0], [0, 1]]) == wire
  expect decoded(model, wire, 6) == [0, 1, 0, 0, 0, 1]
  expect decoded(model, wire, each(0..6)) fails :output_too_small
  expect decoded(small_model(), wire, 6) fails :malformed
}

test "a packet is only bundled if that's shorter" {
  model = small_bundling_model()
  packet: List<u8> = [0, 1, 2, 2, 2]
  expect encoded(model, packet).size == 5
  expect encoded_bundle(model, packet, [1]) == [0b01_1_1_01_01, 0b00_000000, 0b10_1_1_0000]

  // Here both forms take a byte.
  expect encoded_bundle(model, [0, 0], [1]) == [0b1_1_1_00000]
}

// Returns whether the packet was bundled.
fn expect_bundles_plainly(model: Model, header: [u8], messages: [List<u8>]) -> Bool {
  Bundle { packet, starts } = Bundle.of(messages, header)

  // A tag has no part in choosing the form.
  form = model.plain().bundled_form(header, messages)
  untagged = Model { ..model, tag: none }.plain().encode(packet)
  is_bundled = not starts.is_empty() and form.size < untagged.size
  (bundled, plain) = (model.plain().after_tag(form), model.plain().encode(packet))
  for spare in [1, 8, 200] {
    var output = List.filled(packet.size + spare, u8(0xff))
    used = model.encode_bundle(packet, starts, edit output)
    expect output[..used] == if is_bundled { bundled } else { plain }
  }

  // Both forms decode, whichever was sent.
  for wire in [bundled, plain] {
    var output = List.filled(packet.size + 20, u8(0xee))
    expect model.decode(wire, edit output) == packet.size
    expect output == packet + List.filled(20, u8(0xee))
    expect decoded(model, wire, packet.size) == packet
    for room in [0, 1, 5, packet.size / 2, packet.size - 1] {
      if room < packet.size { expect decoded(model, wire, room) fails :output_too_small }
    }
  }

  is_bundled
}

fn random_messages(edit rng: random.Rng, size_bits: Size) -> List<List<u8>> {
  List.filled_by(rng.between(1, 5), _ => {
    packet_with_runs(edit rng, 1 + rng.below(1 << rng.below(size_bits)))
  })
}

test "any model's bundles match the plain version, and decode" (seed: u32, tag: Tag?) {
  var rng = random.new(seed)
  model = random_model(seed, uses_starts: true, tag: tag)
  header = packet_with_runs(edit rng, model.kind_offset)
  _ = expect_bundles_plainly(model, header, random_messages(edit rng, 10))
}

test "a message may have any size, on either side of a full part" {
  size = each(List.filled_by(12, at => at) + [254, 255, 256, 509, 510, 511, 765])
  message = concat([[1], List.filled(size, u8(2))])
  is_bundled = expect_bundles_plainly(small_bundling_model(), [], [[0], message, [0], message])
  expect is_bundled or size < 3
}

test "a bundle that's cut short or changed decodes as the plain version says" (seed: u32) {
  var rng = random.new(seed)
  model = random_model(seed, uses_starts: true)
  header = packet_with_runs(edit rng, model.kind_offset)
  var wire = model.plain().bundled_form(header, random_messages(edit rng, 4))
  expect_decodes_plainly(model, wire[..rng.below(wire.size)])
  wire[rng.below(wire.size)] = rng.choice([u8(0), 1, 0x40, 0x80, 0xff]) else never
  expect_decodes_plainly(model, wire)
}

test "a bundle that stops inside a message, or has a bad ending, is refused" {
  model = small_bundling_model()
  expect decoded(model, [0b01_1_1_0000], 99) == [0]
  expect decoded(model, [0b01_1_00000], 99) fails :malformed      // It has no size.
  expect decoded(model, [0b01_01_1_1_00], 99) fails :malformed    // It has half of its body.
  expect decoded(model, [0b01_1_1_0001], 99) fails :malformed     // Half of an escaped kind.
  expect decoded(model, [0b01_1_1_0000, 0], 99) fails :malformed  // A whole byte of padding.
  expect decoded(model, [0b001_1_1_000], 99) fails :malformed     // No form starts like this.

  // A size of 200 with no body isn't blamed on the output.
  expect decoded(model, [0b01_1_00_110, 0b01000_000], 99) fails :malformed
}

test "any bytes decode as the plain version says, with a model that knows bundles" (
  seed: u32,
  first: u8,
  rest: List<u8>,
) {
  for model in [random_model(seed, uses_starts: true), small_bundling_model()] {
    expect_decodes_plainly(model, concat([[first], rest]))
    expect_decodes_plainly(model, concat([[(first & 0x3f) | 0x40], rest]))
  }
}

// These have every kind of tie among the three forms, in outputs on both sides of a word's size.
test "a tag doesn't change which form a short bundle takes" {
  model = Model { ..small_bundling_model(), tag: each(none, 5) }
  messages: List<List<u8>> = [[0], [9], [0, 0], [1, 2], [1, 2, 2], [1, 2, 2, 2], [9, 9, 9, 9]]
  for first in messages {
    for second in messages { _ = expect_bundles_plainly(model, [], [first, second]) }
  }
}
