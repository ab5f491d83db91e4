// What a tag adds to an encoded packet, and which packets a tagged model refuses.

import ../support/sending { decoded, encoded, encoded_bundle }
import ./model {
  Tag, expect_decodes_plainly, random_model, small_bundling_model, small_model, with_tag,
}

test "the tagged forms, worked by hand" {
  model = with_tag(small_bundling_model(), 5)
  expect encoded(model, [0, 0, 0]) == [5, 0b1_1_1_1_0000]
  expect encoded(model, [0, 2, 2]) == [5, 0b1_1_00_0000, 0b0010_00_00, 0b000010_00]
  expect encoded_bundle(model, [0, 1, 2, 2, 2], [1])
    == [5, 0b01_1_1_01_01, 0b00_000000, 0b10_1_1_0000]

  // A tag would make these grow by two bytes.
  expect encoded(model, [2, 2, 2]) == [0, 2, 2, 2]
  expect encoded_bundle(model, [2, 2, 2], [1]) == [0, 2, 2, 2]
  expect encoded(model, []) == [0]
}

test "any bytes after a model's own tag decode as the plain version says" (
  seed: u32,
  uses_starts: Bool,
  tag: Tag,
  first: u8,
  rest: List<u8>,
) {
  model = random_model(seed, uses_starts, tag)
  for marker in [first, 0, tag, (first & 0x3f) | 0x40, first | 0x80] {
    expect_decodes_plainly(model, concat([[marker], rest]))
  }
}

test "a tagged model refuses every first byte but its tag and a stored packet's" {
  tag: Tag = each(1, 5, 63)
  model = with_tag(each(small_model(), small_bundling_model()), tag)
  for first in 1..256 {
    if first == tag { continue }
    for room in [0, 20] {
      var output = List.filled(room, u8(0xee))
      expect model.decode([u8(first)], edit output) fails :other_model
      expect model.decode([u8(first), 0xff], edit output) fails :other_model
      expect output == List.filled(room, u8(0xee))
    }
  }

  expect decoded(model, [0, 7, 8], 2) == [7, 8]
  expect decoded(model, [0, 7, 8], 1) fails :output_too_small
  expect decoded(model, [tag], 20) fails :malformed
  expect decoded(model, [], 20) fails :malformed
}
