import random
import sim

import ../demo/traffic
import ../support/bundle { Bundle }
import ../support/memory { measured_size }
import ../support/sending { decoded, encoded, encoded_bundle }
import ../training/huffman
import ../training/trainer { Trainer }
import ./code_table { Length, Lengths }
import ./context_map { Field, Row, Slot }
import ./plain_coder { PlainCoder }

fn table_of(escape: Length, first_bytes: [Length]) -> CodeTable {
  var lengths = Lengths { escape, bytes: [0; 256] }
  for byte, length in first_bytes { lengths.bytes[byte] = length }
  CodeTable.of(lengths) else panic("the code is complete")
}

// In the first table 0 is `1`, 1 is `01` and the escape is `00`. In the second 2 is `1` and the
// escape is `0`. Only kind 1 uses the second, from its third byte on, after a byte with bit 1 set.
fn small_model() -> Model {
  var rows = [Row { first: 0, last: 0 }; 256]
  rows[1] = Row { first: 0, last: 1 }
  slots: List<Slot> = [
    Slot { first_context: 0, field: Field { shift: 0, mask: 0 } },
    Slot { first_context: 0, field: Field { shift: 1, mask: 1 } },
  ]
  map = ContextMap { kind_offset: 0, rows, slots, contexts: [0, 1] }
  assemble(map, [table_of(2, [1, 2]), table_of(1, [0, 0, 1])]) else panic("the map is valid")
}

// The same, but it makes use of starts. Kind 1 usually has a body of two bytes, and others none.
// Sizes are coded by the first table.
fn small_bundling_model() -> Model {
  Model { kind_offset, rows, slots, contexts, tables, .. } = small_model()
  map = ContextMap {
    kind_offset,
    rows,
    slots: (slots + [slots[0]]).map(slot => slot.unpack()),
    contexts,
    usual_sizes: List.filled_by(256, kind => if kind == 1 { 2 } else { 0 }),
  }

  assemble(map, tables) else panic("the map is valid")
}

// Its tables favor small bytes, often 0 most of all, and the first has no codes at all.
fn random_model(seed: u32, uses_starts: Bool = false, tag: Tag? = none) -> Model {
  var rng = random.new(seed)
  tables = List.filled_by(4, number => {
    var counts: [Size; 256] = [0; 256]
    for byte in 0..number * 4 { counts[byte] = 1 << rng.below(12) }
    if number > 0 and rng.chance(0.5) { counts[0] = 1 << 14 }
    CodeTable.of(huffman.best_lengths(counts)) else panic("the code is complete")
  })

  var rows = [Row { first: 0, last: 0 }; 256]
  for edit row in rows {
    first = rng.below(8)
    row = Row { first: u16(first), last: u16(first + rng.below(8)) }
  }

  slots = List.filled_by(16, _ => {
    field = Field { shift: u8(rng.below(8)), mask: u8(255 >> rng.below(9)) }
    Slot { first_context: u16(rng.below(45)), field }
  })

  // Contexts come in runs, so that some slots have one table, some two and some more.
  var contexts = List<u8>()
  while contexts.size < 300 {
    contexts.grow_by(1 + rng.below(1 << rng.below(5)), u8(rng.below(4)))
  }

  var map = ContextMap { kind_offset: u8(rng.below(4)), rows, slots, contexts }
  if uses_starts {
    map.usual_sizes = List.filled_by(256, _ => rng.choice([u8(0), 1, 2, 5, 255]) else never)
  }

  assemble(map, tables, tag) else panic("the map is valid")
}

fn Model.plain(self) -> PlainCoder {
  map = ContextMap {
    kind_offset: @kind_offset,
    rows: @rows,
    slots: @slots.map(slot => slot.unpack()),
    contexts: @contexts,
    usual_sizes: @usual_sizes,
  }

  PlainCoder { map, tables: @tables, tag: @tag }
}

fn expect_decodes_plainly(model: Model, form: [u8]) {
  wire = model.plain().after_tag(form)
  if model.plain().decode(form) is some(packet) {
    expect decoded(model, wire, 8 * wire.size) == packet
  } else {
    expect decoded(model, wire, 8 * wire.size) fails :malformed
  }
}

test "the format, worked by hand" {
  model = small_model()
  expect encoded(model, [0, 0, 0]) == [0b1_1_1_1_0000]
  expect encoded(model, [1, 2, 2, 2, 2, 2]) == [0b1_01_00_000, 0b00010_1_1_1, 0b1_0000000]
  expect encoded(model, [0, 2, 2]) == [0b1_1_00_0000, 0b0010_00_00, 0b000010_00]
  expect encoded(model, [2, 2, 2]) == [0, 2, 2, 2]
  expect encoded(model, []) == [0]
}

test "any model's encoding matches the plain version, and decodes" (
  seed: u32,
  tag: Tag?,
  bytes: List<u8>,
) {
  model = random_model(seed, tag: tag)

  // Smaller bytes are coded, and larger ones make the packet stored.
  for mask in [u8(3), 7, 15, 255] {
    packet = bytes.map(byte => byte & mask)
    wire = encoded(model, packet)
    expect wire == model.plain().encode(packet)
    expect decoded(model, wire, packet.size) == packet
  }
}

test "every size works, whatever the output's size and old contents" {
  model = random_model(each(1, 2, 3), tag: each(none, 5))
  var rng = random.new(1)
  for size in 0..70 {
    packet = List.filled_by(size, _ => u8(rng.below(6)))
    expected = model.plain().encode(packet)
    expect decoded(model, expected, size) == packet
    for spare in [1, 2, 7, 8, 9, 16, 200] {
      var output = List.filled(size + spare, u8(0xff))
      used = model.encode(packet, edit output)
      expect output[..used] == expected
    }
  }
}

test "the longest codes may come in a row, from any bit of a byte" {
  slots: List<Slot> = [Slot { first_context: 0, field: Field { shift: 0, mask: 0 } }]
  map = ContextMap { kind_offset: 0, rows: [Row { first: 0, last: 0 }; 256], slots, contexts: [0] }
  model = assemble(map, [table_of(8, [1, 2, 3, 4, 5, 6, 7, 8])]) else panic("the map is valid")
  for zeros in 0..16 {
    for escapes in 1..10 {
      packet = List.filled(zeros, u8(0)) + List.filled(escapes, u8(0xa5)) + List.filled(20, u8(0))
      wire = encoded(model, packet)
      expect wire == model.plain().encode(packet) and wire.size < packet.size
      expect decoded(model, wire, packet.size) == packet
    }
  }
}

// Small bytes, with runs of zeros and a few bytes that have no code.
fn packet_with_runs(edit rng: random.Rng, size: Size) -> List<u8> {
  var packet = List<u8>()
  while packet.size < size {
    match rng.below(8) {
      0 | 1 => packet.grow_by(rng.below(20), 0)
      2 => packet.push(u8(rng.below(256)))
      else => packet.push(u8(rng.below(6)))
    }
  }

  packet.truncate(size)
  packet
}

test "a decoded packet needs just its own size, and nothing after it is written" (seed: u32) {
  var rng = random.new(seed)
  model = random_model(seed)
  packet = packet_with_runs(edit rng, rng.below(1 << rng.below(10)))
  wire = encoded(model, packet)
  expect wire == model.plain().encode(packet)

  var output = List.filled(packet.size + 20, u8(0xee))
  expect model.decode(wire, edit output) == packet.size
  expect output == packet + List.filled(20, u8(0xee))
  for room in [0, 1, 5, packet.size / 2, packet.size - 1] {
    if 0 <= room < packet.size { expect decoded(model, wire, room) fails :output_too_small }
  }
}

test "a run of zeros may end anywhere, even at the last bit" {
  model = small_model()
  for size in 0..300 {
    packet = List.filled(size, u8(0))
    expect decoded(model, encoded(model, packet), size) == packet
  }
}

test "escaped zeros at the end aren't taken for padding" {
  packet = concat([[1], List.filled(each(8..16), u8(2)), [0]])
  model = small_model()
  wire = encoded(model, packet)
  expect wire.size < packet.size and decoded(model, wire, 99) == packet
}

test "a bad first byte or a bad ending is refused" {
  model = small_model()
  expect decoded(model, [], 99) fails :malformed
  expect decoded(model, [0x7f], 99) fails :malformed
  expect decoded(model, [0xff, 0], 99) fails :malformed        // A whole byte of padding.
  expect decoded(model, [0b1_1_00_0001], 99) fails :malformed  // Half of an escaped byte.
}

test "a packet that doesn't fit in the output is refused" {
  model = small_model()
  expect decoded(model, [0xff], 6) fails :output_too_small
  expect decoded(model, [0, 5, 5], 1) fails :output_too_small
}

test "any bytes decode as the plain version says" (seed: u32, first: u8, rest: List<u8>) {
  expect_decodes_plainly(random_model(seed), concat([[first], rest]))
  expect_decodes_plainly(random_model(seed), concat([[first | 0x80], rest]))
}

test "a packet that's cut short or changed decodes as the plain version says" (seed: u32) {
  var rng = random.new(seed)
  model = random_model(seed)
  var wire = encoded(model, packet_with_runs(edit rng, 40))
  expect_decodes_plainly(model, wire[..rng.below(wire.size)])
  wire[rng.below(wire.size)] = rng.choice([u8(0), 1, 0x80, 0xff]) else never
  expect_decodes_plainly(model, wire)
}

test "the bundled form, worked by hand" {
  model = small_bundling_model()

  // A lone 0, then a 1 with its usual two bytes, and then a 0 with one more than usual.
  wire: List<u8> = [0b01_1_1_01_1_1, 0b1_1_01_01_00]
  expect model.plain().bundled_form([], [[0], [1, 0, 0], [0, 1]]) == wire
  expect decoded(model, wire, 6) == [0, 1, 0, 0, 0, 1]
  expect decoded(model, wire, each(0..6)) fails :output_too_small
  expect decoded(small_model(), wire, 6) fails :malformed
}

test "a packet is only bundled if that's shorter" {
  model = small_bundling_model()
  packet: List<u8> = [0, 1, 2, 2, 2]
  expect encoded(model, packet).size == 5
  expect encoded_bundle(model, packet, [1]) == [0b01_1_1_01_01, 0b00_000000, 0b10_1_1_0000]

  // Here both forms take a byte.
  expect encoded_bundle(model, [0, 0], [1]) == [0b1_1_1_00000]
}

// Returns whether the packet was bundled.
fn expect_bundles_plainly(model: Model, header: [u8], messages: [List<u8>]) -> Bool {
  Bundle { packet, starts } = Bundle.of(messages, header)

  // A tag has no part in choosing the form.
  form = model.plain().bundled_form(header, messages)
  untagged = Model { ..model, tag: none }.plain().encode(packet)
  is_bundled = not starts.is_empty() and form.size < untagged.size
  (bundled, plain) = (model.plain().after_tag(form), model.plain().encode(packet))
  for spare in [1, 8, 200] {
    var output = List.filled(packet.size + spare, u8(0xff))
    used = model.encode_bundle(packet, starts, edit output)
    expect output[..used] == if is_bundled { bundled } else { plain }
  }

  // Both forms decode, whichever was sent.
  for wire in [bundled, plain] {
    var output = List.filled(packet.size + 20, u8(0xee))
    expect model.decode(wire, edit output) == packet.size
    expect output == packet + List.filled(20, u8(0xee))
    expect decoded(model, wire, packet.size) == packet
    for room in [0, 1, 5, packet.size / 2, packet.size - 1] {
      if room < packet.size { expect decoded(model, wire, room) fails :output_too_small }
    }
  }

  is_bundled
}

fn random_messages(edit rng: random.Rng, size_bits: Size) -> List<List<u8>> {
  List.filled_by(rng.between(1, 5), _ => {
    packet_with_runs(edit rng, 1 + rng.below(1 << rng.below(size_bits)))
  })
}

test "any model's bundles match the plain version, and decode" (seed: u32, tag: Tag?) {
  var rng = random.new(seed)
  model = random_model(seed, uses_starts: true, tag: tag)
  header = packet_with_runs(edit rng, model.kind_offset)
  _ = expect_bundles_plainly(model, header, random_messages(edit rng, 10))
}

test "a message may have any size, on either side of a full part" {
  size = each(List.filled_by(12, at => at) + [254, 255, 256, 509, 510, 511, 765])
  message = concat([[1], List.filled(size, u8(2))])
  is_bundled = expect_bundles_plainly(small_bundling_model(), [], [[0], message, [0], message])
  expect is_bundled or size < 3
}

test "a bundle that's cut short or changed decodes as the plain version says" (seed: u32) {
  var rng = random.new(seed)
  model = random_model(seed, uses_starts: true)
  header = packet_with_runs(edit rng, model.kind_offset)
  var wire = model.plain().bundled_form(header, random_messages(edit rng, 4))
  expect_decodes_plainly(model, wire[..rng.below(wire.size)])
  wire[rng.below(wire.size)] = rng.choice([u8(0), 1, 0x40, 0x80, 0xff]) else never
  expect_decodes_plainly(model, wire)
}

test "a bundle that stops inside a message, or has a bad ending, is refused" {
  model = small_bundling_model()
  expect decoded(model, [0b01_1_1_0000], 99) == [0]
  expect decoded(model, [0b01_1_00000], 99) fails :malformed      // It has no size.
  expect decoded(model, [0b01_01_1_1_00], 99) fails :malformed    // It has half of its body.
  expect decoded(model, [0b01_1_1_0001], 99) fails :malformed     // Half of an escaped kind.
  expect decoded(model, [0b01_1_1_0000, 0], 99) fails :malformed  // A whole byte of padding.
  expect decoded(model, [0b001_1_1_000], 99) fails :malformed     // No form starts like this.

  // A size of 200 with no body isn't blamed on the output.
  expect decoded(model, [0b01_1_00_110, 0b01000_000], 99) fails :malformed
}

test "any bytes decode as the plain version says, with a model that knows bundles" (
  seed: u32,
  first: u8,
  rest: List<u8>,
) {
  for model in [random_model(seed, uses_starts: true), small_bundling_model()] {
    expect_decodes_plainly(model, concat([[first], rest]))
    expect_decodes_plainly(model, concat([[(first & 0x3f) | 0x40], rest]))
  }
}

// These have every kind of tie among the three forms, in outputs on both sides of a word's size.
test "a tag doesn't change which form a short bundle takes" {
  model = Model { ..small_bundling_model(), tag: each(none, 5) }
  messages: List<List<u8>> = [[0], [9], [0, 0], [1, 2], [1, 2, 2], [1, 2, 2, 2], [9, 9, 9, 9]]
  for first in messages {
    for second in messages { _ = expect_bundles_plainly(model, [], [first, second]) }
  }
}

test "the tagged forms, worked by hand" {
  model = Model { ..small_bundling_model(), tag: 5 }
  expect encoded(model, [0, 0, 0]) == [5, 0b1_1_1_1_0000]
  expect encoded(model, [0, 2, 2]) == [5, 0b1_1_00_0000, 0b0010_00_00, 0b000010_00]
  expect encoded_bundle(model, [0, 1, 2, 2, 2], [1])
    == [5, 0b01_1_1_01_01, 0b00_000000, 0b10_1_1_0000]

  // A tag would make these grow by two bytes.
  expect encoded(model, [2, 2, 2]) == [0, 2, 2, 2]
  expect encoded_bundle(model, [2, 2, 2], [1]) == [0, 2, 2, 2]
  expect encoded(model, []) == [0]
}

test "any bytes after a model's own tag decode as the plain version says" (
  seed: u32,
  uses_starts: Bool,
  tag: Tag,
  first: u8,
  rest: List<u8>,
) {
  model = random_model(seed, uses_starts, tag)
  for marker in [first, 0, tag, (first & 0x3f) | 0x40, first | 0x80] {
    expect_decodes_plainly(model, concat([[marker], rest]))
  }
}

test "a tagged model refuses every first byte but its tag and a stored packet's" {
  tag: Tag = each(1, 5, 63)
  model = Model { ..each(small_model(), small_bundling_model()), tag }
  for first in 1..256 {
    if first == tag { continue }
    for room in [0, 20] {
      var output = List.filled(room, u8(0xee))
      expect model.decode([u8(first)], edit output) fails :other_model
      expect model.decode([u8(first), 0xff], edit output) fails :other_model
      expect output == List.filled(room, u8(0xee))
    }
  }

  expect decoded(model, [0, 7, 8], 2) == [7, 8]
  expect decoded(model, [0, 7, 8], 1) fails :output_too_small
  expect decoded(model, [tag], 20) fails :malformed
  expect decoded(model, [], 20) fails :malformed
}

test "a needless escape is accepted, since it has only one meaning" {
  expect decoded(small_model(), [0b1_00_00000, 0b001_00000], 9) == [1]
  expect_decodes_plainly(random_model(0), [0xa0, 0x31, 0, 0, 0])
}

test "a map that refers to something missing is refused" {
  Model { kind_offset, rows, slots, contexts, tables, .. } = small_model()
  var map = ContextMap { kind_offset, rows, slots: slots.map(slot => slot.unpack()), contexts }
  match each(0..5) {
    0 => map.kind_offset = 2
    1 => map.rows[255].last = 2
    2 => map.rows[255].first = 2
    3 => map.slots[1].first_context = 1
    else => map.contexts[1] = 2
  }

  expect assemble(map, tables) is none
}

// Adds a checksum that matches, as an attacker would.
fn sealed(body: [u8]) -> List<u8> { concat([body, crc.crc32(0, body).le_bytes()]) }

test "the saved format, worked by hand" {
  var rows = List.filled(1024, u8(0))
  rows[6] = 1
  body = concat([
    "PKC\x01",
    [0, 2, 0, 0, 0, 2, 0, 0, 0, 2, 0, 0, 0],
    rows,
    [0, 0, 0, 0, 0, 0, 1, 1],
    [0, 1],
    [2, 1, 2],
    List.filled(254, u8(0)),
    [1, 0, 0, 1],
    List.filled(253, u8(0)),
  ])
  expect small_model().to_bytes() == sealed(body)
}

test "the saved format of a model that makes use of starts, worked by hand" {
  var rows = List.filled(1024, u8(0))
  rows[6] = 1
  body = concat([
    "PKC\x02",
    [0, 3, 0, 0, 0, 2, 0, 0, 0, 2, 0, 0, 0],
    rows,
    [0, 0, 0, 0, 0, 0, 1, 1, 0, 0, 0, 0],
    [0, 1],
    [0, 2],
    List.filled(254, u8(0)),
    [2, 1, 2],
    List.filled(254, u8(0)),
    [1, 0, 0, 1],
    List.filled(253, u8(0)),
  ])
  expect small_bundling_model().to_bytes() == sealed(body)
}

test "a tagged model is saved with its own version, and its tag before the tables" {
  (model, version) = each((small_model(), u8(3)), (small_bundling_model(), u8(4)))
  var body = model.to_bytes()
  body.truncate(body.size - 4)
  body[3] = version
  tag_at = body.size - 2 * 257
  body.insert(tag_at, 63)
  expect Model { ..model, tag: 63 }.to_bytes() == sealed(body)

  body[tag_at] = each(0, 64, 255)
  expect Model.from_bytes(sealed(body)) fails :damaged
}

fn model_of_each_version() -> List<Model> {
  untagged: List<Model> = [small_model(), small_bundling_model()]
  untagged + untagged.map(model => Model { ..model, tag: 5 })
}

test "one version's model isn't taken for another's" {
  saved = each(model_of_each_version()).to_bytes()
  var body = copy saved[..saved.size - 4]
  for version in 0..256 {
    body[3] = u8(version)
    if version is not 1..=4 {
      expect Model.from_bytes(sealed(body)) fails :unknown_format
    } else if version != saved[3] {
      expect Model.from_bytes(sealed(body)) fails :damaged
    }
  }
}

test "a saved model loads as the same model" (seed: u32, uses_starts: Bool, tag: Tag?) {
  model = random_model(seed, uses_starts, tag)
  expect Model.from_bytes(model.to_bytes()) == model
}

test "a saved model that's cut short or changed anywhere is refused" {
  saved = each(model_of_each_version()).to_bytes()
  for at in 0..saved.size {
    var changed = copy saved
    changed[at] ^= 1
    for bad in [changed, copy saved[..at]] {
      // Versions 2 and 3 differ by that bit, so there it's the checksum that finds the change.
      if at < 3 or (at == 3 and bad.get(3) is not some(2 | 3)) {
        expect Model.from_bytes(bad) fails :unknown_format
      } else {
        expect Model.from_bytes(bad) fails :damaged
      }
    }
  }
}

test "a matching checksum doesn't let in a number that's out of range" {
  saved = small_model().to_bytes()
  for at in 4..saved.size - 4 {
    var body = copy saved[..saved.size - 4]
    body[at] = 255
    expect Model.from_bytes(sealed(body)) fails :damaged
  }

  expect Model.from_bytes(sealed(saved)) fails :damaged
}

test "a forged model that loads still decodes what it encodes" (
  seed: u32,
  uses_starts: Bool,
  tag: Tag?,
  changes: [(u16, u8); 2],
  bytes: List<u8>,
) {
  var body = random_model(seed, uses_starts, tag).to_bytes()
  body.truncate(body.size - 4)
  for (at, byte) in changes { body[4 + Int(at) % (body.size - 4)] = byte }
  model = Model.from_bytes(sealed(body)) catch :damaged { return }
  packet = bytes.map(byte => byte & 7)
  expect decoded(model, encoded(model, packet), packet.size) == packet

  var starts = List<Int>()
  for start in Int(model.kind_offset) + 1..packet.size by 5 { starts.push(start) }
  expect decoded(model, encoded_bundle(model, packet, starts), packet.size) == packet
}

test "each part of a model takes what the budget allows for it" {
  model = small_model()
  expect measured_size(model.tables[0]) == table_size
  expect measured_size(model.slots[0]) == slot_size
  expect measured_size(model.contexts[0]) == 1
  expect measured_size(model.rows) == rows_size
}

// How much of bookkeeping_size a 64-bit build doesn't need.
const unused_bookkeeping = 24

fn expect_honest_size(take model: Model) {
  expect measured_size(model) == model.memory_size() - unused_bookkeeping

  // That measured a copy, which never has spare room. A list with none has to grow for a push.
  var slots = take model.slots, contexts = take model.contexts, tables = take model.tables
  expect sim.bytes_allocated(() => slots.push(slots[0])) > 0
  expect sim.bytes_allocated(() => contexts.push(0)) > 0
  expect sim.bytes_allocated(() => tables.push(tables[0])) > 0

  var usual_sizes: List<u8> = take model.usual_sizes
  expect sim.bytes_allocated(() => usual_sizes.push(0)) > 0
}

test "a model's usual sizes count in its memory" {
  expect small_bundling_model().memory_size() == small_model().memory_size() + slot_size + 256
  expect_honest_size(small_bundling_model())
  expect_honest_size(Model.from_bytes(small_bundling_model().to_bytes()))
}

test "a tag takes no more memory" {
  model = Model { ..small_model(), tag: 5 }
  expect model.memory_size() == small_model().memory_size()
  expect_honest_size(Model.from_bytes(model.to_bytes()))
}

test "a trained or loaded model takes no more memory than it says" {
  budget = each(2186, 4096, 16_384)
  var learner = Trainer.new()
  for packet in traffic.capture(seed: 1, count: 200) { learner.add(packet) }
  if each(false, true) { learner.add_bundle([1, 2, 3, 4], [2]) }
  expect_honest_size(learner.train(budget))
  expect_honest_size(learner.train_tagged(5, budget))
  expect_honest_size(Model.from_bytes(learner.train(budget).to_bytes()))
}
