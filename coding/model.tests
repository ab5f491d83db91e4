// Putting a model together, and the memory that it takes. The models and helpers at the top also
// serve format.tests, bundle_format.tests, tagged_format.tests and saved_model.tests.

import random
import sim

import ../demo/traffic
import ../support/memory { measured_size }
import ../support/packets { trainer_of }
import ../support/sending { decoded }
import ../training/huffman
import ./code_table { Length, Lengths }
import ./context_map { Field, Row, Slot }
import ./plain_coder { PlainCoder }

fn table_of(escape: Length, first_bytes: [Length]) -> CodeTable {
  var lengths = Lengths { escape, bytes: [0; 256] }
  for byte, length in first_bytes { lengths.bytes[byte] = length }
  CodeTable.of(lengths) else panic("the code is complete")
}

// In the first table 0 is `1`, 1 is `01` and the escape is `00`. In the second 2 is `1` and the
// escape is `0`. Only kind 1 uses the second, from its third byte on, after a byte with bit 1 set.
pub fn small_model() -> Model {
  var rows = [Row { first: 0, last: 0 }; 256]
  rows[1] = Row { first: 0, last: 1 }
  slots: List<Slot> = [
    Slot { first_context: 0, field: Field { shift: 0, mask: 0 } },
    Slot { first_context: 0, field: Field { shift: 1, mask: 1 } },
  ]
  map = ContextMap { kind_offset: 0, rows, slots, contexts: [0, 1] }
  assemble(map, [table_of(2, [1, 2]), table_of(1, [0, 0, 1])]) else panic("the map is valid")
}

// The same, but it makes use of starts. Kind 1 usually has a body of two bytes, and others none.
// Sizes are coded by the first table.
pub fn small_bundling_model() -> Model {
  Model { kind_offset, rows, slots, contexts, tables, .. } = small_model()
  map = ContextMap {
    kind_offset,
    rows,
    slots: (slots + [slots[0]]).map(slot => slot.unpack()),
    contexts,
    usual_sizes: List.filled_by(256, kind => if kind == 1 { 2 } else { 0 }),
  }

  assemble(map, tables) else panic("the map is valid")
}

// Its tables favor small bytes, often 0 most of all, and the first has no codes at all.
pub fn random_model(seed: u32, uses_starts: Bool = false, tag: Tag? = none) -> Model {
  var rng = random.new(seed)
  tables = List.filled_by(4, number => {
    var counts: [Size; 256] = [0; 256]
    for byte in 0..number * 4 { counts[byte] = 1 << rng.below(12) }
    if number > 0 and rng.chance(0.5) { counts[0] = 1 << 14 }
    CodeTable.of(huffman.best_lengths(counts)) else panic("the code is complete")
  })

  var rows = [Row { first: 0, last: 0 }; 256]
  for edit row in rows {
    first = rng.below(8)
    row = Row { first: u16(first), last: u16(first + rng.below(8)) }
  }

  slots = List.filled_by(16, _ => {
    field = Field { shift: u8(rng.below(8)), mask: u8(255 >> rng.below(9)) }
    Slot { first_context: u16(rng.below(45)), field }
  })

  // Contexts come in runs, so that some slots have one table, some two and some more.
  var contexts = List<u8>()
  while contexts.size < 300 {
    contexts.grow_by(1 + rng.below(1 << rng.below(5)), u8(rng.below(4)))
  }

  var map = ContextMap { kind_offset: u8(rng.below(4)), rows, slots, contexts }
  if uses_starts {
    map.usual_sizes = List.filled_by(256, _ => rng.choice([u8(0), 1, 2, 5, 255]) else never)
  }

  assemble(map, tables, tag) else panic("the map is valid")
}

fn Model.plain(self) -> PlainCoder {
  map = ContextMap {
    kind_offset: @kind_offset,
    rows: @rows,
    slots: @slots.map(slot => slot.unpack()),
    contexts: @contexts,
    usual_sizes: @usual_sizes,
  }

  PlainCoder { map, tables: @tables, tag: @tag }
}

pub fn expect_decodes_plainly(model: Model, form: [u8]) {
  wire = model.plain().after_tag(form)
  if model.plain().decode(form) is some(packet) {
    expect decoded(model, wire, 8 * wire.size) == packet
  } else {
    expect decoded(model, wire, 8 * wire.size) fails :malformed
  }
}

// Small bytes, with runs of zeros and a few bytes that have no code.
fn packet_with_runs(edit rng: random.Rng, size: Size) -> List<u8> {
  var packet = List<u8>()
  while packet.size < size {
    match rng.below(8) {
      0 | 1 => packet.grow_by(rng.below(20), 0)
      2 => packet.push(u8(rng.below(256)))
      else => packet.push(u8(rng.below(6)))
    }
  }

  packet.truncate(size)
  packet
}

test "a map that refers to something missing is refused" {
  Model { kind_offset, rows, slots, contexts, tables, .. } = small_model()
  var map = ContextMap { kind_offset, rows, slots: slots.map(slot => slot.unpack()), contexts }
  match each(0..5) {
    0 => map.kind_offset = 2
    1 => map.rows[255].last = 2
    2 => map.rows[255].first = 2
    3 => map.slots[1].first_context = 1
    else => map.contexts[1] = 2
  }

  expect assemble(map, tables) is none
}

test "each part of a model takes what the budget allows for it" {
  model = small_model()
  expect measured_size(model.tables[0]) == table_size
  expect measured_size(model.slots[0]) == slot_size
  expect measured_size(model.contexts[0]) == 1
  expect measured_size(model.rows) == rows_size
}

// How much of bookkeeping_size a 64-bit build doesn't need.
const unused_bookkeeping = 24

fn expect_honest_size(take model: Model) {
  expect measured_size(model) == model.memory_size() - unused_bookkeeping

  // That measured a copy, which never has spare room. A list with none has to grow for a push.
  var slots = take model.slots, contexts = take model.contexts, tables = take model.tables
  expect sim.bytes_allocated(() => slots.push(slots[0])) > 0
  expect sim.bytes_allocated(() => contexts.push(0)) > 0
  expect sim.bytes_allocated(() => tables.push(tables[0])) > 0

  var usual_sizes: List<u8> = take model.usual_sizes
  expect sim.bytes_allocated(() => usual_sizes.push(0)) > 0
}

test "a model's usual sizes count in its memory" {
  expect small_bundling_model().memory_size() == small_model().memory_size() + slot_size + 256
  expect_honest_size(small_bundling_model())
  expect_honest_size(Model.from_bytes(small_bundling_model().to_bytes()))
}

test "a tag takes no more memory" {
  model = Model { ..small_model(), tag: 5 }
  expect model.memory_size() == small_model().memory_size()
  expect_honest_size(Model.from_bytes(model.to_bytes()))
}

test "a trained or loaded model takes no more memory than it says" {
  budget = each(2186, 4096, 16_384)
  var learner = trainer_of(traffic.capture(seed: 1, count: 200))
  if each(false, true) { learner.add_bundle([1, 2, 3, 4], [2]) }
  expect_honest_size(learner.train(budget))
  expect_honest_size(learner.train_tagged(5, budget))
  expect_honest_size(Model.from_bytes(learner.train(budget).to_bytes()))
}
