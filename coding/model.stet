// Encodes and decodes packets. An encoded packet has one of three forms:
//
//   coded    a 1 bit, each byte's code, and zeros up to a whole byte, with the highest bit first
//   stored   a zero byte, and then the packet as it is
//   bundled  the bits 01, the codes of the bytes before the kind, each message, and zeros as above
//
// A packet is stored only if coding would make it longer. It's bundled only if that's shorter
// still, and only a model that makes use of starts knows that form.
//
// A bundled message has the codes that it would have if it came first, with its body's size between
// the kind and the body. A size is the sum of its parts, which are all 255 but for the last. Each
// part, less the kind's usual size and modulo 256, is coded like a byte that follows the kind.
//
// A tagged model writes its tag before the coded and bundled forms. The stored form has none, since
// it would then grow by two bytes, and it means the same to every model.

part bundle_decoder
part bundle_encoder
part bundle_format
part decoder
part encoder
part format
part saved_model
part proofs/bundle_decoder
part proofs/bundle_round_trip
part proofs/decoder
part proofs/encoder
part proofs/round_trip
part proofs/saved_model

import crc

import ./bits { bit_at, digits, holds, window_at }
import ./code_reader { CodeReader, RunLimit, full_runs, longest_run, no_runs }
import ./code_table { Code, CodeTable, Length, Lengths, Match, table_size }
import ./code_writer { CodeWriter, Group }
import ./context_map {
  ContextMap, Field, PackedSlot, Row, Shift, Slot, UsualSizes, full_part, rows_size, slot_size,
  usual_sizes_size,
}
import ./starts { InvalidStarts, are_valid, check_starts, message_at }

const stored_marker = u8(0)

// The other forms start with a 1, written in so many bits.
const coded_marker_length = 1
const bundled_marker_length = 2

// Covers the kind's offset, the tag and the headers of a Model's four lists.
const bookkeeping_size = 128

// Tells one model's packets from another's. These are the bytes that no form starts with.
pub type Tag = u8 where 1 <= it <= 63

// A trained compressor. It never changes, so any number of connections and threads can share one.
pub type Model {
  kind_offset: u8,
  pub readonly tag: Tag?,
  rows: [Row; 256],
  slots: List<PackedSlot>,
  contexts: List<u8>,
  usual_sizes: UsualSizes,
  tables: List<CodeTable>,
} where is_complete(kind_offset, rows, slots, contexts, tables.size)
  // The decoder's shortcuts trust a slot's flags.
  claim every slot in @slots { slot.describes(@contexts) }

// Whether every slot, context and table that's referred to exists, and a file can count them.
fn is_complete(
  kind_offset: u8,
  rows: [Row; 256],
  slots: [PackedSlot],
  contexts: [u8],
  table_count: Size,
) -> Bool {
  kind_offset < slots.size
    and max(slots.size, max(contexts.size, table_count)) <= u32.max_value()
    and rows.all(row => row.first <= row.last < slots.size)
    and slots.all(slot => Int(slot.first_context) + slot.mask < contexts.size)
    and contexts.all(number => number < table_count)
}

// Returns none if the map refers to something that doesn't exist.
pub fn assemble(take map: ContextMap, take tables: List<CodeTable>, tag: Tag? = none) -> Model? {
  claim (result is not none) == is_whole(map, tables.size)
  claim if result is some(model) { model.is_made_of(map, tables, tag) }
  claim every model: Model {
    if model.is_made_of(map, tables, tag) { result == model }
  }

  ContextMap { kind_offset, rows, slots: unpacked, contexts: numbers, usual_sizes: sizes } =
    take map
  var slots = List<PackedSlot>(), contexts = numbers, usual_sizes: List<u8> = sizes
  for slot in unpacked { slots.push(try slot.pack(contexts)) }

  // A list's spare room would be memory that the budget doesn't count.
  slots.shrink_to_fit()
  contexts.shrink_to_fit()
  usual_sizes.shrink_to_fit()
  tables.shrink_to_fit()
  if not is_complete(kind_offset, rows, slots, contexts, tables.size) { return none }
  Model { kind_offset, tag, rows, slots, contexts, usual_sizes, tables }
}

spec fn is_whole(map: ContextMap, table_count: Int) -> Bool {
  map.kind_offset < map.slots.size
    and max(map.slots.size, max(map.contexts.size, table_count)) <= u32.max_value()
    and (every row in map.rows { row.first <= row.last < map.slots.size })
    and (every slot in map.slots { slot.first_context + slot.field.mask < map.contexts.size })
    and every number in map.contexts { number < table_count }
}

spec fn Model.is_made_of(self, map: ContextMap, tables: [CodeTable], tag: Tag?) -> Bool {
  (@kind_offset == map.kind_offset and @tag == tag)
    and (@rows == map.rows and @contexts == map.contexts)
    and (@usual_sizes == map.usual_sizes and @tables == tables and @slots.size == map.slots.size)
    and every at, slot in @slots { slot.unpack() == map.slots[at] }
}

// This isn't a method, since callers of the package could then change a model's tag.
pub fn with_tag(take model: Model, tag: Tag) -> Model { Model { ..model, tag } }

inline fn Model.uses_starts(self) -> Bool { not @usual_sizes.is_empty() }

inline fn Model.tag_size(self) -> Size {
  if @tag is none { 0 } else { 1 }
}

inline fn Model.size_slot(self) -> PackedSlot { @slots[@slots.size - 1] }

// The table for a byte in this slot.
inline fn Model.table_for(self, slot: PackedSlot, previous: u64) -> read CodeTable {
  @tables[@contexts[Int(slot.first_context) + slot.field_of(previous)]]
}

// The bytes of memory that a model with so many parts takes, apart from any usual sizes.
pub fn memory_for(slots: Size, contexts: Size, tables: Size) -> Int {
  bookkeeping_size + rows_size + slots * slot_size + contexts + tables * table_size
}

// The bytes of memory that the model takes, which is all that `encode` and `decode` consult.
pub fn Model.memory_size(self) -> Int {
  memory_for(@slots.size, @contexts.size, @tables.size) + @usual_sizes.size
}

pub fn Model.context_count(self) -> Size { @contexts.size }

pub fn Model.table_count(self) -> Size { @tables.size }
