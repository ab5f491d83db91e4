// Says which table codes each byte of a packet.
//
// A packet's kind picks a row of slots, the byte's position picks a slot in that row, and the
// preceding byte picks one of the slot's contexts. Each context has the number of its table.

// Slots and contexts are numbered in 16 bits, and tables in 8.
pub const max_slots = 1 << 16
pub const max_contexts = 1 << 16
pub const max_tables = 1 << 8

// The bytes of memory that all the rows take, and that a slot takes. A context takes one.
pub const rows_size = 256 * 4
pub const slot_size = 4

pub type Shift = u8 where it < 8

// The bits of the preceding byte that a slot looks at. With a mask of 255 it has a context for
// every preceding byte, and with 0 it has just one.
pub data Field { shift: Shift, mask: u8 }

pub inline fn Field.read(self, previous: u8) -> u8 { (previous >> @shift) & @mask }

pub fn Field.context_count(self) -> Size { Int(@mask) + 1 }

pub data Slot { first_context: u16, field: Field }

// The slots for the bytes after a packet's kind, in order. The last serves all the bytes left.
pub data Row { first: u16, last: u16 }

// Until the kind has been decoded it can't choose anything, so all packets share the slots from 0
// to kind_offset. The byte that precedes a packet is taken to be 0.
pub data ContextMap { kind_offset: u8, rows: [Row; 256], slots: List<Slot>, contexts: List<u8> }

// Whether every slot, context and table that the map refers to exists.
pub fn ContextMap.is_valid(self, table_count: Size) -> Bool {
  @kind_offset < @slots.size
    and @rows.all(row => row.first <= row.last < @slots.size)
    and @slots.all(slot => Int(slot.first_context) + slot.field.mask < @contexts.size)
    and @contexts.all(number => number < table_count)
}

// A place in a packet, as the encoder or the decoder walks through it.
pub data Walk { position: Size = 0, slot: Size = 0, last_slot: Size, previous: u8 = 0 }

pub inline fn ContextMap.start(self) -> Walk { Walk { last_slot: @kind_offset } }

pub inline fn ContextMap.table_at(self, walk: Walk) -> u8 {
  slot = @slots[walk.slot]

  // This gives the same answer, but lets the decoder look ahead of the preceding byte.
  if slot.field.mask == 0 { return @contexts[slot.first_context] }
  @contexts[Int(slot.first_context) + slot.field.read(walk.previous)]
}

// Moves past a byte. If that was the kind, the caller has to call enter_row next.
pub inline fn Walk.advance(edit self, byte: u8) {
  @slot = min(@slot + 1, @last_slot)
  @position += 1
  @previous = byte
}

pub inline fn ContextMap.has_just_passed_kind(self, walk: Walk) -> Bool {
  walk.position == Int(@kind_offset) + 1
}

pub inline fn ContextMap.enter_row(self, edit walk: Walk) {
  (walk.slot, walk.last_slot) = (@rows[walk.previous].first, @rows[walk.previous].last)
}
