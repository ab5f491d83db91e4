// Says which table codes each byte of a packet.
//
// A packet's kind picks a row of slots, the byte's position picks a slot in that row, and the
// preceding byte picks one of the slot's contexts. Each context has the number of its table.

// Slots and contexts are numbered in 16 bits, and tables in 8.
pub const max_slots = 1 << 16
pub const max_contexts = 1 << 16
pub const max_tables = 1 << 8

// The bytes of memory that all the rows take, that a slot takes, and that the usual sizes take if
// there are any. A context takes one.
pub const rows_size = 256 * 4
pub const slot_size = 4
pub const usual_sizes_size = 256

pub type Shift = u8 where it < 8

// The bits of the preceding byte that a slot looks at. With a mask of 255 it has a context for
// every preceding byte, and with 0 it has just one.
pub data Field { shift: Shift, mask: u8 }

pub inline fn Field.read(self, previous: u8) -> u8 { (previous >> @shift) & @mask }

pub fn Field.context_count(self) -> Size { Int(@mask) + 1 }

pub data Slot { first_context: u16, field: Field }

// The slots for the bytes after a packet's kind, in order. The last serves all the bytes left.
pub data Row { first: u16, last: u16 }

// The usual size of each kind's body, which is its bytes after the kind. Only a model that makes
// use of starts has these, and its last slot codes how far a body's size is from the usual one.
pub type UsualSizes = List<u8> where it.size == 0 or it.size == usual_sizes_size

// A size is coded in parts of a byte each. This is the largest, and says that another follows.
pub const full_part = 255

// Until the kind has been decoded it can't choose anything, so all packets share the slots from 0
// to kind_offset. The byte that precedes a packet is taken to be 0.
pub data ContextMap {
  kind_offset: u8,
  rows: [Row; 256],
  slots: List<Slot>,
  contexts: List<u8>,
  usual_sizes: UsualSizes = [],
}

// A slot as a model keeps it. Above the field's shift, `control` says how much its contexts differ,
// so that the decoder knows if it has to wait for the preceding byte.
pub data PackedSlot { first_context: u16, control: u8, mask: u8 }

const first_differs_flag = 0x40
const others_differ_flag = 0x80

// Returns none if some of the slot's contexts don't exist.
pub fn Slot.pack(self, contexts: [u8]) -> PackedSlot? {
  claim (result is none) == (Int(@first_context) + @field.mask >= contexts.size)
  claim if result is some(packed) { packed.describes(contexts) and packed.unpack() == self }
  claim every packed: PackedSlot {
    if packed.describes(contexts) and packed.unpack() == self { result == packed }
  }

  own = try contexts.slice(@first_context, Int(@first_context) + @field.context_count())
  last = own[@field.mask]
  var control: u8 = @field.shift
  if own[0] != last { control |= first_differs_flag }
  if own[1..].any(number => number != last) { control |= others_differ_flag }
  PackedSlot { first_context: @first_context, control, mask: @field.mask }
}

// Whether the slot's contexts exist, and its flags say just how they differ.
pub spec fn PackedSlot.describes(self, contexts: [u8]) -> Bool {
  (first, last) = (Int(@first_context), Int(@first_context) + @mask)
  last < contexts.size
    and @control & 63 < 8
    and (@control & first_differs_flag == 0) == (contexts[first] == contexts[last])
    and @has_two_tables() == every at in first + 1..last + 1 { contexts[at] == contexts[last] }
}

pub fn PackedSlot.unpack(self) -> Slot {
  Slot { first_context: @first_context, field: Field { shift: @control & 7, mask: @mask } }
}

// Whether all of the slot's contexts have the same table.
pub inline fn PackedSlot.has_one_table(self) -> Bool { @control < first_differs_flag }

// Whether they all do, apart from the first.
pub inline fn PackedSlot.has_two_tables(self) -> Bool { @control < others_differ_flag }

// The bits of the preceding byte that the slot looks at.
pub inline fn PackedSlot.field_of(self, previous: u64) -> Int {
  Int((previous >> (@control & 63)) & u64(@mask))
}
